// Who may see what.
import error
import ./state { PriceTest, State }

// Another founder's test gets 404, as if it didn't exist.
pub fn own_test(state: State, founder: Str, id: Str) -> PriceTest {
  error.found(state.tests.get((founder, id)))
}
