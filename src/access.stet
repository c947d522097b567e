// Who may see what.
import error
import ./state { PriceTest, ProspectKey, State }

// Another founder's test gets 404, as if it didn't exist.
pub fn own_test(state: State, founder: Str, id: Str) -> PriceTest {
  claim if state.tests.row((founder, id)) is some(stored) {
    succeeds and result == stored
  } else {
    fails
  }

  error.found(state.tests.get((founder, id)))
}

// Returns the prospect's key, and the one test that they were invited to, unless it's deleted.
pub fn invitation(state: State, prospect: Str) -> (ProspectKey, PriceTest) {
  claim every key: ProspectKey {
    if key.2 == prospect
        and state.invitations.row(key) is not none
        and state.tests.row((key.0, key.1)) is not none {
      succeeds
    }
  }

  claim if succeeds {
    (result.0).2 == prospect
      and state.invitations.row(result.0) is not none
      and state.tests.row(((result.0).0, (result.0).1)) == result.1
  }

  (key, _) = error.found(state.invitations.find(it => it.prospect, prospect))
  (key, error.found(state.tests.get((key.0, key.1))))
}

pub fn check_open(price_test: PriceTest) {
  if price_test.status is :closed {
    fail error.conflict("This test has closed.", code: "test_closed")
  }
}
