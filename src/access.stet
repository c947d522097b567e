// Who may see what.
import error
import server/http { SignedIn }
import server/private_rows
import ./plans { Limits }
import ./state { PriceTest, ProspectKey, State }

// Another founder's test gets 404, as if it didn't exist.
pub fn own_test(state: State, founder: Str, id: Str) -> PriceTest {
  error.found(state.tests.get((founder, id)))
}

// Returns the prospect's key, and the one test that they were invited to.
pub fn invitation(state: State, prospect: Str) -> (ProspectKey, PriceTest) {
  (key, _) = error.found(state.invitations.find(it => it.prospect, prospect))
  (key, state.tests.get((key.0, key.1)) else panic("an invitation is deleted with its test"))
}

pub fn check_open(price_test: PriceTest) {
  if price_test.status is :closed {
    fail error.conflict("This test has closed.", code: "test_closed")
  }
}

// The only way to look inside answers, as a claim in main.stet makes sure.
pub fn unseal_answers(state: State, founder: SignedIn<Text>, id: Str) -> List<Limits> {
  claim before private_rows.read_as(opened) {
    opened == id and state.tests.row((founder.id, id))?.status == :closed
  }

  if own_test(state, founder.id, id).status is :open {
    fail error.conflict("The answers are sealed until the test closes.", code: "test_open")
  }

  reader = private_rows.read_as(id)
  state.answers.all().under((founder.id, id)).values().map(sealed => {
    sealed.read(reader) else panic("an answer's owner is its test")
  })
}
