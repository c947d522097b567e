// Who may see what.
import error
import ./state { PriceTest, State }

// Another founder's test gets 404, as if it didn't exist.
pub fn own_test(state: State, founder: Str, id: Str) -> PriceTest {
  claim if state.tests.row((founder, id)) is some(stored) {
    succeeds and result == stored
  } else {
    fails
  }

  error.found(state.tests.get((founder, id)))
}

pub data InvitedTest { founder: Text, id: Text, price_test: PriceTest }

// Returns the one test that the prospect was invited to, unless it's deleted.
pub fn invitation(state: State, prospect: Str) -> InvitedTest {
  claim every founder: Text, id: Text {
    if state.invitations.row((founder, id, prospect)) is not none
        and state.tests.row((founder, id)) is not none {
      succeeds
    }
  }

  claim if succeeds {
    state.invitations.row((result.founder, result.id, prospect)) is not none
      and state.tests.row((result.founder, result.id)) == result.price_test
  }

  ((founder, id, _), _) = error.found(state.invitations.find(it => it.prospect, prospect))
  InvitedTest { founder, id, price_test: error.found(state.tests.get((founder, id))) }
}

pub fn check_open(price_test: PriceTest) {
  if price_test.status is :closed {
    fail error.conflict("This test has closed.", code: "test_closed")
  }
}
