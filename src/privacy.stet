// Proves two things of every route: no reply depends on an answer that's sealed from its caller,
// and no token ends unless its founder asks. Nothing calls this code.
import error
import unicode
import server/http { Response, SignedIn }
import ./founders/invitations
import ./founders/price_tests { NewTest, TestReply, TestsReply }
import ./founders/reports { ReportReply }
import ./links
import ./prospects { Answer, InvitationReply }
import ./state { Invitation, ProspectKey, State, unseal_alike }

// Every route that uses the State, with its inputs. Add a case for each new one.
pub type Call =
  | sign_in(token_hash: Text)
  | create(id: Text, new: NewTest)
  | list
  | show(id: Text)
  | delete(id: Text, now: Moment)
  | invite(id: Text, invitation: Invitation, wants_new_token: Bool, new_id: Text)
  | close(id: Text)
  | report(id: Text)
  | show_invitation
  | open_link(cookies: List<u8>)
  | answer(given: Answer)  // The page's form makes a `show_invitation` call, and then this one.

type Outcome =
  | signed_in(ProspectKey?)
  | response(Response)
  | tests(TestsReply)
  | one_test(TestReply)
  | report(ReportReply)
  | invitation(InvitationReply)
  | accepted  // The reply is made from the request alone, and any new id or token.
  | refused(error.Error)

fn reply_to(edit state: State, caller: SignedIn<Text>, call: Call) -> Outcome {
  match call {
    :sign_in(token_hash) => :signed_in(state.prospect_with_token(token_hash))
    :create(id, new) => {
      price_tests.add_test(edit state, caller.id, id, new)
      :accepted
    }
    :list => :tests(price_tests.list_tests(state, caller.id))
    :show(id) => :one_test(price_tests.show_test(state, caller.id, id))
    :delete(id, now) => :response(price_tests.delete_test(edit state, caller.id, id, now))
    :invite(id, invitation, wants_new_token, new_id) => {
      invitations.add_invitation(edit state, caller.id, id, invitation, wants_new_token, new_id)
      :accepted
    }
    :close(id) => {
      price_tests.close_test(edit state, caller.id, id)
      :one_test(price_tests.show_test(state, caller.id, id))
    }
    :report(id) => :report(reports.report_on(state, caller, id))
    :show_invitation => :invitation(prospects.show_invitation(state, caller.id))
    :open_link(cookies) => :response(links.page_for(state, caller.id, cookies))
    :answer(given) => {
      prospects.take_answer(edit state, caller.id, given)
      :accepted
    }
  }
}

fn outcome_of(edit state: State, caller: SignedIn<Text>, call: Call) -> Outcome {
  reply_to(edit state, caller, call) catch refusal { :refused(refusal) }
}

// Take two states that differ in any answers at all, apart from those to the caller's own closed
// tests. Any call gets the same reply or refusal in both, and leaves them with the same tests and
// invitations, so no later reply can tell them apart by those either.
pub fn sealed_answers_change_no_reply(
  edit one: State,
  edit other: State,
  caller: SignedIn<Text>,
  call: Call,
) -> ProofOnly<Bool> fails nothing {
  proved require one.differs_only_in_answers(other)
  proved require every id: Text {
    if one.tests.row((caller.id, id))?.status == :closed {
      one.has_same_answers(other, caller.id, id)
    }
  }

  claim result

  proof if call is :report(id) and one.tests.row((caller.id, id))?.status == :closed {
    unseal_alike(one, other, caller, id)
  }

  in_one = outcome_of(edit one, caller, call)
  in_other = outcome_of(edit other, caller, call)

  // Each half is much quicker to prove by itself.
  prove one.differs_only_in_answers(other) by { cases call }
  prove identical(in_one, in_other) by { cases call }
  proof_only(identical(in_one, in_other) and one.differs_only_in_answers(other))
}

// Whether the call deletes this test, or asks for a new token for this name in it.
spec fn Call.asks_to_end(self, test_id: Str, name: Str) -> Bool {
  match self {
    :delete(id, _) => id == test_id
    :invite(id, invitation, wants_new_token, _) => wants_new_token
      and id == test_id
      and unicode.name_key(invitation.name) == unicode.name_key(name)
    else => false
  }
}

// Any call leaves each invitation as it was, token and all, unless its founder asks to end it.
pub fn only_asking_ends_a_token(
  edit state: State,
  caller: SignedIn<Text>,
  call: Call,
  key: ProspectKey,
) -> ProofOnly<Bool> fails nothing {
  claim result

  (founder, test_id, _) = key
  was = state.invitations.get(key) else return proof_only(true)
  _ = outcome_of(edit state, caller, call)
  proof_only(
    state.invitations.row(key) == was
      or (caller.id == founder and call.asks_to_end(test_id, was.name)),
  )
}
