// The routes for prospects, who have no account and send their invitation's token instead.
//
// The founders hand out those tokens, and may have kept them. So no reply here shows an answer, or
// even whether there is one.
import codec
import error
import json { Json }
import server/auth
import server/config
import server/credentials
import server/http { Request, SignedIn }
import server/rules
import server/verbs { Verbs }
import ./access { InvitedTest }
import ./amount
import ./plan_texts { PlanTexts }
import ./plans { Limits, Price }
import ./state { database, State, Status }

// A prospect can call only these routes, and a founder's session can't call them.
pub fn add_routes(edit router: http.Router<Text>) {
  router.with(http.Options { caller_kinds: ["prospect"], sensitive: true }, group => {
    group.read("GET /invitation", show)
    group.write("PUT /invitation/answer", answer)
  })
}

pub fn sign_in(token: credentials.Unverified?) -> auth.SignIn<Text> {
  outcome = auth.by_hash(token, hash => {
    key = database.state().prospect_with_token(codec.hex(hash)) else return :unknown
    (founder, _, prospect) = key

    // A founder's invitations are only deleted some time after their account.
    if database.members().get(founder) is none { return :unknown }
    :found(prospect, 0)
  })

  auth.restrict_to_routes_of_kind("prospect", outcome)
}

pub data InvitationReply is Json {
  title: Text,
  description: Text,
  unit: Text,
  plans: PlanTexts,
  status: Status,
}

fn show(caller: SignedIn<Text>, request: Request) -> InvitationReply {
  database.read(request, state => show_invitation(state, caller.id))
}

pub fn show_invitation(state: State, prospect: Str) -> InvitationReply {
  // They're shown the test that they were invited to, and no other.
  claim if access.invitation(state, prospect) returns InvitedTest { price_test: own, .. } {
    succeeds
      and result.title == own.title
      and result.description == own.description
      and result.unit == own.unit
      and result.plans == own.plans
      and result.status == own.status
  } else {
    fails
  }

  InvitedTest { price_test, .. } = access.invitation(state, prospect)
  InvitationReply {
    title: price_test.title,
    description: price_test.description,
    unit: price_test.unit,
    plans: price_test.plans,
    status: price_test.status,
  }
}

// This isn't Limits, which has no JSON form so that no reply can hold one.
pub data Answer is Json { basic: Price, standard: Price, premium: Price }

// Reads the texts in a form's boxes, or in a receipt. Returns none unless all three are amounts.
pub fn Answer.parse(basic: Str, standard: Str, premium: Str) -> Answer? {
  Answer {
    basic: try amount.parse(basic),
    standard: try amount.parse(standard),
    premium: try amount.parse(premium),
  }
}

// This doesn't use `database.write`, which remembers idempotency keys: a founder could then try a
// key to learn that someone had answered with it.
pub fn answer(caller: SignedIn<Text>, given: Answer) {
  // A full store would refuse a first answer and take a second. This refuses both, a little sooner,
  // and the change may use the store's reserve in case it fills up meanwhile.
  if not config.has_memory_for_growth() {
    fail error.new(507, "there's no room for answers", code: "memory")
  }

  database.change(rules.caller(caller), (state, tx) => {
    tx.allow_when_full()
    take_answer(edit state, tx.user_id, given)
  })
}

pub fn take_answer(edit state: State, prospect: Str, given: Answer) {
  // It's accepted just if their test is open, and is then their answer to that test.
  claim if access.invitation(old state, prospect) returns InvitedTest { founder, id, price_test } {
    succeeds == (price_test.status is :open)
      and if succeeds {
        state.has_answer((founder, id, prospect), Limits {
          basic: given.basic,
          standard: given.standard,
          premium: given.premium,
        })
      }
  } else {
    fails
  }

  invited = access.invitation(state, prospect)
  state.save_answer(invited.founder, invited.id, prospect, Limits {
    basic: given.basic,
    standard: given.standard,
    premium: given.premium,
  })
}
