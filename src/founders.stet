// The routes by which founders run their tests. Each handler passes the stored data to a plain
// function, which proofs can see into, so put any new logic there.
import codec
import error
import format
import json { Json }
import unicode
import server/auth
import server/http { Created, Reply, Request, Response, SignedIn }
import server/saved_state { Tx }
import server/verbs { Verbs }
import ./access
import ./grid { Grid }
import ./links
import ./plan_texts { NewPlans, PlanTexts }
import ./report { Report }
import ./retries
import ./state { clean_up_deleted, database, Invitation, PriceTest, State, Status }
import ./texts { Description, NewTitle, ProspectName, Unit }

pub fn add_routes(edit router: http.Router<Text>) {
  // The longest texts take 89 KB if each character is sent as a pair of JSON escapes.
  router.with(http.Options { max_body: 131_072 }, group => group.write("POST /tests", create))

  router.read("GET /tests", list)
  router.read("GET /tests/:id", show)
  router.write("DELETE /tests/:id", delete)
  router.write("POST /tests/:id/invitations", invite)
  router.write("POST /tests/:id/close", close)

  // The largest report takes longer than a request's usual CPU time.
  router.with(
    http.Options { slow: :finish },
    group => group.read("GET /tests/:id/report", show_report),
  )

  database.background(edit router, operator => clean_up_deleted(operator))
}

pub data TestReply is Json {
  id: Text,
  title: Text,
  description: Text,
  unit: Text,
  plans: PlanTexts,
  grid: Grid,
  status: Status,
}

fn test_reply(id: Str, price_test: PriceTest) -> TestReply {
  TestReply {
    id,
    title: price_test.title,
    description: price_test.description,
    unit: price_test.unit,
    plans: price_test.plans,
    grid: price_test.grid,
    status: price_test.status,
  }
}

pub data NewTest is Json {
  title: NewTitle,
  description: Description = "",
  unit: Unit = "",
  plans: NewPlans = NewPlans {},
  grid: Grid,
}

fn NewTest.price_test(self) -> PriceTest {
  PriceTest {
    title: @title,
    description: @description,
    unit: @unit,
    plans: @plans.with_defaults(),
    grid: @grid,
  }
}

fn create(caller: SignedIn<Text>, request: Request, new: NewTest) -> Response {
  lowest = new.grid.price_lists().first()
  _ = error.check_field("grid", lowest, "must allow basic <= standard <= premium")
  new.plans.with_defaults().check_names_differ()
  kept = database.write(request, caller, (state, tx) => {
    id = tx.new_id()
    add_test(edit state, tx.user_id, id, new)
    retries.keep_id(id)
  })

  // A repeat has the same body, so this is the first reply, whatever has become of the test.
  retries.reply_for(kept, Created(test_reply(retries.id_in(kept), new.price_test())).respond())
}

pub fn add_test(edit state: State, founder: Str, id: Str, new: NewTest) {
  claim state.tests.row((founder, id)) is some(added)
    and added.grid == new.grid
    and added.status is :open

  state.tests.insert((founder, id), new.price_test())
}

pub data TestsReply is Json { tests: List<TestReply> }

fn list(caller: SignedIn<Text>, request: Request) -> TestsReply {
  database.read(request, state => list_tests(state, caller.id))
}

// The quota keeps this list short enough to send whole.
pub fn list_tests(state: State, founder: Str) -> TestsReply {
  // It shows nobody else's.
  claim every shown in result.tests {
    state.tests.row((founder, shown.id)) is some(own) and shown == test_reply(shown.id, own)
  }

  rows = state.tests.all().under(founder).to_list()
  TestsReply { tests: rows.map((((_, id), price_test)) => test_reply(id, price_test)) }
}

fn show(caller: SignedIn<Text>, request: Request, id: Str) -> TestReply {
  database.read(request, state => show_test(state, caller.id, id))
}

pub fn show_test(state: State, founder: Str, id: Str) -> TestReply {
  claim if state.tests.row((founder, id)) is some(own) {
    succeeds and result == test_reply(id, own)
  } else {
    fails
  }

  test_reply(id, access.own_test(state, founder, id))
}

fn delete(caller: SignedIn<Text>, request: Request, id: Str) -> Response {
  database.write(request, caller, (state, tx) => delete_in(edit state, edit tx, id)) catch refusal {
    if refusal.status is not 429 | 507 or not refusal.had_no_effect() { fail refusal }

    // There may be no room for the idempotency key. Without it, a retry gets 404 and does nothing.
    database.change(caller, (state, tx) => delete_in(edit state, edit tx, id))
  }
}

fn delete_in(edit state: State, edit tx: Tx, id: Str) -> Response {
  tx.allow_when_full()
  delete_test(edit state, tx.user_id, id, tx.now)
}

pub fn delete_test(edit state: State, founder: Str, id: Str, now: Moment) -> Response {
  // A founder can delete any test of theirs. It's gone at once, and no other test changes.
  claim succeeds == ((old state).tests.row((founder, id)) is not none)
  claim state.tests.row((founder, id)) is none
    and state.tests.differs_only_at(old state.tests, (founder, id))

  _ = access.own_test(state, founder, id)
  state.remove_test((founder, id), now)
  http.empty(204)
}

data Invitee is Json { prospect: ProspectName, new_token: Bool = false }
data InviteeReply is Json { prospect: Text }

fn invite(caller: SignedIn<Text>, request: Request, id: Str, invitee: Invitee) -> Response {
  token = auth.new_prefixed_token("invite_")
  invitation = Invitation { name: invitee.prospect, token_hash: codec.hex(token.hash) }
  kept = database.write(request, caller, (state, tx) => {
    new_id = tx.new_id()
    add_invitation(edit state, tx.user_id, id, invitation, invitee.new_token, new_id)
    retries.keep_nothing()
  })

  retries.reply_for(kept, Created(InviteeReply { prospect: invitation.name }).respond())
    .with_token("token", token)
    .with_token("link", links.link_for(token))
}

// A new token keeps its prospect's id, so that their answer stays and they still count once. Only a
// new name gets `new_id`.
pub fn add_invitation(
  edit state: State,
  founder: Str,
  id: Str,
  invitation: Invitation,
  wants_new_token: Bool,
  new_id: Str,
) {
  // An open test takes a name that it doesn't have, or gives a new token to one that it has.
  claim succeeds
    == ((old state).tests.row((founder, id))?.status == :open
      and wants_new_token == has_invited(old state, founder, id, invitation.name))
  claim if fails { identical(state, old state) }

  access.check_open(access.own_test(state, founder, id))
  name = (founder, id, unicode.name_key(invitation.name))
  match state.invitations.find(it => it.name, name) {
    some((known, _)) if wants_new_token => state.invitations.put(known, invitation)
    some(_) => fail error.conflict(
      "This test already has that name. Use another, or send new_token to replace their token.",
      code: "already_invited",
    )
    none if wants_new_token =>
      fail error.new(404, "This test has nobody by that name.", code: "not_invited")
    none => state.invitations.insert((founder, id, "prospect:{new_id}"), invitation)
  }
}

spec fn has_invited(state: State, founder: Str, id: Str, name: Str) -> Bool {
  any prospect: Text {
    state.invitations.row((founder, id, prospect)) is some(known)
      and unicode.name_key(known.name) == unicode.name_key(name)
  }
}

fn close(caller: SignedIn<Text>, request: Request, id: Str) -> Response {
  kept = database.write(request, caller, (state, tx) => {
    close_test(edit state, tx.user_id, id)
    retries.keep_nothing()
  })

  // A closed test never changes, so a repeat gets the first reply until the test is deleted.
  retries.reply_for(kept, http.json_of(200, show_test(database.state(), caller.id, id)))
}

// Closing a closed test changes nothing.
pub fn close_test(edit state: State, founder: Str, id: Str) {
  claim succeeds == ((old state).tests.row((founder, id)) is not none)
  claim if succeeds {
    state.tests.row((founder, id))?.status == :closed
      and state.tests.differs_only_at(old state.tests, (founder, id))
  }

  own = access.own_test(state, founder, id)
  if own.status is :open {
    state.tests.put((founder, id), PriceTest { ..own, status: :closed })
  }
}

pub data ReportReply is Json { title: Text, report: format.Flat<Report> }

fn show_report(caller: SignedIn<Text>, request: Request, id: Str) -> ReportReply {
  database.read(request, state => report_on(state, caller, id))
}

pub fn report_on(state: State, founder: SignedIn<Text>, id: Str) -> ReportReply {
  // A closed test's founder gets the report on its own grid and all of its answers.
  claim if state.tests.row((founder.id, id)) is some(own) and own.status is :closed {
    succeeds and result.report.value == report.make(own.grid, state.unseal_answers(founder, id))
  } else {
    fails
  }

  answers = state.unseal_answers(founder, id)
  PriceTest { title, grid, .. } = access.own_test(state, founder.id, id)
  ReportReply { title, report: format.Flat(report.make(grid, answers)) }
}
