// The routes by which founders create, read, close and delete their tests.
import error
import json { Json }
import server/http { Created, Reply, Request, Response, SignedIn }
import server/verbs { Verbs }
import ../access
import ../grid { Grid }
import ../plan_texts { NewPlans, PlanTexts }
import ../state { clean_up_deleted, database, PriceTest, State, Status }
import ../texts { Description, NewTitle, Unit }
import ./retries

pub fn add_routes(edit router: http.Router<Text>) {
  // The longest texts take 89 KB if each character is sent as a pair of JSON escapes.
  router.with(http.Options { max_body: 131_072 }, group => group.write("POST /tests", create))

  router.read("GET /tests", list)
  router.read("GET /tests/:id", show)
  router.write("POST /tests/:id/close", close)
  router.write("DELETE /tests/:id", delete)
  database.background(edit router, operator => clean_up_deleted(operator))
}

pub data TestReply is Json {
  id: Text,
  title: Text,
  description: Text,
  unit: Text,
  plans: PlanTexts,
  grid: Grid,
  status: Status,
}

fn test_reply(id: Str, price_test: PriceTest) -> TestReply {
  TestReply {
    id,
    title: price_test.title,
    description: price_test.description,
    unit: price_test.unit,
    plans: price_test.plans,
    grid: price_test.grid,
    status: price_test.status,
  }
}

pub data NewTest is Json {
  title: NewTitle,
  description: Description = "",
  unit: Unit = "",
  plans: NewPlans = NewPlans {},
  grid: Grid,
}

fn NewTest.price_test(self) -> PriceTest {
  PriceTest {
    title: @title,
    description: @description,
    unit: @unit,
    plans: @plans.with_defaults(),
    grid: @grid,
  }
}

// Refuses what the fields' own types can't.
fn NewTest.check(self) {
  lowest = @grid.price_lists().first()
  _ = error.check_field("grid", lowest, "must allow basic <= standard <= premium")
  @plans.with_defaults().check_names_differ()
}

// A repeat has the same body, so it gets the first reply, whatever has become of the test.
fn create(caller: SignedIn<Text>, request: Request, new: NewTest) -> Response {
  new.check()
  retries.create_once(
    request,
    caller,
    add: (state, tx, id) => add_test(edit state, tx.user_id, id, new),
    reply: id => Created(test_reply(id, new.price_test())).respond(),
  )
}

pub fn add_test(edit state: State, founder: Str, id: Str, new: NewTest) {
  claim state.tests.row((founder, id)) is some(added)
    and added.grid == new.grid
    and added.status is :open

  state.tests.insert((founder, id), new.price_test())
}

pub data TestsReply is Json { tests: List<TestReply> }

fn list(caller: SignedIn<Text>, request: Request) -> TestsReply {
  database.read(request, state => list_tests(state, caller.id))
}

// The quota keeps this list short enough to send whole.
pub fn list_tests(state: State, founder: Str) -> TestsReply {
  // It shows nobody else's.
  claim every shown in result.tests {
    state.tests.row((founder, shown.id)) is some(own) and shown == test_reply(shown.id, own)
  }

  rows = state.tests.all().under(founder).to_list()
  TestsReply { tests: rows.map((((_, id), price_test)) => test_reply(id, price_test)) }
}

fn show(caller: SignedIn<Text>, request: Request, id: Str) -> TestReply {
  database.read(request, state => show_test(state, caller.id, id))
}

pub fn show_test(state: State, founder: Str, id: Str) -> TestReply {
  claim if state.tests.row((founder, id)) is some(own) {
    succeeds and result == test_reply(id, own)
  } else {
    fails
  }

  test_reply(id, access.own_test(state, founder, id))
}

// A closed test never changes, so a repeat gets the first reply until the test is deleted.
fn close(caller: SignedIn<Text>, request: Request, id: Str) -> Response {
  retries.change_once(
    request,
    caller,
    change: (state, tx) => close_test(edit state, tx.user_id, id),
    reply: () => http.json_of(200, show_test(database.state(), caller.id, id)),
  )
}

// Closing a closed test changes nothing.
pub fn close_test(edit state: State, founder: Str, id: Str) {
  claim succeeds == ((old state).tests.row((founder, id)) is not none)
  claim if succeeds {
    state.tests.row((founder, id))?.status == :closed
      and state.tests.differs_only_at(old state.tests, (founder, id))
  }

  own = access.own_test(state, founder, id)
  if own.status is :open {
    state.tests.put((founder, id), PriceTest { ..own, status: :closed })
  }
}

fn delete(caller: SignedIn<Text>, request: Request, id: Str) -> Response {
  retries.delete_once(
    request,
    caller,
    (state, tx) => delete_test(edit state, tx.user_id, id, tx.now),
  )
}

pub fn delete_test(edit state: State, founder: Str, id: Str, now: Moment) -> Response {
  // A founder can delete any test of theirs. It's gone at once, and no other test changes.
  claim succeeds == ((old state).tests.row((founder, id)) is not none)
  claim state.tests.row((founder, id)) is none
    and state.tests.differs_only_at(old state.tests, (founder, id))

  _ = access.own_test(state, founder, id)
  state.remove_test((founder, id), now)
  http.empty(204)
}
