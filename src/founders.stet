// The routes by which founders run their tests.
import error
import json { Json }
import server/http { Created, Reply, Request, Response, SignedIn }
import server/verbs { Verbs }
import ./access
import ./grid { Grid }
import ./state { database, Description, PriceTest, Title }

pub fn add_routes(edit router: http.Router<Text>) {
  router.write("POST /tests", create)
  router.read("GET /tests", list)
  router.read("GET /tests/:id", show)
  router.write("DELETE /tests/:id", delete)
}

data TestReply is Json { id: Text, title: Text, description: Text, grid: Grid }

fn test_reply(id: Str, price_test: PriceTest) -> TestReply {
  TestReply {
    id,
    title: price_test.title,
    description: price_test.description,
    grid: price_test.grid,
  }
}

data NewTest is Json { title: Title, description: Description = "", grid: Grid }

fn create(caller: SignedIn<Text>, request: Request, new: NewTest) -> Response {
  lowest = new.grid.price_lists().first()
  _ = error.check_field("grid", lowest, "must allow basic <= standard <= premium")
  database.write(request, caller, (state, tx) => {
    id = tx.new_id()
    price_test = PriceTest { title: new.title, description: new.description, grid: new.grid }
    state.tests.insert((tx.user_id, id), price_test)
    Created(test_reply(id, price_test)).respond()
  })
}

data TestsReply is Json { tests: List<TestReply> }

// The quota keeps this list short enough to send whole.
fn list(caller: SignedIn<Text>, request: Request) -> TestsReply {
  database.read(request, state => {
    rows = state.tests.all().under(caller.id).to_list()
    TestsReply { tests: rows.map(((key, price_test)) => test_reply(key.1, price_test)) }
  })
}

fn show(caller: SignedIn<Text>, request: Request, id: Str) -> TestReply {
  database.read(request, state => test_reply(id, access.own_test(state, caller.id, id)))
}

fn delete(caller: SignedIn<Text>, request: Request, id: Str) -> Response {
  database.write(request, caller, (state, tx) => {
    _ = access.own_test(state, tx.user_id, id)
    state.remove_test((tx.user_id, id))
    http.empty(204)
  })
}
