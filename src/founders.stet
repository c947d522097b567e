// The routes by which founders run their tests.
import json { Json }
import server/http { Created, Reply, Request, Response, SignedIn }
import server/verbs { Verbs }
import ./state { database, Description, PriceTest, Title }

pub fn add_routes(edit router: http.Router<Text>) { router.write("POST /tests", create) }

data TestReply is Json { id: Text, title: Text, description: Text }

fn test_reply(id: Str, price_test: PriceTest) -> TestReply {
  TestReply { id, title: price_test.title, description: price_test.description }
}

data NewTest is Json { title: Title, description: Description = "" }

fn create(caller: SignedIn<Text>, request: Request, new: NewTest) -> Response {
  database.write(request, caller, (state, tx) => {
    id = tx.new_id()
    price_test = PriceTest { title: new.title, description: new.description }
    state.tests.insert((tx.user_id, id), price_test)
    Created(test_reply(id, price_test)).respond()
  })
}
