// The routes by which founders run their tests.
import codec
import error
import format
import json { Json }
import unicode
import server/auth
import server/http { Created, Reply, Request, Response, SignedIn }
import server/verbs { Verbs }
import ./access
import ./grid { Grid }
import ./report { Report }
import ./state { database, Description, Invitation, PriceTest, ProspectName, Status, Title }

pub fn add_routes(edit router: http.Router<Text>) {
  router.write("POST /tests", create)
  router.read("GET /tests", list)
  router.read("GET /tests/:id", show)
  router.write("DELETE /tests/:id", delete)
  router.write("POST /tests/:id/invitations", invite)
  router.write("POST /tests/:id/close", close)

  // The largest report takes longer than a request's usual CPU time.
  router.with(
    http.Options { slow: :finish },
    group => group.read("GET /tests/:id/report", show_report),
  )
}

data TestReply is Json { id: Text, title: Text, description: Text, grid: Grid, status: Status }

fn test_reply(id: Str, price_test: PriceTest) -> TestReply {
  TestReply {
    id,
    title: price_test.title,
    description: price_test.description,
    grid: price_test.grid,
    status: price_test.status,
  }
}

data NewTest is Json { title: Title, description: Description = "", grid: Grid }

fn create(caller: SignedIn<Text>, request: Request, new: NewTest) -> Response {
  lowest = new.grid.price_lists().first()
  _ = error.check_field("grid", lowest, "must allow basic <= standard <= premium")
  database.write(request, caller, (state, tx) => {
    id = tx.new_id()
    price_test = PriceTest { title: new.title, description: new.description, grid: new.grid }
    state.tests.insert((tx.user_id, id), price_test)
    Created(test_reply(id, price_test)).respond()
  })
}

data TestsReply is Json { tests: List<TestReply> }

// The quota keeps this list short enough to send whole.
fn list(caller: SignedIn<Text>, request: Request) -> TestsReply {
  database.read(request, state => {
    rows = state.tests.all().under(caller.id).to_list()
    TestsReply { tests: rows.map(((key, price_test)) => test_reply(key.1, price_test)) }
  })
}

fn show(caller: SignedIn<Text>, request: Request, id: Str) -> TestReply {
  database.read(request, state => test_reply(id, access.own_test(state, caller.id, id)))
}

fn delete(caller: SignedIn<Text>, request: Request, id: Str) -> Response {
  database.write(request, caller, (state, tx) => {
    _ = access.own_test(state, tx.user_id, id)
    state.remove_test((tx.user_id, id))
    http.empty(204)
  })
}

data Invitee is Json { prospect: ProspectName }

// Inviting a name again replaces its token and keeps its id, so that the prospect still counts
// once.
fn invite(caller: SignedIn<Text>, request: Request, id: Str, invitee: Invitee) -> Response {
  token = auth.new_prefixed_token("invite_")
  invitation = Invitation { name: invitee.prospect, token_hash: codec.hex(token.hash) }
  response = database.write(request, caller, (state, tx) => {
    access.check_open(access.own_test(state, tx.user_id, id))
    name = (tx.user_id, id, unicode.name_key(invitation.name))
    match state.invitations.find(it => it.name, name) {
      some((known, _)) => state.invitations.put(known, invitation)
      none => {
        prospect = "prospect:{tx.new_id()}"
        state.invitations.insert((tx.user_id, id, prospect), invitation)
      }
    }

    Created(invitee).respond()
  })

  response.with_token("token", token)
}

// Closing a closed test changes nothing.
fn close(caller: SignedIn<Text>, request: Request, id: Str) -> Response {
  database.write(request, caller, (state, tx) => {
    closed = PriceTest { ..access.own_test(state, tx.user_id, id), status: :closed }
    state.tests.put((tx.user_id, id), closed)
    http.json_of(200, test_reply(id, closed))
  })
}

data ReportReply is Json { title: Text, report: format.Flat<Report> }

fn show_report(caller: SignedIn<Text>, request: Request, id: Str) -> ReportReply {
  database.read(request, state => {
    answers = state.unseal_answers(caller, id)
    PriceTest { title, grid, .. } = access.own_test(state, caller.id, id)
    ReportReply { title, report: format.Flat(report.make(grid, answers)) }
  })
}
