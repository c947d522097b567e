// The routes for prospects, who have no account and send their invitation's token instead.
import codec
import json { Json }
import server/auth
import server/http { Request, SignedIn }
import server/verbs { Verbs }
import ./access
import ./state { database }

// A prospect can call only these routes, and a founder's session can't call them.
pub fn add_routes(edit router: http.Router<Text>) {
  router.with(http.Options { caller_kinds: ["prospect"] }, group => {
    group.read("GET /invitation", show)
  })
}

pub fn sign_in(request: http.SignInRequest) -> auth.SignIn<Text> {
  outcome = auth.by_hash(request.bearer(), hash => {
    :found(database.state().prospect_with_token(codec.hex(hash)) else return :unknown, 0)
  })

  auth.restrict_to_routes_of_kind("prospect", outcome)
}

data InvitationReply is Json { title: Text, description: Text }

fn show(caller: SignedIn<Text>, request: Request) -> InvitationReply {
  database.read(request, state => {
    (_, price_test) = access.invitation(state, caller.id)
    InvitationReply { title: price_test.title, description: price_test.description }
  })
}
