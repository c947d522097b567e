// The routes by which prospects answer in a browser. A link is a path that ends with their token.
import error
import client/new_token { NewToken }
import server/auth
import server/credentials
import server/http { Request, Response, SignedIn }
import server/verbs { Verbs }
import ./pages
import ./prospects
import ./state { database }

const prefix = "/answer/"

pub fn add_routes(edit router: http.Router<Text>) {
  router.with(http.Options { caller_kinds: ["prospect"], sensitive: true }, group => {
    group.read("GET /answer/:token", open)
  })
}

// A link is a NewToken too, so that it can't be logged or kept under an idempotency key.
pub fn link_for(token: NewToken) -> NewToken {
  new_token.any_new("{prefix}{new_token.any_token_text(token)}", token.hash)
}

pub fn is_link(path: Str) -> Bool { path.starts_with(prefix) }

// Returns none unless the path is a link's.
pub fn sign_in(path: Str) -> auth.SignIn<Text>? {
  token = try path.strip_prefix(prefix)
  prospects.sign_in(credentials.any_from_text(token))
}

fn open(caller: SignedIn<Text>, request: Request, _token: Str) -> Response {
  shown = database.read(request, state => prospects.show_invitation(state, caller.id))
  if shown.status is :open { pages.question(shown) } else { pages.closed(shown.title) }
}

// The page for any failure at a link, including the library's own refusals.
pub fn error_page(failure: error.Error) -> Response {
  // A path that can't be decoded gets 400.
  if failure.status is 400 | 401 | 404 {
    pages.dead_link()
  } else {
    pages.unavailable(failure.status)
  }
}
