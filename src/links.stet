// The routes by which prospects answer in a browser. A link is a path that ends with their token.
import error
import client/new_token { NewToken }
import server/auth
import server/credentials
import server/http { Request, Response, SignedIn }
import server/verbs { Verbs }
import ./amount
import ./pages { Typed }
import ./prospects { Answer }
import ./receipt
import ./state { database, State }

const prefix = "/answer/"

pub fn add_routes(edit router: http.Router<Text>) {
  router.with(http.Options { caller_kinds: ["prospect"], sensitive: true }, group => {
    group.read("GET /answer/:token", open)
    group.write("POST /answer/:token", submit)
  })
}

// A link is a NewToken too, so that it can't be logged or kept under an idempotency key.
pub fn link_for(token: NewToken) -> NewToken {
  new_token.any_new("{prefix}{new_token.any_token_text(token)}", token.hash)
}

pub fn is_link(path: Str) -> Bool { path.starts_with(prefix) }

// Returns none unless the path is a link's.
pub fn sign_in(path: Str) -> auth.SignIn<Text>? {
  token = try path.strip_prefix(prefix)
  prospects.sign_in(credentials.any_from_text(token))
}

fn open(caller: SignedIn<Text>, request: Request, _token: Str) -> Response {
  cookies = receipt.cookies_in(request)
  database.read(request, state => page_for(state, caller.id, cookies))
}

pub fn page_for(state: State, prospect: Str, cookies: [u8]) -> Response {
  shown = prospects.show_invitation(state, prospect)
  if shown.status is :closed { return pages.closed(shown.title) }
  pages.question(shown, receipt.find(prospect, cookies))
}

fn submit(caller: SignedIn<Text>, request: Request, _token: Str, typed: Typed) -> Response {
  // Nothing is saved but the amounts that were typed, each for its own plan and this link's
  // prospect.
  claim before prospects.answer(prospect, given) {
    identical(prospect, caller)
      and amount.parse(typed.basic) == given.basic
      and amount.parse(typed.standard) == given.standard
      and amount.parse(typed.premium) == given.premium
  }

  shown = database.read(request, state => prospects.show_invitation(state, caller.id))
  if shown.status is :closed { return pages.form_refused(:test_closed) }

  given = Answer.parse(typed.basic, typed.standard, typed.premium)
    else return pages.ask_again(shown, typed, :wrong_amount)
  prospects.answer(caller, given) catch failure {
    if failure.status != 507 or not failure.had_no_effect() { fail failure }
    return pages.ask_again(shown, typed, :no_room)
  }

  receipt.attach(pages.saved(shown.title), caller.id, given, path: prefix)
}

// The page for any failure at a link, including the library's own refusals.
pub fn error_page(request: Request, failure: error.Error) -> Response {
  if request.method != "POST" {
    return match failure.status {
      400 | 401 | 404 => pages.link_dead()  // A path that can't be decoded gets 400.
      else => pages.link_unavailable(failure.status)
    }
  }

  if not failure.had_no_effect() { return pages.form_unconfirmed(failure.status) }
  match failure.status {
    400 | 413 => pages.form_refused(:unreadable)
    401 | 404 => pages.form_refused(:link_ended)
    409 if failure.client_code() == "test_closed" => pages.form_refused(:test_closed)
    507 => pages.form_refused(:no_room)
    else => pages.form_failed(failure.status)
  }
}
