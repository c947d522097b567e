// Sealed Price Test: collects what prospects would pay for each plan, and finds the price list that
// earns most. NOTES.md lists the rules that must always hold.

import cores
import error
import settings
import system
import server/auth
import server/config
import server/http
import server/members
import server/private_rows
import server/saved_state
import ./accounts
import ./founders/invitations
import ./founders/price_tests
import ./founders/reports
import ./founders/retries
import ./join_code { JoinPolicy }
import ./links
import ./pages
import ./privacy
import ./prospects
import ./receipt
import ./state { database }

// A stored answer can be read only for the founder of its test, once that has closed.
claim never uses private_rows.read_as except [state.State.unseal_answers]
claim never uses private_rows.Private.read_for_index

// These other ways to make an account would get around the join code.
claim never uses members.add_account
claim never uses members.sign_up
claim never uses members.sign_up_and_log_in
claim never uses members.sign_up_with_identity
claim never uses members.sign_up_as_guest

// A handler passes the stored data to a plain function, which proofs can see into. So put any new
// logic in such a function, and add it to privacy.stet.
fn add_routes(edit router: http.Router<Text>) {
  // No route signs anyone up until that same request has passed the check of the join code.
  claim before members.sign_up_by_name(request, _) { JoinPolicy.check(_, request) returned _ }

  // A store that's short of memory refuses to add a row but will replace one, which would show who
  // has answered. So a route has to settle whether there's room first, and alike for everyone.
  claim before state.State.save_answer(_, _, _, _, _) {
    config.has_memory_for_growth(_) returned true
  }

  // No page says that an answer is saved until that same request has saved it.
  claim before pages.saved(_) { prospects.answer(_, _) returned _ }

  // A receipt holds just what that request saved for that prospect, and is put on the page that
  // says so.
  claim before receipt.attach(page, prospect, sent, _) {
    any prospects.answer(caller, given) returned _ { caller.id == prospect and given == sent }
      and any pages.saved(_) returned saved { identical(page, saved) }
  }

  accounts.add_routes(edit router)
  price_tests.add_routes(edit router)
  invitations.add_routes(edit router)
  reports.add_routes(edit router)
  prospects.add_routes(edit router)
  links.add_routes(edit router)
  router.health("/healthz", () => true)
}

fn sign_in(request: http.SignInRequest) -> auth.SignIn<Text> {
  // At a link only its own token counts, whatever else the browser sends.
  if links.sign_in(request.without_body().path) is some(outcome) { return outcome }

  prospect = prospects.sign_in(request.bearer())
  if prospect is :known(_) {
    prospect
  } else {
    members.identify_caller(request, database.members())
  }
}

fn error_response(request: http.Request, failure: error.Error) -> http.Response {
  if links.is_link(request.path) {
    links.error_page(request, failure)
  } else {
    http.coded_errors(request, failure)
  }
}

// HOSTS lists the names that the server answers to, DATA is the folder for its data, and JOIN_CODE
// closes sign-up to anyone who doesn't know it.
fn main() {
  system.private_file_modes()  // so that this machine's other users can't read what it saves
  host = settings.host("HOST") else "127.0.0.1"
  port = settings.port("PORT") else 8080
  join_policy = join_code.policy_from_settings()

  http_config = http.Config {
    max_body: 65_536,
    max_kept_response: retries.max_kept_bytes,
    logged_params: ["id"],  // The log shows each write's :id, so it mustn't be a secret.
  }

  store_options = saved_state.Options {
    max_idempotency_keys_per_caller: retries.max_keys_per_founder,

    // A deleted test has to be out of the files in a day, and its rows are only removed afterward.
    erase_within: 1h,
  }

  // Check the settings first, since opening the data may upgrade it, and that can't be undone.
  http_config.validate(host)
  with saved_state.Store = database.open(store_options),
      settings.Given = settings.give(join_policy) {
    // Up to four cores serve requests. They share what's provided above, and each has its own
    // copy of anything that's created inside this call.
    cores.each(config.core_count(port), _ => {
      http.serve(
        host,
        port,
        http_config,
        sign_in,
        error_response,
        add_routes,
        store: database.upkeep(),
      )
    })
  }
}
