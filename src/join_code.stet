// Whoever runs the server may set JOIN_CODE, and then only those who know it can sign up.
import error
import settings
import sha256
import server/account
import server/http { Request }

const min_chars = 16

// With no code, anyone may join.
pub type JoinPolicy { code: settings.Secret? }

pub fn policy_from_settings() -> JoinPolicy {
  code = settings.secret("JOIN_CODE")
  is_too_short = match code {
    some(given) => given.expose().char_count() < min_chars
    none => Env.names().has("JOIN_CODE")  // `settings` takes an empty variable for an unset one.
  }

  if is_too_short {
    fail settings.invalid("JOIN_CODE", "must have at least {min_chars} characters")
  }

  JoinPolicy { code }
}

// Refuses a request that doesn't have the code, if there is one.
pub fn JoinPolicy.check(self, request: Request) {
  claim if @code is some(code) {
    succeeds == any account.text_if_sent(from, field) returned sent {
      identical(from, request)
        and field == "join_code"
        and sent is some(text)
        and text == code.expose()
    }
  } else {
    succeeds
  }

  code = @code else return

  // A field that can't be read as text is one more wrong code.
  sent = account.text_if_sent(request, "join_code") catch error.Error { status: 400, .. } { none }
  if not (sent is some(text) and sha256.constant_time_eq(text, code.expose())) {
    fail error.forbidden("This server needs its join_code to sign up.", code: "bad_join_code")
  }
}
