// A receipt is a cookie that holds the amounts that one browser last sent for one invitation.
//
// The boxes are filled in from it, and never from the saved answer. Founders who kept the link
// could read that, or replace it with amounts that the prospect never sent.
import codec
import sha256
import ./amount
import ./prospects { Answer }

// The key is the id that an invitation's prospect signs in as. It can't be guessed and is in no
// reply, and it outlasts a restart or a new token.
fn signature(prospect: Str, text: Str) -> Text {
  codec.base64_url(sha256.hmac_bytes(prospect, text)[..12])
}

// Each invitation has its own cookie, so that answers in two tabs can't undo each other's.
fn cookie_name(prospect: Str) -> Text { "sent-{signature(prospect, "name")}" }

fn encode(prospect: Str, sent: Answer) -> Text {
  amounts = "{sent.basic.text()}:{sent.standard.text()}:{sent.premium.text()}"
  "{signature(prospect, amounts)}:{amounts}"
}

fn decode(prospect: Str, value: Str) -> Answer? {
  (signed, after_signature) = value.cut(':')
  amounts = try after_signature
  if not sha256.constant_time_eq(signed, signature(prospect, amounts)) { return none }

  (basic, after_basic) = amounts.cut(':')
  (standard, premium) = (try after_basic).cut(':')
  Answer {
    basic: try amount.parse(basic),
    standard: try amount.parse(standard),
    premium: try amount.parse(try premium),
  }
}

// Finds the prospect's receipt in a Cookie header, whose other cookies needn't be UTF-8.
pub fn find(prospect: Str, cookies: [u8]) -> Answer? {
  prefix = "{cookie_name(prospect)}="

  // If there are two, another site set one of them, and there's no telling which.
  [value] =
    cookies.split(';').filter_map(cookie => cookie.trim().strip_prefix(prefix)) else return none
  decode(prospect, try value.utf8())
}
