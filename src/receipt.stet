// A receipt is a cookie that holds the amounts that one browser last sent for one invitation.
//
// The boxes are filled in from it, and never from the saved answer. Founders who kept the link
// could read that, or replace it with amounts that the prospect never sent.
import codec
import sha256
import server/http { Request, Response }
import ./amount
import ./prospects { Answer }

const lifetime = 24h * 31

// The key is the id that an invitation's prospect signs in as. It can't be guessed and is in no
// reply, and it outlasts a restart or a new token.
fn signature(prospect: Str, text: Str) -> Text {
  codec.base64_url(sha256.hmac_bytes(prospect, text)[..12])
}

// Each invitation has its own cookie, so that answers in two tabs can't undo each other's.
fn cookie_name(prospect: Str) -> Text { "sent-{signature(prospect, "name")}" }

fn encode(prospect: Str, sent: Answer) -> Text {
  amounts = "{sent.basic.text()}:{sent.standard.text()}:{sent.premium.text()}"
  "{signature(prospect, amounts)}:{amounts}"
}

fn decode(prospect: Str, value: Str) -> Answer? {
  (signed, after_signature) = value.cut(':')
  amounts = try after_signature
  if not sha256.constant_time_eq(signed, signature(prospect, amounts)) { return none }

  (basic, after_basic) = amounts.cut(':')
  (standard, premium) = (try after_basic).cut(':')
  Answer.parse(basic, standard, try premium)
}

pub proof fn receipt_reads_back(prospect: Str, sent: Answer) {
  claim decode(prospect, encode(prospect, sent)) == sent

  amount.text_reads_back(sent.basic)
  amount.text_reads_back(sent.standard)
  amount.text_reads_back(sent.premium)
}

// Finds the prospect's receipt in a Cookie header, whose other cookies needn't be UTF-8.
pub fn find(prospect: Str, cookies: [u8]) -> Answer? {
  prefix = "{cookie_name(prospect)}="

  // If there are two, another site set one of them, and there's no telling which.
  [value] =
    cookies.split(';').filter_map(cookie => cookie.trim().strip_prefix(prefix)) else return none
  decode(prospect, try value.utf8())
}

// The browser sends it back only to addresses under `path`. Lax lets it come with a click in a mail
// on another site.
pub fn attach(take page: Response, prospect: Str, sent: Answer, path: Str) -> Response {
  attributes = "Max-Age={lifetime.seconds()}; Path={path}; HttpOnly; SameSite=Lax"
  http.any_cookie(page, cookie_name(prospect), encode(prospect, sent), attributes)
}

// `Request.cookie` only reads a cookie whose name is written in the source.
pub fn cookies_in(request: Request) -> List<u8> {
  var cookies = List<u8>()

  // A proxy may split them over several lines.
  for header in http.any_wire(request).headers.list() {
    if header.name.equals_no_case_ascii("cookie") { cookies += concat([header.value, ";"]) }
  }

  cookies
}
