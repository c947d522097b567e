// The pages that a link shows. They have no scripts, and `Html` escapes each text that's put in it.
import markup
import server/http { Response }
import server/page
import ./amount
import ./plans { Plan }
import ./prospects { Answer, InvitationReply }

const style: Html = embed "style.html"

// Even markup that got past the escaping couldn't run or load anything.
const content_policy = "default-src 'none'; script-src 'none'; style-src 'unsafe-inline'; "
  + "form-action 'self'; frame-ancestors 'none'"

// A browser only breaks a line at a line feed.
fn with_line_feeds(text: Str) -> Text {
  var shown = text.replace("\r\n", "\n")
  for line_break in ["\r", "\u{b}", "\u{c}", "\u{85}", "\u{2028}", "\u{2029}"] {
    shown = shown.replace(line_break, "\n")
  }

  shown
}

fn document(status: u16, title: Str, content: Html) -> Response {
  whole: Html = """
    <!doctype html>
    <html lang="en">
    <head>
    <meta charset="utf-8">
    <meta name="viewport" content="width=device-width, initial-scale=1">
    <title>{title}</title>
    {style}
    </head>
    <body>
    <main>
    <h1 class="theirs" dir="auto">{with_line_feeds(title)}</h1>
    {content}
    </main>
    </body>
    </html>
    """

  // The address is a secret, and a stored copy would outlive its token.
  page.html(status, whole)
    .header("content-security-policy", content_policy)
    .header("referrer-policy", "same-origin")
    .header("cache-control", "no-store")
    .header("x-robots-tag", "noindex")
}

// What's in the form's boxes.
pub data Typed is http.Form { basic: Text, standard: Text, premium: Text }

fn Typed.of_plan(self, plan: Plan) -> Str {
  match plan {
    :basic => @basic
    :standard => @standard
    :premium => @premium
  }
}

// This gives no example, which would sway them.
const amount_rule = "Enter an amount from 0 to one million, in digits, with no commas or symbols. "
  + "It may end with a point and one or two digits."

// The box takes plain text. A number box would guess at "1,500", and in some countries a phone's
// decimal keypad has no point.
fn plan_card(shown: InvitationReply, plan: Plan, typed: Typed, wrong: [Plan]) -> Html {
  (id, texts) = (plan.name, shown.plans.of_plan(plan))
  invalid = if wrong.has(plan) { "true" } else { "false" }
  problem: Str = if wrong.has(plan) { amount_rule } else { "" }
  """
    <section class="card">
      <h2 class="theirs" dir="auto"><label for="{id}">{with_line_feeds(texts.name)}</label></h2>
      <p class="theirs" dir="auto">{with_line_feeds(texts.description)}</p>
      <p class="question" id="question-{id}">The most you'd pay</p>
      <div class="amount">
        <input type="text" id="{id}" name="{id}" value="{typed.of_plan(plan)}"
          aria-describedby="question-{id} unit-{id} problem-{id}" aria-invalid="{invalid}"
          autofocus={wrong.first() == plan}>
        <span class="theirs" dir="auto" id="unit-{id}">{with_line_feeds(shown.unit)}</span>
      </div>
      <p class="problem" id="problem-{id}">{problem}</p>
    </section>
    """
}

const few_answers_warning = "If few people answer, or the founders send answers themselves, "
  + "the report can show roughly what you entered."

const shared_browser_warning =
  "This browser remembers your amounts, and shows them to anyone who opens your link in it."

// The form posts to its own address, so each tab answers for its own link.
fn form(shown: InvitationReply, typed: Typed, wrong: [Plan], note: Str = "") -> Html {
  cards = Plan.all.map(plan => plan_card(shown, plan, typed, wrong))
  """
    <p class="theirs" dir="auto">{with_line_feeds(shown.description)}</p>
    <ul>
      <li>Enter the most you'd pay for each plan. Enter 0 for a plan that you wouldn't pay for.</li>
      <li>Answering again replaces your answer.</li>
      <li>The founders get only a report on everyone's answers, after the test closes.</li>
      <li>{few_answers_warning}</li>
      <li>{shared_browser_warning}</li>
    </ul>
    <p class="card note">{note}</p>
    <form method="post" autocomplete="off">
    {cards}
    <button type="submit">Send my answer</button>
    </form>
    """
}

// The pages that opening a link shows

const empty_boxes = Typed { basic: "", standard: "", premium: "" }

const filled_in_note = "These are the amounts that you sent earlier from this browser. "
  + "If you've answered elsewhere since, sending them replaces that answer."

fn boxes_for(sent: Answer) -> Typed {
  // Sent back untouched, each box is read as the amount that was sent for its own plan.
  claim amount.parse(result.basic) == sent.basic
    and amount.parse(result.standard) == sent.standard
    and amount.parse(result.premium) == sent.premium

  proof amount.text_reads_back(sent.basic)
  proof amount.text_reads_back(sent.standard)
  proof amount.text_reads_back(sent.premium)
  Typed { basic: sent.basic.text(), standard: sent.standard.text(), premium: sent.premium.text() }
}

pub fn question(shown: InvitationReply, earlier: Answer?) -> Response {
  document(200, shown.title, match earlier {
    some(sent) => form(shown, boxes_for(sent), [], filled_in_note)
    none => form(shown, empty_boxes, [])
  })
}

pub fn closed(title: Str) -> Response {
  document(200, title, """
    <div class="card"><h2>This test has closed</h2><p>It takes no more answers.</p></div>
    """)
}

const ask_for_link = "Check that you have the whole link, or ask whoever sent it for a new one."

pub fn link_dead() -> Response {
  document(404, "This link doesn't work", "<p class='card'>{ask_for_link}</p>")
}

pub fn link_unavailable(status: u16) -> Response {
  document(status, "Something went wrong", "<p class='card'>Please open your link again later.</p>")
}

// The pages that follow a form

// This is the reply to the form itself. If it had an address, anyone could make a page say it.
pub fn saved(title: Str) -> Response {
  document(200, title, """
    <div class="card good" role="status">
      <h2>Your answer is saved</h2>
      <p>Thank you. To replace it, open your link again before the test closes.</p>
    </div>
    """)
}

pub table Refusal | status: u16 | why: Str {
  wrong_amount    | 400         | "Correct each box that's marked, and send it again."
  unreadable      | 400         | "It was too long, or couldn't be read. Please open your link and try again."
  link_ended      | 404         | "This link doesn't work. Ask whoever sent it for a new one."
  test_closed     | 409         | "This test has closed, and takes no more answers."
  no_room         | 507         | "The server has no room for it. Please try again later."
}

fn not_saved_notice(why: Str) -> Html {
  "<div class='card bad' role='alert'><h2>Your answer wasn't saved</h2><p>{why}</p></div>"
}

pub fn ask_again(shown: InvitationReply, typed: Typed, refusal: Refusal) -> Response {
  wrong = Plan.all.filter(plan => amount.parse(typed.of_plan(plan)) is none)
  document(
    refusal.status,
    shown.title,
    "{not_saved_notice(refusal.why)}{form(shown, typed, wrong)}",
  )
}

// The title of a page that shows nothing of any test.
const service_name = "Sealed Price Test"

pub fn form_refused(refusal: Refusal) -> Response {
  document(refusal.status, service_name, not_saved_notice(refusal.why))
}

// Nothing was saved, for a reason that isn't a Refusal.
pub fn form_failed(status: u16) -> Response {
  why = "The server couldn't take it. Try again later, or tell whoever sent you the link."
  document(status, service_name, not_saved_notice(why))
}

// A fault left it unknown whether the answer was saved.
pub fn form_unconfirmed(status: u16) -> Response {
  document(status, service_name, """
    <div class="card bad" role="alert">
      <h2>We couldn't confirm your answer</h2>
      <p>The server had a fault while saving it. Please open your link and answer again.</p>
    </div>
    """)
}
