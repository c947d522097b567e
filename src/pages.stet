// The pages that a link shows. They have no scripts, and `Html` escapes each text that's put in it.
import markup
import server/http { Response }
import server/page
import ./plans { Plan }
import ./prospects { InvitationReply }

const style: Html = embed "style.html"

// Even markup that got past the escaping couldn't run or load anything.
const content_policy = "default-src 'none'; script-src 'none'; style-src 'unsafe-inline'; "
  + "form-action 'self'; frame-ancestors 'none'"

fn document(status: u16, title: Str, content: Html) -> Response {
  whole: Html = """
    <!doctype html>
    <html lang="en">
    <head>
    <meta charset="utf-8">
    <meta name="viewport" content="width=device-width, initial-scale=1">
    <title>{title}</title>
    {style}
    </head>
    <body>
    <main>
    <h1 class="theirs" dir="auto">{title}</h1>
    {content}
    </main>
    </body>
    </html>
    """

  // The address is a secret, and a stored copy would outlive its token.
  page.html(status, whole)
    .header("content-security-policy", content_policy)
    .header("referrer-policy", "same-origin")
    .header("cache-control", "no-store")
    .header("x-robots-tag", "noindex")
}

// The box takes plain text. A number box would guess at "1,500", and in some countries a phone's
// decimal keypad has no point.
fn plan_card(shown: InvitationReply, plan: Plan) -> Html {
  (id, texts) = (plan.name, shown.plans.of_plan(plan))
  """
    <section class="card">
      <h2 class="theirs" dir="auto"><label for="{id}">{texts.name}</label></h2>
      <p class="theirs" dir="auto">{texts.description}</p>
      <p class="question" id="question-{id}">The most you'd pay</p>
      <div class="amount">
        <input type="text" id="{id}" name="{id}" aria-describedby="question-{id} unit-{id}">
        <span class="theirs" dir="auto" id="unit-{id}">{shown.unit}</span>
      </div>
    </section>
    """
}

// The form posts to its own address, so each tab answers for its own link.
pub fn question(shown: InvitationReply) -> Response {
  cards = Plan.all.map(plan => plan_card(shown, plan))
  document(200, shown.title, """
    <p class="theirs" dir="auto">{shown.description}</p>
    <ul>
      <li>Enter the most you'd pay for each plan. Enter 0 for a plan that you wouldn't pay for.</li>
      <li>Answering again replaces your answer.</li>
      <li>The founders get only a report on everyone's answers, after the test closes.</li>
    </ul>
    <form method="post" autocomplete="off">
    {cards}
    <button type="submit">Send my answer</button>
    </form>
    """)
}

pub fn closed(title: Str) -> Response {
  document(200, title, """
    <div class="card"><h2>This test has closed</h2><p>It takes no more answers.</p></div>
    """)
}

const ask_for_link = "Check that you have the whole link, or ask whoever sent it for a new one."

pub fn dead_link() -> Response {
  document(404, "This link doesn't work", "<p class='card'>{ask_for_link}</p>")
}

pub fn unavailable(status: u16) -> Response {
  document(status, "Something went wrong", "<p class='card'>Please open your link again later.</p>")
}
