// Reads back what a page shows.
import html
import server/scenarios { Reply, anonymous }

pub data AmountBox { name: Text, label: Text, value: Text, described_as: Text, is_invalid: Bool }

pub data Page { text: Text = "", tags: List<html.Tag> = [], boxes: List<AmountBox> = [] }

pub fn Page.above_boxes(self) -> Str { @text.cut_text("The most you'd pay\n").0 }

pub const few_people = "If few people answer, or the founders send answers themselves, "
  + "the report can show roughly what you entered."

pub const remembers =
  "This browser remembers your amounts, and shows them to anyone who opens your link in it."

// Every page that a scene reads is checked for what a form has to say above its boxes.
pub fn read_page(reply: Reply) -> Page {
  expect reply.header("content-type").starts_with("text/html")
  var page = Page {}, labels = Map<Text, Text>(), by_id = Map<Text, Text>()
  var inside: html.Tag? = none
  for token in html.tokens(reply.body) {
    match token {
      :start(tag) => {
        page.tags.push(tag)
        inside = tag
      }
      :text(text) => if inside is some(tag) and tag.name != "style" and tag.name != "title" {
        page.text.add(text)
        if tag.get("for") is some(id) { labels.get_or_insert(id, "").add(text) }
        if tag.get("id") is some(id) { by_id.get_or_insert(id, "").add(text) }
      }
      :end(_) => {
        page.text.add("\n")
        inside = none
      }
      :comment(_) => {}
    }
  }

  page.boxes = page.tags.filter(tag => tag.name == "input").map(tag => AmountBox {
    name: tag.get("name") else "",
    label: labels.get(tag.get("id") else "") else "",
    value: tag.get("value") else "",
    described_as: (tag.get("aria-describedby") else "").words()
      .map(id => "{by_id.get(id) else ""}")
      .join(" "),
    is_invalid: tag.get("aria-invalid") == "true",
  })

  if not page.boxes.is_empty() {
    for said in [few_people, remembers] { expect page.above_boxes().contains(said) }
  }

  page
}

pub fn open_link(link: Str) -> Page { read_page(anonymous().get(link)) }

pub fn says_saved(reply: Reply) -> Bool { reply.body.contains("Your answer is saved") }

pub fn expect_not_saved(reply: Reply, why: Str) {
  text = read_page(reply).text
  expect text.contains("Your answer wasn't saved") and text.contains(why) and not says_saved(reply)
}

pub const sent_earlier = "These are the amounts that you sent earlier"

pub const sent_from_here = "These are the amounts that you sent earlier from this browser. "
  + "If you've answered elsewhere since, sending them replaces that answer."

// Returns what an opened link's boxes hold. The page has to say just when they're filled in.
pub fn amounts_in(reply: Reply) -> List<Text> {
  page = read_page(reply)
  amounts = page.boxes.map(box => box.value)
  is_filled = amounts != ["", "", ""]
  expect page.above_boxes().contains(sent_from_here) == is_filled
  expect reply.contains(sent_earlier) == is_filled
  amounts
}
