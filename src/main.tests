// A scene runs the real server on a simulated network, disk and clock. This file starts it, and has
// the scenes that try every route. The rest are in scenes/, by subject.
import json
import tasks
import server/access_test { Customer }
import server/request_search
import server/scenarios {
  BrowserClient, anonymous, checkpoint, count_writes_containing, day, send_sigterm, set_disk_fault,
  stored_rows, wait,
}
import ./plans { Limits, Plan }
import ./scenes/helpers/as_founder {
  acme, basic_with, close_and_report, create_test, expect_one_answer, log_in, one_list,
  one_list_with, sign_up, solo_and_firm, titled,
}
import ./scenes/helpers/as_prospect {
  form_body, invite, made_up_prospect, post_invitation, send_form,
}
import ./scenes/helpers/common { crash_and_restart, expect_refusal, with_key }
import ./scenes/helpers/page_reader {
  amounts_in, expect_not_saved, few_people, open_link, read_page, remembers, says_saved,
  sent_earlier, sent_from_here,
}

pub fn with_server(scene: fn()) { scenarios.run(main, scene) }

pub fn with_settings(settings: [Text], scene: fn()) {
  scenarios.run(main, settings: settings, scene)
}

pub fn with_stopped_server(scene: fn()) { scenarios.run(main, autostart: false, scene) }

test "a link shows the plans with empty boxes, and no price or prospect's name" with scenarios {
  with_server(() => {
    ann = sign_up("ann")
    invited = post_invitation(ann, create_test(ann, one_list_with(solo_and_firm)), "Pat (stingy)")
    expect invited.text_at("link") == "/answer/{invited.text_at("token")}"

    var from_webmail = anonymous().with_cookies()
    rows = stored_rows()
    reply = from_webmail.get_cross_site(invited.text_at("link"))
    expect reply.status() == 200 and stored_rows() == rows
    for hidden in ["stingy", "10", "30", "50"] { expect not reply.body.contains(hidden) }

    page = read_page(reply)
    expect page.boxes.map(box => box.name) == ["basic", "standard", "premium"]
    expect page.boxes.map(box => box.label) == ["Solo", "Standard", "Firm"]
    expect page.boxes.all(
      box => box.value == "" and box.described_as.contains("US dollars a month")
    )
    for said in ["Acme", "One seat\nFive projects", "Enter 0", "replaces", "only a report"] {
      expect page.text.contains(said)
    }
  })
}

test "whatever the founders write is shown as text" with scenarios {
  with_server(() => {
    ann = sign_up("ann")
    (title, name) = ("<script>alert(1)</script>", `"><b>R&D`)
    description = `<img src="https://acme.example/seen">`
    fields = "\"description\":{json.quote(description)},\"unit\":{json.quote(name)},{basic_with("name", name)}"
    link = invite(ann, create_test(ann, one_list_with(fields).replace("Acme", title)), "pat").link

    reply = anonymous().get(link)
    page = read_page(reply)
    expect page.text.contains(title) and page.text.contains(description)
    expect page.boxes[0].label == name and page.boxes[0].described_as.contains(name)
    expect page.tags == open_link(invite(ann, create_test(ann), "pat").link).tags
    expect page.tags.all(
      tag => tag.name != "script" and tag.get("src") is none and tag.get("href") is none
    )
    expect reply.header("content-security-policy").contains("default-src 'none'; script-src 'none'")
    expect reply.header("referrer-policy") == "same-origin"
    expect reply.header("cache-control").contains("no-store")

    saved = read_page(send_form(link, "1", "2", "3"))
    expect saved.text.contains(title) and saved.text.contains("Your answer is saved")
  })
}

test "each kind of line break starts a new line on the page" with scenarios {
  with_server(() => {
    ann = sign_up("ann")
    path = create_test(ann, one_list_with(basic_with("description", "a\r\nb\rc\u{2028}d\n\ne")))
    expect open_link(invite(ann, path, "pat").link).text.contains("a\nb\nc\nd\n\ne")
  })
}

test "a closed test's link shows its title, and no boxes" with scenarios {
  with_server(() => {
    ann = sign_up("ann")
    path = create_test(ann)
    link = invite(ann, path, "pat").link
    _ = close_and_report(ann, path)
    page = open_link(link)
    expect page.text.contains("Acme") and page.text.contains("This test has closed")
    expect page.boxes == []
  })
}

test "a link that has ended is at once no better than a made-up one" with scenarios {
  with_server(() => {
    (ann, bo) = (sign_up("ann"), sign_up("bo"))
    (path, deleted) = (create_test(ann), create_test(ann))
    ended = [
      invite(ann, path, "pat").link,
      invite(ann, deleted, "pat").link,
      invite(bo, create_test(bo), "pat").link,
    ]
    quinn = invite(ann, path, "quinn")
    renewed = invite(ann, path, "pat", new_token: true).link
    expect ann.delete(deleted).status() == 204 and bo.delete("/me").status() == 204

    made_up = anonymous().get(made_up_prospect().link)
    expect read_page(made_up).text.contains("This link doesn't work")
    session = anonymous().post("/login", "name=ann&password=ann+password", :form).text_at("token")
    mangled: List<Text> = [
      "/answer/",
      "/answer/x",
      "/answer/%ff",
      "{renewed}/x",
      "/answer/{session}",
    ]
    for link in ended + mangled {
      for client in [anonymous(), ann, quinn.client] {
        reply = client.get(link)
        expect reply.status() == 404 and reply.body == made_up.body
      }
    }

    for link in ended {
      expect send_form(link, "1", "2", "3").body == send_form("/answer/x", "1", "2", "3").body
    }

    expect open_link(renewed).boxes.size == 3
  })
}

test "links in two tabs each answer for their own invitation" with scenarios {
  with_server(() => {
    ann = sign_up("ann")
    path = create_test(ann)
    (pat, quinn) = (invite(ann, path, "pat").link, invite(ann, path, "quinn").link)
    var browser = each(anonymous(), ann, invite(ann, path, "rae").client).with_cookies()
    for link in [pat, quinn] { expect browser.get(link).status() == 200 }
    expect says_saved(browser.post(pat, "basic=10&standard=+10.0+&premium=10.00"))
    expect says_saved(browser.post(quinn, form_body("18", "25", "55")))

    report = close_and_report(ann, path)
    expect report.int_at("answers") == 2 and report.json_at("best.revenue") == "50.00"
    expect report.json_at("best.prices") == `{"basic":18.00,"standard":30.00,"premium":50.00}`
  })
}

test "a wrong amount gets a message beside its box, and nothing is saved" with scenarios {
  with_server(() => {
    ann = sign_up("ann")
    path = create_test(ann, acme.replace("10,18", "19.99,20"))
    pat = invite(ann, path, "pat")
    link = pat.link
    expect pat.answer("0", "0", "60").status() == 204
    expect says_saved(send_form(link, "19.99", "0", "0"))
    for bad in ["", "1,500", "$30", "-1", "30.001", "1e3", "1000000.01", ` "><b>&amp; `] {
      reply = send_form(link, "20", bad, "0")
      expect_not_saved(reply, "Correct each box")
      boxes = read_page(reply).boxes
      expect boxes.map(box => box.value) == ["20", bad, "0"]
      expect boxes.map(box => box.is_invalid) == [false, true, false]
      expect boxes.all(box => box.is_invalid == box.described_as.contains("Enter an amount"))
    }

    expect read_page(send_form(link, "x", "1", "")).boxes.map(box => box.is_invalid)
      == [true, false, true]
    expect_not_saved(send_form(link, "20", "0".repeat(70_000), "0"), "too long")
    expect_not_saved(
      anonymous().post(link, "basic=1&{form_body("20", "0", "0")}", :form),
      "couldn't be read",
    )

    report = close_and_report(ann, path)
    expect_one_answer(report, "19.99")
    expect report.json_at("best.prices.basic") == "19.99"
  })
}

test "an answer by the API replaces one from the page" with scenarios {
  with_server(() => {
    ann = sign_up("ann")
    path = create_test(ann, one_list)
    pat = invite(ann, path, "pat")
    expect says_saved(send_form(pat.link, "10", "0", "0"))
    expect pat.answer("0", "30", "0").status() == 204
    expect_one_answer(close_and_report(ann, path), "30.00")
  })
}

test "a form that's sent after the close isn't saved" with scenarios {
  with_server(() => {
    ann = sign_up("ann")
    path = create_test(ann, one_list)
    link = invite(ann, path, "pat").link
    _ = close_and_report(ann, path)
    for basic in ["10", "ten"] {
      expect_not_saved(send_form(link, basic, "0", "0"), "This test has closed")
    }

    expect ann.get("{path}/report").int_at("answers") == 0
  })
}

test "a form whose token has ended isn't saved" with scenarios {
  with_server(() => {
    ann = sign_up("ann")
    path = create_test(ann, one_list)
    link = invite(ann, path, "pat").link
    expect says_saved(send_form(link, "0", "0", "60"))
    expect open_link(invite(ann, path, "pat", new_token: true).link).boxes.size == 3
    expect_not_saved(send_form(link, "10", "0", "0"), "This link doesn't work")
    expect_one_answer(close_and_report(ann, path), "50.00")
  })
}

// Pat's form repeats their saved answer, so it would be a founder's right guess.
test "a full disk refuses every form alike, and keeps what was typed" with scenarios {
  with_server(() => {
    ann = sign_up("ann")
    path = create_test(ann)
    links = ["pat", "quinn", "rae"].map(name => invite(ann, path, name).link)
    expect says_saved(send_form(links[0], "1", "2", "3"))
    expect says_saved(send_form(links[1], "4", "5", "6"))
    set_disk_fault(:full)
    replies = links.map(link => send_form(link, "1", "2", "3"))
    for reply in replies {
      expect_not_saved(reply, "no room")
      expect reply.body == replies[0].body
    }

    expect read_page(replies[0]).boxes.map(box => box.value) == ["1", "2", "3"]
  })
}

test "a link shows nothing of an answer, and is in no log or saved data" with scenarios {
  with_server(() => {
    since = checkpoint()
    ann = sign_up("ann")
    path = create_test(ann, one_list)
    invited = ["pat", "quinn"].map(name => invite(with_key(ann, name), path, name))
    links = invited.map(prospect => prospect.link)
    repeat = post_invitation(with_key(ann, "pat"), path, "pat")
    expect_refusal(repeat, 409, "already_done")
    expect not repeat.contains("invite_")

    unanswered = anonymous().get(links[0]).body
    retrying = with_key(anonymous(), "k")
    expect says_saved(retrying.post(links[0], form_body("12.34", "56.78", "90.12"), :form))
    for link in links {
      for _ in 0..6 { expect anonymous().get(link).body == unanswered }
    }

    // Refusals and errors are where a path is likeliest to be logged.
    var elsewhere = anonymous().with_cookies()
    expect_not_saved(elsewhere.post_cross_site(links[1], form_body("1", "2", "3")), "couldn't take")
    _ = (
      anonymous().delete(links[1]),
      anonymous().get("{links[1]}/x"),
      anonymous().get("/x{links[1]}"),
    )
    set_disk_fault(:full)
    expect_not_saved(send_form(links[1], "1", "2", "3"), "no room")
    set_disk_fault(:ok)

    expect_one_answer(close_and_report(ann, path), "50.00")
    expect ann.delete(path).status() == 204
    expect_not_saved(send_form(links[0], "1", "2", "3"), "This link doesn't work")

    send_sigterm()
    expect since.was_logged("/answer/:token") and count_writes_containing("quinn") > 0
    expect not since.was_logged("56.78")
    for prospect in invited {
      expect since.places_reached(prospect.token) == []
      expect count_writes_containing(prospect.token) == 0
    }
  })
}

test "a form that races the close or a new token is counted just if it says so" with scenarios {
  with_server(() => {
    ann = sign_up("ann")
    path = create_test(ann)
    links = ["pat", "quinn"].map(name => invite(ann, path, name).link)
    replies = simulate(only: [], () => tasks.map_index(4, i => match i {
      2 => post_invitation(ann, path, "pat", new_token: true)
      3 => close_and_report(ann, path)
      else => send_form(links[i], "10", "0", "0")
    }))

    expect replies[3].int_at("answers") == replies.count(says_saved)
    for reply in replies[..2] {
      why = if reply.status() == 404 { "This link doesn't work" } else { "This test has closed" }
      if not says_saved(reply) { expect_not_saved(reply, why) }
    }
  })
}

test "whatever fails, the page is never wrong about whether an answer was saved" with scenarios {
  with_server(() => {
    ann = sign_up("ann")
    path = create_test(ann)
    link = invite(ann, path, "pat").link
    reply = simulate(() => send_form(link, "10", "0", "0"))

    crash_and_restart()
    answers = close_and_report(ann, path).int_at("answers")
    if reply.end is not :status(_) { return }  // A crash leaves no page to read.
    if says_saved(reply) { expect answers == 1 }
    if reply.contains("Your answer wasn't saved") { expect answers == 0 }
  })
}

fn new_browser() -> BrowserClient { anonymous().with_cookies() }

fn form_of(amounts: [Text]) -> Text { form_body(amounts[0], amounts[1], amounts[2]) }

test "the form warns that the report can show a prospect's amounts, as it does" with scenarios {
  with_server(() => {
    ann = sign_up("ann")
    new_test = `{"title":"Acme","grid":{"basic":[30,40],"standard":[50,60],"premium":[80,90]}}`
    path = create_test(ann, new_test)
    link = invite(ann, path, "pat").link
    expect open_link(link).text.contains(few_people)
    expect says_saved(send_form(link, "33", "57", "84"))
    expect close_and_report(ann, path).json_at("best.prices.premium") == "80.00"
  })
}

test "a link is filled in once its prospect has answered in that browser" with scenarios {
  with_server(() => {
    ann = sign_up("ann")
    link = invite(ann, create_test(ann, one_list), "pat").link
    var pat = new_browser()
    expect amounts_in(pat.get(link)) == ["", "", ""]
    expect says_saved(pat.post(link, form_body("19.99", " 030.5 ", "0")))

    rows = stored_rows()
    expect amounts_in(pat.get(link)) == ["19.99", "30.50", "0.00"]
    expect stored_rows() == rows
  })
}

test "a prospect can change one box and leave the others" with scenarios {
  with_server(() => {
    ann = sign_up("ann")
    path = create_test(ann, one_list)
    link = invite(ann, path, "pat").link
    var pat = new_browser()
    expect says_saved(pat.post(link, form_body("10", "0", "0")))
    shown = amounts_in(pat.get(link))
    expect says_saved(pat.post(link, form_body(shown[0], shown[1], "60")))
    expect amounts_in(pat.get(link)) == ["10.00", "0.00", "60.00"]
    expect_one_answer(close_and_report(ann, path), "50.00")
  })
}

test "a refused form isn't filled in later" with scenarios {
  with_server(() => {
    ann = sign_up("ann")
    path = create_test(ann, one_list)
    link = invite(ann, path, "pat").link
    var pat = new_browser()
    expect says_saved(pat.post(link, form_body("12", "0", "0")))
    refused = read_page(pat.post(link, form_body("15", "1,500", "70")))
    expect refused.boxes.map(box => box.value) == ["15", "1,500", "70"]
    expect not refused.text.contains(sent_earlier)
    expect amounts_in(pat.get(link)) == ["12.00", "0.00", "0.00"]

    expect_not_saved(pat.post_cross_site(link, form_body("15", "15", "70")), "couldn't take")
    set_disk_fault(:full)
    expect_not_saved(pat.post(link, form_body("15", "15", "70")), "no room")
    set_disk_fault(:ok)
    expect amounts_in(pat.get(link)) == ["12.00", "0.00", "0.00"]
    expect_one_answer(close_and_report(ann, path), "10.00")
  })
}

test "each link is filled in with its own amounts" with scenarios {
  with_server(() => {
    ann = sign_up("ann")
    links = List.filled_by(3, _ => invite(ann, create_test(ann, one_list), "pat").link)
    var pat = new_browser()
    expect says_saved(pat.post(links[0], form_body("1", "2", "3")))
    expect says_saved(pat.post(links[1], form_body("1000000", "0.05", "6")))
    expect amounts_in(pat.get(links[0])) == ["1.00", "2.00", "3.00"]
    expect amounts_in(pat.get(links[1])) == ["1000000.00", "0.05", "6.00"]
    expect amounts_in(pat.get(links[2])) == ["", "", ""]
  })
}

test "the amounts outlast a restart, and 30 days from the last answer" with scenarios {
  with_server(() => {
    ann = sign_up("ann")
    path = create_test(ann, one_list)
    link = invite(ann, path, "pat").link
    var pat = new_browser()
    expect says_saved(pat.post(link, form_body("12.34", "56.78", "90.12")))
    crash_and_restart()
    wait(day * 29)
    shown = amounts_in(pat.get_cross_site(link))
    expect shown == ["12.34", "56.78", "90.12"]
    expect says_saved(pat.post(link, form_of(shown)))

    wait(day * 30)
    expect amounts_in(pat.get_cross_site(link)) == shown
    expect_one_answer(close_and_report(log_in("ann"), path), "50.00")
  })
}

test "a closed or deleted test's link shows none of the amounts" with scenarios {
  with_server(() => {
    ann = sign_up("ann")
    path = create_test(ann, one_list)
    link = invite(ann, path, "pat").link
    var pat = new_browser()
    expect says_saved(pat.post(link, form_body("12.34", "56.78", "90.12")))

    _ = close_and_report(ann, path)
    closed = pat.get(link)
    expect closed.contains("Acme") and closed.contains("This test has closed")
    expect closed.body == anonymous().get(link).body and read_page(closed).boxes == []

    expect ann.delete(path).status() == 204
    dead = pat.get(link)
    expect dead.contains("This link doesn't work") and dead.body == anonymous().get(link).body
    for hidden in ["12.34", "56.78", "90.12"] {
      expect not closed.contains(hidden) and not dead.contains(hidden)
    }
  })
}

test "a new token's link is filled in too, in that browser alone" with scenarios {
  with_server(() => {
    ann = sign_up("ann")
    path = create_test(ann)
    lost = invite(ann, path, "pat").link
    var pat = new_browser()
    expect says_saved(pat.post(lost, form_body("1", "2", "3")))

    renewed = invite(ann, path, "pat", new_token: true).link
    expect amounts_in(pat.get(renewed)) == ["1.00", "2.00", "3.00"]
    expect amounts_in(ann.get(renewed)) == ["", "", ""]
    expect pat.get(lost).body == anonymous().get("/answer/x").body
  })
}

test "a receipt goes only to links, is hidden from scripts, and isn't logged or saved"
    with scenarios {
  with_settings(["STET_BEHIND_PROXY=https"], () => {
    since = checkpoint()
    ann = sign_up("ann")
    pat = invite(ann, create_test(ann), "pat")
    header = send_form(pat.link, "12.34", "56.78", "90.12").header("set-cookie")
    for attribute in ["path=/answer/;", "httponly", "samesite=lax", "secure", "max-age=2678400;"] {
      expect header.lower_ascii().contains(attribute)
    }

    expect not header.contains(pat.token) and not header.contains("prospect")
    expect anonymous().with_header("cookie", header.cut(';').0).get(pat.link).contains("56.78")
    send_sigterm()
    expect not since.was_logged("12.34:56.78") and count_writes_containing("12.34:56.78") == 0
  })
}

type OneOfTwo = Int where 0 <= it <= 1
type Sending = typed(Limits) | untouched | mistyped(Limits) | by_api(Limits)
data Visit { browser: OneOfTwo, invitation: OneOfTwo, sending: Sending }
type Visits = List<Visit> where it.size <= 12

fn texts_of(limits: Limits) -> List<Text> {
  Plan.all.map(plan => {
    cents = limits.of_plan(plan).units
    "{cents / 100}.{(cents % 100).zero_pad(2)}"
  })
}

// Both browsers have both links, as when the founders keep them.
test "each browser is shown what it last sent for that invitation" (visits: Visits) with scenarios {
  with_server(() => {
    ann = sign_up("ann")
    path = create_test(ann)
    invited = ["pat", "quinn"].map(name => invite(ann, path, name))
    var browsers = List.filled(2, new_browser()), last_sent = Map<(Int, Int), List<Text>>()
    empty: List<Text> = ["", "", ""]
    for visit in visits {
      link = invited[visit.invitation].link
      key = (Int(visit.browser), Int(visit.invitation))
      edit browser = browsers[visit.browser]
      shown = amounts_in(browser.get(link))
      expect shown == (last_sent.get(key) else empty)
      match visit.sending {
        :typed(limits) => {
          typed = texts_of(limits).map(text => " 0{text.without_trailing_zeros()}")
          expect says_saved(browser.post(link, form_of(typed)))
          last_sent[key] = texts_of(limits)
        }
        :untouched => expect says_saved(browser.post(link, form_of(shown))) == last_sent.has(key)
        :mistyped(limits) =>
          expect_not_saved(browser.post(link, "{form_of(texts_of(limits))}x"), "Correct each box")
        :by_api(limits) => {
          given = texts_of(limits)
          expect invited[visit.invitation].answer(given[0], given[1], given[2]).status() == 204
        }
      }

      expect amounts_in(browser.get(link)) == (last_sent.get(key) else empty)
    }
  })
}

test "an untouched form saves what it shows, even if the answer was replaced" with scenarios {
  with_server(() => {
    ann = sign_up("ann")
    path = create_test(ann, one_list)
    link = invite(ann, path, "pat").link
    var pat = new_browser()
    expect says_saved(pat.post(link, form_body("0", "30", "0")))
    expect says_saved(send_form(link, "0", "0", "60"))
    shown = amounts_in(pat.get(link))
    expect shown == ["0.00", "30.00", "0.00"] and says_saved(pat.post(link, form_of(shown)))
    expect_one_answer(close_and_report(ann, path), "30.00")
  })
}

test "a browser's old amounts come with a warning that they may replace a newer answer"
    with scenarios {
  with_server(() => {
    ann = sign_up("ann")
    path = create_test(ann, one_list)
    link = invite(ann, path, "pat").link
    var laptop = new_browser(), phone = new_browser()
    at_first = read_page(laptop.get(link)).text
    expect at_first.contains(few_people) and at_first.contains(remembers)
    expect not at_first.contains("earlier") and not at_first.contains("elsewhere")

    expect says_saved(laptop.post(link, form_body("10", "0", "0")))
    again = laptop.get(link)
    expect amounts_in(again) == ["10.00", "0.00", "0.00"]
    expect read_page(again).text.contains(sent_from_here)

    expect says_saved(phone.post(link, form_body("10", "0", "60")))
    expect laptop.get(link).body == again.body
    expect_one_answer(close_and_report(ann, path), "50.00")
  })
}

test "forms that are sent from two tabs at once are both filled in later" with scenarios {
  with_server(() => {
    ann = sign_up("ann")
    links = List.filled_by(2, _ => invite(ann, create_test(ann), "pat").link)
    replies =
      simulate(only: [], () => tasks.map_index(2, i => send_form(links[i], "{i}", "2", "3")))

    // A browser keeps one cookie of each name.
    var jar = Map<Text, Text>()
    for header in replies.map(reply => reply.header("set-cookie")) {
      jar[header.cut('=').0] = header.cut(';').0
    }

    pat = anonymous().with_header("cookie", jar.values().join("; "))
    for i, link in links {
      expect amounts_in(pat.get(link)) == ["{i}.00", "2.00", "3.00"]
    }
  })
}

test "whatever fails, the boxes hold the last amounts that were said to be saved" with scenarios {
  with_server(() => {
    ann = sign_up("ann")
    link = invite(ann, create_test(ann), "pat").link
    var pat = new_browser()
    expect says_saved(pat.post(link, form_body("1", "2", "3")))
    reply = simulate(() => pat.post(link, form_body("4", "5", "6")))

    crash_and_restart()
    expected = if says_saved(reply) { "4.00 5.00 6.00" } else { "1.00 2.00 3.00" }
    expect amounts_in(pat.get(link)).join(" ") == expected
  })
}

// The next two tests find each route by themselves. If one of them can't make a request work, send
// that route one here.
fn set_up_customer(name: Str) -> Customer {
  (owner, spare) = (sign_up(name), log_in(name))
  open = create_test(owner, titled(name))
  _ = invite(owner, open, "{name}-prospect", new_token: false)
  prospect = invite(owner, open, "{name}-prospect", new_token: true)
  _ = prospect.answer("18", "25", "55")
  _ = owner.post(invite(owner, open, "{name}-browser").link, form_body("18", "25", "55"), :form)

  closed = create_test(owner, titled(name))
  _ = invite(owner, closed, "{name}-earlier").answer("10", "0", "0")
  _ = close_and_report(owner, closed)
  Customer {
    people: [owner, prospect.client],
    leavers: [(spare, spare.new_request("POST", "/logout", ""))],
  }
}

test "each route keeps startups apart" with scenarios {
  set_time_limit(5m)

  // A link works for whoever has it, as its token does, and a founder's logging out doesn't end it.
  access_test.run(with_server, set_up_customer, [
    :shared_input("GET /answer/:token", "token"),
    :outlives_removal("GET /answer/:token"),
    :shared_input("POST /answer/:token", "token"),
    :outlives_removal("POST /answer/:token"),
  ])
}

test "no sequence of requests breaks a rule" (seed: request_search.Seed) with scenarios {
  request_search.run(with_server, seed, set_up_customer)
}
