// Scenes of coming back to a link, whose boxes are then filled in from a receipt.
import tasks
import server/scenarios {
  BrowserClient, anonymous, checkpoint, count_writes_containing, day, send_sigterm, set_disk_fault,
  stored_rows, wait,
}
import ../main { with_server, with_settings }
import ../plans { Limits, Plan }
import ./helpers/as_founder {
  close_and_report, create_test, expect_one_answer, log_in, one_list, sign_up,
}
import ./helpers/as_prospect { form_body, invite, send_form }
import ./helpers/common { crash_and_restart }
import ./helpers/page_reader {
  amounts_in, expect_not_saved, few_people, read_page, remembers, says_saved, sent_earlier,
  sent_from_here,
}

fn new_browser() -> BrowserClient { anonymous().with_cookies() }

fn form_of(amounts: [Text]) -> Text { form_body(amounts[0], amounts[1], amounts[2]) }

test "a link is filled in once its prospect has answered in that browser" with scenarios {
  with_server(() => {
    ann = sign_up("ann")
    link = invite(ann, create_test(ann, one_list), "pat").link
    var pat = new_browser()
    expect amounts_in(pat.get(link)) == ["", "", ""]
    expect says_saved(pat.post(link, form_body("19.99", " 030.5 ", "0")))

    rows = stored_rows()
    expect amounts_in(pat.get(link)) == ["19.99", "30.50", "0.00"]
    expect stored_rows() == rows
  })
}

test "a prospect can change one box and leave the others" with scenarios {
  with_server(() => {
    ann = sign_up("ann")
    path = create_test(ann, one_list)
    link = invite(ann, path, "pat").link
    var pat = new_browser()
    expect says_saved(pat.post(link, form_body("10", "0", "0")))
    shown = amounts_in(pat.get(link))
    expect says_saved(pat.post(link, form_body(shown[0], shown[1], "60")))
    expect amounts_in(pat.get(link)) == ["10.00", "0.00", "60.00"]
    expect_one_answer(close_and_report(ann, path), "50.00")
  })
}

test "a refused form isn't filled in later" with scenarios {
  with_server(() => {
    ann = sign_up("ann")
    path = create_test(ann, one_list)
    link = invite(ann, path, "pat").link
    var pat = new_browser()
    expect says_saved(pat.post(link, form_body("12", "0", "0")))
    refused = read_page(pat.post(link, form_body("15", "1,500", "70")))
    expect refused.boxes.map(box => box.value) == ["15", "1,500", "70"]
    expect not refused.text.contains(sent_earlier)
    expect amounts_in(pat.get(link)) == ["12.00", "0.00", "0.00"]

    expect_not_saved(pat.post_cross_site(link, form_body("15", "15", "70")), "couldn't take")
    set_disk_fault(:full)
    expect_not_saved(pat.post(link, form_body("15", "15", "70")), "no room")
    set_disk_fault(:ok)
    expect amounts_in(pat.get(link)) == ["12.00", "0.00", "0.00"]
    expect_one_answer(close_and_report(ann, path), "10.00")
  })
}

test "each link is filled in with its own amounts" with scenarios {
  with_server(() => {
    ann = sign_up("ann")
    links = List.filled_by(3, _ => invite(ann, create_test(ann, one_list), "pat").link)
    var pat = new_browser()
    expect says_saved(pat.post(links[0], form_body("1", "2", "3")))
    expect says_saved(pat.post(links[1], form_body("1000000", "0.05", "6")))
    expect amounts_in(pat.get(links[0])) == ["1.00", "2.00", "3.00"]
    expect amounts_in(pat.get(links[1])) == ["1000000.00", "0.05", "6.00"]
    expect amounts_in(pat.get(links[2])) == ["", "", ""]
  })
}

test "the amounts outlast a restart, and 30 days from the last answer" with scenarios {
  with_server(() => {
    ann = sign_up("ann")
    path = create_test(ann, one_list)
    link = invite(ann, path, "pat").link
    var pat = new_browser()
    expect says_saved(pat.post(link, form_body("12.34", "56.78", "90.12")))
    crash_and_restart()
    wait(day * 29)
    shown = amounts_in(pat.get_cross_site(link))
    expect shown == ["12.34", "56.78", "90.12"]
    expect says_saved(pat.post(link, form_of(shown)))

    wait(day * 30)
    expect amounts_in(pat.get_cross_site(link)) == shown
    expect_one_answer(close_and_report(log_in("ann"), path), "50.00")
  })
}

test "a closed or deleted test's link shows none of the amounts" with scenarios {
  with_server(() => {
    ann = sign_up("ann")
    path = create_test(ann, one_list)
    link = invite(ann, path, "pat").link
    var pat = new_browser()
    expect says_saved(pat.post(link, form_body("12.34", "56.78", "90.12")))

    _ = close_and_report(ann, path)
    closed = pat.get(link)
    expect closed.contains("Acme") and closed.contains("This test has closed")
    expect closed.body == anonymous().get(link).body and read_page(closed).boxes == []

    expect ann.delete(path).status() == 204
    dead = pat.get(link)
    expect dead.contains("This link doesn't work") and dead.body == anonymous().get(link).body
    for hidden in ["12.34", "56.78", "90.12"] {
      expect not closed.contains(hidden) and not dead.contains(hidden)
    }
  })
}

test "a new token's link is filled in too, in that browser alone" with scenarios {
  with_server(() => {
    ann = sign_up("ann")
    path = create_test(ann)
    lost = invite(ann, path, "pat").link
    var pat = new_browser()
    expect says_saved(pat.post(lost, form_body("1", "2", "3")))

    renewed = invite(ann, path, "pat", new_token: true).link
    expect amounts_in(pat.get(renewed)) == ["1.00", "2.00", "3.00"]
    expect amounts_in(ann.get(renewed)) == ["", "", ""]
    expect pat.get(lost).body == anonymous().get("/answer/x").body
  })
}

test "an untouched form saves what it shows, even if the answer was replaced" with scenarios {
  with_server(() => {
    ann = sign_up("ann")
    path = create_test(ann, one_list)
    link = invite(ann, path, "pat").link
    var pat = new_browser()
    expect says_saved(pat.post(link, form_body("0", "30", "0")))
    expect says_saved(send_form(link, "0", "0", "60"))
    shown = amounts_in(pat.get(link))
    expect shown == ["0.00", "30.00", "0.00"] and says_saved(pat.post(link, form_of(shown)))
    expect_one_answer(close_and_report(ann, path), "30.00")
  })
}

test "a browser's old amounts come with a warning that they may replace a newer answer"
    with scenarios {
  with_server(() => {
    ann = sign_up("ann")
    path = create_test(ann, one_list)
    link = invite(ann, path, "pat").link
    var laptop = new_browser(), phone = new_browser()
    at_first = read_page(laptop.get(link)).text
    expect at_first.contains(few_people) and at_first.contains(remembers)
    expect not at_first.contains("earlier") and not at_first.contains("elsewhere")

    expect says_saved(laptop.post(link, form_body("10", "0", "0")))
    again = laptop.get(link)
    expect amounts_in(again) == ["10.00", "0.00", "0.00"]
    expect read_page(again).text.contains(sent_from_here)

    expect says_saved(phone.post(link, form_body("10", "0", "60")))
    expect laptop.get(link).body == again.body
    expect_one_answer(close_and_report(ann, path), "50.00")
  })
}

test "a receipt goes only to links, is hidden from scripts, and isn't logged or saved"
    with scenarios {
  with_settings(["STET_BEHIND_PROXY=https"], () => {
    since = checkpoint()
    ann = sign_up("ann")
    pat = invite(ann, create_test(ann), "pat")
    header = send_form(pat.link, "12.34", "56.78", "90.12").header("set-cookie")
    for attribute in ["path=/answer/;", "httponly", "samesite=lax", "secure", "max-age=2678400;"] {
      expect header.lower_ascii().contains(attribute)
    }

    expect not header.contains(pat.token) and not header.contains("prospect")
    expect anonymous().with_header("cookie", header.cut(';').0).get(pat.link).contains("56.78")
    send_sigterm()
    expect not since.was_logged("12.34:56.78") and count_writes_containing("12.34:56.78") == 0
  })
}

test "forms that are sent from two tabs at once are both filled in later" with scenarios {
  with_server(() => {
    ann = sign_up("ann")
    links = List.filled_by(2, _ => invite(ann, create_test(ann), "pat").link)
    replies =
      simulate(only: [], () => tasks.map_index(2, i => send_form(links[i], "{i}", "2", "3")))

    // A browser keeps one cookie of each name.
    var jar = Map<Text, Text>()
    for header in replies.map(reply => reply.header("set-cookie")) {
      jar[header.cut('=').0] = header.cut(';').0
    }

    pat = anonymous().with_header("cookie", jar.values().join("; "))
    for i, link in links {
      expect amounts_in(pat.get(link)) == ["{i}.00", "2.00", "3.00"]
    }
  })
}

test "whatever fails, the boxes hold the last amounts that were said to be saved" with scenarios {
  with_server(() => {
    ann = sign_up("ann")
    link = invite(ann, create_test(ann), "pat").link
    var pat = new_browser()
    expect says_saved(pat.post(link, form_body("1", "2", "3")))
    reply = simulate(() => pat.post(link, form_body("4", "5", "6")))

    crash_and_restart()
    expected = if says_saved(reply) { "4.00 5.00 6.00" } else { "1.00 2.00 3.00" }
    expect amounts_in(pat.get(link)).join(" ") == expected
  })
}

type OneOfTwo = Int where 0 <= it <= 1
type Sending = typed(Limits) | untouched | mistyped(Limits) | by_api(Limits)
data Visit { browser: OneOfTwo, invitation: OneOfTwo, sending: Sending }
type Visits = List<Visit> where it.size <= 12

fn texts_of(limits: Limits) -> List<Text> {
  Plan.all.map(plan => {
    cents = limits.of_plan(plan).units
    "{cents / 100}.{(cents % 100).zero_pad(2)}"
  })
}

// Both browsers have both links, as when the founders keep them.
test "each browser is shown what it last sent for that invitation" (visits: Visits) with scenarios {
  with_server(() => {
    ann = sign_up("ann")
    path = create_test(ann)
    invited = ["pat", "quinn"].map(name => invite(ann, path, name))
    var browsers = List.filled(2, new_browser()), last_sent = Map<(Int, Int), List<Text>>()
    empty: List<Text> = ["", "", ""]
    for visit in visits {
      link = invited[visit.invitation].link
      key = (Int(visit.browser), Int(visit.invitation))
      edit browser = browsers[visit.browser]
      shown = amounts_in(browser.get(link))
      expect shown == (last_sent.get(key) else empty)
      match visit.sending {
        :typed(limits) => {
          typed = texts_of(limits).map(text => " 0{text.without_trailing_zeros()}")
          expect says_saved(browser.post(link, form_of(typed)))
          last_sent[key] = texts_of(limits)
        }
        :untouched => expect says_saved(browser.post(link, form_of(shown))) == last_sent.has(key)
        :mistyped(limits) =>
          expect_not_saved(browser.post(link, "{form_of(texts_of(limits))}x"), "Correct each box")
        :by_api(limits) => {
          given = texts_of(limits)
          expect invited[visit.invitation].answer(given[0], given[1], given[2]).status() == 204
        }
      }

      expect amounts_in(browser.get(link)) == (last_sent.get(key) else empty)
    }
  })
}
