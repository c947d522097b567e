// Scenes of sending a link's form.
import tasks
import server/scenarios { anonymous, set_disk_fault }
import ../main { with_server }
import ./helpers/as_founder {
  acme, close_and_report, create_test, expect_one_answer, one_list, sign_up,
}
import ./helpers/as_prospect { form_body, invite, post_invitation, send_form }
import ./helpers/common { crash_and_restart }
import ./helpers/page_reader { expect_not_saved, open_link, read_page, says_saved }

test "links in two tabs each answer for their own invitation" with scenarios {
  with_server(() => {
    ann = sign_up("ann")
    path = create_test(ann)
    (pat, quinn) = (invite(ann, path, "pat").link, invite(ann, path, "quinn").link)
    var browser = each(anonymous(), ann, invite(ann, path, "rae").client).with_cookies()
    for link in [pat, quinn] { expect browser.get(link).status() == 200 }
    expect says_saved(browser.post(pat, "basic=10&standard=+10.0+&premium=10.00"))
    expect says_saved(browser.post(quinn, form_body("18", "25", "55")))

    report = close_and_report(ann, path)
    expect report.int_at("answers") == 2 and report.json_at("best.revenue") == "50.00"
    expect report.json_at("best.prices") == `{"basic":18.00,"standard":30.00,"premium":50.00}`
  })
}

test "a wrong amount gets a message beside its box, and nothing is saved" with scenarios {
  with_server(() => {
    ann = sign_up("ann")
    path = create_test(ann, acme.replace("10,18", "19.99,20"))
    pat = invite(ann, path, "pat")
    link = pat.link
    expect pat.answer("0", "0", "60").status() == 204
    expect says_saved(send_form(link, "19.99", "0", "0"))
    for bad in ["", "1,500", "$30", "-1", "30.001", "1e3", "1000000.01", ` "><b>&amp; `] {
      reply = send_form(link, "20", bad, "0")
      expect_not_saved(reply, "Correct each box")
      boxes = read_page(reply).boxes
      expect boxes.map(box => box.value) == ["20", bad, "0"]
      expect boxes.map(box => box.is_invalid) == [false, true, false]
      expect boxes.all(box => box.is_invalid == box.described_as.contains("Enter an amount"))
    }

    expect read_page(send_form(link, "x", "1", "")).boxes.map(box => box.is_invalid)
      == [true, false, true]
    expect_not_saved(send_form(link, "20", "0".repeat(70_000), "0"), "too long")
    expect_not_saved(
      anonymous().post(link, "basic=1&{form_body("20", "0", "0")}", :form),
      "couldn't be read",
    )

    report = close_and_report(ann, path)
    expect_one_answer(report, "19.99")
    expect report.json_at("best.prices.basic") == "19.99"
  })
}

test "an answer by the API replaces one from the page" with scenarios {
  with_server(() => {
    ann = sign_up("ann")
    path = create_test(ann, one_list)
    pat = invite(ann, path, "pat")
    expect says_saved(send_form(pat.link, "10", "0", "0"))
    expect pat.answer("0", "30", "0").status() == 204
    expect_one_answer(close_and_report(ann, path), "30.00")
  })
}

test "an old form that's sent again replaces a newer answer" with scenarios {
  with_server(() => {
    ann = sign_up("ann")
    path = create_test(ann, one_list)
    link = invite(ann, path, "pat").link
    for premium in ["0", "60", "0"] { expect says_saved(send_form(link, "10", "0", premium)) }
    expect_one_answer(close_and_report(ann, path), "10.00")
  })
}

test "a form that's sent after the close isn't saved" with scenarios {
  with_server(() => {
    ann = sign_up("ann")
    path = create_test(ann, one_list)
    link = invite(ann, path, "pat").link
    _ = close_and_report(ann, path)
    for basic in ["10", "ten"] {
      expect_not_saved(send_form(link, basic, "0", "0"), "This test has closed")
    }

    expect ann.get("{path}/report").int_at("answers") == 0
  })
}

test "a form whose token has ended isn't saved" with scenarios {
  with_server(() => {
    ann = sign_up("ann")
    path = create_test(ann, one_list)
    link = invite(ann, path, "pat").link
    expect says_saved(send_form(link, "0", "0", "60"))
    expect open_link(invite(ann, path, "pat", new_token: true).link).boxes.size == 3
    expect_not_saved(send_form(link, "10", "0", "0"), "This link doesn't work")
    expect_one_answer(close_and_report(ann, path), "50.00")
  })
}

test "an ended link is reported before a closed test, and that before a wrong amount"
    with scenarios {
  with_server(() => {
    ann = sign_up("ann")
    path = create_test(ann, one_list)
    lost = invite(ann, path, "Pat").link
    renewed = invite(ann, path, "Pat", new_token: true).link
    _ = close_and_report(ann, path)

    (at_lost, at_renewed) = (send_form(lost, "x", "0", "0"), send_form(renewed, "x", "0", "0"))
    expect at_lost.status() == 404 and at_renewed.status() == 409
    expect_not_saved(at_lost, "This link doesn't work")
    expect_not_saved(at_renewed, "This test has closed")
  })
}

// Pat's form repeats their saved answer, so it would be a founder's right guess.
test "a full disk refuses every form alike, and keeps what was typed" with scenarios {
  with_server(() => {
    ann = sign_up("ann")
    path = create_test(ann)
    links = ["pat", "quinn", "rae"].map(name => invite(ann, path, name).link)
    expect says_saved(send_form(links[0], "1", "2", "3"))
    expect says_saved(send_form(links[1], "4", "5", "6"))
    set_disk_fault(:full)
    replies = links.map(link => send_form(link, "1", "2", "3"))
    for reply in replies {
      expect_not_saved(reply, "no room")
      expect reply.body == replies[0].body
    }

    expect read_page(replies[0]).boxes.map(box => box.value) == ["1", "2", "3"]
  })
}

test "a form that races the close or a new token is counted just if it says so" with scenarios {
  with_server(() => {
    ann = sign_up("ann")
    path = create_test(ann)
    links = ["pat", "quinn"].map(name => invite(ann, path, name).link)
    replies = simulate(only: [], () => tasks.map_index(4, i => match i {
      2 => post_invitation(ann, path, "pat", new_token: true)
      3 => close_and_report(ann, path)
      else => send_form(links[i], "10", "0", "0")
    }))

    expect replies[3].int_at("answers") == replies.count(says_saved)
    for reply in replies[..2] {
      why = if reply.status() == 404 { "This link doesn't work" } else { "This test has closed" }
      if not says_saved(reply) { expect_not_saved(reply, why) }
    }
  })
}

test "whatever fails, the page is never wrong about whether an answer was saved" with scenarios {
  with_server(() => {
    ann = sign_up("ann")
    path = create_test(ann)
    link = invite(ann, path, "pat").link
    reply = simulate(() => send_form(link, "10", "0", "0"))

    crash_and_restart()
    answers = close_and_report(ann, path).int_at("answers")
    if reply.end is not :status(_) { return }  // A crash leaves no page to read.
    if says_saved(reply) { expect answers == 1 }
    if reply.contains("Your answer wasn't saved") { expect answers == 0 }
  })
}
