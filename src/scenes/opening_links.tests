// Scenes of what a link shows.
import json
import server/scenarios {
  anonymous, checkpoint, count_writes_containing, send_sigterm, set_disk_fault, stored_rows,
}
import ../main { with_server }
import ./helpers/as_founder {
  basic_with, close_and_report, create_test, expect_one_answer, one_list, one_list_with, sign_up,
  solo_and_firm,
}
import ./helpers/as_prospect { form_body, invite, made_up_prospect, post_invitation, send_form }
import ./helpers/common { expect_refusal, with_key }
import ./helpers/page_reader { expect_not_saved, few_people, open_link, read_page, says_saved }

test "a link shows the plans with empty boxes, and no price or prospect's name" with scenarios {
  with_server(() => {
    ann = sign_up("ann")
    invited = post_invitation(ann, create_test(ann, one_list_with(solo_and_firm)), "Pat (stingy)")
    expect invited.text_at("link") == "/answer/{invited.text_at("token")}"

    var from_webmail = anonymous().with_cookies()
    rows = stored_rows()
    reply = from_webmail.get_cross_site(invited.text_at("link"))
    expect reply.status() == 200 and stored_rows() == rows
    for hidden in ["stingy", "10", "30", "50"] { expect not reply.body.contains(hidden) }

    page = read_page(reply)
    expect page.boxes.map(box => box.name) == ["basic", "standard", "premium"]
    expect page.boxes.map(box => box.label) == ["Solo", "Standard", "Firm"]
    expect page.boxes.all(
      box => box.value == "" and box.described_as.contains("US dollars a month")
    )
    for said in ["Acme", "One seat\nFive projects", "Enter 0", "replaces", "only a report"] {
      expect page.text.contains(said)
    }
  })
}

test "the form warns that the report can show a prospect's amounts, as it does" with scenarios {
  with_server(() => {
    ann = sign_up("ann")
    new_test = `{"title":"Acme","grid":{"basic":[30,40],"standard":[50,60],"premium":[80,90]}}`
    path = create_test(ann, new_test)
    link = invite(ann, path, "pat").link
    expect open_link(link).text.contains(few_people)
    expect says_saved(send_form(link, "33", "57", "84"))
    expect close_and_report(ann, path).json_at("best.prices.premium") == "80.00"
  })
}

test "whatever the founders write is shown as text" with scenarios {
  with_server(() => {
    ann = sign_up("ann")
    (title, name) = ("<script>alert(1)</script>", `"><b>R&D`)
    description = `<img src="https://acme.example/seen">`
    fields = "\"description\":{json.quote(description)},\"unit\":{json.quote(name)},{basic_with("name", name)}"
    link = invite(ann, create_test(ann, one_list_with(fields).replace("Acme", title)), "pat").link

    reply = anonymous().get(link)
    page = read_page(reply)
    expect page.text.contains(title) and page.text.contains(description)
    expect page.boxes[0].label == name and page.boxes[0].described_as.contains(name)
    expect page.tags == open_link(invite(ann, create_test(ann), "pat").link).tags
    expect page.tags.all(
      tag => tag.name != "script" and tag.get("src") is none and tag.get("href") is none
    )
    expect reply.header("content-security-policy").contains("default-src 'none'; script-src 'none'")
    expect reply.header("referrer-policy") == "same-origin"
    expect reply.header("cache-control").contains("no-store")

    saved = read_page(send_form(link, "1", "2", "3"))
    expect saved.text.contains(title) and saved.text.contains("Your answer is saved")
  })
}

test "each kind of line break starts a new line on the page" with scenarios {
  with_server(() => {
    ann = sign_up("ann")
    path = create_test(ann, one_list_with(basic_with("description", "a\r\nb\rc\u{2028}d\n\ne")))
    expect open_link(invite(ann, path, "pat").link).text.contains("a\nb\nc\nd\n\ne")
  })
}

test "a closed test's link shows its title, and no boxes" with scenarios {
  with_server(() => {
    ann = sign_up("ann")
    path = create_test(ann)
    link = invite(ann, path, "pat").link
    _ = close_and_report(ann, path)
    page = open_link(link)
    expect page.text.contains("Acme") and page.text.contains("This test has closed")
    expect page.boxes == []
  })
}

test "a link that has ended is at once no better than a made-up one" with scenarios {
  with_server(() => {
    (ann, bo) = (sign_up("ann"), sign_up("bo"))
    (path, deleted) = (create_test(ann), create_test(ann))
    ended = [
      invite(ann, path, "pat").link,
      invite(ann, deleted, "pat").link,
      invite(bo, create_test(bo), "pat").link,
    ]
    quinn = invite(ann, path, "quinn")
    renewed = invite(ann, path, "pat", new_token: true).link
    expect ann.delete(deleted).status() == 204 and bo.delete("/me").status() == 204

    made_up = anonymous().get(made_up_prospect().link)
    expect read_page(made_up).text.contains("This link doesn't work")
    session = anonymous().post("/login", "name=ann&password=ann+password", :form).text_at("token")
    mangled: List<Text> = [
      "/answer/",
      "/answer/x",
      "/answer/%ff",
      "{renewed}/x",
      "/answer/{session}",
    ]
    for link in ended + mangled {
      for client in [anonymous(), ann, quinn.client] {
        reply = client.get(link)
        expect reply.status() == 404 and reply.body == made_up.body
      }
    }

    for link in ended {
      expect send_form(link, "1", "2", "3").body == send_form("/answer/x", "1", "2", "3").body
    }

    expect open_link(renewed).boxes.size == 3
  })
}

test "a link shows nothing of an answer, and is in no log or saved data" with scenarios {
  with_server(() => {
    since = checkpoint()
    ann = sign_up("ann")
    path = create_test(ann, one_list)
    invited = ["pat", "quinn"].map(name => invite(with_key(ann, name), path, name))
    links = invited.map(prospect => prospect.link)
    repeat = post_invitation(with_key(ann, "pat"), path, "pat")
    expect_refusal(repeat, 409, "already_done")
    expect not repeat.contains("invite_")

    unanswered = anonymous().get(links[0]).body
    retrying = with_key(anonymous(), "k")
    expect says_saved(retrying.post(links[0], form_body("12.34", "56.78", "90.12"), :form))
    for link in links {
      for _ in 0..6 { expect anonymous().get(link).body == unanswered }
    }

    // Refusals and errors are where a path is likeliest to be logged.
    var elsewhere = anonymous().with_cookies()
    expect_not_saved(elsewhere.post_cross_site(links[1], form_body("1", "2", "3")), "couldn't take")
    _ = (
      anonymous().delete(links[1]),
      anonymous().get("{links[1]}/x"),
      anonymous().get("/x{links[1]}"),
    )
    set_disk_fault(:full)
    expect_not_saved(send_form(links[1], "1", "2", "3"), "no room")
    set_disk_fault(:ok)

    expect_one_answer(close_and_report(ann, path), "50.00")
    expect ann.delete(path).status() == 204
    expect_not_saved(send_form(links[0], "1", "2", "3"), "This link doesn't work")

    send_sigterm()
    expect since.was_logged("/answer/:token") and count_writes_containing("quinn") > 0
    expect not since.was_logged("56.78")
    for prospect in invited {
      expect since.places_reached(prospect.token) == []
      expect count_writes_containing(prospect.token) == 0
    }
  })
}
