// Scenes of inviting prospects, and of replacing their tokens.
import tasks
import server/scenarios
import ../main { with_server }
import ./helpers/as_founder {
  acme, close_and_report, create_test, expect_one_answer, one_list, sign_up,
}
import ./helpers/as_prospect { invite, post_invitation, prospect_in }
import ./helpers/common { expect_refusal }

test "an invitation shows the test without its grid, and opens nothing else" with scenarios {
  with_server(() => {
    ann = sign_up("ann")
    path = create_test(ann)
    pat = invite(ann, path, "pat")
    expect pat.get_invitation().text_at("title") == "Acme"
    expect not pat.get_invitation().contains("grid")
    expect pat.client.get(path).status() == 401 and pat.client.post("/tests", acme).status() == 401
    expect ann.get("/invitation").status() == 401
    expect sign_up("bo").post("{path}/invitations", `{"prospect":"x"}`).status() == 404
    expect ann.post("{path}/invitations", `{"prospect":" "}`).status() == 400
  })
}

test "a token ends when its name gets a new one, or its test is deleted" with scenarios {
  with_server(() => {
    ann = sign_up("ann")
    (path, other_path) = (create_test(ann), create_test(ann))
    (first, elsewhere) = (invite(ann, path, "pat"), invite(ann, other_path, "pat"))
    second = invite(ann, path, " Pat", new_token: true)
    expect first.get_invitation().status() == 401 and second.get_invitation().status() == 200

    expect ann.delete(path).status() == 204
    expect second.get_invitation().status() == 401
    expect elsewhere.get_invitation().status() == 200
  })
}

test "a second prospect with the same name is refused, and counts under another" with scenarios {
  with_server(() => {
    ann = sign_up("ann")
    path = create_test(ann, one_list)
    first = invite(ann, path, "Alex Smith")
    expect first.answer("0", "0", "60").status() == 204

    refusal = post_invitation(ann, path, " alex smith")
    expect_refusal(refusal, 409, "already_invited")
    expect not refusal.contains("invite_")
    expect first.get_invitation().status() == 200

    expect invite(ann, path, "Alex Smith 2").answer("10", "0", "0").status() == 204
    report = close_and_report(ann, path)
    expect report.int_at("answers") == 2 and report.json_at("best.revenue") == "60.00"
  })
}

test "a name gets a new token only if that's asked for, and keeps its answer" with scenarios {
  with_server(() => {
    ann = sign_up("ann")
    path = create_test(ann, one_list)
    invited = ["Pat", "Quinn"].map(name => (name, invite(ann, path, name)))
    expect invited[0].1.answer("0", "0", "60").status() == 204

    refusal = post_invitation(ann, path, "Pat")
    expect_refusal(refusal, 409, "already_invited")
    for (name, old_token) in invited {
      expect post_invitation(ann, path, name).body == refusal.body
      expect post_invitation(ann, path, name, new_token: false).body == refusal.body
      expect old_token.get_invitation().status() == 200

      expect invite(ann, path, name, new_token: true).get_invitation().status() == 200
      expect old_token.get_invitation().status() == 401
    }

    expect_one_answer(close_and_report(ann, path), "50.00")
  })
}

test "a mistyped name gets no new token, and a closed test refuses first" with scenarios {
  with_server(() => {
    ann = sign_up("ann")
    path = create_test(ann)
    _ = invite(ann, path, "Pat")
    expect_refusal(post_invitation(ann, path, "Pta", new_token: true), 404, "not_invited")
    expect post_invitation(ann, path, "Pta").status() == 201

    _ = close_and_report(ann, path)
    expect_refusal(post_invitation(ann, path, "Pat"), 409, "test_closed")
    expect_refusal(post_invitation(ann, path, "Robin", new_token: true), 409, "test_closed")
  })
}

test "of two invitations to one name at once, one is refused" with scenarios {
  with_server(() => {
    ann = sign_up("ann")
    path = create_test(ann)
    replies = simulate(only: [], () => tasks.map_index(2, _ => post_invitation(ann, path, "pat")))
    by_status = replies.sorted_by(reply => reply.status())
    expect prospect_in(by_status[0]).get_invitation().status() == 200
    expect_refusal(by_status[1], 409, "already_invited")
  })
}

test "two new tokens for one name at once leave one that works" with scenarios {
  with_server(() => {
    ann = sign_up("ann")
    path = create_test(ann)
    _ = invite(ann, path, "pat")
    invited =
      simulate(only: [], () => tasks.map_index(2, _ => invite(ann, path, "pat", new_token: true)))
    expect invited.map(pat => pat.get_invitation().status()).sorted() == [200, 401]
  })
}
