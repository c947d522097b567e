// Scenes of answering by the API, closing a test and reading its report.
import tasks
import server/scenarios
import ../main { with_server }
import ./helpers/as_founder { close_and_report, create_test, expect_one_answer, one_list, sign_up }
import ./helpers/as_prospect { invite }
import ./helpers/common { crash_and_restart }

test "an answer needs all three limits, in whole cents" with scenarios {
  with_server(() => {
    ann = sign_up("ann")
    pat = invite(ann, create_test(ann), "pat")
    for bad in ["-0.01", "1.005", "1000000.01", "null", "1e30"] {
      expect pat.answer("1", bad, "3").status() == 400
    }

    expect pat.client.put("/invitation/answer", `{"basic":1,"standard":2}`).status() == 400
    expect pat.answer("1000000", "0", "0.01").status() == 204
  })
}

test "a closed test takes no more answers or invitations, even after a crash" with scenarios {
  with_server(() => {
    ann = sign_up("ann")
    path = create_test(ann)
    pat = invite(ann, path, "pat")
    expect sign_up("bo").post("{path}/close", "").status() == 404
    expect pat.answer("1", "2", "3").status() == 204
    for _ in 0..2 {
      expect ann.post("{path}/close", "").text_at("status") == "closed"
    }

    crash_and_restart()
    expect pat.get_invitation().text_at("status") == "closed"
    expect pat.answer("1", "2", "3").text_at("error") == "test_closed"
    expect ann.post("{path}/invitations", `{"prospect":"x"}`).text_at("error") == "test_closed"
  })
}

test "a prospect counts once, by their last answer, however many tokens they get" with scenarios {
  with_server(() => {
    ann = sign_up("ann")
    path = create_test(ann)
    _ = invite(ann, path, "pat").answer("10", "0", "0")
    _ = invite(ann, path, "PAT", new_token: true).answer("0", "30", "0")
    _ = invite(ann, path, "Pat", new_token: true)
    expect_one_answer(close_and_report(ann, path), "30.00")
  })
}

// `simulate` runs this in many orders of the server's tasks.
test "an answer that races the close is counted just if it was accepted" with scenarios {
  with_server(() => {
    ann = sign_up("ann")
    path = create_test(ann)
    invited = ["pat", "quinn"].map(name => invite(ann, path, name))
    replies = simulate(only: [], () => tasks.map_index(3, i => {
      if i < 2 { invited[i].answer("10", "0", "0") } else { close_and_report(ann, path) }
    }))

    expect replies[..2].all(reply => reply.status() is 204 | 409)
    expect replies[2].int_at("answers") == replies.count(reply => reply.status() == 204)
    expect ann.get("{path}/report").body == replies[2].body
  })
}

// This runs with a crash, a power loss, a full disk or a failed sync at each step in turn.
test "whatever fails, an accepted answer is kept and a retry isn't counted twice" with scenarios {
  with_server(() => {
    ann = sign_up("ann")
    path = create_test(ann)
    invited = ["pat", "quinn", "rae"].map(name => invite(ann, path, name))
    replies = simulate(() => tasks.map_index(3, i => invited[i].answer("10", "0", "0")))
    for i, reply in replies {
      if reply.end is not :status(204) { expect invited[i].answer("10", "0", "0").status() == 204 }
    }

    expect close_and_report(ann, path).int_at("answers") == 3
  })
}

test "the report comes once the test closes, and stays the same" with scenarios {
  with_server(() => {
    ann = sign_up("ann")
    (path, other_path) = (create_test(ann), create_test(ann))
    _ = invite(ann, path, "pat").answer("10", "10", "10")
    _ = invite(ann, path, "quinn").answer("18", "25", "55")
    _ = invite(ann, other_path, "pat").answer("99", "99", "99")
    _ = invite(ann, path, "silent")
    expect ann.get("{path}/report").text_at("error") == "test_open"

    report = close_and_report(ann, path)
    expect report.int_at("answers") == 2
    expect report.json_at("best.prices") == `{"basic":18.00,"standard":30.00,"premium":50.00}`
    expect report.json_at("best.buyers") == `{"basic":0,"standard":0,"premium":1,"nothing":1}`
    expect report.json_at("best.revenue") == "50.00"
    expect report.int_at("best.plans.2.steals_from.basic") == 1
    expect report.json_at("best.plans.2.revenue_added") == "32.00"
    expect report.int_at("best.stability.resamples") == 1000

    // Basic at 10 wins just if Quinn isn't drawn, which is one resample in four.
    still_best = report.int_at("best.stability.still_best")
    expect 750 - 41 <= still_best <= 750 + 41
    expect report.json_at("best.stability.rivals")
      == `[{"prices":{"basic":10.00,"standard":30.00,"premium":50.00},"wins":N}]`.replace(
        "N",
        "{1000 - still_best}",
      )
    expect report.json_at("best.stability.revenue_low") == "0.00"
    expect report.json_at("best.stability.revenue_high") == "100.00"
    expect sign_up("bo").get("{path}/report").status() == 404

    crash_and_restart()
    expect ann.get("{path}/report").body == report.body
  })
}

test "a price that earns as much as the best one is reported as undecided" with scenarios {
  with_server(() => {
    ann = sign_up("ann")
    new_test = `{"title":"Acme","grid":{"basic":[10],"standard":[30],"premium":[50,90]}}`
    path = create_test(ann, new_test)
    _ = invite(ann, path, "pat").answer("10", "10", "10")
    _ = invite(ann, path, "quinn").answer("10", "35", "40")

    report = close_and_report(ann, path)
    expect report.json_at("best.prices") == `{"basic":10.00,"standard":30.00,"premium":50.00}`
    expect report.json_at("best.revenue") == "40.00"
    expect report.int_at("best.stability.still_best") == 1000
    expect report.json_at("best.undecided") == `{"basic":[],"standard":[],"premium":[90.00]}`
  })
}

test "a test that nobody answered has no best list" with scenarios {
  with_server(() => {
    ann = sign_up("ann")
    expect close_and_report(ann, create_test(ann)).body
      == `{"title":"Acme","answers":0,"best":null}`
  })
}

test "a free plan has buyers, and adds less than nothing if it steals one" with scenarios {
  with_server(() => {
    ann = sign_up("ann")
    path = create_test(ann, one_list.replace("[10]", "[0]"))
    answers = [("0", "0", "0"), ("10", "0", "0"), ("0", "35", "0"), ("20", "35", "60")]
    for i, (basic, standard, premium) in answers {
      expect invite(ann, path, "prospect {i}").answer(basic, standard, premium).status() == 204
    }

    report = close_and_report(ann, path)
    expect report.json_at("best.buyers") == `{"basic":3,"standard":1,"premium":0,"nothing":0}`
    expect report.json_at("best.revenue") == "30.00"
    expect report.json_at("best.plans.0.steals_from")
      == `{"basic":0,"standard":0,"premium":1,"nothing":2}`
    expect report.json_at("best.plans.0.revenue_stolen") == "50.00"
    expect report.json_at("best.plans.0.revenue_added") == "-50.00"
  })
}
