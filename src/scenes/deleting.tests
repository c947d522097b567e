// Scenes of deleting a test or an account.
// Returns the path of a new test, and its prospects, who have all answered.
import tasks
import server/scenarios {
  TestClient, count_files_containing, day, power_loss, set_disk_fault, start, wait,
}
import ../main { with_server }
import ./helpers/as_founder { create_test, one_list, path_in, sign_up, titled }
import ./helpers/as_prospect { Prospect, invite, made_up_prospect }
import ./helpers/common { crash_and_restart, rows_of_tests, with_key }

fn create_answered_test(founder: TestClient, size: Int) -> (Text, List<Prospect>) {
  path = create_test(founder, one_list)
  invited = List.filled_by(size, i => invite(founder, path, "prospect {i}"))
  for prospect in invited { expect prospect.answer("10", "20", "30").status() == 204 }
  (path, invited)
}

test "an old session needs the password to delete the account" with scenarios {
  with_server(() => {
    ann = sign_up("ann")
    wait(day)
    expect ann.delete("/me").status() == 403
    expect ann.call("DELETE", "/me", `{"password":"ann password"}`).status() == 204
  })
}

test "an answer isn't accepted while a departed founder's tests wait to be deleted" with scenarios {
  with_server(() => {
    ann = sign_up("ann")
    for _ in 0..20 { _ = create_test(ann) }
    pat = invite(ann, create_test(ann), "pat")
    expect ann.delete("/me").status() == 204
    expect pat.answer("1", "2", "3").status() == 401
  })
}

type Ending = replaced | test_deleted | founder_left
type TestCount = Int where 0 <= it <= 20

// Ann's other tests and a full disk both hold up any work that's left for the background.
test "a token that has ended is at once no better than a made-up one" (
  ending: Ending,
  other_tests: TestCount,
  is_disk_full: Bool,
  crashes: Bool,
) with scenarios {
  with_server(() => {
    (ann, bo) = (sign_up("ann"), sign_up("bo"))
    for _ in 0..other_tests { _ = create_test(ann) }
    path = create_test(ann)
    (pat, bos_pat) = (invite(ann, path, "pat"), invite(bo, create_test(bo), "pat"))
    match ending {
      :replaced => _ = invite(ann, path, "pat", new_token: true)
      :test_deleted => expect ann.delete(path).status() == 204
      :founder_left => expect ann.delete("/me").status() == 204
    }

    if crashes { crash_and_restart() }
    if is_disk_full { set_disk_fault(:full) }
    stranger = made_up_prospect()
    expect pat.get_invitation().body == stranger.get_invitation().body
    expect pat.answer("1", "2", "3").body == stranger.answer("1", "2", "3").body
    expect bos_pat.get_invitation().status() == 200
  })
}

test "an answer that races the test's deletion is accepted or cleanly refused" with scenarios {
  with_server(() => {
    ann = sign_up("ann")
    path = create_test(ann)
    pat = invite(ann, path, "pat")
    statuses = simulate(only: [], () => tasks.map_index(2, i => {
      if i == 0 { ann.delete(path).status() } else { pat.answer("1", "2", "3").status() }
    }))

    expect statuses == [204, 204] or statuses == [204, 401]
  })
}

test "of two deletions that race a close, one succeeds, and nothing is left" with scenarios {
  with_server(() => {
    ann = sign_up("ann")
    (path, _) = create_answered_test(ann, 1)
    statuses = simulate(only: [], () => tasks.map_index(3, i => {
      if i < 2 { ann.delete(path).status() } else { ann.post("{path}/close", "").status() }
    }))

    expect statuses[..2].sorted() == [204, 404] and statuses[2] is 200 | 404
    wait(1s)
    expect rows_of_tests() == []
  })
}

// The sizes are on either side of what one change may remove.
test "a deleted test of any size ends at once, and is soon gone with nothing else" with scenarios {
  (size, deletes_account, crashes) = (each(0, 25, 26, 201), each(false, true), each(false, true))
  with_server(() => {
    (ann, bo) = (sign_up("ann"), sign_up("bo"))
    _ = create_answered_test(bo, 2)
    if not deletes_account { _ = create_answered_test(ann, 2) }
    others = rows_of_tests()

    (path, invited) = create_answered_test(ann, size)
    expect ann.delete(if deletes_account { "/me" } else { path }).status() == 204
    if crashes {
      power_loss()
      start([])
    }

    for prospect in invited.last_items(1) {
      expect prospect.get_invitation().status() == 401
      expect prospect.answer("1", "2", "3").status() == 401
    }

    expect ann.get(path).status() == if deletes_account { 401 } else { 404 }
    wait(1m)
    expect rows_of_tests() == others
    expect invited.last_items(1).all(prospect => prospect.get_invitation().status() == 401)
  })
}

// This runs with a crash, a power loss, a full disk or a failed sync at each step in turn.
test "whatever fails, a test is either whole or deleted, and stays deleted once we're told"
    with scenarios {
  with_server(() => {
    ann = sign_up("ann")
    _ = create_answered_test(ann, 1)
    others = rows_of_tests()
    (path, invited) = create_answered_test(ann, 26)
    whole = rows_of_tests()
    reply = simulate(() => {
      deletion = ann.delete(path)
      wait(1s)
      deletion
    })

    is_deleted = ann.get(path).status() == 404
    if reply.end is :status(204) { expect is_deleted }
    expect invited[25].get_invitation().status() == if is_deleted { 401 } else { 200 }
    wait(1m)
    expect rows_of_tests() == if is_deleted { others } else { whole }
  })
}

test "a day after a test is deleted, its title and its prospect's name are in no file"
    with scenarios {
  (is_deleted_at_once, deletes_account) = (each(false, true), each(false, true))
  with_server(() => {
    ann = sign_up("ann")
    okapi = titled("Okapi")
    created = with_key(ann, "k1").post("/tests", okapi)
    if not is_deleted_at_once {
      wait(23h)
      repeat = with_key(ann, "k1").post("/tests", okapi)
      expect repeat.status() == 201 and repeat.body == created.body
      expect ann.get("/tests").int_at("tests.size") == 1
    }

    path = path_in(created)
    quagga = invite(with_key(ann, "k2"), path, "quagga@example.com")
    if not is_deleted_at_once { expect quagga.answer("10", "20", "30").status() == 204 }
    for text in ["Okapi", "quagga"] { expect count_files_containing(text) > 0 }

    deletion = if deletes_account {
      ann.call("DELETE", "/me", `{"password":"ann password"}`)
    } else {
      ann.delete(path)
    }

    expect deletion.status() == 204
    wait(day)
    for text in ["Okapi", "quagga"] { expect count_files_containing(text) == 0 }
  })
}
