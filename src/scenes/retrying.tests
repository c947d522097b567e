// Scenes of founders' retries under an idempotency key.
import json
import tasks
import server/scenarios { Reply, TestClient, anonymous, stored_rows, wait }
import ../main { with_server }
import ./helpers/as_founder {
  acme, basic_with, close_and_report, create_test, expect_one_answer, one_list, one_list_with,
  path_in, sign_up,
}
import ./helpers/as_prospect { InvitationBody, invite, post_invitation }
import ./helpers/common { crash_and_restart, expect_refusal, rows_of_tests, with_key }

test "a test is created once for each idempotency key, even across a crash" with scenarios {
  with_server(() => {
    ann = with_key(sign_up("ann"), "k")
    created = ann.post("/tests", acme)
    expect created.status() == 201 and created.text_at("title") == "Acme"

    crash_and_restart()
    expect ann.post("/tests", acme).text_at("id") == created.text_at("id")
    expect anonymous().post("/tests", acme).status() == 401
  })
}

test "two creations under one key at once make one test, and get the same reply" with scenarios {
  with_server(() => {
    ann = with_key(sign_up("ann"), "k")
    replies = simulate(only: [], () => tasks.map_index(2, _ => ann.post("/tests", acme)))
    expect replies.all(reply => reply.status() == 201 and reply.body == replies[0].body)
    expect ann.get("/tests").int_at("tests.size") == 1
  })
}

// A write is to one of the first three tests, and invites one of a few names.
type Slot = Int where 0 <= it <= 2
type Name = pat | quinn | rae
type Write = create | invite(Slot, Name, new_token: Bool) | close(Slot) | delete(Slot)
type Writes = List<Write> where it.size <= 10

// Every text that the founder writes has this in it.
const mark = "Okapi"

fn Write.request(self, founder: TestClient, paths: [Text]) -> scenarios.Call {
  match self {
    :create => {
      fields =
        "\"description\":\"{mark.repeat(800)}\",\"unit\":\"{mark}\",{basic_with("name", mark)}"
      founder.new_request("POST", "/tests", one_list_with(fields).replace("Acme", mark))
    }
    :invite(slot, name, new_token) => {
      body = json.encode(InvitationBody { prospect: "{mark} {name}", new_token })
      founder.new_request("POST", "{paths[slot]}/invitations", body)
    }
    :close(slot) => founder.new_request("POST", "{paths[slot]}/close", "")
    :delete(slot) => founder.new_request("DELETE", paths[slot], "")
  }
}

test "a key keeps little and no text, and a retry under it does nothing" (writes: Writes)
    with scenarios {
  with_server(() => {
    ann = sign_up("ann")
    var paths = List<Text>(), done = List<(Write, scenarios.Call, Reply)>()
    for i, write in List.filled(3, Write.create) + writes {
      request = write.request(with_key(ann, "key {i}"), paths)
      reply = request.send()
      if write is :create { paths.push(path_in(reply)) }
      if reply.status() < 300 { done.push((write, request, reply)) }
    }

    // Texts are kept only in the rows that a deletion removes.
    crash_and_restart()
    wait(1s)
    for row in stored_rows().filter(row => row.table != "tests" and row.table != "invitations") {
      expect not row.key.contains(mark) and not row.value.contains(mark)
      expect row.key.size + row.value.size < 500
    }

    rows = rows_of_tests()
    for (write, request, first) in done {
      repeat = request.send()
      match write {
        :invite(_, _, _) => expect_refusal(repeat, 409, "already_done")
        :close(slot) if ann.get(paths[slot]).status() == 404 => expect repeat.status() == 404
        else => {
          expect repeat.status() == first.status() and repeat.body == first.body
          expect repeat.header("x-already-done") == "1"
        }
      }
    }

    expect rows_of_tests() == rows
  })
}

test "a key is refused for any other request, though another founder may use it" with scenarios {
  with_server(() => {
    (ann, bo) = (sign_up("ann"), sign_up("bo"))
    under_k = with_key(ann, "k")
    path = create_test(under_k, one_list)
    others = [
      under_k.post("/tests", one_list.replace("Acme", "Bolt")),
      under_k.post("{path}/close", ""),
      under_k.delete(path),
    ]

    for reply in others { expect_refusal(reply, 409, "key_reused") }
    expect ann.get("/tests").int_at("tests.size") == 1 and ann.get(path).text_at("status") == "open"

    bos = with_key(bo, "k").post("/tests", one_list)
    expect bos.status() == 201 and path_in(bos) != path and bo.get(path_in(bos)).status() == 200
  })
}

test "a refused request doesn't use up its key" with scenarios {
  with_server(() => {
    ann = sign_up("ann")
    (path, under_r) = (create_test(ann, one_list), with_key(ann, "r"))
    expect_refusal(post_invitation(under_r, path, "Pat", new_token: true), 404, "not_invited")
    _ = invite(ann, path, "Pat")
    expect post_invitation(under_r, path, "Pat", new_token: true).status() == 201
  })
}

test "an answer's key is ignored, so a late retry replaces a newer answer" with scenarios {
  with_server(() => {
    ann = sign_up("ann")
    path = create_test(ann, one_list)
    pat = invite(ann, path, "Pat")
    for (key, premium) in [("a", "0"), ("b", "60"), ("a", "0")] {
      expect pat.under_key(key).answer("10", "0", premium).status() == 204
    }

    expect_one_answer(close_and_report(ann, path), "10.00")
  })
}
