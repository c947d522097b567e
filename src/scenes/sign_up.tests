// Scenes of signing up, with and without a join code.
import json
import server/scenarios {
  Reply, anonymous, as_user, checkpoint, count_writes_containing, run_command, send_sigterm, start,
  stored_rows,
}
import ../main { with_server, with_settings, with_stopped_server }
import ./helpers/as_founder { acme, log_in, sign_up }
import ./helpers/common { expect_refusal, with_key }

const right_code = "correct horse battery"

fn with_join_code(scene: fn()) { with_settings(["JOIN_CODE={right_code}"], scene) }

data JoinBody is json.Json { name: Text, password: Text, join_code: Text? }

fn post_join(name: Str, sent: Text?) -> Reply {
  body = JoinBody { name, password: "{name} password", join_code: sent }
  anonymous().post("/join", json.encode(body))
}

test "once a join code is set, joining needs it and logging in doesn't" with scenarios {
  with_server(() => {
    _ = sign_up("acme")
    start(["JOIN_CODE={right_code}"])
    for name in ["acme", "bolt"] {
      expect_refusal(post_join(name, none), 403, "bad_join_code")
      expect_refusal(post_join(name, "Correct horse battery"), 403, "bad_join_code")
    }

    expect anonymous().post("/login", "name=bolt&password=bolt+password", :form).status() == 401
    expect as_user("bolt").with_login(post_join("bolt", right_code)).post("/tests", acme).status()
      == 201
    expect log_in("acme").post("/tests", acme).status() == 201
  })
}

type KeptSize = Int where 0 <= it <= 21

// Each guess begins with some or all of the code.
test "any other code gets the same refusal, and saves nothing" (kept: KeptSize, rest: Text)
    with scenarios {
  guess = "{right_code[..kept]}{rest}"
  if guess == right_code { return }
  with_join_code(() => {
    expect post_join("acme", right_code).status() == 200
    (rows, refusal) = (stored_rows(), post_join("bolt", none))
    for name in ["acme", "bolt", ""] { expect post_join(name, guess).body == refusal.body }
    expect stored_rows() == rows
  })
}

test "a join code that isn't text is wrong, and a form may have the right one" with scenarios {
  with_join_code(() => {
    for field in ["null", "true", "7", "[]", "\{}", `"\u0000"`, `["correct horse battery"]`] {
      body = `{"name":"bolt","password":"bolt password","join_code":X}`.replace("X", field)
      expect_refusal(anonymous().post("/join", body), 403, "bad_join_code")
    }

    form = "name=bolt&password=bolt+password"
    expect_refusal(anonymous().post("/join", form, :form), 403, "bad_join_code")
    expect anonymous().post("/join", "{form}&join_code=correct+horse+battery", :form).status()
      == 200
  })
}

test "a sign-up whose join code can't be read is refused, and saves nothing" with scenarios {
  with_join_code(() => {
    rows = stored_rows()
    for body in ["\{", ""] {
      expect_refusal(anonymous().post("/join", body), 403, "bad_join_code")
    }

    for body in ["[]", "null"] { expect anonymous().post("/join", body).status() == 415 }
    expect anonymous().post("/join", " ".repeat(70_000)).status() == 413

    as_xml = anonymous().with_header("content-type", "application/xml")
    expect as_xml.call_with_bytes("POST", "/join", "<a/>").status() == 415
    expect stored_rows() == rows
  })
}

test "with no join code set, one that's sent is ignored" with scenarios {
  with_server(() => { expect post_join("bolt", "anything").status() == 200 })
}

test "the server starts only if its join code has 16 characters" with scenarios {
  with_stopped_server(() => {
    // The last has 30 bytes.
    for short in ["fifteen letters", "", "é".repeat(15)] {
      refusal = run_command("JOIN_CODE='{short}'")
      expect refusal.exit_code == 2 and refusal.stderr.contains("JOIN_CODE")
      expect short == "" or not refusal.stderr.contains(short)
    }

    start(["JOIN_CODE=sixteen letters!"])
    expect post_join("bolt", "sixteen letters!").status() == 200
  })
}

test "the join code is in no reply, log or saved data" with scenarios {
  with_server(() => {
    since = checkpoint()
    start(["JOIN_CODE={right_code}"])
    body = json.encode(JoinBody { name: "bolt", password: "bolt password", join_code: right_code })
    retrying = with_key(anonymous(), "k")
    replies = [
      retrying.post("/join", body),
      retrying.post("/join", body),
      post_join("bolt", right_code),
      post_join("", right_code),
      post_join("cogs", "{right_code}!"),
      anonymous().post("/join", body.trim_suffix("}")),
      anonymous().post("/login", body),
    ]

    expect replies[0].status() == 200 and not replies.any(reply => reply.contains(right_code))

    send_sigterm()  // The server writes whatever it has held back.
    expect since.was_logged("logged in") and since.places_reached(right_code) == []
    expect count_writes_containing("bolt") > 0 and count_writes_containing(right_code) == 0
  })
}
