// Scenes of creating a test, and of the limits on its grid and its texts.
import server/scenarios
import ../main { with_server }
import ./helpers/as_founder {
  acme, basic_with, create_test, one_list, one_list_with, path_in, sign_up, solo_and_firm, titled,
}
import ./helpers/as_prospect { invite, post_invitation }

test "only its founder can list, read or delete a test" with scenarios {
  with_server(() => {
    (ann, bo) = (sign_up("ann"), sign_up("bo"))
    path = create_test(ann)
    expect bo.get("/tests").int_at("tests.size") == 0
    expect bo.get(path).status() == 404 and bo.delete(path).status() == 404

    expect ann.get("/tests").text_at("tests.0.title") == "Acme"
    expect ann.get(path).json_at("grid.basic") == "[10.00,18.00]"
    expect ann.delete(path).status() == 204
    expect ann.get(path).status() == 404
  })
}

test "a grid needs 1 to 10 prices a plan, in whole cents, and a list that's in order"
    with scenarios {
  with_server(() => {
    ann = sign_up("ann")
    for basic in ["", "1,2,3,4,5,6,7,8,9,10,11", "-1", "9.999", "10,1000000.01", "30.01"] {
      expect ann.post("/tests", acme.replace("10,18", basic)).status() == 400
    }

    for basic in ["1,2,3,4,5,6,7,8,9,10", "0", "9.99", "1000000,30,30"] {
      expect ann.post("/tests", acme.replace("10,18", basic)).status() == 201
    }
  })
}

test "every reply with a test's description has its unit and all three plans" with scenarios {
  with_server(() => {
    ann = sign_up("ann")
    created = ann.post("/tests", one_list_with(solo_and_firm))
    path = path_in(created)
    expected = `{"basic":{"name":"Solo","description":"One seat\nFive projects"},`
      + `"standard":{"name":"Standard","description":""},`
      + `"premium":{"name":"Firm","description":""}}`

    invitation = invite(ann, path, "pat").get_invitation()
    for reply in [created, ann.get(path), invitation, ann.post("{path}/close", "")] {
      expect reply.text_at("unit") == "US dollars a month" and reply.json_at("plans") == expected
    }

    expect ann.get("/tests").json_at("tests.0") == ann.get(path).body

    plain = ann.post("/tests", acme)
    expect plain.text_at("unit") == "" and plain.text_at("plans.basic.name") == "Basic"
    expect plain.json_at("plans.premium") == `{"name":"Premium","description":""}`
  })
}

test "plans need different names, and their texts have limits" with scenarios {
  with_server(() => {
    ann = sign_up("ann")
    refused = [
      basic_with("name", " standard"),
      basic_with("name", "PREMIUM"),
      `"plans":{"standard":{"name":"Café"},"premium":{"name":"CAFE\u0301 "}}`,
      basic_with("name", ""),
      basic_with("name", "   "),
      basic_with("name", "é".repeat(61)),
      basic_with("description", "é".repeat(1_001)),
      "\"unit\":\"{"é".repeat(41)}\"",
      `"plans":{"gold":{}}`,
      `"plans":{"basic":{"name":null}}`,
    ]

    for fields in refused {
      expect ann.post("/tests", one_list_with(fields)).status() == 400
    }

    expect ann.get("/tests").int_at("tests.size") == 0

    accepted = [
      basic_with("name", "é".repeat(60)),
      basic_with("description", "é".repeat(1_000)),
      "\"unit\":\"{"é".repeat(40)}\"",
      `"plans":{"basic":{"name":"Standard"},"standard":{"name":"Basic"}}`,
      `"plans":{}`,
    ]

    for fields in accepted {
      expect ann.post("/tests", one_list_with(fields)).status() == 201
    }
  })
}

test "a title of only spaces is refused as an empty one is" with scenarios {
  with_server(() => {
    ann = sign_up("ann")
    empty = ann.post("/tests", titled(""))
    for title in ["   ", "\t\n", "\u{3000}"] {
      refusal = ann.post("/tests", titled(title))
      expect refusal.status() == 400 and refusal.body == empty.body
    }

    expect ann.get("/tests").int_at("tests.size") == 0
    created = ann.post("/tests", titled(" Acme "))
    expect created.status() == 201 and created.text_at("title") == " Acme "
  })
}

const spaces = [" ", "\t", "\n", "\r", "\u{85}", "\u{a0}", "\u{2003}", "\u{2028}", "\u{3000}"]
type SpaceKind = Int where 0 <= it < spaces.size
type Padding = List<SpaceKind> where it.size <= 4

test "a title or a name is taken just if it has more than spaces" (padding: Padding, has_word: Bool)
    with scenarios {
  outer = padding.map(kind => "{spaces[kind]}").join("")
  text = "{outer}{if has_word { "Okapi" } else { "" }}{outer}"
  with_server(() => {
    ann = sign_up("ann")
    replies = [
      ann.post("/tests", titled(text)),
      ann.post("/tests", one_list_with(basic_with("name", text))),
      post_invitation(ann, create_test(ann), text),
    ]

    for reply in replies {
      expect reply.status() == if has_word { 201 } else { 400 }
    }

    if has_word { expect replies[0].text_at("title") == text }
  })
}

test "a title, a description and a prospect's name are limited in characters" with scenarios {
  (extra, status) = each((0, 201), (1, 400))
  (short, long) = ("é".repeat(200 + extra), "é".repeat(4_000 + extra))
  with_server(() => {
    ann = sign_up("ann")
    expect ann.post("/tests", titled(short)).status() == status
    expect ann.post("/tests", one_list_with("\"description\":\"{long}\"")).status() == status
    expect post_invitation(ann, create_test(ann, one_list), short).status() == status
  })
}

test "a founder with 100 tests can create another as soon as they delete one" with scenarios {
  with_server(() => {
    ann = sign_up("ann")
    paths = List.filled_by(100, _ => create_test(ann, one_list))
    refusal = ann.post("/tests", one_list)
    expect refusal.status() == 409
      and refusal.contains("You have too many tests. Delete one first.")

    expect ann.delete(paths[0]).status() == 204
    expect ann.post("/tests", one_list).status() == 201
    expect ann.get("/tests").int_at("tests.size") == 100
  })
}
