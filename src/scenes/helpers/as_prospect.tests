// How a scene invites a prospect, and what they then do.
import json
import server/scenarios { Reply, TestClient, anonymous, as_user }
import ./common { with_key }

// Whoever holds one invitation. Their `client` sends its token with every request.
pub data Prospect { token: Text, link: Text, client: TestClient }

fn Prospect.new(name: Str, token: Str, link: Str) -> Prospect {
  Prospect { token, link, client: as_user(name).with_header("authorization", "Bearer {token}") }
}

pub data InvitationBody is json.Json { prospect: Text, new_token: Bool? }

pub fn post_invitation(
  founder: TestClient,
  path: Str,
  name: Str,
  new_token: Bool? = none,
) -> Reply {
  founder.post("{path}/invitations", json.encode(InvitationBody { prospect: name, new_token }))
}

pub fn prospect_in(invited: Reply) -> Prospect {
  expect invited.status() == 201
  Prospect(invited.text_at("prospect"), invited.text_at("token"), invited.text_at("link"))
}

pub fn invite(founder: TestClient, path: Str, name: Str, new_token: Bool? = none) -> Prospect {
  prospect_in(post_invitation(founder, path, name, new_token))
}

pub fn made_up_prospect() -> Prospect {
  token = "invite_{"0".repeat(32)}"
  Prospect("stranger", token, "/answer/{token}")
}

pub fn Prospect.under_key(self, key: Str) -> Prospect {
  Prospect { ..self, client: with_key(@client, key) }
}

pub fn Prospect.get_invitation(self) -> Reply { @client.get("/invitation") }

pub fn Prospect.answer(self, basic: Str, standard: Str, premium: Str) -> Reply {
  @client.put(
    "/invitation/answer",
    "\{\"basic\":{basic},\"standard\":{standard},\"premium\":{premium}}",
  )
}

pub fn form_body(basic: Str, standard: Str, premium: Str) -> Text {
  "basic={basic.percent_encode()}&standard={standard.percent_encode()}"
    + "&premium={premium.percent_encode()}"
}

// Opens their link, and sends its form.
pub fn Prospect.answer_on_page(self, basic: Str, standard: Str, premium: Str) -> Reply {
  _ = @client.get(@link)
  @client.post(@link, form_body(basic, standard, premium), :form)
}

// Sends the form from a browser that has no cookies.
pub fn send_form(link: Str, basic: Str, standard: Str, premium: Str) -> Reply {
  anonymous().post(link, form_body(basic, standard, premium), :form)
}
