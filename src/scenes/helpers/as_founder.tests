// What a founder does in a scene, apart from inviting.
import json
import server/scenarios { Reply, TestClient, anonymous, as_user }

pub fn sign_up(name: Str) -> TestClient {
  as_user(name).with_login(anonymous().post("/join", "name={name}&password={name}+password", :form))
}

pub fn log_in(name: Str) -> TestClient {
  as_user(name)
    .with_login(anonymous().post("/login", "name={name}&password={name}+password", :form))
}

// These are bodies for `POST /tests`.
pub const acme = `{"title":"Acme","grid":{"basic":[10,18],"standard":[30],"premium":[50]}}`
pub const one_list = `{"title":"Acme","grid":{"basic":[10],"standard":[30],"premium":[50]}}`

pub fn titled(title: Str) -> Text { acme.replace(`"Acme"`, json.quote(title)) }

pub fn one_list_with(fields: Str) -> Text { one_list.replace(`"grid"`, "{fields},\"grid\"") }

// These two are fields for `one_list_with`.
pub const solo_and_firm = `"unit":"US dollars a month",`
  + `"plans":{"basic":{"name":"Solo","description":"One seat\nFive projects"},`
  + `"premium":{"name":"Firm"}}`

pub fn basic_with(field: Str, text: Str) -> Text {
  "\"plans\":{json.object().object("basic", json.object().put(field, text)).finish()}"
}

pub fn path_in(created: Reply) -> Text { "/tests/{created.text_at("id")}" }

// Returns the new test's path.
pub fn create_test(founder: TestClient, body: Str = acme) -> Text {
  path_in(founder.post("/tests", body))
}

pub fn close_and_report(founder: TestClient, path: Str) -> Reply {
  expect founder.post("{path}/close", "").status() == 200
  founder.get("{path}/report")
}

pub fn expect_one_answer(report: Reply, revenue: Str) {
  expect report.int_at("answers") == 1 and report.json_at("best.revenue") == revenue
}
