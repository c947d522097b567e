// A scene runs the real server on a simulated network, disk and clock. This file starts it, and has
// the scenes that try every route. The rest are in scenes/, by subject.
import server/access_test { Customer }
import server/request_search
import server/scenarios
import ./scenes/helpers/as_founder { close_and_report, create_test, log_in, sign_up, titled }
import ./scenes/helpers/as_prospect { form_body, invite }

pub fn with_server(scene: fn()) { scenarios.run(main, scene) }

pub fn with_settings(settings: [Text], scene: fn()) {
  scenarios.run(main, settings: settings, scene)
}

pub fn with_stopped_server(scene: fn()) { scenarios.run(main, autostart: false, scene) }

// The next two tests find each route by themselves. If one of them can't make a request work, send
// that route one here.
fn set_up_customer(name: Str) -> Customer {
  (owner, spare) = (sign_up(name), log_in(name))
  open = create_test(owner, titled(name))
  _ = invite(owner, open, "{name}-prospect", new_token: false)
  prospect = invite(owner, open, "{name}-prospect", new_token: true)
  _ = prospect.answer("18", "25", "55")
  _ = owner.post(invite(owner, open, "{name}-browser").link, form_body("18", "25", "55"), :form)

  closed = create_test(owner, titled(name))
  _ = invite(owner, closed, "{name}-earlier").answer("10", "0", "0")
  _ = close_and_report(owner, closed)
  Customer {
    people: [owner, prospect.client],
    leavers: [(spare, spare.new_request("POST", "/logout", ""))],
  }
}

test "each route keeps startups apart" with scenarios {
  set_time_limit(5m)

  // A link works for whoever has it, as its token does, and a founder's logging out doesn't end it.
  access_test.run(with_server, set_up_customer, [
    :shared_input("GET /answer/:token", "token"),
    :outlives_removal("GET /answer/:token"),
    :shared_input("POST /answer/:token", "token"),
    :outlives_removal("POST /answer/:token"),
  ])
}

test "no sequence of requests breaks a rule" (seed: request_search.Seed) with scenarios {
  request_search.run(with_server, seed, set_up_customer)
}
