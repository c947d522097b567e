// Runs random actions on the server and on a model of who answered what, and compares them.
// Ann has two tests and Bo has one, and they invite the same few names.
import json
import server/scenarios { Reply }
import ../grid { Grid }
import ../main { with_server }
import ../plans { Limits, Money, Price }
import ../report as reports
import ./helpers/as_founder { close_and_report, create_test, sign_up }
import ./helpers/as_prospect { Prospect, invite, post_invitation }
import ./helpers/common { crash_and_restart, expect_refusal }
import ./helpers/page_reader { says_saved }

type Slot = Int where 0 <= it <= 2
type Name = pat | quinn | rae
type Dollars = Int where 0 <= it <= 60

type Action =
  | answer(Slot, Name, [Dollars; 3], on_page: Bool)
  | invite(Slot, Name, new_token: Bool)
  | close(Slot)
  | start_over(Slot)
  | crash

type Actions = List<Action> where it.size <= 24

fn price(dollars: Dollars) -> Price { Money.units(dollars * 100) }

type ModelTest {
  path: Text,
  is_open: Bool = true,
  invited: Map<Name, Prospect> = Map(),
  answers: Map<Name, Limits> = Map(),
}

fn ModelTest.invitation_refusal(self, name: Name, new_token: Bool) -> (Int, Text)? {
  if not @is_open { return (409, "test_closed") }
  if @invited.has(name) and not new_token { return (409, "already_invited") }
  if new_token and not @invited.has(name) { return (404, "not_invited") }
  none
}

fn ModelTest.expect_report(self, reply: Reply) {
  if @is_open {
    expect reply.text_at("error") == "test_open"
    return
  }

  expected =
    reports.make(Grid { basic: [10, 18], standard: [30], premium: [50] }, @answers.values())
  expect reply.body == json.encode(expected).replace(`{"answers"`, `{"title":"Acme","answers"`)
}

test "each report is on the last accepted answer of each of its test's prospects" (actions: Actions)
    with scenarios {
  with_server(() => {
    (ann, bo) = (sign_up("ann"), sign_up("bo"))
    owners = [ann, ann, bo]
    var model = owners.map(owner => ModelTest { path: create_test(owner) })
    for slot, edit modeled in model {
      for name in Name.all {
        modeled.invited[name] = invite(owners[slot], modeled.path, name.name)
      }
    }

    for action in actions {
      match action {
        :answer(slot, name, said, on_page) => if model[slot].invited.get(name) is some(prospect) {
          if on_page {
            reply = prospect.answer_on_page("{said[0]}", "{said[1]}", "{said[2]}")
            expect says_saved(reply) == model[slot].is_open
          } else {
            status = prospect.answer("{said[0]}", "{said[1]}", "{said[2]}").status()
            expect status == if model[slot].is_open { 204 } else { 409 }
          }

          (basic, standard, premium) = (price(said[0]), price(said[1]), price(said[2]))
          if model[slot].is_open {
            model[slot].answers[name] = Limits { basic, standard, premium }
          }
        }
        :invite(slot, name, new_token) => {
          (path, spelling) = (model[slot].path, name.name.upper_ascii())
          if model[slot].invitation_refusal(name, new_token) is some((status, code)) {
            expect_refusal(post_invitation(owners[slot], path, spelling, new_token), status, code)
          } else {
            model[slot].invited[name] = invite(owners[slot], path, spelling, new_token)
          }
        }
        :close(slot) => {
          model[slot].is_open = false
          model[slot].expect_report(close_and_report(owners[slot], model[slot].path))
        }
        :start_over(slot) => {
          expect owners[slot].delete(model[slot].path).status() == 204
          for _, prospect in model[slot].invited {
            expect prospect.answer("1", "2", "3").status() == 401
          }

          model[slot] = ModelTest { path: create_test(owners[slot]) }
        }
        :crash => crash_and_restart()
      }
    }

    for slot, edit modeled in model {
      modeled.expect_report(owners[slot].get("{modeled.path}/report"))
      modeled.is_open = false
      modeled.expect_report(close_and_report(owners[slot], modeled.path))
    }
  })
}
