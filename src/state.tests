// These tests break each rule in `State.rules` on purpose. The routes never do, so nothing else
// would notice if a rule were weakened or removed.

const sample = PriceTest {
  title: "Acme",
  description: "",
  grid: Grid { basic: [10], standard: [20], premium: [50] },
}

const anns_test: TestKey = ("ann", "t")

fn with_open_test() -> State {
  var state = State {}
  state.tests.put(anns_test, sample)
  state.invite(anns_test, "pat")
  state
}

fn State.invite(edit self, key: TestKey, prospect: Str) {
  @invitations.put((key.0, key.1, prospect), Invitation { name: prospect, token_hash: prospect })
}

fn State.allows(self, user_id: Str, make_edit: fn(edit State)) -> Bool {
  var after = copy self, tx = saved_state.fake_tx(user_id, Moment.epoch())
  make_edit(edit after)
  saved_state.run_rules(self, after, edit tx)
  tx.broken_rule is none
}

test "only its founder changes a test" {
  open = with_open_test()
  expect open.allows("ann", state => state.remove_test(anns_test))
  expect not open.allows("bo", state => state.remove_test(anns_test))
  expect not open.allows("bo", state => state.tests.put(("ann", "other"), sample))
}

test "a founder has at most 100 tests" {
  count = each(100, 101)
  is_allowed = State {}.allows("ann", state => {
    for i in 0..count { state.tests.put(("ann", "{i}"), sample) }
  })

  expect is_allowed == (count == 100)
}

test "only its founder invites to a test" {
  open = with_open_test()
  expect open.allows("ann", state => state.invite(anns_test, "quinn"))
  expect not open.allows(each("bo", "pat"), state => state.invite(anns_test, "quinn"))
}

test "a test has at most 5,000 invitations, and a founder 20,000" {
  (tests, each_has, expected) = each((4, 5_000, true), (1, 5_001, false), (5, 4_001, false))
  is_allowed = State {}.allows(
    "ann",
    state => for id in 0..tests {
      state.tests.put(("ann", "{id}"), sample)
      for i in 0..each_has { state.invite(("ann", "{id}"), "{id}-{i}") }
    },
  )

  expect is_allowed == expected
}

test "a founder who leaves takes their own rows, and nobody else's" {
  var state = with_open_test(), tx = saved_state.fake_tx("ann", Moment.epoch())
  state.tests.put(("bo", "t"), sample)
  state.invite(("bo", "t"), "quinn")
  state.remove_founder(edit tx, "ann")
  expect state.invitations.all().keys() == [("bo", "t", "quinn")]
  expect state.tests.all().keys() == [("bo", "t")]
}
