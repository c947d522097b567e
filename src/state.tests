// These tests break each rule in `State.rules` on purpose. The routes never do, so nothing else
// would notice if a rule were weakened or removed.

const sample = PriceTest {
  title: "Acme",
  description: "",
  grid: Grid { basic: [10], standard: [20], premium: [50] },
}

const anns_test: TestKey = ("ann", "t")

fn with_open_test() -> State {
  var state = State {}
  state.tests.put(anns_test, sample)
  state
}

fn State.allows(self, user_id: Str, make_edit: fn(edit State)) -> Bool {
  var after = copy self, tx = saved_state.fake_tx(user_id, Moment.epoch())
  make_edit(edit after)
  saved_state.run_rules(self, after, edit tx)
  tx.broken_rule is none
}

test "only its founder changes a test" {
  open = with_open_test()
  expect open.allows("ann", state => state.tests.remove(anns_test))
  expect not open.allows("bo", state => state.tests.remove(anns_test))
  expect not open.allows("bo", state => state.tests.put(("ann", "other"), sample))
}

test "a founder has at most 100 tests" {
  count = each(100, 101)
  is_allowed = State {}.allows("ann", state => {
    for i in 0..count { state.tests.put(("ann", "{i}"), sample) }
  })

  expect is_allowed == (count == 100)
}

test "a founder who leaves takes their own rows, and nobody else's" {
  var state = with_open_test(), tx = saved_state.fake_tx("ann", Moment.epoch())
  state.tests.put(("bo", "t"), sample)
  state.remove_founder(edit tx, "ann")
  expect state.tests.all().keys() == [("bo", "t")]
}
