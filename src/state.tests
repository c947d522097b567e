// These tests break each rule in `State.rules` on purpose. The routes never do, so nothing else
// would notice if a rule were weakened or removed.

const sample = PriceTest {
  title: "Acme",
  description: "",
  grid: Grid { basic: [10], standard: [20], premium: [50] },
}

const anns_test: TestKey = ("ann", "t")

fn with_open_test() -> State {
  var state = State {}
  state.tests.put(anns_test, sample)
  state.invite(anns_test, "pat")
  state.answer(anns_test, "pat", 10)
  state
}

fn with_closed_test() -> State {
  var state = with_open_test()
  state.tests.put(anns_test, PriceTest { ..sample, status: :closed })
  state
}

fn with_deleted_test() -> State {
  var state = with_open_test()
  state.remove_test(anns_test, Moment.epoch())
  state
}

fn State.answer(edit self, key: TestKey, prospect: Str, basic: plans.Price) {
  (founder, test_id) = key
  @answers.put((founder, test_id, prospect), Private(test_id, Limits {
    basic,
    standard: 0,
    premium: 0,
  }))
}

fn State.invite(edit self, key: TestKey, prospect: Str) {
  (founder, test_id) = key
  @invitations.put((founder, test_id, prospect), Invitation {
    name: prospect,
    token_hash: prospect,
  })
}

fn State.allows(self, user_id: Str, make_edit: fn(edit State)) -> Bool {
  var after = copy self, tx = saved_state.fake_tx(user_id, Moment.epoch())
  make_edit(edit after)
  saved_state.run_rules(self, after, edit tx)
  tx.broken_rule is none
}

test "only its founder changes a test" {
  open = with_open_test()
  expect open.allows("ann", state => state.remove_test(anns_test, Moment.epoch()))
  expect not open.allows("bo", state => state.remove_test(anns_test, Moment.epoch()))
  expect not open.allows("bo", state => state.tests.put(("ann", "other"), sample))
}

test "a founder has at most 100 tests" {
  count = each(100, 101)
  is_allowed = State {}.allows("ann", state => {
    for i in 0..count { state.tests.put(("ann", "{i}"), sample) }
  })

  expect is_allowed == (count == 100)
}

test "only its founder invites to a test" {
  open = with_open_test()
  expect open.allows("ann", state => state.invite(anns_test, "quinn"))
  expect not open.allows(each("bo", "pat"), state => state.invite(anns_test, "quinn"))
}

test "a test keeps its grid, and never reopens" {
  (open, closed) = (with_open_test(), with_closed_test())
  regridded = PriceTest { ..sample, grid: Grid { ..sample.grid, basic: [11] } }
  expect open.allows("ann", state => state.tests.put(anns_test, PriceTest {
    ..sample,
    status: :closed,
  }))

  expect not open.allows("ann", state => state.tests.put(anns_test, regridded))
  expect not closed.allows("ann", state => state.tests.put(anns_test, sample))
}

test "a test keeps its texts" {
  reworded = each(
    PriceTest { ..sample, title: "Bolt" },
    PriceTest { ..sample, description: "New" },
    PriceTest { ..sample, unit: "euros" },
    PriceTest { ..sample, plans: PlanTexts { premium: plan_texts.PlanText { name: "Firm" } } },
  )

  expect not with_open_test().allows("ann", state => state.tests.put(anns_test, reworded))
}

test "an answer is written by its prospect while the test is open" {
  (open, closed) = (with_open_test(), with_closed_test())
  expect open.allows("pat", state => state.answer(anns_test, "pat", 20))
  expect not open.allows(each("ann", "quinn"), state => state.answer(anns_test, "pat", 20))
  expect not closed.allows("pat", state => state.answer(anns_test, "pat", 20))

  misfiled = Private("another test", Limits { basic: 1, standard: 2, premium: 3 })
  expect not open.allows("pat", state => state.answers.put(("ann", "t", "pat"), misfiled))
}

test "an answer is removed only once its test is deleted" {
  closed = with_closed_test()
  expect with_deleted_test().allows("ann", state => state.remove_batch(anns_test))
  expect not closed.allows(each("ann", "pat"), state => state.answers.remove(("ann", "t", "pat")))
}

test "only someone who was invited to a test answers it" {
  var open = with_open_test()
  open.tests.put(("ann", "other"), sample)
  open.invite(("ann", "other"), "quinn")
  expect open.allows("quinn", state => state.answer(("ann", "other"), "quinn", 20))

  who = each("ann", "quinn", "stranger")
  expect not open.allows(who, state => state.answer(anns_test, who, 20))
}

test "an invitation is made only while its test is open" {
  expect not with_closed_test().allows("ann", state => state.invite(anns_test, "quinn"))
  expect not with_open_test().allows("ann", state => state.invite(("ann", "missing"), "quinn"))
}

// Otherwise Pat could be invited afresh, and answer a second time.
test "an invitation keeps its name, and lasts as long as its test" {
  open = with_open_test()
  pat: ProspectKey = ("ann", "t", "pat")
  (name, expected) = each((" PAT", true), ("quinn", false))
  renewed = Invitation { name, token_hash: "new" }
  expect open.allows("ann", state => state.invitations.put(pat, renewed)) == expected
  expect not open.allows("ann", state => state.invitations.remove(pat))
}

test "a test isn't removed without being listed for cleaning up" {
  expect not with_open_test().allows("ann", state => {
    state.tests.remove(anns_test)
    if each(true, false) { state.invitations.clear() } else { state.answers.clear() }
  })
}

test "a deleted test stays listed until its invitations and its answers are gone" {
  expect not with_deleted_test().allows("ann", state => {
    state.deleted_tests.remove(anns_test)
    if each(true, false) { state.invitations.clear() } else { state.answers.clear() }
  })
}

test "only a deleted test is listed for cleaning up" {
  listed = DeletedTest { next_batch: Moment.epoch() }
  expect not with_open_test().allows("ann", state => state.deleted_tests.put(anns_test, listed))
}

test "a deleted test's invitations can't be used while they wait to be removed" {
  deleted = with_deleted_test()
  expect deleted.invitations.size() == 1 and deleted.prospect_with_token("pat") is none
  expect access.invitation(deleted, "pat") fails error.Error { status: 404, .. }
  expect not deleted.allows("pat", state => state.answer(anns_test, "pat", 20))
}

type Headcount = Int where 0 <= it <= 110

// The number of batches depends only on how many were invited.
test "a deleted test's batches remove all of its rows" (invited: Headcount, silent: Headcount) {
  var state = State {}
  state.tests.put(anns_test, sample)
  for i in 0..invited {
    state.invite(anns_test, "{i}")
    if i >= silent { state.answer(anns_test, "{i}", 10) }
  }

  state.remove_test(anns_test, Moment.epoch())
  for _ in 0..max(invited.ceil_div(25), 1) {
    expect state.deleted_tests.has(anns_test)
    expect state.allows("ann", edited => edited.remove_batch(anns_test))
    state.remove_batch(anns_test)
  }

  expect state.tests.size() + state.invitations.size() + state.answers.size() == 0
  expect state.deleted_tests.size() == 0
}

test "a change removes at most 25 rows of a table" {
  count = each(25, 26)
  var deleted = with_deleted_test()
  for i in 1..count {
    deleted.invite(anns_test, "{i}")
    deleted.answer(anns_test, "{i}", 10)
  }

  is_allowed = deleted.allows("ann", state => {
    if each(true, false) { state.invitations.clear() } else { state.answers.clear() }
  })

  expect is_allowed == (count == 25)
}

test "a test has at most 5,000 invitations, and a founder 20,000" {
  (tests, each_has, expected) = each((4, 5_000, true), (1, 5_001, false), (5, 4_001, false))
  is_allowed = State {}.allows(
    "ann",
    state => for id in 0..tests {
      state.tests.put(("ann", "{id}"), sample)
      for i in 0..each_has { state.invite(("ann", "{id}"), "{id}-{i}") }
    },
  )

  expect is_allowed == expected
}

test "a founder who leaves takes their own rows, and nobody else's" {
  var state = with_open_test(), tx = saved_state.fake_tx("ann", Moment.epoch())
  state.tests.put(("bo", "t"), sample)
  state.invite(("bo", "t"), "quinn")
  state.answer(("bo", "t"), "quinn", 10)
  state.tests.put(("ann", "second"), sample)
  while state.remove_next_test(edit tx, "ann") {}
  for key in state.deleted_tests.all().keys() { state.remove_batch(key) }
  expect state.answers.all().keys() == [("bo", "t", "quinn")]
  expect state.invitations.all().keys() == [("bo", "t", "quinn")]
  expect state.tests.all().keys() == [("bo", "t")]
}
