// What each rule in `State.rules` tests, by subject.
//
// `all_changes` passes each changed row's key, and the row as it was and as it is. It passes none
// for a row that's being added, or that has been removed.
part of state

// Ownership

fn changes_only_own_tests(before: State, after: State, user: Str) -> Bool {
  after.tests.all_changes(before.tests, ((founder, _), _, _) => founder == user)
}

fn changes_only_own_invitations(before: State, after: State, user: Str) -> Bool {
  after.invitations.all_changes(before.invitations, ((founder, _, _), _, _) => founder == user)
}

// Answering and closing

fn tests_only_close(before: State, after: State) -> Bool {
  after.tests.all_changes(before.tests, (_, old_row, new_row) => match (old_row, new_row) {
    (some(old_test), some(new_test)) => new_test
        == PriceTest { ..old_test, status: new_test.status }
      and (old_test.status is :open or new_test.status is :closed)
    _ => true
  })
}

// This says who may write an answer. answers.stet says who may read one.
fn writes_only_own_open_answer(before: State, after: State, user: Str) -> Bool {
  after.answers.all_changes(before.answers, ((founder, test_id, prospect), _, new_row) => {
    match new_row {
      some(answer) => prospect == user
        and answer.owner == test_id
        and after.tests.get((founder, test_id))?.status == :open
      none => not after.tests.has((founder, test_id))
    }
  })
}

// This rule and the next, with the unique index on names, give each name one answer in a test.
fn only_invited_answer(before: State, after: State) -> Bool {
  after.answers.all_changes(before.answers, (key, _, new_row) => {
    new_row is none or after.invitations.has(key)
  })
}

fn invitations_last(before: State, after: State) -> Bool {
  after.invitations.all_changes(before.invitations, ((founder, test_id, _), old_row, new_row) => {
    match new_row {
      some(invitation) => after.tests.get((founder, test_id))?.status == :open
        and (old_row is not some(earlier)
          or unicode.name_key(invitation.name) == unicode.name_key(earlier.name))
      none => not after.tests.has((founder, test_id))
    }
  })
}

// Deleting

fn deleted_tests_stay_listed(before: State, after: State) -> Bool {
  listed_once_removed = after.tests.all_changes(before.tests, (key, _, new_row) => {
    new_row is not none or after.deleted_tests.has(key)
  })

  listed_once_removed
    and after.deleted_tests.all_changes(before.deleted_tests, (key, _, new_row) => match new_row {
      some(_) => not after.tests.has(key)
      none => after.invitations.count_under(key) == 0 and after.answers.count_under(key) == 0
    })
}

fn removes_few_rows(before: State, after: State) -> Bool {
  before.tests.size() - after.tests.size() <= max_removals_per_table
    and before.invitations.size() - after.invitations.size() <= max_removals_per_table
    and before.answers.size() - after.answers.size() <= max_removals_per_table
}

// Quotas

const max_tests_per_founder = 100
const max_invitations_per_test = 5_000
const max_invitations_per_founder = 20_000

// An honest request may run into these, so they're checked and not proved.
fn guard_quotas(before: State, after: State, edit tx: Tx) {
  tx.guard_rule(
    "a founder's tests are within the quota",
    after.tests.count_under(tx.user_id) <= max_tests_per_founder,
    message: "You have too many tests. Delete one first.",
  )

  tx.guard_rule(
    "a test's invitations are within the quota",
    after.invitations.all_changes(before.invitations, ((founder, test_id, _), _, _) => {
      after.invitations.count_under((founder, test_id)) <= max_invitations_per_test
    }),
    message: "This test has too many invitations.",
  )

  tx.guard_rule(
    "a founder's invitations are within the quota",
    after.invitations.count_under(tx.user_id) <= max_invitations_per_founder,
    message: "You have too many invitations. Delete a test first.",
  )
}
