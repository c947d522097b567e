// Deleting a test ends it in one small change. Its invitations and answers are then removed in
// batches, so that it works however full the server is.
part of state

// A change needs memory for each row that it removes, and a full server has little to spare.
const max_removals_per_table = 25

// A deleted test that may still have invitations or answers.
pub data DeletedTest { next_batch: Moment }

pub data DeletedTestIndexes { next_batch: store.Due }

pub DeletedTestIndexes is store.Indexes<TestKey, DeletedTest> {
  fn add_keys(edit self, _key: TestKey, deleted: DeletedTest) {
    @next_batch.add(deleted.next_batch)
  }
}

pub fn State.remove_test(edit self, key: TestKey, now: Moment) {
  @tests.remove(key)
  @deleted_tests.put(key, DeletedTest { next_batch: now })
}

// Deletes one test of a founder who has left. The library calls it as that founder, until it
// returns false.
pub fn State.remove_next_test(edit self, edit tx: Tx, _founder: Str) -> Bool {
  [(_, id)] = @tests.all().under(tx.user_id).limit(1).keys() else return false
  tx.allow_when_full()
  @remove_test((tx.user_id, id), tx.now)
  true
}

// A test has no more answers than invitations, so the number of batches doesn't show its founder
// how many had answered.
fn State.remove_batch(edit self, key: TestKey) {
  // A new table won't compile until it's listed here.
  State { tests: _, invitations: _, answers: _, deleted_tests: _ } = self
  if @tests.has(key) { panic("a deleted test's id isn't used again") }

  _ = @invitations.remove_range(:under(key), limit: max_removals_per_table)
  _ = @answers.remove_range(:under(key), limit: max_removals_per_table)
  if @invitations.count_under(key) == 0 and @answers.count_under(key) == 0 {
    @deleted_tests.remove(key)
  } else {
    // `when_due` discards a step that leaves its row's time as it was. Moving it so little leaves
    // the next batch due at once.
    _ = @deleted_tests.update(key, deleted => { deleted.next_batch += 1ms })
  }
}

// This runs for as long as the server does, and goes on after a restart.
pub fn clean_up_deleted(operator: saved_state.Operator) {
  jobs.when_due(
    database,
    state => state.deleted_tests.times(it => it.next_batch),
    (state, tx, key) => {
      (founder, _) = key
      tx.act_for(operator, founder)
      tx.allow_when_full()
      state.remove_batch(key)
    },
  )
}
