// The stored data, and the rules that every change to it has to pass.
import server/saved_state { Tx }
import server/store
import ./grid { Grid }

const max_tests_per_founder = 100

pub type Title = Text where 1 <= it.char_count() <= 200
pub type Description = Text where it.char_count() <= 4_000

// Prospects are shown the title and the description, but not the grid, which would sway them.
pub data PriceTest { title: Title, description: Description, grid: Grid }

// The founder's id, and then the test's.
pub type TestKey = (Text, Text)

pub type State { pub tests: store.Table<TestKey, PriceTest> = store.Table() }
pub State is store.Tables

pub fn State.remove_test(edit self, key: TestKey) {
  State { tests: _ } = self  // A new table won't compile until it's listed here.
  @tests.remove(key)
}

pub const database = saved_state.Database<State>.new()

// Deletes the tests of a founder who has left. The library calls it as that founder.
pub fn State.remove_founder(edit self, edit tx: Tx, _founder: Str) {
  State { tests: _ } = self  // A new table won't compile until it's listed here.
  _ = @tests.remove_range(:under(tx.user_id))
}

pub State is saved_state.Stored {
  keeps_members = true

  fn rules(before: State, after: State, edit tx: Tx) {
    State { tests } = after  // A new table won't compile until it's listed here.

    only_own_tests = tests.all_changes(before.tests, ((founder, _), _, _) => founder == tx.user_id)
    tx.guard_rule("only its founder changes a test", only_own_tests)

    tx.guard_rule(
      "a founder's tests are within the quota",
      tests.count_under(tx.user_id) <= max_tests_per_founder,
      message: "You have too many tests. Delete one first.",
    )
  }
}
