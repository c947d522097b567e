// The stored data, and the rules that every change to it has to pass.
part answers, deletion

import error
import unicode
import server/http { SignedIn }
import server/jobs
import server/private_rows { Private }
import server/saved_state { Tx }
import server/store
import ./access
import ./grid { Grid }
import ./plan_texts { PlanTexts }
import ./plans { Limits }
import ./texts { Description, ProspectName, Title, Unit }

const max_tests_per_founder = 100
const max_invitations_per_test = 5_000
const max_invitations_per_founder = 20_000

// A change needs memory for each row that it removes, and a full server has little to spare.
const max_removals_per_table = 25

pub type Status = open | closed

// Prospects are shown the texts, but not the grid, which would sway them.
pub data PriceTest {
  title: Title,
  description: Description,
  grid: Grid,
  status: Status = :open,
  unit: Unit = "",
  plans: PlanTexts = PlanTexts {},
}

// The founder's id, and then the test's.
pub type TestKey = (Text, Text)

// A test's key, and then the id that the prospect signs in as.
pub type ProspectKey = (Text, Text, Text)

pub data Invitation { name: ProspectName, token_hash: Text }

pub data InvitationIndexes {
  prospect: store.Index<Text>,
  token_hash: store.Index<Text>,
  name: store.Index<(Text, Text, Text)>,  // A test has one invitation for each name.
}

pub InvitationIndexes is store.Indexes<ProspectKey, Invitation> {
  fn add_keys(edit self, key: ProspectKey, invitation: Invitation) {
    (founder, test_id, prospect) = key
    @prospect.add_unique(prospect)
    @token_hash.add_unique(invitation.token_hash)
    @name.add_unique((founder, test_id, unicode.name_key(invitation.name)))
  }
}

pub type State {
  pub tests: store.Table<TestKey, PriceTest> = store.Table(),
  pub invitations: store.Table<ProspectKey, Invitation, store.InMemory, InvitationIndexes> =
    store.Table(),

  // An answer's `owner` is its test's id. The table is private, so that no route can even count
  // it. They go through answers.stet.
  answers: store.Table<ProspectKey, Private<Limits>> = store.Table(),

  deleted_tests: store.Table<TestKey, DeletedTest, store.InMemory, DeletedTestIndexes> =
    store.Table(),
}

pub State is store.Tables

pub fn State.prospect_with_token(self, token_hash: Str) -> ProspectKey? {
  // A token only finds the invitation that has it now, so one that was replaced finds none.
  claim if result is some(key) { @invitations.row(key)?.token_hash == token_hash }

  // Nor does it find one that's left over from a deleted test.
  claim if result is some(key) { @tests.row((key.0, key.1)) is not none }

  (key, _) = try @invitations.find(it => it.token_hash, token_hash)
  if not @tests.has((key.0, key.1)) { return none }
  key
}

pub const database = saved_state.Database<State>.new()

pub State is saved_state.Stored {
  keeps_members = true

  // A token may have been replaced, or its test deleted, since the request signed in.
  fn check_caller(self, user: saved_state.AppUser, _now: Moment) {
    token_hash = user.key_hash else return
    if @prospect_with_token(token_hash) is none { fail error.new(401, code: "invitation_ended") }
  }

  // This runs after every change. If a rule is broken, nothing is saved.
  fn rules(before: State, after: State, edit tx: Tx) {
    // A new table won't compile until it's listed here.
    State { tests, invitations, answers, deleted_tests } = after

    only_own_tests = tests.all_changes(before.tests, ((founder, _), _, _) => founder == tx.user_id)
    kept_only_own_tests = tx.keeps_rule("only its founder changes a test", only_own_tests)
    proved require kept_only_own_tests

    only_own_invitations =
      invitations.all_changes(before.invitations, ((founder, _, _), _, _) => founder == tx.user_id)
    kept_only_own_invitations =
      tx.keeps_rule("only its founder invites to a test", only_own_invitations)
    proved require kept_only_own_invitations

    tests_only_close = tests.all_changes(before.tests, (_, old_test, new_test) => {
      match (old_test, new_test) {
        (some(was), some(now)) => now == PriceTest { ..was, status: now.status }
          and (was.status is :open or now.status is :closed)
        _ => true
      }
    })

    kept_tests_only_close =
      tx.keeps_rule("a test keeps its grid and its texts, and never reopens", tests_only_close)
    proved require kept_tests_only_close

    answers_are_sealed = answers.all_changes(
      before.answers,
      ((founder, test_id, prospect), _, answer) => {
        match answer {
          some(sealed) => prospect == tx.user_id
            and sealed.owner == test_id
            and tests.get((founder, test_id))?.status == :open
          none => not tests.has((founder, test_id))
        }
      },
    )

    kept_answers_are_sealed = tx.keeps_rule(
      "only its prospect changes an answer, until the test closes",
      answers_are_sealed,
    )
    proved require kept_answers_are_sealed

    // The next three rules, with the unique index on names, give each name one answer in a test.
    only_invited_answer = answers.all_changes(
      before.answers,
      (key, _, answer) => answer is none or invitations.has(key),
    )
    kept_only_invited_answer =
      tx.keeps_rule("only those invited to a test answer it", only_invited_answer)
    proved require kept_only_invited_answer

    invitations_last = invitations.all_changes(
      before.invitations,
      ((founder, test_id, _), old_one, new_one) => {
        match new_one {
          some(now) => tests.get((founder, test_id))?.status == :open
            and (old_one is not some(was)
              or unicode.name_key(now.name) == unicode.name_key(was.name))
          none => not tests.has((founder, test_id))
        }
      },
    )
    kept_invitations_last = tx.keeps_rule(
      "an invitation is made while its test is open, keeps its name, and lasts as long as the test",
      invitations_last,
    )
    proved require kept_invitations_last

    nothing_left_behind = tests.all_changes(
      before.tests,
      (key, _, now) => now is not none or deleted_tests.has(key),
    )
      and deleted_tests.all_changes(before.deleted_tests, (key, _, now) => match now {
        some(_) => not tests.has(key)
        none => invitations.count_under(key) == 0 and answers.count_under(key) == 0
      })

    kept_nothing_left_behind = tx.keeps_rule(
      "a deleted test is listed for cleaning up until it has no invitations or answers",
      nothing_left_behind,
    )
    proved require kept_nothing_left_behind

    tx.guard_rule(
      "a change removes few enough rows to work on a full server",
      before.tests.size() - tests.size() <= max_removals_per_table
        and before.invitations.size() - invitations.size() <= max_removals_per_table
        and before.answers.size() - answers.size() <= max_removals_per_table,
    )

    // A request may run into these, so they're checked and not proved.
    tx.guard_rule(
      "a founder's tests are within the quota",
      tests.count_under(tx.user_id) <= max_tests_per_founder,
      message: "You have too many tests. Delete one first.",
    )

    tx.guard_rule(
      "a test's invitations are within the quota",
      invitations.all_changes(before.invitations, ((founder, test_id, _), _, _) => {
        invitations.count_under((founder, test_id)) <= max_invitations_per_test
      }),
      message: "This test has too many invitations.",
    )

    tx.guard_rule(
      "a founder's invitations are within the quota",
      invitations.count_under(tx.user_id) <= max_invitations_per_founder,
      message: "You have too many invitations. Delete a test first.",
    )
  }
}
