// The stored data, and the list of rules that every change to it has to pass.
part answers, deletion, state_rules

import error
import unicode
import server/http { SignedIn }
import server/jobs
import server/private_rows { Private }
import server/saved_state { Tx }
import server/store
import ./access
import ./grid { Grid }
import ./plan_texts { PlanTexts }
import ./plans { Limits }
import ./texts { Description, ProspectName, Title, Unit }

pub type Status = open | closed

// Prospects are shown the texts, but not the grid, which would sway them.
pub data PriceTest {
  title: Title,
  description: Description,
  grid: Grid,
  status: Status = :open,
  unit: Unit = "",
  plans: PlanTexts = PlanTexts {},
}

// Keys are tuples, so that a table can count or walk the rows under one founder or one test. Take
// one apart by the names that are given here.
pub type TestKey = (Text, Text)  // (founder, test_id)

// A prospect signs in as the last part.
pub type ProspectKey = (Text, Text, Text)  // (founder, test_id, prospect)

pub data Invitation { name: ProspectName, token_hash: Text }

pub data InvitationIndexes {
  prospect: store.Index<Text>,
  token_hash: store.Index<Text>,
  name: store.Index<(Text, Text, Text)>,  // A test has one invitation for each name.
}

pub InvitationIndexes is store.Indexes<ProspectKey, Invitation> {
  fn add_keys(edit self, key: ProspectKey, invitation: Invitation) {
    (founder, test_id, prospect) = key
    @prospect.add_unique(prospect)
    @token_hash.add_unique(invitation.token_hash)
    @name.add_unique((founder, test_id, unicode.name_key(invitation.name)))
  }
}

pub type State {
  pub tests: store.Table<TestKey, PriceTest> = store.Table(),
  pub invitations: store.Table<ProspectKey, Invitation, store.InMemory, InvitationIndexes> =
    store.Table(),

  // An answer's `owner` is its test's id. The table is private, so that no route can even count
  // it. They go through answers.stet.
  answers: store.Table<ProspectKey, Private<Limits>> = store.Table(),

  deleted_tests: store.Table<TestKey, DeletedTest, store.InMemory, DeletedTestIndexes> =
    store.Table(),
}

pub State is store.Tables

pub fn State.prospect_with_token(self, token_hash: Str) -> ProspectKey? {
  // A token only finds the invitation that has it now, so one that was replaced finds none.
  claim if result is some(key) { @invitations.row(key)?.token_hash == token_hash }

  // Nor does it find one that's left over from a deleted test.
  claim if result is some((founder, test_id, _)) { @tests.row((founder, test_id)) is not none }

  (key, _) = try @invitations.find(it => it.token_hash, token_hash)
  (founder, test_id, _) = key
  if not @tests.has((founder, test_id)) { return none }
  key
}

pub const database = saved_state.Database<State>.new()

pub State is saved_state.Stored {
  keeps_members = true

  // A token may have been replaced, or its test deleted, since the request signed in.
  fn check_caller(self, user: saved_state.AppUser, _now: Moment) {
    token_hash = user.key_hash else return
    if @prospect_with_token(token_hash) is none { fail error.new(401, code: "invitation_ended") }
  }

  // This runs after every change. If a rule is broken, nothing is saved. state_rules.stet says what
  // each one tests. A `proved require` only covers the routes if it's written here.
  fn rules(before: State, after: State, edit tx: Tx) {
    // A new table won't compile until it's listed here.
    State { tests: _, invitations: _, answers: _, deleted_tests: _ } = after

    kept_own_tests = tx.keeps_rule(
      "only its founder changes a test",
      changes_only_own_tests(before, after, tx.user_id),
    )
    proved require kept_own_tests

    kept_own_invitations = tx.keeps_rule(
      "only its founder invites to a test",
      changes_only_own_invitations(before, after, tx.user_id),
    )
    proved require kept_own_invitations

    kept_tests_only_close = tx.keeps_rule(
      "a test keeps its grid and its texts, and never reopens",
      tests_only_close(before, after),
    )
    proved require kept_tests_only_close

    kept_own_answer = tx.keeps_rule(
      "only its prospect changes an answer, until the test closes",
      writes_only_own_open_answer(before, after, tx.user_id),
    )
    proved require kept_own_answer

    kept_only_invited =
      tx.keeps_rule("only those invited to a test answer it", only_invited_answer(before, after))
    proved require kept_only_invited

    kept_invitations_last = tx.keeps_rule(
      "an invitation is made while its test is open, keeps its name, and lasts as long as the test",
      invitations_last(before, after),
    )
    proved require kept_invitations_last

    kept_listed = tx.keeps_rule(
      "a deleted test is listed for cleaning up until it has no invitations or answers",
      deleted_tests_stay_listed(before, after),
    )
    proved require kept_listed

    tx.guard_rule(
      "a change removes few enough rows to work on a full server",
      removes_few_rows(before, after),
    )
    guard_quotas(before, after, edit tx)
  }
}
