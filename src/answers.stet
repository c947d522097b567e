// The only ways that a route can save or read answers.
part of state

pub spec fn State.has_answer(self, key: ProspectKey, limits: Limits) -> Bool {
  (_, test_id, _) = key
  @answers.row(key) == Private(test_id, limits)
}

// A later answer replaces an earlier one.
pub fn State.save_answer(edit self, founder: Str, test_id: Str, prospect: Str, limits: Limits) {
  // An open test always takes it. It's saved as it was given, and nobody else's changes.
  claim succeeds == ((old self).tests.row((founder, test_id))?.status == :open)
  claim if succeeds {
    @has_answer((founder, test_id, prospect), limits)
      and @answers.differs_only_at(old @answers, (founder, test_id, prospect))
  }

  access.check_open(access.own_test(self, founder, test_id))
  @answers.put((founder, test_id, prospect), Private(test_id, limits))
}

// Returns the key of each answer to this test, once, and of no other test's.
fn State.answer_keys(self, founder: Str, id: Str) -> List<ProspectKey> {
  claim every key: ProspectKey {
    result.has(key) == (key.0 == founder and key.1 == id and @answers.row(key) is not none)
  }

  claim result.all_distinct(key => key)
  claim every at in 1..result.size { result[at - 1] < result[at] }

  @answers.keys_in(:under((founder, id)))
}

// The only way to look inside answers, as a claim in main.stet makes sure.
pub fn State.unseal_answers(self, founder: SignedIn<Text>, id: Str) -> List<Limits> {
  spec is_closed = @tests.row((founder.id, id))?.status == :closed
  claim before private_rows.read_as(opened) { opened == id and is_closed }
  claim succeeds == is_closed

  // It has each of the test's answers once, just as it was saved.
  spec keys = @answer_keys(founder.id, id)
  claim if succeeds {
    result.size == keys.size and every at, key in keys { @has_answer(key, result[at]) }
  }

  if access.own_test(self, founder.id, id).status is :open {
    fail error.conflict("The answers are sealed until the test closes.", code: "test_open")
  }

  reader = private_rows.read_as(id)
  @answer_keys(founder.id, id).map(key => {
    sealed = @answers.get(key) else panic("the key was just listed")
    sealed.read(reader) else panic("an answer's owner is its test")
  })
}

// This covers any table that's added later.
pub spec fn State.differs_only_in_answers(self, other: State) -> Bool {
  identical(self, State { ..other, answers: @answers })
}

pub spec fn State.has_same_answers(self, other: State, founder: Str, id: Str) -> Bool {
  every prospect: Text {
    @answers.row((founder, id, prospect)) == other.answers.row((founder, id, prospect))
  }
}

// What's unsealed for one test doesn't depend on the answers to any other.
pub proof fn unseal_alike(one: State, other: State, founder: SignedIn<Text>, id: Str) {
  require one.has_same_answers(other, founder.id, id)
  claim if one.unseal_answers(founder, id) returns in_one
      and other.unseal_answers(founder, id) returns in_other {
    identical(in_one, in_other)
  }

  if one.answer_keys(founder.id, id) returns in_one
      and other.answer_keys(founder.id, id) returns in_other {
    same_members_sorted(in_one, in_other, (a, b) => a < b)
  }
}
