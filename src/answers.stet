// The only ways that a route can save or read answers.
part of state

pub spec fn State.has_answer(self, key: ProspectKey, limits: Limits) -> Bool {
  @answers.row(key) == Private(key.1, limits)
}

// A later answer replaces an earlier one.
pub fn State.save_answer(edit self, key: ProspectKey, limits: Limits) {
  // An open test always takes it. It's saved as it was given, and nobody else's changes.
  claim succeeds == ((old self).tests.row((key.0, key.1))?.status == :open)
  claim if succeeds {
    @has_answer(key, limits) and @answers.differs_only_at(old @answers, key)
  }

  (founder, test_id, _) = key
  access.check_open(access.own_test(self, founder, test_id))
  @answers.put(key, Private(test_id, limits))
}

// Returns the key of each answer to this test, once, and of no other test's.
fn State.answer_keys(self, founder: Str, id: Str) -> List<ProspectKey> {
  claim every key: ProspectKey {
    result.has(key) == (key.0 == founder and key.1 == id and @answers.row(key) is not none)
  }

  claim result.all_distinct(key => key)

  @answers.keys_in(:under((founder, id)))
}

// The only way to look inside answers, as a claim in main.stet makes sure.
pub fn State.unseal_answers(self, founder: SignedIn<Text>, id: Str) -> List<Limits> {
  spec is_closed = @tests.row((founder.id, id))?.status == :closed
  claim before private_rows.read_as(opened) { opened == id and is_closed }
  claim succeeds == is_closed

  // It has each of the test's answers once, just as it was saved.
  spec keys = @answer_keys(founder.id, id)
  claim if succeeds {
    result.size == keys.size and every at, key in keys { @has_answer(key, result[at]) }
  }

  if access.own_test(self, founder.id, id).status is :open {
    fail error.conflict("The answers are sealed until the test closes.", code: "test_open")
  }

  reader = private_rows.read_as(id)
  @answer_keys(founder.id, id).map(key => {
    sealed = @answers.get(key) else panic("the key was just listed")
    sealed.read(reader) else panic("an answer's owner is its test")
  })
}
