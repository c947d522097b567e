// The terms and lemmas that only the proofs in stability.stet use.
part of stability

// How many of the resample's draws are of a prospect who has chosen the plan.
spec fn drawn_buyers(choices: [Plan?], draws: [Counts], plan: Plan, resample: Int) -> Int {
  range_list(0, choices.size).sum(prospect => {
    if choices[prospect] == plan { times_drawn(draws, prospect, resample) } else { 0 }
  })
}

spec fn Tally.counts(self, choices: [Plan?], draws: [Counts], count: Int) -> Bool {
  @has_size(count) and every plan: Plan {
    every resample in 0..count {
      @buyers(plan, resample) == drawn_buyers(choices, draws, plan, resample)
    }
  }
}

proof fn one_more_draw(before: [Counts], after: [Counts], drawn: Int, resample: Int) {
  require 0 <= drawn < before.size, after.size == before.size
  require every other in 0..before.size { other == drawn or after[other] == before[other] }
  claim resample_size(after, resample) - times_drawn(after, drawn, resample)
    == resample_size(before, resample) - times_drawn(before, drawn, resample)

  sum_differs_at(
    range_list(0, before.size),
    drawn,
    prospect => times_drawn(before, prospect, resample),
    prospect => times_drawn(after, prospect, resample),
  )
}

proof fn one_switches(
  choices: [Plan?],
  draws: [Counts],
  prospect: Int,
  to: Plan?,
  plan: Plan,
  resample: Int,
) {
  require 0 <= prospect < choices.size
  claim drawn_buyers(choices.with_item_at(prospect, to), draws, plan, resample)
    == drawn_buyers(choices, draws, plan, resample)
      + (if to == plan { times_drawn(draws, prospect, resample) } else { 0 })
      - (if choices[prospect] == plan { times_drawn(draws, prospect, resample) } else { 0 })
}

proof fn buyers_times_prices(
  answers: [Limits],
  choices: [Plan?],
  draws: [Counts],
  prices: PriceList,
  resample: Int,
) {
  require choices.size == answers.size
  require every prospect in 0..answers.size {
    choices[prospect] == choose(answers[prospect], prices)
  }

  claim cents_in_resample(answers, draws, prices, resample)
    == prices.basic.units * drawn_buyers(choices, draws, :basic, resample)
      + prices.standard.units * drawn_buyers(choices, draws, :standard, resample)
      + prices.premium.units * drawn_buyers(choices, draws, :premium, resample)
  decreases answers.size

  if answers.size > 0 {
    last = answers.size - 1
    times = times_drawn(draws, last, resample)
    buyers_times_prices(answers[..last], choices[..last], draws, prices, resample)
    prove cents_in_resample(answers, draws, prices, resample)
      == cents_in_resample(answers[..last], draws, prices, resample)
        + times * cents_paid(answers[last], prices, none)
    prove every plan: Plan {
      drawn_buyers(choices, draws, plan, resample)
        == drawn_buyers(choices[..last], draws, plan, resample)
          + if choices[last] == plan { times } else { 0 }
    }
  }
}

// True if `earned` has a row for the best list, and every row has as many resamples.
spec fn is_table(earned: [List<Money>], best: Int) -> Bool {
  0 <= best < earned.size and every row in earned { row.size == earned[best].size }
}

spec fn cents_at(earned: [List<Money>], at: Int, resample: Int) -> Int {
  row = earned.get(at) else return 0
  row.get(resample)?.units else 0
}

spec fn is_winner(earned: [List<Money>], best: Int, at: Int, resample: Int) -> Bool {
  0 <= at < earned.size and every other in 0..earned.size {
    if at != best and (other == best or other < at) {
      cents_at(earned, other, resample) < cents_at(earned, at, resample)
    } else {
      cents_at(earned, other, resample) <= cents_at(earned, at, resample)
    }
  }
}

// How many of the first `count` resamples the list at `at` wins.
spec fn wins_among(earned: [List<Money>], best: Int, at: Int, count: Int) -> Int {
  range_list(0, count).count(resample => is_winner(earned, best, at, resample))
}

proof fn counts_around(ranked: [Money], at: Int) {
  require every later in 0..ranked.size {
    every earlier in 0..later { ranked[earlier] <= ranked[later] }
  }

  claim if 0 <= at < ranked.size {
    ranked.count(it => it < ranked[at]) <= at < ranked.count(it => it <= ranked[at])
      and ranked.count(it => it > ranked[at])
        <= ranked.size - 1 - at
        < ranked.count(it => it >= ranked[at])
  }
}

// True if `lists` are the grid's, from the lowest prices up, and `earned` has what each earns.
spec fn tabulates(
  earned: [List<Money>],
  lists: [PriceList],
  grid: Grid,
  answers: [Limits],
  draws: [Counts],
) -> Bool {
  earned.size == lists.size
    and (every prices: PriceList { lists.has(prices) == grid.offers(prices) })
    and (every later in 0..lists.size {
      every earlier in 0..later { lists[earlier].is_no_higher_than(lists[later]) }
    })
    and every at in 0..lists.size {
      every resample in 0..resamples {
        cents_at(earned, at, resample) == cents_in_resample(answers, draws, lists[at], resample)
      }
    }
}

// A grid may repeat a price, and so a list. Its first copy gets all of its wins.
proof fn wins_of_a_rival(
  grid: Grid,
  answers: [Limits],
  draws: [Counts],
  lists: [PriceList],
  earned: [List<Money>],
  best: Int,
  at: Int,
) {
  require tabulates(earned, lists, grid, answers, draws)
  require 0 <= best < lists.size, 0 <= at < lists.size, at != best
  claim wins_among(earned, best, at, resamples)
    == if lists.find(lists[at]) == at {
      times_won(grid, answers, draws, lists[best], lists[at])
    } else {
      0
    }

  prove every resample in 0..resamples {
    is_winner(earned, best, at, resample)
      == (lists.find(lists[at]) == at
        and takes_resample(grid, answers, draws, lists[best], lists[at], resample))
  }
}

spec fn winners_differ(lists: [PriceList], wins: [Size], best: Int) -> Bool {
  every at in 0..lists.size {
    if at != best and (wins.get(at) else 0) > 0 { lists.find(lists[at]) == at }
  }
}
