// The terms and lemmas that only the proofs in resampling.stet use.
part of resampling

// How many of the resample's draws are of a prospect who has chosen the plan.
spec fn drawn_buyers(choices: [Plan?], draws: [Counts], plan: Plan, resample: Int) -> Int {
  range_list(0, choices.size).sum(prospect => {
    if choices[prospect] == plan { times_drawn(draws, prospect, resample) } else { 0 }
  })
}

spec fn Tally.counts(self, choices: [Plan?], draws: [Counts], count: Int) -> Bool {
  @has_size(count) and every plan: Plan {
    every resample in 0..count {
      @buyers(plan, resample) == drawn_buyers(choices, draws, plan, resample)
    }
  }
}

proof fn one_more_draw(before: [Counts], after: [Counts], drawn: Int, resample: Int) {
  require 0 <= drawn < before.size, after.size == before.size
  require every other in 0..before.size { other == drawn or after[other] == before[other] }
  claim resample_size(after, resample) - times_drawn(after, drawn, resample)
    == resample_size(before, resample) - times_drawn(before, drawn, resample)

  sum_differs_at(
    range_list(0, before.size),
    drawn,
    prospect => times_drawn(before, prospect, resample),
    prospect => times_drawn(after, prospect, resample),
  )
}

proof fn one_switches(
  choices: [Plan?],
  draws: [Counts],
  prospect: Int,
  to: Plan?,
  plan: Plan,
  resample: Int,
) {
  require 0 <= prospect < choices.size
  claim drawn_buyers(choices.with_item_at(prospect, to), draws, plan, resample)
    == drawn_buyers(choices, draws, plan, resample)
      + (if to == plan { times_drawn(draws, prospect, resample) } else { 0 })
      - (if choices[prospect] == plan { times_drawn(draws, prospect, resample) } else { 0 })
}

proof fn buyers_times_prices(
  answers: [Limits],
  choices: [Plan?],
  draws: [Counts],
  prices: PriceList,
  resample: Int,
) {
  require choices.size == answers.size
  require every prospect in 0..answers.size {
    choices[prospect] == choose(answers[prospect], prices)
  }

  claim cents_in_resample(answers, draws, prices, resample)
    == prices.basic.units * drawn_buyers(choices, draws, :basic, resample)
      + prices.standard.units * drawn_buyers(choices, draws, :standard, resample)
      + prices.premium.units * drawn_buyers(choices, draws, :premium, resample)
  decreases answers.size

  if answers.size > 0 {
    last = answers.size - 1
    times = times_drawn(draws, last, resample)
    buyers_times_prices(answers[..last], choices[..last], draws, prices, resample)
    prove cents_in_resample(answers, draws, prices, resample)
      == cents_in_resample(answers[..last], draws, prices, resample)
        + times * cents_paid(answers[last], prices, none)
    prove every plan: Plan {
      drawn_buyers(choices, draws, plan, resample)
        == drawn_buyers(choices[..last], draws, plan, resample)
          + if choices[last] == plan { times } else { 0 }
    }
  }
}
