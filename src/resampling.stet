// Draws resamples of the answers, and works out what each price list earns in each.
part proofs/resampling

import random
import ./plans { choose, Limits, Money, Plan, PriceList }
import ./sales { Buyers, cents_paid }

// It's fixed so that the same answers always get the same report.
const seed = 1

// A number of prospects in each resample.
pub type Counts = List<u32>

spec fn times_drawn(draws: [Counts], prospect: Int, resample: Int) -> Int {
  drawn = draws.get(prospect) else return 0
  drawn.get(resample) else 0
}

spec fn resample_size(draws: [Counts], resample: Int) -> Int {
  range_list(0, draws.size).sum(prospect => times_drawn(draws, prospect, resample))
}

// Each prospect pays once for each time that they're drawn into the resample.
pub spec fn cents_in_resample(
  answers: [Limits],
  draws: [Counts],
  prices: PriceList,
  resample: Int,
) -> Int {
  range_list(0, answers.size).sum(prospect => {
    times_drawn(draws, prospect, resample) * cents_paid(answers[prospect], prices, none)
  })
}

// Returns how many times each prospect is drawn into each resample.
pub fn draw(prospects: Size, count: Size) -> List<Counts> {
  claim result.size == prospects and every drawn in result { drawn.size == count }

  // Each resample is as large as the sample.
  claim every resample in 0..count { resample_size(result, resample) == prospects }

  var rng = random.new(seed), draws = List.filled(prospects, List.filled(count, u32(0)))
  for resample in 0..count {
    invariant draws.size == prospects and every drawn in draws { drawn.size == count }
    invariant every other in 0..count {
      resample_size(draws, other) == if other < resample { prospects } else { 0 }
    }

    for done in 0..prospects {
      invariant draws.size == prospects and every drawn in draws { drawn.size == count }
      invariant every other in 0..count {
        resample_size(draws, other)
          == if other < resample { prospects } else if other == resample { done } else { 0 }
      }

      spec before = draws
      prospect = rng.below(prospects)
      draws[prospect][resample] += 1
      prove every other in 0..count {
        resample_size(draws, other) == resample_size(before, other) + Int(other == resample)
      } by {
        one_more_draw(before, draws, prospect, other)
      }
    }
  }

  draws
}

// The buyers of each plan, in every resample at once.
type Tally { basic: Counts, standard: Counts, premium: Counts }

spec fn Tally.has_size(self, count: Int) -> Bool {
  @basic.size == count and @standard.size == count and @premium.size == count
}

spec fn Tally.buyers(self, plan: Plan, resample: Int) -> Int {
  match plan {
    :basic => @basic.get(resample) else 0
    :standard => @standard.get(resample) else 0
    :premium => @premium.get(resample) else 0
  }
}

fn Tally.of_plan(self, plan: Plan) -> edit Counts {
  match plan {
    :basic => @basic
    :standard => @standard
    :premium => @premium
  }
}

fn Tally.move(edit self, drawn: Counts, from: Plan?, to: Plan?) {
  proved require @has_size(drawn.size)
  claim @has_size(drawn.size)
  claim every plan: Plan {
    every resample in 0..drawn.size {
      @buyers(plan, resample)
        == (old self).buyers(plan, resample)
          + (if to == plan { Int(drawn[resample]) } else { 0 })
          - (if from == plan { Int(drawn[resample]) } else { 0 })
    }
  }

  if from is some(plan) {
    edit buyers = @of_plan(plan)
    for resample, times in drawn { buyers[resample] -= times }
  }

  if to is some(plan) {
    edit buyers = @of_plan(plan)
    for resample, times in drawn { buyers[resample] += times }
  }
}

fn Tally.revenues(self, prices: PriceList) -> List<Money> {
  proved require @has_size(@basic.size)
  claim result.size == @basic.size
  claim every resample in 0..result.size {
    result[resample].units
      == prices.basic.units * @buyers(:basic, resample)
        + prices.standard.units * @buyers(:standard, resample)
        + prices.premium.units * @buyers(:premium, resample)
  }

  List.filled_by(@basic.size, at => {
    Buyers { basic: @basic[at], standard: @standard[at], premium: @premium[at] }.revenue(prices)
  })
}

// Returns what each list earns in each resample. Counting afresh would take 5 billion choices in
// the largest test. But neighboring lists mostly differ in one price, so this keeps one tally, and
// moves just the prospects who switch.
pub fn revenues(
  lists: [PriceList],
  answers: [Limits],
  draws: [Counts],
  count: Size,
) -> List<List<Money>> {
  proved require draws.size == answers.size and every drawn in draws { drawn.size == count }
  claim result.size == lists.size and every row in result { row.size == count }
  claim every at in 0..lists.size {
    every resample in 0..count {
      result[at][resample].units == cents_in_resample(answers, draws, lists[at], resample)
    }
  }

  nobody = List.filled(count, u32(0))
  var tally = Tally { basic: nobody, standard: nobody, premium: nobody }
  var choices = List<Plan?>.filled(answers.size, none), earned = List<List<Money>>()
  for prices in lists {
    for prospect, limits in answers {
      // The tally always matches `choices`, and the prospects so far have chosen from this list.
      invariant choices.size == answers.size
        and tally.counts(choices, draws, count)
        and every earlier in 0..prospect { choices[earlier] == choose(answers[earlier], prices) }

      choice = choose(limits, prices)
      if choice == choices[prospect] { continue }
      tally.move(draws[prospect], choices[prospect], choice)
      prove every plan: Plan {
        every resample in 0..count {
          tally.buyers(plan, resample)
            == drawn_buyers(choices.with_item_at(prospect, choice), draws, plan, resample)
        }
      } by {
        one_switches(choices, draws, prospect, choice, plan, resample)
      }

      choices[prospect] = choice
    }

    prove every resample in 0..count {
      cents_in_resample(answers, draws, prices, resample)
        == prices.basic.units * tally.buyers(:basic, resample)
          + prices.standard.units * tally.buyers(:standard, resample)
          + prices.premium.units * tally.buyers(:premium, resample)
    } by {
      buyers_times_prices(answers, choices, draws, prices, resample)
    }

    earned.push(tally.revenues(prices))
  }

  earned
}
