// How steady the best price list is. This is a bootstrap: a resample draws as many answers as there
// are, at random and with replacement, and the whole grid is tried on it again.
import json { Json }
import random
import ./plans { choose, Limits, Money, Plan, PriceList }
import ./sales { Buyers }

const resamples = 1_000
const max_rivals = 5

// It's fixed so that the same answers always get the same report.
const seed = 1

pub data Rival { prices: PriceList, wins: Size }

pub data Stability {
  resamples: Size,
  still_best: Size,    // The resamples in which no list earned more than the best one.
  revenue_low: Money,  // The best list's revenue in the middle 90% of the resamples.
  revenue_high: Money,
  rivals: List<Rival>,  // The lists that won most of the other resamples.
}

pub Stability is Json

// A number of prospects in each resample.
type Counts = List<u32>

// Returns how many times each prospect is drawn into each resample.
fn draw(prospects: Size, count: Size) -> List<Counts> {
  var rng = random.new(seed), draws = List.filled(prospects, List.filled(count, u32(0)))
  for resample in 0..count {
    for _ in 0..prospects { draws[rng.below(prospects)][resample] += 1 }
  }

  draws
}

// The buyers of each plan, in every resample at once.
type Tally { basic: Counts, standard: Counts, premium: Counts }

fn Tally.of_plan(self, plan: Plan) -> edit Counts {
  match plan {
    :basic => @basic
    :standard => @standard
    :premium => @premium
  }
}

fn Tally.move(edit self, drawn: Counts, from: Plan?, to: Plan?) {
  if from is some(plan) {
    edit buyers = @of_plan(plan)
    for resample, times in drawn { buyers[resample] -= times }
  }

  if to is some(plan) {
    edit buyers = @of_plan(plan)
    for resample, times in drawn { buyers[resample] += times }
  }
}

fn Tally.revenues(self, prices: PriceList) -> List<Money> {
  List.filled_by(@basic.size, at => {
    Buyers { basic: @basic[at], standard: @standard[at], premium: @premium[at] }.revenue(prices)
  })
}

// Returns what each list earns in each resample. Counting afresh would take 5 billion choices in
// the largest test. But neighboring lists mostly differ in one price, so this keeps one tally, and
// moves just the prospects who switch.
fn revenues(
  lists: [PriceList],
  answers: [Limits],
  draws: [Counts],
  count: Size,
) -> List<List<Money>> {
  nobody = List.filled(count, u32(0))
  var tally = Tally { basic: nobody, standard: nobody, premium: nobody }
  var choices = List<Plan?>.filled(answers.size, none), earned = List<List<Money>>()
  for prices in lists {
    for prospect, limits in answers {
      choice = choose(limits, prices)
      if choice == choices[prospect] { continue }
      tally.move(draws[prospect], choices[prospect], choice)
      choices[prospect] = choice
    }

    earned.push(tally.revenues(prices))
  }

  earned
}

// Sums up what each list `earned` in each resample. The list at `best` keeps a resample unless
// another earns more, and of those the first wins a tie.
fn summarize(lists: [PriceList], earned: [List<Money>], best: Size) -> Stability {
  count = earned[best].size
  var wins = List.filled(lists.size, Size(0))
  for resample in 0..count {
    var winner = best
    for at in 0..lists.size {
      if earned[at][resample] > earned[winner][resample] { winner = at }
    }

    wins[winner] += 1
  }

  var rivals = List<Rival>()
  for at, prices in lists {
    if at != best and wins[at] > 0 { rivals.push(Rival { prices, wins: wins[at] }) }
  }

  rivals.sort_by(rival => -rival.wins)
  rivals.truncate(max_rivals)
  (ranked, tail) = (earned[best].sorted(), count / 20)
  Stability {
    resamples: count,
    still_best: wins[best],
    revenue_low: ranked[tail],
    revenue_high: ranked[count - 1 - tail],
    rivals,
  }
}

pub fn measure(lists: [PriceList], best: PriceList, answers: [Limits]) -> Stability {
  require lists.has(best)

  // Sorted, so that the order in which prospects were invited makes no difference.
  ordered = answers.sorted_by(limits => (limits.basic, limits.standard, limits.premium))
  earned = revenues(lists, ordered, draw(ordered.size, resamples), resamples)
  summarize(lists, earned, lists.find(best) else panic("the best list is one of the lists"))
}
