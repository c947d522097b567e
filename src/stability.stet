// How steady the best price list is. This is a bootstrap: a resample draws as many answers as there
// are, at random and with replacement, and the whole grid is tried on it again.
part proofs/stability

import json { Json }
import ./grid { Grid }
import ./plans { Limits, Money, PriceList }
import ./resampling { cents_in_resample, Counts, draw, revenues }

const resamples = 1_000
const max_rivals = 5

pub data Rival { prices: PriceList, wins: Size }

pub data Stability {
  resamples: Size,
  still_best: Size,    // The resamples in which no list earned more than the best one.
  revenue_low: Money,  // The best list's revenue in the middle 90% of the resamples.
  revenue_high: Money,
  rivals: List<Rival>,  // The lists that won most of the other resamples.
}

pub Stability is Json

// Returns the position of the list that wins the resample, given what each `earned` in it. The list
// at `best` keeps it unless another earns more, and of those the first wins a tie.
fn winner(earned: [List<Money>], best: Size, resample: Size) -> Size {
  proved require best < earned.size and every row in earned { resample < row.size }
  claim is_winner(earned, best, result, resample)

  var leader = best
  for at in 0..earned.size {
    // No list so far earns more than the leader, which only replaced the best by earning more.
    invariant every other in 0..at { earned[other][resample] <= earned[leader][resample] }
    invariant leader == best or (leader < at and earned[best][resample] < earned[leader][resample])

    if earned[at][resample] > earned[leader][resample] { leader = at }
  }

  leader
}

// Returns how many resamples each list wins.
fn count_wins(earned: [List<Money>], best: Size) -> List<Size> {
  proved require is_table(earned, best)
  claim result.size == earned.size
  claim every at in 0..earned.size {
    result[at] == wins_among(earned, best, at, earned[best].size)
  }

  var wins = List.filled(earned.size, Size(0))
  for resample in 0..earned[best].size {
    // Each list has its wins in the resamples so far.
    invariant wins.size == earned.size
      and every at in 0..earned.size { wins[at] == wins_among(earned, best, at, resample) }

    wins[winner(earned, best, resample)] += 1
  }

  wins
}

fn top_rivals(lists: [PriceList], wins: [Size], best: Size) -> List<Rival> {
  proved require wins.size == lists.size
  claim result.size <= 5
  claim if winners_differ(lists, wins, best) { are_distinct(result) }
  claim every rival in result {
    any at in 0..lists.size {
      at != best and wins[at] > 0 and rival.prices == lists[at] and rival.wins == wins[at]
    }
  }

  claim every later in 0..result.size {
    every earlier in 0..later { result[earlier].wins >= result[later].wins }
  }

  claim every at in 0..lists.size {
    if at != best and wins[at] > 0 {
      result.any(rival => rival.prices == lists[at])
        or (result.size == 5 and wins[at] <= result[4].wins)
    }
  }

  var rivals = List<Rival>()
  for at, prices in lists {
    invariant every rival in rivals {
      any done in 0..at {
        done != best and wins[done] > 0 and rival.prices == lists[done] and rival.wins == wins[done]
      }
    }

    invariant every done in 0..at {
      if done != best and wins[done] > 0 {
        rivals.has(Rival { prices: lists[done], wins: wins[done] })
      }
    }

    if at != best and wins[at] > 0 { rivals.push(Rival { prices, wins: wins[at] }) }
  }

  rivals.sort_by(rival => -rival.wins)
  rivals.truncate(max_rivals)
  rivals
}

// Returns the lowest and highest amounts once 5% are left out at each end.
fn middle_range(amounts: [Money]) -> (Money, Money) {
  claim amounts.count(it => it < result.0)
    <= amounts.size / 20
    < amounts.count(it => it <= result.0)
  claim amounts.count(it => it > result.1)
    <= amounts.size / 20
    < amounts.count(it => it >= result.1)

  (ranked, tail) = (amounts.sorted(), amounts.size / 20)
  proof counts_around(ranked, tail)
  proof counts_around(ranked, ranked.size - 1 - tail)
  (ranked[tail], ranked[ranked.size - 1 - tail])
}

// Sums up what each list `earned` in each resample.
fn summarize(lists: [PriceList], earned: [List<Money>], best: Size) -> Stability {
  proved require is_table(earned, best) and lists.size == earned.size

  wins = count_wins(earned, best)
  (revenue_low, revenue_high) = middle_range(earned[best])
  Stability {
    resamples: earned[best].size,
    still_best: wins[best],
    revenue_low,
    revenue_high,
    rivals: top_rivals(lists, wins, best),
  }
}

// Sorted, so that the order in which prospects were invited makes no difference.
fn in_order(answers: [Limits]) -> List<Limits> {
  claim is_permutation(result, answers) and result.size == answers.size

  answers.sorted_by(limits => (limits.basic, limits.standard, limits.premium))
}

// The number of resamples in which no list of the grid earns more than these prices.
spec fn times_unbeaten(grid: Grid, answers: [Limits], draws: [Counts], prices: PriceList) -> Int {
  range_list(0, resamples).count(resample => is_unbeaten(grid, answers, draws, prices, resample))
}

spec fn is_unbeaten(
  grid: Grid,
  answers: [Limits],
  draws: [Counts],
  prices: PriceList,
  resample: Int,
) -> Bool {
  every other: PriceList {
    if grid.offers(other) {
      cents_in_resample(answers, draws, other, resample)
        <= cents_in_resample(answers, draws, prices, resample)
    }
  }
}

// The number of resamples that these prices take from the best list. They have to earn more than
// it, and be the lowest of the lists that earn most.
spec fn times_won(
  grid: Grid,
  answers: [Limits],
  draws: [Counts],
  best: PriceList,
  prices: PriceList,
) -> Int {
  range_list(0, resamples)
    .count(resample => takes_resample(grid, answers, draws, best, prices, resample))
}

spec fn takes_resample(
  grid: Grid,
  answers: [Limits],
  draws: [Counts],
  best: PriceList,
  prices: PriceList,
  resample: Int,
) -> Bool {
  cents = cents_in_resample(answers, draws, prices, resample)
  cents > cents_in_resample(answers, draws, best, resample)
    and is_unbeaten(grid, answers, draws, prices, resample)
    and every other: PriceList {
      if grid.offers(other) and cents_in_resample(answers, draws, other, resample) == cents {
        prices.is_no_higher_than(other)
      }
    }
}

spec fn are_distinct(rivals: [Rival]) -> Bool {
  every later in 0..rivals.size {
    every earlier in 0..later { rivals[earlier].prices != rivals[later].prices }
  }
}

spec fn cents_in_each(answers: [Limits], draws: [Counts], prices: PriceList) -> [Int] {
  range_list(0, resamples).map(resample => cents_in_resample(answers, draws, prices, resample))
}

pub fn measure(grid: Grid, best: PriceList, answers: [Limits]) -> Stability {
  proved require grid.offers(best)

  // Every figure is about the whole grid, on resamples of all the answers.
  spec sample = in_order(answers)
  spec draws = draw(answers.size, resamples)
  claim result.resamples == 1_000
  claim result.still_best == times_unbeaten(grid, sample, draws, best)

  // The range leaves out the best list's 50 lowest revenues and its 50 highest.
  spec cents = cents_in_each(sample, draws, best)
  claim cents.count(it => it < result.revenue_low.units)
    <= 50
    < cents.count(it => it <= result.revenue_low.units)
  claim cents.count(it => it > result.revenue_high.units)
    <= 50
    < cents.count(it => it >= result.revenue_high.units)

  // The rivals are the five lists that won most often, or all that won if there are fewer.
  claim result.rivals.size <= 5 and are_distinct(result.rivals)
  claim every rival in result.rivals {
    grid.offers(rival.prices)
      and 0 < rival.wins == times_won(grid, sample, draws, best, rival.prices)
  }

  claim every later in 0..result.rivals.size {
    every earlier in 0..later { result.rivals[earlier].wins >= result.rivals[later].wins }
  }

  claim every other: PriceList {
    if grid.offers(other) and not result.rivals.any(rival => rival.prices == other) {
      times_won(grid, sample, draws, best, other) <= (result.rivals.get(4)?.wins else 0)
    }
  }

  lists = grid.price_lists()
  earned = revenues(lists, in_order(answers), draw(answers.size, resamples), resamples)
  best_at = lists.find(best) else panic("the grid offers the best list")
  prove every resample in 0..resamples {
    is_winner(earned, best_at, best_at, resample)
      == is_unbeaten(grid, sample, draws, best, resample)
  }

  prove every at in 0..lists.size {
    if at != best_at {
      wins_among(earned, best_at, at, resamples)
        == if lists.find(lists[at]) == at {
          times_won(grid, sample, draws, best, lists[at])
        } else {
          0
        }
    }
  } by {
    wins_of_a_rival(grid, sample, draws, lists, earned, best_at, at)
  }

  prove times_won(grid, sample, draws, best, best) == 0
  prove cents == earned[best_at].map(it => it.units)
  summarize(lists, earned, best_at)
}
