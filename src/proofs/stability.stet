// The terms and lemmas that only the proofs in stability.stet use.
part of stability

// True if `earned` has a row for the best list, and every row has as many resamples.
spec fn is_table(earned: [List<Money>], best: Int) -> Bool {
  0 <= best < earned.size and every row in earned { row.size == earned[best].size }
}

spec fn cents_at(earned: [List<Money>], at: Int, resample: Int) -> Int {
  row = earned.get(at) else return 0
  row.get(resample)?.units else 0
}

spec fn is_winner(earned: [List<Money>], best: Int, at: Int, resample: Int) -> Bool {
  0 <= at < earned.size and every other in 0..earned.size {
    if at != best and (other == best or other < at) {
      cents_at(earned, other, resample) < cents_at(earned, at, resample)
    } else {
      cents_at(earned, other, resample) <= cents_at(earned, at, resample)
    }
  }
}

// How many of the first `count` resamples the list at `at` wins.
spec fn wins_among(earned: [List<Money>], best: Int, at: Int, count: Int) -> Int {
  range_list(0, count).count(resample => is_winner(earned, best, at, resample))
}

proof fn counts_around(ranked: [Money], at: Int) {
  require every later in 0..ranked.size {
    every earlier in 0..later { ranked[earlier] <= ranked[later] }
  }

  claim if 0 <= at < ranked.size {
    ranked.count(it => it < ranked[at]) <= at < ranked.count(it => it <= ranked[at])
      and ranked.count(it => it > ranked[at])
        <= ranked.size - 1 - at
        < ranked.count(it => it >= ranked[at])
  }
}

// True if `lists` are the grid's, from the lowest prices up, and `earned` has what each earns.
spec fn tabulates(
  earned: [List<Money>],
  lists: [PriceList],
  grid: Grid,
  answers: [Limits],
  draws: [Counts],
) -> Bool {
  earned.size == lists.size
    and (every prices: PriceList { lists.has(prices) == grid.offers(prices) })
    and (every later in 0..lists.size {
      every earlier in 0..later { lists[earlier].is_no_higher_than(lists[later]) }
    })
    and every at in 0..lists.size {
      every resample in 0..resamples {
        cents_at(earned, at, resample) == cents_in_resample(answers, draws, lists[at], resample)
      }
    }
}

// A grid may repeat a price, and so a list. Its first copy gets all of its wins.
proof fn wins_of_a_rival(
  grid: Grid,
  answers: [Limits],
  draws: [Counts],
  lists: [PriceList],
  earned: [List<Money>],
  best: Int,
  at: Int,
) {
  require tabulates(earned, lists, grid, answers, draws)
  require 0 <= best < lists.size, 0 <= at < lists.size, at != best
  claim wins_among(earned, best, at, resamples)
    == if lists.find(lists[at]) == at {
      times_won(grid, answers, draws, lists[best], lists[at])
    } else {
      0
    }

  prove every resample in 0..resamples {
    is_winner(earned, best, at, resample)
      == (lists.find(lists[at]) == at
        and takes_resample(grid, answers, draws, lists[best], lists[at], resample))
  }
}

spec fn winners_differ(lists: [PriceList], wins: [Size], best: Int) -> Bool {
  every at in 0..lists.size {
    if at != best and (wins.get(at) else 0) > 0 { lists.find(lists[at]) == at }
  }
}
