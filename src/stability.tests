import ./grid { Candidates }
import ./plans { Price }

fn basic_at(basic: Price) -> PriceList { PriceList(basic, 100, 100) }
fn grid_of(basic: Candidates) -> Grid { Grid { basic, standard: [100], premium: [100] } }
fn pays(basic: Price) -> Limits { Limits { basic, standard: 0, premium: 0 } }

test "the best list keeps a tie, and rivals are ranked by their wins" {
  lists = [basic_at(1), basic_at(2), basic_at(3), basic_at(4)]
  earned: List<List<Money>> = [[5, 9, 0, 0], [5, 1, 2, 3], [0, 9, 7, 7], [0, 0, 7, 7]]
  summary = summarize(lists, earned, 1)
  expect summary.still_best == 1
  expect summary.rivals
    == [Rival { prices: basic_at(3), wins: 2 }, Rival { prices: basic_at(1), wins: 1 }]
}

test "only five rivals are listed" {
  lists = List.filled_by(8, at => basic_at(Money.units(at)))
  earned = List.filled_by(
    8,
    at => List.filled_by(8, resample => Money.units(if at == resample { 1 } else { 0 })),
  )
  expect summarize(lists, earned, 0).rivals.map(rival => rival.prices) == lists[1..6]
}

test "the revenue range leaves out 5% of the resamples at each end" {
  summary = summarize([basic_at(1)], [List.filled_by(100, at => Money.units(100 - at))], 0)
  expect summary.revenue_low == 0.06 and summary.revenue_high == 0.95
}

test "prospects who all agree give a perfectly steady answer" {
  expect measure(grid_of([5, 10]), basic_at(10), List.filled(7, pays(10))) == Stability {
    resamples: 1000,
    still_best: 1000,
    revenue_low: 70,
    revenue_high: 70,
    rivals: [],
  }
}

// The higher price wins whenever the one big spender is drawn, which has a chance of 1 - (3/4)^4,
// or 68.4%. Three standard errors of 1,000 resamples are 44.
test "an answer that rests on one prospect is as shaky as the odds say" {
  (grid, answers) = (grid_of([10, 50]), [pays(10), pays(50), pays(10), pays(10)])
  shaky = measure(grid, basic_at(50), answers)
  expect 684 - 44 <= shaky.still_best <= 684 + 44
  expect shaky.rivals == [Rival { prices: basic_at(10), wins: 1000 - shaky.still_best }]
  expect shaky.revenue_low == 0
  expect measure(grid, basic_at(50), answers.reversed()) == shaky
}

test "a price that the grid repeats isn't its own rival, and doesn't split a rival's wins" {
  answers = [pays(10), pays(50), pays(10), pays(10)]
  expect measure(grid_of([50, 10, 50, 10]), basic_at(50), answers)
    == measure(grid_of([10, 50]), basic_at(50), answers)
}
