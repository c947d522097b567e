import ./plans { Price }

fn says(basic: Price, standard: Price, premium: Price) -> Limits {
  Limits { basic, standard, premium }
}

const one_list = Grid { basic: [10], standard: [20], premium: [50] }

test "a plan that draws buyers from a dearer one can cost more than it earns" {
  best = make(one_list, [says(30, 0, 55), says(10, 0, 0), says(0, 25, 0)]).best
    else panic("there are sales")

  expect best.revenue == 40
  expect best.plans[0] == PlanEffect {
    plan: :basic,
    revenue: 20,
    steals_from: Buyers { premium: 1, nothing: 1 },
    revenue_stolen: 50,
    revenue_added: -30,
  }
}

// The claims stop at the Report, so this pins each figure to its name. Every resample is alike.
test "the report's JSON has each figure under its own name" {
  expect json.encode(make(one_list, List.filled(2, says(12, 0, 55))))
    == [
      `{"answers":2,"best":{"prices":{"basic":10.00,"standard":20.00,"premium":50.00},`,
      `"buyers":{"basic":0,"standard":0,"premium":2,"nothing":0},"revenue":100.00,"plans":[`,
      `{"plan":"basic","revenue":0.00,"steals_from":{"basic":0,"standard":0,"premium":0,`,
      `"nothing":0},"revenue_stolen":0.00,"revenue_added":0.00},`,
      `{"plan":"standard","revenue":0.00,"steals_from":{"basic":0,"standard":0,"premium":0,`,
      `"nothing":0},"revenue_stolen":0.00,"revenue_added":0.00},`,
      `{"plan":"premium","revenue":100.00,"steals_from":{"basic":2,"standard":0,"premium":0,`,
      `"nothing":0},"revenue_stolen":20.00,"revenue_added":80.00}],`,
      `"stability":{"resamples":1000,"still_best":1000,"revenue_low":100.00,`,
      `"revenue_high":100.00,"rivals":[]},`,
      `"undecided":{"basic":[],"standard":[],"premium":[]}}}`,
    ].join("")
}

test "no list is called best if none earns anything" {
  expect make(one_list, []) == Report { answers: 0, best: none }
  expect make(one_list, [says(9.99, 19.99, 49.99)]) == Report { answers: 1, best: none }
}

// Standard at 60 ties only with premium at 90, and no list that's in order has 95.
test "an undecided price may need another to change with it, and is listed once" {
  grid = Grid { basic: [10], standard: [95, 60, 30], premium: [90, 50, 90] }
  best = make(grid, [says(10, 10, 10)]).best else panic("there are sales")
  expect best.prices == PriceList(10, 30, 50)
  expect best.undecided == Undecided { basic: [], standard: [60], premium: [90] }
}

test "a price that people would pay is undecided too, until an answer breaks the tie" {
  grid = Grid { basic: [10, 20], standard: [30], premium: [50] }
  tied = make(grid, [says(10, 0, 0), says(20, 0, 0)]).best else panic("there are sales")
  expect tied.prices == PriceList(10, 30, 50) and tied.revenue == 20
  expect tied.undecided == Undecided { basic: [20], standard: [], premium: [] }

  settled =
    make(grid, [says(10, 0, 0), says(20, 0, 0), says(10, 0, 0)]).best else panic("there are sales")
  expect settled.revenue == 30
  expect settled.undecided == Undecided { basic: [], standard: [], premium: [] }
}

// Basic at 50 wins whenever the one big spender is drawn, which has a chance of 1 - (3/4)^4, or
// 68.4%. Three standard errors of 1,000 resamples are 44. They're drawn three times or more in
// 5.1% of resamples, which is about where the range ends.
test "stability is measured on the whole grid, and on every answer" {
  var answers = List.filled(4, says(10, 0, 0))
  answers[each(0..4)] = says(50, 0, 0)
  grid = Grid { basic: [10, 50], standard: [100], premium: [100] }
  shaky = make(grid, answers).best?.stability else panic("there are sales")

  expect 684 - 44 <= shaky.still_best <= 684 + 44
  expect shaky.rivals.map(rival => (rival.prices.basic, Int(rival.wins)))
    == [(10, 1000 - shaky.still_best)]
  expect shaky.revenue_low == 0 and 100 <= shaky.revenue_high <= 150
}

// A plain model of SPEC.md, in whole dollars, which calls none of the code. The amounts are few so
// that ties are common.
type Dollars = Int where 0 <= it <= 5
type Few = List<Dollars> where 1 <= it.size <= 3
type Triple = [Dollars; 3]

// Returns the position of the plan that's bought, or 3 for nothing.
fn model_choice(limits: Triple, prices: Triple, on_sale: [Int]) -> Int {
  affordable = on_sale.filter(tier => prices[tier] <= limits[tier])
  affordable.min_by(tier => (prices[tier] - limits[tier], prices[tier], tier)) else 3
}

fn model_revenue(answers: [Triple], prices: Triple) -> Int {
  answers.sum(limits => prices.get(model_choice(limits, prices, [0, 1, 2])) else 0)
}

fn model_lists(tiers: [Few; 3]) -> List<Triple> {
  var lists = List<Triple>()
  for a in tiers[0] {
    for b in tiers[1] {
      for c in tiers[2] { lists.push([a, b, c]) }
    }
  }

  lists.filter(list => list.is_sorted())
}

fn model_best(tiers: [Few; 3], answers: [Triple]) -> Triple? {
  model_lists(tiers)
    .filter(list => model_revenue(answers, list) > 0)
    .min_by(list => (-model_revenue(answers, list), list[0], list[1], list[2]))
}

fn model_undecided(tiers: [Few; 3], answers: [Triple], best: Triple, tier: Int) -> List<Dollars> {
  amounts: List<Dollars> = [0, 1, 2, 3, 4, 5]
  amounts.filter(
    amount => amount != best[tier] and model_lists(tiers).any(list => {
      list[tier] == amount and model_revenue(answers, list) == model_revenue(answers, best)
    })
  )
}

fn price(dollars: Dollars) -> Price { Money.units(dollars * 100) }

fn counts(buyers: Buyers) -> List<Int> {
  [buyers.basic, buyers.standard, buyers.premium, buyers.nothing]
}

test "the report agrees with a plain model" (tiers: [Few; 3], answers: List<Triple>) {
  grid = Grid {
    basic: tiers[0].map(price),
    standard: tiers[1].map(price),
    premium: tiers[2].map(price),
  }

  report = make(grid, answers.map(it => says(price(it[0]), price(it[1]), price(it[2]))))
  expected = model_best(tiers, answers)
  expect (report.best is none) == (expected is none)
  (best, prices) = (report.best else return, expected else return)

  expect Plan.all.map(plan => best.prices.of_plan(plan)) == prices.map(price)
  expect best.revenue.units == 100 * model_revenue(answers, prices)
  expect best.plans.sum(effect => effect.revenue) == best.revenue
  undecided = [best.undecided.basic, best.undecided.standard, best.undecided.premium]
  for tier in 0..3 {
    expect undecided[tier] == model_undecided(tiers, answers, prices, tier).map(price)
    buyers = answers.filter(limits => model_choice(limits, prices, [0, 1, 2]) == tier)
    others = [0, 1, 2].filter(other => other != tier)
    instead = buyers.map(limits => model_choice(limits, prices, others))
    expect counts(best.buyers)[tier] == buyers.size
    expect counts(best.plans[tier].steals_from)
      == List.filled_by(4, choice => instead.count(it => it == choice))
  }
}
