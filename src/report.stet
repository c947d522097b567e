// The report on a closed test. It depends on nothing but the grid and the answers.
import json { Json }
import ./grid { Grid }
import ./plans { choose, Limits, Money, Plan, Price, PriceList }
import ./sales { Buyers, cents_earned, count_buyers, second_choices }
import ./stability { Stability }

// There's no best list if none earns anything, as when nobody answered.
pub data Report { answers: Size, best: Projection? }
pub Report is Json { writes_null = true }

pub data Projection {
  prices: PriceList,
  buyers: Buyers,
  revenue: Money,
  plans: List<PlanEffect>,
  stability: Stability,
  undecided: Undecided,
}

// Each plan's other prices in the lists that earn as much as the best one.
pub data Undecided { basic: List<Price>, standard: List<Price>, premium: List<Price> }

spec fn Undecided.of_plan(self, plan: Plan) -> List<Price> {
  match plan {
    :basic => @basic
    :standard => @standard
    :premium => @premium
  }
}

// What a plan sells, compared with the same price list without it.
pub data PlanEffect {
  plan: Plan,
  revenue: Money,
  steals_from: Buyers,    // What its buyers would buy instead. Those under `nothing` are new sales.
  revenue_stolen: Money,  // What they'd pay for that.
  revenue_added: Money,   // It's negative if the list would earn more without this plan.
}

fn effect_of(answers: [Limits], prices: PriceList, plan: Plan) -> PlanEffect {
  claim result.plan == plan and result.steals_from == second_choices(answers, prices, plan)
  claim result.revenue.units
    == prices.of_plan(plan).units * answers.count(limits => choose(limits, prices) == plan)

  claim result.revenue_stolen == result.steals_from.revenue(prices)
  claim result.revenue_added.units
    == cents_earned(answers, prices, none) - cents_earned(answers, prices, plan)

  steals_from = second_choices(answers, prices, plan)
  revenue = prices.of_plan(plan) * count_buyers(answers, prices).of_choice(plan)
  revenue_stolen = steals_from.revenue(prices)
  PlanEffect { plan, revenue, steals_from, revenue_stolen, revenue_added: revenue - revenue_stolen }
}

spec fn is_rising(prices: [Price]) -> Bool {
  every at in 1..prices.size { prices[at - 1] < prices[at] }
}

// Returns the plan's prices in `lists`, apart from the one in `best`.
fn other_prices(lists: [PriceList], best: PriceList, plan: Plan) -> List<Price> {
  claim every price: Price {
    result.has(price)
      == (price != best.of_plan(plan) and any list in lists { list.of_plan(plan) == price })
  }

  claim is_rising(result)

  var prices = lists.map(list => list.of_plan(plan)).filter(price => price != best.of_plan(plan))
  prices.sort()
  prices.dedup()
  prices
}

pub fn make(grid: Grid, answers: [Limits]) -> Report {
  claim result.answers == answers.size

  // The figures are those of the list that's shown, which is one of the grid's.
  claim if result.best is some(best) {
    grid.offers(best.prices)
      and best.buyers == count_buyers(answers, best.prices)
      and best.revenue == best.buyers.revenue(best.prices)
      and best.revenue.units == cents_earned(answers, best.prices, none)
  }

  claim if result.best is some(best) {
    best.plans.size == 3 and every plan: Plan {
      best.plans[Int(plan)] == effect_of(answers, best.prices, plan)
    }
  }

  // Its stability is measured on the whole grid and all of the answers.
  claim if result.best is some(best) {
    best.stability == stability.measure(grid, best.prices, answers)
  }

  // No list in the grid would have earned more.
  claim every other: PriceList {
    if grid.offers(other) {
      cents_earned(answers, other, none) <= (result.best?.revenue.units else 0)
    }
  }

  // Of the lists that earn as much, it has the lowest prices.
  claim every other: PriceList {
    if grid.offers(other)
        and result.best is some(best)
        and cents_earned(answers, other, none) == best.revenue.units {
      best.prices.is_no_higher_than(other)
    }
  }

  // A price is undecided just if it isn't the best list's, and a list that has it earns as much.
  claim if result.best is some(best) {
    every plan: Plan {
      every price: Price {
        best.undecided.of_plan(plan).has(price)
          == (price != best.prices.of_plan(plan) and any other: PriceList {
            grid.offers(other)
              and other.of_plan(plan) == price
              and cents_earned(answers, other, none) == best.revenue.units
          })
      }
    }
  }

  // They're listed lowest first, without repeats.
  claim if result.best is some(best) {
    every plan: Plan { is_rising(best.undecided.of_plan(plan)) }
  }

  // A list that earns nothing is never called best.
  claim if result.best is some(best) { best.revenue > 0 }

  // The founders are never promised more than their prospects said they'd pay for one plan each.
  claim if result.best is some(best) {
    best.revenue.units <= answers.sum(limits => {
      max(limits.basic.units, max(limits.standard.units, limits.premium.units))
    })
  }

  no_sales = Report { answers: answers.size, best: none }
  best_lists = grid.best_lists(answers)
  prices = best_lists.first() else return no_sales
  buyers = count_buyers(answers, prices)
  revenue = buyers.revenue(prices)
  if revenue == 0 { return no_sales }

  best = Projection {
    prices,
    buyers,
    revenue,
    plans: Plan.all.map(plan => effect_of(answers, prices, plan)),
    stability: stability.measure(grid, prices, answers),
    undecided: Undecided {
      basic: other_prices(best_lists, prices, :basic),
      standard: other_prices(best_lists, prices, :standard),
      premium: other_prices(best_lists, prices, :premium),
    },
  }

  Report { answers: answers.size, best }
}
