// The three plans, and which of them a prospect buys.
import json { Json }

// From the lowest tier to the highest.
pub type Plan = basic | standard | premium

pub type Money = Decimal(2)
pub type Price = Money where 0 <= it <= 1_000_000

pub type PriceList {
  pub readonly basic: Price,
  pub readonly standard: Price,
  pub readonly premium: Price,
}
  // A higher tier is never priced below a lower one.
  claim @basic <= @standard <= @premium

pub PriceList is Json

// Every caller has to prove the order. Tests and unproved builds have it checked as they run.
pub fn PriceList.new(basic: Price, standard: Price, premium: Price) -> PriceList {
  require basic <= standard <= premium
  proved require basic <= standard <= premium
  claim result.basic == basic and result.standard == standard and result.premium == premium

  PriceList { basic, standard, premium }
}

pub fn PriceList.of_plan(self, plan: Plan) -> Price {
  match plan {
    :basic => @basic
    :standard => @standard
    :premium => @premium
  }
}

// Compares basic prices, then standard, then premium. That settles a tie between two lists.
pub spec fn PriceList.is_no_higher_than(self, other: PriceList) -> Bool {
  if @basic != other.basic { return @basic < other.basic }
  if @standard != other.standard { return @standard < other.standard }
  @premium <= other.premium
}

// A prospect's answer: the most that they'd pay for each plan. These needn't rise with the tier.
pub data Limits { basic: Price, standard: Price, premium: Price }

pub fn Limits.of_plan(self, plan: Plan) -> Price {
  match plan {
    :basic => @basic
    :standard => @standard
    :premium => @premium
  }
}

// What buying the plan leaves a prospect with. It's negative if the price is above their limit.
spec fn value_left(limits: Limits, prices: PriceList, plan: Plan) -> Int {
  match plan {
    :basic => limits.basic.units - prices.basic.units
    :standard => limits.standard.units - prices.standard.units
    :premium => limits.premium.units - prices.premium.units
  }
}

// Returns the plan that leaves the prospect the most value, or none if they can't afford any.
// They can't buy the `withdrawn` plan, which shows what they'd do if it weren't on sale.
pub fn choose(limits: Limits, prices: PriceList, withdrawn: Plan? = none) -> Plan? {
  // Nobody pays more than their limit, or buys what isn't on sale.
  claim if result is some(plan) {
    value_left(limits, prices, plan) >= 0 and result != withdrawn
  }

  // Whoever can afford a plan buys one, and no other would leave them more. Of two that leave the
  // same they take the cheaper, and at one price the lower tier.
  claim every other: Plan {
    if withdrawn != some(other) and value_left(limits, prices, other) >= 0 {
      result is some(plan)
        and value_left(limits, prices, plan) >= value_left(limits, prices, other)
        and if value_left(limits, prices, plan) == value_left(limits, prices, other) {
          prices.of_plan(plan) <= prices.of_plan(other) and Int(plan) <= Int(other)
        }
    }
  }

  var chosen: Plan? = none, value_to_beat: Money = -0.01

  // Prices rise with the tier, so keeping the first of a tie keeps the cheaper plan.
  for plan in Plan.all {
    value = limits.of_plan(plan) - prices.of_plan(plan)
    if withdrawn != some(plan) and value > value_to_beat {
      chosen = plan
      value_to_beat = value
    }
  }

  chosen
}
