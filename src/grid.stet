// The prices that a test tries, and the search for the lists that earn most.
import json { Json }
import ./plans { Limits, Money, Price, PriceList }
import ./sales { cents_earned, count_buyers }

pub type Candidates = List<Price> where 1 <= it.size <= 10, "must have 1 to 10 prices"

// Each plan's prices may come in any order.
pub data Grid { basic: Candidates, standard: Candidates, premium: Candidates }
pub Grid is Json

pub spec fn Grid.offers(self, prices: PriceList) -> Bool {
  @basic.has(prices.basic) and @standard.has(prices.standard) and @premium.has(prices.premium)
}

// Returns each way to pick one price for each plan that doesn't put a higher tier below a lower
// one, with the lowest prices first. There may be none.
pub fn Grid.price_lists(self) -> List<PriceList> {
  claim every prices: PriceList { result.has(prices) == @offers(prices) }
  claim every later in 0..result.size {
    every earlier in 0..later { result[earlier].is_no_higher_than(result[later]) }
  }

  var lists = List<PriceList>()
  for i, basic in @basic {
    // The lists so far are just those for the basic prices so far. The inner loops say the like.
    invariant every prices: PriceList {
      lists.has(prices) == (@offers(prices) and @basic[..i].has(prices.basic))
    }

    spec before_basic = lists
    for j, standard in @standard {
      invariant every prices: PriceList {
        lists.has(prices)
          == (before_basic.has(prices)
            or (prices.basic == basic
              and @standard[..j].has(prices.standard)
              and @premium.has(prices.premium)))
      }

      spec before_standard = lists
      for k, premium in @premium {
        invariant every prices: PriceList {
          lists.has(prices)
            == (before_standard.has(prices)
              or (prices.basic == basic
                and prices.standard == standard
                and @premium[..k].has(prices.premium)))
        }

        if basic <= standard <= premium { lists.push(PriceList(basic, standard, premium)) }
      }
    }
  }

  lists.sorted_by(prices => (prices.basic, prices.standard, prices.premium))
}

// Returns every list that earns most, with the lowest prices first.
pub fn Grid.best_lists(self, answers: [Limits]) -> List<PriceList> {
  claim every best in result { @offers(best) }
  claim every other: PriceList {
    if @offers(other) {
      result.size > 0
        and cents_earned(answers, other, none) <= cents_earned(answers, result[0], none)
        and result.has(other)
          == (cents_earned(answers, other, none) == cents_earned(answers, result[0], none))
    }
  }

  claim every other in result { result[0].is_no_higher_than(other) }

  var leaders = List<PriceList>(), most: Money = 0
  lists = @price_lists()
  for at, prices in lists {
    // The leaders are just the lists so far that earn `most`, and none of those earns more.
    invariant (at == 0 and most == 0) or leaders.size > 0
    invariant every done in 0..at { cents_earned(answers, lists[done], none) <= most.units }
    invariant every other: PriceList {
      leaders.has(other)
        == (lists[..at].has(other) and cents_earned(answers, other, none) == most.units)
    }

    invariant every other in leaders { leaders[0].is_no_higher_than(other) }

    revenue = count_buyers(answers, prices).revenue(prices)
    if revenue > most {
      leaders.clear()
      most = revenue
    }

    if revenue == most { leaders.push(prices) }
  }

  leaders
}
