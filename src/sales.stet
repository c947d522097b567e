// What one price list would sell, and what each of its plans takes from the others.
import ./plans { choose, Limits, Money, Plan, PriceList }

// How many prospects buy each plan, and how many buy nothing.
pub data Buyers { basic: Size = 0, standard: Size = 0, premium: Size = 0, nothing: Size = 0 }

pub fn Buyers.of_choice(self, choice: Plan?) -> Size {
  match choice {
    some(:basic) => @basic
    some(:standard) => @standard
    some(:premium) => @premium
    none => @nothing
  }
}

spec fn Buyers.total(self) -> Int { @basic + @standard + @premium + @nothing }

fn Buyers.add(edit self, choice: Plan?) {
  match choice {
    some(:basic) => @basic += 1
    some(:standard) => @standard += 1
    some(:premium) => @premium += 1
    none => @nothing += 1
  }
}

pub fn Buyers.revenue(self, prices: PriceList) -> Money {
  // Other claims call this, so it needs one of its own.
  claim result.units
    == prices.basic.units * @basic
      + prices.standard.units * @standard
      + prices.premium.units * @premium

  prices.basic * @basic + prices.standard * @standard + prices.premium * @premium
}

pub spec fn cents_paid(limits: Limits, prices: PriceList, withdrawn: Plan?) -> Int {
  if choose(limits, prices, withdrawn) is some(plan) { prices.of_plan(plan).units } else { 0 }
}

// Revenue as a till would count it: one prospect at a time.
pub spec fn cents_earned(answers: [Limits], prices: PriceList, withdrawn: Plan?) -> Int {
  answers.sum(limits => cents_paid(limits, prices, withdrawn))
}

pub fn count_buyers(answers: [Limits], prices: PriceList, withdrawn: Plan? = none) -> Buyers {
  claim every choice: Plan? {
    result.of_choice(choice) == answers.count(limits => choose(limits, prices, withdrawn) == choice)
  }

  // Nobody is counted twice or left out.
  claim result.total() == answers.size

  // Buyers times prices is what the prospects pay, to the cent.
  claim result.revenue(prices).units == cents_earned(answers, prices, withdrawn)

  var buyers = Buyers {}
  for limits in answers { buyers.add(choose(limits, prices, withdrawn)) }
  buyers
}

// Returns what the buyers of `plan` would buy if it weren't on sale and the other prices stayed.
// Those who'd buy another plan are the sales that this one steals.
pub fn second_choices(answers: [Limits], prices: PriceList, plan: Plan) -> Buyers {
  claim every choice: Plan? {
    result.of_choice(choice) == answers.count(limits => {
      choose(limits, prices) == plan and choose(limits, prices, plan) == choice
    })
  }

  // Each of its buyers is either stolen from one other plan, or new.
  claim result.total() == answers.count(limits => choose(limits, prices) == plan)
  claim result.of_choice(plan) == 0

  // Withdrawing the plan loses its sales, wins back those that it stole, and changes nothing else.
  claim cents_earned(answers, prices, plan)
    == cents_earned(answers, prices, none)
      - prices.of_plan(plan).units * result.total()
      + result.revenue(prices).units

  var buyers = Buyers {}
  for limits in answers {
    if choose(limits, prices) == plan { buyers.add(choose(limits, prices, withdrawn: plan)) }
  }

  buyers
}
