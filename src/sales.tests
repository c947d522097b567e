const listed = PriceList(9.99, 19.99, 49.99)

const five: List<Limits> = [
  Limits { basic: 20, standard: 25, premium: 55 },  // basic, or else standard by a tie
  Limits { basic: 30, standard: 20, premium: 60 },  // basic, or else premium
  Limits { basic: 10, standard: 0, premium: 0 },    // basic or nothing
  Limits { basic: 10, standard: 10, premium: 90 },  // premium, or else basic
  Limits { basic: 5, standard: 10, premium: 15 },   // nothing
]

test "revenue is buyers times prices" {
  buyers = count_buyers(five, listed)
  expect buyers == Buyers { basic: 3, premium: 1, nothing: 1 }
  expect buyers.revenue(listed) == 79.96
  expect count_buyers([], listed).revenue(listed) == 0
}

test "a plan steals the buyers who would otherwise have bought another" {
  expect second_choices(five, listed, :basic) == Buyers { standard: 1, premium: 1, nothing: 1 }
  expect second_choices(five, listed, :standard) == Buyers {}
  expect second_choices(five, listed, :premium) == Buyers { basic: 1 }
}

test "withdrawing a plan gives each other plan just the sales that it stole" (
  answers: List<Limits>,
  prices: PriceList,
  plan: Plan,
) {
  (before, after) = (count_buyers(answers, prices), count_buyers(answers, prices, withdrawn: plan))
  stolen = second_choices(answers, prices, plan)
  for other in Plan.all.filter(other => other != plan) {
    expect after.of_choice(other) == before.of_choice(other) + stolen.of_choice(other)
  }
}
