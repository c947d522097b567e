const listed = PriceList(10, 20, 40)

fn buys(basic: Price, standard: Price, premium: Price) -> Plan? {
  choose(Limits { basic, standard, premium }, listed)
}

test "a prospect buys the plan that leaves the most value, and not the dearest they can afford" {
  expect buys(15, 22, 41) == :basic
  expect buys(15, 26, 41) == :standard
  expect buys(15, 26, 46.01) == :premium
}

test "a prospect buys at their limit, and not a cent above it" {
  expect buys(0, 20, 0) == :standard
  expect buys(9.99, 19.99, 39.99) is none
}

test "a tie goes to the cheaper plan, and at one price to the lower tier" {
  expect buys(15, 25, 45) == :basic
  expect buys(0, 25, 45) == :standard

  flat = PriceList(10, 10, 10)
  expect choose(Limits { basic: 11, standard: 12, premium: 12 }, flat) == :standard
}

test "limits needn't rise with the tier" { expect buys(500, 30, 0) == :basic }

test "without their first choice, a prospect takes their second or nothing" {
  limits = Limits { basic: 15, standard: 22, premium: 0 }
  expect choose(limits, listed, withdrawn: :basic) == :standard
  expect choose(Limits { ..limits, standard: 19 }, listed, withdrawn: :basic) is none
}
