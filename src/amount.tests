test "an amount is digits, and perhaps a point and one or two more" {
  expect parse(each("10", " 10.0 ", "10.00", "010", "\t10\u{a0}", "{"0".repeat(30)}10")) == 10
  expect parse("19.99") == 19.99 and parse("0.5") == 0.50 and parse("0.05") == 0.05
  expect parse("0") == 0 and parse("1000000.00") == 1_000_000
}

test "anything else is refused" {
  expect parse(each("", " ", "1,500", "1.500", "1 500", "1_500", "$30", "-1", "-0", "+1")) is none
}

test "nothing is rounded or guessed at" {
  expect parse(each("30.001", "1e3", ".5", "5.", ".", "1.2.", "1.-5", "1. 5", "٣", "0x1")) is none
}

test "an amount over a million is refused, however large" {
  expect parse(each("1000000.01", "1000001", "9".repeat(18), "9".repeat(40))) is none
}

test "every price reads back" (price: Price) {
  expect parse(price.text()) == price and parse(price.text().without_trailing_zeros()) == price
}

test "whatever is taken is the number that the library reads" (typed: Text) {
  if parse(typed) is some(price) { expect Money.read(unicode.trim(typed)) == price }
}
