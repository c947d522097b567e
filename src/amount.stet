// Reads an amount as a prospect types it.
import unicode
import ./plans { Money, Price }

spec fn is_digits(text: [u8]) -> Bool {
  text.size >= 1 and every c in text { '0' <= c <= '9' }
}

// The cents in digits that may be followed by a point and one or two more, or none for other text.
spec fn cents_in(text: [u8]) -> Int? {
  point = text.find('.') else {
    return if is_digits(text) { value_of_digits(text, 10) * 100 } else { none }
  }

  (whole, fraction) = (text[..point], text[point + 1..])
  if not (is_digits(whole) and is_digits(fraction) and fraction.size <= 2) { return none }
  value_of_digits(whole, 10) * 100
    + value_of_digits(fraction, 10) * (if fraction.size == 1 { 10 } else { 1 })
}

// `Money.read` would also take "+1", ".5", "1e3" and "1.500".
pub fn parse(typed: Str) -> Price? {
  // It takes just the well-formed amounts up to a million, and never rounds one.
  claim if cents_in(unicode.trim(typed).bytes) is some(cents) and cents <= 100_000_000 {
    result is some(price) and price.units == cents
  } else {
    result is none
  }

  (before_point, after_point) = unicode.trim(typed).cut('.')
  whole = try before_point.parse_digits(10)
  if whole > 1_000_000 { return none }
  cents = match after_point {
    none => 0
    some(digits) if digits.size == 1 => 10 * (try digits.parse_digits(10))
    some(digits) if digits.size == 2 => try digits.parse_digits(10)
    some(_) => return none
  }

  Price.of(Money.units(whole * 100 + cents))
}

// A box that's filled in and left alone is read as the same amount.
pub proof fn text_reads_back(price: Price) {
  claim parse(price.text()) == price
  claim not price.text().has(':')

  (whole, cents) = (price.units / 100, price.units % 100)
  number_reads_back(whole, 0)
  number_reads_back(cents, 2)
  cut_join(decimal(whole), '.', zero_padded(cents, 2))
  if price.text() returns text {
    prove text.bytes == decimal(whole) + ['.'] + zero_padded(cents, 2)
  }
}
