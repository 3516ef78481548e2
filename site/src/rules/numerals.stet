// Reads a number as someone wrote it. How it was written matters, as well as its value.
import big { Nat }
import ./fraction { Fraction, Places, with_commas }

// All but `plain` can be misread tenfold: ".5" as 5, "5.0" as 50, and "05" as 0.5.
pub type Notation = plain | bare_point | trailing_zero | padded

pub data Numeral { text: Text, value: Fraction, places: Places, notation: Notation }

spec fn digits_in(text: [u8]) -> [u8] { text.filter(c => '0' <= c <= '9') }

proof fn commas_are_not_digits(text: [u8]) {
  claim digits_in(text.replace(",", "")) == digits_in(text)

  if text.find_bytes(",") is some(at) { commas_are_not_digits(text[at + 1..]) }
}

proof fn point_is_not_a_digit(text: [u8], at: Int) {
  require 0 <= at < text.size, text[at] == '.'
  claim digits_in(text) == digits_in(text[..at]) + digits_in(text[at + 1..])
}

pub fn read_numeral(text: Str) -> Numeral? {
  // The number has just the digits that she typed, with its point where she put it.
  spec typed = text.bytes.trim()
  spec point = typed.find_where(c => c == '.')
  claim if result is some(numeral) { numeral.text.bytes == typed }
  claim if result is some(numeral) {
    numeral.value.top.value() == value_of_digits(digits_in(typed), 10)
  }

  claim if result is some(numeral) {
    numeral.value.bottom.value() == 10.power(numeral.places)
      and numeral.places == if point is some(at) { typed.size - at - 1 } else { 0 }
  }

  // Nothing like ".5", "5.0" or "05" is called plain.
  claim if result is some(numeral) and numeral.notation == :plain {
    point != 0
      and (point is none or typed.last() != '0')
      and (typed.first() != '0' or typed.size == 1 or point == 1)
  }

  (before, after) = text.trim().cut('.')
  if after == "" { return none }
  (whole, decimals) = (before.replace(",", ""), after else "")
  digits = try Nat.parse_decimal(whole + decimals)
  proof commas_are_not_digits(before)
  prove if point is not none { digits_in(typed) == digits_in(before) + digits_in(decimals) } by {
    point_is_not_a_digit(typed, before.size)
  }

  prove digits_in(typed) == digits_in(whole) + digits_in(decimals)
  prove digits_in(typed) == whole.bytes + decimals.bytes

  // A comma may only group thousands. It's safer to refuse "0,5" than to guess what it means.
  if before.has(',') and (before != with_commas(whole) or whole.starts_with("0")) { return none }

  places = try Places.of(decimals.size)
  Numeral {
    text: text.trim(),
    value: Fraction.decimal(digits, places),
    places,
    notation: notation_of(whole, decimals),
  }
}

fn notation_of(whole: Str, decimals: Str) -> Notation {
  if whole.is_empty() { return :bare_point }
  if decimals.ends_with("0") { return :trailing_zero }
  if whole.size > 1 and whole.starts_with("0") { :padded } else { :plain }
}
