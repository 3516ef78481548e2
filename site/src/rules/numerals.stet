// Reads a number as someone wrote it. How it was written matters, as well as its value.
import big { Nat }
import ./fraction { Fraction, Places, with_commas }

// All but `plain` can be misread tenfold: ".5" as 5, "5.0" as 50, and "05" as 0.5.
pub type Notation = plain | bare_point | trailing_zero | padded

pub data Numeral { value: Fraction, places: Places, notation: Notation }

pub fn read_numeral(text: Str) -> Numeral? {
  (before, after) = text.trim().cut('.')
  if after == "" { return none }
  (whole, decimals) = (before.replace(",", ""), after else "")
  digits = try Nat.parse_decimal(whole + decimals)

  // A comma may only group thousands. It's safer to refuse "0,5" than to guess what it means.
  if before.has(',') and (before != with_commas(whole) or whole.starts_with("0")) { return none }

  places = try Places.of(decimals.size)
  Numeral {
    value: Fraction.decimal(digits, places),
    places,
    notation: notation_of(whole, decimals),
  }
}

fn notation_of(whole: Str, decimals: Str) -> Notation {
  if whole.is_empty() { return :bare_point }
  if decimals.ends_with("0") { return :trailing_zero }
  if whole.size > 1 and whole.starts_with("0") { :padded } else { :plain }
}
