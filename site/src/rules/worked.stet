// The working that's shown to a student who still has help.
import ./facts { Quantity }
import ./fraction { Fraction, Places }

// Writes one row of a chain as a product. Its ones are left out, since they change nothing.
pub fn factors_of(row: [Quantity]) -> Text {
  factors = row.filter(quantity => quantity.amount != 1).map(quantity => quantity.value().written())
  if factors.is_empty() { "1" } else { factors.join(" × ") }
}

// The powers of ten on either side of a positive number. The first may be the number itself.
pub fn decade_of(exact: Fraction) -> (Fraction, Fraction) {
  require not exact.top.is_zero()

  var high = Fraction(1)
  while exact.is_below(high) { high = high.times(Fraction(1, 10)) }
  while not exact.is_below(high) { high = high.times(Fraction(10)) }
  (high.times(Fraction(1, 10)), high)
}

// The two numbers that a result could round to, and how far it is from the first to the second.
pub data Bracket { low: Fraction, high: Fraction, percent: Int }

// Returns none if there's nothing to round.
pub fn bracket_of(exact: Fraction, places: Places) -> Bracket? {
  (low, high) = (exact.cut_to(places), exact.next_above(places))
  if low.equals(exact) { return none }
  Bracket { low, high, percent: exact.distance_to(low).count_of_steps(places + 2) }
}
