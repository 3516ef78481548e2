// How far a number is from the right one. Both stages that take a number ask this first.
import ./fraction { Fraction, Places }
import ./slips { Slip }

// A number that's out by this much is more than a near miss, whatever the cause.
pub const near_miss_percent = 10

// A calculator's last digits are noise, so no more than this many places are compared.
pub const trusted_places = 6

// Whether one of two numbers is at least ten times the other.
pub spec fn is_tenfold_off(value: Fraction, right: Fraction) -> Bool {
  value.against(right) >= 10 * right.against(value)
    or right.against(value) >= 10 * value.against(right)
}

// Whether a number is less than a tenth away from the right one.
pub spec fn is_near(value: Fraction, right: Fraction) -> Bool {
  10 * (value.against(right) - right.against(value)).abs() < right.against(value)
}

pub spec fn is_within_double(value: Fraction, right: Fraction) -> Bool {
  0 < value.against(right) <= 2 * right.against(value) <= 4 * value.against(right)
}

// So a rounded answer can't itself be taken for a tenfold error.
pub proof fn rounding_stays_within_double(value: Fraction, exact: Fraction, places: Places) {
  spec rounded = exact.rounded(places)
  claim if value.equals(rounded) and value.top.value() > 0 { is_within_double(value, exact) } by {
    // Rounding moves a number by half a step at most, and the result is at least one step.
    prove is_within_double(rounded, exact)
    equal_fractions_compare_alike(value, rounded, exact, 1, 2)
    equal_fractions_compare_alike(value, rounded, exact, -2, -1)
  }
}

proof fn equal_fractions_compare_alike(a: Fraction, b: Fraction, other: Fraction, m: Int, n: Int) {
  require a.against(b) == b.against(a), m * b.against(other) <= n * other.against(b)
  claim m * a.against(other) <= n * other.against(a)

  spec margin_of_a = n * other.against(a) - m * a.against(other)
  spec margin_of_b = n * other.against(b) - m * b.against(other)
  prove margin_of_a * b.bottom.value() == margin_of_b * a.bottom.value()
}

// A slipped decimal point often comes with some rounding, as in 13 for 1.33. So each band reaches
// well to either side of its power of ten.
pub fn slip_of_size(value: Fraction, exact: Fraction) -> Slip? {
  claim if is_tenfold_off(value, exact) { result is not none }
  claim if is_within_double(value, exact) { result is none }
  claim if result is some(slip) { slip.mark == :dangerous }

  spec larger = max(value.against(exact), exact.against(value))
  spec smaller = min(value.against(exact), exact.against(value))
  claim (result is none) == (larger < 7 * smaller)
  claim (result == :thousandfold) == (700 * smaller <= larger < 1500 * smaller)

  if not is_off_by(7, value, exact) { return none }
  if is_off_by(700, value, exact) and not is_off_by(1500, value, exact) {
    :thousandfold
  } else {
    :tenfold
  }
}

pub fn is_off_by(factor: Size, value: Fraction, exact: Fraction) -> Bool {
  claim result
    == (value.against(exact) >= factor * exact.against(value)
      or exact.against(value) >= factor * value.against(exact))

  not value.is_below(exact.times(Fraction(factor)))
    or not exact.is_below(value.times(Fraction(factor)))
}

pub fn is_within_percent(percent: Size, value: Fraction, exact: Fraction) -> Bool {
  claim if result and percent <= 10 { is_near(value, exact) }
  claim if is_near(value, exact) and percent >= 10 { result }

  value.distance_to(exact).is_below(exact.times(Fraction(percent, 100)))
}

// Whether rounding `exact` up or down to this many places could account for the difference.
pub fn agrees_to(places: Places, value: Fraction, exact: Fraction) -> Bool {
  spec gap = (value.against(exact) - exact.against(value)).abs()
  claim result == (gap * 10.power(places) < value.bottom.value() * exact.bottom.value())

  value.distance_to(exact).is_below(Fraction(0).next_above(places))
}

// Whether `exact` can be rounded to this value, up or down, to a whole number or a decimal place.
pub fn is_a_rounding(value: Fraction, exact: Fraction) -> Bool {
  for places in 0..trusted_places {
    if value.equals(value.cut_to(places)) { return agrees_to(places, value, exact) }
  }

  agrees_to(trusted_places, value, exact)
}
