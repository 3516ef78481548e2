// How far a number is from the right one. Both stages that take a number ask this first.
import ./fraction { Fraction, Places }
import ./slips { Slip }

// Whether one of two numbers is at least ten times the other.
pub spec fn is_tenfold_off(value: Fraction, right: Fraction) -> Bool {
  value.against(right) >= 10 * right.against(value)
    or right.against(value) >= 10 * value.against(right)
}

// A slipped decimal point often comes with some rounding, as in 13 for 1.33. So each band reaches
// well to either side of its power of ten.
pub fn slip_of_size(value: Fraction, exact: Fraction) -> Slip? {
  claim if is_tenfold_off(value, exact) { result is not none }
  claim if result is some(slip) { slip.mark == :dangerous }

  if not is_off_by(7, value, exact) { return none }
  if is_off_by(700, value, exact) and not is_off_by(1500, value, exact) {
    :thousandfold
  } else {
    :tenfold
  }
}

fn is_off_by(factor: Size, value: Fraction, exact: Fraction) -> Bool {
  not value.is_below(exact.times(Fraction(factor)))
    or not exact.is_below(value.times(Fraction(factor)))
}

pub fn is_within_percent(percent: Size, value: Fraction, exact: Fraction) -> Bool {
  value.distance_to(exact).is_below(exact.times(Fraction(percent, 100)))
}

// Whether rounding `exact` up or down to this many places could account for the difference.
pub fn agrees_to(places: Places, value: Fraction, exact: Fraction) -> Bool {
  value.distance_to(exact).is_below(Fraction(0).next_above(places))
}
