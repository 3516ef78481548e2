// Judges the second stage of a problem, which is multiplying the chain out. Nothing is rounded yet.
import ./fraction { Fraction, Places }
import ./numerals { read_numeral }
import ./size {
  agrees_to, is_a_rounding, is_near, is_tenfold_off, is_within_percent, near_miss_percent,
  slip_of_size, trusted_places,
}
import ./slips { Slip }

// Rounding a factor early, such as 1/60 to 0.017, moves a result by about this much at most.
const early_rounding_percent = 3

// What a student got. `places` is none if she left it as a fraction.
pub data Working { value: Fraction, places: Places? }

// `:already_rounded` isn't held against her. She's just asked for more digits.
pub type Verdict = right | already_rounded | wrong(Slip)

// Reads a decimal such as "41.67", or a fraction such as "125/3".
pub fn read_working(text: Str) -> Working? {
  (before, after) = text.cut('/')
  top = try read_numeral(before)
  bottom = after else return Working { value: top.value, places: top.places }
  Working { value: try top.value.over((try read_numeral(bottom)).value), places: none }
}

// A result is right if it's exact. So is a decimal with a place to spare that's within one of its
// last digit, or of its sixth, and is less than a tenth out.
pub spec fn is_right(working: Working, exact: Fraction, final_places: Places) -> Bool {
  value = working.value
  gap = (value.against(exact) - exact.against(value)).abs()
  places = working.places else return gap == 0
  is_within_a_digit = gap * 10.power(min(places, 6)) < value.bottom.value() * exact.bottom.value()
  gap == 0 or (places > final_places and is_within_a_digit and is_near(value, exact))
}

// `final_places` is what the answer will be rounded to in the next stage.
pub fn judge(working: Working, exact: Fraction, final_places: Places) -> Verdict {
  claim if is_tenfold_off(working.value, exact) {
    result is :wrong(slip) and slip.mark == :dangerous
  }

  claim if exact.top.value() > 0 and working.value.equals(exact) { result == :right }
  claim if exact.top.value() > 0 { (result == :right) == is_right(working, exact, final_places) }

  // A number that's a tenth out or more is never let through, or called a near miss.
  claim is_near(working.value, exact) or (result is :wrong(slip) and slip.mark != :near_miss)

  if slip_of_size(working.value, exact) is some(slip) { return :wrong(slip) }
  if working.value.equals(exact) { return :right }
  if not is_within_percent(near_miss_percent, working.value, exact) {
    return :wrong(:miscalculated)
  }

  if working.places is some(places)
      and agrees_to(min(places, trusted_places), working.value, exact) {
    if places > final_places { return :right }
    if places == final_places { return :already_rounded }
  }

  if working.value.equals(exact.rounded(final_places)) { return :already_rounded }
  is_close = is_within_percent(early_rounding_percent, working.value, exact)
  if is_close or is_a_rounding(working.value, exact) { return :wrong(:rounded_early) }
  :wrong(:miscalculated)
}
