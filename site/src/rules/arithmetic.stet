// Judges the second stage of a problem, which is multiplying the chain out. Nothing is rounded yet.
import ./fraction { Fraction, Places }
import ./numerals { read_numeral }
import ./problem { Problem }
import ./size {
  agrees_to, is_a_rounding, is_near, is_off_by, is_tenfold_off, is_within_percent,
  near_miss_percent, slip_of_size, trusted_places,
}
import ./slips { Slip }
import ./words { number_and_words, unit_to_size_by }

// Rounding a factor early, such as 1/60 to 0.017, moves a result by about this much at most.
const early_rounding_percent = 3

// What a student got, in the goal's unit. `places` is none unless she typed just a decimal or a
// whole number, and `is_converted` is true if a unit that she typed changed the value.
pub data Working { value: Fraction, places: Places?, is_converted: Bool = false }

// `:already_rounded` and `:undivided` aren't held against her. She's just asked for more digits, or
// to divide.
pub type Verdict = right | already_rounded | undivided | wrong(Slip)

// Reads a decimal such as "41.67", or a fraction such as "125/3".
pub fn read_working(text: Str) -> Working? {
  claim if result is some(working) { (working.places is none) == text.has('/') }

  (before, after) = text.cut('/')
  top = try read_numeral(before)
  bottom = after else return Working { value: top.value, places: top.places }
  Working { value: try top.value.over((try read_numeral(bottom)).value), places: none }
}

// Returns none for a typo, which costs nothing. A result should have no words after it, but they
// mustn't hide an amount that's dangerous, as in "64.29 mL" or "6.43 L" for 6.43 mL.
pub fn working_to_judge(text: Str, problem: Problem) -> Working? {
  spec as_read = read_working(text)
  claim if as_read is not none { result == as_read }

  // Nothing but a decimal or a whole number, with no words after it, is said to have places.
  claim if result?.places is not none { read_numeral(text) is not none and not text.has('/') }

  // So a guess never passes, and is never a near miss.
  claim if as_read is none and result is some(guess) { is_off_by(7, guess.value, problem.exact()) }

  if read_working(text) is some(working) { return working }
  (number, words) = try result_and_words(text)

  // A fraction that's only half typed, such as "2250/", has no size yet.
  if words.trim().starts_with("/") and not words.bytes.any(c => c.is_letter()) { return none }

  (unit, per) = try unit_to_size_by(words, problem.topic.goal)
  value = number.times(try problem.topic.goal.size_of(unit, per))
  if slip_of_size(value, problem.exact()) is none { return none }
  Working { value, places: none, is_converted: not value.equals(number) }
}

fn result_and_words(text: Str) -> (Fraction, Str)? {
  (top, after_top) = try number_and_words(text)
  below_line = after_top.trim().strip_prefix("/") else return (top.value, after_top)
  (bottom, words) = number_and_words(below_line) else return (top.value, after_top)
  (try top.value.over(bottom.value), words)
}

// A decimal or a whole number is right if it's exact. So is a decimal with a place to spare that's
// within one of its last digit, or of its sixth, and is less than a tenth out.
pub spec fn is_right(working: Working, exact: Fraction, final_places: Places) -> Bool {
  value = working.value
  gap = (value.against(exact) - exact.against(value)).abs()
  places = working.places else return false
  is_within_a_digit = gap * 10.power(min(places, 6)) < value.bottom.value() * exact.bottom.value()
  gap == 0 or (places > final_places and is_within_a_digit and is_near(value, exact))
}

// `final_places` is what the answer will be rounded to in the next stage.
pub fn judge(working: Working, exact: Fraction, final_places: Places) -> Verdict {
  claim if is_tenfold_off(working.value, exact) {
    result is :wrong(slip) and slip.mark == :dangerous
  }

  claim if exact.top.value() > 0 and working.value.equals(exact) {
    result == if working.places is none { :undivided } else { :right }
  }

  claim if exact.top.value() > 0 { (result == :right) == is_right(working, exact, final_places) }

  // A number that's a tenth out or more is never let through, or called a near miss.
  claim is_near(working.value, exact) or (result is :wrong(slip) and slip.mark != :near_miss)

  if slip_of_size(working.value, exact) is some(slip) { return :wrong(slip) }
  if working.value.equals(exact) {
    return if working.places is none { :undivided } else { :right }
  }

  if not is_within_percent(near_miss_percent, working.value, exact) {
    return :wrong(:miscalculated)
  }

  if working.places is some(places)
      and agrees_to(min(places, trusted_places), working.value, exact) {
    if places > final_places { return :right }
    if places == final_places { return :already_rounded }
  }

  if working.value.equals(exact.rounded(final_places)) { return :already_rounded }
  is_close = is_within_percent(early_rounding_percent, working.value, exact)
  if is_close or is_a_rounding(working.value, exact) { return :wrong(:rounded_early) }
  :wrong(:miscalculated)
}
