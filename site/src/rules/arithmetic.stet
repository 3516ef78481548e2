// Judges the second stage of a problem, which is multiplying the chain out. Nothing is rounded yet.
import ./fraction { Fraction, Places }
import ./numerals { read_numeral }
import ./problem { Problem }
import ./size {
  agrees_to, is_a_rounding, is_near, is_off_by, is_tenfold_off, is_within_percent,
  near_miss_percent, slip_of_size, trusted_places,
}
import ./slips { Slip }
import ./words { Guess, dangerous_guess, number_and_words }

// Rounding a factor early, such as 1/60 to 0.017, moves a result by about this much at most.
const early_rounding_percent = 3

// How a result was typed. A whole number is a decimal with no places, and a decimal or a fraction
// that has words after it is only guessed at.
pub type Form = decimal(Places) | fraction | with_words(Guess)

// What a student got. `number` is as she typed it, whatever unit follows.
pub data Working { number: Fraction, form: Form }

// What the result comes to in the goal's unit.
pub fn Working.amount(self) -> Fraction {
  if @form is :with_words(guess) { guess.amount } else { @number }
}

// `:already_rounded` and `:undivided` aren't held against her. She's just asked for more digits, or
// to divide.
pub type Verdict = right | already_rounded | undivided | wrong(Slip)

// Reads a decimal such as "41.67", or a fraction such as "125/3".
pub fn read_working(text: Str) -> Working? {
  claim if result is some(working) {
    if text.has('/') { working.form is :fraction } else { working.form is :decimal(_) }
  }

  (working, words) = try working_and_words(text)
  if words.is_empty() { working } else { none }
}

fn working_and_words(text: Str) -> (Working, Str)? {
  (top, after_top) = try number_and_words(text)
  if after_top.trim().strip_prefix("/") is some(below_line)
      and number_and_words(below_line) is some((bottom, words)) {
    return (Working { number: try top.value.over(bottom.value), form: :fraction }, words)
  }

  (Working { number: top.value, form: :decimal(top.places) }, after_top)
}

// Returns none for a typo, which costs nothing. A result should have no words after it, but they
// mustn't hide an amount that's dangerous, as in "64.29 mL" or "6.43 L" for 6.43 mL.
pub fn working_to_judge(text: Str, problem: Problem) -> Working? {
  spec as_read = read_working(text)
  claim if as_read is not none { result == as_read }

  // Nothing but a decimal or a whole number, with no words after it, is said to be one.
  claim if result?.form is some(:decimal(_)) {
    read_numeral(text) is not none and not text.has('/')
  }

  claim if as_read is none and result is some(guessed) {
    guessed.form is :with_words(_) and is_off_by(7, guessed.amount(), problem.exact())
  }

  (working, words) = try working_and_words(text)
  if words.is_empty() { return working }

  // A fraction that's only half typed, such as "2250/", has no size yet.
  if words.trim().starts_with("/") and not words.bytes.any(c => c.is_letter()) { return none }
  Working { ..working, form: :with_words(try dangerous_guess(working.number, words, problem)) }
}

// A decimal or a whole number is right if it's exact. So is a decimal with a place to spare that's
// within one of its last digit, or of its sixth, and is less than a tenth out.
pub spec fn is_right(working: Working, exact: Fraction, final_places: Places) -> Bool {
  value = working.number
  gap = (value.against(exact) - exact.against(value)).abs()
  :decimal(places) = working.form else return false
  is_within_a_digit = gap * 10.power(min(places, 6)) < value.bottom.value() * exact.bottom.value()
  gap == 0 or (places > final_places and is_within_a_digit and is_near(value, exact))
}

// `final_places` is what the answer will be rounded to in the next stage.
pub fn judge(working: Working, exact: Fraction, final_places: Places) -> Verdict {
  claim if working.form is :with_words(_) or is_tenfold_off(working.amount(), exact) {
    result is :wrong(slip) and slip.mark == :dangerous
  }

  claim if exact.top.value() > 0 {
    (result == :undivided) == (working.form is :fraction and working.number.equals(exact))
  }

  claim if exact.top.value() > 0 { (result == :right) == is_right(working, exact, final_places) }

  // A number that's a tenth out or more is never let through, or called a near miss.
  claim is_near(working.amount(), exact) or (result is :wrong(slip) and slip.mark != :near_miss)

  if working.form is :with_words(guess) { return :wrong(guess.slip) }
  if slip_of_size(working.number, exact) is some(slip) { return :wrong(slip) }
  if working.number.equals(exact) {
    return if working.form is :fraction { :undivided } else { :right }
  }

  if not is_within_percent(near_miss_percent, working.number, exact) {
    return :wrong(:miscalculated)
  }

  if working.form is :decimal(places)
      and agrees_to(min(places, trusted_places), working.number, exact) {
    if places > final_places { return :right }
    if places == final_places { return :already_rounded }
  }

  if working.number.equals(exact.rounded(final_places)) { return :already_rounded }
  is_close = is_within_percent(early_rounding_percent, working.number, exact)
  if is_close or is_a_rounding(working.number, exact) { return :wrong(:rounded_early) }
  :wrong(:miscalculated)
}
