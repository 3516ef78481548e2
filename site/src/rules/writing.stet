// Judges the last stage of a problem, which is rounding the answer and writing it safely.
import ./fraction { Fraction, Places }
import ./keystrokes { is_mistyping, is_one_keystroke_from }
import ./numerals { Numeral }
import ./problem { Goal, Problem }
import ./size {
  is_a_rounding, is_near, is_off_by, is_tenfold_off, is_within_percent, near_miss_percent,
  rounding_stays_within_double, slip_of_size,
}
import ./slips { Slip }
import ./units { Unit, read_unit }
import ./words { dangerous_guess, number_and_words }

pub data Answer { numeral: Numeral, unit: Unit? = none, per: Unit? = none, says_cc: Bool = false }

// A typing slip doesn't pass, but it isn't held against her. She's just asked to check it.
pub type Verdict = right | typing_slip | wrong(Slip)

// Reads an answer such as "2.5 mL" or "42 drops per minute".
pub fn read_answer(text: Str, is_one_dose: Bool = false) -> Answer? {
  (numeral, words) = try number_and_words(text)
  if words.is_empty() { return Answer { numeral } }

  spelled = words.lower_ascii().replace(" per ", "/")
  (top, bottom) = without_ending(spelled, is_one_dose).cut('/')
  per = if bottom is some(word) { some(try read_unit(word.trim())) } else { none }
  Answer { numeral, unit: try read_unit(top.trim()), per, says_cc: top.trim() == "cc" }
}

// One full stop is ignored, whether it comes before a "/dose" or after it.
fn without_ending(words: Str, is_one_dose: Bool) -> Str {
  if not is_one_dose { return without_stop(words) }
  if words.ends_with(".") {
    without_dose(without_stop(words))
  } else {
    without_stop(without_dose(words))
  }
}

fn without_stop(words: Str) -> Str { words.strip_suffix(".") else words }

fn without_dose(words: Str) -> Str {
  (unit, per) = words.cut_last('/')
  if per?.trim() == "dose" { unit.trim() } else { words }
}

// Returns none for a typo, which costs nothing. But words that can't be read mustn't hide an amount
// that's dangerous, as in "25 mills" or "2.5 L PO" for 2.5 mL, so that's returned without them.
pub fn answer_to_judge(text: Str, problem: Problem) -> Answer? {
  spec as_read = read_answer(text, is_one_dose: problem.topic.asks_for_one_dose())
  claim if as_read is not none { result == as_read }

  // So a guess never passes, and is never a near miss.
  claim if as_read is none and result is some(guess) {
    guess.unit is not none and is_off_by(7, guess.amount_in(problem.topic.goal), problem.exact())
  }

  if read_answer(text, is_one_dose: problem.topic.asks_for_one_dose()) is some(answer) {
    return answer
  }

  (numeral, words) = try number_and_words(text)
  guess = try dangerous_guess(numeral.value, words, problem)
  Answer { numeral, unit: guess.unit, per: guess.per }
}

// A unit as so many of the smallest one that measures the same thing. There's no `else`, so a new
// unit has to be given its size. No answer is read as lb.
spec fn measure_of(unit: Unit?) -> (Unit?, Int) {
  match unit {
    some(:mcg) => (:mcg, 1)
    some(:mg) => (:mcg, 1000)
    some(:g) => (:mcg, 1_000_000)
    some(:kg) => (:mcg, 1_000_000_000)
    some(:ml) => (:ml, 1)
    some(:liter) => (:ml, 1000)
    some(:minute) => (:minute, 1)
    some(:hour) => (:minute, 60)
    some(:lb | :drop | :tablet | :dose | :bottle | :vial | :bag) | none => (unit, 1)
  }
}

// What an answer's units multiply and divide its number by.
spec fn scale_of(answer: Answer, goal: Goal) -> (Int, Int) {
  (unit, per) = (measure_of(answer.unit), measure_of(answer.per))
  (goal_unit, goal_per) = (measure_of(goal.unit), measure_of(goal.per))
  if unit.0 != goal_unit.0 or per.0 != goal_per.0 { return (1, 1) }
  (unit.1 * goal_per.1, goal_unit.1 * per.1)
}

// What someone who followed the answer would give, in the goal's unit. So "2.5 L" is 2,500 mL.
pub fn Answer.amount_in(self, goal: Goal) -> Fraction {
  spec scale = scale_of(self, goal)
  claim result.against(@numeral.value) * scale.1 == @numeral.value.against(result) * scale.0

  goal.amount_of(@numeral.value, @unit, @per)
}

// Whether a number is a typing slip, given that its unit is right. Being seven times out is a
// tenfold error, however few keystrokes it took.
pub spec fn is_typing_slip(numeral: Numeral, exact: Fraction, places: Places) -> Bool {
  (value, right) = (numeral.value, exact.rounded(places))
  numeral.notation == :plain
    and not value.equals(right)
    and (is_mistyping(numeral.text, right.written())
      or is_mistyping(numeral.text, right.written().replace(",", "")))
    and not is_a_rounding(value, exact)
    and value.against(exact) < 7 * exact.against(value)
    and exact.against(value) < 7 * value.against(exact)
}

pub fn judge(answer: Answer, exact: Fraction, goal: Goal, places: Places) -> Verdict {
  spec amount = answer.amount_in(goal)
  spec has_right_unit = answer.unit == goal.unit and answer.per == goal.per and not answer.says_cc
  spec is_right = has_right_unit
    and answer.numeral.notation == :plain
    and answer.numeral.value.equals(exact.rounded(places))
  claim if result == :right { is_right }

  // A right answer is accepted, unless the dose is so small that it rounds to nothing.
  claim if is_right and answer.numeral.value.top.value() > 0 { result == :right }
  claim if is_tenfold_off(amount, exact) { result is :wrong(slip) and slip.mark == :dangerous }
  claim (result == :typing_slip)
    == (has_right_unit and is_typing_slip(answer.numeral, exact, places))

  // Whatever is called a near miss has the right unit, and is less than a tenth out.
  claim if result is :wrong(slip) and slip.mark == :near_miss {
    has_right_unit and is_near(answer.numeral.value, exact)
  }

  rounded = exact.rounded(places)
  proof rounding_stays_within_double(answer.numeral.value, exact, places)

  if slip_of_size(answer.amount_in(goal), exact) is some(slip) { return :wrong(slip) }
  if answer.unit is none { return :wrong(:no_unit) }
  if answer.unit != goal.unit or answer.per != goal.per { return :wrong(:wrong_unit) }

  number_slip = if answer.numeral.value.equals(rounded) {
    none
  } else {
    some(slip_of_number(answer.numeral.value, exact))
  }

  // Only a wrong number is forgiven, and never faulty rounding or a dangerous error.
  if number_slip == :miscopied and looks_mistyped(answer, rounded) { return :typing_slip }
  if number_slip is some(slip) and slip.mark != :near_miss { return :wrong(slip) }

  // Unsafe writing comes before a near miss, which would otherwise hide it.
  match answer.numeral.notation {
    :bare_point => :wrong(:bare_point)
    :trailing_zero | :padded => :wrong(:stray_zero)
    :plain if answer.says_cc => :wrong(:abbreviation)
    :plain => if number_slip is some(slip) { :wrong(slip) } else { :right }
  }
}

fn looks_mistyped(answer: Answer, right: Fraction) -> Bool {
  if answer.numeral.notation != :plain or answer.says_cc { return false }

  // The right number may be typed with its commas or without them.
  (typed, meant) = (answer.numeral.text, right.written())
  is_one_keystroke_from(typed, meant) or is_one_keystroke_from(typed, meant.replace(",", ""))
}

fn slip_of_number(value: Fraction, exact: Fraction) -> Slip {
  if not is_a_rounding(value, exact) { return :miscopied }
  if is_within_percent(near_miss_percent, value, exact) { :misrounded } else { :over_rounded }
}
