// The words after a number. Even if they can't all be read, they mustn't hide a dangerous error.
import unicode
import ./fraction { Fraction }
import ./numerals { Numeral, read_numeral }
import ./problem { Goal, Problem }
import ./size { is_off_by, slip_of_size }
import ./slips { Slip }
import ./units { Unit, read_unit }

const number_characters = ascii_set("0123456789.,")

// The words are just as she typed them. Returns none if the number can't be read.
pub fn number_and_words(text: Str) -> (Numeral, Str)? {
  line = text.trim()
  number_end = line.bytes.skip(0, number_characters)
  (try read_numeral(line[..number_end]), line[number_end..])
}

// What a number is taken to mean when the words after it can't be read. `amount` is in the goal's
// unit. Only a dangerous guess is ever made, so a guess never passes and is never a near miss.
pub type Guess {
  pub readonly unit: Unit,
  pub readonly per: Unit?,
  pub readonly amount: Fraction,
  pub readonly slip: Slip,
}
  claim @slip.mark == :dangerous

// Both stages that take a number fall back on this. It's none if the words hide no dangerous error,
// and then they cost her nothing.
pub fn dangerous_guess(number: Fraction, words: Str, problem: Problem) -> Guess? {
  claim if result is some(guess) { is_off_by(7, guess.amount, problem.exact()) }

  (unit, per) = try unit_to_size_by(words, problem.topic.goal)
  amount = problem.topic.goal.amount_of(number, unit, per)
  Guess { unit, per, amount, slip: try slip_of_size(amount, problem.exact()) }
}

// Returns none if the number shouldn't be sized at all. One that's sized as it stands has the
// goal's own unit.
fn unit_to_size_by(words: Str, goal: Goal) -> (Unit, Unit?)? {
  if leading_unit(words.lower_ascii(), goal) is some((unit, per))
      and goal.size_of(unit, per) is not none {
    return (unit, per)
  }

  // If more digits follow, as in "1000 mL over 8 hr", the first number isn't her answer.
  if words.bytes.any(c => c.is_digit()) { none } else { (goal.unit, goal.per) }
}

// A second unit is read only where a rate is asked for, so "mcg/dose" begins with mcg.
fn leading_unit(words: Str, goal: Goal) -> (Unit, Unit?)? {
  (first, rest) = first_word(words)
  unit = try read_unit(first)
  if goal.per is none { return (unit, none) }

  (second, after_second) = first_word(rest)
  below_line = if second == "per" { after_second } else { try unicode.trim(rest).strip_prefix("/") }
  (unit, try read_unit(first_word(below_line).0))
}

// A word is a run of letters, so "lots" doesn't begin with L.
fn first_word(words: Str) -> (Str, Str) {
  unicode.split_prefix_where(unicode.trim(words), unicode.is_letter)
}
