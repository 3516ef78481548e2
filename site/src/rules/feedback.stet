// What the page says about work that it doesn't accept.
import ./arithmetic { Working }
import ./chain { Tile, units_left, value_of }
import ./facts { Fact }
import ./fraction { Fraction }
import ./problem { Problem, Topic }
import ./setup { Diagnosis }
import ./slips { Slip }
import ./words { number_and_words }
import ./worked { decade_of }
import ./writing { Answer }

// `slip` is none for a nudge that costs nothing, and `fact` is the one whose tiles are at fault.
pub data Feedback { slip: Slip? = none, fact: Fact? = none, text: Text }

pub fn on_setup(verdict: setup.Verdict, problem: Problem, chain: [Tile]) -> Feedback? {
  match verdict {
    :right => none
    :unfinished if chain.is_empty() => Feedback {
      text: "Pick a fact from the order or the label first.",
    }
    :unfinished => Feedback { text: "The chain isn't finished. Fill the gap first." }
    :wrong(diagnosis) => on_wrong_chain(diagnosis, problem, chain)
  }
}

fn on_wrong_chain(diagnosis: Diagnosis, problem: Problem, chain: [Tile]) -> Feedback {
  Diagnosis { slip, fact, upside_down } = diagnosis
  quoted = "“{fact.written()}”"
  text = match slip {
    :inverted => "{quoted} is a fact that you need, but it's upside down. Flip it."
    :irrelevant =>
      "{quoted} tells you {meaning_of(fact)}. That's true, but this chain doesn't need it."
    :repeated => "{quoted} belongs in the chain only once."
    :thousandfold => {
      (value, exact) = (value_of(chain), problem.exact())
      times = times_out(value, exact) else panic("no tile has a zero")
      advice = if upside_down is some(tile) {
        "{quoted} is upside down. Flip it, so that {tile.bottom().written()} is on top."
      } else {
        "Look again at {quoted}."
      }

      "Your number would be {times.written()} times too {direction(value, exact)}. {advice}"
    }
    else => "You still need a fact that tells you {meaning_of(fact)}."
  }

  units = "Your chain leaves {units_left(chain)}, and you want {problem.topic.goal.written()}."
  Feedback { slip, fact, text: "{text} {units}" }
}

fn meaning_of(fact: Fact) -> Text {
  match fact.role {
    :dose => "how much is ordered"
    :given => "how much liquid was given"
    :infusion => "how long the infusion should take"
    :frequency => "how often a dose is due"
    :weight => "what the patient weighs"
    :tubing => "how many drops this tubing makes from each mL"
    :strength => "how strong the medicine is"
    :contents => "how much the container holds"
    :total => "how much medicine is in the whole container"
    :metric | :conversion => "how many {fact.bottom.units[0].symbol} make {fact.top.written()}"
  }
}

pub fn on_arithmetic(verdict: arithmetic.Verdict, working: Working, exact: Fraction) -> Feedback? {
  slip = match verdict {
    :right => return none
    :already_rounded => return Feedback {
      text: "Don't round yet. Give at least one more decimal place.",
    }
    :undivided => return Feedback { text: "That's right so far. Now divide, and enter a decimal." }
    :wrong(slip) => slip
  }

  text: Text = match slip {
    :tenfold | :thousandfold => {
      advice = if slip == :thousandfold {
        "Check that each 1,000 was used once, on its own side of the line."
      } else {
        "Check the decimal point, and that you used every number."
      }

      on_size(working.number, working.amount(), exact, advice)
    }
    :rounded_early => "That's close, but not exact. Did you round on the way? Multiply everything first, and divide once."
    else => "That isn't what the chain comes to. Multiply across the top, then across the bottom, and divide the top by the bottom."
  }

  Feedback { slip, text }
}

pub fn on_writing(verdict: writing.Verdict, answer: Answer, problem: Problem) -> Feedback? {
  slip = match verdict {
    :right => return none
    :typing_slip => return Feedback { text: "That looks like a typing slip. Check what you typed." }
    :wrong(slip) => slip
  }

  (goal, exact) = (problem.topic.goal, problem.exact())
  rule = rounding_rule(problem.topic)
  text: Text = match slip {
    :tenfold | :thousandfold =>
      on_size(answer.numeral.value, answer.amount_in(goal), exact, "Look at the decimal point.")
    :bare_point => "Put a zero before the point. If the point is missed, .5 is read as 5."
    :stray_zero => "Leave off a zero that isn't needed. If the point is missed, 5.0 is read as 50."
    :no_unit => "A number alone isn't an answer. Write its unit after it."
    :wrong_unit => "The question asks for {goal.written()}, which is what your chain left."
    :abbreviation => "Write mL. In handwriting, cc can be read as 00, or as U for units."
    :misrounded if answer.numeral.places == problem.topic.places => "You rounded the wrong way. Look only at the next digit: 5 or more rounds up, and 4 or less rounds down."
    :misrounded => "You rounded to the wrong place. {rule}"
    :over_rounded => "That changes the amount by a tenth or more. {rule}"
    else => "The chain came to {exact.written()}, so start from that. {rule}"
  }

  Feedback { slip, text }
}

// These are the nudges for a result or an answer that can't be read, and isn't dangerous.
pub fn on_unread_result() -> Feedback { Feedback { text: "Enter just a number, such as 12.75." } }

pub fn on_unread_answer(text: Str) -> Feedback {
  how = "Write a decimal number and then its unit, such as 12.5 mg."
  (_, words) = number_and_words(text) else return Feedback { text: how }
  Feedback { text: "“{words.trim()}” couldn't be read as a unit. {how}" }
}

pub fn rounding_rule(topic: Topic) -> Str {
  if topic == :tablets {
    return "These tablets are scored, so a half is written as 0.5."
  }

  match topic.places {
    0 => "Round to the nearest whole number."
    1 => "Round to the nearest tenth."
    else => "Round to the nearest hundredth."
  }
}

// Her unit is to blame if it made the amount differ from the number that she typed.
fn on_size(number: Fraction, amount: Fraction, exact: Fraction, advice_on_number: Str) -> Text {
  advice = if amount.equals(number) { advice_on_number } else { "Look at your unit." }
  "{size_of_error(amount, exact)} {advice}"
}

fn size_of_error(value: Fraction, exact: Fraction) -> Text {
  times = times_out(value, exact) else return "That would be no medicine at all."
  "That's about {to_one_figure(times).written()} times too {direction(value, exact)}."
}

// Returns none if the value is zero.
fn times_out(value: Fraction, exact: Fraction) -> Fraction? {
  if value.is_below(exact) { exact.over(value) } else { value.over(exact) }
}

fn to_one_figure(number: Fraction) -> Fraction {
  (unit, _) = decade_of(number)
  figure = number.over(unit) else panic("a power of ten isn't zero")
  figure.rounded(0).times(unit)
}

fn direction(value: Fraction, exact: Fraction) -> Str {
  if value.is_below(exact) { "small" } else { "large" }
}
