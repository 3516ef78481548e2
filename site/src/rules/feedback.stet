// What the page says about work that it doesn't accept.
import ./chain { Tile, units_left, value_of }
import ./facts { Fact }
import ./fraction { Fraction }
import ./problem { Problem }
import ./setup { Diagnosis }
import ./slips { Slip }

// `slip` is none for a nudge that costs nothing, and `fact` is the one whose tiles are at fault.
pub data Feedback { slip: Slip? = none, fact: Fact? = none, text: Text }

pub fn on_setup(diagnosis: Diagnosis, problem: Problem, chain: [Tile]) -> Feedback {
  Diagnosis { slip, fact } = diagnosis
  quoted = "“{fact.written()}”"
  text = match slip {
    :inverted => "{quoted} is a fact that you need, but it's upside down. Flip it."
    :irrelevant =>
      "{quoted} tells you {meaning_of(fact)}. That's true, but this chain doesn't need it."
    :repeated => "{quoted} belongs in the chain only once."
    :thousandfold => "Your number would be 1,000 times too {direction(value_of(chain), problem.exact())}. Look again at {quoted}."
    else => "You still need a fact that tells you {meaning_of(fact)}."
  }

  units = "Your chain leaves {units_left(chain)}, and you want {problem.kind.goal.written()}."
  Feedback { slip, fact, text: "{text} {units}" }
}

fn meaning_of(fact: Fact) -> Text {
  match fact.role {
    :dose => "how much is ordered"
    :given => "how much liquid was given"
    :infusion => "how long the infusion should take"
    :frequency => "how often a dose is due"
    :weight => "what the patient weighs"
    :tubing => "how many drops this tubing makes from each mL"
    :strength => "how strong the medicine is"
    :contents => "how much the container holds"
    :total => "how much medicine is in the whole container"
    :metric | :conversion => "how many {fact.bottom.units[0].symbol} make {fact.top.written()}"
  }
}

fn direction(value: Fraction, exact: Fraction) -> Str {
  if value.is_below(exact) { "small" } else { "large" }
}
