import ./generate { generate }
import ./problem { Kind }
import ./samples { Thousandths, comes_from_rounding }
import ./units { spellings_of }

fn judged(text: Str, exact: Fraction, goal: Goal, places: Places) -> Slip? {
  judge(read_answer(text) else panic("it couldn't be read"), exact, goal, places)
}

// These are 2.4666… mL, 0.4666… mL and 41.666… gtt/min.
fn liquid(text: Str) -> Slip? { judged(text, Fraction(37, 15), :volume, 1) }
fn injection(text: Str) -> Slip? { judged(text, Fraction(7, 15), :volume, 2) }
fn drip(text: Str) -> Slip? { judged(text, Fraction(125, 3), :drip_rate, 0) }

expect liquid(each("2.5 mL", "2.5ml", " 2.5 Milliliters ")) is none
expect drip(each("42 gtt/min", "42 drops per minute", "42 gtts / min")) is none
expect read_answer(each("", "mL", "2.5 spoons", "2,5 mL", "1/2 tablet", "42 gtt/", "-2 mL")) is none

test "faulty rounding is a near miss only while it's small" {
  expect liquid(each("2.4 mL", "2.47 mL", "2.4666 mL")) == :misrounded
  expect drip(each("41 gtt/min", "41.7 gtt/min")) == :misrounded
  expect liquid("2 mL") == :over_rounded
  expect liquid("2.6 mL") == :miscopied
}

test "a wrong number that happens to be close isn't faulty rounding" {
  expect drip(each("42.6 gtt/min", "40.7 gtt/min")) == :miscopied
  expect judged("15.09 mL/hr", Fraction(15), :pump_rate, 1) == :miscopied
}

test "rounding is blamed just when it explains the number" (thousandths: Thousandths) {
  exact = Fraction(thousandths, 1000)
  for places in 0..=2 {
    for step in [1, 10, 100, 1000] {
      for offset in -2..=2 {
        number = (thousandths / step + offset) * step
        if not (thousandths / 2 < number < 2 * thousandths) { continue }
        value = Fraction(number, 1000)
        expected: Slip? = if value.equals(exact.rounded(places)) {
          none
        } else if not comes_from_rounding(number, thousandths) {
          :miscopied
        } else if 10 * (number - thousandths).abs() < thousandths {
          :misrounded
        } else {
          :over_rounded
        }

        expect judged("{value.written()} mL", exact, :volume, places) == expected
      }
    }
  }
}

test "a tenfold error is reported ahead of anything else that's wrong" {
  expect liquid(each("25 mL", "0.25 mL", "24 mL", ".25 mL", "25.0 mL", "25", "25 mg", "0 mL"))
    == :tenfold
  expect injection(each("0 mL", "0.047 mL", "5 mL")) == :tenfold
}

test "a unit can make the right number dangerous" {
  expect liquid(each("2.5 L", "2500 mL")) == :thousandfold
  expect judged("0.3 mcg", Fraction(3, 10), :mass, 2) == :thousandfold
  expect judged("125 mL/min", Fraction(125), :pump_rate, 0) == :tenfold
}

test "kg for mg is a million times too much" {
  expect judged("0.4 kg", Fraction(4, 10), :mass, 2) == :tenfold
}

test "the right amount can still be written wrongly" {
  expect injection(".47 mL") == :bare_point
  expect liquid(each("2.50 mL", "02.5 mL")) == :stray_zero
  expect liquid("2.5") == :no_unit
  expect liquid(each("2.5 mg", "2.5 mL/hr", "0.0025 L")) == :wrong_unit
  expect liquid("2.5 cc") == :abbreviation
}

test "faulty rounding doesn't hide unsafe writing" {
  expect injection(".46 mL") == :bare_point
  expect liquid("2.40 mL") == :stray_zero
}

test "an answer is read as its number and its units" (whole: u16, cents: u8, goal: Goal) {
  number = "{whole}.{(cents % 100).zero_pad(2)}"
  for gap in ["", " ", "  "] {
    for per in ["/", " / ", " per ", " PER "] {
      answer = read_answer("{gap}{number}{gap}{goal.written().replace("/", per)}{gap}")
        else panic("it couldn't be read")
      expect answer.numeral.value.equals(Fraction(100 * Int(whole) + cents % 100, 100))
      expect (answer.numeral.notation == :plain) == (cents % 10 != 0)
      expect answer.unit == goal.unit and answer.per == goal.per and not answer.says_cc
    }
  }
}

const stops: List<Text> = ["", "."]

const dose_endings: List<Text> = [
  "/dose", " / Dose", " per dose", " PER DOSE.", "/dose.", "./dose", ". per dose",
]

fn endings_for(kind: Kind) -> List<Text> {
  if kind is :tablets | :liquid | :injection | :by_weight { stops + dose_endings } else { stops }
}

// Every way to write `unit` in place of the first unit that this kind of problem asks for.
fn ways_to_write(unit: Unit, kind: Kind) -> List<Text> {
  pers: List<Text> = if kind.goal.per is some(per) {
    spellings_of(per).flat_map(word => ["/{word}", " per {word}"])
  } else {
    [""]
  }

  spellings_of(unit).flat_map(word => {
    pers.flat_map(per => endings_for(kind).map(ending => "{word}{per}{ending}"))
  })
}

// What the page makes of an answer.
type Outcome = typo | right | wrong(Slip)

fn outcome_of(number: Fraction, words: Str, problem: Problem) -> Outcome {
  answer = answer_to_judge("{number.written(places: 6)} {words}", problem) else return :typo
  :wrong(judge(answer, problem.exact(), problem.kind.goal, problem.kind.places) else return :right)
}

test "the right answer passes however it's spelled, apart from cc" (kind: Kind, seed: Int) {
  problem = generate(kind, seed)
  for words in ways_to_write(kind.goal.unit, kind) {
    expected: Outcome = if words.starts_with("cc") { :wrong(:abbreviation) } else { :right }
    expect (words, outcome_of(problem.rounded(), words, problem)) == (words, expected)
  }
}

test "no spelling hides a slipped point, or a unit of the wrong size" (kind: Kind, seed: Int) {
  problem = generate(kind, seed)
  for words in ways_to_write(kind.goal.unit, kind) {
    for shift in [Fraction(10), Fraction(1, 10)] {
      outcome = outcome_of(problem.rounded().times(shift), words, problem)
      expect (words, outcome) == (words, :wrong(:tenfold))
    }
  }

  wrong_sizes: List<Unit> = match kind.goal.unit {
    :ml => [:liter]
    :mg => [:mcg, :g]
    else => []
  }

  for words in wrong_sizes.flat_map(unit => ways_to_write(unit, kind)) {
    expect (words, outcome_of(problem.rounded(), words, problem)) == (words, :wrong(:thousandfold))
  }
}

test "any other ending is a typo" {
  others: List<Text> = ["..", "./dose.", "/doses", "/dose/dose", " dose", "per dose", " q4h", "!"]
  for kind in Kind.all {
    problem = generate(kind, 0)
    for ending in (others + dose_endings).filter(it => not endings_for(kind).has(it)) {
      words = "{kind.goal.written()}{ending}"
      expect (words, outcome_of(problem.rounded(), words, problem)) == (words, :typo)
    }

    // An ending only counts after a unit.
    for words in dose_endings + ["."] {
      expect (words, outcome_of(problem.rounded(), words, problem)) == (words, :typo)
    }
  }
}
