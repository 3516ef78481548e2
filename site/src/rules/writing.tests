import ./amounts_with_words { Wording, entries_for }
import ./generate { generate }
import ./problem { Topic }
import ./samples { Thousandths, comes_from_rounding, pump, sevenths }
import ./units { spellings_of }

fn judged(text: Str, exact: Fraction, goal: Goal, places: Places) -> Verdict {
  judge(read_answer(text) else panic("it couldn't be read"), exact, goal, places)
}

// These are 2.4666… mL, 0.4666… mL and 41.666… gtt/min.
fn judge_liquid(text: Str) -> Verdict { judged(text, Fraction(37, 15), :volume, 1) }
fn judge_injection(text: Str) -> Verdict { judged(text, Fraction(7, 15), :volume, 2) }
fn judge_drip(text: Str) -> Verdict { judged(text, Fraction(125, 3), :drip_rate, 0) }

expect judge_liquid(each("2.5 mL", "2.5ml", " 2.5 Milliliters ")) == :right
expect judge_drip(each("42 gtt/min", "42 drops per minute", "42 gtts / min")) == :right
expect read_answer(each("", "mL", "2.5 spoons", "2,5 mL", "1/2 tablet", "42 gtt/", "-2 mL")) is none

test "faulty rounding is a near miss only while it's small" {
  expect judge_liquid(each("2.4 mL", "2.47 mL", "2.4666 mL")) == :wrong(:misrounded)
  expect judge_drip(each("41 gtt/min", "41.7 gtt/min")) == :wrong(:misrounded)
  expect judge_liquid("2 mL") == :wrong(:over_rounded)
  expect judge_liquid("2.6 mL") == :wrong(:miscopied)
}

test "a wrong number that happens to be close isn't faulty rounding" {
  expect judge_drip(each("42.6 gtt/min", "40.7 gtt/min", "40 gtt/min")) == :wrong(:miscopied)
  expect judged("15.09 mL/hr", Fraction(15), :pump_rate, 1) == :wrong(:miscopied)
}

// Every number that one keystroke can make of this one.
fn mistypings(number: Str) -> List<Text> {
  var made = List<Text>()
  for at in 0..number.size {
    made.push(number[..at] + number[at + 1..])
    made.push(number[..at + 1] + number[at..])
    if at > 0 {
      made.push("{number[..at - 1]}{number[at..at + 1]}{number[at - 1..at]}{number[at + 1..]}")
    }
  }

  made.filter(text => text != number)
}

test "rounding is blamed just when it explains the number" (thousandths: Thousandths) {
  exact = Fraction(thousandths, 1000)
  for places in 0..=2 {
    for step in [1, 10, 100, 1000] {
      for offset in -2..=2 {
        number = (thousandths / step + offset) * step
        if not (thousandths / 2 < number < 2 * thousandths) { continue }
        value = Fraction(number, 1000)
        is_mistyped = mistypings(exact.rounded(places).written()).has(value.written())
        expected: Verdict = if value.equals(exact.rounded(places)) {
          :right
        } else if not comes_from_rounding(number, thousandths) {
          if is_mistyped { :typing_slip } else { :wrong(:miscopied) }
        } else if 10 * (number - thousandths).abs() < thousandths {
          :wrong(:misrounded)
        } else {
          :wrong(:over_rounded)
        }

        expect judged("{value.written()} mL", exact, :volume, places) == expected
      }
    }
  }
}

test "a tenfold error is reported ahead of anything else that's wrong" {
  expect judge_liquid(each("25 mL", "0.25 mL", "24 mL", ".25 mL", "25.0 mL", "25", "25 mg", "0 mL"))
    == :wrong(:tenfold)
  expect judge_injection(each("0 mL", "0.047 mL", "5 mL")) == :wrong(:tenfold)
}

test "a unit can make the right number dangerous" {
  expect judge_liquid(each("2.5 L", "2500 mL")) == :wrong(:thousandfold)
  expect judged("0.3 mcg", Fraction(3, 10), :mass, 2) == :wrong(:thousandfold)
  expect judged("125 mL/min", Fraction(125), :pump_rate, 0) == :wrong(:tenfold)
}

test "kg for mg is a million times too much" {
  expect judged("0.4 kg", Fraction(4, 10), :mass, 2) == :wrong(:tenfold)
}

test "the right amount can still be written wrongly" {
  expect judge_injection(".47 mL") == :wrong(:bare_point)
  expect judge_liquid(each("2.50 mL", "02.5 mL")) == :wrong(:stray_zero)
  expect judge_liquid("2.5") == :wrong(:no_unit)
  expect judge_liquid(each("2.5 mg", "2.5 mL/hr", "0.0025 L")) == :wrong(:wrong_unit)
  expect judge_liquid("2.5 cc") == :wrong(:abbreviation)
}

test "faulty rounding doesn't hide unsafe writing" {
  expect judge_injection(".46 mL") == :wrong(:bare_point)
  expect judge_liquid("2.40 mL") == :wrong(:stray_zero)
}

// These are 6.4285… mL, 0.3142… mL and 125 mL/hr.
fn judge_sevenths(text: Str) -> Verdict { judged(text, Fraction(45, 7), :volume, 1) }
fn judge_small_dose(text: Str) -> Verdict { judged(text, Fraction(11, 35), :volume, 2) }
fn judge_pump(text: Str) -> Verdict { judged(text, Fraction(125), :pump_rate, 0) }

test "a number that's one keystroke from the right one is a typing slip" {
  expect judge_drip(each("24 gtt/min", " 24 drops per minute.")) == :typing_slip
  expect judge_sevenths("6.44 mL") == :typing_slip
  expect judge_sevenths(each("4.6 mL", "6.7 mL", "6.444 mL")) == :wrong(:miscopied)
  expect judge_small_dose(each("0.13 mL", "0.1 mL", "0.331 mL")) == :typing_slip
  expect judge_pump(each("152 mL/hr", "215 mL/hr", "25 mL/hr")) == :typing_slip
}

test "a typing slip has the right unit, and is plainly written" {
  expect judge_pump("152 mL") == :wrong(:wrong_unit) and judge_pump("152") == :wrong(:no_unit)
  expect judge_sevenths(each("6.44 cc", "6.440 mL", "06.44 mL")) == :wrong(:miscopied)
  expect judge_small_dose(".31 mL") == :wrong(:bare_point)
  expect judge_small_dose("00.31 mL") == :wrong(:stray_zero)
  expect judged("1.50 mg", Fraction(105, 100), :mass, 2) == :wrong(:miscopied)
}

test "rounding is still rounding when it's one keystroke from the right number" {
  expect judge_small_dose("0.3 mL") == :wrong(:misrounded)
  expect judged("3.33 mL", Fraction(10, 3), :volume, 1) == :wrong(:misrounded)
  expect judge_injection("0.4 mL") == :wrong(:over_rounded)
}

test "a tenfold error is still dangerous when it's one keystroke from the right number" {
  expect judge_sevenths(each("64 mL", "66.4 mL", ".64 mL")) == :wrong(:tenfold)
  expect judge_pump(each("12 mL/hr", "15 mL/hr", "1125 mL/hr", "1255 mL/hr")) == :wrong(:tenfold)
  expect judge_drip(each("4 gtt/min", "422 gtt/min")) == :wrong(:tenfold)
  expect judge_liquid("22.5 mL") == :wrong(:tenfold)
  expect judged("11.9 mL", Fraction(19, 10), :volume, 1) == :typing_slip
}

test "a comma is a keystroke, and the right number may have been meant with one or without" {
  expect judged(each("1,520 mg", "1520 mg", "2150 mg"), Fraction(1250), :mass, 2) == :typing_slip
  expect judged("2,150 mg", Fraction(1250), :mass, 2) == :wrong(:miscopied)
  expect judged("1199 mg", Fraction(199), :mass, 2) == :typing_slip
  expect judged("1,199 mg", Fraction(199), :mass, 2) == :wrong(:miscopied)
}

test "no slip of the thumb passes, hides a tenfold error or is a wrong number" (
  topic: Topic,
  seed: Int,
) {
  problem = generate(topic, seed)
  exact = problem.exact().written(places: 9).replace("…", "").to_float() else panic("it's a number")
  for text in mistypings(problem.rounded().written()) {
    answer = answer_to_judge("{text} {problem.answer_unit()}", problem) else continue
    verdict = judge(answer, problem.exact(), topic.goal, topic.places)
    times = ("0{text}".to_float() else panic("it's a number")) / exact
    expect verdict != :right
    if times >= 10.0 or times <= 0.1 { expect verdict is :wrong(slip) and slip.mark == :dangerous }
    if answer.numeral.notation == :plain { expect verdict != :wrong(:miscopied) }
  }
}

test "an answer is read as its number and its units" (whole: u16, cents: u8, goal: Goal) {
  number = "{whole}.{(cents % 100).zero_pad(2)}"
  for gap in ["", " ", "  "] {
    for per in ["/", " / ", " per ", " PER "] {
      answer = read_answer("{gap}{number}{gap}{goal.written().replace("/", per)}{gap}")
        else panic("it couldn't be read")
      expect answer.numeral.value.equals(Fraction(100 * Int(whole) + cents % 100, 100))
      expect (answer.numeral.notation == :plain) == (cents % 10 != 0)
      expect answer.unit == goal.unit and answer.per == goal.per and not answer.says_cc
    }
  }
}

const stops: List<Text> = ["", "."]

const dose_endings: List<Text> = [
  "/dose", " / Dose", " per dose", " PER DOSE.", "/dose.", "./dose", ". per dose",
]

fn endings_for(topic: Topic) -> List<Text> {
  if topic is :tablets | :liquid | :injection | :by_weight { stops + dose_endings } else { stops }
}

// Every way to write `unit` in place of the first unit that this topic asks for.
fn ways_to_write(unit: Unit, topic: Topic) -> List<Text> {
  pers: List<Text> = if topic.goal.per is some(per) {
    spellings_of(per).flat_map(word => ["/{word}", " per {word}"])
  } else {
    [""]
  }

  spellings_of(unit).flat_map(word => {
    pers.flat_map(per => endings_for(topic).map(ending => "{word}{per}{ending}"))
  })
}

// What the page makes of an answer.
type Outcome = typo | typing_slip | right | wrong(Slip)

fn outcome_of(number: Fraction, words: Str, problem: Problem) -> Outcome {
  outcome_of_text("{number.written(places: 6)} {words}", problem)
}

fn outcome_of_text(text: Str, problem: Problem) -> Outcome {
  answer = answer_to_judge(text, problem) else return :typo
  match judge(answer, problem.exact(), problem.topic.goal, problem.topic.places) {
    :right => :right
    :typing_slip => :typing_slip
    :wrong(slip) => :wrong(slip)
  }
}

test "the right answer passes however it's spelled, apart from cc" (topic: Topic, seed: Int) {
  problem = generate(topic, seed)
  for words in ways_to_write(topic.goal.unit, topic) {
    expected: Outcome = if words.starts_with("cc") { :wrong(:abbreviation) } else { :right }
    expect (words, outcome_of(problem.rounded(), words, problem)) == (words, expected)
  }
}

test "no spelling hides a slipped point, or a unit of the wrong size" (topic: Topic, seed: Int) {
  problem = generate(topic, seed)
  for words in ways_to_write(topic.goal.unit, topic) {
    for shift in [Fraction(10), Fraction(1, 10)] {
      outcome = outcome_of(problem.rounded().times(shift), words, problem)
      expect (words, outcome) == (words, :wrong(:tenfold))
    }
  }

  wrong_sizes: List<Unit> = match topic.goal.unit {
    :ml => [:liter]
    :mg => [:mcg, :g]
    else => []
  }

  for words in wrong_sizes.flat_map(unit => ways_to_write(unit, topic)) {
    expect (words, outcome_of(problem.rounded(), words, problem)) == (words, :wrong(:thousandfold))
  }
}

test "any other ending is a typo" {
  others: List<Text> = ["..", "./dose.", "/doses", "/dose/dose", " dose", "per dose", " q4h", "!"]
  for topic in Topic.all {
    problem = generate(topic, 0)
    for ending in (others + dose_endings).filter(it => not endings_for(topic).has(it)) {
      words = "{topic.goal.written()}{ending}"
      expect (words, outcome_of(problem.rounded(), words, problem)) == (words, :typo)
    }

    // An ending only counts after a unit.
    for words in dose_endings + ["."] {
      expect (words, outcome_of(problem.rounded(), words, problem)) == (words, :typo)
    }
  }
}

test "whatever follows a unit of the right kind, the amount is sized in that unit" (
  topic: Topic,
  seed: Int,
  wording: Wording,
) {
  problem = generate(topic, seed)
  for entry in entries_for(problem, wording) {
    text = "{entry.number.cut_to(18).written(places: 18)}{entry.words}"
    if read_answer(text, is_one_dose: topic.asks_for_one_dose()) is not none { continue }
    expected: Outcome = if entry.slip is some(slip) { :wrong(slip) } else { :typo }
    expect (text, outcome_of_text(text, problem)) == (text, expected)
  }
}

test "a unit counts only as the first whole word, and a rate only with both of its units" {
  for text in [
    "6.4 LPO", "6.4 Lé", "6.4 oral L", "6.4 µL", "64 mills q4h", "6.4 mL x 10", "64. mL", "64,3 mL",
    "450/7 mL",
  ] {
    expect (text, outcome_of_text(text, sevenths())) == (text, :typo)
  }

  expect outcome_of_text(each("6,400 µL", "6.4 L/day", "6.4\u{a0}L"), sevenths())
    == :wrong(:thousandfold)
  expect outcome_of_text(each("64 mL over 10 doses", "64 mg PO"), sevenths()) == :wrong(:tenfold)
  expect outcome_of_text(each("125 L an hour", "125 L/hrIV", "125 L IV", "1000 mL/8 hr"), pump())
    == :typo
  expect outcome_of_text(each("1250 mL IV", "125 mL/min IV"), pump()) == :wrong(:tenfold)
}
