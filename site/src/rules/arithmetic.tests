import ./amounts_with_words { Wording, entries_for }
import ./generate { generate }
import ./problem { Problem, Topic }
import ./samples { Thousandths, comes_from_rounding, pump, sevenths }

// The chain comes to 2.4666…, and will be rounded to the tenth.
fn verdict_on(text: Str) -> Verdict? { judge(try read_working(text), Fraction(37, 15), 1) }

test "a decimal with a place to spare is right" {
  expect verdict_on(each("2.46", "2.47", "2.4667")) == :right
  expect verdict_on("2.4666666666666663") == :right
}

expect verdict_on(each("37/15", "370 / 150", "0.37/0.15")) == :undivided
expect verdict_on(each("2.5", "5/2")) == :already_rounded
expect verdict_on(each("2.479", "2.45", "37/14.9")) == :wrong(:rounded_early)
expect verdict_on(each("2", "2.66", "0.405", "12.33")) == :wrong(:miscalculated)
expect verdict_on(each("24.67", "25", "0.246", "0.2", "246.7", "0")) == :wrong(:tenfold)
expect verdict_on(each("2,466.7", "2500", "0.002", "0.37/150")) == :wrong(:thousandfold)
expect verdict_on(each("", "5/0", "5/", "1/2/3", "two")) is none

test "the final answer isn't a slip even if rounding made it shorter" {
  working = read_working("3") else panic("it's a number")
  expect judge(working, Fraction(298, 100), 1) == :already_rounded
}

test "a right result that's rounded to too few places isn't a miscalculation" {
  working = read_working("0.5") else panic("it's a number")
  expect judge(working, Fraction(7, 15), 2) == :wrong(:rounded_early)
}

test "a close result is a mistake just when rounding can't explain it" (thousandths: Thousandths) {
  for places in 0..=2 {
    for step in [1, 10, 100, 1000] {
      for offset in -2..=2 {
        number = (thousandths / step + offset) * step
        gap = (number - thousandths).abs()
        if 10 * gap >= thousandths { continue }
        working = read_working(Fraction(number, 1000).written()) else panic("it's a number")
        verdict = judge(working, Fraction(thousandths, 1000), places)
        is_mistake = verdict is :wrong(slip) and slip.mark != :near_miss

        // Rounding one of the factors can explain up to 3%.
        is_explained = comes_from_rounding(number, thousandths) or 100 * gap < 3 * thousandths
        expect (number, is_mistake) == (number, not is_explained)
      }
    }
  }
}

test "a fraction is read as its top over its bottom" (top: u16, tenths: u16) {
  working = read_working("{top}/{tenths / 10}.{tenths % 10}")
  if tenths == 0 {
    expect working is none
  } else {
    expect working?.number.equals(Fraction(10 * Int(top), tenths)) == true
    expect working?.form is some(:fraction)
  }
}

// What the page makes of a result. It's none for one that isn't judged, which costs nothing.
fn outcome_of(text: Str, problem: Problem) -> Verdict? {
  judge(try working_to_judge(text, problem), problem.exact(), problem.topic.places)
}

test "whatever follows a unit of the right kind, a decimal or a fraction is sized in that unit" (
  topic: Topic,
  seed: Int,
  wording: Wording,
) {
  problem = generate(topic, seed)
  for entry in entries_for(problem, wording) {
    (top, bottom) = (entry.number.top.decimal(), entry.number.bottom.decimal())
    expected: Verdict? = entry.slip.map(slip => Verdict.wrong(slip))
    for number in [
      entry.number.cut_to(18).written(places: 18),
      "{top}/{bottom}",
      "{top} / {bottom}",
    ] {
      text = "{number}{entry.words}"
      expect (text, outcome_of(text, problem)) == (text, expected)
    }
  }
}

test "with no unit of the right kind, a result is sized as it stands, unless more digits follow" {
  expect outcome_of(each("64.29 mills", "64.29/dose", "64.2857…", "450/7 mg"), sevenths())
    == :wrong(:tenfold)
  expect outcome_of(each("6.43 lots", "45/7 mills", "450 x 5 / 350", "64.29 mills q4h"), sevenths())
    is none
  expect outcome_of(each("1000 mL over 8 hr", "1000 mL/8 hr"), pump()) is none
}

test "a fraction that's half typed, or can't be read, isn't sized by its top" {
  expect outcome_of(
    each("2250/", "2250 / ", "2250/.", "2250/7/", "2250/7/50", "2250/0 mL", "2250/3,50 mL"),
    sevenths(),
  ) is none
}
