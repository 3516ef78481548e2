// What it costs her to type more than the page can read, as she sees it on the page.
import test_tabs { css, open_tab }
import ./rules/problem { Problem }
import ./rules/samples { amount_given, drip, pump, sevenths }
import ./scenes {
  enter, helps, open_at_arithmetic, open_at_writing, saved_drill, work_up_to_writing, write_answer,
}

with test_tabs

// Enters an answer on a fresh problem, and returns the name of its slip and the advice.
fn slip_in_answer(problem: Problem, answer: Str) -> List<Text> {
  tab = open_at_writing(problem)
  enter(tab, "Your answer", answer)
  note = tab.texts(css(".note strong, .note p"))
  tab.close()
  note
}

fn expect_free_answer(problem: Problem, answer: Str) {
  tab = open_at_writing(problem)
  untouched = saved_drill(tab)
  enter(tab, "Your answer", answer)
  expect tab.has_text(css(".note"), "couldn't be read as a unit") and saved_drill(tab) == untouched
  tab.close()
}

const unit_too_large = "That's about 1,000 times too large. Look at your unit."

test "an extra word doesn't hide a slip in a liquid's unit or its point" {
  expect slip_in_answer(sevenths(), "6.4 L PO") == ["Thousandfold slip", unit_too_large]
  expect slip_in_answer(sevenths(), each("64 mL q4h", "64 mills"))
    == ["Tenfold error", "That's about 10 times too large. Look at the decimal point."]
}

test "an extra word doesn't make the right amount dangerous" {
  for answer in ["6.4 mL PO", "6.4 lots"] { expect_free_answer(sevenths(), answer) }
  for answer in ["400 mcg given", "400 mcg/dose"] { expect_free_answer(amount_given(), answer) }
}

test "an amount that was given is sized in her unit, with an extra word or without" {
  expect slip_in_answer(amount_given(), "400 mcg")[0] == "Wrong unit"
  expect slip_in_answer(amount_given(), "0.4 g given") == ["Thousandfold slip", unit_too_large]
  expect slip_in_answer(amount_given(), "0.4 mcg given")
    == ["Thousandfold slip", "That's about 1,000 times too small. Look at your unit."]
}

test "a rate is sized in her unit only if that's a rate too" {
  expect slip_in_answer(pump(), "125 L/hr IV") == ["Thousandfold slip", unit_too_large]
  for answer in ["0.125 L/hr IV", "1000 mL over 8 hr"] { expect_free_answer(pump(), answer) }
}

fn slip_in_result(problem: Problem, result: Str) -> List<Text> {
  tab = open_at_arithmetic(problem)
  enter(tab, "Unrounded result", result)
  note = tab.texts(css(".note strong, .note p"))
  tab.close()
  note
}

test "words after a result don't hide a slip in its point or its unit" {
  expect slip_in_result(sevenths(), each("64.29 mL", "450/7 mL"))[0] == "Tenfold error"
  expect slip_in_result(sevenths(), "6429 mills")[0] == "Thousandfold slip"
  expect slip_in_result(sevenths(), "6.43 L") == ["Thousandfold slip", unit_too_large]
}

test "a result with words after it costs nothing if it isn't dangerous, and doesn't pass" {
  tab = open_at_arithmetic(sevenths())
  untouched = saved_drill(tab)
  for result in ["6.43 mL", "7.5 mL", "45/7 mL", "0.00643 L"] {
    enter(tab, "Unrounded result", result)
    expect tab.has_text(css(".note"), "Enter just a number") and saved_drill(tab) == untouched
  }
}

test "a tenfold result with a unit after it brings back all the help with the arithmetic" {
  tab = open_at_arithmetic(sevenths())
  for result in ["64.29 mL", "6.43"] { enter(tab, "Unrounded result", result) }
  expect tab.texts(css(".step-arithmetic .badge")) == ["Dangerous error"]
  write_answer(tab)
  tab.click("Next problem")
  expect helps(tab)[1..] == ["Mostly worked", "On your own"]
}

const just_a_number = "Enter just a number, such as 12.75."

test "a comma only groups thousands, and nothing may come before a result or after it" {
  tab = open_at_arithmetic(sevenths())
  untouched = saved_drill(tab)
  for result in ["6,43", "= 6.43", "6.43…"] {
    enter(tab, "Unrounded result", result)
    expect tab.texts(css(".note")) == [just_a_number] and saved_drill(tab) == untouched
  }

  tab.close()
  expect slip_in_result(sevenths(), "6,429")[0] == "Thousandfold slip"
  expect slip_in_result(sevenths(), "2250 mL/350") == [
    "Tenfold error",
    "That's about 400 times too large. Check the decimal point, and that you used every number.",
  ]
}

test "a result's unit is blamed only if it changed the amount" {
  expect slip_in_result(amount_given(), each("402.5", "402.5 mg")) == [
    "Thousandfold slip",
    "That's about 1,000 times too large. Check that each 1,000 was used once, on its own side of the line.",
  ]
  expect slip_in_result(amount_given(), "0.4025 g") == ["Thousandfold slip", unit_too_large]
}

test "the right result in another unit costs nothing, as a decimal or as a fraction" {
  tab = open_at_arithmetic(amount_given())
  untouched = saved_drill(tab)
  for (result, nudge) in [
    ("402.5 mcg", just_a_number),
    ("0.40", "Don't round yet. Give at least one more decimal place."),
    ("805/2 mcg", just_a_number),
  ] {
    enter(tab, "Unrounded result", result)
    expect tab.texts(css(".note")) == [nudge] and saved_drill(tab) == untouched
  }

  enter(tab, "Unrounded result", "0.402")
  expect tab.texts(css(".step-arithmetic .badge")) == ["Right first time"]
}

test "a drip's rate is blamed on its unit only if that changed the amount" {
  for answer in ["42 drops a minute", "2500 gtt/hr IV"] { expect_free_answer(drip(), answer) }
  expect slip_in_answer(drip(), "2500 gtt/hr")[0] == "Wrong unit"
  expect slip_in_answer(drip(), "420 drops a minute")
    == ["Tenfold error", "That's about 10 times too large. Look at the decimal point."]
  expect slip_in_answer(drip(), "42 gtt/hr")
    == ["Tenfold error", "That's about 60 times too small. Look at your unit."]
}

test "a word after the number is still an extra word where the page prints the unit" {
  tab = open_at_writing(sevenths(), help: :mostly_worked)
  untouched = saved_drill(tab)
  expect tab.texts(css(".given-unit")) == ["mL"]
  enter(tab, "Your answer", "6.4 PO")
  expect tab.has_text(css(".note"), "“PO” couldn't be read") and saved_drill(tab) == untouched
  enter(tab, "Your answer", "64 PO")
  expect tab.texts(css(".note strong")) == ["Tenfold error"]
  enter(tab, "Your answer", "6.4")
  expect tab.texts(css(".step-writing .badge, .answer")) == ["Dangerous error", "6.4 mL"]
}

test "tablets that are written as a fraction or a word cost nothing, and don't pass" {
  tab = open_tab("/")
  work_up_to_writing(tab)
  untouched = saved_drill(tab)
  for answer in ["2 1/2 tablets", "3/1 tablets", "three tablets"] {
    enter(tab, "Your answer", answer)
    expect tab.count(css(".note")) == 1 and saved_drill(tab) == untouched
  }

  enter(tab, "Your answer", "3 tabs")
  expect tab.texts(css(".step-writing .badge, .answer")) == ["Right first time", "3 tablets"]
}
