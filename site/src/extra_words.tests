// What it costs her to type more than the page can read, as she sees it on the page.
import test_tabs { css }
import ./rules/problem { Problem }
import ./rules/samples { amount_given, pump, sevenths }
import ./scenes { enter, helps, open_at_arithmetic, open_at_writing, saved_drill, write_answer }

with test_tabs

// Enters an answer on a fresh problem, and returns the name of its slip and the advice.
fn slip_in_answer(problem: Problem, answer: Str) -> List<Text> {
  tab = open_at_writing(problem)
  enter(tab, "Your answer", answer)
  note = tab.texts(css(".note strong, .note p"))
  tab.close()
  note
}

fn expect_free_answer(problem: Problem, answer: Str) {
  tab = open_at_writing(problem)
  untouched = saved_drill(tab)
  enter(tab, "Your answer", answer)
  expect tab.has_text(css(".note"), "couldn't be read as a unit") and saved_drill(tab) == untouched
  tab.close()
}

const unit_too_large = "That's about 1,000 times too large. Look at your unit."

test "an extra word doesn't hide a slip in a liquid's unit or its point" {
  expect slip_in_answer(sevenths(), "6.4 L PO") == ["Thousandfold slip", unit_too_large]
  expect slip_in_answer(sevenths(), each("64 mL q4h", "64 mills"))
    == ["Tenfold error", "That's about 10 times too large. Look at the decimal point."]
}

test "an extra word doesn't make the right amount dangerous" {
  for answer in ["6.4 mL PO", "6.4 lots"] { expect_free_answer(sevenths(), answer) }
  for answer in ["400 mcg given", "400 mcg/dose"] { expect_free_answer(amount_given(), answer) }
}

test "an amount that was given is sized in her unit, with an extra word or without" {
  expect slip_in_answer(amount_given(), "400 mcg")[0] == "Wrong unit"
  expect slip_in_answer(amount_given(), "0.4 g given") == ["Thousandfold slip", unit_too_large]
  expect slip_in_answer(amount_given(), "0.4 mcg given")
    == ["Thousandfold slip", "That's about 1,000 times too small. Look at your unit."]
}

test "a rate is sized in her unit only if that's a rate too" {
  expect slip_in_answer(pump(), "125 L/hr IV") == ["Thousandfold slip", unit_too_large]
  for answer in ["0.125 L/hr IV", "1000 mL over 8 hr"] { expect_free_answer(pump(), answer) }
}

fn slip_in_result(problem: Problem, result: Str) -> List<Text> {
  tab = open_at_arithmetic(problem)
  enter(tab, "Unrounded result", result)
  note = tab.texts(css(".note strong, .note p"))
  tab.close()
  note
}

test "words after a result don't hide a slip in its point or its unit" {
  expect slip_in_result(sevenths(), each("64.29 mL", "450/7 mL"))[0] == "Tenfold error"
  expect slip_in_result(sevenths(), "6429 mills")[0] == "Thousandfold slip"
  expect slip_in_result(sevenths(), "6.43 L") == ["Thousandfold slip", unit_too_large]
}

test "a result with words after it costs nothing if it isn't dangerous, and doesn't pass" {
  tab = open_at_arithmetic(sevenths())
  untouched = saved_drill(tab)
  for result in ["6.43 mL", "7.5 mL", "45/7 mL", "0.00643 L"] {
    enter(tab, "Unrounded result", result)
    expect tab.has_text(css(".note"), "Enter just a number") and saved_drill(tab) == untouched
  }
}

test "a tenfold result with a unit after it brings back all the help with the arithmetic" {
  tab = open_at_arithmetic(sevenths())
  for result in ["64.29 mL", "6.43"] { enter(tab, "Unrounded result", result) }
  expect tab.texts(css(".step-arithmetic .badge")) == ["Dangerous error"]
  write_answer(tab)
  tab.click("Next problem")
  expect helps(tab)[1..] == ["Mostly worked", "On your own"]
}
