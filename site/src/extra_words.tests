// What it costs her to type more than the page can read, as she sees it on the page.
import test_tabs { css }
import ./rules/problem { Problem }
import ./rules/samples { amount_given, pump, sevenths }
import ./scenes { enter, open_at_writing, saved_drill }

with test_tabs

// Enters an answer on a fresh problem, and returns the name of its slip and the advice.
fn slip_in_answer(problem: Problem, answer: Str) -> List<Text> {
  tab = open_at_writing(problem)
  enter(tab, "Your answer", answer)
  note = tab.texts(css(".note strong, .note p"))
  tab.close()
  note
}

fn expect_free_answer(problem: Problem, answer: Str) {
  tab = open_at_writing(problem)
  untouched = saved_drill(tab)
  enter(tab, "Your answer", answer)
  expect tab.has_text(css(".note"), "couldn't be read as a unit") and saved_drill(tab) == untouched
  tab.close()
}

const unit_too_large = "That's about 1,000 times too large. Look at your unit."

test "an extra word doesn't hide a slip in a liquid's unit or its point" {
  expect slip_in_answer(sevenths(), "6.4 L PO") == ["Thousandfold slip", unit_too_large]
  expect slip_in_answer(sevenths(), each("64 mL q4h", "64 mills"))
    == ["Tenfold error", "That's about 10 times too large. Look at the decimal point."]
}

test "an extra word doesn't make the right amount dangerous" {
  for answer in ["6.4 mL PO", "6.4 lots"] { expect_free_answer(sevenths(), answer) }
  for answer in ["400 mcg given", "400 mcg/dose"] { expect_free_answer(amount_given(), answer) }
}

test "an amount that was given is sized in her unit, with an extra word or without" {
  expect slip_in_answer(amount_given(), "400 mcg")[0] == "Wrong unit"
  expect slip_in_answer(amount_given(), "0.4 g given") == ["Thousandfold slip", unit_too_large]
  expect slip_in_answer(amount_given(), "0.4 mcg given")
    == ["Thousandfold slip", "That's about 1,000 times too small. Look at your unit."]
}

test "a rate is sized in her unit only if that's a rate too" {
  expect slip_in_answer(pump(), "125 L/hr IV") == ["Thousandfold slip", unit_too_large]
  for answer in ["0.125 L/hr IV", "1000 mL over 8 hr"] { expect_free_answer(pump(), answer) }
}
