import test_tabs { css }
import ../rules/samples { drip, liquid, pump, sevenths }
import ../rules/support { Help }
import ../scenes { enter, open_shown_to_arithmetic, open_on, saved_drill }

with test_tabs

test "each step of help shows more of the working" {
  tab = open_shown_to_arithmetic(drip())
  expect tab.is_focused("Unrounded result") and tab.count(css(".quotient, .prompt b")) == 0
  expect tab.has_text(css(".prompt"), "keep 1 decimal place or more")
  tab.click("More help")
  expect tab.texts(css(".prompt b")) == ["Expect at least 10, and under 100."]
  tab.click("More help")
  expect tab.texts(css(".quotient span")) == ["1,000 × 20", "8 × 60"]
  tab.click("More help")
  expect tab.texts(css(".quotient span")) == ["1,000 × 20", "8 × 60", "20,000", "480"]
}

test "the working is that of her own chain" {
  tab = open_on(liquid(), arithmetic: :mostly_worked)
  for step in ["Dose: 0.37 g", "Contents: 100 mL per bottle", "Total: 15 g per bottle"] {
    tab.click(step)
  }

  tab.click("Flip 15 g over 1 bottle")
  tab.click("Check the chain")
  expect tab.texts(css(".quotient span")) == ["0.37 × 100", "15", "37", "15"]
}

test "a wrong result is told apart by its size" {
  tab = open_shown_to_arithmetic(liquid())
  enter(tab, "Unrounded result", "2.479")
  expect tab.texts(css(".note strong, .note .badge")) == ["Rounded too early", "Near miss"]
  enter(tab, "Unrounded result", "24.67")
  expect tab.texts(css(".note strong, .note .badge")) == ["Tenfold error", "Dangerous error"]
  expect tab.has_text(css(".note"), "about 10 times too large")
  enter(tab, "Unrounded result", "0.0025")
  expect tab.texts(css(".note strong")) == ["Thousandfold slip"]
  expect tab.has_text(css(".note"), "about 1,000 times too small")
  enter(tab, "Unrounded result", "0")
  expect tab.has_text(css(".note"), "no medicine at all")
}

test "a blank, a typo, a rounded result or an undivided one costs nothing" {
  tab = open_shown_to_arithmetic(liquid())
  for text in ["", "2..4", "2,47", "2.5", "37/15"] {
    enter(tab, "Unrounded result", text)
    expect tab.count(css(".note")) == 1 and tab.count(css(".note .badge")) == 0
  }

  enter(tab, "Unrounded result", "2.467")
  expect tab.texts(css(".step-arithmetic .badge, .step-arithmetic .entry"))
    == ["Right first time", "= 2.4666… mL"]
}

const now_divide = "That's right so far. Now divide, and enter a decimal."

test "the exact fraction costs nothing and doesn't pass, at every step of help" {
  tab = open_shown_to_arithmetic(
    sevenths(),
    help: each(Help.alone, :hints, :partly_worked, :mostly_worked),
  )
  untouched = saved_drill(tab)
  for fraction in ["2250/350", "2,250 / 350", "45/7"] {
    enter(tab, "Unrounded result", fraction)
    expect tab.texts(css(".note")) == [now_divide] and saved_drill(tab) == untouched
  }

  enter(tab, "Unrounded result", "6.43")
  expect tab.texts(css(".step-arithmetic .badge")) == ["Right first time"]
}

test "any other fraction is judged by its value" {
  tab = open_shown_to_arithmetic(sevenths(), help: each(Help.alone, :mostly_worked))
  for (fraction, title) in [("50/7", "Miscalculation"), ("450/7", "Tenfold error")] {
    enter(tab, "Unrounded result", fraction)
    expect tab.texts(css(".note strong")) == [title]
  }
}

test "a whole number passes, but not over 1" {
  tab = open_shown_to_arithmetic(pump())
  enter(tab, "Unrounded result", "125/1")
  expect tab.texts(css(".note")) == [now_divide]
  enter(tab, "Unrounded result", "125")
  expect tab.texts(css(".step-arithmetic .badge")) == ["Right first time"]
}

test "a typo isn't told that a fraction would do" {
  tab = open_shown_to_arithmetic(sevenths())
  enter(tab, "Unrounded result", "six")
  expect tab.texts(css(".note")) == ["Enter just a number, such as 12.75."]
}
