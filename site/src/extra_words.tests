// What it costs her to type more than the page can read, as she sees it on the page.
import random
import test_tabs { BrowserTab, css, open_tab }
import ./rules/samples { amount_given, drip, liquid, pump, sevenths }
import ./scenes {
  enter, free_reply_to, helps, open_shown_to_arithmetic, open_shown_to_writing, reply_to,
  work_up_to_writing, write_answer,
}

with test_tabs

fn expect_unread_answer(tab: BrowserTab, answer: Str) {
  expect free_reply_to(tab, answer)[0].contains("couldn't be read as a unit")
}

const unit_too_large = "That's about 1,000 times too large. Look at your unit."
const just_a_number = "Enter just a number, such as 12.75."

test "an extra word doesn't hide a slip in a liquid's unit or its point" {
  tab = open_shown_to_writing(sevenths())
  expect reply_to(tab, "6.4 L PO") == ["Thousandfold slip", unit_too_large]
  expect reply_to(tab, each("64 mL q4h", "64 mills"))
    == ["Tenfold error", "That's about 10 times too large. Look at the decimal point."]
}

test "an extra word doesn't make the right amount dangerous" {
  for (problem, answer) in [
    (sevenths(), "6.4 mL PO"),
    (sevenths(), "6.4 lots"),
    (amount_given(), "400 mcg given"),
    (amount_given(), "400 mcg/dose"),
  ] {
    tab = open_shown_to_writing(problem)
    expect_unread_answer(tab, answer)
    tab.close()
  }
}

test "an amount that was given is sized in her unit, with an extra word or without" {
  tab = open_shown_to_writing(amount_given())
  expect reply_to(tab, "400 mcg")[0] == "Wrong unit"
  expect reply_to(tab, "0.4 g given") == ["Thousandfold slip", unit_too_large]
  expect reply_to(tab, "0.4 mcg given")
    == ["Thousandfold slip", "That's about 1,000 times too small. Look at your unit."]
}

test "a rate is sized in her unit only if that's a rate too" {
  tab = open_shown_to_writing(pump())
  expect_unread_answer(tab, each("0.125 L/hr IV", "1000 mL over 8 hr"))
  expect reply_to(tab, "125 L/hr IV") == ["Thousandfold slip", unit_too_large]
}

test "words after a result don't hide a slip in its point or its unit" {
  tab = open_shown_to_arithmetic(sevenths())
  expect reply_to(tab, each("64.29 mL", "450/7 mL"))[0] == "Tenfold error"
  expect reply_to(tab, "6429 mills")[0] == "Thousandfold slip"
  expect reply_to(tab, "6.43 L") == ["Thousandfold slip", unit_too_large]
}

test "a result with words after it costs nothing if it isn't dangerous, and doesn't pass" {
  tab = open_shown_to_arithmetic(sevenths())
  for result in ["6.43 mL", "7.5 mL", "45/7 mL", "0.00643 L"] {
    expect free_reply_to(tab, result) == [just_a_number]
  }
}

test "a tenfold result with a unit after it brings back all the help with the arithmetic" {
  tab = open_shown_to_arithmetic(sevenths())
  for result in ["64.29 mL", "6.43"] { enter(tab, "Unrounded result", result) }
  expect tab.texts(css(".step-arithmetic .badge")) == ["Dangerous error"]
  write_answer(tab)
  tab.click("Next problem")
  expect helps(tab)[1..] == ["Mostly worked", "On your own"]
}

test "a comma only groups thousands, and nothing may come before a result or after it" {
  tab = open_shown_to_arithmetic(sevenths())
  expect free_reply_to(tab, each("6,43", "= 6.43", "6.43…")) == [just_a_number]
  expect reply_to(tab, "6,429")[0] == "Thousandfold slip"
  expect reply_to(tab, "2250 mL/350") == [
    "Tenfold error",
    "That's about 400 times too large. Check the decimal point, and that you used every number.",
  ]
}

test "a result's unit is blamed only if it changed the amount" {
  tab = open_shown_to_arithmetic(amount_given())
  expect reply_to(tab, each("402.5", "402.5 mg")) == [
    "Thousandfold slip",
    "That's about 1,000 times too large. Check that each 1,000 was used once, on its own side of the line.",
  ]
  expect reply_to(tab, "0.4025 g") == ["Thousandfold slip", unit_too_large]
}

test "the right result in another unit costs nothing, as a decimal or as a fraction" {
  tab = open_shown_to_arithmetic(amount_given())
  expect free_reply_to(tab, each("402.5 mcg", "805/2 mcg")) == [just_a_number]
  expect free_reply_to(tab, "0.40") == ["Don't round yet. Give at least one more decimal place."]
  enter(tab, "Unrounded result", "0.402")
  expect tab.texts(css(".step-arithmetic .badge")) == ["Right first time"]
}

test "a drip's rate is blamed on its unit only if that changed the amount" {
  tab = open_shown_to_writing(drip())
  expect_unread_answer(tab, each("42 drops a minute", "2500 gtt/hr IV"))
  expect reply_to(tab, "2500 gtt/hr")[0] == "Wrong unit"
  expect reply_to(tab, "420 drops a minute")
    == ["Tenfold error", "That's about 10 times too large. Look at the decimal point."]
  expect reply_to(tab, "42 gtt/hr")
    == ["Tenfold error", "That's about 60 times too small. Look at your unit."]
}

test "a word after the number is still an extra word where the page prints the unit" {
  tab = open_shown_to_writing(sevenths(), help: :mostly_worked)
  expect tab.texts(css(".given-unit")) == ["mL"]
  expect free_reply_to(tab, "6.4 PO")[0].starts_with("“PO” couldn't be read")
  expect reply_to(tab, "64 PO")[0] == "Tenfold error"
  enter(tab, "Your answer", "6.4")
  expect tab.texts(css(".step-writing .badge, .answer")) == ["Dangerous error", "6.4 mL"]
}

test "tablets that are written as a fraction or a word cost nothing, and don't pass" {
  tab = open_tab("/")
  work_up_to_writing(tab)
  for answer in ["2 1/2 tablets", "1 1/2 tablets", "3/1 tablets", "three tablets"] {
    expect free_reply_to(tab, answer).size == 1
  }

  enter(tab, "Your answer", "3 tabs")
  expect tab.texts(css(".step-writing .badge, .answer")) == ["Right first time", "3 tablets"]
}

test "a rate isn't per dose, and words that can't be read are quoted as she typed them" {
  tab = open_shown_to_writing(pump())
  how = "Write a decimal number and then its unit, such as 12.5 mg."
  for (text, nudge) in [
    ("125 mL/dose", "“mL/dose” couldn't be read as a unit. {how}"),
    ("125 mills an hour", "“mills an hour” couldn't be read as a unit. {how}"),
    (" 125 Mills per Hour ", "“Mills per Hour” couldn't be read as a unit. {how}"),
    ("25 mL q4h", "“mL q4h” couldn't be read as a unit. {how}"),
    ("125. mL/hr", how),
    ("mills", how),
  ] {
    enter(tab, "Your answer", text)
    expect tab.texts(css(".note")) == [nudge]
  }

  enter(tab, "Your answer", "125 mls/hrs")
  expect tab.texts(css(".step-writing .badge, .answer")) == ["Right first time", "125 mL/hr"]
}

// The words are made of letters, spaces and punctuation, and needn't mean anything.
test "a slipped point is dangerous, whatever words follow it" {
  set_time_limit(120s)
  keys = "abcdefghijklmnopqrstuvwxyz ./()"
  tab = open_shown_to_writing(liquid())
  var rng = random.new(1)
  for round in 0..100 {
    words = List.filled_by(round % 8, _ => keys[rng.below(keys.size)]).utf8_lossy()
    for start in ["25 mL", "0.25ml", "250 x"] {
      enter(tab, "Your answer", "{start}{words}")
      expect tab.texts(css(".note .badge")) == ["Dangerous error"]
    }
  }
}

test "a typo costs nothing, unless its number is clearly dangerous" {
  tab = open_shown_to_writing(liquid(), help: :mostly_worked)
  for text in [
    "",
    "2.5 mk",
    "2.4 mk",
    "2,5 mL",
    "0 .25 mL",
    "37/15 mL",
    "370 mg/150 = 2.5 mL",
    "25. mL",
    "2.5 mL q4h",
    "25 mills q4h",
  ] {
    enter(tab, "Your answer", text)
    expect tab.count(css(".note")) == 1 and tab.count(css(".note .badge")) == 0
  }

  enter(tab, "Your answer", "2.5 mL")
  expect tab.texts(css(".step-writing .badge")) == ["Right first time"]
}
