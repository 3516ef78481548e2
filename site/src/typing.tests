// What a slip of the thumb in the written answer costs her, as she sees it on the page.
import test_tabs { BrowserTab, css, open_tab }
import ./rules/chain { flipped, upright }
import ./rules/facts { Amount, Fact, Quantity }
import ./rules/problem { Problem, Topic }
import ./rules/samples { drip, pump, sevenths, solved_by }
import ./scenes {
  due_topics, enter, open_on, open_worked_to_writing, pass_setup, reply_to, saved_drill,
  slips_and_help,
}

with test_tabs

const typing_slip = "That looks like a typing slip. Check what you typed."

fn dose_of(topic: Topic, mg: Amount, strength_mg: Amount, per_ml: Amount) -> Problem {
  strength = Fact(:strength, Quantity(strength_mg, :mg), Quantity(per_ml, :ml))
  solved_by(topic, [upright(Fact(:dose, Quantity(mg, :mg))), flipped(strength)])
}

fn writing_mark(tab: BrowserTab) -> Text { tab.texts(css(".step-writing header .badge")).join("") }

test "a typing slip costs nothing, however often it happens" {
  tab = open_worked_to_writing(drip())
  untouched = saved_drill(tab)
  expect reply_to(tab, "24 gtt/min") == [typing_slip] and tab.value("Your answer") == "24 gtt/min"
  tab.click("Check the answer")
  expect tab.texts(css(".note")) == [typing_slip] and tab.value("Your answer") == "24 gtt/min"
  expect saved_drill(tab) == untouched
  enter(tab, "Your answer", "42 gtt/min")
  expect writing_mark(tab) == "Right first time" and tab.count(css(".mended")) == 0
  expect tab.texts(css(".debrief b")) == List.filled(3, Text("On your own"))
  expect due_topics(tab) == [] and slips_and_help(tab) == ["None"]
}

test "a number that's more than a slip of the thumb away is a wrong number" {
  tab = open_worked_to_writing(sevenths())
  expect reply_to(tab, "6.44 mL") == [typing_slip]
  for answer in ["4.6 mL", "6.7 mL"] { expect reply_to(tab, answer)[0] == "Wrong number" }
}

test "rounding and unsafe zeros aren't typing slips" {
  tab = open_worked_to_writing(dose_of(:injection, 55, 350, 2))
  expect tab.is_visible("= 0.3142… mL")
  for answer in ["0.13 mL", "0.1 mL"] { expect reply_to(tab, answer) == [typing_slip] }
  expect reply_to(tab, "0.3 mL")[0] == "Faulty rounding"
  expect reply_to(tab, ".31 mL")[0] == "No leading zero"
  expect reply_to(tab, "00.31 mL")[0] == "Needless zero"
}

test "a digit that's doubled is faulty rounding if the exact answer has it too" {
  tab = open_worked_to_writing(dose_of(:liquid, 100, 150, 5))
  expect tab.is_visible("= 3.3333… mL") and reply_to(tab, "3.33 mL")[0] == "Faulty rounding"
}

test "a typing slip needs the right unit, unless the page prints it" {
  tab = open_worked_to_writing(pump())
  expect reply_to(tab, "152 mL/hr") == [typing_slip]
  expect reply_to(tab, "152 mL")[0] == "Wrong unit" and reply_to(tab, "152")[0] == "No unit"
  tab.close()
  helped = open_worked_to_writing(pump(), help: :mostly_worked)
  expect reply_to(helped, "152") == [typing_slip] and reply_to(helped, "152 mL")[0] == "Wrong unit"
}

test "a typing slip leaves a near miss as it is" {
  tab = open_worked_to_writing(drip())
  for answer in ["41 gtt/min", "24 gtt/min", "42 gtt/min"] { enter(tab, "Your answer", answer) }
  expect writing_mark(tab) == "Near miss" and slips_and_help(tab) == ["Faulty rounding"]
}

test "a point that's left out is dangerous, and a typing slip after it doesn't soften that" {
  tab = open_worked_to_writing(sevenths())
  expect reply_to(tab, "64 mL")[0] == "Tenfold error" and reply_to(tab, "6.44 mL") == [typing_slip]
  enter(tab, "Your answer", "6.4 mL")
  expect writing_mark(tab) == "Dangerous error" and slips_and_help(tab) == ["Tenfold error"]
}

test "a problem that's skipped after a typing slip isn't listed, and its topic isn't due" {
  tab = open_worked_to_writing(drip())
  expect reply_to(tab, "24 gtt/min") == [typing_slip]
  tab.click("Skip")
  expect due_topics(tab) == [] and slips_and_help(tab) == []
}

test "a typing slip in one tab doesn't undo a mistake in another" {
  (first, second) = (open_worked_to_writing(sevenths()), open_tab("/"))
  first.type("Your answer", "6.44 mL")
  expect reply_to(second, "6.7 mL")[0] == "Wrong number"
  first.click("Check the answer")
  expect first.texts(css(".note")) == [typing_slip]
  enter(first, "Your answer", "6.4 mL")
  expect writing_mark(first) == "Mistake" and writing_mark(second) == "Mistake"
}

test "the arithmetic has no typing slips" {
  tab = open_on(drip())
  pass_setup(tab)
  expect reply_to(tab, "14.67")[0] == "Miscalculation"
}
