import test_tabs { BrowserTab, css }
import ../rules/drill { Drill }
import ../rules/samples { amount_given, liquid, pump, sevenths }
import ../scenes { open_on, saved_drill }

with test_tabs

test "each slip in a chain is named and explained, until it's right" {
  tab = open_on(liquid())
  for step in ["Dose: 0.37 g", "Strength: 150 mg per mL", "Check the chain"] { tab.click(step) }
  expect tab.texts(css(".note strong, .note .badge")) == ["Inverted factor", "Mistake"]
  expect tab.texts(css(".at-fault .term")) == ["150 mg", "1 mL"]

  tab.click("Flip 150 mg over 1 mL")
  expect tab.count(css(".note, .at-fault")) == 0
  tab.click("Check the chain")
  expect tab.texts(css(".note strong, .note .badge")) == ["Thousandfold slip", "Dangerous error"]
  expect tab.has_text(css(".note"), "1,000 times too small. Look again at “1 g = 1,000 mg”.")
  expect tab.has_text(css(".note"), "Your chain leaves g·mL/mg, and you want mL.")

  for step in ["Conversion: 1 g = 1,000 mg", "Flip 1 g over 1,000 mg", "Weight: 70 kg"] {
    tab.click(step)
  }

  tab.click("Check the chain")
  expect tab.texts(css(".note strong")) == ["Irrelevant fact"]
  expect tab.has_text(css(".note"), "“70 kg” tells you what the patient weighs.")

  tab.click("Remove 70 kg over 1")
  tab.click("Check the chain")
  expect tab.texts(css(".passed .badge")) == ["Dangerous error"]
  expect tab.is_visible("On the way: inverted factor, thousandfold slip, irrelevant fact.")
  expect tab.is_disabled("Weight: 70 kg")
}

test "a route through the whole bottle is right first time" {
  tab = open_on(liquid())
  for step in ["Contents: 100 mL per bottle", "Total: 15 g per bottle", "Dose: 0.37 g"] {
    tab.click(step)
  }

  tab.click("Flip 15 g over 1 bottle")
  tab.click("Check the chain")
  expect tab.texts(css(".passed .badge")) == ["Right first time"]
}

test "checking an empty chain costs nothing" {
  tab = open_on(liquid())
  saved = tab.stored(:local, "drill")
  tab.click("Check the chain")
  expect tab.has_text(css(".note"), "Pick a fact") and tab.stored(:local, "drill") == saved
}

test "help comes one step at a time" {
  tab = open_on(liquid())
  expect tab.count(css(".tally, .step-setup .lit")) == 0
  tab.click("More help")
  expect tab.texts(css(".tally b")) == ["no units", "mL"]
  tab.click("More help")
  expect tab.texts(css(".tally b")) == ["g", "mL"] and tab.count(css(".step-setup .lit")) == 2
  tab.click("More help")
  expect tab.texts(css(".tally b")) == ["mg", "mL"]
  tab.click("Show me")
  expect tab.texts(css(".passed .badge")) == ["Shown the answer"] and tab.count(css(".tile")) == 3
}

test "asking for help doesn't throw away a route through the whole bottle" {
  tab = open_on(liquid(), setup: :hints)
  for step in ["Contents: 100 mL per bottle", "Total: 15 g per bottle", "Dose: 0.37 g"] {
    tab.click(step)
  }

  for step in ["Flip 15 g over 1 bottle", "More help", "More help", "Show me"] {
    tab.click(step)
    expect tab.texts(css(".tile .term"))
      == ["100 mL", "1 bottle", "1 bottle", "15 g", "0.37 g", "1"]
  }
}

test "the tally lights up only once the units match" {
  tab = open_on(liquid(), setup: :mostly_worked)
  tab.click("Strength: 150 mg per mL")
  expect tab.texts(css(".tally b")) == ["mg·mg/mL", "mL"] and tab.count(css(".matched")) == 0
  tab.click("Flip 150 mg over 1 mL")
  expect tab.texts(css(".matched b")) == ["mL", "mL"]
}

// The first problem is 0.9 g at 300 mg per tablet.
test "an upside-down metric conversion is dangerous, if nothing else is wrong" {
  tab = open_on(Drill().attempt.problem)
  for step in ["Dose: 0.9 g", "Strength: 300 mg per tablet", "Conversion: 1 g = 1,000 mg"] {
    tab.click(step)
  }

  tab.click("Check the chain")
  expect tab.texts(css(".note strong, .note .badge")) == ["Inverted factor", "Mistake"]

  for step in ["Flip 300 mg over 1 tablet", "Check the chain"] { tab.click(step) }
  expect tab.texts(css(".note strong, .note .badge")) == ["Thousandfold slip", "Dangerous error"]
  expect tab.has_text(css(".note"), "would be 1,000,000 times too small.")
  expect tab.has_text(css(".note"), "“1 g = 1,000 mg” is upside down. Flip it")
  expect tab.texts(css(".at-fault .term")) == ["1 g", "1,000 mg"]

  for step in ["Remove 1 g over 1,000 mg", "Check the chain"] { tab.click(step) }
  expect tab.texts(css(".note strong")) == ["Thousandfold slip"]
  expect tab.has_text(css(".note"), "would be 1,000 times too small. Look again")
}

test "a chain that's merely unfinished isn't dangerous" {
  tab = open_on(pump())
  for step in ["Infuse: 1 bag over 8 hr", "Check the chain"] { tab.click(step) }
  expect tab.texts(css(".note strong, .note .badge")) == ["Missing link", "Mistake"]
  for step in ["Contents: 1 L per bag", "Check the chain"] { tab.click(step) }
  expect tab.texts(css(".note strong, .note .badge")) == ["Thousandfold slip", "Dangerous error"]
}

fn expect_free_check(tab: BrowserTab) {
  untouched = saved_drill(tab)
  tab.click("Check the chain")
  expect tab.texts(css(".note")) == ["The chain isn't finished. Fill the gap first."]
  expect saved_drill(tab) == untouched
}

test "checking the chain that the page dealt costs nothing, even after a reload" {
  tab = open_on(amount_given(), setup: :mostly_worked)
  expect_free_check(tab)
  tab.reload()
  expect_free_check(tab)
  for step in ["Conversion: 1 mg = 1,000 mcg", "Check the chain"] { tab.click(step) }
  expect tab.texts(css(".passed .badge")) == ["Right first time"]
  tab.close()
  expect_free_check(open_on(sevenths(), setup: :mostly_worked))
}

test "a tile that she adds makes the chain hers, even if more help would have laid it" {
  tab = open_on(amount_given(), setup: :partly_worked)
  expect tab.texts(css(".tile .term")) == ["2.3 mL", "1"]
  expect_free_check(tab)
  for step in ["Strength: 350 mcg per 2 mL", "Check the chain"] { tab.click(step) }
  expect tab.texts(css(".note strong")) == ["Thousandfold slip"]
}

test "checking the chain that More help laid costs nothing more" {
  tab = open_on(amount_given(), setup: :partly_worked)
  tab.click("More help")
  expect_free_check(tab)
  for step in ["Conversion: 1 mg = 1,000 mcg", "Check the chain"] { tab.click(step) }
  expect tab.texts(css(".passed .badge")) == ["Asked for help"]
}

test "nor does it when More help followed her through the whole bottle" {
  tab = open_on(liquid(), setup: :hints)
  for step in ["Total: 15 g per bottle", "More help"] { tab.click(step) }
  expect tab.texts(css(".tile .term")) == ["100 mL", "1 bottle"]
  expect_free_check(tab)
  tab.click("More help")
  tab.reload()
  expect tab.texts(css(".tile .term")) == ["100 mL", "1 bottle", "1 bottle", "15 g"]
  expect_free_check(tab)
}

test "the page's tiles are still its own once she has put one back, in any order" {
  tab = open_on(amount_given(), setup: :mostly_worked)
  for step in ["Remove 2.3 mL over 1", "Given: 2.3 mL"] { tab.click(step) }
  expect tab.texts(css(".tile .term")) == ["350 mcg", "2 mL", "2.3 mL", "1"]
  expect_free_check(tab)
}

test "a chain that she has flipped, cut short or begun another way is hers" {
  for (steps, title) in [
    ("Flip 1,000 mg over 1 g", "Inverted factor"),
    ("Remove 1,000 mg over 1 g", "Missing link"),
    ("Dose: 0.37 g", "Repeated fact"),
    (
      "Remove 1,000 mg over 1 g|Remove 0.37 g over 1|Contents: 100 mL per bottle|Total: 15 g per bottle|Flip 15 g over 1 bottle",
      "Missing link",
    ),
  ] {
    tab = open_on(liquid(), setup: :mostly_worked)
    for step in steps.split('|') { tab.click(step) }
    tab.click("Check the chain")
    expect tab.texts(css(".note strong")) == [title]
    tab.close()
  }
}

test "a tile of hers that More help kept makes the chain hers, until she takes it back" {
  tab = open_on(liquid(), setup: :hints)
  for step in [
    "Total: 15 g per bottle",
    "Flip 15 g over 1 bottle",
    "More help",
    "Check the chain",
  ] {
    tab.click(step)
  }

  expect tab.texts(css(".note strong")) == ["Missing link"]
  tab.click("Remove 1 bottle over 15 g")
  expect_free_check(tab)
}

test "an emptied chain costs nothing, but the one that less help would lay is hers" {
  tab = open_on(amount_given(), setup: :mostly_worked)
  for step in ["Remove 2.3 mL over 1", "Remove 350 mcg over 2 mL"] { tab.click(step) }
  emptied = saved_drill(tab)
  tab.click("Check the chain")
  expect tab.texts(css(".note")) == ["Pick a fact from the order or the label first."]
  expect saved_drill(tab) == emptied
  for step in ["Given: 2.3 mL", "Check the chain"] { tab.click(step) }
  expect tab.texts(css(".note strong")) == ["Missing link"]
}
