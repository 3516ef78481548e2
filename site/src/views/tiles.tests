import test_tabs { css }
import ../rules/samples { dose_rate, drip, liquid }
import ../scenes { open_on }

with test_tabs

test "a fact becomes a tile that can be flipped and removed, and its units cancel" {
  tab = open_on(liquid(), setup: :hints)
  tab.click("Dose: 0.37 g")
  tab.click("Conversion: 1 g = 1,000 mg")
  expect tab.texts(css(".tile .term")) == ["0.37 g", "1", "1 g", "1,000 mg"]
  expect tab.count(css(".canceled")) == 0
  tab.click("Flip 1 g over 1,000 mg")
  expect tab.texts(css(".canceled")) == ["g", "g"]
  tab.click("Remove 0.37 g over 1")
  expect tab.texts(css(".tile .term")) == ["1,000 mg", "1 g"]
  tab.reload()
  expect tab.texts(css(".tile .term")) == ["1,000 mg", "1 g"]
}

test "a mostly worked chain lacks one tile, and points to its fact" {
  tab = open_on(drip(), setup: :mostly_worked)
  expect tab.count(css(".tile")) == 4 and tab.texts(css(".gap .term")) == ["? gtt", "? mL"]
  expect tab.texts(css(".suggested span")) == ["20 gtt/mL"]
}

test "a partly worked chain outlines the rest of whichever route she takes" {
  tab = open_on(liquid(), setup: :partly_worked)
  expect tab.texts(css(".gap .term")) == ["? mg", "? g", "? mL", "? mg"]
  expect tab.count(css(".suggested")) == 0
  tab.click("Total: 15 g per bottle")
  expect tab.texts(css(".gap .term")) == ["? mL", "? bottle"]
}

test "on her own, nothing is outlined or struck out" {
  tab = open_on(drip())
  tab.click("Infuse: 1 bag over 8 hr")
  tab.click("Contents: 1 L per bag")
  expect tab.count(css(".tile")) == 2 and tab.count(css(".gap, .canceled, .suggested")) == 0
}

test "two units on one side of a tile are struck out one at a time" {
  tab = open_on(dose_rate(), setup: :hints)
  for step in ["Dose: 5 mcg/kg/min", "Conversion: 1 kg = 2.2 lb"] { tab.click(step) }
  expect tab.texts(css(".tile .term")) == ["5 mcg", "1 kg·min", "1 kg", "2.2 lb"]
  expect tab.texts(css(".canceled")) == ["kg", "kg"]
  for step in ["Conversion: 1 hr = 60 min", "Flip 1 hr over 60 min"] { tab.click(step) }
  expect tab.texts(css(".canceled")) == ["kg", "min", "kg", "min"]
}
