import test_tabs { css }
import ../rules/chain { flipped, upright }
import ../rules/facts { Amount, Fact, Quantity }
import ../rules/samples { drip, liquid, sevenths, solved_by }
import ../rules/support { Help }
import ../scenes { enter, open_shown_to_writing }

with test_tabs

test "each step of help says more about how to write it" {
  tab = open_shown_to_writing(liquid())
  expect tab.is_focused("Your answer") and tab.count(css(".reminders, .ruler")) == 0
  expect tab.is_visible("Round to the nearest tenth.")
  tab.click("More help")
  expect tab.count(css(".reminders")) == 1 and tab.count(css(".ruler")) == 0
  tab.click("More help")
  expect tab.texts(css(".ruler > *")) == ["2.4666…", "2.4", "halfway", "2.5"]
  expect tab.attribute(css(".pointer"), "style")?.contains("66%") == true
  expect tab.count(css(".direction, .given-unit")) == 0
  tab.click("More help")
  expect tab.texts(css(".direction, .given-unit"))
    == ["It's halfway or beyond, so it rounds up.", "mL"]
}

test "a unit that's given needn't be typed, but one that's typed is judged" {
  tab = open_shown_to_writing(liquid(), help: :mostly_worked)
  enter(tab, "Your answer", "2.5 L")
  expect tab.texts(css(".note p")) == ["That's about 1,000 times too large. Look at your unit."]
  enter(tab, "Your answer", "2.5")
  expect tab.texts(css(".answer")) == ["2.5 mL"]
}

test "each slip in an answer is named" {
  tab = open_shown_to_writing(drip())
  for (answer, title, mark, advice) in [
    ("41 gtt/min", "Faulty rounding", "Near miss", "the wrong way"),
    ("41.7 gtt/min", "Faulty rounding", "Near miss", "nearest whole number"),
    ("417 gtt/min", "Tenfold error", "Dangerous error", "10 times too large"),
    ("42.0 gtt/min", "Needless zero", "Mistake", "read as 50"),
    ("42", "No unit", "Mistake", "its unit"),
    ("42 mL/hr", "Wrong unit", "Mistake", "asks for gtt/min"),
    ("42 mL/min", "Wrong unit", "Mistake", "asks for gtt/min"),
    ("34 gtt/min", "Wrong number", "Mistake", "41.6666…"),
  ] {
    enter(tab, "Your answer", answer)
    expect tab.texts(css(".note strong, .note .badge")) == [title, mark]
    expect tab.has_text(css(".note p"), advice)
  }

  enter(tab, "Your answer", "42 drops per minute")
  expect tab.texts(css(".step-writing .badge, .answer")) == ["Dangerous error", "42 gtt/min"]
}

test "an overdose is dangerous even if its unit is spelled another way" {
  tab = open_shown_to_writing(liquid())
  enter(tab, "Your answer", "25 mL/dose")
  expect tab.texts(css(".note strong, .note .badge")) == ["Tenfold error", "Dangerous error"]
  enter(tab, "Your answer", "2.5 litres")
  expect tab.texts(css(".note strong")) == ["Thousandfold slip"]
  enter(tab, "Your answer", "2.5 mL")
  expect tab.texts(css(".step-writing .badge")) == ["Dangerous error"]
}

test "a dose is right first time as nurses write it" {
  for text in ["6.4 mL/dose", "6.4 mls per dose", "6.4 mL."] {
    tab = open_shown_to_writing(sevenths())
    enter(tab, "Your answer", text)
    expect tab.texts(css(".step-writing .badge, .answer")) == ["Right first time", "6.4 mL"]
    tab.close()
  }
}

test "a slip is named as usual in a dose that's written as nurses do" {
  tab = open_shown_to_writing(sevenths())
  for (text, title) in [
    ("6.4 L/dose", "Thousandfold slip"),
    ("6.4 liters.", "Thousandfold slip"),
    ("64 mL/dose", "Tenfold error"),
    ("6.40 mL/dose", "Needless zero"),
    ("6.4 cc per dose.", "Unsafe abbreviation"),
  ] {
    enter(tab, "Your answer", text)
    expect tab.texts(css(".note strong")) == [title]
  }
}

fn advice_for_injecting(mg: Amount) -> List<Text> {
  strength = Fact(:strength, Quantity(1000, :mg), Quantity(1, :ml))
  problem = solved_by(:injection, [upright(Fact(:dose, Quantity(mg, :mg))), flipped(strength)])
  open_shown_to_writing(problem, help: :mostly_worked).texts(css(".prompt"))
}

test "the advice on rounding is right on either side of a tie" {
  rule = "Round to the nearest hundredth."
  expect advice_for_injecting(874) == [rule, "It's short of halfway, so it rounds down."]
  expect advice_for_injecting(875) == [rule, "It's halfway or beyond, so it rounds up."]
  expect advice_for_injecting(870) == [rule, "It comes out exactly, so there's nothing to round."]
}

test "a bare number is accepted just when the unit is printed beside it" {
  for help in Help.all {
    tab = open_shown_to_writing(drip(), help: help)
    is_printed = tab.texts(css(".given-unit")) == ["gtt/min"]
    enter(tab, "Your answer", "42")
    expect is_printed == (help == :mostly_worked)
    expect tab.texts(css(".answer, .note strong"))
      == [if is_printed { "42 gtt/min" } else { "No unit" }]
    tab.close()
  }
}
