// Choosing a topic, from the list or from Progress, and what becomes of the problem that she's on.
import test_tabs { css, open_tab }
import ./rules/samples { amount_given }
import ./scenes {
  due_topics, enter, heading, open_on, pass_setup, saved_drill, slips_and_help, topic_notice,
  work_up_to_writing,
}

with test_tabs

test "a topic lasts until it's changed" {
  tab = open_tab("/")
  tab.type("Topic", "Gravity drips")
  tab.reload()
  tab.click("Skip")
  expect tab.is_visible("Problem 3 · Gravity drips")
  tab.type("Topic", "A mix of topics")
  expect tab.is_visible("Problem 4 · Oral liquids")
}

test "a topic waits for the problem that she has worked on" {
  tab = open_tab("/")
  for step in ["Strength: 300 mg per tablet", "Flip 300 mg over 1 tablet", "Check the chain"] {
    tab.click(step)
  }

  tab.type("Unrounded result", "3")
  expect not tab.is_visible(topic_notice)
  tab.type("Topic", "Gravity drips")
  expect tab.is_visible("Problem 1 · Tablets") and tab.value("Unrounded result") == "3"
  expect tab.is_visible(topic_notice)

  tab.reload()
  expect tab.is_visible("Problem 1 · Tablets") and tab.is_visible(topic_notice)
  tab.click("Skip")
  expect tab.is_visible("Problem 2 · Gravity drips") and not tab.is_visible(topic_notice)
  tab.type("Topic", "Injections")
  expect tab.is_visible("Problem 3 · Injections") and not tab.is_visible(topic_notice)
}

test "a topic waits for a tile that was laid, but not for one that was taken back" {
  tab = open_tab("/")
  tab.click("Weight: 56 kg")
  tab.type("Topic", "Tablets")
  expect tab.is_visible("Problem 1 · Tablets") and tab.is_visible(topic_notice)
  tab.click("Remove 56 kg over 1")
  tab.type("Topic", "Injections")
  expect tab.is_visible("Problem 2 · Injections") and not tab.is_visible(topic_notice)
}

test "a check that cost nothing doesn't make a topic wait" {
  tab = open_on(amount_given(), setup: :mostly_worked, number: 5)
  tab.click("Check the chain")
  expect tab.count(css(".note")) == 1
  tab.type("Topic", "Pump rates")
  expect heading(tab) == "Problem 6 · Pump rates"
  expect not tab.is_visible(topic_notice) and tab.count(css(".note")) == 0
  expect due_topics(tab) == [] and slips_and_help(tab) == []
}

test "a topic waits for the page's tiles in another order, though checking them costs nothing" {
  tab = open_on(amount_given(), setup: :mostly_worked, number: 5)
  for step in ["Remove 2.3 mL over 1", "Given: 2.3 mL", "Check the chain"] { tab.click(step) }
  tab.type("Topic", "Pump rates")
  expect heading(tab) == "Problem 5 · Amount given" and tab.is_visible(topic_notice)
  expect tab.texts(css(".note")) == ["The chain isn't finished. Fill the gap first."]
  tab.click("Skip")
  expect heading(tab) == "Problem 6 · Pump rates"
  expect due_topics(tab) == [] and slips_and_help(tab) == []
}

test "a topic leaves her answer and its feedback alone, and replaces a finished problem" {
  tab = open_tab("/")
  work_up_to_writing(tab)
  enter(tab, "Your answer", "30 tablets")
  tab.type("Topic", "Pump rates")
  expect tab.value("Your answer") == "30 tablets" and tab.is_visible("Tenfold error")
  enter(tab, "Your answer", "3 tablets")
  tab.type("Topic", "A mix of topics")
  expect tab.is_visible("Problem 2 · Oral liquids") and saved_drill(tab).before.finished == 1
  expect saved_drill(tab).before.history[0].slips == [:tenfold]
}

test "a topic that's chosen in one tab keeps the work in another" {
  (first, second) = (open_tab("/"), open_tab("/"))
  first.click("Show me")
  first.type("Unrounded result", "900/")
  second.type("Topic", "Injections")
  expect first.value("Unrounded result") == "900/" and first.is_visible(topic_notice)
  first.click("Skip")
  expect second.is_visible("Problem 2 · Injections")
}

test "Practice on the Progress screen waits for the problem that she has begun" {
  tab = open_tab("/")
  pass_setup(tab)
  for step in ["Progress", "Practice Gravity drips"] { tab.click(step) }
  expect tab.is_visible("Problem 1 · Tablets") and tab.is_visible(topic_notice)
  expect tab.texts(css(".passed .badge")) == ["Right first time"]
  for _ in 0..2 { tab.click("Show me") }
  expect due_topics(tab) == ["Tablets"] and slips_and_help(tab) == ["Shown the answer"]
  tab.click("Next problem")
  expect heading(tab) == "Problem 2 · Gravity drips"
}

test "Practice replaces an untouched problem at once, and the topic lasts" {
  tab = open_tab("/")
  for step in ["Progress", "Practice Dose rates"] { tab.click(step) }
  expect tab.is_visible("Problem 2 · Dose rates") and not tab.is_visible(topic_notice)
  expect tab.is_focused(css("h1")) and tab.value("Topic") == "dose_rate"
  tab.click("Skip")
  expect heading(tab) == "Problem 3 · Dose rates"
}
