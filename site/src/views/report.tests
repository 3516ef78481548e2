import test_tabs { BrowserTab, css, open_tab }
import ../rules/drill { Drill }
import ../rules/samples { liquid }
import ../scenes { enter, heading, mostly, on_progress, open_at_review, open_on, saved_drill }

with test_tabs

// The first problem's answer is 3 tablets.
fn finish_with_slips(tab: BrowserTab) {
  for step in ["Strength: 300 mg per tablet", "Flip 300 mg over 1 tablet", "Check the chain"] {
    tab.click(step)
  }

  for result in ["30", "3"] { enter(tab, "Unrounded result", result) }
  for answer in ["3.0", "3"] { enter(tab, "Your answer", answer) }
}

test "before any work, the report says what will go in it" {
  tab = open_tab("/")
  tab.click("Progress")
  expect tab.texts(css(".report hgroup > *"))
    == ["0 problems finished", "You work 0 of 8 topics from the label alone."]
  expect tab.is_visible("Finish a problem, and it will be listed here.")
}

test "slips are counted by problem, whether or not it was finished" {
  tab = open_tab("/")
  finish_with_slips(tab)
  for step in ["Next problem", "Skip", "Show me"] { tab.click(step) }
  enter(tab, "Unrounded result", "0")
  tab.click("Progress")
  expect tab.is_visible("1 problem finished")
  expect tab.texts(css(".slip b, .slip span"))
    == ["Tenfold error", "in 2 of 2", "Needless zero", "in 1 of 2"]
  expect tab.attribute(css("[data-mark=mistake] .track div"), "style")?.contains("50%") == true
  cells = tab.texts(css(".history td"))
  expect cells[..2] == ["3", "Pump rates"]
    and cells[3..5] == ["Not finished", "Tenfold error, Shown the answer"]
  expect cells[5..] == ["1", "Tablets", "Drizzlepuff", "3 tablets", "Tenfold error, Needless zero"]
}

test "the weak stages are the ones that are left behind" {
  tab = open_tab("/")
  finish_with_slips(tab)
  tab.type("Topic", "Tablets")
  for step in [css(".suggested"), css(".chain li:last-child .flip")] { tab.click(step) }
  for step in ["Check the chain", "Progress"] { tab.click(step) }
  expect tab.count(css(".reached")) == 4 + 7 * 3
  expect tab.texts(css(".ladder b")) == ["Partly worked"] + List.filled(23, Text("Mostly worked"))
  expect tab.count(css(".ladder .badge")) == 2
  for column in [3, 4] {
    expect tab.has_text(css(".topics tr:first-child td:nth-child({column})"), "Your focus")
  }
}

test "starting over asks first, and leaves nothing behind" {
  tab = open_tab("/")
  finish_with_slips(tab)
  for step in ["Progress", "Start over", "Cancel"] { tab.click(step) }
  expect tab.is_visible("1 problem finished")
  for step in ["Start over", "Erase my progress"] { tab.click(step) }
  expect tab.is_visible("0 problems finished") and tab.count(css(".slip")) == 0
  for step in ["Practice", "Show me"] { tab.click(step) }
  expect tab.value("Unrounded result") == ""
}

test "a half-typed result survives a look at the report" {
  tab = open_tab("/")
  tab.click("Show me")
  tab.type("Unrounded result", "900/")
  for step in ["Progress", "Practice"] { tab.click(step) }
  expect tab.value("Unrounded result") == "900/"
}

test "a topic is due from its first mark, and after a skip and a reload" {
  tab = open_tab("/")
  tab.click("Progress")
  expect tab.count(css(".topic .badge")) == 0
  for step in ["Practice", "Weight: 56 kg", "Check the chain", "Progress"] { tab.click(step) }
  expect tab.texts(css(".due > *")) == ["Tablets", "Due"]
  for step in ["Practice", "Skip"] { tab.click(step) }
  tab.reload()
  tab.click("Progress")
  expect tab.texts(css(".due > *")) == ["Tablets", "Due"]
}

test "requests for help are listed even if a slip outranks them, or she skips" {
  tab = open_on(liquid(), setup: :partly_worked)
  for step in [
    "Conversion: 1 g = 1,000 mg",
    "Flip 1 g over 1,000 mg",
    "Check the chain",
    "More help",
    "Show me",
  ] {
    tab.click(step)
  }

  tab.reload()
  for step in ["Skip", "More help", "Skip", "Progress"] { tab.click(step) }
  expect tab.texts(css(".history td:last-child"))
    == ["Asked for help", "Missing link, Asked for help, Shown the answer"]
}

test "starting over clears the standings, the due topics, the danger and the order of the mix" {
  tab = open_at_review()
  expect heading(tab) == "Problem 4 · Tablets · Review"
  for step in ["Progress", "Start over", "Erase my progress"] { tab.click(step) }
  tab.reload()
  expect saved_drill(tab) == Drill() and heading(tab) == "Problem 1 · Tablets"
  expect on_progress(tab, ".due, .following") == []
  expect on_progress(tab, ".ladder b") == List.filled(24, Text(mostly))
}
