// How help, reviews and progress go from one topic to the next, as she sees them on the page.
import test_tabs { BrowserTab, css, open_tab }
import ./rules/support { Standing }
import ./scenes { enter, helps, open_earlier_save, pass_setup, result_times, solve }

with test_tabs

const mostly = "Mostly worked"
const hints = "Hints only"
const alone = "On your own"

fn heading(tab: BrowserTab) -> Text { tab.texts(css(".practice hgroup p")).join("") }

fn headline(tab: BrowserTab) -> Text {
  tab.click("Progress")
  text = tab.texts(css(".report h1")).join("")
  tab.click("Practice")
  text
}

test "working tablets takes no help from a topic that she hasn't seen" {
  set_time_limit(120s)
  tab = open_tab("/")
  solve(tab)
  tab.type("Topic", "Tablets")
  for _ in 2..6 {
    solve(tab)
    tab.click("Next problem")
  }

  solve(tab)
  expect heading(tab) == "Problem 6 · Tablets" and tab.is_visible("Your help in Tablets")
  tab.type("Topic", "Dose rates")
  expect heading(tab) == "Problem 7 · Dose rates" and helps(tab) == [mostly, mostly, mostly]
  tab.type("Topic", "Tablets")
  expect heading(tab) == "Problem 8 · Tablets" and helps(tab) == [alone, alone, alone]
  expect headline(tab) == "You work 1 of 8 topics from the label alone."
}

const reason = "The arithmetic has more help because of an earlier dangerous error. That lasts, in every topic, until you pass this stage without another."

test "a tenfold error follows her through a skip, a reload and a change of topic" {
  set_time_limit(120s)
  tab = open_earlier_save(5, :injection, [Standing { help: :hints, streak: 1 }; 3])
  pass_setup(tab)
  enter(tab, "Unrounded result", result_times(tab, 10))
  tab.click("Skip")
  expect helps(tab) == [hints, mostly, hints] and tab.texts(css(".reason")) == [reason]
  tab.reload()
  tab.type("Topic", "Gravity drips")
  expect heading(tab) == "Problem 7 · Gravity drips" and helps(tab) == [hints, mostly, hints]
  solve(tab)
  tab.click("Next problem")
  expect heading(tab) == "Problem 8 · Gravity drips" and helps(tab) == [alone, hints, alone]
  expect tab.count(css(".reason")) == 0
  tab.type("Topic", "Injections")
  expect heading(tab) == "Problem 9 · Injections" and helps(tab) == [alone, mostly, hints]
}

test "the summary and Progress say that an error is following her, until she passes the stage" {
  tab = open_tab("/")
  solve(tab, wrong_result: "30")
  expect tab.has_text(css(".debrief .following"), "the arithmetic is mostly worked in every topic")
  for step in ["Next problem", "Progress"] { tab.click(step) }
  expect tab.count(css(".report .following")) == 1
  tab.click("Practice")

  // This topic is mostly worked anyway, so there's nothing to explain, and being right counts.
  expect tab.count(css(".reason")) == 0
  solve(tab)
  expect tab.count(css(".following")) == 0
  expect tab.texts(css(".debrief small")) == List.filled(3, Text("1 more right to move up"))
}
