import test_tabs { css, open_tab }
import ./rules/samples { sevenths }
import ./scenes { enter, helps, open_altered, open_on, saved_drill, solve, work_up_to_writing }

with test_tabs

test "the first visit opens on a short problem, with its facts where they belong" {
  tab = open_tab("/")
  expect tab.texts(css("h1")) == ["How many Drizzlepuff tablets make one dose?"]
  expect tab.texts(css(".order .fact span")) == ["0.9 g", "every 4 hr", "56 kg"]
  expect tab.texts(css(".label .fact span")) == ["300 mg per tablet", "90 tablets per bottle"]
  expect tab.count(css(".conversions .fact")) == 5
}

test "help fades until she works from the label alone, and comes back for just one stage" {
  set_time_limit(120s)
  tab = open_tab("/")
  tab.type("Topic", "Tablets")
  for level in ["Mostly worked", "Partly worked", "Hints only"] {
    for news in ["1 more right to move up", "You need less help now"] {
      expect helps(tab) == [level, level, level]
      solve(tab)
      expect tab.texts(css(".debrief small")) == [news, news, news]
      tab.click("Next problem")
    }
  }

  expect helps(tab) == ["On your own", "On your own", "On your own"]
  solve(tab, wrong_result: "999")
  expect tab.texts(css(".debrief b")) == ["On your own", "Mostly worked", "On your own"]
  expect tab.is_visible("Help is back for a while")
  tab.click("Next problem")
  expect helps(tab) == ["On your own", "Mostly worked", "On your own"]
}

test "a near miss and then a request for help bring a step back, whatever comes between" {
  tab = open_on(sevenths())
  work_up_to_writing(tab)
  for answer in ["6.5 mL", "6.4 mL"] { enter(tab, "Your answer", answer) }
  tab.type("Topic", "Tablets")
  solve(tab)
  tab.type("Topic", "Oral liquids")
  expect helps(tab) == ["On your own", "On your own", "On your own"]
  tab.click("Skip")
  tab.reload()
  work_up_to_writing(tab)
  tab.click("More help")
  enter(tab, "Your answer", saved_drill(tab).attempt.problem.answer())
  expect tab.texts(css(".debrief small")).last() == "Help is back for a while"
  tab.click("Next problem")
  expect helps(tab) == ["On your own", "On your own", "Hints only"]
}

test "Enter moves on, and nothing that was typed carries over" {
  tab = open_tab("/")
  solve(tab)
  tab.press("enter")
  expect tab.is_visible("Problem 2 · Oral liquids") and tab.is_focused(css("h1"))
  tab.click("Show me")
  expect tab.value("Unrounded result") == ""
}

test "a tenfold error brings all the help back, whatever she does after it" {
  set_time_limit(120s)
  for way_out in ["Next problem", "Skip", "Topic"] {
    tab = open_altered("mostly_worked", "alone")
    for step in ["Strength: 300 mg per tablet", "Flip 300 mg over 1 tablet", "Check the chain"] {
      tab.click(step)
    }

    enter(tab, "Unrounded result", "3")
    for answer in ["30 tablets", "2.9999999 tablets"] { enter(tab, "Your answer", answer) }
    expect tab.texts(css(".note .badge")) == ["Near miss"]
    tab.click("More help")
    tab.reload()
    if way_out == "Next problem" { enter(tab, "Your answer", "3 tablets") }
    if way_out == "Topic" { tab.type("Topic", "Injections") }
    tab.click(if way_out == "Topic" { "Skip" } else { way_out })
    expect helps(tab) == ["On your own", "On your own", "Mostly worked"]
    tab.close()
  }
}

test "an upside-down metric conversion brings back all the help with the setup" {
  tab = open_altered("mostly_worked", "alone")
  for step in ["Flip 1,000 mg over 1 g", "Strength: 300 mg per tablet"] { tab.click(step) }
  for step in ["Flip 300 mg over 1 tablet", "Check the chain", "Skip"] { tab.click(step) }
  expect helps(tab) == ["Mostly worked", "On your own", "On your own"]
}

test "the guide takes the problem's place, and covers every stage" {
  tab = open_tab("/")
  expect tab.is_visible("Check the chain")
  tab.click("How it works")
  expect tab.texts(css(".stages h2")) == ["1. Setup", "2. Arithmetic", "3. Writing"]
  expect tab.is_visible("A dangerous error follows you") and tab.is_visible("Weak topics come back")
  expect tab.is_visible("A typing slip costs nothing")
  expect tab.is_visible("Extra words don't hide a dangerous error")
  for rule in ["tiles that the page laid", "doesn't pass until you divide", "the mL given"] {
    expect tab.has_text(css(".stages"), rule)
  }

  expect tab.has_text(css(".guide"), "“Show me” doesn't end that.")
  expect not tab.is_visible("Check the chain")
}

test "random clicking and typing never breaks the page" {
  set_time_limit(120s)
  open_tab("/").run_random_steps(200)
}
