// How each stage's help fades and comes back, and how a dangerous error follows her.
import test_tabs { BrowserTab, css, open_tab }
import ./rules/samples { sevenths }
import ./rules/support { Standing }
import ./scenes {
  alone, enter, heading, headline, helps, hints, mostly, open_altered, open_earlier_save, open_on,
  pass_setup, result_times, saved_drill, solve, work_up_to_writing, write_answer,
}

with test_tabs

test "help fades until she works from the label alone, and comes back for just one stage" {
  set_time_limit(120s)
  tab = open_tab("/")
  tab.type("Topic", "Tablets")
  for level in ["Mostly worked", "Partly worked", "Hints only"] {
    for news in ["1 more right to move up", "You need less help now"] {
      expect helps(tab) == [level, level, level]
      solve(tab)
      expect tab.texts(css(".debrief small")) == [news, news, news]
      tab.click("Next problem")
    }
  }

  expect helps(tab) == ["On your own", "On your own", "On your own"]
  solve(tab, wrong_result: "999")
  expect tab.texts(css(".debrief b")) == ["On your own", "Mostly worked", "On your own"]
  expect tab.is_visible("Help is back for a while")
  tab.click("Next problem")
  expect helps(tab) == ["On your own", "Mostly worked", "On your own"]
}

test "a near miss and then a request for help bring a step back, whatever comes between" {
  tab = open_on(sevenths())
  work_up_to_writing(tab)
  for answer in ["6.5 mL", "6.4 mL"] { enter(tab, "Your answer", answer) }
  tab.type("Topic", "Tablets")
  solve(tab)
  tab.type("Topic", "Oral liquids")
  expect helps(tab) == ["On your own", "On your own", "On your own"]
  tab.click("Skip")
  tab.reload()
  work_up_to_writing(tab)
  tab.click("More help")
  enter(tab, "Your answer", saved_drill(tab).attempt.problem.answer())
  expect tab.texts(css(".debrief small")).last() == "Help is back for a while"
  tab.click("Next problem")
  expect helps(tab) == ["On your own", "On your own", "Hints only"]
}

test "working tablets takes no help from a topic that she hasn't seen" {
  set_time_limit(120s)
  tab = open_tab("/")
  solve(tab)
  tab.type("Topic", "Tablets")
  for _ in 2..6 {
    solve(tab)
    tab.click("Next problem")
  }

  solve(tab)
  expect heading(tab) == "Problem 6 · Tablets" and tab.is_visible("Your help in Tablets")
  tab.type("Topic", "Dose rates")
  expect heading(tab) == "Problem 7 · Dose rates" and helps(tab) == [mostly, mostly, mostly]
  tab.type("Topic", "Tablets")
  expect heading(tab) == "Problem 8 · Tablets" and helps(tab) == [alone, alone, alone]
  expect headline(tab) == "You work 1 of 8 topics from the label alone."
}

test "a tenfold error brings all the help back, whatever she does after it" {
  set_time_limit(120s)
  for way_out in ["Next problem", "Skip", "Topic"] {
    tab = open_altered("mostly_worked", "alone")
    for step in ["Strength: 300 mg per tablet", "Flip 300 mg over 1 tablet", "Check the chain"] {
      tab.click(step)
    }

    enter(tab, "Unrounded result", "3")
    for answer in ["30 tablets", "2.9999999 tablets"] { enter(tab, "Your answer", answer) }
    expect tab.texts(css(".note .badge")) == ["Near miss"]
    tab.click("More help")
    tab.reload()
    if way_out == "Next problem" { enter(tab, "Your answer", "3 tablets") }
    if way_out == "Topic" { tab.type("Topic", "Injections") }
    tab.click(if way_out == "Topic" { "Skip" } else { way_out })
    expect helps(tab) == ["On your own", "On your own", "Mostly worked"]
    tab.close()
  }
}

test "an upside-down metric conversion brings back all the help with the setup" {
  tab = open_altered("mostly_worked", "alone")
  for step in ["Flip 1,000 mg over 1 g", "Strength: 300 mg per tablet"] { tab.click(step) }
  for step in ["Flip 300 mg over 1 tablet", "Check the chain", "Skip"] { tab.click(step) }
  expect helps(tab) == ["Mostly worked", "On your own", "On your own"]
}

const reason = "The arithmetic has more help because of an earlier dangerous error. That lasts, in every topic, until you pass this stage yourself without another. “Show me” doesn't end it."

test "a tenfold error follows her through a skip, a reload and a change of topic" {
  set_time_limit(120s)
  tab = open_earlier_save(5, :injection, [Standing { help: :hints, streak: 1 }; 3])
  pass_setup(tab)
  enter(tab, "Unrounded result", result_times(tab, 10))
  tab.click("Skip")
  expect heading(tab) == "Problem 6 · Tablets"
  expect helps(tab) == [hints, mostly, hints] and tab.texts(css(".reason")) == [reason]
  tab.reload()
  tab.type("Topic", "Gravity drips")
  expect heading(tab) == "Problem 7 · Gravity drips" and helps(tab) == [hints, mostly, hints]
  solve(tab)
  tab.click("Next problem")
  expect heading(tab) == "Problem 8 · Gravity drips" and helps(tab) == [alone, hints, alone]
  expect tab.count(css(".reason")) == 0
  tab.type("Topic", "Injections")
  expect heading(tab) == "Problem 9 · Injections" and helps(tab) == [alone, mostly, hints]
}

// Problem 5 has a tenfold error in its arithmetic, and problem 6 has just reached that stage.
fn open_with_error_following() -> BrowserTab {
  tab = open_earlier_save(5, :injection, [Standing { help: :alone }; 3])
  pass_setup(tab)
  enter(tab, "Unrounded result", result_times(tab, 10))
  tab.click("Skip")
  expect heading(tab) == "Problem 6 · Tablets"
  pass_setup(tab)
  tab
}

test "the help after a dangerous error outlasts Show me, and ends when she passes the stage" {
  set_time_limit(120s)
  tab = open_with_error_following()
  for step in ["Show me", "Skip"] { tab.click(step) }
  expect heading(tab) == "Problem 7 · Oral liquids"
  expect helps(tab) == [alone, mostly, alone] and tab.texts(css(".reason")) == [reason]
  solve(tab)
  tab.click("Next problem")
  expect heading(tab) == "Problem 8 · Injections · Review"
  solve(tab)
  tab.click("Next problem")
  expect heading(tab) == "Problem 9 · Pump rates" and helps(tab) == [alone, alone, alone]
}

test "after a mistake too, a stage that's shown keeps that help, and one that she mends ends it" {
  set_time_limit(120s)
  following = "After a dangerous error, the arithmetic is mostly worked in every topic until you pass it yourself in a later problem without another. “Show me” doesn't end that."
  for is_shown in [true, false] {
    tab = open_with_error_following()
    enter(tab, "Unrounded result", result_times(tab, 2))
    if is_shown {
      tab.click("Show me")
    } else {
      enter(tab, "Unrounded result", result_times(tab, 1))
    }

    tab.reload()
    write_answer(tab)
    expect tab.texts(css(".step-arithmetic .badge")) == ["Mistake"]
    expect tab.texts(css(".debrief .following")).join("") == if is_shown { following } else { "" }
    tab.click("Next problem")
    expect helps(tab) == [alone, if is_shown { mostly } else { alone }, alone]
    tab.close()
  }
}

test "the summary and Progress say that an error is following her, until she passes the stage" {
  tab = open_tab("/")
  solve(tab, wrong_result: "30")
  expect tab.has_text(css(".debrief .following"), "the arithmetic is mostly worked in every topic")
  for step in ["Next problem", "Progress"] { tab.click(step) }
  expect tab.count(css(".report .following")) == 1
  tab.click("Practice")

  // This topic is mostly worked anyway, so there's nothing to explain, and being right counts.
  expect tab.count(css(".reason")) == 0
  solve(tab)
  expect tab.count(css(".following")) == 0
  expect tab.texts(css(".debrief small")) == List.filled(3, Text("1 more right to move up"))
}
