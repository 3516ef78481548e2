// How help, reviews and progress go from one topic to the next, as she sees them on the page.
import test_tabs { BrowserTab, css, open_tab }
import ./rules/support { Standing }
import ./scenes {
  alone, due_topics, enter, heading, headline, helps, hints, mostly, open_earlier_save, partly,
  pass_setup, result_times, slip_in_setup, solve, write_answer,
}

with test_tabs

test "working tablets takes no help from a topic that she hasn't seen" {
  set_time_limit(120s)
  tab = open_tab("/")
  solve(tab)
  tab.type("Topic", "Tablets")
  for _ in 2..6 {
    solve(tab)
    tab.click("Next problem")
  }

  solve(tab)
  expect heading(tab) == "Problem 6 · Tablets" and tab.is_visible("Your help in Tablets")
  tab.type("Topic", "Dose rates")
  expect heading(tab) == "Problem 7 · Dose rates" and helps(tab) == [mostly, mostly, mostly]
  tab.type("Topic", "Tablets")
  expect heading(tab) == "Problem 8 · Tablets" and helps(tab) == [alone, alone, alone]
  expect headline(tab) == "You work 1 of 8 topics from the label alone."
}

const reason = "The arithmetic has more help because of an earlier dangerous error. That lasts, in every topic, until you pass this stage yourself without another. “Show me” doesn't end it."

test "a tenfold error follows her through a skip, a reload and a change of topic" {
  set_time_limit(120s)
  tab = open_earlier_save(5, :injection, [Standing { help: :hints, streak: 1 }; 3])
  pass_setup(tab)
  enter(tab, "Unrounded result", result_times(tab, 10))
  tab.click("Skip")
  expect heading(tab) == "Problem 6 · Tablets"
  expect helps(tab) == [hints, mostly, hints] and tab.texts(css(".reason")) == [reason]
  tab.reload()
  tab.type("Topic", "Gravity drips")
  expect heading(tab) == "Problem 7 · Gravity drips" and helps(tab) == [hints, mostly, hints]
  solve(tab)
  tab.click("Next problem")
  expect heading(tab) == "Problem 8 · Gravity drips" and helps(tab) == [alone, hints, alone]
  expect tab.count(css(".reason")) == 0
  tab.type("Topic", "Injections")
  expect heading(tab) == "Problem 9 · Injections" and helps(tab) == [alone, mostly, hints]
}

// Problem 5 has a tenfold error in its arithmetic, and problem 6 has just reached that stage.
fn open_with_error_following() -> BrowserTab {
  tab = open_earlier_save(5, :injection, [Standing { help: :alone }; 3])
  pass_setup(tab)
  enter(tab, "Unrounded result", result_times(tab, 10))
  tab.click("Skip")
  expect heading(tab) == "Problem 6 · Tablets"
  pass_setup(tab)
  tab
}

test "the help after a dangerous error outlasts Show me, and ends when she passes the stage" {
  set_time_limit(120s)
  tab = open_with_error_following()
  for step in ["Show me", "Skip"] { tab.click(step) }
  expect heading(tab) == "Problem 7 · Oral liquids"
  expect helps(tab) == [alone, mostly, alone] and tab.texts(css(".reason")) == [reason]
  solve(tab)
  tab.click("Next problem")
  expect heading(tab) == "Problem 8 · Injections · Review"
  solve(tab)
  tab.click("Next problem")
  expect heading(tab) == "Problem 9 · Pump rates" and helps(tab) == [alone, alone, alone]
}

test "after a mistake too, a stage that's shown keeps that help, and one that she mends ends it" {
  set_time_limit(120s)
  following = "After a dangerous error, the arithmetic is mostly worked in every topic until you pass it yourself in a later problem without another. “Show me” doesn't end that."
  for is_shown in [true, false] {
    tab = open_with_error_following()
    enter(tab, "Unrounded result", result_times(tab, 2))
    if is_shown {
      tab.click("Show me")
    } else {
      enter(tab, "Unrounded result", result_times(tab, 1))
    }

    tab.reload()
    write_answer(tab)
    expect tab.texts(css(".step-arithmetic .badge")) == ["Mistake"]
    expect tab.texts(css(".debrief .following")).join("") == if is_shown { following } else { "" }
    tab.click("Next problem")
    expect helps(tab) == [alone, if is_shown { mostly } else { alone }, alone]
    tab.close()
  }
}

test "the summary and Progress say that an error is following her, until she passes the stage" {
  tab = open_tab("/")
  solve(tab, wrong_result: "30")
  expect tab.has_text(css(".debrief .following"), "the arithmetic is mostly worked in every topic")
  for step in ["Next problem", "Progress"] { tab.click(step) }
  expect tab.count(css(".report .following")) == 1
  tab.click("Practice")

  // This topic is mostly worked anyway, so there's nothing to explain, and being right counts.
  expect tab.count(css(".reason")) == 0
  solve(tab)
  expect tab.count(css(".following")) == 0
  expect tab.texts(css(".debrief small")) == List.filled(3, Text("1 more right to move up"))
}

test "a topic that she got wrong is reviewed until two of its problems are right" {
  set_time_limit(120s)
  tab = open_tab("/")
  for step in ["Strength: 300 mg per tablet", "Check the chain"] { tab.click(step) }
  expect tab.is_visible("Inverted factor")
  tab.click("Flip 300 mg over 1 tablet")
  for index, topic in [
    "Oral liquids",
    "Pump rates",
    "Tablets · Review",
    "Injections",
    "Tablets · Review",
    "Gravity drips",
    "Amount given",
    "Doses by weight",
    "Dose rates",
    "Oral liquids",
  ] {
    number = index + 2
    solve(tab)
    expect due_topics(tab).join(", ") == if number <= 6 { "Tablets" } else { "" }
    tab.click("Next problem")
    if number == 6 {
      tab.reload()
      expect helps(tab) == [mostly, partly, partly] and due_topics(tab) == ["Tablets"]
    }

    expect heading(tab) == "Problem {number} · {topic}"
  }
}

test "help goes to the dose rates that she gets wrong, and not to the problems between" {
  set_time_limit(120s)
  tab = open_earlier_save(8, :dose_rate, [Standing { help: :alone }; 3])
  for index, (topic, setup) in [
    ("Tablets", alone),
    ("Dose rates · Review", hints),
    ("Oral liquids", alone),
    ("Dose rates · Review", partly),
    ("Pump rates", alone),
    ("Dose rates · Review", mostly),
    ("Injections", alone),
  ] {
    if heading(tab).contains("Dose rates") { slip_in_setup(tab) }
    solve(tab)
    tab.click("Next problem")
    expect heading(tab) == "Problem {index + 9} · {topic}" and helps(tab) == [setup, alone, alone]
  }

  expect headline(tab) == "Your top topic to review is Dose rates."
}

test "the due topic with the most help is reviewed first" {
  set_time_limit(120s)
  tab = open_earlier_save(41, :tablets, [Standing { help: :alone }; 3])
  slip_in_setup(tab)
  solve(tab)
  tab.click("Next problem")
  expect heading(tab) == "Problem 42 · Oral liquids"
  slip_in_setup(tab)
  pass_setup(tab)
  for factor in [2, 1] { enter(tab, "Unrounded result", result_times(tab, factor)) }
  write_answer(tab)
  expect headline(tab) == "Your top topic to review is Oral liquids."
  for index, topic in [
    "Pump rates",
    "Oral liquids · Review",
    "Injections",
    "Oral liquids · Review",
    "Gravity drips",
    "Tablets · Review",
  ] {
    tab.click("Next problem")
    expect heading(tab) == "Problem {index + 43} · {topic}"
    solve(tab)
  }
}
