// Which topics come back for review in the mix, and when.
import test_tabs { open_tab }
import ./rules/support { Standing }
import ./scenes {
  alone, due_topics, enter, heading, headline, helps, hints, mostly, open_earlier_save, partly,
  pass_setup, result_times, slip_in_setup, solve, write_answer,
}

with test_tabs

test "a topic that she got wrong is reviewed until two of its problems are right" {
  set_time_limit(120s)
  tab = open_tab("/")
  for step in ["Strength: 300 mg per tablet", "Check the chain"] { tab.click(step) }
  expect tab.is_visible("Inverted factor")
  tab.click("Flip 300 mg over 1 tablet")
  for index, topic in [
    "Oral liquids",
    "Pump rates",
    "Tablets · Review",
    "Injections",
    "Tablets · Review",
    "Gravity drips",
    "Amount given",
    "Doses by weight",
    "Dose rates",
    "Oral liquids",
  ] {
    number = index + 2
    solve(tab)
    expect due_topics(tab).join(", ") == if number <= 6 { "Tablets" } else { "" }
    tab.click("Next problem")
    if number == 6 {
      tab.reload()
      expect helps(tab) == [mostly, partly, partly] and due_topics(tab) == ["Tablets"]
    }

    expect heading(tab) == "Problem {number} · {topic}"
  }
}

test "help goes to the dose rates that she gets wrong, and not to the problems between" {
  set_time_limit(120s)
  tab = open_earlier_save(8, :dose_rate, [Standing { help: :alone }; 3])
  for index, (topic, setup) in [
    ("Tablets", alone),
    ("Dose rates · Review", hints),
    ("Oral liquids", alone),
    ("Dose rates · Review", partly),
    ("Pump rates", alone),
    ("Dose rates · Review", mostly),
    ("Injections", alone),
  ] {
    if heading(tab).contains("Dose rates") { slip_in_setup(tab) }
    solve(tab)
    tab.click("Next problem")
    expect heading(tab) == "Problem {index + 9} · {topic}" and helps(tab) == [setup, alone, alone]
  }

  expect headline(tab) == "Your top topic to review is Dose rates."
}

test "the due topic with the most help is reviewed first" {
  set_time_limit(120s)
  tab = open_earlier_save(41, :tablets, [Standing { help: :alone }; 3])
  slip_in_setup(tab)
  solve(tab)
  tab.click("Next problem")
  expect heading(tab) == "Problem 42 · Oral liquids"
  slip_in_setup(tab)
  pass_setup(tab)
  for factor in [2, 1] { enter(tab, "Unrounded result", result_times(tab, factor)) }
  write_answer(tab)
  expect headline(tab) == "Your top topic to review is Oral liquids."
  for index, topic in [
    "Pump rates",
    "Oral liquids · Review",
    "Injections",
    "Oral liquids · Review",
    "Gravity drips",
    "Tablets · Review",
  ] {
    tab.click("Next problem")
    expect heading(tab) == "Problem {index + 43} · {topic}"
    solve(tab)
  }
}
