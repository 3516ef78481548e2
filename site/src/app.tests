// The page as a whole. Each subject has a file beside this one, and each view has one in views/.
import test_tabs { css, open_tab }
import ./scenes { solve }

with test_tabs

test "the first visit opens on a short problem, with its facts where they belong" {
  tab = open_tab("/")
  expect tab.texts(css("h1")) == ["How many Drizzlepuff tablets make one dose?"]
  expect tab.texts(css(".order .fact span")) == ["0.9 g", "every 4 hr", "56 kg"]
  expect tab.texts(css(".label .fact span")) == ["300 mg per tablet", "90 tablets per bottle"]
  expect tab.count(css(".conversions .fact")) == 5
}

test "the example in README.md runs as shown, on a first visit and after starting over" {
  tab = open_tab("/")
  for _ in 0..2 {
    expect tab.texts(css(".tile .term")) == ["0.9 g", "1", "1,000 mg", "1 g"]
    expect tab.texts(css(".label .suggested span")) == ["300 mg per tablet"]
    for step in ["Strength: 300 mg per tablet", "Flip 300 mg over 1 tablet"] { tab.click(step) }
    expect tab.texts(css(".tally span"))[0] == "Units left tablets"
    tab.click("Check the chain")
    expect tab.texts(css(".quotient span"))[2..] == ["900", "300"]
    tab.type("Unrounded result", "3")
    tab.click("Check the result")
    tab.type("Your answer", "3 tablets")
    tab.click("Check the answer")
    expect tab.texts(css(".passed .badge")) == List.filled(3, Text("Right first time"))
    tab.click("Next problem")
    expect tab.is_visible("Problem 2 · Oral liquids")
    for step in ["Progress", "Start over", "Erase my progress", "Practice"] { tab.click(step) }
  }
}

test "Enter moves on, and nothing that was typed carries over" {
  tab = open_tab("/")
  solve(tab)
  tab.press("enter")
  expect tab.is_visible("Problem 2 · Oral liquids") and tab.is_focused(css("h1"))
  tab.click("Show me")
  expect tab.value("Unrounded result") == ""
}

test "the guide takes the problem's place, and covers every stage" {
  tab = open_tab("/")
  expect tab.is_visible("Check the chain")
  tab.click("How it works")
  expect tab.texts(css(".stages h2")) == ["1. Setup", "2. Arithmetic", "3. Writing"]
  expect tab.is_visible("A dangerous error follows you") and tab.is_visible("Weak topics come back")
  expect tab.is_visible("A typing slip costs nothing")
  expect tab.is_visible("Extra words don't hide a dangerous error")
  for rule in ["tiles that the page laid", "doesn't pass until you divide", "the mL given"] {
    expect tab.has_text(css(".stages"), rule)
  }

  expect tab.has_text(css(".guide"), "“Show me” doesn't end that.")
  expect not tab.is_visible("Check the chain")
}

test "random clicking and typing never breaks the page" {
  set_time_limit(120s)
  open_tab("/").run_random_steps(200)
}
