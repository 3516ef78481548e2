// Opens the page on a problem whose answer was worked out by hand, for the page tests to share.
import json
import test_tabs { BrowserTab, open_blank_tab }
import ./rules/attempt { Attempt }
import ./rules/drill { drill_on }
import ./rules/problem { Problem }
import ./rules/support { Help }

pub fn open_on(
  problem: Problem,
  setup: Help = :alone,
  arithmetic: Help = :alone,
  writing: Help = :alone,
) -> BrowserTab {
  drill = drill_on(Attempt(problem, [setup, arithmetic, writing]))
  tab = open_blank_tab()
  tab.store(:local, "drill", json.encode(drill))
  tab.visit("/")
  tab
}

// Gets past the setup by asking to be shown it.
pub fn open_at_arithmetic(problem: Problem, help: Help = :alone) -> BrowserTab {
  tab = open_on(problem, setup: :mostly_worked, arithmetic: help)
  tab.click("Show me")
  tab
}

pub fn open_at_writing(problem: Problem, help: Help = :alone) -> BrowserTab {
  tab = open_on(problem, setup: :mostly_worked, arithmetic: :mostly_worked, writing: help)
  tab.click("Show me")
  tab.click("Show me")
  tab
}

pub fn enter(tab: BrowserTab, field: Str, text: Str) {
  tab.type(field, text)
  tab.press_in(field, "enter")
}
