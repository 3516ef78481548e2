// Opens the page on a known problem, and works it, for the page tests to share.
import json
import test_tabs { BrowserTab, css, open_blank_tab }
import ./rules/attempt { Attempt }
import ./rules/drill { Drill, drill_on }
import ./rules/fraction { Fraction }
import ./rules/generate { generate }
import ./rules/problem { Topic, Problem }
import ./rules/support { Help, Standing }

pub fn open_on(
  problem: Problem,
  setup: Help = :alone,
  arithmetic: Help = :alone,
  writing: Help = :alone,
  number: Int = 1,
) -> BrowserTab {
  drill = drill_on(Attempt(problem, [setup, arithmetic, writing]), number: number)
  tab = open_blank_tab()
  tab.store(:local, "drill", json.encode(drill))
  tab.visit("/")
  tab
}

// Opens an untouched problem in the mix, as it was saved when all the topics shared their help.
pub fn open_earlier_save(number: Int, topic: Topic, standings: [Standing; 3]) -> BrowserTab {
  [setup, arithmetic, writing] = standings
  attempt = Attempt(generate(topic, 1), [setup.help, arithmetic.help, writing.help])
  saved = json.fill(`{"before":{"standings":?},"number":?,"attempt":?}`, standings, number, attempt)
  tab = open_blank_tab()
  tab.store(:local, "drill", saved.replace(`,"was_shown":false`, ""))
  tab.visit("/")
  tab
}

// Gets past the setup by asking to be shown it.
pub fn open_at_arithmetic(problem: Problem, help: Help = :alone) -> BrowserTab {
  tab = open_on(problem, setup: :mostly_worked, arithmetic: help)
  tab.click("Show me")
  tab
}

pub fn open_at_writing(problem: Problem, help: Help = :alone) -> BrowserTab {
  tab = open_on(problem, setup: :mostly_worked, arithmetic: :mostly_worked, writing: help)
  tab.click("Show me")
  tab.click("Show me")
  tab
}

pub fn enter(tab: BrowserTab, field: Str, text: Str) {
  tab.type(field, text)
  tab.press_in(field, "enter")
}

pub fn saved_drill(tab: BrowserTab) -> Drill {
  json.try_decode<Drill>(tab.stored(:local, "drill") else "") else Drill()
}

// Works whatever problem is showing, after first entering `wrong_result` if there is one.
pub fn solve(tab: BrowserTab, wrong_result: Str? = none) {
  work_up_to_writing(tab, wrong_result: wrong_result)
  write_answer(tab)
}

pub fn work_up_to_writing(tab: BrowserTab, wrong_result: Str? = none) {
  pass_setup(tab)
  if wrong_result is some(wrong) { enter(tab, "Unrounded result", wrong) }
  enter(tab, "Unrounded result", result_times(tab, 1))
}

pub fn pass_setup(tab: BrowserTab) {
  attempt = saved_drill(tab).attempt
  for tile in attempt.problem.solution[attempt.chain.size..] {
    fact = tile.fact
    tab.click("{fact.role.caption}: {fact.written()}")
    if tile.is_flipped {
      tab.click("Flip {fact.top.written()} over {fact.bottom.written()}")
    }
  }

  tab.click("Check the chain")
}

pub fn result_times(tab: BrowserTab, factor: Int) -> Text {
  saved_drill(tab).attempt.problem.exact().times(Fraction(factor)).cut_to(4).written()
}

pub fn write_answer(tab: BrowserTab) {
  enter(tab, "Your answer", saved_drill(tab).attempt.problem.answer())
}

pub fn helps(tab: BrowserTab) -> List<Text> { tab.texts(css(".gauge")) }

// Looks at Progress, and comes back.
pub fn on_progress(tab: BrowserTab, selector: Str) -> List<Text> {
  tab.click("Progress")
  texts = tab.texts(css(selector))
  tab.click("Practice")
  texts
}
