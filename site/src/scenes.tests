// Opens the page on a known problem, and works it, for the page tests to share.
import json
import test_tabs { BrowserTab, css, open_blank_tab }
import ./rules/attempt { Attempt }
import ./rules/drill { Drill, drill_on }
import ./rules/fraction { Fraction }
import ./rules/generate { generate }
import ./rules/problem { Problem, Topic }
import ./rules/support { Help, Standing }

pub const mostly = "Mostly worked"
pub const partly = "Partly worked"
pub const hints = "Hints only"
pub const alone = "On your own"

pub const topic_notice = "Your chosen topic starts with the next problem."

// Visits the page with this text as her saved work.
pub fn load_save(tab: BrowserTab, saved: Str) {
  tab.store(:local, "drill", saved)
  tab.visit("/")
}

pub fn open_save(saved: Str) -> BrowserTab {
  tab = open_blank_tab()
  load_save(tab, saved)
  tab
}

// Opens the page on the first problem, with one piece of its saved text changed throughout.
pub fn open_altered(from: Str, to: Str) -> BrowserTab {
  saved = json.encode(Drill())
  expect saved.contains(from)
  open_save(saved.replace(from, to))
}

pub fn open_on(
  problem: Problem,
  setup: Help = :alone,
  arithmetic: Help = :alone,
  writing: Help = :alone,
  number: Int = 1,
) -> BrowserTab {
  drill = drill_on(Attempt(problem, [setup, arithmetic, writing]), number: number)
  open_save(json.encode(drill))
}

// Opens an untouched problem in the mix, as it was saved when all the topics shared their help.
pub fn open_earlier_save(number: Int, topic: Topic, standings: [Standing; 3]) -> BrowserTab {
  [setup, arithmetic, writing] = standings
  attempt = Attempt(generate(topic, 1), [setup.help, arithmetic.help, writing.help])
  saved = json.fill(`{"before":{"standings":?},"number":?,"attempt":?}`, standings, number, attempt)
  open_save(saved.replace(`,"was_shown":false`, ""))
}

// Gets past the setup by asking to be shown it.
pub fn open_shown_to_arithmetic(problem: Problem, help: Help = :alone) -> BrowserTab {
  tab = open_on(problem, setup: :mostly_worked, arithmetic: help)
  tab.click("Show me")
  tab
}

// Gets past the arithmetic that way too, so both stages are marked as shown.
pub fn open_shown_to_writing(problem: Problem, help: Help = :alone) -> BrowserTab {
  tab = open_on(problem, setup: :mostly_worked, arithmetic: :mostly_worked, writing: help)
  tab.click("Show me")
  tab.click("Show me")
  tab
}

// She has passed the setup and the arithmetic right first time.
pub fn open_worked_to_writing(problem: Problem, help: Help = :alone) -> BrowserTab {
  tab = open_on(problem, writing: help)
  work_up_to_writing(tab)
  tab
}

// Tablets is due and has a weak stage, a dangerous error is following her, and problem 4 is a
// review.
pub fn open_at_review() -> BrowserTab {
  tab = open_earlier_save(1, :tablets, [Standing { help: :hints }; 3])
  slip_in_setup(tab)
  tab.click("More help")
  pass_setup(tab)
  enter(tab, "Unrounded result", result_times(tab, 10))
  for _ in 0..3 { tab.click("Skip") }
  tab
}

pub fn enter(tab: BrowserTab, field: Str, text: Str) {
  tab.type(field, text)
  tab.press_in(field, "enter")
}

// Enters a result or an answer, whichever she's asked for. Returns the name of its slip and then
// the advice, or just the nudge if it names none.
pub fn reply_to(tab: BrowserTab, text: Str) -> List<Text> {
  field = if tab.is_visible("Check the result") { "Unrounded result" } else { "Your answer" }
  enter(tab, field, text)
  tab.texts(css(".note strong, .note p"))
}

// The same, for what should leave her saved work just as it was.
pub fn free_reply_to(tab: BrowserTab, text: Str) -> List<Text> {
  untouched = saved_drill(tab)
  reply = reply_to(tab, text)
  expect saved_drill(tab) == untouched
  reply
}

pub fn saved_drill(tab: BrowserTab) -> Drill {
  json.try_decode<Drill>(tab.stored(:local, "drill") else "") else Drill()
}

// Works whatever problem is showing, after first entering `wrong_result` if there is one.
pub fn solve(tab: BrowserTab, wrong_result: Str? = none) {
  work_up_to_writing(tab, wrong_result: wrong_result)
  write_answer(tab)
}

pub fn work_up_to_writing(tab: BrowserTab, wrong_result: Str? = none) {
  pass_setup(tab)
  if wrong_result is some(wrong) { enter(tab, "Unrounded result", wrong) }
  enter(tab, "Unrounded result", result_times(tab, 1))
}

pub fn pass_setup(tab: BrowserTab) {
  attempt = saved_drill(tab).attempt
  for tile in attempt.problem.solution[attempt.chain.size..] {
    fact = tile.fact
    tab.click("{fact.role.caption}: {fact.written()}")
    if tile.is_flipped {
      tab.click("Flip {fact.top.written()} over {fact.bottom.written()}")
    }
  }

  tab.click("Check the chain")
}

// She lays the dose, which is either too little or one too many, checks it, and takes it back.
pub fn slip_in_setup(tab: BrowserTab) {
  last = saved_drill(tab).attempt.chain.size + 1
  tab.click(css(".order .fact", showing: "Dose"))
  tab.click("Check the chain")
  expect tab.texts(css(".note .badge")) == ["Mistake"]
  tab.click(css(".chain li:nth-child({last}) .remove"))
}

pub fn result_times(tab: BrowserTab, factor: Int) -> Text {
  saved_drill(tab).attempt.problem.exact().times(Fraction(factor)).cut_to(4).written()
}

pub fn write_answer(tab: BrowserTab) {
  enter(tab, "Your answer", saved_drill(tab).attempt.problem.answer())
}

pub fn helps(tab: BrowserTab) -> List<Text> { tab.texts(css(".gauge")) }

// Looks at Progress, and comes back.
pub fn on_progress(tab: BrowserTab, selector: Str) -> List<Text> {
  tab.click("Progress")
  texts = tab.texts(css(selector))
  tab.click("Practice")
  texts
}

pub fn heading(tab: BrowserTab) -> Text { tab.texts(css(".practice hgroup p")).join("") }
pub fn headline(tab: BrowserTab) -> Text { on_progress(tab, ".report h1").join("") }
pub fn due_topics(tab: BrowserTab) -> List<Text> { on_progress(tab, ".due strong") }
pub fn slips_and_help(tab: BrowserTab) -> List<Text> { on_progress(tab, ".history td:last-child") }
