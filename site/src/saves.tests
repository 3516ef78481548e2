// What's saved and what's loaded, whether it's damaged, from an earlier release or from another
// tab.
import json
import test_tabs { css, open_blank_tab, open_tab }
import ./rules/problem { Topic }
import ./rules/rescue { read_saved }
import ./rules/support { Standing }
import ./rules/topic_standing { TopicStanding }
import ./scenes {
  alone, enter, heading, helps, hints, load_save, mostly, open_altered, open_earlier_save,
  open_save, partly, slips_and_help, solve, work_up_to_writing, write_answer,
}

with test_tabs

test "two tabs share one problem, and it counts once" {
  (first, second) = (open_tab("/"), open_tab("/"))
  for step in ["Remove 1,000 mg over 1 g", "Check the chain"] { second.click(step) }
  expect second.is_visible("Missing link")
  solve(first)
  expect not second.is_visible("Missing link")
  second.type("Topic", "Tablets")
  expect first.is_visible("Problem 2 · Tablets")
  solve(first)
  expect second.texts(css(".debrief b")) == ["Mostly worked", "Partly worked", "Partly worked"]
}

test "she can still practice when nothing can be saved" {
  tab = open_tab("/")
  tab.set_storage_full(true)
  solve(tab)
  expect tab.texts(css(".answer")) == ["3 tablets"]
}

const loss_notice = "Your saved progress couldn't be read, so you're starting afresh."

// Two problems were right, and the third has a tenfold error in its arithmetic.
const first_release_save: [u8] = embed "first_release_save.json"

test "saved work that's damaged gives a fresh start, and she's told" {
  bad_progress = first_release_save.utf8_lossy().replace(`"streak":0`, `"streak":9`)
  for text in [`{"attempt": 3}`, "not a save", "", bad_progress] {
    tab = open_save(text)
    expect tab.is_visible("Problem 1 · Tablets") and tab.is_visible(loss_notice)
    tab.click("Show me")
    tab.reload()
    expect tab.is_visible("Check the result") and not tab.is_visible(loss_notice)
    tab.close()
  }
}

test "a first visit says nothing of lost progress" {
  expect not open_tab("/").is_visible(loss_notice)
}

test "a saved problem whose solution doesn't solve it is never shown" {
  for (from, to) in [
    (`"is_flipped":true`, `"is_flipped":false`),
    (`{"fact":{"role":"dose","top":{"amount":0.9`, `{"fact":{"role":"dose","top":{"amount":9.0`),
    (`"amount":1000`, `"amount":100`),
  ] {
    tab = open_altered(from, to)
    expect tab.is_visible("Problem 2 · Oral liquids")
    for _ in 0..3 { tab.click("Show me") }
    expect tab.texts(css(".used span, .answer"))
      == ["0.35 g", "200 mg per 5 mL", "1 g = 1,000 mg", "8.8 mL"]
    tab.close()
  }
}

test "a saved problem of the wrong topic is never shown, and that topic counts as dealt" {
  tab = open_altered(`"kind":"tablets"`, `"kind":"liquid"`)
  expect tab.is_visible("Problem 2 · Tablets")
  for _ in 0..3 { tab.click("Show me") }
  expect tab.texts(css(".used span, .answer")) == ["300 mcg", "200 mcg per tablet", "1.5 tablets"]
  tab.click("Next problem")
  expect tab.is_visible("Problem 3 · Pump rates")
}

test "a saved chain that's wrong is never multiplied out" {
  tab = open_altered(`"stage":"setup"`, `"stage":"arithmetic"`)
  expect tab.is_visible("Check the chain")
}

test "a saved chain can't have a tile that isn't one of the facts" {
  dose = `"chain":[{"fact":{"role":"dose","top":{"amount":`
  tab = open_altered("{dose}0.9", "{dose}9.0")
  expect tab.texts(css(".tile .term")) == ["0.35 g", "1", "1,000 mg", "1 g"]
}

test "a saved problem that's refused doesn't take her progress with it" {
  tab = open_save(first_release_save.utf8_lossy().replace(`:2.2`, `:2.3`))
  expect tab.is_visible("Check the chain") and tab.is_visible("1 kg = 2.2 lb")
  expect not tab.is_visible(loss_notice)
  expect helps(tab) == ["Partly worked", "Partly worked", "Partly worked"]

  // The problem that she works on is the one that she was shown.
  facts = tab.texts(css(".fact"))
  tab.click("More help")
  tab.reload()
  expect tab.texts(css(".fact")) == facts and tab.is_visible("Problem 4 · Dose rates")
  expect helps(tab) == ["Mostly worked", "Partly worked", "Partly worked"]
}

test "her progress outlasts damage to any part of the problem that she's on" {
  set_time_limit(5m)
  tab = open_blank_tab()
  start = first_release_save.find_bytes(`"attempt"`) else panic("it's saved last")
  for at in start..first_release_save.size by 47 {
    var damaged: List<u8> = copy first_release_save
    if damaged[at].is_digit() { damaged[at] = '7' }
    if damaged[at].is_letter() { damaged[at] = 'x' }

    // Text that's no longer JSON has no parts to tell apart.
    if json.try_decode<json.Tree>(damaged.utf8_lossy()) is none { continue }
    load_save(tab, damaged.utf8_lossy())
    tab.click("Progress")
    expect (at, tab.texts(css(".report hgroup p"))) == (at, ["2 problems finished"])
  }
}

test "work that the first release saved is picked up where it was left" {
  tab = open_save(first_release_save.utf8_lossy())
  expect tab.is_visible("Problem 3 · Dose rates")

  // 5 mcg/kg/min for 70 kg is 21 mg/hr, and there are 0.3 mg in each mL.
  enter(tab, "Unrounded result", "70")
  enter(tab, "Your answer", "70 mL/hr")
  expect tab.texts(css(".debrief b")) == ["Partly worked", "Mostly worked", "Partly worked"]
}

test "in an earlier save, only the current problem is dealt, due or dangerous" {
  older = first_release_save.utf8_lossy()
    .replace(`"slips":[]}]},"topic"`, `"slips":["missing"]}]},"topic"`)
  drill = read_saved(older.replace(`"topic":"dose_rate",`, "")) else panic("it's unreadable")
  progress = drill.progress()
  expect progress.history.map(outcome => outcome.slips.size) == [1, 0, 1]
  expect Topic.all.filter(topic => progress.in_topic(topic).is_due()) == [:dose_rate]
  expect progress.dangers == [false, true, false] and progress.queue.topics == Topic.all
}

test "a problem that was shown or helped before this was recorded still says so" {
  older = first_release_save.utf8_lossy().replace(
    `"efforts":[{"help":"partly_worked","mark":"clean"`,
    `"efforts":[{"help":"mostly_worked","mark":"shown"`,
  )
  expect read_saved(older)?.progress().history[0].requests == some([:helped, :shown])
}

test "a save from before close calls were counted loads whole, with none" {
  older = first_release_save.utf8_lossy().trim().replace(`"streak":0`, `"streak":1`)
  drill = read_saved(older) else panic("it's unreadable")
  standing = Standing { help: :partly_worked, streak: 1, close_calls: 0 }
  expect drill.before.topics.all(own => own == TopicStanding { standings: [standing; 3] })
  expect drill.before.finished == 2 and drill.before.dangers == [false; 3]
  expect drill.number == 3 and drill.chosen_topic == :dose_rate and not drill.is_topic_waiting
  expect older.contains(
    `"history":` + json.encode(drill.before.history).replace(`,"requests":[]`, "")
  )
  expect older.contains(`"attempt":` + json.encode(drill.attempt).replace(`,"was_shown":false`, ""))
  expect read_saved(json.encode(drill)) == drill
}

test "an earlier save's streak and near miss count in the topic that she goes on to work" {
  tab = open_earlier_save(12, :drip, [
    Standing { help: :alone },
    Standing { help: :hints, streak: 1 },
    Standing { help: :partly_worked, close_calls: 1 },
  ])
  work_up_to_writing(tab)
  tab.click("More help")
  write_answer(tab)
  tab.click("Next problem")
  expect heading(tab) == "Problem 13 · Tablets" and helps(tab) == [alone, hints, partly]
  tab.click("Skip")
  expect heading(tab) == "Problem 14 · Gravity drips · Review"
  expect helps(tab) == [alone, alone, mostly] and slips_and_help(tab) == ["Asked for help"]
}
