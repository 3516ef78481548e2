import json
import test_tabs { css, open_blank_tab, open_tab, wait }
import ./rules/problem { Topic }
import ./rules/rescue { read_saved }
import ./rules/samples { sevenths }
import ./rules/support { Standing }
import ./rules/topic_standing { TopicStanding }
import ./scenes {
  enter, helps, load_save, open_altered, open_on, open_save, saved_drill, solve, topic_notice,
  work_up_to_writing,
}

with test_tabs

test "the first visit opens on a short problem, with its facts where they belong" {
  tab = open_tab("/")
  expect tab.texts(css("h1")) == ["How many Drizzlepuff tablets make one dose?"]
  expect tab.texts(css(".order .fact span")) == ["0.9 g", "every 4 hr", "56 kg"]
  expect tab.texts(css(".label .fact span")) == ["300 mg per tablet", "90 tablets per bottle"]
  expect tab.count(css(".conversions .fact")) == 5
}

test "help fades until she works from the label alone, and comes back for just one stage" {
  set_time_limit(120s)
  tab = open_tab("/")
  tab.type("Topic", "Tablets")
  for level in ["Mostly worked", "Partly worked", "Hints only"] {
    for news in ["1 more right to move up", "You need less help now"] {
      expect helps(tab) == [level, level, level]
      solve(tab)
      expect tab.texts(css(".debrief small")) == [news, news, news]
      tab.click("Next problem")
    }
  }

  expect helps(tab) == ["On your own", "On your own", "On your own"]
  solve(tab, wrong_result: "999")
  expect tab.texts(css(".debrief b")) == ["On your own", "Mostly worked", "On your own"]
  expect tab.is_visible("Help is back for a while")
  tab.click("Next problem")
  expect helps(tab) == ["On your own", "Mostly worked", "On your own"]
}

test "a near miss and then a request for help bring a step back, whatever comes between" {
  tab = open_on(sevenths())
  work_up_to_writing(tab)
  for answer in ["6.5 mL", "6.4 mL"] { enter(tab, "Your answer", answer) }
  tab.type("Topic", "Tablets")
  solve(tab)
  tab.type("Topic", "Oral liquids")
  expect helps(tab) == ["On your own", "On your own", "On your own"]
  tab.click("Skip")
  tab.reload()
  work_up_to_writing(tab)
  tab.click("More help")
  enter(tab, "Your answer", saved_drill(tab).attempt.problem.answer())
  expect tab.texts(css(".debrief small")).last() == "Help is back for a while"
  tab.click("Next problem")
  expect helps(tab) == ["On your own", "On your own", "Hints only"]
}

test "Enter moves on, and nothing that was typed carries over" {
  tab = open_tab("/")
  solve(tab)
  tab.press("enter")
  expect tab.is_visible("Problem 2 · Oral liquids") and tab.is_focused(css("h1"))
  tab.click("Show me")
  expect tab.value("Unrounded result") == ""
}

test "a topic lasts until it's changed" {
  tab = open_tab("/")
  tab.type("Topic", "Gravity drips")
  tab.reload()
  tab.click("Skip")
  expect tab.is_visible("Problem 3 · Gravity drips")
  tab.type("Topic", "A mix of topics")
  expect tab.is_visible("Problem 4 · Oral liquids")
}

test "a topic waits for the problem that she has worked on" {
  tab = open_tab("/")
  for step in ["Strength: 300 mg per tablet", "Flip 300 mg over 1 tablet", "Check the chain"] {
    tab.click(step)
  }

  tab.type("Unrounded result", "3")
  expect not tab.is_visible(topic_notice)
  tab.type("Topic", "Gravity drips")
  expect tab.is_visible("Problem 1 · Tablets") and tab.value("Unrounded result") == "3"
  expect tab.is_visible(topic_notice)

  tab.reload()
  expect tab.is_visible("Problem 1 · Tablets") and tab.is_visible(topic_notice)
  tab.click("Skip")
  expect tab.is_visible("Problem 2 · Gravity drips") and not tab.is_visible(topic_notice)
  tab.type("Topic", "Injections")
  expect tab.is_visible("Problem 3 · Injections") and not tab.is_visible(topic_notice)
}

test "a topic waits for a tile that was laid, but not for one that was taken back" {
  tab = open_tab("/")
  tab.click("Weight: 56 kg")
  tab.type("Topic", "Tablets")
  expect tab.is_visible("Problem 1 · Tablets") and tab.is_visible(topic_notice)
  tab.click("Remove 56 kg over 1")
  tab.type("Topic", "Injections")
  expect tab.is_visible("Problem 2 · Injections") and not tab.is_visible(topic_notice)
}

test "a topic leaves her answer and its feedback alone, and replaces a finished problem" {
  tab = open_tab("/")
  work_up_to_writing(tab)
  enter(tab, "Your answer", "30 tablets")
  tab.type("Topic", "Pump rates")
  expect tab.value("Your answer") == "30 tablets" and tab.is_visible("Tenfold error")
  enter(tab, "Your answer", "3 tablets")
  tab.type("Topic", "A mix of topics")
  expect tab.is_visible("Problem 2 · Oral liquids") and saved_drill(tab).before.finished == 1
  expect saved_drill(tab).before.history[0].slips == [:tenfold]
}

test "a topic that's chosen in one tab keeps the work in another" {
  (first, second) = (open_tab("/"), open_tab("/"))
  first.click("Show me")
  first.type("Unrounded result", "900/")
  second.type("Topic", "Injections")
  expect first.value("Unrounded result") == "900/" and first.is_visible(topic_notice)
  first.click("Skip")
  expect second.is_visible("Problem 2 · Injections")
}

test "two tabs share one problem, and it counts once" {
  (first, second) = (open_tab("/"), open_tab("/"))
  for step in ["Remove 1,000 mg over 1 g", "Check the chain"] { second.click(step) }
  expect second.is_visible("Missing link")
  solve(first)
  expect not second.is_visible("Missing link")
  second.type("Topic", "Tablets")
  expect first.is_visible("Problem 2 · Tablets")
  solve(first)
  expect second.texts(css(".debrief b")) == ["Mostly worked", "Partly worked", "Partly worked"]
}

const loss_notice = "Your saved progress couldn't be read, so you're starting afresh."

test "saved work that's damaged gives a fresh start, and she's told" {
  bad_progress = first_release_save.utf8_lossy().replace(`"streak":0`, `"streak":9`)
  for text in [`{"attempt": 3}`, "not a save", "", bad_progress] {
    tab = open_save(text)
    expect tab.is_visible("Problem 1 · Tablets") and tab.is_visible(loss_notice)
    tab.click("Show me")
    tab.reload()
    expect tab.is_visible("Check the result") and not tab.is_visible(loss_notice)
    tab.close()
  }
}

test "a first visit says nothing of lost progress" {
  expect not open_tab("/").is_visible(loss_notice)
}

test "a saved problem whose solution doesn't solve it is never shown" {
  for (from, to) in [
    (`"is_flipped":true`, `"is_flipped":false`),
    (`{"fact":{"role":"dose","top":{"amount":0.9`, `{"fact":{"role":"dose","top":{"amount":9.0`),
    (`"amount":1000`, `"amount":100`),
  ] {
    tab = open_altered(from, to)
    expect tab.is_visible("Problem 2 · Oral liquids")
    for _ in 0..3 { tab.click("Show me") }
    expect tab.texts(css(".used span, .answer"))
      == ["0.35 g", "200 mg per 5 mL", "1 g = 1,000 mg", "8.8 mL"]
    tab.close()
  }
}

test "a saved problem of the wrong topic is never shown, and that topic counts as dealt" {
  tab = open_altered(`"kind":"tablets"`, `"kind":"liquid"`)
  expect tab.is_visible("Problem 2 · Tablets")
  for _ in 0..3 { tab.click("Show me") }
  expect tab.texts(css(".used span, .answer")) == ["300 mcg", "200 mcg per tablet", "1.5 tablets"]
  tab.click("Next problem")
  expect tab.is_visible("Problem 3 · Pump rates")
}

test "a saved chain that's wrong is never multiplied out" {
  tab = open_altered(`"stage":"setup"`, `"stage":"arithmetic"`)
  expect tab.is_visible("Check the chain")
}

test "a saved chain can't have a tile that isn't one of the facts" {
  dose = `"chain":[{"fact":{"role":"dose","top":{"amount":`
  tab = open_altered("{dose}0.9", "{dose}9.0")
  expect tab.texts(css(".tile .term")) == ["0.35 g", "1", "1,000 mg", "1 g"]
}

test "a tenfold error brings all the help back, whatever she does after it" {
  set_time_limit(120s)
  for way_out in ["Next problem", "Skip", "Topic"] {
    tab = open_altered("mostly_worked", "alone")
    for step in ["Strength: 300 mg per tablet", "Flip 300 mg over 1 tablet", "Check the chain"] {
      tab.click(step)
    }

    enter(tab, "Unrounded result", "3")
    for answer in ["30 tablets", "2.9999999 tablets"] { enter(tab, "Your answer", answer) }
    expect tab.texts(css(".note .badge")) == ["Near miss"]
    tab.click("More help")
    tab.reload()
    if way_out == "Next problem" { enter(tab, "Your answer", "3 tablets") }
    if way_out == "Topic" { tab.type("Topic", "Injections") }
    tab.click(if way_out == "Topic" { "Skip" } else { way_out })
    expect helps(tab) == ["On your own", "On your own", "Mostly worked"]
    tab.close()
  }
}

test "an upside-down metric conversion brings back all the help with the setup" {
  tab = open_altered("mostly_worked", "alone")
  for step in ["Flip 1,000 mg over 1 g", "Strength: 300 mg per tablet"] { tab.click(step) }
  for step in ["Flip 300 mg over 1 tablet", "Check the chain", "Skip"] { tab.click(step) }
  expect helps(tab) == ["Mostly worked", "On your own", "On your own"]
}

// Two problems were right, and the third has a tenfold error in its arithmetic.
const first_release_save: [u8] = embed "first_release_save.json"

test "work that the first release saved is picked up where it was left" {
  tab = open_save(first_release_save.utf8_lossy())
  expect tab.is_visible("Problem 3 · Dose rates")

  // 5 mcg/kg/min for 70 kg is 21 mg/hr, and there are 0.3 mg in each mL.
  enter(tab, "Unrounded result", "70")
  enter(tab, "Your answer", "70 mL/hr")
  expect tab.texts(css(".debrief b")) == ["Partly worked", "Mostly worked", "Partly worked"]
}

test "in an earlier save, only the current problem is dealt, due or dangerous" {
  older = first_release_save.utf8_lossy()
    .replace(`"slips":[]}]},"topic"`, `"slips":["missing"]}]},"topic"`)
  drill = read_saved(older.replace(`"topic":"dose_rate",`, "")) else panic("it's unreadable")
  progress = drill.progress()
  expect progress.history.map(outcome => outcome.slips.size) == [1, 0, 1]
  expect Topic.all.filter(topic => progress.in_topic(topic).is_due()) == [:dose_rate]
  expect progress.dangers == [false, true, false] and progress.queue.topics == Topic.all
}

test "a problem that was shown or helped before this was recorded still says so" {
  older = first_release_save.utf8_lossy().replace(
    `"efforts":[{"help":"partly_worked","mark":"clean"`,
    `"efforts":[{"help":"mostly_worked","mark":"shown"`,
  )
  expect read_saved(older)?.progress().history[0].requests == some([:helped, :shown])
}

test "a save from before close calls were counted loads whole, with none" {
  older = first_release_save.utf8_lossy().trim().replace(`"streak":0`, `"streak":1`)
  drill = read_saved(older) else panic("it's unreadable")
  standing = Standing { help: :partly_worked, streak: 1, close_calls: 0 }
  expect drill.before.topics.all(own => own == TopicStanding { standings: [standing; 3] })
  expect drill.before.finished == 2 and drill.before.dangers == [false; 3]
  expect drill.number == 3 and drill.chosen_topic == :dose_rate and not drill.is_topic_waiting
  expect older.contains(
    `"history":` + json.encode(drill.before.history).replace(`,"requests":[]`, "")
  )
  expect older.contains(`"attempt":` + json.encode(drill.attempt).replace(`,"was_shown":false`, ""))
  expect read_saved(json.encode(drill)) == drill
}

test "a saved problem that's refused doesn't take her progress with it" {
  tab = open_save(first_release_save.utf8_lossy().replace(`:2.2`, `:2.3`))
  expect tab.is_visible("Check the chain") and tab.is_visible("1 kg = 2.2 lb")
  expect not tab.is_visible(loss_notice)
  expect helps(tab) == ["Partly worked", "Partly worked", "Partly worked"]

  // The problem that she works on is the one that she was shown.
  facts = tab.texts(css(".fact"))
  tab.click("More help")
  tab.reload()
  expect tab.texts(css(".fact")) == facts and tab.is_visible("Problem 4 · Dose rates")
  expect helps(tab) == ["Mostly worked", "Partly worked", "Partly worked"]
}

test "her progress outlasts damage to any part of the problem that she's on" {
  set_time_limit(5m)
  tab = open_blank_tab()
  start = first_release_save.find_bytes(`"attempt"`) else panic("it's saved last")
  for at in start..first_release_save.size by 47 {
    var damaged: List<u8> = copy first_release_save
    if damaged[at].is_digit() { damaged[at] = '7' }
    if damaged[at].is_letter() { damaged[at] = 'x' }

    // Text that's no longer JSON has no parts to tell apart.
    if json.try_decode<json.Tree>(damaged.utf8_lossy()) is none { continue }
    load_save(tab, damaged.utf8_lossy())
    tab.click("Progress")
    expect (at, tab.texts(css(".report hgroup p"))) == (at, ["2 problems finished"])
  }
}

test "she can still practice when nothing can be saved" {
  tab = open_tab("/")
  tab.set_storage_full(true)
  solve(tab)
  expect tab.texts(css(".answer")) == ["3 tablets"]
}

test "the guide takes the problem's place, and covers every stage" {
  tab = open_tab("/")
  expect tab.is_visible("Check the chain")
  tab.click("How it works")
  expect tab.texts(css(".stages h2")) == ["1. Setup", "2. Arithmetic", "3. Writing"]
  expect tab.is_visible("A dangerous error follows you") and tab.is_visible("Weak topics come back")
  expect tab.is_visible("A typing slip costs nothing")
  expect tab.is_visible("Extra words don't hide a dangerous error")
  for rule in ["tiles that the page laid", "doesn't pass until you divide", "the mL given"] {
    expect tab.has_text(css(".stages"), rule)
  }

  expect tab.has_text(css(".guide"), "“Show me” doesn't end that.")
  expect not tab.is_visible("Check the chain")
}

test "every screen fits a small phone, and feedback comes into view" {
  set_time_limit(120s)
  tab = open_tab("/")
  tab.resize(340, 640)
  tab.type("Topic", "Dose rates")
  for step in ["Conversion: 1 kg = 2.2 lb", "Check the chain"] { tab.click(step) }
  wait(1s)
  note = tab.bounding_box(css(".note"))
  expect note.y >= 0.0 and note.y + note.height <= 640.0
  for step in ["Show me", "Show me", "Show me", "Next problem", "Progress", "How it works"] {
    tab.click(step)
    expect not tab.overflows_horizontally(css("html"))
  }
}

test "a huge thousandfold slip, or a long word that's quoted, fits a small phone" {
  set_time_limit(120s)
  tab = open_tab("/")
  tab.resize(340, 640)
  for step in ["Strength: 300 mg per tablet", "Flip 300 mg over 1 tablet"] { tab.click(step) }
  for _ in 0..12 { tab.click("Conversion: 1 L = 1,000 mL") }
  tab.click("Check the chain")
  expect tab.has_text(css(".note"), "be 1{",000".repeat(12)} times too small")
  expect not tab.overflows_horizontally(css("html"))
  for _ in 0..2 { tab.click("Show me") }
  enter(tab, "Your answer", "3{"W".repeat(29)}")
  expect tab.has_text(css(".note"), "WWW") and not tab.overflows_horizontally(css("html"))
}

test "random clicking and typing never breaks the page" {
  set_time_limit(120s)
  open_tab("/").run_random_steps(200)
}
