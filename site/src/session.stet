// The drill, which is saved at every change so that a problem can be picked up after a shift.
import storage
import ./rules/arithmetic { working_to_judge }
import ./rules/chain { Tile }
import ./rules/drill { Drill }
import ./rules/facts { Fact }
import ./rules/feedback {
  Feedback, on_arithmetic, on_setup, on_unread_answer, on_unread_result, on_writing,
}
import ./rules/problem { Topic }
import ./rules/rescue { read_saved }
import ./rules/routes { missing_from, nearest_route }
import ./rules/writing { answer_to_judge }

// What the last check found. It goes when the chain changes, or another tab saves its work.
pub var last_feedback: Feedback? = none

live saved =
  storage.slot("drill", Drill(), from_text: read_saved, on.outside_change: @last_feedback = none)

// This is true until she makes a change, which is saved in place of what couldn't be read.
pub live has_lost_progress = @saved.is_unreadable

pub live drill = @saved.value
pub live attempt = @drill.attempt
pub live progress = @drill.progress()
pub live problem = @attempt.problem

// A partly worked chain outlines the tiles that it still needs.
pub live gaps: List<Tile> = if @attempt.effort(:setup).help is :mostly_worked | :partly_worked {
  missing_from(@attempt.chain, nearest_route(@problem, @attempt.chain))
} else {
  []
}

pub fn add_tile(fact: Fact) { change(drill => drill.add_tile(fact)) }
pub fn flip_tile(at: Size) { change(drill => drill.flip_tile(at)) }
pub fn remove_tile(at: Size) { change(drill => drill.remove_tile(at)) }
pub fn ask_for_help() { change(drill => drill.ask_for_help()) }

pub fn move_on() {
  seed = new_seed()
  change(drill => drill.move_on(seed))
}

// If her problem stays, so does the feedback on it.
pub fn choose_topic(topic: Topic?) {
  seed = new_seed()
  @saved.change(drill => drill.choose_topic(topic, seed))
  if not @drill.is_topic_waiting { @last_feedback = none }
}

fn new_seed() -> Int { Random.below(1_000_000_000) }

pub fn start_over() { change(drill => drill = Drill()) }

fn change(make_change: pure fn(edit Drill)) {
  @last_feedback = none
  @saved.change(make_change)
}

pub fn check_setup() {
  verdict = @saved.change(drill => drill.check_setup())
  @last_feedback = on_setup(verdict, @problem, @attempt.chain)
}

pub fn check_arithmetic(text: Str) {
  working = working_to_judge(text, @problem) else return nudge(on_unread_result())
  verdict = @saved.change(drill => drill.check_arithmetic(working))
  @last_feedback = on_arithmetic(verdict, working, @problem.exact())
}

pub fn check_writing(text: Str) {
  answer = answer_to_judge(text, @problem) else return nudge(on_unread_answer(text))
  verdict = @saved.change(drill => drill.check_writing(answer))
  @last_feedback = on_writing(verdict, answer, @problem)
}

fn nudge(feedback: Feedback) { @last_feedback = feedback }
