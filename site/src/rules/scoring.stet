// What one problem does to a student's progress, whether or not she finished it.
import ./attempt { Attempt }
import ./problem { Topic }
import ./progress { Outcome, Progress }
import ./slips { Mark, Slip }
import ./support { Stage, Standing }
import ./topic_standing { RightsOwed, TopicStanding, rights_to_settle }

// Only this many problems are remembered, so that old slips stop counting.
const history_size = 20

// `before` is her progress when the attempt was dealt, as problem `number`.
pub fn progress_after(before: Progress, attempt: Attempt, number: Int) -> Progress {
  spec worked = attempt.problem.topic
  spec is_finished = attempt.stage is none

  // A mark in one topic never moves another topic's standing.
  claim every topic: Topic {
    topic == worked or result.in_topic(topic) == before.in_topic(topic)
  }

  // Each stage's standing moves by that stage's own mark, if it moves at all.
  claim every stage: Stage {
    standing = before.in_topic(worked).standing(stage)
    mark = attempt.effort(stage).mark
    had_extra_help = before.is_followed_by_danger(stage) and standing.help != :mostly_worked
    is_uncounted = mark == :clean and (had_extra_help or not attempt.has_passed(stage))
    result.in_topic(worked).standing(stage)
      == if is_uncounted { standing } else { standing.after(mark) }
  }

  // Any mark makes the topic due, until she finishes two of its problems running without one.
  spec is_marked = any stage: Stage { attempt.effort(stage).mark != :clean }
  spec owed = before.in_topic(worked).rights_owed
  claim result.in_topic(worked).rights_owed
    == if is_marked { 2 } else if is_finished { max(owed - 1, 0) } else { owed }

  // A dangerous error follows her until she passes that stage herself, without another. So neither
  // skipping nor being shown the stage is a way out.
  claim every stage: Stage {
    effort = attempt.effort(stage)
    result.is_followed_by_danger(stage)
      == if effort.mark == :dangerous {
        true
      } else if effort.was_shown or effort.mark == :shown {
        before.is_followed_by_danger(stage)
      } else {
        before.is_followed_by_danger(stage) and not attempt.has_passed(stage)
      }
  }

  // Every problem counts as dealt, however she leaves it.
  claim result.queue == before.queue.with_at_back(worked) and result.queue.topics.last() == worked
  claim result.finished == before.finished + if is_finished { 1 } else { 0 }

  var history = before.history
  if outcome_of(before, attempt, number) is some(outcome) { history.insert(0, outcome) }
  if history.size > history_size { history.truncate(history_size) }
  var topics = before.topics
  topics[Int(attempt.problem.topic)] = TopicStanding {
    standings: [
      standing_after(before, attempt, :setup),
      standing_after(before, attempt, :arithmetic),
      standing_after(before, attempt, :writing),
    ],
    rights_owed: rights_owed_after(before, attempt),
  }

  Progress {
    topics,
    queue: before.queue.with_at_back(attempt.problem.topic),
    dangers: [
      leaves_danger(before, attempt, :setup),
      leaves_danger(before, attempt, :arithmetic),
      leaves_danger(before, attempt, :writing),
    ],
    finished: before.finished + if attempt.is_finished() { 1 } else { 0 },
    history,
  }
}

// A stage earns nothing if it's unfinished or had extra help, but a slip in it still counts.
fn standing_after(before: Progress, attempt: Attempt, stage: Stage) -> Standing {
  topic = attempt.problem.topic
  standing = before.in_topic(topic).standing(stage)
  mark = attempt.effort(stage).mark
  can_earn = attempt.has_passed(stage) and not before.has_extra_help(topic, stage)
  if can_earn or mark != :clean { standing.after(mark) } else { standing }
}

fn rights_owed_after(before: Progress, attempt: Attempt) -> RightsOwed {
  if Stage.all.any(stage => attempt.effort(stage).mark != :clean) { return rights_to_settle }
  owed = before.in_topic(attempt.problem.topic).rights_owed
  if attempt.is_finished() and owed > 0 { owed - 1 } else { owed }
}

// Whether a dangerous error in this stage, new or old, follows her into the next problem.
fn leaves_danger(before: Progress, attempt: Attempt, stage: Stage) -> Bool {
  has_passed_herself = attempt.has_passed(stage) and not was_shown(attempt, stage)
  attempt.effort(stage).mark == :dangerous
    or (before.is_followed_by_danger(stage) and not has_passed_herself)
}

// A problem that has no slips, no requests and no answer isn't worth remembering.
fn outcome_of(before: Progress, attempt: Attempt, number: Int) -> Outcome? {
  problem = attempt.problem
  slips = Slip.all.filter(slip => Stage.all.any(stage => attempt.effort(stage).slips.has(slip)))
  answer = if attempt.is_finished() { some(problem.answer()) } else { none }
  requests = requests_in(before, attempt)
  if slips.is_empty() and requests.is_empty() and answer is none { return none }
  Outcome { number, topic: problem.topic, medicine: problem.medicine, answer, slips, requests }
}

fn requests_in(before: Progress, attempt: Attempt) -> List<Mark> {
  var requests = List<Mark>()
  if Stage.all.any(stage => was_helped(before, attempt, stage)) { requests.push(:helped) }
  if Stage.all.any(stage => was_shown(attempt, stage)) { requests.push(:shown) }
  requests
}

// Only asking gives a stage more help than it was dealt with.
fn was_helped(before: Progress, attempt: Attempt, stage: Stage) -> Bool {
  Int(attempt.effort(stage).help) < Int(before.help_for(attempt.problem.topic, stage))
}

// A problem from an earlier save has only its mark to go by.
fn was_shown(attempt: Attempt, stage: Stage) -> Bool {
  attempt.effort(stage).was_shown or attempt.effort(stage).mark == :shown
}
