// A student's whole practice: where she stands, what she's done, and the problem in front of her.
import json { Json }
import ./arithmetic { Verdict, Working }
import ./attempt { Attempt }
import ./facts { Fact }
import ./generate { generate }
import ./problem { Topic }
import ./progress { Outcome, Progress, is_neediest }
import ./queue { Queue }
import ./setup
import ./slips { Mark, Slip }
import ./support { Help, Stage, Standing }
import ./topic_standing { RightsOwed, TopicStanding, rights_to_settle }
import ./writing { Answer }

// Only this many problems are remembered, so that old slips stop counting.
const history_size = 20

// Everyone's first problem is this one, which is short but still has a unit to convert.
const first_seed = 7

// `before` is her progress when the problem was dealt, and `chosen_topic` is none for the mix.
// A topic is waiting if she chose it after she had begun this problem.
pub type Drill {
  pub readonly before: Progress = Progress {},
  pub readonly chosen_topic: Topic? = none,
  pub readonly is_topic_waiting: Bool = false,
  pub readonly number: Int = 1,
  pub readonly is_review: Bool = false,
  pub readonly attempt: Attempt,
}
  // Moving on counts a problem's marks, and it's the only way to leave them behind.
  claim every method except [move_on, choose_topic] {
    @before == old @before and @attempt.problem == (old @attempt).problem and every stage: Stage {
      Int((old @attempt).effort(stage).mark) <= Int(@attempt.effort(stage).mark)
    }
  }
  claim every method except [move_on, choose_topic] { @number == old @number }
  // A change of topic never loses her work.
  claim every method {
    if @chosen_topic != old @chosen_topic and (old @attempt).has_work_to_lose() {
      @attempt == old @attempt and @number == old @number
    }
  }

pub Drill is Json {
  is_saved = true
  chosen_topic as "topic"
}

pub fn Drill.new() -> Drill { Drill { attempt: deal(Progress {}, :tablets, first_seed) } }

// Deals problem `number`. The topic that she has just left is at the back of the queue.
pub fn next_drill(take before: Progress, topic: Topic?, number: Int, seed: Int) -> Drill {
  claim if result.is_review {
    is_neediest(result.before, result.attempt.problem.topic, result.before.queue.topics.last())
  }

  claim every stage: Stage {
    own = result.before.in_topic(result.attempt.problem.topic).standing(stage).help
    result.attempt.effort(stage).help
      == if result.before.is_followed_by_danger(stage) { :mostly_worked } else { own }
  }

  can_review = topic is none and number % 2 == 0
  review = if can_review { before.neediest(except: before.queue.topics.last()) } else { none }
  attempt = deal(before, topic else review else before.queue.topics[0], seed)
  Drill {
    before,
    chosen_topic: topic,
    is_topic_waiting: false,
    number,
    is_review: review is not none,
    attempt,
  }
}

fn deal(progress: Progress, topic: Topic, seed: Int) -> Attempt {
  Attempt(generate(topic, seed), [
    progress.help_for(topic, :setup),
    progress.help_for(topic, :arithmetic),
    progress.help_for(topic, :writing),
  ])
}

// Other modules work on the attempt only through these, so they can't swap it for another.
pub fn Drill.add_tile(edit self, fact: Fact) { @attempt.add_tile(fact) }
pub fn Drill.flip_tile(edit self, at: Size) { @attempt.flip_tile(at) }
pub fn Drill.remove_tile(edit self, at: Size) { @attempt.remove_tile(at) }
pub fn Drill.ask_for_help(edit self) { @attempt.ask_for_help() }

pub fn Drill.check_setup(edit self) -> setup.Verdict {
  claim if result == :unfinished { self == old self }

  @attempt.check_setup()
}

pub fn Drill.check_arithmetic(edit self, working: Working) -> Verdict {
  claim if result is :already_rounded | :undivided { self == old self }

  @attempt.check_arithmetic(working)
}

pub fn Drill.check_writing(edit self, answer: Answer) -> writing.Verdict {
  // So a typing slip can't reach her marks, her history or her due topics.
  claim if result == :typing_slip { self == old self }

  @attempt.check_writing(answer)
}

pub fn Drill.has_extra_help(self, stage: Stage) -> Bool {
  @before.has_extra_help(@attempt.problem.topic, stage)
}

// A stage earns nothing if it's unfinished or had extra help, but a slip in it still counts.
fn Drill.standing(self, stage: Stage) -> Standing {
  standing = @before.in_topic(@attempt.problem.topic).standing(stage)
  mark = @attempt.effort(stage).mark
  can_earn = @attempt.has_passed(stage) and not @has_extra_help(stage)
  if can_earn or mark != :clean { standing.after(mark) } else { standing }
}

fn Drill.rights_owed(self) -> RightsOwed {
  if Stage.all.any(stage => @attempt.effort(stage).mark != :clean) { return rights_to_settle }
  owed = @before.in_topic(@attempt.problem.topic).rights_owed
  if @attempt.is_finished() and owed > 0 { owed - 1 } else { owed }
}

fn Drill.leaves_danger(self, stage: Stage) -> Bool {
  has_passed_herself = @attempt.has_passed(stage) and not @was_shown(stage)
  @attempt.effort(stage).mark == :dangerous
    or (@before.is_followed_by_danger(stage) and not has_passed_herself)
}

// Her progress, with the current problem counted as far as it has gone.
pub fn Drill.progress(self) -> Progress {
  var history = @before.history
  if @outcome() is some(outcome) { history.insert(0, outcome) }
  if history.size > history_size { history.truncate(history_size) }
  var topics = @before.topics
  topics[Int(@attempt.problem.topic)] = TopicStanding {
    standings: [@standing(:setup), @standing(:arithmetic), @standing(:writing)],
    rights_owed: @rights_owed(),
  }

  Progress {
    topics,
    queue: @before.queue.with_at_back(@attempt.problem.topic),
    dangers: [@leaves_danger(:setup), @leaves_danger(:arithmetic), @leaves_danger(:writing)],
    finished: @before.finished + if @attempt.is_finished() { 1 } else { 0 },
    history,
  }
}

fn Drill.requests(self) -> List<Mark> {
  var requests = List<Mark>()
  if Stage.all.any(stage => @was_helped(stage)) { requests.push(:helped) }
  if Stage.all.any(stage => @was_shown(stage)) { requests.push(:shown) }
  requests
}

// Only asking gives a stage more help than it was dealt with.
fn Drill.was_helped(self, stage: Stage) -> Bool {
  Int(@attempt.effort(stage).help) < Int(@before.help_for(@attempt.problem.topic, stage))
}

// A problem from an earlier save has only its mark to go by.
fn Drill.was_shown(self, stage: Stage) -> Bool {
  @attempt.effort(stage).was_shown or @attempt.effort(stage).mark == :shown
}

// A problem that has no slips, no requests and no answer isn't worth remembering.
fn Drill.outcome(self) -> Outcome? {
  problem = @attempt.problem
  slips = Slip.all.filter(slip => Stage.all.any(stage => @attempt.effort(stage).slips.has(slip)))
  answer = if @attempt.is_finished() { some(problem.answer()) } else { none }
  requests = @requests()
  if slips.is_empty() and requests.is_empty() and answer is none { return none }
  Outcome {
    number: @number,
    topic: problem.topic,
    medicine: problem.medicine,
    answer,
    slips,
    requests,
  }
}

// Moves on to a new problem, whether or not this one was finished.
pub fn Drill.move_on(edit self, seed: Int) {
  spec left = (old @attempt).problem.topic

  // A mark in one topic never moves another topic's standing.
  claim every topic: Topic {
    topic == left or @before.in_topic(topic) == (old @before).in_topic(topic)
  }

  // Each stage's standing moves by that stage's own mark, if it moves at all.
  claim every stage: Stage {
    standing = (old @before).in_topic(left).standing(stage)
    mark = (old @attempt).effort(stage).mark
    had_extra_help = (old @before).is_followed_by_danger(stage) and standing.help != :mostly_worked
    is_uncounted = mark == :clean and (had_extra_help or not (old @attempt).has_passed(stage))
    @before.in_topic(left).standing(stage)
      == if is_uncounted { standing } else { standing.after(mark) }
  }

  // Any mark makes the topic due, until she finishes two of its problems running without one.
  spec is_marked = any stage: Stage { (old @attempt).effort(stage).mark != :clean }
  spec owed = (old @before).in_topic(left).rights_owed
  claim @before.in_topic(left).rights_owed
    == if is_marked { 2 } else if (old @attempt).stage is none { max(owed - 1, 0) } else { owed }

  // A dangerous error follows her until she passes that stage herself, without another.
  claim every stage: Stage {
    effort = (old @attempt).effort(stage)
    @before.is_followed_by_danger(stage)
      == if effort.mark == :dangerous {
        true
      } else if effort.was_shown or effort.mark == :shown {
        (old @before).is_followed_by_danger(stage)
      } else {
        (old @before).is_followed_by_danger(stage) and not (old @attempt).has_passed(stage)
      }
  }

  claim every stage: Stage {
    own = @before.in_topic(@attempt.problem.topic).standing(stage).help
    @attempt.effort(stage).help
      == if @before.is_followed_by_danger(stage) { :mostly_worked } else { own }
  }

  // Skipping the problem is no way out of a dangerous error.
  claim every stage: Stage {
    if (old @attempt).effort(stage).mark == :dangerous {
      @attempt.effort(stage).help == :mostly_worked
    }
  }

  // Nor is skipping the problems that come after it.
  claim every stage: Stage {
    if (old @before).is_followed_by_danger(stage) and not (old @attempt).has_passed(stage) {
      @before.is_followed_by_danger(stage) and @attempt.effort(stage).help == :mostly_worked
    }
  }

  // Nor is being shown the stage, whatever its mark.
  claim every stage: Stage {
    if (old @before).is_followed_by_danger(stage) and (old @attempt).effort(stage).was_shown {
      @before.is_followed_by_danger(stage) and @attempt.effort(stage).help == :mostly_worked
    }
  }

  // Every problem counts as dealt, however she leaves it.
  claim @before.queue == (old @before).queue.with_at_back(left) and @number == old @number + 1

  // A chosen topic is dealt as it is, and the mix deals a review or the topic at the front.
  spec is_another_due = any topic: Topic {
    topic != left and (old @before).in_topic(topic).rights_owed > 0
  }

  claim @is_review == (@chosen_topic is none and @number % 2 == 0 and is_another_due)
  claim if @chosen_topic is some(chosen) {
    @attempt.problem.topic == chosen
  } else if @is_review {
    is_neediest(@before, @attempt.problem.topic, left)
  } else {
    @before.queue.place(@attempt.problem.topic) == 0
  }

  // In the mix, no topic comes twice running.
  claim if @chosen_topic is none { @attempt.problem.topic != left }
  claim if @chosen_topic is none { is_next_in_mix(old self, self) }

  claim @before.finished
    == (old @before).finished + if (old @attempt).stage is none { 1 } else { 0 }

  claim @chosen_topic == old @chosen_topic and not @is_topic_waiting

  self = next_drill(@progress(), @chosen_topic, @number + 1, seed)
}

spec fn moved_on(drill: Drill, seed: Int) -> Drill {
  var next = copy drill
  next.move_on(seed)
  next
}

pub fn Drill.choose_topic(edit self, topic: Topic?, seed: Int) {
  claim self
    == if (old @attempt).has_work_to_lose() {
      Drill { ..old self, chosen_topic: topic, is_topic_waiting: true }
    } else {
      moved_on(Drill { ..old self, chosen_topic: topic }, seed)
    }

  @chosen_topic = topic
  if @attempt.has_work_to_lose() { @is_topic_waiting = true } else { @move_on(seed) }
}

spec fn queue_after(drill: Drill) -> Queue {
  drill.before.queue.with_at_back(drill.attempt.problem.topic)
}

// This is true of each problem that the mix deals, and stays true while she works on it.
spec fn is_next_in_mix(earlier: Drill, later: Drill) -> Bool {
  later.number == earlier.number + 1
    and later.before.queue == queue_after(earlier)
    and (later.number % 2 == 0 or later.before.queue.place(later.attempt.problem.topic) == 0)
}

// However many reviews there are, any 16 problems running in the mix include every topic.
pub proof fn mix_leaves_no_topic_out(run: [Drill], topic: Topic) {
  require run.size == 16, every at in 1..run.size { is_next_in_mix(run[at - 1], run[at]) }
  claim any drill in run { drill.attempt.problem.topic == topic }

  waiting_moves_up(run, topic, 15)
}

// A topic that hasn't been dealt moves up one place at every odd-numbered problem.
proof fn waiting_moves_up(run: [Drill], topic: Topic, last: Size) {
  require last < run.size, every at in 1..run.size { is_next_in_mix(run[at - 1], run[at]) }

  spec slack = if run[last].number % 2 == 0 { 1 } else { 0 }
  claim (any at in 0..=last { run[at].attempt.problem.topic == topic })
    or 2 * queue_after(run[last]).place(topic) + last <= 12 + slack

  if last > 0 { waiting_moves_up(run, topic, last - 1) }
}
