// A student's whole practice: where she stands, what she's done, and the problem in front of her.
import json { Json }
import ./arithmetic { Verdict, Working }
import ./attempt { Attempt }
import ./facts { Fact }
import ./generate { generate }
import ./problem { Topic }
import ./progress { Progress, is_neediest }
import ./queue { Queue }
import ./scoring { progress_after }
import ./setup
import ./support { Stage }
import ./writing { Answer }

// Everyone's first problem is this one, which is short but still has a unit to convert.
const first_seed = 7

// `before` is her progress when the problem was dealt, and `chosen_topic` is none for the mix.
// A topic is waiting if she chose it after she had begun this problem.
pub type Drill {
  pub readonly before: Progress = Progress {},
  pub readonly chosen_topic: Topic? = none,
  pub readonly is_topic_waiting: Bool = false,
  pub readonly number: Int = 1,
  pub readonly is_review: Bool = false,
  pub readonly attempt: Attempt,
}
  // Moving on counts a problem's marks, and it's the only way to leave them behind.
  claim every method except [move_on, choose_topic] {
    @before == old @before and @attempt.problem == (old @attempt).problem and every stage: Stage {
      Int((old @attempt).effort(stage).mark) <= Int(@attempt.effort(stage).mark)
    }
  }
  claim every method except [move_on, choose_topic] { @number == old @number }
  // A change of topic never loses her work.
  claim every method {
    if @chosen_topic != old @chosen_topic and (old @attempt).has_work_to_lose() {
      @attempt == old @attempt and @number == old @number
    }
  }

pub Drill is Json {
  is_saved = true
  chosen_topic as "topic"
}

pub fn Drill.new() -> Drill { Drill { attempt: deal(Progress {}, :tablets, first_seed) } }

// Deals problem `number`. The topic that she has just left is at the back of the queue.
pub fn next_drill(take before: Progress, topic: Topic?, number: Int, seed: Int) -> Drill {
  claim if result.is_review {
    is_neediest(result.before, result.attempt.problem.topic, result.before.queue.topics.last())
  }

  claim every stage: Stage {
    own = result.before.in_topic(result.attempt.problem.topic).standing(stage).help
    result.attempt.effort(stage).help
      == if result.before.is_followed_by_danger(stage) { :mostly_worked } else { own }
  }

  can_review = topic is none and number % 2 == 0
  review = if can_review { before.neediest(except: before.queue.topics.last()) } else { none }
  attempt = deal(before, topic else review else before.queue.topics[0], seed)
  Drill {
    before,
    chosen_topic: topic,
    is_topic_waiting: false,
    number,
    is_review: review is not none,
    attempt,
  }
}

fn deal(progress: Progress, topic: Topic, seed: Int) -> Attempt {
  Attempt(generate(topic, seed), [
    progress.help_for(topic, :setup),
    progress.help_for(topic, :arithmetic),
    progress.help_for(topic, :writing),
  ])
}

// Other modules work on the attempt only through these, so they can't swap it for another.
pub fn Drill.add_tile(edit self, fact: Fact) { @attempt.add_tile(fact) }
pub fn Drill.flip_tile(edit self, at: Size) { @attempt.flip_tile(at) }
pub fn Drill.remove_tile(edit self, at: Size) { @attempt.remove_tile(at) }
pub fn Drill.ask_for_help(edit self) { @attempt.ask_for_help() }

pub fn Drill.check_setup(edit self) -> setup.Verdict {
  claim if result == :unfinished { self == old self }

  @attempt.check_setup()
}

pub fn Drill.check_arithmetic(edit self, working: Working) -> Verdict {
  claim if result is :already_rounded | :undivided { self == old self }

  @attempt.check_arithmetic(working)
}

pub fn Drill.check_writing(edit self, answer: Answer) -> writing.Verdict {
  // So a typing slip can't reach her marks, her history or her due topics.
  claim if result == :typing_slip { self == old self }

  @attempt.check_writing(answer)
}

pub fn Drill.has_extra_help(self, stage: Stage) -> Bool {
  @before.has_extra_help(@attempt.problem.topic, stage)
}

// Her progress, with the current problem counted as far as it has gone.
pub fn Drill.progress(self) -> Progress { progress_after(@before, @attempt, @number) }

// Moves on to a new problem, whether or not this one was finished.
pub fn Drill.move_on(edit self, seed: Int) {
  spec left = (old @attempt).problem.topic

  // The problem that she leaves is scored, and she can't get round that.
  claim @before == progress_after(old @before, old @attempt, old @number)
  claim @number == old @number + 1

  claim every stage: Stage {
    own = @before.in_topic(@attempt.problem.topic).standing(stage).help
    @attempt.effort(stage).help
      == if @before.is_followed_by_danger(stage) { :mostly_worked } else { own }
  }

  // A chosen topic is dealt as it is, and the mix deals a review or the topic at the front.
  spec is_another_due = any topic: Topic {
    topic != left and (old @before).in_topic(topic).rights_owed > 0
  }

  claim @is_review == (@chosen_topic is none and @number % 2 == 0 and is_another_due)
  claim if @chosen_topic is some(chosen) {
    @attempt.problem.topic == chosen
  } else if @is_review {
    is_neediest(@before, @attempt.problem.topic, left)
  } else {
    @before.queue.place(@attempt.problem.topic) == 0
  }

  // In the mix, no topic comes twice running.
  claim if @chosen_topic is none { @attempt.problem.topic != left }
  claim if @chosen_topic is none { is_next_in_mix(old self, self) }

  claim @chosen_topic == old @chosen_topic and not @is_topic_waiting

  self = next_drill(@progress(), @chosen_topic, @number + 1, seed)
}

spec fn moved_on(drill: Drill, seed: Int) -> Drill {
  var next = copy drill
  next.move_on(seed)
  next
}

pub fn Drill.choose_topic(edit self, topic: Topic?, seed: Int) {
  claim self
    == if (old @attempt).has_work_to_lose() {
      Drill { ..old self, chosen_topic: topic, is_topic_waiting: true }
    } else {
      moved_on(Drill { ..old self, chosen_topic: topic }, seed)
    }

  @chosen_topic = topic
  if @attempt.has_work_to_lose() { @is_topic_waiting = true } else { @move_on(seed) }
}

spec fn queue_after(drill: Drill) -> Queue {
  drill.before.queue.with_at_back(drill.attempt.problem.topic)
}

// This is true of each problem that the mix deals, and stays true while she works on it.
spec fn is_next_in_mix(earlier: Drill, later: Drill) -> Bool {
  later.number == earlier.number + 1
    and later.before.queue == queue_after(earlier)
    and (later.number % 2 == 0 or later.before.queue.place(later.attempt.problem.topic) == 0)
}

// However many reviews there are, any 16 problems running in the mix include every topic.
pub proof fn mix_leaves_no_topic_out(run: [Drill], topic: Topic) {
  require run.size == 16, every at in 1..run.size { is_next_in_mix(run[at - 1], run[at]) }
  claim any drill in run { drill.attempt.problem.topic == topic }

  waiting_moves_up(run, topic, 15)
}

// A topic that hasn't been dealt moves up one place at every odd-numbered problem.
proof fn waiting_moves_up(run: [Drill], topic: Topic, last: Size) {
  require last < run.size, every at in 1..run.size { is_next_in_mix(run[at - 1], run[at]) }

  spec slack = if run[last].number % 2 == 0 { 1 } else { 0 }
  claim (any at in 0..=last { run[at].attempt.problem.topic == topic })
    or 2 * queue_after(run[last]).place(topic) + last <= 12 + slack

  if last > 0 { waiting_moves_up(run, topic, last - 1) }
}
