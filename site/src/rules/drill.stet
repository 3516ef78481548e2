// A student's whole practice, which is what's saved: her progress, and the problem in front of her.
import json { Json }
import ./arithmetic { Working }
import ./attempt { Attempt }
import ./dealing { Turn, deal, has_right_help, next_turn }
import ./facts { Fact }
import ./mix { is_next_in_mix }
import ./problem { Topic }
import ./progress { Progress }
import ./scoring { progress_after }
import ./setup
import ./support { Stage }
import ./writing { Answer }

// Everyone's first problem is this one, which is short but still has a unit to convert.
const first_seed = 7

// `before` is her progress when the problem was dealt, and `chosen_topic` is none for the mix.
// A topic is waiting if she chose it after she had begun this problem.
pub type Drill {
  pub readonly before: Progress = Progress {},
  pub readonly chosen_topic: Topic? = none,
  pub readonly is_topic_waiting: Bool = false,
  pub readonly number: Int = 1,
  pub readonly is_review: Bool = false,
  pub readonly attempt: Attempt,
}
  // Moving on counts a problem's marks, and it's the only way to leave them behind.
  claim every method except [move_on, choose_topic] {
    @before == old @before and @attempt.problem == (old @attempt).problem and every stage: Stage {
      Int((old @attempt).effort(stage).mark) <= Int(@attempt.effort(stage).mark)
    }
  }
  claim every method except [move_on, choose_topic] { @number == old @number }
  // A change of topic never loses her work.
  claim every method {
    if @chosen_topic != old @chosen_topic and (old @attempt).has_work_to_lose() {
      @attempt == old @attempt and @number == old @number
    }
  }

pub Drill is Json {
  is_saved = true
  chosen_topic as "topic"
}

pub fn Drill.new() -> Drill { Drill { attempt: deal(Progress {}, :tablets, first_seed) } }

// Starts problem `number`, once the one before it has been counted in `before`.
pub fn next_drill(take before: Progress, chosen_topic: Topic?, number: Int, seed: Int) -> Drill {
  Turn { topic, is_review } = next_turn(before, chosen_topic, number)
  attempt = deal(before, topic, seed)
  Drill { before, chosen_topic, is_topic_waiting: false, number, is_review, attempt }
}

// Other modules work on the attempt only through these, so they can't swap it for another.
pub fn Drill.add_tile(edit self, fact: Fact) { @attempt.add_tile(fact) }
pub fn Drill.flip_tile(edit self, at: Size) { @attempt.flip_tile(at) }
pub fn Drill.remove_tile(edit self, at: Size) { @attempt.remove_tile(at) }
pub fn Drill.ask_for_help(edit self) { @attempt.ask_for_help() }

pub fn Drill.check_setup(edit self) -> setup.Verdict {
  claim if result == :unfinished { self == old self }

  @attempt.check_setup()
}

pub fn Drill.check_arithmetic(edit self, working: Working) -> arithmetic.Verdict {
  claim if result is :already_rounded | :undivided { self == old self }

  @attempt.check_arithmetic(working)
}

pub fn Drill.check_writing(edit self, answer: Answer) -> writing.Verdict {
  // So a typing slip can't reach her marks, her history or her due topics.
  claim if result == :typing_slip { self == old self }

  @attempt.check_writing(answer)
}

pub fn Drill.has_extra_help(self, stage: Stage) -> Bool {
  @before.has_extra_help(@attempt.problem.topic, stage)
}

// Her progress, with the current problem counted as far as it has gone.
pub fn Drill.progress(self) -> Progress { progress_after(@before, @attempt, @number) }

// Moves on to a new problem, whether or not this one was finished.
pub fn Drill.move_on(edit self, seed: Int) {
  // The problem that she leaves is scored, and the next is dealt from the result.
  claim @before == progress_after(old @before, old @attempt, old @number)
  claim @number == old @number + 1 and @chosen_topic == old @chosen_topic and not @is_topic_waiting
  claim next_turn(@before, @chosen_topic, @number)
    == Turn { topic: @attempt.problem.topic, is_review: @is_review }
  claim has_right_help(@attempt, @before)

  // In the mix, no topic comes twice running, and none is left out.
  claim if @chosen_topic is none { @attempt.problem.topic != (old @attempt).problem.topic }
  claim if @chosen_topic is none { is_next_in_mix(old self, self) }

  self = next_drill(@progress(), @chosen_topic, @number + 1, seed)
}

spec fn moved_on(drill: Drill, seed: Int) -> Drill {
  var next = copy drill
  next.move_on(seed)
  next
}

pub fn Drill.choose_topic(edit self, topic: Topic?, seed: Int) {
  claim self
    == if (old @attempt).has_work_to_lose() {
      Drill { ..old self, chosen_topic: topic, is_topic_waiting: true }
    } else {
      moved_on(Drill { ..old self, chosen_topic: topic }, seed)
    }

  @chosen_topic = topic
  if @attempt.has_work_to_lose() { @is_topic_waiting = true } else { @move_on(seed) }
}
