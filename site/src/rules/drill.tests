import ./arithmetic { Working }
import ./facts { hours, liters }
import ./fraction { Fraction }
import ./rescue { read_saved }
import ./slips { Mark, Slip }
import ./support { Help, Standing }
import ./writing { read_answer }

// Her standing in each stage of every topic is the help that the attempt has.
pub fn drill_on(attempt: Attempt, number: Int = 1) -> Drill {
  var before = Progress {}
  for stage in Stage.all {
    for edit own in before.topics { own.standings[Int(stage)].help = attempt.effort(stage).help }
  }

  Drill { before, number, attempt }
}

fn lay_the_rest(edit attempt: Attempt) {
  solution = copy attempt.problem.solution
  for at in attempt.chain.size..solution.size {
    attempt.add_tile(solution[at].fact)
    if solution[at].is_flipped { attempt.flip_tile(at) }
  }
}

fn set_up(edit attempt: Attempt) {
  lay_the_rest(edit attempt)
  _ = attempt.check_setup()
}

fn multiply(edit attempt: Attempt, off_by: Int = 1) {
  _ = attempt.check_arithmetic(Working {
    number: attempt.problem.exact().times(Fraction(off_by)).cut_to(6),
    form: :decimal(6),
  })
}

fn finish(edit attempt: Attempt) {
  set_up(edit attempt)
  multiply(edit attempt)
  _ = attempt.check_writing(read_answer(attempt.problem.answer()) else panic("it's unreadable"))
}

type Move = add(u8) | flip(u8) | remove(u8) | check_chain | enter(u8) | write(u8) | ask | skip(Int)

fn make(edit drill: Drill, move: Move) {
  problem = copy drill.attempt.problem
  match move {
    :add(which) => drill.attempt.add_tile(problem.facts[which % problem.facts.size])
    :flip(at) => drill.attempt.flip_tile(at % 6)
    :remove(at) => drill.attempt.remove_tile(at % 6)
    :check_chain => _ = drill.attempt.check_setup()
    :enter(factor) => multiply(edit drill.attempt, off_by: factor)
    :write(number) => {
      answer = read_answer("{number} {problem.answer_unit()}") else panic("it's unreadable")
      _ = drill.attempt.check_writing(answer)
    }
    :ask => drill.attempt.ask_for_help()
    :skip(seed) => drill.move_on(seed)
  }
}

// A saved problem that's refused takes her work on it too, so the checks on it mustn't be too
// strict.
test "whatever she does, her work can be read back" (moves: List<Move>) {
  var drill = Drill()
  for move in moves {
    make(edit drill, move)
    expect json.try_decode<Drill>(json.encode(drill)) == drill
  }
}

test "a topic replaces a problem just when it's as it was dealt, or finished" (
  moves: List<Move>,
  topic: Topic,
  seed: Int,
) {
  var drill = Drill(), dealt = copy drill.attempt
  for move in moves {
    make(edit drill, move)
    if move is :skip(_) { dealt = drill.attempt }

    var chosen = copy drill
    chosen.choose_topic(topic, seed)
    expect chosen.chosen_topic == topic
    if drill.attempt == dealt or drill.attempt.is_finished() {
      expect chosen.number == drill.number + 1 and chosen.attempt.problem.topic == topic
    } else {
      expect chosen.number == drill.number and chosen.attempt == drill.attempt
    }
  }
}

fn helps(drill: Drill) -> List<Help> { Stage.all.map(stage => drill.attempt.effort(stage).help) }

test "only the weak stage keeps its help" (seed: u32) {
  var drill = Drill { ..Drill(), chosen_topic: :tablets }
  for round in 0..6 {
    set_up(edit drill.attempt)
    multiply(edit drill.attempt, off_by: 2)
    finish(edit drill.attempt)
    drill.move_on(Int(seed) + round)
  }

  expect helps(drill) == [:alone, :mostly_worked, :alone]
  expect Stage.all.filter(stage => drill.progress().in_topic(:tablets).is_weak(stage))
    == [:arithmetic]
  expect drill.progress().slip_counts() == [(:miscalculated, 6)]
}

test "the answer that the page shows is always one that it accepts" (topic: Topic, seed: Int) {
  var attempt = deal(Progress {}, topic, seed)
  finish(edit attempt)
  expect attempt.is_finished()
}

test "skipping earns nothing" {
  var drill = Drill()
  for seed in 0..5 { drill.move_on(seed) }
  progress = drill.progress()
  expect progress == Progress { queue: progress.queue }
}

test "a mix goes through every topic, and only recent problems are kept" {
  var drill = Drill()
  for seed in 0..32 {
    finish(edit drill.attempt)
    drill.move_on(seed)
  }

  progress = drill.progress()
  expect progress.finished == 32 and progress.history.size == 20
  expect progress.history[..8].map(outcome => outcome.topic) == Topic.all.reversed()
  expect json.try_decode<Drill>(json.encode(drill)) == drill
}

test "moving the point in any problem's answer is dangerous" (topic: Topic, seed: Int) {
  var attempt = deal(Progress {}, topic, seed)
  set_up(edit attempt)
  multiply(edit attempt)
  for (factor, slip) in [(10, Slip.tenfold), (100, Slip.tenfold), (1000, Slip.thousandfold)] {
    for shift in [Fraction(factor), Fraction(1, factor)] {
      number = attempt.problem.rounded().times(shift).written(places: 5)
      answer = read_answer("{number} {topic.goal.written()}") else panic("it's unreadable")
      expect attempt.check_writing(answer) == :wrong(slip)
    }
  }
}

test "any mark makes a topic due, until two of its problems running are right" {
  var drill = Drill { ..Drill(), chosen_topic: :tablets }, dues = List<Bool>()
  for step in ["ask", "right", "ask", "right", "set up", "skip", "right", "right"] {
    match step {
      "ask" => drill.ask_for_help()
      "right" => finish(edit drill.attempt)
      "set up" => set_up(edit drill.attempt)
      else => {}
    }

    drill.move_on(dues.size)
    dues.push(drill.progress().in_topic(:tablets).is_due())
  }

  expect dues == [true, true, true, true, true, true, false, false]
}

test "if she's always right, the topics come round in order, and help fades every 16 problems" {
  var drill = Drill()
  for index in 0..49 {
    expect drill.attempt.problem.topic == Topic.all[index % 8] and not drill.is_review
    expect drill.number == index + 1 and helps(drill) == [Help.all[index / 16]; 3]
    finish(edit drill.attempt)
    drill.move_on(index)
  }
}

// A plain model of help, due topics and the mix. It keeps a log of the problems that she has left,
// and works everything out from that afresh.
data Left { topic: Topic, marks: List<Mark>, passed: Int, shown: List<Stage> }

fn follows(log: [Left], stage: Stage) -> Bool {
  at = log.find_last_where(left => left.marks[Int(stage)] == :dangerous) else return false
  log[at + 1..].all(left => left.passed <= Int(stage) or left.shown.has(stage))
}

fn own_standing(log: [Left], topic: Topic, stage: Stage) -> Standing {
  var standing = Standing {}
  for at, left in log {
    if left.topic != topic { continue }
    mark = left.marks[Int(stage)]
    if mark == :clean and left.passed <= Int(stage) { continue }
    if mark == :clean and follows(log[..at], stage) and standing.help != :mostly_worked { continue }
    standing = standing.after(mark)
  }

  standing
}

fn is_due(log: [Left], topic: Topic) -> Bool {
  own = log.filter(left => left.topic == topic)
  at = own.find_last_where(left => left.marks.any(mark => mark != :clean)) else return false
  own[at + 1..].count(left => left.passed == 3) < 2
}

fn last_dealt(log: [Left], topic: Topic) -> Int {
  log.find_last_where(left => left.topic == topic) else -1
}

fn next_in_mix(log: [Left]) -> (Topic, Bool) {
  due = Topic.all.filter(topic => topic != log.last()?.topic and is_due(log, topic))
  by_need = due.sorted_by(topic => {
    (Stage.all.sum(stage => Int(own_standing(log, topic, stage).help)), last_dealt(log, topic))
  })

  if (log.size + 1) % 2 == 0 and by_need.first() is some(topic) { return (topic, true) }
  (Topic.all.sorted_by(topic => last_dealt(log, topic))[0], false)
}

type Event = pass | pass_all | wrong | tenfold | ask | skip | choose(Topic) | mix | reload

fn pass_stage(edit attempt: Attempt) {
  match attempt.stage {
    some(:setup) => set_up(edit attempt)
    some(:arithmetic) => multiply(edit attempt)
    else => finish(edit attempt)
  }
}

// She checks a whole chain with a spare conversion, which is dangerous if it's a metric one.
fn slip_in_setup(edit attempt: Attempt, is_dangerous: Bool) {
  laid = attempt.chain.size
  lay_the_rest(edit attempt)
  attempt.add_tile(if is_dangerous { liters } else { hours })
  expect attempt.check_setup() is :wrong(found) and (found.slip.mark == :dangerous) == is_dangerous
  while attempt.chain.size > laid { attempt.remove_tile(laid) }
}

fn slip_up(edit attempt: Attempt, off_by: Int) {
  if attempt.stage == :setup { slip_in_setup(edit attempt, off_by >= 10) }
  multiply(edit attempt, off_by: off_by)
  number = attempt.problem.rounded().times(Fraction(off_by)).written()
  answer = read_answer("{number} {attempt.problem.answer_unit()}") else panic("it's unreadable")
  _ = attempt.check_writing(answer)
}

test "help, due topics and the mix match a plain model" (start: Help, events: List<Event>) {
  set_time_limit(120s)
  var drill = Drill(), log = List<Left>(), shown = List<Stage>()

  // She first earns her way to `start` in two topics, so that there's help to bring back.
  var warm_up = List<Event>()
  for topic in [Topic.liquid, Topic.drip] {
    for _ in 0..2 * Int(start) { warm_up.extend([:choose(topic), :pass_all]) }
  }

  for seed, event in warm_up + [Event.mix] + events {
    (number, attempt) = (drill.number, copy drill.attempt)
    match event {
      :pass => pass_stage(edit drill.attempt)
      :pass_all => finish(edit drill.attempt)
      :wrong => slip_up(edit drill.attempt, 2)
      :tenfold => slip_up(edit drill.attempt, 10)
      :ask => drill.ask_for_help()
      :skip => drill.move_on(seed)
      :choose(topic) => drill.choose_topic(topic, seed)
      :mix => drill.choose_topic(none, seed)
      :reload => drill = read_saved(json.encode(drill)) else panic("it's unreadable")
    }

    // A stage was shown if asking for help is what got her past it.
    if event == :ask and attempt.stage is some(stage) and drill.attempt.has_passed(stage) {
      shown.push(stage)
    }

    if drill.number == number { continue }
    log.push(Left {
      topic: attempt.problem.topic,
      marks: Stage.all.map(stage => attempt.effort(stage).mark),
      passed: Stage.all.count(stage => attempt.has_passed(stage)),
      shown: replace(edit shown, []),
    })

    topic = drill.attempt.problem.topic
    expect (topic, drill.is_review)
      == if drill.chosen_topic is some(chosen) { (chosen, false) } else { next_in_mix(log) }
    expect helps(drill) == Stage.all.map(stage => {
      if follows(log, stage) { Help.mostly_worked } else { own_standing(log, topic, stage).help }
    })

    for other in Topic.all {
      own = drill.before.in_topic(other)
      expect own.is_due() == is_due(log, other)
      expect own.standings == Stage.all.map(stage => own_standing(log, other, stage))
    }
  }
}

test "whichever topics go wrong, any 16 problems in the mix include all eight" (weak: Set<Topic>) {
  var drill = Drill(), dealt = List<Topic>()
  for seed in 0..40 {
    topic = drill.attempt.problem.topic
    expect topic != dealt.last()
    dealt.push(topic)
    if dealt.size >= 16 { expect Set.of(dealt[dealt.size - 16..]).size == 8 }
    if weak.has(topic) { drill.ask_for_help() }
    drill.move_on(seed)
  }
}
