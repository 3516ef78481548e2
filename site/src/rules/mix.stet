// The proof that the mix leaves no topic out. None of this is built into the page.
import ./drill { Drill }
import ./problem { Topic }
import ./queue { Queue }

spec fn queue_after(drill: Drill) -> Queue {
  drill.before.queue.with_at_back(drill.attempt.problem.topic)
}

// `Drill.move_on` claims this of each problem that the mix deals, and it stays true while she works
// on it.
pub spec fn is_next_in_mix(earlier: Drill, later: Drill) -> Bool {
  later.number == earlier.number + 1
    and later.before.queue == queue_after(earlier)
    and (later.number % 2 == 0 or later.before.queue.place(later.attempt.problem.topic) == 0)
}

// However many reviews there are, any 16 problems running in the mix include every topic.
pub proof fn mix_leaves_no_topic_out(run: [Drill], topic: Topic) {
  require run.size == 16, every at in 1..run.size { is_next_in_mix(run[at - 1], run[at]) }
  claim any drill in run { drill.attempt.problem.topic == topic }

  waiting_moves_up(run, topic, 15)
}

// A topic that hasn't been dealt moves up one place at every odd-numbered problem.
proof fn waiting_moves_up(run: [Drill], topic: Topic, last: Size) {
  require last < run.size, every at in 1..run.size { is_next_in_mix(run[at - 1], run[at]) }

  spec slack = if run[last].number % 2 == 0 { 1 } else { 0 }
  claim (any at in 0..=last { run[at].attempt.problem.topic == topic })
    or 2 * queue_after(run[last]).place(topic) + last <= 12 + slack

  if last > 0 { waiting_moves_up(run, topic, last - 1) }
}
