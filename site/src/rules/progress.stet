// All that a student carries from one problem to the next.
import json { Json }
import ./medicines { Medicine }
import ./problem { Topic }
import ./queue { Queue }
import ./slips { Mark, Slip }
import ./support { Help, Stage, Standing }
import ./topic_standing { TopicStanding }

// `answer` is none for a problem that was left unfinished. `requests` has `helped` if she pressed
// "More help", and `shown` if she pressed "Show me".
pub data Outcome {
  number: Int,
  topic: Topic,
  medicine: Medicine,
  answer: Text?,
  slips: List<Slip>,
  requests: List<Mark> = [],
}

pub Outcome is Json { topic as "kind" }

// `topics` has an entry for each topic. `dangers` has one for each stage, which is true
// while a dangerous error in that stage is following her.
pub data Progress {
  topics: [TopicStanding; 8] = [TopicStanding {}; 8],
  dangers: [Bool; 3] = [false; 3],
  queue: Queue = Queue(),
  finished: Int = 0,
  history: List<Outcome> = [],
}

pub Progress is Json {
  version = 2

  fn upgrade(take old: ProgressV1) -> Progress {
    claim every topic: Topic {
      result.in_topic(topic).standings == old.standings and not result.in_topic(topic).is_due()
    }

    claim result.finished == old.finished and result.history == old.history

    each_topic = TopicStanding { standings: old.standings }
    Progress { topics: [each_topic; 8], finished: old.finished, history: old.history }
  }
}

// This is how progress was saved when all the topics shared their help.
data ProgressV1 {
  standings: [Standing; 3] = [Standing {}, Standing {}, Standing {}],
  finished: Int = 0,
  history: List<Outcome> = [],
}

pub ProgressV1 is Json

pub fn Progress.in_topic(self, topic: Topic) -> TopicStanding { @topics[Int(topic)] }

pub fn Progress.is_followed_by_danger(self, stage: Stage) -> Bool { @dangers[Int(stage)] }

// The help that a problem is dealt with.
pub fn Progress.help_for(self, topic: Topic, stage: Stage) -> Help {
  if @is_followed_by_danger(stage) { :mostly_worked } else { @in_topic(topic).standing(stage).help }
}

// Whether a dangerous error gets this stage dealt with more help than the topic's own.
pub fn Progress.has_extra_help(self, topic: Topic, stage: Stage) -> Bool {
  @help_for(topic, stage) != @in_topic(topic).standing(stage).help
}

pub spec fn is_neediest(progress: Progress, found: Topic, except: Topic?) -> Bool {
  most = progress.in_topic(found).steps_of_help()
  found != except and progress.in_topic(found).rights_owed > 0 and every topic: Topic {
    steps = progress.in_topic(topic).steps_of_help()
    is_behind = progress.queue.place(topic) >= progress.queue.place(found)
    topic == except
      or progress.in_topic(topic).rights_owed == 0
      or steps < most
      or (steps == most and is_behind)
  }
}

// The due topic with the most help. A tie goes to the one that she has gone longest without.
pub fn Progress.neediest(self, except: Topic? = none) -> Topic? {
  claim (result is none)
    == every topic: Topic { topic == except or @in_topic(topic).rights_owed == 0 }
  claim if result is some(found) { is_neediest(self, found, except) }

  due = @queue.topics.filter(topic => topic != except and @in_topic(topic).is_due())
  due.min_by(topic => -@in_topic(topic).steps_of_help())
}

// How many of the recent problems had each slip, with the commonest first.
pub fn Progress.slip_counts(self) -> List<(Slip, Int)> {
  counts = Slip.all.map(slip => (slip, Int(@history.count(outcome => outcome.slips.has(slip)))))
  counts.filter(((_, count)) => count > 0).sorted_by(((_, count)) => -count)
}
