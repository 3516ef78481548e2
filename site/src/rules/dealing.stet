// Which topic comes next, and how much help its problem is dealt with.
import ./attempt { Attempt }
import ./generate { generate }
import ./problem { Topic }
import ./progress { Progress, is_neediest }
import ./support { Stage }

pub data Turn { topic: Topic, is_review: Bool }

// The turn of problem `number`. The topic that she has just left is at the back of the queue.
pub fn next_turn(progress: Progress, chosen_topic: Topic?, number: Int) -> Turn {
  spec left = progress.queue.topics.last()
  spec is_another_due = any topic: Topic {
    topic != left and progress.in_topic(topic).rights_owed > 0
  }

  // A chosen topic is dealt as it is, and the mix deals a review or the topic at the front.
  claim result.is_review == (chosen_topic is none and number % 2 == 0 and is_another_due)
  claim if chosen_topic is some(chosen) {
    result.topic == chosen
  } else if result.is_review {
    is_neediest(progress, result.topic, left)
  } else {
    progress.queue.place(result.topic) == 0
  }

  can_review = chosen_topic is none and number % 2 == 0
  review = if can_review { progress.neediest(except: progress.queue.topics.last()) } else { none }
  Turn {
    topic: chosen_topic else review else progress.queue.topics[0],
    is_review: review is not none,
  }
}

// Each stage has its topic's own help, or all of it while a dangerous error is following her.
pub spec fn has_right_help(attempt: Attempt, progress: Progress) -> Bool {
  every stage: Stage {
    own = progress.in_topic(attempt.problem.topic).standing(stage).help
    attempt.effort(stage).help
      == if progress.is_followed_by_danger(stage) { :mostly_worked } else { own }
  }
}

pub fn deal(progress: Progress, topic: Topic, seed: Int) -> Attempt {
  claim result.problem.topic == topic and has_right_help(result, progress)

  Attempt(generate(topic, seed), [
    progress.help_for(topic, :setup),
    progress.help_for(topic, :arithmetic),
    progress.help_for(topic, :writing),
  ])
}
