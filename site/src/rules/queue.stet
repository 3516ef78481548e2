// The topics in line, from the one that she has gone longest without to the one dealt last.
import json { Json }
import ./problem { Topic }

// Topics that have never been dealt are at the front, in the list's order.
pub type Queue { pub readonly topics: List<Topic> = Topic.all }
  // Each topic has just one place.
  // allow(slow-guard): There are eight topics.
  claim @topics.size == Topic.all.size and every topic in Topic.all { @topics.has(topic) }
  // allow(slow-guard): There are eight topics.
  claim every later in 0..@topics.size {
    every earlier in 0..later { @topics[earlier] != @topics[later] }
  }

pub Queue is Json { topics as "kinds" }

pub fn Queue.new() -> Queue {
  claim every topic: Topic { result.place(topic) == Int(topic) }

  Queue {}
}

pub fn Queue.place(self, topic: Topic) -> Size {
  claim result < @topics.size and @topics[result] == topic

  @topics.find(topic) else panic("every topic has a place")
}

pub fn Queue.with_at_back(self, topic: Topic) -> Queue {
  // The others keep their order, and those that were behind it move up.
  claim every other: Topic {
    place = @place(other)
    result.place(other)
      == if other == topic { 7 } else if place > @place(topic) { place - 1 } else { place }
  }

  at = @place(topic)
  Queue { topics: @topics[..at] + @topics[at + 1..] + [topic] }
}
