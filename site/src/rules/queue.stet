// The topics in line, from the one that she has gone longest without to the one dealt last.
import json { Json }
import ./problem { Kind }

// Topics that have never been dealt are at the front, in the list's order.
pub type Queue { pub readonly kinds: List<Kind> = Kind.all }
  // Each topic has just one place.
  // allow(slow-guard): There are eight topics.
  claim @kinds.size == Kind.all.size and every kind in Kind.all { @kinds.has(kind) }
  claim every later in 0..@kinds.size {
    every earlier in 0..later { @kinds[earlier] != @kinds[later] }
  }

pub Queue is Json

pub fn Queue.new() -> Queue { Queue {} }

pub fn Queue.place(self, kind: Kind) -> Size {
  @kinds.find(kind) else panic("every topic has a place")
}

pub fn Queue.send_to_back(edit self, kind: Kind) {
  _ = @kinds.remove(@place(kind))
  @kinds.push(kind)
}
