// The topics in line, from the one that she has gone longest without to the one dealt last.
import json { Json }
import ./problem { Kind }

// Topics that have never been dealt are at the front, in the list's order.
pub type Queue { pub readonly kinds: List<Kind> = Kind.all }
  // Each topic has just one place.
  // allow(slow-guard): There are eight topics.
  claim @kinds.size == Kind.all.size and every kind in Kind.all { @kinds.has(kind) }
  // allow(slow-guard): There are eight topics.
  claim every later in 0..@kinds.size {
    every earlier in 0..later { @kinds[earlier] != @kinds[later] }
  }

pub Queue is Json

pub fn Queue.new() -> Queue {
  claim every kind: Kind { result.place(kind) == Int(kind) }

  Queue {}
}

pub fn Queue.place(self, kind: Kind) -> Size {
  claim result < @kinds.size and @kinds[result] == kind

  @kinds.find(kind) else panic("every topic has a place")
}

pub fn Queue.with_at_back(self, kind: Kind) -> Queue {
  // The others keep their order, and those that were behind it move up.
  claim every other: Kind {
    place = @place(other)
    result.place(other)
      == if other == kind { 7 } else if place > @place(kind) { place - 1 } else { place }
  }

  at = @place(kind)
  Queue { kinds: @kinds[..at] + @kinds[at + 1..] + [kind] }
}
