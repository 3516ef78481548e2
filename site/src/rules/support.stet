// How much help a stage gets, and how that's withdrawn.
import json { Json }
import ./slips { Mark }

pub table Stage | title: Str {
  setup         | "Setup"
  arithmetic    | "Arithmetic"
  writing       | "Writing"
}

pub Stage is Json

// These run from the most help to none.
pub table Help  | title: Str {
  mostly_worked | "Mostly worked"
  partly_worked | "Partly worked"
  hints         | "Hints only"
  alone         | "On your own"
}

pub Help is Json

pub fn Help.more(self) -> Help { Help.all[max(Int(self) - 1, 0)] }
pub fn Help.less(self) -> Help { Help.all[min(Int(self) + 1, Int(Help.alone))] }

// Getting a stage right first time this many times running takes away one step of its help.
pub const streak_to_advance = 2

pub type Streak = Int where 0 <= it < streak_to_advance

// Where a student stands in one stage.
pub data Standing is Json { help: Help = :mostly_worked, streak: Streak = 0 }

pub fn Standing.after(self, mark: Mark) -> Standing {
  spec steps_withdrawn = Int(result.help) - Int(@help)
  claim steps_withdrawn <= 1
  claim (steps_withdrawn == 1) == (mark == :clean and @streak == 1 and @help != :alone)
  claim if mark == :clean and @streak == 0 and @help != :alone { result.streak == 1 }
  claim if mark == :near_miss { result == self }
  claim if mark is not (:clean | :near_miss) { result.streak == 0 }
  claim if mark == :dangerous { result.help == :mostly_worked }
  claim if mark is :shown | :mistake { Int(result.help) == max(Int(@help) - 1, 0) }

  // Help never comes back for work that was right or nearly so, or just because she asked for it.
  claim if mark is :clean | :near_miss | :helped { steps_withdrawn >= 0 }

  // Each step is earned afresh, so she never loses help in two problems running.
  claim if steps_withdrawn != 0 { result.streak == 0 }

  match mark {
    :clean if @help == :alone => self
    :clean if @streak + 1 < streak_to_advance => Standing { help: @help, streak: @streak + 1 }
    :clean => Standing { help: @help.less() }
    :near_miss => self
    :helped => Standing { help: @help }
    :shown | :mistake => Standing { help: @help.more() }
    :dangerous => Standing { help: :mostly_worked }
  }
}
