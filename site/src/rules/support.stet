// How much help a stage gets, and how that's withdrawn.
import json { Json }
import ./slips { Mark }

pub table Stage | title: Str {
  setup         | "Setup"
  arithmetic    | "Arithmetic"
  writing       | "Writing"
}

pub Stage is Json

// These run from the most help to none.
pub table Help  | title: Str {
  mostly_worked | "Mostly worked"
  partly_worked | "Partly worked"
  hints         | "Hints only"
  alone         | "On your own"
}

pub Help is Json

pub fn Help.more(self) -> Help { Help.all[max(Int(self) - 1, 0)] }
pub fn Help.less(self) -> Help { Help.all[min(Int(self) + 1, Int(Help.alone))] }

// Getting a stage right first time this many times running takes away one step of its help.
pub const streak_to_advance = 2

pub type Streak = Int where 0 <= it < streak_to_advance

// A close call is a near miss or a request for help. This many running bring back one step of help.
pub const close_calls_to_fall_back = 2

pub type CloseCalls = Int where 0 <= it < close_calls_to_fall_back

// Where a student stands in one stage.
pub data Standing is Json {
  help: Help = :mostly_worked,
  streak: Streak = 0,
  close_calls: CloseCalls = 0,
}

pub fn Standing.after(self, mark: Mark) -> Standing {
  spec steps_withdrawn = Int(result.help) - Int(@help)
  spec is_close_call = mark is :near_miss | :helped
  claim steps_withdrawn <= 1
  claim (steps_withdrawn == 1) == (mark == :clean and @streak == 1 and @help != :alone)
  claim if mark == :clean and @streak == 0 and @help != :alone { result.streak == 1 }
  claim if mark == :near_miss and @close_calls == 0 { result.streak == @streak }
  claim if mark is not (:clean | :near_miss) { result.streak == 0 }
  claim if mark == :dangerous { result.help == :mostly_worked }
  claim if mark is :shown | :mistake { Int(result.help) == max(Int(@help) - 1, 0) }

  // Help never comes back for work that was right, or for a single close call.
  claim if mark == :clean or (is_close_call and @close_calls == 0) { steps_withdrawn >= 0 }
  claim result.close_calls == if is_close_call and @close_calls == 0 { 1 } else { 0 }
  claim if is_close_call and @close_calls == 1 {
    Int(result.help) == max(Int(@help) - 1, 0) and result.streak == 0
  }

  // Each step is earned afresh, so she never loses help in two problems running.
  claim if steps_withdrawn != 0 { result.streak == 0 }

  (streak, close_calls) = (@streak + 1, @close_calls + 1)
  match mark {
    :clean if @help == :alone => Standing { ..self, close_calls: 0 }
    :clean if streak < streak_to_advance => Standing { help: @help, streak, close_calls: 0 }
    :clean => afresh(@help.less())
    :near_miss | :helped if close_calls == close_calls_to_fall_back => afresh(@help.more())
    :near_miss => Standing { ..self, close_calls }
    :helped => Standing { help: @help, streak: 0, close_calls }
    :shown | :mistake => afresh(@help.more())
    :dangerous => afresh(:mostly_worked)
  }
}

fn afresh(help: Help) -> Standing { Standing { help } }

// Wherever she starts, she can't be close in every problem and stay on her own.
pub proof fn close_calls_bring_help_back(standing: Standing, first: Mark, second: Mark) {
  require first is :near_miss | :helped, second is :near_miss | :helped
  claim standing.after(first).after(second).help != :alone
}
