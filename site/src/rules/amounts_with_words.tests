// Amounts that have more words after their unit, for the tests of both stages that take a number.
import ./fraction { Fraction }
import ./problem { Goal, Problem }
import ./slips { Slip }
import ./units { Unit, spellings_of }

// The units that measure what a goal does, and how many of the goal's there are in each.
fn sizes_of(unit: Unit) -> List<(Unit, Fraction)> {
  match unit {
    :ml => [(:ml, Fraction(1)), (:liter, Fraction(1000))]
    :mg => [
      (:mg, Fraction(1)), (:mcg, Fraction(1, 1000)), (:g, Fraction(1000)),
      (:kg, Fraction(1_000_000)),
    ]
    :hour => [(:hour, Fraction(1)), (:minute, Fraction(1, 60))]
    :minute => [(:minute, Fraction(1)), (:hour, Fraction(60))]
    else => [(unit, Fraction(1))]
  }
}

// The choices that go into writing an amount with more words after its unit.
pub data Wording { unit: u8, spelling: u8, per: u8, per_spelling: u8, gap: u8, rest: Text }

const pers: List<Text> = ["/", " / ", " per ", " PER "]
const word_ends: List<Text> = [" ", "/", ".", ", ", "(", "-", "…", "\u{a0}", "2", " q4h ", " PO "]

fn pick<T: Copy>(choices: [T], which: u8) -> T { choices[which % choices.size] }

// Returns words that begin with a unit of the right kind, and what one of that unit comes to.
fn Wording.written(self, goal: Goal) -> (Text, Fraction) {
  (unit, size) = pick(sizes_of(goal.unit), @unit)
  word = pick(spellings_of(unit), @spelling)
  start = pick<Text>([" {word}", word, "  {word.upper_ascii()}"], @gap)
  ending = "{pick(word_ends, @gap)}{@rest}"
  goal_per = goal.per else return ("{start}{ending}", size)

  (per, per_size) = pick(sizes_of(goal_per), @per)
  rate = "{start}{pick(pers, @gap)}{pick(spellings_of(per), @per_spelling)}"
  ("{rate}{ending}", size.over(per_size) else panic("a unit has a size"))
}

// A number and the words after it. `slip` is none if the amount that they make isn't dangerous.
pub data Entry { number: Fraction, words: Text, slip: Slip? }

// Amounts from a thousandth of the right one to a thousand times it, all in the same words.
pub fn entries_for(problem: Problem, wording: Wording) -> List<Entry> {
  (words, size) = wording.written(problem.topic.goal)
  right = problem.exact().over(size) else panic("a unit has a size")
  errors: List<(Int, Slip?)> = [
    (100, none), (200, none), (699, none), (701, :tenfold), (1000, :tenfold),
    (100_000, :thousandfold),
  ]
  errors.flat_map(((percent, slip)) => [
    Entry { number: right.times(Fraction(percent, 100)), words, slip },
    Entry { number: right.times(Fraction(100, percent)), words, slip },
  ])
}
