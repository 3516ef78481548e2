// The mistakes that the page tells apart, and how much each one counts.
import json { Json }

// How one stage of a problem went, from the best to the worst.
pub table Mark | title: Str {
  clean        | "Right first time"
  near_miss    | "Near miss"
  helped       | "Asked for help"
  shown        | "Shown the answer"
  mistake      | "Mistake"
  dangerous    | "Dangerous error"
}

pub Mark is Json

pub spec fn worse_of(a: Mark, b: Mark) -> Mark {
  if Int(a) < Int(b) { b } else { a }
}

pub table Slip  | mark: Mark | title: Str {
  inverted      | :mistake   | "Inverted factor"
  irrelevant    | :mistake   | "Irrelevant fact"
  repeated      | :mistake   | "Repeated fact"
  missing       | :mistake   | "Missing link"
  thousandfold  | :dangerous | "Thousandfold slip"
  tenfold       | :dangerous | "Tenfold error"
  miscalculated | :mistake   | "Miscalculation"
  rounded_early | :near_miss | "Rounded too early"
  misrounded    | :near_miss | "Faulty rounding"
  over_rounded  | :mistake   | "Rounded too far"
  miscopied     | :mistake   | "Wrong number"
  bare_point    | :mistake   | "No leading zero"
  stray_zero    | :mistake   | "Needless zero"
  no_unit       | :mistake   | "No unit"
  wrong_unit    | :mistake   | "Wrong unit"
  abbreviation  | :mistake   | "Unsafe abbreviation"
}

pub Slip is Json
