// The mistakes that the page tells apart, and how much each one counts.
import json { Json }

// How one stage of a problem went, from the best to the worst.
pub table Mark | title: Str {
  clean        | "Right first time"
  near_miss    | "Near miss"
  helped       | "Asked for help"
  mistake      | "Mistake"
  dangerous    | "Dangerous error"
}

pub Mark is Json

pub table Slip  | mark: Mark | title: Str {
  inverted      | :mistake   | "Inverted factor"
  irrelevant    | :mistake   | "Irrelevant fact"
  repeated      | :mistake   | "Fact used twice"
  missing       | :mistake   | "Missing link"
  thousandfold  | :dangerous | "Thousandfold slip"
  tenfold       | :dangerous | "Tenfold error"
  miscalculated | :mistake   | "Miscalculation"
  rounded_early | :near_miss | "Rounded too early"
}

pub Slip is Json
