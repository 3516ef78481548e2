// The units that a fact can have.
import json { Json }

pub type Family = mass | volume | time | body | count

// Two units that have a `metric_size` and the same family differ only by their prefix.
pub table Unit | symbol: Str | plural: Str | family: Family | metric_size: Int? {
  mcg          | "mcg"       | "mcg"       | :mass          | 1
  mg           | "mg"        | "mg"        | :mass          | 1000
  g            | "g"         | "g"         | :mass          | 1_000_000
  ml           | "mL"        | "mL"        | :volume        | 1
  liter        | "L"         | "L"         | :volume        | 1000
  minute       | "min"       | "min"       | :time          | none
  hour         | "hr"        | "hr"        | :time          | none
  kg           | "kg"        | "kg"        | :body          | none
  lb           | "lb"        | "lb"        | :body          | none
  drop         | "gtt"       | "gtt"       | :count         | none
  tablet       | "tablet"    | "tablets"   | :count         | none
  dose         | "dose"      | "doses"     | :count         | none
  bottle       | "bottle"    | "bottles"   | :count         | none
  vial         | "vial"      | "vials"     | :count         | none
  bag          | "bag"       | "bags"      | :count         | none
}

pub Unit is Json
