// The units that a fact can have.
import json { Json }
import ./fraction { Fraction }

pub type Family = mass | volume | time | body | count

// A body's weight is drawn in a color of its own, but it's a mass all the same.
fn Family.measure(self) -> Family {
  if self == :body { :mass } else { self }
}

// `size` compares a unit with the smallest of its measure, where a wrong one can change an answer.
pub table Unit | symbol: Str | plural: Str | family: Family | size: Int? {
  mcg          | "mcg"       | "mcg"       | :mass          | 1
  mg           | "mg"        | "mg"        | :mass          | 1000
  g            | "g"         | "g"         | :mass          | 1_000_000
  ml           | "mL"        | "mL"        | :volume        | 1
  liter        | "L"         | "L"         | :volume        | 1000
  minute       | "min"       | "min"       | :time          | 1
  hour         | "hr"        | "hr"        | :time          | 60
  kg           | "kg"        | "kg"        | :body          | 1_000_000_000
  lb           | "lb"        | "lb"        | :body          | none
  drop         | "gtt"       | "gtt"       | :count         | none
  tablet       | "tablet"    | "tablets"   | :count         | none
  dose         | "dose"      | "doses"     | :count         | none
  bottle       | "bottle"    | "bottles"   | :count         | none
  vial         | "vial"      | "vials"     | :count         | none
  bag          | "bag"       | "bags"      | :count         | none
}

pub Unit is Json

// How many of `other` there are in one of this unit, or none if they measure different things.
pub fn Unit.in_terms_of(self, other: Unit) -> Fraction? {
  if @family.measure() != other.family.measure() { return none }
  Fraction(try @size, try other.size)
}

// Reads a unit that's in lower case, however it's usually spelled.
pub table read_unit(word: Str) -> Unit? {
  "mcg" or "mcgs" or "microgram" or "micrograms" or "ug" or "µg" or "μg" => :mcg
  "mg" or "mgs" or "milligram" or "milligrams" => :mg
  "g" or "gm" or "gram" or "grams"             => :g
  "ml" or "mls" or "milliliter" or "milliliters" or "millilitre" or "millilitres" or "cc" => :ml
  "l" or "liter" or "liters" or "litre" or "litres" => :liter
  "min" or "mins" or "minute" or "minutes"     => :minute
  "hr" or "hrs" or "h" or "hour" or "hours"    => :hour
  "kg"                                         => :kg
  "gtt" or "gtts" or "drop" or "drops"         => :drop
  "tablet" or "tablets" or "tab" or "tabs"     => :tablet
  else                                         => none
}
