// Exact fractions of any size, which are never negative. A chain can be as long as someone cares to
// make it, so its products mustn't overflow.
import big { Nat }

// A number of decimal places.
pub type Places = Int where 0 <= it <= 30

// A fraction isn't reduced, so compare two with `equals`, and not with `==`.
pub type Fraction { pub readonly top: Nat, pub readonly bottom: Nat }
  claim @bottom.value() > 0

pub fn Fraction.new(top: Int, bottom: Int = 1) -> Fraction {
  require top >= 0, bottom > 0
  claim result.top.value() == top and result.bottom.value() == bottom

  Fraction { top: natural(top), bottom: natural(bottom) }
}

// Puts a decimal point into `digits`, so that 125 with two places is 1.25.
pub fn Fraction.decimal(digits: Nat, places: Places) -> Fraction {
  claim result.top == digits and result.bottom.value() == 10.power(places)

  Fraction { top: digits, bottom: natural(10).pow(places) }
}

fn natural(number: Int) -> Nat {
  require number >= 0

  Nat.from_u64(u64(number))
}

pub fn Fraction.times(self, other: Fraction) -> Fraction {
  claim result.top.value() == @top.value() * other.top.value()
  claim result.bottom.value() == @bottom.value() * other.bottom.value()

  Fraction { top: @top.mul(other.top), bottom: @bottom.mul(other.bottom) }
}

// Returns none if `divisor` is zero.
pub fn Fraction.over(self, divisor: Fraction) -> Fraction? {
  claim (result is none) == (divisor.top.value() == 0)
  claim if result is some(quotient) {
    quotient.top.value() == @against(divisor) and quotient.bottom.value() == divisor.against(self)
  }

  if divisor.top.is_zero() { return none }
  @times(Fraction { top: divisor.bottom, bottom: divisor.top })
}

// The numerator that this fraction has once it and `other` are put over the same denominator.
// Claims compare `a.against(b)` with `b.against(a)` to compare a with b.
pub spec fn Fraction.against(self, other: Fraction) -> Int { @top.value() * other.bottom.value() }

pub fn Fraction.equals(self, other: Fraction) -> Bool {
  claim result == (@against(other) == other.against(self))

  @top.mul(other.bottom).compare(other.top.mul(@bottom)) == 0
}

pub fn Fraction.is_below(self, other: Fraction) -> Bool {
  claim result == (@against(other) < other.against(self))

  @top.mul(other.bottom).compare(other.top.mul(@bottom)) < 0
}

pub fn Fraction.distance_to(self, other: Fraction) -> Fraction {
  claim result.top.value() == (@against(other) - other.against(self)).abs()
  claim result.bottom.value() == @bottom.value() * other.bottom.value()

  (mine, theirs) = (@top.mul(other.bottom), other.top.mul(@bottom))
  gap = mine.checked_sub(theirs) else theirs.checked_sub(mine) else panic("one is the larger")
  Fraction { top: gap, bottom: @bottom.mul(other.bottom) }
}

// Drops every digit after this many places.
pub fn Fraction.cut_to(self, places: Places) -> Fraction {
  claim result.bottom.value() == 10.power(places)
  claim 0 <= @against(result) - result.against(self) < @bottom.value()

  Fraction.decimal(@shifted(places).quotient, places)
}

// The first number with this many places that's larger than this one.
pub fn Fraction.next_above(self, places: Places) -> Fraction {
  claim result.bottom.value() == 10.power(places)
  claim 0 < result.against(self) - @against(result) <= @bottom.value()

  Fraction.decimal(@shifted(places).quotient.add(natural(1)), places)
}

pub fn Fraction.rounded(self, places: Places) -> Fraction {
  claim result.bottom.value() == 10.power(places)

  // The result is at most half a step away, and a tie goes up.
  claim -@bottom.value() < 2 * (result.against(self) - @against(result)) <= @bottom.value()

  is_under_half = @shifted(places).remainder.mul(natural(2)).compare(@bottom) < 0
  if is_under_half { @cut_to(places) } else { @next_above(places) }
}

// How many whole tenths, hundredths or the like this has. It's for drawing a dose, which is small.
pub fn Fraction.count_of_steps(self, places: Places) -> Int {
  Int(@shifted(places).quotient.to_u64() else panic("it's too large to draw"))
}

// Moves the decimal point to the right, and then divides.
fn Fraction.shifted(self, places: Places) -> big.NatDivision {
  @top.mul(natural(10).pow(places)).div_rem(@bottom) else panic("a denominator is never zero")
}

// Writes up to `places` places, with no trailing zero. An ellipsis stands for any that are left.
pub fn Fraction.written(self, places: Places = 4) -> Text {
  division = @shifted(places)
  digits = division.quotient.decimal().pad_start(places + 1, fill: '0')
  whole = with_commas(digits[..digits.size - places])
  var decimals: Text = digits[digits.size - places..]
  if not division.remainder.is_zero() { return "{whole}.{decimals}…" }

  while decimals.ends_with("0") { decimals.truncate(decimals.size - 1) }
  if decimals.is_empty() { whole } else { "{whole}.{decimals}" }
}

// Puts a comma between each group of three digits.
pub fn with_commas(digits: Str) -> Text {
  if digits.size <= 3 { return digits }
  "{with_commas(digits[..digits.size - 3])},{digits[digits.size - 3..]}"
}
