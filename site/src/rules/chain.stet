// A chain is a row of tiles that are multiplied together. This works out its value and its units.
import json { Json }
import ./facts { Fact, Quantity }
import ./fraction { Fraction }
import ./units { Unit }

// A fact that's been turned into a fraction.
pub data Tile is Json { fact: Fact, is_flipped: Bool = false }

pub fn upright(fact: Fact) -> Tile { Tile { fact } }
pub fn flipped(fact: Fact) -> Tile { Tile { fact, is_flipped: true } }

pub fn Tile.top(self) -> Quantity {
  if @is_flipped { @fact.bottom } else { @fact.top }
}

pub fn Tile.bottom(self) -> Quantity {
  if @is_flipped { @fact.top } else { @fact.bottom }
}

// The order of tiles never matters.
pub fn has_same_tiles(chain: [Tile], other: [Tile]) -> Bool {
  claim result == is_permutation(chain, other)

  if chain.size != other.size { return false }
  (chain + other).all(tile => chain.count(it => it == tile) == other.count(it => it == tile))
}

// The spec functions say what a chain means, for the claims. They call none of the code that's
// checked against them, so that one slip can't change both.
spec fn above_line(tile: Tile) -> Quantity {
  if tile.is_flipped { tile.fact.bottom } else { tile.fact.top }
}

spec fn below_line(tile: Tile) -> Quantity {
  if tile.is_flipped { tile.fact.top } else { tile.fact.bottom }
}

// Everything above the line, multiplied together with no limit on its size.
pub spec fn numerator(chain: [Tile]) -> Int {
  claim result > 0

  last = chain.last() else return 1
  numerator(chain[..chain.size - 1]) * above_line(last).amount.units
}

pub spec fn denominator(chain: [Tile]) -> Int {
  claim result > 0

  last = chain.last() else return 1
  denominator(chain[..chain.size - 1]) * below_line(last).amount.units
}

// Each time that a unit is written above the line counts 1, and each time below it counts -1.
pub spec fn net_count(unit: Unit, chain: [Tile]) -> Int {
  chain.sum(tile => above_line(tile).units.count_of(unit))
    - chain.sum(tile => below_line(tile).units.count_of(unit))
}

pub fn value_of(chain: [Tile]) -> Fraction {
  // Nothing is rounded on the way, however long the chain is.
  claim result.top.value() == numerator(chain) and result.bottom.value() == denominator(chain)

  var value = Fraction(1)
  for tile in chain {
    value = value.times(Fraction(tile.top().thousandths(), tile.bottom().thousandths()))
  }

  value
}

// The product of one row of numbers, as a student would work it out on paper.
pub fn product_of(row: [Quantity]) -> Fraction {
  var product = Fraction(1)
  for quantity in row { product = product.times(quantity.value()) }
  product
}

// How many more times the unit is above the line than below it. At zero, it has canceled. It's an
// i128 because it checks saved chains as they're read, so no chain may make it overflow.
pub fn power_of(unit: Unit, chain: [Tile]) -> i128 {
  claim result == net_count(unit, chain)

  count_above(unit, chain) - count_below(unit, chain)
}

fn count_above(unit: Unit, chain: [Tile]) -> i128 {
  claim result == chain.sum(tile => above_line(tile).units.count_of(unit))

  var count: i128 = 0
  for tile in chain { count += tile.top().units.count(other => other == unit) }
  count
}

fn count_below(unit: Unit, chain: [Tile]) -> i128 {
  claim result == chain.sum(tile => below_line(tile).units.count_of(unit))

  var count: i128 = 0
  for tile in chain { count += tile.bottom().units.count(other => other == unit) }
  count
}

// Units cancel in pairs from the left, so the first mg above the line goes with the first below it.
pub fn is_canceled_above(unit: Unit, chain: [Tile], at: Size) -> Bool {
  count_above(unit, chain[..at]) < count_below(unit, chain)
}

pub fn is_canceled_below(unit: Unit, chain: [Tile], at: Size) -> Bool {
  count_below(unit, chain[..at]) < count_above(unit, chain)
}

// Writes the units that haven't canceled, as in "mL/hr" or "mg·mg/mL".
pub fn units_left(chain: [Tile]) -> Text {
  var above = List<Text>(), below = List<Text>()
  for unit in Unit.all {
    power = Int(power_of(unit, chain))
    for _ in 0..power.abs() {
      if power > 0 { above.push(unit.plural) } else { below.push(unit.symbol) }
    }
  }

  if above.is_empty() and below.is_empty() { return "no units" }
  top = if above.is_empty() { "1" } else { above.join("·") }
  match below {
    [] => top
    [only] => "{top}/{only}"
    else => "{top}/({below.join("·")})"
  }
}
