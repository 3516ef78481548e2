// Whether a chain is wrong only in its metric tiles: g to mg, mg to mcg and L to mL.
import ./chain { Tile, denominator, net_count, numerator, power_of, value_of }
import ./facts { Fact, grams, liters, milligrams }
import ./problem { Problem, solves, uses_only }
import ./size { is_off_by }
import ./units { Unit }

spec fn other_tiles(chain: [Tile]) -> [Tile] { chain.filter(tile => tile.fact.role != :metric) }

// Adding, removing or flipping metric tiles would make the chain right, and its number is at least
// 1,000 times too large or too small.
pub spec fn is_thousandfold_slip(chain: [Tile], problem: Problem) -> Bool {
  hers = numerator(chain) * denominator(problem.solution)
  wanted = numerator(problem.solution) * denominator(chain)
  (hers >= 1000 * wanted or wanted >= 1000 * hers) and any right: List<Tile> {
    solves(right, problem) and other_tiles(right) == other_tiles(chain)
  }
}

// Returns the chain with its metric tiles put right, or none unless it's a thousandfold slip.
pub fn mend_thousandfold_slip(problem: Problem, chain: [Tile]) -> List<Tile>? {
  claim (result is not none) == is_thousandfold_slip(chain, problem)

  if not is_off_by(1000, value_of(chain), problem.exact()) { return none }
  mended = refit(chain)
  prove every right: List<Tile> {
    if solves(right, problem) and other_tiles(right) == other_tiles(chain) {
      solves(mended, problem)
    }
  } by {
    if solves(right, problem) and other_tiles(right) == other_tiles(chain) {
      refitting_finds(right, mended, problem)
    }
  }

  if problem.is_solved_by(mended) { mended } else { none }
}

// Replaces a chain's metric tiles with those that cancel g, mcg and L. No answer is in those units,
// and each is in just one conversion, so no other choice could be right.
fn refit(chain: [Tile]) -> List<Tile> {
  claim other_tiles(result) == other_tiles(chain) and is_refitted(result)

  others = chain.filter(tile => tile.fact.role != :metric)
  for_g = tiles_of(grams, -Int(power_of(:g, others)))
  for_mcg = tiles_of(milligrams, Int(power_of(:mcg, others)))
  for_liters = tiles_of(liters, -Int(power_of(:liter, others)))
  prove every fact: Fact {
    net_uses(fact, others + for_g + for_mcg + for_liters)
      == net_uses(fact, others)
        + net_uses(fact, for_g)
        + net_uses(fact, for_mcg)
        + net_uses(fact, for_liters)
  }

  prove other_tiles(others + for_g + for_mcg + for_liters) == others
  prove every fact in [grams, milligrams, liters] { net_uses(fact, others) == 0 }
  others + for_g + for_mcg + for_liters
}

// A negative count gives flipped tiles.
fn tiles_of(fact: Fact, count: Int) -> List<Tile> {
  claim every tile in result { tile.fact == fact and count != 0 }
  claim every other: Fact {
    net_uses(other, result) == if other == fact { count } else { 0 }
  }

  List.filled(count.abs(), Tile { fact, is_flipped: count < 0 })
}

// The rest proves that refitting misses no way of mending a chain.

spec fn net_uses(fact: Fact, chain: [Tile]) -> Int {
  chain.count(tile => tile.fact == fact and not tile.is_flipped)
    - chain.count(tile => tile.fact == fact and tile.is_flipped)
}

spec fn metric_count(chain: [Tile], is_flipped: Bool) -> Int {
  chain.count(tile => tile.fact.role == :metric and tile.is_flipped == is_flipped)
}

spec fn is_from_card(fact: Fact) -> Bool { fact == grams or fact == milligrams or fact == liters }

spec fn is_refitted(chain: [Tile]) -> Bool {
  others = other_tiles(chain)
  net_uses(grams, chain) == -net_count(:g, others)
    and net_uses(milligrams, chain) == net_count(:mcg, others)
    and net_uses(liters, chain) == -net_count(:liter, others)
    and every tile in chain {
      tile.fact.role != :metric or (is_from_card(tile.fact) and net_uses(tile.fact, chain) != 0)
    }
}

proof fn metric_tiles_move_units(chain: [Tile]) {
  require every tile in chain { tile.fact.role != :metric or is_from_card(tile.fact) }

  spec g = net_uses(grams, chain)
  spec mg = net_uses(milligrams, chain)
  spec liter = net_uses(liters, chain)
  claim metric_count(chain, false) - metric_count(chain, true) == g + mg + liter
  claim every unit: Unit {
    net_count(unit, chain) - net_count(unit, other_tiles(chain)) == match unit {
      :g => g
      :mg => mg - g
      :mcg => -mg
      :liter => liter
      :ml => -liter
      else => 0
    }
  }

  if chain.size > 0 { metric_tiles_move_units(chain[..chain.size - 1]) }
}

// Amounts are in thousandths, so an upright metric tile is 1000 over 1000².
proof fn metric_tiles_move_the_point(chain: [Tile]) {
  require every tile in chain { tile.fact.role != :metric or is_from_card(tile.fact) }

  spec upright = metric_count(chain, false)
  spec flipped = metric_count(chain, true)
  claim numerator(chain) == numerator(other_tiles(chain)) * 1000.power(upright + 2 * flipped)
  claim denominator(chain) == denominator(other_tiles(chain)) * 1000.power(2 * upright + flipped)

  if chain.size > 0 { metric_tiles_move_the_point(chain[..chain.size - 1]) }
}

proof fn refitting_finds(right: [Tile], mended: [Tile], problem: Problem) {
  require solves(right, problem), other_tiles(right) == other_tiles(mended), is_refitted(mended)
  claim solves(mended, problem)

  metric_tiles_move_units(right)
  metric_tiles_move_units(mended)
  metric_tiles_move_the_point(right)
  metric_tiles_move_the_point(mended)
  prove every tile in mended { tile.fact.role == :metric or other_tiles(right).has(tile) }
  prove every fact in [grams, milligrams, liters] {
    net_uses(fact, mended) == net_uses(fact, right)
  }

  prove every fact: Fact { net_uses(fact, right) == 0 or problem.facts.has(fact) }
  prove uses_only(problem.facts, mended)
  (a, b) = (metric_count(right, false), metric_count(right, true))
  (c, d) = (metric_count(mended, false), metric_count(mended, true))
  prove a - b == c - d
  power_of_sum(1000, a + 2 * b, 2 * c + d)
  power_of_sum(1000, 2 * a + b, c + 2 * d)
  prove numerator(right) * denominator(mended) == numerator(mended) * denominator(right)
}
