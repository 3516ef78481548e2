// Whether a chain is wrong only in its metric tiles: g to mg, mg to mcg and L to mL.
import ./chain { Tile, denominator, numerator }
import ./problem { Problem, solves }

spec fn other_tiles(chain: [Tile]) -> [Tile] { chain.filter(tile => tile.fact.role != :metric) }

// Adding, removing or flipping metric tiles would make the chain right, and its number is at least
// 1,000 times too large or too small.
pub spec fn is_thousandfold_slip(chain: [Tile], problem: Problem) -> Bool {
  hers = numerator(chain) * denominator(problem.solution)
  wanted = numerator(problem.solution) * denominator(chain)
  (hers >= 1000 * wanted or wanted >= 1000 * hers)
    and any right: List<Tile> { solves(right, problem) and other_tiles(right) == other_tiles(chain) }
}
