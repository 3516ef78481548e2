// Judges the first stage of a problem, which is setting up the chain.
import ./chain { Tile, value_of }
import ./facts { Fact }
import ./fraction { Fraction }
import ./metric { is_thousandfold_slip }
import ./problem { Problem }
import ./routes { nearest_route, uses_of }
import ./slips { Slip }

// A slip, and the fact that it's about.
pub data Diagnosis { slip: Slip, fact: Fact }

// When a chain has several slips, the one that's earliest here is reported.
const by_priority: List<Slip> = [:thousandfold, :inverted, :irrelevant, :repeated, :missing]

// Returns none if the chain is accepted.
pub fn judge(problem: Problem, chain: [Tile]) -> Diagnosis? {
  claim (result is none) == problem.is_solved_by(chain)
  claim if result is some(found) { found.slip.mark is :mistake | :dangerous }
  claim (result?.slip == :thousandfold) == is_thousandfold_slip(chain, problem)
  claim (result?.slip.mark == :dangerous) == is_thousandfold_slip(chain, problem)

  if problem.is_solved_by(chain) { return none }
  route = nearest_route(problem, chain)
  suspects = chain + route
  for slip in by_priority {
    for tile in suspects {
      if slip_with(tile.fact, chain, route) == slip { return Diagnosis { slip, fact: tile.fact } }
    }
  }

  panic("a chain that uses every fact as a route does is a solution")
}

// How the chain's use of one fact differs from the route's.
fn slip_with(fact: Fact, chain: [Tile], route: [Tile]) -> Slip? {
  (used, wanted) = (uses_of(fact, chain), uses_of(fact, route))
  if used == wanted { return none }

  // If a fact has several tiles, "flip it" wouldn't say which, so the spare ones have to go first.
  copies = chain.count(tile => tile.fact == fact)
  if used * wanted < 0 and copies == 1 { return :inverted }
  if fact.role == :metric and is_a_thousandfold_off(value_of(chain), value_of(route)) {
    return :thousandfold
  }

  if wanted == 0 { return :irrelevant }
  if copies > 0 { :repeated } else { :missing }
}

fn is_a_thousandfold_off(value: Fraction, exact: Fraction) -> Bool {
  value.equals(exact.times(Fraction(1000))) or value.equals(exact.times(Fraction(1, 1000)))
}
