// Judges the first stage of a problem, which is setting up the chain.
import ./chain { Tile }
import ./facts { Fact, conversions }
import ./metric { is_thousandfold_slip, mend_thousandfold_slip }
import ./problem { Problem }
import ./routes { nearest_route, uses_of }
import ./slips { Slip }

// A slip, and the fact that it's about. `upside_down` is a tile that caused a thousandfold slip.
pub data Diagnosis { slip: Slip, fact: Fact, upside_down: Tile? = none }

// A chain that's `:unfinished` is empty or is the page's own, so it isn't held against her.
pub type Verdict = right | unfinished | wrong(Diagnosis)

// When a chain has several ordinary slips, the one that's earliest here is reported.
const by_priority: List<Slip> = [:inverted, :irrelevant, :repeated, :missing]

// `is_free` is true if the chain is empty or is the page's own.
pub fn judge(problem: Problem, chain: [Tile], is_free: Bool = false) -> Verdict {
  claim (result == :right) == problem.is_solved_by(chain)
  claim (result == :unfinished) == (is_free and not problem.is_solved_by(chain))
  claim if result is :wrong(found) { found.slip.mark is :mistake | :dangerous }

  spec is_dangerous = not is_free and is_thousandfold_slip(chain, problem)
  claim (result is :wrong(found) and found.slip == :thousandfold) == is_dangerous
  claim (result is :wrong(found) and found.slip.mark == :dangerous) == is_dangerous

  if problem.is_solved_by(chain) { return :right }
  if is_free { :unfinished } else { :wrong(diagnose(problem, chain)) }
}

fn diagnose(problem: Problem, chain: [Tile]) -> Diagnosis {
  if mend_thousandfold_slip(problem, chain) is some(mended) {
    return blame_conversion(chain, mended)
  }

  route = nearest_route(problem, chain)
  suspects = chain + route
  for slip in by_priority {
    for tile in suspects {
      if slip_with(tile.fact, chain, route) == slip { return Diagnosis { slip, fact: tile.fact } }
    }
  }

  panic("a chain that uses every fact as a route does is a solution")
}

// A conversion that's upside down is blamed ahead of one that's missing or spare.
fn blame_conversion(chain: [Tile], mended: [Tile]) -> Diagnosis {
  for fact in conversions {
    (used, wanted) = (uses_of(fact, chain), uses_of(fact, mended))
    if used * wanted < 0 {
      return Diagnosis {
        slip: :thousandfold,
        fact,
        upside_down: Tile { fact, is_flipped: used < 0 },
      }
    }
  }

  fact = conversions.first_where(other => uses_of(other, chain) != uses_of(other, mended))
    else panic("a chain that uses every fact as a solution does is one")
  Diagnosis { slip: :thousandfold, fact }
}

// How the chain's use of one fact differs from the route's.
fn slip_with(fact: Fact, chain: [Tile], route: [Tile]) -> Slip? {
  (used, wanted) = (uses_of(fact, chain), uses_of(fact, route))
  if used == wanted { return none }

  // If a fact has several tiles, "flip it" wouldn't say which, so the spare ones have to go first.
  copies = chain.count(tile => tile.fact == fact)
  if used * wanted < 0 and copies == 1 { return :inverted }
  if wanted == 0 { return :irrelevant }
  if copies > 0 { :repeated } else { :missing }
}
