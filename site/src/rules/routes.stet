// A route is a solution that uses no fact twice. A label often allows several, so a chain is
// compared with the route that it's closest to, and not just with the problem's own solution.
import ./chain { Tile, flipped, power_of, upright }
import ./facts { Fact }
import ./problem { Problem, solves }
import ./units { Unit }

// A tie goes to the problem's own solution.
pub fn nearest_route(problem: Problem, chain: [Tile]) -> List<Tile> {
  claim solves(result, problem)

  var nearest = problem.solution
  for route in routes_from(problem, []) {
    if edits_between(problem, chain, route) < edits_between(problem, chain, nearest) {
      nearest = route
    }
  }

  nearest
}

// Finishes `start` in every possible way, by always working on the first unit that's still wrong.
fn routes_from(problem: Problem, start: List<Tile>) -> List<List<Tile>> {
  claim every route in result { solves(route, problem) }

  wrong_unit = Unit.all.first_where(unit => shortfall(problem, start, unit) != 0) else {
    return if problem.is_solved_by(start) { [start] } else { [] }
  }

  needed = shortfall(problem, start, wrong_unit)
  var routes = List<List<Tile>>()
  for fact in problem.facts {
    if uses_of(fact, start) != 0 { continue }
    for tile in [upright(fact), flipped(fact)] {
      if power_of(wrong_unit, [tile]) * needed > 0 {
        routes.append(routes_from(problem, (copy start) + [tile]))
      }
    }
  }

  routes
}

fn shortfall(problem: Problem, chain: [Tile], unit: Unit) -> Int {
  problem.topic.goal.power_of(unit) - Int(power_of(unit, chain))
}

// How many tiles would have to be added, removed or flipped.
fn edits_between(problem: Problem, chain: [Tile], route: [Tile]) -> Int {
  problem.facts.sum(fact => {
    (used, wanted) = (uses_of(fact, chain), uses_of(fact, route))
    if used * wanted < 0 { used.abs() } else { (used - wanted).abs() }
  })
}

// Counts a fact's tiles. A flipped one counts as -1, since it undoes an upright one.
pub fn uses_of(fact: Fact, chain: [Tile]) -> Int {
  chain.count(tile => tile == upright(fact)) - chain.count(tile => tile == flipped(fact))
}

// The tiles of a route whose facts the chain hasn't got at all.
pub fn missing_from(chain: [Tile], route: [Tile]) -> List<Tile> {
  route.filter(wanted => not chain.any(tile => tile.fact == wanted.fact))
}
