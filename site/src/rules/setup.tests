import random
import ./chain { flipped, upright }
import ./facts { grams, hours, liters, milligrams }
import ./generate { generate }
import ./problem { Kind }
import ./samples { contents, dose, drip, liquid, strength, total, weight }

fn found(slip: Slip, fact: Fact) -> Diagnosis { Diagnosis { slip, fact } }

test "a chain is judged by the route that it was taking" {
  expect judge(liquid(), [upright(dose), flipped(total)]) == found(:missing, contents)
  expect judge(liquid(), [upright(dose), upright(total), upright(contents)])
    == found(:inverted, total)
}

test "a fact that's used twice" {
  expect judge(liquid(), liquid().solution + [flipped(strength)]) == found(:repeated, strength)
  expect judge(liquid(), liquid().solution + [upright(strength)]) == found(:repeated, strength)
}

test "a fact that's laid both ways up is repeated, and not inverted" {
  chain = liquid().solution + [flipped(dose), flipped(dose)]
  expect judge(liquid(), chain) == found(:repeated, dose)
}

test "a metric conversion that isn't needed is a thousandfold slip" {
  expect judge(liquid(), liquid().solution + [flipped(liters)]) == found(:thousandfold, liters)
}

test "the wrong metric conversion is irrelevant, since the number comes out right" {
  chain = [upright(dose), flipped(milligrams), flipped(strength)]
  expect judge(liquid(), chain) == found(:irrelevant, milligrams)
}

test "hours that are never turned into minutes are a missing link" {
  expect judge(drip(), drip().solution.filter(tile => tile.fact != hours)) == found(:missing, hours)
}

test "a pair of tiles that cancel each other isn't blamed" {
  chain = [upright(weight), flipped(weight), upright(dose), flipped(grams)]
  expect judge(liquid(), chain) == found(:missing, strength)
}

test "any one tile that's upside down is found" (kind: Kind, seed: Int) {
  problem = generate(kind, seed)
  for at, tile in problem.solution {
    var chain = copy problem.solution
    chain[at].is_flipped = not tile.is_flipped
    expect judge(problem, chain) == found(:inverted, tile.fact)
  }
}

test "any one extra fact from the order or the label is irrelevant" (kind: Kind, seed: Int) {
  problem = generate(kind, seed)
  for fact in problem.facts {
    if fact.role.source == :card or uses_of(fact, problem.solution) != 0 { continue }
    expect judge(problem, problem.solution + [upright(fact)]) == found(:irrelevant, fact)
  }
}

test "any metric conversion that's left out is a thousandfold slip" (kind: Kind, seed: Int) {
  problem = generate(kind, seed)
  for skipped in problem.solution.filter(tile => tile.fact.role == :metric) {
    chain = problem.solution.filter(tile => tile != skipped)
    expect judge(problem, chain) == found(:thousandfold, skipped.fact)
  }
}

test "taking the advice mends any jumble of tiles" (kind: Kind, seed: Int) {
  problem = generate(kind, seed)
  var rng = random.new(seed), chain = List<Tile>()
  for _ in 0..rng.below(8) {
    chain.push(Tile {
      fact: problem.facts[rng.below(problem.facts.size)],
      is_flipped: rng.chance(0.5),
    })
  }

  for _ in 0..30 {
    advice = judge(problem, chain) else break
    match chain.find_where(tile => tile.fact == advice.fact) {
      none => chain.push(upright(advice.fact))
      some(at) if advice.slip == :inverted => chain[at].is_flipped = not chain[at].is_flipped
      some(at) => _ = chain.remove(at)
    }
  }

  expect problem.is_solved_by(chain)
}
