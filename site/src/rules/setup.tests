import random
import ./chain { flipped, upright }
import ./facts { grams, hours, liters, milligrams }
import ./generate { generate }
import ./problem { Kind }
import ./samples { contents, dose, drip, liquid, strength, total, weight }

fn found(slip: Slip, fact: Fact) -> Diagnosis { Diagnosis { slip, fact } }

test "a chain is judged by the route that it was taking" {
  expect judge(liquid(), [upright(dose), flipped(total)]) == found(:missing, contents)
  expect judge(liquid(), [upright(dose), upright(total), upright(contents)])
    == found(:inverted, total)
}

test "a fact that's used twice" {
  expect judge(liquid(), liquid().solution + [flipped(strength)]) == found(:repeated, strength)
  expect judge(liquid(), liquid().solution + [upright(strength)]) == found(:repeated, strength)
}

test "a fact that's laid both ways up is repeated, and not inverted" {
  chain = liquid().solution + [flipped(dose), flipped(dose)]
  expect judge(liquid(), chain) == found(:repeated, dose)
}

test "a metric conversion that isn't needed is a thousandfold slip" {
  expect judge(liquid(), liquid().solution + [flipped(liters)]) == found(:thousandfold, liters)
}

test "the wrong metric conversion is irrelevant, since the number comes out right" {
  chain = [upright(dose), flipped(milligrams), flipped(strength)]
  expect judge(liquid(), chain) == found(:irrelevant, milligrams)
}

test "hours that are never turned into minutes are a missing link" {
  expect judge(drip(), drip().solution.filter(tile => tile.fact != hours)) == found(:missing, hours)
}

test "a pair of tiles that cancel each other isn't blamed" {
  chain = [upright(weight), flipped(weight), upright(dose), flipped(grams)]
  expect judge(liquid(), chain) == found(:missing, strength)
}

test "any one tile that's upside down is found" (kind: Kind, seed: Int) {
  problem = generate(kind, seed)
  for at, tile in problem.solution {
    var chain = copy problem.solution
    chain[at].is_flipped = not tile.is_flipped
    expect judge(problem, chain) == found(:inverted, tile.fact)
  }
}

test "any one extra fact from the order or the label is irrelevant" (kind: Kind, seed: Int) {
  problem = generate(kind, seed)
  for fact in problem.facts {
    if fact.role.source == :card or uses_of(fact, problem.solution) != 0 { continue }
    expect judge(problem, problem.solution + [upright(fact)]) == found(:irrelevant, fact)
  }
}

test "any metric conversion that's left out is a thousandfold slip" (kind: Kind, seed: Int) {
  problem = generate(kind, seed)
  for skipped in problem.solution.filter(tile => tile.fact.role == :metric) {
    chain = problem.solution.filter(tile => tile != skipped)
    expect judge(problem, chain) == found(:thousandfold, skipped.fact)
  }
}

test "taking the advice mends any jumble of tiles" (kind: Kind, seed: Int) {
  problem = generate(kind, seed)
  var rng = random.new(seed), chain = List<Tile>()
  for _ in 0..rng.below(8) {
    chain.push(Tile {
      fact: problem.facts[rng.below(problem.facts.size)],
      is_flipped: rng.chance(0.5),
    })
  }

  for _ in 0..30 {
    advice = judge(problem, chain) else break
    match chain.find_where(tile => tile.fact == advice.fact) {
      none => chain.push(upright(advice.fact))
      some(at) if advice.slip == :inverted => chain[at].is_flipped = not chain[at].is_flipped
      some(at) => _ = chain.remove(at)
    }
  }

  expect problem.is_solved_by(chain)
}

// Tries every way of laying each metric conversion up to five times, either way up.
fn is_mended_by_metric_tiles(problem: Problem, chain: [Tile]) -> Bool {
  var chains: List<List<Tile>> = [chain.filter(tile => tile.fact.role != :metric)]
  for fact in [grams, milligrams, liters] {
    for start in copy chains {
      for count in 1..=5 {
        for tile in [upright(fact), flipped(fact)] { chains.push(start + List.filled(count, tile)) }
      }
    }
  }

  chains.any(changed => problem.is_solved_by(changed))
}

type Edit = drop(u8) | flip(u8) | add(u8, Bool) | convert(u8, Bool)
type Edits = List<Edit> where it.size <= 4

test "a chain is dangerous just when its metric tiles alone put it 1,000 times out" (
  kind: Kind,
  seed: Int,
  edits: Edits,
) {
  problem = generate(kind, seed)
  var chain = copy problem.solution
  for change in edits {
    match change {
      :drop(at) => if chain.size > 1 { _ = chain.remove(at % chain.size) }
      :flip(at) => {
        edit tile = chain[at % chain.size]
        tile.is_flipped = not tile.is_flipped
      }
      :add(which, is_flipped) =>
        chain.push(Tile { fact: problem.facts[which % problem.facts.size], is_flipped })
      :convert(which, is_flipped) =>
        chain.push(Tile { fact: [grams, milligrams, liters][which % 3], is_flipped })
    }

    (value, exact) = (value_of(chain), problem.exact())
    is_close =
      value.is_below(exact.times(Fraction(1000))) and exact.is_below(value.times(Fraction(1000)))
    is_dangerous = not is_close and is_mended_by_metric_tiles(problem, chain)
    expect (judge(problem, chain)?.slip.mark == :dangerous) == is_dangerous
  }
}
