import random
import ./chain { flipped, upright, value_of }
import ./facts { grams, hours, liters, milligrams }
import ./feedback { on_setup }
import ./fraction { Fraction }
import ./generate { generate }
import ./problem { Topic }
import ./samples { contents, dose, drip, liquid, strength, total, weight }

fn found(slip: Slip, fact: Fact) -> Verdict { :wrong(Diagnosis { slip, fact }) }

test "a chain is judged by the route that it was taking" {
  expect judge(liquid(), [upright(dose), flipped(total)]) == found(:missing, contents)
  expect judge(liquid(), [upright(dose), upright(total), upright(contents)])
    == found(:inverted, total)
}

test "a fact that's used twice" {
  expect judge(liquid(), liquid().solution + [flipped(strength)]) == found(:repeated, strength)
  expect judge(liquid(), liquid().solution + [upright(strength)]) == found(:repeated, strength)
}

test "a fact that's laid both ways up is repeated, and not inverted" {
  chain = liquid().solution + [flipped(dose), flipped(dose)]
  expect judge(liquid(), chain) == found(:repeated, dose)
}

test "a metric conversion that isn't needed is a thousandfold slip" {
  expect judge(liquid(), liquid().solution + [flipped(liters)]) == found(:thousandfold, liters)
}

test "the wrong metric conversion is irrelevant, since the number comes out right" {
  chain = [upright(dose), flipped(milligrams), flipped(strength)]
  expect judge(liquid(), chain) == found(:irrelevant, milligrams)
}

fn advice_on(chain: [Tile]) -> Text {
  on_setup(judge(liquid(), chain), liquid(), chain)?.text else panic("a slip has advice")
}

test "a thousandfold slip's advice has its true size and direction" {
  expect advice_on(liquid().solution + [flipped(liters)])
    .starts_with("Your number would be 1,000 times too large. Look again at “1 L = 1,000 mL”.")
  expect advice_on(liquid().solution + [flipped(grams), flipped(grams), flipped(milligrams)])
    .starts_with("Your number would be 1,000,000,000 times too large. Look again at “1 g =")
}

test "the conversion that's upside down is named, even after a spare one" {
  expect advice_on([upright(liters), upright(dose), upright(grams), flipped(strength)])
    == "Your number would be 1,000,000,000 times too small. “1 g = 1,000 mg” is upside down. "
      + "Flip it, so that 1,000 mg is on top. Your chain leaves g·g·L/(mg·mg), and you want mL."
}

test "a metric slip is dangerous on a roundabout chain too" {
  twice = [upright(dose), flipped(strength), flipped(strength), upright(total), flipped(contents)]
  expect judge(liquid(), twice + [flipped(grams)]) == found(:thousandfold, grams)
  expect judge(liquid(), twice + [flipped(grams), flipped(grams)]) == :right
}

test "hours that are never turned into minutes are a missing link" {
  expect judge(drip(), drip().solution.filter(tile => tile.fact != hours)) == found(:missing, hours)
}

test "a pair of tiles that cancel each other isn't blamed" {
  chain = [upright(weight), flipped(weight), upright(dose), flipped(grams)]
  expect judge(liquid(), chain) == found(:missing, strength)
}

test "any one tile that's upside down is found" (topic: Topic, seed: Int) {
  problem = generate(topic, seed)
  for at, tile in problem.solution {
    var chain = copy problem.solution
    chain[at].is_flipped = not tile.is_flipped
    expect judge(problem, chain)
      == if tile.fact.role == :metric {
        :wrong(Diagnosis { slip: :thousandfold, fact: tile.fact, upside_down: chain[at] })
      } else {
        found(:inverted, tile.fact)
      }
  }
}

test "any one extra fact from the order or the label is irrelevant" (topic: Topic, seed: Int) {
  problem = generate(topic, seed)
  for fact in problem.facts {
    if fact.role.source == :card or uses_of(fact, problem.solution) != 0 { continue }
    expect judge(problem, problem.solution + [upright(fact)]) == found(:irrelevant, fact)
  }
}

test "any metric conversion that's left out is a thousandfold slip" (topic: Topic, seed: Int) {
  problem = generate(topic, seed)
  for skipped in problem.solution.filter(tile => tile.fact.role == :metric) {
    chain = problem.solution.filter(tile => tile != skipped)
    expect judge(problem, chain) == found(:thousandfold, skipped.fact)
  }
}

test "taking the advice mends any jumble of tiles" (topic: Topic, seed: Int) {
  problem = generate(topic, seed)
  var rng = random.new(seed), chain = List<Tile>()
  for _ in 0..rng.below(8) {
    chain.push(Tile {
      fact: problem.facts[rng.below(problem.facts.size)],
      is_flipped: rng.chance(0.5),
    })
  }

  for _ in 0..30 {
    :wrong(advice) = judge(problem, chain) else break
    should_flip = advice.slip == :inverted or advice.upside_down is not none
    match chain.find_where(
      tile => tile.fact == advice.fact and tile == (advice.upside_down else tile)
    ) {
      none => chain.push(upright(advice.fact))
      some(at) if should_flip => chain[at].is_flipped = not chain[at].is_flipped
      some(at) => _ = chain.remove(at)
    }
  }

  expect problem.is_solved_by(chain)
}

// Tries every way of laying each metric conversion up to five times, either way up.
fn is_mended_by_metric_tiles(problem: Problem, chain: [Tile]) -> Bool {
  var chains: List<List<Tile>> = [chain.filter(tile => tile.fact.role != :metric)]
  for fact in [grams, milligrams, liters] {
    for start in copy chains {
      for count in 1..=5 {
        for tile in [upright(fact), flipped(fact)] { chains.push(start + List.filled(count, tile)) }
      }
    }
  }

  chains.any(changed => problem.is_solved_by(changed))
}

type Edit = drop(u8) | flip(u8) | add(u8, Bool) | convert(u8, Bool)
type Edits = List<Edit> where it.size <= 4

test "a chain is dangerous just when its metric tiles alone put it 1,000 times out" (
  topic: Topic,
  seed: Int,
  edits: Edits,
) {
  problem = generate(topic, seed)
  var chain = copy problem.solution
  for change in edits {
    match change {
      :drop(at) => if chain.size > 1 { _ = chain.remove(at % chain.size) }
      :flip(at) => {
        edit tile = chain[at % chain.size]
        tile.is_flipped = not tile.is_flipped
      }
      :add(which, is_flipped) =>
        chain.push(Tile { fact: problem.facts[which % problem.facts.size], is_flipped })
      :convert(which, is_flipped) =>
        chain.push(Tile { fact: [grams, milligrams, liters][which % 3], is_flipped })
    }

    (value, exact) = (value_of(chain), problem.exact())
    is_close =
      value.is_below(exact.times(Fraction(1000))) and exact.is_below(value.times(Fraction(1000)))
    is_dangerous = not is_close and is_mended_by_metric_tiles(problem, chain)
    expect (judge(problem, chain) is :wrong(it) and it.slip.mark == :dangerous) == is_dangerous
  }
}
