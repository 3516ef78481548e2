import ./attempt { Attempt }
import ./chain { power_of }
import ./facts { Role }

// A quantity in mg, mL, minutes or kg, by factors that don't come from the conversion card.
fn in_base_units(quantity: Quantity) -> F64 {
  var amount = F64(quantity.thousandths()) / 1000.0
  for unit in quantity.units {
    amount *= match unit {
      :mcg => 0.001
      :g | :liter => 1000.0
      :hour => 60.0
      :lb => 1.0 / 2.2
      else => 1.0
    }
  }

  amount
}

fn read(problem: Problem, role: Role) -> F64 {
  fact = problem.facts.first_where(fact => fact.role == role) else panic("it isn't printed")
  in_base_units(fact.top) / in_base_units(fact.bottom)
}

// The formulas from a nursing textbook, which use no chain.
fn by_formula(problem: Problem) -> F64 {
  match problem.topic {
    :tablets | :liquid | :injection => read(problem, :dose) / read(problem, :strength)
    :amount_given => read(problem, :given) * read(problem, :strength)
    :by_weight => read(problem, :dose) * read(problem, :weight) / read(problem, :strength)
    :pump => read(problem, :contents) * read(problem, :infusion) * 60.0
    :drip => read(problem, :contents) * read(problem, :infusion) * read(problem, :tubing)
    :dose_rate => {
      is_by_weight = problem.facts.any(fact => fact.role == :dose and fact.bottom.units.has(:kg))
      kg = if is_by_weight { read(problem, :weight) } else { 1.0 }
      read(problem, :dose) * kg * 60.0 / read(problem, :strength)
    }
  }
}

fn agree(a: F64, b: F64) -> Bool { (a - b).abs() < 0.000001 }

test "every answer agrees with the textbook's formula" (seed: Int) {
  for topic in Topic.all {
    problem = generate(topic, seed)
    exact = problem.exact().cut_to(8).written(places: 8).to_float() else panic("it's a number")
    expect agree(exact, by_formula(problem))
    expect problem.is_solved_by(problem.solution)
  }
}

test "a label's facts agree with each other" (seed: Int) {
  problem = generate(each(Topic.liquid, Topic.injection, Topic.amount_given, Topic.by_weight), seed)
  expect agree(read(problem, :total), read(problem, :strength) * read(problem, :contents))
}

test "rounding moves an answer by no more than a twentieth" (topic: Topic, seed: Int) {
  problem = generate(topic, seed)
  change = problem.rounded().distance_to(problem.exact())
  expect not problem.exact().is_below(change.times(Fraction(20)))
}

test "tablets come in wholes and halves" (seed: Int) {
  halves = generate(:tablets, seed).exact().times(Fraction(2))
  expect halves.equals(halves.cut_to(0))
}

// Tries each fact left out, upright and flipped, and gives up on a unit that no later one could
// mend.
fn chains_that_cancel(problem: Problem, start: List<Tile>, facts: [Fact]) -> List<List<Tile>> {
  for unit in Unit.all {
    can_change = facts.any(fact => fact.top.units.has(unit) or fact.bottom.units.has(unit))
    if not can_change and power_of(unit, start) != problem.topic.goal.power_of(unit) { return [] }
  }

  fact = facts.first() else return [start]
  starts = [copy start, start + [upright(fact)], start + [flipped(fact)]]
  starts.flat_map(longer => chains_that_cancel(problem, longer, facts[1..]))
}

// If two facts disagreed, a chain could be refused though she'd done nothing wrong.
test "every route through a problem's facts gives its answer" (seed: Int) {
  for topic in Topic.all {
    problem = generate(topic, seed)
    chains = chains_that_cancel(problem, [], problem.facts)
    has_second_route = topic is :liquid | :injection | :amount_given | :by_weight
    expect chains.size == if has_second_route { 2 } else { 1 }
    for chain in chains { expect problem.is_solved_by(chain) }
  }
}

test "help keeps any part of any route" (topic: Topic, seed: Int, picks: u8) {
  problem = generate(topic, seed)
  for route in chains_that_cancel(problem, [], problem.facts) {
    var attempt = Attempt(problem, [:alone, :alone, :alone])
    for at, tile in route {
      if (picks >> at) % 2 == 1 { continue }
      attempt.add_tile(tile.fact)
      if tile.is_flipped { attempt.flip_tile(attempt.chain.size - 1) }
    }

    laid = copy attempt.chain
    while attempt.stage == :setup {
      attempt.ask_for_help()
      expect laid.filter(tile => not attempt.chain.has(tile)) == []
    }
  }
}
