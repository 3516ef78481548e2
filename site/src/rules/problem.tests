import ./chain { flipped, units_left, upright }
import ./facts { Quantity, grams, hours, kilograms, milligrams }
import ./samples { contents, dose, dose_rate, drip, liquid, pounds, strength, total, weight }

fn liquid_with(solution: List<Tile>, more_facts: List<Fact> = []) -> Problem? {
  Problem(:liquid, :quibblewisp, liquid().facts + more_facts, solution)
}

expect liquid().answer() == "2.5 mL"
expect drip().answer() == "42 gtt/min"
expect dose_rate().answer() == "15 mL/hr"

test "the order of the tiles doesn't matter" {
  expect drip().is_solved_by(drip().solution.reversed())
}

test "another route through the label is accepted" {
  expect liquid().is_solved_by([upright(dose), flipped(total), upright(contents)])
}

test "a detour that cancels itself is accepted" {
  detour: List<Tile> = [upright(milligrams), upright(weight), flipped(milligrams), flipped(weight)]
  expect liquid().is_solved_by(detour + liquid().solution)
}

test "the right number in the wrong units is refused" {
  chain = [upright(dose), flipped(milligrams), flipped(strength)]
  expect value_of(chain).equals(liquid().exact()) and not liquid().is_solved_by(chain)
}

test "the right units are refused if the quantity only rounds to the answer" {
  nearly = Fact(:given, Quantity(2.5, :ml))
  problem =
    liquid_with(liquid().solution, more_facts: [nearly]) else panic("its solution is the same")
  expect problem.has_goal_units([upright(nearly)]) and not problem.is_solved_by([upright(nearly)])
}

test "a fact that isn't the problem's is refused" {
  made_up = Fact(:dose, Quantity(370, :mg))
  expect not liquid().is_solved_by([upright(made_up), flipped(strength)])
}

test "both the kg and the min of mcg/kg/min have to cancel" {
  problem = dose_rate()
  expect problem.is_solved_by(problem.solution)
  unweighed = problem.solution.filter(tile => tile.fact != pounds and tile.fact != kilograms)
  expect units_left(unweighed) == "mL/(hr·kg)" and not problem.has_goal_units(unweighed)
  by_the_minute = problem.solution.filter(tile => tile.fact != hours)
  expect units_left(by_the_minute) == "mL/min" and not problem.has_goal_units(by_the_minute)
}

test "a problem can't be made with a solution that doesn't solve it" {
  expect liquid_with([]) is none
  expect liquid_with([upright(dose), upright(grams), flipped(strength)]) is none
  expect liquid_with([upright(Fact(:dose, Quantity(37, :mg))), flipped(strength)]) is none
}

test "a problem can't be made with a false conversion" {
  slipped = Fact(:metric, Quantity(1, :g), Quantity(100, :mg))
  solution = [upright(dose), flipped(slipped), flipped(strength)]
  expect liquid_with(solution, more_facts: [slipped]) is none
}

// The claims take these from the table, so they can't notice a slip in it.
test "each topic asks for the unit and the rounding that README.md gives" {
  expect Topic.all.map(topic => "{topic.name}: {topic.goal.written()} to {topic.places}") == [
    "tablets: tablets to 1", "liquid: mL to 1", "pump: mL/hr to 0", "injection: mL to 2",
    "drip: gtt/min to 0", "amount_given: mg to 2", "by_weight: mL to 1", "dose_rate: mL/hr to 1",
  ]
}
