import ./chain { flipped, upright }
import ./facts { Quantity, grams, milligrams }
import ./samples { contents, dose, drip, liquid, strength, total, weight }

expect liquid().answer() == "2.5 mL"
expect drip().answer() == "42 gtt/min"

test "the order of the tiles doesn't matter" {
  expect drip().is_solved_by(drip().solution.reversed())
}

test "another route through the label is accepted" {
  expect liquid().is_solved_by([upright(dose), flipped(total), upright(contents)])
}

test "a detour that cancels itself is accepted" {
  detour: List<Tile> = [upright(milligrams), upright(weight), flipped(milligrams), flipped(weight)]
  expect liquid().is_solved_by(detour + liquid().solution)
}

test "the right number in the wrong units is refused" {
  chain = [upright(dose), flipped(milligrams), flipped(strength)]
  expect value_of(chain).equals(liquid().exact()) and not liquid().is_solved_by(chain)
}

test "the right units are refused if the quantity only rounds to the answer" {
  nearly = Fact(:given, Quantity(2.5, :ml))
  problem = Problem { ..liquid(), facts: liquid().facts + [nearly] }
  expect problem.has_goal_units([upright(nearly)]) and not problem.is_solved_by([upright(nearly)])
}

test "a fact that isn't the problem's is refused" {
  made_up = Fact(:dose, Quantity(370, :mg))
  expect not liquid().is_solved_by([upright(made_up), flipped(strength)])
}
