import ./facts { grams }

const order = Fact(:dose, Quantity(0.5, :g))
const strength = Fact(:strength, Quantity(125, :mg), Quantity(5, :ml))

test "a chain that cancels leaves its goal" {
  chain = [upright(order), flipped(grams), flipped(strength)]
  expect value_of(chain).written() == "20"
  expect units_left(chain) == "mL"
  expect product_of(chain.map(tile => tile.top())).written() == "2,500"
}

test "a factor that's upside down doubles its units" {
  expect units_left([upright(order), upright(grams), flipped(strength)]) == "g·g·mL/(mg·mg)"
  expect units_left([flipped(order)]) == "1/g"
  expect units_left([upright(grams), flipped(grams)]) == "no units"
}

test "one unit below the line cancels only one above it" {
  chain = [upright(order), upright(order), flipped(grams)]
  expect is_canceled_above(:g, chain, 0) and not is_canceled_above(:g, chain, 1)
  expect is_canceled_below(:g, chain, 2) and not is_canceled_above(:mg, chain, 2)
}

test "a unit that's twice on one side of a tile counts twice" {
  squared = Fact(:dose, Quantity { amount: 2, units: [:mg, :mg] })
  expect units_left([upright(squared), flipped(strength)]) == "mg·mL"
  expect units_left([flipped(squared)]) == "1/(mg·mg)"
}
