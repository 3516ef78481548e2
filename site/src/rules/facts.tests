test "the conversion card is right" {
  expect conversions.map(fact => fact.written())
    == ["1 g = 1,000 mg", "1 mg = 1,000 mcg", "1 L = 1,000 mL", "1 kg = 2.2 lb", "1 hr = 60 min"]
}

test "a fact reads as it would on an order or a label" {
  per_kg_per_minute = Quantity { amount: 1, units: [:kg, :minute] }
  expect Fact(:dose, Quantity(0.25, :g)).written() == "0.25 g"
  expect Fact(:dose, Quantity(5, :mcg), per_kg_per_minute).written() == "5 mcg/kg/min"
  expect Fact(:strength, Quantity(125, :mg), Quantity(5, :ml)).written() == "125 mg per 5 mL"
  expect Fact(:contents, Quantity(30, :tablet), Quantity(1, :bottle)).written()
    == "30 tablets per bottle"
  expect Fact(:frequency, Quantity(1, :dose), Quantity(8, :hour)).written() == "every 8 hr"
  expect Fact(:infusion, Quantity(1, :bag), Quantity(45, :minute)).written() == "1 bag over 45 min"
}
