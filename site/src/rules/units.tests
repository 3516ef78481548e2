// A spelling that's read as the wrong unit could let a thousandfold slip through.
test "every spelling is read as its own unit" {
  for (unit, spellings) in [
    (Unit.mcg, "mcg mcgs microgram micrograms ug µg μg"),
    (Unit.mg, "mg milligram milligrams"),
    (Unit.g, "g gm gram grams"),
    (Unit.ml, "ml milliliter milliliters millilitre millilitres cc"),
    (Unit.liter, "l liter liters litre litres"),
    (Unit.minute, "min minute"),
    (Unit.hour, "hr h hour"),
    (Unit.kg, "kg"),
    (Unit.drop, "gtt gtts drop drops"),
    (Unit.tablet, "tablet tablets tab tabs"),
  ] {
    for word in spellings.words() { expect read_unit(word) == unit }
    for printed in [unit.symbol, unit.plural] { expect read_unit(printed.lower_ascii()) == unit }
  }
}
