pub fn spellings_of(unit: Unit) -> List<Text> {
  words = match unit {
    :mcg => "mcg mcgs microgram micrograms ug µg μg"
    :mg => "mg mgs milligram milligrams"
    :g => "g gm gram grams"
    :ml => "ml mls milliliter milliliters millilitre millilitres cc"
    :liter => "l liter liters litre litres"
    :minute => "min mins minute minutes"
    :hour => "hr hrs h hour hours"
    :kg => "kg"
    :drop => "gtt gtts drop drops"
    :tablet => "tablet tablets tab tabs"
    :lb | :dose | :bottle | :vial | :bag => ""
  }

  words.words().list().map(word => Text(word))
}

// A spelling that's read as the wrong unit could let a thousandfold slip through.
test "every spelling is read as its own unit" {
  for unit in Unit.all.filter(unit => not spellings_of(unit).is_empty()) {
    for word in spellings_of(unit) { expect read_unit(word) == unit }
    for printed in [unit.symbol, unit.plural] { expect read_unit(printed.lower_ascii()) == unit }
  }
}
