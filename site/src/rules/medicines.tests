import ./real_medicines { real_names }

test "no name has a stem that marks a real class of drug" {
  stems = "afil azepam azole caine cef cillin cort cycline dipine floxacin ide ine mab mycin nib olol one oxin parin pril profen sartan statin tidine vir"
  for medicine in Medicine.all {
    for stem in stems.words() { expect not medicine.title.lower_ascii().contains(stem) }
  }
}

// No list of real medicines is complete, so this says what a name may be instead.
test "every name is two storybook words run together" {
  firsts =
    "Bramble Drizzle Fiddle Grumble Moss Noodle Puddle Quibble Snorkel Thistle Twiddle Wobble"
  seconds = "fen fizz glimmer gloam moth puff quoss snook thorn wick wisp wump"
  allowed =
    firsts.words().list().flat_map(first => seconds.words().list().map(second => "{first}{second}"))
  for medicine in Medicine.all { expect allowed.has(medicine.title) }
}

test "no name contains a real one, or starts with the same four letters" {
  for medicine in Medicine.all {
    name = medicine.title.lower_ascii()
    expect real_names.filter(real => name.contains(real) or name[..4] == real[..4]) == []
  }
}
