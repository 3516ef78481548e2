fn help_along(marks: [Mark]) -> List<Help> {
  var standing = Standing {}, helps = List<Help>()
  for mark in marks {
    standing = standing.after(mark)
    helps.push(standing.help)
  }

  helps
}

test "six clean rounds take all the help away" {
  expect help_along(List.filled(7, Mark.clean))
    == [:mostly_worked, :partly_worked, :partly_worked, :hints, :hints, :alone, :alone]
}

test "a near miss keeps a streak, and asking for help ends it" {
  expect help_along([:clean, :near_miss, :clean]).last() == :partly_worked
  expect help_along([:clean, :helped, :clean]).last() == :mostly_worked
}

test "a mistake brings back one step of help, and asking for it brings back none" {
  alone = Standing { help: :alone }
  expect alone.after(each(Mark.mistake, Mark.shown)).help == :hints
  expect alone.after(:helped).help == :alone
}

test "she stays on her own for as long as she's right" {
  expect help_along(List.filled(20, Mark.clean))[5..].all(help => help == :alone)
}
