fn help_along(marks: [Mark], from: Help = :mostly_worked) -> List<Help> {
  var standing = Standing { help: from }, helps = List<Help>()
  for mark in marks {
    standing = standing.after(mark)
    helps.push(standing.help)
  }

  helps
}

test "six clean rounds take all the help away" {
  expect help_along(List.filled(7, Mark.clean))
    == [:mostly_worked, :partly_worked, :partly_worked, :hints, :hints, :alone, :alone]
}

test "a near miss keeps a streak, and asking for help ends it" {
  expect help_along([:clean, :near_miss, :clean]).last() == :partly_worked
  expect help_along([:clean, :helped, :clean]).last() == :mostly_worked
}

test "a mistake brings back one step of help, and asking for it once brings back none" {
  alone = Standing { help: :alone }
  expect alone.after(each(Mark.mistake, Mark.shown)).help == :hints
  expect alone.after(:helped).help == :alone
}

test "she stays on her own for as long as she's right" {
  expect help_along(List.filled(20, Mark.clean))[5..].all(help => help == :alone)
}

test "every second close call running brings back a step, in any combination" {
  (first, second) = (each(Mark.near_miss, Mark.helped), each(Mark.near_miss, Mark.helped))
  expect help_along([first, second, second, first], from: :alone)
    == [:alone, :hints, :hints, :partly_worked]
}

test "any other mark between two close calls starts the count again" {
  expect help_along([:near_miss, :clean, :near_miss, :clean], from: :hints)
    == [:hints, :hints, :hints, :alone]
  expect help_along([:helped, :clean, :helped], from: :alone) == [:alone, :alone, :alone]
  expect help_along([:near_miss, each(Mark.shown, Mark.mistake), :near_miss], from: :alone)
    == [:alone, :hints, :hints]
}

test "two near misses end a streak, even with no help to bring back" {
  expect help_along([:clean, :near_miss, :near_miss, :clean, :clean])[3..]
    == [:mostly_worked, :partly_worked]
}
