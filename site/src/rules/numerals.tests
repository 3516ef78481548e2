fn reads_as(text: Str) -> Text? { read_numeral(text)?.value.written() }

expect reads_as(" 2.50 ") == "2.5"
expect reads_as("1,250.5") == "1,250.5"
expect reads_as("99999999999999999999999") == "99,999,999,999,999,999,999,999"

test "what isn't clearly a number is refused" {
  expect read_numeral(each("", ".", "5.", "-5", "1e3", "1.2.3", "1 5", "½")) is none
}

test "a comma that doesn't group thousands is refused" {
  expect read_numeral(each("0,5", "0,500", "2,5", ",500", "1.2,5", "é,éé")) is none
}

test "unsafe ways to write a number are noticed" {
  expect read_numeral(".5")?.notation == :bare_point
  expect read_numeral("5.0")?.notation == :trailing_zero
  expect read_numeral("05")?.notation == :padded
  expect read_numeral(each("0.5", "50", "0", "0.05"))?.notation == :plain
}

test "what the page writes reads back the same, and is safely written" (hundredths: u32) {
  value = Fraction(hundredths, 100)
  numeral = read_numeral(value.written()) else panic("it couldn't be read")
  expect numeral.value.equals(value) and numeral.notation == :plain
}
