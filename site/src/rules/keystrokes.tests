test "a character may be left out, typed twice or swapped with its neighbor, wherever it is" {
  expect is_one_keystroke_from(each("2.5", "1.5", "125", "12."), "12.5")
  expect is_one_keystroke_from(each("112.5", "122.5", "12..5", "12.55"), "12.5")
  expect is_one_keystroke_from(each("21.5", "1.25", "125."), "12.5")
}

test "a wrong key, a stray key, a swap across the point or two slips aren't one keystroke" {
  expect not is_one_keystroke_from(each("12.6", "12.51", "132.5", "15.2"), "12.5")
  expect not is_one_keystroke_from(each("", "12", "12.555", "21.55", "2.55"), "12.5")
}

test "what's typed rightly isn't a slip, even if it has a double digit" {
  for number in ["", "7", "44", "1.55"] { expect not is_one_keystroke_from(number, number) }
}
