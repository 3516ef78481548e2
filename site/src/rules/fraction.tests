type Positive = Int where 1 <= it <= 100_000

expect Fraction(1, 3).times(Fraction(3)).equals(Fraction(1))
expect Fraction(1).over(Fraction(0)) is none
expect Fraction(3, 4).over(Fraction(1, 8))?.written() == "6"

test "a tie rounds up, even where a float would fall just short of it" {
  expect Fraction(1005, 1000).rounded(2).written() == "1.01"
  expect Fraction(25, 2).rounded(0).written() == "13"
}

test "rounding happens once, and not a digit at a time" {
  expect Fraction(2449, 1000).rounded(1).written() == "2.4"
}

test "a number is written with a leading zero, commas and no trailing zero" {
  expect Fraction(1, 2).written() == "0.5"
  expect Fraction(0).written() == "0"
  expect Fraction(200, 2).written() == "100"
  expect Fraction(2_500_001, 2).written() == "1,250,000.5"
}

test "an ellipsis shows that digits were cut off, and not rounded" {
  expect Fraction(125, 3).written() == "41.6666…"
  expect Fraction(100_001, 100_000).written() == "1.0000…"
}

test "a product too large for any machine word stays exact" {
  var value = Fraction(7, 3)
  for _ in 0..40 { value = value.times(Fraction(1000)) }
  for _ in 0..40 { value = value.times(Fraction(1, 1000)) }
  expect value.equals(Fraction(7, 3))
}

test "rounding agrees with whole-number arithmetic" (top: Positive, bottom: Positive) {
  tenths = (20 * top + bottom) / (2 * bottom)
  expect Fraction(top, bottom).rounded(1).equals(Fraction(tenths, 10))
}
