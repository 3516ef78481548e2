fn decade(exact: Fraction) -> Text {
  (low, high) = decade_of(exact)
  "{low.written()} to {high.written()}"
}

expect decade(Fraction(7, 15)) == "0.1 to 1"
expect decade(Fraction(10)) == "10 to 100"
expect factors_of([Quantity(1, :g), Quantity(1, :ml)]) == "1"
expect bracket_of(Fraction(5, 2), 1) is none
expect bracket_of(Fraction(25, 2), 0)?.percent == 50
expect bracket_of(Fraction(24_499, 10_000), 1)?.percent == 49
