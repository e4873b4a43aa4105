fn number(text: Str) -> Number { Number.read(text) else panic("that's a number") }

test "a number is digits, perhaps with a point and more digits" {
  good = each("0", "007", "35.5", "0.000")
  expect number(good).text() == good
}

test "text with a sign, a stray point or any other character isn't a number" {
  expect Number.read(each("", ".", "5.", ".5", "1.2.3", "-5", "+5", "1e3", "1,000", "1 0", "٣"))
    is none
}

test "zeros at either end don't change a number's value" {
  (one, other) = each(("35.5", "35.50"), ("007", "7"), ("0", "00.00"), ("10", "10.0"))
  expect not number(one).is_less(number(other)) and not number(other).is_less(number(one))
}

test "the smallest difference counts, however long the numbers are" {
  (less, more) = each(
    ("9.00", "10.0"),
    ("0.09", "0.1"),
    ("35.49999999999999999999", "35.5"),
    ("35.5", "35.500000000000000000000000000000000000000001"),
    ("{"9".repeat(60)}", "1{"0".repeat(60)}"),
  )
  expect number(less).is_less(number(more)) and not number(more).is_less(number(less))
}

test "comparing decimals agrees with comparing whole hundredths" (tenths: u8, hundredths: u16) {
  one = number("{tenths / 10}.{tenths % 10}")
  other = number("{Int(hundredths / 100).zero_pad(2)}.{Int(hundredths % 100).zero_pad(2)}")
  expect one.is_less(other) == (Int(tenths) * 10 < hundredths)
  expect other.is_less(one) == (hundredths < Int(tenths) * 10)
}
