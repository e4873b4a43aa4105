// The code compares digits, and the claims compare values. These lemmas join the two.
part of number

spec fn zeros(count: Int) -> [u8] {
  claim result.size == max(count, 0)
  claim every byte in result { byte == '0' }

  if count <= 0 { [] } else { zeros(count - 1) + ['0'] }
}

// The number's digits, with zeros at each end to make `width` before the point and `places` after.
spec fn Number.padded(self, width: Int, places: Int) -> [u8] {
  zeros(width - @whole.size) + @whole.bytes + @fraction.bytes + zeros(places - @fraction.size)
}

proof fn padding_scales(number: Number, width: Int, places: Int) {
  claim value_of_digits(number.padded(width, places), 10)
    == shifted(number.units(), places - number.places())

  spec digits = number.whole.bytes + number.fraction.bytes
  spec long = zeros(width - number.whole.size) + digits
  measurement.leading_zeros_add_nothing(long, digits)
  trailing_zeros_shift(long, places - number.places())
}

proof fn trailing_zeros_shift(digits: [u8], count: Int) {
  claim value_of_digits(digits + zeros(count), 10) == shifted(value_of_digits(digits, 10), count)

  if count > 0 { trailing_zeros_shift(digits, count - 1) }
}

proof fn first_difference_decides(left: [u8], right: [u8], at: Int) {
  require are_digits(left), are_digits(right), 0 <= at < left.size, left.size == right.size
  require left[..at] == right[..at]
  claim if left[at] < right[at] { value_of_digits(left, 10) < value_of_digits(right, 10) }
  claim if left[at] > right[at] { value_of_digits(left, 10) > value_of_digits(right, 10) }

  spec last = left.size - 1
  if at < last { first_difference_decides(left[..last], right[..last], at) }
}

// The harm would be a check that sees another number than the one in the record.
pub proof fn measurement_is_read_exactly(cell: Str, units: Int, places: Places) {
  require measurement.denotes(cell.bytes, units, places)
  claim Number.read(cell) is some(number) and number.units() == units and number.places() == places
}
