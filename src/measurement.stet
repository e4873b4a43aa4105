// Restores implied decimal points. It moves digits as text and does no arithmetic, so a field of
// any width converts exactly.

pub type Places = u8

// True if the field is one or more digits, with nothing but blanks before them and nothing after.
pub spec fn is_number(field: Str) -> Bool {
  digits = field.trim_start_chars(" ")
  digits.size > 0 and are_digits(digits.bytes)
}

pub spec fn are_digits(bytes: [u8]) -> Bool {
  every byte in bytes { '0' <= byte <= '9' }
}

// True if `written` is `units` / 10^`places`, with a digit before the point and `places` after it.
pub spec fn denotes(written: [u8], units: Int, places: Places) -> Bool {
  if places == 0 {
    return written.size > 0 and are_digits(written) and value_of_digits(written, 10) == units
  }

  point = written.size - places - 1
  if point < 1 { return false }
  digits = written[..point] + written[point + 1..]
  written[point] == '.' and are_digits(digits) and value_of_digits(digits, 10) == units
}

// Turns "00305" with one place into "30.5". Returns none if the field isn't a number. That includes
// "305  ", since nothing says whether its blanks stand for zeros.
pub fn restore_point(field: Str, places: Places) -> Text? {
  claim (result is not none) == is_number(field)
  claim if result is some(written) {
    denotes(written.bytes, value_of_digits(field.trim_start_chars(" ").bytes, 10), places)
  }

  digits = field.trim_start_chars(" ")
  if digits.is_empty() or not digits.bytes.all(byte => byte.is_digit()) { return none }

  significant = digits.trim_start_chars("0")
  padded = "0".repeat(max(Int(places) + 1 - significant.size, 0)) + significant
  proof leading_zeros_add_nothing(digits.bytes, significant.bytes)
  proof leading_zeros_add_nothing(padded.bytes, significant.bytes)
  if places == 0 { return padded }

  point = padded.size - places
  "{padded[..point]}.{padded[point..]}"
}

pub proof fn leading_zeros_add_nothing(long: [u8], short: [u8]) {
  require short.size <= long.size, long[long.size - short.size..] == short
  require every at in 0..long.size - short.size { long[at] == '0' }
  claim value_of_digits(long, 10) == value_of_digits(short, 10)

  if long.size > 0 {
    leading_zeros_add_nothing(long[..long.size - 1], short[..max(short.size - 1, 0)])
  }
}
