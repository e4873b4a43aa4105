// Compares decimal numbers. It goes a digit at a time and does no arithmetic, so it's exact for any
// length.
part proofs/number

import ./measurement { Places, are_digits }

// The digits before and after the point, as they were written.
pub type Number { whole: Text, fraction: Text }
  claim @whole.size > 0 and are_digits(@whole.bytes) and are_digits(@fraction.bytes)

// The number is `units` / 10^`places`.
pub spec fn Number.units(self) -> Int { value_of_digits(@whole.bytes + @fraction.bytes, 10) }
pub spec fn Number.places(self) -> Int { @fraction.size }

// `units` * 10^`zeros`.
spec fn shifted(units: Int, zeros: Int) -> Int {
  if zeros <= 0 { units } else { shifted(units, zeros - 1) * 10 }
}

// The order of two numbers, as whole numbers of the smaller of their units.
pub spec fn is_below(one: Number, other: Number) -> Bool {
  shifted(one.units(), other.places() - one.places())
    < shifted(other.units(), one.places() - other.places())
}

pub spec fn Number.is_written(self, text: [u8]) -> Bool {
  text == if @fraction.size == 0 { @whole.bytes } else { @whole.bytes + ['.'] + @fraction.bytes }
}

// A number is digits, perhaps with a point and more digits.
pub fn Number.read(text: Str) -> Number? {
  claim if result is some(number) { number.is_written(text.bytes) }
  claim every number: Number {
    if number.is_written(text.bytes) { result == number }
  }

  (whole, fraction) = text.cut('.')
  if not is_digits(whole) or (fraction is some(digits) and not is_digits(digits)) { return none }
  Number { whole, fraction: fraction else "" }
}

fn is_digits(text: Str) -> Bool {
  not text.is_empty() and text.bytes.all(byte => byte.is_digit())
}

pub fn Number.text(self) -> Text {
  if @fraction.is_empty() { @whole } else { "{@whole}.{@fraction}" }
}

pub fn Number.is_less(self, other: Number) -> Bool {
  claim result == is_below(self, other)

  width = max(@whole.size, other.whole.size)
  places = max(@fraction.size, other.fraction.size)
  spec (left, right) = (@padded(width, places), other.padded(width, places))
  proof padding_scales(self, width, places)
  proof padding_scales(other, width, places)
  for at in 0..width + places {
    // The numbers agree so far, so the first digit that differs decides.
    invariant left[..at] == right[..at]

    (mine, theirs) = (@digit(width, at), other.digit(width, at))
    proof first_difference_decides(left, right, at)
    if mine != theirs { return mine < theirs }
  }

  false
}

// The digit at this position, with zeros in front to make `width` before the point, and any number
// of zeros behind.
fn Number.digit(self, width: Size, at: Size) -> u8 {
  padding = width - @whole.size
  if at < padding { return '0' }
  if at < width { return @whole[at - padding] }
  if at - width < @fraction.size { @fraction[at - width] } else { '0' }
}
