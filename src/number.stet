// Compares decimal numbers. It goes a digit at a time and does no arithmetic, so it's exact for any
// length.

// The digits before and after the point, as they were written.
pub type Number { whole: Text, fraction: Text }

// A number is digits, perhaps with a point and more digits.
pub fn Number.read(text: Str) -> Number? {
  (whole, fraction) = text.cut('.')
  if not is_digits(whole) or (fraction is some(digits) and not is_digits(digits)) { return none }
  Number { whole, fraction: fraction else "" }
}

fn is_digits(text: Str) -> Bool {
  not text.is_empty() and text.bytes.all(byte => byte.is_digit())
}

pub fn Number.text(self) -> Text {
  if @fraction.is_empty() { @whole } else { "{@whole}.{@fraction}" }
}

pub fn Number.is_less(self, other: Number) -> Bool {
  width = max(@whole.size, other.whole.size)
  places = max(@fraction.size, other.fraction.size)
  for at in 0..width + places {
    (mine, theirs) = (@digit(width, at), other.digit(width, at))
    if mine != theirs { return mine < theirs }
  }

  false
}

// The digit at this position, with zeros in front to make `width` before the point, and any number
// of zeros behind.
fn Number.digit(self, width: Size, at: Size) -> u8 {
  padding = width - @whole.size
  if at < padding { return '0' }
  if at < width { return @whole[at - padding] }
  if at - width < @fraction.size { @fraction[at - width] } else { '0' }
}
