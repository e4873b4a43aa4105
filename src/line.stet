// A line of the input, in which each character is one column.
import ./layout { Columns }

pub type Line { text: Text, pub readonly length: Int }
  claim @length == utf8_chars(@text).size

// The line's characters, as code points. Column 1 is at index 0.
pub spec fn Line.characters(self) -> [Int] {
  claim result.size == @length

  utf8_chars(@text)
}

// The characters in these columns, or none at all if the line doesn't reach their end.
pub spec fn Line.written_in(self, columns: Columns) -> [Int] {
  if columns.end <= @length { @characters()[columns.start - 1..columns.end] } else { [] }
}

// Older files are in Windows-1252, so that's how a line that isn't UTF-8 is read.
pub fn Line.new(bytes: [u8]) -> Line {
  claim if is_utf8(bytes) { result.characters() == utf8_chars(bytes) }
  claim if not is_utf8(bytes) {
    result.characters() == bytes.map(byte => Int(windows_character(byte)))
  }

  text: Text = if bytes.utf8() is some(valid) { valid } else { from_windows_1252(bytes) }
  length = text.char_count()
  Line { text, length }
}

// Bytes 80 to 9F in Windows-1252. The five that it leaves unassigned stay control characters.
const windows_extras: [Char; 32] = [
  '€', '\u{81}', '‚', 'ƒ', '„', '…', '†', '‡',
  'ˆ', '‰', 'Š', '‹', 'Œ', '\u{8d}', 'Ž', '\u{8f}',
  '\u{90}', '‘', '’', '“', '”', '•', '–', '—',
  '˜', '™', 'š', '›', 'œ', '\u{9d}', 'ž', 'Ÿ',
]

fn windows_character(byte: u8) -> Char {
  if byte is 0x80..=0x9f { windows_extras[byte - 0x80] } else { Char(byte) }
}

fn from_windows_1252(bytes: [u8]) -> Text {
  claim utf8_chars(result) == bytes.map(byte => Int(windows_character(byte)))

  var text = ""
  for byte in bytes {
    proof utf8_push(text, Int(windows_character(byte)))
    text.push_char(windows_character(byte))
  }

  text
}

// Returns what's in these columns, which have to be inside the line, with its blanks.
pub fn Line.at(self, columns: Columns) -> Str {
  require columns.end <= @length
  claim utf8_chars(result) == @written_in(columns)

  proof utf8_chars_size(@text)
  if @length == @text.size {
    // Each character is one byte here, so a column's number gives its offset.
    proof one_byte_each(@text, columns.start - 1)
    proof one_byte_each(@text, columns.end)
    proof characters_between(@text, columns.start - 1, columns.end)
    return @text[columns.start - 1..columns.end]
  }

  from = @text.first_chars(columns.start - 1).size
  to = @text.first_chars(columns.end).size
  @text[from..to]
}

proof fn one_byte_each(text: [u8], at: Int) {
  require text.char_count() == text.size, 0 <= at <= text.size
  claim text.is_boundary(at) and text[..at].char_count() == at

  if at < text.size { one_byte_each(text[..text.size - 1], at) }
}

proof fn characters_between(text: [u8], from: Int, to: Int) {
  require is_utf8(text), text.is_boundary(from), text.is_boundary(to), from <= to
  claim utf8_chars(text[from..to])
    == utf8_chars(text)[text[..from].char_count()..text[..to].char_count()]

  utf8_chars_cut(text, to)
  utf8_chars_cut(text[..to], from)
}
