// A line of the input, in which each character is one column.
import ./layout { Columns }

pub type Line { text: Text, pub readonly length: Int }

// Older files are in Latin-1, so that's how a line that isn't UTF-8 is read.
pub fn Line.new(bytes: [u8]) -> Line {
  text: Text = if bytes.utf8() is some(valid) { valid } else { Text.from_latin1(bytes) }
  length = text.char_count()
  Line { text, length }
}

// Returns what's in these columns, which have to be inside the line, with its blanks.
pub fn Line.at(self, columns: Columns) -> Str {
  require columns.end <= @length

  if @length == @text.size { return @text[columns.start - 1..columns.end] }
  @text[@text.first_chars(columns.start - 1).size..@text.first_chars(columns.end).size]
}

test "columns count from 1, and include both ends" {
  line = Line("ab de")
  expect line.length == 5
  expect line.at(Columns { start: 1, end: 1 }) == "a"
  expect line.at(Columns { start: 3, end: 5 }) == " de"
}

test "an accented letter takes one column, in UTF-8 or in Latin-1" {
  line = each(Line("CAÑO12"), Line(['C', 'A', 0xd1, 'O', '1', '2']))
  expect line.length == 6
  expect line.at(Columns { start: 3, end: 4 }) == "ÑO"
  expect line.at(Columns { start: 5, end: 6 }) == "12"
}
