test "columns count from 1, and include both ends" {
  line = Line("ab de")
  expect line.length == 5
  expect line.at(Columns { start: 1, end: 1 }) == "a"
  expect line.at(Columns { start: 3, end: 5 }) == " de"
}

test "an accented letter takes one column, in UTF-8 or in Windows-1252" {
  line = each(Line("CAÑO12"), Line(['C', 'A', 0xd1, 'O', '1', '2']))
  expect line.length == 6
  expect line.at(Columns { start: 3, end: 4 }) == "ÑO"
  expect line.at(Columns { start: 5, end: 6 }) == "12"
}

// Bytes 80 to 9F, as Python's cp1252 decodes them. Those that it refuses keep their own number.
const reference: List<Int> = [
  0x20ac, 0x0081, 0x201a, 0x0192, 0x201e, 0x2026, 0x2020, 0x2021,
  0x02c6, 0x2030, 0x0160, 0x2039, 0x0152, 0x008d, 0x017d, 0x008f,
  0x0090, 0x2018, 0x2019, 0x201c, 0x201d, 0x2022, 0x2013, 0x2014,
  0x02dc, 0x2122, 0x0161, 0x203a, 0x0153, 0x009d, 0x017e, 0x0178,
]

fn expect_windows_1252(bytes: [u8]) {
  line = Line(bytes)
  expect line.length == bytes.size
  for at, byte in bytes {
    found = line.at(Columns { start: at + 1, end: at + 1 }).char_list().map(char => Int(char))
    expect found == [if byte is 0x80..=0x9f { reference[byte - 0x80] } else { Int(byte) }]
  }
}

test "in Windows-1252, each of the 256 bytes is one column with its own character" {
  expect_windows_1252(List.filled_by(256, byte => u8(byte)))
}

test "one byte that isn't UTF-8 makes the whole line Windows-1252" (text: Text, rest: List<u8>) {
  expect_windows_1252(concat([text, [0x92], rest]))
}
