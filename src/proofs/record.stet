// The code looks at a field's bytes, and the claims at its characters. These lemmas join the two.
part of record

proof fn fits_unless_mismatch(
  line: Line,
  layout: Layout,
  field: Field,
  written: Str,
  structure: Structure,
) {
  require is_structure_in(line, layout, structure), suits_its_item(field)
  require field.columns.end <= line.length, utf8_chars(written) == line.written_in(field.columns)
  claim if field.kind is :rating(component) {
    ratings.fits(structure, component, written.trim_chars(" "))
      == not is_mismatch(line, layout, field)
  }

  one_character(written)
}

proof fn one_character(text: Str) {
  claim if utf8_chars(text) is [char] {
    if char < 128 {
      text.size == 1 and text[0] == char
    } else {
      text.size > 1 and every byte in text.bytes { byte >= 128 }
    }
  }
}

proof fn two_characters(text: Str) {
  claim if utf8_chars(text) is [a, b] {
    if a < 128 and b < 128 {
      text.size == 2 and text[0] == a and text[1] == b
    } else {
      any byte in text.bytes { byte >= 128 }
    }
  }
}

proof fn last_character(text: [u8]) {
  require is_utf8(text)
  claim if text.last() is some(byte) {
    if byte < 128 {
      is_utf8(text[..text.size - 1])
        and utf8_chars(text) == utf8_chars(text[..text.size - 1]) + [Int(byte)]
    } else {
      utf8_chars(text).last() is some(char) and char >= 128
    }
  }

  decreases text.size

  if text.size > 0 { last_character(text[utf8_width(text[0])..]) }
}
