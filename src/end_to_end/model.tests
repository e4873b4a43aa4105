// Runs the real main on generated tables and files, and compares all that it writes with a model.
// This covers what the proofs don't: reading the table, splitting lines, and the CSV's own bytes.
import server/scenarios { CommandResult }
import ./helpers { guide_length, run_nbi }

table Id     | text: Str | cell: Str | in_report: Str {
  zeros      | "007"     | "007"     | `, structure "007"`
  padded     | " 0 "     | "0"       | `, structure "0"`
  blank      | "   "     | ""        | ""
  accented   | "Ñ01"     | "Ñ01"     | `, structure "Ñ01"`
  curly      | "“0”"     | "“0”"     | `, structure "“0”"`
  with_comma | "1,2"     | `"1,2"`   | `, structure "1,2"`
  with_quote | `1"2`     | `"1""2"`  | `, structure "1\"2"`
}

table Depth | text: Str | cell: Str {
  whole     | "1230"    | "12.30"
  small     | "0005"    | "0.05"
  zero      | "0000"    | "0.00"
  padded    | "  75"    | "0.75"
  blank     | "    "    | ""
  shifted   | "75  "    | ""
}

table Route | text: Str {
  on        | "1"
  under     | "2"
  lettered  | "M"
  zero      | "0"
  blank     | " "
}

table Design | text: Str {
  culvert    | "19"
  girder     | "02"
  unlisted   | "91"
  unreadable | " 9"
}

table Mark  | text: Str {
  failed    | "0"
  excellent | "9"
  n         | "N"
  blank     | " "
  stray     | "n"
}

// A field's `no_value`. Each has codes that suit other fields, and the last has near misses.
pub table Codes | text: Str {
  empty         | ""
  usual         | "007;2;19;N;12.30"
  odd           | " Ñ01 ; M;91;9;n;0.00"
  near          | "7;0;02;1230;12.3;75;0.05"
}

type Damage = intact | padded | shortened | lengthened | emptied

pub type MarkCount = Int where 0 <= it <= 3  // the byte-order marks before a line

data Sample {
  id: Id,
  route: Route,
  design: Design,
  marks: [Mark; 5],
  depth: Depth,
  damage: Damage,
  is_windows: Bool,
  has_cr: Bool,
  byte_order_marks: MarkCount,
}

type Samples = List<Sample> where it.size <= 8  // This limit only keeps the tests quick.

// One field of a sample: what's written, its cell in the CSV, and what the report says it should
// be.
data Part { written: Text, cell: Text, advice: Text? = none }

data Field { item: Text, heading: Text, width: Int, decimals: Int = 0 }

const field_count = 9

// In the order that `parts_of` gives them.
const fields: [Field; field_count] = [
  Field { item: "8", heading: "id", width: 3 },
  Field { item: "5A", heading: "route", width: 1 },
  Field { item: "43B", heading: "type", width: 2 },
  Field { item: "58", heading: "deck", width: 1 },
  Field { item: "59", heading: "superstructure", width: 1 },
  Field { item: "60", heading: "substructure", width: 1 },
  Field { item: "61", heading: "channel", width: 1 },
  Field { item: "62", heading: "culvert", width: 1 },
  Field { item: "99", heading: "depth", width: 4, decimals: 2 },
]

const table_length = fields.sum(field => field.width)

// The items of a sample's `marks`.
const rating_items = [58, 59, 60, 61, 62]
const channel_item = 61
const culvert_item = 62

fn rating_advice(sample: Sample, item: Int, mark: Mark) -> Text? {
  if mark is :blank and sample.route is :under | :lettered { return none }
  is_digit = mark is :failed | :excellent
  if item == channel_item or sample.design is :unreadable {
    return if is_digit or mark is :n { none } else { "a rating should be 0 to 9, or N" }
  }

  (subject, is_rated) = match sample.design {
    :culvert => ("a culvert", item == culvert_item)
    else => ("a structure that isn't a culvert", item != culvert_item)
  }

  if is_rated {
    if is_digit { none } else { "{subject} should have a rating from 0 to 9" }
  } else {
    if mark is :n { none } else { "{subject} should have N" }
  }
}

fn code(written: Str, advice: Text? = none) -> Part {
  Part { written, cell: written.trim(), advice }
}

fn parts_of(sample: Sample) -> List<Part> {
  var parts: List<Part> = [
    Part { written: sample.id.text, cell: sample.id.cell },
    code(sample.route.text),
    code(sample.design.text, match sample.design {
      :culvert | :girder => none
      :unlisted => "a type should be 00 to 22; it's taken not to be a culvert"
      :unreadable => "a type should be 00 to 22; the ratings can't be checked against it"
    }),
  ]

  for at, mark in sample.marks {
    parts.push(code(mark.text, rating_advice(sample, rating_items[at], mark)))
  }

  var depth = Part { written: sample.depth.text, cell: sample.depth.cell }
  if sample.depth is :shifted {
    depth.advice = "a number should be right-aligned digits; its cell is left empty"
  }

  parts.push(depth)
  parts
}

// A code empties its cell, and takes away any finding but those of the four ratings, and of a type
// that isn't two digits.
fn coded_parts(sample: Sample, codes: [Codes]) -> List<Part> {
  var parts = parts_of(sample)
  for at, Field { item, .. } in fields {
    if codes[at].text.split(';').any(one => one != "" and one.trim() == parts[at].cell) {
      parts[at].cell = ""
      is_bad_type = item == "43B" and sample.design is :unreadable
      if item is not "58" | "59" | "60" | "62" and not is_bad_type { parts[at].advice = none }
    }
  }

  parts
}

// The record starts with the field at `first` and wraps round, while the table keeps its own order.
fn record_order(first: Int) -> List<Int> {
  List.filled_by(field_count, at => (first + at) % field_count)
}

fn first_columns(first: Int) -> List<Int> {
  var starts = List.filled(field_count, 0), column = 1
  for at in record_order(first) {
    starts[at] = column
    column += fields[at].width
  }

  starts
}

pub fn table_text(first: Int, codes: [Codes; field_count]? = none) -> Text {
  var text = "item,heading,start,end,decimals" + if codes is none { "\n" } else { ",no_value\n" }
  for at, start in first_columns(first) {
    Field { item, heading, width, decimals } = fields[at]
    text += "{item},{heading},{start},{start + width - 1},{decimals}"
    text += if codes is some(given) { ",{given[at].text}\n" } else { "\n" }
  }

  text
}

fn line_text(sample: Sample, first: Int) -> Text {
  parts = parts_of(sample)
  whole = record_order(first).map(at => parts[at].written).join("")
  match sample.damage {
    :intact => whole
    :padded => whole + " ".repeat(guide_length - table_length)
    :shortened => whole.first_chars(table_length - 1)
    :lengthened => "{whole} "
    :emptied => ""
  }
}

// The samples' other characters have the same numbers in Windows-1252 as in Unicode.
table windows_byte(char: Char) -> u8 {
  '“'  => 0x93
  '”'  => 0x94
  else => u8(Int(char))
}

fn file_bytes(samples: [Sample], first: Int) -> List<u8> {
  var bytes = List<u8>()
  for sample in samples {
    text = line_text(sample, first) + if sample.has_cr { "\r\n" } else { "\n" }
    bytes.extend("\u{feff}".repeat(sample.byte_order_marks))
    if sample.is_windows {
      for char in text.chars { bytes.push(windows_byte(char)) }
    } else {
      bytes.extend(text)
    }
  }

  bytes
}

fn model(samples: [Sample], first: Int, codes: [Codes]) -> CommandResult {
  var stdout = "line,{fields.map(field => field.heading).join(",")},suspect_fields\n", stderr = ""
  var converted = 0, suspect = 0
  for index, sample in samples {
    number = index + 1
    if sample.damage is not :intact | :padded {
      length = line_text(sample, first).char_count()
      stderr += "line {number}: malformed, not converted: it has {length} columns, "
      stderr += "but a record has {table_length} or {guide_length}\n"
      continue
    }

    parts = coded_parts(sample, codes)
    var suspects = List<Text>()
    for at, start in first_columns(first) {
      advice = parts[at].advice else continue
      Field { item, heading, width, .. } = fields[at]
      columns = if width == 1 { "column {start}" } else { "columns {start}-{start + width - 1}" }
      found = if parts[at].written == " " { "blank" } else { "\"{parts[at].written}\"" }
      stderr += "line {number}{sample.id.in_report}: {heading} (item {item}, {columns}) "
      stderr += "is {found}, but {advice}\n"
      suspects.push(heading)
    }

    stdout += "{number},{parts.map(part => part.cell).join(",")},{suspects.join(";")}\n"
    converted += 1
    if not suspects.is_empty() { suspect += 1 }
  }

  if samples.find_where(sample => sample.damage is :intact) is some(short)
      and samples.find_where(sample => sample.damage is :padded) is some(long) {
    stderr += "mixed lengths: "
    stderr += if short < long {
      "line {short + 1} has {table_length} columns and line {long + 1} has {guide_length}, "
    } else {
      "line {long + 1} has {guide_length} columns and line {short + 1} has {table_length}, "
    }

    stderr += "so a malformed line was converted; give the right --record-length\n"
  }

  exit_code = if stderr.is_empty() { 0 } else { 1 }
  malformed = samples.size - converted
  if converted == 0 and malformed > 0 {
    stderr += "note: if this file's records have another length, give it with --record-length\n"
  }

  stderr += "{samples.size.with_noun("line", "lines")} read: "
  stderr += "{converted} converted ({suspect} suspect), {malformed} malformed\n"
  CommandResult { exit_code, stdout, stderr }
}

// The position of the field that a record starts with.
type First = Int where 0 <= it < field_count

test "the CSV and the report match the model" (samples: Samples, first: First) with scenarios {
  expect run_nbi(file_bytes(samples, first), table_text(first))
    == model(samples, first, [Codes.empty; field_count])
}

test "the CSV and the report match the model for a table with no_value codes" (
  samples: Samples,
  first: First,
  codes: [Codes; field_count],
) with scenarios {
  expect run_nbi(file_bytes(samples, first), table_text(first, codes))
    == model(samples, first, codes)
}
