const small_table = """
  item,heading,start,end,decimals
  8,id,1,3,
  43B,type,4,5,
  62,culvert,6,6,
  ,depth,7,8,1
  """

fn findings_for(text: Str) -> List<Text> {
  (line, small) = (Line(text), layout.parse(small_table))
  cells = record.read_cells(line, small, [8]) else panic("the line has 8 columns")
  findings(Record { line_number: 12, line, cells }, small)
}

test "a finding names its record and its field, and says what was expected" {
  expect findings_for("00719715").is_empty()
  expect findings_for("00719 1 ") == [
    `line 12, structure "007": culvert (item 62, column 6) is blank, but a culvert should have a rating from 0 to 9`,
    `line 12, structure "007": depth (columns 7-8) is "1 ", but a number should be right-aligned digits; its cell is left empty`,
  ]
}

test "a record with no structure number is named by its line" {
  expect findings_for("   02715") == [
    `line 12: culvert (item 62, column 6) is "7", but a structure that isn't a culvert should have N`,
  ]
}

test "a record can't put control characters in the report" {
  [finding] = findings_for("\u{1b}\r\u{9b}19715") else panic("only the id is suspect")
  expect finding.starts_with(`line 12, structure "\u001b\r\u009b": id (item 8, columns 1-3)`)
  expect not finding.has_controls()
}

test "a type that's unreadable or unlisted says what that means for the ratings" {
  expect findings_for("0071XN15") == [
    `line 12, structure "007": type (item 43B, columns 4-5) is "1X", but a type should be 00 to 22; the ratings can't be checked against it`,
  ]
  expect findings_for("00723N15") == [
    `line 12, structure "007": type (item 43B, columns 4-5) is "23", but a type should be 00 to 22; it's taken not to be a culvert`,
  ]
}

test "a quoted structure number reads back as itself, and is safe to print" (text: Text) {
  expect json.unquote(quoted(text)) == text
  expect not quoted(text).chars.any(char => char.is_unsafe_to_print())
}

test "every character that has to be escaped reads back as itself, and is safe to print" {
  expect quoted("\u{10fe80}") == `"\udbff\ude80"`
  for code in 0..=0x10ffff {
    if Char.of(u32(code)) is some(char) and char.is_unsafe_to_print() {
      expect json.unquote(quoted("{char}0")) == "{char}0"
      expect quoted("{char}").is_ascii() and not quoted("{char}").has_controls()
    }
  }
}

test "a malformed line is reported with its length" {
  expect malformed(3, Line("x"), [8, 432])
    == "line 3: malformed, not converted: it has 1 column, but a record has 8 or 432"
}

test "a note names the type or the rating that a table lacks, and a full table gets none" {
  rows = ["43B,a,1,2,", "58,b,3,3,", "59,c,4,4,", "60,d,5,5,", "62,e,6,6,"]
  header = "item,heading,start,end,decimals\n"
  expect notes(layout.parse(header + rows.join("\n")), Totals {}).is_empty()

  left_out = each(rows)
  partial = layout.parse(header + rows.filter(row => row != left_out).join("\n"))
  expect notes(partial, Totals {})
    == ["note: ratings weren't fully checked, as the layout lacks item {left_out.cut(',').0}"]
}

test "the summary accounts for every line" {
  expect summary(Totals { converted: 1200, suspect: 3, malformed: 2 })
    == "1,202 lines read: 1,200 converted (3 suspect), 2 malformed"
}

test "a check's line has its counts, with commas" {
  totals = Totals { tallies: [Tally {}, Tally { failed: 2, passed: 1040, skipped: 7 }] }
  expect check_lines(totals)
    == ["check 1: 0 failed, 0 passed, 0 skipped", "check 2: 2 failed, 1,040 passed, 7 skipped"]
}
