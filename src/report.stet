// Words the report. Each finding is one line that stands alone, so the report can be searched.
import json
import ./checks { Check, all_suit }
import ./layout { Column, Columns, Field, Layout }
import ./line { Line }
import ./record { Problem, Record, characters_in, suspect_positions, trimmed_at }
import ./totals { Tally, Totals }
import ./verdict { Verdict, failures }

// A table may accept two lengths, but only one is right for a file. The first line can't settle
// which, since it may be the damaged one.
fn mixed_lengths(totals: Totals) -> Text? {
  (one, other) = (try totals.first, try totals.first_unlike)
  found = "line {one.line_number} has {one.length.with_noun("column", "columns")}"
    + " and line {other.line_number} has {other.length}"
  "mixed lengths: {found}, so a malformed line was converted; give the right --record-length"
}

// Every check has a line, so that one that never ran can be spotted.
pub fn check_lines(totals: Totals) -> List<Text> {
  List.filled_by(totals.tallies.size, at => {
    Tally { failed, passed, skipped } = totals.tallies[at]
    ran = "{failed.with_commas()} failed, {passed.with_commas()} passed"
    "check {at + 1}: {ran}, {skipped.with_commas()} skipped"
  })
}

pub fn summary(totals: Totals) -> Text {
  lines = totals.lines().with_noun("line", "lines")
  converted = "{totals.converted.with_commas()} converted ({totals.suspect.with_commas()} suspect)"
  "{lines} read: {converted}, {totals.malformed.with_commas()} malformed"
}

// Remarks on the run as a whole, so that a report with no findings can't be mistaken for a pass.
pub fn notes(layout: Layout, totals: Totals) -> List<Text> {
  var remarks = List<Text>()
  if mixed_lengths(totals) is some(mixed) { remarks.push(mixed) }

  missing = layout.missing_items()
  if not missing.is_empty() {
    remarks.push(
      "note: ratings weren't fully checked, as the layout lacks item {missing.join(", ")}"
    )
  }

  if totals.converted == 0 and totals.malformed > 0 {
    remarks.push("note: if this file's records have another length, give it with --record-length")
  }

  remarks
}

pub fn malformed(line_number: Int, line: Line, lengths: [Column]) -> Text {
  claim result.starts_with("line {line_number}: malformed")

  found = line.length.with_noun("column", "columns")
  expected = lengths.map(length => "{length}").join(" or ")
  "line {line_number}: malformed, not converted: it has {found}, but a record has {expected}"
}

// True if a finding names this record, and then this field by its heading, item and columns.
pub spec fn opens_with(text: Str, name: Str, field: Field) -> Bool {
  opaque
  text.starts_with(name.bytes + ": " + field_label(field) + " is ")
}

spec fn field_label(field: Field) -> [u8] {
  Field { item, heading, columns: Columns { start, end }, .. } = field
  match (item == "", start == end) {
    (false, true) => "{heading} (item {item}, column {start})"
    (false, false) => "{heading} (item {item}, columns {start}-{end})"
    (true, true) => "{heading} (column {start})"
    (true, false) => "{heading} (columns {start}-{end})"
  }
}

pub fn findings(record: Record, layout: Layout) -> List<Text> {
  require record.cells.size == layout.fields.size

  // Each suspect cell has its own finding, which names its record and its field.
  claim result.size == suspect_positions(record.cells, record.cells.size).size
  claim every index, at in suspect_positions(record.cells, record.cells.size) {
    opens_with(result[index], record_name(record, layout), layout.fields[at])
  }

  var found = List<Text>()
  for at, cell in record.cells {
    invariant found.size == suspect_positions(record.cells, at).size
    invariant every index, each in suspect_positions(record.cells, at) {
      opens_with(found[index], record_name(record, layout), layout.fields[each])
    }

    if cell.problem is some(problem) {
      found.push(finding(record, layout, layout.fields[at], expectation(problem)))
    }
  }

  found
}

pub spec fn names_check(text: Str, number: Int) -> Bool {
  opaque
  text.ends_with(" (check {number})")
}

// Returns a finding for each check that the record failed, in the table's order.
pub fn check_findings(
  record: Record,
  layout: Layout,
  checks: [Check],
  verdicts: [Verdict],
) -> List<Text> {
  proved require all_suit(checks, layout),
    record.cells.size == layout.fields.size,
    verdicts.size == checks.size
  proved require layout.fits_in(record.line.length)
  claim never panics

  // Each failure has its own finding, which names its record, its field and its check.
  claim result.size == failures(verdicts, verdicts.size).size
  claim every index, at in failures(verdicts, verdicts.size) {
    opens_with(result[index], record_name(record, layout), layout.fields[checks[at].field])
      and names_check(result[index], at + 1)
  }

  var found = List<Text>()
  for at, verdict in verdicts {
    invariant found.size == failures(verdicts, at).size
    invariant every index, each in failures(verdicts, at) {
      opens_with(found[index], record_name(record, layout), layout.fields[checks[each].field])
        and names_check(found[index], each + 1)
    }

    if verdict is :failed(first_line) {
      check = checks[at]
      earlier = if first_line is some(number) { "; it was first on line {number}" } else { "" }
      expected = "{check_expectation(check, record, layout)}{earlier} (check {at + 1})"
      found.push(finding(record, layout, layout.fields[check.field], expected))
    }
  }

  found
}

fn finding(record: Record, layout: Layout, field: Field, expected: Str) -> Text {
  claim opens_with(result, record_name(record, layout), field)
  claim result.ends_with(expected)

  place = "{record_name(record, layout)}: {field_name(field)}"
  "{place} is {contents(record.line.at(field.columns))}, but {expected}"
}

pub fn record_name(record: Record, layout: Layout) -> Text {
  // A record goes by its line, and by what's in item 8's columns unless that's blank.
  claim any written: Text {
    id = written.trim_chars(" ")
    utf8_chars(written) == characters_in(record.line, layout.structure_number)
      and result
        == if id == "" {
          "line {record.line_number}"
        } else {
          "line {record.line_number}, structure {quoted(id)}"
        }
  }

  number = trimmed_at(record.line, layout.structure_number)
  if number.is_empty() { return "line {record.line_number}" }
  "line {record.line_number}, structure {quoted(number)}"
}

fn field_name(field: Field) -> Text {
  claim result == field_label(field)

  Columns { start, end } = field.columns
  columns = if start == end { "column {start}" } else { "columns {start}-{end}" }
  item = if field.item.is_empty() { "" } else { "item {field.item}, " }
  "{field.heading} ({item}{columns})"
}

fn contents(field: Str) -> Text {
  if field.trim_chars(" ").is_empty() { "blank" } else { quoted(field) }
}

// Escapes whatever could end the quotes, break the report's line or act on a terminal.
fn quoted(text: Str) -> Text {
  var escaped = ""
  for char in json.quote(text).chars {
    if char.is_unsafe_to_print() {
      // As in JSON, an escape has four digits, so a character past U+FFFF takes two.
      for unit in "{char}".to_utf16() { escaped += "\\u{Int(unit).hex(4)}" }
    } else {
      escaped.push_char(char)
    }
  }

  escaped
}

fn expectation(problem: Problem) -> Text {
  match problem {
    :not_a_number => "a number should be right-aligned digits; its cell is left empty"
    :control_character => "a field shouldn't have control characters; its cell is left empty"
    :unreadable_design => "a type should be 00 to 22; the ratings can't be checked against it"
    :unlisted_design => "a type should be 00 to 22; it's taken not to be a culvert"
    :misfit(misfit) => misfit.message
  }
}

fn check_expectation(check: Check, record: Record, layout: Layout) -> Text {
  proved require check.suits(layout),
    record.cells.size == layout.fields.size,
    layout.fits_in(record.line.length)
  claim never panics

  Record { line, cells, .. } = record
  (field, shown) = (layout.fields[check.field], cells[check.field].text)
  expected = match check.test {
    :required if line.at(field.columns).trim_chars(" ").is_empty() => return "it's required"
    :required => return "it's required, and that code means no value"
    :one_of(codes) => "it should be one of {codes.map(code => quoted(code)).join(", ")}"
    :compare(comparison, bound) => {
      limit = match bound {
        :number(number) => number.text()
        :field(other) => "{layout.fields[other].heading}, which is {quoted(cells[other].text)}"
      }

      "it should be a number that's {comparison.words} {limit}"
    }
    :unique([]) => "it should be unique"
    :unique(further) => {
      headings = further.map(at => layout.fields[at].heading).join(", ")
      "it should be unique among records with the same {headings}"
    }
  }

  // A finding opens with what's written, but the check saw the number as the CSV shows it.
  differs = field.kind is :number(_) and shown != line.at(field.columns)
  if differs { "{expected}; its cell is {shown}" } else { expected }
}
