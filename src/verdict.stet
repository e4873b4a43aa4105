// Decides whether a record fails, passes or skips each of the user's checks.
import ./checks { Bound, Check, Comparison, all_suit }
import ./layout { Field, Layout }
import ./measurement
import ./number { Number, is_below }
import ./record { Cell, Record, are_cells_of }

// A duplicate's failure has the line of the first record like it.
pub type Verdict = skipped | passed | failed(first_line: Int?)

// What a check remembers of earlier records: for each length of line, the line where it first saw
// each set of cells. Only `unique` puts anything there. It keeps lengths apart because, if a file
// has two, either may be the damaged one.
pub type Seen = Map<Int, Map<List<Text>, Int>>

spec fn first_line_in(seen: Seen, length: Int, key: [Text]) -> Int? {
  if seen.get(length) is some(lines) { lines.get(key) } else { none }
}

// README.md's four reasons to skip a record.
spec fn skips(check: Check, layout: Layout, cells: [Cell]) -> Bool {
  if check.when is some(when) {
    cell = cells[when.field]
    if not when.codes.has(cell.text) or cell.is_left_out() { return true }
  }

  if any at in check.operands() { cells[at].is_left_out() } { return true }
  if cells[check.field].text == "" and check.test is not :required { return true }
  check.test is :compare(_, _) and any at in check.operands() {
    cells[at].text == ""
      or (cells[at].text == "N" and layout.fields[at].item is "58" | "59" | "60" | "61" | "62")
  }
}

spec fn value_at(at: Size, layout: Layout, cells: [Cell]) -> Number? {
  is_numeric = layout.fields[at].kind is :number(_) or measurement.are_digits(cells[at].text.bytes)
  if is_numeric { Number.read(cells[at].text) } else { none }
}

spec fn limit_of(bound: Bound, layout: Layout, cells: [Cell]) -> Number? {
  match bound {
    :number(number) => number
    :field(other) => value_at(other, layout, cells)
  }
}

// README.md's table of tests, for a record that isn't skipped.
spec fn fails_test(check: Check, layout: Layout, record: Record, seen: Seen) -> Bool {
  (length, cells) = (record.line.length, record.cells)
  match check.test {
    :required => cells[check.field].text == ""
    :one_of(codes) => not codes.has(cells[check.field].text)
    :unique(_) =>
      first_line_in(seen, length, check.operands().map(at => cells[at].text)) is not none
    :compare(comparison, bound) => {
      own = value_at(check.field, layout, cells) else return true
      limit = limit_of(bound, layout, cells) else return true
      if comparison is :at_least { is_below(own, limit) } else { is_below(limit, own) }
    }
  }
}

// True if this is the right verdict, for a check that has seen these records before.
pub spec fn is_right(
  verdict: Verdict,
  check: Check,
  layout: Layout,
  record: Record,
  seen: Seen,
) -> Bool {
  opaque
  (length, cells) = (record.line.length, record.cells)
  if skips(check, layout, cells) { return verdict is :skipped }
  if not fails_test(check, layout, record, seen) { return verdict is :passed }
  key = check.operands().map(at => cells[at].text)
  verdict == :failed(if check.test is :unique(_) { first_line_in(seen, length, key) } else { none })
}

// A check for duplicates remembers each record that passes it, and nothing else ever changes.
pub spec fn remembers(
  check: Check,
  record: Record,
  verdict: Verdict,
  before: Seen,
  after: Seen,
) -> Bool {
  opaque
  (length, cells) = (record.line.length, record.cells)
  is_new = check.test is :unique(_) and verdict is :passed
  every other: Int {
    every key: List<Text> {
      if is_new and other == length and key == check.operands().map(at => cells[at].text) {
        first_line_in(after, other, key) == record.line_number
      } else {
        first_line_in(after, other, key) == first_line_in(before, other, key)
      }
    }
  }
}

// Returns a verdict for each check, in the table's order. Each check has its own entry in `seen`.
pub fn judge_all(
  checks: [Check],
  layout: Layout,
  record: Record,
  edit seen: [Seen],
) -> List<Verdict> {
  proved require all_suit(checks, layout),
    seen.size == checks.size,
    are_cells_of(record.cells, layout)
  claim result.size == checks.size
  claim every at, check in checks {
    is_right(result[at], check, layout, record, (old seen)[at])
      and remembers(check, record, result[at], (old seen)[at], seen[at])
  }

  var verdicts = List<Verdict>()
  for at, check in checks { verdicts.push(judge(check, layout, record, edit seen[at])) }
  verdicts
}

fn judge(check: Check, layout: Layout, record: Record, edit seen: Seen) -> Verdict {
  proved require check.suits(layout), are_cells_of(record.cells, layout)
  claim is_right(result, check, layout, record, old seen)
  claim remembers(check, record, result, old seen, seen)

  // The harm would be a blank that passes or fails a comparison, as if it were zero.
  claim if check.test is :compare(_, bound) and result is not :skipped {
    record.cells[check.field].text != ""
      and if bound is :field(other) { record.cells[other].text != "" }
  }

  cells = record.cells
  if is_skipped(check, layout, cells) { return :skipped }

  (field, cell) = (layout.fields[check.field], cells[check.field])
  passes = match check.test {
    :required => not cell.text.is_empty()
    :one_of(codes) => codes.has(cell.text)
    :compare(comparison, :number(limit)) => is_within(field, cell, comparison, limit)
    :compare(comparison, :field(other)) => {
      value = number_in(layout.fields[other], cells[other])
      value is some(limit) and is_within(field, cell, comparison, limit)
    }
    :unique(further) => {
      key = [cell.text] + further.map(at => cells[at].text)
      edit lines = seen.get_or_insert(record.line.length, Map())
      if lines.get(key) is some(first_line) { return :failed(first_line) }
      lines[key] = record.line_number
      true
    }
  }

  if passes { :passed } else { :failed(none) }
}

fn is_skipped(check: Check, layout: Layout, cells: [Cell]) -> Bool {
  // No code is empty, so this also skips a cell that's blank or was left empty.
  if check.when is some(when) and not when.codes.has(cells[when.field].text) { return true }

  cell = cells[check.field]
  match check.test {
    :required => was_left_empty(cell)
    :one_of(_) => cell.text.is_empty()
    :compare(_, bound) => is_blank_or_n(layout.fields[check.field], cell)
      or (bound is :field(other) and is_blank_or_n(layout.fields[other], cells[other]))
    :unique(further) => cell.text.is_empty() or further.any(at => was_left_empty(cells[at]))
  }
}

// A rating of N is not applicable, so there's nothing to compare.
fn is_blank_or_n(field: Field, cell: Cell) -> Bool {
  cell.text.is_empty() or (field.kind is :rating(_) and cell.text == "N")
}

// Only a measurement has a point. Text is a number only if it's all digits.
fn number_in(field: Field, cell: Cell) -> Number? {
  if field.kind is not :number(_) and cell.text.has('.') { return none }
  Number.read(cell.text)
}

fn is_within(field: Field, cell: Cell, comparison: Comparison, limit: Number) -> Bool {
  value = number_in(field, cell) else return false
  match comparison {
    :at_least => not value.is_less(limit)
    :at_most => not limit.is_less(value)
  }
}

// Such a cell is empty, though its field isn't blank. It has a finding already.
fn was_left_empty(cell: Cell) -> Bool { cell.problem is some(:not_a_number | :control_character) }

// Which of the first `count` checks failed.
pub spec fn failures(verdicts: [Verdict], count: Int) -> [Int] {
  require 0 <= count <= verdicts.size
  claim every at in result { 0 <= at < count }

  range_list(0, count).filter(at => verdicts[at] is :failed(_))
}

// The positions of the fields that failed a check. One that failed several is there for each.
pub fn failed_fields(checks: [Check], verdicts: [Verdict]) -> List<Size> {
  proved require verdicts.size == checks.size
  claim result == failures(verdicts, verdicts.size).map(at => checks[at].field)

  var fields = List<Size>()
  for at, verdict in verdicts {
    if verdict is :failed(_) { fields.push(checks[at].field) }
  }

  fields
}
