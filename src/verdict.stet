// Decides whether a record fails, passes or skips each of the user's checks.
import ./checks { Check, Comparison }
import ./layout { Field }
import ./number { Number }
import ./record { Cell }

// A duplicate's failure has the line of the first record like it.
pub type Verdict = skipped | passed | failed(first_line: Int?)

// What a check remembers of earlier records: the line where it first saw each set of cells. Only
// `unique` puts anything there.
pub type Seen = Map<List<Text>, Int>

// Returns a verdict for each check, in the table's order. Each check has its own entry in `seen`.
pub fn judge_all(
  line_number: Int,
  checks: [Check],
  fields: [Field],
  cells: [Cell],
  edit seen: [Seen],
) -> List<Verdict> {
  var verdicts = List<Verdict>()
  for at, check in checks {
    verdicts.push(judge(line_number, check, fields, cells, edit seen[at]))
  }

  verdicts
}

fn judge(
  line_number: Int,
  check: Check,
  fields: [Field],
  cells: [Cell],
  edit seen: Seen,
) -> Verdict {
  if is_skipped(check, fields, cells) { return :skipped }

  (field, cell) = (fields[check.field], cells[check.field])
  passes = match check.test {
    :required => not cell.text.is_empty()
    :one_of(codes) => codes.has(cell.text)
    :compare(comparison, :number(limit)) => is_within(field, cell, comparison, limit)
    :compare(comparison, :field(other)) => number_in(fields[other], cells[other]) is some(limit)
      and is_within(field, cell, comparison, limit)
    :unique(further) => {
      key = [cell.text] + further.map(at => cells[at].text)
      if seen.get(key) is some(first_line) { return :failed(first_line) }
      seen[key] = line_number
      true
    }
  }

  if passes { :passed } else { :failed(none) }
}

fn is_skipped(check: Check, fields: [Field], cells: [Cell]) -> Bool {
  // No code is empty, so this also skips a cell that's blank or was left empty.
  if check.when is some(when) and not when.codes.has(cells[when.field].text) { return true }

  cell = cells[check.field]
  match check.test {
    :required => was_left_empty(cell)
    :one_of(_) => cell.text.is_empty()
    :compare(_, bound) => has_no_value(fields[check.field], cell)
      or (bound is :field(other) and has_no_value(fields[other], cells[other]))
    :unique(further) => cell.text.is_empty() or further.any(at => was_left_empty(cells[at]))
  }
}

// A rating of N is not applicable, so there's nothing to compare.
fn has_no_value(field: Field, cell: Cell) -> Bool {
  cell.text.is_empty() or (field.kind is :rating(_) and cell.text == "N")
}

// Only a measurement has a point. Text is a number only if it's all digits.
fn number_in(field: Field, cell: Cell) -> Number? {
  if field.kind is not :number(_) and cell.text.has('.') { return none }
  Number.read(cell.text)
}

fn is_within(field: Field, cell: Cell, comparison: Comparison, limit: Number) -> Bool {
  value = number_in(field, cell) else return false
  match comparison {
    :at_least => not value.is_less(limit)
    :at_most => not limit.is_less(value)
  }
}

// Such a cell is empty, though its field isn't blank. It has a finding already.
fn was_left_empty(cell: Cell) -> Bool { cell.problem is some(:not_a_number | :control_character) }

// The positions of the fields that failed a check. One that failed several is there for each.
pub fn failed_fields(checks: [Check], verdicts: [Verdict]) -> List<Size> {
  var fields = List<Size>()
  for at, verdict in verdicts {
    if verdict is :failed(_) { fields.push(checks[at].field) }
  }

  fields
}
