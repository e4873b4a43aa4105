// Decides whether a record fails, passes or skips each of the user's checks.
import ./checks { Check }
import ./record { Cell }

pub type Verdict = skipped | passed | failed

// Returns a verdict for each check, in the table's order.
pub fn judge_all(checks: [Check], cells: [Cell]) -> List<Verdict> {
  checks.map(check => judge(check, cells))
}

fn judge(check: Check, cells: [Cell]) -> Verdict {
  if is_skipped(check, cells) { return :skipped }

  text = cells[check.field].text
  passes = match check.test {
    :required => not text.is_empty()
    :one_of(codes) => codes.has(text)
  }

  if passes { :passed } else { :failed }
}

fn is_skipped(check: Check, cells: [Cell]) -> Bool {
  // No code is empty, so this also skips a cell that's blank or was left empty.
  if check.when is some(when) and not when.codes.has(cells[when.field].text) { return true }

  cell = cells[check.field]
  match check.test {
    :required => was_left_empty(cell)
    :one_of(_) => cell.text.is_empty()
  }
}

// Such a cell is empty, though its field isn't blank. It has a finding already.
fn was_left_empty(cell: Cell) -> Bool { cell.problem is some(:not_a_number | :control_character) }

// The positions of the fields that failed a check. One that failed several is there for each.
pub fn failed_fields(checks: [Check], verdicts: [Verdict]) -> List<Size> {
  var fields = List<Size>()
  for at, verdict in verdicts {
    if verdict is :failed { fields.push(checks[at].field) }
  }

  fields
}
