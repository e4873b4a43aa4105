// Reads the CSV tables that a user writes. A layout and a table of checks have the same form.
import csv

// Why a table is refused.
pub data Invalid { message: Text }

// Passes each row to `handle`, and adds the row's line to the message if `handle` refuses it.
// Columns are found by name, in any order and any case.
pub fn each_row<Row: csv.Csv + Owned>(
  text: Str,
  optional_columns: [Str],
  handle: fn(Row) fails Invalid,
) {
  options = csv.RecordOptions { allow_missing: optional_columns, trim_cells: true }
  {
    var rows = csv.named_reader(text, ',')
    rows.rename_columns(name => name.trim().lower_ascii())
    while rows.next() {
      handle(rows.decode<Row>(options)) catch Invalid(invalid) {
        fail Invalid { message: "{invalid.message}, on line {rows.line}" }
      }
    }
  } catch e {
    fail match e {
      Invalid(invalid) => invalid
      csv.ParseError(reason) => Invalid { message: "{reason}" }
      csv.RecordError(reason) => Invalid { message: "{reason}" }
    }
  }
}

// Reads codes with `;` between them, for a layout or for a check.
pub fn read_codes(text: Str) -> Set<Text> {
  claim if succeeds { not result.has("") }
  claim fails == any written in text.split(';').remaining() { written.trim() == "" }
  claim every code: Text {
    if succeeds {
      result.has(code) == any written in text.split(';').remaining() { written.trim() == code }
    }
  }

  var codes = Set<Text>()
  for written in text.split(';') {
    code = written.trim()
    if code.is_empty() { fail Invalid { message: "a code is empty" } }
    codes.add(code)
  }

  codes
}
