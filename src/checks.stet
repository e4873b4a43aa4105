// The user's own checks, which come from a CSV table. A check knows a field by its position in the
// layout.
import csv
import ./layout { Invalid, Layout }

pub type Test = required | one_of(Set<Text>)

pub data Check { field: Size, test: Test }

// One row of the table, as it's written.
data Row { field: Text, test: Text, value: Text }

Row is csv.Csv

const row_options = csv.RecordOptions { trim_cells: true }

pub fn parse(text: Str, layout: Layout) -> List<Check> {
  checks = read_rows(text, layout) catch e {
    fail match e {
      Invalid(invalid) => invalid
      csv.ParseError(reason) => Invalid { message: "{reason}" }
      csv.RecordError(reason) => Invalid { message: "{reason}" }
    }
  }

  if checks.is_empty() { fail Invalid { message: "it lists no checks" } }
  checks
}

fn read_rows(text: Str, layout: Layout) -> List<Check> {
  var checks = List<Check>(), rows = csv.named_reader(text, ',')
  rows.rename_columns(name => name.trim().lower_ascii())
  while rows.next() {
    check = read_check(rows.decode<Row>(row_options), layout) catch Invalid(invalid) {
      fail Invalid { message: "{invalid.message}, on line {rows.line}" }
    }

    checks.push(check)
  }

  checks
}

fn read_check(row: Row, layout: Layout) -> Check {
  Check { field: read_heading(row.field, layout), test: read_test(row) }
}

fn read_test(row: Row) -> Test {
  match row.test {
    "required" if row.value.is_empty() => :required
    "required" => fail Invalid { message: "required takes no value" }
    "one_of" => :one_of(read_codes(row.value))
    else => fail Invalid { message: "there's no test called \"{row.test}\"" }
  }
}

fn find_heading(heading: Str, layout: Layout) -> Size? {
  layout.fields.find_where(field => field.heading == heading.trim())
}

fn read_heading(heading: Str, layout: Layout) -> Size {
  find_heading(heading, layout)
    else fail Invalid { message: "the layout has no heading \"{heading.trim()}\"" }
}

fn read_codes(text: Str) -> Set<Text> {
  var codes = Set<Text>()
  for written in text.split(';') {
    code = written.trim()
    if code.is_empty() { fail Invalid { message: "a code is empty" } }
    codes.add(code)
  }

  codes
}
