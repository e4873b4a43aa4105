// The user's own checks, which come from a CSV table. A check knows a field by its position in the
// layout.
import csv
import ./layout { Invalid, Layout }
import ./number { Number }

pub table Comparison | words: Str {
  at_least           | "at least"
  at_most            | "at most"
}

// What a field is compared with.
pub type Bound = number(Number) | field(Size)

pub type Test =
  | required
  | one_of(Set<Text>)
  | compare(Comparison, Bound)
  | unique(further: List<Size>)

// A check with a condition is only for the records whose `field` is one of these codes.
pub data Condition { field: Size, codes: Set<Text> }

pub data Check { field: Size, test: Test, when: Condition? = none }

// One row of the table, as it's written.
data Row { field: Text, test: Text, value: Text, when: Text = "" }

Row is csv.Csv

const row_options = csv.RecordOptions { allow_missing: ["when"], trim_cells: true }

pub fn parse(text: Str, layout: Layout) -> List<Check> {
  checks = read_rows(text, layout) catch e {
    fail match e {
      Invalid(invalid) => invalid
      csv.ParseError(reason) => Invalid { message: "{reason}" }
      csv.RecordError(reason) => Invalid { message: "{reason}" }
    }
  }

  if checks.is_empty() { fail Invalid { message: "it lists no checks" } }
  checks
}

fn read_rows(text: Str, layout: Layout) -> List<Check> {
  var checks = List<Check>(), rows = csv.named_reader(text, ',')
  rows.rename_columns(name => name.trim().lower_ascii())
  while rows.next() {
    check = read_check(rows.decode<Row>(row_options), layout) catch Invalid(invalid) {
      fail Invalid { message: "{invalid.message}, on line {rows.line}" }
    }

    checks.push(check)
  }

  checks
}

fn read_check(row: Row, layout: Layout) -> Check {
  Check {
    field: read_heading(row.field, layout),
    test: read_test(row, layout),
    when: if row.when.is_empty() { none } else { read_condition(row.when, layout) },
  }
}

fn read_test(row: Row, layout: Layout) -> Test {
  match row.test {
    "required" if row.value.is_empty() => :required
    "required" => fail Invalid { message: "required takes no value" }
    "one_of" => :one_of(read_codes(row.value))
    "at_least" => :compare(:at_least, read_bound(row.value, layout))
    "at_most" => :compare(:at_most, read_bound(row.value, layout))
    "unique" if row.value.is_empty() => :unique([])
    "unique" => :unique(row.value.split(';').map(heading => read_heading(heading, layout)))
    else => fail Invalid { message: "there's no test called \"{row.test}\"" }
  }
}

fn read_bound(text: Str, layout: Layout) -> Bound {
  if Number.read(text) is some(number) { return :number(number) }
  field = find_heading(text, layout)
    else fail Invalid { message: "\"{text}\" is neither a number nor a heading of the layout" }

  :field(field)
}

// A heading may have an = of its own, so this takes the longest one that the layout has.
fn read_condition(text: Str, layout: Layout) -> Condition {
  first = text.find('=')
    else fail Invalid { message: "when should be a heading, = and codes, like record_type=1;2" }

  var sign = first
  for at in first + 1..text.size {
    if text[at] == '=' and find_heading(text[..at], layout) is not none { sign = at }
  }

  Condition { field: read_heading(text[..sign], layout), codes: read_codes(text[sign + 1..]) }
}

fn find_heading(heading: Str, layout: Layout) -> Size? {
  layout.fields.find_where(field => field.heading == heading.trim())
}

fn read_heading(heading: Str, layout: Layout) -> Size {
  find_heading(heading, layout)
    else fail Invalid { message: "the layout has no heading \"{heading.trim()}\"" }
}

fn read_codes(text: Str) -> Set<Text> {
  var codes = Set<Text>()
  for written in text.split(';') {
    code = written.trim()
    if code.is_empty() { fail Invalid { message: "a code is empty" } }
    codes.add(code)
  }

  codes
}
