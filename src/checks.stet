// The user's own checks, which come from a CSV table. A check knows a field by its position in the
// layout.
import csv
import ./layout { Layout }
import ./number { Number }
import ./tables { Invalid, read_codes }

pub table Comparison | words: Str {
  at_least           | "at least"
  at_most            | "at most"
}

// What a field is compared with.
pub type Bound = number(Number) | field(Size)

pub type Test =
  | required
  | one_of(Set<Text>)
  | compare(Comparison, Bound)
  | unique(further: List<Size>)

// A check with a condition is only for the records whose `field` is one of these codes.
pub data Condition { field: Size, codes: Set<Text> }

pub data Check { field: Size, test: Test, when: Condition? = none }

// The fields that a check tests. Its condition may name one more.
pub spec fn Check.operands(self) -> [Size] {
  match @test {
    :compare(_, :field(other)) => [@field, other]
    :unique(further) => [@field] + further
    else => [@field]
  }
}

// True if the layout has every field that the check names, and its condition has no empty code.
pub spec fn Check.suits(self, layout: Layout) -> Bool {
  (every at in @operands() { at < layout.fields.size })
    and if @when is some(when) { when.field < layout.fields.size and not when.codes.has("") }
}

pub spec fn all_suit(checks: [Check], layout: Layout) -> Bool {
  every check in checks { check.suits(layout) }
}

// One row of the table, as it's written.
data Row { field: Text, test: Text, value: Text, when: Text = "" }

Row is csv.Csv

const optional_columns: [Str] = ["when"]

pub fn parse(text: Str, layout: Layout) -> List<Check> {
  claim if succeeds { result.size > 0 and all_suit(result, layout) }

  var checks = List<Check>()
  tables.each_row<Row>(text, optional_columns, row => checks.push(read_check(row, layout)))
  if checks.is_empty() { fail Invalid { message: "it lists no checks" } }
  checks
}

fn read_check(row: Row, layout: Layout) -> Check {
  claim if succeeds { result.suits(layout) }

  Check {
    field: read_heading(row.field, layout),
    test: read_test(row, layout),
    when: if row.when.is_empty() { none } else { read_condition(row.when, layout) },
  }
}

spec fn is_heading(text: Str, layout: Layout) -> Bool {
  any field in layout.fields { field.heading == text }
}

fn read_test(row: Row, layout: Layout) -> Test {
  // The harm would be a comparison with something other than what the user meant. So its bound is
  // the field if the value is a heading, and is the number if the value is a number.
  claim if succeeds and result is :compare(_, bound) and is_heading(row.value.trim(), layout) {
    bound is :field(other) and layout.fields[other].heading == row.value.trim()
  }

  claim if succeeds and result is :compare(_, bound) and Number.read(row.value) is some(number) {
    bound == :number(number)
  }

  match row.test {
    "required" if row.value.is_empty() => :required
    "required" => fail Invalid { message: "required takes no value" }
    "one_of" => :one_of(read_codes(row.value))
    "at_least" => :compare(:at_least, read_bound(row.value, layout))
    "at_most" => :compare(:at_most, read_bound(row.value, layout))
    "unique" if row.value.is_empty() => :unique([])
    "unique" => :unique(row.value.split(';').map(heading => read_heading(heading, layout)))
    else => fail Invalid { message: "there's no test called \"{row.test}\"" }
  }
}

fn read_bound(text: Str, layout: Layout) -> Bound {
  match (Number.read(text), find_heading(text, layout)) {
    (some(number), none) => :number(number)
    (none, some(field)) => :field(field)
    (none, none) => {
      fail Invalid { message: "\"{text}\" is neither a number nor a heading of the layout" }
    }
    (some(_), some(_)) => {
      advice = "rename the heading, or write {respelled(text, layout)} for the number"
      fail Invalid { message: "\"{text}\" is both a number and a heading of the layout ({advice})" }
    }
  }
}

// The same number, with enough zeros after its point that it isn't a heading.
fn respelled(number: Str, layout: Layout) -> Text {
  var text = if number.has('.') { "{number}0" } else { "{number}.0" }
  while find_heading(text, layout) is not none { text += "0" }
  text
}

// A heading may have an = of its own, so this takes the longest one that the layout has.
fn read_condition(text: Str, layout: Layout) -> Condition {
  first = text.find('=')
    else fail Invalid { message: "when should be a heading, = and codes, like record_type=1;2" }

  var sign = first
  for at in first + 1..text.size {
    if text[at] == '=' and find_heading(text[..at], layout) is not none { sign = at }
  }

  Condition { field: read_heading(text[..sign], layout), codes: read_codes(text[sign + 1..]) }
}

fn find_heading(heading: Str, layout: Layout) -> Size? {
  layout.fields.find_where(field => field.heading == heading.trim())
}

fn read_heading(heading: Str, layout: Layout) -> Size {
  claim if succeeds {
    result < layout.fields.size and layout.fields[result].heading == heading.trim()
  }

  find_heading(heading, layout)
    else fail Invalid { message: "the layout has no heading \"{heading.trim()}\"" }
}
