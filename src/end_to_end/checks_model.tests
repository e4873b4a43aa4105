// Runs the real main on generated checks and files. It compares what the checks add to a run with a
// model of their rules, which works in hundredths and searches all the earlier records.
import server/scenarios { CommandResult }
import ./helpers { guide_length, run_nbi, when_header }

type Field = id | deck | span | length

const layout_table = """
  item,heading,start,end,decimals
  ,id,1,4,
  58,deck,5,5,
  ,span,6,9,2
  ,length,10,13,1
  """

const table_length = 13  // that table's last column

// A value that a field may hold. `cell` is none if it's left empty and reported, and `hundredths`
// is none if it isn't a number.
data Value { written: Text, cell: Text?, hundredths: Int? = none }

const values_per_field = 6
type Choice = Int where 0 <= it < values_per_field

// Many of the numbers are 5 or near it, so that comparisons often tie or nearly do.
fn value_of(field: Field, choice: Choice) -> Value {
  values: [(Str, Str?, Int?); values_per_field] = match field {
    :id => [
      ("   5", "5", 500),
      ("05  ", "05", 500),
      ("5.0 ", "5.0", none),
      ("N   ", "N", none),
      ("    ", "", none),
      ("5\t  ", none, none),
    ]
    :deck => [
      ("5", "5", 500),
      ("0", "0", 0),
      ("X", "X", none),
      ("N", "N", none),
      (" ", "", none),
      ("\t", none, none),
    ]
    :span => [
      ("0500", "5.00", 500),
      (" 500", "5.00", 500),
      ("0501", "5.01", 501),
      ("0000", "0.00", 0),
      ("    ", "", none),
      ("500 ", none, none),
    ]
    :length => [
      ("0050", "5.0", 500),
      ("0049", "4.9", 490),
      ("0100", "10.0", 1000),
      ("0000", "0.0", 0),
      ("    ", "", none),
      ("5.0 ", none, none),
    ]
  }

  (written, cell, hundredths) = values[choice]
  Value { written, cell, hundredths }
}

// A line may end at the table's last column, or at the guide's.
table Length | padding: Size {
  short      | 0
  full       | guide_length - table_length
  malformed  | 1
}

// A record, with a choice of value for each of the four fields.
data Sample { choices: [Choice; 4], length: Length }

fn Sample.value(self, field: Field) -> Value { value_of(field, @choices[Int(field)]) }

fn Sample.ending(self) -> Text { " ".repeat(@length.padding) + "\n" }

fn Sample.line(self) -> Text {
  Field.all.map(field => @value(field).written).join("") + @ending()
}

table Codes | text: Str {
  five      | "5"
  several   | "05;N;5.0"
  spans     | "5.00;0;0.0"
}

table Limit | text: Str | hundredths: Int {
  zero      | "0"       | 0
  five      | "05"      | 500
  just_over | "5.010"   | 501
}

type Side = limit(Limit) | field(Field)
type Further = List<Field> where it.size <= 2
type Test = required | one_of(Codes) | at_least(Side) | at_most(Side) | unique(Further)
data Rule { field: Field, test: Test, when: (Field, Codes)? }

fn Side.text(self) -> Str {
  match self {
    :limit(limit) => limit.text
    :field(field) => field.name
  }
}

fn Rule.row(self) -> Text {
  test_and_value = match @test {
    :required => "required,"
    :one_of(codes) => "one_of,{codes.text}"
    :at_least(side) => "at_least,{side.text()}"
    :at_most(side) => "at_most,{side.text()}"
    :unique(further) => "unique,{further.map(field => field.name).join(";")}"
  }

  when = if @when is some((field, codes)) { "{field.name}={codes.text}" } else { "" }
  "{@field.name},{test_and_value},{when}\n"
}

fn checks_table(rules: [Rule]) -> Text { when_header + rules.map(rule => rule.row()).join("") }

fn Codes.has(self, value: Value) -> Bool { @text.split(';').any(code => value.cell == code) }

fn Rule.named(self) -> List<Field> {
  match @test {
    :at_least(:field(other)) | :at_most(:field(other)) => [@field, other]
    :unique(further) => [@field] + further
    else => [@field]
  }
}

fn Rule.skips(self, sample: Sample) -> Bool {
  if @when is some((field, codes)) and not codes.has(sample.value(field)) { return true }
  if @named().any(field => sample.value(field).cell is none) { return true }
  if sample.value(@field).cell == "" and @test is not :required { return true }
  @test is :at_least(_) | :at_most(_) and @named().any(field => {
    cell = sample.value(field).cell
    cell == "" or (field is :deck and cell == "N")
  })
}

fn Side.hundredths(self, sample: Sample) -> Int? {
  match self {
    :limit(limit) => limit.hundredths
    :field(field) => sample.value(field).hundredths
  }
}

// If the record fails, this returns what its finding has to mention.
fn Rule.failure(self, sample: Sample, earlier: [Sample]) -> Text? {
  value = sample.value(@field)
  match @test {
    :required => if value.cell == "" { "required" } else { none }
    :one_of(codes) => if codes.has(value) { none } else { "one of" }
    :at_least(side) | :at_most(side) => {
      if (value.hundredths, side.hundredths(sample)) is (some(own), some(bound)) {
        if own == bound or (own > bound) == (@test is :at_least(_)) { return none }
      }

      :field(other) = side else return side.text()
      "{other.name}, which is \"{sample.value(other).cell else panic("it would be skipped")}\""
    }
    :unique(_) => {
      first = try earlier.find_where(other => {
        is_same = @named().all(field => other.value(field).cell == sample.value(field).cell)
        is_same and other.length == sample.length and not @skips(other)
      })

      "first on line {first + 1} "
    }
  }
}

data Counts { failed: Int = 0, passed: Int = 0, skipped: Int = 0 }

// The upper limits only keep the tests quick.
type Rules = List<Rule> where 1 <= it.size <= 5
type Samples = List<Sample> where it.size <= 10

test "checks only add to a run, and add what the model does" (rules: Rules, samples: Samples)
    with scenarios {
  input = samples.map(sample => sample.line()).join("")
  plain = run_nbi(input, layout_table)
  checked = run_nbi(input, layout_table, checks_table(rules))
  (plain_report, report) = (plain.stderr.lines(), checked.stderr.lines())

  var rows: List<Text> = [plain.stdout.lines()[0]], next = 0, suspect = 0
  var counts = List.filled(rules.size, Counts {})
  for index, sample in samples {
    start = "line {index + 1}: "
    for finding in plain_report.filter(line => line.starts_with(start)) {
      expect report[next] == finding
      next += 1
    }

    if sample.length is :malformed { continue }
    (cells, some(named)) = plain.stdout.lines()[rows.size].cut_last(',') else panic("no commas")
    var suspects = Field.all.filter(field => named.split(';').any(name => name == field.name))
    for at, rule in rules {
      if rule.skips(sample) {
        counts[at].skipped += 1
      } else if rule.failure(sample, samples[..index]) is some(mention) {
        expect report[next].starts_with("{start}{rule.field.name} (")
        expect report[next].contains(mention) and report[next].ends_with(" (check {at + 1})")
        next += 1
        counts[at].failed += 1
        suspects.push(rule.field)
      } else {
        counts[at].passed += 1
      }
    }

    names = Field.all.filter(field => suspects.has(field)).map(field => field.name)
    rows.push("{cells},{names.join(";")}")
    if not suspects.is_empty() { suspect += 1 }
  }

  notes = plain_report.filter(line => line.cut(':').0 is "note" | "mixed lengths")
  var ending = notes.map(note => "{note}")
  for at, Counts { failed, passed, skipped } in counts {
    ending.push("check {at + 1}: {failed} failed, {passed} passed, {skipped} skipped")
  }

  converted = rows.size - 1
  summary = "{converted} converted ({suspect} suspect), {samples.size - converted} malformed"
  ending.push("{samples.size.with_noun("line", "lines")} read: {summary}")
  expect report[next..].join("\n") == ending.join("\n")
  expect checked.stdout == rows.join("\n") + "\n"
}

fn row_and_findings(ran: CommandResult, line_number: Int) -> List<Str> {
  ran.stdout.lines().filter(row => row.starts_with("{line_number},"))
    + ran.stderr.lines().filter(finding => finding.starts_with("line {line_number}: "))
}

test "no line changes the row or findings of a line of another length" (
  rules: Rules,
  samples: Samples,
  kept: Length,
) with scenarios {
  // Each record comes at its own length and then at the one that's kept, so that their cells match.
  lines = samples + samples.map(sample => Sample { ..sample, length: kept })
  mixed = lines.map(sample => sample.line()).join("")
  emptied = lines.map(sample => if sample.length == kept { sample.line() } else { "\n" }).join("")
  together = run_nbi(mixed, layout_table, checks_table(rules))
  alone = run_nbi(emptied, layout_table, checks_table(rules))
  for index, sample in lines {
    if sample.length == kept {
      expect row_and_findings(together, index + 1) == row_and_findings(alone, index + 1)
    }
  }
}

// Each failure's finding ends with its check, and the rest may quote what's written.
fn without_wording(report: Str) -> List<Text> {
  report.lines().map(line => {
    (finding, some(check)) = line.cut_text(" (check ") else return "{line}"
    (record_and_field, _) = finding.cut('(')
    "{record_and_field}(check {check}"
  })
}

test "checks take a no_value code for a blank" (rules: Rules, samples: Samples, codes: Codes)
    with scenarios {
  // The deck gets no codes, since a blank rating would have a finding of its own.
  var coded_table = "{layout_table.lines()[0]},no_value\n", input = "", blanked = ""
  for at, field in Field.all {
    coded_table += "{layout_table.lines()[at + 1]},{if field is :deck { "" } else { codes.text }}\n"
  }

  for sample in samples {
    for field in Field.all {
      value = sample.value(field)
      input += value.written
      is_coded = field is not :deck and codes.has(value)
      blanked += if is_coded { " ".repeat(value.written.size) } else { value.written }
    }

    input += sample.ending()
    blanked += sample.ending()
  }

  coded = run_nbi(input, coded_table, checks_table(rules))
  plain = run_nbi(blanked, layout_table, checks_table(rules))
  expect coded.stdout == plain.stdout
  expect without_wording(coded.stderr) == without_wording(plain.stderr)
}
