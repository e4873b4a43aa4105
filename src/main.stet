// The command: it reads records a line at a time, and writes the CSV and the report as it goes.
import cli
import csv
import io
import system
import ./checks { Check }
import ./input { next_line }
import ./layout { Column, Layout }
import ./line { Line }
import ./outcome { Outcome }
import ./report
import ./tables
import ./totals { Tally, Totals }
import ./verdict { Seen }

const exit_findings: u8 = 1
const exit_trouble: u8 = 2

// Converts fixed-width National Bridge Inventory records to CSV on standard output, and reports
// suspect records on standard error. Exits with 1 if there are any, or if the table lists a rating
// but lacks another or the type, and with 2 if it can't finish.
data Options {
  file: cli.FileOrDash?,   // the records; standard input if left out
  layout: cli.File?,       // use this table of columns and decimals, in place of the built-in one
  checks: cli.File?,       // also run this table's checks on every record
  record_length: Column?,  // the number of columns in every record
  print_layout: Bool,      // print the built-in table, to start your own from
}

Options is cli.Cli {
  file as "FILE", layout as "--layout TABLE", checks as "--checks TABLE"
}

// A run that couldn't finish.
type Trouble { message: Text }

fn main() -> u8 {
  options = cli.read<Options>("nbi", reject_repeats: true) catch e { return cli.report(e) }
  run(options) catch e {
    message = match e {
      Trouble(trouble) => trouble.message
      io.Error(reason) => "{reason}"
    }

    io.report(exit_trouble, "nbi: {system.unquoted_line(message)}")
  }
}

fn run(options: Options) -> u8 {
  // A run that finishes exits with 0 if no line had anything to report, all the lines had one
  // length, and its layout lists either the type and all four ratings, or none of the four.
  // Otherwise it exits with 1.
  claim if succeeds {
    table_passes = every convert(_, used, _, _) returned _ { lists_all_ratings_or_none(used) }
    result == if nothing_was_found() and lengths_agree() and table_passes { 0 } else { 1 }
  }

  // It can't get there by skipping the conversion, or by using a table that wasn't asked for.
  claim if succeeds and not options.print_layout {
    convert_lines.calls.size == 1 and convert_lines returned _
  }

  claim before Outcome.new(_, _, used, _, _, _) {
    if options.layout is some(file) {
      last read_layout(file) returned asked and used == asked
    } else {
      last layout.guide returned built_in and used == built_in
    }
  }

  claim before Outcome.new(_, _, _, _, applied, _) {
    if options.checks is some(file) {
      last read_checks(file, _) returned asked and applied == asked
    } else {
      applied.size == 0
    }
  }

  if options.print_layout {
    io.with_stdout(add => add(layout.guide_table))
    return 0
  }

  chosen = if options.layout is some(file) { read_layout(file) } else { layout.guide() }
  lengths = record_lengths(chosen, options.record_length)
  own_checks: List<Check> = if options.checks is some(file) {
    read_checks(file, chosen)
  } else {
    []
  }

  totals = convert(io.reader_or_stdin(options.file?.path()), chosen, lengths, own_checks)
  ending = report.notes(chosen, totals) + report.check_lines(totals) + [report.summary(totals)]
  write_report(ending.join("\n"))
  if totals.is_clean() and not chosen.has_incomplete_ratings() { 0 } else { exit_findings }
}

spec fn nothing_was_found() -> Bool {
  every Outcome.new returned outcome { outcome.messages.size == 0 }
}

spec fn lengths_agree() -> Bool {
  every Line.new returned one {
    every Line.new returned other { one.length == other.length }
  }
}

spec fn are_tallied(totals: Totals) -> Bool {
  every at, tally in totals.tallies {
    tally.failed + tally.passed + tally.skipped == totals.converted
      and tally.failed
        == Outcome.new.calls.count(call => call.result?.verdicts.get(at) is some(:failed(_)))
      and tally.passed
        == Outcome.new.calls.count(call => call.result?.verdicts.get(at) is some(:passed))
  }
}

spec fn lists(used: Layout, item: Str) -> Bool {
  any field in used.fields { field.item == item }
}

spec fn lists_all_ratings_or_none(used: Layout) -> Bool {
  (deck, superstructure) = (lists(used, "58"), lists(used, "59"))
  (substructure, culvert) = (lists(used, "60"), lists(used, "62"))
  has_type = lists(used, "43") or lists(used, "43B")
  if deck or superstructure or substructure or culvert {
    deck and superstructure and substructure and culvert and has_type
  }
}

fn read_layout(file: cli.File) -> Layout {
  layout.parse(io.read_text(file.path())) catch tables.Invalid(invalid) {
    fail Trouble { message: "can't use the layout: {invalid.message}" }
  }
}

fn read_checks(file: cli.File, chosen: Layout) -> List<Check> {
  claim if succeeds { checks.all_suit(result, chosen) }

  checks.parse(io.read_text(file.path()), chosen) catch tables.Invalid(invalid) {
    fail Trouble { message: "can't use the checks: {invalid.message}" }
  }
}

fn record_lengths(chosen: Layout, requested: Column?) -> List<Column> {
  // No field reaches past the end of a line that's accepted.
  claim if succeeds {
    every length in result { chosen.fits_in(length) }
  }

  length = requested else return chosen.record_lengths()
  last = chosen.last_column()
  if length < last {
    fail Trouble { message: "--record-length is {length}, but the layout reaches column {last}" }
  }

  [length]
}

fn convert(
  take input: io.Reader,
  chosen: Layout,
  lengths: [Column],
  own_checks: [Check],
) -> Totals {
  proved require every length in lengths { chosen.fits_in(length) }
  proved require checks.all_suit(own_checks, chosen)

  var totals = Totals {}
  io.with_stdout(add => {
    write_row(chosen.headings(), add)
    totals = convert_lines(edit input, chosen, lengths, own_checks, add)
  })

  totals
}

fn convert_lines(
  edit input: io.Reader,
  chosen: Layout,
  lengths: [Column],
  own_checks: [Check],
  add: fn([u8]) fails io.Error,
) -> Totals {
  proved require every length in lengths { chosen.fits_in(length) }
  proved require checks.all_suit(own_checks, chosen)

  // Every line is read, and gets one outcome, under its own number and from its own bytes.
  claim if succeeds { last io.Reader.read_line returned none }
  claim if succeeds { Outcome.new.calls.size == io.Reader.read_line.calls.size - 1 }
  claim before Line.new(bytes) {
    last io.Reader.read_line returned some(read) and bytes == read
  }

  claim before Outcome.new(number, line, used, accepted, applied, _) {
    number == io.Reader.read_line.calls.size
      and last Line.new returned made
      and line == made
      and used == chosen
      and accepted == lengths
      and applied == own_checks
  }

  // Its row and its messages are written, and nothing else is.
  claim after Outcome.new returned outcome {
    if succeeds and outcome.row is some(row) { write_row(row, _) returned _ }
  }

  claim after Outcome.new returned outcome {
    if succeeds and outcome.messages.size > 0 {
      any write_report(text) returned _ { text == outcome.messages.join("\n") }
    }
  }

  claim before write_row(row, _) { last Outcome.new returned outcome and outcome.row == row }
  claim before write_report(text) {
    last Outcome.new returned outcome and text == outcome.messages.join("\n")
  }

  // The totals are right, and so a run is clean only if no line had anything to report.
  claim if succeeds {
    result.converted + result.malformed == Outcome.new.calls.size
  }

  claim if succeeds { result.converted == write_row.calls.size }
  claim if succeeds { result.suspect + result.malformed == write_report.calls.size }
  claim if succeeds {
    (result.suspect == 0 and result.malformed == 0) == nothing_was_found()
  }

  claim if succeeds and result.malformed == 0 { (result.first_unlike is none) == lengths_agree() }

  // Each check has counted every converted record once, under the verdict that it gave.
  claim if succeeds {
    result.tallies.size == own_checks.size and are_tallied(result)
  }

  var totals = Totals { tallies: List.filled(own_checks.size, Tally {}) }
  var seen = List.filled(own_checks.size, Seen())
  while next_line(edit input) is some(bytes) {
    invariant totals.converted + totals.malformed == io.Reader.read_line.calls.size
    invariant if totals.malformed == 0 and totals.first_unlike is none {
      every Line.new returned earlier {
        totals.first is some(first) and earlier.length == first.length
      }
    }

    invariant if totals.first is some(first) {
      any Line.new returned earlier { earlier.length == first.length }
    }

    invariant if totals.first_unlike is not none { not lengths_agree() }
    invariant totals.tallies.size == own_checks.size and are_tallied(totals)

    line = Line(bytes)
    Outcome { row, messages, verdicts } =
      Outcome(totals.lines() + 1, line, chosen, lengths, own_checks, edit seen)
    if row is some(cells) {
      totals.add_record(line.length, is_suspect: not messages.is_empty())
      totals.add_verdicts(verdicts)
      write_row(cells, add)
    } else {
      totals.add_malformed()
    }

    if not messages.is_empty() { write_report(messages.join("\n")) }
  }

  totals
}

fn write_row(cells: [Text], add: fn([u8]) fails io.Error) {
  var writer = csv.Writer.for_programs(',', line_ending: :lf)
  writer.write_row(cells)
  add(writer.take_text())
}

// The report is half of the result, so this can't ignore a failed write as io.print_error does.
fn write_report(lines: Str) {
  claim if succeeds {
    any Stderr.write(bytes) returned answer { answer is :done and bytes == lines.bytes + "\n" }
  }

  if Stderr.write("{lines}\n") is not :done { fail Trouble { message: "the report is incomplete" } }
}
