// What one line of the input comes to. Only a check for duplicates depends on other lines, and just
// on those of the same length, so a malformed one can't disturb the good ones after it.
import ./checks { Check, all_suit }
import ./layout { Column, Layout }
import ./line { Line }
import ./record { Record }
import ./report
import ./verdict { Seen, Verdict }

// `row` is none for a malformed line. `messages` are the line's part of the report. A row has a
// verdict from each check, and a malformed line has none.
pub data Outcome { row: List<Text>?, messages: List<Text>, verdicts: List<Verdict> = [] }

pub fn Outcome.new(
  line_number: Int,
  line: Line,
  layout: Layout,
  lengths: [Column],
  checks: [Check],
  edit seen: [Seen],
) -> Outcome {
  proved require every length in lengths { layout.fits_in(length) }
  proved require all_suit(checks, layout), seen.size == checks.size

  // A panic here would lose all the lines after this one.
  claim never panics

  // A line of the right length becomes a row, and any other is reported as malformed.
  claim (result.row is not none) == lengths.any(length => length == line.length)
  claim if result.row is none {
    result.messages is [message] and message.starts_with("line {line_number}: malformed")
  }

  // The checks never see a malformed line, and each of them judges every other.
  claim if result.row is none { result.verdicts.size == 0 and identical(seen, old seen) }
  claim if record.read_cells(line, layout, lengths) is some(cells) {
    converted = Record { line_number, line, cells }
    result.verdicts.size == checks.size and every at, check in checks {
      verdict.is_right(result.verdicts[at], check, layout, converted, (old seen)[at])
        and verdict.remembers(check, converted, result.verdicts[at], (old seen)[at], seen[at])
    }
  }

  // The checks only add: to the last cell of the row, and after the other findings.
  claim if record.read_cells(line, layout, lengths) is some(cells) {
    converted = Record { line_number, line, cells }
    verdicts = result.verdicts
    failed = verdict.failed_fields(checks, verdicts)
    result.row == record.csv_row(line_number, layout, cells, failed)
      and result.messages
        == report.findings(converted, layout)
          + report.check_findings(converted, layout, checks, verdicts)
  }

  // The harm would be a mismatch that's converted in silence.
  claim every field in layout.fields {
    if record.read_cells(line, layout, lengths) is some(cells)
        and (field.item is "58" | "59" | "60" | "62"
          or (field.item == "61"
            and not field.no_value.has(record.trimmed_at(line, field.columns))))
        and record.is_mismatch(line, layout, field) {
      name = report.record_name(Record { line_number, line, cells }, layout)
      any message in result.messages { report.opens_with(message, name, field) }
    }
  }

  // Or ratings that no structure could have, whatever the type and the codes are.
  claim if layout.design is not none and result.messages.size == 0 {
    record.fits_some_type(line, layout)
  }

  // Another would be a failure that leaves its record with nothing to report.
  claim if result.messages.size == 0 {
    every one in result.verdicts { one is not :failed(_) }
  }

  cells = record.read_cells(line, layout, lengths)
    else return Outcome { row: none, messages: [report.malformed(line_number, line, lengths)] }

  converted = Record { line_number, line, cells }
  verdicts = verdict.judge_all(checks, layout, converted, edit seen)
  messages =
    report.findings(converted, layout) + report.check_findings(converted, layout, checks, verdicts)
  row = record.csv_row(line_number, layout, cells, verdict.failed_fields(checks, verdicts))
  Outcome { row, messages, verdicts }
}
