// What all the user's checks share, and the tests `required` and `one_of`.
import server/scenarios { CommandResult }
import ./helpers {
  bridge_headings, bridge_table, checks_header, example_checks, id_table, record_with, run_nbi,
  when_header,
}

test "failures follow the other findings, and each field is named once" with scenarios {
  rows = "length,one_of,7.0\ndeck,one_of,8;9\nstate,required,\ndeck,one_of,N\n"
  records = ["  00011027777196512000355", "short"]
  expect run_nbi(records.join("\n"), bridge_table, checks_header + rows) == CommandResult {
    exit_code: 1,
    stdout: "{bridge_headings}1,,0001,1,02,7,7,7,7,1965,12.00,35.5,state;deck;cul;length\n",
    stderr: """
      line 1, structure "0001": cul (item 62, column 13) is "7", but a structure that isn't a culvert should have N
      line 1, structure "0001": length (item 49, columns 22-25) is "0355", but it should be one of "7.0"; its cell is 35.5 (check 1)
      line 1, structure "0001": deck (item 58, column 10) is "7", but it should be one of "8", "9" (check 2)
      line 1, structure "0001": state (item 1, columns 1-2) is blank, but it's required (check 3)
      line 1, structure "0001": deck (item 58, column 10) is "7", but it should be one of "N" (check 4)
      line 2: malformed, not converted: it has 5 columns, but a record has 25 or 432
      check 1: 1 failed, 0 passed, 0 skipped
      check 2: 1 failed, 0 passed, 0 skipped
      check 3: 1 failed, 0 passed, 0 skipped
      check 4: 1 failed, 0 passed, 0 skipped
      2 lines read: 1 converted (1 suspect), 1 malformed

      """,
  }
}

test "a code is matched as the CSV shows it" with scenarios {
  (row, exit_code) = each(
    ("type,one_of,02", 0),
    ("type,one_of,2", 1),
    ("length,one_of,35.5", 0),
    ("length,one_of,0355;35.50", 1),
    ("cul,one_of,n", 1),
  )
  expect run_nbi("060001102777N196512000355", bridge_table, checks_header + row).exit_code
    == exit_code
}

test "a cell that was left empty isn't reported again" with scenarios {
  rows = "length,required,\nbuilt,required,\nlength,one_of,1.0\nbuilt,one_of,1\n"
  ran = run_nbi("060001102777N19\t5120003O5", bridge_table, checks_header + rows)
  expect ran.exit_code == 1 and not ran.stderr.contains("(check")
  for number in 1..=4 {
    expect ran.stderr.contains("check {number}: 0 failed, 0 passed, 1 skipped\n")
  }
}

test "a check skips a record whose when cell is none of its codes" with scenarios {
  records = ["1", "2", "3", " ", "\t"].map(rec => "060001{rec}02777N19651200    ")
  checks = "{when_header}length,required,,rec=1;2"
  ran = run_nbi(records.join("\n"), bridge_table, checks)
  expect ran.stdout.lines()[1..].map(row => row.ends_with(",length"))
    == [true, true, false, false, false]
  expect ran.stderr.contains("check 1: 2 failed, 0 passed, 3 skipped\n")
}

test "when takes one condition, so what looks like a second is a code" with scenarios {
  layout_table = "{id_table}5A,record_type,5,5,\n20,toll,6,6,\n22,owner,7,8,\n"
  checks = "{when_header}owner,required,,record_type=1;toll=3\n"
  ran = run_nbi("000113  \n000211  \n000323  \n00041301\n", layout_table, checks)
  expect ran.exit_code == 1 and ran.stdout == """
    line,id,record_type,toll,owner,suspect_fields
    1,0001,1,3,,owner
    2,0002,1,1,,owner
    3,0003,2,3,,
    4,0004,1,3,01,

    """
  expect ran.stderr.contains("check 1: 2 failed, 1 passed, 1 skipped\n")
}

test "a check that never ran has its line, between the notes and the summary" with scenarios {
  checks = "{checks_header}id,required,"
  expect run_nbi("short", bridge_table, checks).stderr.lines()[1..] == [
    "note: if this file's records have another length, give it with --record-length",
    "check 1: 0 failed, 0 passed, 0 skipped",
    "1 line read: 0 converted (0 suspect), 1 malformed",
  ]
}

test "a bad table of checks stops the run before any output" with scenarios {
  (rows, message) = each(
    ("", "it lists no checks"),
    ("id,required,\nlenght,required,\n", `the layout has no heading "lenght", on line 3`),
    (
      "id,required,\nspan,at_most,lenght\n",
      `"lenght" is neither a number nor a heading of the layout, on line 3`,
    ),
  )
  expect run_nbi("060001102777N196512000355", bridge_table, checks_header + rows)
    == CommandResult { exit_code: 2, stderr: "nbi: can't use the checks: {message}\n" }
}

test "a file that passes a check of every kind exits with 0" with scenarios {
  rows =
    "id,required,\nid,unique,state;rec\nbuilt,at_least,1800\nspan,at_most,length\nrec,one_of,1; 2"
  records = ["060001102777N196512000355", "060002119NNN6180012000355"]
  ran = run_nbi(records.join("\n"), bridge_table, checks_header + rows)
  expect ran.exit_code == 0 and ran.stdout == bridge_headings + """
    1,06,0001,1,02,7,7,7,N,1965,12.00,35.5,
    2,06,0002,1,19,N,N,N,6,1800,12.00,35.5,

    """
  counts = List.filled_by(5, at => "check {at + 1}: 0 failed, 2 passed, 0 skipped\n").join("")
  expect ran.stderr == "{counts}2 lines read: 2 converted (0 suspect), 0 malformed\n"
}

fn culvert(id: Str, minutes: Str, span: Str) -> Text {
  record_with([
    (1, "014"),
    (18, id),
    (19, "1"),
    (132, minutes),
    (203, "19"),
    (218, span),
    (223, "000355"),
    (259, "NNN87"),
  ])
}

test "the example's checks catch a duplicate, 75 minutes and a span that's too long"
    with scenarios {
  records = [
    culvert("1", minutes: "27", span: "00355"),
    culvert("1", minutes: "27", span: "00120"),
    culvert("2", minutes: "75", span: "00120"),
    culvert("3", minutes: "59", span: "00356"),
  ]
  expect run_nbi(records.join("\n")).exit_code == 0
  ran = run_nbi(records.join("\n"), checks: example_checks)
  expect ran.exit_code == 1 and ran.stderr == """
    line 2, structure "1": structure_number (item 8, columns 4-18) is "              1", but it should be unique among records with the same state_code, record_type; it was first on line 1 (check 1)
    line 3, structure "2": latitude_minutes (item 16, columns 132-133) is "75", but it should be a number that's at most 59 (check 2)
    line 4, structure "3": longest_span_m (item 48, columns 218-222) is "00356", but it should be a number that's at most structure_length_m, which is "35.5"; its cell is 35.6 (check 3)
    check 1: 1 failed, 3 passed, 0 skipped
    check 2: 1 failed, 3 passed, 0 skipped
    check 3: 1 failed, 3 passed, 0 skipped
    4 lines read: 4 converted (3 suspect), 0 malformed

    """
}
