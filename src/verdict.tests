// These tests run the real main with a table of checks.
import server/scenarios { CommandResult, run_command, write_file }
import ./main

const layout_table = """
  item,heading,start,end,decimals
  1,state,1,2,
  8,id,3,6,
  5A,rec,7,7,
  43B,type,8,9,
  58,deck,10,10,
  59,sup,11,11,
  60,sub,12,12,
  62,cul,13,13,
  27,built,14,17,
  48,span,18,21,2
  49,length,22,25,1
  """

const headings = "line,state,id,rec,type,deck,sup,sub,cul,built,span,length,suspect_fields\n"
const header = "field,test,value\n"

fn run_checks(checks_table: Str, records: [Text]) -> CommandResult {
  var ran = CommandResult {}
  scenarios.run(main.main, autostart: false, () => {
    write_file("t.csv", layout_table)
    write_file("c.csv", checks_table)
    ran = run_command("--layout t.csv --checks c.csv", input: records.join("\n"))
  })

  ran
}

test "failures follow the other findings, and each field is named once" with scenarios {
  rows = "length,one_of,7.0\ndeck,one_of,8;9\nstate,required,\ndeck,one_of,N\n"
  expect run_checks(header + rows, ["  00011027777196512000355", "short"]) == CommandResult {
    exit_code: 1,
    stdout: "{headings}1,,0001,1,02,7,7,7,7,1965,12.00,35.5,state;deck;cul;length\n",
    stderr: """
      line 1, structure "0001": cul (item 62, column 13) is "7", but a structure that isn't a culvert should have N
      line 1, structure "0001": length (item 49, columns 22-25) is "0355", but it should be one of "7.0"; its cell is 35.5 (check 1)
      line 1, structure "0001": deck (item 58, column 10) is "7", but it should be one of "8", "9" (check 2)
      line 1, structure "0001": state (item 1, columns 1-2) is blank, but it's required (check 3)
      line 1, structure "0001": deck (item 58, column 10) is "7", but it should be one of "N" (check 4)
      line 2: malformed, not converted: it has 5 columns, but a record has 25 or 432
      check 1: 1 failed, 0 passed, 0 skipped
      check 2: 1 failed, 0 passed, 0 skipped
      check 3: 1 failed, 0 passed, 0 skipped
      check 4: 1 failed, 0 passed, 0 skipped
      2 lines read: 1 converted (1 suspect), 1 malformed

      """,
  }
}

test "a code is matched as the CSV shows it" with scenarios {
  (row, exit_code) = each(
    ("type,one_of,02", 0),
    ("type,one_of,2", 1),
    ("length,one_of,35.5", 0),
    ("length,one_of,0355;35.50", 1),
    ("cul,one_of,n", 1),
  )
  expect run_checks(header + row, ["060001102777N196512000355"]).exit_code == exit_code
}

test "a cell that was left empty isn't reported again" with scenarios {
  rows = "length,required,\nbuilt,required,\nlength,one_of,1.0\nbuilt,one_of,1\n"
  ran = run_checks(header + rows, ["060001102777N19\t5120003O5"])
  expect ran.exit_code == 1 and not ran.stderr.contains("(check")
  for number in 1..=4 {
    expect ran.stderr.contains("check {number}: 0 failed, 0 passed, 1 skipped\n")
  }
}

test "a check skips a record whose when cell is none of its codes" with scenarios {
  records = ["1", "2", "3", " ", "\t"].map(rec => "060001{rec}02777N19651200    ")
  ran = run_checks("field,test,value,when\nlength,required,,rec=1;2", records)
  expect ran.stdout.lines()[1..].map(row => row.ends_with(",length"))
    == [true, true, false, false, false]
  expect ran.stderr.contains("check 1: 2 failed, 0 passed, 3 skipped\n")
}

test "a check that never ran has its line, between the notes and the summary" with scenarios {
  expect run_checks("{header}id,required,", ["short"]).stderr.lines()[1..] == [
    "note: if this file's records have another length, give it with --record-length",
    "check 1: 0 failed, 0 passed, 0 skipped",
    "1 line read: 0 converted (0 suspect), 1 malformed",
  ]
}

test "a bad table of checks stops the run before any output" with scenarios {
  (rows, message) = each(
    ("", "it lists no checks"),
    ("id,required,\nlenght,required,\n", `the layout has no heading "lenght", on line 3`),
  )
  expect run_checks(header + rows, ["060001102777N196512000355"])
    == CommandResult { exit_code: 2, stderr: "nbi: can't use the checks: {message}\n" }
}
