// The checks that compare numbers, `at_least` and `at_most`.
import server/scenarios { CommandResult }
import ./helpers {
  bridge_headings, bridge_table, checks_header, layout_header, run_nbi, when_header,
}

test "a span may equal its structure's length, but not exceed it" with scenarios {
  records: List<Text> = [
    "060001102777N196535500355",
    "060002102777N196535510355",
    "060003102777N196509000100",
    "060004102777N19651200    ",
    "060005102777N1965120003O5",
  ]
  checks = "{checks_header}span,at_most,length"
  expect run_nbi(records.join("\n"), bridge_table, checks) == CommandResult {
    exit_code: 1,
    stdout: bridge_headings + """
      1,06,0001,1,02,7,7,7,N,1965,35.50,35.5,
      2,06,0002,1,02,7,7,7,N,1965,35.51,35.5,span
      3,06,0003,1,02,7,7,7,N,1965,9.00,10.0,
      4,06,0004,1,02,7,7,7,N,1965,12.00,,
      5,06,0005,1,02,7,7,7,N,1965,12.00,,length

      """,
    stderr: """
      line 2, structure "0002": span (item 48, columns 18-21) is "3551", but it should be a number that's at most length, which is "35.5"; its cell is 35.51 (check 1)
      line 5, structure "0005": length (item 49, columns 22-25) is "03O5", but a number should be right-aligned digits; its cell is left empty
      check 1: 1 failed, 2 passed, 2 skipped
      5 lines read: 5 converted (2 suspect), 0 malformed

      """,
  }
}

test "a blank isn't zero, and a zero isn't blank" with scenarios {
  checks = "{when_header}length,required,,rec=1\nlength,at_least,6.1,"
  records: List<Text> = [
    "060001102777N19651200    ",
    "060002102777N196512000000",
    "060003102777N196512000061",
    "060004202    19651200    ",
    "060005102777N1965120061  ",
  ]
  ran = run_nbi(records.join("\n"), bridge_table, checks)
  expect ran.exit_code == 1 and ran.stdout == bridge_headings + """
    1,06,0001,1,02,7,7,7,N,1965,12.00,,length
    2,06,0002,1,02,7,7,7,N,1965,12.00,0.0,length
    3,06,0003,1,02,7,7,7,N,1965,12.00,6.1,
    4,06,0004,2,02,,,,,1965,12.00,,
    5,06,0005,1,02,7,7,7,N,1965,12.00,,length

    """
  expect ran.stderr.contains("check 1: 1 failed, 2 passed, 2 skipped\n")
  expect ran.stderr.contains("check 2: 1 failed, 1 passed, 3 skipped\n")
}

test "years and ratings are compared, and a rating that fits isn't a mismatch" with scenarios {
  records: List<Text> = [
    "060001102477N296512000355",
    "060002119NNN6196512000355",
    "0600031193NN6196512000355",
    "060004102577719X512000355",
  ]
  checks = "{checks_header}built,at_most,2027\ndeck,at_least,5"
  expect run_nbi(records.join("\n"), bridge_table, checks) == CommandResult {
    exit_code: 1,
    stdout: bridge_headings + """
      1,06,0001,1,02,4,7,7,N,2965,12.00,35.5,deck;built
      2,06,0002,1,19,N,N,N,6,1965,12.00,35.5,
      3,06,0003,1,19,3,N,N,6,1965,12.00,35.5,deck
      4,06,0004,1,02,5,7,7,7,19X5,12.00,35.5,cul;built

      """,
    stderr: """
      line 1, structure "0001": built (item 27, columns 14-17) is "2965", but it should be a number that's at most 2027 (check 1)
      line 1, structure "0001": deck (item 58, column 10) is "4", but it should be a number that's at least 5 (check 2)
      line 3, structure "0003": deck (item 58, column 10) is "3", but a culvert should have N
      line 3, structure "0003": deck (item 58, column 10) is "3", but it should be a number that's at least 5 (check 2)
      line 4, structure "0004": cul (item 62, column 13) is "7", but a structure that isn't a culvert should have N
      line 4, structure "0004": built (item 27, columns 14-17) is "19X5", but it should be a number that's at most 2027 (check 1)
      check 1: 2 failed, 2 passed, 0 skipped
      check 2: 2 failed, 1 passed, 1 skipped
      4 lines read: 4 converted (3 suspect), 0 malformed

      """,
  }
}

test "neither a code nor a limit is rounded" with scenarios {
  checks = "{checks_header}state,one_of,6;08\nlength,at_most,35.49999999999999999999"
  records: List<Text> = [
    "060001102777N196512000354",
    "080002102777N196512000355",
    "  0003102777N196512000354",
  ]
  ran = run_nbi(records.join("\n"), bridge_table, checks)
  expect ran.exit_code == 1 and ran.stdout == bridge_headings + """
    1,06,0001,1,02,7,7,7,N,1965,12.00,35.4,state
    2,08,0002,1,02,7,7,7,N,1965,12.00,35.5,length
    3,,0003,1,02,7,7,7,N,1965,12.00,35.4,

    """
  expect ran.stderr.contains("at most 35.49999999999999999999; its cell is 35.5 (check 2)\n")
}

test "text that isn't a number fails a comparison, unless the other side is blank or N"
    with scenarios {
  built = each("N   ", "12.5", "-125", "1 25")
  (row, counts) = each(
    ("built,at_least,0", "1 failed, 0 passed, 0 skipped"),
    ("deck,at_most,built", "1 failed, 0 passed, 0 skipped"),
    ("built,at_least,built", "1 failed, 0 passed, 0 skipped"),
    ("built,at_least,cul", "0 failed, 0 passed, 1 skipped"),
    ("length,at_least,built", "0 failed, 0 passed, 1 skipped"),
  )
  ran = run_nbi("060001102777N{built}1200    ", bridge_table, checks_header + row)
  expect ran.stderr.contains("check 1: {counts}\n")
}

const numbered_table = "{layout_header}48,48,1,3,1\n49,49,4,6,1\n"

test "a limit that's also a heading stops the run before any output" with scenarios {
  checks = "{checks_header}48,required,\n48,at_most,49\n"
  expect run_nbi("300100\n", numbered_table, checks) == CommandResult {
    exit_code: 2,
    stderr: """
      nbi: can't use the checks: "49" is both a number and a heading of the layout (rename the heading, or write 49.0 for the number), on line 3

      """,
  }
}

test "a heading that's a number works anywhere but as a limit" with scenarios {
  checks = "{checks_header}48,at_most,49.0\n48,unique,49\n49,at_least,6\n"
  ran = run_nbi("300100\n600900\n300900\n", numbered_table, checks)
  expect ran.exit_code == 1 and ran.stderr.contains("check 1: 1 failed, 2 passed, 0 skipped")
  expect ran.stdout == "line,48,49,suspect_fields\n1,30.0,10.0,\n2,60.0,90.0,48\n3,30.0,90.0,\n"
}
