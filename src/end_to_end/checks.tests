// The user's own checks.
import server/scenarios { CommandResult }
import ./helpers { checks_header, run_nbi, when_header }

const layout_table = """
  item,heading,start,end,decimals
  1,state,1,2,
  8,id,3,6,
  5A,rec,7,7,
  43B,type,8,9,
  58,deck,10,10,
  59,sup,11,11,
  60,sub,12,12,
  62,cul,13,13,
  27,built,14,17,
  48,span,18,21,2
  49,length,22,25,1
  """

const headings = "line,state,id,rec,type,deck,sup,sub,cul,built,span,length,suspect_fields\n"

test "failures follow the other findings, and each field is named once" with scenarios {
  rows = "length,one_of,7.0\ndeck,one_of,8;9\nstate,required,\ndeck,one_of,N\n"
  records = ["  00011027777196512000355", "short"]
  expect run_nbi(records.join("\n"), layout_table, checks_header + rows) == CommandResult {
    exit_code: 1,
    stdout: "{headings}1,,0001,1,02,7,7,7,7,1965,12.00,35.5,state;deck;cul;length\n",
    stderr: """
      line 1, structure "0001": cul (item 62, column 13) is "7", but a structure that isn't a culvert should have N
      line 1, structure "0001": length (item 49, columns 22-25) is "0355", but it should be one of "7.0"; its cell is 35.5 (check 1)
      line 1, structure "0001": deck (item 58, column 10) is "7", but it should be one of "8", "9" (check 2)
      line 1, structure "0001": state (item 1, columns 1-2) is blank, but it's required (check 3)
      line 1, structure "0001": deck (item 58, column 10) is "7", but it should be one of "N" (check 4)
      line 2: malformed, not converted: it has 5 columns, but a record has 25 or 432
      check 1: 1 failed, 0 passed, 0 skipped
      check 2: 1 failed, 0 passed, 0 skipped
      check 3: 1 failed, 0 passed, 0 skipped
      check 4: 1 failed, 0 passed, 0 skipped
      2 lines read: 1 converted (1 suspect), 1 malformed

      """,
  }
}

test "a code is matched as the CSV shows it" with scenarios {
  (row, exit_code) = each(
    ("type,one_of,02", 0),
    ("type,one_of,2", 1),
    ("length,one_of,35.5", 0),
    ("length,one_of,0355;35.50", 1),
    ("cul,one_of,n", 1),
  )
  expect run_nbi("060001102777N196512000355", layout_table, checks_header + row).exit_code
    == exit_code
}

test "a cell that was left empty isn't reported again" with scenarios {
  rows = "length,required,\nbuilt,required,\nlength,one_of,1.0\nbuilt,one_of,1\n"
  ran = run_nbi("060001102777N19\t5120003O5", layout_table, checks_header + rows)
  expect ran.exit_code == 1 and not ran.stderr.contains("(check")
  for number in 1..=4 {
    expect ran.stderr.contains("check {number}: 0 failed, 0 passed, 1 skipped\n")
  }
}

test "a check skips a record whose when cell is none of its codes" with scenarios {
  records = ["1", "2", "3", " ", "\t"].map(rec => "060001{rec}02777N19651200    ")
  checks = "{when_header}length,required,,rec=1;2"
  ran = run_nbi(records.join("\n"), layout_table, checks)
  expect ran.stdout.lines()[1..].map(row => row.ends_with(",length"))
    == [true, true, false, false, false]
  expect ran.stderr.contains("check 1: 2 failed, 0 passed, 3 skipped\n")
}

test "a check that never ran has its line, between the notes and the summary" with scenarios {
  checks = "{checks_header}id,required,"
  expect run_nbi("short", layout_table, checks).stderr.lines()[1..] == [
    "note: if this file's records have another length, give it with --record-length",
    "check 1: 0 failed, 0 passed, 0 skipped",
    "1 line read: 0 converted (0 suspect), 1 malformed",
  ]
}

test "a bad table of checks stops the run before any output" with scenarios {
  (rows, message) = each(
    ("", "it lists no checks"),
    ("id,required,\nlenght,required,\n", `the layout has no heading "lenght", on line 3`),
    (
      "id,required,\nspan,at_most,lenght\n",
      `"lenght" is neither a number nor a heading of the layout, on line 3`,
    ),
  )
  expect run_nbi("060001102777N196512000355", layout_table, checks_header + rows)
    == CommandResult { exit_code: 2, stderr: "nbi: can't use the checks: {message}\n" }
}

test "a span may equal its structure's length, but not exceed it" with scenarios {
  records: List<Text> = [
    "060001102777N196535500355",
    "060002102777N196535510355",
    "060003102777N196509000100",
    "060004102777N19651200    ",
    "060005102777N1965120003O5",
  ]
  checks = "{checks_header}span,at_most,length"
  expect run_nbi(records.join("\n"), layout_table, checks) == CommandResult {
    exit_code: 1,
    stdout: headings + """
      1,06,0001,1,02,7,7,7,N,1965,35.50,35.5,
      2,06,0002,1,02,7,7,7,N,1965,35.51,35.5,span
      3,06,0003,1,02,7,7,7,N,1965,9.00,10.0,
      4,06,0004,1,02,7,7,7,N,1965,12.00,,
      5,06,0005,1,02,7,7,7,N,1965,12.00,,length

      """,
    stderr: """
      line 2, structure "0002": span (item 48, columns 18-21) is "3551", but it should be a number that's at most length, which is "35.5"; its cell is 35.51 (check 1)
      line 5, structure "0005": length (item 49, columns 22-25) is "03O5", but a number should be right-aligned digits; its cell is left empty
      check 1: 1 failed, 2 passed, 2 skipped
      5 lines read: 5 converted (2 suspect), 0 malformed

      """,
  }
}

test "a blank isn't zero, and a zero isn't blank" with scenarios {
  checks = "{when_header}length,required,,rec=1\nlength,at_least,6.1,"
  records: List<Text> = [
    "060001102777N19651200    ",
    "060002102777N196512000000",
    "060003102777N196512000061",
    "060004202    19651200    ",
    "060005102777N1965120061  ",
  ]
  ran = run_nbi(records.join("\n"), layout_table, checks)
  expect ran.exit_code == 1 and ran.stdout == headings + """
    1,06,0001,1,02,7,7,7,N,1965,12.00,,length
    2,06,0002,1,02,7,7,7,N,1965,12.00,0.0,length
    3,06,0003,1,02,7,7,7,N,1965,12.00,6.1,
    4,06,0004,2,02,,,,,1965,12.00,,
    5,06,0005,1,02,7,7,7,N,1965,12.00,,length

    """
  expect ran.stderr.contains("check 1: 1 failed, 2 passed, 2 skipped\n")
  expect ran.stderr.contains("check 2: 1 failed, 1 passed, 3 skipped\n")
}

test "years and ratings are compared, and a rating that fits isn't a mismatch" with scenarios {
  records: List<Text> = [
    "060001102477N296512000355",
    "060002119NNN6196512000355",
    "0600031193NN6196512000355",
    "060004102577719X512000355",
  ]
  checks = "{checks_header}built,at_most,2027\ndeck,at_least,5"
  expect run_nbi(records.join("\n"), layout_table, checks) == CommandResult {
    exit_code: 1,
    stdout: headings + """
      1,06,0001,1,02,4,7,7,N,2965,12.00,35.5,deck;built
      2,06,0002,1,19,N,N,N,6,1965,12.00,35.5,
      3,06,0003,1,19,3,N,N,6,1965,12.00,35.5,deck
      4,06,0004,1,02,5,7,7,7,19X5,12.00,35.5,cul;built

      """,
    stderr: """
      line 1, structure "0001": built (item 27, columns 14-17) is "2965", but it should be a number that's at most 2027 (check 1)
      line 1, structure "0001": deck (item 58, column 10) is "4", but it should be a number that's at least 5 (check 2)
      line 3, structure "0003": deck (item 58, column 10) is "3", but a culvert should have N
      line 3, structure "0003": deck (item 58, column 10) is "3", but it should be a number that's at least 5 (check 2)
      line 4, structure "0004": cul (item 62, column 13) is "7", but a structure that isn't a culvert should have N
      line 4, structure "0004": built (item 27, columns 14-17) is "19X5", but it should be a number that's at most 2027 (check 1)
      check 1: 2 failed, 2 passed, 0 skipped
      check 2: 2 failed, 1 passed, 1 skipped
      4 lines read: 4 converted (3 suspect), 0 malformed

      """,
  }
}

test "neither a code nor a limit is rounded" with scenarios {
  checks = "{checks_header}state,one_of,6;08\nlength,at_most,35.49999999999999999999"
  records: List<Text> = [
    "060001102777N196512000354",
    "080002102777N196512000355",
    "  0003102777N196512000354",
  ]
  ran = run_nbi(records.join("\n"), layout_table, checks)
  expect ran.exit_code == 1 and ran.stdout == headings + """
    1,06,0001,1,02,7,7,7,N,1965,12.00,35.4,state
    2,08,0002,1,02,7,7,7,N,1965,12.00,35.5,length
    3,,0003,1,02,7,7,7,N,1965,12.00,35.4,

    """
  expect ran.stderr.contains("at most 35.49999999999999999999; its cell is 35.5 (check 2)\n")
}

test "other text on either side fails, unless the other side has no value" with scenarios {
  built = each("N   ", "12.5", "-125", "1 25")
  (row, counts) = each(
    ("built,at_least,0", "1 failed, 0 passed, 0 skipped"),
    ("deck,at_most,built", "1 failed, 0 passed, 0 skipped"),
    ("built,at_least,built", "1 failed, 0 passed, 0 skipped"),
    ("built,at_least,cul", "0 failed, 0 passed, 1 skipped"),
    ("length,at_least,built", "0 failed, 0 passed, 1 skipped"),
  )
  ran = run_nbi("060001102777N{built}1200    ", layout_table, checks_header + row)
  expect ran.stderr.contains("check 1: {counts}\n")
}

test "a duplicate names the first record like it, which is never a malformed line" with scenarios {
  records: List<Text> = [
    "060012102777N19651200035",
    "060012102777N196512000355",
    "06  12102777N196512000355",
    "080012102777N196512000355",
    "060012202    196512000355",
    "060012102777N197012000355",
  ]
  checks = "{checks_header}id,unique,state;rec"
  expect run_nbi(records.join("\n"), layout_table, checks) == CommandResult {
    exit_code: 1,
    stdout: headings + """
      2,06,0012,1,02,7,7,7,N,1965,12.00,35.5,
      3,06,12,1,02,7,7,7,N,1965,12.00,35.5,
      4,08,0012,1,02,7,7,7,N,1965,12.00,35.5,
      5,06,0012,2,02,,,,,1965,12.00,35.5,
      6,06,0012,1,02,7,7,7,N,1970,12.00,35.5,id

      """,
    stderr: """
      line 1: malformed, not converted: it has 24 columns, but a record has 25 or 432
      line 6, structure "0012": id (item 8, columns 3-6) is "0012", but it should be unique among records with the same state, rec; it was first on line 2 (check 1)
      check 1: 1 failed, 4 passed, 0 skipped
      6 lines read: 5 converted (1 suspect), 1 malformed

      """,
  }
}

test "a duplicate's cells don't run together, and a blank equals only a blank" with scenarios {
  starts = ["3 12  ", "231   ", "06    ", "06    ", "  0007", "000007", "  0007"]
  records = starts.map(start => "{start}102777N196512000355")
  checks = "{checks_header}id,unique,state"
  ran = run_nbi(records.join("\n"), layout_table, checks)
  expect ran.exit_code == 1 and ran.stdout == headings + """
    1,3,12,1,02,7,7,7,N,1965,12.00,35.5,
    2,23,1,1,02,7,7,7,N,1965,12.00,35.5,
    3,06,,1,02,7,7,7,N,1965,12.00,35.5,
    4,06,,1,02,7,7,7,N,1965,12.00,35.5,
    5,,0007,1,02,7,7,7,N,1965,12.00,35.5,
    6,00,0007,1,02,7,7,7,N,1965,12.00,35.5,
    7,,0007,1,02,7,7,7,N,1965,12.00,35.5,id

    """
  expect ran.stderr.contains("first on line 5 (check 1)\ncheck 1: 1 failed, 4 passed, 2 skipped\n")
}

test "each check remembers just the records that it didn't skip" with scenarios {
  checks = "{when_header}id,unique,length,rec=1\nid,unique,,"
  records: List<Text> = [
    "060001202777N19651200    ",
    "060001102777N1965120003O5",
    "060001102777N19651200    ",
    "060001102777N19651200    ",
  ]
  ran = run_nbi(records.join("\n"), layout_table, checks)
  expect ran.stderr.lines().filter_map(line => line.cut_text("; it was ").1) == [
    "first on line 1 (check 2)",
    "first on line 1 (check 2)",
    "first on line 3 (check 1)",
    "first on line 1 (check 2)",
  ]
  expect ran.stderr.contains("check 1: 1 failed, 1 passed, 2 skipped\n")
}

test "a file that passes a check of every kind exits with 0" with scenarios {
  rows =
    "id,required,\nid,unique,state;rec\nbuilt,at_least,1800\nspan,at_most,length\nrec,one_of,1; 2"
  records = ["060001102777N196512000355", "060002119NNN6180012000355"]
  ran = run_nbi(records.join("\n"), layout_table, checks_header + rows)
  expect ran.exit_code == 0 and ran.stdout == headings + """
    1,06,0001,1,02,7,7,7,N,1965,12.00,35.5,
    2,06,0002,1,19,N,N,N,6,1800,12.00,35.5,

    """
  counts = List.filled_by(5, at => "check {at + 1}: 0 failed, 2 passed, 0 skipped\n").join("")
  expect ran.stderr == "{counts}2 lines read: 2 converted (0 suspect), 0 malformed\n"
}
