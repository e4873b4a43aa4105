// These tests run the real main on a simulated machine.
import server/scenarios { CommandResult, start_command }
import ./end_to_end/helpers {
  checks_header, good_file, good_record, guide_length, id_table, layout_header, record_with,
  run_nbi, with_machine,
}

test "a missing file has no output" with scenarios {
  expect run_nbi(arguments: "x")
    == CommandResult { exit_code: 2, stderr: "nbi: \"x\": no such file or folder\n" }
}

test "--help prints the usage" with scenarios {
  expect run_nbi(arguments: "--help").stdout.contains("usage")
}

test "a reader that goes away ends the tool with 141" with scenarios {
  with_machine([good_file], () => {
    process = start_command("in")
    process.close_output()
    expect process.wait_for_exit(1m) == 141
  })
}

test "a damaged line doesn't make a good one a duplicate" with scenarios {
  (cut, whole) = ("0001", "0001".pad_end(guide_length, '7'))
  checks_table = "{checks_header}id,unique,\n"
  pair = run_nbi("{cut}\n{whole}\n", id_table, checks_table)
  expect pair.stdout == "line,id,suspect_fields\n1,0001,\n2,0001,\n"
  expect pair.exit_code == 1 and pair.stderr.starts_with("mixed lengths: ")

  // Each length still has its own duplicates, and it's in columns, not bytes.
  again = each(whole, whole.replace("7", "é"))
  ran = run_nbi("{cut}\n{whole}\n{again}\n{cut}\n", id_table, checks_table)
  expect ran == CommandResult {
    exit_code: 1,
    stdout: "line,id,suspect_fields\n1,0001,\n2,0001,\n3,0001,id\n4,0001,id\n",
    stderr: """
      line 3, structure "0001": id (item 8, columns 1-4) is "0001", but it should be unique; it was first on line 2 (check 1)
      line 4, structure "0001": id (item 8, columns 1-4) is "0001", but it should be unique; it was first on line 1 (check 1)
      mixed lengths: line 1 has 4 columns and line 2 has 432, so a malformed line was converted; give the right --record-length
      note: ratings weren't fully checked, as the layout lacks item 43B, 58, 59, 60, 62
      check 1: 2 failed, 2 passed, 0 skipped
      4 lines read: 4 converted (2 suspect), 0 malformed

      """,
  }
}

test "the printed layout is the built-in one" with scenarios {
  layout_table = run_nbi(arguments: "--print-layout").stdout
  expect run_nbi(good_record, layout_table) == run_nbi(good_record)
}

test "a bad table or length stops the run before any output" with scenarios {
  (arguments, message) = each(
    ("--layout table", "can't use the layout: the field ends before it starts, on line 2"),
    ("--layout x", "\"x\": no such file or folder"),
    ("--record-length 431", "--record-length is 431, but the layout reaches column 432"),
  )
  backwards = "{layout_header},a,2,1,\n"
  expect run_nbi(arguments: "in {arguments}", files: [good_file, ("table", backwards.bytes)])
    == CommandResult { exit_code: 2, stderr: "nbi: {message}\n" }
}

const example_checks: Str = embed "../examples/checks.csv"

fn culvert(id: Str, minutes: Str, span: Str) -> Text {
  record_with([
    (1, "014"),
    (18, id),
    (19, "1"),
    (132, minutes),
    (203, "19"),
    (218, span),
    (223, "000355"),
    (259, "NNN87"),
  ])
}

test "the example's checks catch a duplicate, 75 minutes and a span that's too long"
    with scenarios {
  records = [
    culvert("1", minutes: "27", span: "00355"),
    culvert("1", minutes: "27", span: "00120"),
    culvert("2", minutes: "75", span: "00120"),
    culvert("3", minutes: "59", span: "00356"),
  ]
  expect run_nbi(records.join("\n")).exit_code == 0
  ran = run_nbi(records.join("\n"), checks: example_checks)
  expect ran.exit_code == 1 and ran.stderr == """
    line 2, structure "1": structure_number (item 8, columns 4-18) is "              1", but it should be unique among records with the same state_code, record_type; it was first on line 1 (check 1)
    line 3, structure "2": latitude_minutes (item 16, columns 132-133) is "75", but it should be a number that's at most 59 (check 2)
    line 4, structure "3": longest_span_m (item 48, columns 218-222) is "00356", but it should be a number that's at most structure_length_m, which is "35.5"; its cell is 35.6 (check 3)
    check 1: 1 failed, 3 passed, 0 skipped
    check 2: 1 failed, 3 passed, 0 skipped
    check 3: 1 failed, 3 passed, 0 skipped
    4 lines read: 4 converted (3 suspect), 0 malformed

    """
}

test "printing the layout reads no table of checks" with scenarios {
  expect run_nbi(arguments: "--print-layout --checks missing")
    == run_nbi(arguments: "--print-layout")
  expect run_nbi(arguments: "in --checks missing", files: [good_file])
    == CommandResult { exit_code: 2, stderr: "nbi: \"missing\": no such file or folder\n" }
}

test "a second table of checks doesn't replace the first" with scenarios {
  (first, second) = ("{checks_header}id,unique,\n", "{checks_header}id,required,\n")
  files = [("a.csv", first.bytes), ("b.csv", second.bytes)]
  expect run_nbi("0001\n0001\n", id_table, arguments: "--checks a.csv --checks b.csv", files: files)
    == CommandResult { exit_code: 2, stderr: "nbi: --checks was given twice (see --help)\n" }
}

test "an option with a value can't be given twice, even with the same value" with scenarios {
  (option, value) = each(("--layout", "t.csv"), ("--checks", "c.csv"), ("--record-length", "432"))
  (first, second) = ("{option}{each(" ", "=")}{value}", "{option}{each(" ", "=")}{value}")
  between = each("in", "--print-layout")
  files = [good_file, ("t.csv", id_table.bytes), ("c.csv", example_checks.bytes)]
  expect run_nbi(arguments: "{first} {between}", files: files).exit_code == 0
  expect run_nbi(arguments: "{first} {between} {second}", files: files)
    == CommandResult { exit_code: 2, stderr: "nbi: {option} was given twice (see --help)\n" }
}

test "--print-layout may be given twice" with scenarios {
  expect run_nbi(arguments: "--print-layout --print-layout") == run_nbi(arguments: "--print-layout")
}

const numbered_table = "{layout_header}48,48,1,3,1\n49,49,4,6,1\n"

test "a limit that's also a heading stops the run before any output" with scenarios {
  checks_table = "{checks_header}48,required,\n48,at_most,49\n"
  expect run_nbi("300100\n", numbered_table, checks_table) == CommandResult {
    exit_code: 2,
    stderr: """
      nbi: can't use the checks: "49" is both a number and a heading of the layout (rename the heading, or write 49.0 for the number), on line 3

      """,
  }
}

test "a heading that's a number works everywhere else" with scenarios {
  checks_table = "{checks_header}48,at_most,49.0\n48,unique,49\n49,at_least,6\n"
  ran = run_nbi("300100\n600900\n300900\n", numbered_table, checks_table)
  expect ran.exit_code == 1 and ran.stderr.contains("check 1: 1 failed, 2 passed, 0 skipped")
  expect ran.stdout == "line,48,49,suspect_fields\n1,30.0,10.0,\n2,60.0,90.0,48\n3,30.0,90.0,\n"
}
