// The command line, and runs that can't finish.
import server/scenarios { CommandResult, start_command }
import ./helpers {
  checks_header, example_checks, good_file, good_record, id_table, layout_header, run_nbi,
  with_machine,
}

test "a missing file has no output" with scenarios {
  expect run_nbi(arguments: "x")
    == CommandResult { exit_code: 2, stderr: "nbi: \"x\": no such file or folder\n" }
}

test "--help prints the usage" with scenarios {
  expect run_nbi(arguments: "--help").stdout.contains("usage")
}

test "a reader that goes away ends the tool with 141" with scenarios {
  with_machine([good_file], () => {
    process = start_command("in")
    process.close_output()
    expect process.wait_for_exit(1m) == 141
  })
}

test "the printed layout is the built-in one" with scenarios {
  layout_table = run_nbi(arguments: "--print-layout").stdout
  expect run_nbi(good_record, layout_table) == run_nbi(good_record)
}

test "a bad table or length stops the run before any output" with scenarios {
  (arguments, message) = each(
    ("--layout table", "can't use the layout: the field ends before it starts, on line 2"),
    ("--layout x", "\"x\": no such file or folder"),
    ("--record-length 431", "--record-length is 431, but the layout reaches column 432"),
  )
  backwards = "{layout_header},a,2,1,\n"
  expect run_nbi(arguments: "in {arguments}", files: [good_file, ("table", backwards.bytes)])
    == CommandResult { exit_code: 2, stderr: "nbi: {message}\n" }
}

test "a length that's short of the user's layout stops the run before any output" with scenarios {
  expect run_nbi("000100035\n", "{id_table}49,length,5,10,1\n", arguments: "--record-length 9")
    == CommandResult {
      exit_code: 2,
      stderr: "nbi: --record-length is 9, but the layout reaches column 10\n",
    }
}

test "printing the layout reads no table of checks" with scenarios {
  expect run_nbi(arguments: "--print-layout --checks missing")
    == run_nbi(arguments: "--print-layout")
  expect run_nbi(arguments: "in --checks missing", files: [good_file])
    == CommandResult { exit_code: 2, stderr: "nbi: \"missing\": no such file or folder\n" }
}

test "a second table of checks doesn't replace the first" with scenarios {
  (first, second) = ("{checks_header}id,unique,\n", "{checks_header}id,required,\n")
  files = [("a.csv", first.bytes), ("b.csv", second.bytes)]
  expect run_nbi("0001\n0001\n", id_table, arguments: "--checks a.csv --checks b.csv", files: files)
    == CommandResult { exit_code: 2, stderr: "nbi: --checks was given twice (see --help)\n" }
}

test "an option with a value can't be given twice, even with the same value" with scenarios {
  (option, value) = each(("--layout", "t.csv"), ("--checks", "c.csv"), ("--record-length", "432"))
  (first, second) = ("{option}{each(" ", "=")}{value}", "{option}{each(" ", "=")}{value}")
  between = each("in", "--print-layout")
  files = [good_file, ("t.csv", id_table.bytes), ("c.csv", example_checks.bytes)]
  expect run_nbi(arguments: "{first} {between}", files: files).exit_code == 0
  expect run_nbi(arguments: "{first} {between} {second}", files: files)
    == CommandResult { exit_code: 2, stderr: "nbi: {option} was given twice (see --help)\n" }
}

test "--print-layout may be given twice" with scenarios {
  expect run_nbi(arguments: "--print-layout --print-layout") == run_nbi(arguments: "--print-layout")
}
