// These tests run the real main on a simulated machine.
import server/scenarios { CommandResult, start_command }
import ./end_to_end/helpers {
  checks_header, column, good_file, good_record, guide_length, id_table, layout_header,
  named_headings, named_table, record_with, run_nbi, structure, with_machine,
}

test "a good record converts with nothing to report" with scenarios {
  ran = run_nbi(arguments: "in", files: [good_file])
  expect ran.exit_code == 0 and ran.stderr == "1 line read: 1 converted (0 suspect), 0 malformed\n"
  for (heading, cell) in [
    ("line", "1"),
    ("state_code", "014"),
    ("structure_number", "000000000012345"),
    ("county_code", "003"),
    ("features_intersected", `CAÑO "A", EAST`),
    ("latitude_seconds", "18.55"),
    ("longitude_degrees", "81"),
    ("structure_length_m", "35.5"),
    ("deck_width_m", ""),
    ("suspect_fields", ""),
  ] {
    expect column(ran.stdout, heading) == [cell]
  }

  expect run_nbi("\u{feff}{good_record}\r\n", arguments: "-") == ran
}

test "each mismatch is reported with its record and field, past a malformed line" with scenarios {
  ran = run_nbi("oops\n{structure("19", "7NN8N")}\n")
  expect ran.exit_code == 1
  expect column(ran.stdout, "suspect_fields") == ["deck_rating;culvert_rating"]
  expect ran.stderr == """
    line 1: malformed, not converted: it has 4 columns, but a record has 432
    line 2, structure "000000000012345": deck_rating (item 58, column 259) is "7", but a culvert should have N
    line 2, structure "000000000012345": culvert_rating (item 62, column 263) is "N", but a culvert should have a rating from 0 to 9
    2 lines read: 1 converted (1 suspect), 1 malformed

    """
}

table Mark       | text: Str {
  failed         | "0"
  excellent      | "9"
  not_applicable | "N"
  blank          | " "
}

type Sample = whole(is_culvert: Bool, marks: [Mark; 4]) | cut_short(u8) | run_together

test "a file's rows and findings match a model of the spec" (samples: List<Sample>) with scenarios {
  set_time_limit(120s)  // A thorough run also checks the claims, for every field of every record.
  var input = "", rows = List<Text>(), reported = List<Text>()
  for index, sample in samples {
    match sample {
      :cut_short(length) => input += good_record.first_chars(length)
      :run_together => input += good_record.repeat(2)
      :whole(is_culvert, marks) => {
        ratings = "{marks[0].text}{marks[1].text}{marks[2].text}N{marks[3].text}"
        input += structure(if is_culvert { "19" } else { "02" }, ratings)
        rows.push("{index + 1}")
        needs_n = if is_culvert { [true, true, true, false] } else { [false, false, false, true] }
        for at, name in ["deck", "superstructure", "substructure", "culvert"] {
          fits = if needs_n[at] {
            marks[at] is :not_applicable
          } else {
            marks[at] is :failed | :excellent
          }

          if not fits {
            reported.push("line {index + 1}, structure \"000000000012345\": {name}_")
          }
        }
      }
    }

    if sample is not :whole(_, _) { reported.push("line {index + 1}: malformed") }
    input += "\n"
  }

  if rows.is_empty() and not samples.is_empty() { reported.push("note: if this file's records") }

  ran = run_nbi(input)
  expect ran.exit_code == if reported.is_empty() { 0 } else { 1 }
  expect column(ran.stdout, "line") == rows
  expect column(ran.stdout, "structure_length_m").all(cell => cell == "35.5")
  lines = ran.stderr.lines()
  expect lines.size == reported.size + 1
  for at, start in reported { expect lines[at].starts_with(start) }
}

test "a missing file has no output" with scenarios {
  expect run_nbi(arguments: "x")
    == CommandResult { exit_code: 2, stderr: "nbi: \"x\": no such file or folder\n" }
}

test "--help prints the usage" with scenarios {
  expect run_nbi(arguments: "--help").stdout.contains("usage")
}

test "a reader that goes away ends the tool with 141" with scenarios {
  with_machine([good_file], () => {
    process = start_command("in")
    process.close_output()
    expect process.wait_for_exit(1m) == 141
  })
}

test "the user's table sets the columns and decimals, and the checks follow it" with scenarios {
  ratings = "62,cul,1,1,\n60,sub,2,2,\n59,sup,3,3,\n58,deck,4,4,\n"
  layout_table = "{layout_header}{ratings}43,type,5,7,0\n8,id,8,10,0\n,depth,11,14,3\n"
  expect run_nbi("7NNN1190070250\n7NN5019008    \n", layout_table) == CommandResult {
    exit_code: 1,
    stdout: """
      line,cul,sub,sup,deck,type,id,depth,suspect_fields
      1,7,N,N,N,119,007,0.250,
      2,7,N,N,5,019,008,,deck

      """,
    stderr: """
      line 2, structure "008": deck (item 58, column 4) is "5", but a culvert should have N
      2 lines read: 2 converted (1 suspect), 0 malformed

      """,
  }
}

test "a table may pick a few fields, and the report says what went unchecked" with scenarios {
  layout_table = "{layout_header}49,length,223,228,1\n58,deck,259,259,\n"
  expect run_nbi(good_record, layout_table) == CommandResult {
    exit_code: 1,
    stdout: "line,length,deck,suspect_fields\n1,35.5,7,\n",
    stderr: """
      note: ratings weren't fully checked, as the layout lacks item 43B, 59, 60, 62
      1 line read: 1 converted (0 suspect), 0 malformed

      """,
  }
}

test "a slip in the type's item doesn't let a culvert's ratings pass unchecked" with scenarios {
  layout_table = named_table.replace("43B", "43 B")
  expect run_nbi("000119777NONEIL   \n", layout_table) == CommandResult {
    exit_code: 1,
    stdout: "{named_headings}1,0001,19,7,7,7,N,ONEIL,\n",
    stderr: """
      note: ratings weren't fully checked, as the layout lacks item 43B
      1 line read: 1 converted (0 suspect), 0 malformed

      """,
  }
}

test "ratings that share a column stop the run before any output" with scenarios {
  ratings = "58,deck,7,7,\n59,sup,7,7,\n60,sub,9,9,\n62,cul,10,10,\n"
  layout_table = "{id_table}43B,type,5,6,\n{ratings}"
  expect run_nbi("0001027N7N\n", layout_table) == CommandResult {
    exit_code: 2,
    stderr: "nbi: can't use the layout: item 59 shares a column with item 58, on line 5\n",
  }
}

test "item 43B may overlap item 43, and a field of no item may overlap ratings" with scenarios {
  ratings = "58,deck,4,4,\n59,sup,5,5,\n60,sub,6,6,\n62,cul,7,7,\n"
  layout_table = "{layout_header}43,whole,1,3,\n43B,type,2,3,\n{ratings},ratings,4,7,\n"
  expect run_nbi("302765N\n", layout_table) == CommandResult {
    stdout: "line,whole,type,deck,sup,sub,cul,ratings,suspect_fields\n1,302,02,7,6,5,N,765N,\n",
    stderr: "1 line read: 1 converted (0 suspect), 0 malformed\n",
  }
}

test "a table with only some of the ratings fails, even on an empty file" with scenarios {
  (rows, input, output, lacking) = each(
    (
      "43,type,5,7,\n58,deck,8,8,\n59,sup,9,9,\n60,sub,10,10,\n",
      "0001302777\n",
      "line,id,type,deck,sup,sub,suspect_fields\n1,0001,302,7,7,7,\n",
      "62",
    ),
    ("62,cul,5,5,\n", "", "line,id,cul,suspect_fields\n", "43B, 58, 59, 60"),
  )
  ran = run_nbi(input, id_table + rows)
  expect ran.exit_code == 1 and ran.stdout == output
  expect ran.stderr.contains("the layout lacks item {lacking}\n")
}

test "a table with none of the four ratings only converts, and passes with a note" with scenarios {
  rows = "8,id,1,4,\n43B,type,5,6,\n,deck,7,7,\n61,channel,8,8,\n49,length_m,9,14,1\n"
  expect run_nbi("00011978000355\n", layout_header + rows) == CommandResult {
    stdout: "line,id,type,deck,channel,length_m,suspect_fields\n1,0001,19,7,8,35.5,\n",
    stderr: """
      note: ratings weren't fully checked, as the layout lacks item 58, 59, 60, 62
      1 line read: 1 converted (0 suspect), 0 malformed

      """,
  }
}

test "a damaged line doesn't make a good one a duplicate" with scenarios {
  (cut, whole) = ("0001", "0001".pad_end(guide_length, '7'))
  checks_table = "{checks_header}id,unique,\n"
  pair = run_nbi("{cut}\n{whole}\n", id_table, checks_table)
  expect pair.stdout == "line,id,suspect_fields\n1,0001,\n2,0001,\n"
  expect pair.exit_code == 1 and pair.stderr.starts_with("mixed lengths: ")

  // Each length still has its own duplicates, and it's in columns, not bytes.
  again = each(whole, whole.replace("7", "é"))
  ran = run_nbi("{cut}\n{whole}\n{again}\n{cut}\n", id_table, checks_table)
  expect ran == CommandResult {
    exit_code: 1,
    stdout: "line,id,suspect_fields\n1,0001,\n2,0001,\n3,0001,id\n4,0001,id\n",
    stderr: """
      line 3, structure "0001": id (item 8, columns 1-4) is "0001", but it should be unique; it was first on line 2 (check 1)
      line 4, structure "0001": id (item 8, columns 1-4) is "0001", but it should be unique; it was first on line 1 (check 1)
      mixed lengths: line 1 has 4 columns and line 2 has 432, so a malformed line was converted; give the right --record-length
      note: ratings weren't fully checked, as the layout lacks item 43B, 58, 59, 60, 62
      check 1: 2 failed, 2 passed, 0 skipped
      4 lines read: 4 converted (2 suspect), 0 malformed

      """,
  }
}

test "the printed layout is the built-in one" with scenarios {
  layout_table = run_nbi(arguments: "--print-layout").stdout
  expect run_nbi(good_record, layout_table) == run_nbi(good_record)
}

test "a bad table or length stops the run before any output" with scenarios {
  (arguments, message) = each(
    ("--layout table", "can't use the layout: the field ends before it starts, on line 2"),
    ("--layout x", "\"x\": no such file or folder"),
    ("--record-length 431", "--record-length is 431, but the layout reaches column 432"),
  )
  backwards = "{layout_header},a,2,1,\n"
  expect run_nbi(arguments: "in {arguments}", files: [good_file, ("table", backwards.bytes)])
    == CommandResult { exit_code: 2, stderr: "nbi: {message}\n" }
}

const example_checks: Str = embed "../examples/checks.csv"

fn culvert(id: Str, minutes: Str, span: Str) -> Text {
  record_with([
    (1, "014"),
    (18, id),
    (19, "1"),
    (132, minutes),
    (203, "19"),
    (218, span),
    (223, "000355"),
    (259, "NNN87"),
  ])
}

test "the example's checks catch a duplicate, 75 minutes and a span that's too long"
    with scenarios {
  records = [
    culvert("1", minutes: "27", span: "00355"),
    culvert("1", minutes: "27", span: "00120"),
    culvert("2", minutes: "75", span: "00120"),
    culvert("3", minutes: "59", span: "00356"),
  ]
  expect run_nbi(records.join("\n")).exit_code == 0
  ran = run_nbi(records.join("\n"), checks: example_checks)
  expect ran.exit_code == 1 and ran.stderr == """
    line 2, structure "1": structure_number (item 8, columns 4-18) is "              1", but it should be unique among records with the same state_code, record_type; it was first on line 1 (check 1)
    line 3, structure "2": latitude_minutes (item 16, columns 132-133) is "75", but it should be a number that's at most 59 (check 2)
    line 4, structure "3": longest_span_m (item 48, columns 218-222) is "00356", but it should be a number that's at most structure_length_m, which is "35.5"; its cell is 35.6 (check 3)
    check 1: 1 failed, 3 passed, 0 skipped
    check 2: 1 failed, 3 passed, 0 skipped
    check 3: 1 failed, 3 passed, 0 skipped
    4 lines read: 4 converted (3 suspect), 0 malformed

    """
}

test "printing the layout reads no table of checks" with scenarios {
  expect run_nbi(arguments: "--print-layout --checks missing")
    == run_nbi(arguments: "--print-layout")
  expect run_nbi(arguments: "in --checks missing", files: [good_file])
    == CommandResult { exit_code: 2, stderr: "nbi: \"missing\": no such file or folder\n" }
}

test "a second table of checks doesn't replace the first" with scenarios {
  (first, second) = ("{checks_header}id,unique,\n", "{checks_header}id,required,\n")
  files = [("a.csv", first.bytes), ("b.csv", second.bytes)]
  expect run_nbi("0001\n0001\n", id_table, arguments: "--checks a.csv --checks b.csv", files: files)
    == CommandResult { exit_code: 2, stderr: "nbi: --checks was given twice (see --help)\n" }
}

test "an option with a value can't be given twice, even with the same value" with scenarios {
  (option, value) = each(("--layout", "t.csv"), ("--checks", "c.csv"), ("--record-length", "432"))
  (first, second) = ("{option}{each(" ", "=")}{value}", "{option}{each(" ", "=")}{value}")
  between = each("in", "--print-layout")
  files = [good_file, ("t.csv", id_table.bytes), ("c.csv", example_checks.bytes)]
  expect run_nbi(arguments: "{first} {between}", files: files).exit_code == 0
  expect run_nbi(arguments: "{first} {between} {second}", files: files)
    == CommandResult { exit_code: 2, stderr: "nbi: {option} was given twice (see --help)\n" }
}

test "--print-layout may be given twice" with scenarios {
  expect run_nbi(arguments: "--print-layout --print-layout") == run_nbi(arguments: "--print-layout")
}

const numbered_table = "{layout_header}48,48,1,3,1\n49,49,4,6,1\n"

test "a limit that's also a heading stops the run before any output" with scenarios {
  checks_table = "{checks_header}48,required,\n48,at_most,49\n"
  expect run_nbi("300100\n", numbered_table, checks_table) == CommandResult {
    exit_code: 2,
    stderr: """
      nbi: can't use the checks: "49" is both a number and a heading of the layout (rename the heading, or write 49.0 for the number), on line 3

      """,
  }
}

test "a heading that's a number works everywhere else" with scenarios {
  checks_table = "{checks_header}48,at_most,49.0\n48,unique,49\n49,at_least,6\n"
  ran = run_nbi("300100\n600900\n300900\n", numbered_table, checks_table)
  expect ran.exit_code == 1 and ran.stderr.contains("check 1: 1 failed, 2 passed, 0 skipped")
  expect ran.stdout == "line,48,49,suspect_fields\n1,30.0,10.0,\n2,60.0,90.0,48\n3,30.0,90.0,\n"
}
