// The check for duplicates, `unique`.
import server/scenarios { CommandResult }
import ./helpers {
  bridge_headings, bridge_table, checks_header, guide_length, id_table, run_nbi, when_header,
}

test "a duplicate names the first record like it, which is never a malformed line" with scenarios {
  records: List<Text> = [
    "060012102777N19651200035",
    "060012102777N196512000355",
    "06  12102777N196512000355",
    "080012102777N196512000355",
    "060012202    196512000355",
    "060012102777N197012000355",
  ]
  checks = "{checks_header}id,unique,state;rec"
  expect run_nbi(records.join("\n"), bridge_table, checks) == CommandResult {
    exit_code: 1,
    stdout: bridge_headings + """
      2,06,0012,1,02,7,7,7,N,1965,12.00,35.5,
      3,06,12,1,02,7,7,7,N,1965,12.00,35.5,
      4,08,0012,1,02,7,7,7,N,1965,12.00,35.5,
      5,06,0012,2,02,,,,,1965,12.00,35.5,
      6,06,0012,1,02,7,7,7,N,1970,12.00,35.5,id

      """,
    stderr: """
      line 1: malformed, not converted: it has 24 columns, but a record has 25 or 432
      line 6, structure "0012": id (item 8, columns 3-6) is "0012", but it should be unique among records with the same state, rec; it was first on line 2 (check 1)
      check 1: 1 failed, 4 passed, 0 skipped
      6 lines read: 5 converted (1 suspect), 1 malformed

      """,
  }
}

test "a duplicate's cells don't run together, and a blank equals only a blank" with scenarios {
  starts = ["3 12  ", "231   ", "06    ", "06    ", "  0007", "000007", "  0007"]
  records = starts.map(start => "{start}102777N196512000355")
  checks = "{checks_header}id,unique,state"
  ran = run_nbi(records.join("\n"), bridge_table, checks)
  expect ran.exit_code == 1 and ran.stdout == bridge_headings + """
    1,3,12,1,02,7,7,7,N,1965,12.00,35.5,
    2,23,1,1,02,7,7,7,N,1965,12.00,35.5,
    3,06,,1,02,7,7,7,N,1965,12.00,35.5,
    4,06,,1,02,7,7,7,N,1965,12.00,35.5,
    5,,0007,1,02,7,7,7,N,1965,12.00,35.5,
    6,00,0007,1,02,7,7,7,N,1965,12.00,35.5,
    7,,0007,1,02,7,7,7,N,1965,12.00,35.5,id

    """
  expect ran.stderr.contains("first on line 5 (check 1)\ncheck 1: 1 failed, 4 passed, 2 skipped\n")
}

test "each unique check remembers just the records that it didn't skip" with scenarios {
  checks = "{when_header}id,unique,length,rec=1\nid,unique,,"
  records: List<Text> = [
    "060001202777N19651200    ",
    "060001102777N1965120003O5",
    "060001102777N19651200    ",
    "060001102777N19651200    ",
  ]
  ran = run_nbi(records.join("\n"), bridge_table, checks)
  expect ran.stderr.lines().filter_map(line => line.cut_text("; it was ").1) == [
    "first on line 1 (check 2)",
    "first on line 1 (check 2)",
    "first on line 3 (check 1)",
    "first on line 1 (check 2)",
  ]
  expect ran.stderr.contains("check 1: 1 failed, 1 passed, 2 skipped\n")
}

test "a damaged line doesn't make a good one a duplicate" with scenarios {
  (cut, whole) = ("0001", "0001".pad_end(guide_length, '7'))
  checks = "{checks_header}id,unique,\n"
  pair = run_nbi("{cut}\n{whole}\n", id_table, checks)
  expect pair.stdout == "line,id,suspect_fields\n1,0001,\n2,0001,\n"
  expect pair.exit_code == 1 and pair.stderr.starts_with("mixed lengths: ")

  // Each length still has its own duplicates, and it's in columns, not bytes.
  again = each(whole, whole.replace("7", "é"))
  ran = run_nbi("{cut}\n{whole}\n{again}\n{cut}\n", id_table, checks)
  expect ran == CommandResult {
    exit_code: 1,
    stdout: "line,id,suspect_fields\n1,0001,\n2,0001,\n3,0001,id\n4,0001,id\n",
    stderr: """
      line 3, structure "0001": id (item 8, columns 1-4) is "0001", but it should be unique; it was first on line 2 (check 1)
      line 4, structure "0001": id (item 8, columns 1-4) is "0001", but it should be unique; it was first on line 1 (check 1)
      mixed lengths: line 1 has 4 columns and line 2 has 432, so a malformed line was converted; give the right --record-length
      note: ratings weren't fully checked, as the layout lacks item 43B, 58, 59, 60, 62
      check 1: 2 failed, 2 passed, 0 skipped
      4 lines read: 4 converted (2 suspect), 0 malformed

      """,
  }
}
