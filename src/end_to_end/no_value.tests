// Codes that mean no value, and how ratings and checks treat them.
import server/scenarios { CommandResult }
import ./helpers { run_nbi, when_header }

// Returns a layout that has an id in columns 1 to 4, and then these fields.
fn coded(fields: Str) -> Text {
  "item,heading,start,end,decimals,no_value\n8,id,1,4,,\n{fields}"
}

const note = "note: ratings weren't fully checked, as the layout lacks item 43B, 58, 59, 60, 62"
const clear_and_rebuilt = coded("10,clear,5,8,2,99.99\n106,rebuilt,9,12,,0000\n")

test "a code empties its own field's cell, and that's no fault" with scenarios {
  expect run_nbi("000199990000\n000299981987\n000000000000\n0004        \n", clear_and_rebuilt)
    == CommandResult {
      stdout: """
        line,id,clear,rebuilt,suspect_fields
        1,0001,,,
        2,0002,99.98,1987,
        3,0000,0.00,,
        4,0004,,,

        """,
      stderr: "{note}\n4 lines read: 4 converted (0 suspect), 0 malformed\n",
    }
}

test "each of several codes matches a whole cell, in the same case" with scenarios {
  input = "0001999NONE   \n0002000UNKNOWN\n0003  0  NONE \n0004998None   \n0005099NONE RD\n"
  expect run_nbi(input, coded("56,left,5,7,1, 99.9 ; 0.0\n9,place,8,14,,NONE;UNKNOWN\n"))
    == CommandResult {
      stdout: """
        line,id,left,place,suspect_fields
        1,0001,,,
        2,0002,,,
        3,0003,,,
        4,0004,99.8,None,
        5,0005,9.9,NONE RD,

        """,
      stderr: "{note}\n5 lines read: 5 converted (0 suspect), 0 malformed\n",
    }
}

test "a code has to be the cell exactly as the CSV would show it" with scenarios {
  fields = "10,clear,5,8,2,9999;99.990\n106,rebuilt,9,12,,0\n"
  expect run_nbi("000199990000\n00029999   0\n", coded(fields)) == CommandResult {
    stdout: "line,id,clear,rebuilt,suspect_fields\n1,0001,99.99,0000,\n2,0002,99.99,,\n",
    stderr: "{note}\n2 lines read: 2 converted (0 suspect), 0 malformed\n",
  }
}

test "a bad number matches no code, and fields that overlap go by their own" with scenarios {
  input = "00019999\n0002XXXX\n0003999\n00040450\n"
  expect run_nbi(input, coded("10,clear,5,8,2,99.99;XXXX\n,written,5,8,,\n")) == CommandResult {
    exit_code: 1,
    stdout: """
      line,id,clear,written,suspect_fields
      1,0001,,9999,
      2,0002,,XXXX,clear
      4,0004,4.50,0450,

      """,
    stderr: """
      line 2, structure "0002": clear (item 10, columns 5-8) is "XXXX", but a number should be right-aligned digits; its cell is left empty
      line 3: malformed, not converted: it has 7 columns, but a record has 8 or 432
      {note}
      4 lines read: 3 converted (1 suspect), 1 malformed

      """,
  }
}

test "text with a control character matches no code" with scenarios {
  ran = run_nbi("0001A\tB\n", coded("9,place,5,7,,A\tB\n"))
  expect ran.exit_code == 1 and ran == run_nbi("0001A\tB\n", coded("9,place,5,7,,\n"))
}

test "a misspelled no_value column is ignored without a warning" with scenarios {
  layout_table = coded("10,clear,5,8,2,99.99\n").replace("no_value", "no value")
  expect run_nbi("00019999\n", layout_table) == CommandResult {
    stdout: "line,id,clear,suspect_fields\n1,0001,99.99,\n",
    stderr: "{note}\n1 line read: 1 converted (0 suspect), 0 malformed\n",
  }
}

test "an empty code stops the run before any output" with scenarios {
  expect run_nbi("00019999\n", coded("10,clear,5,8,2,99.99;\n")) == CommandResult {
    exit_code: 2,
    stderr: "nbi: can't use the layout: a code is empty, on line 3\n",
  }
}

test "a comparison skips a code" with scenarios {
  checks = "{when_header}clear,at_most,30,\nrebuilt,at_least,1900,\n"
  ran = run_nbi("000199990000\n000204501987\n000345000000\n", clear_and_rebuilt, checks)
  expect ran.exit_code == 1 and ran.stdout == """
    line,id,clear,rebuilt,suspect_fields
    1,0001,,,
    2,0002,4.50,1987,
    3,0003,45.00,,clear

    """
  expect ran.stderr.contains("check 1: 1 failed, 1 passed, 1 skipped\n")
  expect ran.stderr.contains("check 2: 0 failed, 1 passed, 2 skipped\n")
}

test "a code is a blank to required, unique and when" with scenarios {
  checks = "{when_header}clear,required,,\nid,unique,rebuilt,\nid,required,,rebuilt=0000\n"
  ran = run_nbi("000199990000\n00010450    \n000104501987\n", clear_and_rebuilt, checks)
  expect ran.exit_code == 1 and ran.stdout == """
    line,id,clear,rebuilt,suspect_fields
    1,0001,,,clear
    2,0001,4.50,,id
    3,0001,4.50,1987,

    """
  expect ran.stderr.contains("check 3: 0 failed, 0 passed, 3 skipped\n")
}

test "a code that fails required is quoted, with the reason" with scenarios {
  expect run_nbi(
    "000199991987\n0002    1987\n",
    clear_and_rebuilt,
    "{when_header}clear,required,,\n",
  ).stderr == """
    line 1, structure "0001": clear (item 10, columns 5-8) is "9999", but it's required, and that code means no value (check 1)
    line 2, structure "0002": clear (item 10, columns 5-8) is blank, but it's required (check 1)
    {note}
    check 1: 2 failed, 0 passed, 0 skipped
    2 lines read: 2 converted (2 suspect), 0 malformed

    """
}

const rated_table = """
  item,heading,start,end,decimals,no_value
  8,id,1,4,,
  5A,route,5,5,,2
  43B,type,6,7,,19;99;XX
  58,deck,8,8,,N
  59,sup,9,9,,N
  60,sub,10,10,,N
  61,channel,11,11,,N;X
  62,cul,12,12,,N;X
  """

const rated_headings = "line,id,route,type,deck,sup,sub,channel,cul,suspect_fields\n"

test "a code never makes a mismatch of a rating that fits" with scenarios {
  (input, row) = each(
    ("0001102777NN", "1,0001,1,02,7,7,7,,,"),
    ("0001119NNN87", "1,0001,1,,,,,8,7,"),  // It's still a culvert.
    ("0001202     ", "1,0001,,02,,,,,,"),   // It's still a route under a structure.
  )
  ran = run_nbi(input, rated_table)
  expect ran.exit_code == 0 and ran.stdout == "{rated_headings}{row}\n"
}

test "a code in a rating or in the type never hides a mismatch" with scenarios {
  expect run_nbi("0001102N778N\n0002119N7N8X\n", rated_table) == CommandResult {
    exit_code: 1,
    stdout: "{rated_headings}1,0001,1,02,,7,7,8,,deck\n2,0002,1,,,7,,8,,sup;cul\n",
    stderr: """
      line 1, structure "0001": deck (item 58, column 8) is "N", but a structure that isn't a culvert should have a rating from 0 to 9
      line 2, structure "0002": sup (item 59, column 9) is "7", but a culvert should have N
      line 2, structure "0002": cul (item 62, column 12) is "X", but a culvert should have a rating from 0 to 9
      2 lines read: 2 converted (2 suspect), 0 malformed

      """,
  }
}

test "a code in the channel's rating, or in a type of two digits, earns no finding" with scenarios {
  ran = run_nbi("0001199777XN", rated_table)
  expect ran.exit_code == 0 and ran.stdout == "{rated_headings}1,0001,1,,7,7,7,,,\n"
}

test "a type that isn't two digits gets the finding that it would without its code" with scenarios {
  ran = run_nbi("00011XX777XN", rated_table)
  expect ran.exit_code == 1 and ran.stdout == "{rated_headings}1,0001,1,,7,7,7,,,type\n"
  expect ran.stderr == run_nbi("00011XX777XN", rated_table.replace(";XX", "")).stderr
}

test "a code in the type doesn't hide impossible ratings, and is a blank to checks" with scenarios {
  fields = "43B,type,5,6,,XX;99\n58,deck,7,7,,\n59,sup,8,8,,\n60,sub,9,9,,\n62,cul,10,10,,\n"
  input = "0001XX7777\n0002XX777N\n000399777N\n0004997777\n000519NNN6\n"
  expect run_nbi(input, coded(fields), "{when_header}type,one_of,02;19,\n") == CommandResult {
    exit_code: 1,
    stdout: """
      line,id,type,deck,sup,sub,cul,suspect_fields
      1,0001,,7,7,7,7,type
      2,0002,,7,7,7,N,type
      3,0003,,7,7,7,N,
      4,0004,,7,7,7,7,cul
      5,0005,19,N,N,N,6,

      """,
    stderr: """
      line 1, structure "0001": type (item 43B, columns 5-6) is "XX", but a type should be 00 to 22; the ratings can't be checked against it
      line 2, structure "0002": type (item 43B, columns 5-6) is "XX", but a type should be 00 to 22; the ratings can't be checked against it
      line 4, structure "0004": cul (item 62, column 10) is "7", but a structure that isn't a culvert should have N
      check 1: 0 failed, 1 passed, 4 skipped
      5 lines read: 5 converted (3 suspect), 0 malformed

      """,
  }
}

test "in a coded item 43, the type is the last two columns" with scenarios {
  (written, suspects) =
    each(("3XX", "type"), ("99 ", "type"), ("  9", "type"), (" 99", ""), ("X99", ""), ("é99", ""))
  expect run_nbi("0001{written}", coded("43,type,5,7,,{written}\n")).stdout
    == "line,id,type,suspect_fields\n1,0001,,{suspects}\n"
}
