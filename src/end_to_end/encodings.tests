// Input in Windows-1252, and input with byte-order marks.
import server/scenarios { CommandResult }
import ./helpers { column, good_record, named_headings, named_table, run_nbi }
import ./model { MarkCount }

test "a name from a Windows file keeps its quotes and dashes" with scenarios {
  (written, name) = each(
    (concat(["O", [0x92], "NEIL  "]), "O’NEIL"),
    (concat([[0x93], "A", [0x96, 0xd1, 0x94, 0x80], "  "]), "“A–Ñ”€"),
  )
  expect run_nbi(concat(["000102777N", written]), named_table) == CommandResult {
    stdout: "{named_headings}1,0001,02,7,7,7,N,{name},\n",
    stderr: "1 line read: 1 converted (0 suspect), 0 malformed\n",
  }
}

test "an unassigned Windows byte is a control character, as U+0092 is in UTF-8" with scenarios {
  stray = each([0x81], [0x8d], [0x8f], [0x90], [0x9d], copy "\u{92}".bytes)
  input = concat(["000102777NO’NEIL  \n000202777NO", stray, "NEIL  \n"])
  ran = run_nbi(input, named_table)
  expect ran.exit_code == 1 and ran.stderr.contains("shouldn't have control characters")
  expect ran.stdout == "{named_headings}1,0001,02,7,7,7,N,O’NEIL,\n2,0002,02,7,7,7,N,,name\n"
}

test "files that start with a byte-order mark can be joined" with scenarios {
  file = "\u{feff}{good_record}\r\n"
  ran = run_nbi(file + file)
  expect ran.stderr == "2 lines read: 2 converted (0 suspect), 0 malformed\n"
  expect column(ran.stdout, "state_code") == ["014", "014"]
}

test "a file that holds only a byte-order mark is empty" with scenarios {
  expect run_nbi(layout: named_table, arguments: "empty", files: [("empty", "\u{feff}")])
    == CommandResult {
      stdout: named_headings,
      stderr: "0 lines read: 0 converted (0 suspect), 0 malformed\n",
    }
}

test "empty files with a byte-order mark can be joined to others" with scenarios {
  empty = "\u{feff}"
  (ash, elk) = ("\u{feff}000102777NASH RUN \r\n", "\u{feff}000219NNN6ELK RUN \r\n")
  expect run_nbi(concat([ash, empty, empty, elk, empty, empty]), named_table) == CommandResult {
    stdout: "{named_headings}1,0001,02,7,7,7,N,ASH RUN,\n2,0002,19,N,N,N,6,ELK RUN,\n",
    stderr: "2 lines read: 2 converted (0 suspect), 0 malformed\n",
  }
}

test "byte-order marks before a line end are an empty line, which is malformed" with scenarios {
  input = "000102777NASH RUN \n\u{feff}\u{feff}\n000219NNN6ELK RUN \n"
  expect run_nbi(input, named_table) == CommandResult {
    exit_code: 1,
    stdout: "{named_headings}1,0001,02,7,7,7,N,ASH RUN,\n3,0002,19,N,N,N,6,ELK RUN,\n",
    stderr: """
      line 2: malformed, not converted: it has 0 columns, but a record has 18 or 432
      3 lines read: 2 converted (0 suspect), 1 malformed

      """,
  }
}

// What a line may hold under the model's table, including the parts of a byte-order mark.
table Piece   | bytes: [u8] {
  record      | "0071027658N1230"
  short       | "071027658N1230"
  cr          | "\r"
  mark_start  | [0xef]
  mark_middle | [0xbb]
  mark_end    | [0xbf]
}

type Pieces = List<Piece> where it.size <= 3
type MarkedLines = List<(MarkCount, Pieces)> where it.size <= 5

// The last line has no line end, so if it has no pieces, its marks are at the very end.
test "byte-order marks at the start of a line change nothing" (lines: MarkedLines) with scenarios {
  plain = lines.map(line => line.1.flat_map(piece => copy piece.bytes))
  marked = List.filled_by(lines.size, at => concat(["\u{feff}".repeat(lines[at].0), plain[at]]))
  layout_table = model.table_text(first: 0)
  expect run_nbi(marked.join("\n"), layout_table) == run_nbi(plain.join("\n"), layout_table)
}
