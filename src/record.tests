import csv

const small_table = """
  item,heading,start,end,decimals
  8,id,1,4,
  5A,record_type,5,5,
  43,type,6,8,
  49,length,9,12,1
  58,deck,13,13,
  62,culvert,14,14,
  """

fn read_small(text: Str) -> List<Cell>? { read_cells(Line(text), layout.parse(small_table), [14]) }
fn cells_of(text: Str) -> List<Cell> { read_small(text) else panic("the line has 14 columns") }
fn texts(text: Str) -> List<Text> { cells_of(text).map(cell => cell.text) }
fn problems(text: Str) -> List<Problem?> { cells_of(text).map(cell => cell.problem) }

test "a good record keeps its zeros and gains its point" {
  expect texts(" 00710190305N7") == ["007", "1", "019", "30.5", "N", "7"]
  expect problems(" 00710190305N7").all(problem => problem is none)
}

test "a blank measurement stays blank, and a zero stays zero" {
  expect cells_of("00071119    N7")[3] == Cell { text: "" }
  expect cells_of("000711190000N7")[3] == Cell { text: "0.0" }
}

test "a bad number is left out, and doesn't hide the ratings, which are kept as written" {
  expect texts("0007111903O57N") == ["0007", "1", "119", "", "7", "N"]
  expect problems("0007111903O57N")
    == [none, none, none, :not_a_number, :misfit(:culvert_needs_n), :misfit(:culvert_needs_digit)]
}

test "a type that can't be read is suspect, so a mismatch can't hide behind it" {
  code = each("   ", "19 ", "1 9", "1X9", "11é")
  expect problems("00071{code}030577") == [none, none, :unreadable_design, none, none, none]
}

test "a type that the guide doesn't list is suspect, and isn't a culvert" {
  expect problems("00071191030577")
    == [none, none, :unlisted_design, none, none, :misfit(:other_needs_n)]
}

test "only the record of a route under a structure may have blank ratings" {
  expect problems("0007A3020305  ").all(problem => problem is none)
  expect problems("000713020305  ").count(problem => problem is not none) == 2
}

test "a control character is never taken for a blank" {
  expect cells_of("007\t11190305N7")[0] == Cell { text: "", problem: :control_character }
  expect cells_of("00071119\t\t\t\tN7")[3] == Cell { text: "", problem: :not_a_number }
}

test "a line of the wrong length is malformed" {
  expect read_small(each("", "000711190305N", "000711190305N7 ", "é0711190305N7")) is none
}

table Piece | text: Str {
  letter    | "a"
  accented  | "ñ"
  blank     | " "
  comma     | ","
  semicolon | ";"
  quote     | `"`
}

data Drawn { heading: List<Piece>, is_suspect: Bool }

test "the suspect fields can be read back, for any table that's accepted" (fields: [Drawn; 3]) {
  var writer = csv.Writer.for_programs(','), text = "", suspects = List<Text>()
  writer.write_row(["item", "heading", "start", "end", "decimals"])
  for at, field in fields {
    heading = "{at}{field.heading.map(piece => piece.text).join("")}x"
    writer.write_row(["", heading, "{at + 1}", "{at + 1}", "1"])
    text += if field.is_suspect { "?" } else { "7" }
    if field.is_suspect { suspects.push(heading) }
  }

  accepted = layout.parse(writer.take_text()) catch _ {
    expect fields.any(field => field.heading.has(:semicolon))
    return
  }

  cells = read_cells(Line(text), accepted, [3]) else panic("the line has 3 columns")
  named = csv_row(1, accepted, cells)[4]
  expect named.split(';').filter(name => name != "").map(name => "{name}") == suspects
}
