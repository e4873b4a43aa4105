const header = "item,heading,start,end,decimals,kind\n"

fn refusal(text: Str) -> Text {
  _ = parse(text) catch e { return e.message }
  "accepted"
}

test "a field is a number if it has decimals or says so, and is text otherwise" {
  layout = parse("{header},a,1,3,,\n,b,4,6,0,\n,c,7,9,2,\n,d,10,12,,number\n,e,1,12,0,text")
  expect layout.fields.map(field => field.kind) == [:text, :text, :number(2), :number(0), :text]
  expect layout.fields[2].columns == Columns { start: 7, end: 9 }
  expect layout.headings() == ["line", "a", "b", "c", "d", "e", "suspect_fields"]
}

test "a table from a spreadsheet may have its own order, capitals, blanks and notes" {
  layout = parse("\u{feff}Heading, Start, End, Decimals, Item, Note\r\nspan, 2, 6, 1, 048, m\r\n")
  columns = Columns { start: 2, end: 6 }
  expect layout.fields == [Field { item: "48", heading: "span", columns, kind: :number(1) }]
}

test "items are recognized by their numbers, wherever they are" {
  design = each("43,type,3,5,,", "043b,type,4,5,0,", "43,type,3,5,,\n43B,design,4,5,,")
  layout = parse("{header}62,c,1,1,,\n5a,r,2,2,,\n{design}\n8,id,6,9,,")
  expect layout.fields[0].kind == :rating(:culvert) and layout.fields[2].kind == :design
  expect layout.record_type == Columns { start: 2, end: 2 }
  expect layout.design == Columns { start: 4, end: 5 }
  expect layout.structure_number == Columns { start: 6, end: 9 }
}

test "a mistake in a row is refused with its line" {
  (row, message) = each(
    (",,1,2,,", "the heading is blank"),
    (",a\tb,1,2,,", "the item or the heading has a control character"),
    (",type,1,2,,", "the heading type is taken"),
    (",line,1,2,,", "the heading line is taken"),
    (",a;b,1,2,,", "a heading can't have a semicolon, since that separates the suspect fields"),
    (",a,3,2,,", "the field ends before it starts"),
    (",a,1,2,1,text", "text can't have decimals"),
    ("8,a,1,2,1,", "item 8 is a code, not a number"),
    ("58,a,1,2,,", "item 58 has to be 1 column wide"),
    ("43B,a,1,1,,", "item 43B has to be 2 columns wide"),
    ("43,a,4,6,,", "item 43 is listed twice"),
    ("43B,a,1,2,,", "item 43B has to be the last two columns of item 43"),
  )
  expect refusal("{header}43,type,1,3,,\n{row}") == "{message}, on line 3"
}

table Item       | number: Str | width: Int | stands_apart: Bool {
  record_type    | "5A"        | 1          | true
  whole_type     | "43"        | 3          | true
  design         | "43B"       | 2          | true
  deck           | "58"        | 1          | true
  superstructure | "59"        | 1          | true
  substructure   | "60"        | 1          | true
  channel        | "61"        | 1          | true
  culvert        | "62"        | 1          | true
  id             | "8"         | 4          | false
  material       | "43A"       | 1          | false
  unnumbered     | ""          | 2          | false
}

test "any two items, in any columns, are refused just if they share one that they mustn't" {
  for one in Item.all {
    for other in Item.all.filter(item => item != one) {
      for end in 6..=14 {
        (first, start) = (11 - one.width, end + 1 - other.width)
        is_shared = List.filled_by(one.width, at => first + at).any(at => start <= at <= end)
        expected: Text = if one is :whole_type | :design and other is :whole_type | :design {
          if end == 10 {
            "accepted"
          } else {
            "item 43B has to be the last two columns of item 43, on line 4"
          }
        } else if is_shared and one.stands_apart and other.stands_apart {
          "item {other.number} shares a column with item {one.number}, on line 4"
        } else {
          "accepted"
        }

        rows = "{one.number},a,{first},10,,\n,all,1,20,,\n{other.number},b,{start},{end},,"
        expect refusal(header + rows) == expected
      }
    }
  }
}

test "a table that can't be read is refused" {
  (text, message) = each(
    ("", "it lists no fields"),
    ("{header}", "it lists no fields"),
    ("{header},a,0,2,,", "start: must be 1 or more, on line 2"),
    ("{header},a,1,x,,", "end: must be a whole number, on line 2"),
    ("{header},a,1,2,-1,", "decimals: must be from 0 to 255, on line 2"),
    ("{header},a,1,2,,date", "kind: must be one of the allowed values (text, number), on line 2"),
    ("{header},a,1,2", "a row has a different number of cells than the header, on line 2"),
    (
      "item,heading,start,end,decimal\n,a,1,2,1",
      "decimals: there's no column with this name (no field matches 'decimal'), on line 2",
    ),
  )
  expect refusal(text) == message
}

test "a record ends where its table does, or where the guide's does" {
  expect parse("{header},a,5,9,,\n,b,1,2,,").record_lengths() == [9, 432]
  expect parse("{header},a,436,445,,").record_lengths() == [445]
}

test "only a table's first byte-order mark is dropped" {
  expect refusal("\u{feff}\u{feff}{header}58,a,1,1,,").starts_with("item: there's no column")
  expect parse("\u{feff}{header}\u{feff}58,a,1,1,,").fields[0].item == "\u{feff}58"
}

const coded_header = "item,heading,start,end,decimals, No_Value\n"

test "a field may have codes that mean no value, and blanks around them don't count" {
  layout = parse("{coded_header},a,1,3,1, 99.9 ; 0.0\n,b,1,9,,NOT SET;n;n\n,c,1,3,,\n,d,1,3,,\" \"")
  expect layout.fields.map(field => field.no_value.keys().join("|"))
    == ["99.9|0.0", "NOT SET|n", "", ""]
}

test "an empty code is refused with its line" {
  codes = each("99.99;", ";99.99", "1;;2", "1; ;2", ";")
  expect refusal("{coded_header}8,id,1,4,,\n10,clear,5,8,2,{codes}") == "a code is empty, on line 3"
}
