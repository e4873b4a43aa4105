const header = "field,test,value\n"

fn small_layout() -> Layout {
  layout.parse("item,heading,start,end,decimals\n8,id,1,4,\n,kind,5,5,\n,span,6,9,1") catch _ {
    panic("the layout is valid")
  }
}

fn refusal(text: Str, used: Layout = small_layout()) -> Text {
  _ = parse(text, used) catch e { return e.message }
  "accepted"
}

fn codes(list: [Text]) -> Set<Text> { Set.of(list) }

test "each row is a check, and blanks around headings and codes don't count" {
  expect parse("{header} span ,required,\n\nkind,one_of, 1 ;02; A B", small_layout()) == [
    Check { field: 2, test: :required },
    Check { field: 1, test: :one_of(codes(["1", "02", "A B"])) },
  ]
}

test "a table from a spreadsheet may have its own order, capitals and notes" {
  expect parse("\u{feff}Test, Value, Field, Note\r\nrequired,,id,ours\r\n", small_layout())
    == [Check { field: 0, test: :required }]
}

test "only a table's first byte-order mark is dropped" {
  expect refusal("\u{feff}\u{feff}{header}id,required,").starts_with("field: there's no column")
  expect refusal("{header}\u{feff}id,required,")
    == "the layout has no heading \"\u{feff}id\", on line 2"
}

test "a mistake in a row is refused with its line" {
  (row, message) = each(
    ("spam,required,", `the layout has no heading "spam"`),
    ("ID,required,", `the layout has no heading "ID"`),
    ("line,required,", `the layout has no heading "line"`),
    (",required,", `the layout has no heading ""`),
    ("id,needed,", `there's no test called "needed"`),
    ("id,,", `there's no test called ""`),
    ("id,required,yes", "required takes no value"),
    ("id,one_of,", "a code is empty"),
    ("id,one_of,1; ;2", "a code is empty"),
    ("id,one_of,1;", "a code is empty"),
    ("span,at_most,", `"" is neither a number nor a heading of the layout`),
    ("span,at_most,lenght", `"lenght" is neither a number nor a heading of the layout`),
    ("span,at_least,-1", `"-1" is neither a number nor a heading of the layout`),
    ("span,at_least,.5", `".5" is neither a number nor a heading of the layout`),
    ("span,at_least,5.", `"5." is neither a number nor a heading of the layout`),
    ("span,at_least,1;2", `"1;2" is neither a number nor a heading of the layout`),
    ("id,unique,kind;spam", `the layout has no heading "spam"`),
    ("id,unique,kind;", `the layout has no heading ""`),
    ("id,required", "a row has a different number of cells than the header"),
  )
  expect refusal("{header}id,required,\n\n{row}") == "{message}, on line 4"
}

test "a comparison's value is a number or a heading" {
  numbered = layout.parse("item,heading,start,end,decimals\n,a,1,3,\n,12,4,6,\n,1.,7,9,")
  checks = parse("{header}a,at_least, 012\n12,at_most, 1.", numbered)
  expect checks[0].test is :compare(:at_least, :number(limit)) and limit.text() == "012"
  expect checks[1] == Check { field: 1, test: :compare(:at_most, :field(2)) }
}

test "a limit that's both a number and a heading is refused, with a way to write the number" {
  rows = ["49", "07", "4.5", "6", "6.0", "6.00"].map(heading => ",{heading},1,3,\n").join("")
  numbered = layout.parse("item,heading,start,end,decimals\n{rows}")
  comparison = each(Comparison.all).name
  (value, number) = each(("49", "49.0"), ("07", "07.0"), ("4.5", "4.50"), ("6", "6.000"))
  advice = "rename the heading, or write {number} for the number"
  expect refusal("{header}49,required,\n49,{comparison}, {value} ", numbered)
    == "\"{value}\" is both a number and a heading of the layout ({advice}), on line 3"
  expect parse("{header}49,{comparison},{number}", numbered)[0].test is :compare(_, :number(_))
}

test "outside a limit, a heading that's a number is just a heading, or just a code" {
  numbered = layout.parse("item,heading,start,end,decimals\n,48,1,3,\n,49,4,6,")
  expect parse("{when_header}48,unique,49,\n49,one_of,48,49=48", numbered) == [
    Check { field: 0, test: :unique([1]) },
    Check {
      field: 1,
      test: :one_of(codes(["48"])),
      when: Condition { field: 1, codes: codes(["48"]) },
    },
  ]
}

test "unique takes nothing, or further headings" {
  checks = parse("{header}id,unique,\nid,unique, span ; kind", small_layout())
  expect checks.map(check => check.test) == [:unique([]), :unique([2, 1])]
}

const when_header = "field,test,value,when\n"

test "when is empty, or a heading and codes" {
  checks = parse("{when_header}id,required,, \nid,required,, kind = 1 ; A", small_layout())
  expect checks.map(check => check.when) == [none, Condition { field: 1, codes: codes(["1", "A"]) }]
}

test "a heading or a code in when may have an equals sign" {
  signs = layout.parse("item,heading,start,end,decimals\n,a,1,3,\n,a=b,4,6,")
  (when, field, code) = each(("a=b", 0, "b"), ("a=b=1", 1, "1"), ("a= b=1", 0, "b=1"))
  expect parse("{when_header}a,required,,{when}", signs)[0].when
    == Condition { field, codes: codes([code]) }
}

test "a when of the wrong form is refused with its line" {
  (when, message) = each(
    ("kind", "when should be a heading, = and codes, like record_type=1;2"),
    ("=1", `the layout has no heading ""`),
    ("kind!=1", `the layout has no heading "kind!"`),
    ("kind=", "a code is empty"),
    ("kind=1;;2", "a code is empty"),
  )
  expect refusal("{when_header}id,required,,{when}") == "{message}, on line 2"
}

test "a table with no checks is refused" {
  expect refusal(each("", "\u{feff}", "{header}", "{header}\n\n")) == "it lists no checks"
}
