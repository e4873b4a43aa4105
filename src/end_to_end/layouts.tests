// The user's own layout, given by --layout.
import server/scenarios { CommandResult }
import ./helpers { good_record, id_table, layout_header, named_headings, named_table, run_nbi }

test "the user's table sets the columns and decimals, and where the ratings are" with scenarios {
  ratings = "62,cul,1,1,\n60,sub,2,2,\n59,sup,3,3,\n58,deck,4,4,\n"
  layout_table = "{layout_header}{ratings}43,type,5,7,0\n8,id,8,10,0\n,depth,11,14,3\n"
  expect run_nbi("7NNN1190070250\n7NN5019008    \n", layout_table) == CommandResult {
    exit_code: 1,
    stdout: """
      line,cul,sub,sup,deck,type,id,depth,suspect_fields
      1,7,N,N,N,119,007,0.250,
      2,7,N,N,5,019,008,,deck

      """,
    stderr: """
      line 2, structure "008": deck (item 58, column 4) is "5", but a culvert should have N
      2 lines read: 2 converted (1 suspect), 0 malformed

      """,
  }
}

test "a table from a spreadsheet converts whole numbers, and text that needs quotes"
    with scenarios {
  header = "Heading,Kind,Start,End,Decimals,Item,Note\r\n"
  rows = "id,,1,4,0,008,ours\r\ntraffic,number,5,10,0,029,\r\nname,text,11,20,,006a,\r\n"
  ran = run_nbi(
    "0007001200ELK, \"OLD\"\n0008000000 ASH RUN  \n0009      OAK       \n",
    header + rows,
  )
  expect ran.exit_code == 0
    and ran.stdout.lines() == [
      "line,id,traffic,name,suspect_fields",
      `1,0007,1200,"ELK, ""OLD""",`,
      "2,0008,0,ASH RUN,",
      "3,0009,,OAK,",
    ]
  expect ran.stderr.ends_with("3 lines read: 3 converted (0 suspect), 0 malformed\n")
}

test "two spare columns with one name stop the run before any output" with scenarios {
  expect run_nbi("0001\n", "item,heading,start,end,decimals,note,note\n8,id,1,4,,a,b\n")
    == CommandResult {
      exit_code: 2,
      stderr: "nbi: can't use the layout: two columns have the same name, on line 1\n",
    }
}

test "a table may pick a few fields, and the report says which items it lacks" with scenarios {
  layout_table = "{layout_header}49,length,223,228,1\n58,deck,259,259,\n"
  expect run_nbi(good_record, layout_table) == CommandResult {
    exit_code: 1,
    stdout: "line,length,deck,suspect_fields\n1,35.5,7,\n",
    stderr: """
      note: ratings weren't fully checked, as the layout lacks item 43B, 59, 60, 62
      1 line read: 1 converted (0 suspect), 0 malformed

      """,
  }
}

test "a slip in the type's item doesn't let a culvert's ratings pass" with scenarios {
  layout_table = named_table.replace("43B", "43 B")
  expect run_nbi("000119777NONEIL   \n", layout_table) == CommandResult {
    exit_code: 1,
    stdout: "{named_headings}1,0001,19,7,7,7,N,ONEIL,\n",
    stderr: """
      note: ratings weren't fully checked, as the layout lacks item 43B
      1 line read: 1 converted (0 suspect), 0 malformed

      """,
  }
}

test "a table with only some of the ratings fails, even on an empty file" with scenarios {
  (rows, input, output, lacking) = each(
    (
      "43,type,5,7,\n58,deck,8,8,\n59,sup,9,9,\n60,sub,10,10,\n",
      "0001302777\n",
      "line,id,type,deck,sup,sub,suspect_fields\n1,0001,302,7,7,7,\n",
      "62",
    ),
    ("62,cul,5,5,\n", "", "line,id,cul,suspect_fields\n", "43B, 58, 59, 60"),
  )
  ran = run_nbi(input, id_table + rows)
  expect ran.exit_code == 1 and ran.stdout == output
  expect ran.stderr.contains("the layout lacks item {lacking}\n")
}

test "a table with none of the four ratings only converts, and passes with a note" with scenarios {
  rows = "8,id,1,4,\n43B,type,5,6,\n,deck,7,7,\n61,channel,8,8,\n49,length_m,9,14,1\n"
  expect run_nbi("00011978000355\n", layout_header + rows) == CommandResult {
    stdout: "line,id,type,deck,channel,length_m,suspect_fields\n1,0001,19,7,8,35.5,\n",
    stderr: """
      note: ratings weren't fully checked, as the layout lacks item 58, 59, 60, 62
      1 line read: 1 converted (0 suspect), 0 malformed

      """,
  }
}

test "ratings that share a column stop the run before any output" with scenarios {
  ratings = "58,deck,7,7,\n59,sup,7,7,\n60,sub,9,9,\n62,cul,10,10,\n"
  layout_table = "{id_table}43B,type,5,6,\n{ratings}"
  expect run_nbi("0001027N7N\n", layout_table) == CommandResult {
    exit_code: 2,
    stderr: "nbi: can't use the layout: item 59 shares a column with item 58, on line 5\n",
  }
}

test "an item 43B that isn't the end of item 43 stops the run before any output" with scenarios {
  message = "item 43B has to be the last two columns of item 43, on line 3"
  expect run_nbi("119\n", "{layout_header}43,whole,1,3,\n43B,type,1,2,\n")
    == CommandResult { exit_code: 2, stderr: "nbi: can't use the layout: {message}\n" }
}

test "item 43B may overlap item 43, and a field of no item may overlap ratings" with scenarios {
  ratings = "58,deck,4,4,\n59,sup,5,5,\n60,sub,6,6,\n62,cul,7,7,\n"
  layout_table = "{layout_header}43,whole,1,3,\n43B,type,2,3,\n{ratings},ratings,4,7,\n"
  expect run_nbi("302765N\n", layout_table) == CommandResult {
    stdout: "line,whole,type,deck,sup,sub,cul,ratings,suspect_fields\n1,302,02,7,6,5,N,765N,\n",
    stderr: "1 line read: 1 converted (0 suspect), 0 malformed\n",
  }
}
