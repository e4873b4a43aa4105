// The main job: converting the guide's records, and reporting ratings that don't fit.
import server/scenarios
import ./helpers { column, good_file, good_record, id_table, run_nbi, structure }

test "a good record converts with nothing to report" with scenarios {
  ran = run_nbi(arguments: "in", files: [good_file])
  expect ran.exit_code == 0 and ran.stderr == "1 line read: 1 converted (0 suspect), 0 malformed\n"
  for (heading, cell) in [
    ("line", "1"),
    ("state_code", "014"),
    ("structure_number", "000000000012345"),
    ("county_code", "003"),
    ("features_intersected", `CAÑO "A", EAST`),
    ("latitude_seconds", "18.55"),
    ("longitude_degrees", "81"),
    ("structure_length_m", "35.5"),
    ("deck_width_m", ""),
    ("suspect_fields", ""),
  ] {
    expect column(ran.stdout, heading) == [cell]
  }

  expect run_nbi("\u{feff}{good_record}\r\n", arguments: "-") == ran
}

test "each mismatch is reported with its record and field, past a malformed line" with scenarios {
  ran = run_nbi("oops\n{structure("19", "7NN8N")}\n")
  expect ran.exit_code == 1
  expect column(ran.stdout, "suspect_fields") == ["deck_rating;culvert_rating"]
  expect ran.stderr == """
    line 1: malformed, not converted: it has 4 columns, but a record has 432
    line 2, structure "000000000012345": deck_rating (item 58, column 259) is "7", but a culvert should have N
    line 2, structure "000000000012345": culvert_rating (item 62, column 263) is "N", but a culvert should have a rating from 0 to 9
    2 lines read: 1 converted (1 suspect), 1 malformed

    """
}

test "a route under a structure may leave ratings blank, and letters go by their case"
    with scenarios {
  rows = "5A,rec,5,5,\n43B,type,6,7,\n58,deck,8,8,\n59,sup,9,9,\n60,sub,10,10,\n62,cul,11,11,\n"
  records = ["0001A02    ", "0002Z19   6", "0003a02 77N", "0004B197   ", "0005102777n"]
  ran = run_nbi(records.join("\n"), id_table + rows)
  expect ran.exit_code == 1 and ran.stdout == """
    line,id,rec,type,deck,sup,sub,cul,suspect_fields
    1,0001,A,02,,,,,
    2,0002,Z,19,,,,6,
    3,0003,a,02,,7,7,N,deck
    4,0004,B,19,7,,,,deck
    5,0005,1,02,7,7,7,n,cul

    """
  expect ran.stderr.ends_with("5 lines read: 5 converted (3 suspect), 0 malformed\n")
}

table Mark       | text: Str {
  failed         | "0"
  excellent      | "9"
  not_applicable | "N"
  blank          | " "
}

type Sample = whole(is_culvert: Bool, marks: [Mark; 4]) | cut_short(u8) | run_together

test "a file's rows and findings match a model of the spec" (samples: List<Sample>) with scenarios {
  set_time_limit(120s)  // A thorough run also checks the claims, for every field of every record.
  var input = "", rows = List<Text>(), reported = List<Text>()
  for index, sample in samples {
    match sample {
      :cut_short(length) => input += good_record.first_chars(length)
      :run_together => input += good_record.repeat(2)
      :whole(is_culvert, marks) => {
        ratings = "{marks[0].text}{marks[1].text}{marks[2].text}N{marks[3].text}"
        input += structure(if is_culvert { "19" } else { "02" }, ratings)
        rows.push("{index + 1}")
        needs_n = if is_culvert { [true, true, true, false] } else { [false, false, false, true] }
        for at, name in ["deck", "superstructure", "substructure", "culvert"] {
          fits = if needs_n[at] {
            marks[at] is :not_applicable
          } else {
            marks[at] is :failed | :excellent
          }

          if not fits {
            reported.push("line {index + 1}, structure \"000000000012345\": {name}_")
          }
        }
      }
    }

    if sample is not :whole(_, _) { reported.push("line {index + 1}: malformed") }
    input += "\n"
  }

  if rows.is_empty() and not samples.is_empty() { reported.push("note: if this file's records") }

  ran = run_nbi(input)
  expect ran.exit_code == if reported.is_empty() { 0 } else { 1 }
  expect column(ran.stdout, "line") == rows
  expect column(ran.stdout, "structure_length_m").all(cell => cell == "35.5")
  lines = ran.stderr.lines()
  expect lines.size == reported.size + 1
  for at, start in reported { expect lines[at].starts_with(start) }
}
