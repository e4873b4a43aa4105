// Where a line ends, and which lengths of line are records.
import server/scenarios
import ./helpers { column, good_record, layout_header, run_nbi }

test "damage to one line leaves the next alone" (position: u16, junk: List<u8>) with scenarios {
  var damaged = copy good_record.bytes
  for at, byte in junk { damaged[(Int(position) + at) % damaged.size] = byte }
  ran = run_nbi(concat([damaged, "\n", good_record]))
  alone = run_nbi(good_record).stdout.lines()[1].trim_prefix("1,") + "\n"
  line_number = damaged.count(byte => byte == '\n') + 2
  expect ran.stdout.ends_with("\n{line_number},{alone}")
  expect not ran.stderr.contains("line {line_number},")
}

test "a stray CR or end-of-file mark doesn't end a line or the file" with scenarios {
  stray = each("\r", "\u{1a}", "\u{0}", "\u{85}")
  in_a_field = good_record.replace("EAST", "E{stray}ST")
  ran = run_nbi("{good_record}{stray}{good_record}\n{in_a_field}\n{good_record}")
  expect column(ran.stdout, "line") == ["2", "3"]
  expect column(ran.stdout, "suspect_fields") == ["features_intersected", ""]
  expect ran.stderr.starts_with("line 1: malformed, not converted: it has 865 columns")
}

test "a damaged line doesn't pass for a record of the table's other length" with scenarios {
  half = good_record.first_chars(216)
  shifted = good_record.replace("000355", "00355")
  (last_column, whole, damaged) = each(
    (216, half, half + half),     // Two records have run together.
    (431, good_record, shifted),  // A record has lost a character, and shifted.
  )
  layout_table = "{layout_header}8,id,4,18,\n,rest,{last_column},{last_column},\n"
  input = "{whole}\n{damaged}\n{whole}\n"
  ran = run_nbi(input, layout_table)
  expect ran.exit_code == 1 and ran.stderr.contains("line 2")

  // The report's advice sorts it out.
  again = run_nbi(input, layout_table, arguments: "--record-length {whole.char_count()}")
  expect column(again.stdout, "line") == ["1", "3"]
  expect again.stderr.starts_with("line 2: malformed")
}

test "a longer record needs its length to be given" with scenarios {
  long = good_record.pad_end(445, '0')
  refused = run_nbi(long)
  expect refused.exit_code == 1 and refused.stderr.contains("give it with --record-length")
  expect run_nbi(long, arguments: "--record-length 445") == run_nbi(good_record)
  expect run_nbi(good_record, arguments: "--record-length 445").exit_code == 1
}

test "with a longer length given, a record of the guide's length is malformed" with scenarios {
  ran = run_nbi(
    "{good_record}\n{good_record.pad_end(445, '0')}\n",
    arguments: "--record-length 445",
  )
  expect ran.exit_code == 1 and column(ran.stdout, "line") == ["2"]
  expect ran.stderr == """
    line 1: malformed, not converted: it has 432 columns, but a record has 445
    2 lines read: 1 converted (0 suspect), 1 malformed

    """
}

test "an empty file has only headings" with scenarios {
  ran = run_nbi()
  expect ran.exit_code == 0 and ran.stdout.lines().size == 1
}
