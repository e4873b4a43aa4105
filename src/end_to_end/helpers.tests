// What the tests in this folder share. They run the real main on a simulated machine, and each file
// has one subject.
import csv
import server/scenarios { CommandResult, run_command }
import ../main

pub const guide_length = 432  // the columns in one of the guide's records

pub const layout_header = "item,heading,start,end,decimals\n"
pub const checks_header = "field,test,value\n"
pub const when_header = "field,test,value,when\n"

pub const id_table = "{layout_header}8,id,1,4,\n"

// A table with all that the ratings need, and a field of free text.
pub const named_table = """
  item,heading,start,end,decimals
  8,id,1,4,
  43B,type,5,6,
  58,deck,7,7,
  59,sup,8,8,
  60,sub,9,9,
  62,cul,10,10,
  6A,name,11,18,
  """

pub const named_headings = "line,id,type,deck,sup,sub,cul,name,suspect_fields\n"

// A table to run checks on. Its two measurements have different decimals.
pub const bridge_table = """
  item,heading,start,end,decimals
  1,state,1,2,
  8,id,3,6,
  5A,rec,7,7,
  43B,type,8,9,
  58,deck,10,10,
  59,sup,11,11,
  60,sub,12,12,
  62,cul,13,13,
  27,built,14,17,
  48,span,18,21,2
  49,length,22,25,1
  """

pub const bridge_headings =
  "line,state,id,rec,type,deck,sup,sub,cul,built,span,length,suspect_fields\n"

pub const example_checks: Str = embed "../../examples/checks.csv"

// Runs `scene` on a new machine that has the program and these files.
pub fn with_machine(files: [(Str, [u8])], scene: fn()) {
  scenarios.run(main.main, autostart: false, files: files, scene)
}

// Runs the program once, on this standard input. `layout` and `checks` are tables, which are saved
// and named by their options. `files` are any others that `arguments` names.
pub fn run_nbi(
  input: [u8] = [],
  layout: Str? = none,
  checks: Str? = none,
  arguments: Str = "",
  files: [(Str, [u8])] = [],
) -> CommandResult {
  var command: Text = arguments, saved = copy files, ran = CommandResult {}
  if layout is some(text) {
    saved.push(("layout.csv", text.bytes))
    command += " --layout layout.csv"
  }

  if checks is some(text) {
    saved.push(("checks.csv", text.bytes))
    command += " --checks checks.csv"
  }

  with_machine(saved, () => { ran = run_command(command.trim(), input: input) })
  ran
}

// Returns a record that's blank but for these values, each at its column.
pub fn record_with(values: [(Int, Str)]) -> Text {
  var text = ""
  for (column, value) in values { text = text.pad_end(column - 1) + value }
  text.pad_end(guide_length)
}

// Returns a record for the built-in table, with this type and these ratings in items 58 to 62.
pub fn structure(design: Str, ratings: Str) -> Text {
  record_with([
    (1, "014"),
    (4, "000000000012345"),
    (19, "1"),
    (30, "003"),
    (38, `CAÑO "A", EAST`),
    (130, "35271855081055065"),
    (203, design),
    (223, "000355"),
    (259, ratings),
  ])
}

pub const good_record = structure("02", "7658N")

// A file that holds that record, for a command that names `in`.
pub const good_file: (Str, [u8]) = ("in", good_record.bytes)

// Reads one column of the CSV back.
pub fn column(output: Str, heading: Str) -> List<Text> {
  var cells = List<Text>(), rows = csv.named_reader(output, ',') catch _ { panic("bad header") }
  while (rows.next() catch _ { panic("bad row") }) {
    cells.push(rows.get(heading) else panic("no such heading"))
  }

  cells
}
