// Converts one line into its cells, and finds what's suspect in each. Nothing is kept between
// lines.
part proofs/record

import ./layout { Column, Columns, Field, Kind, Layout, suits_its_item }
import ./line { Line }
import ./measurement { Places }
import ./ratings { Misfit, Structure }

pub type Problem =
  | not_a_number
  | control_character
  | unreadable_design
  | unlisted_design
  | misfit(Misfit)

// `text` is what goes in the CSV.
pub data Cell { text: Text, problem: Problem? = none }

// A line that was converted, with a cell for each of the layout's fields.
pub data Record { line_number: Int, line: read Line, cells: [Cell] }

pub spec fn Cell.is_left_out(self) -> Bool { @problem is some(:not_a_number | :control_character) }

// True if there's a cell for each field, and those that were left out are empty.
pub spec fn are_cells_of(cells: [Cell], layout: Layout) -> Bool {
  cells.size == layout.fields.size and every cell in cells {
    if cell.is_left_out() { cell.text == "" }
  }
}

// True if `cell` is right for a field that holds `written`, before its codes are applied.
pub spec fn converts(written: Str, kind: Kind, cell: Cell) -> Bool {
  opaque
  text = written.trim_chars(" ")
  is_blank = every byte in written.bytes { byte == ' ' }

  // A blank stays blank, whatever kind of field it's in.
  if is_blank and cell.text != "" { return false }

  // A number converts exactly, and anything else in its place is left out, and is suspect.
  if kind is :number(places) {
    if not measurement.is_number(written) {
      return cell.text == "" and (cell.problem is none) == is_blank
    }

    units = value_of_digits(written.trim_start_chars(" ").bytes, 10)
    return measurement.denotes(cell.text.bytes, units, places) and cell.problem is none
  }

  // Text loses only the blanks around it, so an identifier keeps its zeros. Nothing that was
  // written is dropped silently.
  if text.has_controls() {
    return cell.text == "" and cell.problem is some(:control_character)
  }

  cell.text == text
    and cell.problem is not some(:control_character)
    and (kind is not :text or cell.problem is none)
}

// The characters in an item's columns. There are none if the layout lacks the item.
pub spec fn characters_in(line: Line, columns: Columns?) -> [Int] {
  if columns is some(known) { line.written_in(known) } else { [] }
}

// README.md's table of ratings, in terms of the line's own characters. It shares nothing with the
// code, so that a slip in finding the type or the record type can't change it too.
pub spec fn is_mismatch(line: Line, layout: Layout, field: Field) -> Bool {
  opaque
  (mark, design) = (line.written_in(field.columns), characters_in(line, layout.design))
  if mark is [' '] and characters_in(line, layout.record_type) is ['2' | 'A'..='Z'] { return false }
  if field.item == "61" or design is not ['0'..='9', '0'..='9'] {
    return mark is not ['0'..='9' | 'N']
  }

  if design is ['1', '9'] {
    if field.item == "62" { mark is not ['0'..='9'] } else { mark is not ['N'] }
  } else {
    if field.item == "62" { mark is not ['N'] } else { mark is not ['0'..='9'] }
  }
}

// True if the written ratings, taken together, are those of a culvert or of another structure. It
// doesn't look at the record's type.
pub spec fn fits_some_type(line: Line, layout: Layout) -> Bool {
  is_rated_as(line, layout, is_culvert: true) or is_rated_as(line, layout, is_culvert: false)
}

spec fn is_rated_as(line: Line, layout: Layout, is_culvert: Bool) -> Bool {
  is_route_under = characters_in(line, layout.record_type) is ['2' | 'A'..='Z']
  every field in layout.fields {
    mark = line.written_in(field.columns)
    if field.item is "58" | "59" | "60" | "62" and not (is_route_under and mark is [' ']) {
      if is_culvert == (field.item == "62") { mark is ['0'..='9'] } else { mark is ['N'] }
    }
  }
}

spec fn is_two_digits(design: [Int]) -> Bool { design is ['0'..='9', '0'..='9'] }
pub spec fn is_listed(design: [Int]) -> Bool { design is ['0' | '1', '0'..='9'] | ['2', '0'..='2'] }

// True if this is the right problem for a type, before its codes are applied.
spec fn judges_design(design: [Int], problem: Problem?) -> Bool {
  if not is_two_digits(design) { return problem is some(:unreadable_design) }
  if is_listed(design) { problem is none } else { problem is some(:unlisted_design) }
}

// Returns a cell for each of the layout's fields, or none if the line is malformed. No length may
// be less than the layout's last column.
pub fn read_cells(line: Line, layout: Layout, lengths: [Column]) -> List<Cell>? {
  claim (result is not none) == lengths.any(length => length == line.length)
  claim if result is some(cells) { are_cells_of(cells, layout) }

  // Each field goes by its own codes, and by no other's.
  claim if result is some(cells) {
    read_plain_cells(line, layout, lengths) is some(plain)
      and every at, field in layout.fields { follows_codes(field, plain[at], cells[at]) }
  }

  // The harm would be a code, in any field, that hides a mismatch or makes one up.
  claim if result is some(cells) {
    every at, field in layout.fields {
      if field.item is "58" | "59" | "60" | "62"
          or (field.item == "61" and not field.no_value.has(trimmed_at(line, field.columns))) {
        (cells[at].problem is not none) == is_mismatch(line, layout, field)
      }
    }
  }

  // Ratings can't be matched with a type that isn't two digits, so no code excuses one.
  claim if result is some(cells) and not is_two_digits(characters_in(line, layout.design)) {
    every at, field in layout.fields {
      if field.item is "43" | "43B" { cells[at].problem is not none }
    }
  }

  var cells = try read_plain_cells(line, layout, lengths)
  spec uncoded = cells
  if layout.has_codes {
    for at, field in layout.fields {
      invariant cells.size == uncoded.size
      invariant every done in 0..at {
        follows_codes(layout.fields[done], uncoded[done], cells[done])
      }

      invariant every left in at..cells.size { cells[left] == uncoded[left] }

      cells[at].apply_codes(field)
    }
  }

  cells
}

// True if `cell` is right for a field that would have `plain` without its codes. A code empties
// just a cell that equals it. Only the four ratings and an unreadable type then keep their problem.
spec fn follows_codes(field: Field, plain: Cell, cell: Cell) -> Bool {
  if plain.is_left_out() or not field.no_value.has(plain.text) { return cell == plain }
  is_kept = field.item is "58" | "59" | "60" | "62" or plain.problem is some(:unreadable_design)
  cell.text == "" and cell.problem == if is_kept { plain.problem } else { none }
}

// No code is empty, so none matches a cell that was left out.
fn Cell.apply_codes(edit self, field: Field) {
  proved require suits_its_item(field), not field.no_value.has("")
  proved require if @is_left_out() { @text == "" }
  claim follows_codes(field, old self, self)

  if not field.no_value.has(@text) { return }
  @text = ""

  // A rating that doesn't fit its structure's type has to be reported, whatever the table says. So
  // does a type that the ratings can't be matched with.
  depends_on_type = field.kind is :rating(component) and component is not :channel
  if not depends_on_type and @problem is not some(:unreadable_design) { @problem = none }
}

// The cells that the line would have if the layout had no codes for no value.
fn read_plain_cells(line: Line, layout: Layout, lengths: [Column]) -> List<Cell>? {
  claim (result is not none) == lengths.any(length => length == line.length)
  claim if result is some(cells) {
    cells.size == layout.fields.size and every at, field in layout.fields {
      cells[at] == read_cell(line.at(field.columns), field.kind, structure_of(line, layout))
    }
  }

  claim if result is some(cells) { are_cells_of(cells, layout) }

  // Each cell comes from the characters in its field's own columns.
  claim if result is some(cells) {
    every at, field in layout.fields {
      any written: Text {
        utf8_chars(written) == line.written_in(field.columns)
          and converts(written, field.kind, cells[at])
      }
    }
  }

  // A type passes only if it's 00 to 22, and is unreadable only if it isn't two digits.
  claim if result is some(cells) {
    every at, field in layout.fields {
      if field.item is "43" | "43B" and cells[at].problem is not some(:control_character) {
        judges_design(characters_in(line, layout.design), cells[at].problem)
      }
    }
  }

  // A rating is suspect exactly when the characters in the line make it a mismatch.
  claim if result is some(cells) {
    every at, field in layout.fields {
      if field.item is "58" | "59" | "60" | "61" | "62" {
        (cells[at].problem is not none) == is_mismatch(line, layout, field)
      }
    }
  }

  if not lengths.any(length => length == line.length) { return none }
  structure = structure_of(line, layout)
  layout.fields.map(field => {
    written = line.at(field.columns)
    proof fits_unless_mismatch(line, layout, field, written, structure)
    read_cell(written, field.kind, structure)
  })
}

spec fn is_structure_in(line: Line, layout: Layout, structure: Structure) -> Bool {
  design = characters_in(line, layout.design)
  (structure.design is some(:culvert)) == (design is ['1', '9'])
    and (structure.design is not none) == (design is ['0'..='9', '0'..='9'])
    and structure.is_route_under == (characters_in(line, layout.record_type) is ['2' | 'A'..='Z'])
}

fn structure_of(line: Line, layout: Layout) -> Structure {
  claim is_structure_in(line, layout, result)

  Structure {
    design: ratings.design_of(trimmed_at(line, layout.design)),
    is_route_under: ratings.is_route_under(trimmed_at(line, layout.record_type)),
  }
}

// An item that the layout doesn't have reads as a blank one.
pub fn trimmed_at(line: Line, columns: Columns?) -> Str {
  known = columns else return ""
  field = line.at(known)
  proof one_character(field)
  proof two_characters(field)
  unpadded(field)
}

fn unpadded(field: Str) -> Str { field.trim_chars(" ") }

fn read_cell(field: Str, kind: Kind, structure: Structure) -> Cell {
  claim converts(field, kind, result)
  claim if result.is_left_out() { result.text == "" }

  // A rating is suspect exactly when it doesn't fit.
  claim if kind is :rating(component) {
    (result.problem is none) == ratings.fits(structure, component, field.trim_chars(" "))
  }

  claim if kind is :design and result.problem is not some(:control_character) {
    judges_design(utf8_chars(field).last_items(2), result.problem)
  }

  text = unpadded(field)
  problem: Problem? = match kind {
    :number(places) => return read_number(field, places)
    :text => none
    :design => design_problem(field)
    :rating(component) => ratings.misfit(structure, component, text).map(why => Problem.misfit(why))
  }

  if text.has_controls() { return Cell { text: "", problem: :control_character } }
  Cell { text, problem }
}

fn read_number(field: Str, places: Places) -> Cell {
  if measurement.restore_point(field, places) is some(text) { return Cell { text } }
  Cell { text: "", problem: if unpadded(field).is_empty() { none } else { :not_a_number } }
}

// The field is item 43B, or item 43, which ends with it.
fn design_problem(field: Str) -> Problem? {
  claim judges_design(utf8_chars(field).last_items(2), result)

  code = field.last_bytes(2)
  proof last_character(field)
  if ratings.design_of(code) is none { return :unreadable_design }
  if ratings.is_listed_design(code) { none } else { :unlisted_design }
}

// Where the cells with a problem are among the first `count`. Each has a finding in the report.
pub spec fn suspect_positions(cells: [Cell], count: Int) -> [Int] {
  require 0 <= count <= cells.size
  claim every at in result { 0 <= at < count }

  range_list(0, count).filter(at => cells[at].problem is not none)
}

// The same, with the fields that failed a check. The CSV names just these.
spec fn named_positions(cells: [Cell], failed: [Size], count: Int) -> [Int] {
  require 0 <= count <= cells.size
  claim every at in result { 0 <= at < count }

  range_list(0, count).filter(at => cells[at].problem is not none or failed.any(one => one == at))
}

// Returns the row that goes under `Layout.headings`. Its last cell names the suspect fields, which
// also tells a cell that was left empty from one that was blank. `failed` has the positions of the
// fields that failed a check.
pub fn csv_row(
  line_number: Int,
  layout: Layout,
  take cells: List<Cell>,
  failed: [Size] = [],
) -> List<Text> {
  require cells.size == layout.fields.size
  claim result.size == layout.fields.size + 2
  claim result[0] == "{line_number}"
  claim every at, cell in old cells { result[at + 1] == cell.text }
  claim result[result.size - 1]
    == named_positions(old cells, failed, layout.fields.size)
      .map(at => layout.fields[at].heading)
      .join(";")

  var row: List<Text> = ["{line_number}"], suspects = List<Text>()
  for at, cell in take cells {
    invariant suspects
      == named_positions(old cells, failed, at).map(each => layout.fields[each].heading)

    if cell.problem is not none or failed.has(at) { suspects.push(layout.fields[at].heading) }
    row.push(take cell.text)
  }

  row.push(suspects.join(";"))
  row
}
