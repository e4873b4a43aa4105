// A layout says where each field is in a record, and how to read it. It comes from a CSV table.
import csv
import ./measurement { Places }
import ./ratings { Component }
import ./tables { Invalid, read_codes }

pub type Column = Int where it >= 1, "must be 1 or more"

// Counted from 1, with both ends included, as the guide does.
pub data Columns { start: Column, end: Column } where start <= end

pub type Kind = text | number(Places) | rating(Component) | design

// `item` is the field's number in the guide, such as 43B, and is empty if it has none.
pub data Field {
  item: Text,
  heading: Text,
  columns: Columns,
  kind: Kind,
  no_value: Set<Text> = Set(),  // the codes that mean no value, as the CSV would show them
}

// Each optional gives the columns of an item that the ratings or the report need, if there is one.
pub type Layout {
  pub readonly fields: List<Field> = [],
  pub readonly structure_number: Columns? = none,
  pub readonly record_type: Columns? = none,
  pub readonly design: Columns? = none,
  pub readonly has_codes: Bool = false,  // spares a layout without any from looking in every cell
}
  claim every field in @fields { suits_its_item(field) }
  claim every field in @fields { not field.no_value.has("") }
  claim @has_codes == any field in @fields { field.no_value.size > 0 }
  claim locates(@fields, "8", @structure_number)
  claim locates(@fields, "5A", @record_type)
  claim locates_design(@fields, @design)
  claim every later, field in @fields {
    every earlier in 0..later { not clash(@fields[earlier], field) }
  }

pub spec fn Columns.width(self) -> Int { @end - @start + 1 }

// Items 58 to 62 are read as the ratings that they are, and 43 and 43B as the type. No other
// item is, and the structure number is never read as a number, which would lose its zeros.
pub spec fn suits_its_item(field: Field) -> Bool {
  (kind, width) = (field.kind, field.columns.width())
  match field.item {
    "8" => kind is :text
    "5A" => kind is :text and width == 1
    "43" => kind is :design and width == 3
    "43B" => kind is :design and width == 2
    "58" => kind is :rating(:deck) and width == 1
    "59" => kind is :rating(:superstructure) and width == 1
    "60" => kind is :rating(:substructure) and width == 1
    "61" => kind is :rating(:channel) and width == 1
    "62" => kind is :rating(:culvert) and width == 1
    else => kind is :text | :number(_)
  }
}

// True if `columns` are those of this item's field, or are none because it has no field.
pub spec fn locates(fields: [Field], item: Str, columns: Columns?) -> Bool {
  (columns is none or any field in fields { field.item == item }) and every field in fields {
    if field.item == item { columns == field.columns }
  }
}

// The same for the type, which is the last two columns of item 43 or 43B.
pub spec fn locates_design(fields: [Field], design: Columns?) -> Bool {
  (design is none or any field in fields { field.kind is :design }) and every field in fields {
    if field.kind is :design {
      design is some(columns) and columns.width() == 2 and columns.end == field.columns.end
    }
  }
}

// True if one character of a record would be read as two of the items that its ratings go by.
pub spec fn clash(one: Field, other: Field) -> Bool {
  one.item is "5A" | "43" | "43B" | "58" | "59" | "60" | "61" | "62"
    and other.item is "5A" | "43" | "43B" | "58" | "59" | "60" | "61" | "62"
    and not (one.item is "43" | "43B" and other.item is "43" | "43B")
    and max(one.columns.start, other.columns.start) <= min(one.columns.end, other.columns.end)
}

// The columns that the CSV has besides the layout's fields.
pub const line_heading = "line"
pub const suspects_heading = "suspect_fields"

pub const guide_table: Str = embed "guide_1995.csv"
const guide_record_length = 432

// One row of the table, as it's written.
data Row {
  item: Text,
  heading: Text,
  start: Column,
  end: Column,
  decimals: Places?,
  kind: RowKind?,
  no_value: Text = "",
}

type RowKind = text | number
Row is csv.Csv

const optional_columns: [Str] = ["kind", "no_value"]

type Role = structure_number | record_type | design | rating(Component)

// An item that has a meaning to the program, and the width that it has to have, if any.
data KnownItem { role: Role, width: Int? }

fn known_item(item: Str) -> KnownItem? {
  match item {
    "8" => KnownItem { role: :structure_number, width: none }
    "5A" => KnownItem { role: :record_type, width: 1 }
    "43" => KnownItem { role: :design, width: 3 }
    "43B" => KnownItem { role: :design, width: 2 }
    "58" => KnownItem { role: :rating(:deck), width: 1 }
    "59" => KnownItem { role: :rating(:superstructure), width: 1 }
    "60" => KnownItem { role: :rating(:substructure), width: 1 }
    "61" => KnownItem { role: :rating(:channel), width: 1 }
    "62" => KnownItem { role: :rating(:culvert), width: 1 }
    else => none
  }
}

table kind_for(role: Role) -> Kind {
  :structure_number or :record_type => :text
  :design                           => :design
  :rating(component)                => :rating(component)
}

table may_overlap(one: Role, other: Role) -> Bool {
  :structure_number | _                 => true
  _                 | :structure_number => true
  :design           | :design           => true
  _                 | _                 => false
}

fn Columns.overlaps(self, other: Columns) -> Bool { @start <= other.end and other.start <= @end }

// The type is all of item 43B. Item 43 is the material's digit, followed by 43B.
fn design_within(columns: Columns) -> Columns {
  Columns { start: columns.end - 1, end: columns.end }
}

pub fn guide() -> Layout {
  parse(guide_table) catch _ { panic("the built-in table is valid") }
}

pub fn parse(text: Str) -> Layout {
  var layout = Layout {}
  tables.each_row<Row>(text, optional_columns, row => layout.add(row))
  if layout.fields.is_empty() { fail Invalid { message: "it lists no fields" } }
  layout
}

fn Layout.add(edit self, row: Row) {
  // A row that's accepted adds one field, with the heading, columns and decimals that it gives.
  claim if succeeds {
    @fields.last() is some(added) and @fields == old @fields + [added] and describes(row, added)
  }

  // It has just the row's codes.
  claim if succeeds and @fields.last() is some(added) {
    if row.no_value == "" {
      added.no_value.size == 0
    } else {
      added.no_value == read_codes(row.no_value)
    }
  }

  @refuse_bad_names(row)
  var field = row.field()
  if known_item(field.item) is some(known) {
    @refuse_bad_item(field, known)
    @refuse_bad_overlap(field, known.role)

    field.kind = kind_for(known.role)
    match known.role {
      :structure_number => @structure_number = field.columns
      :record_type => @record_type = field.columns
      :design => @design = design_within(field.columns)
      :rating(_) => {}
    }
  }

  @has_codes = @has_codes or not field.no_value.is_empty()
  @fields.push(field)
}

spec fn describes(row: Row, field: Field) -> Bool {
  places = row.decimals else 0
  is_number = places > 0 or row.kind is some(:number)
  field.heading == row.heading
    and field.item == row.item.trim_start_chars("0").upper_ascii()
    and field.columns.start == row.start
    and field.columns.end == row.end
    and if is_number { field.kind == :number(places) } else { field.kind is not :number(_) }
}

// The field as its row gives it, which is text or a number whatever its item is.
fn Row.field(self) -> Field {
  if @end < @start { fail Invalid { message: "the field ends before it starts" } }

  // FHWA's own headings write an item as 043B.
  item = @item.trim_start_chars("0").upper_ascii()
  columns = Columns { start: @start, end: @end }
  no_value = if @no_value.is_empty() { Set<Text>() } else { read_codes(@no_value) }
  Field { item, heading: @heading, columns, kind: @field_kind(), no_value }
}

// Decimals of 0 don't make a number by themselves, since people write that for identifiers too.
fn Row.field_kind(self) -> Kind {
  places = @decimals else 0
  match @kind {
    some(:text) if places > 0 => fail Invalid { message: "text can't have decimals" }
    some(:text) => :text
    some(:number) => :number(places)
    none => if places > 0 { :number(places) } else { :text }
  }
}

fn Layout.refuse_bad_names(self, row: Row) {
  heading = row.heading
  if heading.is_empty() { fail Invalid { message: "the heading is blank" } }
  if heading.has_controls() or row.item.has_controls() {
    fail Invalid { message: "the item or the heading has a control character" }
  }

  if heading.has(';') {
    fail Invalid {
      message: "a heading can't have a semicolon, since that separates the suspect fields",
    }
  }

  if @headings().has(heading) { fail Invalid { message: "the heading {heading} is taken" } }
}

fn Layout.refuse_bad_item(self, field: Field, known: KnownItem) {
  Field { item, columns, .. } = field
  if @has_item(item) { fail Invalid { message: "item {item} is listed twice" } }
  if field.kind is :number(_) {
    fail Invalid { message: "item {item} is a code, not a number" }
  }

  if known.width is some(width) and columns.end - columns.start + 1 != width {
    fail Invalid { message: "item {item} has to be {width.with_noun("column", "columns")} wide" }
  }
}

// The items that the ratings go by each have their own columns, except that 43 ends with 43B.
fn Layout.refuse_bad_overlap(self, field: Field, role: Role) {
  for earlier in @fields {
    if known_item(earlier.item) is some(other)
        and not may_overlap(role, other.role)
        and field.columns.overlaps(earlier.columns) {
      fail Invalid { message: "item {field.item} shares a column with item {earlier.item}" }
    }
  }

  if role is :design and @design is some(earlier) and earlier != design_within(field.columns) {
    fail Invalid { message: "item 43B has to be the last two columns of item 43" }
  }
}

fn Layout.has_item(self, item: Str) -> Bool { @fields.any(field => field.item == item) }

// The ratings that have to match the type. The channel's doesn't depend on it.
const rating_items: List<Text> = ["58", "59", "60", "62"]

// The items that it takes to find every mismatch, and that this layout lacks.
pub fn Layout.missing_items(self) -> List<Text> {
  ratings = rating_items.filter(item => not @has_item(item))
  if @design is none { ["43B"] + ratings } else { ratings }
}

// True if the layout lists a rating, but lacks another or the type. One that lists none only
// converts.
pub fn Layout.has_incomplete_ratings(self) -> Bool {
  rating_items.any(item => @has_item(item)) and not @missing_items().is_empty()
}

pub fn Layout.headings(self) -> List<Text> {
  claim result.size == @fields.size + 2
  claim every at, field in @fields { result[at + 1] == field.heading }

  var headings: List<Text> = [line_heading]
  for field in @fields { headings.push(field.heading) }
  headings.push(suspects_heading)
  headings
}

// True if a line of this length has all the columns of every field.
pub spec fn Layout.fits_in(self, length: Int) -> Bool {
  every field in @fields { field.columns.end <= length }
}

pub fn Layout.last_column(self) -> Column {
  claim every field in @fields { field.columns.end <= result }

  var last: Column = 1
  for field in @fields { last = max(last, field.columns.end) }
  last
}

// A table may describe a whole record of its own, or pick a few fields from the guide's record.
pub fn Layout.record_lengths(self) -> List<Column> {
  last = @last_column()
  if last < guide_record_length { [last, guide_record_length] } else { [last] }
}
