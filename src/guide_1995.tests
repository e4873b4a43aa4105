// Tests the built-in table, mostly by what each of its rows does to a record.
import ./layout
import ./line { Line }
import ./ratings { Component }
import ./record { Cell }

// A code goes into the CSV as it's written. A measure has what's written, and then what that means.
type Value = code(Text) | measure(Text, Text)

// A made-up record, item by item and with no gaps, so the values' widths give their columns. It
// isn't generated from the table, so that a slip in one shows against the other.
const sample: List<(Text, Text, Value)> = [
  ("1", "state_code", :code("014")),
  ("8", "structure_number", :code("000000000012345")),
  ("5A", "record_type", :code("1")),
  ("5B", "route_prefix", :code("3")),
  ("5C", "service_level", :code("1")),
  ("5D", "route_number", :code("00021")),
  ("5E", "route_direction", :code("0")),
  ("2", "highway_district", :code("07")),
  ("3", "county_code", :code("003")),
  ("4", "place_code", :code("04660")),
  ("6A", "features_intersected", :code("MILL CREEK AND TRIBUTARY")),
  ("6B", "critical_facility", :code("*")),
  ("7", "facility_carried", :code("STATE ROUTE 21 NBL")),
  ("9", "location", :code("0.4 KM NORTH OF JCT US 31")),
  ("10", "route_vertical_clearance_m", :measure("0525", "5.25")),
  ("11", "kilometerpoint", :measure("0012345", "12.345")),
  ("12", "base_highway_network", :code("1")),
  ("13A", "lrs_route", :code("0000002100")),
  ("13B", "lrs_subroute", :code("01")),
  ("16", "latitude_degrees", :measure("35", "35")),
  ("16", "latitude_minutes", :measure("07", "7")),
  ("16", "latitude_seconds", :measure("1855", "18.55")),
  ("17", "longitude_degrees", :measure("081", "81")),
  ("17", "longitude_minutes", :measure("05", "5")),
  ("17", "longitude_seconds", :measure("5065", "50.65")),
  ("19", "detour_length_km", :measure("013", "13")),
  ("20", "toll", :code("3")),
  ("21", "maintenance_responsibility", :code("01")),
  ("22", "owner", :code("02")),
  ("26", "functional_class", :code("06")),
  ("27", "year_built", :code("1968")),
  ("28A", "lanes_on", :measure("02", "2")),
  ("28B", "lanes_under", :measure("00", "0")),
  ("29", "daily_traffic", :measure("004200", "4200")),
  ("30", "daily_traffic_year", :code("1994")),
  ("31", "design_load", :code("5")),
  ("32", "approach_width_m", :measure("0116", "11.6")),
  ("33", "median", :code("0")),
  ("34", "skew_degrees", :measure("08", "8")),
  ("35", "flared", :code("0")),
  ("36A", "bridge_railings", :code("1")),
  ("36B", "transitions", :code("0")),
  ("36C", "approach_guardrail", :code("N")),
  ("36D", "approach_guardrail_ends", :code("1")),
  ("37", "historical_significance", :code("5")),
  ("38", "navigation_control", :code("1")),
  ("39", "navigation_vertical_clearance_m", :measure("0152", "15.2")),
  ("40", "navigation_horizontal_clearance_m", :measure("00183", "18.3")),
  ("41", "open_posted_closed", :code("A")),
  ("42A", "service_on", :code("1")),
  ("42B", "service_under", :code("5")),
  ("43A", "main_material", :code("3")),
  ("43B", "main_structure_type", :code("02")),
  ("44A", "approach_material", :code("1")),
  ("44B", "approach_structure_type", :code("04")),
  ("45", "main_spans", :measure("003", "3")),
  ("46", "approach_spans", :measure("0002", "2")),
  ("47", "route_horizontal_clearance_m", :measure("098", "9.8")),
  ("48", "longest_span_m", :measure("00214", "21.4")),
  ("49", "structure_length_m", :measure("000755", "75.5")),
  ("50A", "left_curb_width_m", :measure("006", "0.6")),
  ("50B", "right_curb_width_m", :measure("015", "1.5")),
  ("51", "roadway_width_m", :measure("0097", "9.7")),
  ("52", "deck_width_m", :measure("0123", "12.3")),
  ("53", "clearance_over_roadway_m", :measure("9999", "99.99")),
  ("54A", "vertical_underclearance_feature", :code("H")),
  ("54B", "vertical_underclearance_m", :measure("0488", "4.88")),
  ("55A", "lateral_underclearance_feature", :code("R")),
  ("55B", "right_underclearance_m", :measure("062", "6.2")),
  ("56", "left_underclearance_m", :measure("031", "3.1")),
  ("58", "deck_rating", :code("7")),
  ("59", "superstructure_rating", :code("6")),
  ("60", "substructure_rating", :code("5")),
  ("61", "channel_rating", :code("8")),
  ("62", "culvert_rating", :code("N")),
  ("63", "operating_rating_method", :code("1")),
  ("64", "operating_rating_tonnes", :measure("544", "54.4")),
  ("65", "inventory_rating_method", :code("2")),
  ("66", "inventory_rating_tonnes", :measure("324", "32.4")),
  ("67", "structural_appraisal", :code("5")),
  ("68", "deck_geometry_appraisal", :code("4")),
  ("69", "underclearance_appraisal", :code("N")),
  ("70", "bridge_posting", :code("5")),
  ("71", "waterway_appraisal", :code("8")),
  ("72", "approach_alignment_appraisal", :code("7")),
  ("75A", "work_proposed", :code("35")),
  ("75B", "work_done_by", :code("1")),
  ("76", "improvement_length_m", :measure("000762", "76.2")),
  ("90", "inspection_mmyy", :code("0395")),
  ("91", "inspection_interval_months", :measure("06", "6")),
  ("92A", "fracture_inspection", :code("Y24")),
  ("92B", "underwater_inspection", :code("Y60")),
  ("92C", "special_inspection", :code("Y06")),
  ("93A", "fracture_inspection_mmyy", :code("0494")),
  ("93B", "underwater_inspection_mmyy", :code("0892")),
  ("93C", "special_inspection_mmyy", :code("0195")),
  ("94", "bridge_cost_thousands", :measure("000550", "550")),
  ("95", "roadway_cost_thousands", :measure("000055", "55")),
  ("96", "total_cost_thousands", :measure("000825", "825")),
  ("97", "cost_estimate_year", :code("1993")),
  ("98A", "border_state_code", :code("056")),
  ("98B", "border_state_percent", :measure("05", "5")),
  ("99", "border_structure_number", :code("000000000000987")),
  ("100", "strahnet", :code("0")),
  ("101", "parallel_structure", :code("N")),
  ("102", "traffic_direction", :code("2")),
  ("103", "temporary_structure", :code("T")),
  ("104", "national_highway_system", :code("1")),
  ("105", "federal_lands_highway", :code("0")),
  ("106", "year_reconstructed", :code("0000")),
  ("107", "deck_type", :code("1")),
  ("108A", "wearing_surface", :code("6")),
  ("108B", "membrane", :code("0")),
  ("108C", "deck_protection", :code("8")),
  ("109", "truck_percent", :measure("09", "9")),
  ("110", "national_truck_network", :code("1")),
  ("111", "pier_protection", :code("2")),
  ("112", "nbis_length", :code("Y")),
  ("113", "scour_critical", :code("U")),
  ("114", "future_daily_traffic", :measure("006300", "6300")),
  ("115", "future_daily_traffic_year", :code("2015")),
  ("116", "lift_bridge_clearance_m", :measure("0206", "20.6")),
  ("", "sufficiency_rating", :measure("0874", "87.4")),
]

fn guide_cells(text: Str) -> List<Cell> {
  record.read_cells(Line(text), layout.guide(), [432]) else panic("the record has 432 columns")
}

test "the built-in table has the sample's items and headings, in order" {
  fields = layout.guide().fields
  expect fields.size == sample.size
  for at, (item, heading, _) in sample {
    expect (fields[at].item, fields[at].heading) == (item, heading)
  }
}

test "the built-in table has each column up to 389 once, and then the sufficiency rating" {
  var covered = List<Int>()
  for field in layout.guide().fields {
    for column in field.columns.start..=field.columns.end { covered.push(column) }
  }

  expect covered == List.filled_by(389, at => at + 1) + [429, 430, 431, 432]
}

test "the built-in table has the type and the ratings where the guide does" {
  built_in = layout.guide()
  expect built_in.design == layout.Columns { start: 203, end: 204 }
  for at, component in Component.all {
    rated = built_in.fields.filter(field => field.kind == :rating(component))
    expect rated.map(field => field.columns.start) == [259 + at]
  }
}

test "the built-in table has no codes" {
  expect layout.guide().fields.all(field => field.no_value.is_empty())
  expect layout.guide_table.starts_with("item,heading,start,end,decimals,kind\n")
}

test "a record of the built-in table has 432 columns" {
  expect layout.guide().record_lengths() == [432]
}

test "every measure gets its own decimal places, and every code keeps its zeros" {
  var text = "", expected = List<Text>()
  for (_, heading, value) in sample {
    if heading == "sufficiency_rating" { text = text.pad_end(428) }
    (written, meant) = match value {
      :code(code) => (code, code)
      :measure(digits, number) => (digits, number)
    }

    text += written
    expected.push(meant)
  }

  for at, cell in guide_cells(text) {
    expect (sample[at].1, cell) == (sample[at].1, Cell { text: expected[at] })
  }
}

// A year or a one-digit code has no zeros to lose, so it takes a letter to tell it from a number.
test "a letter is refused in every measure, and kept in every code" {
  for at, cell in guide_cells("X".repeat(432)) {
    (_, heading, value) = sample[at]
    match value {
      :code(code) => expect (heading, cell.text) == (heading, "X".repeat(code.size))
      :measure(_, _) =>
        expect (heading, cell) == (heading, Cell { text: "", problem: :not_a_number })
    }
  }
}

test "a blank record has no zeros, and only its type and ratings are suspect" {
  for at, cell in guide_cells(" ".repeat(432)) {
    (item, heading, _) = sample[at]
    expect (heading, cell.text) == (heading, "")
    expect (cell.problem is not none) == (item is "43B" | "58" | "59" | "60" | "61" | "62")
  }
}
