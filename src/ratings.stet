// Decides whether a condition rating fits the type of structure that it was given to.

// What a condition rating describes: items 58 to 62 of the guide.
pub type Component = deck | superstructure | substructure | channel | culvert

pub type Design = culvert | other

// What a record says about itself. `design` is none if its type can't be read. `is_route_under`
// marks the record of a route that passes under the structure, where the guide asks for no ratings.
pub data Structure { design: Design?, is_route_under: Bool }

pub table Misfit      | message: Str {
  not_a_rating        | "a rating should be 0 to 9, or N"
  culvert_needs_n     | "a culvert should have N"
  culvert_needs_digit | "a culvert should have a rating from 0 to 9"
  other_needs_n       | "a structure that isn't a culvert should have N"
  other_needs_digit   | "a structure that isn't a culvert should have a rating from 0 to 9"
}

const culvert_code = 19
const last_design_code = 22

fn design_number(code: Str) -> Int? {
  if code.size == 2 { code.bytes.parse_digits(10) } else { none }
}

// Reads item 43B, the design of the main span.
pub fn design_of(code: Str) -> Design? {
  claim (result is some(:culvert)) == (code == "19")
  claim (result is not none) == (code.size == 2 and code[0].is_digit() and code[1].is_digit())

  number = try design_number(code)
  if number == culvert_code { :culvert } else { :other }
}

pub fn is_listed_design(code: Str) -> Bool {
  claim result == (code.bytes is ['0' | '1', '0'..='9'] | ['2', '0'..='2'])

  design_number(code) is some(number) and number <= last_design_code
}

// Reads item 5A, which is 1 for the route on a structure, and 2 or a letter for one under it.
pub fn is_route_under(record_type: Str) -> Bool {
  claim result == (record_type == "2" or (record_type.size == 1 and 'A' <= record_type[0] <= 'Z'))

  record_type.bytes is ['2' | 'A'..='Z']
}

spec fn is_graded(rating: Str) -> Bool { rating.size == 1 and '0' <= rating[0] <= '9' }

// The rule as SPEC.md gives it, with the guide's exception for a route under a structure.
pub spec fn fits(structure: Structure, component: Component, rating: Str) -> Bool {
  if structure.is_route_under and rating == "" { return true }
  match (structure.design, component) {
    (some(:culvert), :culvert) => is_graded(rating)
    (some(:culvert), :deck | :superstructure | :substructure) => rating == "N"
    (some(:other), :culvert) => rating == "N"
    (some(:other), :deck | :superstructure | :substructure) => is_graded(rating)
    (none, _) | (_, :channel) => is_graded(rating) or rating == "N"
  }
}

// Returns what's wrong with a rating, which is empty if its field is blank.
pub fn misfit(structure: Structure, component: Component, rating: Str) -> Misfit? {
  claim (result is none) == fits(structure, component, rating)

  // The report's advice is right: it names the structure's own type, and asks for what would fit.
  claim if result is some(why) {
    match why {
      :culvert_needs_n => structure.design is some(:culvert) and fits(structure, component, "N")
      :culvert_needs_digit => structure.design is some(:culvert) and fits(structure, component, "0")
      :other_needs_n => structure.design is some(:other) and fits(structure, component, "N")
      :other_needs_digit => structure.design is some(:other) and fits(structure, component, "0")
      :not_a_rating => fits(structure, component, "N") and fits(structure, component, "0")
    }
  }

  if structure.is_route_under and rating.is_empty() { return none }
  is_digit = rating.bytes is ['0'..='9']
  is_n = rating == "N"

  // The channel's rating depends on whether there's water, and not on the structure's type.
  if component is not :channel and structure.design is some(design) {
    is_culvert = design is :culvert
    is_rated = is_culvert == (component is :culvert)
    if is_rated and not is_digit {
      return if is_culvert { :culvert_needs_digit } else { :other_needs_digit }
    }

    if not is_rated and not is_n {
      return if is_culvert { :culvert_needs_n } else { :other_needs_n }
    }
  }

  if is_digit or is_n { none } else { :not_a_rating }
}

// The harm would be a structure that passes with nothing rated, or as both a culvert and a bridge.
pub proof fn passes_as_exactly_one_kind(design: Design, deck: Str, culvert: Str) {
  spec structure = Structure { design, is_route_under: false }
  claim if misfit(structure, :deck, deck) is none and misfit(structure, :culvert, culvert) is none {
    is_graded(deck) != is_graded(culvert)
  }
}

// Another harm would be a rating that's missing from a structure's own record, and passes. That
// record's type is 1, and a type that's blank, lower case or another digit is no excuse either.
pub proof fn missing_rating_is_caught(record_type: Str, design: Design?, component: Component) {
  require record_type != "2", not record_type.bytes.any(byte => byte is 'A'..='Z')

  spec structure = Structure { design, is_route_under: is_route_under(record_type) }
  claim misfit(structure, component, "") is not none
}
