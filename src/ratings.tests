// Judges items 58 to 62, given as they stand in a record.
fn misfits(design_code: Str, ratings: Str, record_type: Str = "1") -> List<Misfit?> {
  structure = Structure {
    design: design_of(design_code),
    is_route_under: is_route_under(record_type),
  }

  List.filled_by(5, at => misfit(structure, Component.all[at], ratings[at..at + 1].trim()))
}

test "ratings that fit are left alone" {
  (code, ratings) = each(("19", "NNN70"), ("19", "NNNN9"), ("02", "0957N"), ("00", "777NN"))
  expect misfits(code, ratings) == [none, none, none, none, none]
}

test "a culvert rated as a bridge has four misfits" {
  expect misfits("19", "7777N")
    == [:culvert_needs_n, :culvert_needs_n, :culvert_needs_n, none, :culvert_needs_digit]
}

test "any other type rated as a culvert has four misfits" {
  expect misfits(each("00", "07", "18", "20", "91"), "NNN77")
    == [:other_needs_digit, :other_needs_digit, :other_needs_digit, none, :other_needs_n]
}

test "a blank or a stray character is neither N nor a rating" {
  expect misfits("19", each(" NN  ", "nNNnn", "XNN-O"))
    == [:culvert_needs_n, none, none, :not_a_rating, :culvert_needs_digit]
}

test "without a readable type, ratings only have to be ratings" {
  expect misfits(each("", "9", "1X", "+9", "019"), "7NX N")
    == [none, none, :not_a_rating, :not_a_rating, none]
}

test "a route under a structure needs no ratings, but those it has must fit" {
  expect misfits("02", "     ", each("2", "A", "Z")) == [none, none, none, none, none]
  expect misfits("02", "7   7", "2") == [none, none, none, none, :other_needs_n]
  expect misfits("02", " 777N", each("1", "", "3", "a"))[0] == :other_needs_digit
}

test "of all the one-byte record types, only 2 and A to Z may leave their ratings blank" {
  var excused = ""
  for byte in 0..=255 {
    record_type = Text.from_latin1([u8(byte)])
    if misfits("02", "     ", record_type).has(none) { excused += record_type }
  }

  expect excused == "2ABCDEFGHIJKLMNOPQRSTUVWXYZ"
}

test "the guide lists the types 00 to 22" {
  expect is_listed_design(each("00", "19", "22"))
  expect not is_listed_design(each("23", "", "2", "-1"))
}
