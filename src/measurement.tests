test "the point goes where it was implied" {
  expect restore_point("00305", 1) == "30.5"
  expect restore_point("9999", 2) == "99.99"
  expect restore_point("0012300", 3) == "12.300"
  expect restore_point("  305", 1) == "30.5"
  expect restore_point("001200", 0) == "1200"
}

test "a small number keeps a zero before its point" {
  expect restore_point("0005", 2) == "0.05"
  expect restore_point("5", 3) == "0.005"
  expect restore_point("0000", 1) == "0.0"
  expect restore_point("000", 0) == "0"
}

test "a number too long for a machine word is exact" {
  expect restore_point("123456789012345678901234567891", 9) == "123456789012345678901.234567891"
}

test "anything but right-aligned digits is refused" {
  field = each("", "    ", "305 ", "3 05", "30.5", "-305", "+305", "3O5", "1e3", "\t305", "٣")
  expect restore_point(field, each(0, 1)) is none
}

test "restoring the point agrees with integer division" (units: u32) {
  places = each(1..=4)
  scale = Int(10).pow(places)
  expected = "{Int(units) / scale}.{(Int(units) % scale).zero_pad(places)}"
  expect restore_point(Int(units).zero_pad(12), u8(places)) == expected
}
