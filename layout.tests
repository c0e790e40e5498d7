test "integers at the ends of the range come back as they went in" {
  number = each(-(1 << 62), -1, 0, 1, (1 << 62) - 1)
  expect Value.of_int(number).int() == number
  expect Value.of_int(number).tag() is none
}

test "a count sticks at seven" {
  var header = Header.new(0, 2, 0)
  for _ in 0..6 { header = header.incremented() }
  expect header.count() == 6 and header.decremented().count() == 5

  header = header.incremented()
  expect header.incremented().count() == 7 and header.decremented().count() == 7
}

test "a reference has its object's tag, and matches no other stamp" (tag: u8, stamp: u16) {
  reference = Value.reference(max_capacity, tag, stamp)
  expect reference.tag() == tag
  expect Header.new(tag, max_capacity, stamp).incremented().unparked().marked().matches(reference)
  expect not Header.new(tag, max_capacity, stamp +% 1).matches(reference)
}

test "each kind of value can be printed" {
  expect "{Value.nil()} {Value.of_int(-3)} {Value.reference(9, 0, 0)}" == "nil -3 object@9"
}
