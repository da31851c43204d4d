import ./helpers { flow_of, sample_map }

test "an offset is split into an element and a byte" {
  access = access_of(Word { bits: 0x6540 }, sample_map().at(0x65))  // This is `ld r0, [0x65]`.
  expect access.element == Element { number: 2, index: none } and access.byte == 1
}

test "only two fixed elements can be told apart" {
  first = Element { number: 0, index: none }
  second = Element { number: 1, index: none }
  indexed = Element { number: 1, index: 3 }
  expect first.may_be(first) and not first.may_be(second)
  expect first.may_be(indexed) and indexed.may_be(first)
}

test "an indexed access to memory that isn't in the map is refused" {
  expect collect(flow_of("reset: st [0x13+r0], r1; ret"), sample_map()) fails BadFirmware {
    message: "0x0012 indexes 0x0013, which isn't in the map, so there's no telling what it touches",
  }
}
