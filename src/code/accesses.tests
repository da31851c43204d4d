import random
import ../testing/helpers { flow_of, sample_map }

test "an offset is split into an element and a byte" {
  access = access_of(Word { bits: 0x6540 }, sample_map().at(0x65))  // This is `ld r0, [0x65]`.
  expect access.element == Element { number: 2, index: none } and access.byte == 1
}

test "only two fixed elements can be told apart" {
  first = Element { number: 0, index: none }
  second = Element { number: 1, index: none }
  indexed = Element { number: 1, index: 3 }
  expect first.may_be(first) and not first.may_be(second)
  expect first.may_be(indexed) and indexed.may_be(first)
}

test "an indexed access to memory that isn't in the map is refused" {
  expect collect(flow_of("reset: st [0x13+r0], r1; ret"), sample_map()) fails BadFirmware {
    message: "0x0012 indexes 0x0013, which isn't in the map, so there's no telling what it touches",
  }
}

test "an index is accepted just if its address can only mean one variable" (seed: Int) {
  var rng = random.new(seed), rows = List<Text>(), owners = List<Text?>()
  start = each(0, 0x10000 - 24)
  while owners.size < 24 {
    (name, size, count) = ("v{owners.size}_", rng.between(1, 2), rng.between(1, 2))
    if owners.size + size * count > 24 { continue }
    is_listed = rng.chance(0.8)
    if is_listed { rows.push("{name} {start + owners.size} {size} {count}") }
    owners.grow_by(size * count, if is_listed { name } else { none })
  }

  rng.shuffle(edit rows)
  map = variables.parse(rows.join("\n"))
  owners.grow_by(2, none)
  for at in 0..24 {
    access = if rng.chance(0.5) { "ld r0, [{start + at}+r1]" } else { "st [{start + at}+r9], r0" }
    refusal = refusal_of(access, map)
    if owners[at] is some(own)
        and owners[at + 1] is some(next)
        and own != next
        and owners[at + 2] == next {
      expect refusal is some(message) and message.contains(own) and message.contains(next)
    } else {
      expect (refusal is none) == (owners[at] is not none)
    }

    expect refusal_of("ld r0, [{start + at}]", map) is none
  }
}

fn refusal_of(access: Str, map: VariableMap) -> Text? {
  code = flow_of("reset: {access}; ret")
  _ = collect(code, map) catch e { return e.message }
  none
}
