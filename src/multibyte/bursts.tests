import ../races/conflicts { Kind }
import ../testing/helpers { firmware_of }
import ./touches { Touches }

// Writes the bytes of each burst in the source, which touches only one variable, as in "01 01".
fn bursts_in(source: Str, kind: Kind = :multi_byte_read) -> Text {
  firmware = firmware_of("reset: {source}; ret")
  var text = ""
  for subject in firmware.accesses.subjects(firmware.flow) {
    var touches = Touches(), sets = ByteSets()
    touches.collect(firmware, subject, kind, edit sets)
    for touch in touches.all {
      text.add(if touch.role.is_any_byte() { "?" } else { "{touch.byte}" })
      if touch.role.next is none { text.add(" ") }
    }
  }

  text.trim()
}

const low = "ld r0, [ticks];"
const high = "ld r0, [ticks+1];"

test "a byte that comes again begins a new burst" {
  expect bursts_in(low + high + low + high) == "01 01"
  expect bursts_in(low + high + high + low) == "01 10"
  expect bursts_in(low + "nop; nop;" + high + low + "nop; nop;" + high) == "01 01"
}

test "a lone byte doesn't steal from a tighter burst" {
  expect bursts_in(high + "nop;" + low + high) == "1 01"
  expect bursts_in(high + low + "nop;" + high) == "10 1"
  expect bursts_in(high + low + high) == "10 1"
}

test "the bytes can come in any order" {
  expect bursts_in("ld r0, [total+2]; ld r0, [total]; ld r0, [total+3]; ld r0, [total+1]") == "2031"
}

test "a burst can hold branches and be left early, but can't be entered halfway" {
  expect bursts_in(low + "jz skip; nop; skip:" + high) == "01"
  expect bursts_in(low + "jz out;" + high + "out:") == "01"
  expect bursts_in("jz in;" + low + "in:" + high) == "0 1"
  expect bursts_in(low + "in:" + high + "jz in") == "0 1"
  expect bursts_in("call in;" + low + "ret; in:" + high) == "0 1"
}

test "each element of an array has its own bursts" {
  expect bursts_in("ld r0, [samples]; ld r0, [samples+3]") == "0 1"
  expect bursts_in("ld r0, [samples+r1]; ld r0, [samples+1+r1]") == "01"
}

test "an index that doesn't pick a whole element could pick any byte" {
  expect bursts_in("ld r0, [total+r1]; ld r0, [total+1+r1]") == "??"
}

test "writes are joined by a branch that skips some of them, and nothing else" {
  (first, last) = ("st [ticks+1], r0;", "st [ticks], r0;")
  expect bursts_in("jz in; {first} in: {last}", :multi_byte_write) == "10"
  way_out = each("ret", "jmp reset", "call halt; halt: jmp halt")
  expect bursts_in("jz in; {first} {way_out}; in: {last}", :multi_byte_write) == "1 0"
  expect bursts_in("jz in; {first} {first} in: {last}", :multi_byte_write) == "1 1 0"
  expect bursts_in("{first} in: {last} jz in", :multi_byte_write) == "1 0"
  expect bursts_in("jz in; {last} in: {last}", :multi_byte_write) == "0 0"
}
