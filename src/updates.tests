import ./helpers { firmware_of, stretches_text }

// Returns the read-modify-writes of a variable that main makes with line 0 enabled. The source is
// put between `ei 1`, at position 0, and a `ret`.
fn exposed(source: Str, name: Str = "flags") -> Text {
  firmware = firmware_of("reset: ei 1; {source}; ret")
  variable = firmware.map.at(firmware.map.address_of(name) else panic("it's in the map"))
  id = firmware.accesses.variables.find(variable) else panic("the source uses it")
  subject = firmware.accesses.subject(firmware.flow, u16(id))
  var finder = Finder(firmware), searcher = Searcher(firmware.flow)
  finder.find(firmware, subject, edit searcher, _ => Lanes.only(0, 1))
  stretches_text(firmware, searcher.found)
}

test "a stretch runs from the load to the store" {
  expect exposed("nop; ld r0, [flags]; or r0, 1; st [flags], r0; nop") == "2 3 4"
  expect exposed("di 1; ld r0, [flags]; or r0, 1; st [flags], r0; ei 1") == ""
}

test "protecting the load and the store separately isn't enough" {
  expect exposed("di 1; ld r0, [flags]; ei 1; di 1; st [flags], r0") == "2 3 4 5"
}

test "one instruction can't be interrupted" { expect exposed("inc [flags]; dec [flags]") == "" }

test "a store that doesn't depend on the load isn't a write-back" {
  overwrite = each("mov r0, 0", "mov r0, r1", "xor r0, r0", "sub r0, r0", "ld r0, [other]")
  expect exposed("ld r0, [flags]; {overwrite}; st [flags], r0") == ""
  expect exposed("ld r0, [flags]; cmp r1, r0; st [flags], r1") == ""
  expect exposed("ld r0, [flags]; st [other], r0") == ""
}

test "the value is followed through other registers, the carry and a table" {
  expect exposed("ld r0, [flags]; {each("mov", "add", "and", "ror")} r1, r0; st [flags], r1")
    == "1 2 3"
  expect exposed("ld r0, [flags]; cmp r0, 9; adc r1, 0; st [flags], r1") == "1 2 3 4"
  expect exposed("ld r0, [flags]; cmp r0, 9; add r2, 1; adc r1, 0; st [flags], r1") == ""
  expect exposed("ld r0, [flags]; ld r1, [buffer+r0]; st [flags], r1") == "1 2 3"
}

test "the value is followed through a temporary, until that's overwritten" {
  parked = "ld r0, [flags]; st [other], r0;"
  expect exposed("{parked} inc [other]; ld r1, [other]; st [flags], r1") == "1 2 3 4 5"
  expect exposed("{parked} st [other], r2; ld r1, [other]; st [flags], r1") == ""
  expect exposed(
    "ld r0, [flags]; st [buffer+r2], r0; st [buffer], r3; ld r1, [buffer]; st [flags], r1"
  ) == "1 2 3 4 5"
}

test "a temporary can be at either end of memory" {
  place = each("[0]", "[0xffff]")
  expect exposed("ld r0, [flags]; st {place}, r0; ld r1, {place}; st [flags], r1") == "1 2 3 4"
}

test "it isn't followed through a second variable" {
  expect exposed(
    "ld r0, [flags]; st [other], r0; ld r1, [other]; st [spare], r1;"
      + "ld r2, [spare]; st [flags], r2"
  ) == ""
}

test "a getter and a setter are protected in their caller" {
  routines = "ret; get: ld r0, [flags]; ret; set: st [flags], r0"
  expect exposed("call get; add r0, 1; call set; {routines}") == "1 2 3"
  expect exposed("di 1; call get; call set; ei 1; call get; mov r0, 0; call set; {routines}") == ""
}

test "a subroutine can overwrite a shared register, but not its caller's local one" {
  routine = "ret; sub: mov r0, 0; mov r8, 0"
  expect exposed("ld r0, [flags]; call sub; st [flags], r0; {routine}") == ""
  expect exposed("ld r8, [flags]; call sub; st [flags], r8; {routine}") == "1 2 3"
  expect exposed("call sub; st [flags], r8; ret; sub: ld r8, [flags]") == ""
  expect exposed("ld r8, [flags]; call sub; ret; sub: st [flags], r8") == ""
}

test "a value is followed down a recursion and back" {
  expect exposed(
    "ld r0, [flags]; call sub; st [flags], r2; ret;"
      + "sub: jz deep; mov r1, r0; ret; deep: call sub; mov r2, r1"
  ) == "1 2 3"
}

test "an element is only written back to itself" {
  expect exposed("ld r0, [buffer]; st [buffer+1], r0", "buffer") == ""
  expect exposed("ld r0, [buffer+r1]; st [buffer+r1], r0", "buffer") == "1 2"
}

test "r0 to r7 are shared with a subroutine, and the rest are local" {
  n = each(0..16)
  expect exposed("call sub; st [flags], r{n}; ret; sub: ld r{n}, [flags]")
    == if n < 8 { "1 2" } else { "" }
  expect exposed("ld r{n}, [flags]; call sub; st [flags], r{n}; ret; sub: mov r{n}, 0")
    == if n < 8 { "" } else { "1 2 3" }
}
