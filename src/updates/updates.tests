import ../testing/helpers { firmware_of, stretches_text }

// Returns the read-modify-writes of a variable that main makes with line 0 enabled. The source is
// put between `ei 1`, at position 0, and a `ret`.
fn exposed(source: Str, name: Str = "flags") -> Text {
  firmware = firmware_of("reset: ei 1; {source}; ret")
  variable = firmware.map.at(firmware.map.address_of(name) else panic("it's in the map"))
  id = firmware.accesses.variables.find(variable) else panic("the source uses it")
  subject = firmware.accesses.subject(firmware.flow, u16(id))
  var finder = Finder(firmware), searcher = Searcher(firmware.flow), effort = Effort {}
  finder.find(firmware, subject, Terms {}, edit searcher, edit effort, _ => Lanes.only(0, 1))
  stretches_text(firmware, searcher.found)
}

test "a stretch runs from the load to the store" {
  expect exposed("nop; ld r0, [flags]; or r0, 1; st [flags], r0; nop") == "2 3 4"
  expect exposed("di 1; ld r0, [flags]; or r0, 1; st [flags], r0; ei 1") == ""
}

test "protecting the load and the store separately isn't enough" {
  expect exposed("di 1; ld r0, [flags]; ei 1; di 1; st [flags], r0") == "2 3 4 5"
}

test "one instruction can't be interrupted" { expect exposed("inc [flags]; dec [flags]") == "" }

test "a store that doesn't depend on the load isn't a write-back" {
  overwrite = each("mov r0, 0", "mov r0, r1", "xor r0, r0", "sub r0, r0", "ld r0, [other]")
  expect exposed("ld r0, [flags]; {overwrite}; st [flags], r0") == ""
  expect exposed("ld r0, [flags]; cmp r1, r0; st [flags], r1") == ""
  expect exposed("ld r0, [flags]; st [other], r0") == ""
}

test "the value is followed through other registers, the carry and a table" {
  expect exposed("ld r0, [flags]; {each("mov", "add", "and", "ror")} r1, r0; st [flags], r1")
    == "1 2 3"
  expect exposed("ld r0, [flags]; cmp r0, 9; adc r1, 0; st [flags], r1") == "1 2 3 4"
  expect exposed("ld r0, [flags]; cmp r0, 9; add r2, 1; adc r1, 0; st [flags], r1") == ""
  expect exposed("ld r0, [flags]; ld r1, [buffer+r0]; st [flags], r1") == "1 2 3"
}

test "the value is followed through a temporary, until that's overwritten" {
  parked = "ld r0, [flags]; st [other], r0;"
  expect exposed("{parked} inc [other]; ld r1, [other]; st [flags], r1") == "1 2 3 4 5"
  expect exposed("{parked} st [other], r2; ld r1, [other]; st [flags], r1") == ""
  expect exposed(
    "ld r0, [flags]; st [buffer+r2], r0; st [buffer], r3; ld r1, [buffer]; st [flags], r1"
  ) == "1 2 3 4 5"
}

test "a temporary can be at either end of memory" {
  place = each("[0]", "[0xffff]")
  expect exposed("ld r0, [flags]; st {place}, r0; ld r1, {place}; st [flags], r1") == "1 2 3 4"
}

test "it isn't followed through a second variable" {
  expect exposed(
    "ld r0, [flags]; st [other], r0; ld r1, [other]; st [spare], r1;"
      + "ld r2, [spare]; st [flags], r2"
  ) == ""
}

test "a getter and a setter are protected in their caller" {
  routines = "ret; get: ld r0, [flags]; ret; set: st [flags], r0"
  expect exposed("call get; add r0, 1; call set; {routines}") == "1 2 3"
  expect exposed("di 1; call get; call set; ei 1; call get; mov r0, 0; call set; {routines}") == ""
}

test "a subroutine can overwrite a shared register, but not its caller's local one" {
  routine = "ret; sub: mov r0, 0; mov r8, 0"
  expect exposed("ld r0, [flags]; call sub; st [flags], r0; {routine}") == ""
  expect exposed("ld r8, [flags]; call sub; st [flags], r8; {routine}") == "1 2 3"
  expect exposed("call sub; st [flags], r8; ret; sub: ld r8, [flags]") == ""
  expect exposed("ld r8, [flags]; call sub; ret; sub: st [flags], r8") == ""
}

test "a value is followed down a recursion and back" {
  expect exposed(
    "ld r0, [flags]; call sub; st [flags], r2; ret;"
      + "sub: jz deep; mov r1, r0; ret; deep: call sub; mov r2, r1"
  ) == "1 2 3"
}

test "an element is only written back to itself" {
  expect exposed("ld r0, [buffer]; st [buffer+1], r0", "buffer") == ""
  expect exposed("ld r0, [buffer+r1]; st [buffer+r1], r0", "buffer") == "1 2"
}

test "r0 to r7 are shared with a subroutine, and the rest are local" {
  n = each(0..16)
  expect exposed("call sub; st [flags], r{n}; ret; sub: ld r{n}, [flags]")
    == if n < 8 { "1 2" } else { "" }
  expect exposed("ld r{n}, [flags]; call sub; st [flags], r{n}; ret; sub: mov r{n}, 0")
    == if n < 8 { "" } else { "1 2 3" }
}

// This takes two instructions.
const testing = "ld r0, [flags]; cmp r0, 9"

test "what's changed before a branch's ways meet again depends on what it tested" {
  choice = "{each("jz", "jnz", "jc", "jnc")} one; mov r1, 0; jmp both; one: mov r1, 1"
  expect exposed("{testing}; {choice}; both: st [flags], r1") == "1 2 3 4 5 6 7"
  expect exposed("{testing}; {choice}; both: st [flags], r2") == ""
  expect exposed("{testing}; {choice}; both: mov r1, 0; st [flags], r1") == ""
}

test "a test that only decides whether a write happens isn't an update" {
  write = each("mov r0, 0; st [flags], r0", "dec [flags]", "st [flags], r1")
  expect exposed("{testing}; jz over; {write}; over: nop") == ""
  expect exposed("turn: ld r1, [other]; {testing}; jz turn; {write}; jmp turn") == ""
  expect exposed("wait: {testing}; jz wait; {write}") == ""
}

test "a branch only tests the flag that it names, as that was last set" {
  rest = "over; mov r1, 0; over: st [flags], r1"
  expect exposed("{testing}; {each("or r2, 0", "inc [other]")}; jz {rest}") == ""
  expect exposed("{testing}; {each("or r2, 0", "inc [other]")}; jc {rest}") == "1 2 3 4 5 6"
  expect exposed("ld r0, [flags]; mov r2, r0; jz {rest}") == ""
}

test "an increment or a decrement loads the zero flag, also from a temporary" {
  expect exposed("turn: add r1, 3; dec [flags]; jnz turn; st [flags], r1") == "1 2 3 4"
  counting = "st [other], r0; turn: add r1, 3; dec [other]; jnz turn"
  expect exposed("ld r0, [flags]; {counting}; st [flags], r1") == "1 2 3 4 5 6"
}

test "ways that return apart meet in the caller, whose local registers they can't change" {
  n = each(1, 8)
  choice = "sub: {testing}; jz one; mov r{n}, 0; ret; one: mov r{n}, 1"
  expect exposed("call sub; st [flags], r{n}; ret; {choice}") == if n < 8 { "1 2" } else { "" }
}

test "a call changes what its subroutine does" {
  rest = "jz over; call sub; over: st [flags], r1; ret; sub:"
  expect exposed("{testing}; {rest} mov r1, 0") == "1 2 3 4 5"
  expect exposed("{testing}; {rest} mov r2, 0") == ""
}

test "ways still meet if one of them can leave early, but not if it must" {
  rest = "over: st [flags], r1; out: ret; halt: jmp halt"
  way_out = each("out", "halt")
  expect exposed("{testing}; jz over; add r1, 1; jc {way_out}; {rest}") == "1 2 3 4 5 6"
  expect exposed("{testing}; jz over; add r1, 1; jmp {way_out}; {rest}") == ""
}

test "a branch that tests a choice passes it on" {
  choice = "jz over; or r2, 0; over: jz done; mov r1, 0; done: st [flags], r1"
  expect exposed("{testing}; {choice}") == "1 2 3 4 5 6 7"
}
