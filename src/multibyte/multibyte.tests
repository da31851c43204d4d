import ../testing/helpers { firmware_of, stretches_text }

// Returns the multi-byte accesses in the source that main makes with line 0 enabled.
fn exposed(source: Str) -> Text {
  firmware = firmware_of("reset: {source}")
  var finder = Finder(firmware), searcher = Searcher(firmware.flow)
  for subject in firmware.accesses.subjects(firmware.flow) {
    finder.find(firmware, subject, :multi_byte_read, edit searcher, _ => Lanes.only(0, 1))
  }

  stretches_text(firmware, searcher.found)
}

const low = "ld r0, [ticks];"
const high = "ld r1, [ticks+1];"

test "a stretch runs from one byte to the next" {
  expect exposed("ei 1; nop; {low} nop; {high} nop; ret") == "2 3 4"
  expect exposed("ei 1; {high} {low} ret") == "1 2"
  expect exposed("ei 1; {low} {low} ret") == ""
}

test "only the gaps between the accesses count" {
  expect exposed("ei 1; di 1; {low} {high} ei 1; ret") == ""
  expect exposed("ei 1; {low} di 1; {high} ret") == "1 2 3"
  expect exposed("{low} ei 1; di 1; {high} ret") == "0 1 2 3"
}

test "one pass of a loop isn't joined to the next" {
  expect exposed("di 1; {low} {high} ei 1; jmp reset") == ""
  expect exposed("di 1; {high} jnz out; {low} out: ei 1; jmp reset") == ""
  expect exposed("di 1; ld r0, [total]; ld r0, [total+1]; ei 1; jmp reset") == ""
}

test "a path that doesn't reach the next byte is left out" {
  expect exposed("{low} jz out; {high} ret; out: ei 1; ret") == ""
  expect exposed("ei 1; {low} jz out; {high} ret; out: nop; ret") == "1 2 3"
}

test "a path that joins halfway doesn't expose the others" {
  expect exposed("jz other; {low} join: {high} ret; other: ei 1; jmp join") == ""
}

test "a call in the middle is judged by what its own caller has enabled" {
  expect exposed("{low} call sub; {high} ei 1; call sub; ret; sub: ret") == ""
  expect exposed("{low} call sub; {high} ret; sub: ei 1; di 1; ret") == "0 1 2"
}

test "a subroutine that reads the variable too doesn't hide its caller's read" {
  expect exposed("ei 1; {low} call sub; {high} ret; sub: save; di 1; {low} {high} restore; ret")
    == "1 2 3"
}

test "bytes that subroutines read are protected in their caller" {
  getters = "ret; get_low: {low} ret; get_high: {high} ret"
  expect exposed("ei 1; call get_low; nop; call get_high; {getters}") == "1 2 3"
  expect exposed("call get_low; call get_high; ei 1; call get_high; {getters}") == ""
}

test "a loop over the bytes is one sequence" {
  expect exposed("ei 1; again: ld r0, [total+r1]; add r1, 1; jnz again; ret") == "1 2 3"
}

test "an array's elements are kept apart" {
  expect exposed("ei 1; ld r0, [samples]; ld r0, [samples+3]; ret") == ""
  expect exposed("ei 1; ld r0, [samples]; ld r0, [samples+2]; ld r0, [samples+1]; ret") == "1 2 3"
}
