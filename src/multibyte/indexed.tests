import ../testing/helpers { stretches_in }

fn is_whole(access: Str, routines: Str = "") -> Bool {
  stretches_in("di 1; {access}; ei 1; jmp reset; {routines}") == ""
}

const low = "ld r0, [samples+r1];"
const high = "ld r2, [samples+1+r1];"
const gap = "ei 1; di 1;"

// This takes four instructions.
fn either(name: Str, access: Str) -> Text {
  "jz {name}1; {access} jmp {name}2; {name}1: {access} {name}2:;"
}

fn shapes(name: Str) -> List<Text> {
  [
    low + high,
    high + low,
    "{low} mov r1, r3; {high}",
    "{low} add r1, 1; {low}",
    "{low} add r1, 1; {low} add r1, 1;",
    "{high} sub r1, 1; {high}",
    "add r1, 1; {low} sub r1, 1; {low}",
    "add r1, 3; {low} sub r1, 1; {low}",
    either(name, low) + high,
    either(name, high) + low,
    low + either(name, high),
    "jmp {name}2; {name}1: {low} jmp {name}3; {name}2: {high} jmp {name}1; {name}3:;",
  ]
}

test "protected accesses aren't paired with one another, whatever their shapes and orders" {
  expect is_whole(each(shapes("a")) + gap + each(shapes("b")) + gap + each(shapes("c")))
}

test "an exposed access is one race, from its first byte to its last" {
  expect stretches_in("ei 1; {either("a", low)} {high} {high} {either("b", low)} jmp reset")
    == "2 3 4 5|6 7 8 10"
}

test "branches don't make an access whole if the index can change between them" {
  change = each(
    "mov r1, r3;",
    "add r1, 1;",
    "ld r1, [flags];",
    "jc same; xor r1, 1; same:;",
    "call outer;",
  )
  expect not is_whole(
    either("a", low) + change + high,
    "outer: call inner; ret; inner: mov r1, 0; ret",
  )
  expect not is_whole(either("a", "ld r1, [samples+r1];") + high)
}

test "an index isn't changed by what leaves its register alone" {
  routines = "sub: mov r9, 0; jz failed; ret; failed: mov r1, 0; jmp failed"
  between = each("cmp r1, 2;", "mov r3, r1;", "st [flags], r1;", "call sub;")
  access = either("a", low) + between + "ld r1, [samples+1+r1]"
  expect is_whole(access, routines) and is_whole(access.replace("r1", "r9"), routines)
}

test "branches have to take each byte of one element, in one routine and through one register" {
  expect not is_whole("jz other; {low} jmp out; other: {high} out:")
  last = each("ld r2, [samples+3+r1]", "ld r2, [samples+1+r3]", "call get_high")
  expect not is_whole(either("a", low) + last, "get_high: {high} ret")
}

test "an access can be left early, or go on in a shared tail or a loop's next turn" {
  expect is_whole("{either("a", low)} jnz out; {high} out:")
  expect is_whole("call one; {gap} call two", "one: {low} jmp tail; two: {low} tail: {high} ret")
  expect is_whole("{low} turn: {high} {gap} jz out; {low} jmp turn; out:")
}

test "another access between two bytes doesn't hide the gap after it" {
  inner = each("{low} {high}", low, "again: ld r0, [samples+r3]; jnz again;")
  expect stretches_in("{either("a", low)} call sub; {gap} {high} ret; sub:; {inner} ret")
    == "1 2 3 4 5 6 7"
}

test "a lone byte doesn't put a loop's accesses out of step" {
  expect stretches_in(
    "{high} turn:; {either("a", low)} {high} {gap} {each("jmp", "jnz")} turn; ret"
  ) == ""
}

test "a lone byte doesn't hide a gap in branches, or take a byte from a closer run" {
  expect stretches_in("{high} {either("a", low)} {gap} {high} ret") != ""
  expect stretches_in("{low} {high} {gap} {either("a", low)} ret") == ""
}

test "steps of the index count towards the address" {
  expect is_whole(
    each(
      "{low} add r1, 3; sub r1, 2; {low}",
      "{low} sub r1, 255; {low}",
      "{high} add r1, 255; {high}",
      "{low} sub r1, 1; ld r2, [samples+2+r1]; {gap} ld r0, [samples+r3]; ld r2, [samples+1+r3]",
      "{low} wait: jz wait; call sub; add r1, 1; jnz out; {low} out:",
    ),
    "sub: ret",
  )
}

test "steps don't make an access whole unless they're constant, in one run, and reach each byte" {
  expect not is_whole(
    each(
      "{low} add r1, 2; {low}",
      "{high} add r1, 1; {high}",
      "{low} adc r1, 1; {low}",
      "{low} add r1, r3; {low}",
      "{low} add r3, 1; {low}",
      "{low} jz same; add r1, 1; same: {low}",
      "{low} more: add r1, 1; jz more; {low}",
      "{low} call sub; add r1, 1; {low}",
      "ld r1, [samples+r1]; add r1, 1; {low}",
      "jz other; {low} jmp last; other: {low} last: add r1, 1; {low}",
    ),
    "sub: mov r1, 0; ret",
  )
}

test "an element of any size is whole, whichever way its index steps" {
  bytes = List.filled(100, Text("st [record+r1], r0;")).join(each("add r1, 1;", "sub r1, 1;"))
  expect is_whole(bytes)
  expect stretches_in("ei 1; {bytes} jmp reset") == List.filled_by(199, n => "{n + 1}").join(" ")
}

test "two elements that are taken by turns each have their own gap" {
  turns = "{low} add r1, 2; {low} sub r1, 1; {low} add r1, 2; {low}"
  expect is_whole(turns)
  expect stretches_in("{low} add r1, 2; {gap} {low} sub r1, 1; {low} add r1, 2; {low} ret")
    == "0 1 2 3 4 5 6"
}

test "a lone byte doesn't hide the gap in a closer stepped run" {
  expect stretches_in("{high} {"nop;".repeat(6)} {low} add r1, 1; ei 1; {low} ret") == "7 8 9 10"
}

test "a stepped run that's left early still pairs with a lone byte" {
  expect stretches_in("{low} add r1, 1; jz other; {low} ret; other: ei 1; {low} ret") == "0 1 2 5 6"
}

test "a write is whole though branches skip some of its bytes, as in a decrement that borrows" {
  (first, last) = ("st [samples+1+r1], r2;", "st [samples+r1], r0")
  expect is_whole("jnz last; {first} last: {last}")
  expect stretches_in("ei 1; jnz last; {first} last: {last}; jmp reset") == "2 3"
  expect not is_whole("jnz last; {first} mov r1, r3; last: {last}")
  expect not is_whole("jnz last; {high} last: {low}")
}

test "a finished access isn't paired with a lone byte that follows its ei" {
  lone = each(low, high, "add r1, 1; {low}")
  whole = each(either("a", low) + high, "{low} add r1, 1; {low}", "{high} sub r1, 1; {high}")
  expect stretches_in("di 1; {whole} ei 1; {lone} ret") == ""
}

test "the gap before a last byte is reported if the first may as well be the lone one" {
  expect stretches_in("di 1; {low} {either("a", high)} ei 1; {low} ret") != ""
  expect stretches_in("{either("a", high)} di 1; {low} ei 1; {high} ret") != ""
}
