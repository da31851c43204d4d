import ./helpers { firmware_of, positions_text }
import ./races
import ./search { Stretch }

// Returns the stretch of each race in main, while a handler on line 0 changes every variable.
fn stretches_in(source: Str) -> Text {
  firmware =
    firmware_of("reset: {source}; irq0: inc [ticks]; inc [total]; st [samples+r1], r0; ret")
  stretches = races.find(firmware).flat_map(finding => {
    finding.races.map(race => Stretch { routine: race.routines[0], points: race.points })
  })

  positions_text(firmware, stretches)
}

const low = "ld r0, [ticks];"
const high = "ld r1, [ticks+1];"
const getters = "get_low: {low} ret; get_high: {high} ret"

// This takes five instructions.
fn branching(name: Str) -> Text {
  "jz {name}1; {low} jmp {name}2; {name}1: {low} {name}2: {high}"
}

fn shapes(name: Str) -> List<Text> {
  [
    low + high,
    high + low,
    branching(name),
    "call get_low; call get_high;",
    "call get_high; call get_low;",
    "{low} call get_high;",
    "call get_high; {low}",
    "jz {name}1; {low} {high} jmp {name}2; {name}1: {high} call get_low; {name}2: nop;",
  ]
}

test "protected accesses aren't paired with one another, whatever their shapes and orders" {
  first = shapes("a")[each(0..8)]
  second = shapes("b")[each(0..8)]
  between = each("", "ei 1; di 1;")
  expect stretches_in("di 1; {first} {between} {second} ei 1; jmp reset; {getters}") == ""
}

test "exposed accesses that follow one another each have their own stretch" {
  expect stretches_in("ei 1; {branching("a")} {branching("b")} jmp reset") == "2 3 4 5|7 8 9 10"
  expect stretches_in("ei 1; {low} call get_high; call get_low; {high} jmp reset; {getters}")
    == "1 2|3 4"
}

test "a tail finishes the access of each routine that jumps or calls into it" {
  tails = "jmp reset; one: {low} jmp tail; two: {low} tail: {high} ret"
  expect stretches_in("di 1; call one; ei 1; di 1; call two; ei 1; {tails}") == ""
  expect stretches_in("di 1; call two; ei 1; call one; {tails}") == "5 6 8"
  expect stretches_in("di 1; {low} call tail; ei 1; di 1; call one; call two; ei 1; {tails}") == ""
}

test "an access can go on with a loop's next turn" {
  expect stretches_in("{low} turn: {high} ei 1; jz out; di 1; {low} jmp turn; out: ret") == ""
}

test "a whole access in a subroutine doesn't break off the one around it" {
  rest = "jmp reset; {getters}; whole: save; di 1; {each(low + high, high + low)} restore; ret"
  expect stretches_in("di 1; call get_low; call whole; call get_high; ei 1; {rest}") == ""
  expect stretches_in("ei 1; call get_low; call whole; call get_high; {rest}") == "1 2 3"
}

test "a subroutine that peeks at a byte doesn't break off a burst" {
  expect stretches_in("ei 1; {low} di 1; call get_low; {high} ret; {getters}") == "1 2 3 4"
}

test "part of a value, read again and again, isn't paired with its next reading" {
  parts = "first: ld r0, [total]; ret; second: ld r0, [total+1]; ret"
  expect stretches_in("di 1; call first; call second; ei 1; jmp reset; {parts}") == ""
  expect stretches_in("ei 1; call first; call second; jmp reset; {parts}") == "1 2"
}

test "each element of an array is finished by its own bytes" {
  parts = List.filled_by(4, n => "byte{n}: ld r0, [samples+{n}]; ret").join(";")
  calls = "call byte0; call byte2; call byte1; ei 1; call byte3"
  expect stretches_in("di 1; {calls}; jmp reset; {parts}") == "2 3 4 5"
}

test "high, low, high is paired by which are closest" {
  rest = each("ret", "jmp reset")
  expect stretches_in("ei 1; {high} nop; {low} {high} {rest}") == "3 4"
  expect stretches_in("ei 1; {high} {low} nop; {high} {rest}") == "1 2"
  expect stretches_in("ei 1; {high} di 1; {low} {high} ei 1; {rest}") == ""
  expect stretches_in("{high} nop; nop; nop; {low} ei 1; {high} di 1; {rest}") == "4 5 6"
}

test "a lone byte doesn't steal from a burst that's some way off" {
  expect stretches_in("{high} turn: di 1; {low} nop; {high} ei 1; jmp turn") == ""
  expect stretches_in("ei 1; call get_high; {low} nop; nop; {high} ret; {getters}") == "2 3 4 5"
  pairs = "di 1; {high} {low} ei 1; di 1; call get_high; call get_low"
  expect stretches_in("ei 1; call get_low; {pairs}; ret; {getters}") == ""
}

test "a finished access isn't paired with a lone byte after it" {
  whole = shapes("a")[each(0..8)]
  expect stretches_in("di 1; {whole} ei 1; {each(low, high)} ret; {getters}") == ""
}

test "a lone byte from elsewhere doesn't hide a burst whose bytes are protected one by one" {
  expect stretches_in("call get_low; di 1; {high} ei 1; di 1; {low} ei 1; ret; {getters}")
    == "2 3 4 5"
}

test "a lone byte doesn't put a main loop's accesses out of step" {
  rest = "jmp turn; {getters}"
  expect stretches_in("{high} turn: di 1; call get_low; call get_high; ei 1; {rest}") == ""
  expect stretches_in("{high} turn: call get_low; ei 1; di 1; call get_high; {rest}") == "1 2 3 4"
  expect stretches_in("nop; turn: di 1; call get_low; call get_high; ei 1; {high} {rest}") == ""
}

test "a lone byte still pairs with one in the main loop" {
  expect stretches_in("ei 1; {high} turn: {low} jmp turn") == "1 2"
}
