import random
import ../testing/helpers { stretches_in }

const low = "ld r0, [ticks];"
const high = "ld r1, [ticks+1];"
const getters = "get_low: {low} ret; get_high: {high} ret"

// This takes five instructions.
fn branching(name: Str) -> Text {
  "jz {name}1; {low} jmp {name}2; {name}1: {low} {name}2: {high}"
}

fn shapes(name: Str) -> List<Text> {
  [
    low + high,
    high + low,
    branching(name),
    "call get_low; call get_high;",
    "call get_high; call get_low;",
    "{low} call get_high;",
    "call get_high; {low}",
    "jz {name}1; {low} {high} jmp {name}2; {name}1: {high} call get_low; {name}2: nop;",
  ]
}

test "protected accesses aren't paired with one another, whatever their shapes and orders" {
  first = shapes("a")[each(0..8)]
  second = shapes("b")[each(0..8)]
  between = each("", "ei 1; di 1;")
  expect stretches_in("di 1; {first} {between} {second} ei 1; jmp reset; {getters}") == ""
}

test "exposed accesses that follow one another each have their own stretch" {
  expect stretches_in("ei 1; {branching("a")} {branching("b")} jmp reset") == "2 3 4 5|7 8 9 10"
  expect stretches_in("ei 1; {low} call get_high; call get_low; {high} jmp reset; {getters}")
    == "1 2|3 4"
}

test "a tail finishes the access of each routine that jumps or calls into it" {
  tails = "jmp reset; one: {low} jmp tail; two: {low} tail: {high} ret"
  expect stretches_in("di 1; call one; ei 1; di 1; call two; ei 1; {tails}") == ""
  expect stretches_in("di 1; call two; ei 1; call one; {tails}") == "5 6 8"
  expect stretches_in("di 1; {low} call tail; ei 1; di 1; call one; call two; ei 1; {tails}") == ""
}

test "an access can go on with a loop's next turn" {
  expect stretches_in("{low} turn: {high} ei 1; jz out; di 1; {low} jmp turn; out: ret") == ""
}

test "a whole access in a subroutine doesn't break off the one around it" {
  rest = "jmp reset; {getters}; whole: save; di 1; {each(low + high, high + low)} restore; ret"
  expect stretches_in("di 1; call get_low; call whole; call get_high; ei 1; {rest}") == ""
  expect stretches_in("ei 1; call get_low; call whole; call get_high; {rest}") == "1 2 3"
}

// Each of these reads the whole value, and may call itself between the two bytes.
const recursions: List<Text> = [
  "sub: call get_low; jz end; call sub; end: call get_high; ret",
  "sub: call get_low; jz end; call back; end: call get_high; ret; back: call sub; ret",
  "sub: call get_low; call rest; ret; rest: jz end; call sub; end: call get_high; ret",
]

test "a recursive call between two bytes doesn't leave their access out of step" {
  expect stretches_in("di 1; call sub; ei 1; jmp reset; {each(recursions)}; {getters}") == ""
}

test "a recursive call between two bytes doesn't hide the gap after it" {
  source = "call sub; ret; {each(recursions[..2])}; {getters}"
  expect stretches_in(source.replace("; end:", "; ei 1; di 1; end:")) == "2 3 4 5 6 7"
}

test "a subroutine that peeks at a byte doesn't break off a burst" {
  expect stretches_in("ei 1; {low} di 1; call get_low; {high} ret; {getters}") == "1 2 3 4"
}

test "part of a value, read again and again, isn't paired with its next reading" {
  parts = "first: ld r0, [total]; ret; second: ld r0, [total+1]; ret"
  expect stretches_in("di 1; call first; call second; ei 1; jmp reset; {parts}") == ""
  expect stretches_in("ei 1; call first; call second; jmp reset; {parts}") == "1 2"
}

test "each element of an array is finished by its own bytes" {
  parts = List.filled_by(4, n => "byte{n}: ld r0, [samples+{n}]; ret").join(";")
  calls = "call byte0; call byte2; call byte1; ei 1; call byte3"
  expect stretches_in("di 1; {calls}; jmp reset; {parts}") == "2 3 4 5"
}

test "high, low, high is paired by which are closest" {
  rest = each("ret", "jmp reset")
  expect stretches_in("ei 1; {high} nop; {low} {high} {rest}") == "3 4"
  expect stretches_in("ei 1; {high} {low} nop; {high} {rest}") == "1 2"
  expect stretches_in("ei 1; {high} di 1; {low} {high} ei 1; {rest}") == ""
  expect stretches_in("{high} nop; nop; nop; {low} ei 1; {high} di 1; {rest}") == "4 5 6"
}

test "a lone byte doesn't steal from a burst that's some way off" {
  expect stretches_in("{high} turn: di 1; {low} nop; {high} ei 1; jmp turn") == ""
  expect stretches_in("ei 1; call get_high; {low} nop; nop; {high} ret; {getters}") == "2 3 4 5"
  pairs = "di 1; {high} {low} ei 1; di 1; call get_high; call get_low"
  expect stretches_in("ei 1; call get_low; {pairs}; ret; {getters}") == ""
}

test "a finished access isn't paired with a lone byte after it" {
  whole = shapes("a")[each(0..8)]
  expect stretches_in("di 1; {whole} ei 1; {each(low, high)} ret; {getters}") == ""
}

test "a lone byte from elsewhere doesn't hide a burst whose bytes are protected one by one" {
  expect stretches_in("call get_low; di 1; {high} ei 1; di 1; {low} ei 1; ret; {getters}")
    == "2 3 4 5"
}

test "a lone byte doesn't put a main loop's accesses out of step" {
  rest = "jmp turn; {getters}"
  expect stretches_in("{high} turn: di 1; call get_low; call get_high; ei 1; {rest}") == ""
  expect stretches_in("{high} turn: call get_low; ei 1; di 1; call get_high; {rest}") == "1 2 3 4"
  expect stretches_in("nop; turn: di 1; call get_low; call get_high; ei 1; {high} {rest}") == ""
}

test "a lone byte still pairs with one in the main loop" {
  expect stretches_in("ei 1; {high} turn: {low} jmp turn") == "1 2"
}

// This takes three instructions.
fn copying(name: Str, place: Str = "ticks+r1") -> Text {
  "mov r1, 0; {name}: ld r0, [{place}]; jnz {name};"
}

test "a loop isn't paired with a whole access of any shape, before it or after" {
  whole = shapes("a")[each(0..8)]
  snap = "snap: {copying("b")} ret"
  copy_loop = each(copying("c"), "call snap;")
  source = "di 1; {copy_loop} ei 1; di 1; {whole} ei 1; jmp reset; {snap}; {getters}"
  expect stretches_in(source) == ""
}

test "a loop isn't paired with another, whatever its index" {
  second = copying("b", each("ticks+r1", "ticks+r2", "ticks+1+r1"))
  expect stretches_in("di 1; {copying("a")} ei 1; di 1; {second} ei 1; jmp reset") == ""
  expect stretches_in("ei 1; {copying("a")} {second} jmp reset") == "2 3|5 6"
}

test "a lone byte pairs with a loop, before it or after" {
  lone = each(low, high, "call get_low;", "call get_high;", "ld r0, [ticks+r2];")
  expect stretches_in("ei 1; {lone} di 1; {copying("a")} ret; {getters}") == "1 2 3 4 5"
  expect stretches_in("{copying("a")} ei 1; {lone} ret; {getters}") == "1 2 3 4"
  expect stretches_in("{lone} {copying("a")} {lone} ei 1; ret; {getters}") == ""
}

test "a lone byte is over with the loop that it pairs with" {
  later = each(copying("b"), "call get_low; call get_high;", low + high)
  expect stretches_in("{high} {copying("a")} ei 1; di 1; {later} ret; {getters}") == ""
}

test "a subroutine that reads one byte is only lone for the callers that read no more" {
  rest = "ei 1; di 1; call get_low; call get_high; ei 1; call get_low; ret; {getters}"
  expect stretches_in("{copying("a")} {rest}") == ""
  expect stretches_in("{copying("a")} ei 1; call get_low; di 1; {low} {high} ret; {getters}")
    == "1 2 3 4"
}

test "an access that can be left unfinished pairs with the loop before it" {
  expect stretches_in("{copying("a")} ei 1; di 1; {high} jnz out; {low} out: ret")
    == "1 2 3 4 5 6 7"
}

test "a loop between two bytes of a burst doesn't hide the rest of it" {
  expect stretches_in("{low} {copying("a")} ei 1; {high} ret") == "0 1 2 3 4 5"
}

test "the whole of a loop is its stretch, wherever it's exposed" {
  pair = "ld r0, [total+r1]; nop; ld r0, [total+1+r1]"
  expect stretches_in("nop; turn: di 1; {pair}; ei 1; jnz turn; ret") == "1 2 3 4 5 6"
  whole = "whole: ei 1; di 1; {low} {high} ret"
  expect stretches_in("nop; turn: ld r0, [ticks+r1]; call whole; jnz turn; ret; {whole}") == "1 2 3"
}

test "a loop is left by a call outside it, as by any other instruction" {
  turns = "turn: ld r0, [ticks+r1]; jz reset; jnz turn; ret"
  expect stretches_in("call pause; {turns}; pause: ei 1; di 1; ret") == ""
}

test "other indexed accesses still pair with whatever comes next" {
  byte = "byte: ld r0, [total+r1]; ret"
  expect stretches_in("di 1; turn: call byte; jnz turn; ei 1; jmp reset; {byte}") == "0 1 2 3 4"
  expect stretches_in("ld r0, [ticks+r1]; ei 1; di 1; {low} {high} ret") == "0 1 2 3 4"
}

test "a loop that takes a whole element at each turn has an access for each" {
  element = "ld r0, [samples+r1]; ld r0, [samples+1+r1]"
  expect stretches_in("nop; turn: di 1; {element}; ei 1; jnz turn; ret") == ""
}

test "a value of any size is finished by its last byte, beside a loop that copies it" {
  bytes = List.filled_by(100, n => "ld r0, [record+{n}];")
  calls = List.filled_by(100, n => "call byte{n};")
  whole = each(bytes, calls).join("")
  parts = List.filled_by(100, n => "byte{n}: {bytes[n]} ret").join(";")
  copy_loop = copying("a", "record+r1")
  expect stretches_in("di 1; {copy_loop} ei 1; di 1; {whole} ei 1; jmp reset; {parts}") == ""
}

test "subroutines for the bytes can be called in any number of orders" {
  var rng = random.new(1), calls = List.filled_by(100, n => "call byte{n};"), source = ""
  for _ in 0..100 {
    rng.shuffle(edit calls)
    source.add("di 1; {calls.join("")} ei 1;")
  }

  parts = List.filled_by(100, n => "byte{n}: ld r0, [record+{n}]; ret").join(";")
  expect stretches_in("{source} jmp reset; {parts}") == ""
}

test "an exposed gap is found beside optional bytes, unless there are too many ways to follow" {
  options = List.filled_by(8, n => "jz over{n}; ld r0, [record+{n}]; over{n}: nop;")
  (few, many) = (options[..5].join(""), options.join(""))
  (first, last) = ("ld r0, [record+8];", "ei 1; ld r0, [record+9]; ret")
  expect stretches_in("{first} {few} {last}") == all_up_to(17)
  expect stretches_in("{first} {many} {last}") fails flow.BadFirmware { .. }
  copy_loop = "{copying("a", "record+r1")} ei 1; di 1;"
  expect stretches_in("{copy_loop} {few} ret") == all_up_to(18)[2..]
  expect stretches_in("{copy_loop} {many} ret") fails flow.BadFirmware { .. }
}

fn all_up_to(last: Int) -> Text { List.filled_by(last + 1, n => "{n}").join(" ") }

const halves =
  "lower: ld r0, [total]; ld r1, [total+1]; ret;" + "upper: ld r2, [total+2]; ld r3, [total+3]; ret"

test "an access is one race, even if its subroutines have several bytes each" {
  expect stretches_in("di 1; call lower; call upper; ei 1; jmp reset; {halves}") == ""
  expect stretches_in("ei 1; call lower; call upper; jmp reset; {halves}") == "1 2"
  expect stretches_in("ei 1; call outer; call upper; ret; outer: call lower; ret; {halves}")
    == "1 2"
}

test "a subroutine's bytes are a race of their own if protecting the access wouldn't end it" {
  expect stretches_in("ei 1; call lower; call upper; call upper; ret; {halves}") == "1 2|8 9"
  opening = halves.replace("[total];", "[total]; ei 1; di 1;")
  expect stretches_in("call lower; call upper; ret; {opening}") == "3 4 5 6"
}

test "a lone byte doesn't hide the gap in a closer pair that isn't one straight run" {
  pair = "call get_low; call get_high"
  expect stretches_in("ei 1; {high} nop; {pair}; ret; {getters}") == "1 2 3 4"
  opening = getters.replace("get_high:", "get_high: ei 1;")
  expect stretches_in("{high} nop; {pair}; ret; {opening}") == "2 3"
  apart = "di 1; call get_low; ei 1; di 1; call get_high"
  expect stretches_in("{high} nop; nop; nop; {apart}; ret; {getters}") == "5 6 7 8"
}

test "an access isn't paired with a lone byte that's further off, or that follows its ei" {
  expect stretches_in("ei 1; call get_low; call get_high; {low} ret; {getters}") == "1 2"
  expect stretches_in("di 1; {low} nop; nop; nop; call get_high; ei 1; {low} ret; {getters}") == ""
}

test "part of a value in one straight run is paired by its bursts alone" {
  run = "ld r0, [total+3]; nop; ld r0, [total+2]; nop; ld r0, [total+1]; nop; nop; nop"
  expect stretches_in("ei 1; {run}; ld r0, [total]; ld r0, [total+3]; ret") == "1 2 3 4 5|9 10"
}

test "the access around a call doesn't put the subroutine's own in doubt" {
  pairs = "{low} nop; call get_high; call get_low; call get_high; ret"
  expect stretches_in("call get_low; call sub; call get_low; ret; sub: ei 1; {pairs}; {getters}")
    == "5 6 7|8 9"
}

test "an access is found though its subroutine ends in a call that never returns" {
  halt = each("jmp halt", "call halt", "di 1; {low} {high} jmp halt")
  expect stretches_in("ei 1; {low} call last; last: {high} call halt; halt: {halt}") == "1 2"
}

test "a byte is lone if a call that never returns comes next" {
  halt = "call halt; halt: jmp halt"
  expect stretches_in("{copying("a")} ei 1; {low} {halt}") == "1 2 3 4"
  expect stretches_in("call get_high; di 1; {low} ei 1; di 1; {high} {halt}; {getters}")
    == "2 3 4 5"
}

test "a subroutine's access is still whole if a failed check can halt it" {
  whole =
    "whole: {low} jnz failed; {high} ret; failed: {each("call halt", "call reset", "jmp halt")}"
  rest = "jmp reset; {whole}; halt: jmp halt; {getters}"
  expect stretches_in("di 1; call get_low; call whole; call get_high; ei 1; {rest}") == ""
  expect stretches_in("call get_low; call whole; ei 1; di 1; call get_high; {rest}") == "0 1 2 3 4"
}

// Returns the code for each of total's bytes, in any order. Branches can skip any but the last.
fn skipping_write(edit rng: random.Rng, index: Str) -> List<Text> {
  var order: List<Int> = [0, 1, 2, 3]
  rng.shuffle(edit order)
  List.filled_by(4, position => {
    targets = List.filled_by(3 - position, n => position + 1 + n).filter(_ => rng.chance(0.4))
    jumps = targets.map(target => "jz byte{target};").join("")
    "byte{position}: {jumps} st [total+{order[position]}{index}], r0;"
  })
}

test "a write whose bytes can be skipped is one access, beside itself or a whole one" (seed: Int) {
  var rng = random.new(seed)
  index = each("", "+r1")
  bytes = skipping_write(edit rng, index)
  var whole = List.filled_by(4, n => "st [total+{n}{index}], r0;")
  rng.shuffle(edit whole)
  rest = "ei 1; di 1; {each("", whole.join(""))} ei 1; jmp reset"
  expect stretches_in("di 1; {bytes.join("")} {rest}") == ""
  for gap in 1..4 {
    exposed = bytes[..gap].join("") + "ei 1; di 1;" + bytes[gap..].join("")
    expect stretches_in("di 1; {exposed} {rest}") != ""
  }
}

test "writes in different branches aren't joined, so the first can finish an earlier access" {
  way_out = each("ret", "jmp out", "call halt")
  branches = "jz other; st [ticks+1], r0; {way_out}; other: st [ticks], r0; out: ret"
  rest = "set_low: st [ticks], r0; ret; halt: jmp halt"
  expect stretches_in("call set_low; ei 1; di 1; {branches}; {rest}") == "0 1 2 3 4"
}

// Each of these takes three instructions.
const stopping: List<Text> = [
  "inc [ticks]; jnz done; inc [ticks+1]; done:",
  "{low} jnz done; {high} done:",
  "{low} jnz done; call get_high; done:",
]

test "stopping early takes no byte from the access before, wherever its di is" {
  rest = "{each(stopping)} ei 1; {each("ret", "jmp reset")}; {getters}"
  expect stretches_in("ei 1; call get_low; di 1; {high} {rest}") == "1 2 3"
  expect stretches_in("ei 1; call get_low; {high} di 1; {rest}") == "1 2"
  expect stretches_in("di 1; call get_low; {high} ei 1; di 1; {rest}") == ""
}

test "a lone byte isn't paired by a later one that's optional, or by a loop's next turn" {
  later = each(
    "ei 1; jz out; call get_high; out: ret",
    "turn: jz out; {high} {low} ei 1; di 1; jmp turn; out: ret",
    "turn: {high} {low} ei 1; di 1; jnz turn; ret",
    "call sub; ret; sub: jz out; {high} {low} call sub; out: ret",
  )
  expect stretches_in("ei 1; call get_low; di 1; {high} {low} {later}; {getters}") == ""
}
