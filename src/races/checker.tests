import ../inputs/isa { Address }
import ../inputs/labels { Labels }
import ../report/wording { Names }
import ../search/budgets { Limits, RoughLimits }
import ../testing/helpers { Finding, findings_in, firmware_of, stretch_of }
import ../testing/sketches { Sample }

// Writes each race as its variable, its kinds, who cuts into whom, and the lines to disable.
fn races_in(source: Str) -> List<Text> {
  firmware = firmware_of(source)
  findings_in(firmware).flat_map(finding => {
    finding.races.map(race => {
      kinds = race.kinds.map(kind => kind.title).join(", ")
      threats = race.threats.map(threat => {
        "{threat.handlers} into {firmware.flow.runners[threat.runner].name}"
      })

      "{firmware.map.name(finding.variable)}: {kinds}; {threats.join(", ")}; di {race.guard}"
    })
  })
}

const reading = "ld r0, [ticks]; ld r1, [ticks+1];"
const writing = "st [ticks], r2; st [ticks+1], r3;"
const setting = "ld r0, [flags]; or r0, 1; st [flags], r0;"

test "two reads never conflict" {
  expect races_in("reset: ei 1; {reading} ret; irq0: {reading} ret") == []
}

test "a write conflicts with a read, whichever of them is the handler's" {
  expect races_in("reset: ei 1; {reading} ret; irq0: {writing} ret")
    == ["ticks: multi-byte read; 1 into main; di 1"]
  expect races_in("reset: ei 1; {writing} ret; irq0: {each(reading, writing)} ret")
    == ["ticks: multi-byte write; 1 into main; di 1"]
}

test "a read-modify-write is only disturbed by a write" {
  expect races_in("reset: ei 1; {setting} ret; irq0: ld r0, [flags]; ret") == []
  expect races_in("reset: ei 1; {setting} ret; irq0: inc [other]; ret") == []
  expect races_in("reset: ei 1; {setting} ret; irq0: inc [flags]; ret")
    == ["flags: read-modify-write; 1 into main; di 1"]
}

test "a handler that's disabled is no threat, even while others are enabled" {
  expect races_in("reset: ei 3; di 1; {reading} ret; irq0: {writing} ret; irq1: ret") == []
}

test "a handler is only disturbed by a higher one" {
  source = "reset: ei 0xff; ret; irq0:; irq1:; irq3: {setting} ret"
  expect races_in(source) == ["flags: read-modify-write; 10 into low; di 10"]
  expect races_in("reset: ei 0xff; ret; irq1:; irq3: {setting} ret") == []
}

test "a disabled handler that another one lets in is a threat, and the other has to be disabled" {
  expect races_in("reset: ei 1; {reading} ret; irq0: ei 2; ret; irq1: {writing} ret")
    == ["ticks: multi-byte read; 2 into main; di 1"]
}

test "one careless caller exposes a shared subroutine, and it's the one that's named" {
  rest = "ret; sub: {reading} ret; irq0: call sub; {writing} ret"
  expect races_in("reset: call sub; ei 1; di 1; call sub; {rest}") == []
  firmware = firmware_of("reset: call sub; ei 1; call sub; di 1; call sub; {rest}")
  [Finding { races: [Race { threats: [threat], .. }], .. }] =
    findings_in(firmware) else panic("one race")
  expect threat.call == 18 + 3 + 2
}

test "the sequences in a two-byte increment are one race" {
  source = "reset: ei 1; ld r0, [ticks]; add r0, 1; st [ticks], r0;"
    + "ld r0, [ticks+1]; adc r0, 0; st [ticks+1], r0; ret; irq0: {writing} ret"
  expect races_in(source)
    == ["ticks: read-modify-write, multi-byte read, multi-byte write; 1 into main; di 1"]
}

test "a handler that keeps to another element doesn't compete" {
  source = "reset: ei 1; ld r0, [samples]; ld r1, [samples+1]; ret; irq0:"
  expect races_in("{source} st [samples+2], r0; ret") == []
  expect races_in("{source} st [samples+r1], r0; ret").size == 1
}

test "a byte that isn't in the map is still checked" {
  expect races_in("reset: ei 1; ld r0, [9]; st [9], r0; ret; irq0: dec [9]; ret")
    == ["0x0009: read-modify-write; 1 into main; di 1"]
}

test "a carry that's added to the next byte makes two indivisible steps one sequence" {
  expect races_in("reset: ei 1; inc [ticks]; jnz end; inc [ticks+1]; end: ret; irq0: {reading} ret")
    == ["ticks: multi-byte write; 1 into main; di 1"]
}

test "the stretch leaves out the bytes that are already protected from one another" {
  firmware = firmware_of(
    "reset: ld r0, [total]; ld r1, [total+1]; ei 1;"
      + "ld r2, [total+2]; ld r3, [total+3]; ret; irq0: inc [total]; ret"
  )
  [Finding { races: [race], .. }] = findings_in(firmware) else panic("one race")
  expect stretch_of(firmware, race) == [21, 24, 26, 29]
}

test "a handler that only gets into a subroutine's part of an access isn't lost" {
  source = "reset: ei 1; call lower; ld r2, [total+2]; ld r3, [total+3]; ret;"
    + "lower: ld r0, [total]; ei 2; di 2; ld r1, [total+1]; ret; irq0:; irq1: inc [total]; ret"
  expect races_in(source)
    == ["total: multi-byte read; 1 into main; di 1", "total: multi-byte read; 3 into main; di 3"]
}

test "a call that ends a stretch gets a warning just if it can enable the line" {
  rest = "ld r1, [ticks+1]; halt: jmp halt; out: ret; irq0: {writing} ret"
  opening = firmware_of("reset: ld r0, [ticks]; call last; ret; last: jz out; ei 1; {rest}")
  expect helpers.report_on(opening).contains("may be undone at 0x0015\n")
  quiet = firmware_of("reset: ei 1; ld r0, [ticks]; call last; last: {rest}")
  expect helpers.report_on(quiet).contains("with di 0x01\n\n")
}

// This is the usual way to count down: a higher byte only changes if all those below it are zero.
fn decrementing(name: Str, size: Int) -> Text {
  tests = List.filled_by(size - 1, n => "ld r0, [{name}+{n}]; cmp r0, 0; jnz byte{n};")
  steps = List.filled_by(size, n => "byte{n}: dec [{name}+{n}];")
  tests.join("") + steps.reversed().join("")
}

test "a decrement that borrows from the next byte isn't paired with its next run" {
  step = each(decrementing("ticks", 2), decrementing("total", 4))
  handler = "irq0: inc [ticks]; inc [total]; ret"
  expect races_in("reset: di 1; {step} ei 1; jmp reset; {handler}") == []
  twice = "reset: ei 1; call sub; call sub; ret"
  expect races_in("{twice}; sub: save; di 1; {step} restore; ret; {handler}") == []

  firmware = firmware_of("reset: ei 1; {step} jmp reset; {handler}")
  [Finding { races: [race], .. }] = findings_in(firmware) else panic("one race")
  expect stretch_of(firmware, race) == helpers.addresses_in(firmware)[1..=step.count(";")]
}

// Returns each variable's address with each instruction to protect, runner, and handler that cuts
// in.
fn at_risk(
  checked: Firmware,
  limits: Limits,
  edit checker: Checker,
) -> Set<(Address, Address, Int, Int)> {
  var found = Set<(Address, Address, Int, Int)>()
  for id, variable in checked.accesses.variables {
    finding = helpers.finding_on(checked, id, edit checker, Terms { limits }) catch _ { continue }
    for race in (finding else continue).races {
      for at in helpers.stretch_of(checked, race) {
        for threat in race.threats {
          for line in 0..isa.line_count {
            if isa.includes(threat.handlers, line) {
              found.put((variable.address, at, threat.runner, line))
            }
          }
        }
      }
    }
  }

  found
}

// Returns whether a search with so few steps and places finds more than the usual one.
fn is_rougher(sample: Sample, steps: Int, places: Int) -> Bool {
  checked = sample.analyzed()
  var checker = Checker(checked)
  exact = at_risk(checked, Limits {}, edit checker)
  tight = Limits { rationed_element_steps: steps, rough: RoughLimits { places } }
  rough = at_risk(checked, tight, edit checker)
  expect rough.has_all(exact)
  rough != exact
}

fn parking_samples(seed: Int) -> List<Sample> {
  [
    sketches.structured(seed),
    sketches.wild(seed),
    sketches.parking(seed),
    sketches.parking(seed, "queue"),
    sketches.spilling(seed),
  ]
}

test "a search that runs out of steps drops no race" (seed: Int) {
  (steps, places) = each((0, 0), (0, 2), (0, 32), (40, 1))
  for sample in parking_samples(seed) { _ = is_rougher(sample, steps, places) }
}

test "it adds none while the value is in few places, and no indexed load can see it" {
  set_time_limit(120s)
  var rougher = 0
  for seed in 0..400 {
    expect not is_rougher(sketches.spilling(seed), steps: 0, places: 32)
    rougher += parking_samples(seed).count(sample => is_rougher(sample, steps: 0, places: 1))
  }

  expect rougher > 20
}

test "a variable is said to be rough, under its heading, if any of its elements was" {
  // The second element's search is short, and so is the next variable's.
  checked = firmware_of(
    "reset: ei 1; ld r0, [buffer]; {"add r0, 1;".repeat(20)} st [buffer], r0;"
      + "ld r0, [buffer+1]; st [buffer+1], r0; ld r0, [record]; st [record], r0; ret;"
      + "irq0: st [buffer+r1], r0; inc [record]; ret"
  )
  var checker = Checker(checked), openings = List<Text>()
  terms = Terms { limits: Limits { rationed_element_steps: 10 } }
  for id in 0..u16(2) {
    var text = List<u8>()
    expect checker.check(checked, id, terms)
    _ = wording.add_finding(edit text, checked, Names.of(checked.flow), Labels(), id, edit checker)
    openings.push(text.utf8_lossy().cut_text("  competing accesses\n").0)
  }

  expect openings == [
    "buffer (16 elements of 1 byte at 0x0040)\n"
      + "  followed roughly, so a race may be false or its stretch too long\n",
    "record (100 bytes at 0x0200)\n",
  ]
}
