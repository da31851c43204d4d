import random
import ../testing/helpers { findings_in, firmware_of, handlers_in, image_of, report_on, sample_map }

test "a handler touches what its subroutines do, and cuts in where it's enabled" {
  source = """
    reset: ei 5; call sub; di 1; nop; ei 1; ret
    irq0:  call sub; inc [0x99]; ret
    irq1:  ret
    irq2:  st [buffer+r0], r0; ret
    sub:   ld r0, [ticks+1]; ret
    """
  expect handlers_text(firmware_of(source)) == """
    high (line 2, priority 3) at 0x0025
      reads nothing
      writes buffer
      can cut into main at 0x0014-0x001c, 0x002a-0x002d
      can cut into low at 0x001d-0x0023, 0x002a-0x002d
    middle (line 1, priority 2) at 0x0024
      reads nothing
      writes nothing
      is never enabled where it could cut in
    low (line 0, priority 1) at 0x001d
      reads ticks, 0x0099
      writes 0x0099
      can cut into main at 0x0014-0x0017, 0x001c, 0x002a-0x002d

    """
}

test "firmware needn't have handlers" {
  expect handlers_text(firmware_of("reset: ret")) == "There are no handlers.\n"
}

test "a report says who lets a handler in, and what would undo the protection" {
  firmware = firmware_of("""
    reset: ld r0, [samples+r2]; jz far; call open; back: ld r1, [samples+1+r2]; ret
    far:   ei 1; jmp back
    open:  ei 1; ret
    irq0:  ei 2; ret
    irq1:  st [samples+4], r0; st [other], r0; ld r0, [samples]; ret
    """)
  expect report_on(firmware) == """
    samples (4 elements of 2 bytes at 0x0060)
      competing accesses
        0x002c  st [samples+4], r0            by middle
      multi-byte read in the routine at 0x0012
        0x0012  ld r0, [samples+r2]
        0x001c  ld r1, [samples+1+r2]
        middle can cut into main, let in by low
        protect 0x0012-0x001c, 0x0021-0x0023 (6 instructions) with di 0x01
        and take care, since that may be undone at 0x0019, 0x0021

    1 race in 1 variable.

    """
}

// Jumps and calls go anywhere, so there's recursion, and code that several routines share.
fn wild_source(edit rng: random.Rng) -> Text {
  count = 24
  places = ["flags", "other", "ticks", "ticks+1", "total+2", "total+r0", "samples+1+r1", "samples"]
  var source = "reset: ei 7;"
  for line in 0..count {
    if line > 0 and line % 6 == 0 { source.add("irq{line / 6 - 1}:;") }
    register = "r{[0, 1, 8][rng.below(3)]}"
    place = places[rng.below(places.size)]
    source.add(
      "l{line}: " + match rng.below(12) {
        0..=2 => "ld {register}, [{place}];"
        3..=5 => "st [{place}], {register};"
        6 => "adc {register}, r{rng.below(2)};"
        7 => "{["ei", "di"][rng.below(2)]} {rng.below(8)};"
        8 => "{["save", "restore", "ret"][rng.below(3)]};"
        9 => "call l{rng.below(count)};"
        else => "{["jmp", "jz", "jc"][rng.below(3)]} l{rng.below(count)};"
      }
    )
  }

  source + "ret"
}

test "legal code is refused for recursion, or no handler cuts into its equal or better" (
  seed: Int,
) {
  var rng = random.new(seed)
  checked = firmware_of(wild_source(edit rng))
  var checker = Checker(checked), findings = List<helpers.Finding>(), refusals = List<Text>()
  for id in 0..checked.accesses.variables.size {
    finding = helpers.finding_on(checked, id, edit checker) catch e {
      refusals.push(e.message)
      continue
    }

    findings.push(finding else continue)
  }

  text = report_on(checked) catch e { e.message }
  if refusals.first() is some(refusal) {
    expect text == refusal and text.contains("recursion")
  } else {
    expect (text == "No races.\n") == findings.is_empty()
  }

  expect handlers_text(checked).starts_with("high")
  for finding in findings {
    expect not finding.competitors.is_empty()
    for threat in finding.races.flat_map(race => race.threats) {
      for handler in checked.flow.runners {
        if handler.line is some(line) and isa.includes(threat.handlers, line) {
          expect handler.priority > checked.flow.runners[threat.runner].priority
        }
      }
    }
  }
}

test "a damaged image is refused or reported on, without a crash" (
  seed: Int,
  damage: [(u8, u8); 3],
) {
  var rng = random.new(seed)
  source = wild_source(edit rng)
  var image = image_of(source)
  for (position, byte) in damage { image[Int(position) % image.size] = byte }
  checked = firmware.analyze(image, sample_map(), handlers_in(source)) catch _ { return }
  text = report_on(checked) catch e { e.message }
  expect not text.is_empty()
}

test "a draft names what the report does, but not a handler that only lets another in" {
  firmware = firmware_of("""
    reset: ei 1; call one; call two; ret
    one:   nop
    two:   ld r0, [0x99]; st [0x99], r0; ret
    irq0:  ei 2; ret
    irq1:  inc [0x99]; ret
    """)
  expect draft_text(firmware, labels.parse("One 0x1b")) == """
    0x0099 update One middle main 1
    0x0099 update One+1 middle main 1

    """
}

test "a variable lists only what competes with the races that are still shown" {
  firmware = firmware_of("""
    reset: ei 3; call set; di 1; ld r0, [ticks]; ld r1, [ticks+1]; ret
    set:   st [ticks], r2; st [ticks+1], r3; ret
    irq0:
    irq1:  ld r0, [ticks]; st [ticks+1], r1; ret
    """)
  accepted = acceptance.parse("ticks write set low main 1\nticks write set middle main 1")
  expect races_text(firmware, labels.parse("set 0x20"), accepted).0.flatten().utf8_lossy() == """
    ticks (2 bytes at 0x0020)
      competing accesses
        0x002a  st [ticks+1], r1              by middle
      multi-byte read in the routine at 0x0012
        0x0019  ld r0, [ticks]
        0x001c  ld r1, [ticks+1]
        middle can cut into main
        protect 0x0019-0x001c (2 instructions) with di 0x02

    1 race in 1 variable.
    Accepted: 1.

    """
}
