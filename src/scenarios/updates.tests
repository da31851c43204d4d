// Read-modify-writes, and when they're followed roughly.
import server/scenarios { CommandResult, run_command }
import ./tool { check_source, clean, flags_map, one_race, small_map, with_tool }

const multiplying = "mul: mov r2, 0; mov r8, 8; bit: ror r0, r0; jnc next; add r2, r1;"
  + "next: add r1, r1; sub r8, 1; jnz bit; ret; irq0: inc [b]; ret"

const tripling = "ld r0, [b]; mov r1, 3; call mul; st [b], r2"

// Main copies b into 300 variables and stores their sum, before it enables the timer. It then
// zeroes them and does so again. But first it clears some variables that have nothing to do with b.
fn summing(cleared: Int, ending: Str) -> Text {
  clears = List.filled_by(cleared, n => "st [{0x42c + n}], r8;").join("")
  copies = List.filled_by(300, n => "st [{0x200 + n}], r0;").join("")
  adds = List.filled_by(300, n => "ld r1, [{0x200 + n}]; add r2, r1;").join("")
  sum = "{copies} mov r2, 0; {adds} st [b], r2;"
  "irq0: inc [b]; ret; reset: {clears} ld r0, [b]; {sum} ei 1; mov r0, 0; {sum} {ending}"
}

test "a two-byte increment is one race of three kinds" with scenarios {
  source = "reset: ei 1; ld r0, [ticks]; add r0, 1; st [ticks], r0;"
    + "ld r0, [ticks+1]; adc r0, 0; st [ticks+1], r0; ret; irq0: inc [ticks]; ret"
  with_tool(() => {
    expect check_source(source, flags_map) == one_race("""
      ticks (2 bytes at 0x0100)
        competing accesses
          0x0027  inc [ticks]                   by timer
        read-modify-write and multi-byte read and multi-byte write in the routine at 0x0012
          0x0014  ld r0, [ticks]
          0x001a  st [ticks], r0
          0x001d  ld r0, [ticks+1]
          0x0023  st [ticks+1], r0
          timer can cut into main
          protect 0x0014-0x0023 (6 instructions) with di 0x01
      """)
  })
}

test "a call that enables the timer exposes a parked value, and gets a warning" with scenarios {
  source = "reset: ld r0, [flags]; st [spare], r0; call pause; ld r1, [spare]; st [flags], r1; ret;"
    + "pause: save; ei 1; mov r0, 0; restore; ret; irq0: inc [flags]; ret"
  with_tool(() => {
    expect check_source(source, flags_map) == one_race("""
      flags (1 byte at 0x0104)
        competing accesses
          0x002a  inc [flags]                   by timer
        read-modify-write in the routine at 0x0012
          0x0012  ld r0, [flags]
          0x001e  st [flags], r1
          timer can cut into main
          protect 0x0012-0x001e (5 instructions) with di 0x01
          and take care, since that may be undone at 0x0018
      """)
  })
}

test "a multiplication by shifts and adds is an update" with scenarios {
  with_tool(() => {
    expect check_source("reset: ei 1; {tripling}; ret; {multiplying}", small_map) == one_race("""
      b (1 byte at 0x0100)
        competing accesses
          0x0037  inc [b]                       by timer
        read-modify-write in the routine at 0x0012
          0x0014  ld r0, [b]
          0x001d  st [b], r2
          timer can cut into main
          protect 0x0014-0x001d (4 instructions) with di 0x01
      """)
  })
}

test "a division by subtraction is an update" with scenarios {
  source = "reset: ei 1; ld r0, [b]; mov r2, 0; again: sub r0, 10; jc done; add r2, 1; jmp again;"
    + "done: st [b], r2; ret; irq0: inc [b]; ret"
  with_tool(() => {
    expect check_source(source, small_map) == one_race("""
      b (1 byte at 0x0100)
        competing accesses
          0x002a  inc [b]                       by timer
        read-modify-write in the routine at 0x0012
          0x0014  ld r0, [b]
          0x0026  st [b], r2
          timer can cut into main
          protect 0x0014-0x0026 (7 instructions) with di 0x01
      """)
  })
}

test "a protected multiplication is clean, and so is clearing a flag that's set" with scenarios {
  clearing = "ld r0, [b]; or r0, 0; jz loop; mov r0, 0; st [b], r0"
  source = "reset: ei 1; loop: di 1; {tripling}; ei 1; {clearing}; jmp loop; {multiplying}"
  with_tool(() => { expect check_source(source, small_map) == clean })
}

test "clearing unrelated variables doesn't make a false race" with scenarios {
  with_tool(() => {
    expect check_source(summing(each(0, 700), "ret"), "b 0x0100 1") == clean
  })
}

test "nor does it lengthen a real race's stretch, or add to its count" with scenarios {
  source = summing(700, "ld r3, [b]; or r3, 1; st [b], r3; ret")
  with_tool(() => {
    expect check_source(source, "b 0x0100 1") == one_race("""
      b (1 byte at 0x0100)
        competing accesses
          0x0012  inc [b]                       by timer
        read-modify-write in the routine at 0x0016
          0x1b1e  ld r3, [b]
          0x1b24  st [b], r3
          timer can cut into main
          protect 0x1b1e-0x1b24 (3 instructions) with di 0x01
      """)
    expect run_command("accept image map ranks")
      == CommandResult { stdout: "b update 0x0016 timer main 1\n" }
  })
}

test "a value that's copied to 3,000 places is followed roughly" with scenarios {
  set_time_limit(120s)
  places = List.filled_by(3000, n => 0x200 + n / 128 * 256 + n % 128)
  copies = places.map(place => "st [{place}], r0;").join("")
  adds = places.map(place => "ld r1, [{place}]; add r2, r1;").join("")
  source =
    "irq0: inc [flags]; ret; reset: ei 1; ld r0, [flags]; {copies} {adds} st [flags], r2; ret"
  with_tool(() => {
    expect check_source(source, flags_map) == one_race("""
      flags (1 byte at 0x0104)
        followed roughly, so a race may be false or its stretch too long
        competing accesses
          0x0012  inc [flags]                   by timer
        read-modify-write in the routine at 0x0016
          0x0018  ld r0, [flags]
          0x5ddb  st [flags], r2
          timer can cut into main
          protect 0x0018-0x5ddb (9,002 instructions) with di 0x01
      """)
  })
}
