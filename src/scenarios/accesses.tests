// Multi-byte reads and writes.
import server/scenarios
import ./tool { arrays_map, check_source, clean, one_race, small_map, with_tool }

const copying = "st [copy+r1], r0; add r1, 1; cmp r1, 4; jnz next"
const counting = "irq0: inc [total]; ret"
const table_timer = "irq0: inc [table]; ret"
const counting_x = "inc [x]; jnz done; inc [x+1]; done: ei 1; ret"

test "a write that begins in either of two branches is one access" with scenarios {
  write = "jz fast; st [speed], r0; jmp high; fast: st [speed], r1; high: st [speed+1], r2"
  timer = "irq0: ld r0, [speed]; ret"
  with_tool(() => {
    expect check_source("reset: ei 1; loop: di 1; {write}; ei 1; jmp loop; {timer}") == clean
    expect check_source("reset: ei 1; loop: {write}; jmp loop; {timer}") == one_race("""
      speed (2 bytes at 0x0104)
        competing accesses
          0x0026  ld r0, [speed]                by timer
        multi-byte write in the routine at 0x0012
          0x0017  st [speed], r0
          0x001d  st [speed], r1
          0x0020  st [speed+1], r2
          timer can cut into main
          protect 0x0017-0x0020 (4 instructions) with di 0x01
      """)
  })
}

test "a read by a subroutine for each byte is one access" with scenarios {
  rest = "jmp loop; low: ld r0, [ticks]; ret; high: ld r1, [ticks+1]; ret; irq0: inc [ticks]; ret"
  with_tool(() => {
    expect check_source("reset: ei 1; loop: di 1; call low; call high; ei 1; {rest}") == clean
    expect check_source("reset: ei 1; loop: call low; call high; {rest}") == one_race("""
      ticks (2 bytes at 0x0100)
        competing accesses
          0x0025  inc [ticks]                   by timer
        multi-byte read in the routine at 0x0012
          0x0014  call 0x001d
          0x0017  call 0x0021
          timer can cut into main
          protect 0x0014-0x0017 (2 instructions) with di 0x01
      """)
  })
}

test "a loop that copies a value is over when it's left" with scenarios {
  copy_loop = "mov r1, 0; next: ld r0, [total+r1]; {copying}"
  whole = "ld r0, [total]; ld r1, [total+1]; ld r2, [total+2]; ld r3, [total+3]"
  with_tool(() => {
    expect check_source("reset: ei 1; loop: di 1; {copy_loop}; ei 1; jmp loop; {counting}") == clean
    expect check_source(
      "reset: ei 1; loop: call snap; di 1; {whole}; ei 1; jmp loop;"
        + "snap: save; di 1; {copy_loop}; restore; ret; {counting}"
    ) == clean
  })
}

test "the stretch for a loop that copies a value is that loop" with scenarios {
  with_tool(() => {
    expect check_source(
      "reset: ei 1; loop: mov r1, 0; next: ld r0, [total+r1]; {copying}; jmp loop; {counting}"
    )
      == one_race("""
        total (4 bytes at 0x0108)
          competing accesses
            0x002b  inc [total]                   by timer
          multi-byte read in the routine at 0x0012
            0x0017  ld r0, [total+r1]
            timer can cut into main
            protect 0x0017-0x0025 (5 instructions) with di 0x01
        """)
  })
}

test "protecting each turn of a copying loop isn't enough" with scenarios {
  turn = "di 1; ld r0, [total+r1]; ei 1"
  with_tool(() => {
    expect check_source(
      "reset: ei 1; loop: mov r1, 0; next: {turn}; {copying}; jmp loop; {counting}"
    )
      == one_race("""
        total (4 bytes at 0x0108)
          competing accesses
            0x002f  inc [total]                   by timer
          multi-byte read in the routine at 0x0012
            0x0019  ld r0, [total+r1]
            timer can cut into main
            protect 0x0017-0x0029 (7 instructions) with di 0x01
            and take care, since that may be undone at 0x001d
        """)
  })
}

test "the main loop itself can be the one that copies a value" with scenarios {
  turn = "ld r0, [total+r1]; st [copy+r1], r0; add r1, 1; and r1, 3"
  with_tool(() => {
    expect check_source("reset: ei 1; loop: {turn}; jmp loop; {counting}") == one_race("""
      total (4 bytes at 0x0108)
        competing accesses
          0x0025  inc [total]                   by timer
        multi-byte read in the routine at 0x0012
          0x0014  ld r0, [total+r1]
          timer can cut into main
          protect 0x0014-0x0022 (5 instructions) with di 0x01
      """)
  })
}

test "an indexed write that begins in either of two branches is one access" with scenarios {
  write = "jz top; st [table+r1], r0; jmp high; top: st [table+r1], r2; high: st [table+1+r1], r3"
  with_tool(() => {
    expect check_source(
      "reset: ei 1; loop: di 1; {write}; ei 1; jmp loop; {table_timer}",
      arrays_map,
    ) == clean
    exposed = check_source("reset: ei 1; loop: {write}; jmp loop; {table_timer}", arrays_map)
    expect exposed == one_race("""
      table (4 elements of 2 bytes at 0x0110)
        competing accesses
          0x0029  inc [table]                   by timer
        multi-byte write in the routine at 0x0012
          0x0017  st [table+r1], r0
          0x001e  st [table+r1], r2
          0x0022  st [table+1+r1], r3
          timer can cut into main
          protect 0x0017-0x0022 (4 instructions) with di 0x01
      """)
  })
}

test "an indexed read that steps its index to the next byte is one access" with scenarios {
  read = "ld r0, [table+r1]; add r1, 1; ld r2, [table+r1]"
  with_tool(() => {
    expect check_source(
      "reset: ei 1; loop: di 1; {read}; ei 1; jmp loop; {table_timer}",
      arrays_map,
    ) == clean
    exposed = check_source("reset: ei 1; loop: {read}; jmp loop; {table_timer}", arrays_map)
    expect exposed == one_race("""
      table (4 elements of 2 bytes at 0x0110)
        competing accesses
          0x0022  inc [table]                   by timer
        multi-byte read in the routine at 0x0012
          0x0014  ld r0, [table+r1]
          0x001b  ld r2, [table+r1]
          timer can cut into main
          protect 0x0014-0x001b (3 instructions) with di 0x01
      """)
  })
}

test "an increment that stops early takes no byte from the read before it" with scenarios {
  source = "reset: ei 1; call low; di 1; ld r1, [x+1]; {counting_x}; low: ld r0, [x]; ret"
  with_tool(() => {
    expect check_source("{source}; irq0: inc [x]; ret", small_map) == one_race("""
      x (2 bytes at 0x0110)
        competing accesses
          0x002c  inc [x]                       by timer
        multi-byte read in the routine at 0x0012
          0x0014  call 0x0028
          0x0019  ld r1, [x+1]
          timer can cut into main
          protect 0x0014-0x0019 (3 instructions) with di 0x01
      """)
  })
}

test "nor does it take one from the write before it" with scenarios {
  source = "reset: ei 1; jz other; st [x], r0; jmp high; other: st [x], r2;"
    + "high: di 1; st [x+1], r1; {counting_x}; irq0: inc [x]; ret"
  with_tool(() => {
    expect check_source(source, small_map) == one_race("""
      x (2 bytes at 0x0110)
        competing accesses
          0x0031  inc [x]                       by timer
        multi-byte write in the routine at 0x0012
          0x0017  st [x], r0
          0x001d  st [x], r2
          0x0022  st [x+1], r1
          timer can cut into main
          protect 0x0017-0x0022 (5 instructions) with di 0x01
      """)
  })
}
