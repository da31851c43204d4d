// The command `handlers`, and which handlers `check` says can cut in.
import server/scenarios { CommandResult, run_command, write_file }
import /src/testing/helpers { image_of }
import ./tool { check_source, exposed_read, flags_map, one_race, with_tool, write_firmware }

test "handlers describes each handler" with scenarios {
  with_tool(() => {
    write_file("image", image_of("reset: ei 1; ret; irq0: st [ticks], r0; ret"))
    expect run_command("handlers image map ranks") == CommandResult {
      stdout: "timer (line 0, priority 1) at 0x0015\n  reads nothing\n  writes ticks\n"
        + "  can cut into main at 0x0014\n",
    }
  })
}

test "handlers says which handler is never enabled" with scenarios {
  source = "reset: ei 1; nop; di 1; ret; irq0: inc [ticks]; ret; irq1: ld r0, [flags]; ret"
  with_tool(() => {
    write_firmware(source, flags_map)
    write_file("ranks", "timer 0 2\nuart 1 1\n")
    expect run_command("handlers image map ranks") == CommandResult {
      stdout: """
        timer (line 0, priority 2) at 0x0018
          reads ticks
          writes ticks
          can cut into main at 0x0014-0x0015
        uart (line 1, priority 1) at 0x001c
          reads flags
          writes nothing
          is never enabled where it could cut in

        """,
    }
  })
}

test "a handler on any line is a threat" with scenarios {
  line = each(0..8)
  with_tool(() => {
    write_file("ranks", "timer {line} 1")
    expect check_source("reset: ei {1 << line}; {exposed_read}; irq{line}: inc [ticks]; ret")
      == one_race("""
        ticks (2 bytes at 0x0100)
          competing accesses
            0x001b  inc [ticks]                   by timer
          multi-byte read in the routine at 0x0012
            0x0014  ld r0, [ticks]
            0x0017  ld r1, [ticks+1]
            timer can cut into main
            protect 0x0014-0x0017 (2 instructions) with di 0x{(1 << line).hex(2)}
        """)
  })
}

test "each of eight handlers is a threat to each one below it" with scenarios {
  writer = each(1..8)
  reader = each(0..writer)
  others =
    List.filled_by(8, line => if line == reader or line == writer { "" } else { "irq{line}:" })
  source = "reset: ei 0xff; {others.join(";")}; ret;"
    + "irq{reader}: {exposed_read}; irq{writer}: inc [ticks]; ret"
  with_tool(() => {
    write_file("ranks", List.filled_by(8, line => "h{line} {line} {line + 1}").join("\n"))
    expect check_source(source) == one_race("""
      ticks (2 bytes at 0x0100)
        competing accesses
          0x001c  inc [ticks]                   by h{writer}
        multi-byte read in the routine at 0x0015
          0x0015  ld r0, [ticks]
          0x0018  ld r1, [ticks+1]
          h{writer} can cut into h{reader}
          protect 0x0015-0x0018 (2 instructions) with di 0x{(1 << writer).hex(2)}
      """)
  })
}

test "a handler of the same priority is no threat, and an unlisted byte goes by its address"
    with scenarios {
  source = "reset: ei 7; ret; irq1: ld r0, [0x0120]; or r0, 1; st [0x0120], r0; ret;"
    + "irq2: inc [0x0120]; ret; irq0: dec [0x0120]; ret"
  with_tool(() => {
    write_file("ranks", "timer 0 2\nuart 1 1\nadc 2 1\n")
    expect check_source(source, flags_map) == one_race("""
      0x0120 (1 byte at 0x0120)
        competing accesses
          0x0023  dec [0x0120]                  by timer
        read-modify-write in the routine at 0x0015
          0x0015  ld r0, [0x0120]
          0x001b  st [0x0120], r0
          timer can cut into uart
          protect 0x0015-0x001b (3 instructions) with di 0x01
      """)
  })
}

test "a handler that another one lets in is named with it" with scenarios {
  source = "reset: ei 2; {exposed_read}; irq1: ei 1; ret; irq0: inc [ticks]; ret"
  with_tool(() => {
    write_file("ranks", "timer 0 2\nuart 1 1\n")
    expect check_source(source, flags_map) == one_race("""
      ticks (2 bytes at 0x0100)
        competing accesses
          0x001e  inc [ticks]                   by timer
        multi-byte read in the routine at 0x0012
          0x0014  ld r0, [ticks]
          0x0017  ld r1, [ticks+1]
          timer can cut into main, let in by uart
          protect 0x0014-0x0017 (2 instructions) with di 0x02
      """)
  })
}
