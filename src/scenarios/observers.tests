// Handlers that are marked as observers.
import server/scenarios { CommandResult, run_command, write_file }
import ./tool {
  check_source, clean, one_race, refused, reviewed_map, small_map, with_tool, write_firmware,
}

const setting_speed = "reset: ei 3; loop: st [speed], r0; st [speed+1], r1; jmp loop"
const getting_speed = "ld r0, [speed]; ld r1, [speed+1]; ret"
const traced_ranks = "timer 0 2\ntrace 1 1 observer\n"

// Main writes `speed`, with both of the handlers enabled.
fn run_traced(command: Str, handlers: Str, ranks: Str = traced_ranks) -> CommandResult {
  write_firmware("{setting_speed}; {handlers}", reviewed_map)
  write_file("ranks", ranks)
  run_command("{command} image map ranks")
}

test "handlers marks an observer, and lists what it reads" with scenarios {
  with_tool(() => {
    expect run_traced("handlers", "irq0: inc [ticks]; ret; irq1: {getting_speed}")
      == CommandResult {
        stdout: """
          timer (line 0, priority 2) at 0x001d
            reads ticks
            writes ticks
            can cut into main at 0x0014-0x001a
            can cut into trace at 0x0021-0x0027
          trace (line 1, priority 1, observer) at 0x0021
            reads speed
            writes nothing
            can cut into main at 0x0014-0x001a

          """,
      }
  })
}

test "any other fourth word in the priorities is refused, and so is a fifth" with scenarios {
  command = each("check", "accept", "handlers")
  ranks = "timer 0 2\ntrace 1 1 {each("observe", "observer too")}\n"
  with_tool(() => {
    expect run_traced(command, "irq0: {getting_speed}; irq1: {getting_speed}", ranks)
      == refused("ranks:2: expected NAME LINE PRIORITY [observer]")
  })
}

test "an observer's reads make no race" with scenarios {
  with_tool(() => {
    expect run_traced("check", "irq0: inc [ticks]; ret; irq1: {getting_speed}") == clean
  })
}

test "an observer that only reads isn't listed, named or disabled" with scenarios {
  with_tool(() => {
    expect run_traced("check", "irq0: {getting_speed}; irq1: {getting_speed}") == one_race("""
      speed (2 bytes at 0x0106)
        competing accesses
          0x001d  ld r0, [speed]                by timer
          0x0020  ld r1, [speed+1]              by timer
        multi-byte write in the routine at 0x0012
          0x0014  st [speed], r0
          0x0017  st [speed+1], r1
          timer can cut into main
          protect 0x0014-0x0017 (2 instructions) with di 0x01
      """)
  })
}

test "an observer's write competes, and its read still isn't listed" with scenarios {
  write = each("dec [speed]", "inc [speed]", "st [speed], r2")
  with_tool(() => {
    handlers = "irq0: inc [ticks]; ret; irq1: ld r0, [speed+1]; {write}; ret"
    expect run_traced("check", handlers) == one_race("""
      speed (2 bytes at 0x0106)
        competing accesses
          0x0024  {write.pad_end(28)}  by trace
        multi-byte write in the routine at 0x0012
          0x0014  st [speed], r0
          0x0017  st [speed+1], r1
          trace can cut into main
          protect 0x0014-0x0017 (2 instructions) with di 0x02
      """)
  })
}

test "an observer's own sequences are checked" with scenarios {
  handlers = "irq0: inc [ticks]; ret; irq1: ld r2, [ticks]; ld r3, [ticks+1]; {getting_speed}"
  with_tool(() => {
    expect run_traced("check", handlers) == one_race("""
      ticks (2 bytes at 0x0100)
        competing accesses
          0x001d  inc [ticks]                   by timer
        multi-byte read in the routine at 0x0021
          0x0021  ld r2, [ticks]
          0x0024  ld r3, [ticks+1]
          timer can cut into trace
          protect 0x0021-0x0024 (2 instructions) with di 0x01
      """)
  })
}

test "an observer's reads add no entry, so a line for them is stale" with scenarios {
  draft = "speed write 0x0012 timer main 1\n"
  with_tool(() => {
    expect run_traced("accept", "irq0: {getting_speed}; irq1: {getting_speed}")
      == CommandResult { stdout: draft }
    write_file("accepted", "{draft}speed write 0x0012 trace main 1\n")
    expect run_command("check image map ranks --accept accepted") == CommandResult {
      exit_code: 1,
      stdout: "No races.\nAccepted: 1.\nStale: line 2, found 0.\n",
    }
  })
}

// With `di 0x01` alone, trace would enable the timer again in the middle of the write.
test "an observer that lets in a competing handler has to be disabled too" with scenarios {
  handlers = "irq0: inc [speed]; ret; irq1: di 1; ld r0, [speed]; ld r1, [speed+1]; ei 1; ret"
  with_tool(() => {
    expect run_traced("check", handlers) == one_race("""
      speed (2 bytes at 0x0106)
        competing accesses
          0x001d  inc [speed]                   by timer
        multi-byte write in the routine at 0x0012
          0x0014  st [speed], r0
          0x0017  st [speed+1], r1
          timer can cut into main, let in by trace
          protect 0x0014-0x0017 (2 instructions) with di 0x03
      """)
    expect run_command("accept image map ranks").stdout == "speed write 0x0012 timer main 1\n"
    expect run_traced("check", handlers.replace("ei 1", "restore")).stdout.contains(
      "timer can cut into main\n    protect 0x0014-0x0017 (2 instructions) with di 0x01\n"
    )
  })
}

test "an observer that reads one element and writes another only competes for that one"
    with scenarios {
  source = "reset: ei 1; st [pairs], r0; st [pairs+1], r1; ret; irq0: ld r0, [pairs];"
  with_tool(() => {
    write_file("ranks", "trace 0 1 observer")
    expect check_source("{source} st [pairs+2], r0; ret", "pairs 0x0100 2 2") == clean
    expect check_source("{source} st [pairs+2+r1], r0; ret", "pairs 0x0100 2 2").exit_code == 1
  })
}

test "an observer's call of a subroutine doesn't make main's protected read a race" with scenarios {
  source = "reset: ei 3; loop: di 1; ld r0, [x+1]; cmp r0, 0; call low; ei 1; jmp loop;"
    + "low: jnz done; ld r0, [x]; done: ret; irq0: inc [x]; ret; irq1: xor r0, r0; call low; ret"
  with_tool(() => {
    write_file("ranks", each("timer 0 2\ntrace 1 1 observer", "timer 0 1\ntrace 1 2 observer"))
    expect check_source(source, small_map) == clean
  })
}

test "an observer's call of a subroutine doesn't hide main's exposed read" with scenarios {
  source = "reset: ei 3; ld r0, [x]; di 1; call f; ei 1; ret;"
    + "f: ld r1, [x+1]; ld r0, [x]; ld r1, [x+1]; ret;"
    + "irq0: inc [x]; ret; irq1: call f; ld r0, [x]; ret"
  with_tool(() => {
    write_file("ranks", "timer 0 1\ntrace 1 2 observer")
    expect check_source(source, small_map) == one_race("""
      x (2 bytes at 0x0110)
        competing accesses
          0x0029  inc [x]                       by timer
        multi-byte read in the routine at 0x0012
          0x0014  ld r0, [x]
          0x0019  call 0x001f
          timer can cut into main
          protect 0x0014-0x0019 (3 instructions) with di 0x01
      """)
  })
}

test "a read that an observer shares is listed for the other handler alone" with scenarios {
  handlers = "irq0: call get; ret; irq1: call get; ret; get: {getting_speed}"
  ranks = "timer 0 1\ntrace 1 2 observer  # Samples for the plotter.\n"
  with_tool(() => {
    expect run_traced("check", handlers, ranks) == one_race("""
      speed (2 bytes at 0x0106)
        competing accesses
          0x0025  ld r0, [speed]                by timer
          0x0028  ld r1, [speed+1]              by timer
        multi-byte write in the routine at 0x0012
          0x0014  st [speed], r0
          0x0017  st [speed+1], r1
          timer can cut into main
          protect 0x0014-0x0017 (2 instructions) with di 0x01
      """)
  })
}

test "a value that can't be followed isn't refused for an observer's reads" with scenarios {
  writes = List.filled_by(8, n => "jz skip{n}; st [stamp+{n}], r0; skip{n}: call pause;").join("")
  source = "reset: ei 1; {writes} jmp reset; pause: ret; irq0: ld r0, [stamp]; ret"
  with_tool(() => {
    expect check_source(source, "stamp 0x0100 8").exit_code == 2
    write_file("ranks", "trace 0 1 observer")
    expect check_source(source, "stamp 0x0100 8") == clean
  })
}
