// These tests run the real main on a simulated machine.
import server/scenarios { CommandResult, run_command, write_file }
import ./helpers { image_of }

fn with_tool(scene: fn()) {
  scenarios.run(
    main,
    autostart: false,
    files: [("map", "ticks 32 2"), ("ranks", "timer 0 1")],
    scene,
  )
}

fn refused(message: Str) -> CommandResult {
  CommandResult { exit_code: 2, stderr: "irqrace: {message}\n" }
}

test "assemble writes the image" with scenarios {
  with_tool(() => {
    write_file("source", "reset: ret")
    expect run_command("assemble source map")
      == CommandResult { stdout: "\u{12}" + "\u{0}".repeat(17) + "\u{2}" }
  })
}

test "a mistake in a file is reported with the file's name" with scenarios {
  with_tool(() => {
    write_file("source", "reset:\n  jmp away")
    expect run_command("assemble source map") == refused("source:2: there's no label called away")
    expect run_command("assemble source source")
      == refused("source:1: expected NAME ADDRESS SIZE [COUNT]")
    expect run_command("assemble gone map") == refused("gone: no such file or folder")
  })
}

test "handlers describes each handler" with scenarios {
  with_tool(() => {
    write_file("image", image_of("reset: ei 1; ret; irq0: st [ticks], r0; ret"))
    expect run_command("handlers image map ranks") == CommandResult {
      stdout: "timer (line 0, priority 1) at 0x0015\n  reads nothing\n  writes ticks\n"
        + "  can cut into main at 0x0014\n",
    }
  })
}

test "an image that can't be followed is refused" with scenarios {
  with_tool(() => {
    write_file("image", image_of("reset: ret; irq0: nop"))
    expect run_command("handlers image map ranks")
      == refused("image: 0x0013 leads to 0x0014, which is outside the code")
    write_file("image", List.filled(65_537, u8(1)))
    expect run_command("handlers image map ranks") == refused("image: it's too large")
  })
}

const demo_source: [u8] = embed "../demo/pump.asm"
const demo_map: [u8] = embed "../demo/pump.map"
const demo_priorities: [u8] = embed "../demo/pump.priorities"
const demo_report: [u8] = embed "../demo/pump.report"

test "check lists the demo's races, and exits with 1" with scenarios {
  with_tool(() => {
    map = variables.parse(demo_map.utf8_lossy())
    write_file("image", assembly.assemble(demo_source.utf8_lossy(), map))
    write_file("map", demo_map)
    write_file("ranks", demo_priorities)
    expect run_command("check image map ranks")
      == CommandResult { exit_code: 1, stdout: demo_report.utf8_lossy() }
  })
}

test "check exits with 0 if there are no races" with scenarios {
  with_tool(() => {
    write_file("image", image_of("reset: ei 1; ret; irq0: st [ticks], r0; ret"))
    expect run_command("check image map ranks") == CommandResult { stdout: "No races.\n" }
  })
}

const values_map = "ticks 0x0100 2\nspeed 0x0104 2\ntotal 0x0108 4\ncopy 0x010c 4\n"

// In the source, a semicolon ends a line.
fn write_firmware(source: Str, map: Str) {
  write_file("image", assembly.assemble(source.replace(";", "\n"), variables.parse(map)))
  write_file("map", map)
}

// Checks the source, with the timer on line 0.
fn check_source(source: Str, map: Str = values_map) -> CommandResult {
  write_firmware(source, map)
  run_command("check image map ranks")
}

const clean = CommandResult { stdout: "No races.\n" }

fn one_race(finding: Str) -> CommandResult {
  CommandResult { exit_code: 1, stdout: "{finding}\n\n1 race in 1 variable.\n" }
}

test "a write that begins in either of two branches is one access" with scenarios {
  write = "jz fast; st [speed], r0; jmp high; fast: st [speed], r1; high: st [speed+1], r2"
  timer = "irq0: ld r0, [speed]; ret"
  with_tool(() => {
    expect check_source("reset: ei 1; loop: di 1; {write}; ei 1; jmp loop; {timer}") == clean
    expect check_source("reset: ei 1; loop: {write}; jmp loop; {timer}") == one_race("""
      speed (2 bytes at 0x0104)
        competing accesses
          0x0026  ld r0, [speed]                by timer
        multi-byte write in the routine at 0x0012
          0x0017  st [speed], r0
          0x001d  st [speed], r1
          0x0020  st [speed+1], r2
          timer can cut into main
          protect 0x0017-0x0020 (4 instructions) with di 0x01
      """)
  })
}

test "a read by a subroutine for each byte is one access" with scenarios {
  rest = "jmp loop; low: ld r0, [ticks]; ret; high: ld r1, [ticks+1]; ret; irq0: inc [ticks]; ret"
  with_tool(() => {
    expect check_source("reset: ei 1; loop: di 1; call low; call high; ei 1; {rest}") == clean
    expect check_source("reset: ei 1; loop: call low; call high; {rest}") == one_race("""
      ticks (2 bytes at 0x0100)
        competing accesses
          0x0025  inc [ticks]                   by timer
        multi-byte read in the routine at 0x0012
          0x0014  call 0x001d
          0x0017  call 0x0021
          timer can cut into main
          protect 0x0014-0x0017 (2 instructions) with di 0x01
      """)
  })
}

const copying = "st [copy+r1], r0; add r1, 1; cmp r1, 4; jnz next"
const counting = "irq0: inc [total]; ret"

test "a loop that copies a value is over when it's left" with scenarios {
  copy_loop = "mov r1, 0; next: ld r0, [total+r1]; {copying}"
  whole = "ld r0, [total]; ld r1, [total+1]; ld r2, [total+2]; ld r3, [total+3]"
  with_tool(() => {
    expect check_source("reset: ei 1; loop: di 1; {copy_loop}; ei 1; jmp loop; {counting}") == clean
    expect check_source(
      "reset: ei 1; loop: call snap; di 1; {whole}; ei 1; jmp loop;"
        + "snap: save; di 1; {copy_loop}; restore; ret; {counting}"
    ) == clean
  })
}

test "the stretch for a loop that copies a value is that loop" with scenarios {
  with_tool(() => {
    expect check_source(
      "reset: ei 1; loop: mov r1, 0; next: ld r0, [total+r1]; {copying}; jmp loop; {counting}"
    )
      == one_race("""
        total (4 bytes at 0x0108)
          competing accesses
            0x002b  inc [total]                   by timer
          multi-byte read in the routine at 0x0012
            0x0017  ld r0, [total+r1]
            timer can cut into main
            protect 0x0017-0x0025 (5 instructions) with di 0x01
        """)
  })
}

test "protecting each turn of a copying loop isn't enough" with scenarios {
  turn = "di 1; ld r0, [total+r1]; ei 1"
  with_tool(() => {
    expect check_source(
      "reset: ei 1; loop: mov r1, 0; next: {turn}; {copying}; jmp loop; {counting}"
    )
      == one_race("""
        total (4 bytes at 0x0108)
          competing accesses
            0x002f  inc [total]                   by timer
          multi-byte read in the routine at 0x0012
            0x0019  ld r0, [total+r1]
            timer can cut into main
            protect 0x0017-0x0029 (7 instructions) with di 0x01
            and take care, since that may be undone at 0x001d
        """)
  })
}

test "the main loop itself can be the one that copies a value" with scenarios {
  turn = "ld r0, [total+r1]; st [copy+r1], r0; add r1, 1; and r1, 3"
  with_tool(() => {
    expect check_source("reset: ei 1; loop: {turn}; jmp loop; {counting}") == one_race("""
      total (4 bytes at 0x0108)
        competing accesses
          0x0025  inc [total]                   by timer
        multi-byte read in the routine at 0x0012
          0x0014  ld r0, [total+r1]
          timer can cut into main
          protect 0x0014-0x0022 (5 instructions) with di 0x01
      """)
  })
}

const exposed_read = "ld r0, [ticks]; ld r1, [ticks+1]; ret"

test "a handler on any line is a threat" with scenarios {
  line = each(0..8)
  with_tool(() => {
    write_file("ranks", "timer {line} 1")
    expect check_source("reset: ei {1 << line}; {exposed_read}; irq{line}: inc [ticks]; ret")
      == one_race("""
        ticks (2 bytes at 0x0100)
          competing accesses
            0x001b  inc [ticks]                   by timer
          multi-byte read in the routine at 0x0012
            0x0014  ld r0, [ticks]
            0x0017  ld r1, [ticks+1]
            timer can cut into main
            protect 0x0014-0x0017 (2 instructions) with di 0x{(1 << line).hex(2)}
        """)
  })
}

test "each of eight handlers is a threat to each one below it" with scenarios {
  writer = each(1..8)
  reader = each(0..writer)
  others =
    List.filled_by(8, line => if line == reader or line == writer { "" } else { "irq{line}:" })
  source = "reset: ei 0xff; {others.join(";")}; ret;"
    + "irq{reader}: {exposed_read}; irq{writer}: inc [ticks]; ret"
  with_tool(() => {
    write_file("ranks", List.filled_by(8, line => "h{line} {line} {line + 1}").join("\n"))
    expect check_source(source) == one_race("""
      ticks (2 bytes at 0x0100)
        competing accesses
          0x001c  inc [ticks]                   by h{writer}
        multi-byte read in the routine at 0x0015
          0x0015  ld r0, [ticks]
          0x0018  ld r1, [ticks+1]
          h{writer} can cut into h{reader}
          protect 0x0015-0x0018 (2 instructions) with di 0x{(1 << writer).hex(2)}
      """)
  })
}

const arrays_map =
  "count 0x0100 1\nbuffer 0x0101 1 8\ntable 0x0110 2 4\nticks 0x0120 2\nstamp 0x0130 7\n"

test "an index that starts just before an array is refused" with scenarios {
  update = "ld r0, [0x0100+r1]; add r0, 1; st [0x0100+r1], r0"
  source = "reset: ei 1; loop: {update}; jmp loop; irq0: st [buffer+r2], r0; ret"
  refusal = refused(
    "image: 0x0014 indexes 0x0100, which is in count but just before buffer, "
      + "so there's no telling which it touches"
  )

  with_tool(() => {
    expect check_source(source, arrays_map) == refusal
    expect run_command("handlers image map ranks") == refusal
  })
}

test "a value with too many combinations of bytes is refused, if a handler competes"
    with scenarios {
  reads = List.filled_by(7, byte => "ld r0, [stamp+{byte}];")
  options = List.filled_by(7, byte => "jz k{byte}; {reads[byte]} k{byte}:;").join("")
  source =
    "reset: jz main; {options} ret; main: call first; call whole; ei 1; di 1; call rest; ret;"
      + "first: {reads[0]} ret; rest: {reads[1..].join("")} ret; whole: {reads.join("")} ret"
  with_tool(() => {
    expect check_source("{source}; irq0: ld r0, [stamp]; ret", arrays_map) == clean
    expect check_source("{source}; irq0: inc [stamp]; ret", arrays_map)
      == refused("image: a multi-byte read of stamp has too many combinations of bytes to follow")
    expect run_command("handlers image map ranks").exit_code == 0
  })
}

// A ring of this many routines runs between two bytes, and the last one enables the timer.
fn ring_of(length: Int) -> Text {
  links = List.filled_by(length - 3, n => "g{n + 2}: call g{n + 3}; ret;").join("")
  "reset: call f; ret; f: ld r0, [ticks]; call g1; ret; g1: call g2; ld r1, [ticks+1]; ret; {links}"
    + "g{length - 1}: jz done; ei 1; di 1; call f; done: ret"
}

test "a long recursion between two bytes is refused, if a handler competes" with scenarios {
  with_tool(() => {
    expect check_source("{ring_of(16)}; irq0: inc [ticks]; ret", arrays_map).exit_code == 1
    expect check_source("{ring_of(17)}; irq0: ld r0, [ticks]; ret", arrays_map) == clean
    expect check_source("{ring_of(17)}; irq0: inc [ticks]; ret", arrays_map) == refused(
      "image: a multi-byte read of ticks is open across the call at 0x0019, "
        + "whose recursion is too long or too tangled to follow"
    )
    expect run_command("handlers image map ranks").exit_code == 0
  })
}

const table_timer = "irq0: inc [table]; ret"

test "an indexed write that begins in either of two branches is one access" with scenarios {
  write = "jz top; st [table+r1], r0; jmp high; top: st [table+r1], r2; high: st [table+1+r1], r3"
  with_tool(() => {
    expect check_source(
      "reset: ei 1; loop: di 1; {write}; ei 1; jmp loop; {table_timer}",
      arrays_map,
    ) == clean
    exposed = check_source("reset: ei 1; loop: {write}; jmp loop; {table_timer}", arrays_map)
    expect exposed == one_race("""
      table (4 elements of 2 bytes at 0x0110)
        competing accesses
          0x0029  inc [table]                   by timer
        multi-byte write in the routine at 0x0012
          0x0017  st [table+r1], r0
          0x001e  st [table+r1], r2
          0x0022  st [table+1+r1], r3
          timer can cut into main
          protect 0x0017-0x0022 (4 instructions) with di 0x01
      """)
  })
}

test "an indexed read that steps its index to the next byte is one access" with scenarios {
  read = "ld r0, [table+r1]; add r1, 1; ld r2, [table+r1]"
  with_tool(() => {
    expect check_source(
      "reset: ei 1; loop: di 1; {read}; ei 1; jmp loop; {table_timer}",
      arrays_map,
    ) == clean
    exposed = check_source("reset: ei 1; loop: {read}; jmp loop; {table_timer}", arrays_map)
    expect exposed == one_race("""
      table (4 elements of 2 bytes at 0x0110)
        competing accesses
          0x0022  inc [table]                   by timer
        multi-byte read in the routine at 0x0012
          0x0014  ld r0, [table+r1]
          0x001b  ld r2, [table+r1]
          timer can cut into main
          protect 0x0014-0x001b (3 instructions) with di 0x01
      """)
  })
}

const reviewed_map = "ticks 0x0100 2\nevents 0x0104 1\nspeed 0x0106 2\n"

const two_races =
  "reset: ei 1; loop: nop; call now; ld r0, [events]; and r0, 0x7e; st [events], r0;"
    + "jmp loop; now:; get_ticks: {exposed_read}; irq0: inc [ticks]; inc [events]; ret"

test "labels lists each label in the order of the source" with scenarios {
  with_tool(() => {
    write_file("source", two_races.replace(";", "\n"))
    write_file("map", reviewed_map)
    expect run_command("labels source map") == CommandResult {
      stdout: "reset 0x0012\nloop 0x0014\nnow 0x0024\nget_ticks 0x0024\nirq0 0x002b\n",
    }
  })
}

test "labels refuses what assemble refuses" with scenarios {
  source = each("ret", "reset: jmp away", "reset:\nreset:", "reset: inc [tocks]")
  with_tool(() => {
    write_file("source", source)
    refusal = run_command("assemble source map")
    expect refusal.exit_code == 2 and run_command("labels source map") == refusal
  })
}

test "check names the routines and the calls that have a label at or before them" with scenarios {
  with_tool(() => {
    write_firmware(two_races, reviewed_map)
    write_file("labels", "# reset has none\nirq0 0x002b\nnow 36\nget_ticks 0x0024\nloop 0x0014\n")
    expect run_command("check image map ranks --labels labels") == CommandResult {
      exit_code: 1,
      stdout: """
        ticks (2 bytes at 0x0100)
          competing accesses
            0x002b  inc [ticks]                   by timer
          multi-byte read in the routine at 0x0024 (now)
            0x0024  ld r0, [ticks]
            0x0027  ld r1, [ticks+1]
            timer can cut into main, as in the call at 0x0015 (loop+1)
            protect 0x0024-0x0027 (2 instructions) with di 0x01

        events (1 byte at 0x0104)
          competing accesses
            0x002e  inc [events]                  by timer
          read-modify-write in the routine at 0x0012
            0x0018  ld r0, [events]
            0x001e  st [events], r0
            timer can cut into main
            protect 0x0018-0x001e (3 instructions) with di 0x01

        2 races in 2 variables.

        """,
    }

    write_file("labels", "now 36\nnow 36")
    expect run_command("check image map ranks --labels labels")
      == refused("labels:2: now is listed twice")
  })
}

const two_reads = "ld r0, [ticks]; ld r1, [ticks+1]; nop; ld r2, [ticks]; ld r3, [ticks+1]"

test "accept prints each entry with its count" with scenarios {
  source = "reset: ei 3; loop: {two_reads}; call faster; jmp loop;"
    + "faster: ld r0, [speed]; ld r1, [speed+1]; add r0, 1; adc r1, 0;"
    + "st [speed], r0; st [speed+1], r1; ret;"
    + "irq0: inc [ticks]; inc [speed]; ret; irq1: dec [ticks]; ret"
  with_tool(() => {
    write_firmware(source, reviewed_map)
    write_file("ranks", "timer 0 2\nuart 1 1\n")
    write_file("labels", "faster 0x0027\n")
    expect run_command("accept image map ranks --labels labels") == CommandResult {
      stdout: """
        speed read faster timer main 1
        speed update faster timer main 1
        speed write faster timer main 1
        ticks read 0x0012 timer main 2
        ticks read 0x0012 uart main 2

        """,
    }
  })
}

test "accept prints nothing if there are no races" with scenarios {
  with_tool(() => {
    write_firmware("reset: ret; irq0: ret", reviewed_map)
    expect run_command("accept image map ranks") == CommandResult {}
  })
}

test "accept refuses what check refuses" with scenarios {
  source = each(ring_of(17), "reset: jmp 0x7000", "reset: ld r0, [count+r1]; ret")
  with_tool(() => {
    refusal = check_source("{source}; irq0: inc [ticks]; ret", arrays_map)
    expect refusal.exit_code == 2 and run_command("accept image map ranks") == refusal
  })
}

const reviewed =
  "# Reviewed.\nevents update reset timer main 1\n\nticks read now timer main 1  # For display.\n"

// Checks the source with its own labels.
fn check_accepting(source: Str, accepted: Str, map: Str = reviewed_map) -> CommandResult {
  write_firmware(source, map)
  write_file("source", source.replace(";", "\n"))
  write_file("labels", run_command("labels source map").stdout)
  write_file("accepted", accepted)
  run_command("check image map ranks --labels labels --accept accepted")
}

test "accepted races are left out, wherever their routines have moved to" with scenarios {
  source = two_races.replace("nop;", "nop;".repeat(each(1, 3)))
  with_tool(() => {
    expect check_accepting(source, reviewed)
      == CommandResult { stdout: "No races.\nAccepted: 2.\n" }
  })
}

test "a race with a new handler is printed whole" with scenarios {
  source = two_races.replace("ei 1", "ei 3") + "; irq1: dec [events]; ret"
  with_tool(() => {
    write_file("ranks", "timer 0 2\nuart 1 1\n")
    expect check_accepting(source, reviewed) == CommandResult {
      exit_code: 1,
      stdout: """
        events (1 byte at 0x0104)
          competing accesses
            0x002e  inc [events]                  by timer
            0x0032  dec [events]                  by uart
          read-modify-write in the routine at 0x0012 (reset)
            0x0018  ld r0, [events]
            0x001e  st [events], r0
            uart and timer can cut into main
            protect 0x0018-0x001e (3 instructions) with di 0x03

        1 race in 1 variable.
        Accepted: 1.

        """,
    }
  })
}

test "a line accepts none of its races if there are too many, and nor does an empty file"
    with scenarios {
  accepted = each("ticks read 0x0012 timer main 1\n", "")
  with_tool(() => {
    whole = check_source("reset: ei 1; loop: {two_reads}; jmp loop; irq0: inc [ticks]; ret").stdout
    expect whole.ends_with("2 races in 1 variable.\n")
    write_file("accepted", accepted)
    expect run_command("check image map ranks --accept accepted")
      == CommandResult { exit_code: 1, stdout: "{whole}Accepted: 0.\n" }
  })
}

test "a line with room to spare is stale, and so is one for what's gone" with scenarios {
  accepted = "# Reviewed.\nticks read now timer main 2\nevents update reset timer main 1\n"
    + "level write fill adc main 1\n"
  with_tool(() => {
    expect check_accepting(two_races, accepted) == CommandResult {
      exit_code: 1,
      stdout: "No races.\nAccepted: 2.\nStale: line 2, found 1.\nStale: line 4, found 0.\n",
    }
  })
}

test "entries are compared as text" with scenarios {
  entry = each("ticks read get_ticks", "ticks read 0x0024", "ticks read now+0", "0x0100 read now")
  with_tool(() => {
    expect check_accepting(two_races, "{reviewed}{entry} timer main 1") == CommandResult {
      exit_code: 1,
      stdout: "No races.\nAccepted: 2.\nStale: line 5, found 0.\n",
    }
  })
}

test "an accepted file that's wrong or missing is refused" with scenarios {
  with_tool(() => {
    expect check_accepting(two_races, "{reviewed}ticks  read  now  timer  main  2\n")
      == refused("accepted:5: ticks read now timer main is listed twice")
    expect run_command("check image map ranks --accept gone")
      == refused("gone: no such file or folder")
  })
}

test "accepting never overrides a refusal" with scenarios {
  source = "{ring_of(17)}; irq0: inc [ticks]; ret"
  with_tool(() => {
    refusal = check_source(source, arrays_map)
    expect refusal.exit_code == 2
    expect check_accepting(source, "ticks read f timer main 1", arrays_map) == refusal
  })
}

const setting_speed = "reset: ei 3; loop: st [speed], r0; st [speed+1], r1; jmp loop"
const getting_speed = "ld r0, [speed]; ld r1, [speed+1]; ret"
const traced_ranks = "timer 0 2\ntrace 1 1 observer\n"

// Main writes `speed`, with both of the handlers enabled.
fn run_traced(command: Str, handlers: Str, ranks: Str = traced_ranks) -> CommandResult {
  write_firmware("{setting_speed}; {handlers}", reviewed_map)
  write_file("ranks", ranks)
  run_command("{command} image map ranks")
}

test "handlers marks an observer, and lists what it reads" with scenarios {
  with_tool(() => {
    expect run_traced("handlers", "irq0: inc [ticks]; ret; irq1: {getting_speed}")
      == CommandResult {
        stdout: """
          timer (line 0, priority 2) at 0x001d
            reads ticks
            writes ticks
            can cut into main at 0x0014-0x001a
            can cut into trace at 0x0021-0x0027
          trace (line 1, priority 1, observer) at 0x0021
            reads speed
            writes nothing
            can cut into main at 0x0014-0x001a

          """,
      }
  })
}

test "any other fourth word in the priorities is refused, and so is a fifth" with scenarios {
  command = each("check", "accept", "handlers")
  ranks = "timer 0 2\ntrace 1 1 {each("observe", "observer too")}\n"
  with_tool(() => {
    expect run_traced(command, "irq0: {getting_speed}; irq1: {getting_speed}", ranks)
      == refused("ranks:2: expected NAME LINE PRIORITY [observer]")
  })
}

test "an observer's reads make no race" with scenarios {
  with_tool(() => {
    expect run_traced("check", "irq0: inc [ticks]; ret; irq1: {getting_speed}") == clean
  })
}

test "an observer that only reads isn't listed, named or disabled" with scenarios {
  with_tool(() => {
    expect run_traced("check", "irq0: {getting_speed}; irq1: {getting_speed}") == one_race("""
      speed (2 bytes at 0x0106)
        competing accesses
          0x001d  ld r0, [speed]                by timer
          0x0020  ld r1, [speed+1]              by timer
        multi-byte write in the routine at 0x0012
          0x0014  st [speed], r0
          0x0017  st [speed+1], r1
          timer can cut into main
          protect 0x0014-0x0017 (2 instructions) with di 0x01
      """)
  })
}

test "a read that an observer shares is listed for the other handler alone" with scenarios {
  handlers = "irq0: call get; ret; irq1: call get; ret; get: {getting_speed}"
  ranks = "timer 0 1\ntrace 1 2 observer  # Samples for the plotter.\n"
  with_tool(() => {
    expect run_traced("check", handlers, ranks) == one_race("""
      speed (2 bytes at 0x0106)
        competing accesses
          0x0025  ld r0, [speed]                by timer
          0x0028  ld r1, [speed+1]              by timer
        multi-byte write in the routine at 0x0012
          0x0014  st [speed], r0
          0x0017  st [speed+1], r1
          timer can cut into main
          protect 0x0014-0x0017 (2 instructions) with di 0x01
      """)
  })
}

test "an observer's write competes, and its read still isn't listed" with scenarios {
  write = each("dec [speed]", "inc [speed]", "st [speed], r2")
  with_tool(() => {
    handlers = "irq0: inc [ticks]; ret; irq1: ld r0, [speed+1]; {write}; ret"
    expect run_traced("check", handlers) == one_race("""
      speed (2 bytes at 0x0106)
        competing accesses
          0x0024  {write.pad_end(28)}  by trace
        multi-byte write in the routine at 0x0012
          0x0014  st [speed], r0
          0x0017  st [speed+1], r1
          trace can cut into main
          protect 0x0014-0x0017 (2 instructions) with di 0x02
      """)
  })
}

test "an observer's own sequences are checked" with scenarios {
  handlers = "irq0: inc [ticks]; ret; irq1: ld r2, [ticks]; ld r3, [ticks+1]; {getting_speed}"
  with_tool(() => {
    expect run_traced("check", handlers) == one_race("""
      ticks (2 bytes at 0x0100)
        competing accesses
          0x001d  inc [ticks]                   by timer
        multi-byte read in the routine at 0x0021
          0x0021  ld r2, [ticks]
          0x0024  ld r3, [ticks+1]
          timer can cut into trace
          protect 0x0021-0x0024 (2 instructions) with di 0x01
      """)
  })
}

test "an observer's reads add no entry, so a line for them is stale" with scenarios {
  draft = "speed write 0x0012 timer main 1\n"
  with_tool(() => {
    expect run_traced("accept", "irq0: {getting_speed}; irq1: {getting_speed}")
      == CommandResult { stdout: draft }
    write_file("accepted", "{draft}speed write 0x0012 trace main 1\n")
    expect run_command("check image map ranks --accept accepted") == CommandResult {
      exit_code: 1,
      stdout: "No races.\nAccepted: 1.\nStale: line 2, found 0.\n",
    }
  })
}

// With `di 0x01` alone, trace would enable the timer again in the middle of the write.
test "an observer that lets in a competing handler has to be disabled too" with scenarios {
  handlers = "irq0: inc [speed]; ret; irq1: di 1; ld r0, [speed]; ld r1, [speed+1]; ei 1; ret"
  with_tool(() => {
    expect run_traced("check", handlers) == one_race("""
      speed (2 bytes at 0x0106)
        competing accesses
          0x001d  inc [speed]                   by timer
        multi-byte write in the routine at 0x0012
          0x0014  st [speed], r0
          0x0017  st [speed+1], r1
          timer can cut into main, let in by trace
          protect 0x0014-0x0017 (2 instructions) with di 0x03
      """)
    expect run_command("accept image map ranks").stdout == "speed write 0x0012 timer main 1\n"
    expect run_traced("check", handlers.replace("ei 1", "restore")).stdout.contains(
      "timer can cut into main\n    protect 0x0014-0x0017 (2 instructions) with di 0x01\n"
    )
  })
}

test "an observer that reads one element and writes another only competes for that one"
    with scenarios {
  source = "reset: ei 1; st [pairs], r0; st [pairs+1], r1; ret; irq0: ld r0, [pairs];"
  with_tool(() => {
    write_file("ranks", "trace 0 1 observer")
    expect check_source("{source} st [pairs+2], r0; ret", "pairs 0x0100 2 2") == clean
    expect check_source("{source} st [pairs+2+r1], r0; ret", "pairs 0x0100 2 2").exit_code == 1
  })
}

test "a value that can't be followed isn't refused for an observer's reads" with scenarios {
  writes = List.filled_by(8, n => "jz skip{n}; st [stamp+{n}], r0; skip{n}: call pause;").join("")
  source = "reset: ei 1; {writes} jmp reset; pause: ret; irq0: ld r0, [stamp]; ret"
  with_tool(() => {
    expect check_source(source, "stamp 0x0100 8").exit_code == 2
    write_file("ranks", "trace 0 1 observer")
    expect check_source(source, "stamp 0x0100 8") == clean
  })
}

test "an option that's given twice is refused" with scenarios {
  (command, option) = each(("check", "--accept"), ("check", "--labels"), ("accept", "--labels"))
  with_tool(() => {
    write_firmware("reset: ei 1; ret; irq0: inc [b]; ret", "b 0x0100 1")
    write_file("old", if option == "--accept" { "b update 0x0012 timer main 1\n" } else { "" })
    write_file("new", "")
    result = run_command("{command} image map ranks {option} old {option}{each(" ", "=")}new")
    expect result.exit_code == 2 and result.stdout == ""
    expect result.stderr.contains("{option} was given twice")
  })
}

const small_map = "b 0x0100 1\nx 0x0110 2\n"

const multiplying = "mul: mov r2, 0; mov r8, 8; bit: ror r0, r0; jnc next; add r2, r1;"
  + "next: add r1, r1; sub r8, 1; jnz bit; ret; irq0: inc [b]; ret"

const tripling = "ld r0, [b]; mov r1, 3; call mul; st [b], r2"

test "a multiplication by shifts and adds is an update" with scenarios {
  with_tool(() => {
    expect check_source("reset: ei 1; {tripling}; ret; {multiplying}", small_map) == one_race("""
      b (1 byte at 0x0100)
        competing accesses
          0x0037  inc [b]                       by timer
        read-modify-write in the routine at 0x0012
          0x0014  ld r0, [b]
          0x001d  st [b], r2
          timer can cut into main
          protect 0x0014-0x001d (4 instructions) with di 0x01
      """)
  })
}

test "a division by subtraction is an update" with scenarios {
  source = "reset: ei 1; ld r0, [b]; mov r2, 0; again: sub r0, 10; jc done; add r2, 1; jmp again;"
    + "done: st [b], r2; ret; irq0: inc [b]; ret"
  with_tool(() => {
    expect check_source(source, small_map) == one_race("""
      b (1 byte at 0x0100)
        competing accesses
          0x002a  inc [b]                       by timer
        read-modify-write in the routine at 0x0012
          0x0014  ld r0, [b]
          0x0026  st [b], r2
          timer can cut into main
          protect 0x0014-0x0026 (7 instructions) with di 0x01
      """)
  })
}

test "a protected multiplication is clean, and so is clearing a flag that's set" with scenarios {
  clearing = "ld r0, [b]; or r0, 0; jz loop; mov r0, 0; st [b], r0"
  source = "reset: ei 1; loop: di 1; {tripling}; ei 1; {clearing}; jmp loop; {multiplying}"
  with_tool(() => { expect check_source(source, small_map) == clean })
}

const counting_x = "inc [x]; jnz done; inc [x+1]; done: ei 1; ret"

test "an increment that stops early takes no byte from the read before it" with scenarios {
  source = "reset: ei 1; call low; di 1; ld r1, [x+1]; {counting_x}; low: ld r0, [x]; ret"
  with_tool(() => {
    expect check_source("{source}; irq0: inc [x]; ret", small_map) == one_race("""
      x (2 bytes at 0x0110)
        competing accesses
          0x002c  inc [x]                       by timer
        multi-byte read in the routine at 0x0012
          0x0014  call 0x0028
          0x0019  ld r1, [x+1]
          timer can cut into main
          protect 0x0014-0x0019 (3 instructions) with di 0x01
      """)
  })
}

test "nor does it take one from the write before it" with scenarios {
  source = "reset: ei 1; jz other; st [x], r0; jmp high; other: st [x], r2;"
    + "high: di 1; st [x+1], r1; {counting_x}; irq0: inc [x]; ret"
  with_tool(() => {
    expect check_source(source, small_map) == one_race("""
      x (2 bytes at 0x0110)
        competing accesses
          0x0031  inc [x]                       by timer
        multi-byte write in the routine at 0x0012
          0x0017  st [x], r0
          0x001d  st [x], r2
          0x0022  st [x+1], r1
          timer can cut into main
          protect 0x0017-0x0022 (5 instructions) with di 0x01
      """)
  })
}

test "an observer's call of a subroutine doesn't make main's protected read a race" with scenarios {
  source = "reset: ei 3; loop: di 1; ld r0, [x+1]; cmp r0, 0; call low; ei 1; jmp loop;"
    + "low: jnz done; ld r0, [x]; done: ret; irq0: inc [x]; ret; irq1: xor r0, r0; call low; ret"
  with_tool(() => {
    write_file("ranks", each("timer 0 2\ntrace 1 1 observer", "timer 0 1\ntrace 1 2 observer"))
    expect check_source(source, small_map) == clean
  })
}

test "an observer's call of a subroutine doesn't hide main's exposed read" with scenarios {
  source = "reset: ei 3; ld r0, [x]; di 1; call f; ei 1; ret;"
    + "f: ld r1, [x+1]; ld r0, [x]; ld r1, [x+1]; ret;"
    + "irq0: inc [x]; ret; irq1: call f; ld r0, [x]; ret"
  with_tool(() => {
    write_file("ranks", "timer 0 1\ntrace 1 2 observer")
    expect check_source(source, small_map) == one_race("""
      x (2 bytes at 0x0110)
        competing accesses
          0x0029  inc [x]                       by timer
        multi-byte read in the routine at 0x0012
          0x0014  ld r0, [x]
          0x0019  call 0x001f
          timer can cut into main
          protect 0x0014-0x0019 (3 instructions) with di 0x01
      """)
  })
}

// Main copies b into 300 variables and stores their sum, before it enables the timer. It then
// zeroes them and does so again. But first it clears some variables that have nothing to do with b.
fn summing(cleared: Int, ending: Str) -> Text {
  clears = List.filled_by(cleared, n => "st [{0x42c + n}], r8;").join("")
  copies = List.filled_by(300, n => "st [{0x200 + n}], r0;").join("")
  adds = List.filled_by(300, n => "ld r1, [{0x200 + n}]; add r2, r1;").join("")
  sum = "{copies} mov r2, 0; {adds} st [b], r2;"
  "irq0: inc [b]; ret; reset: {clears} ld r0, [b]; {sum} ei 1; mov r0, 0; {sum} {ending}"
}

test "clearing unrelated variables doesn't make a false race" with scenarios {
  with_tool(() => {
    expect check_source(summing(each(0, 700), "ret"), "b 0x0100 1") == clean
  })
}

test "nor does it lengthen a real race's stretch, or add to its count" with scenarios {
  source = summing(700, "ld r3, [b]; or r3, 1; st [b], r3; ret")
  with_tool(() => {
    expect check_source(source, "b 0x0100 1") == one_race("""
      b (1 byte at 0x0100)
        competing accesses
          0x0012  inc [b]                       by timer
        read-modify-write in the routine at 0x0016
          0x1b1e  ld r3, [b]
          0x1b24  st [b], r3
          timer can cut into main
          protect 0x1b1e-0x1b24 (3 instructions) with di 0x01
      """)
    expect run_command("accept image map ranks")
      == CommandResult { stdout: "b update 0x0016 timer main 1\n" }
  })
}

const flags_map = "ticks 0x0100 2\nflags 0x0104 1\nspare 0x0106 1\n"

test "assemble encodes indexes, registers and jumps, and fills in the vectors" with scenarios {
  source =
    "reset: ei 2; loop: ld r3, [ticks+1+r2]; adc r3, r9; jnz loop; ret;" + "irq1: dec [flags]; ret"
  vectors: List<u8> = [0x12, 0, 0, 0, 0x1e, 0, 0, 0, 0, 0, 0, 0, 0, 0, 0, 0, 0, 0]
  code: List<u8> = [5, 2, 0x63, 1, 1, 2, 0x22, 0x39, 0x12, 0x14, 0, 2, 9, 4, 1, 2]
  with_tool(() => {
    write_file("source", source.replace(";", "\n"))
    write_file("map", flags_map)
    expect run_command("assemble source map")
      == CommandResult { stdout: (vectors + code).utf8_lossy() }
  })
}

test "a handler that another one lets in is named with it" with scenarios {
  source = "reset: ei 2; {exposed_read}; irq1: ei 1; ret; irq0: inc [ticks]; ret"
  with_tool(() => {
    write_file("ranks", "timer 0 2\nuart 1 1\n")
    expect check_source(source, flags_map) == one_race("""
      ticks (2 bytes at 0x0100)
        competing accesses
          0x001e  inc [ticks]                   by timer
        multi-byte read in the routine at 0x0012
          0x0014  ld r0, [ticks]
          0x0017  ld r1, [ticks+1]
          timer can cut into main, let in by uart
          protect 0x0014-0x0017 (2 instructions) with di 0x02
      """)
  })
}

test "a handler of the same priority is no threat, and an unlisted byte goes by its address"
    with scenarios {
  source = "reset: ei 7; ret; irq1: ld r0, [0x0120]; or r0, 1; st [0x0120], r0; ret;"
    + "irq2: inc [0x0120]; ret; irq0: dec [0x0120]; ret"
  with_tool(() => {
    write_file("ranks", "timer 0 2\nuart 1 1\nadc 2 1\n")
    expect check_source(source, flags_map) == one_race("""
      0x0120 (1 byte at 0x0120)
        competing accesses
          0x0023  dec [0x0120]                  by timer
        read-modify-write in the routine at 0x0015
          0x0015  ld r0, [0x0120]
          0x001b  st [0x0120], r0
          timer can cut into uart
          protect 0x0015-0x001b (3 instructions) with di 0x01
      """)
  })
}

test "a two-byte increment is one race of three kinds" with scenarios {
  source = "reset: ei 1; ld r0, [ticks]; add r0, 1; st [ticks], r0;"
    + "ld r0, [ticks+1]; adc r0, 0; st [ticks+1], r0; ret; irq0: inc [ticks]; ret"
  with_tool(() => {
    expect check_source(source, flags_map) == one_race("""
      ticks (2 bytes at 0x0100)
        competing accesses
          0x0027  inc [ticks]                   by timer
        read-modify-write and multi-byte read and multi-byte write in the routine at 0x0012
          0x0014  ld r0, [ticks]
          0x001a  st [ticks], r0
          0x001d  ld r0, [ticks+1]
          0x0023  st [ticks+1], r0
          timer can cut into main
          protect 0x0014-0x0023 (6 instructions) with di 0x01
      """)
  })
}

test "a call that enables the timer exposes a parked value, and gets a warning" with scenarios {
  source = "reset: ld r0, [flags]; st [spare], r0; call pause; ld r1, [spare]; st [flags], r1; ret;"
    + "pause: save; ei 1; mov r0, 0; restore; ret; irq0: inc [flags]; ret"
  with_tool(() => {
    expect check_source(source, flags_map) == one_race("""
      flags (1 byte at 0x0104)
        competing accesses
          0x002a  inc [flags]                   by timer
        read-modify-write in the routine at 0x0012
          0x0012  ld r0, [flags]
          0x001e  st [flags], r1
          timer can cut into main
          protect 0x0012-0x001e (5 instructions) with di 0x01
          and take care, since that may be undone at 0x0018
      """)
  })
}

test "handlers says which handler is never enabled" with scenarios {
  source = "reset: ei 1; nop; di 1; ret; irq0: inc [ticks]; ret; irq1: ld r0, [flags]; ret"
  with_tool(() => {
    write_firmware(source, flags_map)
    write_file("ranks", "timer 0 2\nuart 1 1\n")
    expect run_command("handlers image map ranks") == CommandResult {
      stdout: """
        timer (line 0, priority 2) at 0x0018
          reads ticks
          writes ticks
          can cut into main at 0x0014-0x0015
        uart (line 1, priority 1) at 0x001c
          reads flags
          writes nothing
          is never enabled where it could cut in

        """,
    }
  })
}

test "check refuses a branch out of the image" with scenarios {
  with_tool(() => {
    expect check_source("reset: ei 1; jz 0x7000; ret; irq0: inc [ticks]; ret", flags_map)
      == refused("image: 0x0014 leads to 0x7000, which is outside the code")
  })
}

test "a value that's copied to 3,000 places is followed roughly" with scenarios {
  places = List.filled_by(3000, n => 0x200 + n / 128 * 256 + n % 128)
  copies = places.map(place => "st [{place}], r0;").join("")
  adds = places.map(place => "ld r1, [{place}]; add r2, r1;").join("")
  source =
    "irq0: inc [flags]; ret; reset: ei 1; ld r0, [flags]; {copies} {adds} st [flags], r2; ret"
  with_tool(() => {
    expect check_source(source, flags_map) == one_race("""
      flags (1 byte at 0x0104)
        followed roughly, so a race may be false or its stretch too long
        competing accesses
          0x0012  inc [flags]                   by timer
        read-modify-write in the routine at 0x0016
          0x0018  ld r0, [flags]
          0x5ddb  st [flags], r2
          timer can cut into main
          protect 0x0018-0x5ddb (9,002 instructions) with di 0x01
      """)
  })
}
