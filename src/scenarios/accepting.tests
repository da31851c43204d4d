// Labels, drafts and accepted races.
import server/scenarios { CommandResult, run_command, write_file }
import ./tool {
  arrays_map, check_source, refused, reviewed_map, ring_of, two_races, with_tool, write_firmware,
}

const two_reads = "ld r0, [ticks]; ld r1, [ticks+1]; nop; ld r2, [ticks]; ld r3, [ticks+1]"

const reviewed =
  "# Reviewed.\nevents update reset timer main 1\n\nticks read now timer main 1  # For display.\n"

// Checks the source with its own labels.
fn check_accepting(source: Str, accepted: Str, map: Str = reviewed_map) -> CommandResult {
  write_firmware(source, map)
  write_file("source", source.replace(";", "\n"))
  write_file("labels", run_command("labels source map").stdout)
  write_file("accepted", accepted)
  run_command("check image map ranks --labels labels --accept accepted")
}

test "check names the routines and the calls that have a label at or before them" with scenarios {
  with_tool(() => {
    write_firmware(two_races, reviewed_map)
    write_file("labels", "# reset has none\nirq0 0x002b\nnow 36\nget_ticks 0x0024\nloop 0x0014\n")
    expect run_command("check image map ranks --labels labels") == CommandResult {
      exit_code: 1,
      stdout: """
        ticks (2 bytes at 0x0100)
          competing accesses
            0x002b  inc [ticks]                   by timer
          multi-byte read in the routine at 0x0024 (now)
            0x0024  ld r0, [ticks]
            0x0027  ld r1, [ticks+1]
            timer can cut into main, as in the call at 0x0015 (loop+1)
            protect 0x0024-0x0027 (2 instructions) with di 0x01

        events (1 byte at 0x0104)
          competing accesses
            0x002e  inc [events]                  by timer
          read-modify-write in the routine at 0x0012
            0x0018  ld r0, [events]
            0x001e  st [events], r0
            timer can cut into main
            protect 0x0018-0x001e (3 instructions) with di 0x01

        2 races in 2 variables.

        """,
    }

    write_file("labels", "now 36\nnow 36")
    expect run_command("check image map ranks --labels labels")
      == refused("labels:2: now is listed twice")
  })
}

test "accept prints each entry with its count" with scenarios {
  source = "reset: ei 3; loop: {two_reads}; call faster; jmp loop;"
    + "faster: ld r0, [speed]; ld r1, [speed+1]; add r0, 1; adc r1, 0;"
    + "st [speed], r0; st [speed+1], r1; ret;"
    + "irq0: inc [ticks]; inc [speed]; ret; irq1: dec [ticks]; ret"
  with_tool(() => {
    write_firmware(source, reviewed_map)
    write_file("ranks", "timer 0 2\nuart 1 1\n")
    write_file("labels", "faster 0x0027\n")
    expect run_command("accept image map ranks --labels labels") == CommandResult {
      stdout: """
        speed read faster timer main 1
        speed update faster timer main 1
        speed write faster timer main 1
        ticks read 0x0012 timer main 2
        ticks read 0x0012 uart main 2

        """,
    }
  })
}

test "accept prints nothing if there are no races" with scenarios {
  with_tool(() => {
    write_firmware("reset: ret; irq0: ret", reviewed_map)
    expect run_command("accept image map ranks") == CommandResult {}
  })
}

test "accept refuses what check refuses" with scenarios {
  source = each(ring_of(17), "reset: jmp 0x7000", "reset: ld r0, [count+r1]; ret")
  with_tool(() => {
    refusal = check_source("{source}; irq0: inc [ticks]; ret", arrays_map)
    expect refusal.exit_code == 2 and run_command("accept image map ranks") == refusal
  })
}

test "accepted races are left out, wherever their routines have moved to" with scenarios {
  source = two_races.replace("nop;", "nop;".repeat(each(1, 3)))
  with_tool(() => {
    expect check_accepting(source, reviewed)
      == CommandResult { stdout: "No races.\nAccepted: 2.\n" }
  })
}

test "a race with a new handler is printed whole" with scenarios {
  source = two_races.replace("ei 1", "ei 3") + "; irq1: dec [events]; ret"
  with_tool(() => {
    write_file("ranks", "timer 0 2\nuart 1 1\n")
    expect check_accepting(source, reviewed) == CommandResult {
      exit_code: 1,
      stdout: """
        events (1 byte at 0x0104)
          competing accesses
            0x002e  inc [events]                  by timer
            0x0032  dec [events]                  by uart
          read-modify-write in the routine at 0x0012 (reset)
            0x0018  ld r0, [events]
            0x001e  st [events], r0
            uart and timer can cut into main
            protect 0x0018-0x001e (3 instructions) with di 0x03

        1 race in 1 variable.
        Accepted: 1.

        """,
    }
  })
}

test "a line accepts none of its races if there are too many, and nor does an empty file"
    with scenarios {
  accepted = each("ticks read 0x0012 timer main 1\n", "")
  with_tool(() => {
    whole = check_source("reset: ei 1; loop: {two_reads}; jmp loop; irq0: inc [ticks]; ret").stdout
    expect whole.ends_with("2 races in 1 variable.\n")
    write_file("accepted", accepted)
    expect run_command("check image map ranks --accept accepted")
      == CommandResult { exit_code: 1, stdout: "{whole}Accepted: 0.\n" }
  })
}

test "a line with room to spare is stale, and so is one for what's gone" with scenarios {
  accepted = "# Reviewed.\nticks read now timer main 2\nevents update reset timer main 1\n"
    + "level write fill adc main 1\n"
  with_tool(() => {
    expect check_accepting(two_races, accepted) == CommandResult {
      exit_code: 1,
      stdout: "No races.\nAccepted: 2.\nStale: line 2, found 1.\nStale: line 4, found 0.\n",
    }
  })
}

test "entries are compared as text" with scenarios {
  entry = each("ticks read get_ticks", "ticks read 0x0024", "ticks read now+0", "0x0100 read now")
  with_tool(() => {
    expect check_accepting(two_races, "{reviewed}{entry} timer main 1") == CommandResult {
      exit_code: 1,
      stdout: "No races.\nAccepted: 2.\nStale: line 5, found 0.\n",
    }
  })
}

test "an accepted file that's wrong or missing is refused" with scenarios {
  with_tool(() => {
    expect check_accepting(two_races, "{reviewed}ticks  read  now  timer  main  2\n")
      == refused("accepted:5: ticks read now timer main is listed twice")
    expect run_command("check image map ranks --accept gone")
      == refused("gone: no such file or folder")
  })
}

test "accepting never overrides a refusal" with scenarios {
  source = "{ring_of(17)}; irq0: inc [ticks]; ret"
  with_tool(() => {
    refusal = check_source(source, arrays_map)
    expect refusal.exit_code == 2
    expect check_accepting(source, "ticks read f timer main 1", arrays_map) == refusal
  })
}
