// The commands `assemble` and `labels`.
import server/scenarios { CommandResult, run_command, write_file }
import ./tool { flags_map, reviewed_map, two_races, with_tool }

test "assemble writes the image" with scenarios {
  with_tool(() => {
    write_file("source", "reset: ret")
    expect run_command("assemble source map")
      == CommandResult { stdout: "\u{12}" + "\u{0}".repeat(17) + "\u{2}" }
  })
}

test "assemble encodes indexes, registers and jumps, and fills in the vectors" with scenarios {
  source =
    "reset: ei 2; loop: ld r3, [ticks+1+r2]; adc r3, r9; jnz loop; ret;" + "irq1: dec [flags]; ret"
  vectors: List<u8> = [0x12, 0, 0, 0, 0x1e, 0, 0, 0, 0, 0, 0, 0, 0, 0, 0, 0, 0, 0]
  code: List<u8> = [5, 2, 0x63, 1, 1, 2, 0x22, 0x39, 0x12, 0x14, 0, 2, 9, 4, 1, 2]
  with_tool(() => {
    write_file("source", source.replace(";", "\n"))
    write_file("map", flags_map)
    expect run_command("assemble source map")
      == CommandResult { stdout: (vectors + code).utf8_lossy() }
  })
}

test "labels lists each label in the order of the source" with scenarios {
  with_tool(() => {
    write_file("source", two_races.replace(";", "\n"))
    write_file("map", reviewed_map)
    expect run_command("labels source map") == CommandResult {
      stdout: "reset 0x0012\nloop 0x0014\nnow 0x0024\nget_ticks 0x0024\nirq0 0x002b\n",
    }
  })
}

test "labels refuses what assemble refuses" with scenarios {
  source = each("ret", "reset: jmp away", "reset:\nreset:", "reset: inc [tocks]")
  with_tool(() => {
    write_file("source", source)
    refusal = run_command("assemble source map")
    expect refusal.exit_code == 2 and run_command("labels source map") == refusal
  })
}
