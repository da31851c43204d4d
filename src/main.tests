// The command line and the exit codes. The tests of each subject are in scenarios/.
import server/scenarios { CommandResult, run_command, write_file }
import ./scenarios/tool { refused, with_tool, write_firmware }
import ./testing/helpers { image_of }

const demo_source: [u8] = embed "../demo/pump.asm"
const demo_map: [u8] = embed "../demo/pump.map"
const demo_priorities: [u8] = embed "../demo/pump.priorities"
const demo_report: [u8] = embed "../demo/pump.report"

test "check lists the demo's races, and exits with 1" with scenarios {
  with_tool(() => {
    map = variables.parse(demo_map.utf8_lossy())
    write_file("image", assembly.assemble(demo_source.utf8_lossy(), map))
    write_file("map", demo_map)
    write_file("ranks", demo_priorities)
    expect run_command("check image map ranks")
      == CommandResult { exit_code: 1, stdout: demo_report.utf8_lossy() }
  })
}

test "check exits with 0 if there are no races" with scenarios {
  with_tool(() => {
    write_file("image", image_of("reset: ei 1; ret; irq0: st [ticks], r0; ret"))
    expect run_command("check image map ranks") == CommandResult { stdout: "No races.\n" }
  })
}

test "a mistake in a file is reported with the file's name" with scenarios {
  with_tool(() => {
    write_file("source", "reset:\n  jmp away")
    expect run_command("assemble source map") == refused("source:2: there's no label called away")
    expect run_command("assemble source source")
      == refused("source:1: expected NAME ADDRESS SIZE [COUNT]")
    expect run_command("assemble gone map") == refused("gone: no such file or folder")
  })
}

test "an option that's given twice is refused" with scenarios {
  (command, option) = each(("check", "--accept"), ("check", "--labels"), ("accept", "--labels"))
  with_tool(() => {
    write_firmware("reset: ei 1; ret; irq0: inc [b]; ret", "b 0x0100 1")
    write_file("old", if option == "--accept" { "b update 0x0012 timer main 1\n" } else { "" })
    write_file("new", "")
    result = run_command("{command} image map ranks {option} old {option}{each(" ", "=")}new")
    expect result.exit_code == 2 and result.stdout == ""
    expect result.stderr.contains("{option} was given twice")
  })
}
