// These tests run the real main on a simulated machine.
import server/scenarios { CommandResult, run_command, write_file }
import ./helpers { image_of }

fn with_tool(scene: fn()) {
  scenarios.run(
    main,
    autostart: false,
    files: [("map", "ticks 32 2"), ("ranks", "timer 0 1")],
    scene,
  )
}

fn refused(message: Str) -> CommandResult {
  CommandResult { exit_code: 2, stderr: "irqrace: {message}\n" }
}

test "assemble writes the image" with scenarios {
  with_tool(() => {
    write_file("source", "reset: ret")
    expect run_command("assemble source map")
      == CommandResult { stdout: "\u{12}" + "\u{0}".repeat(17) + "\u{2}" }
  })
}

test "a mistake in a file is reported with the file's name" with scenarios {
  with_tool(() => {
    write_file("source", "reset:\n  jmp away")
    expect run_command("assemble source map") == refused("source:2: there's no label called away")
    expect run_command("assemble source source")
      == refused("source:1: expected NAME ADDRESS SIZE [COUNT]")
    expect run_command("assemble gone map") == refused("gone: no such file or folder")
  })
}

test "handlers describes each handler" with scenarios {
  with_tool(() => {
    write_file("image", image_of("reset: ei 1; ret; irq0: st [ticks], r0; ret"))
    expect run_command("handlers image map ranks") == CommandResult {
      stdout: "timer (line 0, priority 1) at 0x0015\n  reads nothing\n  writes ticks\n"
        + "  can cut into main at 0x0014\n",
    }
  })
}

test "an image that can't be followed is refused" with scenarios {
  with_tool(() => {
    write_file("image", image_of("reset: ret; irq0: nop"))
    expect run_command("handlers image map ranks")
      == refused("image: 0x0013 leads to 0x0014, which is outside the code")
    write_file("image", List.filled(65_537, u8(1)))
    expect run_command("handlers image map ranks") == refused("image: it's too large")
  })
}

const demo_source: [u8] = embed "../demo/pump.asm"
const demo_map: [u8] = embed "../demo/pump.map"
const demo_priorities: [u8] = embed "../demo/pump.priorities"
const demo_report: [u8] = embed "../demo/pump.report"

test "check lists the demo's races, and exits with 1" with scenarios {
  with_tool(() => {
    map = variables.parse(demo_map.utf8_lossy())
    write_file("image", assembly.assemble(demo_source.utf8_lossy(), map))
    write_file("map", demo_map)
    write_file("ranks", demo_priorities)
    expect run_command("check image map ranks")
      == CommandResult { exit_code: 1, stdout: demo_report.utf8_lossy() }
  })
}

test "check exits with 0 if there are no races" with scenarios {
  with_tool(() => {
    write_file("image", image_of("reset: ei 1; ret; irq0: st [ticks], r0; ret"))
    expect run_command("check image map ranks") == CommandResult { stdout: "No races.\n" }
  })
}
