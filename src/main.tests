// These tests run the real main on a simulated machine.
import server/scenarios { CommandResult, run_command, write_file }

fn with_tool(scene: fn()) {
  scenarios.run(main, autostart: false, files: [("map", "ticks 0x100 2\n")], scene)
}

fn refused(message: Str) -> CommandResult {
  CommandResult { exit_code: 2, stderr: "irqrace: {message}\n" }
}

test "assemble writes the image" with scenarios {
  with_tool(() => {
    write_file("source", "reset: ret")
    expect run_command("assemble source map")
      == CommandResult { stdout: "\u{12}" + "\u{0}".repeat(17) + "\u{2}" }
  })
}

test "a mistake in a file is reported with the file's name" with scenarios {
  with_tool(() => {
    write_file("source", "reset:\n  jmp away")
    expect run_command("assemble source map") == refused("source:2: there's no label called away")
    expect run_command("assemble source source")
      == refused("source:1: expected NAME ADDRESS SIZE [COUNT]")
    expect run_command("assemble gone map") == refused("gone: no such file or folder")
  })
}
