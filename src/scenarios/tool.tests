// What the scenarios share. They run the real main on a simulated machine, whose files `image`,
// `map` and `ranks` are the three inputs.
import server/scenarios { CommandResult, run_command, write_file }
import /src/inputs/assembly
import /src/inputs/variables
import /src/main

pub const values_map = "ticks 0x0100 2\nspeed 0x0104 2\ntotal 0x0108 4\ncopy 0x010c 4\n"

pub const arrays_map =
  "count 0x0100 1\nbuffer 0x0101 1 8\ntable 0x0110 2 4\nticks 0x0120 2\nstamp 0x0130 7\n"

pub const reviewed_map = "ticks 0x0100 2\nevents 0x0104 1\nspeed 0x0106 2\n"
pub const small_map = "b 0x0100 1\nx 0x0110 2\n"
pub const flags_map = "ticks 0x0100 2\nflags 0x0104 1\nspare 0x0106 1\n"
pub const clean = CommandResult { stdout: "No races.\n" }
pub const exposed_read = "ld r0, [ticks]; ld r1, [ticks+1]; ret"

pub const two_races =
  "reset: ei 1; loop: nop; call now; ld r0, [events]; and r0, 0x7e; st [events], r0;"
    + "jmp loop; now:; get_ticks: {exposed_read}; irq0: inc [ticks]; inc [events]; ret"

pub fn with_tool(scene: fn()) {
  scenarios.run(
    main.main,
    autostart: false,
    files: [("map", "ticks 32 2"), ("ranks", "timer 0 1")],
    scene,
  )
}

pub fn refused(message: Str) -> CommandResult {
  CommandResult { exit_code: 2, stderr: "irqrace: {message}\n" }
}

// In the source, a semicolon ends a line.
pub fn write_firmware(source: Str, map: Str) {
  write_file("image", assembly.assemble(source.replace(";", "\n"), variables.parse(map)))
  write_file("map", map)
}

// Checks the source, with the timer on line 0.
pub fn check_source(source: Str, map: Str = values_map) -> CommandResult {
  write_firmware(source, map)
  run_command("check image map ranks")
}

pub fn one_race(finding: Str) -> CommandResult {
  CommandResult { exit_code: 1, stdout: "{finding}\n\n1 race in 1 variable.\n" }
}

// A ring of this many routines runs between two bytes, and the last one enables the timer.
pub fn ring_of(length: Int) -> Text {
  links = List.filled_by(length - 3, n => "g{n + 2}: call g{n + 3}; ret;").join("")
  "reset: call f; ret; f: ld r0, [ticks]; call g1; ret; g1: call g2; ld r1, [ticks+1]; ret; {links}"
    + "g{length - 1}: jz done; ei 1; di 1; call f; done: ret"
}
