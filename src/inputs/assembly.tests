import ../testing/helpers { problem_in }

fn sample_map() -> VariableMap { variables.parse("ticks 0x100 2\nr1 0x102 2 4") }

test "labels fill the vector table, and can be used before they're defined" {
  image = assemble("reset: jmp end # skip\nirq1:\n  ld r2, [ ticks + 1 ]\nend: ret", sample_map())
  expect image[..isa.vector_table_size] == [18, 0, 0, 0, 21, 0, 0, 0, 0, 0, 0, 0, 0, 0, 0, 0, 0, 0]
  expect image[isa.vector_table_size..] == [0x10, 24, 0, 0x42, 0x01, 0x01, 0x02]
}

test "a variable may have a register's name" {
  expect assemble("reset: st [r1+1+r1], r1", sample_map()).last_items(4) == [0x71, 0x03, 0x01, 1]
}

fn assembled(source: Str) -> List<u8> { assemble(source, sample_map()) }

test "mistakes in the source are reported with their lines" {
  expect problem_in("ret", assembled) == "1: there's no label called reset"
  expect problem_in("reset:\nreset:", assembled) == "2: reset is defined twice"
  expect problem_in("reset:\njmp away", assembled) == "2: there's no label called away"
  expect problem_in("reset: ret 1", assembled) == "1: 'ret 1' isn't an instruction"
  expect problem_in("reset: add r0", assembled) == "1: add takes a register and a source"
  expect problem_in("reset: mov r16, 0", assembled) == "1: 'r16' isn't a register"
  expect problem_in("reset: ei 256", assembled)
    == "1: a byte has to be a number from 0 to 255, and not '256'"
  expect problem_in("reset: inc ticks", assembled) == "1: 'ticks' has to be in square brackets"
  expect problem_in("reset: inc [tocks]", assembled) == "1: tocks isn't in the map"
  expect problem_in("reset: inc [ticks+r0]", assembled)
    == "1: only ld and st take an index register"
  expect problem_in("reset: inc [0xffff+1]", assembled)
    .starts_with("1: an address or offset has to be")
}

test "the code may fill 64 KiB, and no more" {
  full = "reset:" + " inc [ticks]\n".repeat(21_839) + "ret\n"
  expect assemble(full, sample_map()).size == 65_536
  expect problem_in(full + each("ret", "end:"), assembled)
    == "21841: the code doesn't fit in 64 KiB"
}
