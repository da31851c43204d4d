test "lines that are enabled on different paths aren't enabled together" {
  either = Effect.of(0, 0b011).join(Effect.of(0, 0b110)).apply(Enabled.of(0xff))
  expect either.lines() == 0b111
  expect either.together_with(0).lines() == 0b011
  expect either.together_with(1).lines() == 0b111
  expect either.together_with(3).lines() == 0
}

test "the matrices agree with a list of the register's values" (
  start: Lines,
  branches: [[(Lines, Lines); 2]; 4],
) {
  var registers: List<Lines> = [start], effect = unchanged
  for [a, b] in branches {
    registers = registers.flat_map(r => [(r & a.0) | a.1, (r & b.0) | b.1])
    effect = effect.then(Effect.of(a.0, a.1).join(Effect.of(b.0, b.1)))
  }

  for line in 0..8 {
    var partners = u8(0)
    for register in registers {
      if (register >> line) & 1 == 1 { partners |= register }
    }

    expect effect.apply(Enabled.of(start)).together_with(line).lines() == partners
  }
}
