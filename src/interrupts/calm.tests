import ../testing/helpers { flow_of }

fn is_calm(source: Str) -> Bool { routines_in(flow_of("reset: {source}"))[0] }

test "a routine is calm if it restores whatever it disables" {
  expect is_calm("save; di 1; jz end; di 2; call sub; end: restore; ret; sub: ret")
  expect is_calm("di 1; restore; ret")
}

test "one path that changes the register is enough to spoil that" {
  expect not is_calm("jz end; di 1; end: ret")
  expect not is_calm("save; di 1; jz reset; restore; ret")
  expect not is_calm("save; ei 1; restore; ret")
  expect not is_calm("call sub; ret; sub: di 1; ret")
}
