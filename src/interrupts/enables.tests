import ../testing/helpers { flow_of, handlers_in }

// Says who can cut in before each nop, in the order of their addresses, when `name` is running.
fn at_nops(source: Str, name: Str = "main") -> List<Lines> {
  flow = flow_of(source)
  enables = analyze(flow, handlers_in(source))
  index = flow.runners.find_where(runner => runner.name == name) else panic("no such runner")
  var found = List<(u16, Lines)>()
  for id, point in flow.points {
    if flow.instruction(u32(id)) is not :nop { continue }
    enabled = enables.enabled(flow.routine_of(u32(id)), enables.outline(u32(id)).now()).at(index)
    found.push((point.address, enables.cutting_in(flow.runners[index], enabled)))
  }

  found.sorted().map(((_, lines)) => lines)
}

const idle_handlers = "; irq0:; irq1:; irq2: ret"

test "nothing is enabled at reset, and ei and di act at once" {
  expect at_nops("reset: nop; ei 3; nop; di 1; nop; ret" + idle_handlers) == [0, 3, 2]
}

test "a line with no handler interrupts nothing" {
  expect at_nops("reset: ei 0xff; nop; ret" + idle_handlers) == [7]
}

test "a line counts as enabled if it is on any path, even around a loop" {
  expect at_nops("reset: jz skip; ei 1; skip: nop; ei 2; jc skip; ret" + idle_handlers) == [3]
}

test "a shared subroutine doesn't carry one caller's lines to another" {
  source = "reset: call sub; nop; ei 1; call sub; nop; ret; sub: nop; ret"
  expect at_nops(source + idle_handlers) == [0, 1, 1]
}

test "what a subroutine enables or disables stays so" {
  source = "reset: call on; nop; call off; nop; ret; on: ei 3; ret; off: di 1; ret"
  expect at_nops(source + idle_handlers) == [3, 2]
}

test "restore brings back what each caller had, and each call has its own save slot" {
  source = "reset: ei 1; save; ei 2; call sub; nop; di 3; call sub; nop; restore; nop; ret;"
    + "sub: save; di 0xff; nop; restore; ret"
  expect at_nops(source + idle_handlers) == [3, 0, 1, 0]
}

test "recursion is followed to any depth" {
  source = "reset: call sub; ret; sub: jz end; call sub; nop; ei 1; end: ret"
  expect at_nops(source + idle_handlers) == [1]
}

test "only a higher priority cuts into a handler" {
  source = "reset: ei 0xff; ret; irq1: nop; ret; irq0:; irq2:; irq3: ret"
  expect at_nops(source, "middle") == [4]
}

test "a handler inherits only the lines that are enabled beside its own" {
  source = "reset: jz b; ei 3; jmp end; b: ei 4; end: ret; irq0: nop; ret; irq1:; irq2: ret"
  expect at_nops(source, "low") == [2]
}

test "a handler that's never enabled never runs" {
  expect at_nops("reset: ret; irq0: ei 2; nop; ret; irq1: ret", "low") == [0]
}

test "a handler can let in one that main has disabled, but only while it's enabled itself" {
  expect at_nops("reset: ei 1; nop; di 1; nop; ret; irq0: ei 2; ret; irq1: ret") == [3, 0]
}

test "a handler can start in a subroutine that never returns" {
  source = "reset: call sub; ret; sub: jz end; ei 3; hang: jmp hang; end: ret; irq0: nop; irq1: ret"
  expect at_nops(source, "low") == [2]
}

test "a recursive call brings its lines in, even if it's found before its runner's own call" {
  source = "reset: {"save;".repeat(9)} call sub; ret; sub: nop; ei 1; jz end; call sub; end: ret"
  expect at_nops("{source}; irq0: call sub; ret") == [1]
}
