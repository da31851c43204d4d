import ../testing/helpers { flow_of, handlers_in, image_of, points_in }

// Returns the addresses in each routine. The code begins at 18.
fn layout(source: Str) -> List<List<Int>> {
  flow = flow_of(source)
  List.filled_by(
    flow.routines.size,
    id => points_in(flow, u32(id)).map(at => Int(flow.address(at))),
  )
}

test "both ways of a branch are followed, and dead code is left out" {
  expect layout("reset: jz end; jmp reset; nop; end: ret") == [[18, 21, 25]]
}

test "a subroutine is one routine, however many calls it has" {
  expect layout("reset: call sub; call sub; ret; sub: ret") == [[18, 21, 24], [25]]
}

test "code that two routines jump into belongs to both" {
  expect layout("reset: call sub; jmp tail; sub: nop; tail: ret") == [[18, 21, 25], [24, 25]]
}

test "nothing after a call is followed unless its subroutine can return" {
  expect layout("reset: call hang; nop; hang: jmp hang") == [[18], [22]]
  expect layout("reset: call reset; nop") == [[18]]
  expect layout("reset: jz end; call reset; nop; end: ret") == [[18, 21, 24, 25]]
}

// Returns the addresses in each block.
fn blocks_in(source: Str) -> List<List<Int>> {
  flow = flow_of(source)
  flow.blocks.map(
    block => flow.points[block.first..block.last + 1].map(point => Int(point.address))
  )
}

test "a block ends where paths part or meet, and not at a call" {
  expect blocks_in("reset: nop; jz end; call sub; nop; end: ret; sub: ret")
    == [[18, 19], [22, 25], [26], [27]]
}

test "a jump into the middle of an instruction begins a block of its own" {
  expect blocks_in("reset: jz 22; inc [0x0101]; ret") == [[18], [21], [22, 23], [24]]
}

test "the runners are in order of priority" {
  flow = flow_of("reset:; irq0:; irq1:; irq2:; irq3: ret")
  expect flow.runners.map(runner => runner.name) == ["main", "low", "middle", "peer", "high"]
}

fn refusal_of(image: [u8], handlers: [Handler] = []) -> Text {
  _ = follow(image, handlers) catch e { return e.message }
  "no problem"
}

test "firmware that can't be followed is refused" {
  expect refusal_of([]) == "an image has from 18 to 65,536 bytes, and not 0"
  expect refusal_of(List.filled(65_537, u8(1))).ends_with("and not 65537")
  expect refusal_of(List.filled(18, u8(0))) == "a vector leads to 0x0000, which is outside the code"
  expect refusal_of(image_of("reset: nop")) == "0x0012 leads to 0x0013, which is outside the code"
  expect refusal_of(image_of("reset: jz 4; ret"))
    == "0x0012 leads to 0x0004, which is outside the code"
  expect refusal_of(image_of("reset: nop") + [0xff])
    == "0x0012 leads to 0x0013, which is not a legal instruction"
  expect refusal_of(image_of("reset: nop") + [0x10, 18]).ends_with("not a legal instruction")
}

test "code doesn't run on from the last address to the first" {
  expect refusal_of(image_of("reset: jmp 0xffff") + List.filled(65_536 - 21, u8(1)))
    == "0xffff leads to 0x10000, which is outside the code"
}

test "the priorities have to match the vectors" {
  expect refusal_of(image_of("reset:; irq1: ret"))
    == "line 1 has a handler, but it's given no priority"
  expect refusal_of(image_of("reset: ret"), handlers_in("irq1:"))
    == "middle has a priority, but line 1 has no handler"
}
