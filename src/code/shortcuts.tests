import ../testing/helpers { flow_of }

// Returns the position of the instruction where the chain from the start of the source lands last.
fn landing_in(source: Str) -> PointId {
  flow = flow_of("reset: {source}")
  shortcuts = Shortcuts.of(flow, Loops.of(flow))
  flow.blocks[shortcuts.follow(0, shortcuts.horizon(0))].first
}

test "branches and loops are stepped over, one after another and nested" {
  expect landing_in("jz a; nop; a: jz b; nop; jmp c; b: nop; c: ret") == 6
  expect landing_in("nop; top: jz a; wait: jc wait; a: jnz top; ret") == 4
}

test "code with another way in or out isn't stepped over" {
  expect landing_in("jz a; ret; a: ret") == 0
  expect landing_in("jz a; hang: jmp hang; a: ret") == 0
  expect landing_in("jz a; jz reset; a: ret") == 0
}

test "a shortcut doesn't land where a jump comes back to" {
  expect landing_in("jz top; nop; top: nop; jz top; ret") == 4
}
