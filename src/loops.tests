import ./helpers { flow_of }

// The code begins at 18.
fn endless_in(source: Str) -> List<Int> {
  flow = flow_of("reset: {source}")
  loops = Loops.of(flow)
  var heads = List<Int>()
  for id: PointId, point in flow.points {
    if loops.begins_endless(id) { heads.push(point.address) }
  }

  heads
}

test "an endless loop begins where it's entered" {
  expect endless_in("nop; top: nop; wait: jz wait; jmp top") == [19]
  expect endless_in("jmp in; top: nop; in: nop; jmp top") == [22]
  expect endless_in("jmp reset") == [18]
}

test "a loop with a way out isn't endless" {
  expect endless_in("nop; jz reset; ret") == []
  expect endless_in("jz halt; jmp reset; halt: jmp halt") == [24]
}
