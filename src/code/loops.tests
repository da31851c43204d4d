import random
import ../testing/helpers { flow_of, points_in }

// The code begins at 18.
fn endless_in(source: Str) -> List<Int> {
  flow = flow_of("reset: {source}")
  loops = Loops.of(flow)
  var heads = List<Int>()
  for id, point in flow.points {
    if loops.begins_endless(flow, u32(id)) { heads.push(point.address) }
  }

  heads
}

test "an endless loop begins where it's entered" {
  expect endless_in("nop; top: nop; wait: jz wait; jmp top") == [19]
  expect endless_in("jmp in; top: nop; in: nop; jmp top") == [22]
  expect endless_in("jmp reset") == [18]
}

test "a loop with a way out isn't endless" {
  expect endless_in("nop; jz reset; ret") == []
  expect endless_in("jz halt; jmp reset; halt: jmp halt") == [24]
}

// Writes the instructions in the innermost loop around the one `nop`, counted from 0.
fn loop_in(source: Str) -> Text {
  flow = flow_of("reset: {source}")
  loops = Loops.of(flow)
  points = points_in(flow, 0)
  nop = points.first_where(id => flow.instruction(id) is :nop) else panic("there's a nop")
  innermost = loops.around(flow.block_of(nop)) else return ""
  var positions = List<Text>()
  for position, id in points {
    if loops.holds(innermost, flow.block_of(id)) { positions.push("{position}") }
  }

  positions.join(" ")
}

test "the innermost loop holds the loops inside it, and not the code around it" {
  expect loop_in("save; top: nop; jz top; jmp reset") == "1 2"
  expect loop_in("save; top: nop; wait: jz wait; jz top; jmp reset") == "1 2 3"
  expect loop_in("nop; wait: jz wait; jmp reset") == "0 1 2"
  expect loop_in("nop; wait: jz wait; ret") == ""
}

test "a loop is found by its paths, however it's laid out" {
  expect loop_in("save; top: jz out; nop; jmp top; out: jmp reset") == "1 2 3"
  expect loop_in("jmp test; top: nop; test: jz top; jmp reset") == "1 2"
  expect loop_in("save; top: nop; jz far; back: jz top; ret; far: save; jmp back") == "1 2 3 5 6"
  expect loop_in("jz middle; top: nop; middle: jz top; jmp reset") == "1 2"
  expect loop_in("jmp far; back: nop; ret; far: jmp back") == ""
}

test "jumps back to one head make one loop, unless that would have no way out" {
  expect loop_in("nop; jz reset; save; jc reset; ret") == "0 1 2 3"
  expect loop_in("nop; jz reset; save; jmp reset") == "0 1"
  expect loop_in("jz reset; nop; jmp reset") == "0 1 2"
  expect loop_in("nop; jz other; jmp reset; other: jmp reset") == "0 1 2 3"
}

test "a point is in a loop if it's on a cycle, and a loop's points all lead to one another" (
  seed: Int,
) {
  var rng = random.new(seed)
  lines = List.filled_by(12, n => "l{n}: {["jz", "jc", "jmp"][rng.below(3)]} l{rng.below(13)};")
  flow = flow_of("reset:; {lines.join("")} l12: ret")
  loops = Loops.of(flow)
  for id in points_in(flow, 0) {
    expect (loops.around(flow.block_of(id)) is not none)
      == reached_from(flow, id, _ => true).has(id)
    innermost = loops.around(flow.block_of(id)) else continue
    members = points_in(flow, 0).filter(other => loops.holds(innermost, flow.block_of(other)))
    for member in members {
      expect reached_from(flow, member, other => members.has(other)) == Set.of(members)
    }
  }
}

// Returns the points that are one or more steps on, through those that are allowed.
fn reached_from(flow: Flow, start: PointId, is_allowed: fn(PointId) -> Bool) -> Set<PointId> {
  var reached = Set<PointId>(), due: List<PointId> = [start]
  while due.pop() is some(id) {
    flow.each_successor(id, next => if is_allowed(next) and reached.add(next) { due.push(next) })
  }

  reached
}
