import bitset { BitSet }
import ./helpers { flow_of }

// In these tests, `ei n` adds n to what's open, and `di n` rejects a path that has n.
fn marks(flow: Flow, point: PointId, progress: Progress) -> Move {
  var seen = if progress is :open(key) { BitSet.of_words(key) } else { BitSet() }
  match flow.points[point].instruction {
    :enable(mark) => {
      seen.add(mark)
      :become(:open(copy seen.key()))
    }
    :disable(mark) if seen.has(mark) => :reject
    :restore => :stop
    :call(_) => :enter
    else => :pass
  }
}

fn is_rejected(source: Str) -> Bool {
  flow = flow_of("reset: {source}")
  var walk = Walk()
  walk.rejects_in(flow, flow.runners[0].routine, :idle, (at, progress) => marks(flow, at, progress))
}

test "a rejection on any path counts" {
  expect is_rejected("jz over; ei 1; over: di 1; ret")
  expect is_rejected("di 1; ei 1; jz reset; ret")
  expect not is_rejected("jz over; ei 1; ret; over: di 1; ret")
  expect not is_rejected("ei 1; restore; di 1; ret")
}

test "a subroutine brings each caller's progress back to that caller" {
  expect is_rejected("call sub; di 1; ret; sub: ei 1; ret")
  expect is_rejected("ei 1; call sub; ret; sub: di 1; ret")
  expect not is_rejected("jz other; ei 1; call sub; ret; other: call sub; di 1; ret; sub: ret")
  expect is_rejected("jz end; call reset; di 1; end: ei 1; ret")
}

test "a later question is answered by what an earlier one found" {
  flow = flow_of("reset: call sub; di 1; ret; sub: ei 1; ret")
  sub = flow.points[flow.routines[flow.runners[0].routine].entry].callee else panic("it's a call")
  entry = flow.routines[sub].entry
  var walk = Walk()
  expect not walk.rejects_in(flow, sub, :idle, (at, progress) => marks(flow, at, progress))
  expect walk.leaves_open(sub, :idle)
  for _ in 0..2 {
    expect walk.rejects_from(flow, entry, :idle, (at, progress) => marks(flow, at, progress))
  }
}

test "a walk gives up when too many sets of bytes meet" {
  options = List.filled_by(7, n => "jz over{n}; ei {n}; over{n}: nop;")
  expect not is_rejected(options[..6].join("") + "ret")
  expect is_rejected(options.join("") + "ret") fails TooManyWays {}
}
