import ../code/firmware { Firmware }
import ../sets/marks { Marks }
import ../testing/helpers { firmware_of }

// In these tests, `ei n` adds n to what's open, and `di n` rejects a path that has n.
fn rule(flow: Flow, point: PointId, progress: Progress) -> Move {
  match flow.instruction(point) {
    :enable(mark) => :become(Progress.open(progress.so_far() | (u32(1) << mark)))
    :disable(mark) if (progress.so_far() >> mark) & 1 == 1 => :reject
    :restore => :stop
    :call(_) => :enter
    else => :pass
  }
}

// Every point is an event.
fn route_of(firmware: Firmware) -> Route {
  var events = Marks(firmware.flow.points.size), route = Route(firmware.flow)
  for point in 0..u32(firmware.flow.points.size) { events.add(point) }
  route.clear(firmware.flow)
  for routine in 0..u32(firmware.flow.routines.size) {
    route.add(firmware, events, routine, _ => true)
  }

  route
}

fn Walk.answer(edit self, firmware: Firmware, question: Question) -> Bool {
  flow = firmware.flow
  @rejects(flow, route_of(firmware), question, (leg, progress) => rule(flow, leg.point, progress))
}

fn is_rejected(source: Str) -> Bool {
  firmware = firmware_of("reset: {source}")
  var walk = Walk(firmware.flow)
  question =
    walk.in_routine(firmware.flow, route_of(firmware), firmware.flow.runners[0].routine, idle)
  walk.answer(firmware, question)
}

test "a rejection on any path counts" {
  expect is_rejected("jz over; ei 1; over: di 1; ret")
  expect is_rejected("di 1; ei 1; jz reset; ret")
  expect not is_rejected("jz over; ei 1; ret; over: di 1; ret")
  expect not is_rejected("ei 1; restore; di 1; ret")
}

test "a subroutine brings each caller's progress back to that caller" {
  expect is_rejected("call sub; di 1; ret; sub: ei 1; ret")
  expect is_rejected("ei 1; call sub; ret; sub: di 1; ret")
  expect not is_rejected("jz other; ei 1; call sub; ret; other: call sub; di 1; ret; sub: ret")
  expect is_rejected("jz end; call reset; di 1; end: ei 1; ret")
}

test "a later question is answered by what an earlier one found" {
  firmware = firmware_of("reset: call sub; di 1; ret; sub: ei 1; ret")
  flow = firmware.flow
  sub = flow.callee(flow.routines[flow.runners[0].routine].entry) else panic("it's a call")
  var walk = Walk(firmware.flow)
  inside = walk.in_routine(flow, route_of(firmware), sub, idle)
  expect not walk.answer(firmware, inside)
  expect walk.leaves_open(sub, idle)
  for _ in 0..2 {
    onward = walk.from_event(flow, route_of(firmware), flow.routines[sub].entry, idle)
    expect walk.answer(firmware, onward)
  }
}

test "a walk gives up when too many sets of bytes meet" {
  options = List.filled_by(7, n => "jz over{n}; ei {n}; over{n}: nop;")
  expect not is_rejected(options[..6].join("") + "ret")
  expect is_rejected(options.join("") + "ret") fails TooManyWays {}
}
