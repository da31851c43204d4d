// Works out where the accesses to one element begin and end, by counting its bytes along each path.
//
// Bursts only know the code in address order, so they can't tell that a byte finishes an access
// which began in another branch or another subroutine. Here an access is finished once it has
// touched every byte, and the bursts only settle what can be told in more than one way.
import bitset { BitSet }
import graph
import ./bursts { Inlets, Role }
import ./firmware { Firmware }
import ./flow { PointId, RoutineId }
import ./isa { Address }
import ./loops { LoopId }
import ./variables { Variable }
import ./walks { Move, Progress, Walk }

pub data Touch { byte: Int, role: Role }

// The reads of one element, or its writes.
pub data Touches {
  variable: Variable,
  at: Map<PointId, Touch> = Map(),

  // These go from one touch to the next in its burst.
  gaps: List<(Address, Address)> = [],

  // The variable's indexed accesses that a loop steps through its bytes, and their innermost loops.
  in_loops: read Map<PointId, LoopId>,
}

// Touches are added in the order of their addresses.
pub fn Touches.add(edit self, point: PointId, address: Address, touch: Touch) {
  @at[point] = touch
  if touch.role.next is some(next) { @gaps.push((address, next)) }
}

pub fn Touches.is_in_gap(self, address: Address) -> Bool {
  after = @gaps.partition_point(((first, _)) => first < address)
  @gaps.get(after - 1) is some((_, next)) and address < next
}

pub data Course {
  // The touches that can leave an access open, and the bytes that it's sure to have by then.
  so_far: Map<PointId, BitSet> = Map(),

  // The touches and calls that no open access comes to, and the calls that none comes out of.
  closed_before: Set<PointId> = Set(),
  closed_after: Set<PointId> = Set(),

  // The touches that carry on an access, although the rest of their burst repeats a byte of it.
  overruled: Set<PointId> = Set(),

  // The calls that an open access outlasts, whatever they touch. Without a walk, bursts decide.
  outlasted: Set<PointId>? = none,
}

// Whether a touch can carry on an access that has these bytes.
pub fn Course.continues(self, point: PointId, touch: Touch, so_far: BitSet) -> Bool {
  if @closed_before.has(point) { return false }
  if @overruled.has(point) { not so_far.has(touch.byte) } else { touch.role.continues(so_far) }
}

pub fn Course.outlasts(self, touches: Touches, call: PointId, address: Address) -> Bool {
  if @outlasted is some(calls) { calls.has(call) } else { touches.is_in_gap(address) }
}

pub fn chart(firmware: Firmware, inlets: Inlets, touches: Touches) -> Course {
  // Nearly all code is of this kind, and a walk would find nothing more.
  is_settled = touches.at.all((_, touch) => {
    touch.role.next is not none or touch.role.so_far.count() == touches.variable.size
  })

  is_one_byte = Set.of(touches.at.map((_, touch) => touch.byte)).size == 1
  if is_settled or is_one_byte { return by_bursts(touches) }
  by_paths(firmware, inlets, touches) catch _ { by_bursts(touches) }
}

pub fn by_bursts(touches: Touches) -> Course {
  var course = Course {}
  for point, touch in touches.at {
    if touch.role.so_far.count() < touches.variable.size {
      course.so_far[point] = touch.role.so_far
    }
  }

  course
}

// Returns the touches and the calls that can come next after a loop's access, and begin one that's
// left unfinished.
pub fn lone_starts(firmware: Firmware, inlets: Inlets, touches: Touches) -> List<PointId> {
  lone_by_paths(firmware, inlets, touches) catch _ {
    firmware.flow.with_calls_to(touches.at.filter_map((point, touch) => {
      in_burst = touch.role.so_far.count() + touch.role.to_come.count() - 1
      if in_burst < touches.variable.size { point } else { none }
    }))
  }
}

fn lone_by_paths(firmware: Firmware, inlets: Inlets, touches: Touches) -> List<PointId> {
  flow = firmware.flow
  ground = Ground.of(firmware, touches)
  var judge = Judge { ground, inlets }, onward = Walk(), finishing = Walk(), lone = List<PointId>()
  for access, _ in touches.in_loops {
    _ = onward.rejects_from(flow, access, :idle, (start, _) => {
      if not ground.is_event(start) { return :pass }
      is_lone = finishing.rejects_from(flow, start, :idle, (point, progress) => {
        judge.to_finish(point, progress)
      })

      if is_lone { lone.push(start) }
      touch = ground.touch_at(start) else return :enter
      if is_lone and touch.role.next is not none { :pass } else { :stop }
    })
  }

  lone
}

// The code that can touch the element.
type Ground {
  firmware: read Firmware,
  touches: read Touches,
  routines: Set<RoutineId>,  // Each comes after those that it calls, unless they call it too.

  // These make whole accesses and nothing else, so they take no part in their callers'.
  self_contained: Set<RoutineId> = Set(),
}

fn Ground.of(firmware: Firmware, touches: Touches) -> Ground {
  flow = firmware.flow
  routines = flow.routines_reaching(touches.at.keys() + touches.in_loops.keys()).keys()
  calls = routines.flat_map(callee => {
    flow.routines[callee].call_sites.map(call => (flow.points[call].routine, callee))
  })

  in_order = graph.strongly_connected_components(routines, calls).flat_map(cycle => cycle)
  var ground = Ground { firmware, touches, routines: Set.of(in_order) }
  var walk = Walk(), ragged = Set<RoutineId>()
  for routine in in_order {
    is_ragged = ragged.has(routine) or walk.rejects_in(flow, routine, :idle, (point, progress) => {
      ground.strictly(point, progress, looks_on: true)
    })

    if is_ragged {
      for call in flow.routines[routine].call_sites { ragged.add(flow.points[call].routine) }
    } else if not walk.leaves_open(routine, :idle) {
      ground.self_contained.add(routine)
    }
  }

  ground
}

fn Ground.touch_at(self, point: PointId) -> read Touch? {
  if not @firmware.accesses.is_of(point, @touches.variable.address) { return none }
  @touches.at.get(point)
}

fn Ground.is_loop_access(self, point: PointId) -> Bool {
  @firmware.accesses.is_of(point, @touches.variable.address) and @touches.in_loops.has(point)
}

// Returns the subroutine that's called here, if it can touch the element.
fn Ground.callee_at(self, point: PointId) -> RoutineId? {
  callee = try @firmware.flow.points[point].callee
  if @routines.has(callee) { callee } else { none }
}

fn Ground.is_in_gap(self, point: PointId) -> Bool {
  @touches.is_in_gap(@firmware.flow.points[point].address)
}

fn Ground.is_event(self, point: PointId) -> Bool {
  @touch_at(point) is not none or @callee_at(point) is not none
}

// The move at anything but a touch, for a rule that looks ahead. It rejects an access that's still
// open when its runner ends.
fn Ground.between_touches(self, id: PointId, progress: Progress) -> Move {
  if @callee_at(id) is some(callee) {
    return if @self_contained.has(callee) { :pass } else { :enter }
  }

  point = @firmware.flow.points[id]
  is_end =
    point.instruction is :ret and @firmware.flow.routines[point.routine].call_sites.is_empty()
  if is_end and progress is :open(_) { :reject } else { :pass }
}

fn bytes_of(progress: Progress) -> BitSet {
  if progress is :open(key) { BitSet.of_words(key) } else { BitSet() }
}

fn Ground.after(self, take so_far: BitSet, touch: Touch) -> Progress {
  so_far.add(touch.byte)
  if so_far.count() == @touches.variable.size {
    :finished(touch.byte)
  } else {
    :open(copy so_far.key())
  }
}

// The rule that each byte carries on the access before it, and no access is left unfinished. Unless
// it `looks_on`, a path is left where what follows can't have belonged to a finished access.
fn Ground.strictly(self, point: PointId, progress: Progress, looks_on: Bool) -> Move {
  if @firmware.loops.begins_endless(point) and progress is not :idle {
    return if progress is :open(_) { :reject } else { :stop }
  }

  if @is_loop_access(point) {
    return if progress is :finished(_) { :stop } else { :reject }
  }

  touch = @touch_at(point) else return @between_touches(point, progress)
  if progress == :finished(touch.byte) { return :stop }
  so_far = bytes_of(progress)
  if so_far.has(touch.byte) { return :reject }
  after = @after(so_far, touch)
  :become(if looks_on and after is :finished(_) { :idle } else { after })
}

// Says whether a touch carries on the access before it.
type Judge { ground: read Ground, inlets: read Inlets, ahead: Walk = Walk() }

// A burst keeps its bytes together, as in "high, low, high", unless sharing them out makes every
// access whole, as in "high, low, high, low", or the code itself parts them.
fn Judge.continues(edit self, point: PointId, touch: Touch, so_far: BitSet) -> Bool {
  if so_far.has(touch.byte) { return false }
  touch.role.continues(so_far)
    or @ground.self_contained.has(@ground.firmware.flow.points[point].routine)
    or @comes_out_whole(point, :open(copy so_far.key()))
    or (@is_enabled_before_repeat(point, so_far) and @is_led_into(point))
}

// Whether an `ei` or a `restore` comes after this touch, before one of these bytes comes again.
fn Judge.is_enabled_before_repeat(self, start: PointId, so_far: BitSet) -> Bool {
  flow = @ground.firmware.flow
  var point = start
  while flow.only_after(point) is some(next) {
    if flow.points[next].instruction is :enable(_) | :restore { return true }
    if @ground.touch_at(next) is some(touch) and so_far.has(touch.byte) { return false }
    point = next
  }

  false
}

// Whether a call or a branch leads straight into this touch, with no `di` to mark a new beginning.
// If the bursts were cut between this touch and the last, they've already gone by which are
// closest.
fn Judge.is_led_into(self, start: PointId) -> Bool {
  flow = @ground.firmware.flow
  address = flow.points[start].address
  marks = flow.routines[flow.points[start].routine].points.filter(id => {
    flow.points[id].address < address
      and (flow.points[id].instruction is :disable(_) or @ground.is_event(id))
  })

  last = marks.max_by(id => flow.points[id].address) else return true
  touch = @ground.touch_at(last) else return flow.points[last].callee is not none
  touch.role.next == address or not @inlets.is_one_way(flow.points[last].address, address)
}

fn Judge.comes_out_whole(edit self, start: PointId, progress: Progress) -> Bool {
  ground = @ground
  not @ahead.rejects_from(ground.firmware.flow, start, progress, (point, reached) => {
    ground.strictly(point, reached, looks_on: false)
  })
}

// The rule that follows one access, and rejects it if it's left unfinished.
fn Judge.to_finish(edit self, point: PointId, progress: Progress) -> Move {
  if @ground.firmware.loops.begins_endless(point) and progress is :open(_) { return :reject }
  if @ground.is_loop_access(point) {
    return if progress is :open(_) { :reject } else { :stop }
  }

  touch = @ground.touch_at(point) else return @ground.between_touches(point, progress)
  so_far = bytes_of(progress)
  if not @continues(point, touch, so_far) { return :reject }
  after = @ground.after(so_far, touch)
  if after is :finished(_) { :stop } else { :become(after) }
}

// Notes what happens to the accesses on every path from a vector.
type Charter {
  ground: read Ground,
  judge: Judge,
  finishing: Walk = Walk(),
  so_far: Map<PointId, BitSet> = Map(),
  open_before: Set<PointId> = Set(),
  overruled: Set<PointId> = Set(),
  outlasted: Set<PointId> = Set(),
  calls: List<(PointId, RoutineId, Progress)> = [],
}

fn by_paths(firmware: Firmware, inlets: Inlets, touches: Touches) -> Course {
  ground = Ground.of(firmware, touches)
  var charter = Charter { ground, judge: Judge { ground, inlets } }, walk = Walk()
  for runner in firmware.flow.runners {
    if not ground.routines.has(runner.routine) { continue }
    _ = walk.rejects_in(firmware.flow, runner.routine, :idle, (point, progress) => {
      charter.step(point, progress)
    })
  }

  calls = Set.of(charter.calls.map(((call, _, _)) => call))
  var closed_after = copy calls
  for (call, callee, progress) in charter.calls {
    if walk.leaves_open(callee, progress) { _ = closed_after.swap_remove(call) }
  }

  Course {
    so_far: charter.so_far,
    closed_before: Set.of(touches.at.keys()).union(calls).difference(charter.open_before),
    closed_after,
    overruled: charter.overruled,
    outlasted: charter.outlasted,
  }
}

fn Charter.step(edit self, point: PointId, progress: Progress) -> Move {
  // A stray byte would otherwise put a main loop's whole accesses out of step for good.
  is_carried_round = progress is :open(_) and @ground.firmware.loops.begins_endless(point)
  if is_carried_round and @judge.comes_out_whole(point, :idle) { return :restart }

  if @ground.callee_at(point) is some(callee) { return @step_call(point, callee, progress) }

  // A loop takes in the bytes before it, and they're over when it is.
  if @ground.is_loop_access(point) and not @ground.is_in_gap(point) { return :become(:idle) }
  touch = @ground.touch_at(point) else return :pass
  var so_far = bytes_of(progress)
  if progress is :open(_) { @open_before.add(point) }
  if not @judge.continues(point, touch, so_far) { so_far.clear() }
  if not touch.role.continues(so_far) { @overruled.add(point) }

  after = @ground.after(so_far, touch)
  if after is :finished(_) { return :become(:idle) }
  bytes = bytes_of(after)
  @so_far.get_or_insert(point, bytes).retain_all(bytes)
  :become(after)
}

fn Charter.step_call(edit self, call: PointId, callee: RoutineId, progress: Progress) -> Move {
  flow = @ground.firmware.flow
  is_self_contained = @ground.self_contained.has(callee)
  inner: Progress = if is_self_contained { :idle } else { progress }
  @calls.push((call, callee, inner))
  if progress is not :open(_) { return :enter }
  @open_before.add(call)

  // A burst isn't broken off by a subroutine that begins an access of its own.
  outlasts = is_self_contained
    or (@ground.is_in_gap(call)
      and @finishing.rejects_in(flow, callee, progress, (point, reached) => {
        @judge.to_finish(point, reached)
      }))

  if not outlasts { return :enter }
  @outlasted.add(call)
  :visit(inner)
}
