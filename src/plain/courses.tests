// Works out where the accesses to one element begin and end, by counting its bytes along each path.
import bitset { BitSet }
import /src/inputs/isa { Address }
import ./bursts { Inlets }
import ./firmware { Firmware }
import ./flow { PointId, RoutineId }
import ./pairing { Ground, Judge, Touch, Touches, bytes_of }
import ./walks { Move, Progress, Walk }

pub data Course {
  // The touches that can leave an access open, and the bytes that it's sure to have by then.
  so_far: Map<PointId, BitSet> = Map(),

  // The touches and calls that no open access comes to, and the calls that none comes out of.
  closed_before: Set<PointId> = Set(),
  closed_after: Set<PointId> = Set(),

  // The touches that carry on an access, although the rest of their burst repeats a byte of it.
  overruled: Set<PointId> = Set(),

  // The calls that an open access outlasts, whatever they touch. Without a walk, bursts decide.
  outlasted: Set<PointId>? = none,
}

// Whether a touch can carry on an access that has these bytes.
pub fn Course.continues(self, point: PointId, touch: Touch, so_far: BitSet) -> Bool {
  if @closed_before.has(point) { return false }
  if @overruled.has(point) { not so_far.has(touch.byte) } else { touch.role.continues(so_far) }
}

pub fn Course.outlasts(self, touches: Touches, call: PointId, address: Address) -> Bool {
  if @outlasted is some(calls) { calls.has(call) } else { touches.is_in_gap(address) }
}

pub fn chart(firmware: Firmware, inlets: Inlets, touches: Touches) -> Course {
  // A walk would find nothing more if each burst is whole, as most are, or if none can be.
  is_settled = touches.at.all((_, touch) => touch.role.is_whole)
  is_one_byte = Set.of(touches.at.map((_, touch) => touch.byte)).size == 1
  if is_settled or is_one_byte { return by_bursts(touches) }
  by_paths(firmware, inlets, touches)
}

pub fn by_bursts(touches: Touches) -> Course {
  var course = Course {}
  for point, touch in touches.at {
    if touch.role.so_far.count() < touches.variable.size {
      course.so_far[point] = touch.role.so_far
    }
  }

  course
}

// Notes what happens to the accesses on every path from a vector.
type Charter {
  ground: read Ground,
  judge: Judge,
  finishing: Walk = Walk(),
  so_far: Map<PointId, BitSet> = Map(),
  open_before: Set<PointId> = Set(),
  overruled: Set<PointId> = Set(),
  outlasted: Set<PointId> = Set(),
  calls: List<(PointId, RoutineId, Progress)> = [],
}

fn by_paths(firmware: Firmware, inlets: Inlets, touches: Touches) -> Course {
  ground = Ground.of(firmware, touches)
  var charter = Charter { ground, judge: Judge(ground, inlets) }, walk = Walk()
  for runner in firmware.flow.runners {
    if not ground.routines.has(runner.routine) { continue }
    _ = walk.rejects_in(firmware.flow, runner.routine, :idle, (point, progress) => {
      charter.step(point, progress)
    })
  }

  calls = Set.of(charter.calls.map(((call, _, _)) => call))
  var closed_after = copy calls
  for (call, callee, progress) in charter.calls {
    if walk.leaves_open(callee, progress) { _ = closed_after.swap_remove(call) }
  }

  Course {
    so_far: charter.so_far,
    closed_before: Set.of(touches.at.keys()).union(calls).difference(charter.open_before),
    closed_after,
    overruled: charter.overruled,
    outlasted: charter.outlasted,
  }
}

fn Charter.step(edit self, point: PointId, progress: Progress) -> Move {
  if progress is not :open(_) { return @carry_on(point, progress) }

  // A stray byte would otherwise put a main loop's whole accesses out of step for good.
  is_carried_round = @ground.firmware.loops.begins_endless(point)
  if is_carried_round and @judge.comes_out_whole(point, :idle) { return :restart }

  move = @carry_on(point, progress)
  is_doubtful = move is :enter | :become(_)
    and @ground.is_event(point)
    and @judge.may_begin_anew(point, progress)
  if is_doubtful { :fork(move) } else { move }
}

fn Charter.carry_on(edit self, point: PointId, progress: Progress) -> Move {
  if @ground.callee_at(point) is some(callee) { return @step_call(point, callee, progress) }

  // A loop takes in the bytes before it, and they're over when it is.
  if @ground.is_loop_access(point) and not @ground.is_in_gap(point) { return :become(:idle) }
  touch = @ground.touch_at(point) else return :pass
  var so_far = bytes_of(progress)
  if progress is :open(_) { @open_before.add(point) }
  if not @judge.continues(point, touch, so_far) { so_far.clear() }
  if not touch.role.continues(so_far) { @overruled.add(point) }

  after = @ground.after(so_far, touch)
  if after is :finished(_) { return :become(:idle) }
  bytes = bytes_of(after)
  @so_far.get_or_insert(point, bytes).retain_all(bytes)
  :become(after)
}

fn Charter.step_call(edit self, call: PointId, callee: RoutineId, progress: Progress) -> Move {
  flow = @ground.firmware.flow
  is_self_contained = @ground.self_contained.has(callee)
  inner: Progress = if is_self_contained { :idle } else { progress }
  @calls.push((call, callee, inner))
  if progress is not :open(_) { return :enter }
  @open_before.add(call)
  @judge.check_call(call, progress)

  // A burst isn't broken off by a subroutine that begins an access of its own.
  outlasts = is_self_contained
    or (@ground.is_in_gap(call)
      and @finishing.rejects_in(flow, callee, progress, (point, reached) => {
        @judge.to_finish(point, reached)
      }))

  if not outlasts { return :enter }
  @outlasted.add(call)
  :visit(inner)
}
