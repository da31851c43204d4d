// Works out where the accesses to one element begin and end, by counting its bytes along each path.
import ../code/flow { Flow, PointId, RoutineId }
import ../sets/marks { Marks }
import ./bytesets { ByteSet, ByteSets }
import ./pairing { Judge }
import ./routes { Leg }
import ./terrain { Ground }
import ./touches { Touch, Touches }
import ./walks { Move, Progress, Walk, idle }

// A touch that can leave an access open, and the bytes that the access is sure to have by then.
pub data Opening { position: u32, so_far: ByteSet }

pub type Course {
  pub readonly openings: List<Opening> = [],
  opening_of: List<u32?> = [],  // for each touch

  // Unless the paths were walked, bursts decide, and the marks mean nothing.
  is_walked: Bool = false,
  visits: List<(PointId, Progress)> = [],  // the calls that are outlasted, and what enters them
  events: Marks,                           // The walk comes to each call among these.
  open_before: Marks,                      // the touches and calls that an open access comes to
  open_after: Marks,                       // the calls that one comes out of

  // The touches that carry on an access, although the rest of their burst repeats a byte of it, and
  // the calls that an open access outlasts, whatever they touch.
  exceptions: Marks,
}

pub fn Course.new(flow: Flow) -> Course {
  none_yet = Marks(flow.points.size)
  Course { events: none_yet, open_before: none_yet, open_after: none_yet, exceptions: none_yet }
}

// Whether a touch of any element can carry on an access that has these bytes.
pub fn Course.continues(
  self,
  sets: ByteSets,
  touches: Touches,
  touch: Touch,
  so_far: ByteSet,
) -> Bool {
  if @is_walked and touches.owns(touch) {
    if not @open_before.has(touch.point) { return false }
    if @exceptions.has(touch.point) { return not sets.has(so_far, touch.byte) }
  }

  touch.role.continues(sets, so_far)
}

pub fn Course.outlasts(self, flow: Flow, touches: Touches, call: PointId) -> Bool {
  if @is_walked { @exceptions.has(call) } else { touches.is_in_gap(flow.address(call)) }
}

pub fn Course.is_closed_before(self, call: PointId) -> Bool {
  @is_walked and @events.has(call) and not @open_before.has(call)
}

pub fn Course.is_closed_after(self, call: PointId) -> Bool {
  @is_walked and @events.has(call) and not @open_after.has(call)
}

// A walk would find nothing more if each burst is whole, as most are, or if none can be. Two
// accesses with one index register needn't be to one element, so paths can't tell more about those.
pub fn needs_walk(touches: Touches) -> Bool {
  if touches.element.index is not none { return false }
  ragged = touches.all.first_where(touch => touches.owns(touch) and not touch.role.is_whole)
    else return false
  touches.all.any(touch => touches.owns(touch) and touch.byte != ragged.byte)
}

pub fn Course.follow_bursts(edit self, sets: ByteSets, touches: Touches) {
  @is_walked = false
  @openings.clear()
  for position, touch in touches.all {
    if touches.owns(touch) and not sets.is_full(touch.role.so_far) {
      @openings.push(Opening { position: u32(position), so_far: touch.role.so_far })
    }
  }
}

// Notes what happens to the accesses on every path from a vector.
pub fn Course.follow_paths(
  edit self,
  ground: Ground,
  edit judge: Judge,
  edit walk: Walk,
  edit finishing: Walk,
) {
  flow = ground.firmware.flow
  @clear(ground.touches)
  judge.clear()
  @events = ground.events()
  for head in ground.firmware.loops.endless_heads {
    if not ground.is_event(head) { @events.remove(head) }
  }

  walk.clear(can_reject: false)
  finishing.clear()
  for runner in flow.runners {
    if not ground.can_touch(runner.routine) { continue }
    question = walk.in_routine(flow, ground.route(), runner.routine, idle)
    _ = walk.rejects(flow, ground.route(), question, (leg, progress) => {
      // Most moves are these two, so they're kept clear of the rest.
      if leg.ending is :return_from(_) { return :pass }
      if progress == idle and leg.ending is :call(_) { return :enter }
      @step(ground, edit judge, edit finishing, leg, progress)
    })
  }

  walk.each_call_left_open(ground.route(), call => { @open_after.add(call) })
  for (call, progress) in @visits {
    if flow.callee(call) is some(callee) and walk.leaves_open(callee, progress) {
      @open_after.add(call)
    }
  }
}

fn Course.clear(edit self, touches: Touches) {
  @is_walked = true
  @openings.clear()
  @opening_of.clear()
  @opening_of.grow_by(touches.all.size, none)
  @visits.clear()
  @open_before.clear()
  @open_after.clear()
  @exceptions.clear()
}

fn Course.step(
  edit self,
  ground: Ground,
  edit judge: Judge,
  edit finishing: Walk,
  leg: Leg,
  progress: Progress,
) -> Move {
  point = leg.point

  // A stray byte would otherwise put a main loop's whole accesses out of step for good.
  is_carried_round = progress.is_open() and leg.begins_endless
  if is_carried_round and judge.comes_out_whole(ground, point, idle) { return :restart }

  move = if leg.ending is :call(callee) {
    judge.check_call(ground, leg, progress)
    outlasts = progress.is_open()
      and is_outlasted(ground, edit judge, edit finishing, point, callee, progress)
    @step_call(point, progress, ground.is_self_contained(callee), outlasts)
  } else {
    position = ground.touches.position(ground.firmware, point) else return :pass
    @step_touch(ground, edit judge, position, progress)
  }

  is_doubtful = progress.is_open()
    and move is :enter | :become(_)
    and (move is :enter or ground.is_event(point))
    and judge.may_begin_anew(ground, point, progress)
  if not is_doubtful { move } else if move is :become(after) { :fork_as(after) } else { :fork_into }
}

fn Course.step_touch(
  edit self,
  ground: Ground,
  edit judge: Judge,
  position: u32,
  progress: Progress,
) -> Move {
  touch = ground.touches.all[position]

  // A loop takes in the bytes before it, and they're over when it is.
  if touch.in_loop is not none and not ground.is_in_gap(touch.point) { return :become(idle) }
  if not ground.touches.owns(touch) { return :pass }
  var so_far = progress.so_far()
  if progress.is_open() {
    @open_before.add(touch.point)
    if not judge.continues(ground, touch, so_far) { so_far = bytesets.empty }
    if not touch.role.continues(judge.sets, so_far) { @exceptions.add(touch.point) }
  }

  after = terrain.after(edit judge.sets, so_far, touch)
  if after.is_finished() { return :become(idle) }
  if @opening_of[position] is some(known) {
    @openings[known].so_far = judge.sets.common(@openings[known].so_far, after.so_far())
  } else {
    @opening_of[position] = u32(@openings.size)
    @openings.push(Opening { position, so_far: after.so_far() })
  }

  :become(after)
}

// A burst isn't broken off by a subroutine that begins an access of its own.
fn is_outlasted(
  ground: Ground,
  edit judge: Judge,
  edit finishing: Walk,
  call: PointId,
  callee: RoutineId,
  progress: Progress,
) -> Bool {
  if ground.is_self_contained(callee) { return true }
  if not ground.is_in_gap(call) { return false }
  question = finishing.in_routine(ground.firmware.flow, ground.route(), callee, progress)
  judge.leaves_unfinished(ground, edit finishing, question)
}

fn Course.step_call(
  edit self,
  call: PointId,
  progress: Progress,
  is_self_contained: Bool,
  outlasts: Bool,
) -> Move {
  inner = if is_self_contained { idle } else { progress }
  if progress.is_open() { @open_before.add(call) }
  if not outlasts { return :enter }
  @exceptions.add(call)
  @visits.push((call, inner))
  :visit(inner)
}
