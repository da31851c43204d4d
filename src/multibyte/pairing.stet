// Decides whether a byte carries on the access before it, by looking at the paths ahead.
//
// Bursts only know the code in address order, so they can't tell that a byte finishes an access
// which began in another branch or another subroutine. Here an access is finished once it has
// touched every byte, and the bursts only settle what can be told in more than one way.
part stops

import graph
import ../code/flow { BlockId, Flow, PointId }
import ../inputs/isa { Address }
import ../sets/marks
import ./bytesets { ByteSet, ByteSets }
import ./routes { Leg, LegId }
import ./terrain { Ground }
import ./touches { Touch }
import ./walks { Move, Progress, Question, Walk, idle }

fn is_disable(flow: Flow, point: PointId) -> Bool {
  flow.word(point).opcode() == isa.disable_opcode
}

fn may_enable(flow: Flow, point: PointId) -> Bool { flow.word(point).may_enable() }

// Returns the wanted point that's nearest before this one in its routine, by address.
fn last_before(flow: Flow, start: PointId, is_wanted: fn(PointId) -> Bool) -> PointId? {
  (first, end) = flow.points_of(flow.routine_of(start))
  var nearest: PointId? = none
  for point in reverse first..(if flow.is_tidy { start } else { end }) {
    if flow.address(point) >= flow.address(start) or not is_wanted(point) { continue }
    if flow.is_tidy { return point }
    if nearest is some(other) and flow.address(other) > flow.address(point) { continue }
    nearest = point
  }

  nearest
}

fn last_event_or_disable(ground: Ground, start: PointId) -> PointId? {
  flow = ground.firmware.flow
  last_before(flow, start, point => ground.is_event(point) or is_disable(flow, point))
}

// Goes forward in a routine, taking no conditional jump, to the next touch or call of one. It's
// returned with whether an `ei` or a `restore` came first.
fn next_event(ground: Ground, start: PointId) -> (PointId, Bool)? {
  flow = ground.firmware.flow
  var block = flow.block_of(start), point = start + 1, is_enabled = false
  loop {
    end = flow.blocks[block].last + 1
    event =
      marks.first_bit(point, end, index => ground.events().word(index), at => ground.is_event(at))
    flow.switches.each_in(point, event, at => if may_enable(flow, at) { is_enabled = true })
    if event < end { return (event, is_enabled) }
    block = try flow.onward.successors(block).first()
    point = flow.blocks[block].first
    if flow.address(point) <= flow.address(end - 1) { return none }
  }
}

// Says whether a touch carries on the access before it.
pub type Judge { pub sets: ByteSets = ByteSets(), ahead: Walk, beyond: Walk, unstopped: Walk }

pub fn Judge.new(flow: Flow) -> Judge {
  Judge { ahead: Walk(flow), beyond: Walk(flow), unstopped: Walk(flow, asks_at_branches: true) }
}

pub fn Judge.clear(edit self) {
  @ahead.clear()
  @beyond.clear()
  @unstopped.clear()
}

pub data TangledCall { address: Address }

// Fails if an access is open at a call into tangled recursion, and could be carried on after it.
// There's then no telling whether the bytes inside the call are part of that access.
pub fn Judge.check_call(edit self, ground: Ground, leg: Leg, progress: Progress) {
  check_call(ground, @sets, edit @beyond, leg, progress)
}

fn check_call(ground: Ground, sets: ByteSets, edit beyond: Walk, call: Leg, progress: Progress) {
  is_tangled = call.ending is :call(callee) and ground.is_tangled(callee)
  if not is_tangled or not progress.is_open() or call.is_dead_end() { return }
  flow = ground.firmware.flow
  question = beyond.from_leg(flow, ground.route(), call.next, progress)
  if beyond.rejects(
    flow,
    ground.route(),
    question,
    (leg, open) => to_next_byte(ground, sets, leg, open),
  ) {
    fail TangledCall { address: flow.address(call.point) }
  }
}

// The rule that rejects an access if it could be carried on, were any tangled routines
// self-contained.
fn to_next_byte(ground: Ground, sets: ByteSets, leg: Leg, progress: Progress) -> Move {
  if leg.ending is :call(callee) and not ground.is_self_contained(callee) {
    return if ground.is_tangled(callee) { :visit(progress) } else { :enter }
  }

  // A whole burst that began with these bytes finishes its own access, whatever it has called.
  touch = ground.touch_at(leg.point) else return :pass
  so_far = progress.so_far()
  is_the_rest = touch.role.continues(sets, so_far)
    and sets.count(so_far) + sets.count(touch.role.to_come) == sets.size
  if touch.role.is_whole and is_the_rest { return :stop }

  // Any other leaves the same bytes to come however it's shared out, unless it's left early.
  flow = ground.firmware.flow
  block_end = flow.address(flow.blocks[flow.block_of(leg.point)].last)
  if touch.role.is_whole and (touch.role.next else block_end) <= block_end { return :pass }
  if sets.has(so_far, touch.byte) { :stop } else { :reject }
}

// A burst keeps its bytes together, as in "high, low, high", unless sharing them out makes every
// access whole, as in "high, low, high, low", or the code itself parts them.
pub fn Judge.continues(edit self, ground: Ground, touch: Touch, so_far: ByteSet) -> Bool {
  if @sets.has(so_far, touch.byte) { return false }
  touch.role.continues(@sets, so_far)
    or @comes_out_whole(ground, touch.point, Progress.open(so_far))
    or (@is_enabled_before_repeat(ground, touch.point, so_far) and is_led_into(ground, touch))
    or @is_whole_but_for_stops(ground, touch.point, Progress.open(so_far))
}

// Whether an `ei` or a `restore` comes after this touch, before one of these bytes comes again.
fn Judge.is_enabled_before_repeat(self, ground: Ground, start: PointId, so_far: ByteSet) -> Bool {
  flow = ground.firmware.flow
  for point in start + 1..=flow.blocks[flow.block_of(start)].last {
    if may_enable(flow, point) { return true }
    if ground.touch_at(point) is some(touch) and @sets.has(so_far, touch.byte) { return false }
  }

  false
}

// Whether a call or a branch leads straight into this touch, with no `di` to mark a new beginning.
// If the last touch is in the same straight run, the bursts have already paired the closest.
fn is_led_into(ground: Ground, touch: Touch) -> Bool {
  last = last_event_or_disable(ground, touch.point) else return true
  previous = ground.touch_at(last) else return ground.firmware.flow.calls.has(last)
  previous.role.next == touch.address
    or not ground.firmware.inlets.is_one_way(previous.address, touch.address)
}

// Whether this touch or call may as well begin an access, as the middle of "high, low, high" may if
// it's closer to the third. Outside one burst, distance is too rough a guide to rule out either.
pub fn Judge.may_begin_anew(edit self, ground: Ground, start: PointId, progress: Progress) -> Bool {
  flow = ground.firmware.flow
  if ground.callee_at(start) is some(callee) and ground.is_ragged(callee) { return false }
  if ground.touch_at(start) is some(touch) {
    if touch.role.is_whole or @sets.count(touch.role.so_far) > 1 { return false }
  }

  (next, is_enabled_between) = next_event(ground, start) else return false
  if @comes_out_whole(ground, start, progress) or not @comes_out_whole(ground, start, idle) {
    return false
  }

  follows_disable = last_event_or_disable(ground, start) is some(last) and is_disable(flow, last)
  if is_enabled_between and not follows_disable { return false }
  previous = last_before(flow, start, point => ground.is_event(point)) else return true
  address = Int(flow.address(start))
  flow.address(next) - address < address - flow.address(previous)
}

pub fn Judge.comes_out_whole(
  edit self,
  ground: Ground,
  start: PointId,
  progress: Progress,
) -> Bool {
  question = @ahead.from_event(ground.firmware.flow, ground.route(), start, progress)
  not @ahead.rejects(ground.firmware.flow, ground.route(), question, (leg, reached) => {
    check_call(ground, @sets, edit @beyond, leg, reached)
    ground.strictly(edit @sets, leg, reached, looks_on: false)
  })
}

// Follows one access, and returns whether it can be left unfinished.
pub fn Judge.leaves_unfinished(
  edit self,
  ground: Ground,
  edit finishing: Walk,
  question: Question,
) -> Bool {
  finishing.rejects(
    ground.firmware.flow,
    ground.route(),
    question,
    (leg, progress) => @to_finish(ground, leg, progress),
  )
}

inline fn Judge.to_finish(edit self, ground: Ground, leg: Leg, progress: Progress) -> Move {
  if ground.cuts_off(leg, progress) { return :reject }
  if leg.ending is not :other_event { return ground.between_touches(leg, progress) }
  touch = ground.access_at(leg.point) else return :pass
  if touch.in_loop is not none {
    return if progress.is_open() { :reject } else { :stop }
  }

  if not ground.touches.owns(touch) { return :pass }
  if not @continues(ground, touch, progress.so_far()) { return :reject }
  after = terrain.after(edit @sets, progress.so_far(), touch)
  if after.is_finished() { :stop } else { :become(after) }
}

// Returns the touches and the calls that can come next after a loop's access, and begin one that's
// left unfinished.
pub fn Judge.lone_starts(
  edit self,
  ground: Ground,
  edit onward: Walk,
  edit finishing: Walk,
) -> List<PointId> {
  flow = ground.firmware.flow
  @clear()
  onward.clear(can_reject: false)
  finishing.clear()
  var lone = List<PointId>()
  for access in ground.touches.all {
    if access.in_loop is none { continue }
    after_loop = onward.from_event(flow, ground.route(), access.point, idle)
    _ = onward.rejects(ground.firmware.flow, ground.route(), after_loop, (leg, _) => {
      start = leg.point
      if leg.ending is not :call(_) and not ground.is_event(start) { return :pass }
      question = finishing.from_event(flow, ground.route(), start, idle)
      is_lone = @leaves_unfinished(ground, edit finishing, question)
      if is_lone { lone.push(start) }
      touch = ground.touch_at(start) else return :enter
      if is_lone and touch.role.next is not none { :pass } else { :stop }
    })
  }

  lone
}
