// The code that can touch one element, and what each routine in it does with its accesses.
import graph
import ../code/firmware { Firmware }
import ../code/flow { Flow, PointId, RoutineId }
import ../sets/marks { Marks }
import ./bytesets { ByteSet, ByteSets }
import ./routes { Leg, Route }
import ./touches { Touch, Touches }
import ./walks { Move, Progress, Walk, idle }

type Standing =
  | outside  // It can't touch the element.
  | passive  // It has no touches, and so far all that it calls is self-contained.
  | active   // It has yet to be judged, or it isn't self-contained.
  // It makes whole accesses and nothing else, so it takes no part in its callers'.
  | self_contained

pub type Terrain {
  routines: List<RoutineId> = [],  // These are the ones that aren't outside, nearest first.
  standings: List<Standing>,
  ragged: Marks,   // These break off an access, or have a loop's, or call a routine that does.
  doomed: Marks,   // These have a touch, or a call of one, after which they go on and never return.
  tangled: Marks,  // These lead into recursion in which no routine is known to be self-contained.

  // The touches, the loops' accesses, the calls that lead to either, and the heads of endless
  // loops.
  events: Marks,
  cycles: Marks,

  // A rule that looks ahead never enters a passive routine, so those are only routed on request.
  route: Route,
  unrouted: List<RoutineId> = [],

  trial: Walk?,  // What this learns only holds while some routines are presumed whole.
}

pub fn Terrain.new(flow: Flow) -> Terrain {
  Terrain {
    standings: List.filled(flow.routines.size, Standing.outside),
    ragged: Marks(flow.routines.size),
    doomed: Marks(flow.routines.size),
    tangled: Marks(flow.routines.size),
    events: Marks(flow.points.size),
    cycles: Marks(flow.cycles.count),
    route: Route(flow),
    trial: none,
  }
}

// Maps the code for the element that's being looked at.
pub fn Terrain.survey(
  edit self,
  firmware: Firmware,
  touches: Touches,
  edit sets: ByteSets,
  edit walk: Walk,
) {
  @mark(firmware, touches)
  is_done = @judge_quickly(firmware, touches, edit sets, edit walk) catch _ { false }
  if is_done { return @mark_tangles(firmware.flow) }

  // In a cycle, the order of judging can change the answers. It can also decide whether a walk gets
  // to where there are too many ways.
  @mark(firmware, touches)
  for routine in copy @routines { @add_to_route(firmware, routine) }
  walk.clear()
  for cycle in cycles_among(firmware.flow, @routines) {
    @judge_cycle(firmware, touches, cycle, edit sets, edit walk)
  }

  @mark_tangles(firmware.flow)
}

// Only some choices of a cycle's routines are presumed whole. If none of those breaks the cycle,
// its routines and their callers may be self-contained though they don't seem so.
fn Terrain.mark_tangles(edit self, flow: Flow) {
  @tangled.clear()
  recursive = @routines.filter(routine => {
    @standings[routine] is :active and flow.callees.is_on_cycle(flow.cycles, routine)
  })

  if recursive.is_empty() { return }
  var due = cycles_among(flow, recursive).filter(cycle => is_recursive(flow, cycle)).flatten()
  while due.pop() is some(routine) {
    if @standings[routine] is :active and @tangled.add(routine) {
      due.extend(flow.callers.successors(routine))
    }
  }
}

pub fn Terrain.route_all(edit self, firmware: Firmware) {
  while @unrouted.pop() is some(routine) { @add_to_route(firmware, routine) }
}

fn Terrain.add_to_route(edit self, firmware: Firmware, routine: RoutineId) {
  @route.add(firmware, @events, routine, callee => @standings[callee] is not :outside)
}

fn Terrain.mark(edit self, firmware: Firmware, touches: Touches) {
  flow = firmware.flow
  for routine in @routines { @standings[routine] = :outside }
  @routines.clear()
  @ragged.clear()
  @doomed.clear()
  @events.clear()
  @route.clear(flow)
  @unrouted.clear()
  for head in firmware.loops.endless_heads { @events.add(head) }
  for touch in touches.all {
    if touches.owns(touch) { @add_event(flow, touch.point, :active) }
  }

  for touch in touches.all {
    if touch.in_loop is not none { @add_event(flow, touch.point, :active) }
  }

  var done = 0
  while done < @routines.size {
    for call in flow.routines[@routines[done]].call_sites { @add_event(flow, call, :passive) }
    done += 1
  }
}

inline fn Terrain.add_event(edit self, flow: Flow, point: PointId, standing: Standing) {
  @events.add(point)
  routine = flow.routine_of(point)
  if flow.is_doomed(point) { @doomed.add(routine) }
  if @standings[routine] is not :outside { return }
  @standings[routine] = standing
  @routines.push(routine)
}

// Judges each routine after those that it calls. Returns false if some of them call one another.
fn Terrain.judge_quickly(
  edit self,
  firmware: Firmware,
  touches: Touches,
  edit sets: ByteSets,
  edit walk: Walk,
) -> Bool {
  cycles = firmware.flow.cycles
  @cycles.clear()
  for routine in @routines {
    if not @cycles.add(cycles.labels[routine]) { return false }
  }

  walk.clear()
  end = u32(cycles.count)
  var cycle = @cycles.first_in(0, end)
  while cycle < end {
    routine = cycles.members(cycle)[0]
    if @standings[routine] is :passive {
      @standings[routine] = :self_contained
      @unrouted.push(routine)
    } else {
      @add_to_route(firmware, routine)
      @judge_cycle(firmware, touches, [routine], edit sets, edit walk)
    }

    cycle = @cycles.first_in(cycle + 1, end)
  }

  // If there's room for every way, there would have been in any order.
  _ = @rejects(firmware, touches, walks.the_rest, edit sets, edit walk)
  true
}

// A routine comes after those that it calls, unless they call it too.
fn cycles_among(flow: Flow, routines: [RoutineId]) -> List<List<RoutineId>> {
  members = Set.of(routines)
  var calls = List<(RoutineId, RoutineId)>()
  for callee in routines {
    for caller in flow.callers.successors(callee) {
      if members.has(caller) { calls.push((caller, callee)) }
    }
  }

  graph.strongly_connected_components(routines, calls)
}

fn is_recursive(flow: Flow, cycle: [RoutineId]) -> Bool {
  cycle.size > 1 or flow.callees.successors(cycle[0]).has(cycle[0])
}

// A routine can be whole though others in its cycle only have a part of its access. Trying each by
// itself takes a time that grows with the square of the cycle's size.
const max_small_cycle = 16

// Takes routines that call one another, or one that's in no cycle.
fn Terrain.judge_cycle(
  edit self,
  firmware: Firmware,
  touches: Touches,
  cycle: [RoutineId],
  edit sets: ByteSets,
  edit walk: Walk,
) {
  if is_recursive(firmware.flow, cycle) and not cycle.any(routine => @ragged.has(routine)) {
    if @presume_whole(firmware, touches, cycle, edit sets) { return }
    if 1 < cycle.size <= max_small_cycle {
      for routine in cycle { _ = @presume_whole(firmware, touches, [routine], edit sets) }
    }
  }

  for routine in cycle {
    if @standings[routine] is :self_contained { continue }
    @judge(firmware, touches, routine, edit sets, edit walk)
  }
}

// A recursive call between two bytes would seem to break their access off. So these routines are
// presumed to be self-contained, and stay so if they then make only whole accesses.
fn Terrain.presume_whole(
  edit self,
  firmware: Firmware,
  touches: Touches,
  routines: [RoutineId],
  edit sets: ByteSets,
) -> Bool {
  var trial = @trial.take() else Walk(firmware.flow)
  trial.clear()
  for routine in routines { @standings[routine] = :self_contained }
  are_whole = routines.all(routine => {
    question = trial.in_routine(firmware.flow, @route, routine, idle)
    not @rejects(firmware, touches, question, edit sets, edit trial)
  })

  @trial = trial
  if not are_whole {
    for routine in routines { @standings[routine] = :active }
  }

  are_whole
}

fn Terrain.judge(
  edit self,
  firmware: Firmware,
  touches: Touches,
  routine: RoutineId,
  edit sets: ByteSets,
  edit walk: Walk,
) {
  if not @ragged.has(routine) {
    question = walk.in_routine(firmware.flow, @route, routine, idle)
    if @rejects(firmware, touches, question, edit sets, edit walk) {
      @ragged.add(routine)
    } else if not walk.leaves_open(routine, idle) {
      @standings[routine] = :self_contained
      return
    }
  }

  for caller in firmware.flow.callers.successors(routine) {
    if @ragged.has(routine) { @ragged.add(caller) }
    if @standings[caller] is :passive { @standings[caller] = :active }
  }
}

fn Terrain.rejects(
  self,
  firmware: Firmware,
  touches: Touches,
  question: walks.Question,
  edit sets: ByteSets,
  edit walk: Walk,
) -> Bool {
  ground = Ground { firmware, touches, terrain: self }
  walk.rejects(firmware.flow, @route, question, (leg, progress) => {
    ground.strictly(edit sets, leg, progress, looks_on: true)
  })
}

// All that the rules for one element look at.
pub data Ground { firmware: read Firmware, touches: read Touches, terrain: read Terrain }

pub fn Ground.events(self) -> read Marks { @terrain.events }

pub fn Ground.route(self) -> read Route { @terrain.route }

pub fn Ground.can_touch(self, routine: RoutineId) -> Bool {
  @terrain.standings[routine] is not :outside
}

pub fn Ground.is_self_contained(self, routine: RoutineId) -> Bool {
  @terrain.standings[routine] is :self_contained
}

pub fn Ground.is_ragged(self, routine: RoutineId) -> Bool { @terrain.ragged.has(routine) }

pub fn Ground.is_tangled(self, routine: RoutineId) -> Bool { @terrain.tangled.has(routine) }

// Returns a point's touch of any element.
pub inline fn Ground.access_at(self, point: PointId) -> read Touch? {
  @touches.all[try @touches.position(@firmware, point)]
}

pub fn Ground.touch_at(self, point: PointId) -> read Touch? {
  touch = try @access_at(point)
  if @touches.owns(touch) { touch } else { none }
}

// Returns the subroutine that's called here, if it can touch the element.
pub inline fn Ground.callee_at(self, point: PointId) -> RoutineId? {
  callee = try @firmware.flow.callee(point)
  if @can_touch(callee) { callee } else { none }
}

pub fn Ground.is_in_gap(self, point: PointId) -> Bool {
  @touches.is_in_gap(@firmware.flow.address(point))
}

// Whether this is a touch, or a call that can lead to one.
pub fn Ground.is_event(self, point: PointId) -> Bool {
  @events().has(point) and (@touch_at(point) is not none or @callee_at(point) is not none)
}

// Whether an endless loop, or a call that never returns, leaves an access unfinished. Unless the
// routine is doomed, it's only a way out of the access, such as a failed check.
pub inline fn Ground.cuts_off(self, leg: Leg, progress: Progress) -> Bool {
  is_dead_end = match leg.ending {
    :call(callee) => leg.is_dead_end() and @is_self_contained(callee)
    else => leg.ending is :halt
  }

  (leg.begins_endless or is_dead_end)
    and progress.is_open()
    and @terrain.doomed.has(@firmware.flow.routine_of(leg.point))
}

// The move at anything but a touch, for a rule that looks ahead. It rejects an access that's still
// open when its runner ends, or a self-contained routine.
pub inline fn Ground.between_touches(self, leg: Leg, progress: Progress) -> Move {
  match leg.ending {
    :call(callee) => if @is_self_contained(callee) { :pass } else { :enter }
    :return_from(routine) => {
      is_end = @is_self_contained(routine) or @firmware.flow.routines[routine].call_sites.is_empty()
      if not is_end { :pass } else if progress.is_open() { :reject } else { :stop }
    }
    :nothing | :halt | :other_event => :pass
  }
}

pub inline fn after(edit sets: ByteSets, so_far: ByteSet, touch: Touch) -> Progress {
  bytes = sets.adding(so_far, touch.byte)
  if sets.is_full(bytes) { Progress.finished(touch.byte) } else { Progress.open(bytes) }
}

// The rule that each byte carries on the access before it, and no access is left unfinished. Unless
// it `looks_on`, a path is left where what follows can't have belonged to a finished access.
pub inline fn Ground.strictly(
  self,
  edit sets: ByteSets,
  leg: Leg,
  progress: Progress,
  looks_on: Bool,
) -> Move {
  if @cuts_off(leg, progress) { return :reject }
  if progress.is_finished() and leg.begins_endless { return :stop }
  if leg.ending is not :other_event { return @between_touches(leg, progress) }
  touch = @access_at(leg.point) else return :pass
  if touch.in_loop is not none {
    return if progress.is_finished() { :stop } else { :reject }
  }

  if not @touches.owns(touch) { return :pass }
  if progress == Progress.finished(touch.byte) { return :stop }
  if sets.has(progress.so_far(), touch.byte) { return :reject }
  next = after(edit sets, progress.so_far(), touch)
  :become(if looks_on and next.is_finished() { idle } else { next })
}
