// Decides whether a byte carries on the access before it, by looking at the paths ahead.
//
// Bursts only know the code in address order, so they can't tell that a byte finishes an access
// which began in another branch or another subroutine. Here an access is finished once it has
// touched every byte, and the bursts only settle what can be told in more than one way.
import bitset { BitSet }
import graph
import /src/inputs/isa { Address }
import /src/inputs/variables { Variable }
import ./bursts { Inlets, Role }
import ./firmware { Firmware }
import ./flow { PointId, RoutineId }
import ./loops { LoopId }
import ./meetings
import ./registers
import ./walks { Move, Progress, Walk }

pub data Touch { byte: Int, role: Role }

// The reads of one element, or its writes.
pub data Touches {
  variable: Variable,
  at: Map<PointId, Touch> = Map(),

  // These go from one touch to the next in its burst.
  gaps: List<(Address, Address)> = [],

  // The variable's indexed accesses that a loop steps through its bytes, and their innermost loops.
  in_loops: read Map<PointId, LoopId>,
}

// Touches are added in the order of their addresses.
pub fn Touches.add(edit self, point: PointId, address: Address, touch: Touch) {
  @at[point] = touch
  if touch.role.next is some(next) { @gaps.push((address, next)) }
}

pub fn Touches.is_in_gap(self, address: Address) -> Bool {
  after = @gaps.partition_point(((first, _)) => first < address)
  @gaps.get(after - 1) is some((_, next)) and address < next
}

// The code that can touch the element.
pub type Ground {
  pub readonly firmware: read Firmware,
  pub readonly touches: read Touches,
  pub readonly routines: Set<RoutineId>,

  // These make whole accesses and nothing else, so they take no part in their callers'.
  pub readonly self_contained: Set<RoutineId> = Set(),

  // These break off an access, or have a loop's, or call a routine that does.
  ragged: Set<RoutineId> = Set(),
}

pub fn Ground.of(firmware: Firmware, touches: Touches) -> Ground {
  flow = firmware.flow
  routines = flow.routines_reaching(touches.at.keys() + touches.in_loops.keys()).keys()
  calls = routines.flat_map(callee => {
    flow.routines[callee].call_sites.map(call => (flow.points[call].routine, callee))
  })

  // A routine is judged after those that it calls, unless they call it too.
  var ground = Ground { firmware, touches, routines: Set.of(routines) }
  var walk = Walk()
  for cycle in graph.strongly_connected_components(routines, calls) {
    if calls.has((cycle[0], cycle[0])) or cycle.size > 1 {
      ground.presume_whole(cycle, cycle)
      for routine in cycle {
        if cycle.size <= 16 { ground.presume_whole(cycle, [routine]) }
      }
    }

    for routine in cycle {
      if not ground.self_contained.has(routine) { ground.judge(routine, edit walk) }
    }
  }

  ground
}

// Recursive routines are self-contained if they're whole once their own calls are taken to be.
fn Ground.presume_whole(edit self, cycle: [RoutineId], group: [RoutineId]) {
  if cycle.any(routine => @ragged.has(routine)) { return }
  before = copy @self_contained
  @self_contained.extend(group)
  var walk = Walk()
  is_wrong = group.any(routine => @breaks_off(routine, edit walk))
  if is_wrong { @self_contained = before }
}

fn Ground.breaks_off(self, routine: RoutineId, edit walk: Walk) -> Bool {
  walk.rejects_in(@firmware.flow, routine, :idle, (point, progress) => {
    @strictly(point, progress, looks_on: true)
  })
}

fn Ground.judge(edit self, routine: RoutineId, edit walk: Walk) {
  flow = @firmware.flow
  if @ragged.has(routine) or @breaks_off(routine, edit walk) {
    @ragged.add(routine)
    for call in flow.routines[routine].call_sites { @ragged.add(flow.points[call].routine) }
  } else if not walk.leaves_open(routine, :idle) {
    @self_contained.add(routine)
  }
}

// Whether a routine can get into recursion, and go round it, with none that's self-contained.
pub fn Ground.is_tangled(self, routine: RoutineId) -> Bool {
  not @self_contained.has(routine) and @partial_routines_from([routine])
    .any(inner => { @partial_routines_from(@partial_callees(inner)).has(inner) })
}

fn Ground.partial_routines_from(self, starts: [RoutineId]) -> Set<RoutineId> {
  graph.reachable(starts, routine => @partial_callees(routine))
}

fn Ground.partial_callees(self, routine: RoutineId) -> List<RoutineId> {
  callees = @firmware.flow.routines[routine].points.filter_map(point => @callee_at(point))
  callees.filter(callee => not @self_contained.has(callee))
}

pub fn Ground.touch_at(self, point: PointId) -> read Touch? {
  if not @firmware.accesses.is_of(point, @touches.variable.address) { return none }
  @touches.at.get(point)
}

pub fn Ground.is_loop_access(self, point: PointId) -> Bool {
  @firmware.accesses.is_of(point, @touches.variable.address) and @touches.in_loops.has(point)
}

// Returns the subroutine that's called here, if it can touch the element.
pub fn Ground.callee_at(self, point: PointId) -> RoutineId? {
  callee = try @firmware.flow.points[point].callee
  if @routines.has(callee) { callee } else { none }
}

pub fn Ground.is_in_gap(self, point: PointId) -> Bool {
  @touches.is_in_gap(@firmware.flow.points[point].address)
}

// Whether this is a touch, or a call that can lead to one.
pub fn Ground.is_event(self, point: PointId) -> Bool {
  @touch_at(point) is not none or @callee_at(point) is not none
}

fn Ground.is_event_or_disable(self, point: PointId) -> Bool {
  @is_event(point) or @firmware.flow.points[point].instruction is :disable(_)
}

// Returns the wanted point that's nearest before this one in its routine, by address.
fn Ground.last_before(self, start: PointId, is_wanted: fn(PointId) -> Bool) -> PointId? {
  flow = @firmware.flow
  earlier = flow.routines[flow.points[start].routine].points.filter(id => {
    flow.points[id].address < flow.points[start].address and is_wanted(id)
  })

  earlier.max_by(id => flow.points[id].address)
}

// Goes forward in a routine, taking no conditional jump, to the next touch or call of one. It's
// returned with whether an `ei` or a `restore` came first.
fn Ground.next_event(self, start: PointId) -> (PointId, Bool)? {
  flow = @firmware.flow
  var point = start, is_enabled = false
  loop {
    next = try (flow.points[point].next else flow.points[point].branch)
    if flow.points[next].address <= flow.points[point].address { return none }
    if @is_event(next) { return (next, is_enabled) }
    if flow.points[next].instruction is :enable(_) | :restore { is_enabled = true }
    point = next
  }
}

// Whether an endless loop, or a call that never returns, leaves an access unfinished. Unless the
// routine is doomed, it's only a way out of the access, such as a failed check.
fn Ground.cuts_off(self, id: PointId, progress: Progress) -> Bool {
  point = @firmware.flow.points[id]
  is_entered = @callee_at(id) is some(callee) and not @self_contained.has(callee)
  is_dead_end = point.callee is not none and point.next is none and not is_entered
  (@firmware.loops.begins_endless(id) or is_dead_end)
    and progress is :open(_)
    and @is_doomed(point.routine)
}

// Whether a routine has a touch, or a call of one, after which it goes on and never returns.
fn Ground.is_doomed(self, routine: RoutineId) -> Bool {
  flow = @firmware.flow
  flow.routines[routine].points.any(point => {
    if not (@is_event(point) or @is_loop_access(point)) { return false }
    later = graph.reachable([flow.points[point].next else return false], at => {
      [flow.points[at].next, flow.points[at].branch].filter_map(successor => successor)
    })

    later.all(at => flow.points[at].instruction is not :ret)
  })
}

// The move at anything but a touch, for a rule that looks ahead. It rejects an access that's still
// open when its runner ends, or a self-contained routine.
fn Ground.between_touches(self, id: PointId, progress: Progress) -> Move {
  if @callee_at(id) is some(callee) {
    return if @self_contained.has(callee) { :pass } else { :enter }
  }

  point = @firmware.flow.points[id]
  if point.instruction is not :ret { return :pass }
  is_end = @self_contained.has(point.routine)
    or @firmware.flow.routines[point.routine].call_sites.is_empty()
  if not is_end { :pass } else if progress is :open(_) { :reject } else { :stop }
}

pub fn bytes_of(progress: Progress) -> BitSet {
  if progress is :open(key) { BitSet.of_words(key) } else { BitSet() }
}

pub fn Ground.after(self, take so_far: BitSet, touch: Touch) -> Progress {
  so_far.add(touch.byte)
  if so_far.count() == @touches.variable.size {
    :finished(touch.byte)
  } else {
    :open(copy so_far.key())
  }
}

// The rule that each byte carries on the access before it, and no access is left unfinished. Unless
// it `looks_on`, a path is left where what follows can't have belonged to a finished access.
fn Ground.strictly(self, point: PointId, progress: Progress, looks_on: Bool) -> Move {
  if @cuts_off(point, progress) { return :reject }
  if progress is :finished(_) and @firmware.loops.begins_endless(point) { return :stop }
  if @is_loop_access(point) {
    return if progress is :finished(_) { :stop } else { :reject }
  }

  touch = @touch_at(point) else return @between_touches(point, progress)
  if progress == :finished(touch.byte) { return :stop }
  so_far = bytes_of(progress)
  if so_far.has(touch.byte) { return :reject }
  after = @after(so_far, touch)
  :become(if looks_on and after is :finished(_) { :idle } else { after })
}

// Says whether a touch carries on the access before it.
pub type Judge {
  ground: read Ground,
  inlets: read Inlets,
  ahead: Walk = Walk(),
  beyond: Walk = Walk(),
  unstopped: Walk = Walk(),
}

pub fn Judge.new(ground: Ground, inlets: Inlets) -> Judge { Judge { ground, inlets } }

pub data TangledCall { address: Address }

pub fn Judge.check_call(edit self, call: PointId, progress: Progress) {
  @ground.check_call(edit @beyond, call, progress)
}

// Fails if an access is open at a call into tangled recursion, and could be carried on after it.
fn Ground.check_call(self, edit beyond: Walk, call: PointId, progress: Progress) {
  flow = @firmware.flow
  if not (progress is :open(_) and @callee_at(call) is some(callee) and @is_tangled(callee)) {
    return
  }

  next = flow.points[call].next else return
  if beyond.rejects_from(flow, next, progress, (point, open) => @to_next_byte(point, open)) {
    fail TangledCall { address: flow.points[call].address }
  }
}

fn Ground.to_next_byte(self, point: PointId, progress: Progress) -> Move {
  flow = @firmware.flow
  if @callee_at(point) is some(callee) and not @self_contained.has(callee) {
    return if @is_tangled(callee) { :visit(progress) } else { :enter }
  }

  touch = @touch_at(point) else return :pass
  if touch.role.is_whole
      and touch.role.to_come == bytes_of(progress).complement(@touches.variable.size) {
    return :stop
  }

  certain = graph.reachable([point], id => [flow.only_after(id)].filter_map(next => next))
  can_be_left = touch.role.next is some(next) and certain.all(id => flow.points[id].address != next)
  if touch.role.is_whole and not can_be_left { return :pass }
  if bytes_of(progress).has(touch.byte) { :stop } else { :reject }
}

// A burst keeps its bytes together, as in "high, low, high", unless sharing them out makes every
// access whole, as in "high, low, high, low", or the code itself parts them.
pub fn Judge.continues(edit self, point: PointId, touch: Touch, so_far: BitSet) -> Bool {
  if so_far.has(touch.byte) { return false }
  touch.role.continues(so_far)
    or @comes_out_whole(point, :open(copy so_far.key()))
    or (@is_enabled_before_repeat(point, so_far) and @is_led_into(point))
    or @is_whole_but_for_stops(point, :open(copy so_far.key()))
}

// Whether every access would come out whole, were none to stop early.
fn Judge.is_whole_but_for_stops(edit self, start: PointId, progress: Progress) -> Bool {
  ground = @ground
  not @unstopped.rejects_from(ground.firmware.flow, start, progress, (point, reached) => {
    move = ground.strictly(point, reached, looks_on: false)
    if move is not :pass or reached is not :open(_) { return move }
    :take_only(ground.way_on(point, bytes_of(reached)) else return move)
  })
}

// If a branch can stop an access early, returns the way that goes on to a byte which the other
// skips. A byte of the next turn, of a loop or of a recursion, doesn't count.
fn Ground.way_on(self, branch: PointId, so_far: BitSet) -> PointId? {
  flow = @firmware.flow
  ranks = @firmware.loops.ranks
  (next, target) = (try flow.points[branch].next, try flow.points[branch].branch)
  if @begins_turn(branch) or @is_parted_from_byte(branch) { return none }
  for (way, other) in [(next, target), (target, next)] {
    shared = graph.reachable([other], id => if id == branch { [] } else { flow.successors(id) })
    own = graph.reachable([branch], id => {
      if id != branch and (shared.has(id) or @has_part(id)) { return [] }
      flow.successors(id)
        .filter(later => ranks[later] < ranks[id] and (id != branch or later == way))
    })

    has_next_byte = own.difference(shared).any(id => {
      if @touch_at(id) is some(touch) { return not so_far.has(touch.byte) }
      @has_part(id) and not @can_recur(id)
    })

    if has_next_byte { return way }
  }

  none
}

fn Ground.has_part(self, point: PointId) -> Bool {
  @touch_at(point) is not none
    or (@callee_at(point) is some(callee) and not @self_contained.has(callee))
}

// Whether this is a call that can lead back to its own routine.
fn Ground.can_recur(self, call: PointId) -> Bool {
  @firmware.flow.routines_reaching([call]).has(@firmware.flow.points[call].callee else return false)
}

// Whether a branch comes before all the bytes of a loop's turn, or of a recursive routine.
fn Ground.begins_turn(self, branch: PointId) -> Bool {
  flow = @firmware.flow
  last = @last_before(branch, id => @is_event(id))
  if @firmware.loops.around(branch) is some(id) {
    return not (last is some(point) and @firmware.loops.holds(id, point))
  }

  last is none and flow.routines[flow.points[branch].routine].points.any(id => @can_recur(id))
}

// Whether an `ei` or a `restore` has come since the last byte, and the branch doesn't test a byte.
fn Ground.is_parted_from_byte(self, branch: PointId) -> Bool {
  flow = @firmware.flow
  last = @last_before(branch, id => {
    @is_event(id) or flow.points[id].instruction is :enable(_) | :restore
  })

  if @is_event(last else return false) { return false }
  routine = flow.routines[flow.points[branch].routine]
  var point = branch, tested = registers.transfer(flow.points[branch].instruction).tested
  while point != routine.entry() and not flow.points[point].is_join {
    point = routine.points.first_where(id => flow.successors(id).has(point))
      else panic("something leads to it")
    changed = meetings.changed_by(flow, point, @firmware.overwritten)
    if tested & changed == 0 { continue }
    if @is_event(point) { return false }
    tested = (tested & ~changed) | registers.transfer(flow.points[point].instruction).inputs
  }

  true
}

// Whether an `ei` or a `restore` comes after this touch, before one of these bytes comes again.
fn Judge.is_enabled_before_repeat(self, start: PointId, so_far: BitSet) -> Bool {
  flow = @ground.firmware.flow
  var point = start
  while flow.only_after(point) is some(next) {
    if flow.points[next].instruction is :enable(_) | :restore { return true }
    if @ground.touch_at(next) is some(touch) and so_far.has(touch.byte) { return false }
    point = next
  }

  false
}

// Whether a call or a branch leads straight into this touch, with no `di` to mark a new beginning.
// If the last touch is in the same straight run, the bursts have already paired the closest.
fn Judge.is_led_into(self, start: PointId) -> Bool {
  flow = @ground.firmware.flow
  address = flow.points[start].address
  last = @ground.last_before(start, id => @ground.is_event_or_disable(id)) else return true
  touch = @ground.touch_at(last) else return flow.points[last].callee is not none
  touch.role.next == address or not @inlets.is_one_way(flow.points[last].address, address)
}

// Whether this touch or call may as well begin an access, as the middle of "high, low, high" may if
// it's closer to the third. Outside one burst, distance is too rough a guide to rule out either.
pub fn Judge.may_begin_anew(edit self, start: PointId, progress: Progress) -> Bool {
  flow = @ground.firmware.flow
  if @ground.callee_at(start) is some(callee) and @ground.ragged.has(callee) { return false }
  if @ground.touch_at(start) is some(touch) {
    if touch.role.so_far.count() > 1 or touch.role.is_whole { return false }
  }

  (next, is_enabled_between) = @ground.next_event(start) else return false
  if @comes_out_whole(start, progress) or not @comes_out_whole(start, :idle) { return false }

  last = @ground.last_before(start, id => @ground.is_event_or_disable(id))
  follows_disable = last is some(id) and flow.points[id].instruction is :disable(_)
  if is_enabled_between and not follows_disable { return false }
  previous = @ground.last_before(start, id => @ground.is_event(id)) else return true
  address = Int(flow.points[start].address)
  flow.points[next].address - address < address - flow.points[previous].address
}

pub fn Judge.comes_out_whole(edit self, start: PointId, progress: Progress) -> Bool {
  ground = @ground
  not @ahead.rejects_from(ground.firmware.flow, start, progress, (point, reached) => {
    ground.check_call(edit @beyond, point, reached)
    ground.strictly(point, reached, looks_on: false)
  })
}

// The rule that follows one access, and rejects it if it's left unfinished.
pub fn Judge.to_finish(edit self, point: PointId, progress: Progress) -> Move {
  if @ground.cuts_off(point, progress) { return :reject }
  if @ground.is_loop_access(point) {
    return if progress is :open(_) { :reject } else { :stop }
  }

  touch = @ground.touch_at(point) else return @ground.between_touches(point, progress)
  so_far = bytes_of(progress)
  if not @continues(point, touch, so_far) { return :reject }
  after = @ground.after(so_far, touch)
  if after is :finished(_) { :stop } else { :become(after) }
}

// Returns the touches and the calls that can come next after a loop's access, and begin one that's
// left unfinished. A rough answer will do if no handler competes for the element.
pub fn lone_starts(
  firmware: Firmware,
  inlets: Inlets,
  touches: Touches,
  has_rivals: Bool,
) -> List<PointId> {
  lone_by_paths(firmware, inlets, touches) catch e {
    if has_rivals { fail e }
    firmware.flow.with_calls_to(touches.at.filter_map((point, touch) => {
      if touch.role.is_whole { none } else { point }
    }))
  }
}

fn lone_by_paths(firmware: Firmware, inlets: Inlets, touches: Touches) -> List<PointId> {
  flow = firmware.flow
  ground = Ground.of(firmware, touches)
  var judge = Judge(ground, inlets)
  var onward = Walk(), finishing = Walk(), lone = List<PointId>()
  for access, _ in touches.in_loops {
    _ = onward.rejects_from(flow, access, :idle, (start, _) => {
      if not ground.is_event(start) { return :pass }
      is_lone = finishing.rejects_from(flow, start, :idle, (point, progress) => {
        judge.to_finish(point, progress)
      })

      if is_lone { lone.push(start) }
      touch = ground.touch_at(start) else return :enter
      if is_lone and touch.role.next is not none { :pass } else { :stop }
    })
  }

  lone
}
