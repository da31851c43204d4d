// The code as a walk sees it: just its events, and the places where paths part or meet. It's worked
// out once for a routine, which is then walked many times.
import ../code/firmware { Firmware }
import ../code/flow { BlockId, Flow, PointId, RoutineId }
import ../search/places { no_link }
import ../sets/marks { Marks }

pub type LegId = u32

pub type Ending =
  | nothing
  | call(RoutineId)
  | halt  // a call that isn't followed, and never returns
  | return_from(RoutineId)
  | other_event

// Code that leads to an event or a return at `point`, or else to the end of a block.
pub data Leg {
  point: PointId,
  ending: Ending,
  next: LegId = no_link,
  branch: LegId = no_link,
  is_one_point: Bool,
  runs_on: Bool = false,         // The next leg is in the same block.
  begins_endless: Bool = false,  // The point is where a loop with no way out is entered.
}

pub fn Leg.is_dead_end(self) -> Bool { @next == no_link }

pub fn Leg.is_branch(self) -> Bool { @branch != no_link }

pub type Route {
  pub readonly legs: List<Leg>,
  leg_at: List<LegId> = [],   // for each event, and each point where a block's first leg begins
  entries: List<LegId> = [],  // for each routine
}

pub fn Route.new(flow: Flow) -> Route { Route { legs: flow.roomy_list() } }

pub fn Route.clear(edit self, flow: Flow) {
  @legs.clear()
  @leg_at.grow_to(flow.points.size, no_link)
  @entries.grow_to(flow.routines.size, no_link)
}

pub fn Route.leading_to(self, event: PointId) -> LegId { @leg_at[event] }

pub fn Route.entry(self, routine: RoutineId) -> LegId { @entries[routine] }

// Adds a routine. A call that isn't followed can still be an event, as the head of an endless loop.
pub fn Route.add(
  edit self,
  firmware: Firmware,
  events: Marks,
  id: RoutineId,
  is_followed: fn(RoutineId) -> Bool,
) {
  flow = firmware.flow
  routine = flow.routines[id]
  first_leg = @legs.size
  (first, end) = flow.points_of(id)
  var block = routine.first_block, event = events.first_in(first, end)
  while block < routine.end_block {
    var start = flow.blocks[block].first
    last = flow.blocks[block].last
    @leg_at[start] = u32(@legs.size)
    while event <= last {
      var ending = Ending.other_event
      if flow.callee(event) is some(callee) and is_followed(callee) { ending = :call(callee) }
      @add_event(firmware, start, event, ending, runs_on: event < last)
      start = event + 1
      event = events.first_in(start, end)
    }

    if start <= last {
      @legs.push(Leg { point: last, ending: :nothing, is_one_point: start == last })
    }

    // A shortcut never lands on an event, and a new leg begins where it does. So a walk's nodes
    // come in the same order as without shortcuts, and run out of room in just the same cases.
    landing = if start <= last { firmware.shortcuts.follow(block, event) } else { block }
    @end_block(flow, block, landing)
    block = max(landing, block + 1)
  }

  for edit leg in @legs[first_leg..] {
    if leg.runs_on or leg.next == no_link { continue }
    leg.next = @leg_at[leg.next]
    if leg.branch != no_link { leg.branch = @leg_at[leg.branch] }
  }

  @entries[id] = @leg_at[routine.entry]
}

inline fn Route.add_event(
  edit self,
  firmware: Firmware,
  start: PointId,
  point: PointId,
  ending: Ending,
  runs_on: Bool,
) {
  id = u32(@legs.size)
  @leg_at[point] = id
  @legs.push(Leg {
    point,
    ending,
    next: if runs_on { id + 1 } else { no_link },
    is_one_point: start == point,
    runs_on,
    begins_endless: start == point and firmware.loops.begins_endless(firmware.flow, point),
  })
}

// Links a block's last leg to points, which stand for their legs until the routine is finished.
inline fn Route.end_block(edit self, flow: Flow, block: BlockId, landing: BlockId) {
  edit leg = @legs[@legs.size - 1]
  if landing != block {
    leg.next = flow.blocks[landing].first
  } else if flow.blocks[block].returns {
    leg.ending = :return_from(flow.blocks[block].routine)
  } else {
    successors = flow.onward.successors(block)
    if successors.is_empty() and leg.ending is :nothing { leg.ending = :halt }
    if successors.get(0) is some(next) { leg.next = flow.blocks[next].first }
    if successors.get(1) is some(branch) { leg.branch = flow.blocks[branch].first }
  }
}
