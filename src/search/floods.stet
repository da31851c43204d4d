// What's known about the facts that a search carries side by side.
//
// A value that's parked in memory can spread through hundreds of routines that do nothing with it
// but overwrite it or call others. Those routines are crossed by all such facts at once, and are
// summed up by a few bits for each. A fact is only followed by itself where it's busy.
import ../code/accesses { VariableId }
import ../code/firmware { Firmware }
import ../code/flow { Flow, PointId, RoutineId }
import ../sets/marks { Marks }
import ./places { Fact }
import ./stages { Event, Facts, Outcome, Stages, each_position }

// What a call of one routine does to each fact. Unless a fact is intricate, the call doesn't change
// the enable register on the way, nor turn the fact into one that isn't in the flood.
pub data Passage {
  event: Event = Event {},
  intricate: Facts = 0,  // These have to be followed into the routine.
  busy: Facts = 0,       // These have to be followed by themselves inside it.
}

// `kin` has the facts that this one might turn into.
data Member { fact: Fact, variable: VariableId, kin: Facts }

pub const max_facts = 64

pub type Flood {
  members: List<Member> = [],
  passages: List<Passage> = [],
  used: List<RoutineId> = [],  // The other routines' passages are empty.
  due: Marks,                  // the cycles of routines that are still to be crossed
  scope: Marks,                // the routines that matter, unless the flood is loose
  is_loose: Bool = false,
  overwrites: Marks,
  overwritten: List<u8> = [],  // the member that each of those points stops
  pub stages: Stages,
}

pub fn Flood.new(flow: Flow) -> Flood {
  Flood {
    due: Marks(flow.cycles.count),
    scope: Marks(flow.routines.size),
    overwrites: Marks(flow.points.size),
    stages: Stages(flow),
  }
}

pub fn Flood.clear(edit self) {
  @members.clear()
  for routine in @used { @passages[routine] = Passage {} }
  @used.clear()
  @scope.clear()
  @is_loose = false
  @overwrites.clear()
  @stages.rows.clear()
}

pub fn Flood.size(self) -> Int { @members.size }

// Adds facts about one variable. Their positions count on from the flood's size.
pub fn Flood.add_kin(edit self, flow: Flow, variable: VariableId, facts: [Fact]) {
  require 0 < facts.size <= max_facts - @size()

  @passages.grow_to(flow.routines.size, Passage {})
  @overwritten.grow_to(flow.points.size, 0)
  kin = (~u64(0) >> (max_facts - facts.size)) << @members.size
  for fact in facts { @members.push(Member { fact, variable, kin }) }
}

pub fn Flood.let_into(edit self, flow: Flow, routines: Marks) {
  routines.each_in(0, u32(flow.routines.size), routine => { @scope.add(routine) })
}

pub fn Flood.let_loose(edit self) { @is_loose = true }

pub fn Flood.add_overwrite(edit self, flow: Flow, point: PointId, position: Int) {
  @overwrites.add(point)
  @overwritten[point] = u8(position)
  @make_due(flow, flow.routine_of(point))
}

pub fn Flood.make_due(edit self, flow: Flow, routine: RoutineId) {
  if @is_loose or @scope.has(routine) { @due.add(flow.cycles.labels[routine]) }
}

// Returns the first cycle that's due from this one on. Once there's none, it forgets them all.
pub fn Flood.next_due(edit self, flow: Flow, start: u32) -> u32? {
  cycle = @due.first_in(start, u32(flow.cycles.count))
  if cycle < flow.cycles.count { return cycle }
  @due.clear()
  none
}

pub fn Flood.fact(self, position: Int) -> Fact { @members[position].fact }

// Returns a fact's bit, or 0 if it isn't in the flood.
pub fn Flood.bit_of(self, fact: Fact) -> Facts {
  u64(1) << (@members.find_where(member => member.fact == fact) else return 0)
}

pub fn Flood.with_kin(self, facts: Facts) -> Facts {
  var kin = u64(0)
  each_position(facts, position => { kin |= @members[position].kin })
  kin
}

// Returns the facts whose variables a routine touches, itself or through its calls.
pub fn Flood.touched_by(self, firmware: Firmware, routine: RoutineId) -> Facts {
  var touched = u64(0)
  for position, member in @members {
    if firmware.footprints.touches(routine, member.variable) { touched |= u64(1) << position }
  }

  touched
}

pub fn Flood.passage(self, routine: RoutineId) -> read Passage { @passages[routine] }

pub fn Flood.add_busy(edit self, routine: RoutineId, facts: Facts) {
  if @passages[routine].busy == 0 { @used.push(routine) }
  @passages[routine].busy |= facts
}

// Records what comes of entering a routine, and tells its callers if that's anything.
pub inline fn Flood.sum_up(
  edit self,
  flow: Flow,
  routine: RoutineId,
  event: Event,
  intricate: Facts,
) {
  if event.stops | event.finishes | event.spreads | intricate == 0 { return }
  @used.push(routine)
  @passages[routine].event = event
  @passages[routine].intricate = intricate
  for caller in flow.callers.successors(routine) {
    @make_due(flow, caller)
    if intricate != 0 { @add_busy(caller, intricate) }
  }
}

// Records that a routine can return with facts that began in it.
pub fn Flood.add_starts(edit self, flow: Flow, routine: RoutineId, facts: Facts) {
  if facts == 0 { return }
  if @passages[routine].event.starts == 0 {
    @used.push(routine)
    for caller in flow.callers.successors(routine) { @make_due(flow, caller) }
  }

  @passages[routine].event.starts |= facts
}

// Carries the `entering` facts from a routine's entry, and the `starting` ones from its calls.
pub fn Flood.cross(
  edit self,
  firmware: Firmware,
  routine: RoutineId,
  entering: Facts,
  starting: Facts,
) -> Outcome {
  flow = firmware.flow
  (first, end) = flow.points_of(routine)
  @stages.clear()
  _ = marks.first_bit(
    first,
    end,
    index => flow.calls.word(index) | @overwrites.word(index),
    point => {
      if flow.callee(point) is some(callee) {
        event = @passages[callee].event
        if event.stops | event.finishes | event.starts | event.spreads == 0 { return false }
        @stages.add(Event { ..event, point, starts: event.starts & starting })
      } else {
        @stages.add(Event { point, stops: u64(1) << @overwritten[point] })
      }

      false
    },
  )

  @stages.cut(firmware, routine)
  @stages.carry(flow, routine, entering)
}
