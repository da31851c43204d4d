// A compiler spills a value by storing it, and loads it back a few instructions later. Where every
// load that matters is like that, a parked value only has to be followed through the routines that
// have those loads, and through the ones that they call in the meantime.
import ../code/accesses { VariableId }
import ../code/firmware { Firmware }
import ../code/flow { Flow, PointId, RoutineId }
import ../sets/marks { Marks }
import ./feeders { Feeders }

pub type Spills {
  pub readonly scope: Marks,  // both kinds of routine
  called: Marks,
  due: List<RoutineId> = [],
  scattered: Feeders,  // the loads that feed a variable's indexed stores
}

pub fn Spills.new(flow: Flow) -> Spills {
  Spills {
    scope: Marks(flow.routines.size),
    called: Marks(flow.routines.size),
    scattered: Feeders(flow),
  }
}

// Goes back from the feeders that load a variable, and adds the feeders of each store that they can
// see. Returns false, with that unfinished, unless they all load what has just been spilled.
pub fn Spills.trace(
  edit self,
  firmware: Firmware,
  variable: VariableId,
  edit feeders: Feeders,
) -> Bool {
  flow = firmware.flow
  points = firmware.accesses.points_of(variable)
  @scope.clear()
  @called.clear()
  var done = 0
  while done < feeders.loads.size {
    while feeders.loads.get(done) is some(load) {
      done += 1
      if not firmware.accesses.is_of(load, variable) { continue }
      store = spill_for(firmware, load) else return false
      @scope.add(flow.routine_of(load))
      flow.calls.each_in(store, load, call => @add_call(firmware, variable, call))
      feeders.add(firmware, store)
    }

    for point in points {
      if @called.has(flow.routine_of(point)) { feeders.add(firmware, point) }
    }
  }

  not @may_scatter(firmware, variable)
}

fn Spills.add_call(edit self, firmware: Firmware, variable: VariableId, call: PointId) {
  @due.push(firmware.flow.callee(call) else return)
  while @due.pop() is some(routine) {
    if not (firmware.footprints.touches(routine, variable) and @called.add(routine)) { continue }
    @scope.add(routine)
    @due.append(firmware.flow.callees.successors(routine))
  }
}

// Returns the last store before a load, in its block, that's sure to be to the same byte.
fn spill_for(firmware: Firmware, load: PointId) -> PointId? {
  flow = firmware.flow
  if flow.word(load).is_indexed() { return none }
  for point in reverse flow.blocks[flow.block_of(load)].first..load {
    if firmware.survey.transfer_at(point).stored == 0 or flow.word(point).is_indexed() { continue }
    if flow.word(point).address() == flow.word(load).address() { return point }
  }

  none
}

// Whether a value from a variable might be put back in any of its bytes. No store would then be
// sure to overwrite it.
fn Spills.may_scatter(edit self, firmware: Firmware, variable: VariableId) -> Bool {
  flow = firmware.flow
  @scattered.clear()
  for point in firmware.accesses.points_of(variable) {
    if flow.word(point).is_indexed() { @scattered.add(firmware, point) }
  }

  @scattered.loads.any(load => firmware.accesses.is_of(load, variable))
}
