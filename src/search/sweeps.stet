// Takes a flood of facts through the routines, callees first, and follows the busy ones by nodes.
part of search

// Follows the facts that the tracker has held back, a flood at a time.
fn follow_floods(
  edit search: Search<Outline>,
  firmware: Firmware,
  edit tracker: any Tracker,
  goal: Goal,
  edit found: Stretches,
) {
  flow = firmware.flow
  while not (search.waiting.is_empty() or search.is_spent()) {
    search.flood.clear()
    tracker.release(edit search.flood)
    var next = u32(0)
    while search.flood.next_due(flow, next) is some(cycle) {
      for routine in flow.cycles.members(cycle) {
        if not search.is_spent() { sum_up(edit search, firmware, edit tracker, routine) }
      }

      next = cycle + 1
    }

    for id in search.waiting.take() {
      search.note_busy(flow, id)
      search.due.push(id)
    }

    drain_own(edit search, firmware, edit tracker)
    next = 0
    while search.flood.next_due(flow, next) is some(cycle) {
      for routine in flow.cycles.members(cycle) {
        if search.is_spent() { continue }
        start_at_calls(edit search, firmware, edit tracker, routine, goal, edit found)
      }

      next = cycle + 1
    }
  }
}

// Works out what comes of entering a routine with each of the facts.
fn sum_up(
  edit search: Search<Outline>,
  firmware: Firmware,
  edit tracker: any Tracker,
  routine: RoutineId,
) {
  if not firmware.is_calm[routine] {
    touched = search.flood.touched_by(firmware, routine)
    return search.flood.sum_up(firmware.flow, routine, Event {}, intricate: touched)
  }

  busy = search.flood.passage(routine).busy
  outcome = search.flood.cross(firmware, routine, entering: ~busy, starting: 0)
  var event = Event { stops: ~outcome.returned, finishes: outcome.finished }, intricate = u64(0)
  if busy | outcome.spread == 0 {
    return search.flood.sum_up(firmware.flow, routine, event, intricate)
  }

  // Where facts have spread, there's no telling which came of which, so those are carried singly.
  mixed = search.flood.with_kin(outcome.spread)
  by_nodes = busy | (mixed & search.flood.with_kin(busy))
  event.first_row = u32(search.flood.stages.rows.size)
  each_position(busy | mixed, position => {
    bit = u64(1) << position
    var single = Outcome {}
    if by_nodes & bit == 0 {
      single = search.flood.stages.carry(firmware.flow, routine, entering: bit)
    } else {
      context = search.context_for(firmware, tracker, routine, search.flood.fact(position))
      drain(edit search, firmware, edit tracker)
      if search.outcome_of(context) is some(known) { single = known } else { intricate |= bit }
    }

    event.stops = (event.stops & ~bit) | (bit & ~single.returned)
    event.finishes = if single.finished == 0 { event.finishes & ~bit } else { event.finishes | bit }
    if single.returned & ~bit == 0 { return }
    event.spreads |= bit
    search.flood.stages.rows.push(single.returned & ~bit)
  })

  search.flood.sum_up(firmware.flow, routine, event, intricate)
}

// Returns what a summary says, unless it has a fact that isn't in the flood.
fn Search.outcome_of(self, context: u32) -> Outcome? {
  var outcome = Outcome {}, next = @summary(context).exits.first
  if @summary(context).finish is not none { outcome.finished = ~0 }
  while next != no_link {
    bit = @flood.bit_of(@exits.items[next].place.fact)
    if bit == 0 { return none }
    outcome.returned |= bit
    next = @exits.items[next].value.next
  }

  outcome
}

// Follows the facts that come out of a routine's calls.
fn start_at_calls(
  edit search: Search<Outline>,
  firmware: Firmware,
  edit tracker: any Tracker,
  routine: RoutineId,
  goal: Goal,
  edit found: Stretches,
) {
  flow = firmware.flow
  (first, end) = flow.points_of(routine)

  // A flood keeps no traces. So a fact has to have seen all there is before it can finish, and the
  // routine has to be calm if anything comes of its returns.
  is_floodable = firmware.is_calm[routine] or flow.routines[routine].call_sites.is_empty()
  var started = u64(0), busy = search.flood.passage(routine).busy
  flow.calls.each_in(first, end, call => {
    starts = search.starts_in(flow, call)
    started |= starts
    if starts != 0 and not (is_floodable and firmware.enables.is_soon_saturated(flow, call)) {
      busy |= starts
    }
  })

  busy = search.flood.with_kin(busy)
  if started & busy != 0 {
    flow.calls.each_in(
      first,
      end,
      point => each_position(search.starts_in(flow, point) & busy, position => {
        search.begin(firmware, tracker, First { point, fact: search.flood.fact(position) })
      }),
    )

    drain_own(edit search, firmware, edit tracker)
  }

  if started & ~busy == 0 { return }
  outcome = search.flood.cross(firmware, routine, entering: 0, starting: ~busy)
  search.flood.add_starts(flow, routine, outcome.returned)
  exposure = firmware.enables.ceiling(routine)
  if outcome.finished != 0 and goal.is_risky(firmware, routine, exposure) {
    stretch = Stretch { routine, element: goal.element, exposure, tie: search.tie }
    found.add_alike(stretch, search.flood.stages.needed(flow))
  }
}

inline fn Search.starts_in(self, flow: Flow, call: PointId) -> stages.Facts {
  @flood.passage(flow.callee(call) else panic("it's a call")).event.starts
}

// Visits the nodes that are due, and tells the flood of those whose sequences begin in their
// routines.
fn drain_own(edit search: Search<Outline>, firmware: Firmware, edit tracker: any Tracker) {
  known = u32(search.nodes.items.size)
  drain(edit search, firmware, edit tracker)
  for id in known..u32(search.nodes.items.size) { search.note_busy(firmware.flow, id) }
}

// Paths that meet are judged together, so a fact that has a node of its own can't be flooded beside
// it.
fn Search.note_busy(edit self, flow: Flow, id: u32) {
  place = @place(id)
  if place.context != own_context { return }
  bit = @flood.bit_of(place.fact)
  if bit != 0 { @flood.add_busy(flow.routine_of(place.point), bit) }
}
