// Finds read-modify-write sequences: a value is read from a variable, and something that's computed
// from it is written back. On the way it can pass through registers, flags, and one other
// variable, such as a compiler's temporary. If a branch tests it, it also passes to whatever is
// changed before the ways meet again.
import parallel
import ./accesses { Element, Subject }
import ./budgets { Terms }
import ./drifts { Drift }
import ./firmware { Firmware }
import ./floods { Flood }
import ./flow { PointId }
import ./meetings { Meeting }
import ./outlines { Lanes }
import ./parking { Memory, Parking, Value, holder_at, not_parked }
import ./places { Fact }
import ./registers { Holders }
import ./search { Cost, First, Goal, Kept, Pace, Searcher, Tracker }
import ./stretches { Stretches }

// The most steps for a rationed variable, and for one of its searches. An element that needs more
// is searched roughly. A strict search is always rationed.
const variable_steps = 10_000_000
const search_steps = 1_000_000

// A rough search follows a value into this many places, or fewer if it's one of a batch.
const rough_places = 32
const rough_places_in_batch = 8

// A variable's rough searches are shared out among the cores, this many at a time.
const rough_batch_size = 32

pub type Finder {
  pub max_steps: Int = search_steps,
  pub max_places: Int = rough_places,
  pub has_run_out: Bool = false,  // A search has run out since this was last cleared.
  pub terms: Terms = Terms {},
  pub costs: List<(Lanes, Cost)> = [],  // Each view that's tried exactly is added to these.
  parking: Parking?,                    // This is lent to the tracker during a search.
  firsts: List<First> = [],
  elements: List<Element> = [],
}

pub fn Finder.new(firmware: Firmware) -> Finder { Finder { parking: Parking(firmware) } }

// `danger` gives the lines that let in a handler which competes for an element. Only a quick search
// that's rationed goes on roughly if it runs out. Any other is left unfinished.
pub fn Finder.find(
  edit self,
  firmware: Firmware,
  subject: Subject,
  edit searcher: Searcher,
  danger: fn(Element) -> Lanes,
) {
  var parking = @parking.take() else panic("a search gives it back"), rough = List<Goal>()
  parking.clear()
  @elements.clear()
  for site in subject.sites {
    if site.access.reads { @elements.push_unique(site.access.element) }
  }

  is_rationed = searcher.pace is :strict or firmware.lanes.meet(@terms.exact).is_empty()
  var total = Cost {}
  for position, element in @elements {
    goal = Goal { element, danger: danger(element) }
    if goal.danger.is_empty() { continue }

    list_firsts(firmware, subject, element, edit @firsts)
    parking.restart(searcher.pace)
    limit = if is_rationed {
      Cost.of_steps(@ration(firmware, searcher.pace, position, total.steps))
    } else {
      Cost { ..@terms.allowance, steps: @terms.allowance.steps - total.steps }
    }

    var tracker = WriteBack { firmware, subject, element, memory: parking }
    cost = searcher.run(firmware, edit tracker, @firsts, goal, limit)
    parking = take tracker.memory
    total.steps += if is_rationed { min(cost.steps, limit.steps) } else { cost.steps }
    total.bytes = max(total.bytes, cost.bytes)
    if not cost.exceeds(limit) { continue }
    @has_run_out = true
    if not is_rationed { break }
    rough.push(goal)
  }

  if not is_rationed { @costs.push((firmware.lanes, total)) }
  if not rough.is_empty() and searcher.pace is :quick {
    parking.find_sources(firmware, subject)
    places = if rough.size < rough_batch_size { @max_places } else { rough_places_in_batch }
    var batches = parallel.map(rough.chunks(rough_batch_size).map(goals => copy goals), goals => {
      find_roughly(firmware, subject, goals, parking.last_loads(), places)
    })

    for edit found in batches { searcher.found.move_from(edit found) }
  }

  @parking = parking
}

// Returns the steps for the element at a position, given what those before it have spent. The first
// can use more than their share, but some are kept for each.
fn Finder.ration(self, firmware: Firmware, pace: Pace, position: Int, spent: Int) -> Int {
  share = @elements.size * (@terms.rationed_steps / firmware.accesses.variables.size)
  steps = if pace is :quick { min(share, variable_steps) } else { variable_steps }
  reserve = steps / (4 * @elements.size)
  min(steps - spent - reserve * (@elements.size - position - 1), @max_steps)
}

fn list_firsts(firmware: Firmware, subject: Subject, element: Element, edit firsts: List<First>) {
  firsts.clear()
  for site in subject.sites {
    if not site.access.reads or site.access.element != element { continue }
    value = Value { holder: firmware.survey.transfer_at(site.point).outputs }
    firsts.push(First { point: site.point, fact: value.fact() })
  }
}

// `last_loads` are those that can be stored in any of the subject's elements.
fn find_roughly(
  firmware: Firmware,
  subject: Subject,
  goals: [Goal],
  last_loads: [PointId],
  max_places: Int,
) -> Stretches {
  var searcher = Searcher(firmware.flow)
  var drift = Drift(firmware, max_places)
  var firsts = List<First>()
  var found = Stretches {}
  for goal in goals {
    list_firsts(firmware, subject, goal.element, edit firsts)
    drift.aim(firmware, subject, goal.element, last_loads)
    var tracker = WriteBack { firmware, subject, element: goal.element, memory: drift }
    searcher.run(firmware, edit tracker, firsts, goal)
    drift = take tracker.memory
    searcher.found.merge_pieces()
    found.move_from(edit searcher.found)
  }

  found
}

type WriteBack<M: Memory> {
  firmware: read Firmware,
  subject: read Subject,
  element: Element,
  memory: M,
}

WriteBack<M: Memory> is Tracker {
  fn next_event(self, fact: Fact, start: PointId, end: PointId) -> PointId {
    value = Value.of(fact)
    if value.is_in_memory() { return @memory.next_access(@firmware, value, start, end) }
    if value.awaited() is some(id) { return @end_of_wait(@firmware.meetings.get(id), start, end) }

    var point = start
    while point < end and not @firmware.survey.concerns(point, value.holder) { point += 1 }
    point
  }

  fn ends_before(self, point: PointId, fact: Fact, edit kept: Kept) -> Bool {
    value = Value.of(fact)
    meeting = @firmware.meetings.get(value.awaited() else return false)
    flow = @firmware.flow
    is_here = if meeting.block is some(block) {
      flow.blocks[block].first == point
    } else {
      flow.instruction(point) is :ret
    }

    if is_here { keep_in(meeting.changed, value, edit kept) }
    true
  }

  fn step(edit self, point: PointId, fact: Fact, edit kept: Kept) -> Bool {
    value = Value.of(fact)
    if value.is_in_register() { return @step_register(point, value, edit kept) }
    @step_parked(point, value, edit kept)
    false
  }

  fn is_alive(self, point: PointId, fact: Fact) -> Bool {
    value = Value.of(fact)
    not value.is_in_register() or value.holder & @firmware.survey.useful_at(point) != 0
  }

  fn can_skip_blocks(self, fact: Fact) -> Bool { Value.of(fact).awaited() is none }

  fn holds_back(self, fact: Fact) -> Bool { @memory.holds_back(Value.of(fact)) }

  fn release(edit self, edit flood: Flood) { @memory.release(@firmware, edit flood) }

  fn survives(self, _call: PointId, _fact: Fact) -> Bool { false }

  fn begins_in(self, _call: PointId, _fact: Fact) -> Bool { true }

  fn ends_in(self, _call: PointId, _fact: Fact) -> Bool { true }
}

// Takes a block's points. Returns where the ways meet in it or have gone past that, or else its
// end.
fn WriteBack.end_of_wait(self, meeting: Meeting, start: PointId, end: PointId) -> PointId {
  block = @firmware.flow.block_of(start)
  loops = @firmware.loops
  is_past = meeting.within is some(id) and (loops.heads[id] == block or not loops.holds(id, block))
  if is_past or meeting.block == block { return start }
  if @firmware.flow.blocks[block].returns { end - 1 } else { end }
}

fn keep_in(holders: Holders, value: Value, edit kept: Kept) {
  var left = holders
  while left != 0 {
    kept.add(Value { ..value, holder: u32(1) << left.trailing_zeros() }.fact())
    left &= left - 1
  }
}

// Returns whether the instruction writes the value back.
fn WriteBack.step_register(edit self, point: PointId, value: Value, edit kept: Kept) -> Bool {
  if value.holder & @firmware.survey.useful_at(point) == 0 { return false }
  transfer = @firmware.survey.transfer_at(point)
  keep_in(transfer.forward(value.holder), value, edit kept)
  if value.holder & transfer.tested != 0 {
    for id in @firmware.meetings.after(@firmware.flow.block_of(point)) {
      meeting = @firmware.meetings.get(id)
      first = meeting.block.map(block => @firmware.flow.blocks[block].first)
      is_useless = first is some(at) and meeting.changed & @firmware.survey.useful_at(at) == 0
      if not is_useless { kept.add(value.awaiting(id).fact()) }
    }
  }

  if value.holder & transfer.stored == 0 { return false }
  if @firmware.accesses.position(point, @subject.id) is some(site) {
    if @subject.sites[site].access.element.may_be(@element) { return true }
  }

  target = @firmware.accesses.variable_at(point)
  if value.parked_in == not_parked or value.parked_in == target {
    parked = Value { holder: holder_at(@firmware.flow.word(point)), parked_in: target }
    @memory.park(@firmware, @subject, value, parked, edit kept)
  }

  false
}

fn WriteBack.step_parked(self, point: PointId, value: Value, edit kept: Kept) {
  place = holder_at(@firmware.flow.word(point))
  transfer = @firmware.survey.transfer_at(point)
  if transfer.outputs != 0 and @memory.is_loaded(value, point, place) {
    kept.add(Value { ..value, holder: transfer.outputs }.fact())
  }

  if not (transfer.stored != 0 and value.is_surely_in(place)) { kept.add(value.fact()) }
}
