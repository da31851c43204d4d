// Finds read-modify-write sequences: a value is read from a variable, and something that's computed
// from it is written back. On the way it can pass through registers, flags, and one other
// variable, such as a compiler's temporary. If a branch tests it, it also passes to whatever is
// changed before the ways meet again.
import parallel
import ../code/accesses { Element, Subject }
import ../code/firmware { Firmware }
import ../code/flow { PointId }
import ../code/meetings { Meeting }
import ../code/registers { Holders }
import ../interrupts/outlines { Lanes }
import ../search/budgets { Limits, RoughLimits, Terms }
import ../search/floods { Flood }
import ../search/places { Fact }
import ../search/search { Cost, First, Goal, Kept, Searcher, Tracker }
import ../search/stretches { Stretches }
import ./drifts { Drift }
import ./memory { Memory }
import ./parking { Parking }
import ./values { Value, holder_at }

// How a search for a variable's updates has ended. Where views differ, the later case counts.
pub type Ending =
  | exact      // It found just the updates that there are.
  | rough      // Some element overran its ration, and was followed roughly.
  | gave_up    // A strict search overran its ration, so it has left some updates out.
  | abandoned  // An exact try went over its ceiling, so the variable has to be checked again.

// How the searches of one variable have gone. There's a cost for each view that was tried exactly.
pub data Effort { ending: Ending = :exact, costs: List<(Lanes, Cost)> = [] }

fn Effort.note(edit self, ending: Ending) {
  if Int(ending) > Int(@ending) { @ending = ending }
}

pub type Finder {
  parking: Parking?,  // This is lent to the tracker during a search.
  firsts: List<First> = [],
  elements: List<Element> = [],  // those that are read
}

pub fn Finder.new(firmware: Firmware) -> Finder { Finder { parking: Parking(firmware) } }

// Adds the updates to what the searcher has found, and notes how that went in `effort`. `danger`
// gives the lines that let in a handler which competes for an element.
pub fn Finder.find(
  edit self,
  firmware: Firmware,
  subject: Subject,
  terms: Terms,
  edit searcher: Searcher,
  edit effort: Effort,
  danger: fn(Element) -> Lanes,
) {
  @begin(subject)
  limits = terms.limits
  if searcher.pace is :strict {
    steps = limits.rationed_variable_steps
    left = @search_on_ration(firmware, subject, limits, steps, edit searcher, danger)
    if not left.is_empty() { effort.note(:gave_up) }
  } else if terms.is_exact(firmware.lanes) {
    cost = @try_exactly(firmware, subject, terms.ceiling(), edit searcher, danger)
    effort.costs.push((firmware.lanes, cost))
    if cost.exceeds(terms.ceiling()) { effort.note(:abandoned) }
  } else {
    steps = limits.share(@elements.size, firmware.accesses.variables.size)
    left = @search_on_ration(firmware, subject, limits, steps, edit searcher, danger)
    if left.is_empty() { return }
    @search_roughly(firmware, subject, left, limits.rough, edit searcher.found)
    effort.note(:rough)
  }
}

fn Finder.begin(edit self, subject: Subject) {
  edit parking = @parking else panic("a search gives it back")
  parking.clear()
  @elements.clear()
  for site in subject.sites {
    if site.access.reads { @elements.push_unique(site.access.element) }
  }
}

// Returns what all the elements have cost, and stops as soon as that exceeds the ceiling.
fn Finder.try_exactly(
  edit self,
  firmware: Firmware,
  subject: Subject,
  ceiling: Cost,
  edit searcher: Searcher,
  danger: fn(Element) -> Lanes,
) -> Cost {
  var total = Cost {}
  for position in 0..@elements.size {
    goal = Goal { element: @elements[position], danger: danger(@elements[position]) }
    if goal.danger.is_empty() { continue }
    limit = Cost { ..ceiling, steps: ceiling.steps - total.steps }
    cost = @search(firmware, subject, goal, limit, edit searcher)
    total = Cost { steps: total.steps + cost.steps, bytes: max(total.bytes, cost.bytes) }
    if total.exceeds(ceiling) { break }
  }

  total
}

// Shares the steps out among the elements, and returns the goals of those that overran. The first
// can use more than their share, but some are kept for each.
fn Finder.search_on_ration(
  edit self,
  firmware: Firmware,
  subject: Subject,
  limits: Limits,
  steps: Int,
  edit searcher: Searcher,
  danger: fn(Element) -> Lanes,
) -> List<Goal> {
  var spent = 0, left = List<Goal>()
  for position in 0..@elements.size {
    goal = Goal { element: @elements[position], danger: danger(@elements[position]) }
    if goal.danger.is_empty() { continue }
    kept_for_later = steps / (4 * @elements.size) * (@elements.size - position - 1)
    ration = min(steps - spent - kept_for_later, limits.rationed_element_steps)
    cost = @search(firmware, subject, goal, Cost.of_steps(ration), edit searcher)
    spent += min(cost.steps, ration)
    if cost.steps > ration { left.push(goal) }
  }

  left
}

// Follows one element's value exactly. If the cost exceeds the limit, nothing has been added.
fn Finder.search(
  edit self,
  firmware: Firmware,
  subject: Subject,
  goal: Goal,
  limit: Cost,
  edit searcher: Searcher,
) -> Cost {
  list_firsts(firmware, subject, goal.element, edit @firsts)
  memory = @parking.take() else panic("a search gives it back")
  var tracker = WriteBack { firmware, subject, element: goal.element, memory }
  tracker.memory.restart(searcher.pace)
  cost = searcher.run(firmware, edit tracker, @firsts, goal, limit)
  @parking = take tracker.memory
  cost
}

fn Finder.search_roughly(
  edit self,
  firmware: Firmware,
  subject: Subject,
  goals: [Goal],
  limits: RoughLimits,
  edit found: Stretches,
) {
  edit parking = @parking else panic("a search gives it back")
  parking.find_sources(firmware, subject)
  places = if goals.size < limits.batch_size { limits.places } else { limits.places_in_batch }
  var results = parallel.map(goals.chunks(limits.batch_size).map(batch => copy batch), batch => {
    drift = Drift(firmware, places, limits.last_places)
    follow_drift(firmware, subject, batch, parking.last_loads(), drift)
  })

  for edit result in results { found.move_from(edit result) }
}

fn list_firsts(firmware: Firmware, subject: Subject, element: Element, edit firsts: List<First>) {
  firsts.clear()
  for site in subject.sites {
    if not site.access.reads or site.access.element != element { continue }
    value = Value { holder: firmware.survey.transfer_at(site.point).outputs }
    firsts.push(First { point: site.point, fact: value.fact() })
  }
}

// `last_loads` are those that can be stored in any of the subject's elements.
fn follow_drift(
  firmware: Firmware,
  subject: Subject,
  goals: [Goal],
  last_loads: [PointId],
  take drift: Drift,
) -> Stretches {
  var searcher = Searcher(firmware.flow)
  var firsts = List<First>()
  var found = Stretches {}
  for goal in goals {
    list_firsts(firmware, subject, goal.element, edit firsts)
    drift.aim(firmware, subject, goal.element, last_loads)
    var tracker = WriteBack { firmware, subject, element: goal.element, memory: drift }
    searcher.run(firmware, edit tracker, firsts, goal)
    drift = take tracker.memory
    searcher.found.merge_pieces()
    found.move_from(edit searcher.found)
  }

  found
}

type WriteBack<M: Memory> {
  firmware: read Firmware,
  subject: read Subject,
  element: Element,
  memory: M,
}

WriteBack<M: Memory> is Tracker {
  fn next_event(self, fact: Fact, start: PointId, end: PointId) -> PointId {
    value = Value.of(fact)
    if value.is_in_memory() { return @memory.next_access(@firmware, value, start, end) }
    if value.awaited() is some(id) { return @end_of_wait(@firmware.meetings.get(id), start, end) }

    var point = start
    while point < end and not @firmware.survey.concerns(point, value.holder) { point += 1 }
    point
  }

  fn ends_before(self, point: PointId, fact: Fact, edit kept: Kept) -> Bool {
    value = Value.of(fact)
    meeting = @firmware.meetings.get(value.awaited() else return false)
    flow = @firmware.flow
    is_here = if meeting.block is some(block) {
      flow.blocks[block].first == point
    } else {
      flow.instruction(point) is :ret
    }

    if is_here { keep_in(meeting.changed, value, edit kept) }
    true
  }

  fn step(edit self, point: PointId, fact: Fact, edit kept: Kept) -> Bool {
    value = Value.of(fact)
    if value.is_in_register() { return @step_register(point, value, edit kept) }
    @step_parked(point, value, edit kept)
    false
  }

  fn is_alive(self, point: PointId, fact: Fact) -> Bool {
    value = Value.of(fact)
    not value.is_in_register() or value.holder & @firmware.survey.useful_at(point) != 0
  }

  fn can_skip_blocks(self, fact: Fact) -> Bool { Value.of(fact).awaited() is none }

  fn holds_back(self, fact: Fact) -> Bool { @memory.holds_back(Value.of(fact)) }

  fn release(edit self, edit flood: Flood) { @memory.release(@firmware, edit flood) }

  fn survives(self, _call: PointId, _fact: Fact) -> Bool { false }

  fn begins_in(self, _call: PointId, _fact: Fact) -> Bool { true }

  fn ends_in(self, _call: PointId, _fact: Fact) -> Bool { true }
}

// Takes a block's points. Returns where the ways meet in it or have gone past that, or else its
// end.
fn WriteBack.end_of_wait(self, meeting: Meeting, start: PointId, end: PointId) -> PointId {
  block = @firmware.flow.block_of(start)
  loops = @firmware.loops
  is_past = meeting.within is some(id) and (loops.heads[id] == block or not loops.holds(id, block))
  if is_past or meeting.block == block { return start }
  if @firmware.flow.blocks[block].returns { end - 1 } else { end }
}

fn keep_in(holders: Holders, value: Value, edit kept: Kept) {
  var left = holders
  while left != 0 {
    kept.add(Value { ..value, holder: u32(1) << left.trailing_zeros() }.fact())
    left &= left - 1
  }
}

// Returns whether the instruction writes the value back.
fn WriteBack.step_register(edit self, point: PointId, value: Value, edit kept: Kept) -> Bool {
  if value.holder & @firmware.survey.useful_at(point) == 0 { return false }
  transfer = @firmware.survey.transfer_at(point)
  keep_in(transfer.forward(value.holder), value, edit kept)
  if value.holder & transfer.tested != 0 {
    for id in @firmware.meetings.after(@firmware.flow.block_of(point)) {
      meeting = @firmware.meetings.get(id)
      first = meeting.block.map(block => @firmware.flow.blocks[block].first)
      is_useless = first is some(at) and meeting.changed & @firmware.survey.useful_at(at) == 0
      if not is_useless { kept.add(value.awaiting(id).fact()) }
    }
  }

  if value.holder & transfer.stored == 0 { return false }
  if @firmware.accesses.position(point, @subject.id) is some(site) {
    if @subject.sites[site].access.element.may_be(@element) { return true }
  }

  target = @firmware.accesses.variable_at(point)
  if value.can_be_parked_in(target) {
    parked = Value { holder: holder_at(@firmware.flow.word(point)), parked_in: target }
    @memory.park(@firmware, @subject, value, parked, edit kept)
  }

  false
}

fn WriteBack.step_parked(self, point: PointId, value: Value, edit kept: Kept) {
  place = holder_at(@firmware.flow.word(point))
  transfer = @firmware.survey.transfer_at(point)
  if transfer.outputs != 0 and @memory.is_loaded(value, point, place) {
    kept.add(Value { ..value, holder: transfer.outputs }.fact())
  }

  if not (transfer.stored != 0 and value.is_surely_in(place)) { kept.add(value.fact()) }
}
