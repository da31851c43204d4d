// Finds read-modify-write sequences: a value is read from a variable, and something that's computed
// from it is written back. On the way it can pass through registers, flags, and one other
// variable, such as a compiler's temporary. If a branch tests it, it also passes to whatever is
// changed before the ways meet again.
import ./accesses { Element, Subject }
import ./firmware { Firmware }
import ./floods { Flood }
import ./flow { PointId }
import ./marks
import ./meetings { Meeting }
import ./outlines { Lanes }
import ./parking { Parking, Value, any_byte, holder_at, not_parked }
import ./places { Fact }
import ./registers { Holders }
import ./search { First, Goal, Kept, Pace, Searcher, Tracker }

pub type Finder {
  parking: Parking?,  // This is lent to the tracker during a search.
  firsts: List<First> = [],
  elements: List<Element> = [],
}

pub fn Finder.new(firmware: Firmware) -> Finder { Finder { parking: Parking(firmware) } }

// `danger` gives the lines that let in a handler which competes for an element.
pub fn Finder.find(
  edit self,
  firmware: Firmware,
  subject: Subject,
  edit searcher: Searcher,
  danger: fn(Element) -> Lanes,
) {
  var parking = @parking.take() else panic("a search gives it back")
  parking.clear()
  @elements.clear()
  for position, first in subject.sites {
    element = first.access.element
    if not first.access.reads or @elements.has(element) { continue }
    @elements.push(element)
    goal = Goal { element, danger: danger(element) }
    if goal.danger.is_empty() { continue }

    @firsts.clear()
    for site in subject.sites[position..] {
      if not site.access.reads or site.access.element != element { continue }
      value = Value { holder: firmware.survey.transfer_at(site.point).outputs }
      @firsts.push(First { point: site.point, fact: value.fact() })
    }

    parking.restart()
    var tracker = WriteBack { firmware, subject, element, parking, pace: searcher.pace }
    searcher.run(firmware, edit tracker, @firsts, goal)
    parking = take tracker.parking
  }

  @parking = parking
}

type WriteBack {
  firmware: read Firmware,
  subject: read Subject,
  element: Element,
  parking: Parking,
  pace: Pace,
}

WriteBack is Tracker {
  fn next_event(self, fact: Fact, start: PointId, end: PointId) -> PointId {
    value = Value.of(fact)
    if value.is_in_memory() { return @next_access(value, start, end) }
    if value.awaited() is some(id) { return @end_of_wait(@firmware.meetings.get(id), start, end) }

    var point = start
    while point < end and not @firmware.survey.concerns(point, value.holder) { point += 1 }
    point
  }

  fn ends_before(self, point: PointId, fact: Fact, edit kept: Kept) -> Bool {
    value = Value.of(fact)
    meeting = @firmware.meetings.get(value.awaited() else return false)
    flow = @firmware.flow
    is_here = if meeting.block is some(block) {
      flow.blocks[block].first == point
    } else {
      flow.instruction(point) is :ret
    }

    if is_here { keep_in(meeting.changed, value, edit kept) }
    true
  }

  fn step(edit self, point: PointId, fact: Fact, edit kept: Kept) -> Bool {
    value = Value.of(fact)
    if value.is_in_register() { return @step_register(point, value, edit kept) }
    @step_parked(point, value, edit kept)
    false
  }

  fn is_alive(self, point: PointId, fact: Fact) -> Bool {
    value = Value.of(fact)
    not value.is_in_register() or value.holder & @firmware.survey.useful_at(point) != 0
  }

  fn can_skip_blocks(self, fact: Fact) -> Bool { Value.of(fact).awaited() is none }

  fn holds_back(self, fact: Fact) -> Bool { @parking.holds_back(Value.of(fact)) }

  fn release(edit self, edit flood: Flood) { @parking.release(@firmware, edit flood) }

  fn survives(self, _call: PointId, _fact: Fact) -> Bool { false }

  fn begins_in(self, _call: PointId, _fact: Fact) -> Bool { true }

  fn ends_in(self, _call: PointId, _fact: Fact) -> Bool { true }
}

// Takes a block's points. Returns where the ways meet in it or have gone past that, or else its
// end.
fn WriteBack.end_of_wait(self, meeting: Meeting, start: PointId, end: PointId) -> PointId {
  block = @firmware.flow.block_of(start)
  loops = @firmware.loops
  is_past = meeting.within is some(id) and (loops.heads[id] == block or not loops.holds(id, block))
  if is_past or meeting.block == block { return start }
  if @firmware.flow.blocks[block].returns { end - 1 } else { end }
}

// Returns the first access in a range to the variable that a value is parked in, or call that can
// lead to one. A quick search may skip those that are to other bytes.
fn WriteBack.next_access(self, value: Value, start: PointId, end: PointId) -> PointId {
  flow = @firmware.flow
  variable = u16(value.parked_in)
  can_skip = @pace is :quick and value.holder != any_byte
  if can_skip and @parking.directories.get(variable) is some(directory) {
    access = directory.first_in(value.holder, start, directory.first_in(any_byte, start, end))
    return marks.first_bit(
      start,
      access,
      index => flow.calls.word(index),
      call => {
        flow.callee(call) is some(callee) and @firmware.footprints.touches(callee, variable)
      },
    )
  }

  marks.first_bit(
    start,
    end,
    index => @parking.sites.word(index) | flow.calls.word(index),
    point => {
      callee = flow.callee(point) else return @firmware.accesses.is_of(point, variable)
      @firmware.footprints.touches(callee, variable)
    },
  )
}

fn keep_in(holders: Holders, value: Value, edit kept: Kept) {
  var left = holders
  while left != 0 {
    kept.add(Value { ..value, holder: u32(1) << left.trailing_zeros() }.fact())
    left &= left - 1
  }
}

// Returns whether the instruction writes the value back.
fn WriteBack.step_register(edit self, point: PointId, value: Value, edit kept: Kept) -> Bool {
  if value.holder & @firmware.survey.useful_at(point) == 0 { return false }
  transfer = @firmware.survey.transfer_at(point)
  keep_in(transfer.forward(value.holder), value, edit kept)
  if value.holder & transfer.tested != 0 {
    for id in @firmware.meetings.after(@firmware.flow.block_of(point)) {
      meeting = @firmware.meetings.get(id)
      first = meeting.block.map(block => @firmware.flow.blocks[block].first)
      is_useless = first is some(at) and meeting.changed & @firmware.survey.useful_at(at) == 0
      if not is_useless { kept.add(value.awaiting(id).fact()) }
    }
  }

  if value.holder & transfer.stored == 0 { return false }
  if @firmware.accesses.position(point, @subject.id) is some(site) {
    if @subject.sites[site].access.element.may_be(@element) { return true }
  }

  target = @firmware.accesses.variable_at(point)
  can_park = value.parked_in == not_parked or value.parked_in == target
  if can_park and @parking.can_feed(@firmware, target, @subject) {
    parked = Value { holder: holder_at(@firmware.flow.word(point)), parked_in: target }
    if value.parked_in == not_parked { @parking.add(parked) }
    kept.add(parked.fact())
  }

  false
}

fn WriteBack.step_parked(self, point: PointId, value: Value, edit kept: Kept) {
  place = holder_at(@firmware.flow.word(point))
  transfer = @firmware.survey.transfer_at(point)
  if transfer.outputs != 0 and value.may_be_in(place) and @parking.may_lead_back(point) {
    kept.add(Value { ..value, holder: transfer.outputs }.fact())
  }

  if not (transfer.stored != 0 and value.is_surely_in(place)) { kept.add(value.fact()) }
}
