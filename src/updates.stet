// Finds read-modify-write sequences: a value is read from a variable, and something that's computed
// from it is written back. On the way it can pass through registers, the carry, and one other
// variable, such as a compiler's temporary.
import ./accesses { Element, Subject }
import ./firmware { Firmware }
import ./floods { Flood }
import ./flow { PointId }
import ./marks
import ./outlines { Lanes }
import ./parking { Parking, Value, any_byte, holder_at, not_parked }
import ./places { Fact }
import ./search { First, Goal, Kept, Pace, Searcher, Tracker }

pub type Finder {
  parking: Parking?,  // This is lent to the tracker during a search.
  firsts: List<First> = [],
  elements: List<Element> = [],
}

pub fn Finder.new(firmware: Firmware) -> Finder { Finder { parking: Parking(firmware) } }

// `danger` gives the lines that let in a handler which competes for an element.
pub fn Finder.find(
  edit self,
  firmware: Firmware,
  subject: Subject,
  edit searcher: Searcher,
  danger: fn(Element) -> Lanes,
) {
  var parking = @parking.take() else panic("a search gives it back")
  parking.clear()
  @elements.clear()
  for position, first in subject.sites {
    element = first.access.element
    if first.access.writes or @elements.has(element) { continue }
    @elements.push(element)
    goal = Goal { element, danger: danger(element) }
    if goal.danger.is_empty() { continue }

    @firsts.clear()
    for site in subject.sites[position..] {
      if site.access.writes or site.access.element != element { continue }
      value = Value { holder: firmware.survey.transfer_at(site.point).outputs }
      @firsts.push(First { point: site.point, fact: value.fact() })
    }

    parking.restart()
    var tracker = WriteBack { firmware, subject, element, parking, pace: searcher.pace }
    searcher.run(firmware, edit tracker, @firsts, goal)
    parking = take tracker.parking
  }

  @parking = parking
}

type WriteBack {
  firmware: read Firmware,
  subject: read Subject,
  element: Element,
  parking: Parking,
  pace: Pace,
}

WriteBack is Tracker {
  fn next_event(self, fact: Fact, start: PointId, end: PointId) -> PointId {
    value = Value.of(fact)
    if not value.is_in_register() { return @next_access(value, start, end) }
    var point = start
    while point < end and not @firmware.survey.concerns(point, value.holder) { point += 1 }
    point
  }

  fn step(edit self, point: PointId, fact: Fact, edit kept: Kept) -> Bool {
    value = Value.of(fact)
    if value.is_in_register() { return @step_register(point, value, edit kept) }
    @step_parked(point, value, edit kept)
    false
  }

  fn is_alive(self, point: PointId, fact: Fact) -> Bool {
    value = Value.of(fact)
    not value.is_in_register() or value.holder & @firmware.survey.useful_at(point) != 0
  }

  fn can_skip_blocks(self, _fact: Fact) -> Bool { true }

  fn holds_back(self, fact: Fact) -> Bool { @parking.holds_back(Value.of(fact)) }

  fn release(edit self, edit flood: Flood) { @parking.release(@firmware, edit flood) }

  fn survives(self, _call: PointId, _fact: Fact) -> Bool { false }

  fn begins_in(self, _call: PointId, _fact: Fact) -> Bool { true }

  fn ends_in(self, _call: PointId, _fact: Fact) -> Bool { true }
}

// Returns the first access in a range to the variable that a value is parked in, or call that can
// lead to one. A quick search may skip those that are to other bytes.
fn WriteBack.next_access(self, value: Value, start: PointId, end: PointId) -> PointId {
  flow = @firmware.flow
  variable = u16(value.parked_in)
  can_skip = @pace is :quick and value.holder != any_byte
  if can_skip and @parking.directories.get(variable) is some(directory) {
    access = directory.first_in(value.holder, start, directory.first_in(any_byte, start, end))
    return marks.first_bit(
      start,
      access,
      index => flow.calls.word(index),
      call => {
        flow.callee(call) is some(callee) and @firmware.footprints.touches(callee, variable)
      },
    )
  }

  marks.first_bit(
    start,
    end,
    index => @parking.sites.word(index) | flow.calls.word(index),
    point => {
      callee = flow.callee(point) else return @firmware.accesses.is_of(point, variable)
      @firmware.footprints.touches(callee, variable)
    },
  )
}

// Returns whether the instruction writes the value back.
fn WriteBack.step_register(edit self, point: PointId, value: Value, edit kept: Kept) -> Bool {
  if value.holder & @firmware.survey.useful_at(point) == 0 { return false }
  transfer = @firmware.survey.transfer_at(point)
  var holders = transfer.forward(value.holder)
  while holders != 0 {
    lowest = u32(1) << holders.trailing_zeros()
    kept.add(Value { ..value, holder: lowest }.fact())
    holders ^= lowest
  }

  if value.holder & transfer.stored == 0 { return false }
  if @firmware.accesses.position(point, @subject.id) is some(site) {
    if @subject.sites[site].access.element.may_be(@element) { return true }
  }

  target = @firmware.accesses.variable_at(point)
  can_park = value.parked_in == not_parked or value.parked_in == target
  if can_park and @parking.can_feed(@firmware, target, @subject) {
    parked = Value { holder: holder_at(@firmware.flow.word(point)), parked_in: target }
    if value.parked_in == not_parked { @parking.add(parked) }
    kept.add(parked.fact())
  }

  false
}

fn WriteBack.step_parked(self, point: PointId, value: Value, edit kept: Kept) {
  place = holder_at(@firmware.flow.word(point))
  transfer = @firmware.survey.transfer_at(point)
  if transfer.outputs != 0 and value.may_be_in(place) and @parking.may_lead_back(point) {
    kept.add(Value { ..value, holder: transfer.outputs }.fact())
  }

  if not (transfer.stored != 0 and value.is_surely_in(place)) { kept.add(value.fact()) }
}
