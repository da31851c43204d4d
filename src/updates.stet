// Finds read-modify-write sequences: a value is read from a variable, and something that's computed
// from it is written back. On the way it can pass through registers, the carry, and one other
// variable, such as a compiler's temporary.
import ./accesses { Element, Subject, VariableId }
import ./outlines { Lanes }
import ./feeders { Feeders }
import ./firmware { Firmware }
import ./flow { PointId, RoutineId }
import ./isa { Address, Word }
import ./registers { Holders }
import ./search { Tracker }
import ./stretches { Stretches }

// `danger` gives the lines that let in a handler which competes for an element.
pub fn find(
  firmware: Firmware,
  subject: Subject,
  edit found: Stretches,
  danger: fn(Element) -> Lanes,
) {
  var loads = Map<Element, List<(PointId, Value)>>()
  for site in subject.sites {
    if firmware.flow.points[site.point].instruction is :load(register, _) {
      value = Value { holder: :register(registers.holder(register)) }
      loads.get_or_insert(site.access.element, []).push((site.point, value))
    }
  }

  if loads.all((element, _) => danger(element).is_empty()) { return }
  var feeders = Feeders(firmware.flow)
  for site in subject.sites { feeders.add(firmware.flow, firmware.survey, site.point) }
  sources = Set.of(feeders.loads.map(load => firmware.accesses.variable_at(load)))
  for element, firsts in loads {
    tracker = WriteBack { firmware, subject, sources, element }
    search.run(firmware, tracker, firsts, element, danger(element), edit found)
  }
}

// `register` has one bit, which may be the carry's. An indexed store could have put the value in
// any byte of its variable.
type Holder = register(Holders) | byte(Address) | any_byte

// Something that's computed from what was read, and the variable that it has been parked in, if
// any.
data Value { holder: Holder, parked_in: VariableId? = none }

type WriteBack {
  firmware: read Firmware,
  subject: read Subject,
  sources: read Set<VariableId>,
  element: Element,
}

WriteBack is Tracker {
  Fact = Value

  fn step(self, point: PointId, value: Value, keep: fn(Value)) -> Bool {
    if value.holder is :register(held) { return @step_register(point, held, value.parked_in, keep) }
    @step_parked(point, value, keep)
    false
  }

  fn ignores(self, point: PointId, value: Value) -> Bool {
    if value.holder is :register(held) {
      transfer = registers.transfer(@firmware.flow.points[point].instruction)
      return held & (transfer.inputs | transfer.outputs | transfer.stored) == 0
    }

    not (value.parked_in is some(variable) and @firmware.accesses.is_of(point, variable))
  }

  fn enters(self, callee: RoutineId, value: Value) -> Bool {
    if value.holder is :register(held) { return held & registers.locals == 0 }
    value.parked_in is some(variable) and @firmware.footprints.touches(callee, variable)
  }

  fn survives(self, _call: PointId, _value: Value) -> Bool { false }

  fn begins_in(self, _call: PointId, _value: Value) -> Bool { true }

  fn ends_in(self, _call: PointId, _value: Value) -> Bool { true }
}

// Returns whether the instruction writes the value back.
fn WriteBack.step_register(
  self,
  point: PointId,
  held: Holders,
  parked_in: VariableId?,
  keep: fn(Value),
) -> Bool {
  if held & @firmware.survey.useful_at(point) == 0 { return false }
  transfer = registers.transfer(@firmware.flow.points[point].instruction)
  var holders = transfer.forward(held)
  while holders != 0 {
    lowest = u32(1) << holders.trailing_zeros()
    keep(Value { holder: :register(lowest), parked_in })
    holders ^= lowest
  }

  if held & transfer.stored == 0 { return false }
  if @firmware.accesses.position(point, @subject.id) is some(site) {
    if @subject.sites[site].access.element.may_be(@element) { return true }
  }

  target = @firmware.accesses.variable_at(point)
  if (parked_in is none or parked_in == target) and @sources.has(target) {
    keep(Value { holder: place_of(@firmware.flow.word(point)), parked_in: target })
  }

  false
}

fn WriteBack.step_parked(self, point: PointId, value: Value, keep: fn(Value)) {
  if @ignores(point, value) { return keep(value) }
  place = place_of(@firmware.flow.word(point))
  is_surely_here = place is :byte(_) and place == value.holder
  may_be_here = is_surely_here or place is :any_byte or value.holder is :any_byte
  instruction = @firmware.flow.points[point].instruction
  if instruction is :load(target, _) and may_be_here {
    keep(Value { ..value, holder: :register(registers.holder(target)) })
  }

  if not (instruction is :store(_, _) and is_surely_here) { keep(value) }
}

fn place_of(word: Word) -> Holder {
  if word.is_indexed() { :any_byte } else { :byte(word.address()) }
}
