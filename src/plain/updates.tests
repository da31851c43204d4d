// Finds read-modify-write sequences: a value is read from a variable, and something that's computed
// from it is written back. On the way it can pass through registers, flags, and one other
// variable, such as a compiler's temporary. If a branch tests it, it also passes to whatever is
// changed before the ways meet again.
import /src/inputs/isa { Address, Operand }
import /src/interrupts/effects { Effect }
import ./accesses { Element, Site }
import ./firmware { Firmware }
import ./flow { PointId, RoutineId }
import ./meetings { Meeting }
import ./registers { Holders }
import ./search { Stretch, Tracker }

// Takes one variable's sites. Each stretch is returned with the element that it's about.
pub fn find(
  firmware: Firmware,
  sites: [Site],
  is_risky: fn(Element, RoutineId, Effect) -> Bool,
) -> List<(Element, Stretch)> {
  var loads = Map<Element, List<(PointId, Value)>>()
  for site in sites {
    if site.access.reads {
      outputs = registers.transfer(firmware.flow.points[site.point].instruction).outputs
      value = Value { holder: :register(outputs) }
      loads.get_or_insert(site.access.element(), []).push((site.point, value))
    }
  }

  var found = List<(Element, Stretch)>()
  for element, firsts in loads {
    tracker = WriteBack { firmware, variable: sites[0].access.variable.address, element }
    stretches = search.stretches(firmware, tracker, firsts, (routine, exposure) => {
      is_risky(element, routine, exposure)
    })

    for stretch in take stretches { found.push((element, stretch)) }
  }

  found
}

// `register` has one bit, which may be a flag's. An indexed store could have put the value in
// any byte of its variable. After a branch has tested it, it's in the choice of way to a meeting.
type Holder = register(Holders) | byte(Address) | any_byte | choice(Meeting)

// Something that's computed from what was read, and the variable that it has been parked in, if
// any.
data Value { holder: Holder, parked_in: Address? = none }

type WriteBack { firmware: read Firmware, variable: Address, element: Element }

WriteBack is Tracker {
  Fact = Value

  fn step(self, point: PointId, value: Value, keep: fn(Value)) -> Bool {
    if value.holder is :register(held) { return @step_register(point, held, value.parked_in, keep) }
    if value.holder is :choice(_) { keep(value) } else { @step_parked(point, value, keep) }
    false
  }

  fn ends_before(self, point: PointId, value: Value) -> List<Value>? {
    :choice(meeting) = value.holder else return none
    returns = @firmware.flow.points[point].instruction is :ret
    if meeting.point == point or (returns and meeting.point is none) {
      return each_in(meeting.changed, value.parked_in)
    }

    is_past = meeting.within is some(head)
      and (point == head or not @firmware.loops.heads_around(point).has(head))
    if is_past or returns { [] } else { none }
  }

  fn ignores(self, point: PointId, value: Value) -> Bool {
    if value.holder is :register(held) {
      transfer = registers.transfer(@firmware.flow.points[point].instruction)
      return held & (transfer.inputs | transfer.outputs | transfer.stored | transfer.tested) == 0
    }

    if value.holder is :choice(_) { return true }
    not (value.parked_in is some(variable) and @firmware.accesses.is_of(point, variable))
  }

  fn enters(self, callee: RoutineId, value: Value) -> Bool {
    if value.holder is :register(held) { return held & registers.locals == 0 }
    if value.holder is :choice(_) { return false }
    value.parked_in is some(variable) and @firmware.footprints.touches(callee, variable)
  }

  fn survives(self, _call: PointId, _value: Value) -> Bool { false }

  fn begins_in(self, _call: PointId, _value: Value) -> Bool { true }

  fn ends_in(self, _call: PointId, _value: Value) -> Bool { true }
}

fn each_in(holders: Holders, parked_in: Address?) -> List<Value> {
  List
    .filled_by(18, bit => u32(1) << bit)
    .filter(holder => holders & holder != 0)
    .map(holder => Value { holder: :register(holder), parked_in })
}

// Returns whether the instruction writes the value back.
fn WriteBack.step_register(
  self,
  point: PointId,
  held: Holders,
  parked_in: Address?,
  keep: fn(Value),
) -> Bool {
  if held & @firmware.survey.useful_at(point) == 0 { return false }
  transfer = registers.transfer(@firmware.flow.points[point].instruction)
  for value in each_in(transfer.forward(held), parked_in) { keep(value) }
  if held & transfer.tested != 0 {
    for meeting in @firmware.meetings[point] { keep(Value { holder: :choice(meeting), parked_in }) }
  }

  if held & transfer.stored == 0 { return false }
  access = @firmware.accesses.at[point] else panic("a store is an access")
  target = access.variable.address
  if target == @variable and access.element().may_be(@element) { return true }
  if (parked_in is none or parked_in == target) and @firmware.survey.can_feed(target, @variable) {
    keep(Value { holder: place_of(access.operand), parked_in: target })
  }

  false
}

fn WriteBack.step_parked(self, point: PointId, value: Value, keep: fn(Value)) {
  access = @firmware.accesses.at[point] else return keep(value)
  if value.parked_in != access.variable.address { return keep(value) }
  place = place_of(access.operand)
  is_surely_here = place is :byte(_) and place == value.holder
  may_be_here = is_surely_here or place is :any_byte or value.holder is :any_byte
  instruction = @firmware.flow.points[point].instruction
  if access.reads and may_be_here {
    keep(Value { ..value, holder: :register(registers.transfer(instruction).outputs) })
  }

  if not (instruction is :store(_, _) and is_surely_here) { keep(value) }
}

fn place_of(operand: Operand) -> Holder {
  if operand.index is none { :byte(operand.address) } else { :any_byte }
}
