// Finds read-modify-write sequences: a value is read from a variable, and something that's computed
// from it is written back. On the way it can pass through registers, the carry, and one other
// variable, such as a compiler's temporary.
import ./accesses { Access, Element, Site }
import ./effects { Effect }
import ./firmware { Firmware }
import ./flow { PointId, RoutineId }
import ./isa { Address, Operation, Register, Source }
import ./search { Stretch, Tracker }

// Takes one variable's sites. Each stretch is returned with the element that it's about.
pub fn find(
  firmware: Firmware,
  sites: [Site],
  is_risky: fn(Element, RoutineId, Effect) -> Bool,
) -> List<(Element, Stretch)> {
  var loads = Map<Element, List<(PointId, Value)>>()
  for site in sites {
    if firmware.flow.points[site.point].instruction is :load(register, _) {
      value = Value { holder: :register(register) }
      loads.get_or_insert(site.access.element(), []).push((site.point, value))
    }
  }

  var found = List<(Element, Stretch)>()
  for element, firsts in loads {
    tracker = WriteBack { firmware, variable: sites[0].access.variable.address, element }
    stretches = search.stretches(firmware, tracker, firsts, (routine, exposure) => {
      is_risky(element, routine, exposure)
    })

    for stretch in take stretches { found.push((element, stretch)) }
  }

  found
}

// An indexed store could have put the value in any byte of its variable.
type Holder = register(Register) | carry | byte(Address) | any_byte

// Something that's computed from what was read, and the variable that it has been parked in, if
// any.
data Value { holder: Holder, parked_in: Address? = none }

fn Value.moved_to(self, holder: Holder) -> Value { Value { ..self, holder } }

fn Value.is_in(self, register: Register?) -> Bool { @holder is :register(own) and register == own }

fn Value.is_local(self) -> Bool { @holder is :register(own) and isa.is_local(own) }

fn Value.is_read_by(self, access: Access) -> Bool {
  if @parked_in != access.variable.address { return false }
  match @holder {
    :byte(address) => access.operand.index is not none or access.operand.address == address
    :any_byte => true
    :register(_) | :carry => false
  }
}

type WriteBack { firmware: read Firmware, variable: Address, element: Element }

WriteBack is Tracker {
  Fact = Value

  fn step(self, point: PointId, value: Value, keep: fn(Value)) -> Bool {
    match @firmware.flow.points[point].instruction {
      :compute(operation, target, source) => compute(value, operation, target, source, keep)
      :load(target, operand) => {
        // What's looked up in a table depends on the index.
        is_loaded = value.is_in(operand.index) or value.is_read_by(@access(point))
        if is_loaded { keep(value.moved_to(:register(target))) }
        if not value.is_in(target) { keep(value) }
      }
      :store(_, source) => return @store(value, @access(point), source, keep)
      :ret => if not value.is_local() { keep(value) }
      :nop | :save | :restore | :enable(_) | :disable(_) | :jump(_, _) => keep(value)
      :increment(_) | :decrement(_) => keep(value)
      :call(_) => panic("the search handles calls")
    }

    false
  }

  fn enters(self, callee: RoutineId, value: Value) -> Bool {
    if value.holder is :register(_) | :carry { return not value.is_local() }
    value.parked_in is some(variable) and @firmware.footprints.touches(callee, variable)
  }

  fn survives(self, _call: PointId, _value: Value) -> Bool { false }
}

fn WriteBack.access(self, point: PointId) -> Access {
  @firmware.accesses.at[point] else panic("a load or a store is an access")
}

// Returns whether the store writes the value back.
fn WriteBack.store(self, value: Value, access: Access, source: Register, keep: fn(Value)) -> Bool {
  place: Holder = if access.operand.index is none {
    :byte(access.operand.address)
  } else {
    :any_byte
  }

  is_overwritten = place is :byte(_) and value.holder == place
  if not is_overwritten { keep(value) }
  if not value.is_in(source) { return false }

  variable = access.variable.address
  if variable == @variable and access.element().may_be(@element) { return true }
  if value.parked_in is none or value.parked_in == variable {
    keep(Value { holder: place, parked_in: variable })
  }

  false
}

fn compute(value: Value, operation: Operation, target: Register, source: Source, keep: fn(Value)) {
  // Subtracting a register from itself gives the same whatever it held, and so does xor.
  cancels =
    source == :register(target) and operation is :bit_xor | :subtract | :subtract_carry | :compare
  is_input = match value.holder {
    :register(own) =>
      not cancels and (source == :register(own) or (own == target and operation.reads_target))
    :carry => operation.reads_carry
    :byte(_) | :any_byte => false
  }

  writes_target = operation != :compare
  if is_input and writes_target { keep(value.moved_to(:register(target))) }
  if is_input and operation.writes_carry { keep(value.moved_to(:carry)) }

  is_overwritten =
    (writes_target and value.is_in(target)) or (operation.writes_carry and value.holder == :carry)
  if not is_overwritten { keep(value) }
}
