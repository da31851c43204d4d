// The reads of one multi-byte variable, or its writes, and their roles in their bursts.
import ../code/accesses { Element, Site, Subject, VariableId }
import ../code/firmware { Firmware }
import ../code/flow { Flow, PointId }
import ../code/loops { LoopId }
import ../inputs/isa { Address }
import ../races/conflicts { Kind }
import ./bursts { Cutter, Member, Role }
import ./bytesets { ByteSets }
import ./indexed

pub data Touch {
  point: PointId,
  address: Address,
  element: Element,
  byte: u16,
  role: Role = Role {},

  // If a loop steps this access through the variable's bytes, this is the innermost one.
  in_loop: LoopId? = none,

  // These are for indexed accesses that aren't bursts.
  is_joined: Bool = false,      // Its role is in such an access.
  begins_bridge: Bool = false,  // A bridge leads through branches to the next touch of its element.
  ends_bridge: Bool = false,
  steps_to: List<Address> = [],   // Bridges lead to these, past steps of the index.
  stepped_from: Element? = none,  // what the touch before it names, if it's joined by such steps
}

pub type Touches {
  pub readonly variable: VariableId = 0,
  pub readonly all: List<Touch> = [],  // These are in the order of their addresses.
  pub readonly elements: List<Element> = [],
  pub readonly has_loops: Bool = false,
  positions: List<u32?> = [],  // where each of the variable's sites is in `all`

  // One element is looked at at a time. A gap goes from one of its touches to the next in its
  // burst.
  pub readonly element: Element = Element { number: 0, index: none },
  gaps: List<(Address, Address)> = [],

  members: List<Member> = [],
  cutter: Cutter = Cutter(),
}

pub fn Touches.new() -> Touches { Touches {} }

pub fn Touches.collect(
  edit self,
  firmware: Firmware,
  subject: Subject,
  kind: Kind,
  edit sets: ByteSets,
) {
  @variable = subject.id
  @all.clear()
  @elements.clear()
  @positions.clear()
  for Site { point, address, access, .. } in subject.sites {
    if not kind.is_made_by(access) {
      @positions.push(none)
      continue
    }

    @positions.push(u32(@all.size))
    @all.push(Touch { point, address, element: access.element, byte: access.byte })
    @elements.push_unique(access.element)
  }

  sets.reset(subject.variable.size)
  @cut(firmware, kind, edit sets)
  indexed.join(firmware, edit @all, edit sets, is_write: kind is :multi_byte_write)
  if @all.any(touch => touch.is_joined) { @cut(firmware, kind, edit sets) }

  @has_loops = false
  for edit touch in @all {
    if not touch.role.is_any_byte() { continue }
    touch.in_loop = firmware.loops.around(firmware.flow.block_of(touch.point))
    if touch.in_loop is not none { @has_loops = true }
  }
}

// Cuts the touches that aren't joined into bursts. None has a joined touch of its element inside
// it.
fn Touches.cut(edit self, firmware: Firmware, kind: Kind, edit sets: ByteSets) {
  for index in 0..@elements.size {
    element = @elements[index]
    var start = 0
    while start < @all.size {
      count = @all[start..].find_where(touch => touch.is_joined and touch.element == element)
        else (@all.size - start)
      @give_roles(firmware, element, start, start + count, kind, edit sets)
      start += count + 1
    }
  }
}

fn Touches.give_roles(
  edit self,
  firmware: Firmware,
  element: Element,
  start: Int,
  end: Int,
  kind: Kind,
  edit sets: ByteSets,
) {
  @members.clear()
  for touch in @all[start..end] {
    if touch.element == element and @members.last()?.address != touch.address {
      @members.push(Member { address: touch.address, byte: touch.byte })
    }
  }

  @cutter.give_roles(
    firmware.inlets,
    edit @members,
    edit sets,
    is_indexed: element.index is not none,
    is_write: kind is :multi_byte_write,
  )
  var member = 0
  for edit touch in @all[start..end] {
    if touch.element != element { continue }
    if @members[member].address != touch.address { member += 1 }
    touch.role = @members[member].role
  }
}

pub fn Touches.look_at(edit self, element: Element) {
  @element = element
  @gaps.clear()
  for touch in @all {
    if touch.element == element and touch.role.next is some(next) {
      @gaps.push((touch.address, next))
    }
  }
}

// Whether a touch is to the element that's being looked at.
pub fn Touches.owns(self, touch: Touch) -> Bool { touch.element == @element }

// Returns where a point's touch is in `all`, if it has one.
pub inline fn Touches.position(self, firmware: Firmware, point: PointId) -> u32? {
  @positions[try firmware.accesses.position(point, @variable)]
}

pub fn Touches.is_in_gap(self, address: Address) -> Bool {
  after = @gaps.partition_point(((first, _)) => first < address)
  @gaps.get(after - 1) is some((_, next)) and address < next
}

// Whether the element is only touched by whole bursts, each in one block with nothing else that
// could touch the variable in its way. Then no path can leave an access unfinished.
pub fn Touches.are_unbroken(self, flow: Flow) -> Bool {
  for position, touch in @all {
    if not @owns(touch) { continue }
    if not touch.role.is_whole { return false }
    if touch.role.next is none { continue }
    next = @all[position + 1]
    is_straight =
      next.address == touch.role.next and flow.block_of(next.point) == flow.block_of(touch.point)
    if not is_straight or flow.calls.first_in(touch.point, next.point) < next.point { return false }
  }

  flow.is_tidy
}
