// Finds the reads of a variable that take several instructions, or the writes.
import bitset { BitSet }
import /src/interrupts/effects { Effect }
import ./accesses { Element, Site }
import ./bursts { Inlets }
import ./courses { Course }
import ./firmware { Firmware }
import ./flow { PointId, RoutineId }
import ./indexed { Joints, Use }
import ./loops { LoopId }
import ./pairing { Touch, Touches }
import ./search { Stretch, Tracker }

// Takes the sites that read one variable, or those that write it. Each stretch is returned with the
// element that it's about.
pub fn find(
  firmware: Firmware,
  inlets: Inlets,
  sites: [Site],
  is_write: Bool,
  has_rivals: fn(Element) -> Bool,
  is_risky: fn(Element, RoutineId, Effect) -> Bool,
) -> List<(Element, Stretch)> {
  variable = sites.first()?.access.variable else return []
  joints = indexed.join(firmware, inlets, in_bursts(firmware, inlets, sites, is_write), is_write)

  // The rest are cut again, into bursts that have no joined touch of their element inside them.
  var roles = copy joints.roles
  for _, own in sites.group_by(site => site.access.element()) {
    for rest in own.split_where(site => joints.roles.has(site.point)) {
      for use in in_bursts(firmware, inlets, rest, is_write) { roles[use.point] = use.role }
    }
  }

  var steps = Map<PointId, Step>(), in_loops = Map<PointId, LoopId>()
  for site in sites {
    role = roles.get(site.point) else panic("each access has a role")
    touch = Touch { byte: site.access.byte(), role }
    steps[site.point] = Step {
      element: site.access.element(),
      touch,
      stepped_from: joints.stepped_from.get(site.point),
    }

    if role.is_any_byte() and firmware.loops.around(site.point) is some(innermost) {
      in_loops[site.point] = innermost
    }
  }

  var by_element = Map<Element, Touches>()
  for point, step in steps {
    edit touches = by_element.get_or_insert(step.element, Touches { variable, in_loops })
    touches.add(point, firmware.flow.points[point].address, step.touch)
  }

  lone = if in_loops.is_empty() {
    Set()
  } else {
    lone_starts(firmware, inlets, by_element, has_rivals)
  }

  var found = List<(Element, Stretch)>()
  for element, touches in by_element {
    if not has_rivals(element) { continue }

    // Two accesses with one index register needn't be to one element, so paths can't tell more.
    course = if element.index is none {
      courses.chart(firmware, inlets, touches)
    } else {
      courses.by_bursts(touches)
    }

    for so_far, firsts in groups_of(course, in_loops) {
      tracker = NextByte {
        firmware,
        steps,
        lone,
        element,
        touches,
        course,
        so_far: BitSet.of_words(so_far),
      }

      stretches = search.stretches(firmware, tracker, firsts, (routine, exposure) => {
        is_risky(element, routine, exposure)
      })

      for stretch in take stretches { found.push((element, stretch)) }
    }

    var firsts = List<(PointId, Bridge)>()
    for point, _ in touches.at {
      if joints.bridge_starts.has(point) { firsts.push((point, :same_element)) }
      for (from, to) in joints.steps.filter(step => step.0 == point) {
        firsts.push((point, :step(from, to)))
      }
    }

    crossing = Crossing { firmware, touches, joints }
    stretches = search.stretches(firmware, crossing, firsts, (routine, exposure) => {
      is_risky(element, routine, exposure)
    })

    for stretch in take stretches { found.push((element, stretch)) }
  }

  found
}

fn in_bursts(firmware: Firmware, inlets: Inlets, sites: [Site], is_write: Bool) -> List<Use> {
  size = sites.first()?.access.variable.size else return []
  var accessed = sites.map(site => (firmware.flow.points[site.point].address, site.access))
  accessed.dedup()
  roles = bursts.roles(inlets, accessed, size, is_write)
  sites.map(site => {
    address = firmware.flow.points[site.point].address
    Use { point: site.point, address, access: site.access, role: roles[address] }
  })
}

// Returns the accesses that needn't be part of a whole one or of a loop, and the calls that can
// begin with one.
fn lone_starts(
  firmware: Firmware,
  inlets: Inlets,
  by_element: Map<Element, Touches>,
  has_rivals: fn(Element) -> Bool,
) -> Set<PointId> {
  var lone = Set<PointId>()
  for element, touches in by_element {
    lone.extend(
      if element.index is none {
        pairing.lone_starts(firmware, inlets, touches, has_rivals(element))
      } else {
        firmware.flow.with_calls_to(touches.at.filter_map((point, touch) => {
          if touch.role.is_any_byte() and not touches.in_loops.has(point) { point } else { none }
        }))
      }
    )
  }

  lone
}

// Accesses that leave the same bytes to come are searched from together.
fn groups_of(
  course: Course,
  in_loops: Map<PointId, LoopId>,
) -> Map<List<u64>, List<(PointId, Wait)>> {
  var groups = Map<List<u64>, List<(PointId, Wait)>>()
  for point, so_far in course.so_far {
    edit firsts = groups.get_or_insert(so_far.key(), [])
    if in_loops.get(point) is some(innermost) {
      firsts.push((point, :next_turn(innermost)))
      firsts.push((point, :lone_byte))
    } else {
      firsts.push((point, :next_byte))
    }
  }

  groups
}

type Step { element: Element, touch: Touch, stepped_from: Element? }

// What an access is waiting for. One that a loop repeats waits for the next turn for as long as
// it's in that loop, and apart from that only pairs with a lone byte.
type Wait = next_byte | next_turn(LoopId) | lone_byte

// Follows an element that's partly done as far as its next access.
type NextByte {
  firmware: read Firmware,
  steps: read Map<PointId, Step>,
  lone: read Set<PointId>,
  element: Element,
  touches: read Touches,
  course: read Course,
  so_far: BitSet,
}

NextByte is Tracker {
  Fact = Wait

  fn step(self, point: PointId, wait: Wait, keep: fn(Wait)) -> Bool {
    if wait is :next_turn(id) {
      if @firmware.loops.holds(id, point) { keep(wait) }
      return @touches.in_loops.get(point) == id
    }

    step = @steps.get(point) else {
      keep(wait)
      return false
    }

    if wait is :next_byte { return @step_to_next_byte(point, step, keep) }
    is_lone = @lone.has(point)
    if is_lone and step.touch.role.next is not none { keep(wait) }
    is_lone
  }

  fn ends_before(self, _point: PointId, _wait: Wait) -> List<Wait>? { none }

  fn ignores(self, point: PointId, wait: Wait) -> Bool {
    if wait is :next_turn(id) and not @firmware.loops.holds(id, point) { return false }
    not @firmware.accesses.is_of(point, @touches.variable.address)
  }

  // Going into a subroutine leaves a loop, so the next turn is only awaited if it `survives`.
  fn enters(self, callee: RoutineId, wait: Wait) -> Bool {
    wait is :next_turn(_) or @firmware.footprints.touches(callee, @touches.variable.address)
  }

  fn survives(self, call: PointId, wait: Wait) -> Bool {
    match wait {
      :next_byte => @course.outlasts(@touches, call, @firmware.flow.points[call].address)
      :next_turn(id) => @firmware.loops.holds(id, call)
      :lone_byte => false
    }
  }

  fn begins_in(self, call: PointId, _wait: Wait) -> Bool { not @course.closed_after.has(call) }

  fn ends_in(self, call: PointId, wait: Wait) -> Bool {
    match wait {
      :next_byte => not @course.closed_before.has(call)
      :next_turn(_) => false
      :lone_byte => @lone.has(call)
    }
  }
}

fn NextByte.step_to_next_byte(self, point: PointId, step: Step, keep: fn(Wait)) -> Bool {
  if step.element != @element and step.stepped_from != @element {
    // A lone byte becomes part of the loop that it pairs with.
    is_lone =
      not @so_far.is_empty() and not @touches.is_in_gap(@firmware.flow.points[point].address)
    keep(
      if is_lone and @touches.in_loops.get(point) is some(id) { :next_turn(id) } else { :next_byte }
    )
  }

  step.element.may_be(@element) and @course.continues(point, step.touch, @so_far)
}

// What a gap in an indexed access is waiting for.
type Bridge = same_element | step(PointId, PointId)

type Crossing { firmware: read Firmware, touches: read Touches, joints: read Joints }

Crossing is Tracker {
  Fact = Bridge

  fn step(self, point: PointId, bridge: Bridge, keep: fn(Bridge)) -> Bool {
    if bridge is :step(from, to) {
      flow = @firmware.flow
      if flow.points[from].address < flow.points[point].address < flow.points[to].address {
        keep(bridge)
      }

      return point == to
    }

    if @touches.at.has(point) { return @joints.bridge_ends.has(point) }
    keep(bridge)
    false
  }

  fn ends_before(self, _point: PointId, _bridge: Bridge) -> List<Bridge>? { none }

  fn ignores(self, _point: PointId, _bridge: Bridge) -> Bool { false }

  fn enters(self, _callee: RoutineId, _bridge: Bridge) -> Bool { false }

  fn survives(self, _call: PointId, _bridge: Bridge) -> Bool { true }

  fn begins_in(self, _call: PointId, _bridge: Bridge) -> Bool { false }

  fn ends_in(self, _call: PointId, _bridge: Bridge) -> Bool { false }
}
