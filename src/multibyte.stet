// Finds the reads of a variable that take several instructions, or the writes.
import bitset { BitSet }
import ./accesses { Element, Site, Subject }
import ./bursts { Inlets }
import ./courses { Course }
import ./outlines { Lanes }
import ./firmware { Firmware }
import ./flow { PointId, RoutineId }
import ./loops { LoopId }
import ./pairing { Touch, Touches }
import ./places { Fact }
import ./search { First, Goal, Kept, Searcher, Tracker }

// Takes the sites that read one variable, or those that write it.
pub fn find(
  firmware: Firmware,
  subject: Subject,
  sites: [Site],
  edit searcher: Searcher,
  danger: fn(Element) -> Lanes,
) {
  if sites.all(site => danger(site.access.element).is_empty()) { return }
  inlets = firmware.inlets
  variable = subject.variable
  var accessed = sites.map(site => (firmware.flow.points[site.point].address, site.access))
  accessed.dedup()
  roles = bursts.roles(inlets, accessed, variable.size)
  var steps = Map<PointId, Step>(), in_loops = Map<PointId, LoopId>()
  for site in sites {
    address = firmware.flow.points[site.point].address
    role = roles.get(address) else panic("each access has a role")
    touch = Touch { byte: site.access.byte, role }
    steps[site.point] = Step { element: site.access.element, touch }
    if role.is_any_byte()
        and firmware.loops.around(firmware.flow.block_of(site.point)) is some(innermost) {
      in_loops[site.point] = innermost
    }
  }

  var by_element = Map<Element, Touches>()
  for point, step in steps {
    edit touches =
      by_element.get_or_insert(step.element, Touches { id: subject.id, variable, in_loops })
    touches.add(point, firmware.flow.points[point].address, step.touch)
  }

  lone = if in_loops.is_empty() { Set() } else { lone_starts(firmware, inlets, by_element) }
  for element, touches in by_element {
    // Two accesses with one index register needn't be to one element, so paths can't tell more.
    course = if element.index is none {
      courses.chart(firmware, inlets, touches)
    } else {
      courses.by_bursts(touches)
    }

    for so_far, firsts in groups_of(course, in_loops) {
      var tracker = NextByte {
        firmware,
        steps,
        lone,
        element,
        touches,
        course,
        so_far: BitSet.of_words(so_far),
      }

      searcher.run(firmware, edit tracker, firsts, Goal { element, danger: danger(element) })
    }
  }
}

// Returns the accesses that needn't be part of a whole one or of a loop, and the calls that can
// begin with one.
fn lone_starts(
  firmware: Firmware,
  inlets: Inlets,
  by_element: Map<Element, Touches>,
) -> Set<PointId> {
  var lone = Set<PointId>()
  for element, touches in by_element {
    lone.extend(
      if element.index is none {
        pairing.lone_starts(firmware, inlets, touches)
      } else {
        firmware.flow.with_calls_to(touches.at.filter_map((point, touch) => {
          if touch.role.is_any_byte() and not touches.in_loops.has(point) { point } else { none }
        }))
      }
    )
  }

  lone
}

// Accesses that leave the same bytes to come are searched from together.
fn groups_of(course: Course, in_loops: Map<PointId, LoopId>) -> Map<List<u64>, List<First>> {
  var groups = Map<List<u64>, List<First>>()
  for point, so_far in course.so_far {
    edit firsts = groups.get_or_insert(so_far.key(), [])
    if in_loops.get(point) is some(innermost) {
      firsts.push(First { point, fact: innermost })
      firsts.push(First { point, fact: lone_byte })
    } else {
      firsts.push(First { point, fact: next_byte })
    }
  }

  groups
}

type Step { element: Element, touch: Touch }

// What an access is waiting for. One that a loop repeats waits for the next turn for as long as
// it's in that loop, and apart from that only pairs with a lone byte. The fact for the next
// turn is the loop's number.
const next_byte: Fact = 1 << 32
const lone_byte: Fact = 2 << 32

// Follows an element that's partly done as far as its next access.
type NextByte {
  firmware: read Firmware,
  steps: read Map<PointId, Step>,
  lone: read Set<PointId>,
  element: Element,
  touches: read Touches,
  course: read Course,
  so_far: BitSet,
}

NextByte is Tracker {
  fn next_event(self, wait: Fact, start: PointId, end: PointId) -> PointId {
    flow = @firmware.flow
    if not @is_alive(start, wait) and not flow.calls.has(start) { return start }
    for point in start..end {
      // Going into a subroutine leaves a loop, so the next turn is only awaited if it `survives`.
      is_event = if flow.callee(point) is some(callee) {
        wait < next_byte or @firmware.footprints.touches(callee, @touches.id)
      } else {
        @firmware.accesses.is_of(point, @touches.id)
      }

      if is_event { return point }
    }

    end
  }

  fn step(edit self, point: PointId, wait: Fact, edit kept: Kept) -> Bool {
    if LoopId.of(wait) is some(id) {
      if @is_alive(point, wait) { kept.add(wait) }
      return @touches.in_loops.get(point) == id
    }

    step = @steps.get(point) else {
      kept.add(wait)
      return false
    }

    if wait == next_byte { return @step_to_next_byte(point, step, edit kept) }
    is_lone = @lone.has(point)
    if is_lone and step.touch.role.next is not none { kept.add(wait) }
    is_lone
  }

  fn is_alive(self, point: PointId, wait: Fact) -> Bool {
    @firmware.loops.holds(LoopId.of(wait) else return true, @firmware.flow.block_of(point))
  }

  fn survives(self, call: PointId, wait: Fact) -> Bool {
    match wait {
      multibyte.next_byte => @course.outlasts(@touches, call, @firmware.flow.address(call))
      multibyte.lone_byte => false
      else => @is_alive(call, wait)
    }
  }

  fn begins_in(self, call: PointId, _wait: Fact) -> Bool { not @course.closed_after.has(call) }

  fn ends_in(self, call: PointId, wait: Fact) -> Bool {
    match wait {
      multibyte.next_byte => not @course.closed_before.has(call)
      multibyte.lone_byte => @lone.has(call)
      else => false
    }
  }
}

fn NextByte.step_to_next_byte(self, point: PointId, step: Step, edit kept: Kept) -> Bool {
  if step.element != @element {
    // A lone byte becomes part of the loop that it pairs with.
    is_lone =
      not @so_far.is_empty() and not @touches.is_in_gap(@firmware.flow.points[point].address)
    kept.add(if is_lone and @touches.in_loops.get(point) is some(id) { u64(id) } else { next_byte })
  }

  step.element.may_be(@element) and @course.continues(point, step.touch, @so_far)
}
