// Finds the reads of a variable that take several instructions, or the writes.
import bitset { BitSet }
import ./accesses { Element, Site }
import ./bursts { Inlets }
import ./courses { Course, Touch, Touches }
import ./effects { Effect }
import ./firmware { Firmware }
import ./flow { PointId, RoutineId }
import ./isa { Address }
import ./search { Stretch, Tracker }

// Takes the sites that read one variable, or those that write it. Each stretch is returned with the
// element that it's about.
pub fn find(
  firmware: Firmware,
  inlets: Inlets,
  sites: [Site],
  is_risky: fn(Element, RoutineId, Effect) -> Bool,
) -> List<(Element, Stretch)> {
  variable = sites.first()?.access.variable else return []
  var accessed = sites.map(site => (firmware.flow.points[site.point].address, site.access))
  accessed.dedup()
  roles = bursts.roles(inlets, accessed, variable.size)
  var steps = Map<PointId, Step>(), by_element = Map<Element, Touches>()
  for site in sites {
    address = firmware.flow.points[site.point].address
    role = roles.get(address) else panic("each access has a role")
    step = Step { element: site.access.element(), touch: Touch { byte: site.access.byte(), role } }
    edit touches = by_element.get_or_insert(step.element, Touches { size: variable.size })
    touches.at[site.point] = step.touch
    if role.next is some(next) { touches.gaps.push((address, next)) }
    steps[site.point] = step
  }

  var found = List<(Element, Stretch)>()
  for element, touches in by_element {
    // Two accesses with one index register needn't be to one element, so paths can't tell more.
    course = if element.index is none {
      courses.chart(firmware, inlets, touches)
    } else {
      courses.by_bursts(touches)
    }

    // Accesses that leave the same bytes to come are searched from together.
    var groups = Map<List<u64>, List<(PointId, Open)>>()
    for point, so_far in course.so_far {
      groups.get_or_insert(so_far.key(), []).push((point, Open {}))
    }

    for so_far, firsts in groups {
      tracker = NextByte {
        firmware,
        variable: variable.address,
        steps,
        element,
        touches,
        course,
        so_far: BitSet.of_words(so_far),
      }

      stretches = search.stretches(firmware, tracker, firsts, (routine, exposure) => {
        is_risky(element, routine, exposure)
      })

      for stretch in take stretches { found.push((element, stretch)) }
    }
  }

  found
}

type Step { element: Element, touch: Touch }

data Open {}

// Follows an element that's partly done as far as its next access.
type NextByte {
  firmware: read Firmware,
  variable: Address,
  steps: read Map<PointId, Step>,
  element: Element,
  touches: read Touches,
  course: read Course,
  so_far: BitSet,
}

NextByte is Tracker {
  Fact = Open

  fn step(self, point: PointId, fact: Open, keep: fn(Open)) -> Bool {
    step = @steps.get(point) else {
      keep(fact)
      return false
    }

    if step.element != @element { keep(fact) }
    step.element.may_be(@element) and @course.continues(point, step.touch, @so_far)
  }

  fn ignores(self, point: PointId, _fact: Open) -> Bool {
    not @firmware.accesses.is_of(point, @variable)
  }

  fn enters(self, callee: RoutineId, _fact: Open) -> Bool {
    @firmware.footprints.touches(callee, @variable)
  }

  fn survives(self, call: PointId, _fact: Open) -> Bool {
    @course.outlasts(@touches, call, @firmware.flow.points[call].address)
  }

  fn begins_in(self, call: PointId, _fact: Open) -> Bool { not @course.closed_after.has(call) }

  fn ends_in(self, call: PointId, _fact: Open) -> Bool { not @course.closed_before.has(call) }
}
