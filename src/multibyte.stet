// Finds the reads of a variable that take several instructions, or the writes.
import bitset { BitSet }
import ./accesses { Element, Site }
import ./bursts { Inlets, Role }
import ./effects { Effect }
import ./firmware { Firmware }
import ./flow { PointId, RoutineId }
import ./isa { Address }
import ./search { Stretch, Tracker }

// Takes the sites that read one variable, or those that write it. Each stretch is returned with the
// element that it's about.
pub fn find(
  firmware: Firmware,
  inlets: Inlets,
  sites: [Site],
  is_risky: fn(Element, RoutineId, Effect) -> Bool,
) -> List<(Element, Stretch)> {
  variable = sites.first()?.access.variable else return []
  var touches = sites.map(site => (firmware.flow.points[site.point].address, site.access))
  touches.dedup()
  roles = bursts.roles(inlets, touches, variable.size)
  var steps = Map<PointId, Step>()
  for site in sites {
    role = roles.get(firmware.flow.points[site.point].address) else panic("each access has a role")
    steps[site.point] = Step { element: site.access.element(), role }
  }

  // Accesses that leave the same bytes to come are searched from together.
  var groups = Map<(Element, List<u64>), List<PointId>>()
  for point, step in steps {
    if step.role.so_far.count() == variable.size { continue }
    groups.get_or_insert((step.element, copy step.role.so_far.key()), []).push(point)
  }

  var found = List<(Element, Stretch)>()
  for (element, so_far), firsts in groups {
    tracker = NextByte {
      firmware,
      variable: variable.address,
      steps,
      element,
      so_far: BitSet.of_words(so_far),
      gaps: firsts.filter_map(point => {
        (firmware.flow.points[point].address, try steps.get(point)?.role.next)
      }),
    }

    stretches = search.stretches(
      firmware,
      tracker,
      firsts.map(point => (point, Open {})),
      (routine, exposure) => is_risky(element, routine, exposure),
    )
    for stretch in take stretches { found.push((element, stretch)) }
  }

  found
}

type Step { element: Element, role: Role }

data Open {}

// Follows an element that's partly done as far as its next access.
type NextByte {
  firmware: read Firmware,
  variable: Address,
  steps: read Map<PointId, Step>,
  element: Element,
  so_far: BitSet,
  gaps: List<(Address, Address)>,  // These go from each first access to the next in its burst.
}

NextByte is Tracker {
  Fact = Open

  fn step(self, point: PointId, fact: Open, keep: fn(Open)) -> Bool {
    step = @steps.get(point) else {
      keep(fact)
      return false
    }

    if step.element != @element { keep(fact) }
    step.element.may_be(@element) and step.role.continues(@so_far)
  }

  fn ignores(self, point: PointId, _fact: Open) -> Bool {
    not @firmware.accesses.is_of(point, @variable)
  }

  fn enters(self, callee: RoutineId, _fact: Open) -> Bool {
    @firmware.footprints.touches(callee, @variable)
  }

  // A burst stays open across a call, even to a subroutine that reads the same variable.
  fn survives(self, call: PointId, _fact: Open) -> Bool {
    address = @firmware.flow.points[call].address
    after = @gaps.partition_point(((first, _)) => first < address)
    @gaps.get(after - 1) is some((_, next)) and address < next
  }
}
