// Puts the sequences, the enabled interrupts and the competing accesses together.
import graph { UnionFind }
import parallel
import /src/inputs/isa { Address, Lines }
import /src/inputs/variables { Variable }
import /src/interrupts/effects { Effect, Enabled }
import ./accesses { Element, Site }
import ./bursts { Inlets }
import ./conflicts { Kind, Use }
import ./firmware { Firmware }
import ./flow { BadFirmware, PointId, RoutineId, Runner }
import ./multibyte
import ./pairing { TangledCall }
import ./search { Stretch }
import ./updates
import ./walks { TooManyWays }

// The handlers that can disturb a sequence when one runner runs it.
pub data Threat {
  runner: Int,  // an index into the flow's runners
  handlers: Lines,
  guard: Lines,    // the enabled lines that are theirs, or whose handlers let them in
  call: PointId?,  // one call that exposes the sequence, if it's in a subroutine
}

// Risky sequences of one variable that overlap, so that they have to be protected as one.
pub data Race {
  kinds: List<Kind> = [],
  routines: List<RoutineId> = [],
  // This is the stretch to protect. It and `ends` are in address order.
  points: List<PointId> = [],
  ends: List<PointId> = [],
  threats: List<Threat> = [],  // There's at most one for each runner.
  competitors: List<Competitor> = [],
}

pub data Competitor { point: PointId, handlers: Lines }

pub data Finding { variable: Variable, races: List<Race> }

// Returns the accesses that compete with any of the races, in address order.
pub fn Finding.competitors(self, firmware: Firmware) -> List<Competitor> {
  var by_address = Map<Address, Competitor>()
  for competitor in @races.flat_map(race => race.competitors) {
    address = firmware.flow.points[competitor.point].address
    by_address.get_or_insert(address, competitor).handlers |= competitor.handlers
  }

  by_address.values().sorted_by(competitor => firmware.flow.points[competitor.point].address)
}

// Returns a finding for each variable that has a race, in the order of their addresses.
pub fn find(firmware: Firmware) -> List<Finding> {
  findings = parallel.map(firmware.accesses.by_variable.entry_list(), entry => {
    check_variable(firmware, entry.key, entry.value)
  })

  findings.filter_map(finding => finding)
}

type Sequence { kind: Kind, element: Element, stretch: Stretch, threats: List<Threat> }

// Returns the handlers that make an access, but not the observers if it's only a read.
fn competing_by(firmware: Firmware, site: Site) -> Lines {
  var lines = firmware.accesses.handlers[site.point]
  if site.access.writes { return lines }
  for observer in firmware.observers { lines &= ~isa.only(observer.line) }
  lines
}

fn check_variable(firmware: Firmware, variable: Variable, sites: [Site]) -> Finding? {
  uses = sites.map(site => Use { access: site.access, handlers: competing_by(firmware, site) })
  elements = Set.of(sites.map(site => site.access.element())).keys()
  var sequences = List<Sequence>()
  for kind in Kind.all {
    rivals = Map.of(elements, element => (element, conflicts.competitors(uses, kind, element)))
    if rivals.all((_, lines) => lines == 0) { continue }
    if firmware.views.is_empty() {
      sequences.append(
        sequences_in(Scope { whole: firmware, view: firmware }, variable, kind, rivals)
      )
    }

    for view in firmware.views {
      sequences.append(sequences_in(Scope { whole: firmware, view }, variable, kind, rivals))
    }
  }

  if sequences.is_empty() { return none }
  Finding { variable, races: merge(firmware, sites, sequences) }
}

// Sequences are looked for in the view, but the whole says what's enabled when its runners run.
data Scope { whole: read Firmware, view: read Firmware }

fn Scope.has(self, runner: Runner) -> Bool {
  @view.flow.runners.any(own => own.line == runner.line)
}

fn Scope.enabled(self, runner: Int, routine: RoutineId, exposure: Effect) -> Lines {
  @whole.enables.enabled(runner, @whole.flow.same_routine(@view.flow, routine), exposure)
}

// Returns the sequences with the whole's numbers for their points.
fn sequences_in(
  scope: Scope,
  variable: Variable,
  kind: Kind,
  rivals: Map<Element, Lines>,
) -> List<Sequence> {
  sites = scope.view.accesses.by_variable.get(variable) else return []
  stretches = find_stretches(scope, sites, kind, rivals) catch e {
    reason: Text = match e {
      TooManyWays(_) => "has too many combinations of bytes"
      TangledCall(call) => "is open across the call at {isa.address_text(call.address)}, "
        + "whose recursion is too long or too tangled"
    }

    name = scope.whole.map.name(variable)
    fail BadFirmware { message: "a {kind.title} of {name} {reason} to follow" }
  }

  var found = List<Sequence>()
  for (element, stretch) in take stretches {
    var threats = threats_to(scope, stretch.routine, stretch.exposure, rivals_of(rivals, element))
    for edit threat in threats { threat.call = exposing_call(scope, stretch, threat) }
    found.push(Sequence { kind, element, stretch, threats })
  }

  // Only a value of over two bytes can have a sequence that's just a part of an access.
  if kind != :read_modify_write and variable.size > 2 {
    drop_parts(scope, sites, kind, rivals, edit found)
  }

  for edit sequence in found {
    edit stretch = sequence.stretch
    stretch.routine = scope.whole.flow.same_routine(scope.view.flow, stretch.routine)
    for edit point in stretch.points { point = scope.whole.flow.same_point(scope.view.flow, point) }
    for edit point in stretch.ends { point = scope.whole.flow.same_point(scope.view.flow, point) }
  }

  found
}

fn rivals_of(rivals: Map<Element, Lines>, element: Element) -> Lines {
  rivals.get(element) else panic("a sequence begins at one of its variable's sites")
}

fn find_stretches(
  scope: Scope,
  sites: [Site],
  kind: Kind,
  rivals: Map<Element, Lines>,
) -> List<(Element, Stretch)> {
  if kind is :read_modify_write {
    return updates.find(scope.view, sites, (element, routine, exposure) => {
      not threats_to(scope, routine, exposure, rivals_of(rivals, element)).is_empty()
    })
  }

  is_write = kind is :multi_byte_write
  multibyte.find(
    scope.view,
    Inlets.of(scope.view.flow),
    sites.filter(site => if is_write { site.access.writes } else { site.access.reads }),
    is_write,
    has_rivals: element => scope.whole.flow.runners.any(runner => {
      scope.has(runner)
        and scope.whole.enables.cutting_in(runner, 0xff) & rivals_of(rivals, element) != 0
    }),
    is_risky: (element, routine, exposure) => {
      not threats_to(scope, routine, exposure, rivals_of(rivals, element)).is_empty()
    },
  )
}

fn threats_to(scope: Scope, routine: RoutineId, exposure: Effect, rivals: Lines) -> List<Threat> {
  enables = scope.whole.enables
  var threats = List<Threat>()
  for index, runner in scope.whole.flow.runners {
    if not scope.has(runner) { continue }
    enabled = scope.enabled(index, routine, exposure)
    handlers = enables.cutting_in(runner, enabled) & rivals
    if handlers == 0 { continue }

    var guard = u8(0)
    for line in 0..isa.line_count {
      if enables.cutting_in(runner, enabled & isa.only(line)) & handlers != 0 {
        guard |= isa.only(line)
      }
    }

    threats.push(Threat { runner: index, handlers, guard, call: none })
  }

  threats
}

// Leaves out each sequence in a subroutine that has only some of an element's bytes, if protecting
// the sequences that its calls are part of would protect it too.
fn drop_parts(
  scope: Scope,
  sites: [Site],
  kind: Kind,
  rivals: Map<Element, Lines>,
  edit sequences: List<Sequence>,
) {
  code = scope.view.flow
  if sequences.all(each => code.routines[each.stretch.routine].call_sites.is_empty()) { return }
  var by_byte = Map<(Element, Int), List<PointId>>()
  for site in sites {
    is_of_kind = if kind is :multi_byte_read { site.access.reads } else { site.access.writes }
    if is_of_kind and site.access.operand.index is none {
      by_byte.get_or_insert((site.access.element(), site.access.byte()), []).push(site.point)
    }
  }

  var parts = Parts { size: sites[0].access.variable.size }
  for (element, _), points in by_byte {
    for routine in code.routines_reaching(points) { parts.bytes.increment((element, routine)) }
  }

  for sequence in sequences {
    for end in sequence.stretch.ends {
      parts.threats.get_or_insert((sequence.element, end), []).extend(sequence.threats)
    }
  }

  sequences.retain(each => not parts.covers(scope, each, rivals_of(rivals, each.element)))
}

type Parts {
  size: Int,

  // How many of an element's bytes each routine can touch, itself or through its calls.
  bytes: Map<(Element, RoutineId), Int> = Map(),

  // The threats to the sequences that begin or end at each point.
  threats: Map<(Element, PointId), List<Threat>> = Map(),
}

// Follows the sequence up through each call that exposes it, to a caller that has more bytes.
fn Parts.covers(self, scope: Scope, sequence: Sequence, rivals: Lines) -> Bool {
  code = scope.view.flow
  own_bytes = @bytes.get((sequence.element, sequence.stretch.routine)) else return false
  if own_bytes == @size { return false }
  var due: List<(RoutineId, Effect)> = [(sequence.stretch.routine, sequence.stretch.exposure)]
  var seen = Set.of(due)
  while due.pop() is some((routine, inside)) {
    if code.runners.any(runner => runner.routine == routine) { return false }
    for call in code.routines[routine].call_sites {
      caller = code.points[call].routine
      exposure = scope.view.enables.trace(call).now.then(inside)
      threats = threats_to(scope, caller, exposure, rivals)
      if threats.is_empty() { continue }
      if @bytes.get((sequence.element, caller)) == own_bytes {
        if seen.add((caller, exposure)) { due.push((caller, exposure)) }
        continue
      }

      known = @threats.get((sequence.element, call)) else return false
      if not threats.all(threat => known.any(other => other.includes(threat))) { return false }
    }
  }

  true
}

fn Threat.includes(self, other: Threat) -> Bool {
  @runner == other.runner and other.handlers & ~@handlers == 0 and other.guard & ~@guard == 0
}

fn exposing_call(scope: Scope, stretch: Stretch, threat: Threat) -> PointId? {
  code = scope.view.flow
  call = try code.routines[stretch.routine].call_sites.first_where(call => {
    exposure = scope.view.enables.trace(call).now.then(stretch.exposure)
    scope.enabled(threat.runner, code.points[call].routine, exposure) & threat.guard != 0
  })

  scope.whole.flow.same_point(code, call)
}

fn merge(firmware: Firmware, sites: [Site], sequences: [Sequence]) -> List<Race> {
  code = firmware.flow
  var groups = UnionFind(), owners = Map<Address, Int>()
  for index, sequence in sequences {
    for point in sequence.stretch.points {
      _ = groups.union(index, owners.get_or_insert(code.points[point].address, index))
    }
  }

  var by_group = Map<Int, Race>()
  for index, sequence in sequences {
    edit race = by_group.get_or_insert(groups.find(index), Race {})
    race.add(sequence)
    race.competitors.append(competitors_of(firmware, sites, sequence))
  }

  var races = by_group.values()
  for edit race in races {
    race.routines.sort_by(routine => code.routines[routine].address)
    race.routines.dedup()
    race.points = code.in_address_order(race.points)
    race.ends = code.in_address_order(race.ends)
    race.threats.sort_by(threat => threat.runner)
  }

  races.sorted_by(race => code.points[race.points[0]].address)
}

fn Race.add(edit self, sequence: Sequence) {
  @kinds.push_unique(sequence.kind)
  @routines.push(sequence.stretch.routine)
  @points.extend(sequence.stretch.points)
  @ends.extend(sequence.stretch.ends)
  for threat in sequence.threats {
    edit known = @threats.first_where(each => each.runner == threat.runner) else {
      @threats.push(threat)
      continue
    }

    known.handlers |= threat.handlers
    known.guard |= threat.guard
  }
}

// Returns the accesses that compete with the sequence, by handlers that can cut into it.
fn competitors_of(firmware: Firmware, sites: [Site], sequence: Sequence) -> List<Competitor> {
  var cutting_in = u8(0), competitors = List<Competitor>()
  for threat in sequence.threats { cutting_in |= threat.handlers }
  for site in sites {
    handlers = cutting_in & competing_by(firmware, site)
    if handlers != 0 and conflicts.competes(site.access, sequence.kind, sequence.element) {
      competitors.push(Competitor { point: site.point, handlers })
    }
  }

  competitors
}

// Returns the lines to disable for the whole of the stretch.
pub fn Race.guard(self) -> Lines {
  var lines = u8(0)
  for threat in @threats { lines |= threat.guard }
  lines
}

// Returns the instructions in the stretch that might undo a `di` that's put before it.
pub fn Race.reopeners(self, firmware: Firmware) -> List<PointId> {
  guard = @guard()
  @points.filter(id => {
    point = firmware.flow.points[id]
    if point.callee is some(callee) {
      if @ends.any(end => firmware.flow.points[end].address == point.address) {
        return firmware.enables.opened_by(firmware.flow, callee) & guard != 0
      }

      exit =
        firmware.enables.exit(callee) else panic("a stretch only goes past a call that returns")
      return exit.seen.apply(Enabled.of(0)).lines() & guard != 0
    }

    point.instruction is :restore or (point.instruction is :enable(lines) and lines & guard != 0)
  })
}
