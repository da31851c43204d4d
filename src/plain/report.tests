// Words the results for people.
import /src/inputs/isa { Address, Line, Lines, address_text }
import /src/inputs/variables { Variable }
import ./accesses { Access }
import ./disassembly { instruction_text }
import ./firmware { Firmware }
import ./flow { Flow, PointId }
import ./races { Finding, Race, Threat }
import ./review { Review }

pub fn races_text(firmware: Firmware, findings: [Finding], review: Review = Review {}) -> Text {
  (shown, ending) = review.apply(firmware, findings)
  findings_text(firmware, shown, review) + ending
}

fn findings_text(firmware: Firmware, findings: [Finding], review: Review) -> Text {
  if findings.is_empty() { return "No races.\n" }
  var text = ""
  for finding in findings {
    text.add(heading(firmware, finding.variable))
    text.add("  competing accesses\n")
    for competitor in finding.competitors(firmware) {
      line = listing(firmware, competitor.point).pad_end(36)
      text.add("    {line}  by {names(firmware.flow, competitor.handlers)}\n")
    }

    for race in finding.races { text.add(race_text(firmware, race, review)) }
    text.add("\n")
  }

  count = findings.sum(finding => finding.races.size)
  text + "{count.with_noun("race")} in {findings.size.with_noun("variable")}.\n"
}

fn heading(firmware: Firmware, variable: Variable) -> Text {
  var shape = variable.size.with_noun("byte")
  if variable.count > 1 { shape = "{variable.count.with_noun("element")} of {shape}" }
  "{firmware.map.name(variable)} ({shape} at {address_text(variable.address)})\n"
}

fn named(address: Address, review: Review) -> Text {
  name = review.name_of(address) else return address_text(address)
  "{address_text(address)} ({name})"
}

fn race_text(firmware: Firmware, race: Race, review: Review) -> Text {
  flow = firmware.flow
  kinds = race.kinds.map(kind => kind.title).join(" and ")
  routines = race.routines.map(id => named(flow.routines[id].address, review)).join(" and ")
  var text =
    "  {kinds} in the routine{if race.routines.size > 1 { "s" } else { "" }} at {routines}\n"
  for point in race.ends { text.add("    {listing(firmware, point)}\n") }
  for threat in race.threats { text.add("    {threat_text(flow, threat, review)}\n") }

  length = race.points.size.with_noun("instruction")
  guard = instruction_text(:disable(race.guard()), firmware.map)
  text.add("    protect {ranges_text(flow, race.points)} ({length}) with {guard}\n")
  reopeners = race.reopeners(firmware)
  if not reopeners.is_empty() {
    text.add("    and take care, since that may be undone at {ranges_text(flow, reopeners)}\n")
  }

  text
}

fn threat_text(flow: Flow, threat: Threat, review: Review) -> Text {
  var text = "{names(flow, threat.handlers)} can cut into {flow.runners[threat.runner].name}"
  others = threat.guard & ~threat.handlers
  if others != 0 { text.add(", let in by {names(flow, others)}") }
  if threat.call is some(call) {
    text.add(", as in the call at {named(flow.points[call].address, review)}")
  }

  text
}

fn listing(firmware: Firmware, id: PointId) -> Text {
  point = firmware.flow.points[id]
  "{address_text(point.address)}  {instruction_text(point.instruction, firmware.map)}"
}

fn names(flow: Flow, lines: Lines) -> Text {
  flow.runners
    .filter(runner => runner.line is some(line) and isa.includes(lines, line))
    .map(runner => runner.name)
    .join(" and ")
}

// Says what each handler touches, and where it can cut in.
pub fn handlers_text(firmware: Firmware) -> Text {
  flow = firmware.flow
  var text = ""
  for handler in reverse flow.runners {
    line = handler.line else continue
    entry = address_text(flow.routines[handler.routine].address)
    text.add("{handler.name} (line {line}, priority {handler.priority}")
    if firmware.observers.any(observer => observer.line == line) { text.add(", observer") }
    text.add(") at {entry}\n")
    text.add("  reads {touched_text(firmware, line, access => access.reads)}\n")
    text.add("  writes {touched_text(firmware, line, access => access.writes)}\n")
    text.add(openings_text(firmware, line))
  }

  if text.is_empty() { "There are no handlers.\n" } else { text }
}

fn touched_text(firmware: Firmware, line: Line, is_wanted: fn(Access) -> Bool) -> Text {
  names = firmware.accesses.touched_by(line, is_wanted).map(variable => firmware.map.name(variable))
  if names.is_empty() { "nothing" } else { names.join(", ") }
}

fn openings_text(firmware: Firmware, line: Line) -> Text {
  flow = firmware.flow
  enables = firmware.enables
  var text = ""
  for index, runner in flow.runners {
    var points = List<PointId>()
    for id: PointId, point in flow.points {
      enabled = enables.enabled(index, point.routine, enables.trace(id).now)
      if isa.includes(enables.cutting_in(runner, enabled), line) { points.push(id) }
    }

    if not points.is_empty() {
      text.add("  can cut into {runner.name} at {ranges_text(flow, points)}\n")
    }
  }

  if text.is_empty() { "  is never enabled where it could cut in\n" } else { text }
}

// Writes each run of neighboring instructions as the addresses of its first and its last.
fn ranges_text(flow: Flow, points: [PointId]) -> Text {
  var ranges = List<(Int, Int)>(), end = 0
  for id in flow.in_address_order(points) {
    point = flow.points[id]
    if point.address == end {
      ranges[ranges.size - 1].1 = point.address
    } else {
      ranges.push((point.address, point.address))
    }

    end = point.address + point.instruction.size()
  }

  ranges
    .map(((first, last)) => {
      if first == last { address_text(first) } else { "{address_text(first)}-{address_text(last)}" }
    })
    .join(", ")
}
