// Words the results for people.
import parallel
import ./accesses { Access, Subject }
import ./assembly
import ./firmware { Firmware }
import ./flow { Flow, PointId }
import ./isa { Address, Line, Lines, address_text }
import ./listing { Run }
import ./outlines
import ./races { Checker, Race, Threat }
import ./variables { Variable }

const batch_size = 16

data Section { text: Text = "", races: Int = 0, variables: Int = 0 }

// Returns the report, and whether it has any races.
pub fn races_text(firmware: Firmware) -> (Text, Bool) {
  count = firmware.accesses.variables.size
  sections = parallel.filled_by(count.ceil_div(batch_size), batch => {
    var checker = Checker(firmware), section = Section {}
    for id in batch * batch_size..min(count, (batch + 1) * batch_size) {
      if checker.check(firmware, u16(id)) {
        section.add(firmware, firmware.accesses.variables[id], edit checker)
      }
    }

    section
  })

  races = sections.sum(section => section.races)
  if races == 0 { return ("No races.\n", false) }
  variables = sections.sum(section => section.variables)
  text = sections.map(section => section.text).join("")
  (text + "{races.with_noun("race")} in {variables.with_noun("variable")}.\n", true)
}

fn Section.add(edit self, firmware: Firmware, variable: Variable, edit checker: Checker) {
  @text.add(heading(firmware, variable))
  @text.add("  competing accesses\n")
  for competitor in checker.competitors {
    line = line_at(firmware, competitor.address).pad_end(36)
    @text.add("    {line}  by {names(firmware.flow, competitor.handlers)}\n")
  }

  checker.each_race(firmware, race => {
    @text.add(race_text(firmware, race))
    @races += 1
  })

  @text.add("\n")
  @variables += 1
}

fn heading(firmware: Firmware, variable: Variable) -> Text {
  var shape = variable.size.with_noun("byte")
  if variable.count > 1 { shape = "{variable.count.with_noun("element")} of {shape}" }
  "{firmware.map.name(variable)} ({shape} at {address_text(variable.address)})\n"
}

fn race_text(firmware: Firmware, race: Race) -> Text {
  flow = firmware.flow
  kinds = race.kinds.map(kind => kind.title).join(" and ")
  routines = race.routines.map(address => address_text(address)).join(" and ")
  var text =
    "  {kinds} in the routine{if race.routines.size > 1 { "s" } else { "" }} at {routines}\n"
  for end in race.ends { text.add("    {line_at(firmware, end)}\n") }
  for threat in race.threats { text.add("    {threat_text(flow, threat)}\n") }

  length = race.runs.sum(run => firmware.listing.length(run)).with_noun("instruction")
  guard = assembly.instruction_text(:disable(race.guard), firmware.map)
  text.add("    protect {ranges_text(flow, race.runs)} ({length}) with {guard}\n")
  reopeners = race.reopeners.map(address => Run { first: address, last: address })
  if not reopeners.is_empty() {
    text.add("    and take care, since that may be undone at {ranges_text(flow, reopeners)}\n")
  }

  text
}

fn threat_text(flow: Flow, threat: Threat) -> Text {
  var text = "{names(flow, threat.handlers)} can cut into {flow.runners[threat.runner].name}"
  others = threat.guard & ~threat.handlers
  if others != 0 { text.add(", let in by {names(flow, others)}") }
  if threat.call is some(call) { text.add(", as in the call at {address_text(call)}") }

  text
}

fn line_at(firmware: Firmware, address: Address) -> Text {
  instruction = firmware.flow.instruction_at(address)
  "{address_text(address)}  {assembly.instruction_text(instruction, firmware.map)}"
}

fn names(flow: Flow, lines: Lines) -> Text {
  flow.runners
    .filter(runner => runner.line is some(line) and isa.includes(lines, line))
    .map(runner => runner.name)
    .join(" and ")
}

// Says what each handler touches, and where it can cut in.
pub fn handlers_text(firmware: Firmware) -> Text {
  flow = firmware.flow
  var text = ""
  subjects = firmware.accesses.subjects(flow)
  for handler in reverse flow.runners {
    line = handler.line else continue
    entry = address_text(flow.routines[handler.routine].address)
    text.add("{handler.name} (line {line}, priority {handler.priority}) at {entry}\n")
    text.add("  reads {touched_text(firmware, subjects, line, access => access.reads)}\n")
    text.add("  writes {touched_text(firmware, subjects, line, access => access.writes)}\n")
    text.add(openings_text(firmware, line))
  }

  if text.is_empty() { "There are no handlers.\n" } else { text }
}

fn touched_text(
  firmware: Firmware,
  subjects: [Subject],
  line: Line,
  is_wanted: fn(Access) -> Bool,
) -> Text {
  var names = List<Text>()
  for subject in subjects {
    if subject.sites.any(site => isa.includes(site.handlers, line) and is_wanted(site.access)) {
      names.push(firmware.map.name(subject.variable))
    }
  }

  if names.is_empty() { "nothing" } else { names.join(", ") }
}

fn openings_text(firmware: Firmware, line: Line) -> Text {
  flow = firmware.flow
  enables = firmware.enables
  var text = ""
  for index, runner in flow.runners.first_items(outlines.lane_count) {
    var addresses = List<Address>()
    for point in 0..u32(flow.points.size) {
      enabled = enables.enabled(flow.routine_of(point), enables.outline(point).now()).at(index)
      if isa.includes(enables.cutting_in(runner, enabled), line) {
        addresses.push(flow.address(point))
      }
    }

    addresses.sort()
    addresses.dedup()
    runs = addresses.map(address => Run { first: address, last: address })
    if not runs.is_empty() {
      text.add("  can cut into {runner.name} at {ranges_text(flow, runs)}\n")
    }
  }

  if text.is_empty() { "  is never enabled where it could cut in\n" } else { text }
}

// Writes each run of neighboring instructions as the addresses of its first and its last.
fn ranges_text(flow: Flow, runs: [Run]) -> Text {
  var ranges = List<(Int, Int)>(), end = 0
  for run in runs {
    if run.first == end {
      ranges[ranges.size - 1].1 = run.last
    } else {
      ranges.push((run.first, run.last))
    }

    end = flow.end_of(run.last)
  }

  ranges
    .map(((first, last)) => {
      if first == last { address_text(first) } else { "{address_text(first)}-{address_text(last)}" }
    })
    .join(", ")
}
