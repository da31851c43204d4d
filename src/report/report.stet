// Words the results for people.
import ../code/accesses { Access, Subject, VariableId }
import ../code/firmware { Firmware }
import ../code/listing { Run }
import ../inputs/isa { Address, Line, address_text }
import ../inputs/labels { Labels }
import ../interrupts/outlines
import ../races/batches { Section }
import ../races/checker { Checker }
import ../search/budgets { Limits }
import ./acceptance { Accepted }
import ./entries { Tally }
import ./wording { Names }

// Returns the pieces of the report, and whether it shows a race or a stale line.
pub fn races_text(
  firmware: Firmware,
  labels: Labels = Labels(),
  accepted: Accepted? = none,
  core_count: Int = 1,
  limits: Limits = Limits {},
) -> (List<List<u8>>, Bool) {
  require core_count > 0

  names = Names.of(firmware.flow)
  sections = batches.check_all(firmware, limits, core_count, (edit section, id, edit checker) => {
    if accepted is some(file) {
      left = drop_accepted(edit section, firmware, labels, file, id, edit checker)
      if left == 0 { return }
    }

    section.races += wording.add_finding(
      edit section.text,
      firmware,
      names,
      labels,
      id,
      edit checker,
    )
    section.variables += 1
  })

  races = sections.sum(section => section.races)
  var ending = summary(races, sections.sum(section => section.variables)), has_problems = races > 0
  if accepted is some(file) {
    ending.add("Accepted: {sections.sum(section => section.accepted)}.\n")
    for stale in file.stale_lines(Map.of_pairs(sections.flat_map(section => section.counts))) {
      ending.add("Stale: line {stale.line_number}, found {stale.found}.\n")
      has_problems = true
    }
  }

  var pieces = List<List<u8>>()
  for section in take sections { pieces.push(take section.text) }
  pieces.push(ending.into_bytes())
  (pieces, has_problems)
}

// Returns how many of the variable's races are left to show.
fn drop_accepted(
  edit section: Section,
  firmware: Firmware,
  labels: Labels,
  accepted: Accepted,
  id: VariableId,
  edit checker: Checker,
) -> Int {
  variable = firmware.map.name(firmware.accesses.variables[id])
  tally = tally_of(firmware, labels, variable, edit checker)
  for entry, count in tally.counts {
    if accepted.lines.has(entry) { section.counts.push((entry, count)) }
  }

  var left = 0
  checker.drop_races(firmware, id, race => {
    is_accepted = accepted.accepts(entries.of(race, variable, firmware.flow, labels), tally)
    if is_accepted { section.accepted += 1 } else { left += 1 }
    is_accepted
  })

  left
}

fn summary(races: Int, variables: Int) -> Text {
  if races == 0 { return "No races.\n" }
  "{races.with_noun("race")} in {variables.with_noun("variable")}.\n"
}

// Returns a line for each entry, with the number of races that have it.
pub fn draft_text(firmware: Firmware, labels: Labels, core_count: Int = 1) -> Text {
  require core_count > 0

  sections = batches.check_all(
    firmware,
    Limits {},
    core_count,
    (edit section, id, edit checker) => {
      variable = firmware.map.name(firmware.accesses.variables[id])
      section.counts.append(tally_of(firmware, labels, variable, edit checker).counts.into_list())
    },
  )

  var lines = List<Text>()
  for section in take sections {
    for (entry, count) in section.counts { lines.push("{entry} {count}\n") }
  }

  lines.sort()
  lines.join("")
}

// An entry names its variable, so no other variable's races can add to these counts.
fn tally_of(firmware: Firmware, labels: Labels, variable: Str, edit checker: Checker) -> Tally {
  var tally = Tally()
  checker.each_race(firmware, race => tally.add(entries.of(race, variable, firmware.flow, labels)))
  tally
}

// Says what each handler touches, and where it can cut in.
pub fn handlers_text(firmware: Firmware) -> Text {
  flow = firmware.flow
  var text = ""
  subjects = firmware.accesses.subjects(flow)
  for handler in reverse flow.runners {
    line = handler.line else continue
    entry = address_text(flow.routines[handler.routine].address)
    mark = if isa.includes(firmware.observers, line) { ", observer" } else { "" }
    text.add("{handler.name} (line {line}, priority {handler.priority}{mark}) at {entry}\n")
    text.add("  reads {touched_text(firmware, subjects, line, access => access.reads)}\n")
    text.add("  writes {touched_text(firmware, subjects, line, access => access.writes)}\n")
    text.add(openings_text(firmware, line))
  }

  if text.is_empty() { "There are no handlers.\n" } else { text }
}

fn touched_text(
  firmware: Firmware,
  subjects: [Subject],
  line: Line,
  is_wanted: fn(Access) -> Bool,
) -> Text {
  var names = List<Text>()
  for subject in subjects {
    if subject.sites.any(site => isa.includes(site.handlers, line) and is_wanted(site.access)) {
      names.push(firmware.map.name(subject.variable))
    }
  }

  if names.is_empty() { "nothing" } else { names.join(", ") }
}

fn openings_text(firmware: Firmware, line: Line) -> Text {
  flow = firmware.flow
  enables = firmware.enables
  var text = ""
  for index, runner in flow.runners.first_items(outlines.lane_count) {
    var addresses = List<Address>()
    for point in 0..u32(flow.points.size) {
      enabled = enables.enabled(flow.routine_of(point), enables.outline(point).now()).at(index)
      if isa.includes(enables.cutting_in(runner, enabled), line) {
        addresses.push(flow.address(point))
      }
    }

    addresses.sort()
    addresses.dedup()
    runs = addresses.map(address => Run { first: address, last: address })
    if not runs.is_empty() {
      var ranges = List<u8>()
      wording.add_runs(edit ranges, flow, runs)
      text.add("  can cut into {runner.name} at {ranges.utf8_lossy()}\n")
    }
  }

  if text.is_empty() { "  is never enabled where it could cut in\n" } else { text }
}
