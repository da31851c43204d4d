// Words the results for people.
import parallel
import ./accesses { Access, Subject, VariableId }
import ./firmware { Firmware }
import ./isa { Address, Line, address_text }
import ./listing { Run }
import ./outlines
import ./races { Checker }
import ./wording { Names }

// Variables are checked in batches that have about this many sites.
const batch_sites = 200

data Batch { first: VariableId, end: VariableId }

fn batches_of(firmware: Firmware) -> List<Batch> {
  var batches = List<Batch>(), sites = 0
  for id in 0..u16(firmware.accesses.variables.size) {
    count = firmware.accesses.points_of(id).size
    if batches.is_empty() or sites + count > batch_sites {
      batches.push(Batch { first: id, end: id })
      sites = 0
    }

    batches[batches.size - 1].end += 1
    sites += count
  }

  batches
}

data Section { text: List<u8> = [], races: Int = 0, variables: Int = 0 }

fn section_for(firmware: Firmware, names: Names, batch: Batch, edit checker: Checker) -> Section {
  var section = Section {}
  for id in batch.first..batch.end {
    if not checker.check(firmware, id) { continue }
    section.races += wording.add_finding(edit section.text, firmware, names, id, edit checker)
    section.variables += 1
  }

  section
}

// Returns the pieces of the report, and whether it has any races.
pub fn races_text(firmware: Firmware) -> (List<List<u8>>, Bool) {
  names = Names.of(firmware.flow)
  sections = parallel.map(batches_of(firmware), batch => {
    var checker = Checker(firmware)
    section_for(firmware, names, batch, edit checker)
  })

  races = sections.sum(section => section.races)
  variables = sections.sum(section => section.variables)
  var pieces = List<List<u8>>()
  for section in take sections { pieces.push(take section.text) }
  pieces.push(summary(races, variables).into_bytes())
  (pieces, races > 0)
}

fn summary(races: Int, variables: Int) -> Text {
  if races == 0 { return "No races.\n" }
  "{races.with_noun("race")} in {variables.with_noun("variable")}.\n"
}

// Says what each handler touches, and where it can cut in.
pub fn handlers_text(firmware: Firmware) -> Text {
  flow = firmware.flow
  var text = ""
  subjects = firmware.accesses.subjects(flow)
  for handler in reverse flow.runners {
    line = handler.line else continue
    entry = address_text(flow.routines[handler.routine].address)
    text.add("{handler.name} (line {line}, priority {handler.priority}) at {entry}\n")
    text.add("  reads {touched_text(firmware, subjects, line, access => access.reads)}\n")
    text.add("  writes {touched_text(firmware, subjects, line, access => access.writes)}\n")
    text.add(openings_text(firmware, line))
  }

  if text.is_empty() { "There are no handlers.\n" } else { text }
}

fn touched_text(
  firmware: Firmware,
  subjects: [Subject],
  line: Line,
  is_wanted: fn(Access) -> Bool,
) -> Text {
  var names = List<Text>()
  for subject in subjects {
    if subject.sites.any(site => isa.includes(site.handlers, line) and is_wanted(site.access)) {
      names.push(firmware.map.name(subject.variable))
    }
  }

  if names.is_empty() { "nothing" } else { names.join(", ") }
}

fn openings_text(firmware: Firmware, line: Line) -> Text {
  flow = firmware.flow
  enables = firmware.enables
  var text = ""
  for index, runner in flow.runners.first_items(outlines.lane_count) {
    var addresses = List<Address>()
    for point in 0..u32(flow.points.size) {
      enabled = enables.enabled(flow.routine_of(point), enables.outline(point).now()).at(index)
      if isa.includes(enables.cutting_in(runner, enabled), line) {
        addresses.push(flow.address(point))
      }
    }

    addresses.sort()
    addresses.dedup()
    runs = addresses.map(address => Run { first: address, last: address })
    if not runs.is_empty() {
      var ranges = List<u8>()
      wording.add_runs(edit ranges, flow, runs)
      text.add("  can cut into {runner.name} at {ranges.utf8_lossy()}\n")
    }
  }

  if text.is_empty() { "  is never enabled where it could cut in\n" } else { text }
}
