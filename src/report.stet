// Words the results for people.
import ./accesses { Access }
import ./firmware { Firmware }
import ./flow { Flow, PointId }
import ./isa { Line, address_text }

// Says what each handler touches, and where it can cut in.
pub fn handlers_text(firmware: Firmware) -> Text {
  flow = firmware.flow
  var text = ""
  for handler in reverse flow.runners {
    line = handler.line else continue
    entry = address_text(flow.routines[handler.routine].address)
    text.add("{handler.name} (line {line}, priority {handler.priority}) at {entry}\n")
    text.add("  reads {touched_text(firmware, line, access => access.reads)}\n")
    text.add("  writes {touched_text(firmware, line, access => access.writes)}\n")
    text.add(openings_text(firmware, line))
  }

  if text.is_empty() { "There are no handlers.\n" } else { text }
}

fn touched_text(firmware: Firmware, line: Line, is_wanted: fn(Access) -> Bool) -> Text {
  names = firmware.accesses.touched_by(line, is_wanted).map(variable => firmware.map.name(variable))
  if names.is_empty() { "nothing" } else { names.join(", ") }
}

fn openings_text(firmware: Firmware, line: Line) -> Text {
  flow = firmware.flow
  enables = firmware.enables
  var text = ""
  for index, runner in flow.runners {
    var points = List<PointId>()
    for id: PointId, point in flow.points {
      enabled = enables.enabled(index, point.routine, enables.trace(id).now)
      if isa.includes(enables.cutting_in(runner, enabled), line) { points.push(id) }
    }

    if not points.is_empty() {
      text.add("  can cut into {runner.name} at {ranges_text(flow, points)}\n")
    }
  }

  if text.is_empty() { "  is never enabled where it could cut in\n" } else { text }
}

// Writes each run of neighboring instructions as the addresses of its first and its last.
fn ranges_text(flow: Flow, points: [PointId]) -> Text {
  var ranges = List<(Int, Int)>(), end = 0
  for id in flow.in_address_order(points) {
    point = flow.points[id]
    if point.address == end {
      ranges[ranges.size - 1].1 = point.address
    } else {
      ranges.push((point.address, point.address))
    }

    end = point.address + point.instruction.size()
  }

  ranges
    .map(((first, last)) => {
      if first == last { address_text(first) } else { "{address_text(first)}-{address_text(last)}" }
    })
    .join(", ")
}
