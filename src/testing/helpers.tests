// The map, the priorities and the helpers that most tests share.
import ../code/firmware { Firmware }
import ../code/flow { Flow, PointId, RoutineId }
import ../inputs/assembly
import ../inputs/isa { Address }
import ../inputs/priorities { Handler }
import ../inputs/syntax { BadLine }
import ../inputs/variables { Variable, VariableMap }
import ../races/checker { Checker }
import ../races/competitors { Competitor }
import ../races/races { Race }
import ../report/report
import ../search/budgets { Terms }
import ../search/stretches { Stretches }

pub fn sample_map() -> VariableMap {
  variables.parse("""
    flags   0x10 1
    other   0x11 1
    spare   0x12 1
    ticks   0x20 2
    total   0x30 4
    buffer  0x40 1 16
    samples 0x60 2 4
    record  0x200 100
    """)
}

// Returns those of the usual handlers that the source has a label for.
pub fn handlers_in(source: Str) -> List<Handler> {
  priorities.parse("low 0 1\nmiddle 1 2\nhigh 2 3\npeer 3 2")
    .filter(handler => source.contains("irq{handler.line}:"))
}

// In a test's source, a semicolon ends a line.
pub fn image_of(source: Str) -> List<u8> {
  assembly.assemble(source.replace(";", "\n"), sample_map())
}

pub fn flow_of(source: Str) -> Flow { flow.follow(image_of(source), handlers_in(source)) }

// Returns a routine's points, in the order of their addresses.
pub fn points_in(code: Flow, routine: RoutineId) -> List<PointId> {
  (first, end) = code.points_of(routine)
  List.filled_by(end - first, offset => first + u32(offset)).sorted_by(id => code.address(id))
}

pub fn firmware_of(source: Str) -> Firmware {
  firmware.analyze(image_of(source), sample_map(), handlers_in(source))
}

pub data Finding { variable: Variable, races: List<Race>, competitors: List<Competitor> }

// Returns a finding for each variable that has a race.
pub fn findings_in(firmware: Firmware) -> List<Finding> {
  var checker = Checker(firmware), findings = List<Finding>()
  for id in 0..firmware.accesses.variables.size {
    if finding_on(firmware, id, edit checker) is some(finding) { findings.push(finding) }
  }

  findings
}

pub fn finding_on(
  firmware: Firmware,
  id: Int,
  edit checker: Checker,
  terms: Terms = Terms {},
) -> Finding? {
  if not checker.check(firmware, u16(id), terms) { return none }
  var races = List<Race>()
  checker.each_race(firmware, race => races.push(race))
  Finding { variable: firmware.accesses.variables[id], races, competitors: checker.competitors }
}

pub fn report_on(firmware: Firmware) -> Text {
  report.races_text(firmware).0.flatten().utf8_lossy()
}

pub fn addresses_in(firmware: Firmware) -> List<Address> {
  Set.of(firmware.flow.points.map(point => point.address)).keys().sorted()
}

// Returns the addresses of the instructions to protect.
pub fn stretch_of(firmware: Firmware, race: Race) -> List<Address> {
  addresses_in(firmware).filter(address => race.runs.any(run => run.first <= address <= run.last))
}

// Writes the instructions in each stretch, counted from 0, as in "1 2|4".
fn positions_text(firmware: Firmware, stretches: [List<Address>]) -> Text {
  addresses = addresses_in(firmware)
  stretches
    .map(stretch => Set.of(stretch).filter_map(address => addresses.find(address)).sorted())
    .sorted()
    .map(positions => positions.map(position => "{position}").join(" "))
    .join("|")
}

// Writes the stretch of each race in main's code, with a handler that writes each multi-byte value.
pub fn stretches_in(source: Str) -> Text {
  firmware = firmware_of(
    "reset:; {source}; irq0: inc [ticks]; inc [total]; inc [record]; st [samples+r1], r0; ret"
  )
  races = findings_in(firmware).flat_map(finding => finding.races)
  positions_text(firmware, races.map(race => stretch_of(firmware, race)))
}

pub fn stretches_text(firmware: Firmware, found: Stretches) -> Text {
  var stretches = List.filled(found.all.size, List<Address>())
  for piece in found.pieces {
    for point in piece.first..=piece.last {
      stretches[piece.stretch].push(firmware.flow.address(point))
    }
  }

  positions_text(firmware, stretches)
}

// Returns the number of the line that a file's reader refuses, and why.
pub fn problem_in<T: Owned>(text: Str, parse: fn(Str) -> T fails BadLine) -> Text {
  _ = parse(text) catch e { return "{e.line_number}: {e.message}" }
  "no problem"
}
