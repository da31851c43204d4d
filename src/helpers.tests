// The map and the priorities that most tests share.
import ./assembly
import ./firmware { Firmware }
import ./flow { Flow }
import ./priorities { Handler }
import ./search { Stretch }
import ./variables { VariableMap }

pub fn sample_map() -> VariableMap {
  variables.parse("""
    flags   0x10 1
    other   0x11 1
    spare   0x12 1
    ticks   0x20 2
    total   0x30 4
    buffer  0x40 1 16
    samples 0x60 2 4
    record  0x200 100
    """)
}

// Returns those of the usual handlers that the source has a label for.
pub fn handlers_in(source: Str) -> List<Handler> {
  priorities.parse("low 0 1\nmiddle 1 2\nhigh 2 3\npeer 3 2")
    .filter(handler => source.contains("irq{handler.line}:"))
}

// In a test's source, a semicolon ends a line.
pub fn image_of(source: Str) -> List<u8> {
  assembly.assemble(source.replace(";", "\n"), sample_map())
}

pub fn flow_of(source: Str) -> Flow { flow.follow(image_of(source), handlers_in(source)) }

pub fn firmware_of(source: Str) -> Firmware {
  firmware.analyze(image_of(source), sample_map(), handlers_in(source))
}

// Writes the instructions in each stretch, counted from 0 at the start of the source, as in "1
// 2|4".
pub fn positions_text(firmware: Firmware, stretches: [Stretch]) -> Text {
  code = firmware.flow
  addresses = Set.of(code.points.map(point => point.address)).keys().sorted()
  stretches
    .map(stretch => {
      code.in_address_order(stretch.points)
        .filter_map(id => addresses.find(code.points[id].address))
    })
    .sorted()
    .map(positions => positions.map(position => "{position}").join(" "))
    .join("|")
}
