// Adds a handler to random firmware, and compares the reports with and without its being an
// observer. It outranks the others, so that its own sequences are safe.
import ./firmware
import ./helpers
import ./priorities
import ./sketches { Sample }
import ./variables

// Main enables the handler's line, 7, which the rest of a sketch leaves alone.
fn report_with(sample: Sample, handler: Str, mark: Str) -> Text {
  source = sample.source else panic("a sketch has its source")
  traced =
    sketches.sample_of([source.replace("reset:", "reset: ei 0x80\n"), "irq7:", handler, "ret"])
  handlers = priorities.parse("{sample.priorities}\ntrace 7 9 {mark}")
  checked = firmware.analyze(traced.image, variables.parse(sample.map), handlers)
  helpers.report_on(checked) catch e { e.message }
}

fn for_every_byte(sample: Sample, access: fn(Int) -> Text) -> Text {
  variables.parse(sample.map).by_address
    .flat_map(variable => {
      List.filled_by(variable.size * variable.count, byte => access(variable.address + byte))
    })
    .join("\n")
}

fn samples(seed: Int) -> List<Sample> {
  [sketches.structured(seed), sketches.wild(seed), sketches.spilling(seed), sketches.indexing(seed)]
}

fn sampling(sample: Sample) -> Text { for_every_byte(sample, address => "ld r0, [{address}]") }

test "an observer that reads every variable changes no report" (seed: Int) {
  for sample in samples(seed) {
    expect report_with(sample, sampling(sample), "observer") == report_with(sample, "", "")
  }
}

test "an observer's writes are reported as any handler's are, whatever else it reads" (seed: Int) {
  for sample in samples(seed) {
    writes = for_every_byte(sample, address => {
      if address % 3 == 0 {
        "st [{address}], r0"
      } else if address % 3 == 1 {
        "inc [{address}]"
      } else {
        "dec [{address}]"
      }
    })

    expect report_with(sample, "{writes}\n{sampling(sample)}", "observer")
      == report_with(sample, writes, "")
  }
}

test "those reads often change the report if the handler isn't an observer" {
  changed = List.filled_by(20, seed => samples(seed)).flatten().count(sample => {
    report_with(sample, sampling(sample), "") != report_with(sample, "", "")
  })

  expect changed > 15
}
