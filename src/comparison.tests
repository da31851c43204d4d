// Compares the checker with the plain one in plain/, which is written without regard for speed.
// They have to print the same, down to which call is given as an example.
import ./firmware
import ./generator
import ./helpers
import ./plain/firmware as plain_firmware
import ./plain/races as plain_races
import ./plain/report as plain_report
import ./priorities
import ./report
import ./sketches { Sample }
import ./variables

pub fn tuned_reports(sample: Sample) -> Text {
  map = variables.parse(sample.map)
  handlers = priorities.parse(sample.priorities)
  checked = firmware.analyze(sample.image, map, handlers) catch e { return e.message }
  helpers.report_on(checked) + report.handlers_text(checked)
}

pub fn plain_reports(sample: Sample) -> Text {
  map = variables.parse(sample.map)
  handlers = priorities.parse(sample.priorities)
  checked = plain_firmware.analyze(sample.image, map, handlers) catch e { return e.message }
  plain_report.races_text(checked, plain_races.find(checked)) + plain_report.handlers_text(checked)
}

fn compare(sample: Sample) { expect tuned_reports(sample) == plain_reports(sample) }

test "both agree on the model's firmware" (seed: Int) {
  program = generator.generate(seed)
  compare(Sample {
    image: program.image(),
    map: program.map_text(),
    priorities: program.priorities_text(),
  })
}

test "both agree on structured code" (seed: Int) { compare(sketches.structured(seed)) }

test "both agree on code that spills values" (seed: Int) { compare(sketches.spilling(seed)) }

test "both agree on code that jumps anywhere" (seed: Int) { compare(sketches.wild(seed)) }

test "both agree on instructions that overlap" (seed: Int) { compare(sketches.overlapping(seed)) }

test "both agree on a fixed set of each kind" {
  set_time_limit(120s)
  for seed in 0..150 {
    compare(sketches.structured(seed))
    compare(sketches.spilling(seed))
    compare(sketches.wild(seed))
    compare(sketches.overlapping(seed))
  }
}

test "both agree where an endless loop begins with a call that only touches another element" {
  compare(sketches.structured(each(1734, 5330, 15066)))
}

test "both agree where a spilled value is spilled again by a callee, or by an indexed store" {
  compare(sketches.spilling(each(22, 476, 242, 772)))
}
