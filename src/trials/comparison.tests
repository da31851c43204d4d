// Compares the checker with the one in src/plain/, which is written without regard for speed.
// They have to print the same, down to which call is given as an example.
import ../inputs/priorities
import ../inputs/variables
import ../plain/firmware as plain_firmware
import ../plain/races as plain_races
import ../plain/report as plain_report
import ../report/report
import ../testing/generator
import ../testing/helpers
import ../testing/sketches { Sample }
import ../testing/wiring { Wiring }

pub fn tuned_reports(sample: Sample) -> Text {
  checked = sample.analyzed() catch e { return e.message }
  races = helpers.report_on(checked) catch e { e.message }
  races + report.handlers_text(checked)
}

pub fn plain_reports(sample: Sample) -> Text {
  map = variables.parse(sample.map)
  handlers = priorities.parse(sample.priorities)
  checked = plain_firmware.analyze(sample.image, map, handlers) catch e { return e.message }
  races = plain_report.races_text(checked, plain_races.find(checked)) catch e { e.message }
  races + plain_report.handlers_text(checked)
}

fn compare(sample: Sample) { expect tuned_reports(sample) == plain_reports(sample) }

test "both agree on the model's firmware" (seed: Int) { compare(generator.generate(seed).sample()) }

test "both agree on structured code" (seed: Int) { compare(sketches.structured(seed)) }

test "both agree on code that spills values" (seed: Int) { compare(sketches.spilling(seed)) }

test "both agree on code that leaves values parked" (seed: Int) { compare(sketches.parking(seed)) }

test "both agree on a fixed set of code that leaves values parked" {
  set_time_limit(120s)
  for seed in 0..500 { compare(sketches.parking(seed)) }
}

test "both agree where the temporary is large enough for a directory" (seed: Int) {
  compare(sketches.spilling(seed, "stamp"))
  compare(sketches.parking(seed, "stamp"))
}

test "both agree on indexed bytes" (seed: Int) { compare(sketches.indexing(seed)) }

test "both agree on a fixed set of indexed bytes" {
  set_time_limit(120s)
  for seed in 0..2000 { compare(sketches.indexing(seed)) }
}

test "both agree on code that jumps anywhere" (seed: Int) { compare(sketches.wild(seed)) }

test "both agree on instructions that overlap" (seed: Int) { compare(sketches.overlapping(seed)) }

test "both agree on a fixed set of each kind" {
  set_time_limit(120s)
  for seed in 0..150 {
    compare(sketches.structured(seed))
    compare(sketches.spilling(seed))
    compare(sketches.wild(seed))
    compare(sketches.overlapping(seed))
  }
}

fn compare_wired(seed: Int, wired: Wiring) {
  compare(sketches.structured(seed, wired))
  compare(sketches.wild(seed, wired))
  compare(sketches.overlapping(seed, wired))
}

test "both agree with handlers on any lines" (seed: Int) { compare_wired(seed, wiring.drawn(seed)) }

test "both agree on a fixed set with handlers on any lines" {
  set_time_limit(120s)
  for seed in 0..100 { compare_wired(seed, wiring.drawn(seed)) }
}

test "both agree where some handlers are observers" (seed: Int) {
  compare_wired(seed, wiring.drawn(seed).with_observers(seed))
}

test "both agree where an endless loop begins with a call that only touches another element" {
  compare(sketches.structured(each(1734, 5330, 15066)))
}

test "both agree where a spilled value is spilled again by a callee, or by an indexed store" {
  compare(sketches.spilling(each(22, 476, 242, 772)))
}

test "both agree where the example of a call takes a strict search" {
  compare(sketches.structured(2408))
  compare(sketches.wild(988))
}

test "both agree where a doubtful call leads to a routine that breaks an access off" {
  compare(sketches.structured(3941))
  compare(sketches.wild(3957))
}

test "both agree where a value is parked in more bytes than one flood holds" {
  places = List.filled_by(70, n => "[block+{n}]") + List.filled_by(8, n => "[stamp+{n}]")
  sample = sketches.sample_of([
    "reset: ei 1\ncall park\ncall spoil\ncall fetch\njmp reset",
    "irq0: inc [flags]\nirq1:\nirq2:\nirq3: ret",
    "park: ld r0, [flags]\n{places.map(place => "st {place}, r0").join("\n")}\nmov r0, 0\nret",
    "spoil: st [block+1], r0\nret",
    "fetch: ld r0, {places[each(0, 1, 63, 64, 69, 70, 77)]}\nst [flags], r0\nret",
  ])

  compare(sample)
}
