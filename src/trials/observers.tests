// Adds a handler called trace to random firmware. It outranks the others, so that its own sequences
// are safe.
import random
import ../code/firmware { Firmware }
import ../inputs/isa { Address, Line }
import ../inputs/variables
import ../testing/helpers
import ../testing/sketches { Sample }

// Main enables trace's line, 7. Line 6 is never enabled, and its handler is the subroutine
// `sample`. That keeps those accesses in each image that's compared, since any but an observer's
// can change how a value's lone bytes pair up (see NOTES.md).
fn traced(sample: Sample, trace: Str, mark: Str, accesses: Str) -> Firmware {
  source = sample.source else panic("a sketch has its source")
  code = sketches.sample_of([
    source.replace("reset:", "reset: ei 0x80\n"),
    "irq6:\nsample:\n{accesses}\nret",
    "irq7:\n{trace}\nret",
  ])

  handlers = "{sample.priorities}\nidle 6 8\ntrace 7 9 {mark}"
  Sample { ..sample, image: code.image, priorities: handlers }.analyzed()
}

fn report_of(checked: Firmware) -> Text {
  helpers.report_on(checked) catch e { e.message }
}

fn report_with(sample: Sample, trace: Str, mark: Str) -> Text {
  report_of(traced(sample, trace, mark, sampling(sample)))
}

fn for_every_byte(sample: Sample, access: fn(Int) -> Text) -> Text {
  variables.parse(sample.map).by_address
    .flat_map(variable => {
      List.filled_by(variable.size * variable.count, byte => access(variable.address + byte))
    })
    .join("\n")
}

fn samples(seed: Int) -> List<Sample> {
  [sketches.structured(seed), sketches.wild(seed), sketches.spilling(seed), sketches.indexing(seed)]
}

fn sampling(sample: Sample) -> Text { for_every_byte(sample, address => "ld r0, [{address}]") }

fn check_reads(sample: Sample) {
  expect report_with(sample, "call sample", "observer") == report_with(sample, "", "")
}

test "an observer that reads every variable changes no report" (seed: Int) {
  for sample in samples(seed) { check_reads(sample) }
}

fn check_writes(sample: Sample) {
  writes = for_every_byte(sample, address => match address % 3 {
    0 => "st [{address}], r0"
    1 => "inc [{address}]"
    else => "dec [{address}]"
  })

  observing = traced(sample, "call sample\n{sampling(sample)}", "observer", writes)
  expect report_of(observing) == report_of(traced(sample, "call sample", "", writes))
}

test "an observer's writes are reported as any handler's are, whatever else it reads" (seed: Int) {
  for sample in samples(seed) { check_writes(sample) }
}

test "those reads often change the report if the handler isn't an observer" {
  changed = List.filled_by(20, seed => samples(seed)).flatten().count(sample => {
    report_with(sample, "call sample", "") != report_with(sample, "", "")
  })

  expect changed > 15
}

// Returns each variable's address with each instruction that has to be protected for it.
fn at_risk(checked: Firmware) -> Set<(Address, Address)> {
  var found = Set<(Address, Address)>()
  for finding in helpers.findings_in(checked) {
    for race in finding.races {
      for at in helpers.stretch_of(checked, race) { found.put((finding.variable.address, at)) }
    }
  }

  found
}

// Here the reads aren't in the other image at all.
fn check_new_reads(sample: Sample) {
  before = at_risk(traced(sample, "", "", ""))
  expect at_risk(traced(sample, sampling(sample), "observer", "")) == before
}

test "adding an observer's reads to an image changes nothing that's at risk" {
  set_time_limit(120s)
  for seed in 0..300 {
    check_new_reads(sketches.spilling(seed))
    check_new_reads(sketches.indexing(seed))
  }
}

test "nor does it where other code's would change how lone bytes pair up, or the example of a call" {
  sample = sketches.wild(each(644, 1198, 2161, 3024, 4608, 5010, 5776, 10_807))
  check_reads(sample)
  check_new_reads(sample)
}

test "only other code's reads can lead the checker into tangled recursion" {
  sample = sketches.indexing(each(24_629, 28_938))
  check_new_reads(sample)
  refusal = report_with(sample, "call sample", "observer")
  expect refusal.ends_with("too tangled to follow")
  expect refusal == report_with(sample, "call sample", "")
}

// Returns code that reads some bytes, and calls or jumps to any of the sample's labels.
fn meddling(sample: Sample, seed: Int) -> Text {
  var rng = random.new(seed), code = ""
  source = sample.source else panic("a sketch has its source")
  labels = source.lines().filter(line => line.contains(":")).map(line => line.cut(':').0)
  reads = source.lines()
    .map(line => line.cut_last(':').1 else line)
    .filter(line => { line.trim().starts_with("ld ") })

  for _ in 0..1 + rng.below(5) {
    label = labels[rng.below(labels.size)]
    line: Text = match rng.below(5) {
      0 | 1 => rng.choice(reads) else "nop"
      2 | 3 => "call {label}"
      else => "jz {label}"
    }

    code.add("{line}\n")
  }

  code
}

// The observer's line is never enabled, so all that it could change is what's found in other code.
// It writes every byte in any case, so the writes in the code that it shares add no competitor.
fn report_beside(sample: Sample, observer: Str) -> Text {
  source = sample.source else panic("a sketch has its source")
  writes = for_every_byte(sample, address => "st [{address}], r0")
  code = sketches.sample_of([source, "irq6:\n{writes}\n{observer}\nret"])
  handlers = "{sample.priorities}\nidle 6 9 observer"
  report_of(Sample { ..sample, image: code.image, priorities: handlers }.analyzed())
}

fn check_meddling(seed: Int) {
  for sample in samples(seed) {
    expect report_beside(sample, meddling(sample, seed)) == report_beside(sample, "")
  }
}

test "whatever an observer reads or calls, other code gets the same report" (seed: Int) {
  check_meddling(seed)
}

test "it does in a fixed set" {
  set_time_limit(120s)
  for seed in 0..300 { check_meddling(seed) }
}
