// Tries labels and accepted races on random firmware.
import random { Rng }
import ../code/firmware { Firmware }
import ../code/flow { Flow }
import ../inputs/assembly
import ../inputs/isa { Address }
import ../inputs/labels { Labels }
import ../inputs/priorities
import ../inputs/variables
import ../plain/firmware as plain_firmware
import ../plain/races as plain_races
import ../plain/report as plain_report
import ../plain/review { Review }
import ../report/acceptance
import ../report/report
import ../testing/helpers
import ../testing/sketches { Sample }
import ../testing/wiring

fn samples(seed: Int) -> List<Sample> {
  wired = wiring.drawn(seed)
  [
    sketches.structured(seed, wired),
    sketches.wild(seed, wired),
    sketches.spilling(seed),
    sketches.parking(seed),
    sketches.indexing(seed),
  ]
}

// The addresses are coarse, so that there are ties.
fn some_labels(edit rng: Rng, image_size: Int) -> List<(Text, Address)> {
  List.filled_by(rng.below(12), n => ("n{n}", u16(rng.below(image_size) / 18 * 18)))
}

// Leaves some of the lines out, and gives some the wrong count or a name that's gone.
fn spoiled(edit rng: Rng, counts: Map<Text, Int>) -> List<(Text, Int)> {
  odds = [4, 20, 200][rng.below(3)]
  var lines = List<(Text, Int)>()
  for entry, count in counts {
    match rng.below(odds) {
      0 => if count > 1 { lines.push((entry, count - 1)) }
      1 => lines.push((entry, count + 1))
      2 => lines.push(("gone_{entry}", count))
      else => lines.push((entry, count))
    }
  }

  rng.shuffle(edit lines)
  lines
}

fn compare(sample: Sample, seed: Int) {
  var rng = random.stream(seed, 2)
  var review = Review { labels: some_labels(edit rng, sample.image.size) }
  names = labels.parse(review.labels.map(((name, address)) => "{name} {address}").join("\n"))
  tuned = sample.analyzed()
  plain = plain_firmware.analyze(sample.image, tuned.map, priorities.parse(sample.priorities))
  draft = report.draft_text(tuned, names) catch e { e.message }
  findings = plain_races.find(plain) catch e {
    expect draft == e.message
    return
  }

  counts = review.counts(plain, findings)
  expect draft == counts.map((entry, count) => "{entry} {count}\n").sorted().join("")

  lines = spoiled(edit rng, counts)
  accepted = acceptance.parse(lines.map(((entry, count)) => "{entry} {count}").join("\n"))
  review.lines = lines
  expected = plain_report.races_text(plain, findings, review)
  (pieces, has_problems) = report.races_text(tuned, names, accepted)
  expect pieces.flatten().utf8_lossy() == expected
  expect has_problems == (expected.contains("Stale") or not expected.starts_with("No races."))
}

test "the plain checker names, drafts and accepts the same" (seed: Int) {
  for sample in samples(seed) { compare(sample, seed) }
}

test "the plain checker drafts and accepts the same where there are observers" (seed: Int) {
  compare(sketches.structured(seed, wiring.drawn(seed).with_observers(seed)), seed)
}

test "the plain checker agrees on a fixed set" {
  set_time_limit(120s)
  for seed in 0..100 {
    for sample in samples(seed) { compare(sample, seed) }
  }
}

// Cuts the source before each routine that nothing runs on into. In a sketch, the labels inside a
// routine begin with l.
fn routines_in(source: Str) -> List<Text> {
  var pieces = List<Text>(), has_stopped = true
  for line in source.lines() {
    if has_stopped and line.has(':') and not line.starts_with("l") { pieces.push("") }
    pieces[pieces.size - 1].add("\n{line}")
    has_stopped = line.words().any(word => word is "ret" | "jmp")
  }

  pieces
}

fn jumps_out(routine: Str) -> Bool {
  routine.lines().any(line => {
    line.words().list() is [.., "jmp" | "jz" | "jnz" | "jc", target]
      and not routine.contains("\n{target}:")
  })
}

// Where code is recursive, or one routine jumps into another, their order and distance can change
// the races themselves (see NOTES.md). Those routines only move together.
fn moved(edit rng: Rng, source: Str, flow: Flow) -> Text {
  var routines = routines_in(source)
  if flow.cycles.count < flow.routines.size or routines.any(routine => jumps_out(routine)) {
    routines = [source]
  }

  rng.shuffle(edit routines)
  routines.map(routine => "nop\n".repeat(rng.below(300)) + routine).join("\n")
}

fn built(source: Str, sample: Sample) -> (Firmware, Labels) {
  map = variables.parse(sample.map)
  image = assembly.assemble(source, map)
  (Sample { ..sample, image }.analyzed(), labels.parse(assembly.labels_text(source, map)))
}

// Returns whether the move took a value over the limit on combinations, which is very rare.
fn check_draft(sample: Sample, seed: Int) -> ignorable Bool {
  var rng = random.stream(seed, 3)
  source = sample.source else panic("a sketch has its source")
  (first, first_names) = built(source, sample)
  draft = report.draft_text(first, first_names) catch e {
    expect e.message.ends_with("to follow")
    return false
  }

  count = helpers.findings_in(first).sum(finding => finding.races.size)
  accepted = acceptance.parse(draft)
  for version in [source, moved(edit rng, source, first.flow)] {
    (checked, names) = built(version, sample)
    (pieces, has_problems) = report.races_text(checked, names, accepted) catch e {
      expect version != source and e.message.contains("too many combinations")
      expect (helpers.report_on(checked) catch refusal { refusal.message }) == e.message
      return true
    }

    expect pieces.flatten().utf8_lossy() == "No races.\nAccepted: {count}.\n" and not has_problems
  }

  false
}

test "a draft gives a clean run, even after the routines have moved" (seed: Int) {
  for sample in samples(seed) { check_draft(sample, seed) }
}

test "each draft of a fixed set outlasts a move" {
  set_time_limit(120s)
  for seed in 0..100 {
    for sample in samples(seed) { expect not check_draft(sample, seed) }
  }
}

test "if a move takes a value over the limit on combinations, the image is refused" {
  seed = each(36_208, 78_566)
  expect check_draft(samples(seed)[0], seed)
}

test "if a move changes how lone bytes pair up, the run isn't clean" {
  start = "reset: ei 1\ncall f\nret\nirq0: inc [total]\nirq1:\nirq2:\nirq3: ret"
  f = "f: ld r0, [total]\nnop\nld r1, [total+1]\nld r0, [total]\njmp g"
  g = "g: ld r1, [total+1]\nret"
  sample = sketches.sample_of([start, g, f])
  (before, old_names) = built("{start}\n{g}\n{f}", sample)
  (after, names) = built("{start}\n{f}\n{g}", sample)
  draft = report.draft_text(before, old_names)
  expect draft == "total read f low main 1\n"
  (pieces, has_problems) = report.races_text(after, names, acceptance.parse(draft))
  expect pieces.flatten().ends_with("2 races in 1 variable.\nAccepted: 0.\n") and has_problems
}
