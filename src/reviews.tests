// Tries labels and accepted races on random firmware.
import random { Rng }
import ./acceptance
import ./firmware { Firmware }
import ./isa { Address }
import ./labels
import ./plain/firmware as plain_firmware
import ./plain/races as plain_races
import ./plain/report as plain_report
import ./plain/review { Review }
import ./priorities
import ./report
import ./sketches { Sample }
import ./variables
import ./wiring

fn samples(seed: Int) -> List<Sample> {
  wired = wiring.drawn(seed)
  [
    sketches.structured(seed, wired),
    sketches.wild(seed, wired),
    sketches.spilling(seed),
    sketches.parking(seed),
    sketches.indexing(seed),
  ]
}

fn analyzed(sample: Sample) -> Firmware {
  firmware.analyze(sample.image, variables.parse(sample.map), priorities.parse(sample.priorities))
}

// The addresses are coarse, so that there are ties.
fn some_labels(edit rng: Rng, image_size: Int) -> List<(Text, Address)> {
  List.filled_by(rng.below(12), n => ("n{n}", u16(rng.below(image_size) / 18 * 18)))
}

// Leaves some of the lines out, and gives some the wrong count or a name that's gone.
fn spoiled(edit rng: Rng, counts: Map<Text, Int>) -> List<(Text, Int)> {
  odds = [4, 20, 200][rng.below(3)]
  var lines = List<(Text, Int)>()
  for entry, count in counts {
    match rng.below(odds) {
      0 => if count > 1 { lines.push((entry, count - 1)) }
      1 => lines.push((entry, count + 1))
      2 => lines.push(("gone_{entry}", count))
      else => lines.push((entry, count))
    }
  }

  rng.shuffle(edit lines)
  lines
}

fn compare(sample: Sample, seed: Int) {
  var rng = random.stream(seed, 2)
  var review = Review { labels: some_labels(edit rng, sample.image.size) }
  names = labels.parse(review.labels.map(((name, address)) => "{name} {address}").join("\n"))
  tuned = analyzed(sample)
  plain = plain_firmware.analyze(sample.image, tuned.map, priorities.parse(sample.priorities))
  draft = report.draft_text(tuned, names) catch e { e.message }
  findings = plain_races.find(plain) catch e {
    expect draft == e.message
    return
  }

  counts = review.counts(plain, findings)
  expect draft == counts.map((entry, count) => "{entry} {count}\n").sorted().join("")

  lines = spoiled(edit rng, counts)
  accepted = acceptance.parse(lines.map(((entry, count)) => "{entry} {count}").join("\n"))
  review.lines = lines
  expected = plain_report.races_text(plain, findings, review)
  (pieces, has_problems) = report.races_text(tuned, names, accepted)
  expect pieces.flatten().utf8_lossy() == expected
  expect has_problems == (expected.contains("Stale") or not expected.starts_with("No races."))
}

test "the plain checker names, drafts and accepts the same" (seed: Int) {
  for sample in samples(seed) { compare(sample, seed) }
}

test "the plain checker agrees on a fixed set" {
  set_time_limit(120s)
  for seed in 0..100 {
    for sample in samples(seed) { compare(sample, seed) }
  }
}
