// Small limits stand in for large images.
import ../code/firmware { Firmware }
import ../inputs/priorities
import ../races/checker { Checker }
import ../report/report
import ../testing/helpers
import ../testing/sketches

const rough_line = "  followed roughly, so a race may be false or its stretch too long\n"

fn images(seed: Int) -> List<Firmware> {
  [sketches.structured(seed), sketches.parking(seed, "queue"), sketches.spilling(seed)].map(
    sample => sample.analyzed()
  )
}

fn report_within(checked: Firmware, limits: Limits) -> Text {
  report.races_text(checked, limits: limits).0.flatten().utf8_lossy() catch e { e.message }
}

// Returns what it costs to follow each variable exactly.
fn costs_in(checked: Firmware) -> List<Cost> {
  var checker = Checker(checked), costs = List<Cost>()
  for id in 0..u16(checked.accesses.variables.size) {
    _ = checker.check(checked, id, Budget(Limits {}).terms(is_large: true)) catch _ { continue }
    for (_, cost) in checker.costs() { costs.push(cost) }
  }

  costs
}

// Returns limits that these costs just meet, and that leave no steps for a rationed search.
fn tightest(costs: [Cost]) -> Limits {
  bytes = costs.map(cost => cost.bytes).max() else 0
  Limits {
    image_steps: costs.sum(cost => cost.steps),
    variable: Cost { steps: costs.map(cost => cost.steps).max() else 0, bytes },
    usual_bytes: bytes,
    rationed_steps: 0,
  }
}

test "an image is followed exactly just if it's within every limit" (seed: Int) {
  for checked in images(seed) {
    limits = tightest(costs_in(checked))
    exact = report_within(checked, Limits {})
    expect report_within(checked, limits) == exact and not exact.contains(rough_line)
    if limits.image_steps == 0 { continue }

    rough = report_within(checked, Limits { ..limits, image_steps: 0 })
    Cost { steps, bytes } = limits.variable
    for tighter in [
      Limits { ..limits, image_steps: limits.image_steps - 1 },
      Limits { ..limits, variable: Cost { steps: steps - 1, bytes } },
      Limits { ..limits, variable: Cost { steps, bytes: bytes - 1 }, usual_bytes: bytes - 1 },
    ] {
      expect report_within(checked, tighter) == rough
    }

    expect rough.contains(rough_line) or not exact.contains("read-modify-write")
  }
}

test "a large variable is searched again with more room, and nothing is lost or repeated" (
  seed: Int,
) {
  limits = Limits { usual_bytes: each(0, 1000), rationed_steps: 0 }
  for checked in images(seed) {
    expect report_within(checked, limits) == report_within(checked, Limits {})
  }
}

test "a rationed variable that isn't said to be rough is reported exactly" (seed: Int) {
  limits = Limits { image_steps: 0, rationed_steps: each(0, 100, 1000) }
  for checked in images(seed) {
    exact = report_within(checked, Limits {}).split_text("\n\n").list()
    rationed = report_within(checked, limits).split_text("\n\n").list()
    for finding in rationed[..rationed.size - 1] {
      expect exact.has(finding) or finding.contains(rough_line)
    }

    for finding in exact[..exact.size - 1] {
      heading = finding.cut('\n').0
      expect rationed.has(finding)
        or rationed.any(other => other.starts_with("{heading}\n{rough_line}"))
    }
  }
}

test "an observer that runs out of steps takes none from other code" {
  source = "reset: ei 3; ld r0, [flags]; st [flags], r0; ret;"
    + "irq0: ld r0, [other]; {"add r0, 1;".repeat(20)} st [other], r0; ret;"
    + "irq1: inc [flags]; inc [other]; ret"
  handlers = priorities.parse("trace 0 1 observer\ntimer 1 2")
  checked = firmware.analyze(helpers.image_of(source), helpers.sample_map(), handlers)
  text = report_within(checked, Limits { image_steps: 10, rationed_steps: 0 })
  expect text.starts_with("flags (1 byte at 0x0010)\n  competing accesses\n")
  expect text.contains("other (1 byte at 0x0011)\n{rough_line}")
}
