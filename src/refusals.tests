// Tries code at the limits of what the checker follows. It has to be judged rightly, or refused.
import random { Rng }
import ./helpers { findings_in, firmware_of }

type Verdict = clean | race | refused

fn verdict_on(source: Str) -> Verdict {
  _ = helpers.image_of(source)  // A slip in the source mustn't pass for a refusal.
  findings = findings_in(firmware_of(source)) catch _ { return :refused }
  if findings.is_empty() { :clean } else { :race }
}

const gap = "ei 1; di 1;"

test "code on another path that takes or skips bytes can't change a verdict" (seed: Int) {
  var rng = random.new(seed)
  (is_write, is_exposed, option_count) = (rng.chance(0.5), rng.chance(0.5), rng.below(10))
  var bytes = List.filled_by(100, byte => {
    if is_write { "st [record+{byte}], r1;" } else { "ld r0, [record+{byte}];" }
  })

  rng.shuffle(edit bytes)
  options = List.filled_by(option_count, n => "jz over{n}; {bytes[n]} over{n}:;").join("")
  rng.shuffle(edit bytes)
  (recursion, always_followed) = each(("", 5), ("jz end; call other;", 3))
  split = rng.between(1, 99)
  source = "reset: jz main; call other; ret; other:; {options} {recursion} end: ret;"
    + "main: call first; call whole; {if is_exposed { gap } else { "" }} call rest; {gap} jmp main;"
    + "first: {bytes[..split].join("")} ret; rest: {bytes[split..].join("")} ret;"
    + "whole: {bytes.join("")} ret"

  verdict = verdict_on("{source}; irq0: inc [record]; ret")
  if option_count <= always_followed or verdict is not :refused {
    expect verdict == if is_exposed { :race } else { :clean }
  }

  bystander = if is_write { "inc [ticks]" } else { "ld r0, [record]" }
  expect verdict_on("{source}; irq0: {bystander}; ret") == :clean
}
