// Tries code at the limits of what the checker follows. It has to be judged rightly, or refused.
import graph
import random { Rng }
import ../testing/helpers { findings_in, firmware_of }

type Verdict = clean | race | refused

fn verdict_on(source: Str) -> Verdict {
  _ = helpers.image_of(source)  // A slip in the source mustn't pass for a refusal.
  findings = findings_in(firmware_of(source)) catch _ { return :refused }
  if findings.is_empty() { :clean } else { :race }
}

const gap = "ei 1; di 1;"

test "code on another path that takes or skips bytes can't change a verdict" (seed: Int) {
  var rng = random.new(seed)
  (is_write, is_exposed, option_count) = (rng.chance(0.5), rng.chance(0.5), rng.below(10))
  var bytes = List.filled_by(100, byte => {
    if is_write { "st [record+{byte}], r1;" } else { "ld r0, [record+{byte}];" }
  })

  rng.shuffle(edit bytes)
  options = List.filled_by(option_count, n => "jz over{n}; {bytes[n]} over{n}:;").join("")
  rng.shuffle(edit bytes)
  (recursion, always_followed) = each(("", 5), ("jz end; call other;", 3))
  split = rng.between(1, 99)
  source = "reset: jz main; call other; ret; other:; {options} {recursion} end: ret;"
    + "main: call first; call whole; {if is_exposed { gap } else { "" }} call rest; {gap} jmp main;"
    + "first: {bytes[..split].join("")} ret; rest: {bytes[split..].join("")} ret;"
    + "whole: {bytes.join("")} ret"

  verdict = verdict_on("{source}; irq0: inc [record]; ret")
  if option_count <= always_followed or verdict is not :refused {
    expect verdict == if is_exposed { :race } else { :clean }
  }

  bystander = if is_write { "inc [ticks]" } else { "ld r0, [record]" }
  expect verdict_on("{source}; irq0: {bystander}; ret") == :clean
}

// A routine is entered with some of a read's bytes done, and returns with some.
data Part { entry: Int, exit: Int }

data Call { caller: Int, callee: Int, is_nested: Bool }

type Step = code(Text) | gap(routine: Int, done: Int)

// Writes routines that call one another at random, though on every path each read is whole. One
// that begins and ends between reads can also be nested inside a read.
type Recursion {
  rng: Rng,
  reads: List<Text>,
  parts: List<Part>,
  done: Int = 0,
  steps: List<Step> = [],
  calls: List<Call> = [],
}

fn Recursion.new(seed: Int) -> Recursion {
  var rng = random.new(seed)
  (name, size) = if rng.chance(0.7) { ("ticks", 2) } else { ("total", 4) }
  parts = List.filled_by(rng.between(2, 6), routine => {
    (entry, exit) = (rng.below(size), rng.below(size))

    // One that begins and ends at the same byte would be one of README.md's doubtful readings.
    if routine == 0 or entry == exit { Part { entry: 0, exit: 0 } } else { Part { entry, exit } }
  })

  reads = List.filled_by(size, byte => "ld r0, [{name}+{byte}]")
  var recursion = Recursion { rng, reads, parts }
  for routine in 0..parts.size { recursion.routine(routine) }
  for byte, read in reads { recursion.add("get{byte}: {read}; ret") }
  recursion
}

fn Recursion.add(edit self, take code: Text) { @steps.push(:code(code)) }

// It may begin with a long chain of calls. One of its branches makes no more, so it can return.
fn Recursion.routine(edit self, routine: Int) {
  @add("f{routine}:")
  for link in 0..(if @rng.chance(0.15) { 15 } else { 0 }) {
    @add("call f{routine}_{link}; ret; f{routine}_{link}:")
  }

  @add("jz other{routine}")
  @branch(routine, call_count: @rng.between(1, 3))
  @add("other{routine}:")
  @branch(routine, call_count: 0)
}

fn Recursion.branch(edit self, routine: Int, call_count: Int) {
  @done = @parts[routine].entry
  for _ in 0..call_count {
    callee = @rng.between(1, @parts.size - 1)
    Part { entry, exit } = @parts[callee]
    @read_up_to(routine, if entry == exit { @rng.below(@reads.size) } else { entry })
    @calls.push(Call { caller: routine, callee, is_nested: @done != entry })
    @add("call f{callee}")
    if entry != exit { @done = exit }
  }

  @read_up_to(routine, @parts[routine].exit)
  @add("ret")
}

fn Recursion.read_up_to(edit self, routine: Int, wanted: Int) {
  loop {
    @steps.push(:gap(routine, @done))
    if @done == wanted { return }
    @add(if @rng.chance(0.5) { "call get{@done}" } else { @reads[@done] })
    @done = (@done + 1) % @reads.size
  }
}

fn Recursion.reached_from(self, starts: [Int]) -> Set<Int> {
  graph.reachable(
    starts,
    from => @calls.filter(call => call.caller == from).map(call => call.callee),
  )
}

fn Recursion.source(self, open_gaps: [Int]) -> Text {
  var source = "reset: call f0; ret; irq0: inc [ticks]; inc [total]; ret;"
  for position, step in @steps {
    if step is :code(code) { source.add("{code};") }
    if open_gaps.has(position) { source.add(gap) }
  }

  source
}

// Returns the verdict with every gap between reads exposed.
fn check_recursion(seed: Int) -> Verdict {
  code = Recursion(seed)
  running = code.reached_from([0])
  nested = code.reached_from(
    code.calls.filter(call => call.is_nested and running.has(call.caller)).map(call => call.callee)
  )
  var between_reads = List<Int>()
  for position, step in code.steps {
    :gap(routine, done) = step else continue
    if running.has(routine) and (done > 0 or nested.has(routine)) {
      source = code.source([position])
      expect verdict_on(source) != :clean
    } else {
      between_reads.push(position)
    }
  }

  source = code.source(between_reads)
  verdict = verdict_on(source)
  expect verdict != :race
  verdict
}

test "recursion through parts of reads is judged rightly, or refused" (seed: Int) {
  _ = check_recursion(seed)
}

test "recursion is refused where it only misleads a burst, or a look ahead" {
  expect check_recursion(each(14338, 18453, 19847, 21255, 25587, 31358, 42497, 57575)) == :refused
}

test "plenty of the random recursion is judged, and plenty is refused" {
  set_time_limit(120s)
  verdicts = List.filled_by(300, seed => check_recursion(seed))
  expect verdicts.count(verdict => verdict is :clean) > 150
  expect verdicts.count(verdict => verdict is :refused) > 20
}

const low = "ld r0, [ticks];"
const high = "ld r1, [ticks+1];"
const others = "get_low: {low} ret; get_high: {high} ret; irq0: inc [ticks]; inc [total]; ret"

// f has a whole read, and g has its second byte. Both are in a ring of this many routines.
fn ring_of(length: Int) -> Text {
  links = List.filled_by(length - 3, n => "link{n}: call link{n + 1}; ret;").join("")
  "g: call link0; {high} ret; {links} link{length - 3}: jz end; call f; end: {low} ret"
}

test "recursion that can go round without the routine that has the whole read is refused" {
  rest = "g: jz end; {high} {low} call g; {low} call f; {gap} end: {high} ret"
  expect verdict_on("reset: call f; ret; f: {low} call g; ret; {rest}; {others}") == :refused
}

test "a read around a long recursion is refused, however it's finished" {
  outer = each(
    "call get_low; call f; {gap} call get_high; ret",
    "call get_low; call wrapper; {gap} call f; call get_high; ret; wrapper: {low} {high} call f; ret",
    "call get_low; turn: call f; {gap} {high} jz out; {low} jmp turn; out: ret",
  )

  source = "reset: {outer}; f: {low} call g; {high} ret"
  expect verdict_on("{source}; {ring_of(17)}; {others}") == :refused
}

test "recursion that isn't between two bytes isn't refused" {
  expect verdict_on("reset: call f; {gap} jmp reset; f: call g; ret; {ring_of(17)}; {others}")
    == :clean
  peek = "f: {each(low, high)} jz end; call f; end: ret"
  expect verdict_on("reset: call f; {gap} {low} {high} {gap} jmp reset; {peek}; {others}") == :clean
}

test "a straight run around any recursion is judged by its own bytes" {
  peek = "f: {low} jz end; call f; end: ret"
  source = "reset: {low} call f; {gap} {high} call get_high; call get_low; ret; {peek}; {others}"
  expect verdict_on(source) == :race
}
