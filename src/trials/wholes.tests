// Tries rules 8 and 9 of NOTES.md on random code that has no shapes, but only whole reads.
//
// Each label and each return is given the bytes that have been read so far, and whatever leads
// there first reads those that it takes. So on every path each read is finished before the next
// begins, though it may begin in one routine and end in any other, even one that never returns.
// Indexed reads each stay in one routine.
import random { Rng }
import ../testing/helpers { findings_in, firmware_of }

// A set of a value's bytes, with a bit for each.
type Done = u8

// Line 0 can be enabled for a moment at a gap.
type Step = code(Text) | gap(Done)

data Signature { entry: Done = 0, exit: Done = 0 }

type Writer {
  rng: Rng,
  name: Text,
  size: Int,
  index: Text,
  signatures: List<Signature> = [Signature {}],
  done: Done = 0,
  block: List<Step> = [],
}

fn Writer.all_bytes(self) -> Done { (u8(1) << @size) - 1 }

fn Writer.some_bytes(edit self) -> Done {
  if @rng.chance(0.5) { 0 } else { u8(@rng.below(@all_bytes())) }
}

fn Writer.add(edit self, take code: Text) { @block.push(:code(code)) }

fn Writer.read_one_of(edit self, wanted: Done) {
  left = List.filled_by(@size, byte => byte).filter(byte => ((wanted & ~@done) >> byte) & 1 == 1)
  byte = left[@rng.below(left.size)]
  if @rng.chance(0.5) { @block.push(:gap(@done)) }
  @add("ld r0, [{@name}+{byte}{@index}]")
  @done |= u8(1) << byte
  if @done == @all_bytes() { @done = 0 }
  if @rng.chance(0.3) { @block.push(:gap(@done)) }
}

// Adds an instruction, at a place where just these bytes have been read.
fn Writer.add_after(edit self, wanted: Done, take code: Text) {
  while @done != wanted {
    @read_one_of(if @done & ~wanted == 0 { wanted } else { @all_bytes() })
  }

  @add(code)
}

fn Writer.statement(edit self, routine: Int, labels: [Done]) {
  match @rng.below(8) {
    0 | 1 if routine + 1 < @signatures.size => {
      callee = @rng.between(routine + 1, @signatures.size - 1)
      @add_after(@signatures[callee].entry, "call b{callee}_0")
      @done = @signatures[callee].exit
    }
    2 | 3 => {
      label = @rng.below(labels.size)
      @add_after(labels[label], "jz b{routine}_{label}")
    }
    4 => @add_after(0, "jz {["quit", "halt"][@rng.below(2)]}")
    5 => @add("call checked")
    else => @read_one_of(@all_bytes())
  }
}

// This reads the whole value, unless a check on a byte halts it. It can be called at any place.
fn Writer.checked_read(edit self) -> Step {
  halt = ["quit", "halt"][@rng.below(2)]
  reads = List.filled_by(@size, byte => "ld r0, [{@name}+{byte}{@index}]; jz {halt};")
  :code("checked: {reads.join("")} ret")
}

fn Writer.routine(edit self, routine: Int) -> List<Step> {
  Signature { entry, exit } = @signatures[routine]
  labels = [entry] + List.filled_by(@rng.below(4), _ => @some_bytes())
  var blocks = List<List<Step>>()
  for label, done in labels {
    @done = done
    @add("b{routine}_{label}:")
    for _ in 0..@rng.below(4) { @statement(routine, labels) }
    if labels.get(label + 1) is some(next) {
      @add_after(next, "jmp b{routine}_{label + 1}")
    } else if @rng.chance(0.3) {
      @add_after(0, "call halt")
    } else {
      @add_after(exit, "ret")
    }

    blocks.push(@block.take())
  }

  if @rng.chance(0.5) { @rng.shuffle(edit blocks) }
  blocks.flatten()
}

// Returns whether there's a race if the chosen gaps are open, or none if no code leads to one.
fn has_race(steps: [Step], is_open: fn(Int) -> Bool) -> Bool? {
  var source = "reset: jmp b0_0; quit: call halt; halt: jmp halt;"
  for position, step in steps {
    if step is :code(code) { source.add("{code};") }
    if is_open(position) { source.add("ei 1; di 1;") }
  }

  checked = firmware_of("{source} irq0: inc [ticks]; inc [total]; ret")
  is_reached = checked.flow.points.any(point => checked.flow.word_at(point.address).may_enable())
  if is_reached { not findings_in(checked).is_empty() } else { none }
}

// Returns how many exposed gaps were found, and whether the gaps between reads were found safe.
fn check(seed: Int, index: Str) -> (Int, Bool) {
  var rng = random.new(seed)
  (name, size) = if rng.chance(0.7) { ("ticks", 2) } else { ("total", 4) }
  var writer = Writer { rng, name, size, index }
  for _ in 0..writer.rng.below(4) {
    signature = Signature { entry: writer.some_bytes(), exit: writer.some_bytes() }
    writer.signatures.push(if index.is_empty() { signature } else { Signature {} })
  }

  var steps = List.filled_by(writer.signatures.size, routine => writer.routine(routine)).flatten()
  steps.push(writer.checked_read())
  var found = 0
  for position, step in steps {
    if step is :code(_) | :gap(0) { continue }
    is_found = has_race(steps, open => open == position) else continue
    expect is_found
    found += 1
  }

  // A subroutine that finishes one read and begins as much of the next can look like a whole read
  // inside its caller's. NOTES.md takes it for that, so the gap in it is reported.
  is_doubtful = writer.signatures.any(signature => {
    signature.entry != 0 and signature.entry.count_ones() == signature.exit.count_ones()
  })

  between_reads = has_race(steps, position => steps[position] is :gap(0))
  expect is_doubtful or between_reads != true
  (found, between_reads == false)
}

test "a gap is a race just if it's inside a read" (seed: Int) { _ = check(seed, each("", "+r1")) }

test "the random reads have plenty of gaps, inside them and between them" {
  set_time_limit(120s)
  index = each("", "+r1")
  outcomes = List.filled_by(400, seed => check(seed, index))
  expect outcomes.sum(((found, _)) => found) > 1000
  expect outcomes.count(((_, is_clean)) => is_clean) > 200
}
