// Tries rule 9 of NOTES.md on whole accesses of many shapes, among others that may stop early.
import random { Rng }
import ../testing/helpers { findings_in, firmware_of }

// A gap is the place before a byte, other than the first of its access.
type Step = code(Text) | gap

type Writer {
  rng: Rng,
  name: Text,
  size: Int,
  index: Text,
  is_write: Bool,
  steps: List<Step> = [],
  rest: List<Step> = [],  // what comes after main
  labels: Int = 0,
}

fn Writer.label(edit self) -> Text {
  @labels += 1
  "l{@labels}"
}

fn Writer.add(edit self, take code: Text) { @steps.push(:code(code)) }

fn Writer.touch(self, byte: Int) -> Text {
  place = "[{@name}+{byte}{@index}]"
  if @is_write { "st {place}, r2" } else { "ld r0, {place}" }
}

// Returns the name of a new subroutine. An indexed access is only whole in one routine.
fn Writer.subroutine(edit self, code: Str) -> Text? {
  if not @index.is_empty() { return none }
  name = @label()
  @rest.push(:code("{name}: {code}; ret"))
  name
}

fn Writer.order(edit self) -> List<Int> {
  var bytes = List.filled_by(@size, byte => byte)
  if @rng.chance(0.5) { @rng.shuffle(edit bytes) }
  bytes
}

fn Writer.whole(edit self) {
  for rank, byte in @order() {
    if rank > 0 { @steps.push(:gap) }
    touch = @touch(byte)
    shape = @rng.below(if rank == 0 { 3 } else { 8 })
    if shape == 0 and @subroutine(touch) is some(name) {
      @add("call {name}")
    } else if shape == 1 {
      (other, both) = (@label(), @label())
      @add("jz {other}; {touch}; jmp {both}; {other}: {touch}; {both}:")
    } else {
      @add(touch)
    }
  }
}

// This is an increment, a comparison or a write, which may stop after any byte.
fn Writer.stopping(edit self) {
  done = @label()
  is_increment = @index.is_empty() and @rng.chance(0.5)
  for rank, byte in @order() {
    touch: Text = if is_increment { "inc [{@name}+{byte}]" } else { "{@touch(byte)}; cmp r0, 5" }
    if rank == 0 {
      @add(touch)
      continue
    }

    // An `ei` before a branch that tests something else parts two lone bytes.
    if is_increment or not @is_write { @steps.push(:gap) }
    (shape, more) = (@rng.below(8), @label())
    if shape == 0 and @subroutine(touch) is some(name) {
      @add("jnz {done}; call {name}")
    } else if shape == 1
        and rank == @size - 1
        and @subroutine("jnz {more}; {touch}; {more}:") is some(name) {
      @add("call {name}")
    } else {
      @add(match shape {
        2 => "jc {done}; jnz {done}; {touch}"
        3 => "jz {more}; jmp {done}; {more}: {touch}"
        4 => "jnz quit; {touch}"
        else => "jnz {done}; {touch}"
      })
    }
  }

  @add("{done}:")
}

// Line 0 is enabled for a moment at one gap. Returns whether a race's stretch has that.
fn Writer.is_reported(self, ending: Str, open: Int) -> Bool {
  var source = "reset: nop; top:"
  for position, step in @steps + [:code(ending)] + @rest {
    if step is :code(code) { source.add("{code};") }
    if position == open { source.add("ei 1; di 1;") }
  }

  checked = firmware_of("{source} quit: ret; irq0: inc [ticks]; inc [total]; ret")
  races = findings_in(checked).flat_map(finding => finding.races)
  races.any(race => race.reopeners.any(run => checked.flow.word_at(run.first).may_enable()))
}

fn check(seed: Int, index: Str) {
  var rng = random.new(seed)
  (name, size) = if rng.chance(0.7) { ("ticks", 2) } else { ("total", 4) }
  is_write = rng.chance(0.4)
  var writer = Writer { rng, name, size, index, is_write }
  for _ in 0..2 + writer.rng.below(3) {
    if writer.rng.chance(0.5) { writer.whole() } else { writer.stopping() }
    writer.add("nop;".repeat(writer.rng.below(3) * writer.rng.below(6)))
  }

  ending = ["ret", "jmp top", "jnz top; ret"][writer.rng.below(3)]
  for position, step in writer.steps {
    if step is :gap { expect writer.is_reported(ending, position) }
  }
}

test "each gap inside an access is reported, whatever stops early around it" (seed: Int) {
  check(seed, each("", "+r1"))
}

test "so is each in a fixed set" {
  set_time_limit(120s)
  index = each("", "+r1")
  for seed in 0..1500 { check(seed, index) }
}
