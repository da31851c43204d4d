// Ties a trace to the processor, and to the outline that stands in for it in a search.
part of enables

// For one path, a trace has just the pairs of lines that the register and the slot would hold.
pub proof fn steps_are_exact(
  now: (Lines, Lines),
  saved: (Lines, Lines),
  entry: Lines,
  instruction: Instruction,
) {
  spec trace = Trace {
    ..at_entry,
    now: Effect.of(now.0, now.1),
    saved: Effect.of(saved.0, saved.1),
  }

  spec before = Switches { register: (entry & now.0) | now.1, slot: (entry & saved.0) | saved.1 }
  spec after = trace.after(instruction)
  claim after.now.apply(Enabled.of(entry)) == Enabled.of(before.after(instruction).register)
  claim after.saved.apply(Enabled.of(entry)) == Enabled.of(before.after(instruction).slot)
}

spec fn Trace.is_regular(self) -> Bool {
  @now.is_regular() and @saved.is_regular() and @seen.is_regular()
}

// A trace and its outline stay in step, from a routine's entry on.
pub proof fn outlines_follow_calls(a: Trace, b: Trace) {
  require a.is_regular(), b.is_regular()

  claim at_entry.is_regular() and at_entry.outline() == outlines.at_entry
  claim a.join(b).is_regular() and a.join(b).outline() == a.outline().join(b.outline())
  claim a.after_call(b).is_regular()
  claim a.after_call(b).outline() == a.outline().after_call(b.outline())

  outlines.changes_follow_joins(a.seen, a.now.then(b.seen))
  outlines.changes_follow_effects(a.now, b.now, Enabled {})
  outlines.changes_follow_effects(a.now, b.seen, Enabled {})
}

pub proof fn outlines_follow_steps(trace: Trace, word: Word, instruction: Instruction) {
  require trace.is_regular(), word.describes(instruction)

  claim trace.after(instruction).is_regular()
  claim trace.after(instruction).outline() == trace.outline().after(word)

  spec kept = if instruction is :disable(lines) { ~lines } else { 0xff }
  spec enabled = if instruction is :enable(lines) { lines } else { 0 }
  effects.paths_are_regular(trace.seen, trace.after(instruction).now, 0, 0)
  spec after = trace.after(instruction)
  spec (now, saved, seen) = (Change.of(trace.now), Change.of(trace.saved), Change.of(trace.seen))
  prove trace.outline().now() == now
    and trace.outline().saved() == saved
    and trace.outline().seen() == seen
  spec step = Change.of(Effect.of(kept, enabled))

  switches_are_changes(trace.outline(), word, step)

  prove if instruction is :enable(_) { step.bits == 0xff | (u16(word.lines()) << 8) }
  prove if instruction is :disable(_) { step.bits == 0xff ^ u16(word.lines()) }
  prove if instruction is :enable(_) | :disable(_) {
    trace.outline().after(word) == Outline.of(now.then(step), saved, seen.join(now.then(step)))
  }

  prove Change.of(after.seen) == seen.join(Change.of(after.now))
  prove if instruction is :enable(_) | :disable(_) {
    after.outline() == Outline.of(now.then(step), saved, seen.join(now.then(step)))
  }
}

proof fn switches_are_changes(outline: Outline, word: Word, step: Change) {
  spec now = outline.now().then(step)
  spec lines = u16(word.lines())
  spec is_step = (word.opcode() == isa.enable_opcode and step.bits == 0xff | (lines << 8))
    or (word.opcode() == isa.disable_opcode and step.bits == 0xff ^ lines)
  claim if is_step {
    outline.after(word) == Outline.of(now, outline.saved(), outline.seen().join(now))
  }
}
