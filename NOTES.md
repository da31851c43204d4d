# Notes

## Open questions
- SPEC.md doesn't describe the processor or the input files, so they are invented here. There's an
  assembler because nothing else can make firmware for that processor.
- Is a test followed by a write of a constant ("if the flag is set, clear it") a read-modify-write?
  It's taken not to be, since the value that's written isn't computed from the one that was read.
- How far does a read-modify-write reach? The value is followed through any registers, but through
  only one other variable. One that's copied through two before it's written back isn't reported.
  Beyond that, most of a program's state feeds back into itself, and the search takes far longer.
- An image doesn't say where one multi-byte access ends and the next begins. If the bytes are read
  by separate subroutines, or by an indexed loop, then one access's last byte is also paired with
  the next one's first. That can be reported even though each is protected. Should there be a way
  to silence it? Reading the bytes one after another in one routine avoids it.

## Rules that must always hold
1. If any path reaches a sequence with a competing interrupt enabled, I'm told about it.
2. I'm never told about a handler that couldn't be enabled there.
3. I'm never told about a handler that doesn't outrank the running code.
4. Two reads never conflict.
5. A shared subroutine is judged call by call: one careless caller exposes it, and doesn't get a
   careful caller blamed.
6. Protecting the stretch that I'm shown ends the race, and the stretch has nothing to spare.
7. Firmware that can't be followed is refused, and never passed as clean.

## Other rules
- A multi-byte access is a read of one byte of a value and the next read of another, or the same for
  writes. A byte that comes again begins a new access. If that can be told in more than one way,
  as in "high, low, high", the two that are closest together are paired.
- A multi-byte read or a read-modify-write competes with a handler's writes. A multi-byte write also
  competes with its reads. Any byte of the same value counts.
- Elements of an array are told apart only if both addresses are fixed. An indexed access is taken
  to stay inside the variable that holds its address.
- A byte that the map leaves out is a one-byte variable. An indexed access to one is refused.
- A handler that the running code has disabled still counts if another handler can cut in and enable
  it. The `di` that's advised then covers that other handler.
- A sequence that begins or ends inside a call is reported in the innermost routine that holds all
  of it, and its stretch includes that whole call.
- Risky sequences of one variable that share an instruction are reported as one race.
- If a stretch holds an `ei`, a `restore` or a call that might undo the advised `di`, the report
  says so.
- Code that no vector leads to is ignored, and so are the sequences in a handler that never starts.
- An image is refused if its code can reach an illegal instruction or leave the image, or if its
  handlers aren't just those in the priorities.
