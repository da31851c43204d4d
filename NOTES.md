# Notes

## Open questions
- Which access does a lone byte belong to? An image can't say, so bytes are counted as they come,
  with the exceptions under "Other rules". That can go either way. "Low, `di`, high, low, `ei`,
  high" is reported as two exposed accesses, though it may be one protected access between two lone
  bytes. "`di`, high, `call` low, `ei`, `call` high" is clean, though it may be a lone byte and then
  an exposed access. A protected increment that stops early is reported too, if subroutines next
  read its high byte and then its low one. Should every doubtful case be reported both ways?
- Two kinds of code can be read as whole accesses in a way that breaks rule 8 or 9. "Low, `loop:`
  gap, high, low, `jmp loop`" is clean, as a lone byte before whole accesses. "Low, `call` (high,
  gap, low), high" is reported, as one access inside another. Are those the right readings?
- Should an indexed element count as whole when it isn't one straight run, as with "`[a+r1]`, `add
  r1, 1`, `[a+r1]`"? Today it's reported in a main loop even if it's protected.
- Do two jumps back to one instruction make one loop or two? They're taken as one, which errs
  towards a report. The exception is a loop with no way out, where the conditional ones make an
  inner loop.

## Rules that must always hold
1. If any path reaches a sequence with a competing interrupt enabled, I'm told about it.
2. I'm never told about a handler that couldn't be enabled there.
3. I'm never told about a handler that doesn't outrank the running code.
4. Two reads never conflict.
5. A shared subroutine is judged call by call: one careless caller exposes it, and doesn't get a
   careful caller blamed.
6. Protecting the stretch that I'm shown ends the race, and the stretch has nothing to spare.
7. Firmware that can't be followed is refused, and never passed as clean.
8. If each whole access to a value is protected from its first byte to its last, I'm told of no
   multi-byte race on it, whatever their shapes, however often they run and in whatever order.
9. If a competing handler can cut in between two bytes of such an access, on any path, I'm told.

## Other rules
- A multi-byte access is a read of one byte of a value and the next read of another, or the same for
  writes. It's finished once it has touched every byte, and a byte that comes again begins a new
  one. If a straight run can be told in more than one way, as in "high, low, high", the two that are
  closest together are paired.
- If "high, low, high" isn't one straight run, the first two are paired. So are the last two if
  they're closer, unless an `ei` or a `restore` parts them and no `di` parts the first two.
- A byte from another branch or subroutine doesn't take a byte away from a straight run, unless that
  makes every access whole, or it leads into the run with no `di` and an `ei` or a `restore`
  follows.
- A subroutine that makes only whole accesses takes no part in its caller's, which stays open across
  the call. An endless loop that begins with whole accesses isn't paired with a byte from before.
- Recursive subroutines make only whole accesses if they do so once their calls of one another are
  left out. In a cycle of up to 16, so does any one that does once the calls of itself are left out.
- A lone byte before a copying loop is over when that loop is. An access that some path leaves
  unfinished counts as a lone byte, and only the next access after a loop can pair with it.
- Writes of each byte in turn count as one straight run even if branches can skip some of them, as
  in a decrement that borrows. Reads don't.
- An endless loop, or a call that never returns, leaves an access unfinished only in a routine that
  can't return after one of its bytes. Otherwise it's taken for a failed check, and is ignored.
- Indexed accesses that take a whole element in one straight run are a whole access, even in a loop.
- A multi-byte read or a read-modify-write competes with a handler's writes. A multi-byte write also
  competes with its reads. Any byte of the same value counts.
- Elements of an array are told apart only if both addresses are fixed.
- A byte that the map leaves out is a one-byte variable. An indexed access to one is refused.
- A handler that the running code has disabled still counts if another handler can cut in and enable
  it. The `di` that's advised then covers that other handler.
- A sequence that begins or ends inside a call is reported in the innermost routine that holds all
  of it, and its stretch includes that whole call.
- Risky sequences of one variable that share an instruction are reported as one race. The bytes that
  a subroutine adds to an access get no race of their own if protecting that access protects them.
- If a stretch holds an `ei`, a `restore` or a call that might undo the advised `di`, the report
  says so. A call in the middle of a stretch is judged just by the paths that return.
- Code that no vector leads to is ignored, and so are the sequences in a handler that never starts.
- An image is refused if its code can reach an illegal instruction or leave the image, or if its
  handlers aren't just those in the priorities.
