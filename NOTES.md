# Notes

## Rules that must always hold
1. If any path reaches a sequence with a competing interrupt enabled, I'm told about it, unless I've
   accepted its race.
2. I'm never told about a handler that couldn't be enabled there.
3. I'm never told about a handler that doesn't outrank the running code.
4. Two reads never conflict.
5. A shared subroutine is judged call by call: one careless caller exposes it, and doesn't get a
   careful caller blamed.
6. Protecting the stretch that I'm shown ends the race. The stretch has nothing to spare, unless the
   report says that its variable was followed roughly.
7. Firmware that the checker can't follow, or gives up on, is refused, and never passed as clean.
8. If each whole access to a value or an element is protected from its first byte to its last, I'm
   told of no multi-byte race on it, however often they run and in any order. That holds whatever
   their shapes, but for those in README.md under "Safe code that's still reported".
9. If a competing handler can cut in between two bytes of such an access, on any path, I'm told,
   unless I've accepted that race.
10. A race is left out only if each of its entries has a line that holds. Accepting never overrides
    a refusal.
11. What `accept` prints gives a clean run, and still does once labeled routines merely move, given
    fresh labels. In the rare cases that README.md lists under "Accepting races that you've
    reviewed", a move gives a race that's shown, a stale line or a refusal.
12. An observer's reads neither make nor hide a race in other code, but a race with its write is
    still reported.
13. An ordinary full image is followed exactly, and so is any that can be in about half a second and
    150 MB, however unevenly its variables share the work. The choice never depends on the machine.
    Large blocks and tables of settings are answered in seconds and under a gigabyte, with no race
    dropped. A variable that isn't said to be followed roughly has just the races and stretches that
    following it exactly gives.

## Other rules

### Updates
- A branch's ways meet wherever a path by one first joins a path by the other, even if one of them
  can also leave early. Ways that both go round a loop meet at its top, and ways that return meet as
  they return. If they never meet, nothing depends on the test.
- An `inc` or a `dec` loads the zero flag, so an update can begin with one.
- An image is followed exactly if that takes at most 64 million steps, no variable takes over 16
  million, and no search takes over 160 MB. The steps of a variable that takes over 32 MB count
  double, and each observer's code has those limits to itself. Past them, each element gets a share
  of the steps, which is smaller if the code touches more variables. So one large block can get
  other variables followed roughly too.
- In a rough search, an indexed load sees whatever was ever parked in its variable, and a value
  that's in more than a few places is never taken to be overwritten. A variable is said to be rough
  if any of its elements is, and has a race that's shown. Saying so changes no total, entry, draft
  or exit code.

### Which bytes make one access
- A multi-byte access is a read of one byte of a value and the next read of another, or the same for
  writes. A byte that comes again begins a new one. A whole access isn't paired with the next, even
  if that stops early, as an increment or a comparison may. If a straight run can be told in more
  than one way, as in "high, low, high", the two that are closest together are paired.
- If "high, low, high" isn't one straight run, the first two are paired. So are the last two if
  they're closer, unless an `ei` or a `restore` parts them and no `di` parts the first two.
- A byte from another branch or subroutine doesn't take a byte away from a straight run, unless that
  makes every access whole, or it leads into the run with no `di` and an `ei` or a `restore`
  follows. For this, an access that can stop early counts as whole. But an `ei` or a `restore`
  before its branch leaves two lone bytes, unless the branch tests the first.
- A subroutine that makes only whole accesses takes no part in its caller's, which stays open across
  the call. An endless loop that begins with whole accesses isn't paired with a byte from before.
- Recursive subroutines make only whole accesses if they do so once their calls of one another are
  left out. In a cycle of up to 16, so does any one that does once the calls of itself are left out.
- Recursion that goes through a part of an access is refused if it has over 16 routines, or can go
  round without one that makes only whole accesses. A lone byte or a copying loop counts as such a
  part. But that's only so if an access is open at a call into it, and a later byte, outside any
  whole straight run, could carry that access on. The message gives the address of the call.
- A lone byte before a copying loop is over when that loop is. An access that some path leaves
  unfinished counts as a lone byte, and only the next access after a loop can pair with it.
- Writes of each byte in turn count as one straight run even if branches can skip some of them, as
  in a decrement that borrows. Reads don't.
- An endless loop, or a call that never returns, leaves an access unfinished only in a routine that
  can't return after one of its bytes. Otherwise it's taken for a failed check, and is ignored.
- Reads of a value in any code but an observer can, rarely, change how its lone bytes pair up
  elsewhere. That can drop a doubtful race, change the call that's given as an example, or get
  tangled recursion refused. An observer's own bytes pair up as if the image had no other code.

### Indexed accesses
- Indexed reads, or writes, that take every byte of an element through one register are a whole
  access, in any order and even in a loop, if they have one of three shapes. They can be a straight
  run whose addresses name each byte, or one whose index changes only by `add` or `sub` of a
  constant, which counts towards the address. Or they can be in different branches of one routine,
  with no change of the index between them.
- Any other indexed read or write that a loop repeats in its own routine is over once the code
  leaves the innermost such loop. It isn't then paired with a later run of that loop, another such
  loop or a whole access, though a lone byte before or after the loop still pairs with it. A gap
  between two turns is a race, whose stretch is that loop. With no such loop, it pairs with whatever
  comes next.
- Two jumps back to one instruction make one loop. In a loop with no way out, though, the
  conditional ones make an inner loop.
- Indexed bytes in branches are only whole if every path to the last has all the others, or they're
  writes that count as one straight run. A call changes an index if it can write that register on a
  path that returns, even by adding a constant.
- If a lone indexed byte leaves it doubtful which bytes make a stepped or branching access, they're
  paired as other indexed accesses are. That access's gaps are checked too, unless it would take a
  byte from a straight run that's at least as close. But an `ei` or a `restore` in a straight run
  ends such an access, if nothing inside the access switches or saves the lines.
- A stepped index is taken to be a whole number of elements at the first byte, or else where it's
  lowest. So "`[a+r1]`, `sub r1, 1`, `[a+r1]`" is a whole access, and "`[a+1+r1]`, `add r1, 1`,
  `[a+1+r1]`" isn't.
- The lone byte of an access that stops early pairs with a whole access through another index
  register, so the two are reported even if each is protected.
- An indexed address doesn't wrap round, so 0xffff isn't just before address 0.

### The report
- A handler that the running code has disabled still counts if another handler can cut in and enable
  it. The `di` that's advised then covers that other handler, which adds no entry.
- A sequence that begins or ends inside a call is reported in the innermost routine that holds all
  of it, and its stretch includes that whole call.
- Risky sequences of one variable that share an instruction are reported as one race. The bytes that
  a subroutine adds to an access get no race of their own if protecting that access protects them.
- If a stretch holds an `ei`, a `restore` or a call that might undo the advised `di`, the report
  says so. A call in the middle of a stretch is judged just by the paths that return.
- A read that an observer shares with other handlers is listed for the others alone.
- The numbers in a draft, and after `Accepted:` and `Stale:`, have no commas.

### The inputs
- Code that no vector leads to is ignored, and so are the sequences in a handler that never starts.
- An image is refused if its code can reach an illegal instruction or leave the image, or if its
  handlers aren't just those in the priorities.
- A label in a labels file is a name as in assembly source, and may have any address up to 0xffff.
- An accepted line is malformed only if it hasn't six words, or its KIND or its COUNT is wrong. Any
  word will do for a name, so `18` for the routine at `0x0012` makes the line stale.
