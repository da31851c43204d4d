# Reviews

## 2027-01-08, at 2c4399e

Two bugs were seen in the built program. To repeat one, `assemble` its source and `check` the image.

### 1. A read-modify-write passes as clean if its arithmetic uses branches

The processor can't multiply, so `b = b * 3` calls the usual shift-and-add subroutine. The map is
`b 0x100 1`, and the priorities are `timer 0 1`.

    reset:  ei 1
            ld r0, [b]
            mov r1, 3
            call mul
            st [b], r2
            ret
    mul:    mov r2, 0       # r2 = r0 * r1
            mov r8, 8
    bit:    ror r0, r0
            jnc next
            add r2, r1
    next:   add r1, r1
            sub r8, 1
            jnz bit
            ret
    irq0:   inc [b]
            ret

- **Right:** a read-modify-write of `b` from 0x0014 to 0x001d, and exit code 1. If `b` is 5 and the
  timer ticks inside `mul`, it ends as 15, and not 16 or 18. SPEC.md and rule 1 ask for that race.
  None of README.md's limits excuses it: what's written isn't a constant, and it passes through no
  other variable.
- **Seen:** `No races.` and exit code 0. With the factors swapped (`ld r1, [b]` and `mov r0, 3`), the
  same product is reported. `b = b * u`, and `b = b / 10` by repeated subtraction, are missed too.

### 2. An observer's read makes main's protected read a race

Main reads `x` under `di`, and takes the low byte only if the high one is zero. The observer samples
the low byte by the same subroutine. The map is `x 0x110 2`, and the priorities are `timer 0 2` and
`trace 1 1 observer`.

    reset:  ei 3
    loop:   di 1
            ld r0, [x+1]
            cmp r0, 0
            call low
            ei 1
            jmp loop
    low:    jnz done
            ld r0, [x]
    done:   ret
    irq0:   inc [x]
            ret
    irq1:   xor r0, r0
            call low
            ret

- **Right:** `No races.` and exit code 0, which is the answer without the observer's `call low`. By
  rule 12, an observer's reads never make someone else's sequence a race. And the timer is disabled
  for the whole of each of main's reads.
- **Seen:** exit code 1, with a multi-byte read of `x`, "timer can cut into main", and the advice to
  protect `0x0014-0x0016, 0x001c-0x0021`, which is the way round the main loop. It's the same with
  the two priorities swapped.

### Known gaps, for the owner to decide

Each of these was tried. README.md or NOTES.md names it, or one much like it.

These pass as clean, though a handler could do harm:

- **An observer's reads can hide main's race.** Main does "low, `di`, `call f`", and `f` reads "high,
  low, high". That's reported, until an observer does "`call f`, low".
- **A test followed by any write,** and not just by the constant that README.md names. "If `b` isn't
  zero, `dec [b]`" and "if r1 is above `b`, store r1 in `b`" are both clean.
- **An update that passes through two other variables,** as through a subroutine's argument and its
  result, if both are kept in memory.
- **A new careless caller of a routine whose race is accepted.** Removing the `di` from another of
  its calls still gives `No races.`
- A value that's copied by two loops, a value that the map leaves out, `buffer[i-2]`, an access
  that's split across the top of the main loop, and "`di`, high, `call` low, `ei`, `call` high".

These are reported, though every access is protected:

- **An update that's spilled to a software stack** (`st [stack+r7], r0`) and loaded back, in a loop.
  The advice is to protect the whole loop.
- **An element that's read through two index registers** (`[t+r1]`, `[t+1+r2]`) in a loop, with the
  same advice. Rule 8 says "whatever their shapes".
- **An increment or a comparison that stops early,** followed by a copying loop, by a whole indexed
  read, or by a whole read that begins in either of two branches.

Also, an observer that enables a competing handler has its line in the advised `di`, which is
NOTES.md's first question. And a second `--accept` silently replaces the first, which can only show
more races.

### What else was tried

- 30,000 random programs with three handlers, observers, shared subroutines and `save` and
  `restore`, against a separate model of the processor. The variables, kinds and handlers all
  agreed, and each draft gave a clean run after a move.
- 30,000 random mixtures of 16 shapes of access, protected or exposed. None with an exposed access
  passed as clean. Every false report had a lone byte, or an access that stops early.
- 40,000 small programs with lone bytes, with and without an observer's reads and calls. Those made
  a clean image racy in 32 (bug 2), and a racy one clean in 11.
- Files that are empty, endless, swapped, piped or linked, with a byte order mark, CRLF or Latin-1,
  and `observer` in wrong places. Each was read rightly or refused.
- Code and data that end at 0xffff, a chain of 16,000 calls, and large images of several shapes.
  There was no panic. Most took about a second or less, even with 155,000 races. The slowest took
  23 seconds and 444 MB: 470 routines that move values at random among 256 bytes of one array.

## 2027-01-08, at fc611ec

This review looked where the one above didn't. Three more bugs were seen in the built program.

### 1. A torn access passes as clean if an increment or a comparison comes next

Main reads `x`, with its low byte in a subroutine, and disables the timer too late. It then adds 1
to `x` in safety. The map is `x 0x110 2`, and the priorities are `timer 0 1`.

    reset:  ei 1
            call low
            di 1
            ld r1, [x+1]
            inc [x]
            jnz done
            inc [x+1]
    done:   ei 1
            ret
    low:    ld r0, [x]
            ret
    irq0:   inc [x]
            ret

- **Right:** a multi-byte read of `x` from 0x0014 to 0x0019, and exit code 1, which is the answer
  without the `jnz`. The timer can cut in between the two bytes of a whole read, so SPEC.md and rule
  9 ask for that race. NOTES.md's line on "a byte from another branch or subroutine" could be read
  as allowing the miss, but rule 9 must always hold, and README.md says that a read is finished once
  it has every byte, even in separate subroutines, and "isn't paired with the next one".
- **Seen:** `No races.` and exit code 0. It's the same with a comparison that stops early in place
  of the increment, and for a write whose low byte is stored in either of two branches.
- **The checker's own advice leads here.** With the `di` one line lower, it says to protect just
  `ld r1, [x+1]` to `inc [x]`. That gives a clean run, and leaves the read as exposed as before. In
  an endless loop there's a report, but its stretch leaves out the real gap too.

### 2. A full image takes minutes and gigabytes if the map has a 400-byte structure

Assemble `firmware(0)` from test/compiler.py, and keep its priorities. Then replace the map's first
150 lines by `ram 0x100 1 397`, which lists the same bytes as one block. A linker lists a structure
like that.

- **Right:** an answer "in seconds", as SPEC.md says of a full image. It takes 0.1 seconds with the
  original map, and this isn't one of the slow shapes that README.md lists.
- **Seen:** 132 seconds and 5.6 GB on four cores. With 100 lines (262 bytes) it took 38 seconds and
  2.4 GB. With 200 (513 bytes) it was stopped after 150 seconds, at 8 GB.

### 3. A getter and a setter for 750 settings take three minutes, in a 24 KB image

The map has one-byte variables `v0` to `v749` from 0x100, and the priorities are `uart 0 1`. The
processor has no computed jumps, so a setting is picked by comparisons.

    reset:  ei 1
    loop:   call get
            add r0, 1
            call set
            jmp loop
    irq0:   call set
            ret

`get` has this for each N, where LOW and HIGH are N's bytes, and then a `ret`. `set` is the same,
with its own labels and `st [vN], r0`.

            cmp r1, LOW
            jnz gN
            cmp r2, HIGH
            jnz gN
            ld r0, [vN]
            ret
    gN:

- **Right:** the 750 races, in seconds. The image is little more than a third full.
- **Seen:** those races after 180 seconds, in 1.2 GB. 250 settings took 4 seconds and 500 took 41,
  so the time grows faster than the cube. README.md admits to nothing worse than the square.

### Known gaps, for the owner to decide

Each of these was tried, and isn't in the list above. Each follows from a rule or a limit in
README.md or NOTES.md, or lies outside what they promise.

These pass as clean, though a handler could do harm:

- **A new race inside the stretch of an accepted one.** Accept the false report on a shift (below),
  whose stretch is the whole main loop. Then add an unprotected `b = b | 1` to that loop. The answer
  is still `No races.` and `Accepted: 1.`
- **`y = x + x`, read as "low, low, high, high",** once the advice is followed, since that covers
  only the middle two. So is "low, `di`, low, high, `ei`, high", for reads and for writes.
- **A value that a handler sends one byte per interrupt,** while a higher handler changes it.
- **Adding to a queue** by `ld r1, [head]`, `st [buffer+r1], r0` and `inc [head]`, while a handler
  changes `head`.
- **A loop whose protected turns each straddle two elements** (`[t+1+r1]`, `add r1, 2`, `[t+r1]`),
  and a copying loop that enables the handler between bytes, if each byte has its own retry loop.

These are reported, though no handler could do harm:

- **A protected update by two copying loops,** out to a temporary and back, in the main loop. The
  advice is to protect the whole loop.
- **A protected shift** by `ror r0, r0` and `and r0, 0x7f`, in a loop that leaves the carry alone,
  with the same advice.
- **A protected access that takes its first byte and then loops over the rest,** if it comes after
  a copying loop. Rule 8 says "whatever their shapes".
- A protected element whose index is stepped by a register, or whose indexed bytes each have a
  subroutine, in a loop.
- A variable that's loaded, and then cleared by `and r0, 0` and a store.
- An update of `[big+r1]` against a handler's `[big+600]`, which no index can reach.

Tail calls can also use up memory. In the compiled firmware, ending each of the 330 routines with a
jump to a random later one took 430 MB. With a jump to the next, it was stopped at 6 GB. A variant
with two jumps in each took 80 seconds and 13 GB.

### What else was tried

- 8,000 random programs with up to 60 routines, 230 variables, parked values and 70-way branches,
  against a build of src/plain/. Every report and refusal was the same.
- 30,000 mixtures of 16 shapes of whole access, most with their blocks shuffled. The shapes include
  rotated, unrolled and waiting loops. Each exposed access lay wholly inside a stretch, and no
  fully protected program was reported.
- 125,000 more with lone bytes or accesses that stop early. In 68, the stretches left out a part of
  an exposed access. The shortest were bug 1, or had a lone byte that was paired with a neighbor.
- About 45 idioms by hand, and odd assembly source. There was no panic.
