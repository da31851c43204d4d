# Reviews

## 2027-01-08, at 2c4399e

Two bugs were seen in the built program. To repeat one, `assemble` its source and `check` the image.

### 1. A read-modify-write passes as clean if its arithmetic uses branches

The processor can't multiply, so `b = b * 3` calls the usual shift-and-add subroutine. The map is
`b 0x100 1`, and the priorities are `timer 0 1`.

    reset:  ei 1
            ld r0, [b]
            mov r1, 3
            call mul
            st [b], r2
            ret
    mul:    mov r2, 0       # r2 = r0 * r1
            mov r8, 8
    bit:    ror r0, r0
            jnc next
            add r2, r1
    next:   add r1, r1
            sub r8, 1
            jnz bit
            ret
    irq0:   inc [b]
            ret

- **Right:** a read-modify-write of `b` from 0x0014 to 0x001d, and exit code 1. If `b` is 5 and the
  timer ticks inside `mul`, it ends as 15, and not 16 or 18. SPEC.md and rule 1 ask for that race.
  None of README.md's limits excuses it: what's written isn't a constant, and it passes through no
  other variable.
- **Seen:** `No races.` and exit code 0. With the factors swapped (`ld r1, [b]` and `mov r0, 3`), the
  same product is reported. `b = b * u`, and `b = b / 10` by repeated subtraction, are missed too.

### 2. An observer's read makes main's protected read a race

Main reads `x` under `di`, and takes the low byte only if the high one is zero. The observer samples
the low byte by the same subroutine. The map is `x 0x110 2`, and the priorities are `timer 0 2` and
`trace 1 1 observer`.

    reset:  ei 3
    loop:   di 1
            ld r0, [x+1]
            cmp r0, 0
            call low
            ei 1
            jmp loop
    low:    jnz done
            ld r0, [x]
    done:   ret
    irq0:   inc [x]
            ret
    irq1:   xor r0, r0
            call low
            ret

- **Right:** `No races.` and exit code 0, which is the answer without the observer's `call low`. By
  rule 12, an observer's reads never make someone else's sequence a race. And the timer is disabled
  for the whole of each of main's reads.
- **Seen:** exit code 1, with a multi-byte read of `x`, "timer can cut into main", and the advice to
  protect `0x0014-0x0016, 0x001c-0x0021`, which is the way round the main loop. It's the same with
  the two priorities swapped.

### Known gaps, for the owner to decide

Each of these was tried. README.md or NOTES.md names it, or one much like it.

These pass as clean, though a handler could do harm:

- **An observer's reads can hide main's race.** Main does "low, `di`, `call f`", and `f` reads "high,
  low, high". That's reported, until an observer does "`call f`, low".
- **A test followed by any write,** and not just by the constant that README.md names. "If `b` isn't
  zero, `dec [b]`" and "if r1 is above `b`, store r1 in `b`" are both clean.
- **An update that passes through two other variables,** as through a subroutine's argument and its
  result, if both are kept in memory.
- **A new careless caller of a routine whose race is accepted.** Removing the `di` from another of
  its calls still gives `No races.`
- A value that's copied by two loops, a value that the map leaves out, `buffer[i-2]`, an access
  that's split across the top of the main loop, and "`di`, high, `call` low, `ei`, `call` high".

These are reported, though every access is protected:

- **An update that's spilled to a software stack** (`st [stack+r7], r0`) and loaded back, in a loop.
  The advice is to protect the whole loop.
- **An element that's read through two index registers** (`[t+r1]`, `[t+1+r2]`) in a loop, with the
  same advice. Rule 8 says "whatever their shapes".
- **An increment or a comparison that stops early,** followed by a copying loop, by a whole indexed
  read, or by a whole read that begins in either of two branches.

Also, an observer that enables a competing handler has its line in the advised `di`, which is
NOTES.md's first question. And a second `--accept` silently replaces the first, which can only show
more races.

### What else was tried

- 30,000 random programs with three handlers, observers, shared subroutines and `save` and
  `restore`, against a separate model of the processor. The variables, kinds and handlers all
  agreed, and each draft gave a clean run after a move.
- 30,000 random mixtures of 16 shapes of access, protected or exposed. None with an exposed access
  passed as clean. Every false report had a lone byte, or an access that stops early.
- 40,000 small programs with lone bytes, with and without an observer's reads and calls. Those made
  a clean image racy in 32 (bug 2), and a racy one clean in 11.
- Files that are empty, endless, swapped, piped or linked, with a byte order mark, CRLF or Latin-1,
  and `observer` in wrong places. Each was read rightly or refused.
- Code and data that end at 0xffff, a chain of 16,000 calls, and large images of several shapes.
  There was no panic. Most took about a second or less, even with 155,000 races. The slowest took
  23 seconds and 444 MB: 470 routines that move values at random among 256 bytes of one array.
