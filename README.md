# irqrace

An eight-bit processor reads a two-byte counter one byte at a time. If an interrupt handler changes
the counter between the two reads, the program gets a value that the counter never had. irqrace
finds such races in a firmware image without running it. For each one, it says which handler can cut
in and which instructions to protect. It's for the processor in [PROCESSOR.md](PROCESSOR.md).

It looks for two kinds of *sequence* that a handler could disturb:

- A **multi-byte access** reads the bytes of one value in turn, or writes them. A handler that
  writes any byte of the value competes with it. So does one that reads a value that's half written.
- An **update**, or read-modify-write, loads a variable and stores something that depends on what it
  loaded. A handler that writes the variable competes with it, since that write would be lost.

A sequence is a **race** if, on any path, a competing handler is enabled during it and outranks the
running code. A shared subroutine is judged call by call.

## Checking firmware

From the top of this project, build the command, assemble the demo and check it:

    stet build -o tmp/irqrace
    tmp/irqrace assemble demo/pump.asm demo/pump.map > tmp/pump.bin
    tmp/irqrace check tmp/pump.bin demo/pump.map demo/pump.priorities

`check` takes the image, a map of its variables and the handlers' priorities. Here it finds three
races and prints [demo/pump.report](demo/pump.report), which begins:

    ticks (2 bytes at 0x0100)
      competing accesses
        0x0047  inc [ticks]                   by timer
        0x004d  inc [ticks+1]                 by timer
      multi-byte read in the routine at 0x0040
        0x0040  ld r0, [ticks]
        0x0043  ld r1, [ticks+1]
        timer can cut into main, as in the call at 0x0014
        protect 0x0040-0x0043 (2 instructions) with di 0x01

The last line gives the race's **stretch**, which is the shortest piece of code that has to run with
the handler disabled. A range gives the addresses of its first and last instructions. To mend this
race, put `save` and `di 0x01` before the stretch, and `restore` on every way out of it. A call has
only one save slot, so if that's already in use, share its `save` and `restore`. A second pair would
leave lines disabled.

To see what each handler reads and writes, and before which instructions it can cut in, run:

    tmp/irqrace handlers tmp/pump.bin demo/pump.map demo/pump.priorities

The exit code is 1 if `check` shows a race or a stale line of accepted races. It's 2 if an input is
refused or an option is given twice, 3 if output is lost, and otherwise 0.

## The inputs

The image is raw bytes. In the other files, `#` begins a comment, and a number is in decimal, `0x`
hex or `0b` binary.

- **The map** has a line `NAME ADDRESS SIZE` for each variable, or `NAME ADDRESS SIZE COUNT` for an
  array of COUNT elements. So a 16-byte buffer is `1 16`, and not one value of size 16.
- **The priorities** have a line `NAME LINE PRIORITY` for each handler, which may end with
  `observer`. Priorities begin at 1, and a higher one outranks a lower one.
- **Assembly source** has one instruction a line, and perhaps a `label:` before it. It can use the
  map's names, as in `[samples+1+r2]`. The labels `reset` and `irq0` to `irq7` set the vectors.
- **The labels** have a line `NAME ADDRESS` for each, in any order, and **the accepted races** have
  the lines that are described next. Either file may be empty, and neither may repeat a label or an
  entry.

An indexed access is filed under the variable that holds its address. `check` and `handlers` refuse
it if that byte isn't in the map, or is just before a variable of more than one byte in all. That's
how `buffer[i-1]` may be compiled, and the image can't say which variable is meant. If it's the
later one, subtract from the index instead, so that the address is the variable's own. If it's the
earlier one, leave a spare byte between the two.

## Accepting races that you've reviewed

First list the labels, so that routines have names which outlast a rebuild, and make a draft:

    tmp/irqrace labels demo/pump.asm demo/pump.map > tmp/pump.labels
    tmp/irqrace check tmp/pump.bin demo/pump.map demo/pump.priorities --labels tmp/pump.labels
    tmp/irqrace accept tmp/pump.bin demo/pump.map demo/pump.priorities --labels tmp/pump.labels \
      > tmp/pump.accepted

The report now says "the routine at 0x0040 (now)" and "the call at 0x0014 (reset+2)". A name is the
nearest label at or before the address, with any distance in bytes. Ties go to the first in the
file, and with no such label the address stays bare. The draft is:

    events update post timer uart 1
    events update reset timer main 1
    events update reset uart main 1
    ticks read now timer main 1

A line is `VARIABLE KIND ROUTINE HANDLER INTERRUPTED COUNT`, and its first five words are an
*entry*. A race has an entry for each combination of its kinds, its routines, and its handlers with
the code that they cut into. KIND is `read` or `write` for a multi-byte access, and `update` for a
read-modify-write. ROUTINE is a name, or an address if there's none. Entries are compared as text.
COUNT is how many races you expect to have that entry.

Keep the lines for the races that are harmless, with comments that say why, as in
[demo/pump.accepted](demo/pump.accepted). After each build, list the labels again and run:

    tmp/irqrace check tmp/pump.bin demo/pump.map demo/pump.priorities --labels tmp/pump.labels \
      --accept tmp/pump.accepted

With all four lines, that exits with 0 and prints:

    No races.
    Accepted: 3.

- A line **holds** if at most COUNT races have its entry, accepted or not. If more do, it accepts
  none of them, since any could be new.
- A race is **left out** if each of its entries has a line that holds. Any other is printed whole.
  The competing accesses and the total cover just the races that are shown.
- A line is **stale** if fewer than COUNT races have its entry, since the spare room could hide a
  later race. It's listed last, as in `Stale: line 3, found 0.` Lower its count or delete it.
- Accepting never overrides a refusal.

**A new race can hide behind an accepted one,** by lying inside its stretch or by replacing it with
the same entries. Nor does a line notice a new caller or competing access that adds no entry.

The lines outlast a move of labeled routines, with two exceptions that need a fresh look. A label at
the very end of one routine names whichever comes next. And rarely, the routines' order or distance
changes what `check` itself finds. That can happen where one jumps into another, where they're
recursive, where a value has nearly too many combinations of bytes, or where the image is too slow
to follow exactly, or nearly so.

## Observers

If a handler only samples variables, and a torn sample does no harm, end its line in the priorities
with `observer`. Any number of handlers may have it.

    trace 1 1 observer

An observer's reads compete with nothing, even in the subroutines that it calls, so they aren't
listed and add no entry. Its writes compete as any handler's do, and so do its `inc` and `dec`. Its
own sequences are still checked. `handlers` marks it, and lists all that it reads.

**All of an observer's reads are taken to be harmless, even those of its own settings.** If main
writes a two-byte sampling period, you aren't told that the observer can see it half written.

A race names an observer, and has its line in the advised `di`, only if it may write the value.
There's one exception. If it enables a higher handler that competes, the race says "let in by trace"
and the `di` has its line. To avoid that, have the observer end its own protected stretches with
`restore`, and not with `ei`.

## How it recognizes a sequence

Registers' values aren't tracked, so every branch is taken to go both ways. This is an outline, and
[NOTES.md](NOTES.md) has the finer rules.

**An update** is followed from its load through any registers and flags. If a branch tests the
value, whatever is changed before the branch's ways meet again depends on it too, so multiplying by
shifts and adds is an update. On its way, the value can be *parked* in one other variable, or in
other elements of its own array.

If a parked value can spread to hundreds of places, following each would take minutes. So `check`
gives up following an image exactly after a fixed amount of work, which is the same on any machine.
Each variable then gets a share of the work, and one that needs more is followed **roughly**. That
drops no race, but it can add some and lengthen their stretches. The report says so under the
variable's heading:

      followed roughly, so a race may be false or its stretch too long

**A multi-byte access** is *whole* once it has touched every byte of the value. The simplest is a
**straight run**, which is code that can only be entered at its start and takes one byte after
another. The bytes can also be in separate branches or subroutines, or be copied by a loop. A **lone
byte** is one that's read or written without the rest of its value. An image doesn't say which bytes
were meant to go together, so a lone byte can be paired with the wrong neighbor. Below, "low" and
"high" stand for reading, or writing, the bytes of a two-byte value.

If a handler competes with a value and `check` can't tell where each access to it ends, it refuses
the image and names the variable. `handlers` still answers. This happens if dozens of combinations
of the value's bytes arrive at one instruction, as when seven bytes are each read or skipped. It
also happens if there's long or tangled recursion between two bytes.

## What a clean run doesn't cover

These pass as clean, though a handler could do harm.

- **A value that's copied in pieces.** A loop is taken to copy all of a value, so a handler that
  cuts in between two loops, or two runs of one, isn't reported. Nor is one that changes a value
  while a lower handler sends it one byte per interrupt.
- **Some unusual loops.** The gap between turns is missed if each turn straddles two elements, or if
  each byte has a retry loop of its own. So is the gap at the top of an endless loop, in "low,
  `loop:` high, low, `jmp loop`", which is taken for a lone byte and then whole accesses.
- **Two accesses that are interleaved.** In "low, low, high, high", the advice covers only the
  middle two, and the run is clean once it's followed. Protect all four.
- **Bytes that can be paired in two ways.** "`di`, high, `call` low, `ei`, `call` high" is taken for
  a protected access and then a lone byte, though it may be a lone byte and then an exposed access.
- **Adding to a queue,** as in "`ld r1, [head]`, `st [buffer+r1], r0`, `inc [head]`", while a
  handler changes `head`. What was loaded is never written back, so it isn't an update.
- **A test that only decides whether a write happens.** "If `b` is set, clear it", "if it isn't
  zero, `dec` it" and "if r1 is larger, store r1" aren't updates, even if each way has a write.
- **A value that passes through two other variables** before it's written back. Nor is a value
  followed past a store to its own array, if that store or its load is indexed.
- **An index that leaves its variable,** as when `buffer[i-2]` is compiled to an address two bytes
  before the buffer. Any index that isn't refused is taken to stay in its variable.
- **A value that the map leaves out.** Each of its bytes is checked as a variable by itself.
- **Anything that an observer reads** while other code is writing it.
- **A new race that hides behind an accepted one,** as is explained above.

## Safe code that's still reported

These are reported as races, though no handler could do harm.

- **An update that's parked by an index,** as when it's spilled to a software stack or made by two
  copying loops. An indexed store isn't known to overwrite the value from the last turn, so the
  advice is to protect the whole loop around the update.
- **A `ror` that takes in an earlier carry.** That happens to a protected shift in a loop, and to a
  protected multiplication after an exposed `cmp` of the value.
- **An element whose bytes don't plainly share an index,** in a loop. That's so if it's read through
  two index registers, if the index is stepped by a register, or if subroutines read it one byte at
  a time.
- **An increment or a comparison that stops early,** if the next access is a copying loop or is
  indexed, or begins with the skipped byte in a branch or a subroutine.
- **An access that takes its first byte and then loops over the rest,** after a copying loop.
- **Bytes that can be paired in two ways.** "Low, `di`, high, low, `ei`, high" is reported as two
  exposed accesses, and "low, `call` (high, gap, low), high" as one access inside another.
- **Code that's only safe because of its values,** as when a variable is cleared by `and r0, 0`, or
  when a handler writes `[big+600]`, which no `[big+r1]` can reach.

## What's proved

Each rule here is proved of one stage of the checker, given what the stages before it found.
**It isn't proved that a clean run means no races, or that a reported race is real,** since finding
the sequences is only tested. The two lists above give the cases where that's known to go wrong.

- **Who can cut in.** A handler is said to cut in just if it's enabled and outranks the running
  code, or if a lower handler that cuts in enables it, however long that chain. This holds for any
  priorities. Working out which lines each handler enables is only tested.
- **Who is named, and which lines to disable.** The handlers that are held against a sequence are
  just those that compete with it and can cut in. Keeping the lines that are chosen for it disabled
  shuts them all out, and none of those lines can be spared. Combining these into a race's advice
  is only tested, and so is the warning that the stretch may undo it. With eight handlers, it's only
  tested that nothing cuts into the highest.
- **Which lines are enabled, one step at a time.** After an instruction, or where paths meet, the
  lines are just those that the processor could have enabled. The same goes for a call, given what
  its subroutine does to them. Following every path, through calls and round recursion, is only
  tested. So is working out which lines a handler starts with.
- **What an access touches.** No byte is in two of the map's variables. An access to a fixed address
  has the right element and byte of its variable. For an indexed one, that's proved only of the
  address in the instruction. Two accesses to a variable are told apart just if both addresses are
  fixed, and lie in different elements. That an address lies in the variable that it's filed under
  is checked on every call. That no access is left unfiled is only tested.
- **What competes.** A sequence competes with just the handlers that may write its element. A
  multi-byte write also competes with those that may read it, unless they're observers. Finding each
  handler's accesses is only tested, and so is the printed list of them. So is that an
  observer's reads don't change which sequences are found in other code.
- **Reading instructions.** Every instruction decodes to what was encoded, and no bytes can crash
  the decoder. The checker's quicker way of reading one agrees with the decoder on its legality,
  size, kind, address and lines, and on the registers of a load or a store. When the checker first
  comes to an address, it refuses it just if it's outside the code or has no legal instruction. It's
  only tested that it comes to every address that the processor can, and that the opcodes and their
  effects on the registers are those in PROCESSOR.md.
- **What's accepted.** A race is accepted just if each of its entries has a line that holds. The
  file is said to have a stale line just if some line has room to spare. If none has, one more race,
  on top of those that were counted, isn't accepted. Working out the entries, counting every race
  once, and leaving just the accepted ones out of the report are only tested. So are which lines
  `Stale:` lists, its numbers, and the draft.
- **Names.** The label that's chosen for an address is the nearest at or before it, if there's any.
  That ties go to the first in the file, and how the name is written, are only tested.

## What's only tested

Finding the sequences and their stretches is only tested, and so are reading the files and writing
the report. Besides examples, the tests try random firmware in these ways:

- **Against a model of the processor,** which takes every path and every nested interrupt. Where the
  firmware's sequences are known, the checker has to find just the same races, and its advice has to
  end them unless it comes with a warning. On code of any shape, each handler that it names has to
  be able to cut in, but that test can't tell if a sequence is missed.
- **Against a second checker,** in src/plain/, which is written without regard for speed. The two
  have to print the same. They share the decoder, the table of operations, the readers of the files,
  the rule for priorities and the arithmetic of paths, so this can't find a mistake in those.
- **Against single rules.** An exposed gap in a whole access has to be reported, and so does exposed
  arithmetic whose result depends on what it loaded. A rough search mustn't drop a race, an
  observer's reads mustn't change the report, and a draft has to outlast a move.

The scripts in test/ run the built command on full images. To run the proofs and the tests, use
`stet prove --thorough` and `stet test --thorough --scripts`. [src/README.md](src/README.md) says
where everything is.

## Speed

On four cores, `check` takes about 50 ms and 20 MB for a full 64 KiB image that's shaped like
compiled firmware, with thousands of races. Observers or accepted races can double that. Awkward
images take up to a few seconds. Those with large arrays or tables of settings can take about 15
seconds and 700 MB, and are often followed roughly.

A few shapes are much slower. A chain of hundreds of tail calls, in which each routine ends by
jumping to the next, can take over a minute and gigabytes of memory, since shared code is analyzed
once for each routine that jumps into it. Thousands of nested copying loops can take a gigabyte too.
Code that scatters values among all its variables, or shifts 10,000 bytes along with no loop, can
take up to half a minute.
