# irqrace

Finds the multi-byte accesses and read-modify-write sequences in firmware that an interrupt handler
could disturb. It tracks which interrupts are enabled at each instruction, call by call, and lists
each risky sequence with the competing accesses and the shortest stretch to protect. The firmware is
for the eight-bit processor in [PROCESSOR.md](PROCESSOR.md).

    stet build -o tmp/irqrace
    tmp/irqrace assemble demo/pump.asm demo/pump.map > tmp/pump.bin
    tmp/irqrace check tmp/pump.bin demo/pump.map demo/pump.priorities
    tmp/irqrace handlers tmp/pump.bin demo/pump.map demo/pump.priorities

`check` prints [demo/pump.report](demo/pump.report), which begins:

    ticks (2 bytes at 0x0100)
      competing accesses
        0x0047  inc [ticks]                   by timer
        0x004d  inc [ticks+1]                 by timer
      multi-byte read in the routine at 0x0040
        0x0040  ld r0, [ticks]
        0x0043  ld r1, [ticks+1]
        timer can cut into main, as in the call at 0x0014
        protect 0x0040-0x0043 (2 instructions) with di 0x01

To mend that, put `save` and `di 0x01` before the stretch, and `restore` on every way out of it. A
call has only one save slot, so where that's already in use, share its `save` and `restore`. A
second pair would leave lines disabled. A range gives the addresses of its first and last
instructions. `handlers` says what each handler reads and writes, and before which instructions it
can cut in.

The exit code is 1 if `check` shows a race or a stale line, 2 if an input is refused or an option is
given twice, 3 if output is lost, and otherwise 0.

## Accepting races that you've reviewed

First list the labels, so that routines have names which outlast a rebuild, and make a draft:

    tmp/irqrace labels demo/pump.asm demo/pump.map > tmp/pump.labels
    tmp/irqrace check tmp/pump.bin demo/pump.map demo/pump.priorities --labels tmp/pump.labels
    tmp/irqrace accept tmp/pump.bin demo/pump.map demo/pump.priorities --labels tmp/pump.labels \
      > tmp/pump.accepted

The report now says "the routine at 0x0040 (now)" and "the call at 0x0014 (reset+2)". A name is the
nearest label at or before the address, with any distance in bytes. Ties go to the first in the
file, and with no such label the address stays bare. The draft is:

    events update post timer uart 1
    events update reset timer main 1
    events update reset uart main 1
    ticks read now timer main 1

A line is `VARIABLE KIND ROUTINE HANDLER INTERRUPTED COUNT`, and its first five words are an
*entry*. A race has an entry for each combination of its kinds, its routines, and its handlers with
the code that they cut into. KIND is `read` or `write` for a multi-byte access, and `update` for a
read-modify-write. ROUTINE is a name, or an address if there's none. Entries are compared as text.
COUNT is how many races you expect to have that entry.

Keep the lines for the races that are harmless, with comments that say why, as in
[demo/pump.accepted](demo/pump.accepted). After each build, list the labels again and run:

    tmp/irqrace check tmp/pump.bin demo/pump.map demo/pump.priorities --labels tmp/pump.labels \
      --accept tmp/pump.accepted

With all four lines, that exits with 0 and prints:

    No races.
    Accepted: 3.

- A line **holds** if at most COUNT races have its entry, accepted or not. If more do, it accepts
  none of them, since any could be new.
- A race is **left out** if each of its entries has a line that holds. Any other is printed whole.
  The competing accesses and the total cover just the races that are shown.
- A line is **stale** if fewer than COUNT races have its entry, since the spare room could hide a
  later race. It's listed last, as in `Stale: line 3, found 0.` Lower its count or delete it.
- Accepting never overrides a refusal.

**A line can't tell a race from another that replaces it with the same entries.** Nor does it notice
a new caller or competing access that adds no entry.

The lines outlast a move of labeled routines, with two exceptions that need a fresh look. A label at
the very end of one routine names whichever comes next. And rarely, the routines' order or distance
changes what `check` itself finds: where one jumps into another, where they're recursive, where a
value has nearly too many combinations of bytes, or where the image is too slow to follow exactly,
or nearly so.

## Observers

If a handler only samples variables, and a torn sample does no harm, end its line in the priorities
with `observer`. Any number of handlers may have it.

    trace 1 1 observer

- Its reads compete with nothing, also in the subroutines that it calls. They neither make
  nor hide a race in other code, and aren't listed among the competing accesses. A read that it
  shares is listed for the others alone.
- Its writes compete as any handler's do, and so do its `inc` and `dec`.
- Its own sequences are checked as any handler's are.
- Entries follow the report, so a line that you accepted for its reads becomes stale.
- `handlers` lists all that it reads, and marks it, as in
  `trace (line 1, priority 1, observer) at 0x0021`.

**All of an observer's reads are taken to be harmless, even those of its own settings.** If main
writes a two-byte sampling period, you aren't told that the observer can see it half written.

An observer's line is in the advised `di` only if it writes the value, with one exception. If it
enables a higher handler that competes, the race says "let in by trace" and the `di` has its line,
since nothing else would keep that handler out. To avoid that, have the observer end its own
protected stretches with `restore`, and not with `ei`.

## The inputs

The image is raw bytes. In the other files, `#` begins a comment, and a number is in decimal, `0x`
hex or `0b` binary.

- **The map** has a line `NAME ADDRESS SIZE` for each variable, or `NAME ADDRESS SIZE COUNT` for an
  array of COUNT elements. So a 16-byte buffer is `1 16`, and not one value of size 16.
- **The priorities** have a line `NAME LINE PRIORITY` for each handler, which may end with
  `observer`. Priorities begin at 1, and a higher one outranks a lower one.
- **Assembly source** has one instruction a line, and perhaps a `label:` before it. It can use the
  map's names, as in `[samples+1+r2]`. The labels `reset` and `irq0` to `irq7` set the vectors.
- **The labels** have a line `NAME ADDRESS` for each, in any order, and **the accepted races** have
  the lines above. Either file may be empty, and neither may repeat a label or an entry.

An indexed access is filed under the variable that holds its address. `check` and `handlers` refuse
it if that byte isn't in the map, or is just before a variable of more than one byte in all. That's
how `buffer[i-1]` may be compiled, and the image can't say which variable is meant. If it's the
later one, subtract from the index instead, so that the address is the variable's own. If it's the
earlier one, leave a spare byte between the two.

## What makes an update

A read-modify-write goes from a load to a store of something that depends on it. If a branch tests
what was loaded, then any register or flag that's changed between the branch and where its ways meet
again depends on the load from there on. So multiplying by shifts and adds is an update, and so is
storing a 0 or a 1 that was chosen by testing the variable. Ways that return from a subroutine meet
as they return. **If the ways never meet, nothing depends on the test.**

On its way, the value can be parked in one other variable, or in other elements of its own array.
If it can spread to hundreds of places, as in a large array or a table of settings, following each
would take minutes. `check` first tries to follow the whole image exactly, and that's enough for any
image that takes about half a second and 150 MB. It gives up after a fixed amount of work, which is
the same on any machine. Each variable then gets just a share of the work, and one that needs more
is followed **roughly**: an indexed load sees whatever was ever parked in its variable, and once the
value is in more than a few places, it's never taken to be overwritten. That drops no race, but it
can add some and lengthen their stretches. If any of a variable's elements was followed roughly,
this is under its heading:

      followed roughly, so a race may be false or its stretch too long

That line changes no total, entry, draft or exit code, and a variable with no race shown prints
nothing. A variable without it has just the races and stretches that following it exactly gives.

## Where an access ends

Registers' values aren't tracked, so every branch is taken to go both ways. An access is finished
once it has touched every byte of the value, whether in one run, in separate branches, in a shared
tail or in separate subroutines. It isn't paired with the next one, even if that stops early, as an
increment or a comparison may.

Indexed reads, or writes, that take every byte of an element through one index register are a whole
access, in any order and even in a loop, if they have one of these shapes:

- One straight run, whose addresses name each byte.
- One straight run, in which the index changes only by `add` or `sub` of a constant. That counts
  towards the address, as in "`[table+r1]`, `add r1, 1`, `[table+r1]`".
- Different branches of one routine, with no change of the index between them.

If any other indexed read or write is repeated by a loop in its own routine, the access is over once
the code leaves the innermost loop around it. It isn't then paired with a later run of that loop,
with another such loop, or with an access that takes the whole value. A lone byte before or after
the loop still pairs with it. If a competing handler can cut in between two turns, that's a race,
and the stretch is that loop. With no such loop it pairs with whatever comes next, so one that's in
a subroutine, with the loop in its caller, can be reported though it's protected.

Some code can be read in two ways, and either could be wrong. [NOTES.md](NOTES.md) has the finer
rules.

- **Lone bytes** are mostly counted as they come. "Low, `di`, high, low, `ei`, high" is reported as
  two exposed accesses, though it may be one protected access between two lone bytes. "`di`, high,
  `call` low, `ei`, `call` high" is clean, though it may be a lone byte and then an exposed access.
- **A subroutine that looks whole is taken to be.** "Low, `call` (high, gap, low), high" is
  reported, as one access inside another.
- **A protected increment that stops early** is reported if subroutines next read its high byte and
  then its low one.
- **Two jumps back to one instruction make one loop,** which errs towards a report. In a loop with
  no way out, though, the conditional ones make an inner loop.

## When `check` gives up

If a handler competes with a value's reads or writes, and `check` can't tell where each access ends,
it refuses the image and names the variable. `handlers` still answers. It gives up on these:

- **Dozens of combinations of one value's bytes** arriving at one instruction, as when seven bytes
  are each read or skipped.
- **Recursion between two bytes,** if it goes through a routine that has only a part of an access,
  and either has over 16 routines or can go round without the one that has all of it. A lone byte or
  a copying loop counts as such a part. The message gives the address of the call.

## What a clean run doesn't cover

These pass as clean, though a handler could do harm.

- **A value that's copied in pieces.** A loop is taken to copy all of a value, so a handler that
  cuts in between two loops, or two runs of one, isn't reported. Nor is one that changes a value
  while a lower handler sends it one byte per interrupt.
- **Some unusual loops.** The gap between turns is missed if each turn straddles two elements, or if
  each byte has a retry loop of its own. So is the gap at the top of an endless loop, in "low,
  `loop:` high, low, `jmp loop`", which is taken for a lone byte and then whole accesses.
- **Two accesses that are interleaved.** In "low, low, high, high", the advice covers only the
  middle two, and the run is clean once it's followed. Protect all four.
- **A lone byte after a late `ei`.** "`di`, high, `call` low, `ei`, `call` high" is taken for a
  protected access and then a lone byte, though it may be a lone byte and then an exposed access.
- **Adding to a queue,** as in "`ld r1, [head]`, `st [buffer+r1], r0`, `inc [head]`", while a
  handler changes `head`. What was loaded is never written back, so it isn't an update.
- **A test that only decides whether a write happens.** "If `b` is set, clear it", "if it isn't
  zero, `dec` it" and "if r1 is larger, store r1" aren't updates, even if each way has a write.
- **A value that passes through two other variables** before it's written back. One that's parked in
  its own array by an indexed load or store is taken as written back there, and followed no further.
- **An index that leaves its variable,** as when `buffer[i-2]` is compiled to an address two bytes
  before the buffer. Any index that isn't refused is taken to stay in its variable.
- **A value that the map leaves out.** Each of its bytes is checked as a variable by itself.
- **Anything that an observer reads** while other code is writing it, even its own settings.
- **A new race that hides behind an accepted one.** It can lie inside that race's stretch, or take
  its place with the same entries. A new careless caller or competing access that adds no entry goes
  unnoticed too.

## Safe code that's still reported

- **An update that's parked by an index,** as when it's spilled to a software stack or made by two
  copying loops. An indexed store isn't known to overwrite the value from the last turn, so the
  advice is to protect the whole loop around the update.
- **A `ror` that takes in an earlier carry.** That happens to a protected shift in a loop, and to a
  protected multiplication after an exposed `cmp` of the value.
- **An element whose bytes don't plainly share an index,** in a loop. That's so if it's read through
  two index registers, if the index is stepped by a register, or if each byte has a subroutine.
- **An increment or a comparison that stops early,** if the next access is a copying loop or is
  indexed, or begins with the skipped byte in a branch or a subroutine.
- **An access that takes its first byte and then loops over the rest,** after a copying loop.
- **Bytes that can be paired in two ways.** "Low, `di`, high, low, `ei`, high" is reported as two
  exposed accesses, and "low, `call` (high, gap, low), high" as one access inside another.
- **Code that's only safe because of its values,** as when a variable is cleared by `and r0, 0`, or
  when a handler writes `[big+600]`, which no `[big+r1]` can reach.

## What's proved

Each rule here is proved of one stage of the checker, given what the stages before it found.
**It isn't proved that a clean run means no races, or that a reported race is real,** since finding
the sequences is only tested. The two lists above give the cases where that's known to go wrong.

- **Who can cut in.** A handler is said to cut in just if it's enabled and outranks the running
  code, or if a lower handler that cuts in enables it, however long that chain. This holds for any
  priorities. Working out which lines each handler enables is only tested.
- **Who is named, and which lines to disable.** The handlers that are held against a sequence are
  just those that compete with it and can cut in. Keeping the lines that are chosen for it disabled
  shuts them all out, and none of those lines can be spared. Combining these into a race's advice
  is only tested, and so is the warning that the stretch may undo it. With eight handlers, it's only
  tested that nothing cuts into the highest.
- **Which lines are enabled, one step at a time.** After an instruction, or where paths meet, the
  lines are just those that the processor could have enabled. The same goes for a call, given what
  its subroutine does to them. Following every path, through calls and round recursion, is only
  tested. So is working out which lines a handler starts with.
- **What an access touches.** No byte is in two of the map's variables. An access to a fixed address
  has the right element and byte of its variable. For an indexed one, that's proved only of the
  address in the instruction. Two accesses to a variable are told apart just if both addresses are
  fixed, and lie in different elements. That an address lies in the variable that it's filed under
  is checked on every call. That no access is left unfiled is only tested.
- **What competes.** A sequence competes with just the handlers that may write its element. A
  multi-byte write also competes with those that may read it, unless they're observers. Finding each
  handler's accesses is only tested, and so is the printed list of them. So is that an
  observer's reads don't change which sequences are found in other code.
- **Reading instructions.** Every instruction decodes to what was encoded, and no bytes can crash
  the decoder. The checker's quicker way of reading one agrees with the decoder on its legality,
  size, kind, address and lines, and on the registers of a load or a store. When the checker first
  comes to an address, it refuses it just if it's outside the code or has no legal instruction. It's
  only tested that it comes to every address that the processor can, and that the opcodes and their
  effects on the registers are those in PROCESSOR.md.
- **What's accepted.** A race is accepted just if each of its entries has a line that holds. The
  file is said to have a stale line just if some line has room to spare. If none has, one more race,
  on top of those that were counted, isn't accepted. Working out the entries, counting every race
  once, and leaving just the accepted ones out of the report are only tested. So are which lines
  `Stale:` lists, its numbers, and the draft.
- **Names.** The label that's chosen for an address is the nearest at or before it, if there's any.
  That ties go to the first in the file, and how the name is written, are only tested.

## What's only tested

Besides the gaps above: finding the sequences and their stretches, reading the files and writing the
report. Two tests run random firmware on a model of the processor, which takes every path and every
nested interrupt with a real enable register, and follows recursion to any depth. The firmware has
up to eight handlers, on any lines and at any priorities, and switches its lines in six groups.

- **Firmware with known sequences** (src/trials/model.tests). The checker has to find just the same races,
  stretches, handlers and competing accesses, and advise just the lines that are needed. Its advice
  has to end each race, unless it comes with a warning. The firmware has recursion, arrays and
  values of up to 65 bytes. Those are taken in any order by straight runs, branches, shared tails,
  loops, and subroutines for one byte or several. An index may step from byte to byte. Some values
  have lone bytes, and some have comparisons, writes and increments that stop early, but the other
  accesses to those are straight runs. Other mixtures, where it's doubtful which access a byte
  belongs to, are tested by examples.
- **Code of any shape** (src/trials/tangles.tests), with tangled jumps and overlapping instructions. The
  checker has to refuse just the images that can't be followed, find just the same code, and let
  each handler cut in at just the same instructions. Each handler that it names has to have an
  access to the variable that could compete, and be able to run in the stretch. The call that it
  blames has to expose the stretch, and a call that ends a stretch has to get a warning just if it
  can undo the advice. This test can't tell if a sequence is missed, or if `check` gives up on a
  value needlessly.

src/trials/wholes.tests makes code whose reads are whole on every path, though they're spread over any
blocks and routines, even ones that halt. Each gap inside a read has to be a race if it's exposed.
It has one handler and no recursion, and its indexed reads each stay in one routine.
src/trials/refusals.tests does the same with recursion, and with bytes that are each taken or skipped. Each
answer has to be right, or a refusal. src/trials/mixtures.tests puts whole accesses among ones that stop
early, and each exposed gap has to be inside a race's stretch.

src/trials/outcomes.tests runs random arithmetic on real values, with any jumps and calls. If what's stored
can differ with what was loaded, that has to be a race when it's exposed, and clean when it isn't.

src/plain/ has a second checker, which is written without regard for speed, and is the easier one to
read. The two have to print the same on both kinds of firmware, and on random code that spills
values, leaves them parked or indexes stray bytes. They share the decoder, the table of operations,
the readers of the files, the rule for priorities and the arithmetic of paths.

The second checker never searches roughly. src/races/checker.tests forces rough searches on random firmware,
and they have to keep every instruction and handler of every race. test/spreading.py draws full
images that need them, and each has to be answered with the updates that it's known to have.
test/exactness.py draws ordinary images, and ones in which a few values do all the work, and none
may be followed roughly. src/search/budgets.tests uses small limits: an image has to be followed exactly
just if it's within them, and a variable that isn't said to be rough has to be reported exactly.

The model's two tests and that comparison also run with some handlers as observers.
src/trials/observers.tests adds one to random firmware. Running reads of every variable mustn't change the
report, and its writes have to be reported as any handler's are. Whatever it reads, and whatever
shared code it calls or jumps into, the other code's report has to stay the same.

src/trials/accepting.tests compares the two with random labels, and with drafts that have lines missing or
wrong. It also checks that a draft gives a clean run after its routines are shuffled and spaced out.
If any call one another in a cycle or jump into one another, they're only moved together.

## Speed

On four cores, `check` takes 15 to 25 ms and up to 16 MB for a full 64 KiB image that's shaped like
compiled firmware, with 3,000 to 5,000 races. On one core it takes three times as long, in 9 MB.
test/compiler.py makes such images, and slow/timing.py times any builds on twenty of them.
Accepting all of such an image's races takes up to twice as long as reporting them, and 24 MB. With
observers, `check` takes up to twice as long too.

Where values travel further, as in the images of test/modules.py, it takes 0.1 to 0.6 seconds and up
to 100 MB.

If the map lists 400 bytes of a compiled image as one array, or if a getter and a setter pick one of
750 variables, `check` takes two to four seconds. Larger arrays, and tables that fill the image,
took up to 13 seconds and 550 MB, or 700 MB with 64 threads. One to six of those seconds, and much
of the memory, go on finding that the image can't be followed exactly. At most eight variables are
checked at once.

The other fifteen awkward images in test/full_images.py take from 0.01 to four seconds each, and
up to 140 MB. The time grows with the number of sequences, times the code that each stays open
across, and code that many routines jump into is analyzed once for each. So is code that's inside
many nested copying loops: 3,000 of them on one value take 7 seconds and 1 GB. An image in slow/
with 61,000 races takes 25 to 30 seconds.

Three other shapes take a time that grows with the square of their size. If 3,000 routines can each
jump to the reset code that calls them all, `check` takes most of a minute and 1.2 GB. Shifting an
array of 10,000 bytes along with no loop takes 16 seconds. If one routine has 9,000 indexed reads
of one value, with a branch around each, that takes 3 seconds.

A chain of hundreds of tail calls, in which each routine ends by jumping to the next, can take
minutes and gigabytes.
