#!/usr/bin/env python3
"""Checks images that fill all 64 KiB, in an ordinary shape and in several awkward ones."""
import os
import random
import re
import sys

sys.dont_write_bytecode = True
import compiler
from images import Image

ROOM = 0x10000 - 18
ROUGH = "  followed roughly, so a race may be false or its stretch too long"

# A shape returns its code, its map, and its count of races or the reason why `check` refuses it.


def words(count):
    return [f"v{n} {2 * n} 2" for n in range(count)]


def writer_of(count):
    return ["irq0:"] + [f"st [v{n}], r0" for n in range(count)] + ["ret"]


def compiled():
    """What a compiler might write. Its handlers share four priorities."""
    code, variables, _ = compiler.firmware(0)
    return code, variables, 3359


def layered():
    """A thousand subroutines that call one another, with every other read protected."""
    rng = random.Random(1)
    count = 1000
    code = ["reset: ei 0xff"] + [f"call f{n}" for n in range(count)] + ["jmp reset"]
    for n in range(count):
        read = [f"ld r8, [v{n}]", f"call f{rng.randrange(n, count) + 1}", f"ld r9, [v{n}+1]"]
        code += [f"f{n}: jz e{n}"] + (["save", "di 1"] + read + ["restore"] if n % 2 else read)
        code += [f"ld r0, [{0x8000 + n}]", "add r0, r8", f"st [{0x8000 + n}], r0", f"e{n}: ret"]
    return code + [f"f{count}: ret"] + writer_of(count), words(count), count // 2


def sampled():
    """Main writes 5,000 values. An observer reads them all, and writes every tenth."""
    count = 5000
    code = ["reset: ei 1"] + [f"st [v{n}+{byte}], r0" for n in range(count) for byte in (0, 1)]
    code += ["jmp reset", "irq0:"]
    code += [f"ld r0, [v{n}+{byte}]" for n in range(count) for byte in (0, 1)]
    return code + [f"inc [v{n}]" for n in range(0, count, 10)] + ["ret"], words(count), count // 10


def tangled(registers=range(8, 16)):
    """Eight handlers and main share random subroutines, which mix their variables at random."""
    rng = random.Random(2)
    count = 400
    code = ["reset: ei 0xff"] + [f"call f{n}" for n in range(count)] + ["jmp reset"]
    for line in range(8):
        code += [f"irq{line}:"] + [f"call f{rng.randrange(count)}" for _ in range(4)] + ["ret"]
    for n in range(count):
        code.append(f"f{n}:")
        for label in range(9):
            a, b = (f"r{register}" for register in rng.sample(registers, 2))
            x, y, z = (f"[v{rng.randrange(500)}+{rng.randrange(2)}]" for _ in range(3))
            call = f"call f{rng.randrange(n, count) + 1}"
            middle = rng.choice([call, f"ei {1 << label % 8}", f"di {1 << label % 8}", "nop"])
            code += [f"l{n}_{label}: ld {a}, {x}", f"ld {b}, {y}", middle, f"add {a}, {b}"]
            code += [f"st {z}, {a}", f"jz l{n}_{rng.randrange(9)}"]
        code.append("ret")
    return code + [f"f{count}: ret"], words(500), None


def scrambled():
    """The same, but calls overwrite their callers' registers, so values spread everywhere."""
    return tangled(range(12))


def flat():
    """One loop, in which each variable's two bytes are read half the image apart."""
    count = 7000
    reads = [f"ld r0, [v{n}+{byte}]" for byte in (0, 1) for n in range(count)]
    code = ["reset: ei 1"] + reads + ["jmp reset"]
    return code + writer_of(count), words(count), count


def deep():
    """A value is carried down a chain of 16,000 calls."""
    chain = [line for n in range(16000) for line in (f"f{n}: call f{n + 1}", "ret")]
    code = ["reset: ei 1", "ld r0, [v0]"] + chain + ["f16000: st [v0], r0", "ret"]
    return code + writer_of(1), words(1), 1


def wide(size=256):
    """Each of a large record's bytes is read, or not, in a loop."""
    count = 10000
    reads = []
    for n in range(count):
        reads += [f"l{n}: jz l{n + 1}", f"ld r0, [v0+{n % size}]"]
    code = ["reset: ei 1"] + reads + [f"l{count}: jmp reset"]
    return code + writer_of(1), [f"v0 0 {size}"], "v0 has too many combinations"


def widest():
    """The same, with a different byte for every read."""
    return wide(10000)


def tails():
    """A thousand subroutines end by jumping into the same long piece of code."""
    count = 1000
    code = ["reset: ei 1"] + [f"call f{n}" for n in range(count)] + ["jmp reset"]
    code += [line for n in range(count) for line in (f"f{n}: ld r0, [v{n}]", "jmp tail")]
    code += ["tail:"] + ["add r0, 1"] * 2000 + ["st [v0], r0", "ret"]
    return code + writer_of(count), words(count), 1


def shaped():
    """A thousand values are each read by subroutines, by branches and by a loop, half in safety."""
    count = 1000
    code = ["reset: ei 1"] + [f"call f{n}" for n in range(count)] + ["jmp reset"]
    for n in range(count):
        low, high = f"ld r0, [v{n}]", f"ld r1, [v{n}+1]"
        by_calls = [f"call low{n}", f"call high{n}"]
        by_branches = [f"jz a{n}", low, f"jmp b{n}", f"a{n}: {low}", f"b{n}: {high}"]
        by_loop = [f"c{n}: ld r0, [v{n}+r2]", f"jnz c{n}"]
        code.append(f"f{n}:")
        for read in by_calls, by_branches, by_loop:
            code += ["di 1"] + read + ["ei 1"] if n % 2 else read
        code += ["ret", f"low{n}: {low}", "ret", f"high{n}: {high}", "ret"]
    return code + writer_of(count), words(count), 3 * count // 2


def indexed():
    """Thousands of reads share an index, and step it or branch. Half of them are protected."""
    count = 1900
    low, high = "ld r0, [v0+r1]", "ld r2, [v0+1+r1]"
    code = ["reset: ei 1"]
    for n in range(count):
        by_branches = [f"jz a{n}", low, f"jmp b{n}", f"a{n}: {low}", f"b{n}: {high}"]
        for read in [low, "add r1, 1", low], by_branches:
            code += ["di 1"] + read + ["ei 1"] if n % 2 else read
    return code + ["jmp reset"] + writer_of(1), ["v0 0 2 100"], count


def stepped():
    """One run steps through 256 bytes again and again, so an element could begin at any read."""
    count = 36
    code = ["reset: ei 1"] + ["ld r0, [v0+r1]", "add r1, 1"] * 256 * count + ["jmp reset"]
    return code + writer_of(1), ["v0 0 256"], count


def nested():
    """Each of 1,000 loops is inside the last, and copies a value of its own."""
    count = 1000
    code = ["reset: ei 1"] + [f"l{n}: ld r0, [v{n}+r1]" for n in range(count)]
    code += [f"jnz l{n}" for n in reversed(range(count))] + ["ret"]
    return code + writer_of(count), words(count), count


def ring(before=("call low", "jz e0", "call high"), after=()):
    """Three thousand routines call one another in a ring, and one has half of each of 100 reads."""
    count, length = 100, 3000
    code = ["reset: ei 1", "call high", "call f0", "jmp reset"]
    code += ["f0:", *before, "call f1", "e0:", *after, "ret"]
    for n in range(1, length):
        code += [f"f{n}: jz e{n}", f"call f{(n + 1) % length}", f"e{n}: ret"]
    for name, byte in ("low", 0), ("high", 1):
        code += [f"{name}:"] + [f"ld r0, [v{n}+{byte}]" for n in range(count)] + ["ret"]
    return code + writer_of(count), words(count), 2 * count


def knot():
    """The same ring, but its half of each read comes after the recursive call."""
    code, variables, _ = ring(before=["jz e0"], after=["call low"])
    return code, variables, "v0 is open across the call"


def moves(order):
    pairs = zip(order, order[1:])
    return [line for to, source in pairs for line in (f"ld r0, [v0+{source}]", f"st [v0+{to}], r0")]


def shifted():
    """A delay line of 2,000 bytes is moved along by one place, with no loop."""
    count = 2000
    code = ["reset: ei 1"] + moves(range(count)) + ["jmp reset"]
    return code + ["irq0:", "st [v0+r1], r0", "ret"], [f"v0 0 1 {count}"], 0


def shuffled():
    """A thousand bytes are moved round in a random cycle, so every value comes back."""
    count = 1000
    order = random.Random(3).sample(range(count), count)
    code = ["reset: ei 1", f"ld r1, [v0+{order[0]}]"] + moves(order)
    code += [f"st [v0+{order[-1]}], r1", "jmp reset"]
    return code + ["irq0:", "st [v0+r1], r0", "ret"], [f"v0 0 1 {count}"], 1


def structure():
    """The compiled image again, but the map lists its first 150 variables as one array of bytes."""
    code, variables, _ = compiler.firmware(0)
    start, end = (int(variables[n].split()[1], 16) for n in (0, 150))
    addresses = dict(line.split()[:2] for line in variables[:150])
    code = [re.sub(r"\bv\d+", lambda name: addresses.get(name[0], name[0]), line) for line in code]
    return code, [f"ram {start} 1 {end - start}"] + variables[150:], None


def settings():
    """A getter and a setter pick one of many variables by comparisons."""
    count = 750
    code = ["reset: ei 1", "turn: call get", "add r0, 1", "call set", "jmp turn"]
    code += ["irq0:", "call set", "ret"]
    for name, access in ("get", "ld r0, [v{}]"), ("set", "st [v{}], r0"):
        code.append(f"{name}:")
        for n in range(count):
            skip = f"jnz {name}{n}"
            code += [f"cmp r1, {n % 256}", skip, f"cmp r2, {n // 256}", skip]
            code += [access.format(n), "ret", f"{name}{n}:"]
        code.append("ret")
    return code, [f"v{n} {0x100 + n} 1" for n in range(count)], count


def accept_all(image, name, checked):
    """A draft accepts each race that `check` reported, or is refused in the same words."""
    is_refused = checked.returncode == 2
    draft = image.run_labeled(2 if is_refused else 0, "accept", title=f"{name}: accept")
    assert draft.stderr == checked.stderr, draft.stderr
    if not is_refused:
        image.expect_accepted(draft.stdout, checked.stdout, title=f"{name}: check --accept")


def check(shape):
    code, variables, expected = shape()
    peers = 2 if shape in (compiled, structure) else 1
    mark = " observer" if shape is sampled else ""
    handlers = [f"h{n} {n} {1 + n // peers}{mark}" for n in range(8) if f"irq{n}:" in code]

    # The rest of the image is code too, which main runs first.
    spare = ROOM - sum(compiler.size_of(line) for line in code)
    assert spare >= 0, spare
    code[0:1] = ["reset:"] + ["nop"] * spare + [code[0].partition(":")[2]]
    image = Image(code, variables, handlers)
    assert os.path.getsize(image.binary) == 0x10000

    name, is_refused = shape.__name__, isinstance(expected, str)
    image.run(0, "handlers", title=f"{name}: handlers")
    run = image.run(2 if is_refused else int(expected != 0), "check", title=f"{name}: check")
    if is_refused:
        assert expected in run.stderr and not run.stdout, run.stderr
    elif expected is not None:
        summary = run.stdout.splitlines()[-1]
        assert summary.startswith(f"{expected:,} race" if expected else "No races."), summary
    if shape is settings:
        assert run.stdout.count(f")\n{ROUGH}\n  competing accesses\n") == expected
    accept_all(image, name, run)

    # The cores finish their batches in any order, and pass their memory on to one another.
    for cores in [1, 7] if shape in (compiled, structure) else []:
        again = image.run(run.returncode, "check", cores=cores)
        assert again.stdout == run.stdout, f"the report differs on {cores} cores"


# The shapes that are left out here are run by test/rough_images.sh and slow/hostile.sh.
SHAPES = """compiled layered tangled flat deep wide tails shaped indexed stepped nested ring knot
    shifted shuffled sampled""".split()
for name in sys.argv[1:] or SHAPES:
    check(globals()[name])
