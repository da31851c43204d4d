#!/usr/bin/env python3
"""Checks full images in which a value can spread to hundreds or thousands of places. Each has to be
answered in time, with every update that it's known to have. The argument is how many of each sort
to draw."""
import random
import re
import sys

sys.dont_write_bytecode = True
import compiler
from images import Image, write


def updates(title, image):
    """Returns the addresses to protect for each variable's races that are just updates."""
    run = image.run(1, "check", title=title)
    found = {}
    for section in run.stdout.split("\n\n")[:-1]:
        addresses = found[section.split()[0]] = set()
        for race in re.findall(r"read-modify-write in .*?protect (.*?) \(", section, re.DOTALL):
            for span in race.split(", "):
                ends = [int(end, 16) for end in span.split("-")]
                addresses.update(range(ends[0], ends[-1] + 1))
    return found


def one_byte_names(variables):
    return [name for name, _, *shape in map(str.split, variables) if shape == ["1"]]


def blocks(rng):
    """Listing variables as arrays of bytes loses no update of a variable that was one byte."""
    code, variables, priorities = compiler.firmware(rng.randrange(1000))
    first = rng.choice([0, rng.randrange(300)])
    count = rng.randrange(200, len(variables) - first)
    cuts = sorted({first, first + count, rng.choice([first, first + count // 2])})
    merged, arrays = variables[:first] + variables[first + count:], {}
    for low, high in zip(cuts, cuts[1:]):
        start, end = (int(variables[n].split()[1], 16) for n in (low, high))
        merged.append(f"ram{low} {start} 1 {end - start}")
        arrays[f"ram{low}"] = variables[low:high]
    image = Image(code, variables, priorities)
    before = updates("the usual map", image)
    write(image.map, merged)
    after = updates(f"{count} variables in {len(arrays)} arrays", image)
    for name in one_byte_names(merged):
        assert before.get(name, set()) <= after.get(name, set()), name

    for array, members in arrays.items():
        # An indexed store to a value's own array is its write-back, so no update goes on past it.
        names = "|".join(line.split()[0] for line in members)
        store = re.compile(rf"st \[({names})\+[^]]*r\d+\], r\d+")
        without = [store.sub("nop\nnop\nnop\nnop", line) for line in code]
        title = f"the usual map, with no indexed stores to {array}"
        before = updates(title, Image(without, variables, priorities))
        for name in one_byte_names(members):
            assert before.get(name, set()) <= after.get(array, set()), name


def table(rng):
    """A getter and a setter fill the image, and each setting is updated through them."""
    is_array = rng.random() < 0.5
    tests = rng.choice([["sub r1, 1", "jnz {}"], ["cmp r1, 1", "jnz {}", "cmp r2, 1", "jnz {}"]])
    leave = rng.choice([["ret"], ["jmp {}end"], ["ei 1", "ret"], []])
    count = 32_000 // sum(map(compiler.size_of, tests + ["ld r0, [v]"] + leave))
    code = ["reset: ei 1", "turn: call get", "add r0, 1", "call set", "jmp turn"]
    code += ["irq0: call set", "ret"]
    for name, access in ("get", "ld r0, [{}]"), ("set", "st [{}], r0"):
        code.append(f"{name}:")
        for n in range(count):
            code += [line.format(f"{name}{n}") for line in tests] + [access.format(0x100 + n)]
            code += [line.format(name) for line in leave] + [f"{name}{n}:"]
        code.append(f"{name}end: ret")
    variables = [f"v 256 1 {count}"] if is_array else [f"v{n} {256 + n} 1" for n in range(count)]
    image = Image(code, variables, ["uart 0 1"])
    found = updates(f"{count} settings in {len(variables)} variables", image)
    assert len(found) == len(variables), len(found)
    assert all(addresses == set(range(0x14, 0x1e)) for addresses in found.values())


for seed in range(int(sys.argv[1]) if sys.argv[1:] else 1):
    blocks(random.Random(seed))
    table(random.Random(seed))
