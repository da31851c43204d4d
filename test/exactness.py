#!/usr/bin/env python3
"""Draws images that can be followed exactly in about half a second and 150 MB. None may be followed
roughly, however its variables share the work. The argument is how many of each sort to draw."""
import math
import random
import sys

sys.dont_write_bytecode = True
import modules
from images import Image


def ordinary(seed):
    """It's followed exactly on any machine, and its draft outlasts a move."""
    routines, variables, priorities = modules.firmware(seed)
    image = Image(sum(routines, []), variables, priorities)
    report = image.run_labeled(1, "check", cores=4).stdout
    rough = report.count("followed roughly")
    assert rough == 0, f"{rough} variables of image {seed} were followed roughly"
    for cores in 1, 7:
        assert image.run_labeled(1, "check", cores=cores).stdout == report, cores

    draft = image.run_labeled(0, "accept", cores=4).stdout
    random.Random(seed).shuffle(routines)
    Image(sum(routines, []), variables, priorities).expect_accepted(draft, report, cores=4)


def uneven(seed):
    """A few values are each copied to many places in safety, and those are overwritten before the
    timer is enabled. A rough search would report them. Any number of idle variables are cleared."""
    rng = random.Random(seed)
    count = [1, 2, 5, 20][seed % 4]

    # The work grows with the square of the copies, and 1,950 of one value take nearly 150 MB.
    copies = math.isqrt(1950**2 // count) - rng.choice([0, 0, rng.randrange(300)])
    temporaries = range(0x1000, 0x1000 + copies)
    is_array = rng.random() < 0.5
    code = ["reset:"] + [f"st [{0x8000 + n}], r8" for n in range(rng.choice([0, 700, 12000]))]
    for address in range(0x100, 0x100 + count):
        write_back = ["call spread", "call sum", f"st [{address}], r2"]
        code += ["di 1", f"ld r0, [{address}]", *write_back, "mov r0, 0", "call spread"]
        code += ["ei 1", *write_back]
    code += ["ret", "spread:"] + [f"st [{address}], r0" for address in temporaries]
    code += ["ret", "sum: mov r2, 0"]
    code += [line for address in temporaries for line in (f"ld r1, [{address}]", "add r2, r1")]
    code += ["ret", "irq0:"] + [f"inc [{0x100 + n}]" for n in range(count)] + ["ret"]
    image = Image(code, [f"b 0x100 1 {count}"] if is_array else [], ["timer 0 1"])
    assert image.run_labeled(0, "check", cores=rng.choice([1, 4, 7])).stdout == "No races.\n"


for seed in range(int(sys.argv[1]) if sys.argv[1:] else 4):
    ordinary(seed)
    uneven(seed)
