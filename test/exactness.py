#!/usr/bin/env python3
"""Draws images that can be followed exactly in about half a second and 150 MB. None may be followed
roughly, however its variables share the work. The argument is how many of each sort to draw."""
import math
import os
import random
import subprocess
import sys

sys.dont_write_bytecode = True
import modules

PROGRAM = os.environ["PROGRAM"]
SECONDS = int(os.environ.get("SECONDS_EACH", 40))  # The machine may be slow or busy.
INPUTS = ["image", "map", "priorities", "--labels", "labels"]


def write(name, lines):
    with open(name, "w") as file:
        file.write("\n".join(lines))


def assemble(code, variables, priorities):
    for name, lines in ("source", code), ("map", variables), ("priorities", priorities):
        write(name, lines)
    for command, name in ("assemble", "image"), ("labels", "labels"):
        with open(name, "wb") as file:
            subprocess.run([PROGRAM, command, "source", "map"], stdout=file, check=True)


def output(exit_code, *arguments, cores=4):
    run = subprocess.run([PROGRAM, *arguments], env={**os.environ, "STET_CORES": str(cores)},
                         capture_output=True, text=True, timeout=SECONDS)
    assert run.returncode == exit_code, (run.returncode, run.stderr, run.stdout[-400:])
    return run.stdout


def ordinary(seed):
    """It's followed exactly on any machine, and its draft outlasts a move."""
    routines, variables, priorities = modules.firmware(seed)
    assemble(sum(routines, []), variables, priorities)
    report = output(1, "check", *INPUTS)
    rough = report.count("followed roughly")
    assert rough == 0, f"{rough} variables of image {seed} were followed roughly"
    for cores in 1, 7:
        assert output(1, "check", *INPUTS, cores=cores) == report, cores

    write("accepted", [output(0, "accept", *INPUTS)])
    random.Random(seed).shuffle(routines)
    assemble(sum(routines, []), variables, priorities)
    count = report.count("\n    protect ")
    assert output(0, "check", *INPUTS, "--accept", "accepted") == f"No races.\nAccepted: {count}.\n"


def uneven(seed):
    """A few values are each copied to many places in safety, and those are overwritten before the
    timer is enabled. A rough search would report them. Any number of idle variables are cleared."""
    rng = random.Random(seed)
    count = [1, 2, 5, 20][seed % 4]

    # The work grows with the square of the copies, and 1,950 of one value take nearly 150 MB.
    copies = math.isqrt(1950**2 // count) - rng.choice([0, 0, rng.randrange(300)])
    temporaries = range(0x1000, 0x1000 + copies)
    is_array = rng.random() < 0.5
    code = ["reset:"] + [f"st [{0x8000 + n}], r8" for n in range(rng.choice([0, 700, 12000]))]
    for address in range(0x100, 0x100 + count):
        write_back = ["call spread", "call sum", f"st [{address}], r2"]
        code += ["di 1", f"ld r0, [{address}]", *write_back, "mov r0, 0", "call spread"]
        code += ["ei 1", *write_back]
    code += ["ret", "spread:"] + [f"st [{address}], r0" for address in temporaries]
    code += ["ret", "sum: mov r2, 0"]
    code += [line for address in temporaries for line in (f"ld r1, [{address}]", "add r2, r1")]
    code += ["ret", "irq0:"] + [f"inc [{0x100 + n}]" for n in range(count)] + ["ret"]
    assemble(code, [f"b 0x100 1 {count}"] if is_array else [], ["timer 0 1"])
    assert output(0, "check", *INPUTS, cores=rng.choice([1, 4, 7])) == "No races.\n"


for seed in range(int(sys.argv[1]) if sys.argv[1:] else 4):
    ordinary(seed)
    uneven(seed)
