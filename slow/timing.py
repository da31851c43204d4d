#!/usr/bin/env python3
"""Times `check` on twenty compiled images in a row, for each program that's named, and checks that
they all print the same. Run it in an empty folder, as in `timing.py ../old ../new`."""
import os
import statistics
import subprocess
import sys
import time

sys.dont_write_bytecode = True
sys.path.insert(0, os.path.join(os.path.dirname(__file__), "..", "test"))
import compiler

IMAGES = 20
ROUNDS = 5
programs = sys.argv[1:]


def write_image(seed):
    for kind, lines in zip(("source", "map", "priorities"), compiler.firmware(seed)):
        with open(f"{seed}.{kind}", "w") as file:
            file.write("\n".join(lines))
    with open(f"{seed}.image", "wb") as image:
        command = [programs[0], "assemble", f"{seed}.source", f"{seed}.map"]
        subprocess.run(command, stdout=image, check=True)


def check(program, seed):
    command = [program, "check", f"{seed}.image", f"{seed}.map", f"{seed}.priorities"]
    return subprocess.run(command, stdout=subprocess.PIPE).stdout


for seed in range(IMAGES):
    write_image(seed)
expected = [check(programs[0], seed) for seed in range(IMAGES)]
seconds = {program: [] for program in programs}
for _ in range(ROUNDS):
    for program in programs:
        start = time.monotonic()
        reports = [check(program, seed) for seed in range(IMAGES)]
        seconds[program].append(time.monotonic() - start)
        assert reports == expected, f"{program} prints something else"
for program in programs:
    print(f"{program}: {statistics.median(seconds[program]):.3f} s for {IMAGES} images")
