#!/usr/bin/env python3
"""Times `check` on twenty compiled images in a row, for each program that's named, and checks that
they all print the same. Run it in an empty folder, as in `timing.py ../old ../new`."""
import os
import statistics
import sys
import time

sys.dont_write_bytecode = True
sys.path.insert(0, os.path.join(os.path.dirname(__file__), "..", "test"))
import compiler
from images import Image

IMAGES = 20
ROUNDS = 5
programs = sys.argv[1:]


def check_all(program):
    return [image.run(1, "check", program=program).stdout for image in images]


images = [Image(*compiler.firmware(seed), name=seed, program=programs[0]) for seed in range(IMAGES)]
expected = check_all(programs[0])
seconds = {program: [] for program in programs}
for _ in range(ROUNDS):
    for program in programs:
        start = time.monotonic()
        reports = check_all(program)
        seconds[program].append(time.monotonic() - start)
        assert reports == expected, f"{program} prints something else"
for program in programs:
    print(f"{program}: {statistics.median(seconds[program]):.3f} s for {IMAGES} images")
