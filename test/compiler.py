"""Writes firmware that's shaped like a compiler's output. It's the load that `check` is tuned on."""
import random

ROUTINES = 330
SHARED = 110  # The handlers call the last routines, which call only one another.
VARIABLES = 600
TEMPORARIES = 8


def size_of(line):
    mnemonic, _, operands = line.split(":")[-1].strip().partition(" ")
    if mnemonic in ("ld", "st"):
        return 4 if "+r" in operands else 3
    if ", r" in operands or mnemonic in ("ei", "di"):
        return 2
    return 3 if operands else 1 if mnemonic else 0


class Compiler:
    def __init__(self, seed):
        self.rng = random.Random(seed)
        shapes = [(1, 1)] * 10 + [(2, 1)] * 5 + [(4, 1)] * 3 + [(1, 8), (2, 4)]
        self.variables = [(f"v{n}", *self.rng.choice(shapes)) for n in range(VARIABLES)]
        self.temporaries = [(f"t{n}", 4, 1) for n in range(TEMPORARIES)]
        self.accessors = {}
        self.labels = 0

    def label(self):
        self.labels += 1
        return f"l{self.labels}"

    def places(self, variable):
        name, size, count = variable
        if count > 1 and self.rng.random() < 0.6:
            return [f"[{name}+{byte}+r12]" for byte in range(size)]
        start = size * self.rng.randrange(count)
        return [f"[{name}+{start + byte}]" for byte in range(size)]

    def accesses(self, lines):
        """Makes the accesses on the spot, or sometimes by a subroutine for each."""
        if "r12" in lines[0] or "r8" in lines[0] or self.rng.random() > 0.04:
            return lines
        return ["call " + self.accessors.setdefault(line, self.label()) for line in lines]

    def load(self, places, first=0):
        return self.accesses([f"ld r{first + n}, {place}" for n, place in enumerate(places)])

    def store(self, places, first=0):
        return self.accesses([f"st {place}, r{first + n}" for n, place in enumerate(places)])

    def call(self, caller):
        if caller + 1 == ROUTINES:
            return []
        return [f"call f{self.rng.randrange(caller + 1, ROUTINES)}"]

    def update(self, routine, places):
        first = self.rng.choice([0, 0, 8])
        code = self.load(places, first)
        if self.rng.random() < 0.2:
            parked = self.places(self.rng.choice(self.temporaries))[:len(places)]
            code += self.store(parked, first) + self.call(routine) + self.load(parked, first)
        code += [f"{'adc' if n else 'add'} r{first + n}, 1" for n in range(len(places))]
        code += self.store(places, first)
        return ["save", "di 0xff"] + code + ["restore"] if self.rng.random() < 0.4 else code

    def copying_loop(self, variable):
        names = [variable[0], self.rng.choice(self.temporaries)[0]]
        self.rng.shuffle(names)
        top = self.label()
        return ["mov r13, 0", f"{top}: ld r0, [{names[0]}+r13]", f"st [{names[1]}+r13], r0",
                "add r13, 1", f"cmp r13, {variable[1]}", f"jnz {top}"]

    def statement(self, routine, own, depth):
        rng = self.rng
        variable = rng.choice(own)
        places = self.places(variable)
        choice = rng.randrange(100 if depth < 2 else 80)
        if choice < 30:
            return self.update(routine, places)
        if choice < 42:
            return self.load(places) + [f"add r{rng.randrange(8, 12)}, r0"]
        if choice < 52:
            return [f"mov r{n}, 0" for n in range(len(places))] + self.store(places)
        if choice < 64:
            target = self.places(rng.choice(own))
            padding = [f"mov r{n}, 0" for n in range(len(places), len(target))]
            return self.load(places) + padding + self.store(target)
        if choice < 75 or (choice < 80 and variable[1] == 1):
            result = self.store(self.places(rng.choice(own))) if rng.random() < 0.5 else []
            return self.load(places) + self.call(routine) + result
        if choice < 80:
            return self.copying_loop(variable)
        label = self.label()
        body = [line for _ in range(rng.randint(1, 2))
                for line in self.statement(routine, own, depth + 1)]
        if choice < 94:
            return self.load(places) + ["cmp r0, 7", f"jz {label}"] + body + [f"{label}:"]
        counter = f"r{14 + depth}"
        return [f"mov {counter}, 3", f"{label}:"] + body + [f"sub {counter}, 1", f"jnz {label}"]

    def routine(self, number, room):
        own = self.rng.sample(self.variables, 7)
        code = [f"f{number}:"]
        if self.rng.random() < 0.3:
            code += self.store(self.places(own[0]))
        while sum(map(size_of, code)) < room - 30:
            code += self.statement(number, own, 0)
        if self.rng.random() < 0.5:
            code += self.load(self.places(own[1]))
        return code + ["ret"]


def firmware(seed):
    """Returns the lines of the source, of the map and of the priorities."""
    compiler = Compiler(seed)
    rng = compiler.rng
    code = ["reset: ei 0xff", "turn:"] + [f"call f{n}" for n in range(ROUTINES // 2)] + ["jmp turn"]
    for line in range(8):
        calls = [f"call f{n}" for n in rng.sample(range(ROUTINES - SHARED, ROUTINES), 3)]
        code += [f"irq{line}:"] + calls + ["ret"]
    used = sum(map(size_of, code))
    for number in range(ROUTINES):
        left = 0x10000 - 400 - used - 4 * len(compiler.accessors)
        routine = compiler.routine(number, left // (ROUTINES - number))
        used += sum(map(size_of, routine))
        code += routine
    for access, label in compiler.accessors.items():
        code += [f"{label}: {access}", "ret"]

    variables, address = [], 0x100
    for name, size, count in compiler.variables + compiler.temporaries:
        variables.append(f"{name} {address:#06x} {size}" + (f" {count}" if count > 1 else ""))
        address += size * count
    return code, variables, [f"h{line} {line} {1 + line // 2}" for line in range(8)]
