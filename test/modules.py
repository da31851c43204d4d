"""Writes ordinary firmware whose values travel far. Each routine moves values among a few variables
of its own, two of any others and a shared temporary, so a few variables take most of the work."""
import random

from compiler import size_of

ROUTINES = 330
VARIABLES = 600
SHAPES = [(1, 1)] * 6 + [(2, 1)] * 3 + [(4, 1), (1, 16), (2, 8)]


def places(variable):
    name, _, size, count = variable
    return [f"[{name}+{byte}{'+r7' if count > 1 else ''}]" for byte in range(size)]


def load(variable, first):
    return [f"ld r{first + n}, {place}" for n, place in enumerate(places(variable))]


def store(variable, first):
    return [f"st {place}, r{first + n}" for n, place in enumerate(places(variable))]


def statement(rng, routine, own, label, depth=0):
    source = rng.choice(own)
    target = source if rng.random() < 0.4 else rng.choice(own)
    choice = rng.randrange(100 if depth < 2 else 70)
    if choice >= 70:
        body = [line for n in range(rng.randint(1, 4))
                for line in statement(rng, routine, own, f"{label}_{n}", depth + 1)]
        if choice >= 92:
            return [f"{label}:"] + body + [f"jnz {label}"]
        return load(source, 12) + ["cmp r12, 3", f"jz {label}"] + body + [f"{label}:"]
    if choice >= 52 and routine + 1 < ROUTINES:
        call = f"call f{rng.randrange(routine + 1, ROUTINES)}"
        return load(source, 0) + [call] + store(target, 0)
    first = rng.choice([0, 8])
    adds = [f"{'adc' if n else 'add'} r{first + n}, 1" for n in range(source[2])]
    code = load(source, first) + adds + store(target, first)
    return ["save", "di 0xff"] + code + ["restore"] if rng.random() < 0.4 else code


def firmware(seed):
    """Returns the lines of each routine, of the map and of the priorities."""
    rng = random.Random(seed)
    variables, address = [], 0x100
    for n in range(VARIABLES):
        size, count = rng.choice(SHAPES)
        variables.append((f"v{n}", address, size, count))
        address += size * count
    temporaries = [(f"t{n}", 16 + 4 * n, 4, 1) for n in range(8)]

    half = ROUTINES // 2
    routines = [["reset: ei 0xff", "turn:"] + [f"call f{n}" for n in range(half)] + ["jmp turn"]]
    for line in range(8):
        calls = [f"call f{rng.randrange(half, ROUTINES)}" for _ in range(3)]
        routines.append([f"irq{line}:"] + calls + ["ret"])
    left = 0x10000 - 18 - sum(size_of(line) for code in routines for line in code)
    for number in range(ROUTINES):
        start = number * VARIABLES // ROUTINES
        own = variables[start:start + 4] + rng.sample(variables, 2) + [rng.choice(temporaries)]
        code = [f"f{number}:"]
        for attempt in range(20):
            longer = code + statement(rng, number, own, f"l{number}_{attempt}")
            if sum(map(size_of, longer)) < left // (ROUTINES - number):
                code = longer
        routines.append(code + ["ret"])
        left -= sum(map(size_of, routines[-1]))

    lines = [" ".join(map(str, variable)) for variable in variables + temporaries]
    return routines, lines, [f"h{line} {line} {1 + line // 2}" for line in range(8)]
