// Makes random firmware with no known answer, for comparing two checkers. Unlike the model's, it
// has lone bytes, arrays, large values, shared temporaries, recursion and tangled jumps.
import random { Rng }
import ../code/firmware { Firmware }
import ../inputs/assembly
import ../inputs/priorities
import ../inputs/variables
import ./wiring { Wiring }

pub data Sample { image: List<u8>, map: Text, priorities: Text, source: Text? = none }

// It only fails if the image is refused. A mistake in the other two is the test's own.
pub fn Sample.analyzed(self) -> Firmware {
  map = variables.parse(@map) catch e { panic("{e.message}") }
  handlers = priorities.parse(@priorities) catch e { panic("{e.message}") }
  firmware.analyze(@image, map, handlers)
}

data Shape { name: Text, address: Int, size: Int, count: Int = 1 }

// The bytes of these addresses are opcodes too, so a jump into an access can find legal code.
const shapes: List<Shape> = [
  Shape { name: "flags", address: 0x0101, size: 1 },
  Shape { name: "state", address: 0x0103, size: 1 },
  Shape { name: "ticks", address: 0x0303, size: 2 },
  Shape { name: "speed", address: 0x0403, size: 2 },
  Shape { name: "angle", address: 0x0120, size: 3 },
  Shape { name: "total", address: 0x0320, size: 4 },
  Shape { name: "spare", address: 0x0420, size: 4 },
  Shape { name: "stamp", address: 0x0520, size: 8 },
  Shape { name: "queue", address: 0x0620, size: 1, count: 3 },
  Shape { name: "pairs", address: 0x2020, size: 2, count: 3 },
  Shape { name: "block", address: 0x2120, size: 70 },
]

pub fn sample_of(code: [Text], wired: Wiring = wiring.usual()) -> Sample {
  map = shapes.map(shape => "{shape.name} {shape.address} {shape.size} {shape.count}").join("\n")
  source = code.join("\n")
  Sample {
    image: assembly.assemble(source, variables.parse(map)),
    map,
    priorities: wired.text(),
    source,
  }
}

// The chances differ from one sample to the next, so that each feature is sometimes common.
type Sketch {
  rng: Rng,
  wired: Wiring,
  variables: List<Shape>,
  routine_count: Int,
  accessor_chance: F64,
  lone_chance: F64,
  recursion_chance: F64,
  code: List<Text> = [],
  accessors: Map<Text, Int> = Map(),
}

fn Sketch.new(seed: Int, wired: Wiring) -> Sketch {
  var rng = random.new(seed)
  variables = List.filled_by(1 + rng.below(5), _ => shapes[rng.below(shapes.size)])
  routine_count = 1 + rng.below(9)
  accessor_chance = [0.0, 0.2, 0.9][rng.below(3)]
  lone_chance = [0.0, 0.1, 0.5][rng.below(3)]
  recursion_chance = [0.0, 0.0, 0.3][rng.below(3)]
  Sketch { rng, wired, variables, routine_count, accessor_chance, lone_chance, recursion_chance }
}

fn Sketch.one_of(edit self, choices: [Str]) -> Text { choices[@rng.below(choices.size)] }

fn Sketch.variable(edit self) -> Shape { @variables[@rng.below(@variables.size)] }

fn Sketch.register(edit self) -> Text { @one_of(["r0", "r0", "r1", "r2", "r8"]) }

fn Sketch.lines(edit self) -> u8 { @wired.some_lines(edit @rng) }

fn Sketch.change_of_lines(edit self) -> Text {
  lines = @lines()
  @one_of(["save", "restore", "ei {lines}", "di {lines}", "di {lines}"])
}

fn Sketch.computation(edit self) -> Text {
  operation = @one_of(["mov", "add", "adc", "xor", "cmp", "ror"])
  target = @register()
  "{operation} {target}, {@one_of(["r0", "r1", "r8", "1"])}"
}

// Returns the operands for an element's bytes, or for a few of them.
fn Sketch.places(edit self) -> List<Text> {
  shape = @variable()
  start = shape.size * @rng.below(shape.count)
  is_indexed = @rng.chance(if shape.count > 1 { 0.4 } else { @lone_chance / 4.0 })
  index = if is_indexed { @one_of(["+r1", "+r9"]) } else { "" }
  var places = List.filled_by(shape.size, byte => "[{shape.name}+{start + byte}{index}]")
  if @rng.chance(0.3) { @rng.shuffle(edit places) }
  if shape.size > 8 and @rng.chance(0.9) { places.truncate(1 + @rng.below(4)) }
  if @rng.chance(@lone_chance) { places.truncate(1 + @rng.below(2)) }
  places
}

fn Sketch.add_access(edit self, access: Text) {
  if not @rng.chance(@accessor_chance) { return @code.push(access) }
  number = @accessors.get_or_insert(access, @accessors.size)
  @code.push("call access{number}")
}

fn Sketch.add_call(edit self, caller: Int) {
  first = if @rng.chance(@recursion_chance) { 0 } else { caller + 1 }
  if first < @routine_count {
    @code.push("call f{first + @rng.below(@routine_count - first)}")
  }
}

fn Sketch.add_run(edit self, routine: Int, places: [Text], is_load: Bool) {
  for byte, place in places {
    @add_access(if is_load { "ld r{byte % 4}, {place}" } else { "st {place}, r{byte % 4}" })
    match @rng.below(16) {
      0 | 1 => @code.push(@change_of_lines())
      2 => @add_call(routine)
      3 => @code.push(@computation())
      else => {}
    }
  }
}

fn Sketch.add_statements(edit self, routine: Int, depth: Int) {
  for _ in 0..@rng.below(6 - 2 * depth) { @add_statement(routine, depth) }
}

fn Sketch.add_statement(edit self, routine: Int, depth: Int) {
  places = @places()
  label = "l{@code.size}"
  match @rng.below(if depth < 2 { 14 } else { 10 }) {
    0 => @code.push(@change_of_lines())
    1 => @code.push(@computation())
    2 | 3 => @add_call(routine)
    4 | 5 => @add_run(routine, places, is_load: @rng.chance(0.5))
    6 | 7 => {
      @add_run(routine, places, is_load: true)
      if @rng.chance(0.4) {
        parked = @places()
        @add_run(routine, parked, is_load: false)
        if depth < 2 { @add_statements(routine, depth + 1) }
        @add_run(routine, parked, is_load: true)
      }

      @add_run(routine, places, is_load: false)
    }
    8 => {
      @add_run(routine, places, is_load: true)
      @add_run(routine, @places(), is_load: false)
    }
    9 => {
      @code.push("{label}: ld r0, [{@variable().name}+r9]")
      @code.push("st [{@variable().name}+r9], r0")
      @code.push("jnz {label}")
    }
    10 | 11 => {
      @code.push("jz {label}")
      @add_statements(routine, depth + 1)
      if @rng.chance(0.1) { @code.push(@one_of(["ret", "jmp f{@routine_count - 1}"])) }
      @code.push("{label}:")
    }
    12 => {
      @code.push("jz {label}")
      @add_statements(routine, depth + 1)
      @code.push("jmp {label}.end\n{label}:")
      @add_statements(routine, depth + 1)
      @code.push("{label}.end:")
    }
    else => {
      @code.push("{label}:")
      @add_statements(routine, depth + 1)
      @code.push("{if @rng.chance(0.05) { "jmp" } else { "jc" }} {label}")
    }
  }
}

// Routines of nested statements, as a compiler writes them.
pub fn structured(seed: Int, wired: Wiring = wiring.usual()) -> Sample {
  var sketch = Sketch(seed, wired)
  sketch.code.push("reset: ei {sketch.lines()}")
  sketch.add_statements(-1, 2)
  sketch.code.push("turn:")
  for _ in 0..sketch.routine_count + 2 {
    sketch.add_call(-1)
    sketch.code.push(sketch.change_of_lines())
  }

  sketch.code.push("ei {sketch.lines()}\njmp turn")
  for handler in wired.handlers {
    sketch.code.push("irq{handler.line}:")
    sketch.add_statements(-1, 1)
    sketch.add_call(-1)
    sketch.code.push("ret")
  }

  for routine in 0..sketch.routine_count {
    sketch.code.push("f{routine}:")
    sketch.add_statements(routine, 0)
    sketch.code.push("ret")
  }

  for access, number in sketch.accessors { sketch.code.push("access{number}: {access}\nret") }
  sample_of(sketch.code, wired)
}

// Short routines that spill values around their calls, so that one's spill can end up in another's.
pub fn spilling(seed: Int, temporary: Str = "spare") -> Sample {
  var sketch = Sketch(seed, wiring.usual())
  sketch.code.push("reset: ei 1\ncall f0\njmp reset\nirq0: inc [flags]\nret")
  sketch.code.push("irq1: ret\nirq2: ret\nirq3: ret")
  for routine in 0..sketch.routine_count {
    sketch.code.push("f{routine}:")
    for _ in 0..1 + sketch.rng.below(5) {
      (first, second) = (sketch.register(), sketch.register())
      spare = "[spare+{sketch.rng.below(3)}]"
      match sketch.rng.below(12) {
        0..=3 => {
          sketch.code.push("st {spare}, {first}")
          sketch.add_call(routine)
          sketch.code.push("ld {second}, {spare}")
        }
        4 | 5 => sketch.code.push("ld {first}, [flags]")
        6 | 7 => sketch.code.push("st [flags], {first}")
        8 => sketch.code.push("st {sketch.one_of([spare, "[spare+r9]"])}, {first}")
        9 => sketch.code.push(sketch.change_of_lines())
        10 => sketch.code.push(sketch.computation())
        else => sketch.add_call(routine)
      }
    }

    sketch.code.push("ret")
  }

  sample_of(sketch.code.map(line => line.replace("spare", temporary)))
}

// A byte to park a value in. Address 0 isn't in the map.
fn Sketch.parking_place(edit self) -> Text {
  @one_of(["[spare]", "[spare]", "[spare+1]", "[spare+1]", "[spare+2]", "[spare+r9]", "[0]"])
}

// Parks a value, moves it, puts it back or overwrites it, and leaves it in no register.
fn Sketch.errand(edit self) -> Text {
  (from, to) = (@parking_place(), @parking_place())
  @one_of([
    "ld r8, [flags]\nst {to}, r8",
    "ld r8, {from}\nst {to}, r8",
    "ld r8, {from}\nst [flags], r8",
    "ld r9, {from}\nld r8, {from}\nst [flags], r8",
    "st {to}, r8",
  ])
}

fn Sketch.add_errands(edit self, routine: Int, errand_count: Int, depth: Int) {
  for _ in 0..@rng.below(5 - depth) {
    label = "l{@code.size}"
    match @rng.below(if depth < 2 { 9 } else { 6 }) {
      0..=2 => @code.push("call errand{@rng.below(errand_count)}")
      3 | 4 => @add_call(routine)
      5 => @code.push("st {@parking_place()}, r8")
      6 | 7 => {
        @code.push("jz {label}")
        @add_errands(routine, errand_count, depth + 1)
        @code.push("jmp {label}.end\n{label}:")
        @add_errands(routine, errand_count, depth + 1)
        @code.push("{label}.end:")
      }
      else => {
        @code.push("{label}:")
        @add_errands(routine, errand_count, depth + 1)
        @code.push("jc {label}")
      }
    }
  }
}

// Values stay parked across branches and loops, in routines that only overwrite them or call
// others. The checker carries those through in floods.
pub fn parking(seed: Int, temporary: Str = "spare") -> Sample {
  var sketch = Sketch(seed, wiring.usual())
  errand_count = 3 + sketch.rng.below(6)
  sketch.code.push("reset: ei 1\ncall f0\nret\nirq0: inc [flags]\nirq1:\nirq2:\nirq3: ret")
  for routine in 0..sketch.routine_count {
    sketch.code.push("f{routine}: {if sketch.rng.chance(0.1) { "di 1" } else { "nop" }}")
    sketch.add_errands(routine, errand_count, 0)
    sketch.code.push("restore\nret")
  }

  for number in 0..errand_count { sketch.code.push("errand{number}: {sketch.errand()}\nret") }
  sample_of(sketch.code.map(line => line.replace("spare", temporary)))
}

// Bytes of one value, mostly through one index, among branches, calls and changes of that index.
pub fn indexing(seed: Int) -> Sample {
  var sketch = Sketch(seed, wiring.usual())
  (name, reach) = [("ticks", 2), ("pairs", 4), ("angle", 3)][sketch.rng.below(3)]
  (index, is_load) = (sketch.one_of(["r1", "r9"]), sketch.rng.chance(0.5))
  sketch.code.push(
    "reset: ei 1\ncall f0\ncall f1\njmp reset\nirq0: inc [{name}]\nirq1:\nirq2:\nirq3: ret"
  )
  for routine in 0..2 {
    count = 4 + sketch.rng.below(12)
    sketch.code.push("f{routine}:")
    for line in 0..count {
      place =
        "[{name}+{sketch.rng.below(reach)}{if sketch.rng.chance(0.95) { "+{index}" } else { "" }}]"
      near = "l{routine}_{min(line + 2 + sketch.rng.below(2), count)}"
      far = "l{sketch.rng.below(2)}_{sketch.rng.below(4)}"
      statement: Text = match sketch.rng.below(16) {
        0..=7 => if is_load { "ld r0, {place}" } else { "st {place}, r2" }
        8 | 9 => "{sketch.one_of(["add", "add", "sub", "mov"])} {index}, {sketch.one_of(["1", "1", "2", "255"])}"
        10 | 11 => sketch.one_of(["ei 1", "di 1"])
        12..=14 => "{sketch.one_of(["jz", "jz", "jmp"])} {near}"
        else => sketch.one_of(["call f1", "jz {far}", "jmp {far}"])
      }

      sketch.code.push("l{routine}_{line}: {statement}")
    }

    sketch.code.push("l{routine}_{count}: ret")
  }

  sample_of(sketch.code)
}

fn wild_code(seed: Int, wired: Wiring) -> List<Text> {
  var sketch = Sketch(seed, wired)
  spacing = 2 + sketch.routine_count
  count = spacing * (1 + wired.handlers.size)
  sketch.code.push("reset: ei {sketch.lines()}")
  for line in 0..count {
    if line > 0 and line % spacing == 0 {
      sketch.code.push("irq{wired.handlers[line / spacing - 1].line}:")
    }

    register = sketch.register()
    places = sketch.places()
    place = places[sketch.rng.below(places.size)]
    target = "l{sketch.rng.below(count)}"
    statement = match sketch.rng.below(16) {
      0..=3 => "ld {register}, {place}"
      4..=6 => "st {place}, {register}"
      7 => "inc [{sketch.variable().name}]"
      8 => sketch.computation()
      9 | 10 => sketch.change_of_lines()
      11 => "ret"
      12 | 13 => "call {target}"
      else => "{sketch.one_of(["jmp", "jz", "jc"])} {target}"
    }

    sketch.code.push("l{line}: {statement}")
  }

  sketch.code + ["ret", "ret", "ret", "ret"]
}

// Jumps and calls go to any instruction, so there's recursion, and code that routines share.
pub fn wild(seed: Int, wired: Wiring = wiring.usual()) -> Sample {
  sample_of(wild_code(seed, wired), wired)
}

// The same, with jumps to any byte. Many of these images are refused.
pub fn overlapping(seed: Int, wired: Wiring = wiring.usual()) -> Sample {
  var rng = random.new(seed), code = wild_code(seed, wired)
  size = sample_of(code).image.size
  for _ in 0..1 + rng.below(2) {
    code.insert(1 + rng.below(code.size - 4), "jz {18 + rng.below(size - 18)}")
  }

  sample_of(code, wired)
}
