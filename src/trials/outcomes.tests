// Runs random arithmetic on real values, between a load of a variable and a store. If what's stored
// differs with what was loaded, a handler's write in between could be lost, however it came about.
import random { Rng }
import ../inputs/isa { Condition, Operation }
import ../testing/helpers { findings_in, firmware_of, image_of }

// Jumps go to any line of their routine, or leave it early. Each is tested by whatever came last.
fn routine(edit rng: Rng, name: Str, ways_out: [Str], callee: Str?) -> Text {
  count = 2 + rng.below(9)
  registers = ["r0", "r0", "r1", "r2", "r8"]
  var code = ""
  for line in 0..count {
    target = registers[rng.below(5)]
    number = "{[0, 1, 1, 3, 100, 128][rng.below(6)]}"
    condition = Condition.all[rng.below(5)].mnemonic
    operation = Operation.all[rng.below(10)].mnemonic
    statement: Text = match rng.below(12) {
      0 | 1 => "{operation} {target}, {registers[rng.below(5)]}"
      2 | 3 => "{operation} {target}, {number}"
      4 => "mov {target}, {number}"
      5 | 6 => "sub r0, {number}; {condition} {name}{rng.below(count + 1)}"
      7 | 8 | 9 => "{condition} {name}{line + 1 + rng.below(count - line)}"
      10 => "{condition} {ways_out[rng.below(ways_out.size)]}"
      else => if callee is some(other) { "call {other}0" } else { "inc [other]" }
    }

    code.add("{name}{line}: {statement};")
  }

  "{code} {name}{count}:"
}

// Returns the update, and the code that goes with it.
fn drawn(seed: Int) -> (Text, Text) {
  var rng = random.new(seed)
  first = ["ld r0, [flags]", "ld r0, [flags]; cmp r0, 3", "dec [flags]"][rng.below(3)]
  body = routine(edit rng, "a", ["after", "halt"], "b")
  update = "{first}; {body} st [flags], r{1 + rng.below(2)}; after:"
  outer = routine(edit rng, "b", ["out", "halt"], "c")
  inner = routine(edit rng, "c", ["out", "halt"], none)
  (update, "{outer} ret; {inner} ret; out: ret; halt: jmp halt; irq0: inc [flags]; ret")
}

type Machine {
  registers: [u8; 16] = [0; 16],
  is_zero: Bool = false,
  carry: Int = 0,
  memory: Map<Int, u8> = Map(),
  frames: List<(Int, [u8; 16])> = [],
}

fn Machine.compute(edit self, operation: Operation, target: Int, source: Int) {
  own = Int(@registers[target])
  answer = match operation {
    :move => source
    :add => own + source
    :add_carry => own + source + @carry
    :subtract | :compare => own - source
    :subtract_carry => own - source - @carry
    :bit_and => own & source
    :bit_or => own | source
    :bit_xor => own ^ source
    :rotate_right => source / 2 + 128 * @carry + 256 * (source % 2)
  }

  if operation != :compare { @registers[target] = u8.wrap(answer) }
  if operation != :move { @is_zero = u8.wrap(answer) == 0 }
  if operation.writes_carry { @carry = Int(not 0 <= answer < 256) }
}

fn Machine.count(edit self, address: Int, step: u8) {
  edit byte = @memory.get_or_insert(address, 0)
  byte = byte +% step
  @is_zero = byte == 0
}

fn Machine.meets(self, condition: Condition) -> Bool {
  match condition {
    :always => true
    :zero => @is_zero
    :not_zero => not @is_zero
    :carry => @carry == 1
    :not_carry => @carry == 0
  }
}

// Returns what main stores first, if it soon stores anything. `other` holds 2 whenever it's
// touched.
fn stored(image: [u8], loaded: u8) -> u8? {
  var machine = Machine {}, at = Int(image.load_le16(0))
  machine.memory[0x10] = loaded
  for _ in 0..500 {
    instruction = isa.decode(image[at..]) else panic("it was assembled")
    at += instruction.size()
    machine.memory[0x11] = 2
    match instruction {
      :store(_, source) => return machine.registers[source]
      :load(target, operand) => machine.registers[target] = machine.memory[operand.address]
      :increment(address) => machine.count(address, 1)
      :decrement(address) => machine.count(address, 255)
      :compute(operation, target, :constant(number)) => machine.compute(operation, target, number)
      :compute(operation, target, :register(source)) =>
        machine.compute(operation, target, machine.registers[source])
      :jump(condition, target) => if machine.meets(condition) { at = target }
      :call(target) => {
        machine.frames.push((replace(edit at, target), machine.registers))
        machine.registers[8] = 0
      }
      :ret => {
        (back, saved) = try machine.frames.pop()
        (at, machine.registers[8]) = (back, saved[8])
      }
      :nop | :save | :restore | :enable(_) | :disable(_) => {}
    }
  }

  none
}

fn has_race(source: Str) -> Bool { not findings_in(firmware_of(source)).is_empty() }

// Returns whether what's stored was seen to depend on what was loaded.
fn check(seed: Int) -> Bool {
  (update, rest) = drawn(seed)
  exposed = "reset: ei 1; {update} ret; {rest}"
  image = image_of(exposed)
  values: List<u8> = [0, 1, 2, 3, 4, 7, 100, 128, 201, 255]
  depends = Set.of(values.filter_map(loaded => stored(image, loaded))).size > 1
  if depends { expect has_race(exposed) }

  // Each turn begins afresh, so nothing is carried over from the last.
  fresh = "mov r0, 0; mov r1, 0; mov r2, 0; sub r8, r8"
  expect not has_race("reset: di 1; {fresh}; {update} ei 1; jmp reset; {rest}")
  depends
}

test "an update is a race if what's stored can differ with what was loaded" (seed: Int) {
  _ = check(seed)
}

test "plenty of the random updates store something that does" {
  set_time_limit(120s)
  expect List.filled_by(5000, seed => check(seed)).count(depends => depends) > 250
}
