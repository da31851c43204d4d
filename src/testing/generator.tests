// Makes random firmware, and remembers which of its instructions were meant as sequences. So a test
// knows the right answer without sharing the checker's way of recognizing them.
import random { Rng }
import ../inputs/isa { Instruction, Operand, Operation, Register }
import ../races/conflicts { Kind }
import ./sketches { Sample }
import ./wiring { Wiring }

const subroutine_count = 4
const element_index: Register = 9  // It's local, so no call changes it.

// An image can't always say which access a lone byte belongs to, and an access that stops early
// leaves one. So a value that has them keeps to the shapes for which NOTES.md leaves no doubt.
pub type Habit =
  | any_shape    // Each access is whole, in any shape.
  | stops_early  // Each is a straight run, which a branch may leave after any byte.
  | polled       // Each is a straight run after a `di`, and the first byte is also touched alone.

pub data Shape { name: Text, address: Int, size: Int, count: Int = 1, habit: Habit = :any_shape }

// A program has few variables, so that its sequences often compete.
fn draw_shapes(edit rng: Rng) -> List<Shape> {
  var shapes: List<Shape> = [
    Shape { name: "flags", address: 0x10, size: 1 },
    Shape { name: "queue", address: 0x11, size: 1, count: rng.between(1, 3) },
    Shape { name: "ticks", address: 0x14, size: 2 },
    Shape { name: "total", address: 0x16, size: rng.between(3, 6) },
    Shape { name: "table", address: 0x1c, size: rng.between(2, 3), count: rng.between(1, 3) },
    Shape { name: "limit", address: 0x28, size: rng.between(2, 4), habit: :stops_early },
    Shape { name: "clock", address: 0x2c, size: rng.between(2, 4), habit: :polled },
  ]

  // The checker keeps a set of bytes in other ways beyond 31 of them, and beyond 64.
  size = [8, 31, 32, 33, 64, 65][rng.below(6)]
  if rng.chance(0.1) { shapes.push(Shape { name: "record", address: 0x30, size }) }
  shapes
}

// A read-modify-write, or the way from one byte of a multi-byte access to the next. The lists hold
// positions in the code. A path goes from one of `firsts` to one of `lasts`, each of which is an
// access or a call of an accessor.
pub data Intent {
  kind: Kind,
  variable: Shape,
  element: Int?,  // This is none if the access is indexed.
  firsts: List<Int>,
  lasts: List<Int>,
  stretch: List<Int>,
  exit: Int? = none,      // A loop's access is over once the code gets here.
  calls: List<Int> = [],  // If it's inside an accessor, these are the calls of that.
}

// Jumps and calls have positions as their targets, and not addresses.
pub data Program {
  shapes: List<Shape>,
  code: List<Instruction> = [],
  wired: Wiring,
  reset: Int = 0,
  vectors: Map<Int, Int> = Map(),  // where each line's handler begins
  intents: List<Intent> = [],
}

type Writer {
  rng: Rng,
  indexing: Rng,  // This picks the shapes of indexed accesses.
  program: Program,
  subroutines: List<List<u16>> = [],  // the entries of those that have been written

  // The subroutines from this one on may have a copying loop or a lone byte, or call one that
  // does. No sequence calls them, since those would pair with a byte of any access around it.
  first_copier: Int,
  recursion_chance: F64,
  early_calls: List<(u16, Int)> = [],  // the calls that come before their subroutines are written
  accessors: Map<Accessor, List<Int>> = Map(),  // the calls of each
}

// A subroutine with no branches, which makes some of an access. Its plan has no bytes.
data Accessor { plan: Plan, accesses: List<Instruction> }

pub fn generate(seed: Int) -> Program {
  var rng = random.new(seed)
  shapes = draw_shapes(edit rng)
  first_copier = rng.below(subroutine_count + 1)
  recursion_chance = [0.0, 0.2, 0.6][rng.below(3)]
  program = Program { shapes, wired: wiring.drawn(seed) }
  var writer = Writer { rng, indexing: random.new(~seed), program, first_copier, recursion_chance }
  for _ in 0..subroutine_count {
    entries: List<u16> = if writer.rng.chance(0.2) {
      writer.shared_tail()
    } else {
      [writer.routine(3)]
    }

    writer.subroutines.push(entries)
  }

  for (call, number) in writer.early_calls {
    writer.program.code[call] = :call(writer.subroutines[number][0])
  }

  for handler in copy writer.program.wired.handlers {
    entry = writer.routine(3)
    writer.program.vectors[handler.line] = entry
  }

  start = writer.here()
  writer.program.reset = start
  writer.add(:enable(writer.lines()))
  writer.block(12, false)
  writer.add(:jump(:always, start))
  for accessor, calls in copy writer.accessors { writer.accessor(accessor, calls) }
  writer.program
}

fn Writer.here(self) -> u16 { u16(@program.code.size) }

fn Writer.add(edit self, instruction: Instruction) { @program.code.push(instruction) }

fn Writer.routine(edit self, length: Int) -> u16 {
  entry = @here()
  @block(length, false)
  @add(:ret)
  entry
}

fn Writer.accessor(edit self, accessor: Accessor, calls: [Int]) {
  for call in calls { @program.code[call] = :call(@here()) }
  var previous: Int? = none
  for access in accessor.accesses {
    if @rng.chance(0.5) { @change_lines() }
    if replace(edit previous, Int(@here())) is some(first) {
      gap = accessor.plan.intent([first], [@here()], positions(first, @here() + 1))
      @program.intents.push(Intent { ..gap, calls })
    }

    @add(access)
  }

  if @rng.chance(0.5) { @change_lines() }
  @add(:ret)
}

fn Writer.call_accessor(edit self, plan: Plan, accesses: [Instruction]) {
  accessor = Accessor { plan: Plan { ..plan, bytes: [] }, accesses }
  @accessors.get_or_insert(accessor, []).push(@here())
  @add(:nop)
}

// Makes the access on the spot, or by calling its accessor.
fn Writer.access(edit self, plan: Plan, access: Instruction, call_chance: F64) {
  if @rng.chance(call_chance) { @call_accessor(plan, [access]) } else { @add(access) }
}

fn Writer.lines(edit self) -> u8 { @program.wired.some_lines(edit @rng) }

fn Writer.change_lines(edit self) {
  lines = @lines()
  @add(match @rng.below(6) {
    0 => :save
    1 => :restore
    2 => :enable(lines & @lines())
    3 => :disable(lines)
    4 => :disable(0xff)
    else => :enable(@program.wired.banks[@rng.below(@program.wired.banks.size)])
  })
}

fn Writer.block(edit self, length: Int, is_in_sequence: Bool) {
  for _ in 0..@rng.below(length + 1) {
    match @rng.below(if is_in_sequence { 7 } else { 11 }) {
      0..=2 => @change_lines()
      3 | 4 => @call(is_in_sequence)
      5 => {
        jump = @here()
        @add(:nop)
        @block(2, is_in_sequence)
        @program.code[jump] = :jump(:zero, @here())
      }
      6 => {
        top = @here()
        @block(2, is_in_sequence)
        @add(:jump(:carry, top))
      }
      7 | 8 => @multi_byte()
      9 => if @may_copy() { @piecemeal() }
      else => @update()
    }
  }
}

fn Writer.may_copy(self) -> Bool { @subroutines.size >= @first_copier }

fn Writer.may_recur(self) -> Bool {
  @recursion_chance > 0.0 and @subroutines.size < subroutine_count
}

// A call that might be recursive has a branch around it, so that every call can return.
fn Writer.call(edit self, is_in_sequence: Bool) {
  end = if @may_copy() and not is_in_sequence { subroutine_count } else { @first_copier }
  written = @subroutines.size
  if written < end and @rng.chance(@recursion_chance) {
    @add(:jump(:zero, @here() + 2))
    @early_calls.push((@here(), @rng.between(written, end - 1)))
    @add(:nop)
  } else if @rng.choice(@subroutines.first_items(end).flatten()) is some(entry) {
    @add(:call(entry))
  }
}

fn touch(kind: Kind, operand: Operand) -> Instruction {
  if kind is :multi_byte_read { :load(6, operand) } else { :store(operand, 7) }
}

fn positions(first: Int, end: Int) -> List<Int> { List.filled_by(end - first, n => first + n) }

// An access that's still to be written, with its bytes in the order that they come.
data Plan { kind: Kind, variable: Shape, element: Int?, bytes: List<Int> }

fn Writer.plan(edit self, kind: Kind) -> Plan {
  fitting = @program.shapes.filter(shape => (shape.size == 1) == (kind is :read_modify_write))
  variable = fitting[@rng.below(fitting.size)]
  is_indexed = variable.count > 1 and @rng.chance(0.3)
  element: Int? = if is_indexed { none } else { @rng.below(variable.count) }
  var order = positions(0, variable.size)
  @rng.shuffle(edit order)
  Plan { kind, variable, element, bytes: order }
}

fn Writer.multi_byte_plan(edit self) -> Plan {
  @plan(if @rng.chance(0.6) { :multi_byte_read } else { :multi_byte_write })
}

fn Plan.operand(self, byte: Int) -> Operand {
  address = u16(@variable.address + @variable.size * (@element else 0) + byte)
  Operand { address, index: if @element is none { element_index } else { none } }
}

// An indexed element is only a whole access in one routine.
fn Plan.can_spread(self) -> Bool { @element is not none and @variable.habit is :any_shape }

fn Plan.intent(self, firsts: [Int], lasts: [Int], stretch: [Int]) -> Intent {
  Intent { kind: @kind, variable: @variable, element: @element, firsts, lasts, stretch }
}

// The ways out of the byte that an access touched last, as far as they've been written.
data Lead { firsts: List<Int>, stretch: List<Int> }

// Touches some of a plan's bytes, each in a shape of its own. The first follows each of `earlier`.
// An accessor takes at most `max_taken` of them.
fn Writer.touch_bytes(
  edit self,
  plan: Plan,
  some_bytes: [Int],
  earlier: [Lead],
  max_taken: Int,
) -> List<Lead> {
  var leads = copy earlier, left = some_bytes.map(byte => touch(plan.kind, plan.operand(byte)))
  while left.pop() is some(access) {
    start = @here()
    if not leads.is_empty() { @block(2, true) }
    var touches: List<Int> = [@here()]
    var stretch = positions(start, @here() + 1)
    forks = if plan.can_spread() {
      @rng.chance(0.25)
    } else {
      plan.element is none and @indexing.chance(0.4)
    }

    if forks {
      fork = @here()
      for instruction in [:jump(:zero, fork + 3), access, :jump(:always, fork + 4), access] {
        @add(instruction)
      }

      touches = [fork + 1, fork + 3]
      stretch.extend(touches)
    } else if plan.can_spread() and @rng.chance(0.4) {
      others = left.split_off(left.size - @rng.below(min(max_taken, left.size + 1)))
      @call_accessor(plan, [access] + others)
    } else {
      @add(access)
    }

    for lead in leads {
      @program.intents.push(plan.intent(lead.firsts, touches, lead.stretch + stretch))
    }

    leads = [Lead { firsts: touches, stretch: positions(touches[0], @here()) }]
  }

  leads
}

fn Writer.multi_byte(edit self) {
  plan = @multi_byte_plan()
  if plan.variable.habit is :stops_early { return @stopping_run(plan) }
  if plan.variable.habit is :polled { @add(:disable(@lines())) }
  if plan.element is none and @indexing.chance(0.4) { return @stepping_run(plan) }
  _ = @touch_bytes(plan, plan.bytes, [], max_taken: min(plan.bytes.size - 1, 4))
}

// Each byte is picked partly by its address and partly by the index, or by the index alone.
fn Writer.stepping_run(edit self, plan: Plan) {
  is_by_index = @indexing.chance(0.5)
  var last: (Int, Int)? = none
  for byte in plan.bytes {
    var named = if is_by_index { 0 } else { byte }
    if last is some((first, shift)) {
      @block(2, true)
      if not is_by_index {
        named = @indexing.below(plan.variable.size * plan.variable.count)
      }

      step = byte - named - shift
      (operation, amount) = if @indexing.chance(0.5) {
        (Operation.add, step)
      } else {
        (Operation.subtract, -step)
      }

      @add(:compute(operation, element_index, :constant(u8.wrap(amount))))
      @program.intents.push(plan.intent([first], [@here()], positions(first, @here() + 1)))
    }

    last = (Int(@here()), byte - named)
    @add(touch(plan.kind, plan.operand(named)))
  }
}

// This is a comparison that stops at the first byte that differs, a write that may leave some bytes
// alone, or an increment that stops when there's no carry.
fn Writer.stopping_run(edit self, plan: Plan) {
  is_increment = @rng.chance(0.4)
  var touches = List<Int>(), stops = List<Int>()
  for byte in plan.bytes {
    if not touches.is_empty() {
      @block(1, true)
      stops.push(@here())
      @add(:nop)
      @block(1, true)
    }

    touches.push(@here())
    operand = plan.operand(byte)
    @add(if is_increment { :increment(operand.address) } else { touch(plan.kind, operand) })
  }

  for stop in stops { @program.code[stop] = :jump(:not_zero, @here()) }
  for index in 1..touches.size {
    (first, last) = (touches[index - 1], touches[index])
    gap = Intent { ..plan.intent([first], [last], positions(first, last + 1)), exit: Int(@here()) }
    for kind in [Kind.multi_byte_read, :multi_byte_write] {
      if is_increment or kind == plan.kind { @program.intents.push(Intent { ..gap, kind }) }
    }
  }
}

// Two subroutines each begin an access in their own way, and jump to the code that finishes it.
fn Writer.shared_tail(edit self) -> List<u16> {
  var plan = @multi_byte_plan(), entries = List<u16>(), jumps = List<Int>(), leads = List<Lead>()
  while not plan.can_spread() { plan = @multi_byte_plan() }
  split = 1 + @rng.below(plan.bytes.size - 1)
  for _ in 0..2 {
    entries.push(@here())
    @block(2, false)
    @rng.shuffle(edit plan.bytes[..split])
    for lead in @touch_bytes(plan, plan.bytes[..split], [], max_taken: 1) {
      leads.push(Lead { ..lead, stretch: lead.stretch + [Int(@here())] })
    }

    jumps.push(@here())
    @add(:nop)
  }

  for jump in jumps { @program.code[jump] = :jump(:always, @here()) }
  _ = @touch_bytes(plan, plan.bytes[split..], leads, max_taken: 1)
  _ = @routine(2)
  entries
}

// Touches a value a byte at a time, if its habit allows that.
fn Writer.piecemeal(edit self) {
  plan = @multi_byte_plan()
  match plan.variable.habit {
    :any_shape => @copying_loop(plan)
    :polled => @lone_byte(plan)
    :stops_early => {}
  }
}

// It's in a subroutine, or in a loop that waits for it to change. Either way it's in no sequence.
fn Writer.lone_byte(edit self, plan: Plan) {
  access = touch(plan.kind, plan.operand(0))
  if @rng.chance(0.5) { return @call_accessor(plan, [access]) }
  fork = @here()
  for instruction in [:jump(:zero, fork + 3), access, :jump(:carry, fork + 1)] { @add(instruction) }
}

// The loop is tested at its top or at its bottom.
fn Writer.copying_loop(edit self, plan: Plan) {
  @add(:compute(:move, 1, :constant(0)))
  top = @here()
  is_tested_first = @rng.chance(0.5)
  if is_tested_first { @add(:nop) }
  @block(2, true)
  access = Int(@here())
  @add(touch(plan.kind, Operand { address: u16(plan.variable.address), index: 1 }))
  @block(2, true)
  @add(:jump(if is_tested_first { :always } else { :not_zero }, top))
  if is_tested_first { @program.code[top] = :jump(:zero, @here()) }
  turn = plan.intent([access], [access], positions(top, @here()))
  @program.intents.push(Intent { ..turn, element: none, exit: Int(@here()) })
}

// The value waits in a local register, or in a temporary that no other sequence uses. Recursion
// would overwrite a temporary.
fn Writer.update(edit self) {
  plan = @plan(:read_modify_write)
  first = @here()
  @access(plan, :load(0, plan.operand(0)), 0.5)
  temporary = Operand { address: 0x100 + first }
  local: Register = 8
  is_parked = not @may_recur() and @rng.chance(0.5)
  @add(if is_parked { :store(temporary, 0) } else { :compute(:move, local, :register(0)) })
  @block(2, true)
  @add(if is_parked { :load(0, temporary) } else { :compute(:move, 0, :register(local)) })
  @add(:compute(:bit_or, 0, :constant(1)))
  @access(plan, :store(plan.operand(0), 0), 0.5)
  @program.intents.push(plan.intent([first], [@here() - 1], positions(first, @here())))
}

pub fn Program.sample(self) -> Sample {
  Sample { image: @image(), map: @map_text(), priorities: @wired.text() }
}

pub fn Program.map_text(self) -> Text {
  @shapes.map(shape => "{shape.name} {shape.address} {shape.size} {shape.count}").join("\n")
}

// Returns the address of each position.
fn Program.addresses(self) -> List<u16> {
  var addresses = List<u16>(), next = isa.vector_table_size
  for instruction in @code {
    addresses.push(u16(next))
    next += instruction.size()
  }

  addresses
}

pub fn Program.image(self) -> List<u8> {
  addresses = @addresses()
  var image = List<u8>()
  image.put_le16(addresses[@reset])
  for line in 0..isa.line_count {
    image.put_le16(@vectors.get(line).map(entry => addresses[entry]) else 0)
  }

  for instruction in @code {
    image.append(isa.encode(match instruction {
      :call(target) => :call(addresses[target])
      :jump(condition, target) => :jump(condition, addresses[target])
      else => instruction
    }))
  }

  image
}

// Returns the intents with addresses in place of positions.
pub fn Program.placed_intents(self) -> List<Intent> {
  addresses = @addresses().map(address => Int(address))
  @intents.map(intent => Intent {
    ..intent,
    firsts: intent.firsts.map(position => addresses[position]),
    lasts: intent.lasts.map(position => addresses[position]),
    stretch: intent.stretch.map(position => addresses[position]),
    calls: intent.calls.map(position => addresses[position]),
    exit: intent.exit.map(position => addresses[position]),
  })
}
