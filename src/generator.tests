// Makes random firmware, and remembers which of its instructions were meant as sequences. So a test
// knows the right answer without sharing the checker's way of recognizing them.
import random { Rng }
import ./conflicts { Kind }
import ./isa { Instruction, Operand, Register }

pub const map_text = "ticks 0x10 2\nspeed 0x12 2\nflags 0x14 1\nstate 0x15 1"

const words = [u16(0x10), 0x12]
const bytes = [u16(0x14), 0x15]
const handler_count = 4
const subroutine_count = 4

// `first` and `last` are positions in the code. Each is an access, or a call of an accessor.
pub data Intent { kind: Kind, variable: u16, first: Int, last: Int }

// Jumps and calls have positions as their targets, and not addresses.
pub data Program {
  code: List<Instruction> = [],
  entries: List<Int> = [],     // There's one for each line, and then main's.
  priorities: List<Int> = [],  // These are in the same order.
  intents: List<Intent> = [],
}

type Writer {
  rng: Rng,
  program: Program = Program {},
  subroutines: List<u16> = [],
  accessors: Map<u16, (u16, u16)> = Map(),  // Each one-byte variable has a getter and a setter.
}

pub fn generate(seed: Int) -> Program {
  var writer = Writer { rng: random.new(seed) }
  for address in bytes {
    getter = writer.accessor(:load(0, Operand { address }))
    writer.accessors[address] = (getter, writer.accessor(:store(Operand { address }, 0)))
  }

  for _ in 0..subroutine_count { writer.subroutines.push(writer.routine(3)) }
  for _ in 0..handler_count {
    writer.program.entries.push(writer.routine(3))
    writer.program.priorities.push(1 + writer.rng.below(3))
  }

  start = writer.here()
  writer.add(:enable(u8(writer.rng.below(1 << handler_count))))
  writer.block(12, false)
  writer.add(:jump(:always, start))
  writer.program.entries.push(start)
  writer.program.priorities.push(0)
  writer.program
}

fn Writer.here(self) -> u16 { u16(@program.code.size) }

fn Writer.add(edit self, instruction: Instruction) { @program.code.push(instruction) }

fn Writer.routine(edit self, length: Int) -> u16 {
  entry = @here()
  @block(length, false)
  @add(:ret)
  entry
}

fn Writer.accessor(edit self, access: Instruction) -> u16 {
  entry = @here()
  if @rng.chance(0.5) { @change_lines() }
  @add(access)
  if @rng.chance(0.5) { @change_lines() }
  @add(:ret)
  entry
}

fn Writer.change_lines(edit self) {
  lines = u8(@rng.below(1 << handler_count))
  @add(match @rng.below(6) {
    0 => :save
    1 => :restore
    2 => :enable(lines & u8(@rng.below(1 << handler_count)))
    3 => :disable(lines)
    4 => :disable(0xff)
    else => :enable(u8(1) << @rng.below(handler_count))
  })
}

fn Writer.block(edit self, length: Int, is_in_sequence: Bool) {
  for _ in 0..@rng.below(length + 1) {
    match @rng.below(if is_in_sequence { 7 } else { 10 }) {
      0..=2 => @change_lines()
      3 | 4 => if @rng.choice(@subroutines) is some(target) { @add(:call(target)) }
      5 => {
        jump = @here()
        @add(:nop)
        @block(2, is_in_sequence)
        @program.code[jump] = :jump(:zero, @here())
      }
      6 => {
        top = @here()
        @block(2, is_in_sequence)
        @add(:jump(:carry, top))
      }
      7 | 8 => @multi_byte()
      else => @update()
    }
  }
}

fn Writer.multi_byte(edit self) {
  variable = words[@rng.below(2)]
  kind: Kind = if @rng.chance(0.6) { :multi_byte_read } else { :multi_byte_write }
  first = @here()
  for index, offset in if @rng.chance(0.5) { [u16(0), 1] } else { [u16(1), 0] } {
    if index == 1 { @block(2, true) }
    operand = Operand { address: variable + offset }
    @add(if kind is :multi_byte_read { :load(6, operand) } else { :store(operand, 7) })
  }

  @program.intents.push(Intent { kind, variable, first, last: @here() - 1 })
}

// The value waits in a local register, or in a temporary that no other sequence uses.
fn Writer.update(edit self) {
  variable = bytes[@rng.below(2)]
  (getter, setter) = @accessors.get(variable) else panic("the accessors are written first")
  first = @here()
  @add(if @rng.chance(0.5) { :call(getter) } else { :load(0, Operand { address: variable }) })
  temporary = Operand { address: 0x100 + first }
  local: Register = 8
  is_parked = @rng.chance(0.5)
  @add(if is_parked { :store(temporary, 0) } else { :compute(:move, local, :register(0)) })
  @block(2, true)
  @add(if is_parked { :load(0, temporary) } else { :compute(:move, 0, :register(local)) })
  @add(:compute(:bit_or, 0, :constant(1)))
  @add(if @rng.chance(0.5) { :call(setter) } else { :store(Operand { address: variable }, 0) })
  @program.intents.push(Intent { kind: :read_modify_write, variable, first, last: @here() - 1 })
}

// Returns the address of each position.
pub fn Program.addresses(self) -> List<u16> {
  var addresses = List<u16>(), next = isa.vector_table_size
  for instruction in @code {
    addresses.push(u16(next))
    next += instruction.size()
  }

  addresses
}

pub fn Program.image(self) -> List<u8> {
  addresses = @addresses()
  var image = List<u8>()
  image.put_le16(addresses[@entries[handler_count]])
  for line in 0..isa.line_count {
    image.put_le16(if line < handler_count { addresses[@entries[line]] } else { 0 })
  }

  for instruction in @code {
    image.append(isa.encode(match instruction {
      :call(target) => :call(addresses[target])
      :jump(condition, target) => :jump(condition, addresses[target])
      else => instruction
    }))
  }

  image
}

pub fn Program.priorities_text(self) -> Text {
  List.filled_by(handler_count, line => "h{line} {line} {@priorities[line]}").join("\n")
}
