// The processor's instructions, and how they're encoded. PROCESSOR.md says what each one does.

// No image can crash the decoder.
must not panic

pub const max_image_size = 0x10000
pub const line_count = 8

// An image begins with the addresses of the reset code and of each interrupt line's handler.
pub const vector_table_size = 2 * (1 + line_count)

pub type Address = u16
pub type Register = u8 where it < 16
pub type Line = Int where 0 <= it < line_count

// A set of interrupt lines, with line n in bit n, as in the processor's enable register.
pub type Lines = u8

pub fn only(line: Line) -> Lines { u8(1) << line }

pub fn includes(lines: Lines, line: Line) -> Bool { lines & only(line) != 0 }

pub table Operation | mnemonic: Str | reads_target: Bool | reads_carry: Bool | writes_carry: Bool {
  move              | "mov"         | false              | false             | false
  add               | "add"         | true               | false             | true
  add_carry         | "adc"         | true               | true              | true
  subtract          | "sub"         | true               | false             | true
  subtract_carry    | "sbc"         | true               | true              | true
  bit_and           | "and"         | true               | false             | false
  bit_or            | "or"          | true               | false             | false
  bit_xor           | "xor"         | true               | false             | false
  compare           | "cmp"         | true               | false             | true
  rotate_right      | "ror"         | false              | true              | true
}

pub table Condition | mnemonic: Str {
  always            | "jmp"
  zero              | "jz"
  not_zero          | "jnz"
  carry             | "jc"
  not_carry         | "jnc"
}

pub type Source = register(Register) | constant(u8)

// A place in data memory: an address, plus the value of the index register if there is one.
pub data Operand { address: Address, index: Register? = none }

pub type Instruction =
  | nop
  | ret
  | save
  | restore
  | enable(Lines)
  | disable(Lines)
  | call(Address)
  | increment(Address)
  | decrement(Address)
  | jump(Condition, Address)
  | compute(Operation, Register, Source)
  | load(Register, Operand)
  | store(Operand, Register)

pub fn Instruction.size(self) -> Size {
  match self {
    :nop | :ret | :save | :restore => 1
    :enable(_) | :disable(_) | :compute(_, _, :register(_)) => 2
    :compute(_, _, :constant(_)) => 3
    :call(_) | :increment(_) | :decrement(_) | :jump(_, _) => 3
    :load(_, operand) | :store(operand, _) => if operand.index is none { 3 } else { 4 }
  }
}

// What one call holds of the interrupt lines.
pub data Switches { register: Lines, slot: Lines }

// This is PROCESSOR.md's rule for any instruction but a call, which the claims are measured by.
pub spec fn Switches.after(self, instruction: Instruction) -> Switches {
  match instruction {
    :enable(lines) => Switches { ..self, register: @register | lines }
    :disable(lines) => Switches { ..self, register: @register & ~lines }
    :save => Switches { ..self, slot: @register }
    :restore => Switches { ..self, register: @slot }
    else => self
  }
}

// Returns the instruction that the bytes begin with, or none if it's illegal or cut short.
pub fn decode(bytes: [u8]) -> Instruction? {
  claim if result is some(instruction) { instruction.size() <= bytes.size }

  opcode = try bytes.get(0)
  low = opcode % 16
  match opcode {
    0x01 => :nop
    0x02 => :ret
    0x03 => :save
    0x04 => :restore
    0x05 => :enable(try bytes.get(1))
    0x06 => :disable(try bytes.get(1))
    0x07 => :call(try bytes.le16(1))
    0x08 => :increment(try bytes.le16(1))
    0x09 => :decrement(try bytes.le16(1))
    0x10..=0x1f => :jump(try Condition.all.get(low), try bytes.le16(1))
    0x20..=0x2f => {
      registers = try bytes.get(1)
      :compute(try Operation.all.get(low), registers / 16, :register(registers % 16))
    }
    0x30..=0x3f => {
      target = try Register.of(try bytes.get(1))
      :compute(try Operation.all.get(low), target, :constant(try bytes.get(2)))
    }
    0x40..=0x4f => :load(low, Operand { address: try bytes.le16(1) })
    0x50..=0x5f => :store(Operand { address: try bytes.le16(1) }, low)
    0x60..=0x6f => :load(low, try decode_indexed(bytes))
    0x70..=0x7f => :store(try decode_indexed(bytes), low)
    else => none
  }
}

fn decode_indexed(bytes: [u8]) -> Operand? {
  index = try Register.of(try bytes.get(3))
  Operand { address: try bytes.le16(1), index }
}

// Four bytes of an image, from the start of an instruction. A pass over every instruction reads
// what it needs from these, since `decode` takes a branch that can't be predicted.
pub data Word { bits: u32 }

pub fn Word.opcode(self) -> u8 { u8.wrap(@bits) }

// Returns the target of a jump or a call, or the address that an access names.
pub fn Word.address(self) -> Address { u16.wrap(@bits >> 8) }

// Returns the lines that an `ei` or a `di` names.
pub fn Word.lines(self) -> Lines { u8.wrap(@bits >> 8) }

pub const save_opcode = 0x03
pub const restore_opcode = 0x04
pub const enable_opcode = 0x05
pub const disable_opcode = 0x06

// Whether it changes the enable register or the save slot.
pub fn Word.is_switch(self) -> Bool { save_opcode <= @opcode() <= disable_opcode }

pub fn Word.may_enable(self) -> Bool { @opcode() == enable_opcode or @opcode() == restore_opcode }

pub fn Word.is_jump(self) -> Bool { @opcode() / 16 == 1 }

pub fn Word.is_call(self) -> Bool { @opcode() == 0x07 }

pub fn Word.is_indexed(self) -> Bool { @opcode() >= 0x60 }

// Returns the register that a load or a store moves.
pub fn Word.register(self) -> Register { @opcode() % 16 }

pub fn Word.index(self) -> Register? {
  if @is_indexed() { u8(@bits >> 24) % 16 } else { none }
}

// What an opcode says by itself. An illegal one has a size of 0.
pub data Form {
  zeros: u32 = 0,  // These bits of the word have to be zero.
  size: u8 = 0,
  is_straight: Bool = false,  // It isn't a jump, a call or a return.
  reads: Bool = false,
  writes: Bool = false,
}

const forms = List.filled_by(256, opcode => form_of(u8.wrap(opcode)))

fn form_of(opcode: u8) -> Form {
  instruction = decode([opcode, 0, 0, 0]) else return Form {}
  Form {
    zeros: match opcode {
      0x30..=0x3f => 0xf000
      0x60..=0x7f => 0xf000_0000
      else => 0
    },
    size: u8.wrap(instruction.size()),
    is_straight: instruction is not :ret | :call(_) | :jump(_, _),
    reads: instruction is :load(_, _) | :increment(_) | :decrement(_),
    writes: instruction is :store(_, _) | :increment(_) | :decrement(_),
  }
}

pub fn Word.form(self) -> Form { forms[@opcode()] }

// `room` is how many bytes are left in the image.
pub fn Word.is_legal(self, room: Int) -> Bool {
  0 < @form().size <= room and @bits & @form().zeros == 0
}

// Whether all that's read from a word is true of the instruction.
pub spec fn Word.describes(self, instruction: Instruction) -> Bool {
  has_operands = match instruction {
    :enable(lines) | :disable(lines) => @lines() == lines
    :call(address) | :jump(_, address) | :increment(address) | :decrement(address) => {
      @address() == address and @index() is none
    }
    :load(register, operand) | :store(operand, register) => {
      @register() == register and @address() == operand.address and @index() == operand.index
    }
    :nop | :ret | :save | :restore | :compute(_, _, _) => @index() is none
  }

  has_operands
    and @is_indexed() == (@index() is not none)
    and (@opcode() == save_opcode) == (instruction is :save)
    and (@opcode() == restore_opcode) == (instruction is :restore)
    and (@opcode() == enable_opcode) == (instruction is :enable(_))
    and (@opcode() == disable_opcode) == (instruction is :disable(_))
    and @is_switch() == (instruction is :save | :restore | :enable(_) | :disable(_))
    and @may_enable() == (instruction is :restore | :enable(_))
    and @is_jump() == (instruction is :jump(_, _))
    and @is_call() == (instruction is :call(_))
    and @form().size == instruction.size()
    and @form().is_straight == (instruction is not :ret | :call(_) | :jump(_, _))
    and @form().reads == (instruction is :load(_, _) | :increment(_) | :decrement(_))
    and @form().writes == (instruction is :store(_, _) | :increment(_) | :decrement(_))
}

pub proof fn words_agree_with_decoder(bytes: [u8], room: Int) {
  require 4 <= bytes.size, 0 <= room <= bytes.size

  spec word = Word { bits: bytes.load_le32(0) }
  claim word.is_legal(room) == (decode(bytes[..room]) is not none)
  claim if decode(bytes) is some(instruction) { word.describes(instruction) }
}

pub fn encode(instruction: Instruction) -> List<u8> {
  claim result.size == instruction.size()
  claim decode(result) == instruction

  match instruction {
    :nop => [0x01]
    :ret => [0x02]
    :save => [0x03]
    :restore => [0x04]
    :enable(lines) => [0x05, lines]
    :disable(lines) => [0x06, lines]
    :call(target) => with_address(0x07, target)
    :increment(address) => with_address(0x08, address)
    :decrement(address) => with_address(0x09, address)
    :jump(condition, target) => with_address(0x10 + u8(Int(condition)), target)
    :compute(operation, target, :register(source)) => [
      0x20 + u8(Int(operation)),
      16 * target + source,
    ]
    :compute(operation, target, :constant(value)) => [0x30 + u8(Int(operation)), target, value]
    :load(register, operand) => with_operand(0x40 + register, operand)
    :store(operand, register) => with_operand(0x50 + register, operand)
  }
}

fn with_address(opcode: u8, address: Address) -> List<u8> {
  [opcode, u8(address % 256), u8(address / 256)]
}

fn with_operand(opcode: u8, operand: Operand) -> List<u8> {
  require opcode < 0x60

  index = operand.index else return with_address(opcode, operand.address)
  with_address(opcode + 0x20, operand.address) + [index]
}

pub fn address_text(address: Int) -> Text { "0x{address.hex(4)}" }
