test "the encodings in PROCESSOR.md" {
  expect decode([0x01]) == :nop and decode([0x02]) == :ret
  expect decode([0x03]) == :save and decode([0x04]) == :restore
  expect decode([0x05, 0x81]) == :enable(0x81) and decode([0x06, 0x81]) == :disable(0x81)
  expect decode([0x07, 0x34, 0x12]) == :call(0x1234)
  expect decode([0x08, 0x34, 0x12]) == :increment(0x1234)
  expect decode([0x09, 0x34, 0x12]) == :decrement(0x1234)
  expect decode([0x12, 0x34, 0x12]) == :jump(:not_zero, 0x1234)
  expect decode([0x22, 0x3f]) == :compute(:add_carry, 3, :register(15))
  expect decode([0x38, 0x03, 0xff]) == :compute(:compare, 3, :constant(255))
  expect decode([0x49, 0x34, 0x12]) == :load(9, Operand { address: 0x1234 })
  expect decode([0x59, 0x34, 0x12]) == :store(Operand { address: 0x1234 }, 9)
  expect decode([0x69, 0x34, 0x12, 0x02]) == :load(9, Operand { address: 0x1234, index: 2 })
  expect decode([0x79, 0x34, 0x12, 0x02]) == :store(Operand { address: 0x1234, index: 2 }, 9)
}

test "zeroed or erased memory, and the gaps among the opcodes, are illegal" {
  expect decode([each(0x00, 0xff, 0x0a, 0x15, 0x2a, 0x3a, 0x80), 0, 0, 0]) is none
}

test "there's no register after r15" {
  expect decode([0x30, 16, 0]) is none
  expect decode([0x60, 0, 0, 16]) is none
}

test "an instruction that's cut short is refused" (instruction: Instruction) {
  bytes = encode(instruction)
  for size in 0..bytes.size { expect decode(bytes[..size]) is none }
}

test "each instruction has only one encoding" (operands: [u8; 3]) {
  for opcode in 0..256 {
    bytes = [u8(opcode), operands[0], operands[1], operands[2]]
    if decode(bytes) is some(instruction) { expect bytes.starts_with(encode(instruction)) }
  }
}

test "a word says what the decoder does" (operands: [u8; 3]) {
  for opcode in 0..256 {
    bytes = [u8(opcode), operands[0], operands[1], operands[2]]
    word = Word { bits: bytes.load_le32(0) }
    for room in 0..=4 {
      expect word.is_legal(room) == (decode(bytes[..room]) is not none)
    }

    instruction = decode(bytes) else continue
    expect word.form().size == instruction.size()
    expect word.is_call() == (instruction == :call(word.address()))
    is_indexed = instruction is :load(_, operand) | :store(operand, _) and operand.index is not none
    expect word.is_indexed() == is_indexed
  }
}
