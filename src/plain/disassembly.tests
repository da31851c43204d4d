// Writes an instruction as the assembler reads it. The plain report uses this, so comparing the two
// reports checks the command's own, quicker way, which is Wording.add_instruction.
import /src/inputs/assembly
import /src/inputs/isa { Instruction, Operand }
import /src/inputs/variables { VariableMap }

pub fn instruction_text(instruction: Instruction, map: VariableMap) -> Text {
  match instruction {
    :nop => "nop"
    :ret => "ret"
    :save => "save"
    :restore => "restore"
    :enable(lines) => "ei 0x{lines.hex(2)}"
    :disable(lines) => "di 0x{lines.hex(2)}"
    :call(target) => "call {isa.address_text(target)}"
    :increment(address) => "inc {operand_text(Operand { address }, map)}"
    :decrement(address) => "dec {operand_text(Operand { address }, map)}"
    :jump(condition, target) => "{condition.mnemonic} {isa.address_text(target)}"
    :compute(operation, target, :register(source)) => "{operation.mnemonic} r{target}, r{source}"
    :compute(operation, target, :constant(value)) => "{operation.mnemonic} r{target}, {value}"
    :load(register, operand) => "ld r{register}, {operand_text(operand, map)}"
    :store(operand, register) => "st {operand_text(operand, map)}, r{register}"
  }
}

// Writes an operand as the assembler reads it, as in [samples+1+r2].
fn operand_text(operand: Operand, map: VariableMap) -> Text {
  variable = map.at(operand.address)
  var text = "[{map.name(variable)}"
  if operand.address > variable.address { text.add("+{operand.address - variable.address}") }
  if operand.index is some(index) { text.add("+r{index}") }
  text + "]"
}

test "an instruction's text assembles to that instruction" (instruction: Instruction) {
  map = variables.parse("ticks 0x100 2\nr1 0x102 2 4")
  image = assembly.assemble("reset: {instruction_text(instruction, map)}", map)
  expect isa.decode(image[isa.vector_table_size..]) == instruction
}

test "operands are written with their variables' names" {
  map = variables.parse("samples 0x0102 2 4\nticks 256 2\nlast 0xffff 1")
  expect operand_text(Operand { address: 0x100 }, map) == "[ticks]"
  expect operand_text(Operand { address: 0x103, index: 2 }, map) == "[samples+1+r2]"
  expect operand_text(Operand { address: 0x20 }, map) == "[0x0020]"
}
