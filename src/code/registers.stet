// How values move among the registers, and a quick survey of which can end up in memory.
//
// The survey lets a subroutine return to any of its callers, so it allows more than can happen.
// That's only used to drop values that can't be written back, which would otherwise be followed
// through most of an image.
import ../inputs/isa { Instruction, Register, Word }
import ./flow { BlockId, Flow, PointId }

// A set with a bit for each register, and one for each flag.
pub type Holders = u32

pub const carry: Holders = 1 << 16
pub const zero: Holders = 1 << 17
pub const locals: Holders = 0xff00  // Each call has r8 to r15 to itself.

pub fn holder(register: Register) -> Holders { u32(1) << register }

// An instruction overwrites its outputs with something that's computed from its inputs. A store
// sends `stored` to memory, and a branch goes by what's `tested`.
pub data Transfer {
  inputs: Holders = 0,
  outputs: Holders = 0,
  stored: Holders = 0,
  tested: Holders = 0,
}

pub fn transfer(instruction: Instruction) -> Transfer {
  match instruction {
    :compute(operation, target, source) => {
      var inputs = u32(0), outputs = u32(0)
      if operation.reads_target { inputs |= holder(target) }
      if source is :register(other) { inputs |= holder(other) }

      // Subtracting a register from itself gives the same whatever it held, and so does xor.
      cancels = operation is :bit_xor | :subtract | :subtract_carry | :compare
      if cancels and source == :register(target) { inputs = 0 }
      if operation.reads_carry { inputs |= carry }
      if operation.writes_carry { outputs |= carry }
      if operation != :move { outputs |= zero }
      if operation != :compare { outputs |= holder(target) }
      Transfer { inputs, outputs }
    }

    // What's looked up in a table depends on the index.
    :load(target, operand) => Transfer {
      inputs: operand.index.map(index => holder(index)) else 0,
      outputs: holder(target),
    }
    :store(_, source) => Transfer { stored: holder(source) }
    :ret => Transfer { outputs: locals }
    :increment(_) | :decrement(_) => Transfer { outputs: zero }
    :jump(:zero | :not_zero, _) => Transfer { tested: zero }
    :jump(:carry | :not_carry, _) => Transfer { tested: carry }
    :nop | :save | :restore | :enable(_) | :disable(_) | :call(_) | :jump(:always, _) => Transfer {}
  }
}

// Returns what depends on a value after the instruction, if `held` did before it.
pub fn Transfer.forward(self, held: Holders) -> Holders {
  if held & @inputs == 0 { held & ~@outputs } else { held | @outputs }
}

// Returns what can reach a store or a branch from before the instruction, if `useful` can from
// after it.
fn Transfer.backward(self, useful: Holders) -> Holders {
  // A value that's dropped as useless is neither stored or tested here, nor moved to a useful
  // holder.
  claim every held: Holders {
    if held & result == 0 {
      held & (@stored | @tested) == 0 and @forward(held) & useful == 0
    }
  }

  @stored | @tested | (useful & ~@outputs) | if useful & @outputs == 0 { 0 } else { @inputs }
}

// An instruction's transfer only depends on its opcode and on one byte that names registers. Those
// are packed into a position in a table, which is made when the program is built.
type Code = u16 where it < code_count

const first_pair_code = 0x80 * 16  // From here on are the operations on two registers.
const code_count = first_pair_code + 10 * 256

fn code_of(word: Word) -> Code {
  opcode = Int(word.opcode())
  second = Int(word.bits >> 8) % 256
  register = Int(word.bits >> (8 + 16 * Int(word.is_indexed()))) % 16
  single = 16 * opcode + register
  pair = first_pair_code + 256 * (opcode % 16) + second
  u16(single + (pair - single) * Int(opcode / 16 == 2))
}

fn instruction_of(code: Int) -> Instruction {
  bytes: [u8; 4] = if code < first_pair_code {
    [u8(code / 16), u8(code % 16), 0, u8(code % 16)]
  } else {
    [u8(0x20 + (code - first_pair_code) / 256), u8(code % 256), 0, 0]
  }

  isa.decode(bytes) else :nop  // No legal instruction has such a code.
}

const transfers = List.filled_by(code_count, code => transfer(instruction_of(code)))

const concerned = List.filled_by(code_count, code => {
  if instruction_of(code) is :call(_) { return ~locals }
  transfers[code].inputs | transfers[code].outputs | transfers[code].stored | transfers[code].tested
})

test "the table has each instruction's transfer" (instruction: Instruction, next: [u8; 3]) {
  word = Word { bits: concat([isa.encode(instruction), next]).load_le32(0) }
  expect transfers[code_of(word)] == transfer(instruction)
}

pub type Survey {
  codes: List<Code>,
  useful: List<Holders>,
  overwritten: List<Holders>,  // what each routine may have changed for its caller when it returns
}

pub fn Survey.of(flow: Flow) -> Survey {
  var survey = Survey {
    codes: flow.points.map(point => code_of(flow.word_at(point.address))),
    useful: List.filled(flow.points.size, u32(0)),
    overwritten: List.filled(flow.routines.size, u32(0)),
  }

  survey.find_overwritten(flow)
  var agenda = Agenda {
    is_due: List.filled(flow.blocks.size, false),
    returned: List.filled(flow.routines.size, u32(0)),
  }

  for id in flow.cycles.order {
    routine = flow.routines[id]
    for block in reverse routine.first_block..routine.end_block { agenda.add(block) }
  }

  while agenda.due.pop_front() is some(block) {
    agenda.is_due[block] = false
    survey.go_back(flow, block, edit agenda)
  }

  survey
}

pub fn Survey.transfer_at(self, point: PointId) -> Transfer { transfers[@codes[point]] }

fn Survey.find_overwritten(edit self, flow: Flow) {
  var due = List.filled_by(flow.blocks.size, id => {
    var outputs = u32(0)
    for point in flow.blocks[id].first..=flow.blocks[id].last {
      outputs |= @transfer_at(point).outputs
    }

    (u32(id), outputs & ~locals)
  })

  while due.pop() is some((block, outputs)) {
    routine = flow.blocks[block].routine
    if not flow.leads_to_return[block] or outputs & ~@overwritten[routine] == 0 { continue }
    @overwritten[routine] |= outputs
    for call in flow.routines[routine].call_sites { due.push((flow.block_of(call), outputs)) }
  }
}

// Returns what may have changed after an instruction, or after the whole of a call.
pub fn Survey.changed_by(self, flow: Flow, point: PointId) -> Holders {
  flow.callee(point).map(callee => @overwritten[callee]) else @transfer_at(point).outputs
}

pub fn Survey.overwrites(self, flow: Flow, point: PointId, register: Register) -> Bool {
  @changed_by(flow, point) & holder(register) != 0
}

// Whether an instruction uses or changes any of these holders, or passes them to a subroutine.
pub fn Survey.concerns(self, point: PointId, holders: Holders) -> Bool {
  concerned[@codes[point]] & holders != 0
}

// Returns the holders whose values can reach a store or a branch from just before this point.
pub fn Survey.useful_at(self, point: PointId) -> Holders { @useful[point] }

type Agenda {
  due: Deque<BlockId> = Deque(),
  is_due: List<Bool>,
  returned: List<Holders>,  // what's useful after each routine's calls
}

fn Agenda.add(edit self, block: BlockId) {
  if not replace(edit @is_due[block], true) { @due.push_back(block) }
}

fn Survey.go_back(edit self, flow: Flow, id: BlockId, edit agenda: Agenda) {
  block = flow.blocks[id]
  before = @useful[block.first]
  var useful = if block.returns { agenda.returned[block.routine] } else { 0 }
  for next in flow.onward.successors(id) { useful |= @useful[flow.blocks[next].first] }
  for point in reverse block.first..=block.last {
    if flow.callee(point) is some(callee) {
      if useful & ~locals & ~agenda.returned[callee] != 0 {
        agenda.returned[callee] |= useful & ~locals
        flow.each_return(callee, end => agenda.add(end))
      }

      useful = (useful & locals) | (@useful[flow.routines[callee].entry] & ~locals)
    } else {
      useful = @transfer_at(point).backward(useful)
    }

    @useful[point] = useful
  }

  if useful == before { return }
  for earlier in flow.backward.successors(id) { agenda.add(earlier) }
  routine = flow.routines[block.routine]
  if routine.entry == block.first and (useful ^ before) & ~locals != 0 {
    for call in routine.call_sites { agenda.add(flow.block_of(call)) }
  }
}
