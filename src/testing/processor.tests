// A slow model of PROCESSOR.md, which takes every branch both ways with a real enable register.
//
// It shares only the decoder with the checker. A subroutine is run once for each value of the
// register that it's called with, so recursion is followed exactly, to any depth.
import graph
import ../inputs/isa { Instruction }
import ../inputs/priorities { Handler }

// A place in one call of a routine, just before an instruction.
pub data State { routine: Int, at: Int, enabled: u8, slot: u8 }

// A call is known by its first state.
pub fn entering(at: Int, enabled: u8) -> State { State { routine: at, at, enabled, slot: enabled } }

type Call {
  states: Set<State> = Set(),
  exits: Set<u8> = Set(),      // what the register can hold at a return
  registers: Set<u8> = Set(),  // what it can hold anywhere in this call, or in those that it makes
  callees: Set<State> = Set(),
  callers: Map<State, List<State>> = Map(),  // each call that makes this one, and in what states
}

// The code can reach an illegal instruction, or leave the image.
pub data Derailed {}

// A runner is a handler's line, or this.
pub const main = 8

pub type Processor {
  image: List<u8>,
  pub readonly handlers: List<Handler>,
  calls: Map<State, Call> = Map(),
  starts: Map<Int, Set<State>> = Map(),  // how each runner can be entered
  intruders: Map<(Int, u8), u8> = Map(),
}

// Runs the firmware from reset, and starts every handler wherever it can start.
pub fn run(image: [u8], handlers: [Handler]) -> Processor {
  var processor = Processor { image, handlers: handlers.sorted_by(handler => handler.priority) }
  processor.starts[main] = Set.of([processor.start_of(main, 0)])
  for runner in processor.runners() {
    processor.follow(processor.start_of(runner, 0))
    for start in copy processor.starts.get_or_insert(runner, Set()) {
      for enabled in processor.registers_in(start) {
        for line in processor.starting(runner, enabled) {
          interrupt = processor.start_of(line, enabled)
          processor.starts.get_or_insert(line, Set()).add(interrupt)
        }
      }
    }
  }

  processor
}

// These go from the lowest priority to the highest.
pub fn Processor.runners(self) -> List<Int> { [main] + @handlers.map(handler => Int(handler.line)) }

pub fn Processor.start_of(self, runner: Int, enabled: u8) -> State {
  vector = if runner == main { 0 } else { 2 + 2 * runner }
  entering(@image.load_le16(vector), enabled)
}

pub fn Processor.instruction(self, at: Int) -> Instruction {
  if not 18 <= at < @image.size { fail Derailed {} }
  isa.decode(@image[at..]) else fail Derailed {}
}

// Returns the call that's made in this state, if any.
pub fn Processor.callee(self, state: State) -> State? {
  :call(target) = @instruction(state.at) else return none
  entering(target, state.enabled)
}

// Steps over one instruction, which for a call takes in the whole of its subroutine.
pub fn Processor.next_states(edit self, state: State) -> List<State> {
  if @callee(state) is some(callee) { @follow(callee) }
  @known_next_states(state)
}

fn Processor.known_next_states(self, state: State) -> List<State> {
  instruction = @instruction(state.at)
  var next = State { ..state, at: state.at + instruction.size() }
  match instruction {
    :enable(lines) => next.enabled |= lines
    :disable(lines) => next.enabled &= ~lines
    :save => next.slot = state.enabled
    :restore => next.enabled = state.slot
    :jump(:always, target) => next.at = target
    :jump(_, target) => return [State { ..state, at: target }, next]
    :call(target) => {
      callee = @calls.get(entering(target, state.enabled)) else return []
      return callee.exits.map(enabled => State { ..next, enabled })
    }
    :ret => return []
    else => {}
  }

  [next]
}

fn Processor.follow(edit self, start: State) {
  var due: List<(State, State)> = [(start, start)]
  while due.pop() is some((call, state)) {
    if not @calls.get_or_insert(call, Call {}).states.add(state) { continue }
    @note_register(call, state.enabled)
    for next in @known_next_states(state) { due.push((call, next)) }
    if @callee(state) is some(callee) {
      @calls.get_or_insert(callee, Call {}).callers.get_or_insert(call, []).push(state)
      if not @calls[call].callees.add(callee) { continue }
      for enabled in copy @calls[callee].registers { @note_register(call, enabled) }
      due.push((callee, callee))
    } else if @instruction(state.at) is :ret and @calls[call].exits.add(state.enabled) {
      for caller, states in @calls[call].callers {
        for calling in states {
          due.push((caller, State { ..calling, at: calling.at + 3, enabled: state.enabled }))
        }
      }
    }
  }
}

fn Processor.note_register(edit self, start: State, enabled: u8) {
  var due: List<State> = [start]
  while due.pop() is some(call) {
    if @calls[call].registers.add(enabled) { due.append(@calls[call].callers.keys()) }
  }
}

// Returns the states of these calls, and of all the calls that they lead to.
pub fn Processor.states_in(edit self, starts: [State]) -> Set<State> {
  for start in starts { @follow(start) }
  var states = Set<State>()
  for call in graph.reachable(starts, call => @calls[call].callees.keys()) {
    states.add_all(@calls[call].states)
  }

  states
}

pub fn Processor.states_of(edit self, runner: Int) -> Set<State> {
  @states_in(@starts[runner].keys())
}

// Returns all that the register can hold during a call.
pub fn Processor.registers_in(edit self, start: State) -> Set<u8> {
  @follow(start)
  @calls[start].registers
}

// Returns the lines whose handlers can start at once.
fn Processor.starting(self, runner: Int, enabled: u8) -> List<Int> {
  priority = @handlers.first_where(handler => handler.line == runner)?.priority else 0
  @handlers.filter_map(handler => {
    can_start = (enabled >> handler.line) & 1 == 1 and handler.priority > priority
    if can_start { Int(handler.line) } else { none }
  })
}

// Returns the lines of all the handlers that can run before the runner's next instruction.
pub fn Processor.cutting_in(edit self, runner: Int, enabled: u8) -> u8 {
  if @intruders.get((runner, enabled)) is some(known) { return known }
  var lines = u8(0)
  for line in @starting(runner, enabled) {
    lines |= u8(1) << line
    for inside in @registers_in(@start_of(line, enabled)) { lines |= @cutting_in(line, inside) }
  }

  @intruders[(runner, enabled)] = lines
  lines
}

// Returns the addresses that a handler's own code can reach, whether or not it ever starts.
pub fn Processor.code_of(edit self, line: Int) -> Set<Int> {
  Set.of(@states_in([@start_of(line, 0)]).map(state => state.at))
}
