// Compares the checker with a slow model of the processor, which tries every path with a real call
// stack and a real enable register, and starts every handler wherever it can start.
import graph { UnionFind }
import ./conflicts { Kind }
import ./firmware
import ./generator { Intent, Program }
import ./helpers
import ./priorities
import ./variables

data Frame { call: Int, slot: u8 }

// A runner is a line's number, or the one after the last for main.
data State { runner: Int, position: Int, enabled: u8, slot: u8, stack: List<Frame> }

fn starting(program: Program, runner: Int, enabled: u8) -> State {
  State { runner, position: program.entries[runner], enabled, slot: enabled, stack: [] }
}

fn next_states(program: Program, state: State) -> List<State> {
  var next = State { ..state, position: state.position + 1 }
  match program.code[state.position] {
    :enable(lines) => next.enabled |= lines
    :disable(lines) => next.enabled &= ~lines
    :save => next.slot = state.enabled
    :restore => next.enabled = state.slot
    :jump(:always, target) => next.position = target
    :jump(_, target) => return [State { ..state, position: target }, next]
    :call(target) => {
      next.stack.push(Frame { call: state.position, slot: state.slot })
      next.position = target
      next.slot = state.enabled
    }
    :ret => {
      frame = next.stack.pop() else return []
      next.position = frame.call + 1
      next.slot = frame.slot
    }
    else => {}
  }

  [next]
}

// Returns the first state of each handler that can start here.
fn interrupts(program: Program, state: State) -> List<State> {
  var started = List<State>()
  for line, priority in program.priorities {
    if (state.enabled >> line) & 1 == 1 and priority > program.priorities[state.runner] {
      started.push(starting(program, line, state.enabled))
    }
  }

  started
}

fn reached(program: Program, starts: [State]) -> Set<State> {
  graph.reachable(starts, state => next_states(program, state) + interrupts(program, state))
}

// Whether the state is about to make the access at one of these positions, or in the accessor
// that's called there.
fn is_at(program: Program, state: State, positions: [Int]) -> Bool {
  program.code[state.position] is :load(_, _) | :store(_, _)
    and positions.any(
      position => state.position == position or state.stack.last()?.call == position
    )
}

fn up_to(program: Program, starts: [State], positions: [Int], exit: Int? = none) -> List<State> {
  graph
    .reachable(starts, state => {
      if is_at(program, state, positions) { return [] }
      next_states(program, state).filter(next => next.position != exit)
    })
    .keys()
}

fn competes(program: Program, line: Int, intent: Intent) -> Bool {
  graph.reachable([starting(program, line, 0)], state => next_states(program, state)).any(state => {
    size = program.size_of(intent.variable)
    match program.code[state.position] {
      :store(operand, _) => intent.variable <= operand.address < intent.variable + size
      :load(_, operand) => intent.kind is :multi_byte_write
        and intent.variable <= operand.address < intent.variable + size
      else => false
    }
  })
}

// Returns each runner and competing handler that can cut into it during the sequence, if the
// `guard` lines are disabled before its first instruction.
fn threats(program: Program, states: Set<State>, intent: Intent, guard: u8) -> Set<(Int, Int)> {
  arrivals = states
    .filter(state => intent.firsts.has(state.position))
    .map(state => State { ..state, enabled: state.enabled & ~guard })
  starts = up_to(program, arrivals, intent.firsts)
    .filter(state => is_at(program, state, intent.firsts))
    .flat_map(state => next_states(program, state))
  inside = up_to(program, starts, intent.lasts, intent.exit)
  var found = Set<(Int, Int)>()
  for runner, own in inside.group_by(state => state.runner) {
    started = reached(program, own.flat_map(state => interrupts(program, state)))
    for line in Set.of(started.map(state => state.runner)) {
      if competes(program, line, intent) { found.add((runner, line)) }
    }
  }

  found
}

data Verdict { kinds: List<Kind>, stretch: List<u16>, threats: Set<(Int, Int)> }

// Groups the sequences that share an instruction, since each such group is one race.
fn overlapping(intents: [Intent]) -> List<List<Intent>> {
  var groups = UnionFind(), owners = Map<Int, Int>()
  for index, intent in intents {
    for position in intent.stretch {
      _ = groups.union(index, owners.get_or_insert(position, index))
    }
  }

  var by_group = Map<Int, List<Intent>>()
  for index, intent in intents { by_group.get_or_insert(groups.find(index), []).push(intent) }
  by_group.values()
}

// Returns how many of the program's sequences were risky, and how many were safe.
fn compare(seed: Int) -> (Int, Int) {
  program = generator.generate(seed)
  addresses = program.addresses()
  main = program.entries.size - 1
  states = reached(program, [starting(program, main, 0)])
  threats_of = Map.of(program.intents, intent => (intent, threats(program, states, intent, 0)))
  risky = threats_of.filter_map((intent, found) => if found.is_empty() { none } else { intent })
  var expected = Map<(u16, u16), Verdict>(), intents = Map<(u16, u16), List<Intent>>()
  for group in overlapping(risky) {
    stretch = group.flat_map(intent => intent.stretch.map(position => addresses[position]))
    verdict = Verdict {
      kinds: [group[0].kind],
      stretch: Set.of(stretch).keys().sorted(),
      threats: Set.of(group.flat_map(intent => threats_of.get(intent)?.keys() else [])),
    }

    key = (group[0].variable, verdict.stretch[0])
    intents[key] = group
    expected[key] = verdict
  }

  handlers = priorities.parse(program.priorities_text())
  checked = firmware.analyze(program.image(), variables.parse(program.map_text()), handlers)
  var actual = Map<(u16, u16), Verdict>()
  for finding in helpers.findings_in(checked) {
    if checked.map.listed_at(finding.variable.address) is none { continue }  // It's a temporary.
    for race in finding.races {
      stretch = helpers.stretch_of(checked, race)
      var found = Set<(Int, Int)>()
      for threat in race.threats {
        runner = checked.flow.runners[threat.runner].line else main
        for line in 0..8 {
          if (threat.handlers >> line) & 1 == 1 { found.add((runner, line)) }
        }
      }

      key = (finding.variable.address, stretch[0])
      actual[key] = Verdict { kinds: race.kinds, stretch, threats: found }

      // The advice has to work, unless it comes with a warning.
      if intents.get(key) is some(group) and race.reopeners.is_empty() {
        expect group.all(intent => threats(program, states, intent, race.guard).is_empty())
      }
    }
  }

  expect actual == expected
  (risky.size, program.intents.size - risky.size)
}

test "the races are just those that the processor can run into" (seed: Int) { _ = compare(seed) }

test "the generated firmware has plenty of risky sequences, and of safe ones" {
  counts = List.filled_by(500, seed => compare(seed))
  expect counts.sum(((risky, _)) => risky) > 400
  expect counts.sum(((_, safe)) => safe) > 400
}
