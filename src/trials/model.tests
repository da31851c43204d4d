// Compares the checker with the model of the processor, on firmware whose sequences are known.
import graph { UnionFind }
import ../code/firmware { Firmware }
import ../inputs/isa { Operand }
import ../races/conflicts { Kind }
import ../races/races { Race }
import ../testing/generator { Habit, Intent, Program }
import ../testing/helpers
import ../testing/processor { Processor, State }

// An access by a handler's code.
data Use { at: Int, handler: Int, operand: Operand, writes: Bool }

type Model {
  processor: Processor,
  uses: List<Use> = [],
  arrivals: Map<Int, List<(Int, State)>> = Map(),  // each address's states, with their runners
}

fn Model.of(program: Program) -> Model {
  var model = Model { processor: processor.run(program.image(), program.wired.handlers) }
  for runner in model.processor.runners() {
    for state in model.processor.states_of(runner) {
      model.arrivals.get_or_insert(state.at, []).push((runner, state))
    }
  }

  for handler in program.wired.handlers {
    for at in model.processor.code_of(handler.line) {
      (operand, writes) = model.access_at(at) else continue
      if handler.is_observer and not writes { continue }
      model.uses.push(Use { at, handler: handler.line, operand, writes })
    }
  }

  model
}

// Returns the place that an instruction names, and whether it writes there.
fn Model.access_at(self, at: Int) -> (Operand, Bool)? {
  match @processor.instruction(at) {
    :load(_, operand) => (operand, false)
    :store(operand, _) => (operand, true)
    :increment(address) => (Operand { address }, true)
    else => none
  }
}

fn Model.competitors(self, intent: Intent) -> List<Use> {
  @uses.filter(use => {
    offset = use.operand.address - intent.variable.address
    is_indexed = use.operand.index is not none or intent.element is none
    0 <= offset < intent.variable.size * intent.variable.count
      and (is_indexed or offset / intent.variable.size == intent.element)
      and (use.writes or intent.kind is :multi_byte_write)
  })
}

// Returns the states of a call of an accessor, which has no branches.
fn Model.trail(edit self, callee: State) -> List<State> {
  var trail: List<State> = [callee]
  while @processor.next_states(trail[trail.size - 1]) is [next] { trail.push(next) }
  trail
}

// Returns all that the register can hold after the sequence's first access and before its last.
fn Model.registers_during(edit self, intent: Intent, firsts: [State]) -> Set<u8> {
  var registers = Set<u8>()
  for first in firsts {
    for step in reverse @trail(@processor.callee(first) else continue) {
      if @access_at(step.at) is not none { break }
      registers.add(step.enabled)
    }
  }

  inside = graph.reachable(firsts.flat_map(first => @processor.next_states(first)), state => {
    if intent.lasts.has(state.at) { return [] }
    @processor.next_states(state).filter(next => next.at != intent.exit)
  })

  for state in inside {
    registers.add(state.enabled)
    callee = @processor.callee(state) else continue
    if not intent.lasts.has(state.at) {
      registers.add_all(@processor.registers_in(callee))
      continue
    }

    for step in @trail(callee) {
      registers.add(step.enabled)
      if @access_at(step.at) is not none { break }
    }
  }

  registers
}

// For each runner that's at risk, the competing handlers that can cut in, and the enabled lines
// that let one of them in.
type Threats = Map<Int, (u8, u8)>

fn add_threat(edit threats: Threats, runner: Int, handlers: u8, guard: u8) {
  edit threat = threats.get_or_insert(runner, (0, 0))
  threat = (threat.0 | handlers, threat.1 | guard)
}

fn Model.arrivals_at(self, addresses: [Int]) -> List<(Int, State)> {
  addresses.flat_map(at => @arrivals.get(at) else [])
}

// The `disabled` lines are disabled just before the sequence's first instruction.
fn Model.threats(edit self, intent: Intent, disabled: u8 = 0) -> Threats {
  @threats_from(intent, @arrivals_at(intent.firsts).map(((runner, state)) => {
    (runner, State { ..state, enabled: state.enabled & ~disabled })
  }))
}

fn Model.threats_from(edit self, intent: Intent, arrivals: [(Int, State)]) -> Threats {
  var rivals = u8(0), threats = Threats()
  for use in @competitors(intent) { rivals |= u8(1) << use.handler }
  for runner, own in arrivals.group_by(((runner, _)) => runner) {
    for enabled in @registers_during(intent, own.map(((_, state)) => state)) {
      handlers = @processor.cutting_in(runner, enabled) & rivals
      if handlers == 0 { continue }
      for line in 0..8 {
        alone = enabled & (u8(1) << line)
        if @processor.cutting_in(runner, alone) & rivals != 0 {
          add_threat(edit threats, runner, handlers, alone)
        }
      }
    }
  }

  threats
}

// Whether each call of a gap's accessor is an end of a sequence that has all of the gap's threats.
// Code that routines share is judged once for each.
fn Model.is_covered(edit self, gap: Intent, intents: [Intent]) -> Bool {
  by_call = @arrivals_at(gap.calls).group_by(((_, state)) => (state.routine, state.at))
  by_call.all(((routine, call), callers) => {
    var firsts = List<(Int, State)>()
    for (runner, state) in callers {
      for step in @trail(@processor.callee(state) else panic("it's a call")) {
        if gap.firsts.has(step.at) { firsts.push((runner, step)) }
      }
    }

    around = intents.filter(outer => outer.firsts.has(call) or outer.lasts.has(call)).map(outer => {
      @threats_from(
        outer,
        @arrivals_at(outer.firsts).filter(((_, state)) => state.routine == routine),
      )
    })

    @threats_from(gap, firsts).all((runner, (handlers, guard)) => around.any(threats => {
      threats.get(runner) is some(known) and (handlers & ~known.0) | (guard & ~known.1) == 0
    }))
  })
}

data Verdict { kinds: List<Kind>, stretch: List<Int>, threats: Threats, guard: u8 }

// Each race is known by its variable and its first address, and each competitor by its address.
data Verdicts { races: Map<(Int, Int), Verdict> = Map(), competitors: Map<Int, u8> = Map() }

// Groups the sequences that share an instruction, since each such group is one race.
fn overlapping(intents: [Intent]) -> List<List<Intent>> {
  var groups = UnionFind(), owners = Map<Int, Int>()
  for index, intent in intents {
    for at in intent.stretch { _ = groups.union(index, owners.get_or_insert(at, index)) }
  }

  var by_group = Map<Int, List<Intent>>()
  for index, intent in intents { by_group.get_or_insert(groups.find(index), []).push(intent) }
  by_group.values()
}

fn Model.verdicts(self, risky: Map<Intent, Threats>) -> Verdicts {
  var verdicts = Verdicts {}
  for group in overlapping(risky.keys()) {
    var verdict = Verdict {
      kinds: Kind.all.filter(kind => group.any(intent => intent.kind == kind)),
      stretch: Set.of(group.flat_map(intent => intent.stretch)).keys().sorted(),
      threats: Map(),
      guard: 0,
    }

    for intent in group {
      for runner, (handlers, guard) in risky[intent] {
        add_threat(edit verdict.threats, runner, handlers, guard)
        verdict.guard |= guard
        for use in @competitors(intent) {
          line = handlers & (u8(1) << use.handler)
          if line != 0 { verdicts.competitors.get_or_insert(use.at, 0) |= line }
        }
      }
    }

    verdicts.races[(group[0].variable.address, verdict.stretch[0])] = verdict
  }

  verdicts
}

fn verdict_of(checked: Firmware, race: Race) -> Verdict {
  Verdict {
    kinds: race.kinds,
    stretch: helpers.stretch_of(checked, race).map(address => Int(address)),
    threats: Map.of(race.threats, threat => {
      runner = checked.flow.runners[threat.runner].line else processor.main
      (Int(runner), (threat.handlers, threat.guard))
    }),
    guard: race.guard,
  }
}

// Returns the program's risky sequences, and its safe ones.
fn compare(program: Program) -> (List<Intent>, List<Intent>) {
  var model = Model.of(program), risky = Map<Intent, Threats>(), safe = List<Intent>()
  intents = program.placed_intents()
  for intent in intents {
    threats = model.threats(intent)
    if threats.is_empty() {
      safe.push(intent)
    } else if intent.calls.is_empty() or not model.is_covered(intent, intents) {
      risky[intent] = threats
    }
  }

  checked = program.sample().analyzed()
  var actual = Verdicts {}
  for finding in helpers.findings_in(checked) {
    if checked.map.listed_at(finding.variable.address) is none { continue }  // It's a temporary.
    for rival in finding.competitors { actual.competitors[rival.address] = rival.handlers }
    for race in finding.races {
      verdict = verdict_of(checked, race)
      actual.races[(Int(finding.variable.address), verdict.stretch[0])] = verdict

      // The advice has to work, unless it comes with a warning.
      for intent, _ in risky {
        if race.reopeners.is_empty() and verdict.stretch.has(intent.firsts[0]) {
          expect model.threats(intent, disabled: race.guard).is_empty()
        }
      }
    }
  }

  expect actual == model.verdicts(risky)
  (risky.keys(), safe)
}

test "the races are just those that the processor can run into" (seed: Int) {
  _ = compare(generator.generate(seed))
}

test "the generated firmware has plenty of risky sequences of each sort, and of safe ones" {
  set_time_limit(120s)
  outcomes = List.filled_by(500, seed => compare(generator.generate(seed)))
  for intents in [
    outcomes.flat_map(((risky, _)) => risky),
    outcomes.flat_map(((_, safe)) => safe),
  ] {
    expect intents.size > 400
    for kind in Kind.all { expect intents.count(intent => intent.kind == kind) > 50 }
    for habit in Habit.all {
      expect intents.count(intent => intent.variable.habit == habit) > 50
    }

    expect intents.count(intent => intent.variable.count > 1 and intent.element is not none) > 50
    expect intents.count(intent => intent.element is none and intent.exit is none) > 20
    expect intents.count(intent => intent.element is none and intent.exit is not none) > 20
    expect intents.count(intent => intent.variable.size > 32) > 20
    expect intents.any(intent => not intent.calls.is_empty())
  }
}

fn observed(seed: Int) -> Program {
  program = generator.generate(seed)
  Program { ..program, wired: program.wired.with_observers(seed) }
}

test "with observers, the races are just those that don't rest on their reads" (seed: Int) {
  _ = compare(observed(seed))
}

test "observers end some of the generated races, leave plenty, and add none" {
  set_time_limit(120s)
  var ended = 0, left = 0
  for seed in 0..200 {
    (before, after) = (compare(generator.generate(seed)).0, compare(observed(seed)).0)
    expect after.all(intent => before.has(intent))
    ended += before.size - after.size
    left += after.size
  }

  expect ended > 20 and left > 200
}

test "an accessor's gap is judged by each routine that shares its call" {
  _ = compare(generator.generate(1_099_511_627_888))
}
