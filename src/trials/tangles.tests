// Compares the checker with the model of the processor, on random code of any shape. Nobody knows
// which sequences such code was meant to have, so these are the rules that hold whatever they are.
import ../code/firmware { Firmware }
import ../code/flow { BadFirmware }
import ../inputs/priorities
import ../inputs/variables { Variable }
import ../races/checker { Checker }
import ../races/conflicts { Kind }
import ../races/races { Race }
import ../testing/helpers
import ../testing/processor { Processor, State }
import ../testing/sketches { Sample }
import ../testing/wiring { Wiring }

// Returns each address, with the handlers that can cut into the runner there, if any can.
fn real_openings(edit model: Processor, runner: Int) -> Map<Int, u8> {
  var openings = Map<Int, u8>()
  for state in model.states_of(runner) {
    lines = model.cutting_in(runner, state.enabled)
    if lines != 0 { openings.get_or_insert(state.at, 0) |= lines }
  }

  openings
}

// The same, by the tables that `check` works from.
fn found_openings(checked: Firmware, lane: Int) -> Map<Int, u8> {
  var openings = Map<Int, u8>()
  if lane == 8 { return openings }
  for id in 0..u32(checked.flow.points.size) {
    routine = checked.flow.routine_of(id)
    enabled = checked.enables.enabled(routine, checked.enables.outline(id).now())
    lines = checked.openers.threats(0xff, enabled).handlers.at(lane)
    if lines != 0 { openings.get_or_insert(checked.flow.address(id), 0) |= lines }
  }

  openings
}

fn check_openings(checked: Firmware, edit model: Processor) {
  var code = Set<Int>()
  for lane, runner in checked.flow.runners {
    code.add_all(model.code_of(runner.line else processor.main))
    expect found_openings(checked, lane)
      == real_openings(edit model, runner.line else processor.main)
  }

  expect helpers.addresses_in(checked).map(address => Int(address)) == code.keys().sorted()
}

// Returns the handlers that can run in these states, or during the calls that they make.
fn intruders(edit model: Processor, runner: Int, states: [State]) -> u8 {
  var lines = u8(0)
  for state in states {
    lines |= model.cutting_in(runner, state.enabled)
    for enabled in model.registers_in(model.callee(state) else continue) {
      lines |= model.cutting_in(runner, enabled)
    }
  }

  lines
}

// Returns the handlers whose code has an access that could spoil a sequence of the race.
fn rivals(edit model: Processor, variable: Variable, race: Race) -> u8 {
  var lines = u8(0)
  for handler in copy model.handlers {
    for at in model.code_of(handler.line) {
      address = match model.instruction(at) {
        :store(operand, _) => operand.address
        :increment(address) | :decrement(address) => address
        :load(_, operand) if race.kinds.has(:multi_byte_write) and not handler.is_observer =>
          operand.address
        else => continue
      }

      if 0 <= Int(address) - variable.address < variable.size * variable.count {
        lines |= u8(1) << handler.line
      }
    }
  }

  lines
}

// A call that's warned of has to be able to enable one of the lines. Any that can is warned of if
// it's an end of the race, and otherwise at least if it can return with the line enabled.
fn check_warnings(edit model: Processor, stretch: [Int], race: Race) {
  for at in stretch {
    before = processor.entering(at, 0)
    callee = model.callee(before) else continue
    can_enable = model.registers_in(callee).any(enabled => enabled & race.guard != 0)
    stays_enabled = model.next_states(before).any(after => after.enabled & race.guard != 0)
    is_warned_of = race.reopeners.any(run => run.first == at)
    if is_warned_of or stays_enabled or race.ends.has(u16(at)) { expect is_warned_of == can_enable }
  }
}

// Returns how many threats there are.
fn check_race(checked: Firmware, edit model: Processor, variable: Variable, race: Race) -> Int {
  stretch = helpers.stretch_of(checked, race).map(address => Int(address))
  check_warnings(edit model, stretch, race)
  for threat in race.threats {
    runner = checked.flow.runners[threat.runner].line else processor.main
    states = model.states_of(runner).keys()
    inside = states.filter(state => stretch.has(state.at))
    expect threat.handlers != 0 and threat.handlers & ~rivals(edit model, variable, race) == 0
    expect threat.handlers & ~intruders(edit model, runner, inside) == 0

    // The call that's blamed has to be one that exposes the stretch.
    call = threat.call else continue
    callees = states.filter(state => state.at == call).filter_map(state => model.callee(state))
    exposed = model.states_in(callees).keys().filter(state => stretch.has(state.at))
    expect threat.handlers & intruders(edit model, runner, exposed) != 0
  }

  race.threats.size
}

// Returns how many threats were checked, or none if the image is refused.
fn check(sample: Sample) -> Int? {
  map = variables.parse(sample.map)
  handlers = priorities.parse(sample.priorities)
  var model = processor.run(sample.image, handlers) catch _ {
    expect sample.analyzed() fails BadFirmware { .. }
    return none
  }

  checked = sample.analyzed() catch _ {
    expect indexes_unlisted(edit model, map)
    return none
  }

  expect not indexes_unlisted(edit model, map)
  check_openings(checked, edit model)
  var count = 0, checker = Checker(checked)
  for id, variable in checked.accesses.variables {
    finding = helpers.finding_on(checked, id, edit checker) catch e {
      // It can only give up on a multi-byte access that some handler competes with.
      kinds = [Kind.multi_byte_read, :multi_byte_write].filter(kind => {
        e.message.contains("{kind.title} of {map.name(variable)} ")
      })

      expect kinds.size == 1 and rivals(edit model, variable, Race { kinds }) != 0
      continue
    }

    for race in (finding else continue).races {
      count += check_race(checked, edit model, variable, race)
    }
  }

  count
}

fn indexes_unlisted(edit model: Processor, map: variables.VariableMap) -> Bool {
  model.runners().any(runner => model.code_of(runner).any(at => {
    model.instruction(at) is :load(_, operand) | :store(operand, _)
      and operand.index is not none
      and not map.by_address.any(variable => variable.holds(operand.address))
  }))
}

fn check_each_kind(seed: Int, wired: Wiring) -> List<Int?> {
  [
    check(sketches.structured(seed, wired)),
    check(sketches.wild(seed, wired)),
    check(sketches.overlapping(seed, wired)),
  ]
}

test "handlers cut in just where the processor lets them, and no threat is made up" (seed: Int) {
  _ = check_each_kind(seed, wiring.drawn(seed))
}

test "an observer is no threat to a variable that it doesn't write" (seed: Int) {
  _ = check_each_kind(seed, wiring.drawn(seed).with_observers(seed))
}

test "the random code has plenty of threats, and of images that are refused" {
  set_time_limit(120s)
  counts = List.filled_by(100, seed => check_each_kind(seed, wiring.drawn(seed))).flatten()
  expect counts.sum(count => count else 0) > 1000
  expect counts.count(count => count is none) > 10
}
