// Works out which interrupts can be enabled at each instruction, for each runner.
//
// Each routine is first summed up by its effect on the enable register, whatever that held on
// entry. A call applies the summary to its own caller's register, so what one caller has enabled
// never leaks through a shared subroutine into another.
import /src/inputs/isa { Instruction, Lines }
import /src/inputs/priorities { Handler }
import /src/interrupts/effects { Effect, Enabled }
import ./flow { Flow, PointId, RoutineId, Runner }
import ./worklist { Worklist }

// What some paths that arrive at an instruction have done since their routine was entered.
pub data Trace {
  now: Effect,    // the enable register
  saved: Effect,  // the save slot
  seen: Effect,   // the register at every place along the way where a handler could have started
}

pub const at_entry = Trace {
  now: effects.unchanged,
  saved: effects.unchanged,
  seen: effects.unchanged,
}

pub fn Trace.join(self, other: Trace) -> Trace {
  Trace { now: @now.join(other.now), saved: @saved.join(other.saved), seen: @seen.join(other.seen) }
}

// Goes past any instruction but a call.
pub fn Trace.after(self, instruction: Instruction) -> Trace {
  now = match instruction {
    :enable(lines) => @now.then(Effect.of(0xff, lines))
    :disable(lines) => @now.then(Effect.of(~lines, 0))
    :restore => @saved
    else => @now
  }

  Trace { now, saved: if instruction is :save { @now } else { @saved }, seen: @seen.join(now) }
}

// Goes past a call, whose subroutine arrives at its returns with `exit`.
pub fn Trace.after_call(self, exit: Trace) -> Trace {
  Trace { now: @now.then(exit.now), saved: @saved, seen: @seen.join(@now.then(exit.seen)) }
}

// Joins `trace` into `known`, and returns whether that changed it.
pub fn merge(edit known: Trace?, trace: Trace) -> Bool {
  joined = if known is some(earlier) { earlier.join(trace) } else { trace }
  replace(edit known, joined) != joined
}

// What can be enabled when each routine is entered, or none if that never happens.
type Entries = SideTable<RoutineId, Enabled?>

pub type Enables {
  handlers: List<Handler>,
  traces: SideTable<PointId, Trace?>,
  exits: SideTable<RoutineId, Trace?>,
  entries: List<Entries> = [],  // There's one for each of the flow's runners.
  opened: [Lines; isa.line_count] = [0; isa.line_count],
}

pub fn analyze(flow: Flow, handlers: [Handler]) -> Enables {
  var enables = Enables {
    handlers: copy handlers,
    traces: SideTable<PointId, Trace?>.filled(flow.points, none),
    exits: SideTable<RoutineId, Trace?>.filled(flow.routines, none),
  }

  enables.trace_routines(flow)
  enables.enter_runners(flow)
  enables
}

fn Enables.trace_routines(edit self, flow: Flow) {
  var due = Worklist<PointId>()
  for routine in flow.routines {
    @traces[routine.entry()] = at_entry
    due.add(routine.entry())
  }

  while due.next() is some(id) {
    point = flow.points[id]
    trace = @traces[id] else continue  // A call is also due when its subroutine's exit changes.
    if point.instruction is :ret and merge(edit @exits[point.routine], trace) {
      for site in flow.routines[point.routine].call_sites { due.add(site) }
    }

    after = if point.callee is some(callee) {
      trace.after_call(@exits[callee] else continue)
    } else {
      trace.after(point.instruction)
    }

    point.each_successor(next => if merge(edit @traces[next], after) { due.add(next) })
  }
}

// A handler starts with whatever is enabled beside it in the code that it outranks, and all of that
// code comes earlier in the list.
fn Enables.enter_runners(edit self, flow: Flow) {
  var starts: [Enabled?; isa.line_count] = [none; isa.line_count]
  for runner in flow.runners {
    var start: Enabled? = Enabled.of(0)
    if runner.line is some(line) {
      start = starts[line]
      alone = @spread(flow, runner.routine, Enabled.of(isa.only(line)))
      @opened[line] = @anywhere(flow, alone).lines()
    }

    entries = @spread(flow, runner.routine, start)
    enabled = @anywhere(flow, entries)
    @entries.push(entries)
    for handler in @handlers {
      if handler.priority > runner.priority and isa.includes(enabled.lines(), handler.line) {
        _ = merge_enabled(edit starts[handler.line], enabled.together_with(handler.line))
      }
    }
  }
}

// Carries what's enabled at the start of `root` down through its calls.
fn Enables.spread(self, flow: Flow, root: RoutineId, start: Enabled?) -> Entries {
  var entries = Entries.filled(flow.routines, none), due = Worklist<RoutineId>()
  entries[root] = start
  due.add(root)
  while due.next() is some(routine) {
    entry = entries[routine] else continue
    for id in flow.routines[routine].points {
      callee = flow.points[id].callee else continue
      if merge_enabled(edit entries[callee], @trace(id).now.apply(entry)) { due.add(callee) }
    }
  }

  entries
}

fn Enables.anywhere(self, flow: Flow, entries: Entries) -> Enabled {
  var enabled = Enabled {}
  for id: PointId, point in flow.points {
    if entries[point.routine] is some(entry) { enabled = enabled.join(@trace(id).now.apply(entry)) }
  }

  enabled
}

// Returns the lines that a routine can enable, on any path through it or its calls.
pub fn Enables.opened_by(self, flow: Flow, routine: RoutineId) -> Lines {
  @anywhere(flow, @spread(flow, routine, Enabled.of(0))).lines()
}

fn merge_enabled(edit known: Enabled?, enabled: Enabled) -> Bool {
  joined = if known is some(earlier) { earlier.join(enabled) } else { enabled }
  replace(edit known, joined) != joined
}

pub fn Enables.trace(self, point: PointId) -> read Trace {
  @traces[point] else panic("every point can be reached from its routine's entry")
}

pub fn Enables.exit(self, routine: RoutineId) -> read Trace? { @exits[routine] }

// Returns the lines that can be enabled where a routine has had this effect, when it's run by the
// flow's runner with this index. There are none if that runner never gets there.
pub fn Enables.enabled(self, runner: Int, routine: RoutineId, effect: Effect) -> Lines {
  effect.apply(@entries[runner][routine] else return 0).lines()
}

pub fn Enables.cutting_in(self, runner: Runner, enabled: Lines) -> Lines {
  priorities.cutting_in(@handlers, @opened, runner.priority, enabled)
}
