// Works out which interrupts can be enabled at each instruction, for each runner.
//
// Each routine is first summed up by its effect on the enable register, whatever that held on
// entry. A call applies the summary to its own caller's register, so what one caller has enabled
// never leaks through a shared subroutine into another.
part proofs/traces

import ../code/flow { BlockId, Flow, PointId, RoutineId, Runner }
import ../inputs/isa { Instruction, Lines, Switches, Word }
import ../inputs/priorities { Handler }
import ../sets/marks { Marks }
import ./effects { Effect, Enabled }
import ./outlines { Change, Lanes, Outline }

// What some paths that arrive at an instruction have done since their routine was entered.
pub data Trace {
  now: Effect,    // the enable register
  saved: Effect,  // the save slot
  seen: Effect,   // the register at every place along the way where a handler could have started
}

pub const at_entry = Trace {
  now: effects.unchanged,
  saved: effects.unchanged,
  seen: effects.unchanged,
}

pub fn Trace.join(self, other: Trace) -> Trace {
  Trace { now: @now.join(other.now), saved: @saved.join(other.saved), seen: @seen.join(other.seen) }
}

// Goes past any instruction but a call.
pub fn Trace.after(self, instruction: Instruction) -> Trace {
  now = match instruction {
    :enable(lines) => @now.then(Effect.of(0xff, lines))
    :disable(lines) => @now.then(Effect.of(~lines, 0))
    :restore => @saved
    else => @now
  }

  Trace { now, saved: if instruction is :save { @now } else { @saved }, seen: @seen.join(now) }
}

// Goes past a call, whose subroutine arrives at its returns with `exit`.
pub fn Trace.after_call(self, exit: Trace) -> Trace {
  Trace { now: @now.then(exit.now), saved: @saved, seen: @seen.join(@now.then(exit.seen)) }
}

pub fn Trace.outline(self) -> Outline {
  Outline.of(Change.of(@now), Change.of(@saved), Change.of(@seen))
}

// An image has few different traces, so each is kept once, and is known by its position.
type TraceId = u32

const at_entry_id: TraceId = 0

// What's known about a routine, in the form that a search uses.
data Summary {
  exit: Outline? = none,
  ceiling: Change,            // No sequence in the routine is exposed to more than this.
  runners: Lanes = Lanes {},  // A runner's lane is full if it ever enters the routine.
  entry: Lanes = Lanes {},    // the lines that can be enabled when it does
}

pub type Enables {
  handlers: List<Handler>,
  traces: Set<Trace> = Set.of([at_entry]),
  at_blocks: List<TraceId?>,
  exits: List<TraceId?>,  // These leave out the save slot, which is lost on a return.
  opened: [Lines; isa.line_count] = [0; isa.line_count],

  summaries: List<Summary> = [],
  changers: Marks,            // the switches, and the calls that change anything
  at_points: List<u32> = [],  // the `now` and `saved` of each point's outline
}
  claim priorities.are_in_order(@handlers)

pub fn analyze(flow: Flow, handlers: [Handler]) -> Enables {
  proved require priorities.are_in_order(handlers)

  var (enables, anywhere) = sum_up_routines(flow, handlers)
  enables.start_runners(flow, anywhere)
  enables.spread(flow)
  enables
}

// The same, for the code of the runners in some lanes. `in_whole` has its routines' numbers here.
pub fn Enables.of_part(self, part: Flow, in_whole: [RoutineId], lanes: Lanes) -> Enables {
  var (enables, _) = sum_up_routines(part, @handlers)
  enables.opened = @opened
  for routine, id in in_whole {
    _ = enables.enter(
      u32(routine),
      @summaries[id].runners.meet(lanes),
      @summaries[id].entry.meet(lanes),
    )
  }

  enables
}

fn sum_up_routines(flow: Flow, handlers: [Handler]) -> (Enables, List<Effect>) {
  proved require priorities.are_in_order(handlers)

  var enables = Enables {
    handlers: copy handlers,
    at_blocks: List<TraceId?>.filled(flow.blocks.size, none),
    exits: List<TraceId?>.filled(flow.routines.size, none),
    changers: flow.switches,
  }

  anywhere = enables.trace_routines(flow)
  enables.outline_routines(flow, anywhere)
  enables.outline_points(flow)
  (enables, anywhere)
}

// Returns what each routine can have done to the enable register, at any place in it or its calls.
fn Enables.trace_routines(edit self, flow: Flow) -> List<Effect> {
  var anywhere = List.filled(flow.routines.size, effects.unchanged), due = Deque<BlockId>()
  for routine in flow.cycles.order {
    entry = flow.block_of(flow.routines[routine].entry)
    @at_blocks[entry] = at_entry_id
    due.push_back(entry)
    while due.pop_front() is some(id) { @trace_block(flow, id, edit anywhere, edit due) }
  }

  @add_endless_paths(flow, edit anywhere)
  anywhere
}

fn Enables.trace_block(
  edit self,
  flow: Flow,
  id: BlockId,
  edit anywhere: [Effect],
  edit due: Deque<BlockId>,
) {
  block = flow.blocks[id]
  before = @at_blocks[id] else return  // A call is also due when its subroutine's exit changes.
  var trace = copy @traces.key_at(before)
  gets_through = @carry(flow, edit trace, block.first, block.last + 1)
  anywhere[block.routine] = anywhere[block.routine].join(trace.seen)
  if not gets_through { return }

  if block.returns {
    trace.saved = effects.unchanged
    exit = @joined(@exits[block.routine], @number(trace, likely: before))
    if replace(edit @exits[block.routine], exit) == exit { return }
    for call in flow.routines[block.routine].call_sites { due.push_back(flow.block_of(call)) }
    return
  }

  after = @number(trace, likely: before)
  for next in flow.onward.successors(id) {
    joined = @joined(@at_blocks[next], after)
    if replace(edit @at_blocks[next], joined) != joined { due.push_back(next) }
  }
}

fn Enables.number(edit self, trace: Trace, likely: TraceId) -> TraceId {
  if @traces.key_at(likely) == trace { return likely }
  @traces.add(trace)
  u32(@traces.position(trace) else panic("it was just added"))
}

fn Enables.joined(edit self, known: TraceId?, added: TraceId) -> TraceId {
  earlier = known else return added
  if earlier == added { return added }
  @number(@traces.key_at(earlier).join(@traces.key_at(added)), likely: earlier)
}

// A trace only sees the paths of a subroutine that return, but a handler can start on the others.
fn Enables.add_endless_paths(self, flow: Flow, edit anywhere: [Effect]) {
  var due = flow.cycles.order.filter(routine => @exit(routine)?.seen != anywhere[routine])
  while due.pop() is some(callee) {
    for call in flow.routines[callee].call_sites {
      caller = flow.routine_of(call)
      joined = anywhere[caller].join(@trace(flow, call).now.then(anywhere[callee]))
      if replace(edit anywhere[caller], joined) != joined { due.push(caller) }
    }
  }
}

// Takes a trace past a range of one block's points. Returns false at a call with no known way back.
pub fn Enables.carry(self, flow: Flow, edit trace: Trace, start: PointId, end: PointId) -> Bool {
  stop = marks.first_bit(
    start,
    end,
    index => flow.switches.word(index) | flow.calls.word(index),
    point => {
      if flow.callee(point) is some(callee) {
        exit = @exits[callee] else return true
        if exit != at_entry_id { trace = trace.after_call(@traces.key_at(exit)) }
      } else {
        trace = trace.after(flow.instruction(point))
      }

      false
    },
  )

  stop == end
}

pub fn Enables.trace(self, flow: Flow, point: PointId) -> Trace {
  block = flow.block_of(point)
  var trace = copy @traces.key_at(@at_block(block))
  _ = @carry(flow, edit trace, flow.blocks[block].first, point)
  trace
}

fn Enables.at_block(self, block: BlockId) -> TraceId {
  @at_blocks[block] else panic("every block can be reached from its routine's entry")
}

pub fn Enables.exit(self, routine: RoutineId) -> read Trace? { @traces.key_at(try @exits[routine]) }

fn Enables.outline_routines(edit self, flow: Flow, anywhere: [Effect]) {
  @summaries = List.filled_by(flow.routines.size, id => Summary {
    exit: @exit(u32(id))?.outline(),
    ceiling: Change.of(anywhere[id]),
  })

  for id, summary in @summaries {
    if summary.exit is none or summary.exit == outlines.at_entry { continue }
    for call in flow.routines[id].call_sites { @changers.add(call) }
  }
}

fn Enables.outline_points(edit self, flow: Flow) {
  known = @traces.map(trace => trace.outline())
  var at_points = List.filled(flow.points.size, u32(0))
  for id, block in flow.blocks {
    var outline = known[@at_block(u32(id))], start = block.first
    @changers.each_in(block.first, block.last, point => {
      at_points[start..point + 1].fill(u32.wrap(outline.bits))
      (outline, start) = (@past(flow, outline, point), point + 1)
    })

    at_points[start..block.last + 1].fill(u32.wrap(outline.bits))
  }

  @at_points = at_points
}

inline fn Enables.past(self, flow: Flow, outline: Outline, changer: PointId) -> Outline {
  callee = flow.callee(changer) else return outline.after(flow.word(changer))
  outline.after_call(@exit_outline(callee) else panic("a call that changes anything returns"))
}

// Takes an outline past a range of one block's points.
pub inline fn Enables.carried(
  self,
  flow: Flow,
  before: Outline,
  start: PointId,
  end: PointId,
) -> Outline {
  var outline = before
  @changers.each_in(start, end, point => { outline = @past(flow, outline, point) })
  outline
}

// Returns the outline of all the paths to a point, with nothing seen.
pub fn Enables.outline(self, point: PointId) -> Outline { Outline { bits: @at_points[point] } }

// Whether an outline has all the paths to a point, and has seen all there is to see in its routine.
// Then so has the outline at any later point that can only be reached through this one.
pub inline fn Enables.is_saturated(
  self,
  routine: RoutineId,
  point: PointId,
  outline: Outline,
) -> Bool {
  outline == @outline(point).join(Outline.of(Change {}, Change {}, @summaries[routine].ceiling))
}

// Whether a sequence that begins in this call sees all there is before the next call.
pub inline fn Enables.is_soon_saturated(self, flow: Flow, call: PointId) -> Bool {
  block = flow.blocks[flow.block_of(call)]
  if @outline(call).now() == @ceiling(block.routine) { return true }
  end = flow.calls.first_in(call + 1, block.last + 1)
  @carried(flow, @outline(call).after_call(outlines.at_entry), call + 1, end).seen()
    == @ceiling(block.routine)
}

pub fn Enables.ceiling(self, routine: RoutineId) -> Change { @summaries[routine].ceiling }

pub fn Enables.exit_outline(self, routine: RoutineId) -> Outline? { @summaries[routine].exit }

// A handler starts with whatever is enabled beside it in the code that it outranks, and all of that
// code comes earlier in the list.
fn Enables.start_runners(edit self, flow: Flow, anywhere: [Effect]) {
  var starts: [Enabled?; isa.line_count] = [none; isa.line_count]
  for index, runner in flow.runners {
    var start = Enabled.of(0)
    if runner.line is some(line) {
      @opened[line] = anywhere[runner.routine].apply(Enabled.of(isa.only(line))).lines()
      start = starts[line] else continue
    }

    if index < outlines.lane_count {
      _ = @enter(runner.routine, Lanes.only(index, 0xff), Lanes.only(index, start.lines()))
    }

    enabled = anywhere[runner.routine].apply(start)
    for handler in @handlers {
      if handler.priority > runner.priority and isa.includes(enabled.lines(), handler.line) {
        starts[handler.line] =
          enabled.together_with(handler.line).join(starts[handler.line] else Enabled {})
      }
    }
  }
}

// Returns whether any of these runners or lines is new to the routine.
fn Enables.enter(edit self, routine: RoutineId, runners: Lanes, enabled: Lanes) -> Bool {
  edit summary = @summaries[routine]
  added = runners.without(summary.runners).join(enabled.without(summary.entry))
  summary.runners = summary.runners.join(runners)
  summary.entry = summary.entry.join(enabled)
  not added.is_empty()
}

// Carries what's enabled where the runners start down through their calls, callers first.
fn Enables.spread(edit self, flow: Flow) {
  for cycle in reverse 0..flow.cycles.count {
    loop {
      var has_grown = false, is_recursive = false
      for routine in reverse flow.cycles.members(cycle) {
        for call in flow.routines[routine].call_sites {
          caller = flow.routine_of(call)
          is_new =
            @enter(routine, @summaries[caller].runners, @enabled(caller, @outline(call).now()))
          if is_new { has_grown = true }
          if flow.cycles.labels[caller] == cycle { is_recursive = true }
        }
      }

      if not (has_grown and is_recursive) { break }
    }
  }
}

// Returns the lines that can be enabled where a routine has made this change, for each runner.
// There are none for a runner that never gets there.
pub inline fn Enables.enabled(self, routine: RoutineId, change: Change) -> Lanes {
  @summaries[routine].entry.after(change).meet(@summaries[routine].runners)
}

pub fn Enables.cutting_in(self, runner: Runner, enabled: Lines) -> Lines {
  claim result == @let_in(runner, enabled)

  priorities.cutting_in(@handlers, @opened, runner.priority, enabled)
}

pub spec fn Enables.let_in(self, runner: Runner, enabled: Lines) -> Lines {
  priorities.let_in(@handlers, @opened, runner.priority, enabled, @handlers.size)
}

pub proof fn Enables.lines_act_alone(self, runner: Runner, enabled: Lines, handler: isa.Line) {
  claim isa.includes(@let_in(runner, enabled), handler) == any line in 0..isa.line_count {
    isa.includes(enabled, line) and isa.includes(@let_in(runner, isa.only(line)), handler)
  }

  priorities.lines_act_alone(@handlers, @opened, runner.priority, enabled, @handlers.size)
}
