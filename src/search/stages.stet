// Carries up to 64 facts through one routine at once, with a bit for each. An event can stop some,
// start some, spread some to others, or be the last access for some.
import ../code/firmware { Firmware }
import ../code/flow { BlockId, Flow, PointId, RoutineId }
import ../sets/unions { Unions }
import ./places { no_link }
import ./stretches { Piece }

pub type Facts = u64

pub inline fn each_position(facts: Facts, visit: fn(Int)) {
  var left = facts
  while left != 0 {
    visit(left.trailing_zeros())
    left &= left - 1
  }
}

// Each fact that `spreads` has a row, with the other facts that it leads to.
pub data Event {
  point: PointId = 0,
  first_row: u32 = 0,
  stops: Facts = 0,
  starts: Facts = 0,
  finishes: Facts = 0,
  spreads: Facts = 0,
}

inline fn Event.row(self, rows: [Facts], position: Int) -> Facts {
  rows[@first_row + (@spreads & ~(~u64(0) <<% position)).count_ones()]
}

pub inline fn Event.forward(self, rows: [Facts], held: Facts) -> Facts {
  var after = (held & ~@stops) | @starts
  each_position(held & @spreads, position => { after |= @row(rows, position) })
  after
}

inline fn Event.backward(self, rows: [Facts], wanted: Facts) -> Facts {
  var before = (wanted & ~@stops) | @finishes
  if wanted == 0 { return before }
  each_position(@spreads & ~before, position => if @row(rows, position) & wanted != 0 {
    before |= u64(1) << position
  })

  before
}

// Blocks that follow one another by shortcuts, and the range of their events.
data Stage {
  first: BlockId,
  last: BlockId,
  first_event: u32,
  end_event: u32,
  held: Facts = 0,    // the facts that can hold at its start
  wanted: Facts = 0,  // those that can lead from there to a last access
  first_piece: u32 = no_link,
  last_piece: u32 = no_link,
}

// The facts that can get to a return, to a last access, and to an event that spreads them.
pub data Outcome { returned: Facts = 0, finished: Facts = 0, spread: Facts = 0 }

pub type Stages {
  pub rows: List<Facts> = [],
  stages: List<Stage> = [],
  stage_at: List<u32>,  // for each block that begins one
  events: List<Event> = [],
  wanted_at: List<Facts> = [],  // what's wanted just before each event
  pieces: List<Piece> = [],
  unions: Unions = Unions(),
}

pub fn Stages.new(flow: Flow) -> Stages {
  Stages { stage_at: List.filled(flow.blocks.size, u32(0)) }
}

pub fn Stages.clear(edit self) {
  @stages.clear()
  @events.clear()
}

// Events are added in the order of their points.
pub inline fn Stages.add(edit self, event: Event) { @events.push(event) }

// Follows the facts that hold at the routine's entry, and those that its events start.
pub fn Stages.carry(edit self, flow: Flow, routine: RoutineId, entering: Facts) -> Outcome {
  for edit stage in @stages { stage.held = 0 }
  @stages[@stage_at[flow.block_of(flow.routines[routine].entry)]].held = entering
  var outcome = Outcome {}, position = 0
  while position < @stages.size {
    stage = @stages[position]
    var held = stage.held
    for event in @events[stage.first_event..stage.end_event] {
      outcome.finished |= held & event.finishes
      outcome.spread |= held & event.spreads
      held = event.forward(@rows, held)
    }

    last = stage.last
    position += 1
    if flow.blocks[last].returns { outcome.returned |= held }
    for block in flow.onward.successors(last) {
      next = @stage_at[block]
      if held & ~@stages[next].held != 0 { position = min(position, next) }
      @stages[next].held |= held
    }
  }

  outcome
}

// Divides the routine up, once it has all of its events.
pub inline fn Stages.cut(edit self, firmware: Firmware, id: RoutineId) {
  flow = firmware.flow
  end_block = flow.routines[id].end_block
  count = u32(@events.size)
  var block = flow.routines[id].first_block, event = u32(0)
  while block < end_block {
    (first, first_event) = (block, event)
    loop {
      last = flow.blocks[block].last
      while event < count and @events[event].point <= last { event += 1 }
      limit = if event < count { @events[event].point + 1 } else { u32(flow.points.size) }
      if replace(edit block, firmware.shortcuts.follow(block, limit)) == block { break }
    }

    @stage_at[first] = u32(@stages.size)
    @stages.push(Stage { first, last: block, first_event, end_event: event })
    block += 1
  }
}

// After `carry`, this returns the code on the paths from a start to a last access. Pieces that are
// joined by such a path have the position of the first of them as their stretch.
pub fn Stages.needed(edit self, flow: Flow) -> edit [Piece] {
  @carry_back(flow)
  @pieces.clear()
  for position in 0..@stages.size { @add_pieces(flow, position) }
  @unions.reset(@pieces.size)
  for stage in @stages {
    if stage.last_piece == no_link { continue }
    for block in flow.onward.successors(stage.last) {
      next = @stages[@stage_at[block]]
      if stage.held & next.wanted != 0 { @unions.unite(stage.last_piece, next.first_piece) }
    }
  }

  for position, edit piece in @pieces { piece.stretch = @unions.root(u32(position)) }
  @pieces[..]
}

inline fn Stages.wanted_after(self, flow: Flow, block: BlockId) -> Facts {
  var wanted = u64(0)
  for next in flow.onward.successors(block) { wanted |= @stages[@stage_at[next]].wanted }
  wanted
}

fn Stages.carry_back(edit self, flow: Flow) {
  @wanted_at.grow_to(@events.size, 0)
  loop {
    var has_grown = false
    for position in reverse 0..@stages.size {
      Stage { last, first_event, end_event, .. } = @stages[position]
      var wanted = @wanted_after(flow, last)
      for event in reverse first_event..end_event {
        wanted = @events[event].backward(@rows, wanted)
        @wanted_at[event] = wanted
      }

      if replace(edit @stages[position].wanted, wanted) != wanted { has_grown = true }
    }

    if not has_grown { return }
  }
}

// This leaves the stage's `held` with the facts that can hold at its end.
inline fn Stages.add_pieces(edit self, flow: Flow, position: Int) {
  var stage = copy @stages[position]
  wanted_at_end = @wanted_after(flow, stage.last)
  var is_open = stage.held & stage.wanted != 0
  if is_open {
    stage.first_piece = u32(@pieces.size)
    @pieces.push(Piece { stretch: 0, first: flow.blocks[stage.first].first, last: 0 })
  }

  for index in stage.first_event..stage.end_event {
    event = @events[index]
    if is_open {
      edit piece = @pieces[@pieces.size - 1]
      (piece.last, piece.last_is_end) = (event.point, stage.held & event.finishes != 0)
      is_open = not piece.last_is_end
    }

    // An end splits a piece in two, but they share its point, so they end up in one race.
    wanted = if index + 1 < stage.end_event { @wanted_at[index + 1] } else { wanted_at_end }
    stage.held = event.forward(@rows, stage.held)
    was_open = replace(edit is_open, stage.held & wanted != 0)
    is_start = event.starts & wanted != 0
    if is_start or (is_open and not was_open) {
      @pieces.push(Piece { stretch: 0, first: event.point, last: 0, first_is_end: is_start })
    }
  }

  if is_open {
    stage.last_piece = u32(@pieces.size - 1)
    @pieces[stage.last_piece].last = flow.blocks[stage.last].last
  }

  @stages[position] = stage
}
