// Which handlers can disturb a sequence, for all the runners at once.
part proofs/openers

import ../code/flow { Flow }
import ../inputs/isa { Line, Lines }
import ./enables { Enables }
import ./outlines { Lane, Lanes }

// `guard` has the enabled lines that are the handlers' own, or whose handlers let them in.
pub data Threats { handlers: Lanes = Lanes {}, guard: Lanes = Lanes {} }

pub fn Threats.join(self, other: Threats) -> Threats {
  Threats { handlers: @handlers.join(other.handlers), guard: @guard.join(other.guard) }
}

// Adds a handler to each lane where the guard has a line.
fn Threats.with_handler(self, handler: Line, guard: Lanes) -> Threats {
  claim result.guard == @guard.join(guard)
  claim every lane in 0..8 {
    every other in 0..8 {
      isa.includes(result.handlers.at(lane), other)
        == (isa.includes(@handlers.at(lane), other) or (other == handler and guard.at(lane) != 0))
    }
  } by bits

  @join(Threats { handlers: guard.in_use().meet(Lanes.all(isa.only(handler))), guard })
}

pub fn Threats.is_empty(self) -> Bool { @guard.is_empty() }

// Fills the lane of each runner whose threat has a handler or a line that the other's lacks.
pub fn Threats.beyond(self, other: Threats) -> Lanes {
  claim every lane in 0..8 {
    is_covered = @handlers.at(lane) & ~other.handlers.at(lane) == 0
      and @guard.at(lane) & ~other.guard.at(lane) == 0
    result.at(lane) == if is_covered { 0 } else { 0xff }
  } by bits

  @handlers.without(other.handlers).join(@guard.without(other.guard)).in_use()
}

// For each handler, the lines that let it cut into each runner. Each line does so by itself, so the
// rule in priorities.cutting_in only has to be asked about one at a time.
pub type Openers { by_handler: [Lanes; isa.line_count] = [Lanes {}; isa.line_count] }

// A line that lets a handler cut into the runner in a lane.
data Opening { lane: Lane, line: Line, handler: Line }

spec fn Openers.has(self, opening: Opening) -> Bool {
  isa.includes(@by_handler[opening.handler].at(opening.lane), opening.line)
}

// Whether the rule in priorities.cutting_in allows it.
spec fn Opening.is_real(self, flow: Flow, enables: Enables) -> Bool {
  @lane < flow.runners.size
    and isa.includes(enables.let_in(flow.runners[@lane], isa.only(@line)), @handler)
}

pub fn Openers.of(flow: Flow, enables: Enables) -> Openers {
  claim every opening: Opening { result.has(opening) == opening.is_real(flow, enables) }

  var openers = Openers {}
  for lane, runner in flow.runners.first_items(outlines.lane_count) {
    for line in 0..isa.line_count {
      invariant every opening: Opening {
        is_done = opening.lane < lane or (opening.lane == lane and opening.line < line)
        openers.has(opening) == (is_done and opening.is_real(flow, enables))
      }

      openers.add(lane, line, enables.cutting_in(runner, isa.only(line)))
    }
  }

  openers
}

fn Openers.add(edit self, lane: Lane, line: Line, handlers: Lines) {
  claim every opening: Opening {
    is_added =
      opening.lane == lane and opening.line == line and isa.includes(handlers, opening.handler)
    @has(opening) == ((old self).has(opening) or is_added)
  }

  for handler, edit lanes in @by_handler {
    if isa.includes(handlers, handler) { lanes = lanes.join(Lanes.only(lane, isa.only(line))) }
  }
}

// The lines that let in any of these handlers whose own line is below `end`.
spec fn Openers.of_first(self, handlers: Lines, end: Int) -> Lanes {
  if not 0 < end <= isa.line_count { return Lanes {} }
  earlier = @of_first(handlers, end - 1)
  if isa.includes(handlers, end - 1) { earlier.join(@by_handler[end - 1]) } else { earlier }
}

// Returns the lines that let in any of these handlers.
pub fn Openers.of_any(self, handlers: Lines) -> Lanes {
  claim result == @of_first(handlers, isa.line_count)

  var found = Lanes {}
  for handler, lanes in @by_handler {
    found = found.join(if isa.includes(handlers, handler) { lanes } else { Lanes {} })
  }

  found
}

// Returns the threats from these competing handlers, where these lines are enabled.
pub fn Openers.threats(self, rivals: Lines, enabled: Lanes) -> Threats {
  // A search looks for the lines of `of_any`, so it keeps just the sequences that have a threat.
  claim result.guard == enabled.meet(@of_first(rivals, isa.line_count))
  claim every lane: Lane {
    every handler: Line {
      isa.includes(result.handlers.at(lane), handler)
        == (isa.includes(rivals, handler) and enabled.at(lane) & @by_handler[handler].at(lane) != 0)
    }
  }

  var threats = Threats {}
  for handler, lanes in @by_handler {
    invariant threats.guard == enabled.meet(@of_first(rivals, handler))
    invariant every lane: Lane {
      every other: Line {
        isa.includes(threats.handlers.at(lane), other)
          == (other < handler
            and isa.includes(rivals, other)
            and enabled.at(lane) & @by_handler[other].at(lane) != 0)
      }
    }

    if not isa.includes(rivals, handler) { continue }
    threats = threats.with_handler(handler, enabled.meet(lanes))
  }

  threats
}
