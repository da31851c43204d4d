// Which handlers can disturb a sequence, for all the runners at once.
import ./enables { Enables }
import ./flow { Flow }
import ./isa { Line, Lines }
import ./outlines { Lane, Lanes }

// `guard` has the enabled lines that are the handlers' own, or whose handlers let them in.
pub data Threats { handlers: Lanes = Lanes {}, guard: Lanes = Lanes {} }

pub fn Threats.join(self, other: Threats) -> Threats {
  Threats { handlers: @handlers.join(other.handlers), guard: @guard.join(other.guard) }
}

// Adds a handler to each lane where the guard has a line.
fn Threats.with_handler(self, handler: Line, guard: Lanes) -> Threats {
  claim result.guard == @guard.join(guard)
  claim every lane in 0..8 {
    every other in 0..8 {
      isa.includes(result.handlers.at(lane), other)
        == (isa.includes(@handlers.at(lane), other) or (other == handler and guard.at(lane) != 0))
    }
  } by bits

  @join(Threats { handlers: guard.in_use().meet(Lanes.all(isa.only(handler))), guard })
}

pub fn Threats.is_empty(self) -> Bool { @guard.is_empty() }

// Fills the lane of each runner whose threat has a handler or a line that the other's lacks.
pub fn Threats.beyond(self, other: Threats) -> Lanes {
  claim every lane in 0..8 {
    is_covered = @handlers.at(lane) & ~other.handlers.at(lane) == 0
      and @guard.at(lane) & ~other.guard.at(lane) == 0
    result.at(lane) == if is_covered { 0 } else { 0xff }
  } by bits

  @handlers.without(other.handlers).join(@guard.without(other.guard)).in_use()
}

// For each handler, the lines that let it cut into each runner. Each line does so by itself, so the
// rule in priorities.cutting_in only has to be asked about one at a time.
pub type Openers { by_handler: [Lanes; isa.line_count] = [Lanes {}; isa.line_count] }

// A line that lets a handler cut into the runner in a lane.
data Opening { lane: Lane, line: Line, handler: Line }

spec fn Openers.has(self, opening: Opening) -> Bool {
  isa.includes(@by_handler[opening.handler].at(opening.lane), opening.line)
}

// Whether the rule in priorities.cutting_in allows it.
spec fn Opening.is_real(self, flow: Flow, enables: Enables) -> Bool {
  @lane < flow.runners.size
    and isa.includes(enables.let_in(flow.runners[@lane], isa.only(@line)), @handler)
}

pub fn Openers.of(flow: Flow, enables: Enables) -> Openers {
  claim every opening: Opening { result.has(opening) == opening.is_real(flow, enables) }

  var openers = Openers {}
  for lane, runner in flow.runners.first_items(outlines.lane_count) {
    invariant every opening: Opening {
      openers.has(opening) == (opening.lane < lane and opening.is_real(flow, enables))
    }

    for line in 0..isa.line_count {
      invariant every opening: Opening {
        is_done = opening.lane < lane or (opening.lane == lane and opening.line < line)
        openers.has(opening) == (is_done and opening.is_real(flow, enables))
      }

      openers.add(lane, line, enables.cutting_in(runner, isa.only(line)))
    }
  }

  openers
}

fn Openers.add(edit self, lane: Lane, line: Line, handlers: Lines) {
  claim every opening: Opening {
    is_added =
      opening.lane == lane and opening.line == line and isa.includes(handlers, opening.handler)
    @has(opening) == ((old self).has(opening) or is_added)
  }

  for handler, edit lanes in @by_handler {
    if isa.includes(handlers, handler) { lanes = lanes.join(Lanes.only(lane, isa.only(line))) }
  }
}

// The lines that let in any of these handlers whose own line is below `end`.
spec fn Openers.of_first(self, handlers: Lines, end: Int) -> Lanes {
  if not 0 < end <= isa.line_count { return Lanes {} }
  earlier = @of_first(handlers, end - 1)
  if isa.includes(handlers, end - 1) { earlier.join(@by_handler[end - 1]) } else { earlier }
}

// Returns the lines that let in any of these handlers.
pub fn Openers.of_any(self, handlers: Lines) -> Lanes {
  claim result == @of_first(handlers, isa.line_count)

  var found = Lanes {}
  for handler, lanes in @by_handler {
    invariant found == @of_first(handlers, handler)

    found = found.join(if isa.includes(handlers, handler) { lanes } else { Lanes {} })
  }

  found
}

// Returns the threats from these competing handlers, where these lines are enabled.
pub fn Openers.threats(self, rivals: Lines, enabled: Lanes) -> Threats {
  // A search looks for the lines of `of_any`, so it keeps just the sequences that have a threat.
  claim result.guard == enabled.meet(@of_first(rivals, isa.line_count))
  claim every lane: Lane {
    every handler: Line {
      isa.includes(result.handlers.at(lane), handler)
        == (isa.includes(rivals, handler) and enabled.at(lane) & @by_handler[handler].at(lane) != 0)
    }
  }

  var threats = Threats {}
  for handler, lanes in @by_handler {
    invariant threats.guard == enabled.meet(@of_first(rivals, handler))
    invariant every lane: Lane {
      every other: Line {
        isa.includes(threats.handlers.at(lane), other)
          == (other < handler
            and isa.includes(rivals, other)
            and enabled.at(lane) & @by_handler[other].at(lane) != 0)
      }
    }

    if not isa.includes(rivals, handler) { continue }
    threats = threats.with_handler(handler, enabled.meet(lanes))
  }

  threats
}

proof fn first_are_in_table(openers: Openers, rivals: Lines, end: Int, lane: Lane, line: Line) {
  require 0 <= end <= isa.line_count
  claim isa.includes(openers.of_first(rivals, end).at(lane), line) == any handler in 0..end {
    isa.includes(rivals, handler) and isa.includes(openers.by_handler[handler].at(lane), line)
  }

  if end > 0 { first_are_in_table(openers, rivals, end - 1, lane, line) }
}

// The table gives just the rule's answer for a handler, whichever lines are enabled.
proof fn table_follows_rule(
  openers: Openers,
  flow: Flow,
  enables: Enables,
  lane: Lane,
  enabled: Lines,
  handler: Line,
) {
  require lane < flow.runners.size
  require every opening: Opening { openers.has(opening) == opening.is_real(flow, enables) }
  claim (enabled & openers.by_handler[handler].at(lane) != 0)
    == isa.includes(enables.let_in(flow.runners[lane], enabled), handler)

  enables.lines_act_alone(flow.runners[lane], enabled, handler)
  prove every line in 0..isa.line_count {
    openers.has(Opening { lane, line, handler })
      == isa.includes(enables.let_in(flow.runners[lane], isa.only(line)), handler)
  }

  spec own = openers.by_handler[handler].at(lane)
  lines_overlap(enabled, own)
  prove every line in 0..isa.line_count {
    isa.includes(own, line) == openers.has(Opening { lane, line, handler })
  }
}

proof fn lines_overlap(a: Lines, b: Lines) {
  claim (a & b != 0) == any line in 0..8 { isa.includes(a, line) and isa.includes(b, line) } by bits
}

// What `check` says of a sequence is what the rule says, for every runner that has a lane.
pub proof fn threats_follow_rule(
  flow: Flow,
  enables: Enables,
  rivals: Lines,
  enabled: Lanes,
  lane: Lane,
  line: Line,
) {
  require lane < flow.runners.size

  spec runner = flow.runners[lane]
  spec threats = Openers.of(flow, enables).threats(rivals, enabled)

  // A handler is named if it competes and can cut in, and only then.
  claim isa.includes(threats.handlers.at(lane), line)
    == isa.includes(rivals & enables.cutting_in(runner, enabled.at(lane)), line)

  // Once the guard's lines are disabled, none of them can.
  claim not isa.includes(
    rivals & enables.cutting_in(runner, enabled.at(lane) & ~threats.guard.at(lane)),
    line,
  )

  // Each line of the guard is enabled, and would let one in by itself.
  claim if isa.includes(threats.guard.at(lane), line) {
    isa.includes(enabled.at(lane), line)
      and rivals & enables.cutting_in(runner, isa.only(line)) != 0
  }

  spec openers = Openers.of(flow, enables)
  table_follows_rule(openers, flow, enables, lane, enabled.at(lane), line)
  spec left = enabled.at(lane) & ~threats.guard.at(lane)
  table_follows_rule(openers, flow, enables, lane, left, line)
  lines_overlap(left, openers.by_handler[line].at(lane))
  prove every n in 0..isa.line_count {
    isa.includes(openers.of_first(rivals, 8).at(lane), n) == any handler in 0..8 {
      isa.includes(rivals, handler) and isa.includes(openers.by_handler[handler].at(lane), n)
    }
  } by {
    first_are_in_table(openers, rivals, 8, lane, n)
  }

  prove every handler in 0..isa.line_count {
    openers.has(Opening { lane, line, handler })
      == isa.includes(enables.let_in(runner, isa.only(line)), handler)
  }
}
