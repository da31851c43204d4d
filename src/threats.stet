// Which handlers can disturb a sequence, for all the runners at once.
import ./enables { Enables }
import ./flow { Flow }
import ./isa { Lines }
import ./outlines { Lanes }

// `guard` has the enabled lines that are the handlers' own, or whose handlers let them in.
pub data Threats { handlers: Lanes = Lanes {}, guard: Lanes = Lanes {} }

pub fn Threats.join(self, other: Threats) -> Threats {
  Threats { handlers: @handlers.join(other.handlers), guard: @guard.join(other.guard) }
}

pub fn Threats.is_empty(self) -> Bool { @guard.is_empty() }

// Fills the lane of each runner whose threat has a handler or a line that the other's lacks.
pub fn Threats.beyond(self, other: Threats) -> Lanes {
  @handlers.without(other.handlers).join(@guard.without(other.guard)).in_use()
}

// For each handler, the lines that let it cut into each runner. Each line does so by itself, so the
// rule in priorities.cutting_in only has to be asked about one at a time.
pub type Openers { by_handler: [Lanes; isa.line_count] = [Lanes {}; isa.line_count] }

pub fn Openers.of(flow: Flow, enables: Enables) -> Openers {
  var openers = Openers {}
  for lane, runner in flow.runners.first_items(outlines.lane_count) {
    for line in 0..isa.line_count {
      handlers = enables.cutting_in(runner, isa.only(line))
      for handler, edit lanes in openers.by_handler {
        if isa.includes(handlers, handler) { lanes = lanes.join(Lanes.only(lane, isa.only(line))) }
      }
    }
  }

  openers
}

// Returns the lines that let in any of these handlers.
pub fn Openers.of_any(self, handlers: Lines) -> Lanes {
  var found = Lanes {}
  for handler, lanes in @by_handler {
    found = found.join(if isa.includes(handlers, handler) { lanes } else { Lanes {} })
  }

  found
}

// Returns the threats from these competing handlers, where these lines are enabled.
pub fn Openers.threats(self, rivals: Lines, enabled: Lanes) -> Threats {
  var threats = Threats {}
  for handler, lanes in @by_handler {
    if not isa.includes(rivals, handler) { continue }
    guard = enabled.meet(lanes)
    threats =
      threats.join(Threats { handlers: guard.in_use().meet(Lanes.all(isa.only(handler))), guard })
  }

  threats
}
