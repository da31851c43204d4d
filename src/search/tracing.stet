// The two ways in which a search can keep track of the enable register.
import ../code/firmware { Firmware }
import ../code/flow { PointId }
import ../interrupts/effects { Effect }
import ../interrupts/enables { Trace }
import ../interrupts/outlines { Change, Outline }

pub trait Tracing {
  at_entry() -> Self

  // All the paths to a point, with nothing seen.
  arriving(firmware: Firmware, point: PointId) -> Self

  // Goes past a range of one block's points, and over any calls among them.
  across(self, firmware: Firmware, start: PointId, end: PointId) -> Self

  // Whether shortcuts may be taken from this point on, with `arriving` for the trace.
  is_saturated(self, firmware: Firmware, point: PointId) -> Bool

  through_call(self, exit: Self) -> Self
  joined(self, other: Self) -> Self
  only_seen(self) -> Self
  exposure(self) -> Change
}

Outline is Tracing {
  fn at_entry() -> Outline { outlines.at_entry }

  fn arriving(firmware: Firmware, point: PointId) -> Outline { firmware.enables.outline(point) }

  fn across(self, firmware: Firmware, start: PointId, end: PointId) -> Outline {
    firmware.enables.carried(firmware.flow, self, start, end)
  }

  fn is_saturated(self, firmware: Firmware, point: PointId) -> Bool {
    firmware.enables.is_saturated(firmware.flow.routine_of(point), point, self)
  }

  fn through_call(self, exit: Outline) -> Outline { @after_call(exit) }

  fn joined(self, other: Outline) -> Outline { @join(other) }

  fn only_seen(self) -> Outline { Outline.of(Change {}, Change {}, @seen()) }

  fn exposure(self) -> Change { @seen() }
}

Trace is Tracing {
  fn at_entry() -> Trace { enables.at_entry }

  fn arriving(firmware: Firmware, point: PointId) -> Trace {
    Trace { ..firmware.enables.trace(firmware.flow, point), seen: Effect {} }
  }

  fn across(self, firmware: Firmware, start: PointId, end: PointId) -> Trace {
    var trace = self
    _ = firmware.enables.carry(firmware.flow, edit trace, start, end)
    trace
  }

  // A shortcut would change the order of the search.
  fn is_saturated(self, _firmware: Firmware, _point: PointId) -> Bool { false }

  fn through_call(self, exit: Trace) -> Trace { @after_call(exit) }

  fn joined(self, other: Trace) -> Trace { @join(other) }

  fn only_seen(self) -> Trace { Trace { now: Effect {}, saved: Effect {}, seen: @seen } }

  fn exposure(self) -> Change { Change.of(@seen) }
}
