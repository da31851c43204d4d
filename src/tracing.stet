// The two ways in which a search can keep track of the enable register.
import ./effects { Effect }
import ./enables { Trace }
import ./firmware { Firmware }
import ./flow { PointId }
import ./outlines { Change, Outline }

pub trait Tracing {
  at_entry() -> Self

  // All the paths to a point, with nothing seen.
  arriving(firmware: Firmware, point: PointId) -> Self

  // Goes past a range of one block's points, and over any calls among them.
  across(self, firmware: Firmware, start: PointId, end: PointId) -> Self

  through_call(self, exit: Self) -> Self
  joined(self, other: Self) -> Self
  only_seen(self) -> Self
  exposure(self) -> Change
}

Outline is Tracing {
  fn at_entry() -> Outline { outlines.at_entry }

  fn arriving(firmware: Firmware, point: PointId) -> Outline { firmware.enables.outline(point) }

  fn across(self, firmware: Firmware, start: PointId, end: PointId) -> Outline {
    firmware.enables.carried(firmware.flow, self, start, end)
  }

  fn through_call(self, exit: Outline) -> Outline { @after_call(exit) }

  fn joined(self, other: Outline) -> Outline { @join(other) }

  fn only_seen(self) -> Outline { Outline.of(Change {}, Change {}, @seen()) }

  fn exposure(self) -> Change { @seen() }
}

Trace is Tracing {
  fn at_entry() -> Trace { enables.at_entry }

  fn arriving(firmware: Firmware, point: PointId) -> Trace {
    Trace { ..firmware.enables.trace(firmware.flow, point), seen: Effect {} }
  }

  fn across(self, firmware: Firmware, start: PointId, end: PointId) -> Trace {
    var trace = self
    _ = firmware.enables.carry(firmware.flow, edit trace, start, end)
    trace
  }

  fn through_call(self, exit: Trace) -> Trace { @after_call(exit) }

  fn joined(self, other: Trace) -> Trace { @join(other) }

  fn only_seen(self) -> Trace { Trace { now: Effect {}, saved: Effect {}, seen: @seen } }

  fn exposure(self) -> Change { Change.of(@seen) }
}
