// Chooses the call that a race gives as its example, when its sequence is in a subroutine.
import ../code/firmware { Firmware }
import ../inputs/isa { Address }
import ../interrupts/outlines { Lane, Lanes }
import ../search/stretches { StretchId }
import ./overlaps { Overlaps }
import ./sequences { Sequences }

// Returns the first call of a sequence's routine that exposes it when this runner makes it.
pub fn exposing_call(whole: Firmware, found: Sequences, id: StretchId, runner: Lane) -> Address? {
  sequence = found.all[id]
  inside = found.stretches().all[id].exposure
  firmware = whole.views[sequence.view].firmware(whole)
  guard = sequence.threats.guard.meet(Lanes.only(runner, 0xff))
  call = try firmware.flow.routines[sequence.routine].call_sites.first_where(call => {
    exposure = firmware.enables.outline(call).now().then(inside)
    not firmware.enables.enabled(firmware.flow.routine_of(call), exposure).meet(guard).is_empty()
  })

  firmware.flow.address(call)
}

// Whether any race would give another call as its example if its tied stretches changed places.
pub fn depend_on_order(firmware: Firmware, found: Sequences, overlaps: Overlaps) -> Bool {
  stretches = found.stretches().all
  if stretches.all(stretch => stretch.tie is none) { return false }
  var depends = false
  overlaps.each_group(root => {
    var settled = Lanes {}
    overlaps.each_from(root, id => {
      first_to_threaten = found.all[id].threats.guard.in_use().without(settled)
      settled = settled.join(first_to_threaten)
      first = stretches[id]
      if first_to_threaten.is_empty() or first.tie is none { return }
      overlaps.each_from(id, other => {
        if stretches[other].tie != first.tie or stretches[other] == first { return }
        var shared = first_to_threaten.meet(found.all[other].threats.guard)
        while shared.take_first() is some(runner) {
          example = exposing_call(firmware, found, id, runner)
          if exposing_call(firmware, found, other, runner) != example { depends = true }
        }
      })
    })
  })

  depends
}
