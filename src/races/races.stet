// Describes a race: what's at risk, who can cut in, and what to protect.
import ../code/firmware { Firmware }
import ../code/listing { Run }
import ../inputs/isa { Address, Lines }
import ../interrupts/outlines
import ../interrupts/threats { Threats }
import ../search/stretches { StretchId }
import ./conflicts { Kind }
import ./examples
import ./overlaps { Overlaps }
import ./sequences { Sequences }

// The handlers that can disturb a sequence when one runner runs it.
pub data Threat {
  runner: Int,  // an index into the flow's runners
  handlers: Lines,
  guard: Lines,    // the enabled lines that are theirs, or whose handlers let them in
  call: Address?,  // one call that exposes the sequence, if it's in a subroutine
}

// Risky sequences of one variable that overlap, so that they have to be protected as one. Each list
// of addresses is in order.
pub data Race {
  kinds: List<Kind> = [],
  routines: List<Address> = [],
  runs: List<Run> = [],  // This is the stretch to protect.
  ends: List<Address> = [],
  threats: List<Threat> = [],  // There's at most one for each runner.
  guard: Lines = 0,            // the lines to disable for the whole of the stretch
  reopeners: List<Run> = [],   // the instructions in it that might undo that
}

// Makes this the race of the group that has this root. Its lists keep their memory.
pub fn Race.describe(
  edit self,
  firmware: Firmware,
  found: Sequences,
  overlaps: Overlaps,
  root: StretchId,
) {
  @describe_sequences(firmware, found, overlaps, root)
  @describe_code(firmware, overlaps, root)
}

fn Race.describe_sequences(
  edit self,
  firmware: Firmware,
  found: Sequences,
  overlaps: Overlaps,
  root: StretchId,
) {
  @kinds.clear()
  @routines.clear()
  var threats = Threats {}, first_threatened = [root; outlines.lane_count]
  overlaps.each_from(root, id => {
    sequence = found.all[id]
    if @kinds.last() != sequence.kind { @kinds.push(sequence.kind) }
    routine = firmware.flow.routines[found.stretches().all[id].routine].address
    if @routines.last() != routine { @routines.push(routine) }
    var first_to_threaten = sequence.threats.guard.without(threats.guard.in_use())
    while first_to_threaten.take_first() is some(runner) { first_threatened[runner] = id }
    threats = threats.join(sequence.threats)
  })

  if @routines.size > 1 {
    @routines.sort()
    @routines.dedup()
  }

  @guard = threats.guard.in_any()
  @threats.clear()
  var left = copy threats.guard
  while left.take_first() is some(runner) {
    @threats.push(Threat {
      runner,
      handlers: threats.handlers.at(runner),
      guard: threats.guard.at(runner),
      call: examples.exposing_call(firmware, found, first_threatened[runner], runner),
    })
  }
}

fn Race.describe_code(edit self, firmware: Firmware, overlaps: Overlaps, root: StretchId) {
  @runs.clear()
  @ends.clear()
  @reopeners.clear()
  overlaps.each_run(root, run => {
    @runs.push(run)
    overlaps.each_end(run, address => @ends.push(address))
    firmware.listing.each_undoer(
      firmware.flow,
      run,
      overlaps.ends,
      @guard,
      address => @reopeners.push(Run { first: address, last: address }),
    )
  })
}
