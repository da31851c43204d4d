// Finds the sequences that need no race of their own. Such a fragment is in a subroutine that has
// only some of an element's bytes, and protecting the sequences that hold its calls protects it.
import ../code/accesses { Element, Site, Subject }
import ../code/firmware { Firmware }
import ../code/flow { Flow, PointId, RoutineId }
import ../inputs/isa { Lines }
import ../interrupts/outlines { Change }
import ../interrupts/threats { Threats }
import ../search/stretches { Stretch }
import ./conflicts { Kind }

// What's known about the reads of one element, or its writes.
pub type Fragments {
  size: Int,
  rivals: Lines,
  bytes: List<u32>,                   // how many of the bytes each routine can touch
  threats: List<(PointId, Threats)>,  // of the sequences that begin or end at each call, in order
}

pub fn Fragments.of(
  flow: Flow,
  subject: Subject,
  kind: Kind,
  element: Element,
  rivals: Lines,
  take threats: List<(PointId, Threats)>,
) -> Fragments {
  threats.sort_by_int(((point, _)) => point)
  sites =
    subject.sites.filter(site => site.access.element == element and kind.is_made_by(site.access))
  Fragments { size: subject.variable.size, rivals, bytes: count_bytes(flow, sites), threats }
}

// Counts the different bytes that each routine touches, itself or through its calls.
fn count_bytes(flow: Flow, take sites: List<Site>) -> List<u32> {
  var counts = List.filled(flow.routines.size, u32(0)), due = List<(RoutineId, u64)>()
  sites.sort_by(site => site.access.byte / 64)
  for column in sites.chunks_by(site => site.access.byte / 64) {
    var touched = List.filled(flow.routines.size, u64(0))
    for site in column {
      routine = flow.routine_of(site.point)
      if due.last()?.0 != routine { due.push((routine, 0)) }
      due[due.size - 1].1 |= u64(1) << (site.access.byte % 64)
    }

    while due.pop() is some((routine, bytes)) {
      fresh = bytes & ~touched[routine]
      if fresh == 0 { continue }
      touched[routine] |= fresh
      counts[routine] += u32(fresh.count_ones())
      for caller in flow.callers.successors(routine) { due.push((caller, fresh)) }
    }
  }

  counts
}

// Follows the sequence up through each call that exposes it, to a caller that has more bytes.
pub fn Fragments.covers(self, firmware: Firmware, stretch: Stretch) -> Bool {
  flow = firmware.flow
  own_bytes = @bytes[stretch.routine]
  if own_bytes == 0 or own_bytes == @size { return false }
  var due: List<(RoutineId, Change)> = [(stretch.routine, stretch.exposure)]
  var seen = Set.of(due)
  while due.pop() is some((routine, inside)) {
    if flow.runners.any(runner => runner.routine == routine) { return false }
    for call in flow.routines[routine].call_sites {
      caller = flow.routine_of(call)
      exposure = firmware.enables.outline(call).now().then(inside)
      threats = firmware.openers.threats(@rivals, firmware.enables.enabled(caller, exposure))
      if threats.is_empty() { continue }
      if @bytes[caller] == own_bytes {
        if seen.add((caller, exposure)) { due.push((caller, exposure)) }
      } else if not @are_known_at(call, threats) {
        return false
      }
    }
  }

  true
}

// Whether each runner's threat is a part of the threat to some sequence with an end at this call.
fn Fragments.are_known_at(self, call: PointId, threats: Threats) -> Bool {
  var unknown = threats.guard.in_use()
  for (point, known) in @threats[@threats.partition_point(((point, _)) => point < call)..] {
    if point != call { break }
    unknown = unknown.meet(threats.beyond(known))
  }

  unknown.is_empty()
}
