// Joins indexed touches into whole accesses, where their bursts alone don't make them so.
//
// Candidates that share touches are settled together. If taking them as they come leaves no byte
// over, those are the accesses. Otherwise a byte is lone, and there's no telling which. The touches
// then keep their bursts' roles, and each candidate that's likely enough has its gaps checked too.
import graph { UnionFind }
import ../code/firmware { Firmware }
import ../code/flow { RoutineId }
import ../inputs/isa { Register }
import ./bursts { Role }
import ./bytesets { ByteSets }
import ./candidates { Candidate, Part, Series }
import ./touches { Touch }

// Takes touches that have their bursts' roles.
pub fn join(firmware: Firmware, edit touches: [Touch], edit sets: ByteSets, is_write: Bool) {
  var groups = Map<(RoutineId, Register), List<Int>>()
  for position, touch in touches {
    index = touch.element.index else continue
    groups.get_or_insert((firmware.flow.routine_of(touch.point), index), []).push(position)
  }

  for (_, index), positions in groups {
    if positions.size < sets.size
        or positions.all(at => is_plainly_whole(firmware, touches[at], index)) {
      continue
    }

    series = Series(firmware, positions.map(at => touches[at]), index, sets.size)
    var settled = copy series.touches
    for _, rivals in overlapping(series.candidates(is_write)) {
      settle(series, rivals, edit settled, edit sets)
    }

    for position, touch in settled { touches[positions[position]] = touch }
  }
}

// Whether a touch is in a whole burst, and comes to its next with no branch or change of the index.
fn is_plainly_whole(firmware: Firmware, touch: Touch, index: Register) -> Bool {
  flow = firmware.flow
  if not touch.role.is_whole { return false }
  next = touch.role.next else return true
  for point in touch.point..=flow.blocks[flow.block_of(touch.point)].last {
    if flow.address(point) == next { return true }
    if firmware.survey.overwrites(flow, point, index) { break }
  }

  false
}

fn overlapping(found: [Candidate]) -> Map<Size, List<Candidate>> {
  var groups = UnionFind()
  for candidate in found {
    for part in candidate.parts { _ = groups.union(part.touch, candidate.parts[0].touch) }
  }

  found.group_by(candidate => groups.find(candidate.parts[0].touch))
}

fn settle(series: Series, rivals: [Candidate], edit touches: [Touch], edit sets: ByteSets) {
  accesses = as_they_come(rivals)
  if parts_in(accesses).size < parts_in(rivals).size {
    firm = firmest(series, rivals, accesses)
    if firm.size < rivals.size {
      for _, fewer in overlapping(firm) { settle(series, fewer, edit touches, edit sets) }
    } else {
      for candidate in likely(series, rivals) { add_bridges(candidate, edit touches) }
    }

    return
  }

  if accesses.all(access => access.shape is :run | :loose) { return }
  for access in accesses {
    if access.shape is :loose { continue }
    add_bridges(access, edit touches)
    add_roles(access, edit touches, edit sets)
  }
}

// Each part is known by its touch.
type Parts = Map<Int, Part>

fn parts_in(found: [Candidate]) -> Parts {
  var parts = Parts()
  for candidate in found {
    for part in candidate.parts { parts[part.touch] = part }
  }

  parts
}

fn clashes(candidate: Candidate, parts: Parts) -> Bool {
  candidate.parts.any(own => parts.get(own.touch) is some(other) and not own.agrees_with(other))
}

// Takes each candidate that agrees with those before it.
fn as_they_come(rivals: [Candidate]) -> List<Candidate> {
  var parts = Parts(), taken = List<Candidate>()
  for rival in rivals {
    if clashes(rival, parts) { continue }
    for part in rival.parts { parts[part.touch] = part }
    taken.push(rival)
  }

  taken
}

// With a byte left over, a run whose index may change no longer counts. If there are none of those,
// nor does one that's parted by an `ei`, and would take a byte from an unbroken access.
fn firmest(series: Series, rivals: [Candidate], accesses: [Candidate]) -> List<Candidate> {
  if rivals.any(rival => rival.shape is :loose) {
    return rivals.filter(rival => rival.shape is not :loose)
  }

  unbroken = parts_in(
    accesses.filter(access => access.shape is not :run and series.switches_in(access).is_empty())
  )
  rivals.filter(rival => {
    rival.shape is :branches
      or not clashes(rival, unbroken)
      or not series.switches_in(rival).any(word => word.may_enable())
  })
}

// Leaves out what the bursts have settled, and any candidate that would take a byte from a straight
// run whose bytes are at least as close.
fn likely(series: Series, rivals: [Candidate]) -> List<Candidate> {
  var runs = Map<Int, (Part, Int)>()
  for rival in rivals {
    last = series.touches[rival.last().touch].role
    if rival.shape is not :run or not last.is_whole or last.next is not none { continue }
    run_length = series.length(rival)
    for part in rival.parts { runs[part.touch] = (part, run_length) }
  }

  rivals.filter(rival => {
    own_length = series.length(rival)
    rival.shape is not :run and rival.parts.all(part => {
      (in_run, run_length) = runs.get(part.touch) else return true
      part.agrees_with(in_run) or own_length < run_length
    })
  })
}

fn add_bridges(candidate: Candidate, edit touches: [Touch]) {
  for part in candidate.parts {
    if candidate.shape is :stepped {
      address = touches[part.touch].address
      touches[part.leader else continue].steps_to.push_unique(address)
      continue
    }

    if part.rank < candidate.last().rank { touches[part.touch].begins_bridge = true }
    if part.rank > 0 { touches[part.touch].ends_bridge = true }
  }
}

fn add_roles(access: Candidate, edit touches: [Touch], edit sets: ByteSets) {
  for part in access.parts {
    before = part.leader.map(leader => touches[leader].role.so_far) else bytesets.empty
    if access.shape is :stepped and part.leader is some(leader) {
      touches[part.touch].stepped_from = touches[leader].element
    }

    edit touch = touches[part.touch]
    touch.role = Role {
      so_far: sets.adding(before, part.byte),
      to_come: sets.others(before),
      is_whole: true,
    }

    touch.is_joined = true
  }
}
