// Describes races in words that outlast a rebuild, and counts how many have each description.
import ../code/flow { Flow }
import ../inputs/isa { address_text }
import ../inputs/labels { Labels }
import ../races/races { Race }

// VARIABLE KIND ROUTINE HANDLER INTERRUPTED, parted by single spaces.
pub type Entry = Text

pub fn of(race: Race, variable: Str, flow: Flow, labels: Labels) -> Set<Entry> {
  var found = Set<Entry>()
  routines = race.routines.map(address => labels.name_of(address) else address_text(address))
  for threat in race.threats {
    interrupted = flow.runners[threat.runner]
    for handler in flow.runners {
      if not isa.includes(threat.handlers, handler.line else continue) { continue }
      for kind in race.kinds {
        for routine in routines {
          found.put("{variable} {kind.word} {routine} {handler.name} {interrupted.name}")
        }
      }
    }
  }

  found
}

// How many races have each entry.
pub type Tally {
  pub readonly counts: Map<Entry, Int> = Map(),
  pub readonly races: ProofOnly<List<Set<Entry>>> = proof_only([]),
}
  claim every entry: Entry {
    (@counts.get(entry) else 0) == @races.count(race => race.has(entry))
  }

pub fn Tally.new() -> Tally {
  claim result.races.is_empty()

  Tally {}
}

pub fn Tally.add(edit self, race: Set<Entry>) {
  claim identical(@races, old @races + [race])

  for entry in race {
    invariant every other: Entry {
      is_done = race.has(other) and not _rest.has(other)
      (@counts.get(other) else 0) == ((old @counts).get(other) else 0) + Int(is_done)
    }

    @counts.get_or_insert(entry, 0) += 1
  }

  @races = proof_only(@races + [race])
}
