// Labels and accepted races, with every race of the firmware counted together.
import /src/inputs/isa { Address, address_text }
import ./firmware { Firmware }
import ./races { Finding, Race }

// Both are in the order of their files.
pub data Review { labels: List<(Text, Address)> = [], lines: List<(Text, Int)>? = none }

pub fn Review.name_of(self, address: Address) -> Text? {
  nearest = try @labels.map(((_, at)) => at).filter(at => at <= address).max()
  (name, _) = try @labels.first_where(((_, at)) => at == nearest)
  if nearest == address { name } else { "{name}+{address - nearest}" }
}

fn Review.entries_of(self, firmware: Firmware, finding: Finding, race: Race) -> List<Text> {
  flow = firmware.flow
  var entries = List<Text>()
  for kind in race.kinds {
    word = kind.title.strip_prefix("multi-byte ") else "update"
    for address in race.routines.map(id => flow.routines[id].address) {
      routine = @name_of(address) else address_text(address)
      start = "{firmware.map.name(finding.variable)} {word} {routine}"
      for threat in race.threats {
        for handler in flow.runners {
          if handler.line is some(line) and isa.includes(threat.handlers, line) {
            entries.push_unique("{start} {handler.name} {flow.runners[threat.runner].name}")
          }
        }
      }
    }
  }

  entries
}

pub fn Review.counts(self, firmware: Firmware, findings: [Finding]) -> Map<Text, Int> {
  var counts = Map<Text, Int>()
  for finding in findings {
    for race in finding.races {
      for entry in @entries_of(firmware, finding, race) { counts.increment(entry) }
    }
  }

  counts
}

// Returns the findings that are still shown, and the text that follows their total.
pub fn Review.apply(self, firmware: Firmware, findings: [Finding]) -> (List<Finding>, Text) {
  lines = @lines else return (findings, "")
  counts = @counts(firmware, findings)
  holding =
    lines.filter(((entry, count)) => (counts.get(entry) else 0) <= count).map(line => line.0)
  var shown = List<Finding>(), accepted = 0
  for finding in findings {
    left = finding.races.filter(
      race => not @entries_of(firmware, finding, race).all(entry => holding.has(entry))
    )
    accepted += finding.races.size - left.size
    if not left.is_empty() {
      shown.push(Finding { variable: finding.variable, races: left })
    }
  }

  var ending = "Accepted: {accepted}.\n"
  for index, (entry, count) in lines {
    found = counts.get(entry) else 0
    if found < count { ending.add("Stale: line {index + 1}, found {found}.\n") }
  }

  (shown, ending)
}
