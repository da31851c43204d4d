// The file of reviewed races, and the rules for which races it accepts and which lines are stale.
import ../inputs/syntax
import ../races/conflicts { Kind }
import ./entries { Entry, Tally }

// A line of the file, which expects `count` races to have its entry.
pub data Allowance { line_number: Int, count: Int }

// The lines are in the order of the file.
pub data Accepted { lines: Map<Entry, Allowance> }

pub fn parse(text: Str) -> Accepted {
  var lines = Map<Entry, Allowance>()
  for row in syntax.rows(text) {
    words = row.text.words().list()
    [_, kind, _, _, _, number] =
      words else fail row.problem("expected VARIABLE KIND ROUTINE HANDLER INTERRUPTED COUNT")
    if not Kind.all.any(known => known.word == kind) {
      fail row.problem("a kind has to be read, write or update, and not '{kind}'")
    }

    count = row.number(number, "a count", 1, Int.max_value())
    entry = words[..5].join(" ")
    if lines.has(entry) { fail row.problem("{entry} is listed twice") }
    lines[entry] = Allowance { line_number: row.line_number, count }
  }

  Accepted { lines }
}

// The tally has to have every race that could share an entry with this one.
pub fn Accepted.accepts(self, race: Set<Entry>, tally: Tally) -> Bool {
  claim result == every entry in race {
    @lines.get(entry) is some(line) and tally.races.count(other => other.has(entry)) <= line.count
  }

  race.all(
    entry => @lines.get(entry) is some(line) and (tally.counts.get(entry) else 0) <= line.count
  )
}

pub data Stale { line_number: Int, found: Int }

// Takes the number of races that have each entry, if any do.
pub fn Accepted.stale_lines(self, counts: Map<Entry, Int>) -> List<Stale> {
  claim result.is_empty()
    == every entry, line in @lines { (counts.get(entry) else 0) >= line.count }

  var stale = List<Stale>()
  for entry, line in @lines {
    found = counts.get(entry) else 0
    if found < line.count { stale.push(Stale { line_number: line.line_number, found }) }
  }

  stale
}

// If no line is stale, one more race can't hide behind the ones that were reviewed.
pub proof fn new_race_is_shown(accepted: Accepted, before: Tally, race: Set<Entry>, after: Tally) {
  require identical(after.races, before.races + [race]), not race.is_empty()

  claim if accepted.stale_lines(before.counts).is_empty() { not accepted.accepts(race, after) }
}
