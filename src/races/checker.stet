// Checks one variable at a time: finds its sequences, and groups those that overlap into races.
import ../code/accesses { Subject, VariableId }
import ../code/firmware { Firmware }
import ../interrupts/outlines { Lanes }
import ../search/budgets { Terms }
import ../search/search { Cost, Pace }
import ../search/stretches { StretchId }
import ../updates/updates { Effort }
import ./competitors { Competitor }
import ./examples
import ./overlaps { Overlaps }
import ./races { Race }
import ./sequences { Sequences }

// It describes the variable that was last checked, and keeps its memory for the next.
pub type Checker {
  pub readonly competitors: List<Competitor> = [],
  effort: Effort = Effort {},
  sequences: Sequences,
  overlaps: Overlaps = Overlaps(),
  race: Race = Race {},
}

pub fn Checker.new(firmware: Firmware) -> Checker { Checker { sequences: Sequences(firmware) } }

// Returns whether the variable has any races, or fails if its accesses can't be followed. The
// answer only stands if none of its `costs` exceeds the ceiling in the terms.
pub fn Checker.check(
  edit self,
  firmware: Firmware,
  variable: VariableId,
  terms: Terms = Terms {},
) -> Bool {
  @effort = Effort {}
  subject = firmware.accesses.subject(firmware.flow, variable)
  if subject.sites.all(site => site.handlers == 0) { return false }

  @effort = @search(firmware, subject, :quick, terms)
  if not @sequences.any_kept() { return false }
  if @effort.ending is :exact and examples.depend_on_order(firmware, @sequences, @overlaps) {
    // If the strict search gives up, any call that exposes a race will do as its example.
    strict = @search(firmware, subject, :strict, terms)
    if strict.ending is :gave_up { _ = @search(firmware, subject, :quick, terms) }
  }

  competitors.list(subject, firmware.observers, @sequences, edit @competitors)
  true
}

fn Checker.search(
  edit self,
  firmware: Firmware,
  subject: Subject,
  pace: Pace,
  terms: Terms,
) -> Effort {
  effort = @sequences.find(firmware, subject, pace, terms)
  if @sequences.any_kept() {
    @overlaps.group(firmware, @sequences.stretches(), id => @sequences.all[id].is_kept)
  }

  effort
}

// What the variable has cost in each view that was tried exactly.
pub fn Checker.costs(self) -> [(Lanes, Cost)] { @effort.costs }

// Whether any of its elements was followed roughly.
pub fn Checker.was_rough(self) -> Bool { @effort.ending is :rough }

// Visits its races, in the order of their addresses.
pub fn Checker.each_race(edit self, firmware: Firmware, visit: fn(Race)) {
  @each_root_and_race(firmware, (_, race) => visit(race))
}

// Forgets some of those races, and what only competes with them.
pub fn Checker.drop_races(
  edit self,
  firmware: Firmware,
  variable: VariableId,
  is_dropped: fn(Race) -> Bool,
) {
  var roots = List<StretchId>()
  @each_root_and_race(firmware, (root, race) => if is_dropped(race) { roots.push(root) })
  for root in roots { @overlaps.each_from(root, id => @sequences.leave_out(id)) }

  subject = firmware.accesses.subject(firmware.flow, variable)
  competitors.list(subject, firmware.observers, @sequences, edit @competitors)
}

fn Checker.each_root_and_race(edit self, firmware: Firmware, visit: fn(StretchId, Race)) {
  @overlaps.each_group(root => {
    if not @sequences.all[root].is_kept { return }
    @race.describe(firmware, @sequences, @overlaps, root)
    visit(root, @race)
  })
}
