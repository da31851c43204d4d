// The exact way to follow a parked value on its way back to one variable. Most variables' values
// are never parked, so nothing is worked out until it's asked for.
import ../code/accesses { Subject, VariableId }
import ../code/firmware { Firmware }
import ../code/flow { PointId }
import ../search/floods { Flood }
import ../search/places { Fact }
import ../search/search { Kept, Pace }
import ../sets/marks { Marks }
import ./feeders { Feeders }
import ./memory { Directory, Memory }
import ./spills { Spills }
import ./values { Holder, Value, any_byte, holder_at }

const max_bytes_without_directory = 4

pub type Parking {
  feeders: Feeders,
  spills: Spills,
  pace: Pace = :quick,
  has_sources: Bool = false,
  last_count: Int = 0,
  sources: Marks,  // the variables whose loads can be stored in this one
  used: Marks,     // those of them that a value has been parked in
  sites: Marks,    // the accesses to those
  directories: Map<VariableId, Directory> = Map(),
  values: List<Value> = [],  // the parked values that are still held back
  released: Marks,           // the variables of the others
}

pub fn Parking.new(firmware: Firmware) -> Parking {
  Parking {
    feeders: Feeders(firmware.flow),
    spills: Spills(firmware.flow),
    sources: Marks(firmware.accesses.variables.size),
    used: Marks(firmware.accesses.variables.size),
    released: Marks(firmware.accesses.variables.size),
    sites: Marks(firmware.flow.points.size),
  }
}

// Makes it ready for another variable.
pub fn Parking.clear(edit self) {
  if not replace(edit @has_sources, false) { return }
  @feeders.clear()
  @sources.clear()
  @used.clear()
  @sites.clear()
  @directories.clear()
}

// Makes it ready for another search of the same variable.
pub fn Parking.restart(edit self, pace: Pace) {
  @pace = pace
  @values.clear()
  @released.clear()
}

pub fn Parking.find_sources(edit self, firmware: Firmware, subject: Subject) {
  if replace(edit @has_sources, true) { return }
  for site in subject.sites { @feeders.add(firmware, site.point) }
  for load in @feeders.loads { @sources.add(firmware.accesses.variable_at(load)) }
  @last_count = @feeders.loads.size
}

// After `find_sources`, returns the loads that can be stored in the subject without being parked.
pub fn Parking.last_loads(self) -> [PointId] { @feeders.loads[..@last_count] }

// Whether a value that's loaded from a variable can be stored in the subject, by registers and
// branches alone.
fn Parking.can_feed(edit self, firmware: Firmware, variable: VariableId, subject: Subject) -> Bool {
  @find_sources(firmware, subject)
  if not @sources.has(variable) { return false }
  if @used.add(variable) {
    for point in firmware.accesses.points_of(variable) { @sites.add(point) }
    shape = firmware.accesses.variables[variable]
    if shape.size * shape.count > max_bytes_without_directory {
      @directories[variable] = Directory.of(firmware, variable)
    }
  }

  true
}

pub Parking is Memory {
  // A quick search may skip the accesses that are to other bytes of the variable.
  fn next_access(self, firmware: Firmware, value: Value, start: PointId, end: PointId) -> PointId {
    flow = firmware.flow
    variable = value.variable()
    can_skip = @pace is :quick and value.holder != any_byte
    if can_skip and @directories.get(variable) is some(directory) {
      access = directory.first_in(value.holder, start, directory.first_in(any_byte, start, end))
      return marks.first_bit(
        start,
        access,
        index => flow.calls.word(index),
        call => {
          flow.callee(call) is some(callee) and firmware.footprints.touches(callee, variable)
        },
      )
    }

    marks.first_bit(
      start,
      end,
      index => @sites.word(index) | flow.calls.word(index),
      point => {
        callee = flow.callee(point) else return firmware.accesses.is_of(point, variable)
        firmware.footprints.touches(callee, variable)
      },
    )
  }

  fn park(
    edit self,
    firmware: Firmware,
    subject: Subject,
    value: Value,
    parked: Value,
    edit kept: Kept,
  ) {
    if not @can_feed(firmware, parked.variable(), subject) { return }
    if not value.has_been_parked() { @values.push(parked) }
    kept.add(parked.fact())
  }

  // It's no use unless it can be stored back, in the subject or where it was parked.
  fn is_loaded(self, value: Value, load: PointId, place: Holder) -> Bool {
    value.may_be_in(place) and (@released.is_empty() or @feeders.is_load.has(load))
  }

  fn holds_back(self, value: Value) -> Bool {
    value.has_been_parked() and not @released.has(value.parked_in)
  }

  fn release(edit self, firmware: Firmware, edit flood: Flood) { @fill(firmware, edit flood) }
}

// Lets the values go on from as many variables as the flood has room for.
fn Parking.fill(edit self, firmware: Firmware, edit flood: Flood) {
  if @released.is_empty() {
    @values.sort_by(value => value.fact())
    @values.dedup()
  }

  while @values.last() is some(last) {
    variable = last.variable()
    start = @values.partition_point(value => value.parked_in < variable)
    known = @feeders.loads.size
    is_spilled = @values[start..].all(value => value.holder != any_byte)
      and @spills.trace(firmware, variable, edit @feeders)
    if not is_spilled {
      for point in firmware.accesses.points_of(variable) { @feeders.add(firmware, point) }
    }

    var facts = @values[start..].map(value => value.fact())
    if @feeders.loads[known..].any(load => firmware.accesses.is_of(load, variable)) {
      add_other_bytes(firmware, variable, edit facts)
    }

    // Any that are left out are still followed, though not in a flood.
    facts.truncate(floods.max_facts)
    if flood.size() + facts.size > floods.max_facts { return }
    @add_to_flood(firmware, variable, facts, is_spilled, edit flood)
    @released.add(variable)
    @values.truncate(start)
  }
}

// This is for a variable whose values seem to move among its bytes.
fn add_other_bytes(firmware: Firmware, variable: VariableId, edit facts: List<Fact>) {
  for point in firmware.accesses.points_of(variable) {
    if facts.size >= floods.max_facts { return }
    if firmware.survey.transfer_at(point).stored == 0 { continue }
    parked = Value { holder: holder_at(firmware.flow.word(point)), parked_in: variable }
    facts.push_unique(parked.fact())
  }
}

fn Parking.add_to_flood(
  self,
  firmware: Firmware,
  variable: VariableId,
  facts: [Fact],
  is_spilled: Bool,
  edit flood: Flood,
) {
  flow = firmware.flow
  first = flood.size()
  flood.add_kin(flow, variable, facts)
  if is_spilled { flood.let_into(flow, @spills.scope) } else { flood.let_loose() }
  for point in firmware.accesses.points_of(variable) {
    if is_spilled and not @spills.scope.has(flow.routine_of(point)) { continue }
    place = holder_at(flow.word(point))
    if @feeders.is_load.has(point) {
      var loaded = u64(0)
      for index, fact in facts {
        if Value.of(fact).may_be_in(place) { loaded |= u64(1) << (first + index) }
      }

      flood.add_busy(flow.routine_of(point), loaded)
      flood.make_due(flow, flow.routine_of(point))
    } else if firmware.survey.transfer_at(point).stored != 0 {
      index = facts.find_where(fact => Value.of(fact).is_surely_in(place)) else continue
      flood.add_overwrite(flow, point, first + index)
    }
  }
}
