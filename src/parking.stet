// Where a value can be parked on its way back to one variable. Most variables' values never are, so
// nothing is worked out until it's asked for.
import ./accesses { Subject, VariableId }
import ./feeders { Feeders }
import ./firmware { Firmware }
import ./floods { Flood }
import ./flow { PointId }
import ./isa { Word }
import ./marks { Marks }
import ./meetings { MeetingId }
import ./places { Fact }
import ./search { Kept, Pace }
import ./spills { Spills }

// A holder is a register's bit or a flag's, or else a byte's address with this added.
pub const in_memory: u32 = 1 << 31

// Between a branch that has tested it and a meeting of the ways, a value is held by the choice of
// way. Its holder is then the meeting's number with this added.
const in_choice: u32 = 1 << 30

// An indexed store could have put the value in any byte of its variable.
pub const any_byte: u32 = in_memory | (1 << 16)

pub const not_parked: u32 = 1 << 16

// Something that's computed from what was read, and the variable that it has been parked in.
pub data Value { holder: u32, parked_in: u32 = not_parked }

pub fn Value.fact(self) -> Fact { (u64(@parked_in) << 32) | @holder }

pub fn Value.of(fact: Fact) -> Value {
  Value { holder: u32.wrap(fact), parked_in: u32(fact >> 32) }
}

pub fn Value.is_in_register(self) -> Bool { @holder < in_choice }

pub fn Value.is_in_memory(self) -> Bool { @holder >= in_memory }

pub fn Value.awaiting(self, meeting: MeetingId) -> Value {
  Value { ..self, holder: in_choice | meeting }
}

pub fn Value.awaited(self) -> MeetingId? {
  if in_choice <= @holder < in_memory { @holder - in_choice } else { none }
}

pub fn Value.is_surely_in(self, place: u32) -> Bool { place != any_byte and place == @holder }

pub fn Value.may_be_in(self, place: u32) -> Bool {
  place == @holder or place == any_byte or @holder == any_byte
}

pub fn holder_at(word: Word) -> u32 {
  if word.is_indexed() { any_byte } else { in_memory | word.address() }
}

// A large variable's accesses, in the order of their places and then of their points. It saves
// passing all of them for each byte that a value is parked in.
pub type Directory { keys: List<u64> }

const max_bytes_without_directory = 4

fn key_of(place: u32, point: PointId) -> u64 { (u64(place) << 32) | point }

pub fn Directory.of(firmware: Firmware, variable: VariableId) -> Directory {
  points = firmware.accesses.points_of(variable)
  Directory {
    keys: points.map(point => key_of(holder_at(firmware.flow.word(point)), point)).sorted(),
  }
}

// Returns the first access to a place in a range, or the range's end.
pub fn Directory.first_in(self, place: u32, start: PointId, end: PointId) -> PointId {
  found = @keys.get(@keys.partition_point(key => key < key_of(place, start))) else return end
  if found < key_of(place, end) { u32.wrap(found) } else { end }
}

pub inline fn Directory.each_at(self, place: u32, visit: fn(PointId)) {
  for key in @keys[@keys.partition_point(key => key < key_of(place, 0))..] {
    if key >> 32 != place { break }
    visit(u32.wrap(key))
  }
}

// How a search follows a value while it's parked.
pub trait Memory {
  // Returns the first access or call in a range that matters to the value, or the range's end.
  next_access(self, firmware: Firmware, value: Value, start: PointId, end: PointId) -> PointId

  // Adds to `kept` what comes of storing a value, if that might get back to the subject.
  park(
    edit self,
    firmware: Firmware,
    subject: Subject,
    value: Value,
    parked: Value,
    edit kept: Kept,
  )

  // Whether one of those accesses, which loads this place, can take the value.
  is_loaded(self, value: Value, load: PointId, place: u32) -> Bool

  // These are as for a Tracker.
  holds_back(self, value: Value) -> Bool
  release(edit self, firmware: Firmware, edit flood: Flood)
}

pub type Parking {
  feeders: Feeders,
  spills: Spills,
  pace: Pace = :quick,
  has_sources: Bool = false,
  last_count: Int = 0,
  sources: Marks,  // the variables whose loads can be stored in this one
  used: Marks,     // those of them that a value has been parked in
  sites: Marks,    // the accesses to those
  directories: Map<VariableId, Directory> = Map(),
  values: List<Value> = [],  // the parked values that are still held back
  released: Marks,           // the variables of the others
}

pub fn Parking.new(firmware: Firmware) -> Parking {
  Parking {
    feeders: Feeders(firmware.flow),
    spills: Spills(firmware.flow),
    sources: Marks(firmware.accesses.variables.size),
    used: Marks(firmware.accesses.variables.size),
    released: Marks(firmware.accesses.variables.size),
    sites: Marks(firmware.flow.points.size),
  }
}

// Makes it ready for another variable.
pub fn Parking.clear(edit self) {
  if not replace(edit @has_sources, false) { return }
  @feeders.clear()
  @sources.clear()
  @used.clear()
  @sites.clear()
  @directories.clear()
}

// Makes it ready for another search of the same variable.
pub fn Parking.restart(edit self, pace: Pace) {
  @pace = pace
  @values.clear()
  @released.clear()
}

pub fn Parking.find_sources(edit self, firmware: Firmware, subject: Subject) {
  if replace(edit @has_sources, true) { return }
  for site in subject.sites { @feeders.add(firmware, site.point) }
  for load in @feeders.loads { @sources.add(firmware.accesses.variable_at(load)) }
  @last_count = @feeders.loads.size
}

// After `find_sources`, returns the loads that can be stored in the subject without being parked.
pub fn Parking.last_loads(self) -> [PointId] { @feeders.loads[..@last_count] }

// Whether a value that's loaded from a variable can be stored in the subject, by registers and
// branches alone.
fn Parking.can_feed(edit self, firmware: Firmware, variable: VariableId, subject: Subject) -> Bool {
  @find_sources(firmware, subject)
  if not @sources.has(variable) { return false }
  if @used.add(variable) {
    for point in firmware.accesses.points_of(variable) { @sites.add(point) }
    shape = firmware.accesses.variables[variable]
    if shape.size * shape.count > max_bytes_without_directory {
      @directories[variable] = Directory.of(firmware, variable)
    }
  }

  true
}

pub Parking is Memory {
  // A quick search may skip the accesses that are to other bytes of the variable.
  fn next_access(self, firmware: Firmware, value: Value, start: PointId, end: PointId) -> PointId {
    flow = firmware.flow
    variable = u16(value.parked_in)
    can_skip = @pace is :quick and value.holder != any_byte
    if can_skip and @directories.get(variable) is some(directory) {
      access = directory.first_in(value.holder, start, directory.first_in(any_byte, start, end))
      return marks.first_bit(
        start,
        access,
        index => flow.calls.word(index),
        call => {
          flow.callee(call) is some(callee) and firmware.footprints.touches(callee, variable)
        },
      )
    }

    marks.first_bit(
      start,
      end,
      index => @sites.word(index) | flow.calls.word(index),
      point => {
        callee = flow.callee(point) else return firmware.accesses.is_of(point, variable)
        firmware.footprints.touches(callee, variable)
      },
    )
  }

  fn park(
    edit self,
    firmware: Firmware,
    subject: Subject,
    value: Value,
    parked: Value,
    edit kept: Kept,
  ) {
    if not @can_feed(firmware, u16(parked.parked_in), subject) { return }
    if value.parked_in == not_parked { @values.push(parked) }
    kept.add(parked.fact())
  }

  // It's no use unless it can be stored back, in the subject or where it was parked.
  fn is_loaded(self, value: Value, load: PointId, place: u32) -> Bool {
    value.may_be_in(place) and (@released.is_empty() or @feeders.is_load.has(load))
  }

  fn holds_back(self, value: Value) -> Bool {
    value.parked_in != not_parked and not @released.has(value.parked_in)
  }

  fn release(edit self, firmware: Firmware, edit flood: Flood) { @fill(firmware, edit flood) }
}

// Lets the values go on from as many variables as the flood has room for.
fn Parking.fill(edit self, firmware: Firmware, edit flood: Flood) {
  if @released.is_empty() {
    @values.sort_by(value => value.fact())
    @values.dedup()
  }

  while @values.last() is some(last) {
    variable = u16(last.parked_in)
    start = @values.partition_point(value => value.parked_in < variable)
    known = @feeders.loads.size
    is_spilled = @values[start..].all(value => value.holder != any_byte)
      and @spills.trace(firmware, variable, edit @feeders)
    if not is_spilled {
      for point in firmware.accesses.points_of(variable) { @feeders.add(firmware, point) }
    }

    var facts = @values[start..].map(value => value.fact())
    if @feeders.loads[known..].any(load => firmware.accesses.is_of(load, variable)) {
      add_other_bytes(firmware, variable, edit facts)
    }

    // Any that are left out are still followed, though not in a flood.
    facts.truncate(floods.max_facts)
    if flood.size() + facts.size > floods.max_facts { return }
    @add_to_flood(firmware, variable, facts, is_spilled, edit flood)
    @released.add(variable)
    @values.truncate(start)
  }
}

// This is for a variable whose values seem to move among its bytes.
fn add_other_bytes(firmware: Firmware, variable: VariableId, edit facts: List<Fact>) {
  for point in firmware.accesses.points_of(variable) {
    if facts.size >= floods.max_facts { return }
    if firmware.survey.transfer_at(point).stored == 0 { continue }
    parked = Value { holder: holder_at(firmware.flow.word(point)), parked_in: variable }
    facts.push_unique(parked.fact())
  }
}

fn Parking.add_to_flood(
  self,
  firmware: Firmware,
  variable: VariableId,
  facts: [Fact],
  is_spilled: Bool,
  edit flood: Flood,
) {
  flow = firmware.flow
  first = flood.size()
  flood.add_kin(flow, variable, facts)
  if is_spilled { flood.let_into(flow, @spills.scope) } else { flood.let_loose() }
  for point in firmware.accesses.points_of(variable) {
    if is_spilled and not @spills.scope.has(flow.routine_of(point)) { continue }
    place = holder_at(flow.word(point))
    if @feeders.is_load.has(point) {
      var loaded = u64(0)
      for index, fact in facts {
        if Value.of(fact).may_be_in(place) { loaded |= u64(1) << (first + index) }
      }

      flood.add_busy(flow.routine_of(point), loaded)
      flood.make_due(flow, flow.routine_of(point))
    } else if firmware.survey.transfer_at(point).stored != 0 {
      index = facts.find_where(fact => Value.of(fact).is_surely_in(place)) else continue
      flood.add_overwrite(flow, point, first + index)
    }
  }
}
