// A rough way to follow a parked value, for when it spreads to too many places to follow each. It
// finds every update, and may find more.
//
// The value is only followed into the bytes from which it can get back to its element. An indexed
// load would make that every byte, so it's taken to see whatever was ever parked in its variable.
// Once the value is in a few places, the rest count as one, where it's adrift and never
// overwritten.
import ../code/accesses { Element, Subject, VariableId }
import ../code/firmware { Firmware }
import ../code/flow { PointId }
import ../search/search { Kept }
import ../sets/marks { Marks }
import ./feeders { Feeders }
import ./memory { Directory, Memory }
import ./values { Holder, Value, adrift, any_byte, holder_at, some_byte }

// What's known about the ways back to one of a variable's elements.
pub type Drift {
  max_places: Int,
  max_last_places: Int,  // With more bytes to come back from, a value is adrift at once.
  element: Element = Element { number: 0, index: none },
  feeders: Feeders,
  directories: Map<VariableId, Directory> = Map(),
  last_loads: List<PointId> = [],  // These can be stored in the element.
  sources: Marks,                  // the variables that they load

  // Those of the sources that have been traced, the loads that can lead to a last one, and the
  // places that they load.
  traced: Marks,
  loads: Marks,
  wanted: Set<Value> = Set(),

  // The places that the value has been in. Each has its accesses, and the calls that lead to them.
  places: List<Value> = [],
  events: List<Marks> = [],
  room: Int = 0,  // for places other than adrift
}

pub fn Drift.new(firmware: Firmware, max_places: Int, max_last_places: Int) -> Drift {
  no_variables = Marks(firmware.accesses.variables.size)
  Drift {
    max_places,
    max_last_places,
    feeders: Feeders(firmware.flow),
    sources: no_variables,
    traced: no_variables,
    loads: Marks(firmware.flow.points.size),
  }
}

// `last_loads` are those that can be stored in any of the subject's elements.
pub fn Drift.aim(
  edit self,
  firmware: Firmware,
  subject: Subject,
  element: Element,
  last_loads: [PointId],
) {
  @element = element
  @feeders.clear()
  @sources.clear()
  @traced.clear()
  @loads.clear()
  @wanted.clear()
  @places.clear()
  is_array = subject.variable.count > 1
  for site in subject.sites {
    if is_array and site.access.element.may_be(element) { @feeders.add(firmware, site.point) }
  }

  loads = if is_array { @feeders.loads[..] } else { last_loads }
  @last_loads = loads.filter(load => @can_see(firmware, subject, load))
  var addresses = Marks(0x10000), count = 0
  for load in @last_loads {
    @sources.add(firmware.accesses.variable_at(load))
    count += Int(addresses.add(firmware.flow.word(load).address()))
  }

  @room = if count > @max_last_places { 0 } else { @max_places }
}

// Whether a load can see a parked value. A store that may be to the element parks nothing.
fn Drift.can_see(self, firmware: Firmware, subject: Subject, load: PointId) -> Bool {
  site = firmware.accesses.position(load, subject.id) else return true
  @element.index is none and subject.sites[site].access.element != @element
}

// Finds the places in one variable from which a value can get to a last load.
fn Drift.trace_back(edit self, firmware: Firmware, subject: Subject, variable: VariableId) {
  directory = @directories.get_or_insert_by(variable, () => Directory.of(firmware, variable))
  @feeders.clear()
  if variable != subject.id {
    directory.each_at(any_byte, point => @feeders.add(firmware, point))
    @wanted.put(Value { holder: any_byte, parked_in: variable })
  }

  var due = copy @last_loads, known = 0
  loop {
    due.extend(@feeders.loads[replace(edit known, @feeders.loads.size)..])
    load = due.pop() else return
    if not (firmware.accesses.is_of(load, variable) and @can_see(firmware, subject, load)) {
      continue
    }

    @loads.add(load)
    place = holder_at(firmware.flow.word(load))
    if place == any_byte {
      @wanted.put(Value { holder: some_byte, parked_in: variable })
    } else if @wanted.add(Value { holder: place, parked_in: variable }) {
      directory.each_at(place, point => @feeders.add(firmware, point))
    }
  }
}

// Returns what stands for a value that's parked in a place, if it can get back from there.
fn Drift.place_for(edit self, firmware: Firmware, subject: Subject, value: Value) -> Value? {
  variable = value.variable()
  if not @sources.has(variable) { return none }
  if @places.has(value) { return value }
  has_room = @places.size < @room
  if has_room and @traced.add(variable) { @trace_back(firmware, subject, variable) }
  if @traced.has(variable) and not @wanted.has(value) { return none }
  place = if has_room { value } else { adrift }
  if not @places.has(place) { @add_place(firmware, place) }
  place
}

fn Drift.add_place(edit self, firmware: Firmware, place: Value) {
  if @events.size == @places.size { @events.push(Marks(firmware.flow.points.size)) }
  accesses = @accesses_to(firmware, place)
  edit events = @events[@places.size]
  events.clear()
  for point in firmware.flow.with_calls_to(accesses) { events.add(point) }
  @places.push(place)
}

fn Drift.accesses_to(self, firmware: Firmware, place: Value) -> List<PointId> {
  if place == adrift { return @last_loads }
  firmware.accesses.points_of(place.variable()).filter(point => {
    at = holder_at(firmware.flow.word(point))
    if not @loads.has(point) { return place.is_surely_in(at) }
    place.holder == any_byte or place.holder == if at == any_byte { some_byte } else { at }
  })
}

pub Drift is Memory {
  fn next_access(self, _firmware: Firmware, value: Value, start: PointId, end: PointId) -> PointId {
    @events[@places.find(value) else panic("it was parked here")].first_in(start, end)
  }

  fn park(
    edit self,
    firmware: Firmware,
    subject: Subject,
    _value: Value,
    parked: Value,
    edit kept: Kept,
  ) {
    for value in [parked, Value { ..parked, holder: some_byte }] {
      if @place_for(firmware, subject, value) is some(place) { kept.add(place.fact()) }
    }
  }

  fn is_loaded(self, _value: Value, _load: PointId, _place: Holder) -> Bool { true }
}
