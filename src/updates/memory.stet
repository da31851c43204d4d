// What a search asks about a value while it's parked. parking.stet answers exactly, and drifts.stet
// roughly.
import ../code/accesses { Subject, VariableId }
import ../code/firmware { Firmware }
import ../code/flow { PointId }
import ../search/floods { Flood }
import ../search/search { Kept }
import ./values { Holder, Value, holder_at }

pub trait Memory {
  // Returns the first access or call in a range that matters to the value, or the range's end.
  next_access(self, firmware: Firmware, value: Value, start: PointId, end: PointId) -> PointId

  // Adds to `kept` what comes of storing a value, if that might get back to the subject.
  park(
    edit self,
    firmware: Firmware,
    subject: Subject,
    value: Value,
    parked: Value,
    edit kept: Kept,
  )

  // Whether one of those accesses, which loads this place, can take the value.
  is_loaded(self, value: Value, load: PointId, place: Holder) -> Bool

  // These are as for a Tracker.
  holds_back(self, value: Value) -> Bool { false }
  release(edit self, firmware: Firmware, edit flood: Flood) {}
}

// A large variable's accesses, in the order of their places and then of their points. It saves
// passing all of them for each byte that a value is parked in.
pub type Directory { keys: List<u64> }

fn key_of(place: Holder, point: PointId) -> u64 { (u64(place) << 32) | point }

pub fn Directory.of(firmware: Firmware, variable: VariableId) -> Directory {
  points = firmware.accesses.points_of(variable)
  Directory {
    keys: points.map(point => key_of(holder_at(firmware.flow.word(point)), point)).sorted(),
  }
}

// Returns the first access to a place in a range, or the range's end.
pub fn Directory.first_in(self, place: Holder, start: PointId, end: PointId) -> PointId {
  found = @keys.get(@keys.partition_point(key => key < key_of(place, start))) else return end
  if found < key_of(place, end) { u32.wrap(found) } else { end }
}

pub inline fn Directory.each_at(self, place: Holder, visit: fn(PointId)) {
  for key in @keys[@keys.partition_point(key => key < key_of(place, 0))..] {
    if key >> 32 != place { break }
    visit(u32.wrap(key))
  }
}
