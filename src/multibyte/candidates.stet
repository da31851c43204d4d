// Finds the groups of indexed touches that take every byte of one element.
//
// These candidates can overlap, as "high, low" does with both accesses in "low, high, low, high".
part stepping

import bitset { BitSet }
import graph
import ../code/firmware { Firmware }
import ../code/flow { PointId }
import ../inputs/isa { Address, Register, Word }
import ./touches { Touch }

pub type Shape =
  | run       // one straight run, in which the index doesn't change
  | loose     // one straight run, whatever happens to the index
  | stepped   // one straight run, in which constants are added to the index or subtracted
  | branches  // any other paths, on which the index doesn't change

// One of a candidate's touches, by its position in the series. `rank` is how many bytes come before
// it, and `leader` is a touch that can have the last of those.
pub data Part { touch: u16, byte: u16, rank: u16, leader: u16? }

fn Part.new(touch: Int, byte: Int, rank: Int, leader: Int?) -> Part {
  Part { touch: u16(touch), byte: u16(byte), rank: u16(rank), leader: leader.map(at => u16(at)) }
}

// Two candidates can share a touch, as paths through one access do, if they agree about it.
pub fn Part.agrees_with(self, other: Part) -> Bool { @byte == other.byte and @rank == other.rank }

// The parts are in the order of their ranks, and only one has the highest.
pub data Candidate { shape: Shape, parts: List<Part> }

pub fn Candidate.last(self) -> Part { @parts[@parts.size - 1] }

// One routine's touches through one index register, in the order of their addresses.
pub type Series {
  firmware: read Firmware,
  pub readonly touches: List<Touch>,
  positions: Set<PointId>,
  index: Register,
  size: Int,
}

pub fn Series.new(
  firmware: Firmware,
  take touches: List<Touch>,
  index: Register,
  size: Int,
) -> Series {
  Series { firmware, positions: Set.of(touches.map(touch => touch.point)), touches, index, size }
}

// These are in the order that they finish.
pub fn Series.candidates(self, is_write: Bool) -> List<Candidate> {
  leaders = List.filled_by(@touches.size, touch => @leaders_of(touch))
  previous = @previous_in_element()
  var found = List<Candidate>()
  for last in 0..@touches.size {
    paths = @paths_to(last, leaders)
    row = @row_to(last, previous)
    is_run =
      row is some(parts) and parts.all(part => @is_one_way(part.leader else part.touch, part.touch))
    if row is some(parts) and (is_run or (is_write and @is_only_skipped(parts, previous))) {
      found.push(Candidate { shape: if is_run { :loose } else { :branches }, parts })
    }

    if paths is some(parts) {
      found.push(Candidate { shape: if is_run and paths == row { :run } else { :branches }, parts })
    }
  }

  found.append(@stepped_runs())
  found.sort_by(candidate => @order_of(candidate.last().touch))
  found
}

// Returns a candidate's lowest address and its highest.
fn Series.span(self, candidate: Candidate) -> (Address, Address) {
  addresses = candidate.parts.map(part => @touches[part.touch].address).sorted()
  (addresses[0], addresses[addresses.size - 1])
}

pub fn Series.length(self, candidate: Candidate) -> Int {
  (lowest, highest) = @span(candidate)
  highest - lowest
}

// Returns the instructions in a candidate's span that change the enable register or the save slot.
pub fn Series.switches_in(self, candidate: Candidate) -> List<Word> {
  flow = @firmware.flow
  (lowest, highest) = @span(candidate)
  (first, end) = flow.points_of(flow.routine_of(@touches[0].point))
  var words = List<Word>()
  flow.switches.each_in(first, end, point => if lowest < flow.address(point) < highest {
    words.push(flow.word(point))
  })

  words
}

// This rises along any path, except where it goes back round a loop.
fn Series.order_of(self, touch: Int) -> (Int, PointId) {
  point = @touches[touch].point
  (-Int(@firmware.loops.ranks[@firmware.flow.block_of(point)]), point)
}

fn Series.is_one_way(self, first: Int, last: Int) -> Bool {
  @firmware.inlets.is_one_way(@touches[first].address, @touches[last].address)
}

// For each touch, this is the one before it by address that names the same element.
fn Series.previous_in_element(self) -> List<Int?> {
  var latest = Map<u16, Int?>(), previous = List<Int?>()
  for position, touch in @touches {
    previous.push(replace(edit latest.get_or_insert(touch.element.number, none), position))
  }

  previous
}

// Goes back from a touch by address, and returns the parts if they have each byte once.
fn Series.row_to(self, last: Int, previous: [Int?]) -> List<Part>? {
  var parts = List<Part>(), bytes = BitSet(), leader: Int? = last
  for rank in reverse 0..@size {
    touch = try leader
    leader = if rank > 0 { previous[touch] } else { none }
    if not bytes.add(@touches[touch].byte) { return none }
    parts.push(Part(touch, @touches[touch].byte, rank, leader))
  }

  parts.reversed()
}

// Whether a row has one index, and is only entered halfway by branches that skip some of its bytes.
fn Series.is_only_skipped(self, row: [Part], previous: [Int?]) -> Bool {
  flow = @firmware.flow
  floor = previous[row[0].touch].map(touch => @touches[touch].address) else 0
  row.all(part => {
    (from, to) = (@touches[part.leader else return true], @touches[part.touch])
    if not @firmware.inlets.is_only_skipped(floor, from.address, to.address) { return false }
    onward = graph.reachable([from.point], point => {
      flow.successors(point).filter(next => from.address < flow.address(next) < to.address)
    })

    not onward.any(point => @firmware.survey.overwrites(flow, point, @index))
  })
}

// Returns a point's touch, if it names the same element as another.
fn Series.sibling_at(self, point: PointId, other: Int) -> Int? {
  touch = try @positions.position(point)
  if @touches[touch].element == @touches[other].element { touch } else { none }
}

// Returns the touches of its element that come last before this one. There are none unless every
// path has one, of another byte and with the same index.
fn Series.leaders_of(self, touch: Int) -> List<Int> {
  flow = @firmware.flow
  entry = flow.routines[flow.routine_of(@touches[touch].point)].entry
  var leaders = List<Int>(), seen = Set<PointId>(), due: List<PointId> = [@touches[touch].point]
  while due.pop() is some(point) {
    if point == entry or @firmware.loops.begins_endless(flow, point) { return [] }
    for earlier in flow.predecessors(point) {
      if not seen.add(earlier) { continue }
      if @firmware.survey.overwrites(flow, earlier, @index) { return [] }
      leader = @sibling_at(earlier, touch) else {
        due.push(earlier)
        continue
      }

      if @touches[leader].byte == @touches[touch].byte { return [] }
      leaders.push(leader)
    }
  }

  leaders
}

// Goes back from a touch one byte at a time, and returns the parts if every path has each byte
// once.
fn Series.paths_to(self, last: Int, leaders: [List<Int>]) -> List<Part>? {
  var parts = List<Part>(), layer = Map.of_pairs([(last, BitSet.of([@touches[last].byte]))])
  for rank in reverse 1..@size {
    for touch, to_come in replace(edit layer, Map()) {
      parts.push(Part(touch, @touches[touch].byte, rank, try leaders[touch].first()))

      for leader in leaders[touch] {
        var bytes = copy to_come
        if not bytes.add(@touches[leader].byte) or layer.get_or_insert(leader, bytes) != bytes {
          return none
        }

        // Otherwise a lone byte before a loop would put the loop's whole accesses out of step.
        goes_round = @order_of(leader) > @order_of(touch)
        if goes_round and @can_be_left(leader, leaders) { return none }
      }
    }
  }

  for touch, _ in layer {
    parts.push(Part(touch, @touches[touch].byte, rank: 0, leader: none))
  }

  is_each_once = Set.of(parts.map(part => part.touch)).size == parts.size
  if is_each_once { parts.reversed() } else { none }
}

// Whether some path from a touch doesn't go on to one that it leads.
fn Series.can_be_left(self, touch: Int, leaders: [List<Int>]) -> Bool {
  flow = @firmware.flow
  later = graph.reachable(flow.successors(@touches[touch].point), point => {
    if @sibling_at(point, touch) is none { flow.successors(point) } else { [] }
  })

  later.any(point => {
    if @sibling_at(point, touch) is some(next) { return leaders[next].is_empty() }
    flow.successors(point).is_empty() or @firmware.loops.begins_endless(flow, point)
  })
}
