// Joins indexed touches into whole accesses, where their bursts alone don't make them so.
import bitset { BitSet }
import graph
import /src/inputs/isa { Address, Instruction }
import ./accesses { Access, Element }
import ./bursts { Inlets, Role }
import ./firmware { Firmware }
import ./flow { PointId }

pub data Use { point: PointId, address: Address, access: Access, role: Role }

// A bridge is a gap that's checked whatever else is touched or called in it.
pub data Joints {
  roles: Map<PointId, Role> = Map(),
  bridge_starts: Set<PointId> = Set(),
  bridge_ends: Set<PointId> = Set(),
  steps: List<(PointId, PointId)> = [],  // the bridges in stepped runs
  stepped_from: Map<PointId, Element> = Map(),
}

type Shape = loose | run | stepped | branches

data Place { byte: Int, to_come: BitSet }

// One way to group some uses into an access. They're known by their positions in the series.
data Reading { shape: Shape, last: Int, places: Map<Int, Place> }

// One routine's uses of one index register, in the order of their addresses.
type Series {
  firmware: read Firmware,
  inlets: read Inlets,
  uses: read List<Use>,
  size: Int,
  is_write: Bool,
}

pub fn join(firmware: Firmware, inlets: Inlets, all: [Use], is_write: Bool) -> Joints {
  var joints = Joints {}
  groups = all.group_by(use => (firmware.flow.points[use.point].routine, use.access.operand.index))
  for (_, index), uses in groups {
    if index is none { continue }
    series = Series { firmware, inlets, uses, size: uses[0].access.variable.size, is_write }
    series.settle_all(series.readings(), edit joints)
  }

  joints
}

fn Series.settle_all(self, take left: List<Reading>, edit joints: Joints) {
  while left.first()?.last is some(start) {
    linked = graph.reachable([start], at => {
      left.filter(reading => reading.places.has(at)).flat_map(reading => reading.places.keys())
    })

    @settle(left.filter(reading => linked.has(reading.last)), edit joints)
    left.retain(reading => not linked.has(reading.last))
  }
}

fn Series.readings(self) -> List<Reading> {
  var found = List<Reading>()
  for last in 0..@uses.size {
    if @size == 1 { break }
    if @run_to(last) is some(reading) { found.push(reading) }
    if @paths_to(last) is some(reading) { found.push(reading) }
  }

  var stances = List<Stance>()
  for at in 0..@uses.size {
    stances.push(@stance_of(at, stances) else Stance { origin: at })
  }

  for first in 0..@uses.size { found.append(@steps_from(first, stances)) }

  found.sorted_by(reading => -@firmware.loops.ranks[@uses[reading.last].point])
}

// Returns the uses that name the same element, up to this one.
fn Series.siblings_to(self, last: Int) -> List<Int> {
  List
    .filled_by(last + 1, at => at)
    .filter(at => @uses[at].access.element() == @uses[last].access.element())
}

fn Series.sibling_at(self, point: PointId, other: Int) -> Int? {
  @uses.find_where(
    use => use.point == point and use.access.element() == @uses[other].access.element()
  )
}

// Takes each use and its byte, in the order that they come.
fn in_turn(shape: Shape, members: [(Int, Int)]) -> Reading {
  var places = Map<Int, Place>()
  for rank, (at, byte) in members {
    places[at] = Place { byte, to_come: BitSet.of(members[rank..].map(member => member.1)) }
  }

  Reading { shape, last: members[members.size - 1].0, places }
}

fn Series.each_follows(self, members: [Int], follows: fn(Use, Use) -> Bool) -> Bool {
  List
    .filled_by(members.size - 1, n => n)
    .all(n => follows(@uses[members[n]], @uses[members[n + 1]]))
}

fn Series.run_to(self, last: Int) -> Reading? {
  siblings = @siblings_to(last)
  members = siblings.last_items(@size)
  if Set.of(members.map(at => @uses[at].access.byte())).size < @size { return none }
  turns = members.map(at => (at, @uses[at].access.byte()))
  if @each_follows(members, (a, b) => @inlets.is_one_way(a.address, b.address)) {
    return in_turn(:loose, turns)
  }

  flow = @firmware.flow
  floor = siblings.get(siblings.size - @size - 1).map(at => @uses[at].address) else 0
  is_only_skipped = @each_follows(members, (a, b) => {
    onward = graph.reachable(
      [a.point],
      id => @successors(id).filter(next => a.address < flow.points[next].address < b.address),
    )
    @inlets.is_only_skipped(floor, a.address, b.address)
      and not onward.any(id => @changes_index(id))
  })

  if @is_write and is_only_skipped { in_turn(:branches, turns) } else { none }
}

fn Series.successors(self, id: PointId) -> List<PointId> {
  [@firmware.flow.points[id].next, @firmware.flow.points[id].branch].filter_map(next => next)
}

fn Series.predecessors(self, id: PointId) -> List<PointId> {
  flow = @firmware.flow
  flow.routines[flow.points[id].routine].points.filter(earlier => {
    flow.points[earlier].next == id or flow.points[earlier].branch == id
  })
}

// A call changes the index if any of its code does, on a path that returns.
fn Series.changes_index(self, start: PointId) -> Bool {
  flow = @firmware.flow
  code = graph.reachable([start], id => {
    points = flow.routines[flow.points[id].callee else return []].points
    returns = points.filter(point => flow.points[point].instruction is :ret)
    graph.reachable(returns, point => @predecessors(point)).keys()
  })

  code.any(id => {
    target = match flow.points[id].instruction {
      :compute(operation, register, _) if operation != :compare => register
      :load(register, _) => register
      else => return false
    }

    target == @uses[0].access.operand.index and (target < 8 or id == start)
  })
}

// Returns the uses that come last before this one, if every path has one, with another byte of its
// element and the same index.
fn Series.leaders_of(self, at: Int) -> List<Int>? {
  flow = @firmware.flow
  point = @uses[at].point
  before = graph.reachable(@predecessors(point), id => {
    if @sibling_at(id, at) is none { @predecessors(id) } else { [] }
  })

  between = before.keys().filter(id => @sibling_at(id, at) is none) + [point]
  leaders = before.filter_map(id => @sibling_at(id, at))
  is_broken = between.has(flow.routines[flow.points[point].routine].entry())
    or between.any(id => @firmware.loops.begins_endless(id))
    or leaders.any(leader => @uses[leader].access.byte() == @uses[at].access.byte())
    or before.any(id => @changes_index(id))
  if is_broken { none } else { leaders }
}

fn Series.always_leads_on(self, at: Int) -> Bool {
  later = graph.reachable(@successors(@uses[at].point), id => {
    if @sibling_at(id, at) is none { @successors(id) } else { [] }
  })

  later.all(id => {
    if @sibling_at(id, at) is some(next) { return @leaders_of(next) is not none }
    not @successors(id).is_empty() and not @firmware.loops.begins_endless(id)
  })
}

fn Series.paths_to(self, last: Int) -> Reading? {
  var places = Map<Int, Place>(), due: List<(Int, BitSet)> = [(last, BitSet())], shape = Shape.run
  while due.pop() is some((at, later)) {
    var place = Place { byte: @uses[at].access.byte(), to_come: later }
    if not place.to_come.add(place.byte) { return none }
    if places.get(at) is some(known) {
      if known != place { return none }
      continue
    }

    places[at] = place
    if place.to_come.count() == @size { continue }
    for leader in try @leaders_of(at) {
      (from, to) = (@uses[leader], @uses[at])
      goes_round = @firmware.loops.ranks[from.point] < @firmware.loops.ranks[to.point]
      if goes_round and not @always_leads_on(leader) { return none }
      is_straight = @siblings_to(at).last_items(2) == [leader, at]
        and @inlets.is_one_way(from.address, to.address)
      if not is_straight { shape = :branches }
      due.push((leader, place.to_come))
    }
  }

  Reading { shape, last, places }
}

// What has been added to a use's index since its straight run began, and in how many of the gaps.
data Stance { origin: Int, shift: Int = 0, steps: Int = 0 }

fn Series.target(self, at: Int) -> Int { @uses[at].access.operand.address }

fn Series.stance_of(self, at: Int, stances: [Stance]) -> Stance? {
  flow = @firmware.flow
  earlier =
    try @uses[..at].find_last_where(use => @inlets.is_one_way(use.address, @uses[at].address))
  (first, last) = (@uses[earlier].point, @uses[at].point)
  before =
    graph.reachable(@predecessors(last), id => if id == first { [] } else { @predecessors(id) })
  entry = flow.routines[flow.points[last].routine].entry()
  if entry != first and (entry == last or before.has(entry)) { return none }

  var sums = Map.of_pairs([(first, 0)]), due: List<PointId> = [first]
  while due.pop() is some(id) {
    after = sums[id] + try @step_at(id)
    for next in @successors(id)
        .filter(next => next != first and (next == last or before.has(next))) {
      if before.has(next) and not sums.has(next) { due.push(next) }
      if sums.get_or_insert(next, after) != after { return none }
    }
  }

  is_near = (@target(at) + sums[last] - @target(earlier)).abs() < @size
  Stance {
    origin: stances[earlier].origin,
    shift: stances[earlier].shift
      + if is_near { sums[last] } else { (sums[last] + 128).floor_mod(256) - 128 },
    steps: stances[earlier].steps + Int(before.any(id => @changes_index(id))),
  }
}

fn Series.step_at(self, id: PointId) -> Int? {
  if not @changes_index(id) { return 0 }
  match @firmware.flow.points[id].instruction {
    :compute(:add, _, :constant(amount)) => Int(amount)
    :compute(:subtract, _, :constant(amount)) => -Int(amount)
    else => none
  }
}

fn Series.steps_from(self, first: Int, stances: [Stance]) -> List<Reading> {
  reaches = List.filled_by(
    @uses.size,
    at => @target(at) + stances[at].shift - @uses[at].access.variable.address,
  )
  run = List
    .filled_by(@uses.size - first, n => first + n)
    .filter(at => stances[at].origin == stances[first].origin)
  near = run.filter(at => (reaches[at] - reaches[first]).abs() < @size)
  lowest = near.first_items(@size).min_by(at => stances[at].shift) else panic("it's near itself")
  [first, lowest].filter_map(anchor => {
    offsets = reaches.map(reach => reach - stances[anchor].shift)
    own = run.filter(at => offsets[at].floor_div(@size) == offsets[first].floor_div(@size))
    members = own.first_items(@size)
    is_whole = Set.of(members.map(at => offsets[at])).size == @size
      and members.has(anchor)
      and @each_follows(members, (a, b) => @inlets.is_one_way(a.address, b.address))
    if not is_whole or stances[members[@size - 1]].steps <= stances[first].steps { return none }
    in_turn(:stepped, members.map(at => (at, offsets[at].floor_mod(@size))))
  })
}

fn Reading.agrees_with(self, other: Reading) -> Bool {
  @places.all((at, own) => {
    place = other.places.get(at) else return true
    place.byte == own.byte and place.to_come.count() == own.to_come.count()
  })
}

fn as_they_come(rivals: [Reading]) -> List<Reading> {
  var taken = List<Reading>()
  for rival in rivals {
    if taken.all(other => other.agrees_with(rival)) { taken.push(rival) }
  }

  taken
}

fn exact_cover(rivals: [Reading]) -> List<Reading>? {
  taken = as_they_come(rivals)
  is_exact =
    rivals.all(rival => rival.places.all((at, _) => taken.any(each => each.places.has(at))))
  if is_exact { taken } else { none }
}

fn Series.length(self, reading: Reading) -> Int {
  members = reading.places.keys().sorted()
  @uses[members[members.size - 1]].address - @uses[members[0]].address
}

fn Series.code_in(self, reading: Reading) -> List<Instruction> {
  flow = @firmware.flow
  start = @uses[reading.places.keys().sorted()[0]]
  points = flow.routines[flow.points[start.point].routine].points.map(id => flow.points[id])
  points
    .filter(point => 0 < Int(point.address) - start.address < @length(reading))
    .map(point => point.instruction)
}

fn Series.settle(self, rivals: [Reading], edit joints: Joints) {
  certain = rivals.filter(rival => rival.shape != :loose)
  if exact_cover(rivals) is some(accesses) {
    if accesses.all(access => access.shape is :loose | :run) { return }
    for access in accesses.filter(access => access.shape != :loose) {
      @add_bridges(access, edit joints)
      for (from, to) in steps_in(access) {
        joints.stepped_from[@uses[to].point] = @uses[from].access.element()
      }

      for at, Place { byte, to_come } in access.places {
        var so_far = to_come.complement(@size)
        so_far.add(byte)
        joints.roles[@uses[at].point] = Role { so_far, to_come, next: none, is_whole: true }
      }
    }

    return
  }

  if certain != rivals { return @settle_all(certain, edit joints) }

  // An `ei` marks the end of an access that has nothing of the kind inside it.
  unbroken = as_they_come(rivals).filter(access => {
    access.shape != :run
      and @code_in(access).all(code => code is not :enable(_) | :disable(_) | :save | :restore)
  })

  kept = rivals.filter(rival => {
    is_parted =
      rival.shape != :branches and @code_in(rival).any(code => code is :enable(_) | :restore)
    not is_parted or unbroken.all(access => access.agrees_with(rival))
  })

  if kept != rivals { return @settle_all(kept, edit joints) }

  // Some byte is lone. Each new shape is checked, unless a straight run has a better claim.
  runs = certain.filter(
    rival => rival.shape == :run
      and @each_follows(rival.places.keys().sorted(), (a, b) => a.role.next == b.address)
  )
  for rival in certain.filter(rival => rival.shape != :run) {
    if runs.all(run => run.agrees_with(rival) or @length(rival) < @length(run)) {
      @add_bridges(rival, edit joints)
    }
  }
}

fn steps_in(reading: Reading) -> List<(Int, Int)> {
  if reading.shape != :stepped { return [] }
  members = reading.places.keys()
  List.filled_by(members.size - 1, n => (members[n], members[n + 1]))
}

fn Series.add_bridges(self, reading: Reading, edit joints: Joints) {
  for (from, to) in steps_in(reading) { joints.steps.push((@uses[from].point, @uses[to].point)) }
  if reading.shape == :stepped { return }
  for at, place in reading.places {
    if place.to_come.count() > 1 { joints.bridge_starts.add(@uses[at].point) }
    if place.to_come.count() < @size { joints.bridge_ends.add(@uses[at].point) }
  }
}
