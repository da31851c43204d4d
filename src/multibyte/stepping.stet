// Finds the straight runs that take every byte of an element by adding constants to their index.
part of candidates

// Where a touch's index stands, counted from the touch that its straight run begins with.
data Stance { origin: Int, shift: Int = 0, steps: Int = 0 }

fn Series.stepped_runs(self) -> List<Candidate> {
  var stances = List<Stance>(), found = List<Candidate>()
  for touch in 0..@touches.size {
    stances.push(@stance_of(touch, stances) else Stance { origin: touch })
  }

  if stances.all(stance => stance.steps == 0) { return [] }

  // The index is taken to be a whole number of elements at the first byte, or where it's lowest.
  for first in 0..@touches.size {
    lowest = @lowest_near(first, stances)
    for anchor in Set.of([first, lowest]) {
      run = Candidate { shape: :stepped, parts: @run_from(first, anchor, stances) else continue }
      if stances[run.last().touch].steps > stances[first].steps { found.push(run) }
    }
  }

  found
}

fn Series.offset(self, touch: Int) -> Int {
  @touches[touch].element.number * @size + @touches[touch].byte
}

fn Series.stance_of(self, touch: Int, stances: [Stance]) -> Stance? {
  for earlier in reverse 0..touch {
    if not @is_one_way(earlier, touch) { continue }
    (added, is_stepped) = try @added_between(@touches[earlier].point, @touches[touch].point)

    // A register wraps round, so adding 255 takes off 1, except in an element that's large enough.
    is_near = (@offset(touch) + added - @offset(earlier)).abs() < @size
    shift = if is_near { added } else { Int(i8.wrap(added)) }
    before = stances[earlier]
    return Stance { ..before, shift: before.shift + shift, steps: before.steps + Int(is_stepped) }
  }

  none
}

// Returns what every path to `last` adds to the index after `first`, and whether any has a step.
fn Series.added_between(self, first: PointId, last: PointId) -> (Int, Bool)? {
  flow = @firmware.flow
  var sums = Map.of_pairs([(last, 0)]), due: List<PointId> = [last], is_stepped = false
  while due.pop() is some(point) {
    if point == first { continue }
    if point == flow.routines[flow.routine_of(point)].entry { return none }
    for earlier in flow.predecessors(point) {
      var sum = copy sums[point]
      if @firmware.survey.overwrites(flow, earlier, @index) {
        is_stepped = true
        sum += match flow.instruction(earlier) {
          :compute(:add, _, :constant(amount)) => Int(amount)
          :compute(:subtract, _, :constant(amount)) => -Int(amount)
          else => return none
        }
      }

      if not sums.has(earlier) { due.push(earlier) }
      if sums.get_or_insert(earlier, sum) != sum { return none }
    }
  }

  (sums[first], is_stepped)
}

// Of the next touches that could share an element with this one, returns the one with the lowest
// index.
fn Series.lowest_near(self, first: Int, stances: [Stance]) -> Int {
  var lowest = first, count = 1
  for touch in first + 1..@touches.size {
    distance = @offset(touch) + stances[touch].shift - @offset(first) - stances[first].shift
    if stances[touch].origin != stances[first].origin or distance.abs() >= @size { continue }
    if stances[touch].shift < stances[lowest].shift { lowest = touch }
    count += 1
    if count == @size { break }
  }

  lowest
}

// Collects the bytes of the first touch's element, if the index is a whole number of elements at
// the anchor.
fn Series.run_from(self, first: Int, anchor: Int, stances: [Stance]) -> List<Part>? {
  element = (@offset(first) + stances[first].shift - stances[anchor].shift).floor_div(@size)
  var parts = List<Part>(), bytes = BitSet()
  for touch in first..@touches.size {
    byte = @offset(touch) + stances[touch].shift - stances[anchor].shift - element * @size
    if stances[touch].origin != stances[first].origin or not 0 <= byte < @size { continue }
    leader = parts.last()?.touch
    if not bytes.add(byte) or (leader is some(earlier) and not @is_one_way(earlier, touch)) {
      break
    }

    parts.push(Part(touch, byte, parts.size, leader))
    if parts.size == @size { break }
  }

  if parts.size == @size and parts.any(part => part.touch == anchor) { parts } else { none }
}
