// Looks ahead as if no access stopped early, as an increment does when there's no carry. The byte
// that such an access leaves over is its own, so it's no reason to take one from the access before.
part of pairing

fn Judge.is_whole_but_for_stops(
  edit self,
  ground: Ground,
  start: PointId,
  progress: Progress,
) -> Bool {
  flow = ground.firmware.flow
  question = @unstopped.from_event(flow, ground.route(), start, progress)
  not @unstopped.rejects(flow, ground.route(), question, (leg, reached) => {
    move = ground.strictly(edit @sets, leg, reached, looks_on: false)
    can_stop = move is :pass and leg.is_branch() and reached.is_open()
    if can_stop and way_on(ground, @sets, leg, reached.so_far()) is some(way) {
      return :take_only(way)
    }

    move
  })
}

// If a branch can stop an access early, returns the way that goes on to a byte which the other
// skips. A byte of the next turn, of a loop or of a recursion, doesn't count.
fn way_on(ground: Ground, sets: ByteSets, branch: Leg, so_far: ByteSet) -> LegId? {
  if begins_turn(ground, branch.point) or is_parted_from_byte(ground, branch.point) { return none }
  flow = ground.firmware.flow
  ranks = ground.firmware.loops.ranks
  start = flow.block_of(branch.point)
  ways = flow.onward.successors(start)
  for way, leg in [branch.next, branch.branch] {
    if ranks[ways[way]] >= ranks[start] { continue }
    shared = graph.reachable([ways[1 - way]], block => {
      if block == start { [] } else { flow.onward.successors(block).list() }
    })

    own = graph.reachable([ways[way]], block => {
      if shared.has(block) or first_part(ground, block) is not none { return [] }
      flow.onward.successors(block).filter(next => ranks[next] < ranks[block])
    })

    has_next_byte = own.difference(shared).any(block => {
      point = first_part(ground, block) else return false
      if ground.touch_at(point) is some(touch) { return not sets.has(so_far, touch.byte) }
      cycle = flow.callee(point).map(callee => flow.cycles.labels[callee])
      cycle != flow.cycles.labels[flow.routine_of(point)]
    })

    if has_next_byte { return leg }
  }

  none
}

// Returns a block's first touch, or call that can have a part of an access.
fn first_part(ground: Ground, id: BlockId) -> PointId? {
  block = ground.firmware.flow.blocks[id]
  point = marks.first_bit(
    block.first,
    block.last + 1,
    index => ground.events().word(index),
    at => {
      callee = ground.callee_at(at) else return ground.touch_at(at) is not none
      not ground.is_self_contained(callee)
    },
  )

  if point <= block.last { point } else { none }
}

// Whether a branch comes before all the bytes of a loop's turn, or of a recursive routine.
fn begins_turn(ground: Ground, branch: PointId) -> Bool {
  flow = ground.firmware.flow
  last = last_before(flow, branch, point => ground.is_event(point))
  if ground.firmware.loops.around(flow.block_of(branch)) is some(id) {
    return not ground.firmware.loops.holds(id, flow.block_of(last else return true))
  }

  last is none and flow.callees.is_on_cycle(flow.cycles, flow.routine_of(branch))
}

// Whether an `ei` or a `restore` has come since the last byte, and the branch doesn't test a byte.
fn is_parted_from_byte(ground: Ground, branch: PointId) -> Bool {
  flow = ground.firmware.flow
  survey = ground.firmware.survey
  last = last_before(flow, branch, point => ground.is_event(point) or may_enable(flow, point))
  if ground.is_event(last else return false) { return false }
  entry = flow.routines[flow.routine_of(branch)].entry
  var point = branch, tested = survey.transfer_at(branch).tested
  while point != entry and flow.predecessors(point) is [earlier] {
    point = earlier
    changed = survey.changed_by(flow, point)
    if tested & changed == 0 { continue }
    if ground.is_event(point) { return false }
    tested = (tested & ~changed) | survey.transfer_at(point).inputs
  }

  true
}
