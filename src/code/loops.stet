// Finds the loops in each routine, and how they nest.
//
// A loop is the code on the cycles through one head, which is where a depth-first search first
// enters it. Inner loops are found first, and are then taken whole into the ones around them.
import graph { Graph, UnionFind }
import ./flow { BlockId, Flow, PointId }

// A loop's number is lower than that of any loop around it.
pub type LoopId = u32

// A range of numbers, which holds the ranges of the loops inside.
data Span { start: Int, end: Int }

pub type Loops {
  innermost: List<LoopId?>,  // for each block
  parents: List<LoopId?> = [],
  pub readonly heads: List<BlockId> = [],
  spans: List<Span> = [],
  is_endless_head: List<Bool>,
  pub readonly endless_heads: List<PointId> = [],

  // A block ranks above those that it leads to, unless it jumps back to the head of a loop.
  pub readonly ranks: List<u32> = [],
}

pub fn Loops.of(flow: Flow) -> Loops {
  // allow(slow-guard): it checks each entry once, which costs less than the search itself.
  order = flow.onward.postorder(flow.routines.map(routine => Int(flow.block_of(routine.entry))))
  var nest = Nest { backward: flow.backward, ranks: List.filled(order.size, u32(0)) }
  for rank, block in order { nest.ranks[block] = u32(rank) }
  var loops = Loops {
    innermost: List<LoopId?>.filled(order.size, none),
    is_endless_head: endless_heads(flow, nest.ranks),
  }

  for head in order { loops.add_loops_at(flow, edit nest, head) }
  for id, block in flow.blocks {
    if loops.is_endless_head[id] { loops.endless_heads.push(block.first) }
  }

  loops.spans = spans_of(loops.parents)
  loops.ranks = take nest.ranks
  loops
}

fn spans_of(parents: [LoopId?]) -> List<Span> {
  var sizes = List.filled(parents.size, 1)
  for id, parent in parents {
    if parent is some(outer) { sizes[outer] += sizes[id] }
  }

  // Each loop takes its span from the end of what's left of its parent's.
  var spans = List.filled(parents.size, Span { start: 0, end: 0 })
  var ends = List.filled(parents.size, 0), outermost_end = parents.size
  for id, parent in reverse parents {
    edit end = if parent is some(outer) { ends[outer] } else { outermost_end }
    spans[id] = Span { start: end - sizes[id], end }
    end = spans[id].start
    ends[id] = spans[id].end
  }

  spans
}

// Returns the innermost loop around a block.
pub fn Loops.around(self, block: BlockId) -> LoopId? { @innermost[block] }

// The same, but loops that share a head count as one, which is the outer of them.
pub fn Loops.whole_around(self, block: BlockId) -> LoopId? { @whole(try @around(block)) }

// Returns the next such loop outside this one.
pub fn Loops.whole_outside(self, id: LoopId) -> LoopId? { @whole(try @parents[id]) }

fn Loops.whole(self, id: LoopId) -> LoopId {
  if @parents[id] is some(outer) and @heads[outer] == @heads[id] { outer } else { id }
}

pub fn Loops.holds(self, outer: LoopId, block: BlockId) -> Bool {
  inner = @around(block) else return false
  @spans[outer].start <= @spans[inner].start < @spans[outer].end
}

// Whether this is where a loop with no way out is entered, as a main loop is.
pub fn Loops.begins_endless(self, flow: Flow, point: PointId) -> Bool {
  block = flow.block_of(point)
  @is_endless_head[block] and flow.blocks[block].first == point
}

type Nest {
  backward: read Graph,
  ranks: List<u32>,  // Among the blocks that lead to a head, those in its loop rank no higher.

  // Each group has a loop and those inside it. It's known by its root, and has that loop's number
  // and the blocks that lead into it.
  groups: UnionFind = UnionFind(),
  outermost: Map<Int, (LoopId, List<BlockId>)> = Map(),
}

fn Loops.add_loops_at(edit self, flow: Flow, edit nest: Nest, head: BlockId) {
  latches = flow.backward.successors(head).filter(from => nest.ranks[from] <= nest.ranks[head])
  if latches.is_empty() { return }

  // Jumps back to one head make one loop. But a main loop can begin with another loop, which is
  // told by the test that lets it end.
  if @is_endless_head[head] {
    tested = latches.filter(from => flow.onward.successors(from).get(1) == head)
    if 0 < tested.size < latches.size { @add_loop(edit nest, head, tested) }
  }

  @add_loop(edit nest, head, latches)
}

// Walks back from the blocks that come round to the head.
fn Loops.add_loop(edit self, edit nest: Nest, head: BlockId, take due: List<BlockId>) {
  id = u32(@parents.size)
  @parents.push(none)
  @heads.push(head)
  var entries = List<BlockId>()
  due.push(head)
  while due.pop() is some(block) {
    if nest.ranks[block] > nest.ranks[head] {
      entries.push(block)
    } else if @around(block) is some(inner) {
      (outer, ways_in) = nest.outermost.swap_remove(nest.groups.find(inner)) else continue
      @parents[outer] = id
      _ = nest.groups.union(inner, id)
      due.append(ways_in)
    } else {
      @innermost[block] = id
      earlier = nest.backward.successors(block)
      if block == head { entries.extend(earlier) } else { due.extend(earlier) }
    }
  }

  nest.outermost[nest.groups.find(id)] = (id, entries)
}

// Says of each block whether it's the head of a loop with no way out.
fn endless_heads(flow: Flow, ranks: [u32]) -> List<Bool> {
  var is_head = List.filled(flow.blocks.size, false)
  components = flow.onward.strongly_connected_components()
  for component in 0..components.count {
    members = components.members(component)
    is_endless = members.all(member => {
      nexts = flow.onward.successors(member)
      not nexts.is_empty() and nexts.all(next => components.labels[next] == component)
    })

    if is_endless and members.max_by(member => ranks[member]) is some(head) { is_head[head] = true }
  }

  is_head
}
