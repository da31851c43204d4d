// Finds the loops in each routine, and how they nest.
//
// A loop is the code on the cycles through one head, which is where a depth-first search first
// enters it. Inner loops are found first, and are then taken whole into the ones around them.
import graph { Graph, UnionFind }
import ./flow { Flow, PointId, Routine }

// A loop's number is lower than that of any loop around it.
pub type LoopId = u32

// A range of numbers, which holds the ranges of the loops inside.
data Span { start: Int, end: Int }

pub type Loops {
  innermost: Map<PointId, LoopId> = Map(),
  parents: List<LoopId?> = [],
  heads: List<PointId> = [],
  spans: List<Span> = [],
  is_endless_head: SideTable<PointId, Bool>,
  pub readonly ranks: Map<PointId, Int> = Map(),  // These fall along a path, until it goes round.
}

pub fn Loops.of(flow: Flow) -> Loops {
  var loops = Loops { is_endless_head: SideTable<PointId, Bool>.filled(flow.points, false) }
  for routine in flow.routines { loops.add_routine(flow, routine) }
  loops.spans = spans_of(loops.parents)
  loops
}

fn spans_of(parents: [LoopId?]) -> List<Span> {
  var sizes = List.filled(parents.size, 1)
  for id, parent in parents {
    if parent is some(outer) { sizes[outer] += sizes[id] }
  }

  // Each loop takes its span from the end of what's left of its parent's.
  var spans = List.filled(parents.size, Span { start: 0, end: 0 })
  var ends = List.filled(parents.size, 0), outermost_end = parents.size
  for id, parent in reverse parents {
    edit end = if parent is some(outer) { ends[outer] } else { outermost_end }
    spans[id] = Span { start: end - sizes[id], end }
    end = spans[id].start
    ends[id] = spans[id].end
  }

  spans
}

// Returns the innermost loop around a point.
pub fn Loops.around(self, point: PointId) -> LoopId? { @innermost.get(point) }

pub fn Loops.holds(self, outer: LoopId, point: PointId) -> Bool {
  inner = @around(point) else return false
  @spans[outer].start <= @spans[inner].start < @spans[outer].end
}

// Returns the heads of the loops around a point, from the innermost out.
pub fn Loops.heads_around(self, point: PointId) -> List<PointId> {
  var heads = List<PointId>(), around = @around(point)
  while around is some(id) {
    heads.push_unique(@heads[id])
    around = @parents[id]
  }

  heads
}

// Whether this is where a loop with no way out is entered, as a main loop is.
pub fn Loops.begins_endless(self, point: PointId) -> Bool { @is_endless_head[point] }

// One routine, whose points are numbered by their positions in its list.
type Nest {
  points: read List<PointId>,
  backward: Graph,
  ranks: List<Int>,  // Among the points that lead to a head, those in its loop rank no higher.

  // Each group has a loop and those inside it. It's known by its root, and has that loop's number
  // and the points that lead into it.
  groups: UnionFind = UnionFind(),
  outermost: Map<Int, (LoopId, List<Int>)> = Map(),
}

fn Loops.add_routine(edit self, flow: Flow, routine: Routine) {
  positions = Set.of(routine.points)
  onward = Graph.of(routine.points, (edit edges, id) => {
    flow.points[id].each_successor(next => {
      edges.add(positions.position(next) else panic("a point leads to one in its own routine"))
    })
  })

  for head in endless_heads(onward) { @is_endless_head[routine.points[head]] = true }

  // allow(slow-guard): there's only one start to check.
  order = onward.postorder([0])
  var ranks = List.filled(order.size, 0)
  for rank, position in order { ranks[position] = rank }
  for position, rank in ranks { @ranks[routine.points[position]] = rank }
  var nest = Nest { points: routine.points, backward: onward.reversed(), ranks }
  for head in order {
    latches = nest.backward.successors(head)
      .map(from => Int(from))
      .filter(from => nest.ranks[from] <= nest.ranks[head])

    // Jumps back to one head make one loop. But a main loop can begin with another loop, which is
    // told by the test that lets it end.
    if @begins_endless(routine.points[head]) {
      tested = latches.filter(from => {
        point = flow.points[routine.points[from]]
        point.next is not none and point.branch == routine.points[head]
      })

      if 0 < tested.size < latches.size { @add_loop(edit nest, head, tested) }
    }

    if not latches.is_empty() { @add_loop(edit nest, head, latches) }
  }
}

// Walks back from the points that come round to the head.
fn Loops.add_loop(edit self, edit nest: Nest, head: Int, latches: [Int]) {
  id = u32(@parents.size)
  @parents.push(none)
  @heads.push(nest.points[head])
  var due = copy latches, entries = List<Int>()
  due.push(head)
  while due.pop() is some(position) {
    if nest.ranks[position] > nest.ranks[head] {
      entries.push(position)
    } else if @around(nest.points[position]) is some(inner) {
      (outer, ways_in) = nest.outermost.swap_remove(nest.groups.find(inner)) else continue
      @parents[outer] = id
      _ = nest.groups.union(inner, id)
      due.append(ways_in)
    } else {
      @innermost[nest.points[position]] = id
      for from in nest.backward.successors(position) {
        if position == head { entries.push(from) } else { due.push(from) }
      }
    }
  }

  nest.outermost[nest.groups.find(id)] = (id, entries)
}

fn endless_heads(onward: Graph) -> List<Int> {
  var heads = List<Int>()
  components = onward.strongly_connected_components()
  for component in 0..components.count {
    members = components.members(component)
    is_endless = members.all(member => {
      nexts = onward.successors(member)
      not nexts.is_empty() and nexts.all(next => components.labels[next] == component)
    })

    if is_endless { heads.push(members[members.size - 1]) }
  }

  heads
}
