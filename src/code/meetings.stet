// Finds where the two ways from each branch meet again, and what may have been changed by then.
//
// They meet wherever a path by one way first joins a path by the other. That can be in several
// places, as when one of them has an early return. Going round a loop leads to its next turn, where
// ways can meet too, and from there to any of its ways out.
import graph { Graph }
import ./flow { BlockId, Flow, RoutineId }
import ./loops { LoopId, Loops }
import ./registers { Holders, Survey, locals }

// Ways that meet at no block do so as their routine returns. A path that leaves the loop `within`,
// or begins another turn of it, has gone past the meeting.
pub data Meeting { block: BlockId?, within: LoopId?, changed: Holders }

pub type MeetingId = u32

// A branch is known by the block that it ends. Those of one table of cases share their meetings.
pub type Meetings {
  all: Set<Meeting> = Set(),
  of_branches: Graph = Graph(),

  // The branches whose ways meet at each block, and then at each routine's returns.
  branches: Graph = Graph(),
}

pub fn Meetings.of(flow: Flow, loops: Loops, survey: Survey) -> Meetings {
  var meetings = Meetings {}, ways = Ways(flow, loops, survey), places = Graph()
  for branch in 0..u32(flow.blocks.size) {
    for meeting in ways.meetings_of(branch) {
      meetings.all.put(meeting)
      meetings.of_branches.add(meetings.all.position(meeting) else panic("it was just added"))
      places.add(meeting.block else (flow.blocks.size + flow.blocks[branch].routine))
    }

    meetings.of_branches.end_node()
    places.end_node()
  }

  for _ in flow.routines { places.end_node() }
  meetings.branches = places.reversed()
  meetings
}

pub fn Meetings.get(self, id: MeetingId) -> read Meeting { @all.key_at(id) }

// Returns a branch's meetings, but for those by which nothing can have been changed.
pub fn Meetings.after(self, branch: BlockId) -> [MeetingId] { @of_branches.successors(branch) }

// Visits the branches that decide any of these holders at the start of a block or, if there's no
// block, at a routine's returns.
pub inline fn Meetings.each_deciding(
  self,
  flow: Flow,
  routine: RoutineId,
  block: BlockId?,
  holders: Holders,
  visit: fn(BlockId),
) {
  for branch in @branches.successors(block else (flow.blocks.size + routine)) {
    if @after(branch).any(id => @get(id).block == block and @get(id).changed & holders != 0) {
      visit(branch)
    }
  }
}

// The paths that have come to a node. They're all from one `origin`, which is a way from the branch
// or an earlier meeting, unless they meet here.
data Arrival { origin: Int, changed: Holders, is_meeting: Bool = false }

// The code with no cycles. Its nodes are the blocks, then each loop's next turn, and last a return.
type Ways {
  flow: read Flow,
  loops: read Loops,
  onward: Graph = Graph(),
  depths: List<Int>,  // the longest path to each node
  changes: List<Holders>,
  to_return: List<Holders?>,  // what can be changed from each node on, if it leads to a return
  arrivals: List<Arrival?>,
  due: Heap<u32> = Heap(),
}

fn Ways.new(flow: Flow, loops: Loops, survey: Survey) -> Ways {
  count = flow.blocks.size + loops.heads.size + 1
  var ways = Ways {
    flow,
    loops,
    changes: List.filled(count, u32(0)),
    depths: List.filled(count, 0),
    to_return: List<Holders?>.filled(count, none),
    arrivals: List<Arrival?>.filled(count, none),
  }

  var edges = List<(Int, Int)>()
  for id in 0..u32(flow.blocks.size) {
    for point in flow.blocks[id].first..=flow.blocks[id].last {
      ways.changes[id] |= survey.changed_by(flow, point)
    }

    ways.add_edges(id, edit edges)
  }

  ways.onward = Graph.from_edges(count, edges) else panic("each edge joins two of the nodes")
  order = ways.onward.reverse_toposort() catch _ { panic("no edge goes back round a loop") }
  for node in reverse order {
    for next in ways.onward.successors(node) {
      ways.depths[next] = max(ways.depths[next], ways.depths[node] + 1)
    }
  }

  ways.to_return[ways.returned()] = 0
  for node in order {
    for next in ways.onward.successors(node) {
      later = ways.to_return[next] else continue
      ways.to_return[node] = later | ways.changes[node] | (ways.to_return[node] else 0)
    }
  }

  ways
}

fn Ways.next_turn(self, id: LoopId) -> Int { @flow.blocks.size + id }

fn Ways.returned(self) -> u32 { u32(@changes.size - 1) }

fn Ways.add_edges(edit self, block: BlockId, edit edges: List<(Int, Int)>) {
  if @flow.blocks[block].returns { edges.push((block, @returned())) }
  for next in @flow.onward.successors(block) {
    goes_round = @loops.ranks[next] >= @loops.ranks[block]
    var target = Int(next), around = @loops.whole_around(block)
    if goes_round {
      target = @next_turn(@loops.whole_around(next) else panic("it's a head"))
    }

    edges.push((block, target))
    while around is some(id) and not @loops.holds(id, next) {
      edges.push((@next_turn(id), target))
      around = @loops.whole_outside(id)
    }
  }

  var around = @loops.whole_around(block)
  while around is some(id) and @changes[block] & ~@changes[@next_turn(id)] != 0 {
    @changes[@next_turn(id)] |= @changes[block]
    around = @loops.whole_outside(id)
  }
}

// These are in the order of their addresses.
fn Ways.meetings_of(edit self, branch: BlockId) -> List<Meeting> {
  var found = List<Meeting>()
  [first, second] = @onward.successors(branch) else return found
  @arrive(first, Arrival { origin: -1, changed: 0 })
  @arrive(second, Arrival { origin: -2, changed: 0 })
  while @due.pop((a, b) => @depths[a] < @depths[b]) is some(node) {
    arrival = @arrivals[node].take() else panic("a node is due once a path has come to it")
    if arrival.is_meeting { found.push(@meeting_at(branch, node, arrival.changed)) }
    origin = if arrival.is_meeting { Int(node) } else { arrival.origin }

    // With one way left, there's nothing more for it to meet but those that have returned.
    if @due.is_empty() {
      later = @to_return[node] else break
      @arrive(@returned(), Arrival { origin, changed: arrival.changed | later })
      break
    }

    for edge in 0..@onward.successors(node).size {
      next = @onward.successors(node)[edge]
      @arrive(next, Arrival { origin, changed: arrival.changed | @changes[node] })
    }
  }

  if @arrivals[@returned()].take() is some(arrival) and arrival.is_meeting {
    found.push(Meeting { block: none, within: none, changed: arrival.changed & ~locals })
  }

  found.retain(meeting => meeting.changed != 0)
  found.sort_by(meeting => {
    (meeting.block.map(id => Int(@flow.address(@flow.blocks[id].first))) else -1, meeting.changed)
  })

  found
}

fn Ways.arrive(edit self, node: u32, arrival: Arrival) {
  if edit @arrivals[node] is some(known) {
    known.changed |= arrival.changed
    if known.origin != arrival.origin { known.is_meeting = true }
  } else {
    @arrivals[node] = arrival
    if node != @returned() { @due.push(node, (a, b) => @depths[a] < @depths[b]) }
  }
}

fn Ways.meeting_at(self, branch: BlockId, node: u32, changed: Holders) -> Meeting {
  block = if node < @flow.blocks.size { node } else { @loops.heads[node - @flow.blocks.size] }
  var within = @loops.whole_around(branch)
  while within is some(id) and not @loops.holds(id, block) { within = @loops.whole_outside(id) }
  Meeting { block, within, changed }
}
