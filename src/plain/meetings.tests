// Finds where the two ways from each branch meet again, and what may have been changed by then.
//
// They meet at each place that both can get to, unless every path there has one earlier place in
// common. Going round a loop leads to its next turn, and from there to any of its ways out.
import graph { Graph }
import ./flow { Flow, PointId, Routine }
import ./loops { Loops }
import ./registers { Holders, locals }

// Ways that meet at no point do so as their routine returns. `within` is the head of the innermost
// loop that has both the branch and the point.
pub data Meeting { point: PointId?, within: PointId?, changed: Holders }

pub type Meetings = Map<PointId, List<Meeting>>

type Node = at(PointId) | next_turn(PointId) | returned

type Ways { onward: Map<Node, List<Node>> = Map(), changes: Map<Node, Holders> = Map() }

pub fn of_branches(flow: Flow, loops: Loops, overwritten: [Holders]) -> Meetings {
  var meetings = Meetings()
  for routine in flow.routines {
    ways = ways_in(flow, loops, routine, overwritten)
    for id in routine.points {
      point = flow.points[id]
      if point.next is none or point.branch is none { continue }
      meetings[id] = ways.meetings_of(loops, id).sorted_by(meeting => {
        (meeting.point.map(at => Int(flow.points[at].address)) else -1, meeting.changed)
      })
    }
  }

  meetings
}

pub fn changed_by(flow: Flow, id: PointId, overwritten: [Holders]) -> Holders {
  point = flow.points[id]
  point.callee.map(callee => overwritten[Int(callee)])
    else registers.transfer(point.instruction).outputs
}

// Returns what each routine may have changed for its caller when it returns.
pub fn overwritten_by_routines(flow: Flow) -> List<Holders> {
  returning = flow.routines.map(routine => routine.points.filter(id => {
    graph.first_reachable(
      [id],
      at => flow.points[at].instruction is :ret,
      at => {
        [flow.points[at].next, flow.points[at].branch].filter_map(next => next)
      },
    ) is not none
  }))

  var overwritten = List.filled(flow.routines.size, u32(0))
  loop {
    before = copy overwritten
    for routine, points in returning {
      for id in points {
        overwritten[routine] |= changed_by(flow, id, before) & ~locals
      }
    }

    if overwritten == before { return overwritten }
  }
}

fn ways_in(flow: Flow, loops: Loops, routine: Routine, overwritten: [Holders]) -> Ways {
  var ways = Ways {}
  for id in routine.points {
    changed = changed_by(flow, id, overwritten)
    ways.changes[:at(id)] = changed
    heads = loops.heads_around(id)
    for head in heads { ways.changes.get_or_insert(:next_turn(head), 0) |= changed }
    if flow.points[id].instruction is :ret { ways.onward[:at(id)] = [:returned] }
    flow.points[id].each_successor(next => {
      target: Node = if heads.has(next) { :next_turn(next) } else { :at(next) }
      ways.onward.get_or_insert(:at(id), []).push(target)
      for head in heads {
        if loops.heads_around(next).has(head) { continue }
        ways.onward.get_or_insert(:next_turn(head), []).push(target)
      }
    })
  }

  ways
}

fn Ways.meetings_of(self, loops: Loops, branch: PointId) -> List<Meeting> {
  firsts = @onward[:at(branch)]
  nodes = graph.reachable(firsts, node => @onward.get(node) else [])

  // After the nodes come the two ways, and then the branch.
  number = nodes.size
  var lists = List<List<Node>>()
  for node in nodes { lists.push(@onward.get(node) else []) }
  for node in firsts { lists.push([node]) }
  paths = Graph.of_lists(
    lists.map(list => list.filter_map(node => nodes.position(node).map(at => Int(at))))
      + [[number, number + 1]]
  )

  dominators = paths.dominators(number + 2)
  backward = paths.reversed()
  var found = List<Meeting>()
  for position, node in nodes.keys() {
    if dominators.immediate_dominator(position) != number + 2 { continue }
    var changed = u32(0)
    for earlier in backward.reachable([position]) {
      if earlier < number and earlier != position { changed |= @changes[nodes.key_at(earlier)] }
    }

    found.push(match node {
      :returned => Meeting { point: none, within: none, changed: changed & ~locals }
      :at(point) | :next_turn(point) => {
        heads = loops.heads_around(point)
        within = loops.heads_around(branch).first_where(head => heads.has(head))
        Meeting { point, within, changed }
      }
    })
  }

  found
}
