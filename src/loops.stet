// Finds the loops in each routine.
import graph { Graph }
import ./flow { Flow, PointId }

pub type Loops { is_endless_head: SideTable<PointId, Bool> }

pub fn Loops.of(flow: Flow) -> Loops {
  onward = Graph.of(flow.points, (edit edges, point) => {
    point.each_successor(next => edges.add(Int(next)))
  })

  Loops { is_endless_head: endless_heads(flow, onward) }
}

fn endless_heads(flow: Flow, onward: Graph) -> SideTable<PointId, Bool> {
  var is_head = SideTable<PointId, Bool>.filled(flow.points, false)
  components = onward.strongly_connected_components()
  for component in 0..components.count {
    members = components.members(component)
    is_endless = members.all(member => {
      nexts = onward.successors(member)
      not nexts.is_empty() and nexts.all(next => components.labels[next] == component)
    })

    if is_endless { is_head.items[members[members.size - 1]] = true }
  }

  is_head
}

// Whether this is where a loop with no way out is entered, as a main loop is.
pub fn Loops.begins_endless(self, point: PointId) -> Bool { @is_endless_head[point] }
