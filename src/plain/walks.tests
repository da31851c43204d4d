// Carries the progress of an access to a value along every path, and through calls.
//
// A rule says what each instruction does to the progress. Each subroutine is followed once for each
// progress that enters it, so what one caller has touched never leaks into another. A walk keeps
// what it has learned for the next question, so it always has to be given the same rule.
import ./flow { Flow, PointId, RoutineId }

// `open` has the key of a BitSet, with the bytes so far. `finished` has the last byte.
pub type Progress = idle | open(List<u64>) | finished(Int)

pub type Move =
  | pass                // go on, and step over a call
  | become(Progress)    // the same, with this progress
  | enter               // follow a call, and go on with whatever comes back
  | visit(Progress)     // follow a call with this progress, and step over it too
  | take_only(PointId)  // go on by one of a branch's ways
  | restart             // take this instruction again, with nothing open
  | fork(Move)          // do that, and make this move too
  | stop                // leave this path
  | reject              // the same, and reject every path that leads here

// Optional accesses can leave any subset of a value's bytes touched, so a walk has to give up
// somewhere. It allows a point this many nodes, and one more for each call of its routine, since
// each caller may take the bytes in an order of its own.
const spare_nodes_per_point = 64

pub data TooManyWays {}

// The numbers are positions in a walk's `known`. `inherited` is the progress that the routine was
// entered with, or none if its caller could be any.
data Place { point: PointId, inherited: Int?, progress: Int }

// A node covers the straight-line code from its place up to the first move that isn't a pass.
// `older` is the node that was added before it at the same point.
type Node { place: Place, older: Int?, is_rejected: Bool = false, last_link: Int? = none }

// The nodes that lead to one node are chained together.
type Link { from: Int, previous: Int? }

// What comes of entering a routine with one progress. Each caller is a node and its call.
type Summary { exits: List<Int> = [], callers: List<(Int, PointId)> = [] }

pub type Walk {
  known: Set<Progress> = Set(),
  nodes: List<Node> = [],
  links: List<Link> = [],
  newest_at: Map<PointId, Int?> = Map(),
  summaries: Map<(RoutineId, Int), Summary> = Map(),
  due: List<Int> = [],  // The newest come first, so a question needn't wait for an earlier one's.
}

pub fn Walk.new() -> Walk { Walk {} }

// Follows the code from a point, and on into all of its routine's callers. Returns whether the rule
// rejects any path.
pub fn Walk.rejects_from<E>(
  edit self,
  flow: Flow,
  point: PointId,
  progress: Progress,
  rule: fn(PointId, Progress) -> Move fails E,
) -> Bool {
  @run(flow, Place { point, inherited: none, progress: @number(progress) }, rule)
}

// The same, from a routine's entry as far as its returns.
pub fn Walk.rejects_in<E>(
  edit self,
  flow: Flow,
  routine: RoutineId,
  progress: Progress,
  rule: fn(PointId, Progress) -> Move fails E,
) -> Bool {
  @run(flow, entry_of(flow, routine, @number(progress)), rule)
}

// Whether a routine that has been entered with this progress can return with an access open.
pub fn Walk.leaves_open(self, routine: RoutineId, progress: Progress) -> Bool {
  number = @known.position(progress) else panic("the routine was entered with it")
  summary = @summaries.get((routine, number)) else return false
  summary.exits.any(exit => @known.key_at(exit) is :open(_))
}

fn entry_of(flow: Flow, routine: RoutineId, progress: Int) -> Place {
  Place { point: flow.routines[routine].entry(), inherited: progress, progress }
}

fn Walk.number(edit self, progress: Progress) -> Int {
  if @known.position(progress) is some(number) { return number }
  @known.add(progress)
  @known.size - 1
}

fn Walk.run<E>(
  edit self,
  flow: Flow,
  start: Place,
  rule: fn(PointId, Progress) -> Move fails E,
) -> Bool {
  first = @node_at(flow, start)
  while not @nodes[first].is_rejected and @due.pop() is some(id) {
    var place = copy @nodes[id].place
    var move = rule(place.point, @known.key_at(place.progress))
    while move is :pass and flow.only_after(place.point) is some(next) {
      place.point = next
      move = rule(next, @known.key_at(place.progress))
    }

    @make_move(flow, id, place, move)
  }

  @nodes[first].is_rejected
}

fn Walk.make_move(edit self, flow: Flow, id: Int, place: Place, move: Move) {
  match move {
    :pass => @advance(flow, id, place)
    :become(progress) => @advance(flow, id, Place { ..place, progress: @number(progress) })
    :enter => {
      callee = @follow_call(flow, id, place)
      edit summary = @summaries.get_or_insert((callee, place.progress), Summary {})
      summary.callers.push((id, place.point))
      for progress in copy summary.exits { @advance(flow, id, Place { ..place, progress }) }
    }
    :visit(progress) => {
      _ = @follow_call(flow, id, Place { ..place, progress: @number(progress) })
      @advance(flow, id, place)
    }
    :take_only(point) => @link(flow, id, Place { ..place, point })
    :restart => @link(flow, id, Place { ..place, progress: @number(:idle) })
    :fork(other) => {
      @make_move(flow, id, place, :restart)
      @make_move(flow, id, place, other)
    }
    :stop => {}
    :reject => @reject(id)
  }
}

fn Walk.follow_call(edit self, flow: Flow, id: Int, call: Place) -> RoutineId {
  callee = flow.points[call.point].callee else panic("a rule only follows calls")
  @link(flow, id, entry_of(flow, callee, call.progress))
  callee
}

// Goes on from an instruction that has left this progress.
fn Walk.advance(edit self, flow: Flow, id: Int, place: Place) {
  point = flow.points[place.point]
  if point.instruction is not :ret {
    point.each_successor(next => @link(flow, id, Place { ..place, point: next }))
    return
  }

  inherited = place.inherited else {
    for call in flow.routines[point.routine].call_sites {
      @advance(flow, id, Place { ..place, point: call })
    }

    return
  }

  edit summary = @summaries.get_or_insert((point.routine, inherited), Summary {})
  if summary.exits.has(place.progress) { return }
  summary.exits.push(place.progress)
  for (caller, call) in copy summary.callers {
    @advance(flow, caller, Place { ..@nodes[caller].place, point: call, progress: place.progress })
  }
}

fn Walk.node_at(edit self, flow: Flow, place: Place) -> Int {
  edit newest = @newest_at.get_or_insert(place.point, none)
  var chain = newest, count = 0
  while chain is some(id) {
    if @nodes[id].place == place { return id }
    chain = @nodes[id].older
    count += 1
  }

  calls = flow.routines[flow.points[place.point].routine].call_sites.size
  if count == spare_nodes_per_point + calls { fail TooManyWays {} }
  @nodes.push(Node { place, older: newest })
  @due.push(@nodes.size - 1)
  newest = @nodes.size - 1
  @nodes.size - 1
}

fn Walk.link(edit self, flow: Flow, from: Int, place: Place) {
  id = @node_at(flow, place)
  if @nodes[id].is_rejected { return @reject(from) }
  @links.push(Link { from, previous: @nodes[id].last_link })
  @nodes[id].last_link = @links.size - 1
}

fn Walk.reject(edit self, start: Int) {
  var due: List<Int> = [start]
  while due.pop() is some(id) {
    @nodes[id].is_rejected = true
    var chain = @nodes[id].last_link.take()
    while chain is some(link) {
      due.push(@links[link].from)
      chain = @links[link].previous
    }
  }
}
