// Carries the progress of an access to a value along every path, and through calls.
//
// A rule says what an instruction does to the progress. It's asked at each of some events, and at
// each return. A subroutine is followed once for each progress that enters it, so what one caller
// has touched never leaks into another. A walk keeps what it has learned for the next question, so
// it has to be given the same rule until it's cleared.
import ../code/flow { Flow, PointId, RoutineId }
import ../search/places { Chain, no_link }
import ./bytesets { ByteSet }
import ./routes { Leg, LegId, Route }

// An access is idle, or open with some bytes so far, or has just been finished by one byte.
pub data Progress { bits: u32 }

const finished_bit: u32 = 1 << 31

pub const idle = Progress { bits: bytesets.empty }

pub fn Progress.open(so_far: ByteSet) -> Progress { Progress { bits: so_far } }

pub fn Progress.finished(byte: u16) -> Progress { Progress { bits: finished_bit | byte } }

pub fn Progress.is_finished(self) -> Bool { @bits >= finished_bit }

pub fn Progress.is_open(self) -> Bool { self != idle and not @is_finished() }

pub fn Progress.so_far(self) -> ByteSet {
  if @is_finished() { bytesets.empty } else { @bits }
}

pub type Move =
  | pass               // go on, and step over a call
  | become(Progress)   // the same, with this progress
  | enter              // follow a call, and go on with whatever comes back
  | visit(Progress)    // follow a call with this progress, and step over it too
  | take_only(LegId)   // go on by one of a branch's ways
  | restart            // take this instruction again, with nothing open
  | fork_into          // restart, and enter too
  | fork_as(Progress)  // restart, and become this too
  | stop               // leave this path
  | reject             // the same, and reject every path that leads here

// Optional accesses can leave any subset of a value's bytes touched, so a walk has to give up
// somewhere. It allows a point this many nodes, and one more for each call of its routine, since
// each caller may take the bytes in an order of its own.
const spare_nodes_per_point = 64

pub data TooManyWays {}

// A progress, at the point where a leg begins or at the one where it ends. A slot is twice the
// leg's number, plus one if it's the latter. A node covers the code from there up to the first move
// that isn't a pass. Its context is its routine's summary, and `older` is the slot's node before
// it.
data Node { context: u32, progress: Progress, slot: u32, older: u32, last_link: u32 = no_link }

// This is the context where the caller could be any.
const any_caller = no_link

// This takes the place of a rejected node's links.
const rejected = no_link - 1

// The nodes that lead to one node are chained together.
data Link { from: u32, previous: u32 }

// What comes of entering a routine with one progress. `older` is the routine's summary before it.
data Summary {
  routine: RoutineId,
  progress: Progress,
  older: u32,
  node: u32,
  exits: Chain = Chain {},
  callers: Chain = Chain {},
  leaves_open: Bool = false,
}

data Exit { progress: Progress, next: u32 = no_link }

data Caller { node: u32, leg: LegId, next: u32 = no_link }

pub type Walk {
  can_reject: Bool = true,  // Otherwise there's no need for links.
  asks_at_branches: Bool,
  nodes: List<Node> = [],
  newest_nodes: List<u32> = [],  // for each slot
  links: List<Link> = [],
  summaries: List<Summary> = [],
  newest_summaries: List<u32> = [],  // for each routine
  exits: List<Exit> = [],
  callers: List<Caller> = [],
  due: List<u32> = [],  // The newest come first, so a question needn't wait for an earlier one's.
  rejecting: List<u32> = [],
}

pub fn Walk.new(flow: Flow, asks_at_branches: Bool = false) -> Walk {
  Walk {
    asks_at_branches,
    nodes: flow.roomy_list(),
    links: flow.roomy_list(),
    callers: flow.roomy_list(),
  }
}

pub fn Walk.clear(edit self, can_reject: Bool = true) {
  @can_reject = can_reject
  for summary in @summaries { @newest_summaries[summary.routine] = no_link }
  @nodes.clear()
  @newest_nodes.clear()
  @links.clear()
  @summaries.clear()
  @exits.clear()
  @callers.clear()
  @due.clear()
}

fn Walk.make_room(edit self, flow: Flow, route: Route) {
  @newest_nodes.grow_to(2 * route.legs.size, no_link)
  @newest_summaries.grow_to(flow.routines.size, no_link)
}

// Asks about the code from an event on, and on into all of its routine's callers.
pub fn Walk.from_event(
  edit self,
  flow: Flow,
  route: Route,
  event: PointId,
  progress: Progress,
) -> Question {
  @make_room(flow, route)
  Question {
    node: @node_at(flow, route, end_slot(route, route.leading_to(event)), any_caller, progress),
  }
}

// The same, from the start of a leg.
pub fn Walk.from_leg(
  edit self,
  flow: Flow,
  route: Route,
  leg: LegId,
  progress: Progress,
) -> Question {
  @make_room(flow, route)
  Question { node: @node_at(flow, route, 2 * leg, any_caller, progress) }
}

// Asks about the code from a routine's entry as far as its returns.
pub fn Walk.in_routine(
  edit self,
  flow: Flow,
  route: Route,
  routine: RoutineId,
  progress: Progress,
) -> Question {
  @make_room(flow, route)
  summary = @summary_for(flow, route, routine, progress)
  Question { node: @summaries[summary].node }
}

fn end_slot(route: Route, leg: LegId) -> u32 {
  if route.legs[leg].is_one_point { 2 * leg } else { 2 * leg + 1 }
}

// With no node, a question takes in all that earlier ones have left unexplored.
pub type Question { node: u32? }

pub const the_rest = Question { node: none }

// Returns whether the rule rejects any path.
pub fn Walk.rejects<E>(
  edit self,
  flow: Flow,
  route: Route,
  question: Question,
  rule: fn(Leg, Progress) -> Move fails E,
) -> Bool {
  loop {
    if question.node is some(first) and @nodes[first].last_link == rejected { return true }
    id = @due.pop() else return false
    @visit(flow, route, id, rule)
  }
}

inline fn Walk.visit<E>(
  edit self,
  flow: Flow,
  route: Route,
  id: u32,
  rule: fn(Leg, Progress) -> Move fails E,
) {
  context = @nodes[id].context
  var leg = @nodes[id].slot / 2, progress = copy @nodes[id].progress
  while route.legs[leg].ending is not :nothing
      or (@asks_at_branches and route.legs[leg].is_branch()) {
    match rule(route.legs[leg], progress) {
      :pass if route.legs[leg].runs_on => {
        leg += 1
        continue
      }
      :pass => {}
      :become(after) => progress = after
      :enter => return @enter(flow, route, id, leg)
      :visit(inner) => _ = @follow_call(flow, route, id, leg, inner)
      :take_only(way) => return @link(id, @node_at(flow, route, 2 * way, context, progress))
      :restart => return @restart(flow, route, id, leg)
      :fork_into => {
        @restart(flow, route, id, leg)
        return @enter(flow, route, id, leg)
      }
      :fork_as(after) => {
        @restart(flow, route, id, leg)
        progress = after
      }
      :stop => return
      :reject => return @reject(id)
    }

    if route.legs[leg].ending is :return_from(routine) {
      return @leave(flow, route, id, routine, progress)
    }

    break
  }

  @go_past(flow, route, id, leg, context, progress)
}

fn Walk.restart(edit self, flow: Flow, route: Route, id: u32, leg: LegId) {
  @link(id, @node_at(flow, route, end_slot(route, leg), @nodes[id].context, idle))
}

// Whether a routine that has been entered with this progress can return with an access open.
pub fn Walk.leaves_open(self, routine: RoutineId, progress: Progress) -> Bool {
  @summaries[
    @find_summary(routine, progress) else panic("the routine was entered with it")
  ].leaves_open
}

// Visits the calls that have been entered, and can return with an access open.
pub fn Walk.each_call_left_open(self, route: Route, visit: fn(PointId)) {
  for summary in @summaries {
    var next = if summary.leaves_open { summary.callers.first } else { no_link }
    while next != no_link {
      visit(route.legs[@callers[next].leg].point)
      next = @callers[next].next
    }
  }
}

inline fn Walk.find_summary(self, routine: RoutineId, progress: Progress) -> u32? {
  var next = @newest_summaries[routine]
  while next != no_link {
    if @summaries[next].progress == progress { return next }
    next = @summaries[next].older
  }

  none
}

inline fn Walk.summary_for(
  edit self,
  flow: Flow,
  route: Route,
  routine: RoutineId,
  progress: Progress,
) -> u32 {
  if @find_summary(routine, progress) is some(known) { return known }
  id = u32(@summaries.size)
  node = @node_at(flow, route, 2 * route.entry(routine), id, progress)
  @summaries.push(Summary {
    routine,
    progress,
    older: replace(edit @newest_summaries[routine], id),
    node,
  })

  id
}

inline fn Walk.follow_call(
  edit self,
  flow: Flow,
  route: Route,
  id: u32,
  leg: LegId,
  progress: Progress,
) -> u32 {
  :call(callee) = route.legs[leg].ending else panic("a rule only follows calls")
  summary = @summary_for(flow, route, callee, progress)
  @link(id, @summaries[summary].node)
  summary
}

fn Walk.enter(edit self, flow: Flow, route: Route, id: u32, leg: LegId) {
  Node { context, progress, .. } = @nodes[id]
  summary = @follow_call(flow, route, id, leg, progress)
  position = u32(@callers.size)
  @callers.push(Caller { node: id, leg })
  if @summaries[summary].callers.add(position) is some(previous) {
    @callers[previous].next = position
  }

  var next = @summaries[summary].exits.first
  while next != no_link {
    exit = @exits[next]
    @go_past(flow, route, id, leg, context, exit.progress)
    next = exit.next
  }
}

// Goes on from a leg that has left this progress.
inline fn Walk.go_past(
  edit self,
  flow: Flow,
  route: Route,
  id: u32,
  leg: LegId,
  context: u32,
  progress: Progress,
) {
  var next = route.legs[leg].next, later = route.legs[leg].branch
  while next != no_link {
    @link(id, @node_at(flow, route, 2 * next, context, progress))
    (next, later) = (later, no_link)
  }
}

fn Walk.leave(
  edit self,
  flow: Flow,
  route: Route,
  id: u32,
  routine: RoutineId,
  progress: Progress,
) {
  summary = @nodes[id].context
  if summary == any_caller {
    for call in flow.routines[routine].call_sites {
      @go_past(flow, route, id, route.leading_to(call), any_caller, progress)
    }

    return
  }

  if not @add_exit(summary, progress) { return }
  var next = @summaries[summary].callers.first
  while next != no_link {
    caller = @callers[next]
    @go_past(flow, route, caller.node, caller.leg, @nodes[caller.node].context, progress)
    next = caller.next
  }
}

// Returns whether the exit is new.
inline fn Walk.add_exit(edit self, id: u32, progress: Progress) -> Bool {
  edit summary = @summaries[id]
  var next = summary.exits.first
  while next != no_link {
    if @exits[next].progress == progress { return false }
    next = @exits[next].next
  }

  position = u32(@exits.size)
  @exits.push(Exit { progress })
  if summary.exits.add(position) is some(previous) { @exits[previous].next = position }
  if progress.is_open() { summary.leaves_open = true }
  true
}

inline fn Walk.node_at(
  edit self,
  flow: Flow,
  route: Route,
  slot: u32,
  context: u32,
  progress: Progress,
) -> u32 {
  older = @newest_nodes[slot]
  var next = older, count = 0
  while next != no_link {
    node = @nodes[next]
    if (node.context == context) & (node.progress == progress) { return next }
    count += 1
    next = node.older
  }

  if count >= spare_nodes_per_point { check_room(flow, route.legs[slot / 2].point, count) }
  id = u32(@nodes.size)
  @newest_nodes[slot] = id
  @nodes.push(Node { context, progress, slot, older })
  @due.push(id)
  id
}

fn check_room(flow: Flow, point: PointId, count: Int) {
  calls = flow.routines[flow.routine_of(point)].call_sites.size
  if count == spare_nodes_per_point + calls { fail TooManyWays {} }
}

inline fn Walk.link(edit self, from: u32, to: u32) {
  if not @can_reject { return }
  previous = @nodes[to].last_link
  if previous == rejected { return @reject(from) }
  @nodes[to].last_link = u32(@links.size)
  @links.push(Link { from, previous })
}

fn Walk.reject(edit self, start: u32) {
  var id = start
  loop {
    var link = replace(edit @nodes[id].last_link, rejected)
    while link < rejected {
      @rejecting.push(@links[link].from)
      link = @links[link].previous
    }

    id = @rejecting.pop() else return
  }
}
