// Carries the progress of an access to a value along every path, and through calls.
//
// A rule says what an instruction does to the progress. It's asked at each of some events, and at
// each return. A subroutine is followed once for each progress that enters it, so what one caller
// has touched never leaks into another. A walk keeps what it has learned for the next question, so
// it has to be given the same rule until it's cleared.
import ./bytesets { ByteSet }
import ./firmware { Firmware }
import ./flow { Flow, PointId, RoutineId }
import ./marks { Marks }
import ./places { Chain, Table, no_link }

// An access is idle, or open with some bytes so far, or has just been finished by one byte.
pub data Progress { bits: u32 }

const finished_bit: u32 = 1 << 31

pub const idle = Progress { bits: bytesets.empty }

pub fn Progress.open(so_far: ByteSet) -> Progress { Progress { bits: so_far } }

pub fn Progress.finished(byte: u16) -> Progress { Progress { bits: finished_bit | byte } }

pub fn Progress.is_finished(self) -> Bool { @bits >= finished_bit }

pub fn Progress.is_open(self) -> Bool { self != idle and not @is_finished() }

pub fn Progress.so_far(self) -> ByteSet {
  if @is_finished() { bytesets.empty } else { @bits }
}

pub type Move =
  | pass               // go on, and step over a call
  | become(Progress)   // the same, with this progress
  | enter              // follow a call, and go on with whatever comes back
  | visit(Progress)    // follow a call with this progress, and step over it too
  | restart            // take this instruction again, with nothing open
  | fork_into          // restart, and enter too
  | fork_as(Progress)  // restart, and become this too
  | stop               // leave this path
  | reject             // the same, and reject every path that leads here

// Optional accesses can leave any subset of a value's bytes touched, so a walk has to give up
// somewhere. It allows a point this many nodes, and one more for each call of its routine, since
// each caller may take the bytes in an order of its own.
const spare_nodes_per_point = 64

pub data TooManyWays {}

// `inherited` is the progress that the routine was entered with.
data Place { point: PointId, inherited: Progress, progress: Progress }

// This is inherited where the caller could be any.
const unknown = Progress { bits: 0xffff_ffff }

// A node covers the code from its place up to the first move that isn't a pass. `older` is the node
// that was added before it in the same bucket.
data Node { place: Place, older: u32, last_link: u32 = no_link, is_rejected: Bool = false }

// The nodes that lead to one node are chained together.
data Link { from: u32, previous: u32 }

// What comes of entering a routine with one progress.
data Summary { exits: Chain = Chain {}, callers: Chain = Chain {}, leaves_open: Bool = false }

data Exit { progress: Progress, next: u32 = no_link }

data Caller { node: u32, call: PointId, next: u32 = no_link }

pub type Walk {
  nodes: List<Node> = [],
  buckets: List<u32> = [],  // There's a power of two of these, and a point's nodes share one.
  links: List<Link> = [],
  summaries: Table<Summary> = Table<Summary>(),
  exits: List<Exit> = [],
  callers: List<Caller> = [],
  due: List<u32> = [],  // The newest come first, so a question needn't wait for an earlier one's.
  rejecting: List<u32> = [],
}

pub fn Walk.new() -> Walk { Walk {} }

pub fn Walk.clear(edit self) {
  if @nodes.is_empty() { return }
  for node in @nodes { @buckets[node.place.point & (@buckets.size - 1)] = no_link }
  @nodes.clear()
  @links.clear()
  @summaries.clear()
  @exits.clear()
  @callers.clear()
  @due.clear()
}

// Asks about the code from a point on, and on into all of its routine's callers.
pub fn Walk.from_point(edit self, flow: Flow, point: PointId, progress: Progress) -> Question {
  Question { node: @node_at(flow, Place { point, inherited: unknown, progress }) }
}

// Asks about the code from a routine's entry as far as its returns.
pub fn Walk.in_routine(edit self, flow: Flow, routine: RoutineId, progress: Progress) -> Question {
  Question { node: @node_at(flow, entry_of(flow, routine, progress)) }
}

// With no node, a question takes in all that earlier ones have left unexplored.
pub type Question { node: u32? }

pub const the_rest = Question { node: none }

// Returns whether the rule rejects any path.
pub fn Walk.rejects<E>(
  edit self,
  firmware: Firmware,
  events: Marks,
  question: Question,
  rule: fn(PointId, Progress) -> Move fails E,
) -> Bool {
  loop {
    if question.node is some(first) and @nodes[first].is_rejected { return true }
    id = @due.pop() else return false
    @visit(firmware, events, id, rule)
  }
}

inline fn Walk.visit<E>(
  edit self,
  firmware: Firmware,
  events: Marks,
  id: u32,
  rule: fn(PointId, Progress) -> Move fails E,
) {
  flow = firmware.flow
  var place = copy @nodes[id].place
  block_id = flow.block_of(place.point)
  block = flow.blocks[block_id]
  loop {
    event = events.first_in(place.point, firmware.shortcuts.horizon(block_id))
    place.point = min(event, block.last)
    if event > block.last and not block.returns {
      // There's a node where a shortcut lands, and that's never at an event. So the nodes come in
      // the same order as without shortcuts, and run out of room in just the same cases.
      landing = firmware.shortcuts.follow(block_id, event)
      if landing == block_id { return @go_past(flow, id, place) }
      return @link(flow, id, Place { ..place, point: flow.blocks[landing].first })
    }

    move = rule(place.point, place.progress)
    if move is not :pass or place.point == block.last { return @make_move(flow, id, place, move) }
    place.point += 1
  }
}

// Whether a routine that has been entered with this progress can return with an access open.
pub fn Walk.leaves_open(self, routine: RoutineId, progress: Progress) -> Bool {
  @summaries.get(summary_key(routine, progress)) is some(summary) and summary.leaves_open
}

fn summary_key(routine: RoutineId, progress: Progress) -> places.Place {
  places.Place { point: routine, context: progress.bits, fact: 0 }
}

fn Walk.summary(self, position: u32) -> edit Summary { @summaries.entries[position].value }

fn entry_of(flow: Flow, routine: RoutineId, progress: Progress) -> Place {
  Place { point: flow.routines[routine].entry, inherited: progress, progress }
}

inline fn Walk.make_move(edit self, flow: Flow, id: u32, place: Place, move: Move) {
  if move is :restart | :fork_into | :fork_as(_) {
    @link(flow, id, Place { ..place, progress: idle })
  }

  match move {
    :pass => @advance(flow, id, place)
    :become(progress) | :fork_as(progress) => @advance(flow, id, Place { ..place, progress })
    :enter | :fork_into => @enter(flow, id, place)
    :visit(progress) => {
      _ = @follow_call(flow, id, Place { ..place, progress })
      @advance(flow, id, place)
    }
    :restart | :stop => {}
    :reject => @reject(id)
  }
}

fn Walk.enter(edit self, flow: Flow, id: u32, call: Place) {
  callee = @follow_call(flow, id, call)
  (summary, _) = @summaries.find_or_add(summary_key(callee, call.progress), Summary {})
  position = u32(@callers.size)
  @callers.push(Caller { node: id, call: call.point })
  if @summary(summary).callers.add(position) is some(previous) {
    @callers[previous].next = position
  }

  var next = @summary(summary).exits.first
  while next != no_link {
    @go_past(flow, id, Place { ..call, progress: @exits[next].progress })
    next = @exits[next].next
  }
}

fn Walk.follow_call(edit self, flow: Flow, id: u32, call: Place) -> RoutineId {
  callee = flow.callee(call.point) else panic("a rule only follows calls")
  @link(flow, id, entry_of(flow, callee, call.progress))
  callee
}

// Goes on from an instruction that has left this progress.
inline fn Walk.advance(edit self, flow: Flow, id: u32, place: Place) {
  if flow.is_return(place.point) { @leave(flow, id, place) } else { @go_past(flow, id, place) }
}

fn Walk.go_past(edit self, flow: Flow, id: u32, place: Place) {
  flow.each_successor(place.point, next => @link(flow, id, Place { ..place, point: next }))
}

fn Walk.leave(edit self, flow: Flow, id: u32, place: Place) {
  routine = flow.routine_of(place.point)
  if place.inherited == unknown {
    for call in flow.routines[routine].call_sites {
      @go_past(flow, id, Place { ..place, point: call })
    }

    return
  }

  (summary, _) = @summaries.find_or_add(summary_key(routine, place.inherited), Summary {})
  if not @add_exit(summary, place.progress) { return }
  var next = @summary(summary).callers.first
  while next != no_link {
    caller = @callers[next]
    inherited = @nodes[caller.node].place.inherited
    @go_past(flow, caller.node, Place { point: caller.call, inherited, progress: place.progress })
    next = caller.next
  }
}

// Returns whether the exit is new.
fn Walk.add_exit(edit self, summary: u32, progress: Progress) -> Bool {
  var next = @summary(summary).exits.first
  while next != no_link {
    if @exits[next].progress == progress { return false }
    next = @exits[next].next
  }

  position = u32(@exits.size)
  @exits.push(Exit { progress })
  if @summary(summary).exits.add(position) is some(previous) { @exits[previous].next = position }
  if progress.is_open() { @summary(summary).leaves_open = true }
  true
}

inline fn Walk.node_at(edit self, flow: Flow, place: Place) -> u32 {
  if 2 * @nodes.size >= @buckets.size { @grow() }
  bucket = place.point & (@buckets.size - 1)
  var next = @buckets[bucket], count = 0
  while next != no_link {
    if @nodes[next].place == place { return next }
    count += Int(@nodes[next].place.point == place.point)
    next = @nodes[next].older
  }

  if count >= spare_nodes_per_point {
    calls = flow.routines[flow.routine_of(place.point)].call_sites.size
    if count == spare_nodes_per_point + calls { fail TooManyWays {} }
  }

  id = u32(@nodes.size)
  @nodes.push(Node { place, older: replace(edit @buckets[bucket], id) })
  @due.push(id)
  id
}

fn Walk.grow(edit self) {
  @buckets = List.filled(max(2 * @buckets.size, 1024), no_link)
  for id, edit node in @nodes {
    node.older = replace(edit @buckets[node.place.point & (@buckets.size - 1)], u32(id))
  }
}

fn Walk.link(edit self, flow: Flow, from: u32, place: Place) {
  id = @node_at(flow, place)
  if @nodes[id].is_rejected { return @reject(from) }
  previous = replace(edit @nodes[id].last_link, u32(@links.size))
  @links.push(Link { from, previous })
}

fn Walk.reject(edit self, start: u32) {
  @rejecting.push(start)
  while @rejecting.pop() is some(id) {
    @nodes[id].is_rejected = true
    var link = replace(edit @nodes[id].last_link, no_link)
    while link != no_link {
      @rejecting.push(@links[link].from)
      link = @links[link].previous
    }
  }
}
