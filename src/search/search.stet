// Follows sequences from their first access to their last, along every path and through calls.
//
// A tracker says what keeps a sequence open, as a fact that's passed from one instruction to the
// next. Each subroutine is followed once for each fact that enters it, and what comes of that is
// applied at each call. A sequence belongs to the innermost routine that holds both of its ends,
// where either end may be a call.
part sweeps

import ../code/accesses { Element }
import ../code/firmware { Firmware }
import ../code/flow { Flow, PointId, RoutineId }
import ../interrupts/enables { Trace }
import ../interrupts/outlines { Change, Lanes, Outline }
import ../sets/unions { Unions }
import ./floods { Flood, Passage }
import ./places { Chain, Fact, Place, Table, no_link }
import ./stages { Event, Outcome, each_position }
import ./stretches { Piece, Stretch, Stretches }
import ./tracing { Tracing }

pub type Kept { facts: List<Fact> = [] }

pub fn Kept.add(edit self, fact: Fact) { @facts.push(fact) }

pub trait Tracker {
  // Returns the first event in a range of points, or the range's end. An event is a call that has
  // to be followed with this fact, or an instruction that might do more than keep it.
  next_event(self, fact: Fact, start: PointId, end: PointId) -> PointId

  // Whether that range may take in several blocks.
  can_skip_blocks(self, fact: Fact) -> Bool

  // Adds to `kept` each fact that holds after an event because this one held before it. Returns
  // whether the event is the last access of a sequence. It's never a call.
  step(edit self, point: PointId, fact: Fact, edit kept: Kept) -> Bool

  // Whether a fact that holds before this point might still lead to a last access.
  is_alive(self, point: PointId, fact: Fact) -> Bool

  // Whether the fact still holds after a call that's followed, whatever the subroutine does.
  survives(self, call: PointId, fact: Fact) -> Bool

  // Whether a sequence can begin inside this call, and whether one can end there. The same access
  // in a subroutine can be the first byte for one caller, and the last for another.
  begins_in(self, call: PointId, fact: Fact) -> Bool
  ends_in(self, call: PointId, fact: Fact) -> Bool

  // Only the tracker of updates needs the rest.

  // Whether the fact ends just before an event. Any that take its place there are added to `kept`.
  ends_before(self, point: PointId, fact: Fact, edit kept: Kept) -> Bool { false }

  // A quick search lets a tracker hold facts back until all the others have been followed. It then
  // releases some of them at a time, and can add those to a flood.
  holds_back(self, fact: Fact) -> Bool { false }
  release(edit self, edit flood: Flood) {}
}

// Both paces find the same stretches. But a race's example of a call comes from the first of its
// stretches that a breadth-first search meets, and a quick search cuts corners that change that
// order. So it says which stretches it can't put in order, and where that matters, which is seldom,
// the variable is searched again strictly.
pub type Pace = quick | strict

// An access, and a fact that holds after it.
pub data First { point: PointId, fact: Fact }

// A sequence is only wanted if one of the `danger` lines can be enabled during it.
pub data Goal { element: Element, danger: Lanes }

inline fn Goal.is_risky(self, firmware: Firmware, routine: RoutineId, exposure: Change) -> Bool {
  not firmware.enables.enabled(routine, exposure).meet(@danger).is_empty()
}

// A step takes a fact to a point. The bytes are worked out from the sizes of a search's tables, so
// that they're the same on any machine.
pub data Cost { steps: Int = 0, bytes: Int = 0 }

const unlimited = Cost { steps: Int.max_value(), bytes: Int.max_value() }

pub fn Cost.of_steps(steps: Int) -> Cost { Cost { ..unlimited, steps } }

pub fn Cost.exceeds(self, limit: Cost) -> Bool { @steps > limit.steps or @bytes > limit.bytes }

pub type Searcher {
  pub pace: Pace = :quick,
  pub found: Stretches = Stretches {},
  flooded: Stretches = Stretches {},  // These all begin at calls, so they come after the others.
  quick: Search<Outline>,
  strict: Search<Trace>,
}

pub fn Searcher.new(flow: Flow) -> Searcher {
  var quick = Search<Outline> {
    pace: :quick,
    flood: Flood(flow),
    links: flow.roomy_list(),
    callers: flow.roomy_list(),
  }

  quick.nodes.items = flow.roomy_list()
  Searcher {
    found: Stretches { pieces: flow.roomy_list() },
    quick,
    strict: Search<Trace> { pace: :strict, flood: Flood(flow) },
  }
}

// Adds the stretches that begin with these accesses to those that have been found, and returns what
// that cost. If the cost exceeds the limit, the search was cut short, and has added none.
pub fn Searcher.run<K: Tracker>(
  edit self,
  firmware: Firmware,
  edit tracker: K,
  firsts: [First],
  goal: Goal,
  limit: Cost = unlimited,
) -> ignorable Cost {
  @quick.limit = limit
  @strict.limit = limit
  match @pace {
    :quick => {
      @quick.tie = u32(@found.all.size)
      explore(edit @quick, firmware, edit tracker, firsts)
      follow_floods(edit @quick, firmware, edit tracker, goal, edit @flooded)
      if @quick.is_spent() {
        @flooded.clear()
      } else {
        @quick.gather(firmware, goal, edit @found)
        @found.move_from(edit @flooded)
      }

      @quick.cost()
    }
    :strict => {
      explore(edit @strict, firmware, edit tracker, firsts)
      if not @strict.is_spent() { @strict.gather(firmware, goal, edit @found) }
      @strict.cost()
    }
  }
}

// A place's context is the summary of the fact that its routine was entered with. It's this if the
// sequence began in that routine, or in a call that has returned.
const own_context = no_link

// A fact that holds just before a point. A node covers the points from there to `last`, and nothing
// happens to its fact before that. Its traces have only `seen` this routine's part of the sequence.
data Node<T: Plain> {
  trace: T,
  last: PointId,
  last_link: u32 = no_link,
  caller: u32 = no_link,  // its position among the callers, if it ends in a call that's followed
  group: u32 = no_link,   // one of the finishes that it leads to
  is_due: Bool = true,
}

// The nodes that lead to one node are chained together. Only a sequence's own routine needs that.
data Link { from: u32, previous: u32 }

// What comes of entering a routine with one fact.
data Summary<T: Plain> {
  exits: Chain = Chain {},
  callers: Chain = Chain {},
  finish: T? = none,  // This has what's seen up to a last access, if there is one.
}

data Exit<T: Plain> { trace: T, next: u32 = no_link }

data Caller<T: Plain> { trace: T, node: u32, next: u32 = no_link }

// A node that comes just after a first access, or after the call that makes it.
data Start { node: u32, point: PointId }

data Finish { node: u32, exposure: Change }

type Search<T: Tracing + Plain + Equal> {
  pace: Pace,
  tie: u32? = none,
  steps: Int = 0,
  limit: Cost = unlimited,
  nodes: Table<Node<T>> = Table<Node<T>>(),
  due: List<u32> = [],
  kept: Kept = Kept {},
  waiting: List<u32> = [],  // the nodes whose facts are held back
  flood: Flood,
  links: List<Link> = [],
  // In these two, a routine stands for a point.
  summaries: Table<Summary<T>> = Table<Summary<T>>(),
  exits: Table<Exit<T>> = Table<Exit<T>>(),
  callers: List<Caller<T>> = [],
  starts: List<Start> = [],
  direct_count: Int = 0,  // This many nodes come straight from the first accesses.
  finishes: List<Finish> = [],
  groups: Unions = Unions(),
  stretch_ids: List<u32> = [],
}

fn Search.clear(edit self) {
  @steps = 0
  @nodes.clear()
  @due.clear()
  @waiting.clear()
  @flood.clear()
  @links.clear()
  @summaries.clear()
  @exits.clear()
  @callers.clear()
  @starts.clear()
  @finishes.clear()
}

// About how many bytes a quick search needs for each item that it stores. The first three include
// their share of a table's buckets. These decide which variables are followed roughly, so they stay
// as they are even if the records change.
const node_bytes = 56
const summary_bytes = 56
const exit_bytes = 48
const caller_bytes = 16
const link_bytes = 8

inline fn Search.cost(self) -> Cost {
  bytes = node_bytes * @nodes.items.size
    + summary_bytes * @summaries.items.size
    + exit_bytes * @exits.items.size
    + caller_bytes * @callers.size
    + link_bytes * @links.size
  Cost { steps: @steps, bytes }
}

inline fn Search.is_spent(self) -> Bool { @cost().exceeds(@limit) }

fn Search.node(self, id: u32) -> edit Node<T> { @nodes.items[id].value }

fn Search.place(self, id: u32) -> Place { @nodes.items[id].place }

fn explore<T: Tracing + Plain + Equal, K: Tracker>(
  edit search: Search<T>,
  firmware: Firmware,
  edit tracker: K,
  firsts: [First],
) {
  search.clear()
  for first in firsts { search.begin(firmware, tracker, first) }
  search.direct_count = search.nodes.items.size
  drain(edit search, firmware, edit tracker)
}

fn drain<T: Tracing + Plain + Equal, K: Tracker>(
  edit search: Search<T>,
  firmware: Firmware,
  edit tracker: K,
) {
  var visited = 0
  while visited < search.due.size and not search.is_spent() {
    id = search.due[visited]
    visited += 1
    if search.pace is :quick and tracker.holds_back(search.place(id).fact) {
      search.waiting.push(id)
    } else {
      visit(edit search, firmware, edit tracker, id)
    }
  }

  search.due.clear()
}

// An access does no more to the enable register than a call that returns at once.
fn Search.begin(edit self, firmware: Firmware, tracker: any Tracker, first: First) {
  @start(firmware, tracker, first, T.arriving(firmware, first.point).through_call(T.at_entry()))
}

fn Search.start(edit self, firmware: Firmware, tracker: any Tracker, first: First, trace: T) {
  firmware.flow.each_successor(first.point, point => {
    node =
      @reach(tracker, Place { point, context: own_context, fact: first.fact }, trace) else return
    @starts.push(Start { node, point: first.point })
  })
}

inline fn Search.reach(edit self, tracker: any Tracker, place: Place, trace: T) -> u32? {
  if @pace is :quick and not tracker.is_alive(place.point, place.fact) { return none }
  @steps += 1
  (id, is_new) = @nodes.find_or_add(place, Node { trace, last: place.point })
  if is_new {
    @due.push(id)
  } else {
    joined = @node(id).trace.joined(trace)
    if replace(edit @node(id).trace, joined) != joined { @make_due(id) }
  }

  id
}

fn Search.make_due(edit self, id: u32) {
  if not replace(edit @node(id).is_due, true) { @due.push(id) }
}

// Carries a node's sequence on to the instructions that follow it.
fn Search.advance(
  edit self,
  firmware: Firmware,
  tracker: any Tracker,
  id: u32,
  fact: Fact,
  trace: T,
) {
  firmware.flow.each_successor(@node(id).last, point => @lead(tracker, id, point, fact, trace))
}

inline fn Search.lead(
  edit self,
  tracker: any Tracker,
  id: u32,
  point: PointId,
  fact: Fact,
  trace: T,
) {
  context = @place(id).context
  next = @reach(tracker, Place { point, context, fact }, trace) else return
  if context != own_context { return }
  previous = replace(edit @node(next).last_link, u32(@links.size))
  @links.push(Link { from: id, previous })
}

inline fn visit<T: Tracing + Plain + Equal, K: Tracker>(
  edit search: Search<T>,
  firmware: Firmware,
  edit tracker: K,
  id: u32,
) {
  flow = firmware.flow
  Place { point, fact, .. } = search.place(id)
  var trace = copy search.node(id).trace
  block_id = flow.block_of(point)
  is_saturated = tracker.can_skip_blocks(fact) and trace.is_saturated(firmware, point)
  end = if is_saturated {
    firmware.shortcuts.horizon(block_id)
  } else {
    flow.blocks[block_id].last + 1
  }

  event = tracker.next_event(fact, point, end)
  block = flow.blocks[firmware.shortcuts.follow(block_id, min(event + 1, end))]
  last = min(event, block.last)
  search.node(id).is_due = false
  search.node(id).last = last

  trace = if is_saturated {
    T.arriving(firmware, last).joined(trace.only_seen())
  } else {
    trace.across(firmware, point, last)
  }

  returns = block.returns and last == block.last
  search.kept.facts.clear()
  if event > last {
    search.go_on(firmware, tracker, id, fact, trace.across(firmware, last, last + 1), returns)
  } else if tracker.ends_before(last, fact, edit search.kept) {
    for position in 0..search.kept.facts.size {
      search.lead(tracker, id, last, search.kept.facts[position], trace)
    }
  } else if flow.callee(last) is some(callee) {
    search.enter(firmware, tracker, id, callee, trace)
    if tracker.survives(last, fact) {
      search.advance(firmware, tracker, id, fact, trace.across(firmware, last, last + 1))
    }
  } else {
    is_last = tracker.step(last, fact, edit search.kept)
    for position in 0..search.kept.facts.size {
      search.go_on(firmware, tracker, id, search.kept.facts[position], trace, returns)
    }

    if is_last { search.finish(id, trace) }
  }
}

inline fn Search.go_on(
  edit self,
  firmware: Firmware,
  tracker: any Tracker,
  id: u32,
  fact: Fact,
  trace: T,
  returns: Bool,
) {
  if returns {
    @leave(firmware, tracker, id, fact, trace)
  } else {
    @advance(firmware, tracker, id, fact, trace)
  }
}

// Applies what's known so far about a call's subroutine, and lists the call for what's learned
// later.
fn Search.enter(
  edit self,
  firmware: Firmware,
  tracker: any Tracker,
  id: u32,
  callee: RoutineId,
  trace: T,
) {
  fact = @place(id).fact
  bit = @flood.bit_of(fact)
  if bit != 0 and @flood.passage(callee).intricate & bit == 0 {
    event = Event { ..@flood.passage(callee).event, starts: 0 }
    after = trace.across(firmware, @node(id).last, @node(id).last + 1)
    each_position(event.forward(@flood.stages.rows, bit), position => {
      @advance(firmware, tracker, id, @flood.fact(position), after)
    })

    if event.finishes & bit != 0 { @finish(id, trace) }
    return
  }

  context = @context_for(firmware, tracker, callee, fact)
  if @node(id).caller == no_link {
    position = u32(@callers.size)
    @node(id).caller = position
    @callers.push(Caller { trace, node: id })
    if @summary(context).callers.add(position) is some(previous) {
      @callers[previous].next = position
    }
  } else {
    @callers[@node(id).caller].trace = trace
  }

  var next = @summary(context).exits.first
  while next != no_link {
    exit = @exits.items[next]
    @advance(firmware, tracker, id, exit.place.fact, trace.through_call(exit.value.trace))
    next = exit.value.next
  }

  if @summary(context).finish is some(inside) and tracker.ends_in(@node(id).last, fact) {
    @finish(id, trace.through_call(inside))
  }
}

fn Search.context_for(
  edit self,
  firmware: Firmware,
  tracker: any Tracker,
  routine: RoutineId,
  fact: Fact,
) -> u32 {
  (context, is_new) =
    @summaries.find_or_add(Place { point: routine, context: 0, fact }, Summary<T> {})
  if is_new {
    _ = @reach(
      tracker,
      Place { point: firmware.flow.routines[routine].entry, context, fact },
      T.at_entry(),
    )
  }

  context
}

fn Search.summary(self, context: u32) -> edit Summary<T> { @summaries.items[context].value }

fn Search.leave(
  edit self,
  firmware: Firmware,
  tracker: any Tracker,
  id: u32,
  fact: Fact,
  trace: T,
) {
  context = @place(id).context
  routine = firmware.flow.routine_of(@node(id).last)
  (exit, is_new) = @exits.find_or_add(Place { point: routine, context, fact }, Exit { trace })
  if not is_new {
    joined = @exits.items[exit].value.trace.joined(trace)
    if replace(edit @exits.items[exit].value.trace, joined) == joined { return }
  }

  // If the sequence began in this routine, then to each caller it begins at the call.
  if context == own_context {
    bit = @flood.bit_of(fact)
    if bit != 0 and firmware.is_calm[routine] {
      return @flood.add_starts(firmware.flow, routine, bit)
    }

    for call in firmware.flow.routines[routine].call_sites {
      if not tracker.begins_in(call, fact) { continue }
      @start(
        firmware,
        tracker,
        First { point: call, fact },
        T.arriving(firmware, call).through_call(trace),
      )
    }

    return
  }

  if is_new and @summary(context).exits.add(exit) is some(previous) {
    @exits.items[previous].value.next = exit
  }

  if @pace is :strict { return @make_callers_due(context) }
  var next = @summary(context).callers.first
  while next != no_link {
    caller = @callers[next]
    @advance(firmware, tracker, caller.node, fact, caller.trace.through_call(trace))
    next = caller.next
  }
}

fn Search.make_callers_due(edit self, context: u32) {
  var next = @summary(context).callers.first
  while next != no_link {
    @make_due(@callers[next].node)
    next = @callers[next].next
  }
}

fn Search.finish(edit self, id: u32, trace: T) {
  context = @place(id).context
  if context == own_context {
    return @finishes.push(Finish { node: id, exposure: trace.exposure() })
  }

  seen = trace.only_seen()
  joined = seen.joined(@summary(context).finish else seen)
  if replace(edit @summary(context).finish, joined) != joined { @make_callers_due(context) }
}

// Walks back from the risky last accesses, which leaves out every path that doesn't lead to one.
fn Search.gather(edit self, firmware: Firmware, goal: Goal, edit found: Stretches) {
  @finishes.retain(finish => {
    routine = firmware.flow.routine_of(@nodes.items[finish.node].value.last)
    goal.is_risky(firmware, routine, finish.exposure)
  })

  if @finishes.is_empty() { return }
  @group_nodes()
  @stretch_ids.clear()
  @stretch_ids.grow_by(@finishes.size, no_link)

  // From here on, a node's group is its stretch, and its link is its piece.
  for id, edit item in @nodes.items {
    if item.value.group == no_link { continue }
    edit stretch = @stretch_ids[@groups.root(item.value.group)]
    if stretch == no_link {
      stretch = u32(found.all.size)
      found.all.push(Stretch {
        routine: firmware.flow.routine_of(item.place.point),
        element: goal.element,
        tie: if id < @direct_count { none } else { @tie },
      })
    }

    (item.value.group, item.value.last_link) = (stretch, u32(found.pieces.size))
    found.pieces.push(Piece { stretch, first: item.place.point, last: item.value.last })
  }

  @add_ends(edit found)
}

fn Search.group_nodes(edit self) {
  @groups.reset(@finishes.size)
  @due.clear()
  for group in 0..u32(@finishes.size) {
    @due.push(@finishes[group].node)
    while @due.pop() is some(id) {
      if @node(id).group != no_link {
        @groups.unite(group, @node(id).group)
        continue
      }

      @node(id).group = group
      var link = @node(id).last_link
      while link != no_link {
        @due.push(@links[link].from)
        link = @links[link].previous
      }
    }
  }
}

fn Search.add_ends(self, edit found: Stretches) {
  for finish in @finishes {
    node = @node(finish.node)
    found.pieces[node.last_link].last_is_end = true
    found.all[node.group].exposure = found.all[node.group].exposure.join(finish.exposure)
  }

  for start in @starts {
    node = @node(start.node)
    if node.group == no_link { continue }
    edit piece = found.pieces[node.last_link]
    if piece.first == start.point + 1 and not piece.first_is_end {
      (piece.first, piece.first_is_end) = (start.point, true)
    } else {
      found.pieces.push(Piece {
        stretch: node.group,
        first: start.point,
        last: start.point,
        first_is_end: true,
      })
    }
  }
}
