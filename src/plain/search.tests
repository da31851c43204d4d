// Follows sequences from their first access to their last, along every path and through calls.
//
// A tracker says what keeps a sequence open, as a fact that's passed from one instruction to the
// next. Each subroutine is followed once for each fact that enters it, and what comes of that is
// applied at each call. A sequence belongs to the innermost routine that holds both of its ends,
// where either end may be a call.
import graph { Graph, UnionFind }
import /src/interrupts/effects { Effect }
import ./enables { Trace }
import ./firmware { Firmware }
import ./flow { PointId, RoutineId }

pub trait Tracker {
  type Fact: Key + Plain

  // Passes `keep` each fact that holds after an instruction because this one held before it.
  // Returns whether the instruction is the last access of a sequence. It's never a call.
  step(self, point: PointId, fact: Self.Fact, keep: fn(Self.Fact)) -> Bool

  // Returns the facts that take this one's place, if it ends just before an instruction.
  ends_before(self, point: PointId, fact: Self.Fact) -> List<Self.Fact>?

  // Whether `step` is sure to do nothing but keep the fact. This only saves time.
  ignores(self, point: PointId, fact: Self.Fact) -> Bool

  // Whether a subroutine has to be followed with this fact. If not, the fact holds after the call.
  enters(self, callee: RoutineId, fact: Self.Fact) -> Bool

  // Whether the fact still holds after a call that's entered, whatever the subroutine does.
  survives(self, call: PointId, fact: Self.Fact) -> Bool

  // Whether a sequence can begin inside this call, and whether one can end there. The same access
  // in a subroutine can be the first byte for one caller, and the last for another.
  begins_in(self, call: PointId, fact: Self.Fact) -> Bool
  ends_in(self, call: PointId, fact: Self.Fact) -> Bool
}

// Sequences in one routine that share some of their code.
pub data Stretch {
  routine: RoutineId,
  points: List<PointId> = [],    // every instruction on a path from a first access to a last one
  ends: List<PointId> = [],      // those accesses, or the calls that make them
  exposure: Effect = Effect {},  // the enable register, wherever a handler could start between them
}

// A fact that holds just before a point. `inherited` is the fact that its routine was entered with,
// or none if the sequence began in this routine, or in a call that has returned.
data Place<F: Key + Plain> { point: PointId, inherited: F?, fact: F }

// A node covers the straight-line code from its place to `last`, and nothing happens to its fact
// before that. The trace is for its place, and has only `seen` this routine's part of the sequence.
type Node<F: Key + Plain> {
  place: Place<F>,
  last: PointId,
  trace: Trace,
  is_due: Bool = true,
  is_listed: Bool = false,
}

// What comes of entering a routine with one fact, or with none.
type Summary<F: Key + Plain> {
  exits: Map<F, Trace?> = Map(),
  finish: Effect? = none,  // This is the exposure up to a last access, if there is one.
  callers: List<Int> = [],
}

// Where a fact has just come from. Only a sequence's own routine needs to remember that.
type Origin = node(Int) | start(PointId) | inherited

type Search<F: Key + Plain> {
  nodes: List<Node<F>> = [],
  ids: Map<Place<F>, Int> = Map(),
  due: Deque<Int> = Deque(),
  summaries: Map<(RoutineId, F?), Summary<F>> = Map(),
  steps_back: List<(Int, Int)> = [],
  starts: List<(Int, PointId)> = [],
  finishes: Map<Int, Effect> = Map(),
}

// Each of `firsts` is an access, and the fact that holds after it. A sequence is only returned if
// `is_risky` accepts its routine and its exposure.
pub fn stretches<T: Tracker>(
  firmware: Firmware,
  tracker: T,
  firsts: [(PointId, T.Fact)],
  is_risky: fn(RoutineId, Effect) -> Bool,
) -> List<Stretch> {
  var search = Search<T.Fact> {}
  for (id, fact) in firsts {
    point = firmware.flow.points[id]
    trace = starting_at(firmware, id).after(point.instruction)
    point.each_successor(next => {
      search.reach(Place { point: next, inherited: none, fact }, trace, :start(id))
    })
  }

  while search.due.pop_front() is some(id) { visit(edit search, firmware, tracker, id) }

  search.finishes.retain((id, exposure) => {
    is_risky(firmware.flow.points[search.nodes[id].place.point].routine, exposure)
  })

  if search.finishes.is_empty() { [] } else { search.gather(firmware) }
}

fn starting_at(firmware: Firmware, point: PointId) -> Trace {
  Trace { ..firmware.enables.trace(point), seen: Effect {} }
}

fn Search.reach(edit self, place: Place<F>, trace: Trace, origin: Origin) {
  id = @ids.get_or_insert(place, @nodes.size)
  if id == @nodes.size {
    @nodes.push(Node { place, last: place.point, trace })
    @due.push_back(id)
  } else {
    joined = @nodes[id].trace.join(trace)
    if replace(edit @nodes[id].trace, joined) != joined { @make_due(id) }
  }

  match origin {
    :node(earlier) => @steps_back.push((id, earlier))
    :start(point) => @starts.push((id, point))
    :inherited => {}
  }
}

fn Search.make_due(edit self, id: Int) {
  if not replace(edit @nodes[id].is_due, true) { @due.push_back(id) }
}

// Carries a node's sequence on to the instructions that follow it.
fn Search.advance(edit self, firmware: Firmware, id: Int, fact: F, trace: Trace) {
  place = @nodes[id].place
  origin: Origin = if place.inherited is none { :node(id) } else { :inherited }
  firmware.flow.points[@nodes[id].last].each_successor(next => {
    @reach(Place { point: next, inherited: place.inherited, fact }, trace, origin)
  })
}

fn visit<T: Tracker>(edit search: Search<T.Fact>, firmware: Firmware, tracker: T, id: Int) {
  search.nodes[id].is_due = false
  place = search.nodes[id].place
  (last, trace) = skip_ahead(firmware, tracker, place, search.nodes[id].trace)
  search.nodes[id].last = last
  if tracker.ends_before(last, place.fact) is some(facts) {
    origin: Origin = if place.inherited is none { :node(id) } else { :inherited }
    for fact in facts {
      search.reach(Place { ..place, point: last, fact }, trace, origin)
    }

    return
  }

  point = firmware.flow.points[last]
  if point.callee is some(callee) {
    if tracker.enters(callee, place.fact) {
      search.enter(firmware, id, callee, trace, can_end: tracker.ends_in(last, place.fact))
      if not tracker.survives(last, place.fact) { return }
    }

    if firmware.enables.exit(callee) is some(exit) {
      search.advance(firmware, id, place.fact, trace.after_call(exit))
    }

    return
  }

  after = trace.after(point.instruction)
  is_last = tracker.step(last, place.fact, fact => {
    if point.instruction is :ret {
      search.leave(firmware, Place { ..place, fact }, trace, call => tracker.begins_in(call, fact))
    } else {
      search.advance(firmware, id, fact, after)
    }
  })

  if is_last { search.finish(firmware, id, trace.seen) }
}

// Returns the first point from here on that matters to the fact, or where paths part or meet.
fn skip_ahead<T: Tracker>(
  firmware: Firmware,
  tracker: T,
  place: Place<T.Fact>,
  from: Trace,
) -> (PointId, Trace) {
  var id = place.point, trace = from
  loop {
    point = firmware.flow.points[id]
    next = firmware.flow.only_after(id) else break
    if tracker.ends_before(id, place.fact) is not none { break }
    if point.callee is some(callee) {
      if tracker.enters(callee, place.fact) { break }
      trace = trace.after_call(firmware.enables.exit(callee) else panic("it has a next point"))
    } else {
      if not tracker.ignores(id, place.fact) { break }
      trace = trace.after(point.instruction)
    }

    id = next
  }

  (id, trace)
}

// Applies what's known so far about a call's subroutine. The call is due again if more is learned.
fn Search.enter(
  edit self,
  firmware: Firmware,
  id: Int,
  callee: RoutineId,
  trace: Trace,
  can_end: Bool,
) {
  fact = @nodes[id].place.fact
  entry = firmware.flow.routines[callee].entry()
  @reach(Place { point: entry, inherited: fact, fact }, enables.at_entry, :inherited)

  edit summary = @summaries.get_or_insert((callee, fact), Summary {})
  if not replace(edit @nodes[id].is_listed, true) { summary.callers.push(id) }
  finish = summary.finish
  for left, exit in copy summary.exits {
    @advance(firmware, id, left, trace.after_call(exit else continue))
  }

  if can_end and finish is some(inside) {
    @finish(firmware, id, trace.seen.join(trace.now.then(inside)))
  }
}

fn Search.leave(
  edit self,
  firmware: Firmware,
  place: Place<F>,
  trace: Trace,
  begins_in: fn(PointId) -> Bool,
) {
  routine = firmware.flow.points[place.point].routine
  edit summary = @summaries.get_or_insert((routine, place.inherited), Summary {})
  if not enables.merge(edit summary.exits.get_or_insert(place.fact, none), trace) { return }
  for caller in copy summary.callers { @make_due(caller) }
  if place.inherited is not none { return }

  // The sequence began in this routine, so to each caller it begins at the call.
  for call in firmware.flow.routines[routine].call_sites {
    if not begins_in(call) { continue }
    after = starting_at(firmware, call).after_call(trace)
    firmware.flow.points[call].each_successor(next => {
      @reach(Place { ..place, point: next }, after, :start(call))
    })
  }
}

fn Search.finish(edit self, firmware: Firmware, id: Int, exposure: Effect) {
  place = @nodes[id].place
  if place.inherited is none {
    @finishes[id] = exposure  // A node's exposure only grows.
    return
  }

  routine = firmware.flow.points[place.point].routine
  edit summary = @summaries.get_or_insert((routine, place.inherited), Summary {})
  joined = exposure.join(summary.finish else Effect {})
  if replace(edit summary.finish, joined) == joined { return }
  for caller in copy summary.callers { @make_due(caller) }
}

// Walks back from the last accesses, which leaves out every path that doesn't lead to one.
fn Search.gather(self, firmware: Firmware) -> List<Stretch> {
  backward = Graph.from_edges(@nodes.size, @steps_back) else panic("a search has too many steps")

  // allow(slow-guard): it checks each last access once, which costs less than the walk itself.
  is_needed = backward.reached(@finishes.keys())
  var groups = UnionFind()
  for (later, earlier) in @steps_back {
    if is_needed[later] { _ = groups.union(later, earlier) }
  }

  var found = Map<Int, Stretch>()
  for id, node in @nodes {
    if not is_needed[id] { continue }
    var point = node.place.point
    routine = firmware.flow.points[point].routine
    edit stretch = found.get_or_insert(groups.find(id), Stretch { routine })
    stretch.points.push(point)
    while point != node.last {
      point = firmware.flow.points[point].next else panic("a node's points follow one another")
      stretch.points.push(point)
    }

    if @finishes.get(id) is some(exposure) {
      stretch.ends.push(point)
      stretch.exposure = stretch.exposure.join(exposure)
    }
  }

  for (id, first) in @starts {
    edit stretch = found.get(groups.find(id)) else continue
    stretch.points.push(first)
    stretch.ends.push(first)
  }

  found.values()
}
