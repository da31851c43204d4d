// Finds the reads of a variable that take several instructions, or the writes.
import ../code/accesses { Element, Subject }
import ../code/firmware { Firmware }
import ../code/flow { BadFirmware, PointId }
import ../code/loops { LoopId }
import ../inputs/isa
import ../interrupts/outlines { Lanes }
import ../races/conflicts { Kind }
import ../search/places { Fact }
import ../search/search { First, Goal, Kept, Searcher, Tracker }
import ../sets/marks { Marks }
import ./bridges
import ./bytesets { ByteSet, ByteSets }
import ./courses { Course }
import ./pairing { Judge, TangledCall }
import ./terrain { Ground, Terrain }
import ./touches { Touch, Touches }
import ./walks { TooManyWays, Walk }

pub type Finder {
  sites: Marks,
  touches: Touches = Touches(),
  terrain: Terrain,
  surveyed: Element? = none,  // the element that the terrain is for
  course: Course,
  judge: Judge,
  walk: Walk,
  finishing: Walk,

  // The accesses that needn't be part of a whole one or of a loop, and the calls that can begin
  // with one.
  lone: Marks,
  groups: List<ByteSet> = [],
  firsts: List<First> = [],
}

pub fn Finder.new(firmware: Firmware) -> Finder {
  flow = firmware.flow
  Finder {
    sites: Marks(flow.points.size),
    terrain: Terrain(flow),
    course: Course(flow),
    judge: Judge(flow),
    walk: Walk(flow),
    finishing: Walk(flow),
    lone: Marks(flow.points.size),
  }
}

// Adds the accesses to what the searcher has found, or refuses the firmware if there's no telling
// where they end. `danger` gives the lines that let in a handler which competes for an element.
pub fn Finder.find(
  edit self,
  firmware: Firmware,
  subject: Subject,
  kind: Kind,
  edit searcher: Searcher,
  danger: fn(Element) -> Lanes,
) {
  @follow_elements(firmware, subject, kind, edit searcher, danger) catch e {
    reason: Text = match e {
      TooManyWays(_) => "has too many combinations of bytes"
      TangledCall(call) => "is open across the call at {isa.address_text(call.address)}, "
        + "whose recursion is too long or too tangled"
    }

    name = firmware.map.name(subject.variable)
    fail BadFirmware { message: "a {kind.title} of {name} {reason} to follow" }
  }
}

fn Finder.follow_elements(
  edit self,
  firmware: Firmware,
  subject: Subject,
  kind: Kind,
  edit searcher: Searcher,
  danger: fn(Element) -> Lanes,
) {
  @touches.collect(firmware, subject, kind, edit @judge.sets)
  @sites.clear()
  for site in subject.sites { @sites.add(site.point) }
  @surveyed = none
  @lone.clear()
  for index in 0..@touches.elements.size {
    if not @touches.has_loops { break }
    @touches.look_at(@touches.elements[index])
    starts = @lone_starts(firmware) catch e {
      // A rough answer can't hide a race on an element that no handler competes for.
      if not danger(@touches.element).is_empty() { fail e }
      @lone_by_bursts(firmware)
    }

    for point in starts { @lone.add(point) }
  }

  for index in 0..@touches.elements.size {
    goal = Goal { element: @touches.elements[index], danger: danger(@touches.elements[index]) }
    if goal.danger.is_empty() { continue }
    @touches.look_at(goal.element)
    @chart(firmware)
    @search(firmware, goal, edit searcher)
    bridges.cross(firmware, @touches, @sites, goal, edit searcher)
  }
}

fn Finder.survey(edit self, firmware: Firmware) {
  if @surveyed.take() != @touches.element {
    @terrain.survey(firmware, @touches, edit @judge.sets, edit @walk)
  }

  @surveyed = @touches.element
  @terrain.route_all(firmware)
}

fn Finder.lone_starts(edit self, firmware: Firmware) -> List<PointId> {
  if @touches.element.index is not none { return @lone_by_bursts(firmware) }
  if @touches.are_unbroken(firmware.flow) { return [] }
  @survey(firmware)
  @judge.lone_starts(
    Ground { firmware, touches: @touches, terrain: @terrain },
    edit @walk,
    edit @finishing,
  )
}

fn Finder.lone_by_bursts(self, firmware: Firmware) -> List<PointId> {
  firmware.flow.with_calls_to(@touches.all.filter_map(touch => {
    is_lone = @touches.owns(touch) and not touch.role.is_whole and touch.in_loop is none
    if is_lone { touch.point } else { none }
  }))
}

fn Finder.chart(edit self, firmware: Firmware) {
  if not courses.needs_walk(@touches) { return @course.follow_bursts(@judge.sets, @touches) }
  @survey(firmware)
  ground = Ground { firmware, touches: @touches, terrain: @terrain }
  @course.follow_paths(ground, edit @judge, edit @walk, edit @finishing)
}

// Accesses that leave the same bytes to come are searched from together.
fn Finder.search(edit self, firmware: Firmware, goal: Goal, edit searcher: Searcher) {
  @groups.clear()
  for opening in @course.openings { @groups.push_unique(opening.so_far) }
  for so_far in @groups {
    @firsts.clear()
    for opening in @course.openings {
      if opening.so_far != so_far { continue }
      Touch { point, in_loop, .. } = @touches.all[opening.position]
      if in_loop is some(innermost) {
        @firsts.push(First { point, fact: innermost })
        @firsts.push(First { point, fact: lone_byte })
      } else {
        @firsts.push(First { point, fact: next_byte })
      }
    }

    var tracker = NextByte {
      firmware,
      sites: @sites,
      touches: @touches,
      sets: @judge.sets,
      course: @course,
      lone: @lone,
      so_far,
    }

    searcher.run(firmware, edit tracker, @firsts, goal)
  }
}

// What an access is waiting for. One that a loop repeats waits for the next turn for as long as
// it's in that loop, and apart from that only pairs with a lone byte. The fact for the next turn is
// the loop's number.
const next_byte: Fact = 1 << 32
const lone_byte: Fact = 2 << 32

// Follows an element that's partly done as far as its next access.
type NextByte {
  firmware: read Firmware,
  sites: read Marks,
  touches: read Touches,
  sets: read ByteSets,
  course: read Course,
  lone: read Marks,
  so_far: ByteSet,
}

NextByte is Tracker {
  fn next_event(self, wait: Fact, start: PointId, end: PointId) -> PointId {
    flow = @firmware.flow
    is_turn = wait < next_byte
    if is_turn and not @is_alive(start, wait) and not flow.calls.has(start) { return start }

    // Going into a subroutine leaves a loop, so the next turn is only awaited if it `survives`.
    marks.first_bit(
      start,
      end,
      index => @sites.word(index) | flow.calls.word(index),
      point => {
        callee = flow.callee(point) else return true
        is_turn or @firmware.footprints.touches(callee, @touches.variable)
      },
    )
  }

  fn step(edit self, point: PointId, wait: Fact, edit kept: Kept) -> Bool {
    position = @touches.position(@firmware, point)
    if LoopId.of(wait) is some(id) {
      if @is_alive(point, wait) { kept.add(wait) }
      return position is some(at) and @touches.all[at].in_loop == id
    }

    at = position else {
      kept.add(wait)
      return false
    }

    if wait == next_byte { return @step_to_next_byte(@touches.all[at], edit kept) }
    is_lone = @lone.has(point)
    if is_lone and @touches.all[at].role.next is not none { kept.add(wait) }
    is_lone
  }

  fn is_alive(self, point: PointId, wait: Fact) -> Bool {
    match wait {
      multibyte.next_byte => true
      multibyte.lone_byte => not @lone.is_empty()
      else => @firmware.loops.holds(u32(wait), @firmware.flow.block_of(point))
    }
  }

  fn can_skip_blocks(self, wait: Fact) -> Bool { wait >= next_byte }

  fn survives(self, call: PointId, wait: Fact) -> Bool {
    match wait {
      multibyte.next_byte => @course.outlasts(@firmware.flow, @touches, call)
      multibyte.lone_byte => false
      else => @is_alive(call, wait)
    }
  }

  fn begins_in(self, call: PointId, _wait: Fact) -> Bool { not @course.is_closed_after(call) }

  fn ends_in(self, call: PointId, wait: Fact) -> Bool {
    match wait {
      multibyte.next_byte => not @course.is_closed_before(call)
      multibyte.lone_byte => @lone.has(call)
      else => false
    }
  }
}

fn NextByte.step_to_next_byte(self, touch: Touch, edit kept: Kept) -> Bool {
  if not @touches.owns(touch) and touch.stepped_from != @touches.element {
    // A lone byte becomes part of the loop that it pairs with.
    if touch.in_loop is some(id)
        and @so_far != bytesets.empty
        and not @touches.is_in_gap(touch.address) {
      kept.add(id)
    } else {
      kept.add(next_byte)
    }
  }

  touch.element.may_be(@touches.element) and @course.continues(@sets, @touches, touch, @so_far)
}
