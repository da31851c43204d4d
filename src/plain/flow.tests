// Follows an image's jumps and calls from its vectors, to find all the code that can run.
import graph
import /src/inputs/isa { Address, Instruction, Line, address_text }
import /src/inputs/priorities { Handler }

pub type PointId = index of Flow.points
pub type RoutineId = index of Flow.routines

// An instruction, as a part of one routine. Code that several routines jump into has a point for
// each, so that every point has one entry to be measured from and one set of callers.
pub data Point {
  address: Address,
  instruction: Instruction,
  routine: RoutineId,
  next: PointId? = none,    // A call only has one if its subroutine can return.
  branch: PointId? = none,  // This is a jump's target.
  callee: RoutineId? = none,
  is_join: Bool = false,  // There's more than one way to arrive here.
}

// The code that's reached from a vector or a call's target, without going into further calls.
pub data Routine {
  address: Address,
  points: List<PointId> = [],
  call_sites: List<PointId> = [],
  can_return: Bool = false,
}

pub fn Routine.entry(self) -> PointId { @points[0] }

// Code that the processor starts by itself: main, which has no line, or a handler.
pub data Runner { name: Text, line: Line?, priority: Int, routine: RoutineId }

pub type Flow {
  pub readonly points: List<Point> = [],
  pub readonly routines: List<Routine> = [],
  pub readonly runners: List<Runner> = [],  // These go from the lowest priority to the highest.
  point_ids: Map<(RoutineId, Address), PointId> = Map(),
  routine_ids: Map<Address, RoutineId> = Map(),
}

pub data BadFirmware { message: Text }

pub fn Point.each_successor<E>(self, visit: fn(PointId) fails E) {
  if @next is some(next) { visit(next) }
  if @branch is some(target) { visit(target) }
}

// Follows the runners whose lines are listed. Main has none.
pub fn follow(image: [u8], handlers: [Handler], lines: [Line?]) -> Flow {
  if not isa.vector_table_size <= image.size <= isa.max_image_size {
    fail BadFirmware { message: "an image has from 18 to 65,536 bytes, and not {image.size}" }
  }

  var flow = Flow {}
  flow.add_runners(image, handlers, lines)

  // Linking a point adds its successors to the end of the list, where they get their turn.
  var linked = 0
  while linked < flow.points.size {
    flow.link(image, PointId.at(flow.points, linked))
    linked += 1
  }

  flow
}

fn Flow.add_runners(edit self, image: [u8], handlers: [Handler], lines: [Line?]) {
  if lines.has(none) {
    routine = @routine_at(image, image.load_le16(0), none)
    @runners.push(Runner { name: "main", line: none, priority: priorities.main_priority, routine })
  }

  for line in 0..isa.line_count {
    if not lines.has(u8(line)) { continue }
    vector = image.load_le16(2 + 2 * line)
    handler = handlers.first_where(each => each.line == line) else {
      if vector == 0 { continue }
      fail BadFirmware { message: "line {line} has a handler, but it's given no priority" }
    }

    if vector == 0 {
      fail BadFirmware { message: "{handler.name} has a priority, but line {line} has no handler" }
    }

    routine = @routine_at(image, vector, none)
    @runners.push(Runner { name: handler.name, line, priority: handler.priority, routine })
  }

  @runners.sort_by(runner => runner.priority)
}

fn Flow.link(edit self, image: [u8], id: PointId) {
  point = @points[id]
  match point.instruction {
    :ret => {
      if replace(edit @routines[point.routine].can_return, true) { return }
      for site in copy @routines[point.routine].call_sites { @link_next(image, site) }
    }
    :jump(condition, target) => {
      @points[id].branch = @point_at(image, point.routine, target, point.address)
      if condition != :always { @link_next(image, id) }
    }
    :call(target) => {
      callee = @routine_at(image, target, point.address)
      @points[id].callee = callee
      @routines[callee].call_sites.push(id)

      // What follows a call that never returns needn't be code.
      if @routines[callee].can_return { @link_next(image, id) }
    }
    else => @link_next(image, id)
  }
}

fn Flow.link_next(edit self, image: [u8], id: PointId) {
  point = @points[id]
  address = point.address + point.instruction.size()
  @points[id].next = @point_at(image, point.routine, address, point.address)
}

fn Flow.routine_at(edit self, image: [u8], address: Address, from: Address?) -> RoutineId {
  if @routine_ids.get(address) is some(known) { return known }
  @routines.push(Routine { address })
  id = RoutineId.at(@routines, @routines.size - 1)
  @routine_ids[address] = id
  _ = @point_at(image, id, address, from)
  id
}

// `from` is the instruction that leads here, or none for a vector.
fn Flow.point_at(edit self, image: [u8], routine: RoutineId, at: Int, from: Address?) -> PointId {
  if not isa.vector_table_size <= at < image.size { fail bad_target(from, at, "outside the code") }
  address = u16(at)
  if @point_ids.get((routine, address)) is some(known) {
    @points[known].is_join = true
    return known
  }

  instruction = isa.decode(image[at..]) else fail bad_target(from, at, "not a legal instruction")
  @points.push(Point { address, instruction, routine })
  id = PointId.at(@points, @points.size - 1)
  @point_ids[(routine, address)] = id
  @routines[routine].points.push(id)
  id
}

fn bad_target(from: Address?, target: Int, problem: Str) -> BadFirmware {
  origin = if from is some(address) { address_text(address) } else { "a vector" }
  BadFirmware { message: "{origin} leads to {address_text(target)}, which is {problem}" }
}

// Returns this flow's number for one of another's routines, and for one of its points.
pub fn Flow.same_routine(self, other: Flow, id: RoutineId) -> RoutineId {
  @routine_ids[other.routines[id].address]
}

pub fn Flow.same_point(self, other: Flow, id: PointId) -> PointId {
  @point_ids[(@same_routine(other, other.points[id].routine), other.points[id].address)]
}

pub fn Flow.successors(self, id: PointId) -> List<PointId> {
  [@points[id].next, @points[id].branch].filter_map(next => next)
}

// Returns the point that follows this one, unless paths part or meet between them.
pub fn Flow.only_after(self, id: PointId) -> PointId? {
  next = try @points[id].next
  if @points[id].branch is none and not @points[next].is_join { next } else { none }
}

// Returns the routines that run any of these points, themselves or through their calls.
pub fn Flow.routines_reaching(self, points: [PointId]) -> Set<RoutineId> {
  graph.reachable(points.map(id => @points[id].routine), callee => {
    @routines[callee].call_sites.map(call => @points[call].routine)
  })
}

// Returns these points, and the calls that can lead to one of them.
pub fn Flow.with_calls_to(self, take points: List<PointId>) -> List<PointId> {
  for routine in @routines_reaching(points) { points.extend(@routines[routine].call_sites) }
  points
}

// Sorts the points by address, and keeps one for each instruction.
pub fn Flow.in_address_order(self, points: [PointId]) -> List<PointId> {
  var sorted = copy points
  sorted.sort_by_int(id => @points[id].address)
  sorted.dedup_by(id => @points[id].address)
  sorted
}
