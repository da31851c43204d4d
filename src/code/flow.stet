// All the code that can run, laid out as routines and blocks.
part exploring

import graph { Components, Graph }
import ../inputs/isa { Address, Instruction, Line, Word, address_text }
import ../inputs/priorities { Handler }
import ../sets/marks { Marks }

// These are positions in a Flow's lists. A routine's blocks have consecutive numbers, and so do
// their points, so a range of numbers is a piece of code.
pub type PointId = u32
pub type BlockId = u32
pub type RoutineId = u32

// An instruction, as a part of one routine. Code that several routines jump into has a point for
// each, so that every point has one entry to be measured from and one set of callers.
pub type Point { pub readonly address: Address, callee: u16 = no_callee, block: BlockId }

// There are fewer routines than addresses, since none begins among the vectors.
const no_callee: u16 = 0xffff

// Points that follow one another, with no paths parting or meeting between them.
pub data Block { first: PointId, last: PointId, routine: RoutineId, returns: Bool }

// The code that's reached from a vector or a call's target, without going into further calls.
pub data Routine {
  address: Address,
  entry: PointId = 0,
  call_sites: List<PointId> = [],  // These are in the order that they were found.
  first_block: BlockId = 0,
  end_block: BlockId = 0,
}

// Code that the processor starts by itself: main, which has no line, or a handler.
pub data Runner { name: Text, line: Line?, priority: Int, routine: RoutineId }

pub type Flow {
  image: List<u8> = [],
  pub readonly points: List<Point> = [],
  pub readonly blocks: List<Block> = [],
  pub readonly routines: List<Routine>,
  pub readonly runners: List<Runner>,  // These go from the lowest priority to the highest.
  pub readonly calls: Marks,
  pub readonly switches: Marks,  // the points that change the enable register or the save slot

  // These link the blocks. A jump's target comes after the block that it falls into.
  pub readonly onward: Graph = Graph(),
  pub readonly backward: Graph = Graph(),
  pub readonly leads_to_return: List<Bool> = [],

  // Each routine leads to those that it calls, which come before it in the order of the cycles.
  pub readonly callees: Graph = Graph(),
  pub readonly callers: Graph = Graph(),  // This has an edge for each of the call sites, in order.
  pub readonly cycles: Components = Graph().strongly_connected_components(),

  pub readonly indexed: List<Address> = [],  // the indexed accesses, in the order they were found

  // Whether the points' addresses only rise, as they do unless code is shared or interleaved.
  pub readonly is_tidy: Bool = true,
  latecomers: Set<Spot> = Set(),
}

pub data BadFirmware { message: Text }

const padding = 3

fn word_at(image: [u8], address: Address) -> Word {
  claim if isa.decode(image[address..]) is some(instruction) { result.describes(instruction) }

  word = Word { bits: image.load_le32(address) }
  proof isa.words_agree_with_decoder(image[address..], 0)
  word
}

fn instruction_at(image: [u8], address: Address) -> Instruction {
  isa.decode(image[address..]) else panic("the code that was found is legal")
}

pub fn follow(image: [u8], handlers: [Handler]) -> Flow { follow_some(image, handlers, _ => true) }

// Follows just the runners whose lines are wanted. Main has none.
pub fn follow_some(image: [u8], handlers: [Handler], is_wanted: fn(Line?) -> Bool) -> Flow {
  if not isa.vector_table_size <= image.size <= isa.max_image_size {
    fail BadFirmware { message: "an image has from 18 to 65,536 bytes, and not {image.size}" }
  }

  padded = concat([image, [u8(0); padding]])
  var flow = lay_out(explore(padded, handlers, is_wanted))
  flow.image = padded
  flow
}

// Where each call and each block's first point has gone, counted from its routine's first point.
type Layout {
  found: Explorer,  // Its table of owners is reused, for the owners' offsets.
  latecomer_offsets: List<u16>,
  firsts: List<PointId>,
  starts: Marks = Marks(isa.max_image_size),  // the addresses where one routine's blocks start
}

fn Layout.offset(self, spot: Spot) -> edit u16 {
  if @found.latecomers.position(spot) is some(position) { return @latecomer_offsets[position] }
  @found.owners[spot.address]
}

fn Layout.point(self, spot: Spot) -> PointId { @firsts[spot.routine] + @offset(spot) }

fn lay_out(take found: Explorer) -> Flow {
  var flow = Flow {
    routines: found.routines.map(routine => Routine { address: routine.address }),
    runners: found.runners.take(),
    calls: Marks(found.spot_count),
    switches: Marks(found.spot_count),
  }

  var starts = found.block_starts.take()
  starts.sort_by_int(spot => (Int(found.routines[spot.routine].address) << 16) + spot.address)
  starts.dedup()
  flow.points.reserve_exact(found.spot_count)
  flow.blocks.reserve_exact(starts.size)
  var layout = Layout {
    latecomer_offsets: List.filled(found.latecomers.size, u16(0)),
    firsts: List.filled(found.routines.size, u32(0)),
    found,
  }

  for own in starts.chunks_by(spot => spot.routine) { flow.add_routine(edit layout, own) }
  flow.backward = flow.onward.reversed()
  flow.leads_to_return = flow.backward.reached(flow.returning_blocks())
  flow.link_calls(layout)
  flow.indexed = layout.found.indexed.take()
  swap(edit flow.latecomers, edit layout.found.latecomers)
  flow
}

fn Flow.add_routine(edit self, edit layout: Layout, starts: [Spot]) {
  routine = starts[0].routine
  first_block = @blocks.size
  layout.firsts[routine] = u32(@points.size)
  layout.starts.clear()
  for start in starts { layout.starts.add(start.address) }
  for start in starts { @add_block(edit layout, start) }
  @routines[routine].entry = layout.point(Spot { routine, address: @routines[routine].address })
  @routines[routine].first_block = u32(first_block)
  @routines[routine].end_block = u32(@blocks.size)
  for block in first_block..@blocks.size { @link_block(layout, routine, @blocks[block].last) }
}

fn Flow.add_block(edit self, edit layout: Layout, start: Spot) {
  first = u32(@points.size)
  block = u32(@blocks.size)
  base = layout.firsts[start.routine]
  layout.offset(start) = u16(first - base)
  if @points.last() is some(previous) and previous.address >= start.address { @is_tidy = false }
  var address = start.address
  loop {
    word = word_at(layout.found.image, address)
    @points.push(Point { address, block })

    if word.is_switch() { @switches.add(u32(@points.size - 1)) }
    if not word.form().is_straight {
      if not word.is_call() { break }
      call = u32(@points.size - 1)
      callee = layout.found.routine_ids[word.address()]
      @points[call].callee = callee
      @calls.add(call)
      layout.offset(Spot { ..start, address }) = u16(call - base)
      if not layout.found.routines[callee].can_return { break }
    }

    if layout.starts.has(address + word.form().size) { break }
    address += word.form().size
  }

  returns = instruction_at(layout.found.image, address) is :ret
  @blocks.push(Block { first, last: u32(@points.size - 1), routine: start.routine, returns })
}

fn Flow.link_block(edit self, layout: Layout, routine: u16, last: PointId) {
  address = @address(last)
  instruction = instruction_at(layout.found.image, address)
  goes_on = if @callee(last) is some(callee) {
    layout.found.routines[callee].can_return
  } else {
    instruction is not :ret | :jump(:always, _)
  }

  if goes_on {
    next = layout.point(Spot { routine, address: address + u16(instruction.size()) })
    @onward.add(@points[next].block)
  }

  if instruction is :jump(_, target) {
    branch = layout.point(Spot { routine, address: target })
    @onward.add(@points[branch].block)
  }

  @onward.end_node()
}

fn Flow.returning_blocks(self) -> List<Int> {
  var found = List<Int>()
  for id, block in @blocks {
    if block.returns { found.push(id) }
  }

  found
}

fn Flow.link_calls(edit self, layout: Layout) {
  for id, edit routine in @routines {
    routine.call_sites = layout.found.routines[id].calls.map(call => layout.point(call))
  }

  @callers = Graph.of(@routines, (edit edges, routine) => {
    for call in routine.call_sites { edges.add(@routine_of(call)) }
  })

  @callees = @callers.reversed()
  @cycles = @callees.strongly_connected_components()
}

pub fn Flow.address(self, point: PointId) -> Address { @points[point].address }

pub fn Flow.word_at(self, address: Address) -> Word { word_at(@image, address) }

pub fn Flow.word(self, point: PointId) -> Word { @word_at(@address(point)) }

pub fn Flow.instruction_at(self, address: Address) -> Instruction {
  instruction_at(@image, address)
}

pub fn Flow.instruction(self, point: PointId) -> Instruction { @instruction_at(@address(point)) }

// Returns the address that follows an instruction's last byte.
pub fn Flow.end_of(self, address: Address) -> u32 { u32(address) + @word_at(address).form().size }

pub fn Flow.block_of(self, point: PointId) -> BlockId { @points[point].block }

pub fn Flow.routine_of(self, point: PointId) -> RoutineId { @blocks[@block_of(point)].routine }

pub fn Flow.callee(self, point: PointId) -> RoutineId? {
  if @points[point].callee == no_callee { none } else { @points[point].callee }
}

pub inline fn Flow.each_successor<E>(self, point: PointId, visit: fn(PointId) fails E) {
  block = @block_of(point)
  if point < @blocks[block].last { return visit(point + 1) }
  for next in @onward.successors(block) { visit(@blocks[next].first) }
}

pub fn Flow.successors(self, point: PointId) -> List<PointId> {
  var found = List<PointId>()
  @each_successor(point, next => found.push(next))
  found
}

pub fn Flow.predecessors(self, point: PointId) -> List<PointId> {
  block = @block_of(point)
  if point > @blocks[block].first { return [point - 1] }
  @backward.successors(block).map(earlier => @blocks[earlier].last)
}

// Whether its routine goes on after a point, but can no longer return.
pub fn Flow.is_doomed(self, point: PointId) -> Bool {
  block = @block_of(point)
  not @leads_to_return[block]
    and (point < @blocks[block].last or not @onward.successors(block).is_empty())
}

pub inline fn Flow.each_return(self, routine: RoutineId, visit: fn(BlockId)) {
  for block in @routines[routine].first_block..@routines[routine].end_block {
    if @blocks[block].returns { visit(block) }
  }
}

// Returns the range of a routine's points.
pub fn Flow.points_of(self, id: RoutineId) -> (PointId, PointId) {
  (@blocks[@routines[id].first_block].first, @blocks[@routines[id].end_block - 1].last + 1)
}

// Points are ordered by address, and those of one instruction by when they were found.
pub fn Flow.order_of(self, point: PointId) -> Int {
  spot = Spot { routine: u16(@routine_of(point)), address: @address(point) }
  (Int(spot.address) << 32) + (@latecomers.position(spot) else -1)
}

// Returns these points, and the calls that can lead to one of them.
pub fn Flow.with_calls_to(self, take points: List<PointId>) -> List<PointId> {
  if points.is_empty() { return points }
  routines =
    graph.reachable(points.map(id => @routine_of(id)), id => @callers.successors(id).list())
  for routine in routines { points.extend(@routines[routine].call_sites) }
  points
}

// Returns an empty list with room for an item at each point. The room costs no memory until it's
// used, whereas a list that has to grow leaves its smaller copies behind.
pub fn Flow.roomy_list<T: Plain>(self) -> List<T> {
  var list = List<T>()
  list.reserve(@points.size)
  list
}
