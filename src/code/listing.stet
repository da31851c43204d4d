// The code as a reader sees it: each instruction once, by its address.
import ../inputs/isa { Address, Lines }
import ../interrupts/enables { Enables }
import ../sets/marks { Marks, Ranking }
import ./flow { Flow, PointId }

// The addresses of the first and the last of some instructions that follow one another.
pub data Run { first: Address, last: Address }

// The lines that a subroutine can enable on its way to a return, and on any path at all.
data Enabling { returning: Lines, anywhere: Lines }

pub type Listing {
  instructions: Ranking,

  // A run stops after these points. If any instructions overlap, it stops after every point, so
  // that a run's addresses never take in an instruction that isn't its own.
  breaks: Marks,

  // These are the addresses where a `di` might be undone, and the lines that each such call
  // enables.
  undoers: Marks,
  undoing_calls: Map<Address, Enabling>,
}

pub fn Listing.of(flow: Flow, enables: Enables) -> Listing {
  var addresses = Marks(isa.max_image_size), undoers = Marks(isa.max_image_size)
  for point in flow.points { addresses.add(point.address) }
  flow.switches.each_in(0, u32(flow.points.size), point => {
    if flow.word(point).may_enable() { undoers.add(flow.address(point)) }
  })

  var undoing_calls = Map<Address, Enabling>()
  for id, routine in flow.routines {
    anywhere = enables.ceiling(u32(id)).if_disabled()
    if anywhere == 0 { continue }
    returning = enables.exit_outline(u32(id))?.seen().if_disabled() else 0
    for call in routine.call_sites {
      undoers.add(flow.address(call))
      undoing_calls[flow.address(call)] = Enabling { returning, anywhere }
    }
  }

  breaks = breaks_in(flow, addresses)
  Listing { instructions: Ranking.of(addresses), breaks, undoers, undoing_calls }
}

fn breaks_in(flow: Flow, addresses: Marks) -> Marks {
  var breaks = Marks(flow.points.size)
  has_overlaps = not flow.is_tidy and flow.points.any(point => {
    end = flow.end_of(point.address)
    addresses.first_in(u32(point.address) + 1, end) < end
  })

  if has_overlaps {
    for point in 0..u32(flow.points.size) { breaks.add(point) }
  } else {
    for block in flow.blocks[1..] {
      if flow.end_of(flow.address(block.first - 1)) != flow.address(block.first) {
        breaks.add(block.first - 1)
      }
    }
  }

  breaks
}

// Visits the runs that make up the points from `first` to `last`.
pub inline fn Listing.each_run(self, flow: Flow, first: PointId, last: PointId, visit: fn(Run)) {
  var start = first
  while start <= last {
    end = @breaks.first_in(start, last)
    visit(Run { first: flow.address(start), last: flow.address(end) })
    start = end + 1
  }
}

pub fn Listing.length(self, run: Run) -> Int {
  @instructions.below(run.last) - @instructions.below(run.first) + 1
}

// Visits the instructions in a run that might undo a `di` of these lines. A call that's one of the
// `ends` can make its access on a path that never returns.
pub fn Listing.each_undoer(
  self,
  flow: Flow,
  run: Run,
  ends: Marks,
  lines: Lines,
  visit: fn(Address),
) {
  @undoers.each_in(run.first, u32(run.last) + 1, number => {
    address = u16(number)
    word = flow.word_at(address)
    enabled = if word.is_call() {
      call = @undoing_calls[address]
      if ends.has(address) { call.anywhere } else { call.returning }
    } else {
      word.lines()
    }

    if word.opcode() == isa.restore_opcode or enabled & lines != 0 { visit(address) }
  })
}
