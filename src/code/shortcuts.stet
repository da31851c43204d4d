// Finds the branches and loops that can be stepped over in one go, if nothing in them matters.
//
// A shortcut leads from the end of one block to the start of a later one. The blocks in between can
// only be entered from the first, and all of them lead on to the later one, which has no other way
// in. Shortcuts follow one another in chains, as the statements of a routine do.
import ./flow { BlockId, Flow, PointId }
import ./loops { Loops }

// `landing` is the first point of the block `to`, or no_landing if there's no shortcut. `horizon`
// is the point after the chain's `last` block.
data Shortcut { to: BlockId, landing: PointId, last: BlockId, horizon: PointId }

const no_landing: PointId = 0xffff_ffff

// Looking further than this for a shortcut's end would make tangled code slow.
const max_steps = 64

pub type Shortcuts { from: List<Shortcut> }

pub fn Shortcuts.of(flow: Flow, loops: Loops) -> Shortcuts {
  var shortcuts = Shortcuts {
    from: List.filled_by(flow.blocks.size, id => Shortcut {
      to: u32(id),
      landing: no_landing,
      last: u32(id),
      horizon: flow.blocks[id].last + 1,
    }),
  }

  for id in reverse 0..u32(flow.blocks.size) {
    to = shortcuts.find_end(flow, loops, id) else continue
    shortcuts.from[id] = Shortcut {
      to,
      landing: flow.blocks[to].first,
      last: shortcuts.from[to].last,
      horizon: shortcuts.from[to].horizon,
    }
  }

  shortcuts
}

// The shortcuts from later blocks are known, so the code that they cross needs no second look.
fn Shortcuts.find_end(self, flow: Flow, loops: Loops, start: BlockId) -> BlockId? {
  end = flow.routines[flow.blocks[start].routine].end_block
  var block = start, earliest_end = start + 1
  for _ in 0..max_steps {
    if flow.onward.successors(block).is_empty() { return none }
    for next in flow.onward.successors(block) {
      if next <= start { return none }
      earliest_end = max(earliest_end, next)
    }

    block += 1
    if block == end { return none }
    first = flow.blocks[block].first
    if loops.begins_endless(flow, first)
        or first == flow.routines[flow.blocks[block].routine].entry {
      return none
    }

    for earlier in flow.backward.successors(block) {
      if earlier < start { return none }
      earliest_end = max(earliest_end, earlier + 1)
    }

    if block == earliest_end { return block }
    while @from[block].to != block { block = @from[block].to }
  }

  none
}

pub fn Shortcuts.horizon(self, block: BlockId) -> PointId { @from[block].horizon }

// Follows the chain from a block for as long as it lands before a point, and returns where it ends.
pub inline fn Shortcuts.follow(self, start: BlockId, before: PointId) -> BlockId {
  if before >= @horizon(start) { return @from[start].last }
  var block = start
  while @from[block].landing < before { block = @from[block].to }
  block
}
