// Finds the calm routines. These enable nothing, and on every path they leave the enable register
// as they found it, as a routine does whose each `di` is between a `save` and a `restore`. So a
// call of one has the same effect whichever paths a sequence takes through it.
import ../code/flow { Flow, RoutineId }
import ../inputs/isa

// Whether a `di` can have reached the enable register, and the save slot.
data Unrest { now: Bool = false, saved: Bool = false }

// Says of each routine whether it's calm. A recursive one is taken not to be.
pub fn routines_in(flow: Flow) -> List<Bool> {
  var is_calm = List.filled(flow.routines.size, false)
  var at_blocks = List.filled(flow.blocks.size, Unrest {})
  for id in flow.cycles.order {
    is_calm[id] = flow.callees.successors(id).all(callee => is_calm[callee])
      and settles(flow, id, edit at_blocks)
  }

  is_calm
}

// Whether a routine is calm, if all that it calls is.
fn settles(flow: Flow, routine: RoutineId, edit at_blocks: [Unrest]) -> Bool {
  loop {
    var has_gone_back = false
    for id in flow.routines[routine].first_block..flow.routines[routine].end_block {
      block = flow.blocks[id]
      var unrest = copy at_blocks[id], enables = false
      flow.switches.each_in(block.first, block.last + 1, point => match flow.word(point).opcode() {
        isa.save_opcode => unrest.saved = unrest.now
        isa.restore_opcode => unrest.now = unrest.saved
        isa.disable_opcode => unrest.now = true
        else => enables = true
      })

      if enables or (block.returns and unrest.now) { return false }
      if unrest == Unrest {} { continue }
      for next in flow.onward.successors(id) {
        joined = Unrest {
          now: unrest.now or at_blocks[next].now,
          saved: unrest.saved or at_blocks[next].saved,
        }

        if replace(edit at_blocks[next], joined) != joined and next <= id { has_gone_back = true }
      }
    }

    if not has_gone_back { return true }
  }
}
