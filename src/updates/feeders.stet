// Finds the loads whose values can reach some stores by registers and branches alone, by going back
// from them.
//
// A subroutine is let return to any of its callers, so this allows more than can happen. It's only
// used to drop values that can't be written back.
import ../code/firmware { Firmware }
import ../code/flow { BlockId, Flow, PointId, RoutineId }
import ../code/registers { Holders, locals }
import ../sets/marks { Marks }

// These holders are wanted after a block's points before `end`.
data Want { block: BlockId, end: PointId, holders: Holders }

pub type Feeders {
  pub readonly loads: List<PointId> = [],
  pub readonly is_load: Marks,

  // What's known to be wanted at the start of each block, and then at each routine's returns.
  wanted: List<Holders>,
  used: List<u32> = [],
  due: List<Want> = [],
}

pub fn Feeders.new(flow: Flow) -> Feeders {
  Feeders {
    is_load: Marks(flow.points.size),
    wanted: List.filled(flow.blocks.size + flow.routines.size, u32(0)),
  }
}

pub fn Feeders.clear(edit self) {
  @loads.clear()
  @is_load.clear()
  for node in @used { @wanted[node] = 0 }
  @used.clear()
}

// Adds the loads that feed an access, if it's a store.
pub fn Feeders.add(edit self, firmware: Firmware, access: PointId) {
  holders = firmware.survey.transfer_at(access).stored
  if holders == 0 { return }
  @due.push(Want { block: firmware.flow.block_of(access), end: access, holders })
  while @due.pop() is some(want) { @go_back(firmware, want) }
}

fn Feeders.go_back(edit self, firmware: Firmware, want: Want) {
  flow = firmware.flow
  survey = firmware.survey
  block = flow.blocks[want.block]
  var holders = want.holders
  for point in reverse block.first..want.end {
    if not survey.concerns(point, holders) { continue }
    if flow.callee(point) is some(callee) {
      returned = @want(u32(flow.blocks.size) + callee, holders & ~locals)
      if returned != 0 {
        flow.each_return(callee, id => @want_after(flow, id, returned))
        @want_tests(firmware, callee, none, returned)
      }

      holders &= locals
    } else {
      transfer = survey.transfer_at(point)
      if holders & transfer.outputs == 0 { continue }
      if flow.word(point).form().reads and @is_load.add(point) { @loads.push(point) }
      holders = (holders & ~transfer.outputs) | transfer.inputs
    }

    if holders == 0 { return }
  }

  fresh = @want(want.block, holders)
  if fresh == 0 { return }
  for earlier in flow.backward.successors(want.block) { @want_after(flow, earlier, fresh) }
  @want_tests(firmware, block.routine, want.block, fresh)
  routine = flow.routines[block.routine]
  if routine.entry != block.first or fresh & ~locals == 0 { return }
  for call in routine.call_sites {
    @due.push(Want { block: flow.block_of(call), end: call, holders: fresh & ~locals })
  }
}

fn Feeders.want_after(edit self, flow: Flow, block: BlockId, holders: Holders) {
  @due.push(Want { block, end: flow.blocks[block].last + 1, holders })
}

// What's changed on the ways to a meeting depends on whatever their branch tested.
fn Feeders.want_tests(
  edit self,
  firmware: Firmware,
  routine: RoutineId,
  block: BlockId?,
  holders: Holders,
) {
  flow = firmware.flow
  firmware.meetings.each_deciding(flow, routine, block, holders, branch => {
    @want_after(flow, branch, firmware.survey.transfer_at(flow.blocks[branch].last).tested)
  })
}

// Returns the holders that weren't wanted there before.
fn Feeders.want(edit self, node: u32, holders: Holders) -> Holders {
  before = @wanted[node]
  if before == 0 { @used.push(node) }
  @wanted[node] |= holders
  holders & ~before
}
