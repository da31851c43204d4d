// How values move among the registers, and two quick surveys of where they can end up.
//
// The surveys let a subroutine return to any of its callers, so they allow more than can happen.
// They're only used to drop values that can't be written back, which would otherwise be followed
// through most of an image.
import bitset { BitSet }
import graph { Graph }
import /src/inputs/isa { Address, Instruction, Register }
import ./accesses { Accesses }
import ./flow { Flow, PointId }
import ./meetings { Meetings }
import ./worklist { Worklist }

// A set with a bit for each register, and one for each flag.
pub type Holders = u32

pub const carry: Holders = 1 << 16
pub const zero: Holders = 1 << 17
pub const locals: Holders = 0xff00  // Each call has r8 to r15 to itself.

pub fn holder(register: Register) -> Holders { u32(1) << register }

// An instruction overwrites its outputs with something that's computed from its inputs. A store
// sends `stored` to memory, and a branch goes by what's `tested`.
pub data Transfer {
  inputs: Holders = 0,
  outputs: Holders = 0,
  stored: Holders = 0,
  tested: Holders = 0,
}

pub fn transfer(instruction: Instruction) -> Transfer {
  match instruction {
    :compute(operation, target, source) => {
      var inputs = u32(0), outputs = u32(0)
      if operation.reads_target { inputs |= holder(target) }
      if source is :register(other) { inputs |= holder(other) }

      // Subtracting a register from itself gives the same whatever it held, and so does xor.
      cancels = operation is :bit_xor | :subtract | :subtract_carry | :compare
      if cancels and source == :register(target) { inputs = 0 }
      if operation.reads_carry { inputs |= carry }
      if operation.writes_carry { outputs |= carry }
      if operation != :move { outputs |= zero }
      if operation != :compare { outputs |= holder(target) }
      Transfer { inputs, outputs }
    }

    // What's looked up in a table depends on the index.
    :load(target, operand) => Transfer {
      inputs: operand.index.map(index => holder(index)) else 0,
      outputs: holder(target),
    }
    :store(_, source) => Transfer { stored: holder(source) }
    :ret => Transfer { outputs: locals }
    :increment(_) | :decrement(_) => Transfer { outputs: zero }
    :jump(:zero | :not_zero, _) => Transfer { tested: zero }
    :jump(:carry | :not_carry, _) => Transfer { tested: carry }
    :nop | :save | :restore | :enable(_) | :disable(_) | :call(_) | :jump(:always, _) => Transfer {}
  }
}

// Returns what depends on a value after the instruction, if `held` did before it.
pub fn Transfer.forward(self, held: Holders) -> Holders {
  if held & @inputs == 0 { held & ~@outputs } else { held | @outputs }
}

// Returns what can reach a store or a branch from before the instruction, if `useful` can from
// after it.
fn Transfer.backward(self, useful: Holders) -> Holders {
  @stored | @tested | (useful & ~@outputs) | if useful & @outputs == 0 { 0 } else { @inputs }
}

pub type Survey {
  useful: List<Holders>,  // For each node, these are the holders whose values can reach either.
  // These are the variables where each one's loads are stored.
  feeds: Map<Address, BitSet> = Map(),
}

pub fn Survey.of(flow: Flow, accesses: Accesses, meetings: Meetings) -> Survey {
  var survey = Survey { useful: useful_holders(flow) }
  for variable, sites in accesses.by_variable {
    loads = sites.filter(site => site.access.reads).map(site => site.point)
    survey.feeds[variable.address] = survey.stores_from(flow, accesses, meetings, loads)
  }

  survey
}

// Returns the holders whose values can reach a store or a branch from just before this point.
pub fn Survey.useful_at(self, point: PointId) -> Holders { @useful[Int(point)] }

// Whether a value that's loaded from one variable can be stored in another, by registers alone.
pub fn Survey.can_feed(self, from: Address, to: Address) -> Bool {
  @feeds.get(from) is some(targets) and targets.has(to)
}

// The nodes are the points, and then one for each routine, through which its returns pass. `visit`
// is given each node that can come next, and the holders that keep their values on the way there.
fn each_edge(flow: Flow, node: Int, visit: fn(Int, Holders)) {
  if node >= flow.points.size {
    for call in flow.routines[node - flow.points.size].call_sites {
      flow.points[call].each_successor(next => visit(Int(next), ~locals))
    }

    return
  }

  point = flow.points[node]
  if point.instruction is :ret { visit(flow.points.size + Int(point.routine), ~locals) }
  if point.callee is some(callee) { visit(Int(flow.routines[callee].entry()), ~locals) }
  point.each_successor(next => visit(Int(next), if point.callee is none { ~0 } else { locals }))
}

fn transfer_at(flow: Flow, node: Int) -> Transfer {
  if node < flow.points.size { transfer(flow.points[node].instruction) } else { Transfer {} }
}

fn useful_holders(flow: Flow) -> List<Holders> {
  count = flow.points.size + flow.routines.size
  edges =
    Graph.filled_by(count, (edit row, node) => each_edge(flow, node, (next, _) => row.add(next)))
  earlier = edges.reversed()
  var useful = List.filled(count, u32(0)), due = Worklist<Int>()
  for node, point in flow.points {
    if point.instruction is :store(_, _) | :jump(_, _) { due.add(node) }
  }

  while due.next() is some(node) {
    var after = u32(0)
    each_edge(flow, node, (next, kept) => { after |= useful[next] & kept })
    before = transfer_at(flow, node).backward(after)
    if replace(edit useful[node], before) == before { continue }
    for previous in earlier.successors(node) { due.add(previous) }
  }

  useful
}

fn Survey.stores_from(
  self,
  flow: Flow,
  accesses: Accesses,
  meetings: Meetings,
  loads: [PointId],
) -> BitSet {
  var targets = BitSet(), held = Map<Int, Holders>(), due = List<(Int, Holders)>()
  for load in loads {
    outputs = transfer(flow.points[load].instruction).outputs
    each_edge(flow, Int(load), (next, kept) => due.push((next, outputs & kept)))
  }

  // Each item is a node, and some holders that have the value just before it.
  while due.pop() is some((node, before)) {
    fresh = before & @useful[node] & ~(held.get(node) else 0)
    if fresh == 0 { continue }
    held.get_or_insert(node, 0) |= fresh
    step = transfer_at(flow, node)
    each_edge(flow, node, (next, kept) => due.push((next, step.forward(fresh) & kept)))
    if fresh & step.stored != 0 and accesses.at[PointId.at(flow.points, node)] is some(access) {
      targets.add(access.variable.address)
    }

    if fresh & step.tested == 0 { continue }
    branch = PointId.at(flow.points, node)
    returns = flow.points.size + Int(flow.points[branch].routine)
    for meeting in meetings[branch] {
      due.push((meeting.point.map(point => Int(point)) else returns, meeting.changed))
    }
  }

  targets
}
