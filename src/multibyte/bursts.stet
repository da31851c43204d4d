// Decides which reads of a multi-byte variable belong together in a straight run, or which writes.
//
// An image doesn't say where one access to a variable ends and the next begins. In a loop, "low,
// high" is followed by "low" again, and the gap before that one needs no protection. So the
// accesses are cut into bursts, each of which touches no byte twice and can only be entered at its
// start. Of the ways to do that, the one with the fewest bursts wins, and then the one with the
// shortest.
//
// Bursts of writes are then joined if they have each byte once, and are only parted by branches
// that skip some of them, as in a decrement that borrows.
import ../code/flow { Flow }
import ../inputs/isa { Address }
import ../sets/marks { Marks, Ranking }
import ./bytesets { ByteSet, ByteSets }

// The lowest and the highest address that jump to one instruction. A call counts as coming from 0.
data Sources { lowest: Address = 0xffff, highest: Address = 0 }

// The ways to arrive at an instruction, other than from the one before it.
pub type Inlets {
  targets: Ranking,
  sources: List<Sources>,
  stops: Marks,  // the instructions that never go on to the next one
}

pub fn Inlets.of(flow: Flow) -> Inlets {
  var marks = Marks(isa.max_image_size)
  each_inlet(flow, (target, _) => { marks.add(target) })
  targets = Ranking.of(marks)
  var sources = List.filled(targets.count, Sources {})
  each_inlet(flow, (target, from) => {
    edit known = sources[targets.below(target)]
    known = Sources { lowest: min(known.lowest, from), highest: max(known.highest, from) }
  })

  var stops = Marks(isa.max_image_size)
  for id, block in flow.blocks {
    is_stop =
      flow.onward.successors(id).is_empty() or flow.instruction(block.last) is :jump(:always, _)
    if is_stop { stops.add(flow.address(block.last)) }
  }

  Inlets { targets, sources, stops }
}

fn each_inlet(flow: Flow, visit: fn(Address, Address)) {
  for routine in flow.routines { visit(routine.address, 0) }
  for block in flow.blocks {
    word = flow.word(block.last)
    if word.is_jump() { visit(word.address(), flow.address(block.last)) }
  }
}

fn Inlets.between(self, first: Address, last: Address) -> [Sources] {
  @sources[@targets.below(u32(first) + 1)..@targets.below(u32(last) + 1)]
}

// Whether the code from `first` to `last` can only be entered at `first`.
pub fn Inlets.is_one_way(self, first: Address, last: Address) -> Bool {
  @between(first, last).all(sources => first <= sources.lowest and sources.highest < last)
}

// The same, but it can also be entered by a branch beyond `floor` that otherwise runs through it.
pub fn Inlets.is_only_skipped(self, floor: Address, first: Address, last: Address) -> Bool {
  @between(first, last).all(sources => {
    from = sources.lowest
    sources.highest < last
      and (first <= from or (floor < from and @stops.first_in(from, last) == last))
  })
}

// Where an access stands in its burst.
pub data Role {
  so_far: ByteSet = bytesets.empty,   // the bytes that the burst has touched, with this access
  to_come: ByteSet = bytesets.empty,  // those that it touches from this access on
  next: Address? = none,              // the burst's next access
  is_whole: Bool = false,             // The burst has every byte, and can't be entered halfway.
}

// Whether an access can carry on a sequence that has touched `so_far`. A byte that comes again
// begins a new one.
pub fn Role.continues(self, sets: ByteSets, so_far: ByteSet) -> Bool {
  not sets.overlap(@to_come, so_far)
}

// An indexed access that doesn't take a whole element could be to any byte.
pub fn Role.is_any_byte(self) -> Bool { @so_far == bytesets.empty }

pub data Member { address: Address, byte: u16, role: Role = Role {} }

// The best way to cut up the members before some position. Its cost has the number of its bursts in
// the high half, and the sum of their lengths in the low half.
data Cutting { cost: Int, last_start: Int }

const burst_cost = 1 << 32

pub type Cutter {
  best: List<Cutting> = [],
  after_last: List<u32> = [],  // for each byte, the position after its last member, or 0
}

pub fn Cutter.new() -> Cutter { Cutter {} }

// Takes one element's reads or its writes, in the order of their addresses, with each one once.
pub fn Cutter.give_roles(
  edit self,
  inlets: Inlets,
  edit members: [Member],
  edit sets: ByteSets,
  is_indexed: Bool,
  is_write: Bool,
) {
  @cut(inlets, members, sets.size)
  var end = members.size
  while end > 0 {
    var start = copy @best[end].last_start
    is_whole = end - start == sets.size
    if is_write and not (is_whole or is_indexed) and @can_join(inlets, members[..end], sets.size) {
      start = end - sets.size
    }

    // An index that doesn't pick a whole element may be stepping through the bytes, as in a loop
    // that copies the variable. Such an access can continue any sequence, and be continued by any.
    add_roles(
      edit members[start..end],
      edit sets,
      is_whole,
      are_bytes_known: not is_indexed or is_whole,
    )
    end = start
  }
}

// Whether the last `size` members are some bursts that make one write.
fn Cutter.can_join(self, inlets: Inlets, members: [Member], size: Int) -> Bool {
  start = Size.of(members.size - size) else return false
  var cut = members.size
  while cut > start { cut = @best[cut].last_start }
  floor = members.get(start - 1)?.address else 0
  for at in start + 1..members.size {
    if not inlets.is_only_skipped(floor, members[at - 1].address, members[at].address) {
      return false
    }
  }

  cut == start and Set.of(members[start..].map(member => member.byte)).size == size
}

fn add_roles(edit burst: [Member], edit sets: ByteSets, is_whole: Bool, are_bytes_known: Bool) {
  var role = Role { is_whole }
  for edit member in reverse burst {
    if are_bytes_known { role.to_come = sets.adding(role.to_come, member.byte) }
    member.role = role
    role.next = member.address
  }

  if not are_bytes_known { return }
  var so_far = bytesets.empty
  for edit member in burst {
    so_far = sets.adding(so_far, member.byte)
    member.role.so_far = so_far
  }
}

fn Cutter.cut(edit self, inlets: Inlets, members: [Member], size: Int) {
  @best.clear()
  @best.push(Cutting { cost: 0, last_start: 0 })
  @after_last.grow_to(size, 0)
  var earliest = 0
  for index, member in members {
    if index > 0 and not inlets.is_one_way(members[index - 1].address, member.address) {
      earliest = index
    }

    earliest = max(earliest, replace(edit @after_last[member.byte], u32(index + 1)))

    // On a tie, the last burst is the shorter one.
    var choice = Cutting { cost: @best[index].cost + burst_cost, last_start: index }
    for start in reverse earliest..index {
      cost = @best[start].cost + burst_cost + (member.address - members[start].address)
      if cost < choice.cost { choice = Cutting { cost, last_start: start } }
    }

    @best.push(choice)
  }

  for member in members { @after_last[member.byte] = 0 }
}
