// Decides which reads of a multi-byte variable belong together in a straight run, or which writes.
//
// An image doesn't say where one access to a variable ends and the next begins. In a loop, "low,
// high" is followed by "low" again, and the gap before that one needs no protection. So the
// accesses are cut into bursts, each of which touches no byte twice and can only be entered at its
// start. Of the ways to do that, the one with the fewest bursts wins, and then the one with the
// shortest.
import ./bytesets { ByteSet, ByteSets }
import ./flow { Flow }
import ./isa { Address }
import ./marks { Marks, Ranking }

// The lowest and the highest address that jump to one instruction. A call counts as coming from 0.
data Sources { lowest: Address = 0xffff, highest: Address = 0 }

// The ways to arrive at an instruction, other than from the one before it.
pub type Inlets { targets: Ranking, sources: List<Sources> }

pub fn Inlets.of(flow: Flow) -> Inlets {
  var marks = Marks(isa.max_image_size)
  each_inlet(flow, (target, _) => { marks.add(target) })
  targets = Ranking.of(marks)
  var sources = List.filled(targets.count, Sources {})
  each_inlet(flow, (target, from) => {
    edit known = sources[targets.below(target)]
    known = Sources { lowest: min(known.lowest, from), highest: max(known.highest, from) }
  })

  Inlets { targets, sources }
}

fn each_inlet(flow: Flow, visit: fn(Address, Address)) {
  for routine in flow.routines { visit(routine.address, 0) }
  for block in flow.blocks {
    word = flow.word(block.last)
    if word.is_jump() { visit(word.address(), flow.address(block.last)) }
  }
}

// Whether the code from `first` to `last` can only be entered at `first`.
pub fn Inlets.is_one_way(self, first: Address, last: Address) -> Bool {
  inside = @sources[@targets.below(u32(first) + 1)..@targets.below(u32(last) + 1)]
  inside.all(sources => first <= sources.lowest and sources.highest < last)
}

// Where an access stands in its burst.
pub data Role {
  so_far: ByteSet = bytesets.empty,   // the bytes that the burst has touched, with this access
  to_come: ByteSet = bytesets.empty,  // those that it touches from this access on
  next: Address? = none,              // the burst's next access
  is_whole: Bool = false,             // The burst has every byte.
}

// Whether an access can carry on a sequence that has touched `so_far`. A byte that comes again
// begins a new one.
pub fn Role.continues(self, sets: ByteSets, so_far: ByteSet) -> Bool {
  not sets.overlap(@to_come, so_far)
}

// An indexed access that doesn't take a whole element could be to any byte.
pub fn Role.is_any_byte(self) -> Bool { @so_far == bytesets.empty }

pub data Member { address: Address, byte: u16, role: Role = Role {} }

// The best way to cut up the members before some position. Its cost has the number of its bursts in
// the high half, and the sum of their lengths in the low half.
data Cutting { cost: Int, last_start: Int }

const burst_cost = 1 << 32

pub type Cutter {
  best: List<Cutting> = [],
  after_last: List<u32> = [],  // for each byte, the position after its last member, or 0
}

pub fn Cutter.new() -> Cutter { Cutter {} }

// Takes one element's reads or its writes, in the order of their addresses, with each one once.
pub fn Cutter.give_roles(
  edit self,
  inlets: Inlets,
  edit members: [Member],
  edit sets: ByteSets,
  is_indexed: Bool,
) {
  @cut(inlets, members, sets.size)
  var end = members.size
  while end > 0 {
    start = @best[end].last_start

    // An index that doesn't pick a whole element may be stepping through the bytes, as in a loop
    // that copies the variable. Such an access can continue any sequence, and be continued by any.
    add_roles(
      edit members[start..end],
      edit sets,
      are_bytes_known: not is_indexed or end - start == sets.size,
    )
    end = start
  }
}

fn add_roles(edit burst: [Member], edit sets: ByteSets, are_bytes_known: Bool) {
  var role = Role { is_whole: burst.size == sets.size }
  for edit member in reverse burst {
    if are_bytes_known { role.to_come = sets.adding(role.to_come, member.byte) }
    member.role = role
    role.next = member.address
  }

  if not are_bytes_known { return }
  var so_far = bytesets.empty
  for edit member in burst {
    so_far = sets.adding(so_far, member.byte)
    member.role.so_far = so_far
  }
}

fn Cutter.cut(edit self, inlets: Inlets, members: [Member], size: Int) {
  @best.clear()
  @best.push(Cutting { cost: 0, last_start: 0 })
  @after_last.grow_to(size, 0)
  var earliest = 0
  for index, member in members {
    if index > 0 and not inlets.is_one_way(members[index - 1].address, member.address) {
      earliest = index
    }

    earliest = max(earliest, replace(edit @after_last[member.byte], u32(index + 1)))

    // On a tie, the last burst is the shorter one.
    var choice = Cutting { cost: @best[index].cost + burst_cost, last_start: index }
    for start in reverse earliest..index {
      cost = @best[start].cost + burst_cost + (member.address - members[start].address)
      if cost < choice.cost { choice = Cutting { cost, last_start: start } }
    }

    @best.push(choice)
  }

  for member in members { @after_last[member.byte] = 0 }
}
