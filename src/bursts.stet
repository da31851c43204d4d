// Decides which reads of a multi-byte variable belong together in a straight run, or which writes.
//
// An image doesn't say where one access to a variable ends and the next begins. In a loop, "low,
// high" is followed by "low" again, and the gap before that one needs no protection. So the
// accesses are cut into bursts, each of which touches no byte twice and can only be entered at its
// start. Of the ways to do that, the one with the fewest bursts wins, and then the one with the
// shortest.
import bitset { BitSet }
import ./accesses { Access, Element }
import ./flow { Flow }
import ./isa { Address }

// The ways to arrive at an instruction, other than from the one before it.
pub type Inlets {
  // Each has a target and the jump that leads there, or none if a routine begins there.
  by_target: List<(Address, Address?)>,
}

pub fn Inlets.of(flow: Flow) -> Inlets {
  var by_target = List<(Address, Address?)>()
  for routine in flow.routines { by_target.push((routine.address, none)) }
  for point in flow.points {
    if point.instruction is :jump(_, target) { by_target.push((target, point.address)) }
  }

  by_target.sort_by_int(((target, _)) => target)
  by_target.dedup()
  Inlets { by_target }
}

// Whether the code from `first` to `last` can only be entered at `first`.
pub fn Inlets.is_one_way(self, first: Address, last: Address) -> Bool {
  start = @by_target.partition_point(((target, _)) => target <= first)
  end = @by_target.partition_point(((target, _)) => target <= last)
  @by_target[start..end].all(((_, jump)) => jump is some(from) and first <= from < last)
}

// Where an access stands in its burst.
pub data Role {
  so_far: BitSet,   // the bytes that the burst has touched, up to and including this access
  to_come: BitSet,  // those that it touches from this access on
  next: Address?,   // the burst's next access
}

// Whether an access can carry on a sequence that has touched `so_far`. A byte that comes again
// begins a new one.
pub fn Role.continues(self, so_far: BitSet) -> Bool { not @to_come.has_any(so_far) }

// An indexed access that doesn't take a whole element could be to any byte.
pub fn Role.is_any_byte(self) -> Bool { @so_far.is_empty() }

type Member { address: Address, byte: Int }

// Takes one variable's reads or its writes, in the order of their addresses, with each one once.
pub fn roles(inlets: Inlets, accesses: [(Address, Access)], size: Int) -> Map<Address, Role> {
  var by_element = Map<Element, List<Member>>()
  for (address, access) in accesses {
    by_element.get_or_insert(access.element, []).push(Member { address, byte: access.byte })
  }

  var found = Map<Address, Role>()
  for element, members in by_element {
    for (start, end) in cut(inlets, members) {
      // An index that doesn't pick a whole element may be stepping through the bytes, as in a loop
      // that copies the variable. Such an access can continue any sequence, and be continued by
      // any.
      are_bytes_known = element.index is none or end - start == size
      add_roles(edit found, members[start..end], are_bytes_known)
    }
  }

  found
}

fn add_roles(edit found: Map<Address, Role>, burst: [Member], are_bytes_known: Bool) {
  var so_far = BitSet(), to_come = BitSet()
  if are_bytes_known { to_come = BitSet.of(burst.map(member => member.byte)) }
  for index, member in burst {
    if are_bytes_known { so_far.add(member.byte) }
    found[member.address] = Role { so_far, to_come, next: burst.get(index + 1)?.address }
    to_come.remove(member.byte)
  }
}

// The best way to cut up the members before some position.
type Cutting { bursts: Int, length: Int, last_start: Int }

// Returns the range of positions in each burst.
fn cut(inlets: Inlets, members: [Member]) -> List<(Int, Int)> {
  var best: List<Cutting> = [Cutting { bursts: 0, length: 0, last_start: 0 }]
  var earliest = 0, last_touched = Map<Int, Int>()
  for index, member in members {
    if index > 0 and not inlets.is_one_way(members[index - 1].address, member.address) {
      earliest = index
    }

    if last_touched.get(member.byte) is some(repeated) { earliest = max(earliest, repeated + 1) }
    last_touched[member.byte] = index

    // On a tie, the last burst is the shorter one.
    var choice: Cutting? = none
    for start in reverse earliest..=index {
      bursts = best[start].bursts + 1
      length = best[start].length + (member.address - members[start].address)
      if choice is some(other) and (other.bursts, other.length) <= (bursts, length) { continue }
      choice = Cutting { bursts, length, last_start: start }
    }

    best.push(choice else panic("a member can always be a burst by itself"))
  }

  var ranges = List<(Int, Int)>(), end = members.size
  while end > 0 {
    ranges.push((best[end].last_start, end))
    end = best[end].last_start
  }

  ranges
}
