// Decides which reads of a multi-byte variable belong together in a straight run, or which writes.
//
// An image doesn't say where one access to a variable ends and the next begins. In a loop, "low,
// high" is followed by "low" again, and the gap before that one needs no protection. So the
// accesses are cut into bursts, each of which touches no byte twice and can only be entered at its
// start. Of the ways to do that, the one with the fewest bursts wins, and then the one with the
// shortest.
//
// Bursts of writes are then joined if they have each byte once, and are only parted by branches
// that skip some of them, as in a decrement that borrows.
import bitset { BitSet }
import /src/inputs/isa { Address }
import ./accesses { Access, Element }
import ./flow { Flow }

// The ways to arrive at an instruction, other than from the one before it.
pub type Inlets {
  // Each has a target and the jump that leads there, or none if a routine begins there.
  by_target: List<(Address, Address?)>,
  stops: List<Address>,  // the instructions that never go on to the next one
}

pub fn Inlets.of(flow: Flow) -> Inlets {
  var by_target = List<(Address, Address?)>()
  for routine in flow.routines { by_target.push((routine.address, none)) }
  for point in flow.points {
    if point.instruction is :jump(_, target) { by_target.push((target, point.address)) }
  }

  by_target.sort_by_int(((target, _)) => target)
  by_target.dedup()
  stops = flow.points.filter(point => point.next is none).map(point => point.address)
  Inlets { by_target, stops }
}

// Whether the code from `first` to `last` can only be entered at `first`.
pub fn Inlets.is_one_way(self, first: Address, last: Address) -> Bool {
  start = @by_target.partition_point(((target, _)) => target <= first)
  end = @by_target.partition_point(((target, _)) => target <= last)
  @by_target[start..end].all(((_, jump)) => jump is some(from) and first <= from < last)
}

// The same, but it can also be entered by a branch beyond `floor` that otherwise runs through it.
pub fn Inlets.is_only_skipped(self, floor: Address, first: Address, last: Address) -> Bool {
  @by_target.all(((target, jump)) => {
    if not first < target <= last { return true }
    from = jump else return false
    is_skip = floor < from < first and not @stops.any(stop => from <= stop < last)
    is_skip or first <= from < last
  })
}

// Where an access stands in its burst.
pub data Role {
  so_far: BitSet,   // the bytes that the burst has touched, up to and including this access
  to_come: BitSet,  // those that it touches from this access on
  next: Address?,   // the burst's next access
  is_whole: Bool,   // The burst has every byte, and can't be entered halfway.
}

// Whether an access can carry on a sequence that has touched `so_far`. A byte that comes again
// begins a new one.
pub fn Role.continues(self, so_far: BitSet) -> Bool { not @to_come.has_any(so_far) }

// An indexed access that doesn't take a whole element could be to any byte.
pub fn Role.is_any_byte(self) -> Bool { @so_far.is_empty() }

type Member { address: Address, byte: Int }

// Takes one variable's reads or its writes, in the order of their addresses, with each one once.
pub fn roles(
  inlets: Inlets,
  accesses: [(Address, Access)],
  size: Int,
  is_write: Bool,
) -> Map<Address, Role> {
  var by_element = Map<Element, List<Member>>()
  for (address, access) in accesses {
    by_element.get_or_insert(access.element(), []).push(Member { address, byte: access.byte() })
  }

  var found = Map<Address, Role>()
  for element, members in by_element {
    ranges = cut(inlets, members)
    can_join = is_write and element.index is none
    for (start, end) in if can_join { joined(inlets, members, ranges, size) } else { ranges } {
      is_whole = end - start == size and ranges.has((start, end))

      // An index that doesn't pick a whole element may be stepping through the bytes, as in a loop
      // that copies the variable. Such an access can continue any sequence, and be continued by
      // any.
      are_bytes_known = element.index is none or end - start == size
      add_roles(edit found, members[start..end], is_whole, are_bytes_known)
    }
  }

  found
}

// Takes the bursts' ranges from the last to the first, and joins those that make one write.
fn joined(inlets: Inlets, members: [Member], ranges: [(Int, Int)], size: Int) -> List<(Int, Int)> {
  var found = List<(Int, Int)>()
  for (start, end) in ranges {
    if found.last() is some((taken, _)) and taken < end { continue }
    first = end - size
    floor = members.get(first - 1)?.address else 0
    is_one_write = ranges.any(range => range.0 == first)
      and Set.of(members[first..end].map(member => member.byte)).size == size
      and List.filled_by(size - 1, n => first + n).all(at => {
        inlets.is_only_skipped(floor, members[at].address, members[at + 1].address)
      })

    found.push((if is_one_write { first } else { start }, end))
  }

  found
}

fn add_roles(
  edit found: Map<Address, Role>,
  burst: [Member],
  is_whole: Bool,
  are_bytes_known: Bool,
) {
  var so_far = BitSet(), to_come = BitSet()
  if are_bytes_known { to_come = BitSet.of(burst.map(member => member.byte)) }
  for index, member in burst {
    if are_bytes_known { so_far.add(member.byte) }
    found[member.address] = Role { so_far, to_come, next: burst.get(index + 1)?.address, is_whole }
    to_come.remove(member.byte)
  }
}

// The best way to cut up the members before some position.
type Cutting { bursts: Int, length: Int, last_start: Int }

// Returns the range of positions in each burst.
fn cut(inlets: Inlets, members: [Member]) -> List<(Int, Int)> {
  var best: List<Cutting> = [Cutting { bursts: 0, length: 0, last_start: 0 }]
  var earliest = 0, last_touched = Map<Int, Int>()
  for index, member in members {
    if index > 0 and not inlets.is_one_way(members[index - 1].address, member.address) {
      earliest = index
    }

    if last_touched.get(member.byte) is some(repeated) { earliest = max(earliest, repeated + 1) }
    last_touched[member.byte] = index

    // On a tie, the last burst is the shorter one.
    var choice: Cutting? = none
    for start in reverse earliest..=index {
      bursts = best[start].bursts + 1
      length = best[start].length + (member.address - members[start].address)
      if choice is some(other) and (other.bursts, other.length) <= (bursts, length) { continue }
      choice = Cutting { bursts, length, last_start: start }
    }

    best.push(choice else panic("a member can always be a burst by itself"))
  }

  var ranges = List<(Int, Int)>(), end = members.size
  while end > 0 {
    ranges.push((best[end].last_start, end))
    end = best[end].last_start
  }

  ranges
}
