// Sets of the bytes of one value, each known by a number. For a small value, the number has a bit
// for each byte. For a large one, it's the set's position among those that have come up so far.
import bitset { BitSet }

pub type ByteSet = u32

pub const empty: ByteSet = 0

// This leaves a number's top bit free.
const max_small_size = 31

pub type ByteSets {
  pub readonly size: Int = 1,
  large: List<BitSet> = [],
  keys: Set<List<u64>> = Set(),
}

pub fn ByteSets.new() -> ByteSets { ByteSets {} }

// Starts again, for a value of this size.
pub fn ByteSets.reset(edit self, size: Int) {
  @size = size
  if @is_small() { return }
  @large.clear()
  @keys.clear()
  _ = @number(BitSet())
}

fn ByteSets.is_small(self) -> Bool { @size <= max_small_size }

fn ByteSets.number(edit self, take set: BitSet) -> ByteSet {
  if @keys.position(set.key()) is some(position) { return u32(position) }
  @keys.add(copy set.key())
  @large.push(set)
  u32(@large.size - 1)
}

pub inline fn ByteSets.has(self, set: ByteSet, byte: u16) -> Bool {
  if @is_small() { (set >> byte) & 1 == 1 } else { @large[set].has(byte) }
}

pub inline fn ByteSets.count(self, set: ByteSet) -> Int {
  if @is_small() { set.count_ones() } else { @large[set].count() }
}

pub inline fn ByteSets.is_full(self, set: ByteSet) -> Bool {
  if @is_small() { set == (1 << @size) - 1 } else { @large[set].count() == @size }
}

pub inline fn ByteSets.overlap(self, a: ByteSet, b: ByteSet) -> Bool {
  if @is_small() { a & b != 0 } else { @large[a].has_any(@large[b]) }
}

pub inline fn ByteSets.adding(edit self, set: ByteSet, byte: u16) -> ByteSet {
  if @is_small() { set | (u32(1) << byte) } else { @adding_to_large(set, byte) }
}

fn ByteSets.adding_to_large(edit self, set: ByteSet, byte: u16) -> ByteSet {
  var more = copy @large[set]
  more.add(byte)
  @number(more)
}

pub fn ByteSets.common(edit self, a: ByteSet, b: ByteSet) -> ByteSet {
  if @is_small() or a == b { return a & b }
  var both = copy @large[a]
  both.retain_all(@large[b])
  @number(both)
}

pub fn ByteSets.others(edit self, set: ByteSet) -> ByteSet {
  if @is_small() { set ^ ((u32(1) << @size) - 1) } else { @number(@large[set].complement(@size)) }
}

test "small and large values have the same sets" (first: List<u8>, second: List<u8>, byte: u8) {
  var sets = ByteSets(), a = empty, b = empty
  sets.reset(each(max_small_size, max_small_size + 1))
  (xs, ys) = (Set.of(first.map(x => x % 31)), Set.of(second.map(y => y % 31)))
  for x in xs { a = sets.adding(a, x) }
  for y in ys { b = sets.adding(b, y) }
  both = sets.common(a, b)
  expect (a == b) == (xs == ys) and sets.overlap(a, b) == xs.has_any(ys)
  expect sets.count(both) == xs.intersection(ys).size
  expect sets.has(a, byte % 31) == xs.has(byte % 31)
  rest = sets.others(a)
  expect not sets.overlap(a, rest) and sets.count(rest) == sets.size - xs.size
  for x in 0..31 { a = sets.adding(a, u16(x)) }
  expect sets.is_full(a) == (sets.size == 31)
}
