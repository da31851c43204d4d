// A hash table of places in a search. Most searches are tiny and a few are huge, so unlike a Map,
// it's cleared in a time that depends only on what it holds.
import ../code/flow { PointId }

// What keeps a sequence open. Each tracker packs its own facts.
pub type Fact = u64

pub data Place { point: PointId, context: u32, fact: Fact }

// This ends a chain of positions.
pub const no_link: u32 = 0xffff_ffff

// The first and the last of some positions, each of which gives the next.
pub data Chain { first: u32 = no_link, last: u32 = no_link }

// Returns the position that was last before this one was added, if any.
pub fn Chain.add(edit self, position: u32) -> u32? {
  previous = replace(edit @last, position)
  if previous != no_link { return previous }
  @first = position
  none
}

pub data Item<V: Plain> { place: Place, older: u32, value: V }

pub type Table<V: Plain> {
  pub items: List<Item<V>> = [],  // These are in the order that they were added.
  buckets: List<u32> = [],        // There's a power of two of these.
}

pub fn Table.new() -> Table<V> { Table<V> {} }

fn Table.bucket_of(self, place: Place) -> Int {
  mixed = ((u64(place.context) << 32) | place.point) ^ (place.fact *% 0xd6e8_feb8_6659_fd93)
  Int((mixed *% 0x9e37_79b9_7f4a_7c15) >> 32) & (@buckets.size - 1)
}

// Returns the place's position, and whether it has just been added, with this value.
pub inline fn Table.find_or_add(edit self, place: Place, value: V) -> (u32, Bool) {
  if 2 * @items.size >= @buckets.size { @grow() }
  bucket = @bucket_of(place)
  older = @buckets[bucket]
  var position = older
  while position != no_link {
    if @items[position].place == place { return (position, false) }
    position = @items[position].older
  }

  added = u32(@items.size)
  @buckets[bucket] = added
  @items.push(Item { place, older, value })
  (added, true)
}

fn Table.grow(edit self) {
  @buckets = List.filled(max(2 * @buckets.size, 512), no_link)
  for position in 0..u32(@items.size) {
    bucket = @bucket_of(@items[position].place)
    @items[position].older = replace(edit @buckets[bucket], position)
  }
}

pub fn Table.clear(edit self) {
  // Small searches would be slowed by the cache misses in a huge one's buckets.
  if @buckets.size > max(16 * @items.size, 1 << 16) {
    @buckets.clear()
  } else if 32 * @items.size > @buckets.size {
    @buckets.fill(no_link)
  } else {
    for position in 0..@items.size { @buckets[@bucket_of(@items[position].place)] = no_link }
  }

  @items.clear()
}

test "a table agrees with a Set, however often it's cleared" (rounds: [u8; 4], fact: Fact) {
  var places = Table<Bool> {}
  for count in rounds {
    var known = Set<Place>()
    for number in 0..2 * u32(count) {
      place = Place { point: number % 67, context: number % 3, fact }
      is_new = known.add(place)
      (position, is_added) = places.find_or_add(place, false)
      expect known.position(place) == Int(position) and is_added == is_new
    }

    places.clear()
  }
}
