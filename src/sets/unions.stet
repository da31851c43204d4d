// Disjoint sets of small numbers, in memory that's kept from one use to the next.
pub type Unions { parents: List<u32> = [] }

pub fn Unions.new() -> Unions { Unions {} }

// Starts again, with each number below the count in a set by itself.
pub fn Unions.reset(edit self, count: Int) {
  @parents.clear()
  for number in 0..u32(count) { @parents.push(number) }
}

// Returns the lowest number in this one's set.
pub inline fn Unions.root(edit self, number: u32) -> u32 {
  var root = number
  while @parents[root] != root {
    @parents[root] = @parents[@parents[root]]
    root = @parents[root]
  }

  root
}

pub fn Unions.unite(edit self, a: u32, b: u32) {
  (first, second) = (@root(a), @root(b))
  @parents[max(first, second)] = min(first, second)
}

test "a set is known by its lowest number" (pairs: List<(u8, u8)>) {
  var unions = Unions(), lowest = List.filled_by(16, number => number)
  unions.reset(16)
  for (a, b) in pairs {
    unions.unite(a % 16, b % 16)
    (x, y) = (lowest[a % 16], lowest[b % 16])
    lowest = lowest.map(number => if number == max(x, y) { min(x, y) } else { number })
  }

  for number, expected in lowest { expect unions.root(u32(number)) == expected }
}
