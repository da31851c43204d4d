// A set of numbers below a fixed limit, with a bit for each. Unlike a BitSet, it can be searched
// within a range, and it's quick to clear when a large image has only a few marks.
pub type Marks {
  words: List<u64>,

  // The words outside this range are zero.
  first_used: Int,
  end_used: Int = 0,
}

pub fn Marks.new(limit: Int) -> Marks {
  count = limit / 64 + 1
  Marks { words: List.filled(count, u64(0)), first_used: count }
}

pub fn Marks.has(self, number: u32) -> Bool { (@words[number / 64] >> (number % 64)) & 1 == 1 }

// Whether nothing has been added since it was last cleared.
pub fn Marks.is_empty(self) -> Bool { @end_used == 0 }

// Returns whether the number is new.
pub fn Marks.add(edit self, number: u32) -> ignorable Bool {
  index = Int(number / 64)
  @first_used = min(@first_used, index)
  @end_used = max(@end_used, index + 1)
  before = @words[index]
  @words[index] = before | (u64(1) << (number % 64))
  @words[index] != before
}

pub fn Marks.remove(edit self, number: u32) { @words[number / 64] &= ~(u64(1) << (number % 64)) }

pub fn Marks.clear(edit self) {
  if @end_used == 0 { return }
  @words[@first_used..@end_used].fill(0)
  (@first_used, @end_used) = (@words.size, 0)
}

// Returns the marks for the 64 numbers from 64 times the index on.
pub fn Marks.word(self, index: u32) -> u64 { @words[index] }

// Returns the first mark in a range, or the range's end if it has none.
pub fn Marks.first_in(self, start: u32, end: u32) -> u32 {
  first_bit(start, end, index => @word(index), _ => true)
}

// The same, for the bits that `word_at` gives and `is_wanted` accepts.
pub inline fn first_bit(
  start: u32,
  end: u32,
  word_at: fn(u32) -> u64,
  is_wanted: fn(u32) -> Bool,
) -> u32 {
  var index = start / 64, bits = word_at(index) & (~u64(0) <<% (start % 64))
  loop {
    while bits != 0 {
      number = 64 * index + u32(bits.trailing_zeros())
      if number >= end { return end }
      if is_wanted(number) { return number }
      bits &= bits - 1
    }

    index += 1
    if 64 * Int(index) >= end { return end }
    bits = word_at(index)
  }
}

pub inline fn Marks.each_in(self, start: u32, end: u32, visit: fn(u32)) {
  _ = first_bit(
    start,
    end,
    index => @word(index),
    number => {
      visit(number)
      false
    },
  )
}

// Marks that no longer change, and are numbered from 0 in order.
pub type Ranking { marks: Marks, earlier: List<u32>, pub readonly count: Int }

pub fn Ranking.of(take marks: Marks) -> Ranking {
  var earlier = List.filled(marks.words.size, u32(0)), count = 0
  for index, word in marks.words {
    earlier[index] = u32(count)
    count += word.count_ones()
  }

  Ranking { marks, earlier, count }
}

// Returns how many marks are below a number, which may be the limit itself.
pub inline fn Ranking.below(self, number: u32) -> Int {
  lower = @marks.words[number / 64] & ~(~u64(0) <<% (number % 64))
  @earlier[number / 64] + lower.count_ones()
}

test "marks agree with a list of the numbers" (earlier: List<u8>, numbers: List<u8>, a: u8, b: u8) {
  var marks = Marks(256)
  for number in earlier { marks.add(number) }
  marks.clear()
  for index, number in numbers { expect marks.add(number) != numbers[..index].has(number) }
  expect marks.has(a) == numbers.has(a)

  inside = Set.of(numbers).filter(number => a <= number < b).keys().sorted()
  expect marks.first_in(a, b) == (inside.first() else b)
  var visited = List<u8>()
  marks.each_in(a, b, number => visited.push(u8(number)))
  expect visited == inside
  expect Ranking.of(marks).below(a) == Set.of(numbers).count(number => number < a)
}
