// What code does to the enable register, over all of its paths at once.
//
// One bit for each line would say which handlers could cut in. But a handler starts with the
// register as it finds it, so whether a second one can cut into the first depends on whether both
// lines are enabled on the same path. So there's a bit for each pair of lines, in an 8 by 8 matrix
// that fills a u64: bit 8a + b is for lines a and b, and the diagonal has the single lines.
import ../inputs/isa { Line, Lines }

must not panic

const diagonal_bits: u64 = 0x8040_2010_0804_0201
const low_bits: u64 = 0x0101_0101_0101_0101
const high_bits: u64 = 0x8080_8080_8080_8080

// Returns the pairs whose second line is one of these.
fn columns(lines: Lines) -> u64 { u64(lines) *% low_bits }

// Returns the pairs whose first line is one of these.
fn rows(lines: Lines) -> u64 {
  // Byte a is left with line a's bit, which the sum carries to its top.
  tops = ((columns(lines) & diagonal_bits) +% ~high_bits) & high_bits
  (tops >> 7) *% 0xff
}

fn diagonal(pairs: u64) -> Lines { u8.wrap(((pairs & diagonal_bits) *% low_bits) >> 56) }

// The pairs of lines that are enabled together on at least one of some paths.
pub data Enabled { pairs: u64 = 0 }

// There's one path, and the enable register holds `lines`.
pub fn Enabled.of(lines: Lines) -> Enabled { Enabled { pairs: rows(lines) & columns(lines) } }

pub fn Enabled.join(self, other: Enabled) -> Enabled { Enabled { pairs: @pairs | other.pairs } }

// Returns the lines that are enabled on at least one path.
pub fn Enabled.lines(self) -> Lines { diagonal(@pairs) }

// Keeps only the lines that can be enabled together with this one.
pub fn Enabled.together_with(self, line: Line) -> Enabled {
  partners = u8.wrap(@pairs >> (8 * line))
  Enabled { pairs: @pairs & Enabled.of(partners).pairs }
}

// Each field has the pairs that some path leaves enabled, if it starts with both of the pair
// enabled, with just the first, with just the second, or with neither.
pub data Effect { both: u64 = 0, first: u64 = 0, second: u64 = 0, neither: u64 = 0 }

// Returns the effect of one path, which leaves the register as `register & kept | enabled`.
pub fn Effect.of(kept: Lines, enabled: Lines) -> Effect {
  Effect {
    both: rows(kept | enabled) & columns(kept | enabled),
    first: rows(kept | enabled) & columns(enabled),
    second: rows(enabled) & columns(kept | enabled),
    neither: rows(enabled) & columns(enabled),
  }
}

pub const unchanged = Effect.of(0xff, 0)

pub fn Effect.join(self, other: Effect) -> Effect {
  Effect {
    both: @both | other.both,
    first: @first | other.first,
    second: @second | other.second,
    neither: @neither | other.neither,
  }
}

pub fn Effect.apply(self, before: Enabled) -> Enabled {
  lines = before.lines()
  Enabled { pairs: @pairs_after(before.pairs, rows(lines), columns(lines)) }
}

// Returns the effect of any of these paths followed by any of `later`'s.
pub fn Effect.then(self, later: Effect) -> Effect {
  if_enabled = diagonal(@both)
  if_disabled = diagonal(@neither)
  Effect {
    both: later.pairs_after(@both, rows(if_enabled), columns(if_enabled)),
    first: later.pairs_after(@first, rows(if_enabled), columns(if_disabled)),
    second: later.pairs_after(@second, rows(if_disabled), columns(if_enabled)),
    neither: later.pairs_after(@neither, rows(if_disabled), columns(if_disabled)),
  }
}

// The arguments are the pairs that can start with both lines enabled, the first, and the second.
fn Effect.pairs_after(self, both: u64, first: u64, second: u64) -> u64 {
  (both & @both) | (first & @first) | (second & @second) | @neither
}

// For one path, the matrices give just what the processor's register would hold.
pub proof fn one_path_is_exact(register: Lines, kept: Lines, enabled: Lines, line: Line) {
  claim Enabled.of(register).lines() == register by bits
  claim Effect.of(kept, enabled).apply(Enabled.of(register))
    == Enabled.of((register & kept) | enabled) by bits
  claim Enabled.of(register).together_with(line)
    == Enabled.of(if isa.includes(register, line) { register } else { 0 }) by bits
}

pub proof fn two_paths_make_one(kept: Lines, enabled: Lines, kept_later: Lines, later: Lines) {
  claim Effect.of(kept, enabled).then(Effect.of(kept_later, later))
    == Effect.of(kept & kept_later, (enabled & kept_later) | later) by bits
}

// Joining paths and then going on gives the same as going on along each and joining afterwards. So
// with the two lemmas above, no path is lost by a join, and none is made up.
pub proof fn joins_are_exact(a: Effect, b: Effect, c: Effect, x: Enabled, y: Enabled) {
  claim x.join(y).lines() == x.lines() | y.lines() by bits
  claim a.apply(x.join(y)) == a.apply(x).join(a.apply(y)) by bits
  claim a.join(b).apply(x) == a.apply(x).join(b.apply(x)) by bits
  claim a.join(b).then(c) == a.then(c).join(b.then(c)) by bits
  claim a.then(b.join(c)) == a.then(b).join(a.then(c)) by bits
}

// On the diagonal a pair's two lines are one, so it can't gain by their starting differently.
pub spec fn Effect.is_regular(self) -> Bool {
  (diagonal(@first) | diagonal(@second)) & ~diagonal(@neither) == 0
}

// Every effect that's made from paths is regular.
pub proof fn paths_are_regular(a: Effect, b: Effect, kept: Lines, enabled: Lines) {
  claim Effect.of(kept, enabled).is_regular() by bits
  claim if a.is_regular() and b.is_regular() { a.join(b).is_regular() and a.then(b).is_regular() }
}
