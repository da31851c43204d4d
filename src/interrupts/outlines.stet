// What code does to each line of the enable register by itself, over all of its paths at once.
//
// Pairs of lines only matter in working out what a handler starts with. After that, the diagonal of
// an Effect is enough, and it takes two bytes in place of 32.
import ../inputs/isa { Instruction, Lines, Switches, Word }
import ./effects { Effect, Enabled }

must not panic

// The low byte has the lines that can end up enabled if they start so, and the high byte has those
// that can if they start disabled.
pub data Change { bits: u16 = 0 }

pub const unchanged = Change { bits: 0x00ff }

pub fn Change.of(effect: Effect) -> Change {
  if_enabled = u16(Enabled { pairs: effect.both }.lines())
  if_disabled = u16(Enabled { pairs: effect.neither }.lines())
  Change { bits: if_enabled | (if_disabled << 8) }
}

pub fn Change.if_enabled(self) -> Lines { u8.wrap(@bits) }

pub fn Change.if_disabled(self) -> Lines { u8(@bits >> 8) }

pub fn Change.apply(self, before: Lines) -> Lines { (before & @if_enabled()) | @if_disabled() }

pub fn Change.join(self, other: Change) -> Change { Change { bits: @bits | other.bits } }

pub fn Change.then(self, later: Change) -> Change {
  Change { bits: (@bits & in_both(later.if_enabled())) | in_both(later.if_disabled()) }
}

fn in_both(lines: Lines) -> u16 { u16(lines) * 0x0101 }

// A Trace's three effects, as changes that are packed into one word.
pub data Outline { bits: u64 = 0 }

pub fn Outline.of(now: Change, saved: Change, seen: Change) -> Outline {
  Outline { bits: u64(now.bits) | (u64(saved.bits) << 16) | (u64(seen.bits) << 32) }
}

pub const at_entry = Outline.of(unchanged, unchanged, unchanged)

pub fn Outline.now(self) -> Change { Change { bits: u16.wrap(@bits) } }

pub fn Outline.saved(self) -> Change { Change { bits: u16.wrap(@bits >> 16) } }

pub fn Outline.seen(self) -> Change { Change { bits: u16.wrap(@bits >> 32) } }

pub fn Outline.join(self, other: Outline) -> Outline { Outline { bits: @bits | other.bits } }

// Goes past any instruction but a call.
pub inline fn Outline.after(self, word: Word) -> Outline {
  lines = in_both(word.lines())
  now = match word.opcode() {
    isa.save_opcode => return Outline.of(@now(), @now(), @seen().join(@now()))
    isa.restore_opcode => @saved()
    isa.enable_opcode => Change { bits: @now().bits | lines }
    isa.disable_opcode => Change { bits: @now().bits & ~lines }
    else => @now()
  }

  Outline.of(now, @saved(), @seen().join(now))
}

// Goes past a call, whose subroutine arrives at its returns with `exit`.
pub inline fn Outline.after_call(self, exit: Outline) -> Outline {
  Outline.of(@now().then(exit.now()), @saved(), @seen().join(@now().then(exit.seen())))
}

// A byte for each of the first eight runners. A ninth has the highest priority, so nothing can cut
// into it.
pub data Lanes { bits: u64 = 0 }

pub type Lane = Int where 0 <= it < lane_count
pub const lane_count = 8

const low_bits: u64 = 0x0101_0101_0101_0101
const high_bits: u64 = 0x8080_8080_8080_8080

pub fn Lanes.all(lines: Lines) -> Lanes { Lanes { bits: u64(lines) * low_bits } }

pub fn Lanes.only(lane: Lane, lines: Lines) -> Lanes { Lanes { bits: u64(lines) << (8 * lane) } }

pub fn Lanes.at(self, lane: Lane) -> Lines { u8.wrap(@bits >> (8 * lane)) }

pub fn Lanes.join(self, other: Lanes) -> Lanes { Lanes { bits: @bits | other.bits } }

pub fn Lanes.meet(self, other: Lanes) -> Lanes { Lanes { bits: @bits & other.bits } }

pub fn Lanes.without(self, other: Lanes) -> Lanes { Lanes { bits: @bits & ~other.bits } }

pub fn Lanes.is_empty(self) -> Bool { @bits == 0 }

// Returns the lines that are in any lane.
pub fn Lanes.in_any(self) -> Lines {
  claim result == @at(0) | @at(1) | @at(2) | @at(3) | @at(4) | @at(5) | @at(6) | @at(7) by bits

  halves = @bits | (@bits >> 32)
  quarters = halves | (halves >> 16)
  u8.wrap(quarters | (quarters >> 8))
}

// Fills each lane that has any line.
pub fn Lanes.in_use(self) -> Lanes {
  tops = (((@bits & ~high_bits) +% ~high_bits) | @bits) & high_bits
  Lanes { bits: (tops >> 7) *% 0xff }
}

pub fn Lanes.after(self, change: Change) -> Lanes {
  @meet(Lanes.all(change.if_enabled())).join(Lanes.all(change.if_disabled()))
}

// Empties the first lane that has any line, and returns it.
pub fn Lanes.take_first(edit self) -> Lane? {
  claim (result is none) == every lane in 0..lane_count { (old self).at(lane) == 0 }
  claim if result is some(first) {
    (old self).at(first) != 0 and every lane in 0..lane_count {
      @at(lane) == if lane <= first { 0 } else { (old self).at(lane) }
        and if lane < first { (old self).at(lane) == 0 }
    }
  }

  if @is_empty() { return none }
  lane = @bits.trailing_zeros() / 8
  self = @without(Lanes.only(lane, 0xff))
  lane
}

// Leaving out the pairs changes nothing for single lines.
pub proof fn changes_follow_effects(a: Effect, b: Effect, before: Enabled) {
  require b.is_regular()

  claim Change.of(a.then(b)) == Change.of(a).then(Change.of(b))
  claim Change.of(b).apply(before.lines()) == b.apply(before).lines()
}

// For one path, a change gives just what the processor's register would hold.
pub proof fn one_path_is_exact(register: Lines, kept: Lines, enabled: Lines) {
  claim Change.of(Effect.of(kept, enabled)).apply(register) == (register & kept) | enabled by bits
}

// No line is lost or made up when paths are joined, or when one follows another.
pub proof fn changes_combine_exactly(a: Change, b: Change, register: Lines) {
  claim a.join(b).apply(register) == a.apply(register) | b.apply(register) by bits
  claim a.then(b).apply(register) == b.apply(a.apply(register)) by bits
}

pub proof fn changes_follow_joins(a: Effect, b: Effect) {
  claim Change.of(a.join(b)) == Change.of(a).join(Change.of(b)) by bits
}

// What the register and the slot can hold, in a routine that's entered with these lines enabled.
pub spec fn Outline.switches(self, entry: Lines) -> Switches {
  Switches { register: @now().apply(entry), slot: @saved().apply(entry) }
}

// An outline goes past an instruction as the processor does, and sees what it leaves enabled.
pub proof fn steps_are_exact(before: Outline, word: Word, instruction: Instruction, entry: Lines) {
  require word.describes(instruction)

  spec expected = before.switches(entry).after(instruction)
  claim before.after(word).switches(entry) == expected
  claim before.after(word).seen().apply(entry) == before.seen().apply(entry) | expected.register
}

// A subroutine starts with its own caller's register, and leaves that caller's slot alone.
pub proof fn calls_are_exact(before: Outline, exit: Outline, entry: Lines) {
  spec after = before.after_call(exit)
  spec passed = before.now().apply(entry)
  claim at_entry.switches(passed) == Switches { register: passed, slot: passed }
  claim at_entry.seen().apply(passed) == passed
  claim after.now().apply(entry) == exit.now().apply(passed) by bits
  claim after.saved() == before.saved() by bits
  claim after.seen().apply(entry) == before.seen().apply(entry) | exit.seen().apply(passed) by bits
}

// Paths can be joined before a step or after it, so no line is lost by a join and none is made up.
pub proof fn joins_are_exact(a: Outline, b: Outline, c: Outline, word: Word) {
  claim a.join(b).now() == a.now().join(b.now()) by bits
  claim a.join(b).saved() == a.saved().join(b.saved()) by bits
  claim a.join(b).seen() == a.seen().join(b.seen()) by bits
  claim a.join(b).after(word) == a.after(word).join(b.after(word)) by bits
  claim a.join(b).after_call(c) == a.after_call(c).join(b.after_call(c)) by bits
  claim a.after_call(b.join(c)) == a.after_call(b).join(a.after_call(c)) by bits
}

// No runner's lines leak into another's.
pub proof fn lanes_keep_apart(lanes: Lanes, change: Change, lane: Lane) {
  claim lanes.after(change).at(lane) == change.apply(lanes.at(lane)) by bits
  claim lanes.in_use().at(lane) == if lanes.at(lane) == 0 { 0 } else { 0xff } by bits
}

// Each operation on lanes is that operation on each lane's lines.
pub proof fn lanes_are_sets(a: Lanes, b: Lanes, lines: Lines, lane: Lane, other: Lane) {
  claim Lanes.all(lines).at(lane) == lines by bits
  claim Lanes.only(other, lines).at(lane) == if lane == other { lines } else { 0 } by bits
  claim a.join(b).at(lane) == a.at(lane) | b.at(lane) by bits
  claim a.meet(b).at(lane) == a.at(lane) & b.at(lane) by bits
  claim a.without(b).at(lane) == a.at(lane) & ~b.at(lane) by bits
  claim a.is_empty() == (a.in_any() == 0) by bits
}
