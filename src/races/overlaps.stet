// Groups the stretches that share an instruction, since each such group has to be protected as one.
import ../code/firmware { Firmware }
import ../code/listing { Run }
import ../inputs/isa { Address }
import ../search/places { no_link }
import ../search/stretches { StretchId, Stretches }
import ../sets/marks { Marks }
import ../sets/unions { Unions }

// A group's stretches and its runs are each chained together in order.
// The root of a group, which is its first stretch, also has its first run.
data Member { next: StretchId = no_link, first_run: u32 = no_link }

data Extent { run: Run, stretch: StretchId, next: u32 = no_link }

pub type Overlaps {
  keys: List<u64> = [],  // Each has a run's first address, its last, and its stretch.
  unions: Unions = Unions(),
  members: List<Member> = [],
  extents: List<Extent> = [],
  pub readonly ends: Marks = Marks(isa.max_image_size),
}

pub fn Overlaps.new() -> Overlaps { Overlaps {} }

pub fn Overlaps.group(
  edit self,
  firmware: Firmware,
  stretches: Stretches,
  is_kept: fn(StretchId) -> Bool,
) {
  @keys.clear()
  @ends.clear()
  var start = 0
  for position, piece in stretches.pieces {
    if is_kept(piece.stretch) {
      piece.each_end(point => { @ends.add(firmware.flow.address(point)) })
    }

    if stretches.pieces.get(position + 1) is some(next) and piece.runs_into(next) { continue }
    first = stretches.pieces[replace(edit start, position + 1)].first
    if not is_kept(piece.stretch) { continue }
    firmware.listing.each_run(firmware.flow, first, piece.last, run => {
      @keys.push((u64(run.first) << 48) | (u64(run.last) << 32) | piece.stretch)
    })
  }

  @keys.sort()
  @unions.reset(stretches.all.size)
  @merge_runs()
  @chain(stretches.all.size)
}

fn Overlaps.merge_runs(edit self) {
  @extents.clear()
  for key in @keys {
    run = Run { first: u16(key >> 48), last: u16.wrap(key >> 32) }
    stretch = u32.wrap(key)
    if edit @extents.last() is some(previous) and run.first <= previous.run.last {
      previous.run.last = max(previous.run.last, run.last)
      @unions.unite(previous.stretch, stretch)
    } else {
      @extents.push(Extent { run, stretch })
    }
  }
}

fn Overlaps.chain(edit self, stretch_count: Int) {
  @members.clear()
  @members.grow_by(stretch_count, Member {})
  for id in reverse 0..u32(stretch_count) {
    root = @unions.root(id)
    if root != id { @members[id].next = replace(edit @members[root].next, id) }
  }

  for position, edit extent in reverse @extents {
    extent.stretch = @unions.root(extent.stretch)
    extent.next = replace(edit @members[extent.stretch].first_run, u32(position))
  }
}

// Visits each group's root, in the order of their first addresses.
pub inline fn Overlaps.each_group<E>(self, visit: fn(StretchId) fails E) {
  for position, extent in @extents {
    if @members[extent.stretch].first_run == position { visit(extent.stretch) }
  }
}

// Visits this stretch, and those after it in its group.
pub inline fn Overlaps.each_from<E>(self, start: StretchId, visit: fn(StretchId) fails E) {
  var id = start
  while id != no_link {
    visit(id)
    id = @members[id].next
  }
}

pub inline fn Overlaps.each_run(self, root: StretchId, visit: fn(Run)) {
  var position = @members[root].first_run
  while position != no_link {
    visit(@extents[position].run)
    position = @extents[position].next
  }
}

pub inline fn Overlaps.each_end(self, run: Run, visit: fn(Address)) {
  @ends.each_in(run.first, u32(run.last) + 1, address => visit(u16(address)))
}
