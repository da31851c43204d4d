// Follows an image's jumps and calls from its vectors, to find all the code that can run.
//
// The search goes breadth first, one instruction at a time. That order decides which mistake in an
// image is reported, and which call is given as an example.
part of flow

// An instruction, as a part of one routine. There are fewer routines than addresses.
data Spot { routine: u16, address: Address }

data Found { address: Address, calls: List<Spot> = [], can_return: Bool = false }

type Explorer {
  image: [u8],  // This is padded, so that a word can be read at any address.
  routines: List<Found> = [],
  routine_ids: Map<Address, u16> = Map(),
  runners: List<Runner> = [],
  due: List<Spot> = [],
  spot_count: Int = 0,

  // For each address, this is one more than the number of the first routine to get there, or 0.
  owners: List<u16>,
  latecomers: Set<Spot> = Set(),

  block_starts: List<Spot> = [],
  indexed: List<Address> = [],
}
  claim @image.size == @owners.size + padding

fn explore(image: [u8], handlers: [Handler], is_wanted: fn(Line?) -> Bool) -> Explorer {
  var explorer = Explorer { image, owners: List.filled(image.size - padding, u16(0)) }
  explorer.add_runners(handlers, is_wanted)
  var turn = List<Spot>()
  while not explorer.due.is_empty() {
    swap(edit turn, edit explorer.due)
    explorer.spot_count += turn.size
    for spot in turn { explorer.leave(spot) }
    turn.clear()
  }

  explorer
}

fn Explorer.add_runners(edit self, handlers: [Handler], is_wanted: fn(Line?) -> Bool) {
  if is_wanted(none) {
    routine = @routine_at(@image.load_le16(0), none)
    @runners.push(Runner { name: "main", line: none, priority: priorities.main_priority, routine })
  }

  for line in 0..isa.line_count {
    if not is_wanted(u8(line)) { continue }
    vector = @image.load_le16(2 + 2 * line)
    handler = handlers.first_where(each => each.line == line) else {
      if vector == 0 { continue }
      fail BadFirmware { message: "line {line} has a handler, but it's given no priority" }
    }

    if vector == 0 {
      fail BadFirmware { message: "{handler.name} has a priority, but line {line} has no handler" }
    }

    routine = @routine_at(vector, none)
    @runners.push(Runner { name: handler.name, line, priority: handler.priority, routine })
  }

  @runners.sort_by(runner => runner.priority)
}

inline fn Explorer.leave(edit self, spot: Spot) {
  form = word_at(@image, spot.address).form()
  if not form.is_straight { return @leave_straight_code(spot) }
  @arrive(spot.routine, Int(spot.address) + form.size, spot.address)
}

fn Explorer.leave_straight_code(edit self, spot: Spot) {
  match instruction_at(@image, spot.address) {
    :ret => {
      if replace(edit @routines[spot.routine].can_return, true) { return }
      for call in copy @routines[spot.routine].calls { _ = @go_past(call) }
    }
    :jump(condition, target) => {
      @arrive(spot.routine, target, spot.address)
      @block_starts.push(Spot { ..spot, address: target })
      if condition != :always { @block_starts.push(@go_past(spot)) }
    }
    :call(target) => {
      callee = @routine_at(target, spot.address)
      @routines[callee].calls.push(spot)

      // What follows a call that never returns needn't be code.
      if @routines[callee].can_return { _ = @go_past(spot) }
    }
    else => panic("any other instruction is straight")
  }
}

// Returns the spot that comes next.
fn Explorer.go_past(edit self, spot: Spot) -> Spot {
  next = Int(spot.address) + word_at(@image, spot.address).form().size
  @arrive(spot.routine, next, spot.address)
  Spot { ..spot, address: u16(next) }
}

fn Explorer.routine_at(edit self, address: Address, from: Address?) -> u16 {
  routine = @routine_ids.get_or_insert(address, u16(@routines.size))
  if routine < @routines.size { return routine }
  @routines.push(Found { address })
  @arrive(routine, address, from)
  @block_starts.push(Spot { routine, address })
  routine
}

// `from` is the instruction that leads here, or none for a vector.
inline fn Explorer.arrive(edit self, routine: u16, at: Int, from: Address?) {
  // An address that's new is refused just if the image has no legal instruction there.
  claim if not (0 <= at < @owners.size and (old @owners)[at] != 0) {
    succeeds
      == (isa.vector_table_size <= at < @owners.size
        and isa.decode(@image[at..@owners.size]) is not none)
  }

  if not isa.vector_table_size <= at < @owners.size {
    fail bad_target(from, at, "outside the code")
  }

  spot = Spot { routine, address: u16(at) }
  if @owners[at] != 0 { return @arrive_again(spot) }

  word = word_at(@image, spot.address)
  proof isa.words_agree_with_decoder(@image[at..], @owners.size - at)
  if not word.is_legal(@owners.size - at) { fail bad_target(from, at, "not a legal instruction") }
  if word.is_indexed() { @indexed.push(spot.address) }
  @owners[at] = routine + 1
  @due.push(spot)
}

fn Explorer.arrive_again(edit self, spot: Spot) {
  is_new = @owners[spot.address] != spot.routine + 1 and @latecomers.add(spot)
  if is_new { @due.push(spot) } else { @block_starts.push(spot) }
}

fn bad_target(from: Address?, target: Int, problem: Str) -> BadFirmware {
  origin = if from is some(address) { address_text(address) } else { "a vector" }
  BadFirmware { message: "{origin} leads to {address_text(target)}, which is {problem}" }
}
