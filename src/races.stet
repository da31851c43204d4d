// Puts the sequences, the enabled interrupts and the competing accesses together.
import ./accesses { Element, Subject, VariableId }
import ./budgets { Terms }
import ./conflicts { Kind }
import ./firmware { Firmware }
import ./flow { BadFirmware, PointId, RoutineId }
import ./isa { Address, Lines }
import ./listing { Run }
import ./multibyte
import ./outlines { Lane, Lanes }
import ./overlaps { Overlaps }
import ./pairing { TangledCall }
import ./parts { Parts }
import ./search { Cost, Pace, Searcher }
import ./stretches { StretchId }
import ./threats { Threats }
import ./updates { Effort }
import ./walks { TooManyWays }

// The handlers that can disturb a sequence when one runner runs it.
pub data Threat {
  runner: Int,  // an index into the flow's runners
  handlers: Lines,
  guard: Lines,    // the enabled lines that are theirs, or whose handlers let them in
  call: Address?,  // one call that exposes the sequence, if it's in a subroutine
}

// Risky sequences of one variable that overlap, so that they have to be protected as one. Each list
// of addresses is in order.
pub data Race {
  kinds: List<Kind> = [],
  routines: List<Address> = [],
  runs: List<Run> = [],  // This is the stretch to protect.
  ends: List<Address> = [],
  threats: List<Threat> = [],  // There's at most one for each runner.
  guard: Lines = 0,            // the lines to disable for the whole of the stretch
  reopeners: List<Run> = [],   // the instructions in it that might undo that
}

pub data Competitor { address: Address, handlers: Lines }

// What's known about the stretch with the same number.
data Sequence {
  kind: Kind,
  threats: Threats,
  is_kept: Bool = true,
  view: u8,            // the position of the view that it was found in
  routine: RoutineId,  // its routine's number there
}

// Checks one variable at a time, and keeps its memory for the next. What's made for the whole
// firmware has room for any of its views.
pub type Checker {
  pub readonly competitors: List<Competitor> = [],
  terms: Terms = Terms {},
  effort: Effort = Effort {},
  searcher: Searcher,
  updates: updates.Finder,
  multibyte: multibyte.Finder,
  sequences: List<Sequence> = [],
  overlaps: Overlaps = Overlaps(),
  race: Race = Race {},
}

pub fn Checker.new(firmware: Firmware) -> Checker {
  Checker {
    searcher: Searcher(firmware.flow),
    updates: updates.Finder(firmware),
    multibyte: multibyte.Finder(firmware),
  }
}

// Returns whether the variable has any races, or fails if its accesses can't be followed. The
// answer only stands if none of its `costs` exceeds the ceiling.
pub fn Checker.check(
  edit self,
  firmware: Firmware,
  variable: VariableId,
  terms: Terms = Terms {},
) -> Bool {
  (@terms, @effort) = (terms, Effort {})
  subject = firmware.accesses.subject(firmware.flow, variable)
  if subject.sites.all(site => site.handlers == 0) { return false }

  @effort = @search(firmware, subject, :quick)
  if not @has_races() { return false }
  if @effort.ending is :exact and @depends_on_order(firmware) {
    // If the strict search gives up, any call that exposes a race will do as its example.
    if @search(firmware, subject, :strict).ending is :gave_up {
      _ = @search(firmware, subject, :quick)
    }
  }

  @list_competitors(firmware, subject)
  true
}

// What the variable that was last checked has cost in each view that was tried exactly.
pub fn Checker.costs(self) -> [(Lanes, Cost)] { @effort.costs }

// Whether any element of the variable that was last checked was followed roughly.
pub fn Checker.was_rough(self) -> Bool { @effort.ending is :rough }

fn Checker.has_races(self) -> Bool { @sequences.any(sequence => sequence.is_kept) }

fn Checker.search(edit self, firmware: Firmware, subject: Subject, pace: Pace) -> Effort {
  var effort = Effort {}
  @searcher.pace = pace
  @searcher.found.clear()
  @sequences.clear()
  for kind in Kind.all {
    // An indexed element could be any, so it has every element's competitors.
    if rivals_of(firmware, subject, kind, Element { number: 0, index: 0 }) == 0 { continue }
    for position, view in firmware.views {
      view.with_subject(subject, own => {
        @add_from_view(firmware, u8(position), own, kind, edit effort, element => {
          rivals_of(firmware, subject, kind, element)
        })
      })
    }
  }

  if @has_races() {
    @overlaps.group(firmware, @searcher.found, id => @sequences[id].is_kept)
  }

  effort
}

// Whether any race would give another call as its example if its tied stretches changed places.
fn Checker.depends_on_order(self, firmware: Firmware) -> Bool {
  stretches = @searcher.found.all
  if stretches.all(stretch => stretch.tie is none) { return false }
  var depends = false
  @overlaps.each_group(root => {
    var settled = Lanes {}
    @overlaps.each_from(root, id => {
      first_to_threaten = @sequences[id].threats.guard.in_use().without(settled)
      settled = settled.join(first_to_threaten)
      first = stretches[id]
      if first_to_threaten.is_empty() or first.tie is none { return }
      @overlaps.each_from(id, other => {
        if stretches[other].tie != first.tie or stretches[other] == first { return }
        var shared = first_to_threaten.meet(@sequences[other].threats.guard)
        while shared.take_first() is some(runner) {
          if @exposing_call(firmware, other, runner) != @exposing_call(firmware, id, runner) {
            depends = true
          }
        }
      })
    })
  })

  depends
}

fn rivals_of(firmware: Firmware, subject: Subject, kind: Kind, element: Element) -> Lines {
  conflicts.competitors(subject.sites, firmware.observers, kind, element)
}

// The sequences are the view's own, but any handler's code can compete with them.
fn Checker.add_from_view(
  edit self,
  whole: Firmware,
  position: u8,
  subject: Subject,
  kind: Kind,
  edit effort: Effort,
  rivals_for: fn(Element) -> Lines,
) {
  view = whole.views[position]
  (first, first_piece) = (@sequences.size, @searcher.found.pieces.size)
  @add_sequences(view.firmware(whole), position, subject, kind, edit effort, rivals_for)
  for edit stretch in @searcher.found.all[first..] {
    stretch.routine = view.routine_in_whole(stretch.routine)
  }

  for edit piece in @searcher.found.pieces[first_piece..] {
    piece.first = view.point_in_whole(whole.flow, piece.first)
    piece.last = view.point_in_whole(whole.flow, piece.last)
  }
}

fn Checker.add_sequences(
  edit self,
  firmware: Firmware,
  view: u8,
  subject: Subject,
  kind: Kind,
  edit effort: Effort,
  rivals_for: fn(Element) -> Lines,
) {
  first_piece = @searcher.found.pieces.size
  @add_stretches(firmware, subject, kind, edit effort, element => {
    firmware.openers.of_any(rivals_for(element)).meet(firmware.lanes)
  })

  // Each element's stretches come together.
  while @searcher.found.all.get(@sequences.size)?.element is some(element) {
    first = @sequences.size
    rivals = rivals_for(element)
    for stretch in @searcher.found.all[first..] {
      if stretch.element != element { break }
      enabled = firmware.enables.enabled(stretch.routine, stretch.exposure)
      threats = firmware.openers.threats(rivals, enabled)
      @sequences.push(Sequence { kind, threats, view, routine: stretch.routine })
    }

    // Only a value of over two bytes can have a sequence that's just a part of an access.
    if kind != :read_modify_write and subject.variable.size > 2 and element.index is none {
      @drop_parts(firmware, subject, first, first_piece, rivals)
    }
  }
}

fn Checker.add_stretches(
  edit self,
  firmware: Firmware,
  subject: Subject,
  kind: Kind,
  edit effort: Effort,
  danger: fn(Element) -> Lanes,
) {
  if kind is :read_modify_write {
    @updates.find(firmware, subject, @terms, edit @searcher, edit effort, danger)
  } else if subject.variable.size > 1 {
    @multibyte.find(firmware, subject, kind, edit @searcher, danger) catch e {
      reason: Text = match e {
        TooManyWays(_) => "has too many combinations of bytes"
        TangledCall(call) => "is open across the call at {isa.address_text(call.address)}, "
          + "whose recursion is too long or too tangled"
      }

      name = firmware.map.name(subject.variable)
      fail BadFirmware { message: "a {kind.title} of {name} {reason} to follow" }
    }
  }
}

// Takes the sequences from `first` on, which are all of one kind and one element.
fn Checker.drop_parts(
  edit self,
  firmware: Firmware,
  subject: Subject,
  first: Int,
  first_piece: Int,
  rivals: Lines,
) {
  (kind, element) = (@sequences[first].kind, @searcher.found.all[first].element)
  var threats = List<(PointId, Threats)>()
  for piece in @searcher.found.pieces[first_piece..] {
    if not first <= piece.stretch < @sequences.size { continue }
    piece.each_end(point => if firmware.flow.calls.has(point) {
      threats.push((point, @sequences[piece.stretch].threats))
    })
  }

  // A part is only covered by a sequence with a call for an end.
  if threats.is_empty() { return }
  threats.sort_by_int(((point, _)) => point)
  sites =
    subject.sites.filter(site => site.access.element == element and kind.is_made_by(site.access))
  known = Parts {
    size: subject.variable.size,
    rivals,
    bytes: parts.count_bytes(firmware.flow, sites),
    threats,
  }

  for id in first..@sequences.size {
    @sequences[id].is_kept = not known.covers(firmware, @searcher.found.all[id])
  }
}

// Lists the accesses that compete with any of the sequences, by handlers that can cut into it.
fn Checker.list_competitors(edit self, firmware: Firmware, subject: Subject) {
  var cutting_in = List<(Kind, Element, Lines)>()
  for id, sequence in @sequences {
    if not sequence.is_kept { continue }
    element = @searcher.found.all[id].element
    is_listed =
      cutting_in.last() is some((kind, last, _)) and kind == sequence.kind and last == element
    if not is_listed { cutting_in.push((sequence.kind, element, 0)) }
    cutting_in[cutting_in.size - 1].2 |= sequence.threats.handlers.in_any()
  }

  @competitors.clear()
  for site in subject.sites {
    if site.handlers == 0 { continue }
    var handlers = u8(0)
    for (kind, element, lines) in cutting_in {
      handlers |= lines & conflicts.competing(site, firmware.observers, kind, element)
    }

    if handlers == 0 { continue }
    if edit @competitors.last() is some(last) and last.address == site.address {
      last.handlers |= handlers
    } else {
      @competitors.push(Competitor { address: site.address, handlers })
    }
  }
}

// Visits the races of the variable that was last checked, in the order of their addresses.
pub fn Checker.each_race(edit self, firmware: Firmware, visit: fn(Race)) {
  @each_root_and_race(firmware, (_, race) => visit(race))
}

// Forgets some of those races, and what only competes with them.
pub fn Checker.drop_races(
  edit self,
  firmware: Firmware,
  variable: VariableId,
  is_dropped: fn(Race) -> Bool,
) {
  var roots = List<StretchId>()
  @each_root_and_race(firmware, (root, race) => if is_dropped(race) { roots.push(root) })
  for root in roots {
    @overlaps.each_from(root, id => { @sequences[id].is_kept = false })
  }

  @list_competitors(firmware, firmware.accesses.subject(firmware.flow, variable))
}

fn Checker.each_root_and_race(edit self, firmware: Firmware, visit: fn(StretchId, Race)) {
  var race = replace(edit @race, Race {})
  @overlaps.each_group(root => {
    if not @sequences[root].is_kept { return }
    @describe_sequences(firmware, root, edit race)
    @describe_code(firmware, root, edit race)
    visit(root, race)
  })

  @race = race
}

fn Checker.describe_sequences(self, firmware: Firmware, root: StretchId, edit race: Race) {
  race.kinds.clear()
  race.routines.clear()
  var threats = Threats {}, examples = [root; outlines.lane_count]
  @overlaps.each_from(root, id => {
    sequence = @sequences[id]
    if race.kinds.last() != sequence.kind { race.kinds.push(sequence.kind) }
    routine = firmware.flow.routines[@searcher.found.all[id].routine].address
    if race.routines.last() != routine { race.routines.push(routine) }
    var first_to_threaten = sequence.threats.guard.without(threats.guard.in_use())
    while first_to_threaten.take_first() is some(runner) { examples[runner] = id }
    threats = threats.join(sequence.threats)
  })

  if race.routines.size > 1 {
    race.routines.sort()
    race.routines.dedup()
  }

  race.guard = threats.guard.in_any()
  race.threats.clear()
  var left = copy threats.guard
  while left.take_first() is some(runner) {
    race.threats.push(Threat {
      runner,
      handlers: threats.handlers.at(runner),
      guard: threats.guard.at(runner),
      call: @exposing_call(firmware, examples[runner], runner),
    })
  }
}

fn Checker.exposing_call(self, whole: Firmware, id: StretchId, runner: Lane) -> Address? {
  sequence = @sequences[id]
  firmware = whole.views[sequence.view].firmware(whole)
  guard = sequence.threats.guard.meet(Lanes.only(runner, 0xff))
  call = try firmware.flow.routines[sequence.routine].call_sites.first_where(call => {
    exposure = firmware.enables.outline(call).now().then(@searcher.found.all[id].exposure)
    not firmware.enables.enabled(firmware.flow.routine_of(call), exposure).meet(guard).is_empty()
  })

  firmware.flow.address(call)
}

fn Checker.describe_code(self, firmware: Firmware, root: StretchId, edit race: Race) {
  race.runs.clear()
  race.ends.clear()
  race.reopeners.clear()
  @overlaps.each_run(root, run => {
    race.runs.push(run)
    @overlaps.each_end(run, address => race.ends.push(address))
    firmware.listing.each_undoer(
      firmware.flow,
      run,
      @overlaps.ends,
      race.guard,
      address => race.reopeners.push(Run { first: address, last: address }),
    )
  })
}
