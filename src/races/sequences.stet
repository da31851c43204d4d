// Runs the searches for one variable in each view, and works out who threatens what they find.
import ../code/accesses { Element, Site, Subject }
import ../code/firmware { Firmware, View }
import ../code/flow { PointId, RoutineId }
import ../inputs/isa { Lines }
import ../interrupts/outlines { Lanes }
import ../interrupts/threats { Threats }
import ../multibyte/multibyte
import ../search/budgets { Terms }
import ../search/search { Pace, Searcher }
import ../search/stretches { StretchId, Stretches }
import ../updates/updates { Effort }
import ./conflicts { Kind }
import ./fragments { Fragments }

// What's known about the stretch with the same number.
pub data Sequence {
  kind: Kind,
  threats: Threats,
  is_kept: Bool = true,
  view: u8,            // the position of the view that it was found in
  routine: RoutineId,  // its routine's number there
}

// What's made for the whole firmware has room for any of its views.
pub type Sequences {
  pub readonly all: List<Sequence> = [],
  searcher: Searcher,
  updates: updates.Finder,
  multibyte: multibyte.Finder,
}

pub fn Sequences.new(firmware: Firmware) -> Sequences {
  Sequences {
    searcher: Searcher(firmware.flow),
    updates: updates.Finder(firmware),
    multibyte: multibyte.Finder(firmware),
  }
}

// Their routines and points are numbered as in the whole firmware.
pub fn Sequences.stretches(self) -> read Stretches { @searcher.found }

pub fn Sequences.any_kept(self) -> Bool { @all.any(sequence => sequence.is_kept) }

pub fn Sequences.leave_out(edit self, id: StretchId) { @all[id].is_kept = false }

// One kind of sequence to look for in one view. The sequences are the view's own, but any handler's
// code can compete with them.
type Query {
  kind: Kind,
  view: u8,
  firmware: read Firmware,
  subject: read Subject,
  sites_in_whole: [Site],
}

fn Query.rivals(self, element: Element) -> Lines {
  conflicts.competitors(@sites_in_whole, @firmware.observers, @kind, element)
}

// Returns the lines that let in a handler which competes for the element.
fn Query.danger(self, element: Element) -> Lanes {
  @firmware.openers.of_any(@rivals(element)).meet(@firmware.lanes)
}

// Replaces the sequences with the subject's, or fails if its accesses can't be followed.
pub fn Sequences.find(
  edit self,
  whole: Firmware,
  subject: Subject,
  pace: Pace,
  terms: Terms,
) -> Effort {
  var effort = Effort {}
  @searcher.pace = pace
  @searcher.found.clear()
  @all.clear()
  for kind in Kind.all {
    // An indexed element could be any, so it has every element's competitors.
    indexed = Element { number: 0, index: 0 }
    if conflicts.competitors(subject.sites, whole.observers, kind, indexed) == 0 { continue }
    for position, view in whole.views {
      view.with_subject(subject, own => {
        query = Query {
          kind,
          view: u8(position),
          firmware: view.firmware(whole),
          subject: own,
          sites_in_whole: subject.sites,
        }

        (first, first_piece) = (@all.size, @searcher.found.pieces.size)
        @add_stretches(query, terms, edit effort)
        @add_sequences(query, first_piece)
        @renumber(whole, view, first, first_piece)
      })
    }
  }

  effort
}

fn Sequences.add_stretches(edit self, query: Query, terms: Terms, edit effort: Effort) {
  Query { kind, firmware, subject, .. } = query
  if kind is :read_modify_write {
    @updates.find(firmware, subject, terms, edit @searcher, edit effort, at => query.danger(at))
  } else if subject.variable.size > 1 {
    @multibyte.find(firmware, subject, kind, edit @searcher, at => query.danger(at))
  }
}

// Adds a sequence for each new stretch. Each element's stretches come together.
fn Sequences.add_sequences(edit self, query: Query, first_piece: Int) {
  Query { kind, view, firmware, subject, .. } = query
  while @searcher.found.all.get(@all.size)?.element is some(element) {
    first = @all.size
    rivals = query.rivals(element)
    for stretch in @searcher.found.all[first..] {
      if stretch.element != element { break }
      enabled = firmware.enables.enabled(stretch.routine, stretch.exposure)
      threats = firmware.openers.threats(rivals, enabled)
      @all.push(Sequence { kind, threats, view, routine: stretch.routine })
    }

    // Only a value of over two bytes can have a sequence that's just a fragment of an access.
    if kind != :read_modify_write and subject.variable.size > 2 and element.index is none {
      @drop_fragments(query, rivals, first, first_piece)
    }
  }
}

// Takes the sequences from `first` on, which are all of one element.
fn Sequences.drop_fragments(edit self, query: Query, rivals: Lines, first: Int, first_piece: Int) {
  Query { kind, firmware, subject, .. } = query
  var threats = List<(PointId, Threats)>()
  for piece in @searcher.found.pieces[first_piece..] {
    if not first <= piece.stretch < @all.size { continue }
    piece.each_end(point => if firmware.flow.calls.has(point) {
      threats.push((point, @all[piece.stretch].threats))
    })
  }

  // A fragment is only covered by a sequence with a call for an end.
  if threats.is_empty() { return }
  element = @searcher.found.all[first].element
  known = Fragments.of(firmware.flow, subject, kind, element, rivals, threats)
  for id in first..@all.size {
    @all[id].is_kept = not known.covers(firmware, @searcher.found.all[id])
  }
}

// Gives what a view has just found the numbers that it has in the whole.
fn Sequences.renumber(edit self, whole: Firmware, view: View, first: Int, first_piece: Int) {
  for edit stretch in @searcher.found.all[first..] {
    stretch.routine = view.routine_in_whole(stretch.routine)
  }

  for edit piece in @searcher.found.pieces[first_piece..] {
    piece.first = view.point_in_whole(whole.flow, piece.first)
    piece.last = view.point_in_whole(whole.flow, piece.last)
  }
}
