// The sequences that the searches of one variable have found.
import ../code/accesses { Element }
import ../code/flow { PointId, RoutineId }
import ../interrupts/outlines { Change }

pub type StretchId = u32

// Sequences in one routine that share some of their code.
pub data Stretch {
  routine: RoutineId,
  element: Element,
  exposure: Change = Change {},  // the enable register, wherever a handler could start in between

  // Stretches with the same tie may be out of order among themselves, as search.Pace explains.
  tie: u32?,
}

// Some of the points on a path from a stretch's first access to its last. The piece's own first or
// last point may be one of the stretch's ends, which are those accesses or the calls that make
// them.
pub data Piece {
  stretch: StretchId,
  first: PointId,
  last: PointId,
  first_is_end: Bool = false,
  last_is_end: Bool = false,
}

pub data Stretches { all: List<Stretch> = [], pieces: List<Piece> = [] }

pub fn Stretches.clear(edit self) {
  @all.clear()
  @pieces.clear()
}

pub fn Stretches.move_from(edit self, edit other: Stretches) {
  for piece in other.pieces {
    @pieces.push(Piece { ..piece, stretch: piece.stretch + u32(@all.size) })
  }

  @all.extend(other.all)
  other.clear()
}

// Adds stretches that differ only in their pieces. Each of those has the position of its stretch's
// first piece in place of its stretch.
pub fn Stretches.add_alike(edit self, stretch: Stretch, pieces: [Piece]) {
  start = @pieces.size
  for position, piece in pieces {
    is_first = piece.stretch == position
    id = if is_first { u32(@all.size) } else { @pieces[start + piece.stretch].stretch }
    if is_first { @all.push(stretch) }
    @pieces.push(Piece { ..piece, stretch: id })
  }
}

// Joins each stretch's pieces that overlap or touch, and gives each end a piece of its own.
pub fn Stretches.merge_pieces(edit self) {
  var pieces = @pieces.take(), ends = Set<Piece>()
  pieces.sort_by_int(piece => (Int(piece.stretch) << 32) + piece.first)
  for piece in pieces {
    piece.each_end(point => {
      ends.put(Piece { stretch: piece.stretch, first: point, last: point, first_is_end: true })
    })

    if edit @pieces.last() is some(last)
        and last.stretch == piece.stretch
        and piece.first <= last.last + 1 {
      last.last = max(last.last, piece.last)
    } else {
      @pieces.push(Piece { stretch: piece.stretch, first: piece.first, last: piece.last })
    }
  }

  @pieces.append(ends.keys())
}

pub inline fn Piece.each_end(self, visit: fn(PointId)) {
  if @first_is_end { visit(@first) }
  if @last_is_end { visit(@last) }
}

pub fn Piece.runs_into(self, next: Piece) -> Bool {
  next.stretch == @stretch and next.first == @last + 1
}
