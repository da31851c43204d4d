// Which handlers' accesses compete with a sequence.
import ../code/accesses { Access, Element, Site }
import ../inputs/isa { Lines }

pub table Kind      | title: Str          | word: Str {
  read_modify_write | "read-modify-write" | "update"
  multi_byte_read   | "multi-byte read"   | "read"
  multi_byte_write  | "multi-byte write"  | "write"
}

// Whether a sequence of this kind can begin with the access.
pub fn Kind.is_made_by(self, access: Access) -> Bool {
  if self is :multi_byte_write { access.writes } else { access.reads }
}

// Returns those of a use's handlers for which it competes. A write spoils any sequence. A read only
// matters if it can see a value that's half written, and not even then to an observer.
pub fn competing(use: Site, observers: Lines, kind: Kind, element: Element) -> Lines {
  // An observer's read is never held against it, and being one never excuses a write.
  claim if not use.access.writes { result & observers == 0 }
  claim if use.access.writes and use.access.element.may_be(element) { result == use.handlers }

  if not use.access.element.may_be(element) { return 0 }
  if use.access.writes { return use.handlers }
  if use.access.reads and kind is :multi_byte_write { use.handlers & ~observers } else { 0 }
}

// Takes the uses of the sequence's variable.
pub fn competitors(uses: [Site], observers: Lines, kind: Kind, element: Element) -> Lines {
  // Two reads never conflict, and nor do two elements that can be told apart. An observer only
  // competes by writing.
  claim every line in 0..isa.line_count {
    if isa.includes(result, line) {
      uses.any(use => {
        minds_tearing = kind is :multi_byte_write and not isa.includes(observers, line)
        isa.includes(use.handlers, line)
          and use.access.element.may_be(element)
          and (use.access.writes or (use.access.reads and minds_tearing))
      })
    }
  }

  // No handler that writes the element is left out, even an observer. Nor is any other that reads
  // it while it's being written.
  claim every use in uses {
    if use.access.element.may_be(element) {
      if use.access.writes {
        use.handlers & ~result == 0
      } else if use.access.reads and kind is :multi_byte_write {
        use.handlers & ~observers & ~result == 0
      }
    }
  }

  var lines = u8(0)
  for use in uses { lines |= competing(use, observers, kind, element) }
  lines
}
