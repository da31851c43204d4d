// Which handlers' accesses compete with a sequence.
import ./accesses { Access, Element, Site }
import ./isa { Lines }

pub table Kind      | title: Str          | word: Str {
  read_modify_write | "read-modify-write" | "update"
  multi_byte_read   | "multi-byte read"   | "read"
  multi_byte_write  | "multi-byte write"  | "write"
}

// Whether a sequence of this kind can begin with the access.
pub fn Kind.is_made_by(self, access: Access) -> Bool {
  if self is :multi_byte_write { access.writes } else { access.reads }
}

// A write spoils any sequence. A read only matters if it can see a value that's half written.
pub fn competes(access: Access, kind: Kind, element: Element) -> Bool {
  access.element.may_be(element) and (access.writes or (access.reads and kind is :multi_byte_write))
}

// Takes the uses of the sequence's variable.
pub fn competitors(uses: [Site], kind: Kind, element: Element) -> Lines {
  // Two reads never conflict, and nor do two elements that can be told apart.
  claim every line in 0..isa.line_count {
    if isa.includes(result, line) {
      uses.any(use => {
        isa.includes(use.handlers, line)
          and use.access.element.may_be(element)
          and (use.access.writes or (use.access.reads and kind is :multi_byte_write))
      })
    }
  }

  // No handler that writes the element is left out, nor one that reads it while it's being written.
  claim every use in uses {
    if use.access.element.may_be(element) {
      if use.access.writes or (use.access.reads and kind is :multi_byte_write) {
        use.handlers & ~result == 0
      }
    }
  }

  var lines = u8(0)
  for use in uses {
    if competes(use.access, kind, element) { lines |= use.handlers }
  }

  lines
}
