// Which handlers' accesses compete with a sequence.
import /src/inputs/isa { Lines }
import ./accesses { Access, Element }

pub table Kind      | title: Str {
  read_modify_write | "read-modify-write"
  multi_byte_read   | "multi-byte read"
  multi_byte_write  | "multi-byte write"
}

// An access to a variable, and the handlers that make it.
pub data Use { access: Access, handlers: Lines }

// A write spoils any sequence. A read only matters if it can see a value that's half written.
pub fn competes(access: Access, kind: Kind, element: Element) -> Bool {
  access.element().may_be(element)
    and (access.writes or (access.reads and kind is :multi_byte_write))
}

// Takes the uses of the sequence's variable.
pub fn competitors(uses: [Use], kind: Kind, element: Element) -> Lines {
  var lines = u8(0)
  for use in uses {
    if competes(use.access, kind, element) { lines |= use.handlers }
  }

  lines
}
