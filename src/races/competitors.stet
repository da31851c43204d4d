// Lists the accesses that compete with a variable's sequences, by handlers that can cut into them.
import ../code/accesses { Element, Subject }
import ../inputs/isa { Address, Lines }
import ./conflicts { Kind }
import ./sequences { Sequences }

pub data Competitor { address: Address, handlers: Lines }

// Replaces those in `listed`, and keeps them in the order of their addresses.
pub fn list(subject: Subject, observers: Lines, found: Sequences, edit listed: List<Competitor>) {
  var cutting_in = List<(Kind, Element, Lines)>()
  for id, sequence in found.all {
    if not sequence.is_kept { continue }
    element = found.stretches().all[id].element
    is_listed =
      cutting_in.last() is some((kind, last, _)) and kind == sequence.kind and last == element
    if not is_listed { cutting_in.push((sequence.kind, element, 0)) }
    cutting_in[cutting_in.size - 1].2 |= sequence.threats.handlers.in_any()
  }

  listed.clear()
  for site in subject.sites {
    if site.handlers == 0 { continue }
    var handlers = u8(0)
    for (kind, element, lines) in cutting_in {
      handlers |= lines & conflicts.competing(site, observers, kind, element)
    }

    if handlers == 0 { continue }
    if edit listed.last() is some(last) and last.address == site.address {
      last.handlers |= handlers
    } else {
      listed.push(Competitor { address: site.address, handlers })
    }
  }
}
