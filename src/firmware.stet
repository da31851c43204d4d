// All that's known about an image before its sequences are looked for.
import ./accesses { Accesses }
import ./bursts { Inlets }
import ./calm
import ./enables { Enables }
import ./flow { Flow }
import ./footprints { Footprints }
import ./isa { Lines }
import ./listing { Listing }
import ./loops { Loops }
import ./meetings { Meetings }
import ./priorities { Handler }
import ./registers { Survey }
import ./shortcuts { Shortcuts }
import ./threats { Openers }
import ./variables { VariableMap }

pub data Firmware {
  map: VariableMap,
  observers: Lines,
  flow: Flow,
  loops: Loops,
  shortcuts: Shortcuts,
  accesses: Accesses,
  footprints: Footprints,
  survey: Survey,
  meetings: Meetings,
  enables: Enables,
  is_calm: List<Bool>,  // for each routine
  openers: Openers,
  inlets: Inlets,
  listing: Listing,
}

pub fn analyze(image: [u8], take map: VariableMap, handlers: [Handler]) -> Firmware {
  proved require priorities.are_in_order(handlers)

  code = flow.follow(image, handlers)
  touched = accesses.collect(code, map)
  footprints = Footprints.of(code, touched)
  survey = Survey.of(code)
  enabled = enables.analyze(code, handlers)
  loops = Loops.of(code)
  meetings = Meetings.of(code, loops, survey)
  shortcuts = Shortcuts.of(code, loops)
  openers = Openers.of(code, enabled)
  inlets = Inlets.of(code)
  listing = Listing.of(code, enabled)
  Firmware {
    map,
    observers: priorities.observers(handlers),
    flow: code,
    loops,
    shortcuts,
    accesses: touched,
    footprints,
    survey,
    meetings,
    enables: enabled,
    is_calm: calm.routines_in(code),
    openers,
    inlets,
    listing,
  }
}
