// All that's known about an image before its sequences are looked for.
part views

import ../inputs/isa { Lines }
import ../inputs/priorities { Handler }
import ../inputs/variables { VariableMap }
import ../interrupts/calm
import ../interrupts/enables { Enables }
import ../interrupts/outlines { Lanes }
import ../interrupts/threats { Openers }
import ../multibyte/bursts { Inlets }
import ./accesses { Accesses, Subject }
import ./flow { Flow, PointId, RoutineId }
import ./footprints { Footprints }
import ./listing { Listing }
import ./loops { Loops }
import ./meetings { Meetings }
import ./registers { Survey }
import ./shortcuts { Shortcuts }

pub data Firmware {
  map: VariableMap,
  observers: Lines,
  flow: Flow,
  loops: Loops,
  shortcuts: Shortcuts,
  accesses: Accesses,
  footprints: Footprints,
  survey: Survey,
  meetings: Meetings,
  enables: Enables,
  is_calm: List<Bool>,  // for each routine
  openers: Openers,
  inlets: Inlets,
  listing: Listing,
  lanes: Lanes = Lanes.all(0xff),  // the runners whose sequences are looked for
  views: List<View> = [],          // Sequences are looked for in each of these.
}

pub fn analyze(image: [u8], take map: VariableMap, handlers: [Handler]) -> Firmware {
  proved require priorities.are_in_order(handlers)

  code = flow.follow(image, handlers)
  touched = accesses.collect(code, map)
  enabled = enables.analyze(code, handlers)
  openers = Openers.of(code, enabled)
  var whole = put_together(code, map, touched, enabled, openers, priorities.observers(handlers))
  whole.views = views_of(whole, image, handlers)
  whole
}

fn put_together(
  take code: Flow,
  take map: VariableMap,
  take touched: Accesses,
  take enabled: Enables,
  openers: Openers,
  observers: Lines,
) -> Firmware {
  footprints = Footprints.of(code, touched)
  survey = Survey.of(code)
  loops = Loops.of(code)
  meetings = Meetings.of(code, loops, survey)
  shortcuts = Shortcuts.of(code, loops)
  inlets = Inlets.of(code)
  listing = Listing.of(code, enabled)
  Firmware {
    map,
    observers,
    flow: code,
    loops,
    shortcuts,
    accesses: touched,
    footprints,
    survey,
    meetings,
    enables: enabled,
    is_calm: calm.routines_in(code),
    openers,
    inlets,
    listing,
  }
}
