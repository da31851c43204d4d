// All that's known about an image before its sequences are looked for.
import ./accesses { Accesses }
import ./enables { Enables }
import ./flow { Flow }
import ./footprints { Footprints }
import ./loops { Loops }
import ./meetings { Meetings }
import /src/priorities { Handler }
import ./registers { Holders, Survey }
import /src/variables { VariableMap }

pub data Firmware {
  map: VariableMap,
  observers: List<Handler>,
  flow: Flow,
  loops: Loops,
  accesses: Accesses,
  footprints: Footprints,
  survey: Survey,
  overwritten: List<Holders>,  // for each routine
  meetings: Meetings,
  enables: Enables,
}

pub fn analyze(image: [u8], take map: VariableMap, handlers: [Handler]) -> Firmware {
  code = flow.follow(image, handlers)
  touched = accesses.collect(code, map)
  footprints = Footprints.of(code, touched)
  enabled = enables.analyze(code, handlers)
  loops = Loops.of(code)
  overwritten = meetings.overwritten_by_routines(code)
  met = meetings.of_branches(code, loops, overwritten)
  survey = Survey.of(code, touched, met)
  observers = handlers.filter(handler => handler.is_observer)
  Firmware {
    map,
    observers,
    flow: code,
    loops,
    accesses: touched,
    footprints,
    survey,
    overwritten,
    meetings: met,
    enables: enabled,
  }
}
