// All that's known about an image before its sequences are looked for.
import /src/inputs/isa { Line }
import /src/inputs/priorities { Handler }
import /src/inputs/variables { VariableMap }
import ./accesses { Accesses }
import ./enables { Enables }
import ./flow { Flow }
import ./footprints { Footprints }
import ./loops { Loops }
import ./meetings { Meetings }
import ./registers { Holders, Survey }

pub data Firmware {
  map: VariableMap,
  observers: List<Handler>,
  flow: Flow,
  loops: Loops,
  accesses: Accesses,
  footprints: Footprints,
  survey: Survey,
  overwritten: List<Holders>,  // for each routine
  meetings: Meetings,
  enables: Enables,

  // If there are observers, sequences are looked for in the other runners' code, and in each
  // observer's, as if the image had nothing else.
  views: List<Firmware> = [],
}

pub fn analyze(image: [u8], take map: VariableMap, handlers: [Handler]) -> Firmware {
  all: List<Line?> = [none, 0, 1, 2, 3, 4, 5, 6, 7]
  var whole = analyze_some(image, map, handlers, all)
  if whole.observers.is_empty() { return whole }
  others = all.filter(line => not whole.observers.any(observer => observer.line == line))
  whole.views.push(analyze_some(image, map, handlers, others))
  for runner in copy whole.flow.runners {
    if others.has(runner.line) { continue }
    whole.views.push(analyze_some(image, map, handlers, [runner.line]))
  }

  whole
}

fn analyze_some(
  image: [u8],
  take map: VariableMap,
  handlers: [Handler],
  lines: [Line?],
) -> Firmware {
  code = flow.follow(image, handlers, lines)
  touched = accesses.collect(code, map)
  footprints = Footprints.of(code, touched)
  enabled = enables.analyze(code, handlers)
  loops = Loops.of(code)
  overwritten = meetings.overwritten_by_routines(code)
  met = meetings.of_branches(code, loops, overwritten)
  survey = Survey.of(code, touched, met)
  observers = handlers.filter(handler => handler.is_observer)
  Firmware {
    map,
    observers,
    flow: code,
    loops,
    accesses: touched,
    footprints,
    survey,
    overwritten,
    meetings: met,
    enables: enabled,
  }
}
