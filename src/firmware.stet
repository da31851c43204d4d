// All that's known about an image before its sequences are looked for.
import ./accesses { Accesses }
import ./enables { Enables }
import ./flow { Flow }
import ./footprints { Footprints }
import ./priorities { Handler }
import ./variables { VariableMap }

pub data Firmware {
  map: VariableMap,
  flow: Flow,
  accesses: Accesses,
  footprints: Footprints,
  enables: Enables,
}

pub fn analyze(image: [u8], take map: VariableMap, handlers: [Handler]) -> Firmware {
  code = flow.follow(image, handlers)
  touched = accesses.collect(code, map)
  footprints = Footprints.of(code, touched)
  enabled = enables.analyze(code, handlers)
  Firmware { map, flow: code, accesses: touched, footprints, enables: enabled }
}
