// Which variables each routine touches, itself or through its calls. A search steps over a call
// whose subroutine leaves its variable alone, and so visits only a small part of most images.
import graph { Graph }
import /src/inputs/isa { Address }
import ./accesses { Accesses }
import ./flow { Flow, RoutineId }

pub type Footprints {
  numbers: Map<Address, Int>,  // The variables that the code touches are numbered from 0.
  blocks: List<List<u64>>,     // Each block has a word for each routine, and covers 64 variables.
}

pub fn Footprints.of(flow: Flow, accesses: Accesses) -> Footprints {
  var numbers = Map<Address, Int>(), direct = List<List<u64>>()
  for variable, sites in accesses.by_variable {
    number = numbers.size
    numbers[variable.address] = number
    if number % 64 == 0 { direct.push(List.filled(flow.routines.size, u64(0))) }
    for site in sites {
      direct[number / 64][Int(flow.points[site.point].routine)] |= u64(1) << (number % 64)
    }
  }

  calls = Graph.of(flow.routines, (edit edges, routine) => {
    for id in routine.points {
      if flow.points[id].callee is some(callee) { edges.add(Int(callee)) }
    }
  })

  cycles = calls.strongly_connected_components()
  Footprints { numbers, blocks: direct.map(block => calls.gather_bits(cycles, block)) }
}

pub fn Footprints.touches(self, routine: RoutineId, variable: Address) -> Bool {
  number = @numbers.get(variable) else return false
  (@blocks[number / 64][Int(routine)] >> (number % 64)) & 1 == 1
}
