// Which variables each routine touches, itself or through its calls. A search steps over a call
// whose subroutine leaves its variable alone, and so visits only a small part of most images.
import ./accesses { Accesses, VariableId }
import ./flow { Flow, RoutineId }

// Each column has a word for each routine, and covers 64 variables.
pub type Footprints { columns: List<List<u64>> }

pub fn Footprints.of(flow: Flow, accesses: Accesses) -> Footprints {
  columns = List.filled_by(accesses.variables.size.ceil_div(64), column => {
    var direct = List.filled(flow.routines.size, u64(0))
    for id in 64 * column..min(64 * column + 64, accesses.variables.size) {
      for point in accesses.points_of(u16(id)) {
        direct[flow.routine_of(point)] |= u64(1) << (id % 64)
      }
    }

    flow.callees.gather_bits(flow.cycles, direct)
  })

  Footprints { columns }
}

pub fn Footprints.touches(self, routine: RoutineId, variable: VariableId) -> Bool {
  (@columns[variable / 64][routine] >> (variable % 64)) & 1 == 1
}
