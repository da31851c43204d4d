// Says what each instruction touches in data memory, and which handlers can run it.
import graph
import /src/inputs/isa { Address, Instruction, Line, Lines, Operand, Register }
import /src/inputs/variables { Variable, VariableMap }
import ./flow { BadFirmware, Flow, PointId, RoutineId }

// An element of an array, counted on from `number` by the index register if there is one.
pub data Element { number: Int, index: Register? }

// Registers' values aren't tracked, so an indexed element could be any of its variable's.
pub fn Element.may_be(self, other: Element) -> Bool {
  @index is not none or other.index is not none or @number == other.number
}

pub data Access { variable: Variable, operand: Operand, reads: Bool, writes: Bool }

fn Access.offset(self) -> Int { @operand.address - @variable.address }

pub fn Access.element(self) -> Element {
  Element { number: @offset() / @variable.size, index: @operand.index }
}

// Returns the byte's position in its element, if any index is a whole number of elements.
pub fn Access.byte(self) -> Int { @offset() % @variable.size }

fn access_of(instruction: Instruction, map: VariableMap) -> Access? {
  (operand, reads, writes) = match instruction {
    :load(_, source) => (source, true, false)
    :store(target, _) => (target, false, true)
    :increment(address) | :decrement(address) => (Operand { address }, true, true)
    :nop | :ret | :save | :restore | :enable(_) | :disable(_) => return none
    :call(_) | :jump(_, _) | :compute(_, _, _) => return none
  }

  Access { variable: map.at(operand.address), operand, reads, writes }
}

// An access, and the point that makes it.
pub data Site { point: PointId, access: Access }

pub type Accesses {
  pub readonly at: SideTable<PointId, Access?>,

  // The variables, and each one's sites, are in the order of their addresses.
  pub readonly by_variable: Map<Variable, List<Site>>,

  // The handlers that run each point, themselves or through their calls.
  pub readonly handlers: SideTable<PointId, Lines>,
}

pub fn collect(flow: Flow, map: VariableMap) -> Accesses {
  var at = SideTable<PointId, Access?>.filled(flow.points, none), sites = List<Site>()
  for id: PointId, point in flow.points {
    access = access_of(point.instruction, map) else continue
    if access.operand.index is not none and map.listed_at(access.operand.address) is none {
      fail BadFirmware {
        message: "{isa.address_text(point.address)} indexes {map.name(access.variable)}, "
          + "which isn't in the map, so there's no telling what it touches",
      }
    }

    for next in map.by_address {
      is_just_before = next.address == Int(access.operand.address) + 1
      if access.operand.index is not none and is_just_before and next.end() - next.address > 1 {
        fail BadFirmware {
          message: "{isa.address_text(point.address)} indexes {isa.address_text(next.address - 1)}, "
            + "which is in {map.name(access.variable)} but just before {map.name(next)}, "
            + "so there's no telling which it touches",
        }
      }
    }

    at[id] = access
    sites.push(Site { point: id, access })
  }

  sites.sort_by(site => (site.access.variable.address, flow.points[site.point].address))
  var by_variable = Map<Variable, List<Site>>()
  for site in sites {
    by_variable.get_or_insert(site.access.variable, []).push(site)
  }

  Accesses { at, by_variable, handlers: handlers_of_points(flow) }
}

fn handlers_of_points(flow: Flow) -> SideTable<PointId, Lines> {
  var handlers = SideTable<PointId, Lines>.filled(flow.points, 0)
  for runner in flow.runners {
    line = runner.line else continue
    routines = graph.reachable<RoutineId>([runner.routine], routine => {
      flow.routines[routine].points.filter_map(id => flow.points[id].callee)
    })

    for routine in routines {
      for id in flow.routines[routine].points { handlers[id] |= isa.only(line) }
    }
  }

  handlers
}

pub fn Accesses.is_of(self, point: PointId, variable: Address) -> Bool {
  @at[point] is some(access) and access.variable.address == variable
}

// Returns the variables in which this line's handler makes an access that passes the test.
pub fn Accesses.touched_by(self, line: Line, is_wanted: fn(Access) -> Bool) -> List<Variable> {
  @by_variable.filter_map((variable, sites) => {
    is_touched = sites.any(site => {
      isa.includes(@handlers[site.point], line) and is_wanted(site.access)
    })

    if is_touched { variable } else { none }
  })
}
