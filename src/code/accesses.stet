// Says what each instruction touches in data memory, and which handlers can run it.
import ../inputs/isa { Address, Lines, Register, Word }
import ../inputs/variables { Variable, VariableMap }
import ../sets/marks { Marks, Ranking }
import ./flow { BadFirmware, Flow, PointId }

// An element of an array, counted on from `number` by the index register if there is one.
pub data Element { number: u16, index: Register? }

// Registers' values aren't tracked, so an indexed element could be any of its variable's.
pub fn Element.may_be(self, other: Element) -> Bool {
  @index is not none or other.index is not none or @number == other.number
}

// `byte` is the position in the element, if any index is a whole number of elements.
pub data Access { element: Element, byte: u16, reads: Bool, writes: Bool }

fn access_of(word: Word, variable: Variable) -> Access {
  require variable.holds(word.address())
  claim word.address() == variable.address + result.element.number * variable.size + result.byte
  claim result.byte < variable.size and result.element.number < variable.count
  claim result.element.index == word.index()
  claim result.reads == word.form().reads and result.writes == word.form().writes

  offset = u32(word.address() - variable.address)
  size = u32(variable.size)
  Access {
    element: Element { number: u16(offset / size), index: word.index() },
    byte: u16(offset % size),
    reads: word.form().reads,
    writes: word.form().writes,
  }
}

spec fn is_in_element(word: Word, variable: Variable, number: Int) -> Bool {
  0 <= word.address() - variable.address - number * variable.size < variable.size
}

// Two accesses are told apart just if their addresses are fixed, and lie in different elements.
pub proof fn elements_are_told_apart(variable: Variable, a: Word, b: Word, number: u16) {
  require variable.holds(a.address()), variable.holds(b.address())
  require is_in_element(a, variable, number)

  claim access_of(a, variable).element.may_be(access_of(b, variable).element)
    == (a.is_indexed() or b.is_indexed() or is_in_element(b, variable, number))
}

// An access, the point that makes it, and the handlers that run that point.
pub data Site { point: PointId, address: Address, access: Access, handlers: Lines }

// The variables that the code touches are numbered in the order of their addresses.
pub type VariableId = u16

pub type Accesses {
  pub readonly variables: List<Variable> = [],

  // Sites are numbered in the order of their variables, and then of their points.
  first_sites: List<u32> = [],  // There's one for each variable, and then the count of sites.
  points: List<PointId> = [],
  owners: List<VariableId> = [],
  site_at: List<u32>,  // A point that makes no access has the count of sites.

  handlers: List<u64>,  // the lines whose handlers run each routine, themselves or by their calls
}

pub fn collect(flow: Flow, map: VariableMap) -> Accesses {
  check_indexes(flow, map)
  Census { variables, counts, entries } = take_census(flow, map)
  var accesses = Accesses { site_at: entries, handlers: handlers_of_routines(flow) }

  var next_sites = List.filled(counts.size, u32(0))
  for index in variables.sorted_indexes((a, b) => a.address < b.address) {
    if counts[index + 1] == 0 { continue }
    next_sites[index + 1] = u32(accesses.owners.size)
    accesses.first_sites.push(u32(accesses.owners.size))
    accesses.owners.grow_by(counts[index + 1], u16(accesses.variables.size))
    accesses.variables.push(variables[index])
  }

  site_count = u32(accesses.owners.size)
  next_sites[0] = site_count
  accesses.first_sites.push(site_count)
  accesses.points = List.filled(site_count + 1, u32(0))
  for point, edit entry in accesses.site_at {
    site = next_sites[entry]
    next_sites[entry] = site + u32(Int(entry != 0))
    accesses.points[site] = u32(point)
    entry = site
  }

  if not flow.is_tidy { accesses.sort_sites(flow) }
  accesses
}

fn check_indexes(flow: Flow, map: VariableMap) {
  for address in flow.indexed {
    target = flow.word_at(address).address()
    doubt = doubt_about_index(map, target) else continue
    fail BadFirmware {
      message: "{isa.address_text(address)} indexes {isa.address_text(target)}, which {doubt}",
    }
  }
}

fn doubt_about_index(map: VariableMap, target: Address) -> Text? {
  own = map.listed_at(target) else return "isn't in the map, so there's no telling what it touches"

  // A compiler may turn buffer[i-1] into an index from the byte before the buffer.
  next = try map.listed_at(try u16.of(Int(target) + 1))
  if next == own or next.size * next.count == 1 { return none }
  "is in {map.name(own)} but just before {map.name(next)}, so there's no telling which it touches"
}

// Each point's entry is one more than its variable's position, or 0 if it makes no access.
data Census { variables: List<Variable>, counts: List<u32>, entries: List<u32> }

fn take_census(flow: Flow, map: VariableMap) -> Census {
  var variables = copy map.by_address, unlisted = Map<Address, Int>()
  var starts = Marks(0x10000), ends: List<u32> = [0]
  for variable in variables {
    starts.add(variable.address)
    ends.push(u32(variable.end()))
  }

  listed = Ranking.of(starts)
  var counts = List.filled(ends.size, u32(0)), entries = List.filled(flow.points.size, u32(0))
  for id, point in flow.points {
    // Whether an instruction is an access can't be predicted, so there's no branch on that alone.
    word = flow.word_at(point.address)
    is_access = word.form().reads | word.form().writes
    var entry = listed.below(u32(word.address()) + 1) * Int(is_access)
    if is_access & (word.address() >= ends[entry]) {
      entry = unlisted.get_or_insert(word.address(), counts.size)
      if entry == counts.size {
        variables.push(map.at(word.address()))
        counts.push(0)
      }
    }

    counts[entry] += 1
    entries[id] = u32(entry)
  }

  Census { variables, counts, entries }
}

fn Accesses.sort_sites(edit self, flow: Flow) {
  for id in 0..@variables.size {
    (first, end) = (@first_sites[id], @first_sites[id + 1])
    @points[first..end].sort_by_int(point => flow.order_of(point))
    for site in first..end { @site_at[@points[site]] = site }
  }
}

fn handlers_of_routines(flow: Flow) -> List<u64> {
  var own = List.filled(flow.routines.size, u64(0))
  for runner in flow.runners {
    if runner.line is some(line) { own[runner.routine] |= isa.only(line) }
  }

  flow.callers.gather_bits(flow.callers.strongly_connected_components(), own)
}

pub fn Accesses.points_of(self, variable: VariableId) -> [PointId] {
  @points[@first_sites[variable]..@first_sites[variable + 1]]
}

// Returns a variable's number, if the code touches it.
pub fn Accesses.id_of(self, variable: Variable) -> VariableId? {
  id = @variables.partition_point(other => other.address < variable.address)
  if @variables.get(id) == variable { u16(id) } else { none }
}

// Returns the variable that an access is to.
pub fn Accesses.variable_at(self, point: PointId) -> VariableId { @owners[@site_at[point]] }

// Returns a point's position among a variable's sites, if it's one of them.
pub fn Accesses.position(self, point: PointId, variable: VariableId) -> u32? {
  site = @site_at[point]
  first = @first_sites[variable]
  if (first <= site) & (site < @first_sites[variable + 1]) { site - first } else { none }
}

pub fn Accesses.is_of(self, point: PointId, variable: VariableId) -> Bool {
  @position(point, variable) is not none
}

// A variable, and its sites in the order of their addresses.
pub data Subject { id: VariableId, variable: Variable, sites: List<Site> }

pub fn Accesses.subject(self, flow: Flow, id: VariableId) -> Subject {
  variable = @variables[id]
  sites = @points_of(id).map(point => Site {
    point,
    address: flow.address(point),
    access: access_of(flow.word(point), variable),
    handlers: u8(@handlers[flow.routine_of(point)]),
  })

  Subject { id, variable, sites }
}

pub fn Accesses.subjects(self, flow: Flow) -> List<Subject> {
  List.filled_by(@variables.size, id => @subject(flow, u16(id)))
}
