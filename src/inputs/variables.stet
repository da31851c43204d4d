// The variable map, which says which bytes of data memory belong together.
import ./isa { Address }
import ./syntax

const memory_size = 0x10000

pub type Length = Int where 1 <= it <= memory_size

// An array of `count` elements, each of `size` bytes. A plain variable has one element.
pub data Variable { address: Address, size: Length, count: Length }

pub fn Variable.end(self) -> Int { @address + @size * @count }

pub fn Variable.holds(self, address: Address) -> Bool { @address <= address < @end() }

pub type VariableMap {
  pub readonly by_address: List<Variable>,
  names: Map<Address, Text>,
  addresses: Map<Text, Address>,
}
  // The variables are in order, and no byte is in two of them.
  claim every i in 0..@by_address.size {
    every j in i + 1..@by_address.size { @by_address[i].end() <= @by_address[j].address }
  }

// Each line is NAME ADDRESS SIZE, with a COUNT after it for an array.
pub fn parse(text: Str) -> VariableMap {
  var map = VariableMap { by_address: [], names: Map(), addresses: Map() }
  var listed = List<(Variable, Text, syntax.Row)>()
  for row in syntax.rows(text) {
    (name, variable) = parse_row(row)
    if map.addresses.has(name) { fail row.problem("{name} is listed twice") }
    map.addresses[name] = variable.address
    listed.push((variable, name, row))
  }

  listed.sort_by(((variable, _, _)) => variable.address)
  for at, (variable, name, row) in listed {
    invariant if at > 0 { map.by_address[at - 1] == listed[at - 1].0 }

    if map.by_address.last() is some(previous) and previous.holds(variable.address) {
      fail row.problem("{name} overlaps {map.name(previous)}")
    }

    map.by_address.push(variable)
    map.names[variable.address] = name
  }

  map
}

fn parse_row(row: syntax.Row) -> (Text, Variable) {
  words = row.text.words().list()
  if words.size is not 3 | 4 { fail row.problem("expected NAME ADDRESS SIZE [COUNT]") }
  name = row.name(words[0])
  variable = Variable {
    address: u16(row.number(words[1], "an address", 0, memory_size - 1)),
    size: row.number(words[2], "a size", 1, memory_size),
    count: if words.size == 4 { row.number(words[3], "a count", 1, memory_size) } else { 1 },
  }

  if variable.end() > memory_size { fail row.problem("{name} runs past the end of memory") }
  (name, variable)
}

pub fn VariableMap.listed_at(self, address: Address) -> Variable? {
  claim (result is none) == not @by_address.any(variable => variable.holds(address))
  claim every variable in @by_address {
    if variable.holds(address) { result == variable }
  }

  after = @by_address.partition_point(variable => variable.address <= address)
  variable = try @by_address.get(after - 1)
  if variable.holds(address) { variable } else { none }
}

// A byte that the map leaves out is a variable by itself, so its races are still found.
pub fn VariableMap.at(self, address: Address) -> Variable {
  claim result.holds(address)
  claim every variable in @by_address {
    if variable.holds(address) { result == variable }
  }

  @listed_at(address) else Variable { address, size: 1, count: 1 }
}

pub fn VariableMap.address_of(self, name: Str) -> Address? { @addresses.get(name) }

pub fn VariableMap.name(self, variable: Variable) -> Text {
  @names.get(variable.address) else isa.address_text(variable.address)
}
