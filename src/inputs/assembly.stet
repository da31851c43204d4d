// Turns assembly source into an image, and lists its labels.
import ./isa { Address, Condition, Instruction, Operand, Operation, Register, Source }
import ./syntax { Row }
import ./variables { VariableMap }

pub fn assemble(source: Str, map: VariableMap) -> List<u8> { image_and_labels(source, map).0 }

// Has a line NAME ADDRESS for each label, in the order of the source.
pub fn labels_text(source: Str, map: VariableMap) -> Text {
  (_, labels) = image_and_labels(source, map)
  labels.map((name, address) => "{name} {isa.address_text(address)}\n").join("")
}

// The labels `reset` and `irq0` to `irq7` fill the vector table.
fn image_and_labels(source: Str, map: VariableMap) -> (List<u8>, Map<Text, Address>) {
  // No instruction's size depends on a label, so a first pass can place them all.
  var labels = Map<Text, Address>(), statements = List<Row>(), size = isa.vector_table_size
  for row in syntax.rows(source) {
    (before, after) = row.text.cut(':')
    statement = Row { ..row, text: (after else before).trim() }
    if size == isa.max_image_size { fail too_large(row) }
    if after is not none {
      label = row.name(before)
      if labels.has(label) { fail row.problem("{label} is defined twice") }
      labels[label] = u16(size)
    }

    if statement.text.is_empty() { continue }
    size += parse_instruction(statement, map, _ => 0).size()
    if size > isa.max_image_size { fail too_large(row) }
    statements.push(statement)
  }

  var image = List<u8>()
  image.put_le16(labels.get("reset")
    else fail syntax.BadLine { line_number: 1, message: "there's no label called reset" })
  for line in 0..isa.line_count { image.put_le16(labels.get("irq{line}") else 0) }
  for row in statements {
    image.append(isa.encode(parse_instruction(row, map, label => labels.get(label))))
  }

  (image, labels)
}

fn too_large(row: Row) -> syntax.BadLine { row.problem("the code doesn't fit in 64 KiB") }

fn parse_instruction(row: Row, map: VariableMap, find_label: fn(Str) -> Address?) -> Instruction {
  mnemonic = row.text.words().first() else panic("a statement isn't blank")
  rest = row.text[mnemonic.size..].trim()
  parts = if rest.is_empty() { List<Str>() } else { rest.split(',').map(part => part.trim()) }

  if Condition.all.first_where(each => each.mnemonic == mnemonic) is some(condition) {
    return :jump(condition, parse_target(row, rest, find_label))
  }

  if Operation.all.first_where(each => each.mnemonic == mnemonic) is some(operation) {
    [target, source] = parts else fail row.problem("{mnemonic} takes a register and a source")
    return :compute(operation, parse_register(row, target), parse_source(row, source))
  }

  match (mnemonic, parts[..]) {
    ("nop", []) => :nop
    ("ret", []) => :ret
    ("save", []) => :save
    ("restore", []) => :restore
    ("ei", [lines]) => :enable(parse_byte(row, lines))
    ("di", [lines]) => :disable(parse_byte(row, lines))
    ("call", [target]) => :call(parse_target(row, target, find_label))
    ("inc", [place]) => :increment(parse_direct(row, place, map))
    ("dec", [place]) => :decrement(parse_direct(row, place, map))
    ("ld", [target, place]) => :load(parse_register(row, target), parse_operand(row, place, map))
    ("st", [place, source]) => :store(parse_operand(row, place, map), parse_register(row, source))
    else => fail row.problem("'{row.text}' isn't an instruction")
  }
}

fn parse_target(row: Row, word: Str, find_label: fn(Str) -> Address?) -> Address {
  if not syntax.is_name(word) { return u16(row.number(word, "an address", 0, 0xffff)) }
  find_label(word) else fail row.problem("there's no label called {word}")
}

fn parse_byte(row: Row, word: Str) -> u8 { u8(row.number(word, "a byte", 0, 255)) }

fn register_named(word: Str) -> Register? {
  Register.of(try (try word.strip_prefix("r")).parse_digits(10))
}

fn parse_register(row: Row, word: Str) -> Register {
  register_named(word) else fail row.problem("'{word}' isn't a register")
}

fn parse_source(row: Row, word: Str) -> Source {
  if word.starts_with("r") { return :register(parse_register(row, word)) }
  :constant(parse_byte(row, word))
}

// Reads a variable or an address, then any offsets and an index register, as in [samples+1+r2].
fn parse_operand(row: Row, text: Str, map: VariableMap) -> Operand {
  inside = text.strip_prefix("[")?.strip_suffix("]")
    else fail row.problem("'{text}' has to be in square brackets")
  var address = 0, index: Register? = none
  for position, part in inside.split('+').list() {
    term = part.trim()
    if position == 0 and syntax.is_name(term) {
      address = map.address_of(term) else fail row.problem("{term} isn't in the map")
    } else if index is none and term.starts_with("r") {
      index = parse_register(row, term)
    } else {
      address += row.number(term, "an address or offset", 0, 0xffff - address)
    }
  }

  Operand { address: u16(address), index }
}

fn parse_direct(row: Row, text: Str, map: VariableMap) -> Address {
  operand = parse_operand(row, text, map)
  if operand.index is not none { fail row.problem("only ld and st take an index register") }
  operand.address
}
