// Words one variable's races. A report can be megabytes long, so only names are built as Texts.
import ../code/accesses { VariableId }
import ../code/firmware { Firmware }
import ../code/flow { Flow }
import ../code/listing { Run }
import ../inputs/isa { Address, Lines }
import ../inputs/labels { Labels }
import ../inputs/variables { Variable }
import ../races/checker { Checker }
import ../races/races { Race, Threat }

// The names of each set of handlers, as in "timer and uart".
pub type Names { text: List<u8> = [], ends: List<u32> = [0] }

pub fn Names.of(flow: Flow) -> Names {
  var names = Names {}
  for lines in 0..256 {
    start = names.text.size
    for runner in flow.runners {
      if not isa.includes(u8(lines), runner.line else continue) { continue }
      if names.text.size > start { names.text.extend(" and ") }
      names.text.extend(runner.name)
    }

    names.ends.push(u32(names.text.size))
  }

  names
}

fn Names.of_lines(self, lines: Lines) -> [u8] { @text[@ends[lines]..@ends[Int(lines) + 1]] }

const hex_digits = List.filled_by(256, byte => byte.hex(2).bytes.load_le16(0))

inline fn add_address(edit out: List<u8>, address: Address) {
  out.extend("0x")
  out.put_le32(u32(hex_digits[address / 256]) | (u32(hex_digits[address % 256]) << 16))
}

inline fn add_number(edit out: List<u8>, number: Int) {
  if 0 <= number < 10 { out.push(u8('0' + number)) } else { out.extend_number(number, 10) }
}

fn add_count(edit out: List<u8>, count: Int, noun: Str) {
  if count < 1000 { add_number(edit out, count) } else { out.extend(count.with_commas()) }
  out.push(' ')
  out.extend(noun)
  if count != 1 { out.push('s') }
}

// Writes runs of instructions as the addresses of their first and last, and joins any that touch.
pub fn add_runs(edit out: List<u8>, flow: Flow, runs: [Run]) {
  var start = 0
  for index, run in runs {
    if runs.get(index + 1) is some(next) and next.first == flow.end_of(run.last) { continue }
    if start > 0 { out.extend(", ") }
    add_address(edit out, runs[start].first)
    if run.last != runs[start].first {
      out.push('-')
      add_address(edit out, run.last)
    }

    start = index + 1
  }
}

type Wording {
  firmware: read Firmware,
  names: read Names,
  labels: read Labels,
  variable: Variable,
  name: Text,
}

// The instructions in a list of competing accesses are padded to this width.
const listing_width = 36

// Writes what the checker has just found, and returns the number of races.
pub fn add_finding(
  edit out: List<u8>,
  firmware: Firmware,
  names: Names,
  labels: Labels,
  id: VariableId,
  edit checker: Checker,
) -> Int {
  variable = firmware.accesses.variables[id]
  wording = Wording { firmware, names, labels, variable, name: firmware.map.name(variable) }
  wording.add_heading(edit out)
  if checker.was_rough() {
    out.extend("  followed roughly, so a race may be false or its stretch too long\n")
  }

  out.extend("  competing accesses\n")
  for competitor in checker.competitors {
    out.extend("    ")
    end = out.size + listing_width
    wording.add_instruction(edit out, competitor.address)
    out.grow_to(end, ' ')
    out.extend("  by ")
    out.extend(names.of_lines(competitor.handlers))
    out.push('\n')
  }

  var count = 0
  checker.each_race(firmware, race => {
    wording.add_race(edit out, race)
    count += 1
  })

  out.push('\n')
  count
}

fn Wording.add_heading(self, edit out: List<u8>) {
  out.extend(@name)
  out.extend(" (")
  if @variable.count > 1 {
    add_count(edit out, @variable.count, "element")
    out.extend(" of ")
  }

  add_count(edit out, @variable.size, "byte")
  out.extend(" at ")
  add_address(edit out, @variable.address)
  out.extend(")\n")
}

fn Wording.add_race(self, edit out: List<u8>, race: Race) {
  for index, kind in race.kinds {
    if index == 0 { out.extend("  ") } else { out.extend(" and ") }
    out.extend(kind.title)
  }

  if race.routines.size > 1 {
    out.extend(" in the routines at ")
  } else {
    out.extend(" in the routine at ")
  }

  for index, routine in race.routines {
    if index > 0 { out.extend(" and ") }
    @add_named_address(edit out, routine)
  }

  for end in race.ends {
    out.extend("\n    ")
    @add_instruction(edit out, end)
  }

  for threat in race.threats { @add_threat(edit out, threat) }
  @add_advice(edit out, race)
}

fn Wording.add_named_address(self, edit out: List<u8>, address: Address) {
  add_address(edit out, address)
  name = @labels.name_of(address) else return
  out.extend(" (")
  out.extend(name)
  out.push(')')
}

fn Wording.add_threat(self, edit out: List<u8>, threat: Threat) {
  out.extend("\n    ")
  out.extend(@names.of_lines(threat.handlers))
  out.extend(" can cut into ")
  out.extend(@firmware.flow.runners[threat.runner].name)
  others = threat.guard & ~threat.handlers
  if others != 0 {
    out.extend(", let in by ")
    out.extend(@names.of_lines(others))
  }

  if threat.call is some(call) {
    out.extend(", as in the call at ")
    @add_named_address(edit out, call)
  }
}

fn Wording.add_advice(self, edit out: List<u8>, race: Race) {
  out.extend("\n    protect ")
  add_runs(edit out, @firmware.flow, race.runs)
  out.extend(" (")
  add_count(edit out, race.runs.sum(run => @firmware.listing.length(run)), "instruction")
  out.extend(") with di 0x")
  out.put_le16(hex_digits[race.guard])
  if not race.reopeners.is_empty() {
    out.extend("\n    and take care, since that may be undone at ")
    add_runs(edit out, @firmware.flow, race.reopeners)
  }

  out.push('\n')
}

// Writes a call, or an access to the variable, as the assembler reads it. The tests compare this
// with plain/disassembly.tests.
fn Wording.add_instruction(self, edit out: List<u8>, address: Address) {
  word = @firmware.flow.word_at(address)
  add_address(edit out, address)
  if word.is_call() {
    out.extend("  call ")
    return add_address(edit out, word.address())
  }

  is_store = not word.form().reads
  if is_store {
    out.extend("  st [")
  } else if word.form().writes {
    out.extend(
      if @firmware.flow.instruction_at(address) is :increment(_) { "  inc [" } else { "  dec [" }
    )
  } else {
    out.extend("  ld r")
    add_number(edit out, word.register())
    out.extend(", [")
  }

  out.extend(@name)
  if word.address() > @variable.address {
    out.push('+')
    add_number(edit out, word.address() - @variable.address)
  }

  if word.index() is some(index) {
    out.extend("+r")
    add_number(edit out, index)
  }

  if not is_store { return out.push(']') }
  out.extend("], r")
  add_number(edit out, word.register())
}
