// A value that's followed from a load towards its write-back, and how it's packed in a fact.
//
// The low half of the fact is the holder, which says where the value is now:
//
//   below in_choice      in registers or flags, with a bit for each as in registers.Holders
//   in_choice + meeting  in the choice of way, from a branch that tested it to where the ways meet
//   in_memory + address  in that byte
//   any_byte             in any byte of its variable, since the store was indexed
//   some_byte            in a rough search, in a byte that only an indexed load can see
//
// The high half is the one variable that it has been parked in, even if it has since been loaded:
//
//   below not_parked     the variable with that number
//   not_parked           none yet
//   any_variable         in a rough search, no particular one
//
// So facts sort by their variables, and then by their addresses.
import ../code/accesses { VariableId }
import ../code/meetings { MeetingId }
import ../inputs/isa { Address, Word }
import ../search/places { Fact }

pub type Holder = u32

const in_choice: Holder = 1 << 30
const in_memory: Holder = 1 << 31
pub const any_byte: Holder = in_memory + u32(Address.max_value()) + 1
pub const some_byte: Holder = any_byte + 1

const not_parked = u32(VariableId.max_value()) + 1
const any_variable = not_parked + 1

pub data Value { holder: Holder, parked_in: u32 = not_parked }

// This stands for all the places that a rough search has no room for.
pub const adrift = Value { holder: any_byte, parked_in: any_variable }

pub fn Value.fact(self) -> Fact { (u64(@parked_in) << 32) | @holder }

pub fn Value.of(fact: Fact) -> Value {
  Value { holder: u32.wrap(fact), parked_in: u32(fact >> 32) }
}

pub fn Value.is_in_register(self) -> Bool { @holder < in_choice }

pub fn Value.is_in_memory(self) -> Bool { @holder >= in_memory }

pub fn Value.awaiting(self, meeting: MeetingId) -> Value {
  Value { ..self, holder: in_choice | meeting }
}

pub fn Value.awaited(self) -> MeetingId? {
  if in_choice <= @holder < in_memory { @holder - in_choice } else { none }
}

pub fn Value.has_been_parked(self) -> Bool { @parked_in != not_parked }

// This is only for a value that has been parked, and isn't adrift.
pub fn Value.variable(self) -> VariableId { u16(@parked_in) }

// A value is followed through one variable, and no further.
pub fn Value.can_be_parked_in(self, variable: VariableId) -> Bool {
  @parked_in == not_parked or @parked_in == variable
}

pub fn Value.is_surely_in(self, place: Holder) -> Bool { place != any_byte and place == @holder }

pub fn Value.may_be_in(self, place: Holder) -> Bool {
  place == @holder or place == any_byte or @holder == any_byte
}

// Returns the place that a load or a store touches.
pub fn holder_at(word: Word) -> Holder {
  if word.is_indexed() { any_byte } else { in_memory | word.address() }
}

test "no address, meeting or variable is taken for anything else" (number: u16) {
  parked = Value { holder: in_memory | number, parked_in: number }
  expect Value.of(parked.fact()) == parked and parked.variable() == number
  expect parked.is_in_memory() and parked.holder < min(any_byte, some_byte)
  expect parked.has_been_parked() and not adrift.can_be_parked_in(number)

  waiting = parked.awaiting(number)
  expect waiting.awaited() == u32(number) and parked.awaited() is none
  expect not waiting.is_in_register() and not waiting.is_in_memory()
}
