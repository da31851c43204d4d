// Chooses which lines have handlers in random firmware, and their priorities.
import random { Rng }
import ../inputs/isa
import ../inputs/priorities { Handler }

// The handlers are in the order of their lines. The lines in one bank are switched together.
pub data Wiring { handlers: List<Handler>, banks: List<u8> }

// The model's time can grow with the cube of the number of values that the enable register takes.
const bank_count = 6

pub fn usual() -> Wiring {
  handlers = priorities.parse("low 0 1\nmiddle 1 2\nhigh 2 3\npeer 3 2")
  Wiring { handlers: handlers.sorted_by(handler => handler.line), banks: [1, 2, 4, 8] }
}

// Every line often has a handler, each at a priority of its own, since only then can a handler cut
// into the eighth runner.
pub fn drawn(seed: Int) -> Wiring {
  var rng = random.stream(seed, 1)
  count = if rng.chance(0.4) { isa.line_count } else { rng.between(1, isa.line_count) }
  has_ties = rng.chance(0.4)
  var handlers = List<Handler>(), lines = List.filled_by(isa.line_count, line => line)
  rng.shuffle(edit lines)
  for rank, line in lines[..count] {
    priority = if has_ties { rng.between(1, 3) } else { rank + 1 }
    handlers.push(Handler { name: "h{line}", line, priority })
  }

  var banks = List.filled(bank_count, u8(0))
  rng.shuffle(edit lines)
  for position, line in lines { banks[position % bank_count] |= u8(1) << line }
  Wiring { handlers: handlers.sorted_by(handler => handler.line), banks }
}

// The same handlers, of which one or more are observers.
pub fn Wiring.with_observers(self, seed: Int) -> Wiring {
  var rng = random.stream(seed, 4), handlers = @handlers
  for edit handler in handlers { handler.is_observer = rng.chance(0.4) }
  surely = rng.below(handlers.size)
  handlers[surely].is_observer = true
  Wiring { ..self, handlers }
}

pub fn Wiring.text(self) -> Text {
  @handlers
    .map(handler => {
      mark = if handler.is_observer { " observer" } else { "" }
      "{handler.name} {handler.line} {handler.priority}{mark}"
    })
    .join("\n")
}

pub fn Wiring.some_lines(self, edit rng: Rng) -> u8 {
  chosen = rng.below(1 << @banks.size)
  var lines = u8(0)
  for position, bank in @banks {
    if (chosen >> position) & 1 == 1 { lines |= bank }
  }

  lines
}
