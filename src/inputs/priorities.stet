// The handlers' names, lines and priorities, and the rule for which of them can cut in.
import ./isa { Line, Lines }
import ./syntax

pub const main_priority = 0

// An observer's reads are taken to be harmless.
pub data Handler { name: Text, line: Line, priority: Int, is_observer: Bool = false }

// No two handlers share a line, and none outranks a later one.
pub spec fn are_in_order(handlers: [Handler]) -> Bool {
  handlers.all_distinct(handler => handler.line) and every i in 0..handlers.size {
    every j in i + 1..handlers.size { handlers[i].priority <= handlers[j].priority }
  }
}

// Each line is NAME LINE PRIORITY, and may end with the word `observer`. The handlers are returned
// with the lowest priority first.
pub fn parse(text: Str) -> List<Handler> {
  claim if succeeds { are_in_order(result) }
  claim if succeeds {
    every handler in result { handler.priority > main_priority }
  }

  var handlers = List<Handler>()
  for row in syntax.rows(text) {
    invariant handlers.all_distinct(handler => handler.line)

    words = row.text.words().list()
    [name, line, priority, ..] = words else fail row.problem("expected NAME LINE PRIORITY")
    is_observer = match words[3..] {
      [] => false
      ["observer"] => true
      else => fail row.problem("expected NAME LINE PRIORITY [observer]")
    }

    handler = Handler {
      name: row.name(name),
      line: row.number(line, "a line", 0, isa.line_count - 1),
      priority: row.number(priority, "a priority", main_priority + 1, Int.max_value()),
      is_observer,
    }

    if name == "main" { fail row.problem("main is the name of the reset code") }
    for other in handlers {
      if other.name == name { fail row.problem("{name} is listed twice") }
      if other.line == handler.line { fail row.problem("line {other.line} is {other.name}'s") }
    }

    handlers.push(handler)
  }

  spec listed = handlers
  sorted = handlers.sorted_by(handler => (handler.priority, handler.line))
  proof permutation_distinct(sorted, listed, handler => handler.line)
  sorted
}

pub fn observers(handlers: [Handler]) -> Lines {
  claim every line in 0..isa.line_count {
    isa.includes(result, line)
      == handlers.any(handler => handler.line == line and handler.is_observer)
  }

  var lines = u8(0)
  for handler in handlers {
    if handler.is_observer { lines |= isa.only(handler.line) }
  }

  lines
}

// Returns the lines of the handlers that may cut into code that runs at this priority.
pub fn outranking(handlers: [Handler], priority: Int) -> Lines {
  claim never panics
  claim every line in 0..isa.line_count {
    isa.includes(result, line)
      == handlers.any(handler => handler.line == line and handler.priority > priority)
  }

  var lines = u8(0)
  for handler in handlers {
    if handler.priority > priority { lines |= isa.only(handler.line) }
  }

  lines
}

// Returns the handlers that could run at a place where the `enabled` lines are, in code of this
// priority. A handler that cuts in can let in a higher one, even if the code that it interrupted
// had disabled it: `opened[n]` has the lines that handler n enables while it runs.
pub fn cutting_in(
  handlers: [Handler],
  opened: [Lines; isa.line_count],
  priority: Int,
  enabled: Lines,
) -> Lines {
  proved require are_in_order(handlers)

  // Only a handler that outranks the running code ever cuts in.
  claim result & ~outranking(handlers, priority) == 0

  // Each of those does if it's enabled, and nobody does if none of them is.
  claim enabled & outranking(handlers, priority) & ~result == 0
  claim if enabled & outranking(handlers, priority) == 0 { result == 0 }

  // A disabled handler only cuts in if a lower one that cuts in enables it.
  claim every line in 0..isa.line_count {
    if isa.includes(result, line) and not isa.includes(enabled, line) {
      handlers.any(by => {
        isa.includes(result, by.line)
          and isa.includes(opened[by.line] & outranking(handlers, by.priority), line)
      })
    }
  }

  // Every higher handler that one of them enables is among them, however long the chain.
  claim every by in handlers {
    if isa.includes(result, by.line) {
      opened[by.line] & outranking(handlers, by.priority) & ~result == 0
    }
  }

  claim result == let_in(handlers, opened, priority, enabled, handlers.size)

  // One pass is enough, since a handler comes before any that it can let in.
  var found = enabled & outranking(handlers, priority)
  for at, handler in handlers {
    invariant found & ~outranking(handlers, priority) == 0
    invariant every i in 0..at {
      if isa.includes(found, handlers[i].line) {
        opened[handlers[i].line] & outranking(handlers, handlers[i].priority) & ~found == 0
      }
    }

    if isa.includes(found, handler.line) {
      prove handler.priority > priority
      prove every i in 0..=at {
        not isa.includes(outranking(handlers, handler.priority), handlers[i].line)
      }

      found |= opened[handler.line] & outranking(handlers, max(priority, handler.priority))
    }
  }

  found
}

// What `cutting_in` has found after the first `count` handlers. It's for proofs that compare calls.
pub spec fn let_in(
  handlers: [Handler],
  opened: [Lines; isa.line_count],
  priority: Int,
  enabled: Lines,
  count: Int,
) -> Lines {
  decreases count

  if not 0 < count <= handlers.size { return enabled & outranking(handlers, priority) }
  found = let_in(handlers, opened, priority, enabled, count - 1)
  last = handlers[count - 1]
  if not isa.includes(found, last.line) { return found }
  found | (opened[last.line] & outranking(handlers, max(priority, last.priority)))
}

// Each line lets its handlers in by itself, whatever else is enabled.
pub proof fn lines_act_alone(
  handlers: [Handler],
  opened: [Lines; isa.line_count],
  priority: Int,
  enabled: Lines,
  count: Int,
) {
  claim every handler in 0..isa.line_count {
    isa.includes(let_in(handlers, opened, priority, enabled, count), handler)
      == any line in 0..isa.line_count {
        isa.includes(enabled, line)
          and isa.includes(let_in(handlers, opened, priority, isa.only(line), count), handler)
      }
  }

  decreases count

  if 0 < count <= handlers.size {
    lines_act_alone(handlers, opened, priority, enabled, count - 1)
  }
}
