// The handlers' names, lines and priorities.
import ./isa { Line, Lines }
import ./syntax

pub const main_priority = 0

pub data Handler { name: Text, line: Line, priority: Int }

// Each line is NAME LINE PRIORITY. The handlers are returned in the order of their lines.
pub fn parse(text: Str) -> List<Handler> {
  var handlers = List<Handler>()
  for row in syntax.rows(text) {
    [name, line, priority] =
      row.text.words().list() else fail row.problem("expected NAME LINE PRIORITY")
    handler = Handler {
      name: row.name(name),
      line: row.number(line, "a line", 0, isa.line_count - 1),
      priority: row.number(priority, "a priority", main_priority + 1, Int.max_value()),
    }

    if name == "main" { fail row.problem("main is the name of the reset code") }
    for other in handlers {
      if other.name == name { fail row.problem("{name} is listed twice") }
      if other.line == handler.line { fail row.problem("line {other.line} is {other.name}'s") }
    }

    handlers.push(handler)
  }

  handlers.sorted_by(handler => handler.line)
}

// Returns the lines of the handlers that may cut into code that runs at this priority.
pub fn outranking(handlers: [Handler], priority: Int) -> Lines {
  claim every line in 0..isa.line_count {
    isa.includes(result, line)
      == handlers.any(handler => handler.line == line and handler.priority > priority)
  }

  var lines = u8(0)
  for handler in handlers {
    if handler.priority > priority { lines |= isa.only(handler.line) }
  }

  lines
}
