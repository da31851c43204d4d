// What the five kinds of text file have in common: the variable map, the priorities, assembly
// source, the labels and the accepted races.

// A line that has something on it, without its comment, which runs from # to the end of the line.
pub data Row { line_number: Int, text: Str }

pub data BadLine { line_number: Int, message: Text }

pub fn rows(text: Str) -> List<Row> {
  var found = List<Row>()
  for index, line in text.lines() {
    content = line.cut('#').0.trim()
    if not content.is_empty() { found.push(Row { line_number: index + 1, text: content }) }
  }

  found
}

pub fn Row.problem(self, message: Str) -> BadLine { BadLine { line_number: @line_number, message } }

// Reads a number from low to high. `what` names it in the message if it's anything else.
pub fn Row.number(self, word: Str, what: Str, low: Int, high: Int) -> Int {
  claim if succeeds { low <= result <= high }

  if parse_number(word) is some(number) and low <= number <= high { return number }
  fail @problem("{what} has to be a number from {low} to {high}, and not '{word}'")
}

pub fn Row.name(self, word: Str) -> Text {
  if not is_name(word) { fail @problem("'{word}' isn't a name") }
  word
}

// Reads a number in decimal, or in hex after 0x, or in binary after 0b.
pub fn parse_number(word: Str) -> Int? {
  if word.strip_prefix("0x") is some(digits) { return Int.of(try digits.parse_digits(16)) }
  if word.strip_prefix("0b") is some(digits) { return Int.of(try digits.parse_digits(2)) }
  Int.of(try word.parse_digits(10))
}

pub fn is_name(word: Str) -> Bool {
  first = word.get(0) else return false
  not first.is_digit() and word.bytes.all(c => c.is_letter() or c.is_digit() or c is '_' | '.')
}

expect parse_number(each("26", "0x1a", "0x1A", "0b11010")) == 26
expect parse_number(each("", "0x", "-1", "1a", "0b2", "99999999999999999999")) is none
expect rows("# title\n\n  a b # note\r\n").map(row => (row.line_number, row.text)) == [(3, "a b")]
