import ../testing/helpers { problem_in }

test "only a higher priority outranks" {
  handlers = parse("uart 7 1\ntimer 0 20 # the fastest\nadc 3 1")
  expect handlers.map(handler => handler.name) == ["adc", "uart", "timer"]
  expect outranking(handlers, main_priority) == 0b1000_1001
  expect outranking(handlers, 1) == 0b0000_0001
  expect outranking(handlers, 20) == 0
}

test "a handler lets in the higher ones that it enables, and they let in others" {
  handlers = parse("c 0 3\nb 1 2\npeer 3 1\na 2 1")
  opened: [Lines; 8] = [0, 0b0001, 0b1010, 0, 0, 0, 0, 0]
  expect cutting_in(handlers, opened, main_priority, 0b0100) == 0b0111
  expect cutting_in(handlers, opened, main_priority, 0b1000) == 0b1000
  expect cutting_in(handlers, opened, 1, 0b1100) == 0
}

test "any number of handlers may be observers" {
  expect observers(parse("observer 0 1\ntimer 1 1 # observer")) == 0
  expect observers(parse("trace 7 2 observer # For the plot.\ntimer 0 3\nlog 2 1\tobserver"))
    == 0b1000_0100
}

test "priorities that can't be right are refused" {
  expect problem_in("a 1", parse) == "1: expected NAME LINE PRIORITY"
  expect problem_in(
    "a 1 1 {each("1", "observe", "Observer", "observer 1", "observer observer")}",
    parse,
  ) == "1: expected NAME LINE PRIORITY [observer]"
  expect problem_in("a 1 observer", parse)
    .starts_with("1: a priority has to be a number from 1 to ")
  expect problem_in("a 8 1", parse) == "1: a line has to be a number from 0 to 7, and not '8'"
  expect problem_in("a 0 0", parse).starts_with("1: a priority has to be a number from 1 to ")
  expect problem_in("main 0 1", parse) == "1: main is the name of the reset code"
  expect problem_in("a 0 1\na 1 1", parse) == "2: a is listed twice"
  expect problem_in("a 0 1\nb 0 1", parse) == "2: line 0 is a's"
}
