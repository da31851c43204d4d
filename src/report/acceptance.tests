import ../testing/helpers { problem_in }

test "a file may have comments, blank lines, any spacing and any kind of number" {
  accepted =
    parse("# Reviewed.\n\n a\tread  f+2 low main {each("26", "0x1a", "0b11010")} # Why.\r\n")
  expect accepted.lines.into_list()
    == [("a read f+2 low main", Allowance { line_number: 3, count: 26 })]
  expect parse("").lines.is_empty()
}

test "mistakes are reported with their lines" {
  expect problem_in(each("a read f low main", "a read f low main 1 1"), parse)
    == "1: expected VARIABLE KIND ROUTINE HANDLER INTERRUPTED COUNT"
  expect problem_in("a Read f low main 1", parse)
    == "1: a kind has to be read, write or update, and not 'Read'"
  expect problem_in("a read f low main {each("0", "-1", "1,000", "9223372036854775808")}", parse)
    .starts_with("1: a count has to be a number from 1 to ")
  expect problem_in("a read f low main 1\n\na  read  f  low  main  2", parse)
    == "3: a read f low main is listed twice"
}
