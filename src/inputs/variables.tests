import ../testing/helpers { problem_in }

const sample = "# name address size count\nsamples 0x0102 2 4\nticks 256 2\nlast 0xffff 1"

test "each byte belongs to the variable that covers it" {
  map = parse(sample)
  expect map.at(each(0x100, 0x101)) == Variable { address: 0x100, size: 2, count: 1 }
  expect map.at(each(0x102, 0x109)) == Variable { address: 0x102, size: 2, count: 4 }
  expect map.name(map.at(0xffff)) == "last"
  expect map.address_of("samples") == 0x102 and map.address_of("other") is none
}

test "a byte that isn't listed is a variable by itself" {
  map = parse(sample)
  address = each(u16(0), 0xff, 0x10a)
  expect map.listed_at(address) is none
  expect map.at(address) == Variable { address, size: 1, count: 1 }
}

test "a map that can't be right is refused" {
  expect problem_in(each("a 1", "a 1 1 1 1"), parse) == "1: expected NAME ADDRESS SIZE [COUNT]"
  expect problem_in("1a 1 1", parse) == "1: '1a' isn't a name"
  expect problem_in("a 65536 1", parse)
    == "1: an address has to be a number from 0 to 65535, and not '65536'"
  expect problem_in("a 1 0", parse) == "1: a size has to be a number from 1 to 65536, and not '0'"
  expect problem_in("a 1 1 0", parse)
    == "1: a count has to be a number from 1 to 65536, and not '0'"
  expect problem_in(each("a 0xffff 2", "a 0 65536 65536"), parse)
    == "1: a runs past the end of memory"
  expect problem_in("a 1 1\n\na 2 1", parse) == "3: a is listed twice"
  expect problem_in(each("a 7 1\nb 0 2 4", "a 0 1\nb 0 1"), parse).contains("overlaps")
  expect problem_in(each("a 8 1\nb 0 2 4", "a 0 65536", ""), parse) == "no problem"
}
