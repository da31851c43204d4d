import ../testing/helpers { problem_in }

test "an address is named after the nearest label at or before it" {
  labels = parse("# Any order.\nlast 0xffff\nzebra 36\n\nant 0x24 # A tie.\nreset 0b10010")
  expect labels.name_of(17) is none
  expect labels.name_of(18) == "reset"
  expect labels.name_of(35) == "reset+17"
  expect labels.name_of(36) == "zebra"
  expect labels.name_of(0xfffe) == "zebra+65498"
  expect labels.name_of(0xffff) == "last"
}

test "a file may be empty" (address: u16) {
  expect parse(each("", "# None.\n")).name_of(address) is none
}

test "a tie goes to the first in the file" (addresses: List<u8>) {
  labels = parse(List.filled_by(addresses.size, n => "l{n} {addresses[n] % 4}").join("\n"))
  for address in addresses {
    first = addresses.find_where(other => other % 4 == address % 4) else panic("it's in the list")
    expect labels.name_of(address % 4) == "l{first}"
  }
}

test "mistakes are reported with their lines" {
  expect problem_in(each("now", "now 1 2"), parse) == "1: expected NAME ADDRESS"
  expect problem_in("now+2 1", parse) == "1: 'now+2' isn't a name"
  expect problem_in("0x0012 0x0040", parse) == "1: '0x0012' isn't a name"
  expect problem_in("now 65536", parse)
    == "1: an address has to be a number from 0 to 65535, and not '65536'"
  expect problem_in("now 1\n\nnow {each(1, 2)}", parse) == "3: now is listed twice"
}
