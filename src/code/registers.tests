// The values of r0, r1, the carry and the zero flag.
type Values = [Int; 4]

const holders = [holder(0), holder(1), carry, zero]

// Runs operation x of PROCESSOR.md's table, with r0 as its target.
fn computed(x: Int, before: Values, source: Int) -> Values {
  [target, other, flag, was_zero] = before
  (answer, is_set) = match x {
    0 => (source, flag == 1)
    1 => (target + source, target + source > 255)
    2 => (target + source + flag, target + source + flag > 255)
    3 => (target - source, target < source)
    4 => (target - source - flag, target < source + flag)
    5 => (target & source, flag == 1)
    6 => (target | source, flag == 1)
    7 => (target ^ source, flag == 1)
    8 => (target, target < source)
    else => (source / 2 + 128 * flag, source % 2 == 1)
  }

  is_zero = if x == 8 { target == source } else { answer.floor_mod(256) == 0 }
  [answer.floor_mod(256), other, Int(is_set), if x == 0 { was_zero } else { Int(is_zero) }]
}

// Both checkers and the assembler share isa's table, so comparing those can't find a slip in it.
test "an operation reads and writes just the registers that its arithmetic does" {
  (x, source) = (each(0..10), each(0, 1))
  var states = List<Values>()
  for n in 0..64 {
    states.push([[0, 1, 128, 255][n % 4], [0, 1, 128, 255][n / 4 % 4], n / 16 % 2, n / 32])
  }

  var real = Transfer {}
  for output in 0..4 {
    if states.all(state => computed(x, state, state[1])[output] == state[output]) { continue }
    real.outputs |= holders[output]
    for input in 0..4 {
      matters = states.any(state => {
        var changed = state
        changed[input] = 0
        computed(x, state, state[source])[output] != computed(x, changed, changed[source])[output]
      })

      if matters { real.inputs |= holders[input] }
    }
  }

  expect isa.decode([u8(0x20 + x), u8(source)]).map(instruction => transfer(instruction)) == real
}
