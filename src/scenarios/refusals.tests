// Images that can't be followed, or that `check` gives up on.
import server/scenarios { run_command, write_file }
import /src/testing/helpers { image_of }
import ./tool { arrays_map, check_source, clean, flags_map, refused, ring_of, with_tool }

test "an image that can't be followed is refused" with scenarios {
  with_tool(() => {
    write_file("image", image_of("reset: ret; irq0: nop"))
    expect run_command("handlers image map ranks")
      == refused("image: 0x0013 leads to 0x0014, which is outside the code")
    write_file("image", List.filled(65_537, u8(1)))
    expect run_command("handlers image map ranks") == refused("image: it's too large")
  })
}

test "check refuses a branch out of the image" with scenarios {
  with_tool(() => {
    expect check_source("reset: ei 1; jz 0x7000; ret; irq0: inc [ticks]; ret", flags_map)
      == refused("image: 0x0014 leads to 0x7000, which is outside the code")
  })
}

test "an index that starts just before an array is refused" with scenarios {
  update = "ld r0, [0x0100+r1]; add r0, 1; st [0x0100+r1], r0"
  source = "reset: ei 1; loop: {update}; jmp loop; irq0: st [buffer+r2], r0; ret"
  refusal = refused(
    "image: 0x0014 indexes 0x0100, which is in count but just before buffer, "
      + "so there's no telling which it touches"
  )

  with_tool(() => {
    expect check_source(source, arrays_map) == refusal
    expect run_command("handlers image map ranks") == refusal
  })
}

test "a value with too many combinations of bytes is refused, if a handler competes"
    with scenarios {
  reads = List.filled_by(7, byte => "ld r0, [stamp+{byte}];")
  options = List.filled_by(7, byte => "jz k{byte}; {reads[byte]} k{byte}:;").join("")
  source =
    "reset: jz main; {options} ret; main: call first; call whole; ei 1; di 1; call rest; ret;"
      + "first: {reads[0]} ret; rest: {reads[1..].join("")} ret; whole: {reads.join("")} ret"
  with_tool(() => {
    expect check_source("{source}; irq0: ld r0, [stamp]; ret", arrays_map) == clean
    expect check_source("{source}; irq0: inc [stamp]; ret", arrays_map)
      == refused("image: a multi-byte read of stamp has too many combinations of bytes to follow")
    expect run_command("handlers image map ranks").exit_code == 0
  })
}

test "a long recursion between two bytes is refused, if a handler competes" with scenarios {
  with_tool(() => {
    expect check_source("{ring_of(16)}; irq0: inc [ticks]; ret", arrays_map).exit_code == 1
    expect check_source("{ring_of(17)}; irq0: ld r0, [ticks]; ret", arrays_map) == clean
    expect check_source("{ring_of(17)}; irq0: inc [ticks]; ret", arrays_map) == refused(
      "image: a multi-byte read of ticks is open across the call at 0x0019, "
        + "whose recursion is too long or too tangled to follow"
    )
    expect run_command("handlers image map ranks").exit_code == 0
  })
}
