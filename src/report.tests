import ./helpers { firmware_of }

test "a handler touches what its subroutines do, and cuts in where it's enabled" {
  source = """
    reset: ei 5; call sub; di 1; nop; ei 1; ret
    irq0:  call sub; inc [0x99]; ret
    irq1:  ret
    irq2:  st [buffer+r0], r0; ret
    sub:   ld r0, [ticks+1]; ret
    """
  expect handlers_text(firmware_of(source)) == """
    high (line 2, priority 3) at 0x0025
      reads nothing
      writes buffer
      can cut into main at 0x0014-0x001c, 0x002a-0x002d
      can cut into low at 0x001d-0x0023, 0x002a-0x002d
    middle (line 1, priority 2) at 0x0024
      reads nothing
      writes nothing
      is never enabled where it could cut in
    low (line 0, priority 1) at 0x001d
      reads ticks, 0x0099
      writes 0x0099
      can cut into main at 0x0014-0x0017, 0x001c, 0x002a-0x002d

    """
}

test "firmware needn't have handlers" {
  expect handlers_text(firmware_of("reset: ret")) == "There are no handlers.\n"
}
