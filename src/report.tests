import ./helpers { firmware_of }

test "a handler touches what its subroutines do, and cuts in where it's enabled" {
  source = """
    reset: ei 5; call sub; di 1; nop; ei 1; ret
    irq0:  call sub; inc [0x99]; ret
    irq1:  ret
    irq2:  st [buffer+r0], r0; ret
    sub:   ld r0, [ticks+1]; ret
    """
  expect handlers_text(firmware_of(source)) == """
    high (line 2, priority 3) at 0x0025
      reads nothing
      writes buffer
      can cut into main at 0x0014-0x001c, 0x002a-0x002d
      can cut into low at 0x001d-0x0023, 0x002a-0x002d
    middle (line 1, priority 2) at 0x0024
      reads nothing
      writes nothing
      is never enabled where it could cut in
    low (line 0, priority 1) at 0x001d
      reads ticks, 0x0099
      writes 0x0099
      can cut into main at 0x0014-0x0017, 0x001c, 0x002a-0x002d

    """
}

test "firmware needn't have handlers" {
  expect handlers_text(firmware_of("reset: ret")) == "There are no handlers.\n"
}

test "a report says who lets a handler in, and what would undo the protection" {
  firmware = firmware_of("""
    reset: ld r0, [samples+r2]; jz far; call open; back: ld r1, [samples+1+r2]; ret
    far:   ei 1; jmp back
    open:  ei 1; ret
    irq0:  ei 2; ret
    irq1:  st [samples+4], r0; st [other], r0; ld r0, [samples]; ret
    """)
  expect races_text(firmware, races.find(firmware)) == """
    samples (4 elements of 2 bytes at 0x0060)
      competing accesses
        0x002c  st [samples+4], r0            by middle
      multi-byte read in the routine at 0x0012
        0x0012  ld r0, [samples+r2]
        0x001c  ld r1, [samples+1+r2]
        middle can cut into main, let in by low
        protect 0x0012-0x001c, 0x0021-0x0023 (6 instructions) with di 0x01
        and take care, since that may be undone at 0x0019, 0x0021

    1 race in 1 variable.

    """
}
