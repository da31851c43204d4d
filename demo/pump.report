ticks (2 bytes at 0x0100)
  competing accesses
    0x0047  inc [ticks]                   by timer
    0x004d  inc [ticks+1]                 by timer
  multi-byte read in the routine at 0x0040
    0x0040  ld r0, [ticks]
    0x0043  ld r1, [ticks+1]
    timer can cut into main, as in the call at 0x0014
    protect 0x0040-0x0043 (2 instructions) with di 0x01

events (1 byte at 0x0102)
  competing accesses
    0x0082  st [events], r0               by uart and timer
  read-modify-write in the routine at 0x0012
    0x0034  ld r0, [events]
    0x003a  st [events], r0
    uart and timer can cut into main
    protect 0x0034-0x003a (3 instructions) with di 0x03
  read-modify-write in the routine at 0x007d
    0x007d  ld r0, [events]
    0x0082  st [events], r0
    timer can cut into uart, as in the call at 0x0079
    protect 0x007d-0x0082 (3 instructions) with di 0x01

3 races in 2 variables.
