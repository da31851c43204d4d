# Notes

## Open questions
- SPEC.md doesn't describe the processor or the input files, so they are invented here.
- Is a test followed by a write of a constant ("if the flag is set, clear it") a read-modify-write?
  It's taken not to be, since the value that's written isn't computed from the one that was read.

## Rules that must always hold
1. If any path reaches a sequence with a competing interrupt enabled, I'm told about it.
2. I'm never told about a handler that couldn't be enabled there.
3. I'm never told about a handler that doesn't outrank the running code.
4. Two reads never conflict.
5. A shared subroutine is judged call by call: one careless caller exposes it, and doesn't get a
   careful caller blamed.
6. Protecting the stretch that I'm shown ends the race, and the stretch has nothing to spare.
7. Firmware that can't be followed is refused, and never passed as clean.
