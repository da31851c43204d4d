# Finding your way in src/

main.stet is the command line, and the only module that reads files or prints. `check` then goes
through these stages, each in a folder. Every module's opening comment says what it's for.

| Stage | Folder | What it does | Start with |
|-|-|-|-|
| 1 | inputs/ | Decodes instructions, assembles source, and reads the map, priorities and labels | isa.stet |
| 2 | code/ | Lays the image out as routines, blocks and loops, and files each access under its variable | firmware.stet |
| 3 | interrupts/ | Works out which lines can be enabled where, and which handlers can cut in | enables.stet |
| 4 | updates/ | Finds one variable's read-modify-writes | updates.stet |
| 4 | multibyte/ | Finds its multi-byte reads and writes, and decides where each ends | multibyte.stet |
| 5 | races/ | Runs stage 4 for each variable, on all cores, and groups what's at risk into races | checker.stet |
| 6 | report/ | Leaves out the accepted races, and words the rest | report.stet |

Stages 2 and 3 run once, and make a `Firmware` that the later ones only read. Both halves of stage 4
use search/, which follows a sequence along every path and has the limits on that in budgets.stet.
sets/ has two small containers.

## Tests

A module's own tests are beside it. The folders below hold nothing that the command uses.

| Folder | What's there |
|-|-|
| scenarios/ | Runs of the whole command, by subject |
| trials/ | Random firmware, tried against a model, the plain checker or a rule |
| testing/ | Shared helpers, the makers of random firmware, and the model of the processor |
| plain/ | A second, slow checker, which is the easier one to read. Never merge it with the first |

## Words in the code

- A **runner** is main or a handler. Each has a **lane**, which is one byte of a `Lanes`.
- A **point** is an instruction as a part of one routine.
- A **subject** is the variable that's being checked, and its **sites** are the accesses to it.
- A **view** is the code that's searched together: all of it, one observer's, or all but the
  observers'.
- A **fact** is what keeps a sequence open during a search, and a **tracker** says what each
  instruction does to it. A **flood** carries up to 64 facts at once.
- A **touch** is a read or a write of one byte of a multi-byte value, and a **burst** is a straight
  run of touches that belong together.
