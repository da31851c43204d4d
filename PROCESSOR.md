# The processor

It has eight-bit registers, up to 64 KiB of code, and a separate 64 KiB of data memory. An address
takes two bytes, with the low one first. Every access to data memory moves one byte.

- `r0` to `r7`, and the zero and carry flags, are shared between a subroutine and its caller.
- `r8` to `r15` are local. Each call starts with them at zero, and its caller's are left alone.
- The **enable register** has a bit for each of the eight interrupt lines: line n is bit n. It's
  zero at reset.
- Each call has one **save slot**, which starts as a copy of the enable register.
- Return addresses are on a stack that code can't reach, and there are no computed jumps.

## Interrupts

An image begins with nine addresses: the reset code's, and then the handlers' for lines 0 to 7. A
handler's address is 0 if its line isn't used.

The reset code, called `main`, runs at priority 0. A handler can start between any two instructions
if its line is enabled and its priority is higher than that of the running code. It gets registers
and flags of its own, and the enable register as it stands, so a higher handler can cut into it in
turn. Its `ret` puts the enable register back as it found it. A `ret` in `main` stops the processor.

## Instructions

`d`, `s` and `i` are register numbers, `n` is a byte, and `a a` is an address. Anything that isn't
listed is illegal, including the bytes 00 and ff as opcodes.

| Bytes | Instruction | What it does |
|-|-|-|
| `01` | `nop` | Nothing |
| `02` | `ret` | Returns from a subroutine or a handler |
| `03` | `save` | Copies the enable register to the save slot |
| `04` | `restore` | Copies the save slot to the enable register |
| `05 n` | `ei n` | Enables the lines whose bits are set in n, at once |
| `06 n` | `di n` | Disables them, at once |
| `07 a a` | `call a` | Calls a subroutine |
| `08 a a`, `09 a a` | `inc [a]`, `dec [a]` | Adds or subtracts 1 in one indivisible step, and sets the zero flag |
| `10 a a` to `14 a a` | `jmp`, `jz`, `jnz`, `jc`, `jnc` | Jumps always, or if the zero or carry flag is set or clear |
| `2x ds` | `OP rd, rs` | Operation x, from the table below |
| `3x 0d n` | `OP rd, n` | The same, with a constant |
| `4d a a` | `ld rd, [a]` | Reads a byte |
| `5s a a` | `st [a], rs` | Writes a byte |
| `6d a a 0i` | `ld rd, [a+ri]` | Reads the byte at a plus ri |
| `7s a a 0i` | `st [a+ri], rs` | Writes the byte at a plus ri |

Every operation but `mov` sets the zero flag.

| x | OP | Result in rd | Sets carry |
|-|-|-|-|
| 0 | `mov` | The source | no |
| 1, 2 | `add`, `adc` | rd plus the source, and for `adc` the carry | yes |
| 3, 4 | `sub`, `sbc` | rd minus the source, and for `sbc` the carry | yes |
| 5, 6, 7 | `and`, `or`, `xor` | rd combined with the source | no |
| 8 | `cmp` | Unchanged. The flags are set as by `sub` | yes |
| 9 | `ror` | The source, rotated right through the carry | yes |
