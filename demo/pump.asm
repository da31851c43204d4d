# A pump's controller, with three races.

reset:  ei 0b11
        call now                # Race: the timer can tick between the two bytes.
        st [deadline], r0
        st [deadline+1], r1

loop:   di 0b01                 # This call of the same subroutine is safe.
        call now
        ei 0b01
        st [deadline], r0
        st [deadline+1], r1

        save                    # So is this write, since the timer is kept out.
        di 0b01
        st [speed], r2
        st [speed+1], r3
        restore

        ld r0, [events]         # Race: an event that's posted meanwhile is lost.
        and r0, 0xfe
        st [events], r0
        jmp loop

now:    ld r0, [ticks]
        ld r1, [ticks+1]
        ret

irq0:   inc [ticks]             # The timer outranks everything, so nothing disturbs it.
        jnz drive
        inc [ticks+1]
drive:  ld r0, [speed]
        st [motor], r0
        ld r0, [speed+1]
        st [motor+1], r0
        mov r1, 0x01
        call post
        ret

irq1:   ld r0, [uart_data]
        ld r1, [rx_head]
        st [rx_buffer+r1], r0
        add r1, 1
        and r1, 15
        st [rx_head], r1
        mov r1, 0x02
        call post               # Race: the timer can cut in, and post an event too.
        ret

post:   ld r0, [events]
        or r0, r1
        st [events], r0
        ret
