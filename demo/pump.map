# name    address  size  count
ticks     0x0100   2
events    0x0102   1
speed     0x0104   2
deadline  0x0106   2
rx_head   0x0108   1
rx_buffer 0x0110   1     16
uart_data 0xff00   1
motor     0xff02   2
