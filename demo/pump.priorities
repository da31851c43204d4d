# name  line  priority
timer   0     2
uart    1     1
