# name  seconds  checkpoints
boot    30       required 1 2
smoke   0.5      2 3 4
alu     4        3 5 6
cache   6        4 7 8 900
soak    3600     1 2 3 4 5 6 7 8 900
