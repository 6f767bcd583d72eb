1.5574077246549023 [0.8414709848078965]
1 0.5 [3.141592653589793]
0.75 [0, 1]
[0, 1, 0, 0]
