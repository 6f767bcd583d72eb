[0.479425538604203, 0.8775825618903728, 0.5463024898437905, 0.5]
true true true
[1, 0, Infinity, 1.5707963267948966] true
0.5 [0.5, 0.75]
