1 0 Infinity 1.5707963267948966 0.5 0.75 1 NaN
