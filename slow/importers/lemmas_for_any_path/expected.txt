0.75 1
