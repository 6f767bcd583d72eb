0.5
