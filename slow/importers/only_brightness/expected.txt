0.7408773385396461 9.869604401089359e-20
