0.7071067811865476
