
4290225410 13125 33 2 4277
