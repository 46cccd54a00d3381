
4221113110 15387 35 2 4196
