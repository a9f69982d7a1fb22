
3797055432 8691 16 2 6703
