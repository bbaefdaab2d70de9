# x'' + x + eps x^3 = 0, with two slips of the pen.
amplitude: initial

omega[1] = 3/8 A^2
omega[2] = -21/256 A^4
omega[3] = 81/2084 A^6

x[1,1] = -1/32 A^3
x[1,3] = 1/32 A^3
x[2,1] = 23/1024 A^5
x[2,3] = 24/1024 A^5
x[2,5] = 1/1024 A^5
