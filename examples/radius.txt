# r/a in powers of the eccentricity, from perihelion, with two slips of the pen.
amplitude: swing
about: 1
A = -1
x[0,0] = 1
x[2,0] = 1/2
x[1,1] = -1
x[3,1] = 3/8
x[5,1] = -5/192
x[2,2] = -1/2
x[4,2] = 1/3
x[6,2] = -1/16
x[3,3] = -3/8
x[5,3] = 45/182
x[4,4] = -1/3
x[6,4] = -2/5
x[5,5] = -125/384
x[6,6] = -27/80
