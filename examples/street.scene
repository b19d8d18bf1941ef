title Harbour Street, looking up to the clock tower
paper a3 landscape
camera at 1.5 -6 1.7 turn 16 tilt 7 lens 24
grid 1

# The west side
block at -11 6 size 8 9 7
block at -12 15 size 8 8 11
block at -11 26 size 8 14 8

# The east side
block at 8 8 size 10 9 9
block at 6.5 9 3 size 1.5 7 0.3  # its awning
block at 9 20 size 9 12 14
block at 4.5 2 size 1 1 1 turn 30  # a crate

# The clock tower
block at 1 52 size 7 7 28

figure at 1 0.5
figure at 1.9 1.2 height 1.2
figure at 5.6 3.2 height 1.65
figure at 7 12
figure at -2 11
figure at 2 24 height 1.7
figure at 5 46
figure at 9 9 9  # on the roof
