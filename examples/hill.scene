title Chapel Hill, with its steps and roofs
paper a3 landscape
camera at -1 -11 4.5 turn 18 tilt -3 lens 24
grid 1

# The road climbs to a terrace, and so do the steps beside it
ramp at -2 0 size 6 16 3
stairs at 4 4 size 3 6 3 steps 15
block at 4 10 size 3 6 3
block at -14 16 size 40 20 3

# A house with a wing and a chimney
block at 9 3 size 10 6 4
roof at 9 3 4 size 10 6 3
block at 12 -1 size 4 4 4
roof at 12 6 4 size 7 4 2 turn 90
block at 10 4 4 size 0.8 0.8 3.5

# The chapel
block at -4 22 3 size 8 12 6
roof at -4 34 9 size 12 8 4 turn 90

figure at 0 3 top
figure at 2 12 top
figure at 5.5 7 top height 1.6
figure at 6 0 top
