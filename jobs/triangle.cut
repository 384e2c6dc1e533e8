# A right triangle, in millimeters.
move 0 0
cut 40 0
cut 40 30
cut 0 0
