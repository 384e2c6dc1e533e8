# An L-shaped bracket, in millimeters. The holes come first, while the part is still held.
move 10 10
cut 20 10
cut 20 20
cut 10 20
cut 10 10

move 70 10
cut 80 10
cut 80 20
cut 70 20
cut 70 10

# The outline
move 0 0
cut 90 0
cut 90 30
cut 37.5 30
cut 30 37.5
cut 30 70
cut 0 70
cut 0 0
