# The standard figures, which are built into the program. To use others, change
# a copy of this file and pass it with --figures.
#
# figure:  The name that a dance calls it by.
# beats:   The lengths that it can be danced in. The first is the usual one.
# from:    Where it can start: conditions with commas between, which must all hold.
#            anywhere
#            GROUP across the set, on the same side, or on a diagonal
#            GROUP at the top, or at the bottom (the band is at the top)
#            GROUP on the left, or on the right (their own, as they face across)
#            a picture of the top and bottom rows, as in R1 L1 / ? ?
# result:  What it does: changes with commas between, which are made in order.
#            same places
#            GROUP swap
#            swap across, or swap along (everyone does)
#            circle left N, or circle right N (by N places)
#            larks end on the left (on each side that has a lark and a robin)
#            a picture of all four, as in L2 R2 / R1 L1
# like:    A figure from higher up, which moves everyone as this one does.
#
# A GROUP is partners, neighbors, larks, robins, ones or twos. A figure may have
# several from: lines, and each goes with the next result: line below it.
#
# In place of from: and result:, a figure may have like: lines, which are danced
# in order. Without beats:, it then takes the sum of their usual lengths.

figure: neighbors balance and swing
beats: 16
from: neighbors on the same side
result: larks end on the left

figure: partners balance and swing
beats: 16
from: partners on the same side
result: larks end on the left

figure: neighbors swing
beats: 8, 12, 16
from: neighbors on the same side
result: larks end on the left

figure: partners swing
beats: 8, 12, 16
from: partners on the same side
result: larks end on the left

figure: circle left 3 places
beats: 8, 6
from: anywhere
result: circle left 3

figure: circle right 3 places
beats: 8, 6
from: anywhere
result: circle right 3

figure: circle left once around
beats: 8
from: anywhere
result: same places

figure: long lines forward and back
beats: 8
from: anywhere
result: same places

figure: robins chain
beats: 8
from: robins on the right
result: robins swap

figure: right and left through
beats: 8
from: robins on the right
from: larks on the same side
result: swap across, swap along

figure: left hand star
beats: 8
from: anywhere
result: same places

figure: right hand star
beats: 8
from: anywhere
result: same places

figure: neighbors do-si-do
beats: 8
from: neighbors on the same side
from: neighbors across the set
result: same places

figure: partners do-si-do
beats: 8
from: partners on the same side
from: partners across the set
result: same places

figure: neighbors allemande 1 1/2
beats: 8
from: neighbors on the same side
from: neighbors across the set
result: neighbors swap

figure: larks allemande 1 1/2
beats: 8
from: larks on a diagonal
result: larks swap

figure: robins allemande 1 1/2
beats: 8
from: robins on a diagonal
result: robins swap

figure: swap with your partner
beats: 4
from: partners on the same side
from: partners across the set
result: partners swap

figure: swap with your neighbor
beats: 4
from: neighbors on the same side
from: neighbors across the set
result: neighbors swap

figure: balance the ring
beats: 4
from: anywhere
result: same places

figure: balance and spin right
beats: 8
from: anywhere
result: circle right 1

figure: pass through along
beats: 2, 4
from: anywhere
result: swap along

figure: pass through across
beats: 4
from: anywhere
result: swap across

figure: half a hey
beats: 8
from: larks on a diagonal
result: swap across, swap along

figure: hey for four
beats: 16
from: larks on a diagonal
result: same places

figure: ones half figure eight
beats: 8
from: ones across the set
result: ones swap

figure: ones swing and face down
beats: 8, 16
from: R1 L1 / ? ?
from: ? ? / R1 L1
result: same places
from: L1 R1 / ? ?
from: ? ? / L1 R1
result: ones swap

figure: ones lead down and cast off
beats: 16
from: ones at the top
result: swap along
