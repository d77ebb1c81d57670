title: Lakeside Reel
by: The dance tent
formation: improper
tune: A1 16, A2 16, B1 16, B2 16
# Walk it through twice before the band starts.

neighbors balance and swing
long lines forward and back
larks allemande 1 1/2
partners balance and swing
right and left through
robins chain # then look for new neighbors
