title: Airpants

figure: neighbors do-si-do 1 1/2 # once round, and pass on
beats: 8
like: swap with your neighbor

neighbors balance and swing
long lines forward and back
robins allemande 1 1/2
partners balance and swing
circle left 3 places
neighbors do-si-do 1 1/2
