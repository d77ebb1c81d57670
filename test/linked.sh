#!/bin/sh
# A dance can be reached through a link that leaves the working folder, such as one to a shared disk.
set -e

mkdir here elsewhere
printf 'tune: A 8\nneighbors swing\n' > elsewhere/reel.dance
ln -s ../elsewhere here/dances
cd here
"$PROGRAM" dances/reel.dance --print > card.txt
grep -q 'neighbors swing' card.txt
