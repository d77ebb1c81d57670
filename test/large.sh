#!/bin/sh
# Prints the card of a dance that's far longer than any real one, with 40,000 calls in 400 phrases.
set -e

awk 'BEGIN {
  printf "tune: P 800"
  for (i = 1; i < 400; i++) printf ", P 800"
  print ""
  for (i = 0; i < 40000; i++) print "neighbors swing"
}' > long.dance
"$PROGRAM" long.dance --print > card.txt
test "$(grep -c '(8) neighbors swing' card.txt)" = 40000

# One call too many makes it a draft.
echo "balance the ring" >> long.dance
status=0
"$PROGRAM" long.dance --print > card.txt || status=$?
test "$status" = 1
grep -q '4 beats over' card.txt

# Here each of 40,000 calls has the largest count.
awk 'BEGIN {
  printf "tune: P 720"
  for (i = 1; i < 4000; i++) printf ", P 720"
  print ""
  for (i = 0; i < 40000; i++) print "neighbors swing x9"
}' > counts.dance
"$PROGRAM" counts.dance --print > card.txt
test "$(grep -c '(72) neighbors swing x9' card.txt)" = 40000

# Here each of 40,000 calls has a figure of its own, which is like the one before it.
awk 'BEGIN {
  printf "tune: P 800"
  for (i = 1; i < 400; i++) printf ", P 800"
  print ""
  print "figure: swing 0\nlike: neighbors swing\nswing 0"
  for (i = 1; i < 40000; i++) {
    print "swing " i "\nfigure: swing " i " # mine\nbeats: 8"
    print "like: swing " i - 1 "\nlike: swing " i - 1
  }
}' > own.dance
"$PROGRAM" own.dance --print > card.txt
test "$(grep -c '(8) swing' card.txt)" = 40000
test "$(grep -c ' mine ' card.txt)" = 39999
