#!/bin/sh
# Runs each command on stations that are far larger than any real one.
set -eu

expect_count() {
  count=$(grep -cF -- "$2" out || true)
  [ "$count" = "$1" ] || { echo "expected $1 lines with '$2', but got $count"; exit 1; }
}

# A row of 500 sketches. Each has a platform, with an elevator and stairs down to it.
awk 'BEGIN {
  print "station Row\nentrance Hall 1"
  for (n = 1; n <= 500; n++) {
    print "sketch Part " n "\nplatform Platform " n
    printf "Hall   : =====<+=[G%d]=", n
    if (n > 1) printf "{P%d}", n - 1
    printf "(Hall %d)", n
    if (n < 500) printf "{P%d}", n
    printf "\n       : #S%-4d|L%d\n", n, n
    print "Tracks : =====<+(Platform " n ")"
  }
}' > row
"$PROGRAM" areas row > out
expect_count 500 'elevator L'
"$PROGRAM" route row --to 'Platform 500' --step-free > out
expect_count 499 'to passage P'
expect_count 1 'cut off if elevator L500 fails'
"$PROGRAM" platforms row --step-free > out
expect_count 1000 'is cut off if elevator L'

code=0
"$PROGRAM" platforms row --closed P250 > out || code=$?
test "$code" = 1
expect_count 500 'has no route'

# A tower of 2,000 floors, with a door on each.
awk 'BEGIN {
  print "station Tower\nsketch Main"
  for (n = 1; n <= 2000; n++) printf "%4d : (Floor %4d)<|A\n", n, n
}' > tower
"$PROGRAM" route tower --from 'Floor    1' --to 'Floor 2000' > out
expect_count 1 'ride down to 2000'

# A hall with 500 banks of 20 gates. Each bank's widest is its last, which is closed in the first.
awk 'BEGIN {
  printf "station Gates\nsketch Main\nHall : (West)"
  for (bank = 1; bank <= 500; bank++) {
    printf "=["
    for (gate = 1; gate <= 20; gate++) printf " B%dG%d", bank, gate
    printf "]"
  }
  print "=(East)"
  for (bank = 1; bank <= 500; bank++)
    for (gate = 1; gate <= 20; gate++) print "width B" bank "G" gate " " 50 + gate "cm"
}' > gates
"$PROGRAM" route gates --from East --to West --step-free --closed B1G20 > out
expect_count 499 'G20. Pass through it.'
expect_count 1 'gate B1G19. Pass through it. It is 69cm wide. Gate B1G20, which is 70cm wide,'
expect_count 1 "can't be used"

# A row of 500 sketches. Each has two elevators, which are both behind one-way gates.
awk 'BEGIN {
  print "station Traps"
  for (n = 1; n <= 500; n++) {
    print "sketch Part " n
    printf "%3d : <+>[<W%03d]{P%03d}(Hall %03d)[E%03d>]<+>\n", n, n, n, n, n
    printf "    :  |A%03d                            |B%03d\n", n, n
    printf "%3d : <+>=========={P%03d}==============<+>\n", n + 1, n + 1
  }
  print "sketch Ends\n1 : (Start){P001}\n501 : {P501}(End)"
}' > traps
"$PROGRAM" route traps --from Start --to End --step-free > out
expect_count 500 'Enter by its right door, ride down'
expect_count 500 'leave by the same door'
expect_count 1 "doesn't depend on any one elevator"
expect_count 500 'has failed when you reach it, there is no route from the area on'
