#!/bin/sh
# Plans around a year of 2,000 outages, in a station with 20 platforms and 100 pieces of equipment.
set -eu

# Takes a plan, an allowance, and the line that has to end all 40 ways in and out.
check() {
  code=0
  "$PROGRAM" platforms station --step-free --outages "$1" --at '2027-01-01 00:00' --allow "$2" \
    > out || code=$?
  count=$(grep -cxF -- "    $3" out || true)
  [ "$code" = 1 ] && [ "$count" = 40 ] || { echo "$1: got $code, and $count of '$3'"; exit 1; }
}

# Each platform is behind its own elevator L and gate G. Stairs S and T are no use to the passenger.
awk 'BEGIN {
  print "station Row\nentrance Hall 1"
  for (n = 1; n <= 20; n++) {
    print "sketch Part " n "\nplatform Platform " n
    printf "Hall   : ==========<+(Hall %d){P%d}{P%d}\n", n, n, n % 20 + 1
    printf "       : #S%-3d#T%-4d|L%d\n", n, n, n
    print "Tracks : ==========<+=[G" n "]=(Platform " n ")"
  }
}' > station

helpers='
  function clock(minute) { return sprintf("%02d:%02d", int(minute / 60) % 24, minute % 60) }
  function time(minute,  day, month, days) {
    split("31 28 31 30 31 30 31 31 30 31 30 31", days)
    day = int(minute / 1440)
    for (month = 1; day >= days[month]; month++) day -= days[month]
    return sprintf("2027-%02d-%02d %s", month, day + 1, clock(minute))
  }
  function all(letter,  n, names) {
    for (n = 1; n <= 20; n++) names = names (n > 1 ? ", " : "") letter n
    return names
  }'

# One job follows another with gaps of 29 minutes, until the last ends.
awk "$helpers"'BEGIN {
  for (n = 0; n < 2000; n++)
    print all(n % 2 ? "L" : "G") " [from " time(n * 260) " until " time(n * 260 + 231) "]: job " n
}' > works
check works 30min 'The next time with a route is 2027-12-28 02:11.'
check works 29min 'The next time with a route is 2027-01-01 03:51.'

# Something opens at every minute of the year, and the passages make most days differ.
awk "$helpers"'BEGIN {
  for (n = 0; n < 1440; n++)
    print all(n % 2 ? "L" : "G") " [daily from " clock(n) " until " clock(n + 1) "]"
  for (n = 0; n < 560; n++)
    print "P" n % 20 + 1 " [from " time(n * 901) " until " time(n * 901 + 5000) "]"
}' > flicker
check flicker 1min 'As the outages stand, there is no route in the next 365 days.'
