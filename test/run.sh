#!/bin/sh
# Tests the output and exit codes of the built program, $PROGRAM. It runs in an empty folder.
set -eu

# Takes an exit code, some text that has to be printed, and then the program's arguments.
check() {
  expected_code=$1
  expected_text=$2
  shift 2
  code=0
  "$PROGRAM" "$@" > out 2>&1 || code=$?
  if [ "$code" != "$expected_code" ] || ! grep -qF -- "$expected_text" out; then
    echo "$*: expected $expected_code and '$expected_text', but got $code and: $(cat out)"
    exit 1
  fi
}

cat > halt <<'END'
station Halt
entrance Lane
platform Platform
sketch Main
Street : (Lane)==<|
       :  #S      |A
Tracks : ========<+(Platform)
END
echo 'elevator A: flooded' > today

check 0 'Lane (Street), left door' areas halt
check 0 'ride down to Tracks' route halt --to Platform --step-free
check 0 'The way out is cut off if elevator A fails.' platforms halt --step-free
check 1 'closed (flooded)' route halt --to Platform --step-free --outages today
check 2 'no such file or folder' areas missing
check 0 usage --help
