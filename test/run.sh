#!/bin/sh
# Tests the output and exit codes of the built program, $PROGRAM. It runs in an empty folder.
set -eu

printf 'station Halt\nsketch Main\nStreet : =(Lane)=\n' > halt
"$PROGRAM" areas halt > out
grep -qF 'Lane (Street)' out

code=0
"$PROGRAM" areas missing 2> err || code=$?
test "$code" = 2
grep -qF 'no such file or folder' err
