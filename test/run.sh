#!/bin/sh
# Tests the output and exit codes of the built program, $PROGRAM. It runs in an empty folder.
set -eu

"$PROGRAM" "tall reeds, salt" > report
grep -q "24 m of tall reeds" report
[ "$(head -c 4 race.wav)" = RIFF ]

code=0
"$PROGRAM" cactus 2> error || code=$?
[ "$code" = 2 ]
grep -q cactus error
