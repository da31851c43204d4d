#!/bin/sh
# Tests the output and exit codes of the built program, $PROGRAM. It runs in an empty folder.
set -eu

echo 'ticks 0x100 2' > map
echo 'reset: mov r0, 0xff' > source
"$PROGRAM" assemble source map > image
test "$(tail -c 3 image | od -An -tx1 | tr -d ' ')" = 3000ff
