#!/bin/sh
# Tests the output and exit codes of the built program, $PROGRAM. It runs in an empty folder.
set -eu

expect_exit() {
  expected_code=$1
  shift
  code=0
  "$@" || code=$?
  if [ "$code" != "$expected_code" ]; then
    echo "$*: expected exit code $expected_code, but got $code" >&2
    exit 1
  fi
}

cp "$(dirname "$0")"/../demo/* .
expect_exit 0 "$PROGRAM" assemble pump.asm pump.map > pump.bin
expect_exit 1 "$PROGRAM" check pump.bin pump.map pump.priorities > report
diff pump.report report

expect_exit 0 "$PROGRAM" labels pump.asm pump.map > pump.labels
inputs="pump.bin pump.map pump.priorities --labels pump.labels"
expect_exit 0 "$PROGRAM" accept $inputs > draft
diff - draft <<END
events update post timer uart 1
events update reset timer main 1
events update reset uart main 1
ticks read now timer main 1
END

(echo nop; cat pump.asm) > moved.asm
expect_exit 0 "$PROGRAM" assemble moved.asm pump.map > moved.bin
expect_exit 0 "$PROGRAM" labels moved.asm pump.map > moved.labels
inputs="moved.bin pump.map pump.priorities --labels moved.labels"
for accepted in draft pump.accepted; do
  expect_exit 0 "$PROGRAM" check $inputs --accept $accepted > report
  printf 'No races.\nAccepted: 3.\n' | diff - report
done

head -c 100 pump.bin > short.bin
expect_exit 2 "$PROGRAM" check short.bin pump.map pump.priorities 2> errors
grep -q 'not a legal instruction' errors

if [ -w /dev/full ]; then
  expect_exit 3 "$PROGRAM" check pump.bin pump.map pump.priorities > /dev/full 2> errors
fi
