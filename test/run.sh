#!/bin/sh
# Runs the built program, $PROGRAM, and the Python that ships with it, in an empty folder.
set -eu
examples=$(dirname "$0")/../examples

"$PROGRAM" --help | grep -q usage

"$PROGRAM" "$examples/saturday.txt" > report
diff "$examples/saturday-report.txt" report

# A report that can't be written exits with 3.
if [ -w /dev/full ]; then
  code=0
  "$PROGRAM" "$examples/saturday.txt" > /dev/full 2> errors || code=$?
  test "$code" -eq 3
  grep -q 'the output is incomplete' errors
fi

# If the reader has gone, as after `| head`, it ends quietly with 141.
mkfifo pipe
exec 3<> pipe 4> pipe 3<&-
code=0
"$PROGRAM" "$examples/saturday.txt" >&4 2> errors || code=$?
test "$code" -eq 141
test ! -s errors
