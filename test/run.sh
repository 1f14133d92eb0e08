#!/bin/sh
# Runs the built program, $PROGRAM, and the Python that ships with it, in an empty folder.
set -eu
examples=$(dirname "$0")/../examples

"$PROGRAM" --help | grep -q usage

"$PROGRAM" "$examples/saturday.txt" > report
diff "$examples/saturday-report.txt" report

# README.md shows the morning's file and its report, just as they are.
"$PROGRAM" "$examples/morning.txt" > report
for shown in "$examples/morning.txt" report; do
  test -s "$shown"
  case $(cat "$examples/../README.md") in
    *"$(sed 's/^./    &/' "$shown")"*) ;;
    *) echo "README.md doesn't show $shown" >&2; exit 1 ;;
  esac
done

# A report that can't be written exits with 3.
if [ -w /dev/full ]; then
  code=0
  "$PROGRAM" "$examples/saturday.txt" > /dev/full 2> errors || code=$?
  test "$code" -eq 3
  grep -q 'the output is incomplete' errors
fi

# If the reader has gone, as after `| head`, it ends quietly with 141.
mkfifo pipe
exec 3<> pipe 4> pipe 3<&-
code=0
"$PROGRAM" "$examples/saturday.txt" >&4 2> errors || code=$?
test "$code" -eq 141
test ! -s errors
