#!/bin/sh
# Runs the built program, $PROGRAM, and the Python that ships with it, in an empty folder.
set -eu
examples=$(dirname "$0")/../examples

"$PROGRAM" --help | grep -q usage

"$PROGRAM" "$examples/saturday.txt" > report
diff "$examples/saturday-report.txt" report
