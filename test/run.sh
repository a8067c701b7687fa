#!/bin/sh
# Runs the built program, $PROGRAM, on the README's example.
set -eu
here=$(dirname "$0")

"$PROGRAM" --month 2026-12 --page-length 22 "$here/december.csv" > report.txt
cmp "$here/december.txt" report.txt

code=0
"$PROGRAM" --month 2026-11 < "$here/december.csv" > report.txt || code=$?
test "$code" = 1
test ! -s report.txt
