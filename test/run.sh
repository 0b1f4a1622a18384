#!/bin/sh
# Runs the built program, $PROGRAM, in an empty folder.
set -e

printf 'from,to,days\na,b,2\n' > days.csv
"$PROGRAM" init days.csv
"$PROGRAM" add-ship aurora a 2040-01-01
test "$("$PROGRAM" schedule)" = 'aurora: free at a 2040-01-01'
