#!/bin/sh
# The tests run vector code a lane at a time. This checks that the built program, which has real
# vector instructions if it's optimized, prints the report that they expect, and that the number of
# cores makes no difference.
set -eu
here=$(dirname "$0")

"$PROGRAM" "$here/../examples/hales.txt" --trials 4001 > out
diff "$here/hales.out" out

"$PROGRAM" "$here/../examples/five_generations.txt" --trials 50001 > out
diff "$here/five_generations.out" out

"$PROGRAM" - < "$here/../examples/hales.txt" > all_cores
if command -v taskset > /dev/null; then
  core=$(taskset -cp $$ | sed 's/.*: //; s/[-,].*//')
  taskset -c "$core" "$PROGRAM" - < "$here/../examples/hales.txt" > one_core
  diff all_cores one_core
fi
