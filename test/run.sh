#!/bin/sh
# Runs the built program, $PROGRAM, with the Python that ships beside it.
set -eu

"$PROGRAM" --planet 29.5 --shaft 1 --cut 8-120 --stages 2 > out
grep -qF 'Target: 2/59 ' out
grep -qF '4 wheels: exact' out
