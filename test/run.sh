#!/bin/sh
# Runs the built program, $PROGRAM, with the Python that ships beside it.
set -eu

"$PROGRAM" --planet 29.5 --shaft 1 > out
grep -qF 'Target: 2/59 ' out
