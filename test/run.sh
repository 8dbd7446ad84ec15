#!/bin/sh
# Runs the built program, $PROGRAM, in an empty folder.
set -eu

"$PROGRAM" show Piano > /dev/null
test "$("$PROGRAM" shows)" = 'Piano (any sea)'
