#!/bin/sh
# Checks the crystal ball of the built program, $PROGRAM, on 200 single days and 40 five-day terms.
set -eu

odds="$(dirname "$0")/../test/odds.py"
"$odds" --seeds 0 199 --days 1
"$odds" --seeds 0 39 --days 5
