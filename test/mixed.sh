#!/bin/sh
# Converts a million records of a dozen types, in long runs and short ones, in both directions.
set -e
command -v cc > /dev/null || { echo "it needs a C compiler" > "$SKIP_FILE"; exit 0; }
cc -O2 "$(dirname "$0")/mixed.c" -o mixed

./mixed 1000000
"$PROGRAM" widen load.schema load.32 wide
cmp wide load.64
"$PROGRAM" narrow load.schema wide narrow
cmp narrow load.32
