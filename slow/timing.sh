#!/bin/sh
# Times both directions on 40 million records, and checks the results. Run it in a folder with 10 GB
# free, and with the built program's path in PROGRAM. It leaves its inputs there for the next run.
set -e
. "$(dirname "$0")/../test/generated.sh"

if [ ! -e load.64 ]; then
  build_generator mixed
  ./mixed 40000000
fi

timed() { /usr/bin/time -f "$1: %e s, %U s user, %S s system, %M KB" "$PROGRAM" "$@" > /dev/null; }

for _ in 1 2 3 4 5; do
  rm -f wide narrow
  sync
  timed widen load.schema load.32 wide
  timed narrow load.schema wide narrow
done

cmp wide load.64
cmp narrow load.32
rm wide narrow
