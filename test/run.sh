#!/bin/sh
# Tests the built program, $PROGRAM, on the example. It runs in an empty folder.
set -e
example=$(dirname "$0")/../example

"$PROGRAM" layout "$example/shop.schema" | grep -q '^record Order = 2  *size 52  *size 88$'
"$PROGRAM" widen "$example/shop.schema" "$example/shop.32" wide
cmp wide "$example/shop.64"
"$PROGRAM" narrow "$example/shop.schema" wide narrow
cmp narrow "$example/shop.32"

# The input is read twice, so a pipe is refused. It mustn't be taken for an empty snapshot.
code=0
cat narrow | "$PROGRAM" widen "$example/shop.schema" /dev/stdin piped || code=$?
[ "$code" = 3 ]
[ "$(ls -A | xargs)" = "narrow wide" ]

# Nor may a file that reports a size of 0, but has bytes to read.
if [ -f /proc/version ]; then
  code=0
  "$PROGRAM" widen "$example/shop.schema" /proc/version wide || code=$?
  [ "$code" = 3 ]
  cmp wide "$example/shop.64"
fi

# An output that's replaced keeps its mode, and one that's a link stays a link.
chmod 640 narrow
"$PROGRAM" widen "$example/shop.schema" "$example/shop.32" narrow
ls -l narrow | grep -q '^-rw-r-----'
ln -s narrow link
"$PROGRAM" narrow "$example/shop.schema" wide link
[ -L link ]
cmp narrow "$example/shop.32"

# An output that can't be a regular file is refused, and left as it was.
mkdir folder
mkfifo pipe
for output in folder pipe absent/file new/ narrow/; do
  code=0
  "$PROGRAM" narrow "$example/shop.schema" wide $output || code=$?
  [ "$code" = 3 ]
done
[ -p pipe ]
[ "$(ls -A | xargs)" = "folder link narrow pipe wide" ]

# An output's name needn't be UTF-8.
"$PROGRAM" narrow "$example/shop.schema" wide "$(printf 'caf\351')"
cmp "$(printf 'caf\351')" "$example/shop.32"

# Standard output that can't be written is like any other such file. The conversion still stands.
if [ -c /dev/full ]; then
  code=0
  "$PROGRAM" layout "$example/shop.schema" > /dev/full || code=$?
  [ "$code" = 3 ]

  code=0
  "$PROGRAM" widen "$example/shop.schema" "$example/shop.32" unreported > /dev/full || code=$?
  [ "$code" = 3 ]
  cmp unreported "$example/shop.64"
fi

# A draft that's reached through an open descriptor is refused too, but a schema may be a pipe.
draft=.out.19f79b1921bbcfff.saving~
cp narrow $draft
code=0
"$PROGRAM" widen "$example/shop.schema" /dev/stdin out < $draft || code=$?
cmp $draft narrow
[ "$code" = 2 ]
cat "$example/shop.schema" | "$PROGRAM" widen /dev/stdin narrow out
cmp out "$example/shop.64"
