#!/bin/sh
# Tests the output and exit codes of the built program, $PROGRAM. It runs in an empty folder.
set -e

echo 'record Node = 1 { value: long, next: ref<Node> }' > list.schema
"$PROGRAM" layout list.schema | grep -q Node
"$PROGRAM" --help | grep -q usage
