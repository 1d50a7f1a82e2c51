#!/bin/sh
# Converts a million records of a dozen types, in long runs and short ones, in both directions.
set -e
. "$(dirname "$0")/generated.sh"
skip_without_cc
build_generator mixed

./mixed 1000000
convert_both_ways load
