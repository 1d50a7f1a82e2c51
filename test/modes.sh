#!/bin/sh
# A new output is as private as its input, and one that's replaced keeps its mode.
set -e
echo 'record A = 1 { a: long }' > schema
printf '\001\000\000\000\007\000\000\000' > input
ln -s input linked_input
mkdir folder
ln -s folder/target link

has_mode() {
  found=$(stat -L -c %a "$1")
  [ "$found" = "$2" ] || { echo "$1 has mode $found, and not $2: $(ls -ln input)"; exit 1; }
}

# Takes the input's mode, and the mode that a new output should have.
gives() {
  chmod "$1" input
  rm -f plain folder/target
  for output in plain link; do
    "$PROGRAM" widen schema linked_input $output > /dev/null
    has_mode $output "$2"
  done
}

umask 022
gives 600 600
gives 640 640
gives 444 644
gives 644 644
gives 777 644
gives 400 600
gives 604 604
umask 002
gives 666 664
umask 077
gives 644 600

chmod 600 input
for output in plain link; do
  chmod 754 $output
  "$PROGRAM" widen schema input $output > /dev/null
  has_mode $output 754
done
