#!/bin/sh
# A new output is as private as its input, and one that's replaced keeps its mode.
set -e
echo 'record A = 1 { a: long }' > schema
printf '\001\000\000\000\007\000\000\000' > input
ln -s input linked_input
mkdir folder
ln -s folder/target link

has_mode() {
  found=$(stat -L -c %a "$1")
  [ "$found" = "$2" ] || { echo "$1 has mode $found, and not $2: $(ls -ln input)"; exit 1; }
}

# Takes the input's mode, and the mode that a new output should have.
gives() {
  chmod "$1" input
  rm -f plain folder/target
  for output in plain link; do
    "$PROGRAM" widen schema linked_input $output > /dev/null
    has_mode $output "$2"
  done
}

umask 022
gives 600 600
gives 640 640
gives 444 644
gives 644 644
gives 777 644
gives 400 600
gives 604 604
umask 002
gives 666 664
umask 077
gives 644 600

chmod 600 input
for output in plain link; do
  chmod 754 $output
  "$PROGRAM" widen schema input $output > /dev/null
  has_mode $output 754
done

# Takes a file, a kind of ACL, and the permissions for user 55, its group, the mask and others.
set_acl() { python3 "$(dirname "$0")/acls.py" "$@"; }

# With an ACL, the mode shows more than the group has, and doesn't show who's kept out.
umask 022
if set_acl input access 4 0 4 0 2> /dev/null; then
  gives 640 600
  set_acl input access 4 4 4 0
  gives 640 640
  set_acl input access 4 4 4 4
  gives 644 644
  set_acl input access 0 4 4 4
  gives 644 600
fi

# A folder's default ACL passes the group's permissions on to the users that it names.
if set_acl . default 4 4 4 4 2> /dev/null; then
  set_acl folder default 4 4 4 4
  python3 -c 'import os; os.removexattr("input", "system.posix_acl_access")'
  gives 640 600
  gives 604 600
  gives 644 644

  chmod 600 input
  chmod 754 plain
  "$PROGRAM" widen schema input plain > /dev/null
  has_mode plain 754
fi
