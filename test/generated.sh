# Helpers for the scripts in test/ and slow/ that convert generated snapshots.

skip_without_cc() {
  command -v cc > /dev/null || { echo "it needs a C compiler" > "$SKIP_FILE"; exit 0; }
}

# Builds test/NAME.c as ./NAME.
build_generator() {
  cc -O2 "$(dirname "$0")/../test/$1.c" -o "$1"
}

# Checks that NAME.32 widens to NAME.64 and that NAME.64 narrows to NAME.32, with NAME.schema. The
# first output is a new file, and the second replaces it.
convert_both_ways() {
  "$PROGRAM" widen "$1.schema" "$1.32" out
  cmp out "$1.64"
  "$PROGRAM" narrow "$1.schema" "$1.64" out
  cmp out "$1.32"
  rm out
}
