#!/bin/sh
# Tests the output and exit codes of the built program, $PROGRAM. It runs in an empty folder.
set -eu

# Runs a command, saves what it prints in the files out and err, and checks its exit code.
expect_exit() {
  expected_code=$1
  shift
  code=0
  "$@" > out 2> err || code=$?
  if [ "$code" != "$expected_code" ]; then
    echo "$*: expected exit code $expected_code, but got $code: $(cat err)"
    exit 1
  fi
}

expect_text() {
  grep -qF -- "$2" "$1" || { echo "expected '$2' in $1, but got: $(cat "$1")"; exit 1; }
}

cat > lots.csv <<'END'
id,kind,owner,address,outline
1,lot,Al,1 Elm St,"POLYGON ((0 0, 9 0, 9 9, 0 9, 0 0))"
2,lot,Bo,2 Elm St,"POLYGON ((9 0, 18 0, 18 9, 9 9, 9 0))"
3,lot,Bo,2 Elm St,"POLYGON ((9 9, 18 9, 18 18, 9 18, 9 9))"
END

expect_exit 0 "$PROGRAM" build lots.csv -o village.map
expect_text out '3 lots, 0 lanes, 2 owners, 5 borders'

expect_exit 0 "$PROGRAM" notices village.map 1 --corners
expect_text out 'Bo, 2 Elm St: lots 2, 3'

expect_exit 1 "$PROGRAM" info lots.csv
expect_text err "this isn't a map"

expect_exit 2 "$PROGRAM" info missing
expect_text err 'no such file or folder'

expect_exit 0 "$PROGRAM" --help
expect_text out usage
