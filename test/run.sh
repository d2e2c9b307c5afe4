#!/bin/sh
# Tests the output and exit codes of the built program, $PROGRAM. It runs in an empty folder.
set -eu

# Runs a command, saves what it prints in the files out and err, and checks its exit code.
expect_exit() {
  expected_code=$1
  shift
  code=0
  "$@" > out 2> err || code=$?
  if [ "$code" != "$expected_code" ]; then
    echo "$*: expected exit code $expected_code, but got $code: $(cat err)"
    exit 1
  fi
}

expect_text() {
  grep -qF -- "$2" "$1" || { echo "expected '$2' in $1, but got: $(cat "$1")"; exit 1; }
}

cat > north.txt <<'END'
ellipsoid 6378137 1/298.257223563
point A 0 10 fixed
point B 0.009 10.0001
distance A B 1000 0.01
bearing A B 359:59:59 2
bearing A B 0:00:01 2
END
expect_exit 0 "$PROGRAM" north.txt
expect_text out '0.009043695  10.000000000'

echo 'distance A B 1000.03 0.01' | cat north.txt - > loose.txt
expect_exit 0 "$PROGRAM" --a-posteriori < loose.txt
expect_text out '1.58 times those stated, as asked'

printf 'point Far 0.5 -170.3 fixed\ndistance A Far 19944127 1\n' | cat north.txt - > opposite.txt
expect_exit 1 "$PROGRAM" opposite.txt
expect_text err "didn't converge for the distance from A to Far"
test ! -s out

expect_exit 2 "$PROGRAM" missing
expect_text err 'no such file or folder'

expect_exit 0 "$PROGRAM" --help
expect_text out usage
