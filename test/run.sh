#!/bin/sh
# Tests the output and exit codes of the built program, $PROGRAM. It runs in an empty folder.
set -e
set -u

# Runs a command, saves what it prints in the files out and err, and checks its exit code.
expect_exit() {
  expected_code=$1
  shift
  code=0
  "$@" > out 2> err || code=$?
  if [ "$code" != "$expected_code" ]; then
    echo "$*: expected exit code $expected_code, but got $code: $(cat err)"
    exit 1
  fi
}

expect_text() {
  grep -qF -- "$2" "$1" || { echo "expected '$2' in $1, but got: $(cat "$1")"; exit 1; }
}

printf 'line EL electric\nstart ST\n' > codes
printf 'lon,lat,code\n-1.25,51.5,EL ST\n-1.251,51.501,EL\n' > points
expect_exit 0 "$PROGRAM" codes points
expect_text out '"coordinates":[[-1.25,51.5],[-1.251,51.501]]'

expect_exit 2 "$PROGRAM" codes -o points < points
expect_text err 'would overwrite an input'

cat codes points > inputs
cat points | expect_exit 2 "$PROGRAM" codes -o points
expect_text err 'would overwrite an input'
cat points | expect_exit 2 "$PROGRAM" codes /dev/stdin -o points
expect_text err 'would overwrite an input'
cat codes | expect_exit 2 "$PROGRAM" /dev/stdin points -o codes
expect_text err 'would overwrite an input'
cat codes points | cmp - inputs

echo '0,0,XX' >> points
expect_exit 1 "$PROGRAM" codes < points
expect_text err 'row 4: unknown code "XX"'
test ! -s out

expect_exit 2 "$PROGRAM" missing
expect_text err 'no such file or folder'

expect_exit 0 "$PROGRAM" --help
expect_text out usage
