#!/bin/sh
# Tests the output and exit codes of the built program, $PROGRAM. It runs in an empty folder.
set -eu

# Runs a command, saves what it prints in the files out and err, and checks its exit code.
expect_exit() {
  expected_code=$1
  shift
  code=0
  "$@" > out 2> err || code=$?
  if [ "$code" != "$expected_code" ]; then
    echo "$*: expected exit code $expected_code, but got $code: $(cat err)"
    exit 1
  fi
}

expect_text() {
  grep -qF -- "$2" "$1" || { echo "expected '$2' in $1, but got: $(cat "$1")"; exit 1; }
}

printf '/* Latin-1: \351 */ struct s { char c; long n; };\n' > old.h
expect_exit 0 "$PROGRAM" layout old.h
expect_text out 'n: long, at 8'

echo 'int f(void);' > old.h
echo 'long f(void);' > new.h
expect_exit 1 "$PROGRAM" compare old.h new.h
expect_text out 'type of result: int (4 bytes) -> long (8 bytes)'
expect_exit 0 "$PROGRAM" compare new.h new.h
expect_text out 'No breaks.'

expect_exit 2 "$PROGRAM" layout missing.h
expect_text err 'no such file or folder'

expect_exit 0 "$PROGRAM" --help
expect_text out usage
