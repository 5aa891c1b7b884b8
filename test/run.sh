#!/bin/sh
# Tests the output and exit codes of the built program, $PROGRAM. It runs in an empty folder.
set -eu

# Runs a command, saves what it prints in the files out and err, and checks its exit code.
expect_exit() {
  expected_code=$1
  shift
  code=0
  "$@" > out 2> err || code=$?
  if [ "$code" != "$expected_code" ]; then
    echo "$*: expected exit code $expected_code, but got $code: $(cat err)"
    exit 1
  fi
}

expect_text() {
  grep -qF -- "$2" "$1" || { echo "expected '$2' in $1, but got: $(cat "$1")"; exit 1; }
}

# 65535 * 255 is 0xfeff01.
printf '\377\377' > a
printf '\377' > b
printf '\001\377\376' > expected
mkdir elsewhere
expect_exit 0 "$PROGRAM" a b elsewhere/product --memory 1K
expect_text out 'passed 3 remainder checks'
cmp expected elsewhere/product

expect_exit 2 "$PROGRAM" a b refused --memory 10
expect_text err 'is too small'
[ ! -e refused ]

# A pipe has no size, so it mustn't be taken for zero, or waited for.
mkfifo pipe
expect_exit 1 "$PROGRAM" a pipe product --memory 1K
expect_exit 1 "$PROGRAM" a b pipe --memory 1K
[ -p pipe ]

expect_exit 0 "$PROGRAM" --help
expect_text out usage
