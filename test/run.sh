#!/bin/sh
# Tests the output and exit codes of the built program, $PROGRAM. It runs in an empty folder.
set -eu

# Runs a command, saves what it prints in the files out and err, and checks its exit code.
expect_exit() {
  expected_code=$1
  shift
  code=0
  "$@" > out 2> err || code=$?
  if [ "$code" != "$expected_code" ]; then
    echo "$*: expected exit code $expected_code, but got $code: $(cat err)"
    exit 1
  fi
}

expect_text() {
  grep -qF -- "$2" "$1" || { echo "expected '$2' in $1, but got: $(cat "$1")"; exit 1; }
}

# 65535 * 255 is 0xfeff01.
printf '\377\377' > a
printf '\377' > b
printf '\001\377\376' > expected
mkdir elsewhere
expect_exit 0 "$PROGRAM" a b elsewhere/product --memory 1K
expect_text out 'passed 3 remainder checks'
cmp expected elsewhere/product

expect_exit 2 "$PROGRAM" a b refused --memory 10
expect_text err 'is too small'
[ ! -e refused ]

# A pipe has no size, so it mustn't be taken for zero, or waited for.
mkfifo pipe
expect_exit 1 "$PROGRAM" a pipe product --memory 1K
expect_exit 1 "$PROGRAM" a b pipe --memory 1K
[ -p pipe ]

# Nor must a regular file whose size is given as 0, though it has bytes.
if [ -f /proc/version ]; then
  expect_exit 1 "$PROGRAM" a /proc/version product --memory 1K
  [ ! -e product ]
fi

# Two runs of the vector method, each with several workers, share a scratch folder and a product.
head -c 3000000 /dev/urandom > x
head -c 2000000 /dev/urandom > y
export STET_CORES=3
expect_exit 0 "$PROGRAM" x y first --memory 4M
expect_text out '3 workers'
expect_text out 'of 4095 bytes'
expect_exit 0 "$PROGRAM" x x second --memory 4M
mkdir together
for _ in 1 2 3; do
  "$PROGRAM" x y together/product --memory 4M > /dev/null &
  other=$!
  expect_exit 0 "$PROGRAM" x x together/product --memory 4M
  wait "$other"
  cmp -s together/product first || cmp together/product second
  [ "$(ls together)" = product ]
done

# A job that can't write its report is finished, so it mustn't be given again.
if [ -c /dev/full ]; then
  mkdir work
  cp x own
  expect_exit 0 sh -c '"$PROGRAM" own y own --memory 4M --resume work > /dev/full'
  expect_text err 'the product is finished'
  cmp own first
  expect_exit 1 sh -c '"$PROGRAM" x x own --memory 4M > /dev/full'
  expect_text err 'the product is finished'
  cmp own second
fi

expect_exit 0 "$PROGRAM" --help
expect_text out usage
