#!/bin/sh
# Runs test/large.py on operands of 256 MiB, since only a product of over 511 MiB needs the square
# root of 2 among its roots of unity, and then test/stops.py. It takes several minutes, so the gate
# doesn't run it. Run it from the project's top.
set -eu

top=$PWD
folder=$(mktemp -d)
trap 'rm -rf "$folder"' EXIT
stet build -o "$folder/bigmul"
cd "$folder"
PROGRAM=$folder/bigmul "$top/test/large.py" 256
rm -r files
PROGRAM=$folder/bigmul "$top/test/stops.py" 256
