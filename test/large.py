#!/usr/bin/env python3
"""Multiplies operands far larger than the memory limit with the built program, $PROGRAM.

It checks the products against Python's integers, and the peak memory and the reported traffic
against the system's own counts. An argument sets the operands' size in MiB.
"""
import os
import random
import re
import sys
from collections import namedtuple

from watching import MIB, RUNTIME_TRAFFIC, allowance, figure, noise, skip_unless_counted, watch

SIZE = int(sys.argv[1]) * MIB if len(sys.argv) > 1 else 16 * MIB
ONE_CORE_HEAP = 512 << 10

# `sides` is the number that the grid had.
Result = namedtuple("Result", ["product", "sides", "report"])


def multiply(a, b, limit, cores=4, drop=0):
    """Returns a Result. With no b, it squares."""
    for name, contents in [("a", a), ("b", b or b"")]:
        with open(name, "wb") as file:
            file.write(contents)
            # Operands that are really too large for memory come from the disk, and not its cache.
            file.flush()
            os.fsync(file.fileno())
            os.posix_fadvise(file.fileno(), 0, 0, os.POSIX_FADV_DONTNEED)

    command = [os.environ["PROGRAM"], "a", "b" if b else "a", "p", "--memory", str(limit)]
    command += ["--drop", str(drop)] if drop else []
    run = watch(command, cores)
    report = run.output
    print(f"{report}peak: {run.peak}, of which heap and stacks: {run.heap}\n", flush=True)
    assert run.code == 0
    assert 0 < run.peak <= limit + allowance(cores)

    # No claim can say that a pass allocates nothing, since it uses files. With one core, the heap and
    # stacks are so near the buffers' size that a copy of a row or a column shows.
    assert cores > 1 or run.heap <= figure("memory", report) + ONE_CORE_HEAP

    read, written = map(int, re.search(r"\((\d+) read, (\d+) written\)", report).groups())
    # On every core that it starts, the runtime keeps reading /proc/self/statm.
    workers = int(re.search(r"for (\d+) worker", report)[1])
    assert 0 <= run.read - read < RUNTIME_TRAFFIC * max(workers // 4, 1), run
    assert 0 <= run.written - written < RUNTIME_TRAFFIC, run
    assert sorted(os.listdir()) == ["a", "b", "p"]
    with open("p", "rb") as file:
        return Result(file.read(), report.count(" x ") + 1, report)


def number(contents):
    return int.from_bytes(contents, "little")


skip_unless_counted()
random.seed(1)
os.mkdir("files")
os.chdir("files")

# Every bit set: (2^n - 1)^2 is 2^2n - 2^(n+1) + 1.
ones = b"\xff" * SIZE
assert multiply(ones, ones, SIZE // 4).product == b"\x01" + bytes(SIZE - 1) + b"\xfe" + ones[1:]
assert multiply(ones, ones, SIZE // 4, drop=SIZE - 1).product == b"\x00\xfe" + ones[1:]
del ones

# Python can't multiply two long numbers in good time, so each layout has to agree with the others,
# and with a remainder that the program doesn't use.
a, b = noise(SIZE + 3), noise(SIZE - 1001)
product, sides, _ = multiply(a, b, 9 * SIZE)
assert sides == 1
prime = 2**127 - 1
assert number(product) % prime == (number(a) % prime) * (number(b) % prime) % prime
assert multiply(a, b, SIZE // 4)[:2] == (product, 2)

# Neither idle cores nor busy ones take the process far past its limit.
for cores, limit in [(256, SIZE // 4), (16, SIZE), (64, 3 * SIZE), (256, 3 * SIZE), (256, 13 * SIZE)]:
    assert multiply(a, b, limit, cores).product == product

# The passes allocate nothing, in either method, whether the grids are in files or in memory.
for limit in [300 * int(SIZE**0.5), SIZE // 4, 9 * SIZE]:
    assert multiply(a, b, limit, cores=1).product == product

tight, sides, _ = multiply(a, b, 80 * int(SIZE**0.5))
assert tight == product and sides > 2

# The cut may be anywhere, in any layout.
for limit, drop in [(SIZE // 4, 1), (SIZE // 4, SIZE + 12345), (9 * SIZE, SIZE), (300 * int(SIZE**0.5), SIZE - 3)]:
    upper, _, report = multiply(a, b, limit, drop=drop)
    assert upper == product[drop:]
    assert report.startswith(f"product: {len(product) - drop} bytes, passed 3 remainder checks\ndropped: {drop} bytes\n")
del product, tight, upper

# It can multiply a long one by a short one, a stretch at a time.
short = noise(101)
assert number(multiply(short, a, SIZE // 4).product) == number(a) * number(short)
for size in [1, 5000, 20_001, SIZE // 64 + 5]:
    short = noise(size - 1) + b"\x03"
    for limit, cores in [(16 * size + 4096, 1), (16 * size + 4096, 4), (SIZE, 4), (SIZE, 64)]:
        product, _, report = multiply(short, a, limit, cores)
        assert "stretches" in report and figure("moved", report) < 4 * (len(a) + size) + 8
        assert number(product) % prime == (number(a) % prime) * number(short) % prime

# With every bit set, (2^n - 1)(2^m - 1) is 2^(n+m) - 2^n - 2^m + 1.
size = SIZE // 64
product = multiply(b"\xff" * SIZE, b"\xff" * size, 16 * size + 4096).product
assert product == b"\x01" + bytes(size - 1) + b"\xff" * (SIZE - size) + b"\xfe" + b"\xff" * (size - 1)
assert multiply(b"\xff" * SIZE, b"\xff" * size, 16 * size + 4096, drop=size - 5).product == product[size - 5 :]

# A square has a layout of its own, and so does an operand that's short enough to be held in memory.
# The tighter limits get the compact method.
square = multiply(a, a, 80 * int(SIZE**0.5)).product
assert all(multiply(a, None, SIZE // 2, cores).product == square for cores in [4, 1])
assert multiply(a, None, 80 * int(SIZE**0.5)).product == square
del square
short = noise(400 * int(SIZE**0.5) + 5)
product = multiply(a, short, 40 * int(SIZE**0.5)).product
for cores in [4, 1]:
    held = multiply(a, short, 8 * len(short), cores)
    assert held.product == product and held.sides == 2
    assert figure("moved", held.report) < 13 * len(product)  # Two grids would take 16.
