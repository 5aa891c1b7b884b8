#!/usr/bin/env python3
"""Runs the program at the sizes where the planner picks the two larger rings, which is from 1 GiB.

It takes a few minutes, and 30 GiB in $TMPDIR, so the gate doesn't run it. Run it from the project's
top.
"""
import os
import random
import subprocess
import tempfile

MIB = 1 << 20

# The program's own check doesn't use this one.
PRIME = 2**127 - 1

# A whole number of these bytes is worth 1 modulo that prime, so the chunks can just be added up.
CHUNK = 127 << 16


def write(name, size, make):
    with open(name, "wb") as file:
        for at in range(0, size, CHUNK):
            file.write(make(min(CHUNK, size - at)))


def remainder(name):
    total = 0
    with open(name, "rb") as file:
        while chunk := file.read(CHUNK):
            total += int.from_bytes(chunk, "little")
    return total % PRIME


def multiply(a, b, ring_bits, memory="512M", layout="grid"):
    report = subprocess.check_output(["./bigmul", a, b, "p", "--memory", memory], text=True)
    print(report, flush=True)
    assert f"modulo 2^{ring_bits} + 1" in report and layout in report


def check_noise(long, short, ring_bits, **options):
    write("a", long, random.randbytes)
    write("b", short, random.randbytes)
    multiply("a", "b", ring_bits, **options)
    assert remainder("p") == remainder("a") * remainder("b") % PRIME
    for name in "abp":
        os.remove(name)


def check_every_bit(size, ring_bits):
    """(2^n - 1)^2 is 2^2n - 2^(n+1) + 1."""
    write("a", size, lambda count: b"\xff" * count)
    multiply("a", "a", ring_bits)
    with open("p", "rb") as file:
        for byte, count in [(b"\x01", 1), (b"\x00", size - 1), (b"\xfe", 1), (b"\xff", size - 1)]:
            for at in range(0, count, CHUNK):
                length = min(CHUNK, count - at)
                assert file.read(length) == byte * length
        assert not file.read(1)
    for name in "ap":
        os.remove(name)


random.seed(1)
with tempfile.TemporaryDirectory() as folder:
    subprocess.check_call(["stet", "build", "-o", f"{folder}/bigmul"])
    os.chdir(folder)

    # The most of the longest pieces, whose coefficients leave the ring no bit to spare.
    check_every_bit(4095 << 16, 65536)
    check_every_bit(8191 << 16, 131072)

    # The smallest ring's largest square, and then one byte more.
    check_every_bit(4088 << 17, 65536)
    check_every_bit((4088 << 17) + 1, 131072)

    # Two grids, and an operand that's held in memory.
    check_noise(600 * MIB + 3, 500 * MIB - 5, 131072)
    check_noise(1100 * MIB + 1, 15 * MIB + 7, 131072, memory="120M", layout="13 scratch files")
    check_noise(2200 * MIB + 3, 2000 * MIB - 5, 262144)
    check_noise(4200 * MIB + 1, 30 * MIB + 7, 262144, memory="240M", layout="13 scratch files")

    # Stretches, for the longest operand that the smallest ring takes, and then in the next ring.
    check_noise(1500 * MIB + 1, 4088 << 16, 65536, memory="2500M", layout="stretches")
    check_noise(1500 * MIB + 1, (4088 << 16) + 1, 131072, memory="3000M", layout="stretches")

    # The upper half of each ring's range needs the square root of 2 among its roots of unity.
    check_every_bit(8184 << 18, 131072)
    check_every_bit(4200 * MIB, 262144)
