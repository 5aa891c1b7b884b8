#!/usr/bin/env python3
"""Times products that need no scratch files, under limits at which the whole product just fits.

None may take over one and a half times as long as under a lower limit. This needs a quiet machine
with four cores and 6 GiB of memory, so the gate doesn't run it. Run it from the project's top.
"""
import os
import subprocess
import tempfile
import time

MIB = 1 << 20


def seconds(limit):
    start = time.monotonic()
    report = subprocess.check_output(["./bigmul", "a", "b", "p", "--memory", limit], text=True)
    taken = time.monotonic() - start
    assert "scratch:  0 read, 0 written" in report
    os.remove("p")
    return taken


def keeps_pace(long, short, limits):
    for name, size in [("a", long), ("b", short)]:
        with open(name, "wb") as file:
            file.write(os.urandom(size))
    os.sync()
    times = [min(seconds(limit) for _ in range(3)) for limit in limits]
    print(f"{long} x {short}:", ", ".join(f"{t:.2f} s in {limit}" for t, limit in zip(times, limits)), flush=True)
    return all(taken <= 1.5 * min(times[: i + 1]) for i, taken in enumerate(times))


with tempfile.TemporaryDirectory() as folder:
    subprocess.check_call(["stet", "build", "-o", f"{folder}/bigmul"])
    os.chdir(folder)
    runs = [
        (970 * MIB, 40 * MIB, ["3G", "4G", "5G"]),
        (240 * MIB, 10 * MIB, ["768M", "1G", "1028M", "1036M", "1044M", "2G"]),
        (129 * MIB, 4 * MIB - 9000, ["200M", "279M", "283M", "287M", "1G"]),
        (256 * MIB, 1, ["8M", "2G"]),
    ]
    assert all([keeps_pace(*run) for run in runs])
