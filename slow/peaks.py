#!/usr/bin/env python3
"""Measures the whole process against tight limits, over a range of sizes and numbers of cores.

What the runtime adds to a buffer depends on its size, so one size isn't enough. This takes a few
minutes, 5 GiB of memory and 12 GiB in $TMPDIR, so the gate doesn't run it. Run it from the project's
top.
"""
import os
import re
import subprocess
import tempfile
import time

MIB = 1 << 20


def peak_and_buffers(limit, cores, options=()):
    command = ["./bigmul", "a", "b", "p", "--memory", str(limit), *options]
    child = subprocess.Popen(command, stdout=subprocess.PIPE, text=True, env={"STET_CORES": str(cores)})

    # The peak in a child's resource usage would include this script's own memory, so watch it run.
    peak = 0
    while not os.waitid(os.P_PID, child.pid, os.WEXITED | os.WNOHANG | os.WNOWAIT):
        with open(f"/proc/{child.pid}/status") as status:
            if found := re.search(r"VmHWM:\s+(\d+)", status.read()):
                peak = max(peak, 1024 * int(found[1]))
        time.sleep(0.002)
    report = child.stdout.read()
    assert child.wait() == 0 and peak > 0
    return peak, int(re.search(r"memory: +(\d+)", report)[1])


def make_operands(size, short):
    for name, length in [("a", size), ("b", short or size)]:
        with open(name, "wb") as file:
            file.truncate(length)


def is_within(size, limit, cores, short=None):
    """Tries the limit, and then just the memory that the buffers took under it."""
    make_operands(size, short)
    peak, buffers = peak_and_buffers(limit, cores)
    over = max(peak - limit, peak_and_buffers(buffers, cores)[0] - buffers)
    print(f"{size // MIB} MiB in {limit // MIB}M on {cores} cores: {over / MIB:.1f} MiB over", flush=True)
    return over <= (6 if cores <= 4 else 8) * MIB


def is_within_at_edge(size, limit, short=None):
    """Tries the least limit that keeps all the workers, where the rounding shows most, with each option."""
    make_operands(size, short)
    buffers = peak_and_buffers(limit, 4)[1]
    low, high = buffers, buffers + 4 * MIB
    while high - low > 64 << 10:
        middle = (low + high) // 2
        low, high = (low, middle) if peak_and_buffers(middle, 4)[1] >= buffers else (middle, high)

    choices = [[], ["--resume", "."], ["--resume", ".", "--drop", str(size + 1)]]
    over = [peak_and_buffers(high, 4, options)[0] - high for options in choices]
    print(f"{size // MIB} MiB in {high}: {', '.join(f'{n / MIB:.1f}' for n in over)} MiB over", flush=True)
    return max(over) <= 6 * MIB


with tempfile.TemporaryDirectory() as folder:
    subprocess.check_call(["stet", "build", "-o", f"{folder}/bigmul"])
    os.chdir(folder)
    sizes = [mebibytes * MIB for mebibytes in [70, 100, 170, 270, 340, 400, 560, 700, 900, 1100]]
    runs = [(size, size, cores) for size in sizes for cores in [4, 64]]
    runs += [(size, 9 * size, 4) for size in sizes[:6]]  # These have their grids in memory.
    shorts = [kibibytes << 10 for kibibytes in [100, 300, 700, 1024, 1700, 2500, 6000]]
    runs += [(600 * MIB, times * short, cores, short) for short in shorts for times in [32, 70] for cores in [4, 64]]
    edges = [(mebibytes * MIB, 100 * MIB) for mebibytes in [90, 260, 270, 380, 600]]
    edges += [(270 * MIB, 2400 * MIB), (600 * MIB, 100 * MIB, 15 * MIB), (600 * MIB, 27 * MIB, 400 << 10)]
    assert all([is_within(*run) for run in runs] + [is_within_at_edge(*edge) for edge in edges])
