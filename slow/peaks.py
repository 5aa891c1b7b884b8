#!/usr/bin/env python3
"""Measures the whole process against tight limits, over a range of sizes and numbers of cores.

What the runtime adds to a buffer depends on its size, so one size isn't enough. This takes a few
minutes, 5 GiB of memory and 12 GiB in $TMPDIR, so the gate doesn't run it. Run it from the project's
top.
"""
import os
import subprocess
import sys
import tempfile

sys.path.insert(0, os.path.join(os.path.dirname(__file__), "..", "test"))
from watching import MIB, allowance, figure, watch


def peak_and_buffers(limit, cores, options=()):
    run = watch(["./bigmul", "a", "b", "p", "--memory", str(limit), *options], cores)
    assert run.code == 0 and run.peak > 0, run.output
    return run.peak, figure("memory", run.output)


def make_operands(size, short):
    for name, length in [("a", size), ("b", short or size)]:
        with open(name, "wb") as file:
            file.truncate(length)


def is_within(size, limit, cores, short=None):
    """Tries the limit, and then just the memory that the buffers took under it."""
    make_operands(size, short)
    peak, buffers = peak_and_buffers(limit, cores)
    over = max(peak - limit, peak_and_buffers(buffers, cores)[0] - buffers)
    print(f"{size // MIB} MiB in {limit // MIB}M on {cores} cores: {over / MIB:.1f} MiB over", flush=True)
    return over <= allowance(cores)


def is_within_at_edge(size, limit, short=None):
    """Tries the least limit that keeps all the workers, where the rounding shows most, with each option."""
    make_operands(size, short)
    buffers = peak_and_buffers(limit, 4)[1]
    low, high = buffers, buffers + 4 * MIB
    while high - low > 64 << 10:
        middle = (low + high) // 2
        low, high = (low, middle) if peak_and_buffers(middle, 4)[1] >= buffers else (middle, high)

    choices = [[], ["--resume", "."], ["--resume", ".", "--drop", str(size + 1)]]
    over = [peak_and_buffers(high, 4, options)[0] - high for options in choices]
    print(f"{size // MIB} MiB in {high}: {', '.join(f'{n / MIB:.1f}' for n in over)} MiB over", flush=True)
    return max(over) <= allowance(4)


with tempfile.TemporaryDirectory() as folder:
    subprocess.check_call(["stet", "build", "-o", f"{folder}/bigmul"])
    os.chdir(folder)
    sizes = [mebibytes * MIB for mebibytes in [70, 100, 170, 270, 340, 400, 560, 700, 900, 1100]]
    runs = [(size, size, cores) for size in sizes for cores in [4, 64]]
    runs += [(size, 9 * size, 4) for size in sizes[:6]]  # These have their grids in memory.
    shorts = [kibibytes << 10 for kibibytes in [100, 300, 700, 1024, 1700, 2500, 6000]]
    runs += [(600 * MIB, times * short, cores, short) for short in shorts for times in [32, 70] for cores in [4, 64]]
    edges = [(mebibytes * MIB, 100 * MIB) for mebibytes in [90, 260, 270, 380, 600]]
    edges += [(270 * MIB, 2400 * MIB), (600 * MIB, 100 * MIB, 15 * MIB), (600 * MIB, 27 * MIB, 400 << 10)]
    assert all([is_within(*run) for run in runs] + [is_within_at_edge(*edge) for edge in edges])
