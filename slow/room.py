#!/usr/bin/env python3
"""Compares the disk's real use with the room that a run asks for, with each method.

It watches the whole disk that holds $TMPDIR, so nothing else may be writing there, and the gate
doesn't run it. It needs 4 GiB. Run it from the project's top.
"""
import os
import re
import subprocess
import tempfile
import time

MIB = 1 << 20

# The disk's own records of where a file's blocks are.
MARGIN = MIB


def used():
    disk = os.statvfs(".")
    return (disk.f_blocks - disk.f_bfree) * disk.f_frsize


def is_within(size, limit, cores):
    for name in "ab":
        with open(name, "wb") as file:
            file.write(os.urandom(size))
    os.sync()

    before = peak = used()
    command = ["./bigmul", "a", "b", "p", "--memory", limit]
    child = subprocess.Popen(command, stdout=subprocess.PIPE, text=True, env={"STET_CORES": str(cores)})
    while child.poll() is None:
        peak = max(peak, used())
        time.sleep(0.0005)
    assert child.returncode == 0
    os.remove("p")

    # Two grids are more than one and the product, so they're what's asked for.
    files, grid, is_all = re.search(r"in (\d+) scratch files of (\d+) bytes( in all)?", child.stdout.read()).groups()
    asked = int(grid) * (1 if is_all else int(files))
    print(f"{size // MIB} MiB in {limit} on {cores} cores: {peak - before - asked} bytes over {asked}", flush=True)
    return peak - before <= asked + MARGIN


with tempfile.TemporaryDirectory() as folder:
    subprocess.check_call(["stet", "build", "-o", f"{folder}/bigmul"])
    os.chdir(folder)
    runs = [(256 * MIB, "8M", 4), (256 * MIB, "32M", 1), (256 * MIB, "32M", 4), (256 * MIB, "4M", 4)]
    assert all([is_within(*run) for run in runs])
