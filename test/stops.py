#!/usr/bin/env python3
"""Stops the built program, $PROGRAM, again and again, and has it go on with --resume.

It checks each stop's cost against the system's count of bytes, and the peak memory of the runs that
go on. An argument sets the operands' size in MiB.
"""
import filecmp
import os
import random
import signal
import sys

from watching import MIB, RUNTIME_MEMORY, RUNTIME_TRAFFIC, figure, line, noise, skip_unless_counted, watch

SIZE = int(sys.argv[1]) * MIB if len(sys.argv) > 1 else 8 * MIB


def run(operands, limit, options, cores=4, stop=None):
    """Returns the exit code, the output and the bytes moved. `stop` is a signal and when to send it."""
    command = [os.environ["PROGRAM"], *operands, "p", "--memory", str(limit), *options]
    watched = watch(command, cores, stop)
    assert watched.peak <= limit + RUNTIME_MEMORY, watched.peak
    return watched.code, watched.output, watched.read + watched.written


def is_over():
    """A kill can come after the job's end, and then the next run would begin another."""
    return os.path.exists("p") and os.listdir("work") == ["mine"]


def check(operands, limit, drop=0):
    dropping = ["--drop", str(drop)] if drop else []
    saving = ["--resume", "work", *dropping]
    code, plain, _ = run(operands, limit, dropping)
    assert code == 0, plain
    os.rename("p", "expected")

    def expect_finished(code, report):
        if code != -signal.SIGKILL:
            assert code == 0, report
            assert all(line(name, report) == line(name, plain) for name in ["product", "layout"])

            # A run that has only the check to do may find the dropped bytes' remainders saved.
            is_cut = drop and line("product", report.split("scratch:")[1]) == "0 read, 0 written"
            checks = [line("checks", plain), f"{figure('checks', plain) - drop} read, 0 written"]
            assert line("checks", report) in checks[: 2 if is_cut else 1]
        assert filecmp.cmp("p", "expected", shallow=False)
        assert sorted(os.listdir()) == ["a", "b", "expected", "p", "work"] and os.listdir("work") == ["mine"]
        os.remove("p")

    code, unbroken, counted = run(operands, limit, saving)
    print(unbroken, flush=True)
    expect_finished(code, unbroken)
    assert line("scratch", unbroken) == line("scratch", plain)
    assert 0 <= counted - figure("moved", unbroken) < RUNTIME_TRAFFIC
    total = figure("moved", unbroken) - figure("checks", unbroken)

    # One stop, by the system's count. A run that was stopped in its check has saved all the rest.
    for sent in [signal.SIGKILL, signal.SIGINT, signal.SIGKILL]:
        code, output, first = run(operands, limit, saving, stop=(sent, random.randrange(total // 8, total)))
        if not is_over():
            assert code == -sent, output
            code, output, second = run(operands, limit, saving)
            cost = min(first, total) + second - figure("checks", output) - total
            assert cost <= max(total // 10, figure("memory", unbroken)) + 2 * RUNTIME_TRAFFIC, (cost, total)
        expect_finished(code, output)

    # Kills and slices in turn, with other limits and cores. The first slice settles the layout.
    code, output, _ = run(operands, limit, saving + ["--stop-after", "1"])
    assert code == 4 and "saved" in output, output
    least = int(run(operands, 1, saving)[1].split()[-1])
    for turn in range(100):
        allowed, cores = random.choice([least, limit, 20 * SIZE]), random.randint(1, 4)
        if turn % 2 == 0:
            code, output, _ = run(operands, allowed, saving, cores, (signal.SIGKILL, random.randrange(total // 4)))
        else:
            code, output, _ = run(operands, allowed, saving + ["--stop-after", str(total // 8)], cores)
        assert code in [0, 4, -signal.SIGKILL], output
        if is_over():
            break
    expect_finished(code, output)


def write(name, contents):
    with open(name, "wb") as file:
        file.write(contents)


skip_unless_counted()
random.seed(1)
os.makedirs("files/work")
os.chdir("files")
write("work/mine", b"not the program's")
roomy, tight = 1600 * int(SIZE**0.5), 80 * int(SIZE**0.5)

write("a", noise(SIZE + 3))
write("b", noise(SIZE - 1001))
check(["a", "b"], roomy)
check(["a", "b"], tight)
check(["a", "b"], roomy, drop=SIZE + 1)

# A short operand that's held in memory, and a shorter one that's taken with stretches.
write("b", noise(100 * int(SIZE**0.5)))
check(["a", "b"], 700 * int(SIZE**0.5))
write("b", noise(SIZE // 500))
check(["a", "b"], roomy)
check(["a", "b"], roomy, drop=3)

# With every bit set, the carries between rows run through half of the product.
write("a", b"\xff" * SIZE)
check(["a", "a"], roomy)
