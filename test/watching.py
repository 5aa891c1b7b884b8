"""What the scripts here and in slow/ share: running the built program while watching it."""
import dataclasses
import os
import random
import re
import subprocess
import sys
import time

MIB = 1 << 20

# What the program takes besides its buffers, and reads as it starts.
RUNTIME_MEMORY = 6 * MIB
MANY_CORES_MEMORY = 8 * MIB
RUNTIME_TRAFFIC = 1 << 16


@dataclasses.dataclass
class Watched:
    """A run that has ended. The sizes are in bytes, by the system's own counts."""

    code: int
    output: str  # Both standard output and standard error.
    peak: int
    heap: int  # The peak of just the heap and stacks.
    read: int
    written: int


def proc_numbers(pid, name):
    with open(f"/proc/{pid}/{name}") as file:
        return {key: int(n) for key, n in re.findall(r"(\w+):\s+(\d+)", file.read())}


def bytes_moved(pid):
    counted = proc_numbers(pid, "io")
    return counted["rchar"], counted["wchar"]


def watch(command, cores, stop=None):
    """Runs a command to its end. `stop` is a signal, and the bytes moved after which to send it."""
    child = subprocess.Popen(
        command, stdout=subprocess.PIPE, stderr=subprocess.STDOUT, text=True, env={"STET_CORES": str(cores)}
    )

    # The peak in a child's resource usage would include this script's own memory, so watch it run.
    peak = heap = 0
    while not os.waitid(os.P_PID, child.pid, os.WEXITED | os.WNOHANG | os.WNOWAIT):
        status = proc_numbers(child.pid, "status")
        peak = max(peak, 1024 * status.get("VmHWM", 0))
        heap = max(heap, 1024 * status.get("RssAnon", 0))
        if stop and sum(bytes_moved(child.pid)) >= stop[1]:
            os.kill(child.pid, stop[0])
            stop = None
        time.sleep(0.001)
    read, written = bytes_moved(child.pid)
    output = child.stdout.read()
    return Watched(child.wait(), output, peak, heap, read, written)


def skip_unless_counted():
    if not os.path.exists("/proc/self/io"):
        with open(os.environ["SKIP_FILE"], "w") as reason:
            reason.write("this system doesn't count a process's reads and writes")
        sys.exit()


def allowance(cores):
    """How far the whole process may go over its limit."""
    return RUNTIME_MEMORY if cores <= 4 else MANY_CORES_MEMORY


def line(name, report):
    """What follows a name in the program's report."""
    return re.search(rf"{name}: +(.*)", report)[1]


def figure(name, report):
    """The first number there."""
    return int(re.search(r"\d+", line(name, report))[0])


def noise(size):
    return b"".join(random.randbytes(min(MIB, size - at)) for at in range(0, size, MIB))
