"""What the scripts ask of the machine that they run on, and how they skip if it can't answer."""
import os


def skip(reason):
    with open(os.environ["SKIP_FILE"], "w") as file:
        file.write(reason)
    raise SystemExit


def peak_kilobytes(process):
    """Returns the most memory that a running process has used so far. Without /proc, it skips the script."""
    if not os.path.exists("/proc/self/status"):
        process.kill()
        skip("there's no /proc to read the memory from")
    with open(f"/proc/{process.pid}/status") as status:
        return next(int(line.split()[1]) for line in status if line.startswith("VmHWM"))
