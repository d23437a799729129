#!/bin/sh
# Checks one job of 5,000 on a real disk, while Linux reports each folder that's opened.
set -eu
export PYTHONPATH="$(dirname "$0")" PYTHONDONTWRITEBYTECODE=1

python3 - <<'PYTHON'
import ctypes, os, struct, subprocess
from lab import put, put_crowns

def survey(*options):
    command = [os.environ["PROGRAM"], "jobs", "memory", *options]
    result = subprocess.run(command, stdout=subprocess.PIPE, text=True)
    return result.returncode, result.stdout.splitlines()

libc = ctypes.CDLL(None)
IN_OPEN = 0x20

def survey_alone(job):
    watch = libc.inotify_init()
    assert libc.inotify_add_watch(watch, b"jobs", IN_OPEN) >= 0
    code, lines = survey("--job", job)
    events, opened = os.read(watch, 1 << 20), set()
    os.close(watch)
    while events:
        end = 16 + struct.unpack_from("iIII", events)[3]
        opened.add(os.fsdecode(events[16:end].rstrip(b"\0")))
        events = events[end:]
    assert opened == {"", job}, opened  # "" is JOBS itself.
    return code, lines[-1]

put_crowns(range(4000))
assert survey()[0] == 0
put_crowns(range(4000, 5000))
for job in [7, 8]:
    put(f"jobs/{job}/scan-14.stl", 3, f"a fresh scan of {job}")
assert survey_alone("70") == (0, "1 ready, 0 stale, 0 uncertain")

# The new name isn't UTF-8.
renamed = os.fsdecode(b"7 \xff")
os.rename("jobs/7", f"jobs/{renamed}")
assert survey_alone(renamed) == (1, "0 ready, 1 stale, 0 uncertain")

code, lines = survey()
assert (code, lines[-1]) == (1, "4998 ready, 2 stale, 0 uncertain")
changes = [line for line in lines if line.startswith(("  changed", "  removed", "  recopied"))]
assert changes == ["  changed   8/scan-14.stl"], changes
PYTHON
