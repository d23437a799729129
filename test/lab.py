# What the scripts in this folder share.
import os, time

def put(path, hours_ago, contents=None):
    """Writes a file that's dated some hours ago. It holds its own path, unless it's given contents."""
    os.makedirs(os.path.dirname(path), exist_ok=True)
    with open(path, "w") as file:
        file.write(path if contents is None else contents)
    date = time.time() - hours_ago * 3600
    os.utime(path, (date, date))

def put_crowns(jobs):
    """Gives each job a ready crown for tooth 14."""
    for job in jobs:
        for name, hours_ago in [("scan-14.stl", 3), ("design-14.stl", 2), ("mill-14.nc", 1)]:
            put(f"jobs/{job}/{name}", hours_ago)
