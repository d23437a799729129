#!/bin/sh
# Surveys 5,000 jobs, a full mouth with many versions, and a 1 GiB scan, then renames and copies them.
set -eu
export PYTHONPATH="$(dirname "$0")" PYTHONDONTWRITEBYTECODE=1

python3 - <<'PYTHON'
from lab import put, put_crowns

put_crowns(range(5000))
for tooth in [quadrant * 10 + place for quadrant in range(1, 5) for place in range(1, 9)]:
    for version in range(10):
        put(f"jobs/mouth/scan-{tooth}-v{version}.stl", 90 - version)
        put(f"jobs/mouth/design-{tooth}-v{version}.stl", 60 - version)
    put(f"jobs/mouth/mill-{tooth}.nc", 1)
PYTHON

truncate -s 1G jobs/0/scan-14.stl
touch -d '3 hours ago' jobs/0/scan-14.stl
"$PROGRAM" jobs memory > out
[ "$(tail -n 1 out)" = '5032 ready, 0 stale, 0 uncertain' ]

# Only the last byte of the large scan changes, and it keeps its date.
touch -r jobs/0/scan-14.stl date
printf x | dd of=jobs/0/scan-14.stl bs=1 seek=1073741823 conv=notrunc status=none
touch -r date jobs/0/scan-14.stl
code=0
"$PROGRAM" jobs memory > out || code=$?
[ "$code" = 1 ]
[ "$(tail -n 1 out)" = '5031 ready, 1 stale, 0 uncertain' ]

# Every folder is renamed, and 2,000 scans that were seen in one job get their proper names.
python3 - <<'PYTHON'
from lab import put

for number in range(2000):
    put(f"jobs/1/jaw{number}.stl", 100)
PYTHON

code=0
"$PROGRAM" jobs memory > out || code=$?
[ "$code" = 1 ]
[ "$(grep -c 'names no stage' out)" = 2000 ]

python3 - <<'PYTHON'
import os

for number in range(2000):
    os.rename(f"jobs/1/jaw{number}.stl", f"jobs/1/scan-24-v{number}.stl")
for job in os.listdir("jobs"):
    os.rename(f"jobs/{job}", f"jobs/{job}-rush")
PYTHON

code=0
"$PROGRAM" jobs memory > out || code=$?
[ "$code" = 1 ]
[ "$(grep -c '^  recopied  1-rush/scan-24' out)" = 2000 ]
[ "$(grep -cE '^  (new|changed|removed) ' out)" = 0 ]
[ "$(tail -n 1 out)" = '5031 ready, 1 stale, 1 uncertain' ]

# Every job is copied with its dates, into a folder that was seen empty and so follows no old name.
# Only the stale job's copy is doubted.
ls jobs | sed 's|.*|jobs/&-copy|' | xargs mkdir
code=0
"$PROGRAM" jobs memory > out || code=$?
[ "$code" = 1 ]

python3 - <<'PYTHON'
import os, shutil

for job in os.listdir("jobs"):
    if job.endswith("-rush"):
        shutil.copytree(f"jobs/{job}", f"jobs/{job}-copy", copy_function=os.link, dirs_exist_ok=True)
PYTHON

code=0
"$PROGRAM" jobs memory > out || code=$?
[ "$code" = 1 ]
grep -q "^0-rush-copy .* uncertain .* was seen in job 0$" out
[ "$(tail -n 1 out)" = '10062 ready, 1 stale, 3 uncertain' ]
