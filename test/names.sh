#!/bin/sh
# Surveys 5,000 exported jobs and 50,000 ignored CT slices by 200 rules, and then changes the rules.
set -eu
export PYTHONPATH="$(dirname "$0")" PYTHONDONTWRITEBYTECODE=1

python3 - <<'PYTHON'
from lab import put

files = [("UpperJaw.stl", 3), ("LowerJaw.stl", 3), ("14-16-bridge_cad.stl", 2), ("14-16.nc", 1)]
for job in range(5000):
    for name, hours_ago in files:
        put(f"jobs/{job}/{job:05}-{name}", hours_ago)

for number in range(50000):
    put(f"jobs/{number % 50}/ct/{number}.dcm", 0)

# The rules that match come last.
with open("names", "w") as file:
    for machine in range(195):
        print(f"mill *-{{teeth}}-*.machine{machine}", file=file)
    print("ignore *.dcm\nupper *-UpperJaw.*\nlower *-LowerJaw.*", file=file)
    print("design *-{teeth}-*_cad.stl\nmill *-{teeth}.nc", file=file)
PYTHON

"$PROGRAM" jobs memory --names names > out
[ "$(tail -n 1 out)" = '5000 ready, 0 stale, 0 uncertain' ]

# Slices come and go in the middle of a survey.
python3 - <<'PYTHON'
import os, subprocess

command = [os.environ["PROGRAM"], "jobs", "memory", "--names", "names"]
with open("out", "w") as out:
    survey = subprocess.Popen(command, stdout=out)
    while survey.poll() is None:
        slices = [f"jobs/{job}/ct/passing.dcm" for job in range(50)]
        for path in slices:
            open(path, "w").close()
        for path in slices:
            os.remove(path)
assert survey.returncode == 0
PYTHON

grep -qx 'Nothing has changed since the last survey.' out

# The rule for upper jaws is lost for one survey, while one of them is scanned again.
grep -v '^upper' names > fewer
echo fresh > jobs/7/00007-UpperJaw.stl
touch -d '3 hours ago' jobs/7/00007-UpperJaw.stl
code=0
"$PROGRAM" jobs memory --names fewer > out || code=$?
[ "$code" = 1 ]
[ "$(tail -n 1 out)" = '0 ready, 0 stale, 5000 uncertain' ]

code=0
"$PROGRAM" jobs memory --names names > out || code=$?
[ "$code" = 1 ]
[ "$(tail -n 1 out)" = '4999 ready, 1 stale, 0 uncertain' ]
