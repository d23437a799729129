#!/bin/sh
# Runs the built program, $PROGRAM, on a real disk. It starts in an empty folder.
set -eu

put() { # PATH CONTENTS DATE
  mkdir -p "jobs/$(dirname "$1")"
  echo "$2" > "jobs/$1"
  touch -d "$3" "jobs/$1"
}

survey() { # EXIT_CODE
  code=0
  "$PROGRAM" jobs memory > raw || code=$?
  tr -s ' ' < raw > out
  [ "$code" = "$1" ] || { echo "expected exit code $1, but got $code:"; cat raw; exit 1; }
}

says() {
  grep -qxF -- "$1" out || { echo "expected the line '$1' in:"; cat out; exit 1; }
}

for tooth in 14 15 16; do put "1042/scan-$tooth.stl" "scan $tooth" '3 hours ago'; done
put 1042/design-14-16.stl design '2 hours ago'
put 1042/mill-14-16.nc milling '1 hour ago'
snapshot() { find jobs -printf '%p %s %T@ %C@\n' | sort; }
before=$(snapshot)
survey 0
says '1042 14+15+16 ready'
[ "$before" = "$(snapshot)" ] || { echo 'the survey changed the jobs'; exit 1; }

# Copied again, with a new date and with the old one.
touch jobs/1042/scan-14.stl
sleep 0.05
cp -p jobs/1042/scan-16.stl copy && cp -p copy jobs/1042/scan-16.stl
survey 0
says ' recopied 1042/scan-14.stl'
says ' recopied 1042/scan-16.stl'

# A scanner still has its file open. Linux tells that only by a lease, which not every disk has.
exec 3>> jobs/1042/scan-15.stl
if python3 -c '
import fcntl, os
fcntl.fcntl(os.open("copy", os.O_RDONLY), fcntl.F_SETLEASE, fcntl.F_RDLCK)' 2> /dev/null; then
  survey 1
  says '1042 14+15+16 uncertain check scan scan-15.stl is still being written'

  # A design is replaced while its milling file is open.
  put 7/scan-14.stl 'scan of 7' '3 hours ago'
  put 7/design-14.stl 'design of 7' '2 hours ago'
  exec 4> jobs/7/mill-14.nc
  echo half >&4
  survey 1
  put 7/design-14.stl 'second design of 7' '1 hour ago'
  echo rest >&4
  exec 4>&-
  survey 1
  says "7 14 uncertain check milling design-14.stl arrived while mill-14.nc couldn't be read"
  rm -r jobs/7
fi
exec 3>&-

# Replaced, with the same size and the same date.
cp -p jobs/1042/scan-15.stl copy
echo 'SCAN 15' > jobs/1042/scan-15.stl
touch -r copy jobs/1042/scan-15.stl
survey 1
says ' changed 1042/scan-15.stl'
says '1042 14+15+16 stale redo design scan-15.stl has contents that arrived after design-14-16.stl'

# Files that mustn't hang the survey, lead it elsewhere or stop it.
mkdir jobs/odd
mkfifo jobs/odd/scan-21.stl
ln -s /dev/zero jobs/odd/scan-22.stl
put "odd/scan-23-$(printf '\377').stl" scan '1 hour ago'
put odd/scan-24.stl scan '2400-01-01'
put odd/design-24.stl design '1902-01-01'
survey 1
says "odd 21 uncertain check scan scan-21.stl isn't a regular file"
says "odd 22 uncertain check scan scan-22.stl is a link, and links aren't followed"
says 'odd 23 uncertain check design tooth 23 has no design file'
says 'odd 24 uncertain check design scan-24.stl came with a future date'

# Of several surveys at once, exactly one reports a change.
put 1042/design-14-16.stl 'second design' now
for run in 1 2 3 4 5 6; do "$PROGRAM" jobs memory > "parallel$run" & done
wait
[ "$(grep -l 'changed  *1042/design' parallel? | wc -l)" = 1 ]
[ "$(grep -l 'redo milling' parallel? | wc -l)" = 6 ]
