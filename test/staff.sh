#!/bin/sh
# Forty staff record at once on a real disk, starting with no office.csv, while others read.
set -eu

mkdir day
printf 'household,name,school\nH1,Mia,Elm\n' > day/students.csv
printf 'guardian,household,name,phone,email\nG1,H1,Ana,312-555-0101,\n' > day/guardians.csv
printf 'bulletin,version,issued,schools,text\nsnow,1,2026-01-07T09:00:00Z,all,Closed\n' > day/bulletins.csv
printf 'send,time,bulletin,version,guardian,channel,to\n' > day/sends.csv
printf 'send,time,result\n' > day/results.csv

runs=
for n in $(seq 40); do
  "$PROGRAM" record day H1 busy --bulletin snow --version 1 --by "Clerk $n" --phone 312-555-0101 \
    --note "$(printf 'a "b",\nnote %s.' "$n")" > /dev/null &
  runs="$runs $!"
  "$PROGRAM" calls day > /dev/null &
  runs="$runs $!"
done

failures=0
for run in $runs; do wait "$run" || failures=$((failures + 1)); done
[ "$failures" = 0 ]

"$PROGRAM" calls day > calls
[ "$(grep -c '^  Office' calls)" = 40 ]
for n in $(seq 40); do grep -q "by Clerk $n: call 312-555-0101, busy; a \"b\",.*note $n\.\$" calls; done
[ "$(ls -A day | wc -l)" = 6 ]
