#!/bin/sh
# Runs the built program on a large district's day: 200,000 homes, 400,000 students, 600,000 sends.
# The first 20,000 homes all list the same phone, as when an office's number fills a required field.
# So those are all missed, whatever arrives there.
set -eu

mkdir day
awk 'BEGIN {
  students = "day/students.csv"; guardians = "day/guardians.csv"; bulletins = "day/bulletins.csv"
  sends = "day/sends.csv"; results = "day/results.csv"; day = "2026-01-07T"
  print "household,name,school" > students
  print "guardian,household,name,phone,email" > guardians
  print "bulletin,version,issued,schools,text" > bulletins
  print "send,time,bulletin,version,guardian,channel,to" > sends
  print "send,time,result" > results
  print "snow,1," day "09:00:00Z,all,Closing at 1:30" > bulletins
  print "snow,2," day "10:00:00Z,all,Closing at 12:30" > bulletins

  for (n = 0; n < 200000; n++) {
    phone = sprintf("312%07d", n < 20000 ? 0 : n)
    print "H" n ",First " n ",School " n % 300 > students
    print "H" n ",Second " n ",School " n % 77 > students
    print "G" n ",H" n ",Guardian " n "," phone ",g" n "@example.org" > guardians
    print "a" n "," day "09:01:00Z,snow,1,G" n ",text,+1" phone > sends
    print "b" n "," day "10:01:00Z,snow,2,G" n ",text,+1" phone > sends
    print "c" n "," day "10:05:00Z,snow,2,G" n ",call,+1" phone > sends

    # Of every ten homes, one hears nothing and one hears only the first version.
    print "a" n "," day "09:01:05Z," (n % 10 == 0 ? "bounced" : "delivered") > results
    print "b" n "," day "10:01:05Z,bounced" > results
    print "c" n "," day "10:05:30Z," (n % 10 < 2 ? "no_answer" : "answered") > results
  }
}'

start=$(date +%s)
"$PROGRAM" calls day > calls
grep -qx '200,000 homes: 144,000 reached, 18,000 outdated, 38,000 missed' calls
[ "$(grep -c '^H[0-9]*0: MISSED' calls)" = 20000 ]
[ "$(grep -c '^H[0-9]*1: OUTDATED' calls)" = 18000 ]
[ "$(grep -c '^H' calls)" = 56000 ]
[ "$(grep -c '(shared by too many homes)' calls)" = 40000 ]
[ "$(grep -c 'someone else' calls)" = 0 ]

"$PROGRAM" history day > history
[ "$(grep -c '^H' history)" = 200000 ]
echo "Both commands took $(( $(date +%s) - start )) s"

# Most homes have children at two schools, and still make one entry.
start=$(date +%s)
"$PROGRAM" calls day --by-school > grouped
[ "$(grep -c '^== ' grouped)" = 300 ]
[ "$(grep -m1 '^== ' grouped)" = '== School 0: 667 homes to call ==' ]
[ "$(grep '^== ' grouped | tail -1)" = '== School 299: 66 homes to call ==' ]
[ "$(grep -v '^== ' grouped | grep . | sort | cksum)" = "$(grep . calls | sort | cksum)" ]
echo "Grouping by school took $(( $(date +%s) - start )) s"

# The office has tried every home once, and told half of those that had heard nothing at a real phone.
awk 'BEGIN {
  print "time,bulletin,version,household,result,phone,by,note"
  for (n = 0; n < 200000; n++) {
    result = n >= 20000 && n % 20 == 0 ? "told" : n < 20000 ? "voicemail" : "busy"
    printf "2026-01-07T10:30:00Z,snow,2,H%d,%s,312%07d,Pat,note %d\n", n, result, n < 20000 ? 0 : n, n
  }
}' > day/office.csv

start=$(date +%s)
"$PROGRAM" record day H1 told --bulletin snow --version 2 --by Lee > recorded
grep -qx '200,000 homes: 153,001 reached, 18,000 outdated, 28,999 missed' recorded
grep -q '^H1: reached .*(office told)$' recorded
[ "$(wc -l < day/office.csv)" = 200002 ]
echo "Recording one more contact took $(( $(date +%s) - start )) s"
