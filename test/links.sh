#!/bin/sh
# office.csv is a symbolic link to a shared drive, on a real disk.
set -eu

mkdir -p site/day site/drive
cd site
printf 'household,name,school\nH1,Mia,Elm\n' > day/students.csv
printf 'guardian,household,name,phone,email\nG1,H1,Ana,312-555-0101,\n' > day/guardians.csv
printf '%s\n' bulletin,version,issued,schools,text \
  snow,1,2026-01-07T09:00:00Z,all,Open snow,2,2026-01-07T10:00:00Z,all,Closed > day/bulletins.csv
printf '%s\n' send,time,bulletin,version,guardian,channel,to \
  s1,2026-01-07T10:01:00Z,snow,2,G1,text,312-555-0101 > day/sends.csv
printf 'send,time,result\ns1,2026-01-07T10:01:05Z,delivered\n' > day/results.csv

tell='record day H1 told --bulletin snow --version 1 --by Pat'

# Each command has to exit with 2, name the file, print no report and create nothing.
all_stop() {
  before=$(ls -AR)
  for command in 'calls day' 'history day' "$tell"; do
    echo "$1: $command"
    code=0
    "$PROGRAM" $command > ../output 2> ../errors || code=$?
    [ "$code" = 2 ]
    [ ! -s ../output ]
    grep 'office\.csv' ../errors
    [ "$(wc -l < ../errors)" = 1 ]
    [ "$(ls -AR)" = "$before" ]
  done
}

echo time,bulletin,version,household,result,phone,by,note > drive/kept.csv
ln -s ../drive/kept.csv day/office.csv
"$PROGRAM" $tell > ../output
grep -q '^H1: OUTDATED' ../output
[ -L day/office.csv ]

mv drive/kept.csv away.csv
all_stop 'the file was moved away'

mv away.csv drive/kept.csv
"$PROGRAM" calls day > ../output
grep -q '^H1: OUTDATED' ../output

# These are the other ways for office.csv to be there, but lead to nothing that can be read.
ln -s gone.csv drive/hop.csv
printf '\377' > drive/binary.csv
for target in gone.csv "$PWD/drive/gone.csv" ../unmounted/kept.csv ../drive/hop.csv \
    ../drive/kept.csv/below.csv office.csv ../drive ../drive/binary.csv; do
  rm day/office.csv
  ln -s "$target" day/office.csv
  all_stop "a link to $target"
done

rm day/office.csv
mkdir day/office.csv
all_stop 'a folder'
