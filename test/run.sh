#!/bin/sh
# Runs the built program, $PROGRAM, on a real disk. It starts in an empty folder.
set -eu

"$PROGRAM" --help | grep -q usage
"$PROGRAM" init > /dev/null

# Twenty technicians record at once. Every bottle is kept, with a serial number of its own.
for technician in $(seq 20); do
  "$PROGRAM" found "P$technician" -n 100 --date 2020-01-01 > "printed.$technician" &
done
wait

cat printed.* | cut -d' ' -f1 | sort > printed
"$PROGRAM" labels --date 2020-01-01 | cut -d' ' -f1 | sort | diff - printed
test "$(cut -d- -f2 printed | sort -u | wc -l)" -eq 20

# Then they all plan at once, and each records their own sheet. No number is given out twice.
for technician in $(seq 20); do
  {
    "$PROGRAM" plan "P$technician" --backup | sed 's/,,$/,90,/' > "sheet.$technician"
    "$PROGRAM" record "sheet.$technician" > "recorded.$technician"
  } &
done
wait

cat sheet.* | grep -v '^label' | cut -d, -f1 | sort > reserved
cat recorded.* | cut -d' ' -f1 | sort | diff - reserved
test "$(cat printed reserved | cut -d- -f2 | sort -u | wc -l)" -eq 60
