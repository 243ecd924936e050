#!/bin/sh
# Runs the built program, $PROGRAM, with every lane of the converter busy for two days. Most of
# the probes are crooked, and the first night corrects them.
set -eu

awk 'BEGIN {
  printf "name,variety,sapwood_cm2,cooling_minutes,cap_joules,"
  print "noon_cm_per_hour,upper_mm,lower_mm,breaks,breaks_after_hours"
  for (i = 0; i < 900; i++) printf "p%d,Typica,10,15,%d,%d,%.1f,%.1f,,\n",
    i, 8 + i % 15, 5 + i % 120, 5.4 + i % 13 / 10, 5.5 + i % 11 / 10
}' > plants.csv

cat > weather.csv <<END
date,sun_percent,night_humid,night_windless
2027-01-08,100,yes,yes
2027-01-09,100,yes,yes
END

"$PROGRAM" plants.csv weather.csv > out.csv

# On the second day, each plant has a flow and a method in every hour, and no fault. The hours add
# up to the area under the simulated half sine wave.
awk -F, '
  function complain(message) { print message; failed = 1; exit 1 }
  NR > 1 + 24 * 900 {
    if ($6 !~ /^(ratio|peak|ratio\+peak)$/ || $NF != "") complain("bad row: " $0)
    total[substr($2, 2)] += $5
  }
  END {
    if (failed) exit 1
    if (NR != 1 + 48 * 900) complain("wrong number of rows: " NR)
    for (i = 0; i < 900; i++) {
      expected = (5 + i % 120) * 24 / 3.14159
      if ((total[i] - expected) ^ 2 > (1.5 + 0.02 * expected) ^ 2) {
        complain("p" i " carried " expected " cm, but the log has " total[i])
      }
    }
  }' out.csv

code=0
"$PROGRAM" missing weather.csv 2> err || code=$?
test "$code" = 2
grep -q 'no such file or folder' err

# A log that couldn't be written doesn't pass for a finished one.
if [ -c /dev/full ]; then
  code=0
  "$PROGRAM" plants.csv weather.csv > /dev/full 2> err || code=$?
  test "$code" = 3
  grep -q 'the output is incomplete' err
fi
