#!/bin/sh
# Runs the built program, $PROGRAM, with every lane of the converter busy for two days. Most of
# the probes are crooked, and the first night corrects them.
set -eu

awk 'BEGIN {
  printf "name,variety,sapwood_cm2,cooling_minutes,cap_joules,"
  print "noon_cm_per_hour,upper_mm,lower_mm,breaks,breaks_after_hours"
  for (i = 0; i < 900; i++) printf "p%d,Typica,10,15,%d,%d,%.1f,%.1f,,\n",
    i, 8 + i % 15, 5 + i % 120, 5.4 + i % 13 / 10, 5.5 + i % 11 / 10
}' > plants.csv

cat > weather.csv <<END
date,sun_percent,night_humid,night_windless
2027-01-08,100,yes,yes
2027-01-09,100,yes,yes
END

"$PROGRAM" plants.csv weather.csv > out.csv 2> err
test ! -s err

# On the second day, each plant has a flow and a method in every hour, and no fault. The hours add
# up to the area under the simulated half sine wave.
awk -F, '
  function complain(message) { print message; failed = 1; exit 1 }
  NR > 1 + 24 * 900 {
    if ($6 !~ /^(ratio|peak|ratio\+peak)$/ || $NF != "") complain("bad row: " $0)
    total[substr($2, 2)] += $5
  }
  END {
    if (failed) exit 1
    if (NR != 1 + 48 * 900) complain("wrong number of rows: " NR)
    for (i = 0; i < 900; i++) {
      expected = (5 + i % 120) * 24 / 3.14159
      if ((total[i] - expected) ^ 2 > (1.5 + 0.02 * expected) ^ 2) {
        complain("p" i " carried " expected " cm, but the log has " total[i])
      }
    }
  }' out.csv

# By day, the first night corrects the first day too, so both days' litres are near the truth. The
# last 39 plants aren't read until just after 07:00, so their first hour is a copy of that reading.
"$PROGRAM" plants.csv weather.csv --by day > days.csv
awk -F, '
  NR > 1 {
    i = substr($2, 2) + 0
    filled = $1 == "2027-01-08" && i >= 900 - 39
    expected = (5 + i % 120) * (24 / 3.14159 + filled * sin(3.14159 / 12))
    carried = $4 * 1000 / (10 * 2.8 / 4.18)
    is_near = (carried - expected) ^ 2 <= (1.5 + 0.02 * expected) ^ 2
    if (!is_near || $6 != 24 - filled || $7 != filled || $8 != "2027-01-08") {
      print "expected " expected " cm in: " $0
      failed = 1
    }
  }
  END { exit failed || NR != 1 + 2 * 900 }' days.csv

"$PROGRAM" plants.csv weather.csv --by variety > varieties.csv
test "$(grep -c '^2027-01-0[89],Typica,.*,ratio+peak,900,0,0$' varieties.csv)" = 2

# With the second night chosen, both days have its zero. With the first, the hourly log is as it
# was until the second night ends, and keeps the first one's zero after that.
"$PROGRAM" plants.csv weather.csv --by day --zero-night 2027-01-09 > chosen.csv
test "$(grep -c '^2027-01-0[89],p[0-9]*,Typica,[0-9].*,2027-01-09,$' chosen.csv)" = 1800

"$PROGRAM" plants.csv weather.csv --zero-night 2027-01-08 > chosen.csv
grep -v '^2027-01-10T05' out.csv > earlier.csv
grep -v '^2027-01-10T05' chosen.csv | cmp - earlier.csv
test "$(grep -c '^2027-01-10T05.*,2027-01-08,$' chosen.csv)" = 900

# One more plant brings one warning, ahead of any report, but not of a refusal.
{ cat plants.csv; echo extra,Typica,10,15,20,28,6,6,,; } > big.csv
for grouping in hour day variety; do
  "$PROGRAM" big.csv weather.csv --by $grouping > both 2>&1
  test "$(grep -n 'at most 900 pulses an hour' both | cut -d: -f1)" = 1
done

"$PROGRAM" big.csv weather.csv --zero-night 2027-01-10 2> err || test $? = 2
test "$(cat err)" = "sapflow: --zero-night: the weather file has no row for 2027-01-10"

code=0
"$PROGRAM" missing weather.csv 2> err || code=$?
test "$code" = 2
grep -q 'no such file or folder' err

# A log that couldn't be written doesn't pass for a finished one.
if [ -c /dev/full ]; then
  for options in "" "--by day" "--by variety"; do
    code=0
    "$PROGRAM" plants.csv weather.csv $options > /dev/full 2> err || code=$?
    test "$code" = 3
    grep -q 'the output is incomplete' err
  done
fi
