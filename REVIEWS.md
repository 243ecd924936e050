# Reviews

## 2027-01-09, after `--zero-night`
I found one bug, in the accuracy of slow plants' litres, and none in `--zero-night` itself.

### What I tried
- 300 random plots, by hour, day and variety, with no night chosen and with each still night. They
  had needles at and past the 2 mm limit, caps from 1 J, cooling from 0 to 2,000 minutes, and wires
  that broke during the chosen night. No other night gave a zero, and no choice changed which hours
  were measured. Gaps, litres, means and standard errors agreed with sums made outside the program.
- Flows and litres against what the simulated plants drank, from 2 to 300 cm/h. For plants like the
  demo's, README.md's table of what filling costs is about right.
- Odd dates and options, and files that were empty, doubled, cut short or piped in, or had a BOM,
  CRLF, misspelled columns or odd names. Each was read properly or refused with exit code 2.
- 100,000 plants for a week, and one plant for ten years. Each took under 10 seconds, by variety.

### Bug: a slow plant's litres can be well outside the stated limit, with no warning
plants.csv has the ticket's slow plant, with a longer cooling time:

    name,variety,sapwood_cm2,cooling_minutes,cap_joules,noon_cm_per_hour,upper_mm,lower_mm,breaks,breaks_after_hours
    A1,Typica,11.5,175,8,10,6.7,5.6,,

weather.csv:

    date,sun_percent,night_humid,night_windless
    2027-01-08,100,yes,yes
    2027-01-09,40,yes,yes
    2027-01-10,100,yes,yes

Run `tmp/main plants.csv weather.csv --by day --seed 76`.

**The right answer** for the 9th is within 16% of 0.235 litres, so from 0.198 to 0.273. The plant
drank 10 cm/h × 40% × 24/π hours × 11.5 cm² × 2.8/4.18 = 235 g. The ticket and rule 6 of NOTES.md
make README.md's account of filling the limit on accuracy. Its worst for 120 to 179 minutes is 16%,
and this input meets all of its conditions: a still night, needles within 0.8 mm, and 40 to 100%
sun. The cap is one that README.md recommends.

**The program printed** `2027-01-09,A1,Typica,0.294,ratio,8,16,2027-01-08,`, which is 25% too much.

Of seeds 1 to 200, 12 are over the limit. With `noon_cm_per_hour` at 5, the default seed gives 0.145
for 0.118, with or without `--zero-night 2027-01-08`. I also ran 600 such plants, with cooling times
of 120 to 179 minutes, for 14 days of 100% and 40% sun in turn, every night still:

| Noon cm/h | Days over the limit, of 8,400 | Worst |
|-|-|-|
| 20 | 10 | 25% |
| 10 | 70 | 33% |
| 5 | 633 | 51% |
| 2 | 2,987 | 106% |

The table's other rows understate it too. With 8 J and nothing filled, plants of 2 to 5 cm/h were up
to 21% off at 15 minutes, where it says 2%, and 44% at 59 minutes, where it says 11%.

### For the owner to decide
README.md or NOTES.md allows each of these, but they could hurt a user.
- **A probe that misses the chosen night prints litres with no fault, however crooked it is.** Take
  `A,v,11.5,15,20,28,9,6,heater,40` and two days of full sun with still nights. By day, the first
  has no litres and `too_crooked`. With the second night chosen, it has 0.436 litres for a true
  1.648, which would count in its variety's mean. Only `zero_night` and `unzeroed` show it.
- **A big plot loses accuracy, and then all its litres, whatever its cooling time.** With copies of
  the demo's A1 at 15 minutes, in the weather above, the worst day was 3% off for 900 plants and 12%
  for 901. With 2,750 plants nearly half the days had no litres, and with 2,850 none had any, with
  no fault and exit code 0. README.md gives both effects by cooling time alone.
- **A low cap can cost the whole trial.** A straight probe with a 4 J cap is found `too_crooked`,
  which sends its user to drill new holes. With a night chosen, it can't recover.
- **Names that look alike are different.** `A2`, and `A2` with a no-break space after it, are two
  plants. `Catuaí` is two varieties if its accent is stored in two ways, each with its own mean.

## 2027-01-09, a second look
I found one small bug, in the last hour of a broken probe. The bug above is still there.

### What I tried
- README.md's table of what filling costs, on 100,000 days of plants of 25 to 300 cm/h, with dry and
  windy nights too. Its typical errors hold. Its worst cases were passed by about a point at most,
  as with 12.3% at 58 minutes and 14.1% at 117, so the large misses above are slow plants' alone.
- 2.8 million single readings after a still night, against the flow at the moment of their pulses,
  with needles from 3 to 100 mm and caps from 1.5 J. Misses were about as rare and as large as
  README.md says, and slow sap was never read by the peak.
- 12,000 sound probes with caps of 8 J or more and needles up to 1.8 mm out. None had a fault once
  it had a zero, and none was `too_crooked`.
- Plots of 200 to 1,799 plants, with mixed cooling times and breaking wires. No sound plant lost a
  turn that it's promised. No day lost its litres under 180 minutes of cooling, with up to 900
  plants, and all did at 190.
- 60 random plots in all three reports, against the program from before `--zero-night`. They were
  the same, byte for byte.
- Quoted cells, repeated columns, other encodings, odd numbers and the ends of the calendar. Files
  that were linked, swapped or replaced during a run, output that was closed or hit a size limit,
  and signals. Each was read properly or ended with an exit code other than 0, but for the ditto
  marks below.
- 900 plants for a year, in each report. Each took under 3 minutes, and at most 513 MB.

### Bug: a broken probe's last hour can have no reading and no fault
plants.csv:

    name,variety,sapwood_cm2,cooling_minutes,cap_joules,noon_cm_per_hour,upper_mm,lower_mm,breaks,breaks_after_hours
    A1,Typica,11.5,58,20,28,6,6,upper,3

weather.csv:

    date,sun_percent,night_humid,night_windless
    2027-01-08,100,yes,yes
    2027-01-09,100,yes,yes
    2027-01-10,100,yes,yes
    2027-01-11,100,yes,yes
    2027-01-12,100,yes,yes

Run `tmp/main plants.csv weather.csv | tail -2`.

**The right answer** has `upper_wire` in both rows. NOTES.md says that while every cooling time is
under an hour, up to 900 plants are each measured in every hour after the first. It allows a row
with no reading and no fault only with more plants or longer cooling. With its wire whole, this
plant does have a reading in the last hour.

**The program printed** a last row with no fault, as if the wire had been mended:

    2027-01-13T04:00,A1,Typica,,,,0,,upper_wire
    2027-01-13T05:00,A1,Typica,,,,0,,

That hour can then be filled. With `breaks_after_hours` at 118.5, `--by day` gives the last day
1.668 litres with one hour filled, though the wire was known to be broken before that hour began.
The day does list the fault.

It's rare with one plant, and usual on a full rig. With 900 copies of the demo's A1 for one day, all
with `upper,22.5`, the 862nd to the 886th have such a row and get litres, and the other 875 get
none. A broken heater does the same. I saw it only in a run's last hour.

### For the owner to decide
- **On a big plot, the order of the plants file can look like a difference between varieties.** I
  listed 900 copies of the demo's A1 as 20 varieties of 45, for three days of full sun and still
  nights. On the first day their means ran from 1.633 to 1.679 litres, and on later days from 1.630
  to 1.645, with standard errors of 0.003 or less. With 1,800 plants in two varieties, the first day
  gave 1.642 and 1.684, each ±0.001. README.md says that plants with the same cooling time err
  alike, but not that their place in the file matters.
- **Before a zero, a fault can blame the wrong needle.** `A1,Typica,11.5,15,12,70,7,6,,` has its
  upper needle 1 mm out and its lower one in place. On a day of full sun with no still night, it
  reports `lower_faint` at 08:00 and 15:00, and nothing about the upper one.
- **Two ditto marks lose a plant.** With `"` as the variety in two rows running, A2's and A3's, the
  file is valid CSV for one plant. It's printed as A2, with A3's litres and the text between the
  marks as its variety, and the exit code is 0. Names and varieties may have line breaks in them.
