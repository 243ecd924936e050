# Reviews

## 2027-01-09, after `--zero-night`
I found one bug, in the accuracy of slow plants' litres, and none in `--zero-night` itself.

### What I tried
- 300 random plots, by hour, day and variety, with no night chosen and with each still night. They
  had needles at and past the 2 mm limit, caps from 1 J, cooling from 0 to 2,000 minutes, and wires
  that broke during the chosen night. No other night gave a zero, and no choice changed which hours
  were measured. Gaps, litres, means and standard errors agreed with sums made outside the program.
- Flows and litres against what the simulated plants drank, from 2 to 300 cm/h. For plants like the
  demo's, README.md's table of what filling costs is about right.
- Odd dates and options, and files that were empty, doubled, cut short or piped in, or had a BOM,
  CRLF, misspelled columns or odd names. Each was read properly or refused with exit code 2.
- 100,000 plants for a week, and one plant for ten years. Each took under 10 seconds, by variety.

### Bug: a slow plant's litres can be well outside the stated limit, with no warning
plants.csv has the ticket's slow plant, with a longer cooling time:

    name,variety,sapwood_cm2,cooling_minutes,cap_joules,noon_cm_per_hour,upper_mm,lower_mm,breaks,breaks_after_hours
    A1,Typica,11.5,175,8,10,6.7,5.6,,

weather.csv:

    date,sun_percent,night_humid,night_windless
    2027-01-08,100,yes,yes
    2027-01-09,40,yes,yes
    2027-01-10,100,yes,yes

Run `tmp/main plants.csv weather.csv --by day --seed 76`.

**The right answer** for the 9th is within 16% of 0.235 litres, so from 0.198 to 0.273. The plant
drank 10 cm/h × 40% × 24/π hours × 11.5 cm² × 2.8/4.18 = 235 g. The ticket and rule 6 of NOTES.md
make README.md's account of filling the limit on accuracy. Its worst for 120 to 179 minutes is 16%,
and this input meets all of its conditions: a still night, needles within 0.8 mm, and 40 to 100%
sun. The cap is one that README.md recommends.

**The program printed** `2027-01-09,A1,Typica,0.294,ratio,8,16,2027-01-08,`, which is 25% too much.

Of seeds 1 to 200, 12 are over the limit. With `noon_cm_per_hour` at 5, the default seed gives 0.145
for 0.118, with or without `--zero-night 2027-01-08`. I also ran 600 such plants, with cooling times
of 120 to 179 minutes, for 14 days of 100% and 40% sun in turn, every night still:

| Noon cm/h | Days over the limit, of 8,400 | Worst |
|-|-|-|
| 20 | 10 | 25% |
| 10 | 70 | 33% |
| 5 | 633 | 51% |
| 2 | 2,987 | 106% |

The table's other rows understate it too. With 8 J and nothing filled, plants of 2 to 5 cm/h were up
to 21% off at 15 minutes, where it says 2%, and 44% at 59 minutes, where it says 11%.

### For the owner to decide
README.md or NOTES.md allows each of these, but they could hurt a user.
- **A probe that misses the chosen night prints litres with no fault, however crooked it is.** Take
  `A,v,11.5,15,20,28,9,6,heater,40` and two days of full sun with still nights. By day, the first
  has no litres and `too_crooked`. With the second night chosen, it has 0.436 litres for a true
  1.648, which would count in its variety's mean. Only `zero_night` and `unzeroed` show it.
- **A big plot loses accuracy, and then all its litres, whatever its cooling time.** With copies of
  the demo's A1 at 15 minutes, in the weather above, the worst day was 3% off for 900 plants and 12%
  for 901. With 2,750 plants nearly half the days had no litres, and with 2,850 none had any, with
  no fault and exit code 0. README.md gives both effects by cooling time alone.
- **A low cap can cost the whole trial.** A straight probe with a 4 J cap is found `too_crooked`,
  which sends its user to drill new holes. With a night chosen, it can't recover.
- **Names that look alike are different.** `A2`, and `A2` with a no-break space after it, are two
  plants. `Catuaí` is two varieties if its accent is stored in two ways, each with its own mean.
