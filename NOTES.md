# Notes

## Open questions about the spec
None.

## Rules that must always hold
1. A stem is never heated again before its cooling time has passed.
2. No pulse exceeds its plant's energy cap, whatever the charger does.
3. Every result names the method used, and every total names its methods.
4. Only nights marked humid and windless may change a probe's zero, or correct a total.
5. A broken wire or heater shows up as a fault, and never as a flow or another plant's trouble.
6. The flow that's printed is close to what the plant drank, however the day warms or cools. For
   a day's litres, down to no flow, the limit is README.md's: a percentage plus litres per cm².
7. A measurement keeps only a few running sums, and never its samples.
8. A day's litres cover all 24 hours or are left empty, and an hour with a fault is never filled.
9. The choice of report never changes a pulse.
10. With `--zero-night`, no other night changes a zero or corrects a total.
11. The choice of night never changes a pulse.
12. Every row that was typed is used, or its file is refused.
13. Labels that are the same never count as two plants or two varieties.
14. Once a wire or heater is found broken, no hour is without a fault until a later measurement gets
    through. One that's finished has got through, even if it's too faint to give a flow.

## Other rules
- The line breaks that no cell may hold are LF and CR, and a heading is a cell too. An empty line,
  or a spreadsheet's blank row of just commas, isn't a row, and is skipped.
- A night's marks cover 22:00 to 05:00, and it has the date of the evening on which it starts.
- Every run starts with new, cold stems. Cooling doesn't carry over from the run before.
- The white space around a label is what Unicode calls so, which leaves out the zero-width space.
  Any inside a label counts. A label is printed as it was typed, less spaces and tabs around it.
- A flow from a cap under 8 J is still printed, though noise now and then puts it 10 to 17% out.
- A still night that's too faint to read counts against a probe, which is then `too_crooked`.
- A probe with no zero gives flows, with `zero_night` empty and no fault.
- A stem rests for at least 10 minutes, however short its cooling time. Its next measurement then
  starts with a minute of baseline, so a cooling time of 15 minutes gives a pulse every 16.
- If the rig falls so far behind that a stem wouldn't be cool for its next pulse, that measurement
  is put off until it will be. The simulated rig is never late.
- The rig fires at most 900 pulses an hour, and of the plants that have rested, the one that has
  gone longest without a turn goes first. While every cooling time is under an hour, up to 900
  plants each have a reading or a fault in every hour after the first, and more than that share the
  turns evenly. With over 900 plants, or any longer cooling time, some rows can have neither.
- The warning for over 900 plants goes by their number alone, whatever their cooling times. Input
  that's refused gets no warning.
- In the hourly log, an hour's flow is the mean of its readings. An hour with none has empty cells
  for its flow and method, and never a 0.
- A reading belongs to the hour in which it's finished, 100 seconds after its pulse. No measurement
  is started that the run would cut short.
- A measurement with a fault is left out of its hour, and the plant is tried again after its rest.
  A stem isn't heated if a needle's wire is already broken when charging starts, 2 seconds before.
- A pulse into a broken heater counts toward the cooling time.
- A measurement counts toward a zero only if its pulse is at 22:00 or later, and it's finished
  before 05:00. A still night in which a probe has no such measurement changes nothing.
- A new zero takes effect at 05:00, and replaces the last one. In the hourly log, it never corrects
  the hours before it.
- A probe that's `too_crooked` keeps its old zero, and gives no flow until a later still night
  finds its needles. It's still pulsed, so that it can recover.
- If only one method has an answer, it's used, even on the other side of 40 cm/h. The peak is only
  used if both its time and the way that the needle then cools show at least 25 cm/h. So slow sap
  with a cold lower needle is a fault, even if the upper needle is too near.
- Downward flow is negative, and only the ratio can read it.
- All wood is taken to have a diffusivity of 0.25 mm²/s and a heat capacity of 2.8 J/cm³K.

## Rules of the reports by day and by variety
- `--by` is `hour`, which is the default, `day` or `variety`. Anything else is bad input.
- The first still night that gives a probe a zero, or finds it `too_crooked`, also applies to all
  that it measured before, which may change a number, a method or a fault. Later nights apply from
  05:00. A probe that never has such a night is taken to be straight.
- A correction never takes away a fault of a wire, the heater or the charger.
- After that, a gap is a whole stretch of a plant's hours with no reading, and may cross days. It's
  filled only if it's one or two hours long and none of them has a fault. Its hours lie evenly on a
  line between the hours on either side, or at the run's start or end, copy their one neighbor.
- A day that's mostly filled keeps its litres.
- An hour with both a reading and a fault counts as read, so a gap can be filled from it.
- A day's `method` covers the hours that its gaps were filled from, even another day's.
- A day's `zero_night` is that of its first hour, after correction.
- A variety's mean, standard error and method cover just its plants that have litres that day. A
  blank variety is a variety too.
- Litres and errors are rounded only when they're printed, to three decimals, and never to `-0.000`.

## Rules of `--zero-night DATE`
- DATE names the night that starts on its evening. Above, "a still night" then means that one alone:
  no other gives a zero, finds a probe `too_crooked` or lets one recover.
- In the hourly log, probes are taken to be straight until it ends at 05:00, and what it found then
  holds to the end of the run. By day and by variety, what it found applies to the whole run.
- A probe with no measurement in it is taken to be straight throughout, with `zero_night` empty.
- It's bad input if DATE isn't a date, has no row in the weather file, or has a night that isn't
  marked both humid and windless.
