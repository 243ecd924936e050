# Notes

## Rules that must always hold
1. A stem is never heated again before its cooling time has passed.
2. No pulse exceeds its plant's energy cap, whatever the charger does.
3. Every result names the method used, and every total names its methods.
4. Only nights marked humid and windless may change a probe's zero or correct a total, and with
   `--zero-night`, only the chosen one may.
5. A broken wire or heater shows up as a fault, and never as a flow or another plant's trouble. Once
   it's found, no hour is without a fault until a later measurement is finished, even one that's too
   faint to give a flow.
6. The flow that's printed is close to what the plant drank, however the day warms or cools. For
   a day's litres, down to no flow, the limit is README.md's: a percentage plus litres per cm².
7. A measurement keeps only a few running sums, and never its samples.
8. A day's litres cover all 24 hours or are left empty, and an hour with a fault is never filled.
9. Neither the choice of report nor the choice of night ever changes a pulse.
10. Every row that was typed is used, or its file is refused.
11. Labels that are the same never count as two plants or two varieties.

## Other rules
### Input and output
- No cell may hold an LF or a CR, even a heading or a cell in a column that isn't used. An empty
  line, or a spreadsheet's blank row of just commas, isn't a row, and is skipped.
- The white space around a label is what Unicode calls so, which leaves out the zero-width space.
  Any inside a label counts. A label is printed as it was typed, less spaces and tabs around it.
- The warning for a big plot goes by the number of plants alone, whatever their cooling times. Input
  that's refused gets no warning.
- Litres and errors are rounded only when they're printed, to three decimals, and never to `-0.000`.

### The schedule
- Every run starts with new, cold stems. Cooling doesn't carry over from the run before.
- A stem rests for at least 10 minutes, however short its cooling time. Its next measurement then
  starts with a minute of baseline, so a cooling time of 15 minutes gives a pulse every 16.
- Of the plants that have rested, the one that has gone longest without a turn goes first. While
  every cooling time is under an hour, up to 900 plants each have a reading or a fault in every hour
  after the first, and more than that share the turns evenly. With over 900 plants, or any longer
  cooling time, some rows can have neither.
- If the rig falls so far behind that a stem wouldn't be cool for its next pulse, that measurement
  is put off until it will be. The simulated rig is never late.
- A reading belongs to the hour in which it's finished, 100 seconds after its pulse. No measurement
  is started that the run would cut short.
- A measurement with a fault is left out of its hour, and the plant is tried again after its rest.
  A stem isn't heated if a needle's wire is already broken when charging starts, 2 seconds before.
  A pulse into a broken heater counts toward the cooling time.

### Reading a flow
- If only one method has an answer, it's used, even on the other side of 40 cm/h. The peak is only
  used if both its time and the way that the needle then cools show at least 25 cm/h. So slow sap
  with a cold lower needle is a fault, even if the upper needle is too near.
- Downward flow is negative, and only the ratio can read it.
- All wood is taken to have a diffusivity of 0.25 mm²/s and a heat capacity of 2.8 J/cm³K.

### The zero
- A measurement counts toward a zero only if its pulse is at 22:00 or later, and it's finished
  before 05:00. A still night in which a probe has no such measurement changes nothing.
- A still night that's too faint to read counts against a probe, which is then `too_crooked`.
- A probe that's `too_crooked` keeps its old zero, and is still pulsed, so that it can recover.

### Litres per day
- Correcting an earlier hour may change its number, its method, or a faint or `too_crooked` fault.
- Gaps are found after that correction. A gap is a whole stretch of a plant's hours with no reading,
  and may cross days, so a day's `method` can come from another day's hours.
- A gap can be filled from an hour that has both a reading and a fault.
