# Notes

## Open questions about the spec
- **Which hours are a night?** Here a night's marks cover 22:00 to 05:00, and it has the date of
  the evening on which it starts.
- **Should a new zero correct the hours before it?** Here it doesn't, since those are already
  printed. Each row says which night's zero it used, if any.
- **Does cooling carry over from one run to the next?** Here every run starts with new, cold
  stems. On real hardware, the logger would have to wait out the cooling time after a restart.
- **How close is close enough, for a weak pulse?** With a cap under 8 J, noise now and then puts an
  hour's flow 10 to 17% out. Here those flows are still printed, and README.md asks for 8 J. To
  withhold them would cost such probes many good readings too.
- **Should a still night that's too faint to read count against a probe?** Here it does, since weak
  pulses look like needles that are far away. So a straight probe with a cap of 4.5 J is called
  `too_crooked`, and loses its daytime flows. It could get a fault of its own, or carry on unzeroed.
- **Should a probe with no zero give a flow?** Here it does, with `zero_night` empty and no fault. A
  needle that's 1 mm too near reads 45 cm/h as 75, and a lower one at 15 mm reads still sap as 36.
  To withhold those would leave a dry or windy site with no results.
- **Is an hour's flow the mean of its readings, or of the whole hour?** Here it's the readings', and
  an hour with none is left empty. With one reading an hour, a first hour of 13 cm/h can be logged
  as 0.5, though the day's total is right. With one every two hours, the rows add up to half of what
  the plant drank. Drawing a line between readings would mend both, but print flows that no method
  measured, and print them late.
- **When are two names the same plant?** Here it's only if they're spelled exactly alike, apart from
  spaces and tabs around them. `A1` and `a1` are two plants, each with its own cooling time.

## Rules that must always hold
1. A stem is never heated again before its cooling time has passed.
2. No pulse exceeds its plant's energy cap, whatever the charger does.
3. Every result names the method used.
4. Only nights marked humid and windless may change a probe's zero.
5. A broken wire or heater shows up as a fault, and never as a flow or another plant's trouble.
6. The flow that's printed is close to what the plant drank, however the day warms or cools.
7. A measurement keeps only a few running sums, and never its samples.

## Other rules
- A stem rests for at least 10 minutes, however short its cooling time. Its next measurement then
  starts with a minute of baseline, so a cooling time of 15 minutes gives a pulse every 16.
- If the rig falls so far behind that a stem wouldn't be cool for its next pulse, that measurement
  is put off until it will be. The simulated rig is never late.
- The rig fires at most 900 pulses an hour, and of the plants that have rested, the one that has
  gone longest without a turn goes first. While every cooling time is under an hour, up to 900
  plants are each measured in every hour after the first, and more than that share the turns evenly.
  With over 900 plants, or any longer cooling time, some rows can have no reading and no fault.
- An hour with no reading has empty cells for its flow and method, and never a 0.
- A reading belongs to the hour in which it's finished, 100 seconds after its pulse. No measurement
  is started that the run would cut short.
- A measurement with a fault is left out of its hour, and the plant is tried again after its rest.
  A stem isn't heated if a needle's wire is already broken when charging starts, 2 seconds before.
- A pulse into a broken heater counts toward the cooling time.
- A measurement counts toward a zero only if its pulse is at 22:00 or later, and it's finished
  before 05:00. A still night in which a probe has no such measurement changes nothing.
- A new zero takes effect at 05:00, and replaces the last one.
- A probe that's `too_crooked` keeps its old zero, and gives no flow until a later still night
  finds its needles. It's still pulsed, so that it can recover.
- If only one method has an answer, it's used, even on the other side of 40 cm/h. The peak is only
  used if both its time and the way that the needle then cools show at least 25 cm/h. So slow sap
  with a cold lower needle is a fault, even if the upper needle is too near.
- Downward flow is negative, and only the ratio can read it.
- All wood is taken to have a diffusivity of 0.25 mm²/s and a heat capacity of 2.8 J/cm³K.
