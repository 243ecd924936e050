# Notes

## Open questions about the spec
- **Which hours are a night?** Here a night's marks cover 22:00 to 05:00, and it has the date of
  the evening on which it starts.
- **Should a new zero correct the hours before it?** Here it doesn't, since those are already
  printed. Each row says which night's zero it used, if any.
- **Does cooling carry over from one run to the next?** Here every run starts with new, cold
  stems. On real hardware, the logger would have to wait out the cooling time after a restart.

## Rules that must always hold
1. A stem is never heated again before its cooling time has passed.
2. No pulse exceeds its plant's energy cap, whatever the charger does.
3. Every result names the method used.
4. Only nights marked humid and windless may change a probe's zero.
5. A broken probe shows up as a fault, and never as a flow or as another plant's trouble.
6. The flow that's printed is close to what the plant drank, however the day warms or cools.
7. A measurement keeps only a few running sums, and never its samples.
