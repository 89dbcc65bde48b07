# Notes

## Open questions
- **What is a shuffle?** Reordering the gaps between dropouts would leave a perfect rhythm as it
  was, so a shuffle here scatters the bursts of dropouts at random over the monitored time.
- **What does it take to beat the shuffles?** A higher score than every one of them. A tie loses.
- **What about a dropout outside every monitored span?** The two files then disagree. It's drawn,
  since every event must be, but it isn't scored, and the summary counts it.
- **What if two branches have the same timer?** Each draws its own line, the timer's period is
  reported, and only the fuller line is picked out. But if they're about half a period apart, the
  dropouts do come twice as often, and the half is reported.

## Rules that must always hold
1. Every dropout appears exactly once on the spiral, at its own time.
2. Time that nobody monitored is blank, and time that somebody monitored isn't.
3. No rhythm is announced unless it beats every shuffled record.
4. When a period and its multiples explain the same dropouts, I'm told the true spacing, however
   coarsely the times were logged, down to two ticks.
5. My monitoring hours, a flapping link or rounded times don't pass for a rhythm.
6. The same files and seed give the same chart.

## Other rules
- Times are kept to the millisecond. A span includes both of its ends.
- A rhythm needs at least three repeats, so `--longest` is cut to half the record, and a record
  that's too short for `--shortest` is refused.
- The default `--shortest` falls to a hundredth of the record or a quarter of `--longest`, if that's
  less than 10m. It rises to twice the resolution, as far as `--longest` allows, and to 1s.
- The true spacing is reported even if it lies outside the periods that were tried.
- Turns that were never monitored aren't supposed to have repeats. So a 12h timer that's only
  watched by day is reported as 1d.
- A burst is timed by its first dropout, and its gaps are measured in monitored time. A `--burst` of
  two ticks or more is rounded down to whole ticks, and any is cut to a quarter of `--shortest`.
  Every dropout of a burst is still drawn.
- Dropouts with the same time each get a dot, in the same place.
- With no rhythm, the spiral is wound at the best trial period, and the legend says so.
- Above about 70 turns, the turns are drawn touching, and a short gap is a hairline.
- The chart never replaces one of the input files.
