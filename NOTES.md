# Notes

## Rules that must always hold
1. Every dropout appears exactly once, on its own branch's spiral, at its own time.
2. Time that nobody monitored is blank, and time that somebody monitored isn't. The limit is a span
   with no length.
3. No rhythm is announced unless it beats every shuffled record, and any higher bar, both as a trial
   period and as the period that's announced. A tie loses. If a period is scored by a timer's runs,
   it also beats shuffles that get the same search for runs. This comes before rules 5 and 6.
4. When a period and its multiples explain the same dropouts, I'm told the true spacing, however
   coarsely the times were logged, down to two ticks.
5. A timer that pauses is announced at its own spacing, with all its repeats red, if its active
   stretches have four monitored turns or more and fill a quarter of the monitored time. The limit
   is a repeat that's so far off the beat that it could be another dropout.
6. A timer that restarts between runs of 20 turns or more is never given a fraction of its period.
   The limit is runs with only a handful of repeats, as when half are missed or unmonitored. Unless
   it has dozens of restarts or only a few ticks, it's announced at its own spacing, to within 1%,
   with one run red.
7. A log with no timer shows a rhythm no more often than one random record does. That holds despite
   my monitoring hours, a flapping link, busier days than nights, rounded times, or polling every
   minute or every five, and however many branches there are and however alike. There are three
   limits, for each branch. Storms under very short spans may beat the shuffles too often. A busy
   five-minute log may be called 5m, even over a longer timer. And one odd stamp undoes the
   detection of polling.
8. The summary counts as many repeats as there are red dots, and a rhythm has at least three.
9. Each caution appears exactly when its conditions hold, and changes no verdict, period or dot. A
   doubtful branch gets none on polling.
10. A branch's announced period and red dots are the ones it gets alone, and `--branch` gives just
    what it gets alone, with its name. With one branch the bar isn't raised, and a clean timer of a
    few hours with 20 repeats is still announced among 200.
11. A log in local times gets the same verdict, period and red dots as the same moments in UTC.
12. A local time is never guessed or moved. It's refused without `--zone`, or if the clocks skipped
    it, or if they showed it twice, and then I'm given the two offsets to choose from.
13. The same files and seed give the same chart. The computer's own zone is never used, so without
    `--zone` I'm shown UTC with a `Z`.

## Other rules

### Reading the files
- A line ends with LF, CR LF or CR.
- Times are cut to the millisecond. A date and time may have any number of decimals. Unix seconds
  may have up to nine, not counting zeros at the end, or three if they're over 292 years from 1970.
- A local time's second may only be 60 at 23:59:60 on June 30 or December 31. A leap second at
  another hour of the clock needs its offset.
- A span includes both of its ends. One with a name needs its commas.
- `TIME,#12` is the branch `#12`. A `#` only starts a comment before the name's comma.
- An unknown zone is reported before either file is read. Case matters in its name.
- Both files are checked in full, even with `--branch`. A time or a span that can't be read is
  reported before a missing or empty name, and the dropouts' file before the spans'.
- The hint on milliseconds is printed once the dropouts are read, so it also comes before a refusal
  of the spans or of `--branch`. The names of spans don't count.

### The periods that are tried
- A rhythm needs at least three repeats, so `--longest` is cut to half the record, and a record
  that's too short for `--shortest` is refused.
- The default `--shortest` falls to a hundredth of the record or a quarter of `--longest`, if that's
  less than 10m. It rises to twice the resolution, as far as `--longest` allows, and to 1s.
- The true spacing is reported even if it lies outside the periods that were tried. The winning
  period is divided by at most the number of bursts plus 1,000.

### Bursts and repeats
- A burst is timed by its first dropout, and its gaps are measured in monitored time. A `--burst` of
  two ticks or more is rounded down to whole ticks, and any is cut to a quarter of `--shortest`.
- A repeat is a turn with a burst that starts on the beat, and its red dot is that burst's first
  dropout. In a polled log that goes by the tick, and the summary's "within" is widened to reach any
  red dot that was stamped outside the window.
- Turns that were never monitored aren't supposed to have repeats. So a 12h timer that's only
  watched by day is reported as 1d.
- Two unnamed branches with the same timer each draw a line. The timer's period is reported, and
  only the fuller line is picked out. If they're about half a period apart, the half is reported.
  Four or more lines that are evenly spaced may be taken for one timer that pauses.

### Polling
- Every dropout counts when polling is detected, even one outside the spans. A five-minute tick is
  monitored if any moment from the earliest stamp to the latest is.
- If the resolution is over 1s and the stamps keep within half a tick of one another, each dropout
  is scored at its tick, a tick has at most one burst, and the shuffles fall on the ticks too.
- The ticks at the very starts of the spans, or at their ends, aren't scored if they have clearly
  fewer dropouts than the others, since they may not have been checked.
- A timer of 10m or more that's checked every five minutes gets its true spacing even if it fills a
  quarter of the ticks, unless it's too weak to displace the 5m rhythm that rule 7 allows. If it
  takes a second search, it has to beat `--shuffles` shuffles in each. The summary and the plot show
  the first, with times that are good to 1m.

### Pauses and restarts
- A timer that pauses has its window widened to reach the repeats just outside it, unless other
  dropouts are likely to be that near by chance. Its quiet turns count as monitored repeats.
- Restarts are only supposed if one run has 20 turns, and the runs explain the dropouts clearly
  better than a single beat does. If they then can't beat the shuffles, the single beat stays only
  if its period is within a twentieth of theirs.
- A timer's runs are only scored together if one has 10 repeats, and a sixth of the monitored turns
  have one. Otherwise the red run has to beat the shuffles by itself. The summary's best score and
  the plot are always those of the trial periods.

### Cautions
- The caution on polling rounds the fitted period, and not the headline's tenths of a second. A half
  rounds up.
- An option counts as given even at its default, so `--burst 2m` silences the caution on bursts.
- Monitored dropouts that don't start a burst are all of them less the summary's count of bursts. So
  they include two at one time or on one tick, and any on an edge tick that isn't scored.

### The chart
- The time before the first span gets at most half as much room as the spans with their gaps, and so
  does the time after the last. If it needs more, its far end is squeezed, and the legend says so.
  A dot there keeps its angle and its order.
- Dropouts with the same time each get a dot, in the same place.
- Above about 70 turns, or 30 in a panel, they're drawn touching, and a short gap is a hairline.
- With `--zone`, each time that's shown has the offset of its own moment. If that offset has
  seconds, as many did long ago, they're shown too. A time that it would take outside the years 0 to
  9999 is shown at `+00:00`.

### Branches
- Branches that are too short to search don't raise the bar. A log with no other kind exits with 0,
  but `--branch` refuses one as it would be refused alone.
- A panel with no rhythm, or a doubtful one, is wound at its best trial period, whose length isn't
  given. A branch that's too short is wound at half of its record, and has no score plot.
- The panels go across and then down, in two columns, or in one if a line is too long for that.
