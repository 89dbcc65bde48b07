# Reviews

## 2027-01-08: an independent review
Tried through the built program: 900 planted timers with varied spans, jitter, misses, noise and
loggers; 350 logs of several branches; 4,000 odd records and options; 620 records with no rhythm;
each gap that README.md or NOTES.md names; odd time formats, pipes and a full disk; and two charts
in a browser. Nothing panicked. Of the 782 planted timers that were announced, 762 had the right
period. Eight were called 5m, as below, and the other 12 had few repeats or only just won.

### Bugs, worst first
All five have since been fixed. The last now gets its warning, and is no faster.

1. **One far-off dropout erases the spiral.** Take a week's timer with two days unmonitored, and add
   the line `0`, as a router logs before its clock is set. The week should be painted and the two
   days blank (SPEC.md, and rule 2). The whole week was drawn in a ring 0.1 pixels wide, so no band
   showed, and the 23 repeats were one blot.
2. **A file with lone CRs can be read as empty.** `# log`, CR, `1772409700`, CR, `1772409800` has
   two dropouts, which should be drawn or refused. It gave "No rhythm found", "0 dropouts" and exit
   code 0.
3. **`--burst 0s` turns seconds into minutes.** Three years of daily spans, with a 49.7-day timer,
   200 other dropouts and `--shortest 7d`, take 2 seconds. With `--burst 0s`, the same answer took
   66, with no warning.
4. **Unix seconds with microseconds are refused.** `1772409700.123456`, as `ping -D` writes it,
   should be kept to the millisecond (NOTES.md), as the same time is when it's written as a date.
   It gave "expected a time such as 2026-03-02T09:15:00Z, or Unix seconds".
5. **Many spans make a long search with no warning.** With 500 dropouts and a span for each minute,
   from :00 to :59, a month took 30 seconds where one span takes 5, and 90 days were stopped after
   100. The month printed no "this will take a while".

### For the owner to decide
Each of these could give a wrong period or a false rhythm, with no warning. The owner has since
decided them all, and the answers are in NOTES.md and README.md.

- **Should one log hold several branches?** With one timer at random phases, the period was wrong
  for 13 of 96 logs of two branches, 14 of 62 of three, and 52 of 102 of ten or twenty. Nearly all
  got a fraction of it. "About half a period apart" reaches from 0.4 to 0.6. The times don't say
  which branch dropped, and coarse polling makes uneven gaps too, so a sure cure needs a branch's
  name on each line.
- **Should one odd stamp undo five-minute polling?** A week of 150 random polled dropouts becomes
  "Dropouts repeat every 5m" if one more is stamped 8s late, or lies off the ticks outside the
  spans, or if the monitor restarts 23s out of step. The late stamp also hid a true 1h 37m timer
  among them. That's the rule as it was asked for, which says *all* the dropouts. It could say
  nearly all of the monitored ones.
- **Should other polling be detected?** Random dropouts that were checked every 3m, 10m, 15m or 1h
  were announced as that rhythm. The summary could suggest `--resolution` if every dropout is on
  the beat.
- **Should a busy five-minute log favor 5m?** A 25m 49s timer that never missed in 112 turns, among
  three times as many other dropouts, was called 5m. `--resolution 5m` finds it, and four more of
  the eight. It has to beat the shuffles by half as much again to displace 5m.
- **Should shuffles keep a record's storms?** With monitoring for 2 minutes in every 10 and a few
  five-hour storms, 6 of 40 random records beat all 99 shuffles, against rule 5. A bad day or week
  in office hours never did, in 100 records. Shuffling within a few hours would be fairer to storms,
  but would hide long periods.
- **Should a timer below `--burst` be looked for?** A 90s timer that drops the link three times in
  ten was announced as 3m, and one that always does had no rhythm. Looking lower would more often
  mistake undetected polling for the timer.
- **Should a timer be allowed to restart?** With one restart halfway through a week, a 1h 37m timer
  was given half its period in 4 of 24 logs, and was up to 15s out in the rest.
