# Reviews

## 2027-01-09: a second review, of timers that pause, options and files
Tried through the built program: 400 timers that only drop the link by day; 528 that stop, change,
come in twos, cause long outages or are watched in brief spans; 408 logs of outages, flapping and
trends with no timer; monitors that drift; each option at its edges; odd names and encodings; pipes
and links; 600,000 dropouts and 3,000 branches; and three charts in a browser. Nothing panicked, and
`-o` replaced no input. With 19 shuffles, 2 of the 408 showed a rhythm.

### Bugs, worst first
Both have since been fixed.

Both are at the default settings, and may share a cause. The timer keeps perfect time and never
restarts, unlike those of the review below. It only drops the link from 08:00 to 18:00, as when a
branch is in use, and the monitor runs all the time. The span follows each `awk`.

1. **A timer that only shows by day is given a period of about a day, with no caution.**

       awk 'BEGIN { for (t = 0; t < 604800; t += 3777)
         if (t % 86400 >= 28800 && t % 86400 < 64800) print t }'
       0,604800

   It should be 1h 2m 57s (SPEC.md, and rule 4). All 66 dropouts are on that beat, 59 of the 65 gaps
   are exactly that long, and the first three days alone get it. It gave "Dropouts repeat every 1d
   7m 51s", with "7 of 7 ... within 1.72s". That's 23 times the period, and leaves out 59 dropouts.
   The plot's tallest stem is at the true period, and those near the marker are under the bar.
   `--longest 2h` gives the same. Of the 400 daytime timers, of 20m to 2h 18m over 4 to 14 days, 142
   got about a day, and 11 another wrong period, mostly about two days. With a fifth of the repeats
   missed and 40 other dropouts, 18 of 40 were still wrong.

2. **In a shorter log of whole minutes, it gets "No rhythm found".**

       awk 'BEGIN { for (t = 0; t < 432000; t += 2700)
         if (t % 86400 >= 28800 && t % 86400 < 64800) print t }'
       0,432000

   It should be 45m, as 60 of its 64 gaps are, and its first two days alone get that. The best score
   was 148.49 against 19.83, "but once its period is fitted, it only scores 14.66". README.md only
   allows that after a narrow win, or a restart. It happened to 24 of 80 logs of four or five days
   that were checked every five minutes, and to 2 of 40 that were checked every minute.

### For the owner to decide
The owner has since decided them all, and the answers are in README.md.

- **Should a monitor that drifts get a caution?** A loop of a check and `sleep 300` polls a little
  slower than 5m. Random dropouts at such checks, up to 3s slow, were announced as a rhythm in 24 of
  24 logs, such as "5m 2s". The caution needs whole minutes, so it's silent from half a second up.
  With `sleep 60`, 9 of 24 beat 19 shuffles, at periods such as "11m 4.9s" that don't look like
  polling. README.md says that other intervals need `--resolution`, and `5m` or `1m` cured all 48.
  But this user believes that the monitor checks every five minutes, as in rule 6.
- **Should a job on weekdays be called 1d?** A dropout at 02:00 from Monday to Friday gets "1d" from
  four weeks, and "7d" from eight, with just 8 of its 40 dropouts in red. Either could be meant.
- **Should two timers that are in step get their common multiple?** A week of a 2h and a 3h timer
  that start together gave "6h", with "28 of 29", which is neither. With the second one 777s later,
  it gave 2h.
- **Should the caution on bursts mention `--resolution`?** Six hours of a dropout every 30s gets no
  rhythm, and the advice to lower `--burst`. With `--burst 10s` there's still no rhythm, and now no
  caution, since the times are taken to be good to 30s. Adding `--resolution 1s` finds it.
- **Should a span with no length be drawn?** With `TIME,TIME` for each five-minute check, the timer
  is found, but the whole band is blank, so a missed check looks like any other (rule 2).

## 2027-01-09: a review after restarts, branches and local times
Tried through the built program: 4,900 timers that restart, at random or on a schedule; 1,700 that
wander, come in pairs or lie among storms; 3,000 odd logs of branches, with odd options; 400 clean
timers beside odd branches; 600 logs of ten branches with no timers; 308 local times at the very
edges of changes of the clocks, in 15 zones; odd times and names; files that are doubled, swapped or
cut short; and two charts in a browser. Nothing panicked, no dot was lost, and every local time
agreed with Python. With 19 shuffles, 11 of the 600 showed a rhythm, where rule 11 allows 30.

### Bugs, worst first
The first two have since been fixed, and README.md gives the third as a limit.

Each is at the default settings. The `awk` prints the dropouts, and the span follows it.

1. **A timer that restarts and never misses gets "No rhythm found".** This is a fortnight of a 23m
   timer that's rebooted nightly, in whole minutes, with no other dropouts:

       awk 'BEGIN { for (d = 0; d < 14; d++) for (m = 23; m < 1440; m += 23)
         print d * 86400 + m * 60 }'
       0,1209600

   It should be 23m, since each run has 62 repeats ("Timers that restart" in README.md), and its
   first week alone gets 23m. It gave "No rhythm found", though the best score was 1041.64 against
   17.71: "once its period is fitted, it only scores 8.95". README.md has a limit for red repeats
   that can't beat the shuffles, but it warns of "a few ticks in a short record". This is 23 ticks
   and 868 dropouts, and the longer record does worse. It happened to 16 of 196 nightly logs, with
   timers of 20m to 68m, for a week or two, checked every minute or every five. Uneven restarts do
   it too, in 17 of 600 five-minute logs, such as this 1h 35m timer with five:

       awk 'BEGIN { split("0 45 101 158 216 257", late); for (k = 0; k < 180; k++)
         print int((95 * k + late[int(k / 30) + 1] + 4) / 5) * 300 }'
       0,1035900

2. **A timer that restarts is given a far longer period, with no caution.** Put 61 for both 23s in
   the first log. It should be 1h 1m, as 308 of its 321 gaps are, in runs of 23. It gave "Dropouts
   repeat every 1d", with "14 of 14", which leaves out 308 of the 322 dropouts. Five of the 196
   nightly logs got 1d. And this timer of 1h 45m 36s, with runs of 21 to 43 and no misses, gave
   twice that, "3h 31m 11.8s", with "37 of 205", against SPEC.md and rule 4:

       awk 'BEGIN { split("103 4047 7230 11108 13347 17882 20340 24896 27621 31666 35090 39376", at)
         split("37 30 36 21 42 23 43 25 38 32 40 39", n)
         for (r = 1; r <= 12; r++) for (k = 0; k < n[r]; k++)
           print int((at[r] * 60 + k * 6336 + 299) / 300) * 300 }'
       0,2603400

   README.md only allows a multiple after "dozens of restarts". These have 13 and 11.

3. **Quiet branches take minutes.** Here 40 branches each drop once in 90 days:

       awk 'BEGIN { for (b = 1; b <= 40; b++) print b * 100000 ",b" b }'
       0,7776000

   A rhythm needs three repeats, so "0 of 40" should take a moment. It took 2m 13s on four cores,
   after its warning.

### For the owner to decide
The owner has since decided them all, and the answers are in README.md.

- **Should a name that looks like part of a time be refused?** Many loggers write milliseconds as
  `2026-03-02 00:15:00,123`. With `--zone`, 44 such lines of a perfect 1h 37m timer became 43
  branches, such as `005`, and gave "Branches with a rhythm: 0 of 43" and exit code 0. Giving the
  spans' file as the dropouts makes branches of its end times, too. But a branch may be a number.
- **Should names that nearly match get a warning?** `Leeds # rebooted`, `Leeds` with a no-break
  space after it, and a last line that's cut short in its name each make a new branch, which takes
  those dropouts from the real one. The one with the space looks just like `Leeds`.
- **Should a job that follows the local clock be called 1d?** A dropout at 03:00:00 London time
  every night, for ten days on each side of the start of summer time, gave "23h 55m 29.3s", with "20
  of 20". That points to a timer, and away from a nightly job. It's within the limit on short runs,
  and rule 14 asks for the same period as in UTC, so it could be a caution.
- **Should `--zone GMT` or `EST` get a warning?** They have no summer time. With `GMT`, the London
  example gets "16 of 31" repeats, which is the very fault that `--zone` was meant to cure.
- **Should one far-off span be set aside?** A week's log takes under a second. With the extra span
  `0,60`, as a monitor logs before its clock is set, it gave its warning and was stopped after two
  minutes. Nothing points to that line.

## 2027-01-08: an independent review
Tried through the built program: 900 planted timers with varied spans, jitter, misses, noise and
loggers; 350 logs of several branches; 4,000 odd records and options; 620 records with no rhythm;
each gap that README.md or NOTES.md names; odd time formats, pipes and a full disk; and two charts
in a browser. Nothing panicked. Of the 782 planted timers that were announced, 762 had the right
period. Eight were called 5m, as below, and the other 12 had few repeats or only just won.

### Bugs, worst first
All five have since been fixed. The last now gets its warning, and is no faster.

1. **One far-off dropout erases the spiral.** Take a week's timer with two days unmonitored, and add
   the line `0`, as a router logs before its clock is set. The week should be painted and the two
   days blank (SPEC.md, and rule 2). The whole week was drawn in a ring 0.1 pixels wide, so no band
   showed, and the 23 repeats were one blot.
2. **A file with lone CRs can be read as empty.** `# log`, CR, `1772409700`, CR, `1772409800` has
   two dropouts, which should be drawn or refused. It gave "No rhythm found", "0 dropouts" and exit
   code 0.
3. **`--burst 0s` turns seconds into minutes.** Three years of daily spans, with a 49.7-day timer,
   200 other dropouts and `--shortest 7d`, take 2 seconds. With `--burst 0s`, the same answer took
   66, with no warning.
4. **Unix seconds with microseconds are refused.** `1772409700.123456`, as `ping -D` writes it,
   should be kept to the millisecond (NOTES.md), as the same time is when it's written as a date.
   It gave "expected a time such as 2026-03-02T09:15:00Z, or Unix seconds".
5. **Many spans make a long search with no warning.** With 500 dropouts and a span for each minute,
   from :00 to :59, a month took 30 seconds where one span takes 5, and 90 days were stopped after
   100. The month printed no "this will take a while".

### For the owner to decide
Each of these could give a wrong period or a false rhythm, with no warning. The owner has since
decided them all, and the answers are in NOTES.md and README.md.

- **Should one log hold several branches?** With one timer at random phases, the period was wrong
  for 13 of 96 logs of two branches, 14 of 62 of three, and 52 of 102 of ten or twenty. Nearly all
  got a fraction of it. "About half a period apart" reaches from 0.4 to 0.6. The times don't say
  which branch dropped, and coarse polling makes uneven gaps too, so a sure cure needs a branch's
  name on each line.
- **Should one odd stamp undo five-minute polling?** A week of 150 random polled dropouts becomes
  "Dropouts repeat every 5m" if one more is stamped 8s late, or lies off the ticks outside the
  spans, or if the monitor restarts 23s out of step. The late stamp also hid a true 1h 37m timer
  among them. That's the rule as it was asked for, which says *all* the dropouts. It could say
  nearly all of the monitored ones.
- **Should other polling be detected?** Random dropouts that were checked every 3m, 10m, 15m or 1h
  were announced as that rhythm. The summary could suggest `--resolution` if every dropout is on
  the beat.
- **Should a busy five-minute log favor 5m?** A 25m 49s timer that never missed in 112 turns, among
  three times as many other dropouts, was called 5m. `--resolution 5m` finds it, and four more of
  the eight. It has to beat the shuffles by half as much again to displace 5m.
- **Should shuffles keep a record's storms?** With monitoring for 2 minutes in every 10 and a few
  five-hour storms, 6 of 40 random records beat all 99 shuffles, against rule 5. A bad day or week
  in office hours never did, in 100 records. Shuffling within a few hours would be fairer to storms,
  but would hide long periods.
- **Should a timer below `--burst` be looked for?** A 90s timer that drops the link three times in
  ten was announced as 3m, and one that always does had no rhythm. Looking lower would more often
  mistake undetected polling for the timer.
- **Should a timer be allowed to restart?** With one restart halfway through a week, a 1h 37m timer
  was given half its period in 4 of 24 logs, and was up to 15s out in the rest.
