# Spiral of Recurring Dropouts

`spiral` searches the times when a connection dropped for a hidden repeat interval. It draws an SVG
of a spiral with one turn per period, on which the repeats line up, beside a plot of the scores.

    stet build
    tmp/main examples/timer.txt examples/spans.txt -o tmp/timer.svg
    tmp/main examples/random.txt examples/spans.txt > tmp/random.svg

The second record has no rhythm. The first prints this on standard error:

    Dropouts repeat every 5h 17m 25.2s.
    32 of 39 monitored repeats had a dropout within 2m 31.2s.
    The best score, 100.09, beats all 99 shuffled records, whose best is 16.80.
    Monitoring began at 2026-03-02T00:00:00Z.
    71 dropouts in 68 bursts, with 8d 12h 53m 20s monitored out of 10d.
    Tried periods from 10m to 5d, with times good to 1s and seed 1.

The first file has a dropout's time on each line. The second has a start and an end on each line,
for when monitoring ran. Times are like `2026-03-02T09:15:00Z`, with any offset, or Unix seconds.
Lines may be in any order, spans may overlap, and `#` starts a comment.

| Option | Meaning | Default |
|-|-|-|
| `-o FILE` | Where to save the SVG | It's printed |
| `--shortest`, `--longest` | The periods to try, as in `90s` or `2d` | 10m, to half the record |
| `--burst` | Dropouts that are closer than this count as one | 2m |
| `--resolution` | What the times are rounded to. Give it if that's over a minute | Detected |
| `--shuffles`, `--seed` | The shuffled records that a rhythm has to beat | 99, 1 |

It exits with 0 whether or not there's a rhythm, 1 for input that it can't use, 2 for a bad option
or an unreadable file, and 3 if the chart can't be written. On four cores, a month with 500 dropouts
takes 2 seconds, and a year with 2,000 takes 80. Raising `--shortest` cuts that in proportion.

## How it works
Each trial period folds the record into columns, and scores how much more often one column has a
dropout than the others, for the time that it was monitored. Each shuffle scatters as many bursts
over the monitored time, and gets the same search. If the record beats them all, its best period is
fitted exactly, and compared with its multiples and fractions to find the true spacing.

With 99 shuffles, about one random record in 100 still passes by luck. That assumes that a burst is
as likely at one monitored moment as at another. Where monitoring ran for just 2 minutes in every
10, hours-long storms or spans rounded to the minute let three to six times as many beat 19 shuffles
as should. In such a case, distrust a score that only just wins.

Only the strongest rhythm is reported, and it has to keep its phase, which a timer that restarts
partway through the record doesn't.

## What's proved
- A rhythm is announced exactly when the record's best score is above that of every shuffle.
  Working out the scores is only tested.
- The spiral's list of marks has one for each dropout, and no others. None is marked as a repeat
  unless there's a rhythm. Placing them and writing the SVG is only tested.
- Joining the spans neither adds nor loses a monitored moment. Painting them is only tested.
- A shuffle has as many times as were asked for, all of them monitored.
- The step that's used to skip empty turns is the longest that reaches every hit. The rest of
  choosing the true spacing is only tested.

## What's only tested
- A planted timer is found among noise, and its multiples and fractions lead back to it.
- Office hours, flapping, bad days and times in whole minutes seldom pass for a rhythm.
- The dots and the blank stretches are in the right places, as read back from the SVG.
- The same seed gives the same chart.
