# Spiral of Recurring Dropouts

`spiral` is for someone who looks after network links, such as those of a bank's branches, and
suspects that a timer keeps dropping one. A timer of 5h 17m matches no hour of the clock, so its
dropouts look random in a log. This command searches the log for such a *rhythm*, says how long its
period is, and draws a spiral on which the repeats line up. If luck could explain the dropouts, it
says that there's no rhythm.

## Searching a log
You need two text files, which together are the *record*. The first has the time of a dropout on
each line. `examples/timer.txt` begins:

    # Made up: a timer of 5h 17m 23s, with 90s of jitter and some misses, among random dropouts.
    2026-03-02T01:03:30Z
    2026-03-02T06:22:48Z
    2026-03-02T09:17:14Z

The second has the *spans* when monitoring ran, with a start and an end on each line.
`examples/spans.txt` begins:

    # Ten days of monitoring, with three gaps.
    2026-03-02T00:00:00Z,2026-03-04T04:46:40Z
    2026-03-04T12:00:00Z,2026-03-07T00:00:00Z

A time may have any offset, or be in Unix seconds. One with no offset needs `--zone`. Lines may be
in any order, spans may overlap, and `#` starts a comment.

Build the program with `stet build`, and give it the two files:

    tmp/main examples/timer.txt examples/spans.txt -o tmp/timer.svg

That saves the chart as an SVG, which a browser can open. On standard error, it prints:

    Dropouts repeat every 5h 17m 25.2s.
    32 of 39 monitored repeats had a dropout within 2m 31.2s.
    The best score, 100.09, beats all 99 shuffled records, whose best is 16.80.
    Monitoring began at 2026-03-02T00:00:00Z.
    71 dropouts in 68 bursts, with 8d 12h 53m 20s monitored out of 10d.
    Tried periods from 10m to 5d, with times good to 1s and seed 1.

The summary uses these words:

- A *repeat* is a moment when the timer was due. Here 39 fell in monitored time, and the link
  dropped at 32 of those.
- A *burst* is a group of dropouts that come close together, as when a link flaps. It counts as one.
- A *score* says how tightly the bursts bunch at one period. Each period that's tried gets one.
- A *shuffled record*, or *shuffle*, has as many bursts as your log, scattered at random over the
  monitored time. It gets the same search, so it shows what luck can score. A rhythm is only
  announced if it beats every shuffle.

To see a log with no rhythm, give `examples/random.txt` in place of `examples/timer.txt`.

### Reading the chart
The spiral on the left is the timeline. Time runs clockwise from the middle outward, and one *turn*
is one period, whose length is written in the middle. The band is pale blue where monitoring ran,
and blank where it didn't.

Each dropout is one dot, and pointing at it shows its time. The red dots are those on the timer's
beat, and they line up at the top, under "due". Other dropouts are dark. One that's outside every
span is a hollow ring, and the summary counts it as not scored. If there's no rhythm, no dot is red.
The spiral is then wound at the period that scored best, if any did, so a line-up may be luck.

The plot on the right has a stem for the score of each period that was tried. The dashed line is the
best score of any shuffle, and the stems that clear it are dark. A red marker points at the rhythm's
period. Its multiples and fractions often clear the line too, since the same dropouts line up there.

### Options

| Option | Meaning | Default |
|-|-|-|
| `-o FILE` | Where to save the SVG, which can't be one of the inputs | It's printed |
| `--branch NAME` | The one branch to give in full, as below | Each gets a panel |
| `--zone NAME` | The zone to read and show local times in, as below | Times need an offset |
| `--shortest`, `--longest` | The periods to try, as in `90s` or `2d` | 10m, to half the record |
| `--burst` | Dropouts that are closer than this count as one | 2m |
| `--resolution` | How often the monitor checks, or what the times are rounded to | Detected, as below |
| `--shuffles`, `--seed` | How many shuffles a rhythm has to beat, and which ones | 99, 1 |

The program exits with 0 whether or not there's a rhythm, 1 for input that it can't use, 2 for a bad
option or an unreadable file, and 3 if the chart can't be written.

## Local times
If your monitor writes the time on the wall clock, name its zone. `examples/local.txt` begins:

    # Made up: a timer of 3h 7m 13s on London's clocks, which went forward on March 29.
    2026-03-27 00:20:34
    2026-03-27 03:27:47

Its span is in local time too.

    tmp/main examples/local.txt examples/local-spans.txt --zone Europe/London -o tmp/local.svg

Summer time begins halfway through that log, and no repeat is lost. It prints:

    Dropouts repeat every 3h 7m 13s.
    31 of 31 monitored repeats had a dropout within 0.54s.
    The best score, 159.13, beats all 99 shuffled records, whose best is 19.19.
    Monitoring began at 2026-03-27T00:00:00+00:00.
    31 dropouts in 31 bursts, with 3d 23h monitored out of 3d 23h.
    Tried periods from 10m to 1d 23h 30m, with times good to 1s and seed 1.

A time in either file may then leave out its offset. It has a space or a `T` after the date, and any
decimals follow a dot. A span whose times hold a space needs its comma. Times with an offset, and
Unix seconds, mean what they always do, so take off any `Z` that was added to a local time by hand.
One file may mix all three. The zone is for every branch, and the summary, the chart and each dot's
tooltip show their times in it, with their offset.

When the clocks go back, an hour comes twice, and a time in it could be either of two moments. It's
refused until you add its offset, as in `2026-10-25 01:30:00+01:00`, and the message gives the two
to choose from. A time that the clocks skipped is refused too.

The computer's own zone is never used. The zones are built in, from the IANA database that came with
Stet, so if a country changes its rules, build again with a newer Stet.

## Branches
One log can hold many branches, with a dropout as `TIME,NAME` and a span as `START,END,NAME`.
`examples/branches.txt` begins:

    # Made up: two branches on a timer of 7h 30m, one on 10h 57m 13s, and one with no timer.
    2026-03-02T00:56:56Z,York
    2026-03-02T02:10:01Z,Leeds

The same command searches every branch:

    tmp/main examples/branches.txt examples/spans.txt -o tmp/branches.svg

That draws a panel for each branch, with its own spiral and scores, and prints:

    Branches with a rhythm: 3 of 4.
    Leeds: every 7h 30m, 27 of 27 monitored repeats.
    York: every 7h 30m 0.2s, 25 of 27 monitored repeats.
    Hull, Dock & Quay: every 10h 57m 12.8s, 15 of 17 monitored repeats.
    Bath: no rhythm.

A name runs to the end of its line, less the spaces around it, so it may hold a `#` or a comma. Case
matters. A span without a name is for every branch, and a name in either file makes a branch. If
there are any names, each dropout needs one, and each branch needs a span.

A name may be a number, so `2026-03-02 00:15:00,123` is a dropout of the branch `123`. If every
dropout's name is three digits, this is printed before the search, and nothing else changes:

    spiral: every name is three digits. If those are milliseconds, write a dot for the comma.

Each branch is searched alone, with its own bursts, polling and defaults. But many branches give
luck many chances, so a rhythm is only announced if it also clears a higher bar. One that misses it
is *doubtful*, and gets no period, red dots or caution on polling. Rhythms are listed first, by
their period, then the doubtful, and then the rest, with any that are too short to search.
`--branch Leeds` gives the full chart and summary that Leeds would get alone, with no higher bar.

To set the bar, every branch gets as many shuffles again, all of them different. The luckiest of
those sets it, where luck is measured against what that branch's shuffles usually score. So with 99
shuffles, about one log in 100 with no timers shows a rhythm, however many branches it has.

## Monitors that poll
A monitor that checks now and then only sees a dropout at one of its *ticks*. The summary's "times
good to" says how far apart those were taken to be. Without `--resolution`:

- If all the dropouts fall within the same five seconds of every five minutes, and fewer than a
  quarter of those monitored five-minute ticks have a dropout, times are good to 5m.
- Otherwise, if they all fall within the same five seconds of the minute, times are good to 1m.
- Otherwise they're good to the longest step that divides a minute and every gap between them. With
  no dropouts, that's 1m.

The five seconds include both ends, and may lie anywhere, even across the turn of the minute. A
timer is found at its true spacing down to two ticks, if that's longer than `--burst`. Each dot
stays at the time that was logged.

## Cautions
A caution is a line under the headline, in the summary and in the chart. It changes no verdict,
period, dot or exit code.

    If your monitor only checks every 15m, this may be its clock: give --resolution 15m.

This appears without `--resolution`, if the period rounds, at the nearest second, to a whole number
of minutes from 2m to 1h, and the repeats with a dropout are at least nine tenths of the bursts.

    Many dropouts were merged into bursts. To look for a faster timer, lower --burst.

This appears without `--burst`, with or without a rhythm, if the monitored dropouts that don't start
a burst are at least 10, and at least a fifth of all the monitored ones.

## How it works
Each trial period folds the record into columns, and scores how much more often one column has a
dropout than the others, for the time that it was monitored. The shuffles get the same search, and
if the log was polled, they fall on its ticks. If the record beats them all, its best period is
fitted exactly, and compared with its multiples and fractions to find the true spacing. That has to
beat the shuffles too. If it doesn't, which happens after a few narrow wins, the summary says so and
there's no rhythm.

**A timer may pause.** It keeps its beat but goes quiet for a while, as when it only drops the link
by day. If its active *stretches* last four turns or more, and fill at least a quarter of the
monitored time, its own spacing is reported, and all its repeats are red. That goes for polled logs
too, and with some misses and other dropouts. So a job on weekdays is 1d, and not 7d.

**A timer may restart,** as a router's does when it reboots. If the repeats keep one spacing for
*runs* of 20 turns or more, and only jump between runs, that spacing is reported. It isn't given a
fraction that passes through every run, or the day between nightly reboots. One run is red, along
with any that are in step with it, or nearly. The other runs count towards the fitted period's
score, less a price for each jump. That score has to beat the shuffles, and as many more that are
searched for runs in the same way.

## Limits

### Luck
- With 99 shuffles, about one random record in 100 still passes by luck.
- That assumes that a burst is as likely at one monitored moment as at another. Where monitoring ran
  for just 2 minutes in every 10, hours-long storms or spans rounded to the minute let three to six
  times as many beat 19 shuffles as should. In such a case, distrust a score that only just wins.

### More than one timer
- Only the strongest rhythm is reported.
- Several branches with the same timer can make it come out as a fraction of its period, so give
  each branch its name.
- Two timers in step may get their common multiple, as when one of 2h and one of 3h are called 6h.

### Fast timers
- A timer that's faster than `--burst` can't be told from a flapping link, so it gets no rhythm, or
  a multiple of its period.
- The shuffles keep their bursts `--burst` apart, so they can be as regular as a timer that's barely
  longer than that. Such a timer may need a lower `--burst`.
- A very fast one may need a finer `--resolution` as well, since a dropout every 30s looks like
  times that are only good to 30s.

### Polling
The times alone can't always tell a monitor's clock from a timer.

- Other polling intervals, or later stamps, need `--resolution`. One odd stamp is enough to undo the
  detection.
- A monitor that drifts, as a loop with `sleep 300` does, needs `--resolution`. Without it, random
  dropouts may be announced as a rhythm such as 5m 2s, and may get no caution.
- A 5m timer that seldom drops the link is taken for polling. `--resolution 1m` shows it.
- Random dropouts at a quarter or more of the five-minute checks are taken for a 5m timer, unless
  you give `--resolution 5m`. So is a longer timer that fills that many, if it's too weak to stand
  out, as when it often misses in a record of a few hours.
- A timer of a few ticks needs more repeats to stand out, above all if it often misses. One that's
  below `--shortest` is only found through its multiples, so lower that if you suspect one.

### Timers that pause
- Where the stretches are shorter than four turns, or fill less than a quarter of the monitored
  time, either the timer's spacing or the longer period may be given. Only monitored turns count.
- A daily job with an hour of retries is 1d, unless the retries fill enough of the monitored time.
  Then it counts as a timer that pauses. So retries every 15m make it 15m if it's watched for four
  hours a day, and it's 1d with eight hours or more.
- The timer still has to beat the shuffles, which a few repeats among many other dropouts may not.
- A repeat that's well off the beat may not be red, if other dropouts come as near by chance, or if
  the pauses can't be told from misses.

### Timers that restart
- The spacing may be 1% off.
- Runs of under 20 turns may not settle it, and may get a fraction of the period, a longer one or
  none. So may runs in which half of the repeats are missed or unmonitored, if that leaves only a
  handful.
- A timer of a few ticks may get no rhythm, or a period that's further off. In a busy five-minute
  log, a weak timer may be called 5m.
- With dozens of restarts, a timer may get a multiple or no rhythm.
- Its best trial period has to beat the shuffles too, and that takes no account of restarts. So it
  may get no rhythm if it often misses among many other dropouts.
- If each repeat brings a second dropout, later than `--burst`, it may get a fraction or no rhythm.

### Zones, names and spans
- `GMT` and `EST` have no summer time. Name a place, such as `Europe/London`, if your clock has.
- A period is a fixed length of time. So a job that follows the wall clock may lose repeats, or get
  a period that's slightly off 1d, when the clocks change.
- Names that nearly match, such as `Leeds` and `Leeds # rebooted`, are different branches, and get
  no warning.
- A span with no length, as in `TIME,TIME` for each check, is searched but isn't painted.

### Speed
- On four cores, a month with 500 dropouts takes 2 seconds, and a year with 2,000 takes 80. Raising
  `--shortest` cuts that in proportion.
- The gaps between spans take time too, so one far-off span, such as `0,60`, makes a long search.
- A log of branches takes twice as long as searching each alone, which for a week of 40 branches is
  45 seconds. Many branches over months make a long search, however quiet they are.

## What's proved
A proof covers every input, and a test only those that it tries. The proofs assume that the program
finishes, so they don't rule out a crash. They also leave out four jobs, which are only tested:

- Reading times and names from the files' text.
- Handing the options and the spans to each step, such as `--shuffles`, `--resolution` and `--zone`.
- The arithmetic of scores, windows and positions.
- Writing the answers into the summary and the SVG, with each branch's line and panel.

These are proved:

- **Beating the shuffles.** A rhythm is announced exactly when the best trial period and the fitted
  one both score above every shuffle. The fitted period is the one that's announced, and its score
  is checked on every search. If that's the score of a timer's runs, it also beats as many shuffles
  again. That the shuffles get the same search as the record, for periods and for runs, and are a
  fair stand-in for chance, is only tested.
- **Busy five-minute logs.** If such a log beats its shuffles, it's searched again at five-minute
  ticks, and a period from that search has to beat shuffles of those ticks too. When that search is
  run, and whether its period is used, is only tested. A fraction of the first period may be
  announced instead, and has only beaten the first shuffles.
- **Three repeats.** A rhythm has at least three, on different turns. Each is a different monitored
  dropout, whose logged time or tick is within its turn's window. That no repeat is overlooked is
  only tested, and so is the count of monitored turns.
- **The true spacing.** No multiple of the announced period passes through all of its red dots. That
  a timer is found at all, and at its own period, is only tested. The proof allows a multiple of the
  timer's period, or a fraction of it that catches one other dropout.
- **The dots.** Every dropout is marked once: as a repeat, or else as monitored or not. As many are
  repeats as the summary counts, and none without a rhythm. The spiral has as many dots as dropouts,
  each at a dropout's place. That each dot has its own dropout's place and color is only tested.
- **The spans.** Joining them neither adds nor loses a monitored moment. Leaving the rest of the
  spiral blank is only tested.
- **The shuffles.** A shuffle only puts dropouts in the spans that are searched. Fitting those spans
  to a monitor's ticks is only tested.
- **The resolution.** Detecting it follows all three rules under "Monitors that poll".
- **The cautions.** Each is raised exactly when its conditions hold, with the one on polling first,
  and the summary and the chart are handed the same ones. The count of bursts that they rest on is
  only tested, and so is which ones a branch gets among many.
- **Branches.** In a log of many, each branch is searched once, with just its own dropouts, and with
  its own spans and those without a name. The rhythm from that search is announced exactly when its
  best trial period and its fitted one both clear the bar. With one branch to search, none is
  doubtful. A panel has just its branch's dropouts and announced repeats. That the bar is high
  enough to keep out luck, and low enough to let a timer through, is only tested.
- **Local times.** A local time becomes the one moment when the zone's clock showed it, and is
  refused exactly when there's none or more than one. That leaves out the years 0 and 9999, and
  trusts the zone's rules. Without a zone it's always refused. No zone changes a time with an
  offset, or Unix seconds.

The compiler also checks that the search and the drawing use no clock, file or unseeded randomness.

## What's only tested
- A planted timer is found among noise, and its multiples and fractions lead back to it.
- A timer that pauses by day, at weekends or irregularly gets its own spacing, with all its repeats
  red. A daily job with an hour of retries gets 1d.
- A timer that restarts between long runs keeps its spacing, with one run red, whether that's at
  random or on a schedule. One that only misses often keeps it too, and so does one whose other
  turns weren't monitored.
- Office hours, flapping, bad days and times in whole minutes seldom pass for a rhythm. Nor do
  random dropouts that are busier by day.
- Polling seldom passes for a rhythm, even with late stamps or short spans, and a polled timer gets
  its true spacing down to two ticks.
- The dots, their colors and the blank parts are right, as read back from the SVG of 68 records.
  Those have many kinds of span and logger, with and without a rhythm.
- The spans, with their gaps, get at least half of the spiral, however far off a dropout is.
- A log of 2 or 20 branches with no timers seldom shows a rhythm, even if they're all alike. A clean
  timer with 20 repeats is announced among 200, or beside a branch whose shuffles score very high.
- Each panel has the period and the dots that its branch gets from files of its own. Panels keep
  apart with 60 branches or very long names, going by an estimate of how wide the text is.
- A log in local times gets the summary and the chart of the same moments in UTC, but for the times
  that are shown. That's tried with branches, and across both changes of the clocks in three zones.
- A caution changes nothing in the chart below the evidence.
- The hint on milliseconds comes first, and only if every dropout's name is three digits.
- The same seed gives the same chart, on one core or several.
- The chart never replaces an input, even through a link.
- The examples on this page run as they're shown.

`stet prove` checks the proofs, and `stet test --scripts` runs the tests. NOTES.md has the rules
that must always hold, and the finer ones that this page leaves out.
