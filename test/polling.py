#!/usr/bin/env python3
# Gives the built program logs from monitors that poll. Times are seconds after START.
from tool import DAY, at_five_minute_polls, check_summary, load, nonstop

# Checks every minute aren't a rhythm, whether they're stamped late or on either side of it.
for name in ["minute-polls-late", "minute-polls-either-side"]:
    check_summary(load(name), nonstop(7), "No rhythm found", has="good to 1m")

# Checks every five minutes aren't a rhythm, unless --resolution says that they're more frequent.
dropouts = [120 + 300 * tick for tick in load("five-minute-polls")]
check_summary(dropouts, nonstop(7), "No rhythm found", has="good to 5m")
found = "Dropouts repeat every 5m."
check_summary(dropouts, nonstop(7), found, "--resolution 1m", has="good to 1m")

# A timer is found though it expires between checks.
dropouts = load("timer-between-polls")
check_summary(dropouts, nonstop(7), "Dropouts repeat every 3h 7m", has="good to 5m")

# Timers of a few whole minutes aren't taken for polling.
check_summary(range(7, DAY, 180), nonstop(1), "Dropouts repeat every 3m.", "--shuffles 19")
check_summary(range(7, 2 * DAY, 240), nonstop(2), "Dropouts repeat every 4m.", "--shuffles 19")
check_summary(range(7, DAY, 300), nonstop(1), "Dropouts repeat every 5m.", has="good to 1m")

# A timer of two ticks that often misses is found in a week, and in its first day.
dropouts = [120 + 600 * turn for turn in load("10m-timer-turns")]
for options in ["--shuffles 19", "--shuffles 19 --resolution 5m"]:
    check_summary(dropouts, nonstop(7), "Dropouts repeat every 10m.", options)
check_summary(dropouts[:50], nonstop(1), "Dropouts repeat every 10m.", "--resolution 5m")

# Timers that fill over a quarter of the five-minute ticks are found by a second search.
for period, name in [(720, "12m."), (750, "12m 30s."), (727, "12m 7")]:
    dropouts, found = at_five_minute_polls(range(100, DAY, period)), "Dropouts repeat every " + name
    check_summary(dropouts, nonstop(1), found, "--shuffles 19", has="good to 1m")

# With more than 19 shuffles, that search is run again in full.
for period, told in [(727, "12m 7"), (750, "12m 30s.\n116 of 116 ")]:
    dropouts, found = at_five_minute_polls(range(100, DAY, period)), "Dropouts repeat every " + told
    check_summary(dropouts, nonstop(1), found, has="beats all 99")
