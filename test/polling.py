#!/usr/bin/env python3
# Gives the built program logs from monitors that poll. Times are in seconds after START.
from tool import DAY, check_summary, load, nonstop

dropouts = load("minute-polls-late")
# Stamps up to 1s late.
check_summary(dropouts, nonstop(7), "No rhythm found", has="good to 1m")

dropouts = load("minute-polls-either-side")
# Stamps from :58 to :02.
check_summary(dropouts, nonstop(7), "No rhythm found", has="good to 1m")

ticks = load("five-minute-polls")
dropouts = [120 + 300 * tick for tick in ticks]
# Checks every 5m.
check_summary(dropouts, nonstop(7), "No rhythm found", has="good to 5m")
# An override.
found = "Dropouts repeat every 5m."
check_summary(dropouts, nonstop(7), found, "--resolution 1m", has="good to 1m")

dropouts = load("timer-between-polls")
# A timer between checks.
check_summary(dropouts, nonstop(7), "Dropouts repeat every 3h 7m", has="good to 5m")

# A 3m timer.
check_summary(range(7, DAY, 180), nonstop(1), "Dropouts repeat every 3m.", "--shuffles 19")
# A 4m timer.
check_summary(range(7, 2 * DAY, 240), nonstop(2), "Dropouts repeat every 4m.", "--shuffles 19")
# A 5m timer.
check_summary(range(7, DAY, 300), nonstop(1), "Dropouts repeat every 5m.", has="good to 1m")

turns = load("10m-timer-turns")
dropouts = [120 + 600 * turn for turn in turns]
for options in ["--shuffles 19", "--shuffles 19 --resolution 5m"]:
    # A 10m timer that often misses.
    check_summary(dropouts, nonstop(7), "Dropouts repeat every 10m.", options)
# A day of it.
check_summary(dropouts[:50], nonstop(1), "Dropouts repeat every 10m.", "--resolution 5m")

# These fill over a quarter of the five-minute ticks.
for period, name in [(720, "12m."), (750, "12m 30s."), (727, "12m 7")]:
    dropouts = [time + -time % 300 for time in range(100, DAY, period)]
    # A busy timer.
    found = "Dropouts repeat every " + name
    check_summary(dropouts, nonstop(1), found, "--shuffles 19", has="good to 1m")
# A busy timer and 99 shuffles.
check_summary(dropouts, nonstop(1), "Dropouts repeat every 12m 7", has="beats all 99")
