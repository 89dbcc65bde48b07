#!/usr/bin/env python3
# Checks how the built program's summary begins, for logs that could send someone hunting for a
# timer that doesn't exist, and that the chart begins the same way. Times are in seconds after
# START.
from tool import DAY, HOUR, check_summary, load, nonstop


def clock(step):
    caution = f"If your monitor only checks every {step}, this may be its clock: give --resolution"
    return f"Dropouts repeat every {step}.\n{caution} {step}.\n"


dropouts = [*range(600, 300_000, 5820), *range(306_150, 600_000, 5820)]
# A restart half a turn late.
check_summary(dropouts, nonstop(7), "Dropouts repeat every 1h 37m.\n")

dropouts = load("two-restarts")
# Two restarts, with misses and noise.
check_summary(dropouts, nonstop(7), "Dropouts repeat every 2h 3m 30")


def rebooted_nightly(minutes):
    return [day * DAY + time for day in range(14) for time in range(0, DAY, 60 * minutes)[1:]]


# A 1h 1m timer, rebooted nightly.
check_summary(rebooted_nightly(61), nonstop(14), "Dropouts repeat every 1h 1m.")
# A 23m timer, rebooted nightly.
check_summary(rebooted_nightly(23), nonstop(14), "Dropouts repeat every 23m.")

starts = [103, 4047, 7230, 11108, 13347, 17882, 20340, 24896, 27621, 31666, 35090, 39376]
runs = zip(starts, [37, 30, 36, 21, 42, 23, 43, 25, 38, 32, 40, 39])
dropouts = [60 * start + 6336 * turn for start, turns in runs for turn in range(turns)]
dropouts = [time + -time % 300 for time in dropouts]
# Eleven restarts.
check_summary(dropouts, [(0, 2_603_400)], "Dropouts repeat every 1h 45m 3")

dropouts = [5700 * turn + 60 * [0, 45, 101, 158, 216, 257][turn // 30] for turn in range(180)]
dropouts = [time + -time % 300 for time in dropouts]
# Five restarts.
check_summary(dropouts, [(0, 1_035_900)], "Dropouts repeat every 1h 35m.")

turns = load("48m-timer-turns")
dropouts = [600 + 2910 * turn for turn in turns]
# A timer that only misses often.
check_summary(dropouts, nonstop(7), "Dropouts repeat every 48m 30s.\n82 of 208 ")


def by_day(period, days):
    return [time for time in range(0, days * DAY, period) if 8 * HOUR <= time % DAY < 18 * HOUR]


# A daytime timer.
check_summary(by_day(3777, 7), nonstop(7), "Dropouts repeat every 1h 2m 57s.\n66 of 161 ")
# Five days of one.
check_summary(by_day(2700, 5), nonstop(5), clock("45m") + "65 of 161 ")

dropouts = [day * DAY + 2 * HOUR + 900 * retry for day in range(14) for retry in range(5)]
# A daily job with an hour of retries.
check_summary(dropouts, nonstop(14), "Dropouts repeat every 1d.\n14 of 14 ")

dropouts = load("15m-polls")
# Checks every 15m.
chart = check_summary(dropouts, nonstop(7), clock("15m"))
# What's detected.
same = check_summary(dropouts, nonstop(7), "Dropouts repeat every 15m.\n57 of", "--resolution 5m")
assert chart == same, "a caution changes nothing else"
# The advice.
check_summary(dropouts, nonstop(7), "No rhythm found.\nThe best score", "--resolution 15m")

dropouts = load("five-minute-polls-one-late")
# Checks every 5m, and a late stamp.
check_summary(dropouts, nonstop(7), clock("5m"))

others = load("two-random-days")
dropouts = [*range(607, 2 * DAY, 1800), *others]
# A 30m timer among other dropouts.
check_summary(dropouts, nonstop(2), "Dropouts repeat every 30m.\n96 of 96 ")

MERGED = "Many dropouts were merged into bursts. To look for a faster timer, lower --burst.\n"

dropouts = [16 + 90 * turn + delay for turn, delay in enumerate(load("90s-timer-delays"))]
# A 90s timer.
chart = check_summary(dropouts, nonstop(1), "No rhythm found.\n" + MERGED, "--shuffles 19")
# The default.
same = check_summary(dropouts, nonstop(1), "No rhythm found.\nThe best", "--shuffles 19 --burst 2m")
assert chart == same, "a caution changes nothing else"
found = "Dropouts repeat every 1m 30s.\n960 of 960 "
# A lower --burst.
check_summary(dropouts, nonstop(1), found, "--shuffles 19 --burst 20s")

dropouts = [time + again for time in range(7, 2 * DAY, 3600) for again in (0, 11)]
# An hourly flap.
check_summary(dropouts, nonstop(2), clock("1h") + MERGED + "48 of 48 ")
