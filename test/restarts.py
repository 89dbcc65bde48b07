#!/usr/bin/env python3
# Checks that the built program gives a timer that restarts its own spacing. Times are seconds after
# START.
from tool import DAY, at_five_minute_polls, check_summary, load, nonstop

# One restart, half a turn late.
dropouts = [*range(600, 300_000, 5820), *range(306_150, 600_000, 5820)]
check_summary(dropouts, nonstop(7), "Dropouts repeat every 1h 37m.\n")

# Two restarts, with misses and other dropouts.
check_summary(load("two-restarts"), nonstop(7), "Dropouts repeat every 2h 3m 30")

# Five uneven restarts, checked every five minutes.
dropouts = [5700 * turn + 60 * [0, 45, 101, 158, 216, 257][turn // 30] for turn in range(180)]
check_summary(at_five_minute_polls(dropouts), [(0, 1_035_900)], "Dropouts repeat every 1h 35m.")

# Eleven restarts, checked every five minutes.
starts = [103, 4047, 7230, 11108, 13347, 17882, 20340, 24896, 27621, 31666, 35090, 39376]
runs = zip(starts, [37, 30, 36, 21, 42, 23, 43, 25, 38, 32, 40, 39])
dropouts = [60 * start + 6336 * turn for start, turns in runs for turn in range(turns)]
check_summary(at_five_minute_polls(dropouts), [(0, 2_603_400)], "Dropouts repeat every 1h 45m 3")

# A reboot every night, for a fortnight.
for period, name in [(3660, "1h 1m"), (1380, "23m")]:
    dropouts = [day * DAY + time for day in range(14) for time in range(period, DAY, period)]
    check_summary(dropouts, nonstop(14), f"Dropouts repeat every {name}.")

# A timer that only misses often isn't cut into runs.
dropouts = [600 + 2910 * turn for turn in load("48m-timer-turns")]
check_summary(dropouts, nonstop(7), "Dropouts repeat every 48m 30s.\n82 of 208 ")
