#!/usr/bin/env python3
# Checks the built program's cautions, and that their advice works. Times are seconds after START.
from tool import DAY, check_summary, load, nonstop, with_polling_caution

MERGED = "Many dropouts were merged into bursts. To look for a faster timer, lower --burst.\n"

# Checks every 15m pass for a rhythm, with a caution. Giving the resolution that's detected only
# silences it, and giving the one that it advises leaves no rhythm.
dropouts = load("15m-polls")
chart = check_summary(dropouts, nonstop(7), with_polling_caution("15m"))
same = check_summary(dropouts, nonstop(7), "Dropouts repeat every 15m.\n57 of", "--resolution 5m")
assert chart == same, "a caution changes nothing else"
check_summary(dropouts, nonstop(7), "No rhythm found.\nThe best score", "--resolution 15m")

# Checks every 5m get the caution if one late stamp keeps them from being detected.
check_summary(load("five-minute-polls-one-late"), nonstop(7), with_polling_caution("5m"))

# A 30m timer among other dropouts gets no caution.
dropouts = [*range(607, 2 * DAY, 1800), *load("two-random-days")]
check_summary(dropouts, nonstop(2), "Dropouts repeat every 30m.\n96 of 96 ")

# A 90s timer is merged into bursts, with a caution. Giving the default --burst only silences it,
# and a lower one finds the timer.
dropouts = [16 + 90 * turn + delay for turn, delay in enumerate(load("90s-timer-delays"))]
chart = check_summary(dropouts, nonstop(1), "No rhythm found.\n" + MERGED, "--shuffles 19")
same = check_summary(dropouts, nonstop(1), "No rhythm found.\nThe best", "--shuffles 19 --burst 2m")
assert chart == same, "a caution changes nothing else"
found = "Dropouts repeat every 1m 30s.\n960 of 960 "
check_summary(dropouts, nonstop(1), found, "--shuffles 19 --burst 20s")

# An hourly flap gets both cautions.
dropouts = [time + again for time in range(7, 2 * DAY, 3600) for again in (0, 11)]
check_summary(dropouts, nonstop(2), with_polling_caution("1h") + MERGED + "48 of 48 ")
