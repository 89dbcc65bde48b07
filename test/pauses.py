#!/usr/bin/env python3
# Checks that the built program gives a timer that pauses its own spacing, and can tell it from a
# daily job. Times are seconds after START.
from tool import DAY, HOUR, check_summary, nonstop, with_polling_caution


def by_day(period, days):
    return [time for time in range(0, days * DAY, period) if 8 * HOUR <= time % DAY < 18 * HOUR]


# A fortnight of a job that retries every 15m for an hour.
def retrying_job(hour):
    return [day * DAY + hour * HOUR + 900 * retry for day in range(14) for retry in range(5)]


# A timer that only drops the link by day, in a week and in a shorter log of whole minutes.
check_summary(by_day(3777, 7), nonstop(7), "Dropouts repeat every 1h 2m 57s.\n66 of 161 ")
check_summary(by_day(2700, 5), nonstop(5), with_polling_caution("45m") + "65 of 161 ")

# A daily job with retries is daily.
check_summary(retrying_job(2), nonstop(14), "Dropouts repeat every 1d.\n14 of 14 ")

# It counts as a timer that pauses if its retries fill a quarter of the monitored time.
mornings = [(day * DAY + 9 * HOUR, day * DAY + 13 * HOUR) for day in range(14)]
check_summary(retrying_job(10), mornings, with_polling_caution("15m") + "70 of 238 ")

# A job on weekdays is daily. It's a few seconds late each night.
delays = [0, 7, 1, 8, 2, 10, 4, 11, 5, 12, 7, 1, 8, 2, 9, 4, 11, 5, 12, 6]
weekdays = [day for day in range(28) if day % 7 < 5]
dropouts = [day * DAY + 7620 + delay for day, delay in zip(weekdays, delays)]
check_summary(dropouts, nonstop(28), "Dropouts repeat every 1d.\n20 of 28 ", "--shortest 1h")
