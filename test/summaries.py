#!/usr/bin/env python3
# Checks how the built program's summary begins, for logs that could send someone hunting for a
# timer that doesn't exist. Times are in seconds after START.
import os, subprocess, sys

START, DAY = 1772409600, 86400
failures = []


def check(name, dropouts, days, expected):
    with open("dropouts", "w") as file:
        file.writelines(f"{START + time}\n" for time in dropouts)
    with open("spans", "w") as file:
        file.write(f"{START},{START + days * DAY}\n")
    command = [os.environ["PROGRAM"], "dropouts", "spans"]
    summary = subprocess.run(command, capture_output=True, text=True, check=True).stderr
    if not summary.startswith(expected):
        failures.append(f"{name}: expected '{expected}', but got: {summary}")


dropouts = [*range(600, 300_000, 5820), *range(306_150, 600_000, 5820)]
check("a restart half a turn late", dropouts, 7, "Dropouts repeat every 1h 37m.\n")

dropouts = [
    1005, 8419, 12143, 15828, 23229, 35985, 38058, 45459, 52871, 60270, 67686, 75105, 82516, 89922,
    97320, 104734, 112160, 119556, 134384, 141799, 149209, 156606, 164013, 171421, 178842, 186254,
    187327, 196126, 203540, 210950, 218351, 233185, 240580, 247997, 255400, 262814, 277645, 277724,
    294494, 299867, 307286, 308126, 314695, 320548, 322107, 329519, 336917, 344338, 351748, 356592,
    359146, 366554, 372977, 373963, 381085, 381390, 391251, 406078, 413492, 420899, 428301, 435711,
    443137, 450545, 465366, 472769, 480187, 487589, 502420, 509277, 509820, 517230, 524638, 532048,
    554280, 561682, 569106, 576507, 586483,
]
check("two restarts, with misses and noise", dropouts, 7, "Dropouts repeat every 2h 3m 30")

turns = [
    2, 3, 4, 7, 8, 9, 13, 16, 17, 18, 20, 21, 23, 24, 31, 34, 36, 39, 41, 45, 47, 52, 54, 55, 57,
    58, 66, 67, 70, 71, 72, 77, 78, 80, 81, 82, 85, 86, 89, 97, 99, 102, 103, 104, 106, 108, 109,
    112, 113, 114, 115, 118, 120, 124, 131, 132, 133, 137, 138, 141, 142, 145, 147, 162, 163, 168,
    169, 176, 178, 179, 180, 182, 184, 187, 188, 191, 196, 197, 199, 200, 204, 206,
]
dropouts = [600 + 2910 * turn for turn in turns]
check("a timer that only misses often", dropouts, 7, "Dropouts repeat every 48m 30s.\n82 of 208 ")

sys.exit("\n".join(failures) or 0)
