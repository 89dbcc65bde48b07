#!/usr/bin/env python3
# Checks how the built program's summary begins, for logs that could send someone hunting for a
# timer that doesn't exist, and that the chart begins the same way. Times are in seconds after
# START.
from tool import DAY, HOUR, check_summary, nonstop


def clock(step):
    caution = f"If your monitor only checks every {step}, this may be its clock: give --resolution"
    return f"Dropouts repeat every {step}.\n{caution} {step}.\n"


dropouts = [*range(600, 300_000, 5820), *range(306_150, 600_000, 5820)]
# A restart half a turn late.
check_summary(dropouts, nonstop(7), "Dropouts repeat every 1h 37m.\n")

dropouts = [
    1005, 8419, 12143, 15828, 23229, 35985, 38058, 45459, 52871, 60270, 67686, 75105, 82516, 89922,
    97320, 104734, 112160, 119556, 134384, 141799, 149209, 156606, 164013, 171421, 178842, 186254,
    187327, 196126, 203540, 210950, 218351, 233185, 240580, 247997, 255400, 262814, 277645, 277724,
    294494, 299867, 307286, 308126, 314695, 320548, 322107, 329519, 336917, 344338, 351748, 356592,
    359146, 366554, 372977, 373963, 381085, 381390, 391251, 406078, 413492, 420899, 428301, 435711,
    443137, 450545, 465366, 472769, 480187, 487589, 502420, 509277, 509820, 517230, 524638, 532048,
    554280, 561682, 569106, 576507, 586483,
]
# Two restarts, with misses and noise.
check_summary(dropouts, nonstop(7), "Dropouts repeat every 2h 3m 30")


def rebooted_nightly(minutes):
    return [day * DAY + time for day in range(14) for time in range(0, DAY, 60 * minutes)[1:]]


# A 1h 1m timer, rebooted nightly.
check_summary(rebooted_nightly(61), nonstop(14), "Dropouts repeat every 1h 1m.")
# A 23m timer, rebooted nightly.
check_summary(rebooted_nightly(23), nonstop(14), "Dropouts repeat every 23m.")

starts = [103, 4047, 7230, 11108, 13347, 17882, 20340, 24896, 27621, 31666, 35090, 39376]
runs = zip(starts, [37, 30, 36, 21, 42, 23, 43, 25, 38, 32, 40, 39])
dropouts = [60 * start + 6336 * turn for start, turns in runs for turn in range(turns)]
dropouts = [time + -time % 300 for time in dropouts]
# Eleven restarts.
check_summary(dropouts, [(0, 2_603_400)], "Dropouts repeat every 1h 45m 3")

dropouts = [5700 * turn + 60 * [0, 45, 101, 158, 216, 257][turn // 30] for turn in range(180)]
dropouts = [time + -time % 300 for time in dropouts]
# Five restarts.
check_summary(dropouts, [(0, 1_035_900)], "Dropouts repeat every 1h 35m.")

turns = [
    2, 3, 4, 7, 8, 9, 13, 16, 17, 18, 20, 21, 23, 24, 31, 34, 36, 39, 41, 45, 47, 52, 54, 55, 57,
    58, 66, 67, 70, 71, 72, 77, 78, 80, 81, 82, 85, 86, 89, 97, 99, 102, 103, 104, 106, 108, 109,
    112, 113, 114, 115, 118, 120, 124, 131, 132, 133, 137, 138, 141, 142, 145, 147, 162, 163, 168,
    169, 176, 178, 179, 180, 182, 184, 187, 188, 191, 196, 197, 199, 200, 204, 206,
]
dropouts = [600 + 2910 * turn for turn in turns]
# A timer that only misses often.
check_summary(dropouts, nonstop(7), "Dropouts repeat every 48m 30s.\n82 of 208 ")


def by_day(period, days):
    return [time for time in range(0, days * DAY, period) if 8 * HOUR <= time % DAY < 18 * HOUR]


# A daytime timer.
check_summary(by_day(3777, 7), nonstop(7), "Dropouts repeat every 1h 2m 57s.\n66 of 161 ")
# Five days of one.
check_summary(by_day(2700, 5), nonstop(5), clock("45m") + "65 of 161 ")

dropouts = [day * DAY + 2 * HOUR + 900 * retry for day in range(14) for retry in range(5)]
# A daily job with an hour of retries.
check_summary(dropouts, nonstop(14), "Dropouts repeat every 1d.\n14 of 14 ")

dropouts = [
    9909, 18907, 30608, 36908, 55807, 57609, 65708, 87308, 89107, 95408, 112508, 121508, 130509,
    136807, 139509, 140407, 144908, 157509, 158408, 187207, 231309, 233107, 245707, 246607, 249308,
    266409, 275408, 297009, 304208, 308708, 329408, 338408, 357307, 369908, 388808, 391509, 403207,
    407707, 408608, 417607, 450007, 451809, 475207, 485108, 503109, 513007, 513008, 514808, 530109,
    531008, 541807, 556208, 567907, 576008, 577809, 581409, 595807, 600307,
]
# Checks every 15m.
chart = check_summary(dropouts, nonstop(7), clock("15m"))
# What's detected.
same = check_summary(dropouts, nonstop(7), "Dropouts repeat every 15m.\n57 of", "--resolution 5m")
assert chart == same, "a caution changes nothing else"
# The advice.
check_summary(dropouts, nonstop(7), "No rhythm found.\nThe best score", "--resolution 15m")

dropouts = [
    0, 6300, 12901, 18002, 19502, 22500, 26102, 29401, 33601, 34500, 34800, 35101, 39300, 45901,
    47101, 49202, 50100, 52802, 53700, 56102, 61500, 63002, 63602, 64201, 69900, 74402, 75300,
    78901, 81902, 85801, 88201, 88202, 90900, 91800, 96301, 98101, 103202, 113100, 115500, 121201,
    123609, 135900, 137701, 138901, 145201, 150301, 159300, 163502, 169200, 169800, 171001, 171002,
    177901, 183902, 188100, 193200, 197101, 203700, 209402, 210601, 218700, 224702, 234600, 241500,
    244801, 246300, 248401, 251400, 252000, 255000, 256501, 257100, 260700, 266402, 267600, 276001,
    280501, 283802, 289200, 290701, 296700, 299702, 300901, 305100, 320702, 322501, 326700, 326701,
    327902, 329100, 329101, 331201, 339900, 360902, 366900, 374701, 378901, 381900, 386701, 391802,
    394800, 398101, 416401, 420301, 421800, 422100, 427200, 429901, 441001, 443700, 448202, 449402,
    451502, 462601, 463502, 467401, 470700, 474900, 475800, 478802, 484202, 490501, 490502, 494100,
    494402, 505201, 506400, 510001, 514800, 516302, 521401, 533102, 543901, 547502, 557102, 562801,
    565800, 568201, 574801, 578701, 581100, 582902, 592501, 599102, 602400, 602402,
]
# Checks every 5m, and a late stamp.
check_summary(dropouts, nonstop(7), clock("5m"))

others = [
    3790, 5284, 7166, 9906, 16025, 18883, 22877, 23155, 26230, 28548, 31736, 46696, 54208, 54311,
    55760, 61448, 62674, 71984, 75076, 78798, 80423, 84255, 84991, 89642, 92117, 93288, 95105,
    98046, 99085, 102279, 108292, 109228, 111039, 117899, 136893, 138499, 140697, 142595, 145076,
    146135, 147317, 152147, 158789, 160087, 160164, 171204,
]
dropouts = [*range(607, 2 * DAY, 1800), *others]
# A 30m timer among other dropouts.
check_summary(dropouts, nonstop(2), "Dropouts repeat every 30m.\n96 of 96 ")

MERGED = "Many dropouts were merged into bursts. To look for a faster timer, lower --burst.\n"

# Each digit says how many seconds late a repeat was.
delays = (
    "11120002100202222221101122011102101000122220101202212001020101210221000200010120"
    "21210222201000011012200121100210201112012210011201101122020111021001012200102110"
    "21001100001001211200001012012212000121222222000121110010101010110101110220010021"
    "01002021121010012000101021100122201002111112210201020210012200001022201020021102"
    "11102012212221110220210202210212110110102202100200101111102011021102021210202021"
    "20010221220021012221220220202220002112222022101111110122111020112010010211222100"
    "01022121001121220202012111200111211222002010021200210212101101012111001000022101"
    "10010221202211011000022002221101121100201220012200102111222211022111122002012201"
    "00002021121202101212120222000122121221210102111101202001011211221122212220021202"
    "11100201020002021201120210020202211210201222122012001010000011111200222122222002"
    "12002100210001001010211001200011010112022210011222221200121220020120221102100202"
    "10202211201010022111211221011210011020210022210021101101220202220012101101121202"
)
dropouts = [16 + 90 * turn + int(delay) for turn, delay in enumerate(delays)]
# A 90s timer.
chart = check_summary(dropouts, nonstop(1), "No rhythm found.\n" + MERGED, "--shuffles 19")
# The default.
same = check_summary(dropouts, nonstop(1), "No rhythm found.\nThe best", "--shuffles 19 --burst 2m")
assert chart == same, "a caution changes nothing else"
found = "Dropouts repeat every 1m 30s.\n960 of 960 "
# A lower --burst.
check_summary(dropouts, nonstop(1), found, "--shuffles 19 --burst 20s")

dropouts = [time + again for time in range(7, 2 * DAY, 3600) for again in (0, 11)]
# An hourly flap.
check_summary(dropouts, nonstop(2), clock("1h") + MERGED + "48 of 48 ")
