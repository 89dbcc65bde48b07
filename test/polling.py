#!/usr/bin/env python3
# Gives the built program logs from monitors that poll. Times are in seconds after START.
from tool import DAY, check_summary, nonstop

dropouts = [
    5940, 6600, 6961, 9120, 18960, 61380, 67741, 80100, 82620, 91381, 92941, 97080, 98160, 106081,
    111420, 120361, 123720, 128761, 132120, 135480, 136620, 137700, 139321, 150480, 152221, 153120,
    155040, 158160, 158340, 159540, 168000, 170701, 171120, 177180, 180481, 182760, 184381, 187200,
    190020, 190140, 191820, 199020, 205621, 207540, 209940, 210960, 211620, 213720, 216841, 221641,
    226560, 231120, 235920, 241801, 245941, 248880, 251101, 261661, 266100, 269821, 271980, 274980,
    277381, 277861, 282661, 284040, 285361, 294960, 309780, 311281, 313441, 314640, 316021, 317880,
    340140, 344400, 350760, 351841, 354901, 356101, 359340, 362700, 369120, 369540, 374940, 378121,
    383280, 386401, 392041, 404041, 412380, 416220, 419580, 423480, 424380, 425040, 425640, 426781,
    435481, 436441, 442440, 444181, 447060, 454980, 458161, 470580, 480541, 481201, 492120, 494881,
    500580, 500700, 501600, 502921, 503041, 503640, 513240, 513241, 515520, 517620, 517981, 519780,
    520080, 525060, 532380, 538381, 539400, 547441, 549120, 552300, 552361, 558540, 560160, 564001,
    566340, 567420, 569881, 571321, 575100, 578640, 583261, 585480, 585781, 595440, 599040, 600061,
    601021, 601560, 603480,
]
# Stamps up to 1s late.
check_summary(dropouts, nonstop(7), "No rhythm found", has="good to 1m")

dropouts = [
    2038.717, 4440.304, 5099.327, 5639.899, 8880.305, 16498.445, 18959.693, 20041.352, 20461.427,
    20821.254, 22200.815, 22379.759, 24600.855, 25019.711, 25320.917, 25379.336, 25680.375,
    26580.052, 28799.252, 32339.76, 32939.369, 33481.301, 35219.065, 37259.114, 37498.426,
    37679.743, 38040.93, 42898.67, 45298.255, 47998.608, 51299.41, 53760.415, 59340.642, 59578.268,
    59580.553, 61618.787, 62939.228, 63360.856, 70800.605, 77160.201, 77399.527, 79079.158,
    80280.232, 84358.815, 86940.685, 89040.0, 92101.131, 96058.673, 98041.024, 98401.043,
    100559.375, 104640.239, 106079.668, 106919.547, 107038.569, 110161.127, 110338.832, 111360.982,
    111480.222, 116579.547, 118619.698, 120838.698, 124380.179, 133739.032, 134039.52, 138120.262,
    143159.626, 143341.215, 147421.201, 150839.338, 158459.276, 158819.699, 160919.416, 164758.888,
    166078.282, 168058.583, 169019.037, 169020.785, 172500.815, 174180.007, 177299.621, 179040.287,
    180241.096, 182040.377, 185338.908, 186060.926, 190080.629, 190619.142, 190678.513, 192719.981,
    200760.666, 208081.362, 217921.278, 218400.665, 220380.882, 220740.275, 222538.426, 222779.401,
    227938.663, 229858.527, 232621.483, 236520.756, 237661.42, 239339.601, 241858.811, 242818.348,
    242938.325, 243780.978, 247619.039, 252601.226, 256741.091, 258779.857, 259918.011, 261658.352,
    262079.536, 262979.078, 263819.383, 265260.885, 268140.143, 269098.971, 271741.047, 274559.08,
    276780.626, 278760.491, 281218.507, 281280.532, 286380.334, 292318.392, 292678.392, 298198.829,
    299940.362, 303659.286, 318060.083, 320698.996, 320818.653, 323160.638, 323278.612, 323398.096,
    324658.103, 324778.816, 327000.487, 331678.472, 333958.941, 340440.74, 340979.497, 343919.883,
    353639.172, 357659.55, 358080.61, 360960.641, 367858.9, 370981.46, 371158.337, 377218.336,
    377338.812, 377761.169, 378599.371, 379500.268, 379980.123, 381719.6, 381961.134, 384000.637,
    384300.347, 384421.367, 390180.424, 390359.383, 391019.365, 391258.483, 398519.842, 398520.215,
    403498.271, 404341.384, 412079.951, 412680.243, 419338.811, 421380.745, 426479.417, 428639.601,
    430679.257, 432299.239, 434818.234, 438361.321, 440160.272, 443518.06, 443581.352, 444239.671,
    446281.075, 451620.975, 454859.198, 466320.793, 466500.307, 467339.459, 467458.45, 469619.626,
    470458.279, 473398.098, 475440.942, 475920.783, 476819.808, 478740.461, 483420.504, 483840.348,
    485881.091, 487019.246, 487500.796, 495780.362, 503099.544, 503161.274, 509521.212, 510299.415,
    510601.384, 512518.934, 512700.469, 513839.834, 522299.893, 525181.325, 526500.72, 528781.086,
    532019.689, 532980.217, 533821.359, 534960.051, 535020.862, 536401.241, 536759.654, 536999.022,
    538739.246, 539819.283, 540480.645, 542939.786, 543478.036, 544439.021, 546059.308, 547738.041,
    548519.635, 550620.599, 550918.302, 551341.341, 551760.865, 556140.384, 561600.83, 570658.086,
    578340.639, 584699.613, 585059.885, 587101.492, 587761.262, 589498.631, 595321.132, 602340.174,
]
# Stamps from :58 to :02.
check_summary(dropouts, nonstop(7), "No rhythm found", has="good to 1m")

ticks = [
    7, 32, 75, 78, 88, 99, 101, 106, 120, 220, 328, 349, 357, 412, 422, 469, 649, 663, 733, 757,
    764, 774, 799, 806, 814, 891, 930, 993, 1012, 1035, 1060, 1109, 1162, 1208, 1326, 1332, 1362,
    1374, 1454, 1475, 1512, 1530, 1556, 1571, 1606, 1650, 1678, 1705, 1731, 1732, 1745, 1750, 1766,
    1774, 1844, 1892, 1932, 1944, 1989,
]
dropouts = [120 + 300 * tick for tick in ticks]
# Checks every 5m.
check_summary(dropouts, nonstop(7), "No rhythm found", has="good to 5m")
# An override.
found = "Dropouts repeat every 5m."
check_summary(dropouts, nonstop(7), found, "--resolution 1m", has="good to 1m")

dropouts = [
    1802, 10802, 13502, 22201, 30300, 33301, 44402, 54301, 55800, 67202, 75302, 78300, 89401,
    100802, 106801, 111901, 118500, 123301, 132601, 134702, 138601, 145502, 145801, 157201, 164400,
    167102, 168301, 190801, 190802, 202202, 213302, 224701, 227102, 235801, 247201, 258302, 261001,
    261301, 267600, 269701, 280802, 292201, 292800, 303301, 314700, 325802, 337201, 348301, 359701,
    370802, 375901, 382200, 389701, 393302, 399002, 404700, 408301, 415800, 427201, 427802, 438301,
    449701, 466201, 472202, 483300, 488102, 491701, 494702, 505802, 517202, 528301, 539700, 550802,
    555602, 562202, 570002, 573302, 584702, 601800,
]
# A timer between checks.
check_summary(dropouts, nonstop(7), "Dropouts repeat every 3h 7m", has="good to 5m")

# A 3m timer.
check_summary(range(7, DAY, 180), nonstop(1), "Dropouts repeat every 3m.", "--shuffles 19")
# A 4m timer.
check_summary(range(7, 2 * DAY, 240), nonstop(2), "Dropouts repeat every 4m.", "--shuffles 19")
# A 5m timer.
check_summary(range(7, DAY, 300), nonstop(1), "Dropouts repeat every 5m.", has="good to 1m")

turns = [
    0, 3, 8, 9, 13, 16, 19, 20, 23, 24, 26, 27, 30, 31, 32, 34, 35, 39, 42, 43, 50, 56, 57, 60, 64,
    69, 71, 72, 76, 77, 83, 88, 91, 100, 103, 106, 107, 112, 113, 114, 120, 123, 124, 125, 127, 128,
    130, 131, 132, 134, 135, 138, 140, 141, 143, 144, 147, 150, 151, 152, 154, 158, 162, 164, 166,
    168, 169, 172, 174, 178, 179, 181, 185, 190, 191, 192, 195, 196, 198, 200, 203, 204, 205, 208,
    209, 213, 218, 220, 221, 223, 227, 228, 229, 234, 236, 237, 238, 242, 245, 247, 248, 249, 254,
    257, 259, 260, 262, 263, 266, 267, 268, 270, 272, 275, 276, 278, 280, 281, 283, 286, 287, 291,
    292, 298, 300, 301, 302, 303, 309, 310, 311, 312, 315, 316, 320, 321, 322, 323, 325, 326, 328,
    332, 335, 337, 341, 342, 345, 347, 349, 350, 357, 359, 362, 363, 370, 371, 372, 373, 377, 378,
    379, 380, 381, 383, 386, 387, 394, 397, 402, 404, 405, 408, 411, 414, 422, 423, 424, 427, 430,
    432, 434, 438, 441, 449, 452, 453, 454, 457, 460, 461, 462, 464, 465, 467, 471, 472, 474, 476,
    486, 487, 488, 490, 496, 499, 501, 503, 506, 507, 512, 513, 514, 515, 526, 527, 530, 531, 532,
    554, 555, 559, 563, 567, 569, 576, 577, 579, 580, 583, 586, 590, 592, 594, 597, 598, 602, 605,
    609, 611, 617, 619, 620, 622, 624, 627, 628, 629, 631, 632, 633, 636, 637, 642, 644, 646, 647,
    649, 650, 651, 655, 657, 661, 664, 665, 668, 671, 673, 674, 676, 677, 678, 682, 683, 685, 686,
    687, 688, 689, 695, 699, 700, 703, 707, 708, 710, 718, 720, 724, 725, 728, 730, 733, 734, 737,
    739, 741, 742, 743, 745, 746, 750, 752, 754, 755, 759, 769, 770, 771, 773, 774, 776, 779, 780,
    781, 782, 786, 788, 789, 790, 800, 807, 814, 815, 819, 822, 823, 825, 826, 827, 830, 831, 834,
    836, 837, 840, 853, 854, 863, 866, 867, 869, 870, 871, 884, 885, 890, 895, 903, 906, 909, 911,
    912, 914, 915, 916, 919, 921, 932, 933, 935, 936, 937, 940, 943, 948, 951, 955, 956, 957, 963,
    964, 966, 969, 971, 972, 974, 979, 983, 985, 987, 992, 997, 998, 1001, 1002,
]
dropouts = [120 + 600 * turn for turn in turns]
for options in ["--shuffles 19", "--shuffles 19 --resolution 5m"]:
    # A 10m timer that often misses.
    check_summary(dropouts, nonstop(7), "Dropouts repeat every 10m.", options)
# A day of it.
check_summary(dropouts[:50], nonstop(1), "Dropouts repeat every 10m.", "--resolution 5m")

# These fill over a quarter of the five-minute ticks.
for period, name in [(720, "12m."), (750, "12m 30s."), (727, "12m 7")]:
    dropouts = [time + -time % 300 for time in range(100, DAY, period)]
    # A busy timer.
    found = "Dropouts repeat every " + name
    check_summary(dropouts, nonstop(1), found, "--shuffles 19", has="good to 1m")
# A busy timer and 99 shuffles.
check_summary(dropouts, nonstop(1), "Dropouts repeat every 12m 7", has="beats all 99")
