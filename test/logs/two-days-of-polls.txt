# Two days of random dropouts, checked every five minutes. In seconds.
420 720 1320 5520 16920 17220 18720 33120 34620 36420 38220 41820 43320 43620 47520 51720 52020
53520 55020 56520 69120 75720 78420 79020 82320 86820 88620 94620 100320 102120 108720 116520 141420
153720 156120 158220 161820 163920
