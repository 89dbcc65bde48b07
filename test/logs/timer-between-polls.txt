# A week of a 3h 7m timer among other dropouts, checked every five minutes. In seconds.
1802 10802 13502 22201 30300 33301 44402 54301 55800 67202 75302 78300 89401 100802 106801 111901
118500 123301 132601 134702 138601 145502 145801 157201 164400 167102 168301 190801 190802 202202
213302 224701 227102 235801 247201 258302 261001 261301 267600 269701 280802 292201 292800 303301
314700 325802 337201 348301 359701 370802 375901 382200 389701 393302 399002 404700 408301 415800
427201 427802 438301 449701 466201 472202 483300 488102 491701 494702 505802 517202 528301 539700
550802 555602 562202 570002 573302 584702 601800
