# Two days of random dropouts. In seconds.
3790 5284 7166 9906 16025 18883 22877 23155 26230 28548 31736 46696 54208 54311 55760 61448 62674
71984 75076 78798 80423 84255 84991 89642 92117 93288 95105 98046 99085 102279 108292 109228 111039
117899 136893 138499 140697 142595 145076 146135 147317 152147 158789 160087 160164 171204
