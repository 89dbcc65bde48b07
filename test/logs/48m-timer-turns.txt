# The turns on which a 48m 30s timer dropped the link, in a week. It never restarts.
2 3 4 7 8 9 13 16 17 18 20 21 23 24 31 34 36 39 41 45 47 52 54 55 57 58 66 67 70 71 72 77 78 80 81
82 85 86 89 97 99 102 103 104 106 108 109 112 113 114 115 118 120 124 131 132 133 137 138 141 142
145 147 162 163 168 169 176 178 179 180 182 184 187 188 191 196 197 199 200 204 206
