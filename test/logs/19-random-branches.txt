# Four days of random dropouts, with a line for each branch. The seventh is lucky. In seconds.
65319 87851 100984 105087 152551 154589 189380 235482 277074 326265 340318 345169
51545 74030 102391 131178 147594 181014 224904 226596 259457 265939 309235 327739
8583 13759 56287 73597 92894 110133 118424 121584 141247 162483 177499 297596
37450 87995 107117 121178 149307 158277 186275 218280 230772 269393 287882 323622
227 67120 121881 137329 172941 181036 216503 218006 256591 295674 308722 339761
16842 32142 44758 67649 116838 167594 183480 192939 199925 234549 329302 334785
12859 59606 66806 125778 167386 182938 207042 224924 231906 256163 256469 305925
3498 17394 35631 46364 53192 108799 137043 162660 175630 193251 227104 294361
9696 20848 52045 110939 139054 212275 246444 246870 274596 289788 303238 327237
13916 25936 76054 106384 120812 143464 181238 216575 251157 260100 283546 310398
79627 82435 105137 111195 113270 157715 224889 245638 258210 265482 293631 340885
2012 11518 45431 147058 171804 180828 216498 223159 255169 257396 262765 316816
3841 18340 21078 30498 31973 54001 121634 219758 229191 262778 272529 292569
9355 25339 38400 64520 117863 119721 132205 262192 265441 300050 317379 326333
64944 102866 118443 172955 208732 239685 249341 254680 279390 281325 331813 340027
13360 34691 35176 75457 75479 193783 239318 242893 296481 300515 326798 342882
23414 38796 56573 56998 94831 100125 114718 123563 179037 207169 210359 314650
67496 87399 100744 120111 148505 183997 219158 236507 248584 293563 305991 324320
4846 84793 110100 118715 142501 191249 208123 236169 241137 298210 306265 334386
