# A week of a 2h 3m 31s timer that restarts twice, with misses and other dropouts. In seconds.
1005 8419 12143 15828 23229 35985 38058 45459 52871 60270 67686 75105 82516 89922 97320 104734
112160 119556 134384 141799 149209 156606 164013 171421 178842 186254 187327 196126 203540 210950
218351 233185 240580 247997 255400 262814 277645 277724 294494 299867 307286 308126 314695 320548
322107 329519 336917 344338 351748 356592 359146 366554 372977 373963 381085 381390 391251 406078
413492 420899 428301 435711 443137 450545 465366 472769 480187 487589 502420 509277 509820 517230
524638 532048 554280 561682 569106 576507 586483
