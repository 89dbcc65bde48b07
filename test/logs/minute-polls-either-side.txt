# A week of random dropouts, checked every minute and stamped from :58 to :02. In seconds.
2038.717 4440.304 5099.327 5639.899 8880.305 16498.445 18959.693 20041.352 20461.427 20821.254
22200.815 22379.759 24600.855 25019.711 25320.917 25379.336 25680.375 26580.052 28799.252 32339.76
32939.369 33481.301 35219.065 37259.114 37498.426 37679.743 38040.93 42898.67 45298.255 47998.608
51299.41 53760.415 59340.642 59578.268 59580.553 61618.787 62939.228 63360.856 70800.605 77160.201
77399.527 79079.158 80280.232 84358.815 86940.685 89040.0 92101.131 96058.673 98041.024 98401.043
100559.375 104640.239 106079.668 106919.547 107038.569 110161.127 110338.832 111360.982 111480.222
116579.547 118619.698 120838.698 124380.179 133739.032 134039.52 138120.262 143159.626 143341.215
147421.201 150839.338 158459.276 158819.699 160919.416 164758.888 166078.282 168058.583 169019.037
169020.785 172500.815 174180.007 177299.621 179040.287 180241.096 182040.377 185338.908 186060.926
190080.629 190619.142 190678.513 192719.981 200760.666 208081.362 217921.278 218400.665 220380.882
220740.275 222538.426 222779.401 227938.663 229858.527 232621.483 236520.756 237661.42 239339.601
241858.811 242818.348 242938.325 243780.978 247619.039 252601.226 256741.091 258779.857 259918.011
261658.352 262079.536 262979.078 263819.383 265260.885 268140.143 269098.971 271741.047 274559.08
276780.626 278760.491 281218.507 281280.532 286380.334 292318.392 292678.392 298198.829 299940.362
303659.286 318060.083 320698.996 320818.653 323160.638 323278.612 323398.096 324658.103 324778.816
327000.487 331678.472 333958.941 340440.74 340979.497 343919.883 353639.172 357659.55 358080.61
360960.641 367858.9 370981.46 371158.337 377218.336 377338.812 377761.169 378599.371 379500.268
379980.123 381719.6 381961.134 384000.637 384300.347 384421.367 390180.424 390359.383 391019.365
391258.483 398519.842 398520.215 403498.271 404341.384 412079.951 412680.243 419338.811 421380.745
426479.417 428639.601 430679.257 432299.239 434818.234 438361.321 440160.272 443518.06 443581.352
444239.671 446281.075 451620.975 454859.198 466320.793 466500.307 467339.459 467458.45 469619.626
470458.279 473398.098 475440.942 475920.783 476819.808 478740.461 483420.504 483840.348 485881.091
487019.246 487500.796 495780.362 503099.544 503161.274 509521.212 510299.415 510601.384 512518.934
512700.469 513839.834 522299.893 525181.325 526500.72 528781.086 532019.689 532980.217 533821.359
534960.051 535020.862 536401.241 536759.654 536999.022 538739.246 539819.283 540480.645 542939.786
543478.036 544439.021 546059.308 547738.041 548519.635 550620.599 550918.302 551341.341 551760.865
556140.384 561600.83 570658.086 578340.639 584699.613 585059.885 587101.492 587761.262 589498.631
595321.132 602340.174
