# A week of random dropouts, checked every minute and stamped up to 1s late. In seconds.
5940 6600 6961 9120 18960 61380 67741 80100 82620 91381 92941 97080 98160 106081 111420 120361
123720 128761 132120 135480 136620 137700 139321 150480 152221 153120 155040 158160 158340 159540
168000 170701 171120 177180 180481 182760 184381 187200 190020 190140 191820 199020 205621 207540
209940 210960 211620 213720 216841 221641 226560 231120 235920 241801 245941 248880 251101 261661
266100 269821 271980 274980 277381 277861 282661 284040 285361 294960 309780 311281 313441 314640
316021 317880 340140 344400 350760 351841 354901 356101 359340 362700 369120 369540 374940 378121
383280 386401 392041 404041 412380 416220 419580 423480 424380 425040 425640 426781 435481 436441
442440 444181 447060 454980 458161 470580 480541 481201 492120 494881 500580 500700 501600 502921
503041 503640 513240 513241 515520 517620 517981 519780 520080 525060 532380 538381 539400 547441
549120 552300 552361 558540 560160 564001 566340 567420 569881 571321 575100 578640 583261 585480
585781 595440 599040 600061 601021 601560 603480
