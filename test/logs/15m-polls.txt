# A week of random dropouts, checked every 15 minutes. In seconds.
9909 18907 30608 36908 55807 57609 65708 87308 89107 95408 112508 121508 130509 136807 139509 140407
144908 157509 158408 187207 231309 233107 245707 246607 249308 266409 275408 297009 304208 308708
329408 338408 357307 369908 388808 391509 403207 407707 408608 417607 450007 451809 475207 485108
503109 513007 513008 514808 530109 531008 541807 556208 567907 576008 577809 581409 595807 600307
