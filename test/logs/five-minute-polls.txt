# The numbers of the five-minute ticks that had a random dropout, in a week.
7 32 75 78 88 99 101 106 120 220 328 349 357 412 422 469 649 663 733 757 764 774 799 806 814 891 930
993 1012 1035 1060 1109 1162 1208 1326 1332 1362 1374 1454 1475 1512 1530 1556 1571 1606 1650 1678
1705 1731 1732 1745 1750 1766 1774 1844 1892 1932 1944 1989
