# The turns on which a 10m timer dropped the link, in a week.
0 3 8 9 13 16 19 20 23 24 26 27 30 31 32 34 35 39 42 43 50 56 57 60 64 69 71 72 76 77 83 88 91 100
103 106 107 112 113 114 120 123 124 125 127 128 130 131 132 134 135 138 140 141 143 144 147 150 151
152 154 158 162 164 166 168 169 172 174 178 179 181 185 190 191 192 195 196 198 200 203 204 205 208
209 213 218 220 221 223 227 228 229 234 236 237 238 242 245 247 248 249 254 257 259 260 262 263 266
267 268 270 272 275 276 278 280 281 283 286 287 291 292 298 300 301 302 303 309 310 311 312 315 316
320 321 322 323 325 326 328 332 335 337 341 342 345 347 349 350 357 359 362 363 370 371 372 373 377
378 379 380 381 383 386 387 394 397 402 404 405 408 411 414 422 423 424 427 430 432 434 438 441 449
452 453 454 457 460 461 462 464 465 467 471 472 474 476 486 487 488 490 496 499 501 503 506 507 512
513 514 515 526 527 530 531 532 554 555 559 563 567 569 576 577 579 580 583 586 590 592 594 597 598
602 605 609 611 617 619 620 622 624 627 628 629 631 632 633 636 637 642 644 646 647 649 650 651 655
657 661 664 665 668 671 673 674 676 677 678 682 683 685 686 687 688 689 695 699 700 703 707 708 710
718 720 724 725 728 730 733 734 737 739 741 742 743 745 746 750 752 754 755 759 769 770 771 773 774
776 779 780 781 782 786 788 789 790 800 807 814 815 819 822 823 825 826 827 830 831 834 836 837 840
853 854 863 866 867 869 870 871 884 885 890 895 903 906 909 911 912 914 915 916 919 921 932 933 935
936 937 940 943 948 951 955 956 957 963 964 966 969 971 972 974 979 983 985 987 992 997 998 1001
1002
