# A week of random dropouts, checked every five minutes. 123609 was stamped late. In seconds.
0 6300 12901 18002 19502 22500 26102 29401 33601 34500 34800 35101 39300 45901 47101 49202 50100
52802 53700 56102 61500 63002 63602 64201 69900 74402 75300 78901 81902 85801 88201 88202 90900
91800 96301 98101 103202 113100 115500 121201 123609 135900 137701 138901 145201 150301 159300
163502 169200 169800 171001 171002 177901 183902 188100 193200 197101 203700 209402 210601 218700
224702 234600 241500 244801 246300 248401 251400 252000 255000 256501 257100 260700 266402 267600
276001 280501 283802 289200 290701 296700 299702 300901 305100 320702 322501 326700 326701 327902
329100 329101 331201 339900 360902 366900 374701 378901 381900 386701 391802 394800 398101 416401
420301 421800 422100 427200 429901 441001 443700 448202 449402 451502 462601 463502 467401 470700
474900 475800 478802 484202 490501 490502 494100 494402 505201 506400 510001 514800 516302 521401
533102 543901 547502 557102 562801 565800 568201 574801 578701 581100 582902 592501 599102 602400
602402
