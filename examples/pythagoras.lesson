# Pythagoras' theorem, with one slip of the pen. Each time is when the pen lifts.

# The triangle
0.9 stroke 90,60 90,64 89,68 90,74 90,79 89,85 89,91 89,99 89,106 89,113 88,121 88,129 88,137 88,146 88,153 87,161 88,170 87,178 87,185 87,193 87,200 87,207 87,214 87,222 87,230 87,238 88,246 88,254 88,262 88,271 88,279 88,287 89,294 89,301 89,308 89,315 89,321 89,327 90,332 90,337 90,340
1.9 stroke 90,340 94,340 99,340 104,340 109,340 116,341 122,340 129,341 137,341 144,341 153,341 160,341 169,342 177,342 185,342 194,343 202,343 211,343 220,343 227,343 235,343 243,343 250,343 257,343 265,343 273,343 281,342 290,342 298,342 307,342 315,342 323,341 331,342 339,341 347,341 354,341 362,340 368,340 375,340 381,339 387,340 392,339 396,339 400,339
3.1 stroke 400,339 397,336 394,334 390,330 387,326 383,322 379,319 374,314 370,309 364,305 359,300 354,295 348,289 343,284 337,279 331,273 325,268 319,262 313,256 307,250 301,244 294,239 289,233 282,228 277,222 270,217 265,211 259,206 253,201 248,196 242,191 237,186 231,181 225,176 219,170 213,165 207,160 200,154 194,149 188,144 182,138 175,132 169,127 163,122 156,117 151,111 144,106 139,101 133,96 127,92 123,87 118,83 113,79 108,75 104,72 100,69 96,65 93,62 90,60
3.6 stroke 90,305 97,305 106,305 115,305 122,305 125,305 125,308 125,315 125,325 125,334 125,340
4.2 stroke 58,188 51,183 42,180 35,183 29,188 24,194 21,202 21,211 22,218 28,225 36,228 42,226 47,221 52,214 54,207 57,196 58,187 59,184 59,188 58,197 58,208 58,216 63,224 68,228
5.0 stroke 221,355 221,360 221,367 220,375 220,384 219,392 219,400 219,408 218,417 217,426 218,434 217,440 217,443 217,441 217,433 218,423 221,415 226,407 232,400 239,397 245,399 252,405 255,411 256,419 254,428 251,435 243,441 233,444 225,441 219,437
5.5 stroke 308,144 302,139 294,135 288,137 281,142 276,147 273,154 272,162 272,169 276,175 282,180 288,183 296,182 304,178 310,175

# The formula, with a 3 that should be a 2
6.2 stroke 486,139 481,136 474,131 467,130 459,133 451,140 445,147 442,153 441,161 441,170 443,176 449,185 459,188 466,185 472,179 479,171 481,164 483,154 485,145 486,138 486,135 487,138 486,146 485,156 485,166 485,174 492,183 498,187
6.7 stroke 503,105 508,101 513,98 519,101 523,105 522,112 517,119 509,127 503,133 506,133 513,131 521,132 527,132
7.0 stroke 545,160 554,160 565,159 577,159 585,160
7.3 stroke 565,140 565,149 566,160 566,171 565,180
8.2 stroke 615,82 615,87 614,93 614,101 614,110 613,119 614,128 613,136 612,144 612,154 612,163 611,171 610,179 610,184 610,188 611,185 611,175 613,164 615,154 619,147 625,140 632,135 637,132 644,135 652,141 656,149 657,156 656,164 654,172 651,178 645,184 637,188 630,189 620,185 613,180
8.6 stroke 664,105 668,101 674,98 679,100 683,105 681,112 678,119 670,127 663,133 666,133 673,132 681,132 687,132
9.0 stroke 705,152 714,151 725,151 737,152 745,152
9.3 stroke 705,170 714,170 725,171 737,170 745,169
9.8 stroke 814,140 806,134 797,130 789,133 781,138 775,144 772,152 770,162 770,171 775,178 782,184 789,188 796,187 804,184 811,180 816,178
10.3 stroke 824,102 829,99 835,98 840,101 843,105 837,109 832,114 838,118 844,122 842,128 836,133 829,132 823,129
11.8 erase 17
12.2 stroke 824,105 828,101 833,98 839,100 843,105 841,112 837,119 829,127 823,133 826,133 833,132 841,132 847,132

# A ring around it, and a smile
15.4 stroke 539,61 543,61 548,61 553,60 559,60 565,59 573,58 580,58 588,57 596,56 604,55 612,54 621,54 630,54 638,53 646,53 654,53 661,53 669,53 677,53 684,53 692,54 700,55 707,55 714,56 723,57 730,57 738,59 745,59 752,61 759,62 766,63 774,64 780,66 786,67 793,69 801,71 809,73 816,76 824,78 831,81 838,84 845,87 851,90 857,93 863,96 867,100 873,102 877,106 884,112 890,119 894,126 897,132 899,140 900,147 899,154 897,159 894,164 891,170 886,176 881,181 875,186 868,191 861,196 853,200 848,203 842,206 836,208 830,211 824,213 818,216 811,218 804,221 797,222 789,225 781,226 774,228 767,230 759,231 751,233 745,234 737,235 731,236 724,237 717,238 710,239 703,240 695,240 688,241 680,241 672,241 665,242 657,242 650,242 643,243 635,243 628,242 621,242 613,242 606,241 599,241 591,240 583,240 575,239 567,238 560,237 552,236 545,235 538,234 531,233 523,232 517,230 510,228 503,227 497,225 490,223 482,221 474,218 466,215 459,212 452,209 445,206 439,203 433,200 427,196 422,193 417,190 413,186 406,179 401,172 396,165 393,158 391,150 390,142 391,136 393,130 396,124 399,118 404,113 409,107 416,102 422,97 429,92 437,87 442,84 447,81 454,78 460,76 466,74 472,71 479,69 487,66 493,64 501,62 508,60 516,58 524,56 531,54 539,52 545,51 553,50 560,50 568,48 576,48 585,48 593,47 602,46 611,46 619,46 626,45 634,44 641,44 648,44 655,44 660,44 665,43 669,43
16.7 stroke 705,297 709,299 715,301 723,303 730,305 738,309 744,313 749,318 753,323 758,329 761,336 764,342 766,348 768,355 767,362 767,370 767,377 765,384 763,390 760,397 756,403 752,408 747,414 742,419 736,423 730,426 723,429 716,431 709,432 702,433 695,433 688,432 681,430 674,427 668,425 662,421 656,417 652,412 647,407 643,400 639,394 636,388 634,381 632,374 632,368 632,360 633,353 634,346 637,339 640,333 644,327 648,322 653,316 659,312 664,307 670,305 678,302 686,300 694,299 700,298 705,297
17.0 stroke 676,338 676,345 676,352
17.3 stroke 724,338 724,345 724,352
17.8 stroke 662,380 665,384 669,391 675,397 680,402 687,406 694,408 702,408 709,407 717,404 724,400 730,393 735,384 739,378
