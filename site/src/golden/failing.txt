1 dry yes=8 standing=113693 proposed=113546 chest=20976 presses=270 trees=81 ages=6473 goats=149 savings=119734
2 fair yes=8 standing=119287 proposed=124526 chest=23514 presses=278 trees=87 ages=6546 goats=168 savings=126973
3 fair yes=8 standing=122852 proposed=122168 chest=28658 presses=285 trees=87 ages=6493 goats=168 savings=132108
4 fair yes=8 standing=123644 proposed=120655 chest=31506 presses=306 trees=80 ages=6444 goats=168 savings=135100
5 drought yes=8 standing=123711 proposed=127313 chest=35262 presses=300 trees=71 ages=6270 goats=127 savings=117410
6 good yes=8 standing=124808 proposed=124820 chest=45376 presses=280 trees=94 ages=6340 goats=144 savings=118492
7 fair yes=8 standing=127507 proposed=126416 chest=53464 presses=302 trees=86 ages=6186 goats=162 savings=118689
8 fair yes=8 standing=124481 proposed=125259 chest=57020 presses=316 trees=75 ages=6114 goats=162 savings=122172
9 good yes=8 standing=129492 proposed=122625 chest=35960 presses=374 trees=95 ages=5928 goats=161 savings=136098
10 fair yes=8 standing=116027 proposed=128999 chest=49874 presses=391 trees=69 ages=5987 goats=161 savings=132191
11 fair yes=8 standing=132746 proposed=135550 chest=61832 presses=376 trees=78 ages=6049 goats=161 savings=134934
12 fair yes=8 standing=142712 proposed=140813 chest=68162 presses=373 trees=72 ages=5865 goats=161 savings=138589
13 drought yes=8 standing=132829 proposed=133451 chest=70548 presses=410 trees=59 ages=5289 goats=112 savings=110747
14 drought yes=8 standing=140310 proposed=141424 chest=72632 presses=409 trees=61 ages=5346 goats=103 savings=94052
15 dry yes=8 standing=135651 proposed=135685 chest=81410 presses=398 trees=66 ages=5275 goats=119 savings=92234
16 fair yes=8 standing=140923 proposed=140661 chest=90480 presses=413 trees=80 ages=5062 goats=135 savings=93364
17 fair yes=8 standing=142880 proposed=142302 chest=101326 presses=411 trees=76 ages=4989 goats=135 savings=96890
18 dry yes=8 standing=144134 proposed=135494 chest=42188 presses=444 trees=77 ages=5060 goats=80 savings=121829
19 dry yes=8 standing=131390 proposed=139289 chest=42780 presses=464 trees=74 ages=5112 goats=93 savings=114033
20 drought yes=8 standing=149387 proposed=149944 chest=40354 presses=512 trees=63 ages=5037 goats=89 savings=92781
21 fair yes=8 standing=152257 proposed=152061 chest=47856 presses=490 trees=83 ages=4956 goats=101 savings=94686
22 fair yes=8 standing=150053 proposed=148597 chest=55722 presses=446 trees=72 ages=4890 goats=113 savings=102232
23 fair yes=8 standing=148166 proposed=148456 chest=62288 presses=421 trees=74 ages=4936 goats=125 savings=107365
24 drought yes=8 standing=150066 proposed=149886 chest=54962 presses=383 trees=55 ages=4973 goats=98 savings=95771
25 dry yes=8 standing=135984 proposed=138626 chest=50622 presses=379 trees=61 ages=4898 goats=112 savings=100311
26 drought yes=8 standing=139274 proposed=143396 chest=37638 presses=401 trees=56 ages=4951 goats=107 savings=92748
27 good yes=8 standing=141045 proposed=139252 chest=24732 presses=405 trees=88 ages=4629 goats=118 savings=105749
28 dry yes=8 standing=124316 proposed=125275 chest=31388 presses=389 trees=60 ages=4560 goats=118 savings=98912
29 dry yes=8 standing=120764 proposed=120893 chest=36236 presses=410 trees=62 ages=4237 goats=118 savings=90096
30 drought yes=8 standing=123036 proposed=122786 chest=33308 presses=459 trees=50 ages=4148 goats=89 savings=61691
31 fair yes=8 standing=123650 proposed=123846 chest=38182 presses=508 trees=67 ages=4071 goats=102 savings=55817
32 fair yes=8 standing=126294 proposed=126370 chest=49554 presses=492 trees=71 ages=3997 goats=114 savings=56340
33 fair yes=8 standing=127342 proposed=130207 chest=49174 presses=487 trees=64 ages=4028 goats=114 savings=66369
34 drought yes=8 standing=134051 proposed=134628 chest=36202 presses=493 trees=47 ages=3728 goats=87 savings=51250
35 fair yes=8 standing=130107 proposed=129714 chest=40832 presses=458 trees=72 ages=3637 goats=100 savings=53521
36 good yes=8 standing=127220 proposed=125085 chest=32984 presses=432 trees=77 ages=3292 goats=111 savings=66156
37 drought yes=8 standing=112406 proposed=117110 chest=26602 presses=408 trees=49 ages=3189 goats=87 savings=44676
38 fair yes=8 standing=115448 proposed=113198 chest=25092 presses=437 trees=74 ages=3109 goats=100 savings=41899
39 drought yes=8 standing=112362 proposed=115542 chest=12308 presses=428 trees=52 ages=3011 goats=77 savings=25266
40 good yes=8 standing=97683 proposed=94813 chest=27550 presses=400 trees=79 ages=2922 goats=90 savings=12821
41 fair yes=8 standing=96785 proposed=97103 chest=32402 presses=425 trees=73 ages=2843 goats=100 savings=3521
42 fair yes=8 standing=94685 proposed=95368 chest=39294 presses=392 trees=63 ages=2852 goats=100 savings=-1075
43 fair yes=8 standing=95178 proposed=94948 chest=40818 presses=427 trees=62 ages=2878 goats=110 savings=-5412
44 fair yes=8 standing=90920 proposed=90367 chest=49718 presses=384 trees=65 ages=2560 goats=110 savings=-11643
45 dry yes=8 standing=84475 proposed=84480 chest=13690 presses=370 trees=61 ages=2608 goats=75 savings=-13727
46 dry yes=8 standing=83492 proposed=86488 chest=13576 presses=343 trees=58 ages=2645 goats=88 savings=-23902
47 fair yes=8 standing=87735 proposed=86328 chest=16756 presses=328 trees=66 ages=2552 goats=100 savings=-28907
48 drought yes=8 standing=87628 proposed=87325 chest=12284 presses=330 trees=42 ages=2449 goats=88 savings=-48941
49 dry yes=8 standing=80499 proposed=80210 chest=15856 presses=302 trees=49 ages=2467 goats=88 savings=-58761
50 good yes=8 standing=78785 proposed=80430 chest=18132 presses=316 trees=79 ages=2497 goats=100 savings=-57517
51 good yes=8 standing=78295 proposed=77160 chest=21008 presses=329 trees=65 ages=2542 goats=110 savings=-51488
52 good yes=9 standing=74952 proposed=75533 chest=24392 presses=321 trees=74 ages=2568 goats=110 savings=-44948
53 dry yes=8 standing=77556 proposed=78700 chest=25920 presses=308 trees=55 ages=2469 goats=110 savings=-54057
54 good yes=8 standing=76059 proposed=76229 chest=20260 presses=317 trees=81 ages=2258 goats=110 savings=-50869
55 drought yes=8 standing=68724 proposed=69374 chest=17004 presses=310 trees=47 ages=2157 goats=75 savings=-73728
56 dry yes=8 standing=73471 proposed=71581 chest=12086 presses=349 trees=57 ages=2191 goats=88 savings=-82836
57 fair yes=8 standing=68244 proposed=69835 chest=12994 presses=354 trees=59 ages=2089 goats=100 savings=-84871
58 fair yes=8 standing=66341 proposed=66239 chest=13086 presses=388 trees=52 ages=1985 goats=100 savings=-87645
59 dry yes=8 standing=65792 proposed=66691 chest=13698 presses=399 trees=52 ages=2011 goats=100 savings=-96690
60 good yes=8 standing=66164 proposed=70073 chest=17166 presses=379 trees=67 ages=2037 goats=110 savings=-88685
