1 fair yes=8 standing=113693 proposed=112409 chest=21956 presses=195 trees=82 ages=6473 goats=150 savings=131756
2 good yes=8 standing=110604 proposed=111055 chest=22056 presses=175 trees=96 ages=6548 goats=169 savings=141457
3 fair yes=8 standing=103669 proposed=104553 chest=19582 presses=157 trees=84 ages=6501 goats=169 savings=142460
4 fair yes=8 standing=97943 proposed=100068 chest=17796 presses=141 trees=86 ages=6457 goats=169 savings=141875
5 fair yes=8 standing=93399 proposed=90233 chest=19270 presses=131 trees=83 ages=6289 goats=169 savings=131909
6 dry yes=8 standing=85500 proposed=85426 chest=15412 presses=122 trees=86 ages=6364 goats=158 savings=115186
7 fair yes=8 standing=73145 proposed=72101 chest=16996 presses=129 trees=89 ages=6211 goats=157 savings=97986
8 dry yes=8 standing=69685 proposed=68245 chest=15130 presses=166 trees=85 ages=6160 goats=139 savings=75260
9 good yes=8 standing=80881 proposed=79244 chest=20124 presses=199 trees=95 ages=5982 goats=156 savings=71848
10 drought yes=8 standing=77520 proposed=77953 chest=15688 presses=224 trees=80 ages=6061 goats=106 savings=46423
11 good yes=8 standing=83976 proposed=84413 chest=23624 presses=231 trees=100 ages=6138 goats=122 savings=36620
12 fair yes=10 standing=94235 proposed=94403 chest=23020 presses=247 trees=89 ages=5973 goats=138 savings=34609
13 dry yes=8 standing=85354 proposed=85904 chest=20540 presses=257 trees=87 ages=5418 goats=134 savings=28129
14 fair yes=8 standing=84640 proposed=84870 chest=21000 presses=276 trees=91 ages=5499 goats=134 savings=25442
15 dry yes=8 standing=86205 proposed=85502 chest=19008 presses=313 trees=92 ages=5453 goats=134 savings=17597
16 fair yes=8 standing=81899 proposed=83611 chest=21544 presses=321 trees=92 ages=5264 goats=134 savings=16608
17 fair yes=8 standing=82583 proposed=81249 chest=23384 presses=353 trees=91 ages=5224 goats=134 savings=15059
18 fair yes=8 standing=85033 proposed=85957 chest=26024 presses=382 trees=96 ages=5306 goats=134 savings=15124
19 drought yes=8 standing=90003 proposed=88909 chest=19712 presses=408 trees=89 ages=5392 goats=98 savings=332
20 dry yes=8 standing=99330 proposed=98794 chest=25608 presses=402 trees=92 ages=5359 goats=98 savings=-1990
21 good yes=8 standing=100117 proposed=100469 chest=30420 presses=416 trees=104 ages=5313 goats=113 savings=-821
22 dry yes=8 standing=102689 proposed=103569 chest=29078 presses=449 trees=97 ages=5287 goats=113 savings=-2507
23 fair yes=8 standing=109678 proposed=108226 chest=30820 presses=489 trees=100 ages=5378 goats=113 savings=2557
24 fair yes=8 standing=116015 proposed=116450 chest=34642 presses=510 trees=108 ages=5473 goats=113 savings=9916
25 good yes=11 standing=122068 proposed=125839 chest=38348 presses=549 trees=107 ages=5452 goats=127 savings=21654
26 fair yes=11 standing=130510 proposed=133987 chest=38686 presses=579 trees=104 ages=5549 goats=127 savings=34560
27 fair yes=9 standing=142401 proposed=142823 chest=39320 presses=611 trees=103 ages=5272 goats=127 savings=48942
28 drought yes=8 standing=149415 proposed=149643 chest=27294 presses=654 trees=99 ages=5255 goats=107 savings=37182
29 drought yes=8 standing=149038 proposed=150110 chest=21384 presses=653 trees=99 ages=4988 goats=104 savings=27912
30 good yes=8 standing=143851 proposed=142999 chest=35476 presses=657 trees=107 ages=4955 goats=118 savings=39545
31 fair yes=10 standing=152361 proposed=153653 chest=41392 presses=671 trees=104 ages=4934 goats=130 savings=55111
32 dry yes=12 standing=153981 proposed=162158 chest=33968 presses=713 trees=106 ages=4910 goats=130 savings=62721
33 drought yes=8 standing=164082 proposed=165533 chest=21108 presses=726 trees=102 ages=5012 goats=114 savings=52634
34 fair yes=8 standing=166110 proposed=165394 chest=36536 presses=693 trees=102 ages=4774 goats=128 savings=69181
35 good yes=8 standing=172408 proposed=171425 chest=38168 presses=723 trees=107 ages=4741 goats=140 savings=93627
36 drought yes=8 standing=166651 proposed=166631 chest=23640 presses=735 trees=98 ages=4448 goats=114 savings=80171
37 fair yes=8 standing=179277 proposed=179522 chest=36700 presses=721 trees=106 ages=4413 goats=128 savings=94370
38 drought yes=8 standing=191301 proposed=193016 chest=27040 presses=728 trees=99 ages=4388 goats=114 savings=81934
39 good yes=8 standing=194481 proposed=193549 chest=39600 presses=735 trees=107 ages=4362 goats=128 savings=96645
40 drought yes=13 standing=205542 proposed=214491 chest=27720 presses=761 trees=97 ages=4335 goats=114 savings=84260
41 good yes=8 standing=214033 proposed=213874 chest=41460 presses=739 trees=114 ages=4298 goats=128 savings=101722
42 dry yes=10 standing=221580 proposed=226851 chest=38936 presses=760 trees=103 ages=4400 goats=128 savings=109553
43 fair yes=8 standing=232443 proposed=232359 chest=44188 presses=789 trees=109 ages=4501 goats=140 savings=128679
44 good yes=11 standing=237383 proposed=242124 chest=51200 presses=810 trees=107 ages=4258 goats=152 savings=155319
45 dry yes=14 standing=226223 proposed=237496 chest=38380 presses=879 trees=101 ages=4359 goats=152 savings=164196
46 drought yes=8 standing=243127 proposed=242520 chest=23568 presses=881 trees=103 ages=4460 goats=127 savings=154201
47 drought yes=8 standing=237602 proposed=237896 chest=24942 presses=867 trees=101 ages=4440 goats=115 savings=136577
48 fair yes=8 standing=229000 proposed=226426 chest=46288 presses=830 trees=108 ages=4427 goats=129 savings=150937
49 fair yes=15 standing=230477 proposed=247456 chest=51166 presses=857 trees=110 ages=4532 goats=143 savings=173739
50 drought yes=10 standing=258193 proposed=264618 chest=34020 presses=891 trees=107 ages=4639 goats=128 savings=166451
51 fair yes=8 standing=255368 proposed=254980 chest=44348 presses=891 trees=112 ages=4746 goats=143 savings=188582
52 drought yes=8 standing=262575 proposed=266811 chest=31626 presses=916 trees=109 ages=4855 goats=121 savings=177180
53 drought yes=8 standing=257990 proposed=255076 chest=29248 presses=899 trees=110 ages=4837 goats=121 savings=169536
54 fair yes=8 standing=248625 proposed=247381 chest=48238 presses=869 trees=110 ages=4696 goats=137 savings=186701
55 fair yes=13 standing=250187 proposed=264431 chest=53432 presses=902 trees=111 ages=4679 goats=150 savings=210068
56 dry yes=10 standing=275233 proposed=285424 chest=44520 presses=936 trees=111 ages=4787 goats=150 savings=228362
57 fair yes=8 standing=290437 proposed=288751 chest=49704 presses=957 trees=113 ages=4771 goats=162 savings=256667
58 dry yes=8 standing=296070 proposed=294429 chest=44268 presses=991 trees=110 ages=4759 goats=162 savings=269142
59 fair yes=8 standing=295612 proposed=297886 chest=49256 presses=1006 trees=111 ages=4869 goats=162 savings=296741
60 good yes=8 standing=305175 proposed=304072 chest=55252 presses=1040 trees=114 ages=4979 goats=177 savings=330262
