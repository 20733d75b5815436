time,counts
0,8054
1,-878
2,12308
3,-11473
4,-4735
5,3420
6,6942
7,4278
8,9520
9,-1406
10,12579
11,-12576
12,-8367
13,-3572
14,5703
15,4374
16,9032
17,-109
18,12708
19,-12642
20,-8561
21,-4053
22,5133
23,5096
24,7904
25,2783
26,11287
27,-7000
28,6527
29,1936
30,11433
31,-7719
32,5088
33,4060
34,9219
35,-681
36,12701
37,-12788
38,-9084
39,-5388
40,3211
41,6940
42,4220
43,9589
44,-1608
45,12515
46,-12409
47,-7805
48,-2251
49,6950
50,2563
51,11165
52,-6683
53,7097
54,943
55,12005
56,-9893
57,-101
58,7031
59,3050
60,10807
61,-5437
62,9104
63,-3235
64,11266
65,-8740
66,2686
67,6368
68,5129
69,8227
70,2063
71,11872
72,-9114
73,1931
74,6743
75,4213
76,9538
77,-1472
78,12558
79,-12520
80,-8177
81,-3117
82,6186
83,3707
84,9932
85,-2699
86,11960
87,-10835
88,-2847
89,5615
90,4732
91,8550
92,1186
93,12368
94,-11060
95,-3415
96,5049
97,5406
98,7423
99,3907
100,10090
101,10090
102,10090
103,10090
104,10090
105,10090
106,10090
107,10090
108,10090
109,10090
110,10090
111,10090
112,10090
113,10090
114,10090
115,10090
116,10090
117,10090
118,10090
119,10090
120,10090
121,10090
122,10090
123,10090
124,10090
125,10090
126,10090
127,10090
128,10090
129,10090
130,10090
131,10090
132,10090
133,10090
134,10090
135,10090
136,10090
137,10090
138,10090
139,10090
140,10090
141,10090
142,10090
143,10090
144,10090
145,10090
146,10090
147,10090
148,10090
149,10090
150,10090
151,10090
152,10090
153,10090
154,10090
155,10090
156,10090
157,10090
158,10090
159,10090
160,11551
161,-9661
162,399
163,7079
164,3103
165,10776
166,-5326
167,9262
168,-3608
169,10956
170,-7888
171,4575
172,4703
173,8276
174,1821
175,12019
176,-9677
177,497
178,7063
179,3166
180,10715
181,-5125
182,9537
183,-4272
184,10307
185,-6153
186,7791
187,-344
188,12321
189,-11355
190,-4356
191,3937
192,6523
193,5224
194,8137
195,2298
196,11702
197,-8481
198,3441
199,5798
200,6325
201,6138
202,6622
203,5702
204,7435
205,3972
206,10022
207,-2869
208,11854
209,-10534
210,-1978
211,6292
212,3864
213,9798
214,-2280
215,12212
216,-11561
217,-5048
218,2964
219,7256
220,3518
221,10444
222,-4214
223,10647
224,-7134
225,6070
226,2702
227,10798
228,-5514
229,8983
230,-2950
231,11476
232,-9323
233,1274
234,6976
235,3569
236,10309
237,-3809
238,11062
239,-8273
240,3736
241,5564
242,6787
243,5221
244,8220
245,2107
246,11844
247,-9009
248,2191
249,6625
250,4512
251,9137
252,-334
253,12725
254,-12771
255,-9017
256,-5215
257,3487
258,6733
259,4698
260,8929
261,247
262,12670
263,-12401
264,-7729
265,-2084
266,7073
267,2371
268,11335
269,-7276
270,5990
271,2795
272,10704
273,-5201
274,9424
275,-3994
276,10594
277,-6911
278,6492
279,2026
280,11373
281,-7500
282,5537
283,3458
284,9987
285,-2927
286,11797
287,-10361
288,-1489
289,6582
290,3489
291,10270
292,-3720
293,11144
294,-8502
295,3224
296,5994
297,5938
298,6863
299,5188
300,8291
301,8291
302,8291
303,8291
304,8291
305,8291
306,8291
307,8291
308,8291
309,8291
310,8291
311,8291
312,8291
313,8291
314,8291
315,8291
316,8291
317,8291
318,8291
319,8291
320,8291
321,8291
322,8291
323,8291
324,8291
325,8291
326,8291
327,8291
328,8291
329,8291
330,8291
331,8291
332,8291
333,8291
334,8291
335,8291
336,8291
337,8291
338,8291
339,8291
340,8291
341,8291
342,8291
343,8291
344,8291
345,8291
346,8291
347,8291
348,8291
349,4396
350,9296
351,-779
352,12704
353,-12828
354,-9226
355,-5766
356,2578
357,7340
358,3231
359,10740
360,-5180
361,9466
362,-4099
363,10488
364,-6629
365,6994
366,1162
367,11909
368,-9507
369,918
370,7030
371,3357
372,10531
373,-4520
374,10299
375,-6205
376,7699
377,-159
378,12306
379,-11249
380,-4024
381,4358
382,6134
383,6040
384,6733
385,5465
386,7839
387,3036
388,11062
389,-6220
390,7903
391,-610
392,12319
393,-11428
394,-4590
395,3623
396,6786
397,4640
398,9022
399,-3
400,12706
401,-12604
402,-8430
403,-3731
404,5522
405,4612
406,8679
407,839
408,12505
409,-11642
410,-5222
411,2689
412,7421
413,3097
414,10883
415,-5653
416,8791
417,-2515
418,11752
419,-10089
420,-726
421,6899
422,3118
423,10709
424,-5119
425,9544
426,-4287
427,10290
428,-6110
429,7860
430,-482
431,12325
432,-11413
433,-4538
434,3693
435,6729
436,4769
437,8834
438,504
439,12615
440,-12127
441,-6805
442,-121
443,7956
444,1101
445,12217
446,-10566
447,-1965
448,6289
449,3872
450,9787
451,-2250
452,12228
453,-11607
454,-5194
455,2741
456,7390
457,3176
458,10805
459,-5391
460,9173
461,-3398
462,11136
463,-8380
464,3510
465,5761
466,6406
467,5983
468,6911
469,5108
470,8421
471,1605
472,12165
473,-10238
474,-1025
475,6781
476,3254
477,10552
478,-4611
479,10189
480,-5916
481,8156
482,-1088
483,12281
484,-11442
485,-4644
486,3548
487,6844
488,4506
489,9211
490,-526
491,12725
492,-12826
493,-9212
494,-5729
495,2641
496,7305
497,3322
498,10647
499,-4873
500,9870
501,-5100
502,9320
503,-3691
504,10889
505,-7706
506,4953
507,4254
508,8952
509,56
510,12685
511,-12511
512,-8108
513,-2958
514,6343
515,3480
516,10207
517,-3541
518,11306
519,-8959
520,2156
521,6662
522,4434
523,9247
524,-640
525,12717
526,-12832
527,-9237
528,-5794
529,2529
530,7367
531,3161
532,10811
533,-5414
534,9140
535,-3320
536,11199
537,-8553
538,3117
539,6074
540,5770
541,7160
542,4553
543,9246
544,-602
545,12723
546,-12843
547,-9275
548,-5898
549,2348
550,7459
551,2916
552,11048
553,-6212
554,7912
555,-627
556,12318
557,-11432
558,-4602
559,3605
560,6800
561,4608
562,9068
563,-129
564,12718
565,-12683
566,-8706
567,-4415
568,4659
569,5636
570,6950
571,4928
572,8684
573,920
574,12487
575,-11553
576,-4941
577,3116
578,7158
579,3761
580,10167
581,-3343
582,11486
583,-9472
584,885
585,7049
586,3309
587,10581
588,-4682
589,10105
590,-5701
591,8481
592,-1780
593,12101
594,-11034
595,-3415
596,5057
597,5395
598,7442
599,3864
600,136055
601,-3243
602,11570
603,-9715
604,257
605,7076
606,3067
607,10806
608,-5428
609,9118
610,-3266
611,11242
612,-8672
613,2843
614,6266
615,5356
616,7864
617,2948
618,11143
619,-6499
620,7430
621,321
622,12215
623,-10791
624,-2638
625,5788
626,4518
627,8878
628,320
629,12649
630,-12304
631,-7401
632,-1359
633,7521
634,1672
635,11865
636,-9207
637,1693
638,6837
639,3964
640,9851
641,-2397
642,12151
643,-11390
644,-4516
645,3728
646,6699
647,4835
648,8737
649,765
650,12539
651,-11783
652,-5675
653,1957
654,7762
655,2153
656,11679
657,-8451
658,3505
659,5745
660,6430
661,5935
662,6998
663,4924
664,8705
665,867
666,12506
667,-11637
668,-5207
669,2714
670,7407
671,3133
672,10848
673,-5535
674,8966
675,-2914
676,11501
677,-9391
678,1103
679,7012
680,3447
681,10441
682,-4227
683,10631
684,-7091
685,6150
686,2578
687,10915
688,-5905
689,8393
690,-1634
691,12144
692,-11138
693,-3724
694,4717
695,5767
696,6758
697,5336
698,8042
699,2547
700,-136824
701,-7766
702,5008
703,4160
704,9080
705,-295
706,12712
707,-12711
708,-8807
709,-4671
710,4304
711,6006
712,6241
713,6348
714,6230
715,6471
716,6007
717,6889
718,5158
719,8342
720,1804
721,12047
722,-9777
723,232
724,7059
725,3093
726,10779
727,-5338
728,9245
729,-3567
730,10993
731,-7987
732,4366
733,4935
734,7901
735,2742
736,11318
737,-7110
738,6317
739,2280
740,11168
741,-6776
742,6922
743,1259
744,11855
745,-9298
746,1454
747,6915
748,3742
749,10114
750,-3198
751,11603
752,-9806
753,18
754,7058
755,3031
756,10831
757,-5515
758,8992
759,-2974
760,11460
761,-9277
762,1389
763,6947
764,3660
765,10208
766,-3492
767,11356
768,-9101
769,1811
770,6811
771,4049
772,9748
773,-2088
774,12314
775,-11855
776,-5981
777,1435
778,7917
779,1655
780,11992
781,-9636
782,597
783,7059
784,3203
785,10682
786,-5013
787,9686
788,-4638
789,9894
790,-5097
791,9332
792,-3720
793,10862
794,-7634
795,5100
796,4068
797,9214
798,-664
799,12702
800,-12788
801,-12788
802,-12788
803,-12788
804,-12788
805,-12788
806,-12788
807,-12788
808,-12788
809,-12788
810,-12788
811,-12788
812,-12788
813,-12788
814,-12788
815,-12788
816,-12788
817,-12788
818,-12788
819,-12788
820,-12788
821,-12788
822,-12788
823,-12788
824,-12788
825,-12788
826,-12788
827,-12788
828,-12788
829,-12788
830,-12788
831,-12788
832,-12788
833,-12788
834,-12788
835,-12788
836,-12788
837,-12788
838,-12788
839,-12788
840,-12788
841,-12788
842,-12788
843,-12788
844,-12788
845,-12788
846,-12788
847,-12788
848,-12788
849,-12788
850,-12788
851,-12788
852,-12788
853,-12788
854,-12788
855,-12788
856,-12788
857,-12788
858,-12788
859,-12788
860,-5054
861,9379
862,-3832
863,10758
864,-7353
865,5659
866,3311
867,10162
868,-3465
869,11368
870,-9132
871,1736
872,6839
873,3973
874,9841
875,-2367
876,12168
877,-11439
878,-4667
879,3518
880,6867
881,4454
882,9282
883,-726
884,12711
885,-12837
886,-9257
887,-5849
888,2433
889,7417
890,3029
891,10940
892,-5848
893,8494
894,-1856
895,12066
896,-10939
897,-3134
898,5343
899,5063
900,8015
901,2525
902,11512
903,-7795
904,4947
905,4235
906,8973
907,-1
908,12692
909,-12552
910,-8249
911,-3293
912,6007
913,3960
914,9606
915,-1731
916,12462
917,-12263
918,-7315
919,-1170
920,7614
921,1533
922,11955
923,-9549
924,821
925,7041
926,3306
927,10582
928,-4687
929,10100
930,-5687
931,8503
932,-1827
933,12083
934,-10989
935,-3282
936,5196
937,5236
938,7720
939,3227
940,10858
941,-5537
942,8965
943,-2914
944,11501
945,-9391
946,1102
947,7012
948,3446
949,10441
950,-4228
951,10630
952,-7088
953,6156
954,2568
955,10923
956,-5934
957,8347
958,-1534
959,12175
960,-11211
961,-3944
962,4459
963,6033
964,6242
965,6355
966,6219
967,6492
968,5966
969,6965
970,4999
971,8591
972,1166
973,12387
974,-11131
975,-3629
976,4817
977,5663
978,6955
979,4927
980,8687
981,913
982,12490
983,-11565
984,-4977
985,3062
986,7194
987,3674
988,10269
989,-3661
990,11204
991,-8674
992,2828
993,6278
994,5331
995,7905
996,2852
997,11233
998,-6809
999,6878
