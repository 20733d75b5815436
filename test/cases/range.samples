t,volts
0,0.476383
1,0.849978
2,0.131467
3,1.230797
4,-1.081364
5,-0.267849
6,0.575151
7,0.456528
8,0.88076
9,0.050924
10,1.260597
11,-1.209471
12,-0.669769
13,0.009131
14,0.798952
15,0.109084
16,1.223027
17,-1.061386
18,-0.210249
19,0.619697
20,0.39929
21,0.962703
22,-0.177729
23,1.244588
24,-1.221918
25,-0.716942
26,-0.086183
27,0.774519
28,0.134314
29,1.207099
30,-0.99963
31,-0.036835
32,0.698211
33,0.306451
34,1.077987
35,-0.534942
36,0.922768
37,-0.352584
38,1.102789
39,-0.808375
40,0.415979
41,0.515234
42,0.753141
43,0.360461
44,1.044038
45,-0.417883
46,1.068735
47,-0.724437
48,0.585887
49,0.302099
50,1.047997
51,-0.446987
52,1.034683
53,-0.632893
54,0.74963
55,0.023409
56,1.224122
57,-1.090841
58,-0.298671
59,0.547862
60,0.490185
61,0.827965
62,0.187319
63,1.199265
64,-0.957337
65,0.076688
66,0.704565
67,0.328029
68,1.060726
69,-0.476785
70,0.999964
71,-0.542934
72,0.887301
73,-0.265106
74,1.167797
75,-0.988782
76,-0.018426
77,0.70289
78,0.302796
79,1.082508
80,-0.549713
81,0.901694
82,-0.303187
83,1.141817
84,-0.9162
85,0.167353
86,0.68593
87,0.391506
88,0.991192
89,-0.257994
90,1.204172
91,-1.107441
92,-0.355744
93,0.490592
94,0.556324
95,0.713883
96,0.453417
97,0.926344
98,-0.065332
99,1.271927
# lamp on
100,-1.284519
101,-0.928406
102,-0.592068
103,0.230716
104,0.747858
105,0.286207
106,1.109677
107,-0.638075
108,0.762907
109,-0.00626
110,1.228817
111,-1.115867
112,-0.374576
113,0.46881
114,0.579931
115,0.669794
116,0.545905
117,0.783721
118,0.303866
119,1.105848
120,-0.620899
121,0.792032
122,-0.06451
123,1.231783
124,-1.143559
125,-0.461284
126,0.359035
127,0.681146
128,0.458168
129,0.910459
130,-0.02306
131,1.272393
132,-1.273497
133,-0.888793
134,-0.487983
135,0.399984
136,0.629623
137,0.565001
138,0.741971
139,0.398771
140,0.999965
141,-0.280271
142,1.190017
143,-1.066677
144,-0.235915
145,0.602079
146,0.421727
147,0.931628
148,-0.088584
149,1.268502
150,-1.279313
151,-0.910746
152,-0.545036
153,0.310886
154,0.701179
155,0.404953
156,0.980772
157,-0.225192
158,1.223235
159,-1.162384
160,-0.524621
161,0.265966
162,0.74358
163,0.305714
164,1.092229
165,-0.578435
166,0.859246
167,-0.207156
168,1.197695
169,-1.070408
170,-0.244776
171,0.594996
172,0.430938
173,0.918508
174,-0.051838
175,1.27179
176,-1.279982
177,-0.912159
178,-0.548843
179,0.304633
180,0.705426
181,0.394714
182,0.993509
183,-0.263469
184,1.20087
185,-1.097966
186,-0.327481
187,0.520469
188,0.522513
189,0.773914
190,0.318235
191,1.090391
192,-0.569065
193,0.873749
194,-0.239532
195,1.181799
196,-1.027168
197,-0.122563
198,0.670819
199,0.333233
200,1.045784
201,-0.431159
202,1.053478
203,-0.683089
204,0.662788
205,0.18007
206,1.153441
207,-0.808576
208,0.430718
209,0.497702
210,0.782426
211,0.292245
212,1.115158
213,-0.653335
214,0.736962
215,0.043642
216,1.218422
217,-1.06528
218,-0.223224
219,0.610655
220,0.410973
221,0.946738
222,-0.131547
223,1.259795
224,-1.261381
225,-0.849577
226,-0.388909
227,0.533377
228,0.48504
229,0.830644
230,0.179556
231,1.204057
232,-0.975786
233,0.028194
234,0.706151
235,0.310349
236,1.077002
237,-0.530803
238,0.928648
239,-0.366583
240,1.090458
241,-0.774713
242,0.486886
243,0.435705
244,0.880291
245,0.045835
246,1.261146
247,-1.212934
248,-0.68135
249,-0.013814
250,0.795328
251,0.110291
252,1.221569
253,-1.056034
254,-0.194821
255,0.630052
256,0.385802
257,0.980636
258,-0.230564
259,1.219767
260,-1.152133
261,-0.492444
262,0.314858
263,0.713477
264,0.381789
265,1.009975
266,-0.313534
267,1.165368
268,-0.995374
269,-0.037468
270,0.699422
271,0.303891
272,1.080537
273,-0.543416
274,0.91074
275,-0.324251
276,1.126028
277,-0.87239
278,0.272319
279,0.634463
280,0.518136
281,0.814488
282,0.226693
283,1.172401
284,-0.856325
285,0.32511
286,0.595127
287,0.601687
288,0.671701
289,0.548852
290,0.779777
291,0.313383
292,1.096441
293,-0.589041
294,0.843175
295,-0.172035
296,1.211518
297,-1.106497
298,-0.350615
299,-9999.0
300,0.550466
301,0.724566
302,0.430146
303,0.958334
304,-0.156721
305,1.253114
306,-1.245429
307,-0.795597
308,-0.259793
309,0.666831
310,0.299533
311,1.074442
312,-0.526335
313,0.934492
314,-0.380487
315,1.07767
316,-0.740066
317,0.556523
318,0.344374
319,1.000926
320,-0.299281
321,1.174881
322,-1.022268
323,-0.11058
324,0.6762
325,0.32668
326,1.053452
327,-0.455662
328,1.025356
329,-0.608596
330,0.789062
331,-0.054246
332,1.232599
333,-1.143294
334,-0.460191
335,0.360526
336,0.679972
337,0.460851
338,0.906654
339,-0.012576
340,1.271775
341,-1.268149
342,-0.869949
343,-0.439981
344,0.467999
345,0.561373
346,0.699203
347,0.483972
348,0.88184
349,0.056493
350,1.260084
351,-1.205988
352,-0.658146
353,0.031784
354,0.801142
355,0.110976
356,1.223101
357,-1.061072
358,-0.209294
359,0.620353
360,0.39844
361,0.96385
362,-0.181078
363,1.24325
364,-1.218263
365,-0.704854
366,-0.061027
367,0.78333
368,0.122644
369,1.213941
370,-1.026319
371,-0.110481
372,0.675016
373,0.328951
374,1.051013
375,-0.447793
376,1.034578
377,-0.63283
378,0.74971
379,0.023259
380,1.224156
381,-1.091002
382,-0.299154
383,0.547409
384,0.490735
385,0.827074
386,0.18955
387,1.197821
388,-0.951822
389,0.090996
390,0.702861
391,0.335679
392,1.053105
393,-0.45194
394,1.029982
395,-0.620791
396,0.769461
397,-0.015136
398,1.230518
399,-1.124384
400,-0.400779
401,0.437811
402,0.611416
403,0.607982
404,0.665926
405,0.561555
406,0.758297
407,0.363447
408,1.042558
409,-0.412664
410,1.074359
411,-0.739747
412,0.556193
413,0.344985
414,1.000237
415,-0.297168
416,1.176439
417,-1.026762
418,-0.123006
419,0.670789
420,0.333158
421,1.045845
422,-0.431361
423,1.053252
424,-0.682484
425,0.663877
426,0.178229
427,1.154691
428,-0.813168
429,0.420668
430,0.508303
431,0.76448
432,0.33429
433,1.072894
434,-0.511255
435,0.955933
436,-0.432709
437,1.024648
438,-0.599678
439,0.803935
440,-0.084739
441,1.231127
442,-1.147366
443,-0.473691
444,0.341653
445,0.694475
446,0.427282
447,0.952744
448,-0.142625
449,1.257345
450,-1.256069
451,-0.83159
452,-0.344979
453,0.583908
454,0.419178
455,0.929178
456,-0.082966
457,1.269117
458,-1.279809
459,-0.912342
460,-0.549258
461,0.303939
462,0.705892
463,0.393585
464,0.994895
465,-0.267667
466,1.198165
467,-1.090138
468,-0.304311
469,0.543311
470,0.495445
471,0.819342
472,0.208785
473,1.184775
474,-0.902533
475,0.21504
476,0.664501
477,0.446326
478,0.92046
479,-0.052249
480,1.272316
481,-1.281979
482,-0.919162
483,-0.567397
484,0.273537
485,0.72503
486,0.346126
487,1.049784
488,-0.439028
489,1.045091
490,-0.66081
491,0.702189
492,0.111459
493,1.193264
494,-0.959994
495,0.067756
496,0.705575
497,0.323357
498,1.065289
499,-0.491769
500,0.981015
501,-0.494876
502,0.951441
503,-0.415799
504,1.043388
505,-0.648862
506,0.723585
507,0.072336
508,1.20975
509,-1.027193
510,-0.114249
511,0.673568
512,0.330553
513,1.049099
514,-0.441685
515,1.04161
516,-0.651437
517,0.718365
518,0.082101
519,1.206073
520,-1.011826
521,-0.071486
522,0.689298
523,0.31337
524,1.069308
525,-0.506778
526,0.96124
527,-0.445607
528,1.010379
529,-0.562896
530,0.859522
531,-0.203157
532,1.200074
533,-1.077197
534,-0.264473
535,0.578916
536,0.451457
537,0.888337
538,0.030638
539,1.265187
540,-1.231785
541,-0.744657
542,-0.145855
543,0.74682
544,0.175408
545,1.180971
546,-0.899947
547,0.220425
548,0.661994
549,0.452597
550,0.911816
551,-0.028194
552,1.272432
553,-1.275175
554,-0.89477
555,-0.503411
556,0.376777
557,0.650232
558,0.521112
559,0.814889
560,0.226671
561,1.172535
562,-0.856772
563,0.324079
564,0.59593
565,0.600037
566,0.674717
567,0.542672
568,0.790125
569,0.288785
570,1.120282
571,-0.67041
572,0.706856
573,0.099374
574,1.198231
575,-0.980249
576,0.014225
577,0.705642
578,0.307165
579,1.079602
580,-0.539608
581,0.916233
582,-0.337159
583,1.115724
584,-0.843922
585,0.33763
586,0.587232
587,0.618512
588,0.64059
589,0.611056
590,0.669432
591,0.555921
592,0.768162
593,0.340675
594,1.067966
595,-0.494569
596,0.977952
597,-0.487317
598,0.960917
599,-0.438901
600,1.018587
601,-0.584199
602,0.827773
603,-0.134551
604,1.222986
605,-1.134339
606,-0.43452
607,0.395368
608,0.650802
609,0.52565
610,0.808409
611,0.242759
612,1.160018
613,-0.811071
614,0.427034
615,0.501377
616,0.77618
617,0.306976
618,1.100926
619,-0.604761
620,0.818248
621,-0.11877
622,1.225726
623,-1.138995
624,-0.448517
625,0.376667
626,0.666816
627,0.490499
628,0.863219
629,0.103943
630,1.24384
631,-1.13481
632,-0.429761
633,0.400985
634,0.645967
635,0.536112
636,0.791408
637,0.283977
638,1.124522
639,-0.685178
640,0.680101
641,0.146895
642,1.173821
643,-0.884928
644,0.255809
645,0.642908
646,0.498079
647,0.845556
648,0.148472
649,1.222805
650,-1.048812
651,-0.173167
652,0.643375
653,0.368546
654,1.002856
655,-0.297444
656,1.176995
657,-1.028677
658,-0.128348
659,0.668334
660,0.336156
661,1.042299
662,-0.420095
663,1.065618
664,-0.715788
665,0.602393
666,0.277236
667,1.073114
668,-0.529034
669,0.930107
670,-0.369849
671,1.087529
672,-0.76676
673,0.503169
674,0.415522
675,0.909229
676,-0.032719
677,1.27127
678,-1.272394
679,-0.885199
680,-0.478726
681,0.41359
682,0.616903
683,0.591281
684,0.695613
685,0.499956
686,0.858745
687,0.117567
688,1.238273
689,-1.111376
690,-0.357739
691,0.487419
692,0.56007
693,0.707076
694,0.468082
695,0.905382
696,-0.007178
697,1.271542
698,-1.265701
699,-0.861337
700,-0.418372
701,-0.418372
702,-0.418372
703,-0.418372
704,-0.418372
705,-0.418372
706,-0.418372
707,-0.418372
708,-0.418372
709,-0.418372
710,-0.418372
711,-0.418372
712,-0.418372
713,-0.418372
714,-0.418372
715,-0.418372
716,-0.418372
717,-0.418372
718,-0.418372
719,-0.418372
720,-0.418372
721,-0.418372
722,-0.418372
723,-0.418372
724,-0.418372
725,-0.418372
726,-0.418372
727,-0.418372
728,-0.418372
729,-0.418372
730,-0.418372
731,-0.418372
732,-0.418372
733,-0.418372
734,-0.418372
735,-0.418372
736,-0.418372
737,-0.418372
738,-0.418372
739,-0.418372
740,-0.418372
741,-0.418372
742,-0.418372
743,-0.418372
744,-0.418372
745,-0.418372
746,-0.418372
747,-0.418372
748,-0.418372
749,-0.418372
750,-0.418372
751,-0.418372
752,-0.418372
753,-0.418372
754,-0.418372
755,0.739523
756,0.308578
757,1.088548
758,-0.566339
759,0.877528
760,-0.24798
761,1.177166
762,-1.014403
763,-0.08747
764,0.684967
765,0.316906
766,1.064889
767,-0.492512
768,0.979872
769,-0.491962
770,0.955125
771,-0.424757
772,1.033952
773,-0.624106
774,0.764873
775,-0.006275
776,1.229407
777,-1.1179
778,-0.380759
779,0.461661
780,0.587389
781,0.655463
782,0.574733
783,0.734194
784,0.417763
785,0.975922
786,-0.208066
787,1.232169
788,-1.187956
789,-0.606085
790,0.129339
791,0.794755
792,0.154513
793,1.205002
794,-0.986489
795,-0.000925
796,0.704052
797,0.305758
798,1.080333
799,-0.542239
800,0.912467
801,-0.328306
802,1.122841
803,-0.863573
804,0.292791
805,0.620911
806,0.548095
807,0.765702
808,0.343609
809,1.064417
810,-0.483095
811,0.992592
812,-0.524264
813,0.912984
814,-0.324235
815,1.126715
816,-0.874553
817,0.267234
818,0.637654
819,0.510926
820,0.825833
821,0.198477
822,1.192599
823,-0.931668
824,0.142573
825,0.692042
826,0.372282
827,1.013581
828,-0.326602
829,1.154738
830,-0.96477
831,0.043329
832,0.707941
833,0.311346
834,1.076671
835,-0.529505
836,0.930476
837,-0.370952
838,1.086496
839,-0.763947
840,0.508887
841,0.408264
842,0.919315
843,-0.060716
844,1.270633
845,-1.278528
846,-0.907296
847,-0.53602
848,0.325567
849,0.690803
850,0.429578
851,0.948888
852,-0.131671
853,1.260394
854,-1.263533
855,-0.857003
856,-0.407295
857,0.510654
858,0.512737
859,0.785138
860,0.290804
861,1.117148
862,-0.659986
863,0.72533
864,0.065459
865,1.2116
866,-1.035527
867,-0.137762
868,0.662772
869,0.343698
870,1.033452
871,-0.392124
872,1.09477
873,-0.795566
874,0.442336
875,0.487405
876,0.800112
877,0.249971
878,1.152554
879,-0.784741
880,0.483621
881,0.437133
882,0.877568
883,0.052965
884,1.259343
885,-1.204433
886,-0.653118
887,0.041482
888,0.801656
889,0.112732
890,1.222705
891,-1.05919
892,-0.203825
893,0.624081
894,0.393585
895,0.970351
896,-0.200138
897,1.235028
898,-1.195453
899,-0.630242
900,0.085277
901,0.800746
902,0.127911
903,1.217318
904,-1.036236
905,-0.138104
906,0.662427
907,0.344235
908,1.032832
909,-0.390167
910,1.096727
911,-0.800983
912,0.430814
913,0.499864
914,0.779435
915,0.299433
916,1.108306
917,-0.629851
918,0.777095
919,-0.034383
920,1.231474
921,-1.133453
922,-0.429159
923,0.402116
924,0.644876
925,0.538423
926,0.787604
927,0.293079
928,1.116027
929,-0.6558
930,0.732705
931,0.051661
932,1.216075
933,-1.054876
934,-0.193045
935,0.631364
936,0.384017
937,0.982953
938,-0.237469
939,1.215938
940,-1.141147
941,-0.458322
942,0.363573
943,0.677444
944,0.466569
945,0.898472
946,0.009818
947,1.269407
948,-1.253005
949,-0.817208
950,-0.310861
951,0.619549
952,0.369364
953,0.994863
954,-0.274843
955,1.192705
956,-1.074016
957,-0.257102
958,0.585253
959,0.44334
960,0.900406
961,-0.002021
962,1.270116
963,-1.259079
964,-0.838356
965,-0.361701
966,0.565335
967,0.444045
968,0.893554
969,0.015399
970,1.267734
971,-1.24539
972,-0.791075
973,-0.249738
974,0.675361
975,0.286521
976,1.087676
977,-0.570298
978,0.870967
979,-0.233106
980,1.185216
981,-1.036565
982,-0.148688
983,0.658079
984,0.349098
985,1.026807
986,-0.371336
987,1.114996
988,-0.851902
989,0.318466
990,0.60244
991,0.587432
992,0.697626
993,0.494875
994,0.866425
995,0.097492
996,1.246621
997,-1.146441
998,-0.466073
999,0.351954
1000,0.686758
1001,0.445295
1002,0.928424
1003,-0.073172
1004,1.271032
1005,-1.283681
1006,-0.925663
1007,-0.584697
1008,0.243683
1009,0.741457
1010,0.303443
1011,1.093529
1012,-0.583094
1013,0.85206
1014,-0.191337
1015,1.204364
1016,-1.088091
1017,-0.29621
1018,0.550736
1019,0.486503
1020,0.833862
1021,0.172495
1022,1.208502
1023,-0.992921
1024,-0.017699
1025,0.701685
1026,0.305384
1027,1.079943
1028,-0.541172
1029,0.913969
1030,-0.331827
1031,1.120038
1032,-0.855827
1033,0.310596
1034,0.608194
1035,0.575319
1036,0.719069
1037,0.448711
1038,0.933843
1039,-0.086275
1040,1.269732
1041,-1.28299
1042,-0.92357
1043,-0.579071
1044,0.253476
1045,0.736329
1046,0.316991
1047,1.080222
1048,-0.538533
1049,0.918041
1050,-0.34148
1051,1.112161
1052,-0.834106
1053,0.359623
1054,0.568708
1055,0.655086
1056,0.56982
1057,0.741954
1058,0.400253
1059,0.998303
1060,-0.275176
1061,1.19348
1062,-1.076705
1063,-0.264969
1064,0.578697
1065,0.451664
1066,0.888009
1067,0.031515
1068,1.265012
1069,-1.230904
1070,-0.74167
1071,-0.139375
1072,0.750304
1073,0.17005
1074,1.184607
1075,-0.913597
1076,0.186859
1077,0.677038
1078,0.414325
1079,0.962781
1080,-0.173428
1081,1.246726
1082,-1.228085
1083,-0.73745
1084,-0.129792
1085,0.755181
1086,0.162646
1087,1.189519
1088,-0.932145
1089,0.140405
1090,0.692758
1091,0.370243
1092,1.015916
1093,-0.333845
1094,1.148741
1095,-0.947602
1096,0.087494
1097,0.705002
1098,0.330409
1099,1.058663
1100,-0.469951
1101,1.008404
1102,-0.564614
1103,0.856216
1104,-0.195733
1105,1.203229
1106,-1.085584
1107,-0.28892
1108,0.55746
1109,0.478257
1110,0.847016
1111,0.139066
1112,1.22703
1113,-1.066122
1114,-0.223155
1115,0.610446
1116,0.411352
1117,0.946239
1118,-0.130111
1119,1.260171
1120,-1.262278
1121,-0.852633
1122,-0.39646
1123,0.524157
1124,0.496425
1125,0.812234
1126,0.225313
1127,1.172598
1128,-0.857387
1129,0.322623
1130,0.597064
1131,0.597707
1132,0.678965
1133,0.533922
1134,0.804587
1135,0.253871
1136,1.151145
1137,-0.779028
1138,0.495705
1139,0.422279
1140,0.899064
1141,-0.004958
1142,1.269685
1143,-1.258426
1144,-0.836186
1145,-0.356417
1146,0.571298
1147,0.436141
1148,0.905083
1149,-0.016003
1150,1.271166
1151,-1.26701
1152,-0.866092
1153,-0.430264
1154,0.480994
1155,0.547023
1156,0.72537
1157,0.427481
1158,0.961775
1159,-0.166773
1160,1.249594
1161,-1.236112
1162,-0.764284
1163,-0.188616
1164,0.720908
1165,0.215823
1166,1.151061
1167,-0.790172
1168,0.471198
1169,0.45211
1170,0.855195
1171,0.11173
1172,1.239081
1173,-1.115933
1174,-0.371703
1175,0.471791
1176,0.576867
1177,0.675652
1178,0.533953
1179,0.803547
1180,0.256223
1181,1.149154
1182,-0.77191
1183,0.510562
1184,0.403483
1185,0.925251
1186,-0.077479
1187,1.269171
1188,-1.278357
1189,-0.907123
1190,-0.535527
1191,0.326358
1192,0.690228
1193,0.430926
1194,0.947092
1195,-0.126498
1196,1.261725
1197,-1.26668
1198,-0.86775
1199,-0.434191
1200,0.475744
1201,0.552877
1202,0.714781
1203,0.450587
1204,0.930194
1205,-0.07619
1206,1.270931
1207,-1.28423
1208,-0.927667
1209,-0.590062
1210,0.234257
1211,0.746154
1212,0.290833
1213,1.105429
1214,-0.623513
1215,0.787352
1216,-0.054947
1217,1.231979
1218,-1.141365
1219,-0.454205
1220,0.368767
1221,0.673353
1222,0.475863
1223,0.884982
1224,0.046289
1225,1.262495
1226,-1.217563
1227,-0.696696
1228,-0.044809
1229,0.78818
1230,0.116838
1231,1.217342
1232,-1.03964
1233,-0.147989
1234,0.657447
1235,0.350472
1236,1.025271
1237,-0.366512
1238,1.119518
1239,-0.864603
1240,0.289302
1241,0.623445
1242,0.542633
1243,0.774802
1244,0.322345
1245,1.086972
1246,-0.557408
1247,0.891106
1248,-0.278921
1249,1.158416
1250,-0.962375
1251,0.050893
1252,0.707661
1253,0.314169
1254,1.074115
1255,-0.520962
1256,0.942273
1257,-0.399318
1258,1.059445
1259,-0.691189
1260,0.648995
1261,0.202972
1262,1.137022
1263,-0.749054
1264,0.555591
1265,0.343129
1266,1.001845
1267,-0.302231
1268,1.172672
1269,-1.015894
1270,-0.093055
1271,0.683109
1272,0.318791
1273,1.062654
1274,-0.48529
1275,0.989087
1276,-0.515198
1277,0.925126
1278,-0.35276
1279,1.103322
1280,-0.810076
1281,0.412285
1282,0.519007
1283,0.74657
1284,0.375389
1285,1.026687
1286,-0.363104
1287,1.123424
1288,-0.875844
1289,0.263083
1290,0.640349
1291,0.504859
1292,0.835268
1293,0.174715
1294,1.207845
1295,-0.99003
1296,-0.009871
1297,0.702854
1298,0.305433
1299,1.080252
1300,-0.542091
1301,0.912667
1302,-0.328774
1303,1.122471
1304,-0.86255
1305,0.295151
1306,0.619275
1307,0.551643
1308,0.759749
1309,0.357387
1310,1.04911
1311,-0.433667
1312,1.051439
1313,-0.677833
1314,0.672191
1315,0.164073
1316,1.16397
1317,-0.847533
1318,0.343553
1319,0.5805
1320,0.631294
1321,0.616206
1322,0.657795
1323,0.57909
1324,0.727854
1325,0.432046
1326,0.957027
1327,-0.152647
1328,1.254487
1329,-1.249025
1330,-0.807743
1331,-0.288137
1332,0.641445
1333,0.337526
1334,1.03294
1335,-0.392493
1336,1.094211
1337,-0.793964
1338,0.445733
1339,0.483661
1340,0.80622
1341,0.235111
1342,1.164478
1343,-0.827881
1344,0.389803
1345,0.538911
1346,0.710345
1347,0.455247
1348,0.922954
1349,-0.056008
1350,1.272495
1351,-1.283742
1352,-0.925442
1353,-0.584143
1354,0.244656
1355,0.740958
1356,0.30477
1357,1.092249
1358,-0.57878
1359,0.858694
1360,-0.205932
1361,1.198237
1362,-1.071861
1363,-0.248969
1364,0.591662
1365,0.43522
1366,0.912316
1367,-0.034682
1368,1.272011
1369,-1.27562
1370,-0.896487
1371,-0.507852
1372,0.369975
1373,0.65601
1374,0.508503
1375,0.834797
1376,0.17691
1377,1.206623
1378,-0.985243
1379,0.003001
1380,0.704414
1381,0.306221
1382,1.080045
1383,-0.541229
1384,0.913913
1385,-0.331701
1386,1.120138
1387,-0.856104
1388,0.309961
1389,0.608663
1390,0.57433
1391,0.720802
1392,0.444922
1393,0.939103
1394,-0.101204
1395,1.267392
1396,-1.279156
1397,-0.910518
1398,-0.544406
1399,0.311915
1400,-9999.0
1401,0.406652
1402,0.978629
1403,-0.218804
1404,1.226563
1405,-1.171882
1406,-0.554661
1407,0.217726
1408,0.767235
1409,0.241209
1410,1.148716
1411,-0.775005
1412,0.503728
1413,0.412259
1414,0.913177
1415,-0.043772
1416,1.271271
1417,-1.275713
1418,-0.89704
1419,-0.509266
1420,0.367795
1421,0.657837
1422,0.504489
1423,0.841039
1424,0.161062
1425,1.215994
1426,-1.021781
1427,-0.096853
1428,0.680333
1429,0.32295
1430,1.058084
1431,-0.470475
1432,1.00754
1433,-0.562334
1434,0.859554
1435,-0.203067
1436,1.200136
1437,-1.077376
1438,-0.264994
1439,0.578477
1440,0.452012
1441,0.887502
1442,0.03288
1443,1.264737
1444,-1.22952
1445,-0.736985
1446,-0.129261
1447,0.755513
1448,0.162102
1449,1.189866
1450,-0.933463
1451,0.137065
1452,0.69366
1453,0.36749
1454,1.019029
1455,-0.343541
1456,1.14048
1457,-0.924035
1458,0.146766
1459,0.692633
1460,0.372393
1461,1.013643
1462,-0.326742
1463,1.154629
1464,-0.964457
1465,0.044141
1466,0.707935
1467,0.311601
1468,1.076447
1469,-0.528753
1470,0.931522
1471,-0.373453
1472,1.084203
1473,-0.75773
1474,0.521444
1475,0.392015
1476,0.941287
1477,-0.122826
1478,1.261266
1479,-1.263955
1480,-0.858235
1481,-0.41038
1482,0.506753
1483,0.517368
1484,0.777288
1485,0.309364
1486,1.099198
1487,-0.598721
1488,0.827906
1489,-0.139217
1490,1.221238
1491,-1.129757
1492,-0.420519
1493,0.413503
1494,0.634466
1495,0.560485
1496,0.750539
1497,0.379513
1498,1.02352
1499,-0.352776
