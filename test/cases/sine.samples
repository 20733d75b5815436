0.00000000
0.26191071
0.50553591
0.71386673
0.87235839
0.96994568
0.99981544
0.95988232
0.85293426
0.68643794
0.47201741
0.22464263
-0.03841576
-0.29879212
-0.53830808
-0.74024164
-0.89049465
-0.97857709
-0.99833940
-0.94840187
-0.83225093
-0.65799574
-0.43780207
-0.18704290
0.07677481
0.33523243
0.57028553
0.76552371
0.90731625
0.98576381
0.99538949
0.93552129
0.81033893
0.62858214
0.40294039
0.14916705
-0.11502051
-0.37117782
-0.60142107
-0.78967563
-0.92279837
-0.99149523
-0.99097008
-0.92125958
-0.78723062
-0.59824055
-0.36748385
-0.11107097
0.15309641
0.40657524
0.63166871
0.81266174
0.93691815
0.99576289
0.98508768
0.90563780
0.76296011
0.56701577
0.33148478
0.07281092
-0.19094629
-0.44137243
-0.66098381
-0.83444810
-0.94965474
-0.99856050
-0.97775098
-0.88867901
-0.73756323
-0.53495389
-0.29499633
-0.03444338
0.22851427
0.47551801
0.68932310
0.85500255
0.96098934
0.99988391
0.96897081
0.87040825
0.71107747
0.50210225
0.25807238
-0.00397501
-0.26574489
-0.50896158
-0.71664472
-0.87429475
-0.97090522
-0.99973118
-0.95876013
-0.85085250
-0.68354193
-0.46850936
-0.22076744
0.04238754
0.30258319
0.54165376
0.74290835
0.89229622
0.97938773
0.99810253
0.94713402
0.83004061
0.65499727
0.43422479
0.18313657
-0.08073748
-0.33897478
-0.57354629
-0.76807521
-0.90898037
-0.98642436
-0.99500036
-0.93410964
-0.80800333
-0.62548563
-0.39929917
-0.14523533
0.11896823
0.37486593
0.60459208
0.79210816
0.92432259
0.99200472
0.99042927
0.91970622
0.78477318
0.59505058
0.36378406
0.10711968
-0.15702335
-0.41020367
-0.63474530
-0.81497170
-0.93830021
-0.99612056
-0.98439598
-0.90394503
-0.76038445
-0.56373704
-0.32773189
-0.06884589
0.19484665
0.44493582
0.66396144
0.83663208
0.95089260
0.99876582
0.97690942
0.88684933
0.73487316
0.53159125
0.29119589
0.03047045
-0.23238230
-0.47901110
-0.69219736
-0.85705733
-0.96208118
-0.99993658
-0.96798063
-0.86844435
-0.70827696
-0.49866066
-0.25422998
0.00794996
0.26957487
0.51237921
0.71941139
0.87621730
0.97184942
0.99963112
0.95762279
0.84875728
0.68063513
0.46499390
0.21688876
-0.04635864
-0.30636947
-0.54499088
-0.74556333
-0.89408369
-0.98018290
-0.99784989
-0.94585120
-0.82781718
-0.65198846
-0.43064065
-0.17922733
0.08469888
0.34271177
0.57679798
0.77061458
0.91063013
0.98706933
0.99459551
0.93268324
0.80565496
0.62237925
0.39565164
0.14130132
-0.12291407
-0.37854812
-0.60775354
-0.79452817
-0.92583220
-0.99249853
-0.98987280
-0.91813834
-0.78230333
-0.59185121
-0.36007853
-0.10316669
0.16094781
0.41382562
0.63781186
0.81726878
0.93966744
0.99646249
0.98368873
0.90223798
0.75779678
0.56044941
0.32397383
0.06487976
-0.19874394
-0.44849217
-0.66692858
-0.83880285
-0.95211544
-0.99895535
-0.97605242
-0.88500563
-0.73217148
-0.52822021
-0.28739084
-0.02649705
0.23624665
0.48249661
0.69506069
0.85909857
0.96315782
0.99997345
0.96697515
0.86646674
0.70546527
0.49521120
0.25038357
-0.01192478
-0.27340060
-0.51578874
-0.72216668
-0.87812600
-0.97277827
-0.99951526
-0.95647032
-0.84664866
-0.67771757
-0.46147109
-0.21300665
0.05032901
0.31015092
0.54831939
0.74820652
0.89585703
0.98096259
0.99758148
0.94455344
0.82558067
0.64896934
0.42704971
0.17531527
-0.08865894
-0.34644335
-0.58004056
-0.77314178
-0.91226550
-0.98769870
-0.99417495
-0.93124210
-0.80329385
-0.61926302
-0.39199787
-0.13736507
0.12685797
0.38222433
0.61090540
0.79693563
0.92732718
0.99297666
0.98930070
0.91655595
0.77982113
0.58864248
0.35636731
0.09921208
-0.16486973
-0.41744102
-0.64086835
-0.81955295
-0.94101983
-0.99678867
-0.98296594
-0.90051667
-0.75519714
-0.55715292
-0.32021065
-0.06091261
0.20263808
0.45204144
0.66988518
0.84096036
0.95332323
0.99912911
0.97518000
0.88314795
0.72945824
0.52484083
0.28358125
0.02252322
-0.24010728
-0.48597451
-0.69791304
-0.86112624
-0.96421923
-0.99999451
-0.96595440
-0.86447543
-0.70264243
-0.49175390
-0.24653319
0.01589942
0.27722200
0.51919012
0.72491057
0.88002082
0.97369174
0.99938361
0.95530274
0.84452666
0.67478930
0.45794099
0.20912118
-0.05429859
-0.31392746
-0.55163924
-0.75083790
-0.89761622
-0.98172677
-0.99729731
-0.94324075
-0.82333111
-0.64593996
-0.42345202
-0.17140044
0.09261759
0.35016946
0.58327397
0.77565675
0.91388646
0.98831247
0.99373867
0.92978624
0.80092006
0.61613702
0.38833789
0.13342665
-0.13079987
-0.38589450
-0.61404760
-0.79933049
-0.92880751
-0.99343910
-0.98871297
-0.91495907
-0.77732660
-0.58542446
-0.35265046
-0.09525589
0.16878904
0.42104983
0.64391471
0.82182417
0.94235734
0.99709910
0.98222761
0.89878114
0.75258556
0.55384763
0.31644240
0.05694450
-0.20652903
-0.45558357
-0.67283119
-0.84310458
-0.95451596
-0.99928707
-0.97429218
-0.88127632
-0.72673347
-0.52145315
-0.27976718
-0.01854904
0.24396411
0.48944472
0.70075436
0.86314029
0.96526542
0.99999978
0.96491838
0.86247046
0.69980848
0.48828884
0.24267893
-0.01987380
-0.28103903
-0.52258329
-0.72764300
-0.88190174
-0.97458983
-0.99923617
-0.95412006
-0.84239132
-0.67185036
-0.45440366
-0.20523241
0.05826731
0.31769904
0.55495037
0.75345741
0.89936123
0.98247545
0.99699738
0.94191316
0.82106854
0.64290038
0.41984763
0.16748290
-0.09657479
-0.35389003
-0.58649817
-0.77815947
-0.91549297
-0.98891062
-0.99328670
-0.92831569
-0.79853361
-0.61300128
-0.38467178
-0.12948613
0.13473970
0.38955857
0.61718010
0.80171273
0.93027316
0.99388584
0.98810961
0.91334774
0.77481979
0.58219719
0.34892804
0.09129820
-0.17270569
-0.42465199
-0.64695089
-0.82408241
-0.94367997
-0.99739378
-0.98147377
-0.89703140
-0.74996209
-0.55053359
-0.31266916
-0.05297549
0.21041671
0.45911850
0.67576657
0.84523548
0.95569361
0.99942925
0.97338896
0.87939076
0.72399721
0.51805723
0.27594869
0.01457457
-0.24781709
-0.49290720
-0.70358461
-0.86514071
-0.96629635
-0.99998925
-0.96386712
-0.86045186
-0.69696348
-0.48481606
-0.23882082
0.02384787
0.28485161
0.52596821
0.73036394
0.88376873
0.97547252
0.99907294
0.95292231
0.84024266
0.66890082
0.45085914
0.20134039
-0.06223510
-0.32146560
-0.55825273
-0.75606501
-0.90109202
-0.98320860
-0.99668169
-0.94057068
-0.81879300
-0.63985064
-0.41623662
-0.16356271
0.10053046
0.35760501
0.58971310
0.78064990
0.91708502
0.98949314
0.99281903
0.92683048
0.79613454
0.60985585
0.38099960
0.12554356
-0.13867740
-0.39321648
-0.62030285
-0.80408230
-0.93172411
-0.99431688
-0.98749065
-0.91172198
-0.77230073
-0.57896071
-0.34520010
-0.08733907
0.17661960
0.42824744
0.64997685
0.82632762
0.94498769
0.99767270
0.98070442
0.89526749
0.74732677
0.54721085
0.30889098
0.04900564
-0.21430106
-0.46264617
-0.67869128
-0.84735302
-0.95685616
-0.99955564
-0.97247036
-0.87749131
-0.72124952
-0.51465313
-0.27212583
-0.01059986
0.25166615
0.49636189
0.70640374
0.86712746
0.96731201
0.99996291
0.96280063
0.85841967
0.69410747
0.48133562
0.23495895
-0.02782157
-0.28865969
-0.52934482
-0.73307333
-0.88562175
-0.97633980
-0.99889393
-0.95170950
-0.83808073
-0.66594070
-0.44730751
-0.19744519
0.06620192
0.32522709
0.56154627
0.75866067
0.90280858
0.98392621
0.99635026
