0.0
0.0
0.0
0.0
0.0
0.0
0.0
0.0
0.0
0.0
0.0
0.0
0.0
0.0
0.0
0.0
0.0
0.0
0.0
0.0
0.0
0.0
0.0
0.0
0.0
0.0
0.0
0.0
0.0
0.0
0.0
0.0
0.0
0.0
0.0
0.0
0.0
0.0
0.0
0.0
0.0
0.0
0.0
0.0
0.0
0.0
0.0
0.0
0.0
0.0
0.40632
0.97301
-0.20356
1.23389
-1.19256
-0.62091
0.10249
0.79902
0.13694
1.21345
-1.02037
-0.09358
0.68163
0.32146
1.05982
-0.47605
1.00067
-0.54469
0.88484
-0.25953
1.17115
-0.9981
-0.04333
0.69794
0.30503
1.07912
-0.53881
0.9173
-0.33966
1.11368
-0.83828
0.35031
0.57672
0.63945
0.60056
0.68689
0.51962
0.82807
0.19591
1.19469
-0.93942
0.12289
0.69703
0.35668
1.031
-0.38115
1.10592
-0.82661
0.37517
0.55496
0.68137
0.51652
0.83091
0.18839
1.19959
-0.9581
0.07475
0.70475
0.32708
1.06165
-0.47981
0.9962
-0.53331
0.90067
-0.29569
1.1478
-0.93312
0.12534
0.69807
0.35538
1.03261
-0.38617
1.101
-0.81294
0.40509
0.52638
0.73362
0.40444
0.99109
-0.25383
1.20713
-1.11617
-0.38202
0.46084
0.58807
0.65409
0.57746
0.72939
0.42842
0.96185
-0.1667
1.24965
-1.23629
-0.7649
-0.18998
0.72
0.21724
1.14993
-0.78609
0.47986
0.4418
0.87069
0.0712
1.25411
-1.18055
-0.57496
0.18303
0.78061
0.20181
1.17717
-0.87947
0.27029
0.63388
0.51857
0.81369
0.22865
1.17091
-0.85086
0.33772
0.58506
0.6221
0.63371
0.6244
0.64429
0.60616
0.67888
0.53662
0.80053
0.26381
1.14273
-0.74901
0.5574
0.34032
1.00507
-0.31214
1.16512
-0.99414
-0.03411
0.70013
0.30352
1.08107
-0.54514
0.90828
-0.31849
1.13047
-0.88469
0.24339
0.65166
0.47849
0.87496
0.07176
1.25528
-1.18449
-0.58764
0.1612
0.78733
0.18052
1.19058
-0.93031
0.14551
0.69126
0.37467
1.01085
-0.31815
1.16155
-0.98431
-0.00795
0.70462
0.30253
1.08325
-0.55204
0.89833
-0.2954
1.14733
-0.93153
0.12934
0.69712
0.35844
1.02927
-0.37561
1.11126
-0.84154
0.3419
0.58388
0.62529
0.62778
0.63584
0.62233
0.64854
0.59785
0.69417
0.50474
0.85158
0.13615
1.22952
-1.07557
-0.25072
0.58932
0.43856
0.90753
-0.02148
1.27161
-1.27024
-0.87742
-0.45889
0.44195
0.58888
0.6471
0.59043
0.70607
0.47918
0.89037
0.0339
1.2655
-1.23192
-0.74503
-0.14667
0.74637
0.1761
1.1805
-0.89817
0.22475
0.65983
0.45789
0.90442
-0.00779
1.27124
-1.26481
-0.85827
-0.41073
0.50634
0.51784
0.77648
0.31127
1.0973
-0.59231
0.83803
-0.16091
1.21516
-1.11553
-0.37763
0.46569
0.5831
0.66371
0.55822
0.76286
0.35274
1.05466
-0.45141
1.03112
-0.6239
0.76438
-0.00516
1.22928
-1.11712
-0.37834
0.46446
0.58448
0.66107
0.56352
0.75375
0.37366
1.03066
-0.37506
1.11226
-0.84449
0.33525
0.5893
0.61439
0.64832
0.59586
0.69742
0.49781
0.86229
0.10838
1.24224
-1.12792
-0.4084
0.42812
0.62088
0.58874
0.701
0.48866
0.876
0.07227
1.25549
-1.18507
-0.58951
0.15795
0.78822
0.17758
1.19232
-0.93699
0.12856
0.69576
0.36084
1.02644
-0.36675
1.11963
-0.86501
0.28835
0.6241
0.54121
0.77716
0.3168
1.09264
-0.57638
0.86269
-0.21485
1.19418
-1.06095
-0.21762
0.61541
0.40449
0.95557
-0.15701
1.25216
-1.24216
-0.78451
-0.23429
0.6878
0.26742
1.10622
-0.63299
0.77091
-0.02193
1.2306
-1.12671
-0.40808
0.42885
0.6201
0.59032
0.69815
0.49471
0.86681
0.0965
1.24701
-1.14808
-0.47123
0.3447
0.69229
0.43244
0.94588
-0.12284
1.26264
-1.26882
-0.87506
-0.45266
0.45063
0.57991
0.66437
0.55604
0.76646
0.34437
1.06391
-0.48137
0.99477
-0.52982
0.90544
-0.3067
1.13994
-0.91125
0.17944
0.68154
0.40353
0.97649
-0.21389
1.2289
-1.17843
-0.57552
0.18276
0.78058
0.2018
1.17716
-0.87946
0.27031
0.63387
0.51859
0.81365
0.22875
1.17084
-0.85059
0.33835
0.58455
0.62313
0.63176
0.62817
0.63709
0.62021
0.6526
0.58982
0.70874
0.47371
0.89847
0.01198
1.26934
-1.25212
-0.81412
-0.30353
0.62678
0.35894
1.00766
-0.31384
1.16441
-0.99233
-0.02928
0.7011
0.30306
1.08175
-0.54734
0.90511
-0.31111
1.13603
-0.90011
0.20653
0.67025
0.43303
0.93855
-0.10331
1.26662
-1.27706
-0.90324
-0.52529
0.34273
0.67796
0.45933
0.90801
-0.01647
1.27202
-1.2702
-0.87717
-0.45825
0.44286
0.58795
0.64891
0.58687
0.71249
0.46537
0.91055
-0.02114
1.27254
-1.27345
-0.88857
-0.48741
0.40083
0.62884
0.56663
0.73916
0.40508
0.99202
-0.25622
1.2057
-1.11205
-0.36962
0.47512
0.57308
0.68275
0.51932
0.82725
0.19772
1.19344
-0.93472
0.13486
0.69412
0.36593
1.02077
-0.34898
1.13573
-0.91053
0.18002
0.68147
0.40384
0.97612
-0.21277
1.22945
-1.18001
-0.58056
0.17412
0.78339
0.19306
1.18283
-0.90081
0.21881
0.66273
0.45075
0.91438
-0.0353
1.27257
-1.2778
-0.9041
-0.52768
0.33894
0.68086
0.45268
0.91737
-0.04238
1.2727
-1.28037
-0.91327
-0.55181
0.29973
0.70868
0.3868
1.00315
-0.29279
1.18093
-1.04026
-0.16073
0.65175
0.35709
1.01701
-0.3409
1.1424
-0.92939
0.13346
0.69625
0.36137
1.02605
-0.36547
1.12081
-0.86836
0.28058
0.62928
0.52979
0.79584
0.27223
1.135
-0.72185
0.611
0.26079
1.08809
-0.57926
0.85666
-0.20119
1.20033
-1.07746
-0.2652
0.5783
0.45224
0.88716
0.0338
1.26455
-1.22858
-0.7338
-0.12242
0.75888
0.15702
1.19315
-0.94593
0.10524
0.70071
0.34417
1.04438
-0.42376
1.06191
-0.70584
0.62108
0.24821
1.10008
-0.61977
0.79226
-0.06467
1.23182
-1.14374
-0.46185
0.35825
0.68176
0.45675
0.91246
-0.02859
1.27259
-1.27587
-0.8972
-0.50971
0.36712
0.6584
0.50324
0.84296
0.15615
1.21875
-1.03266
-0.12733
0.6675
0.33802
1.0403
-0.41369
1.07249
-0.73443
0.5666
0.33022
1.01732
-0.34986
1.13384
-0.90478
0.19408
0.67583
0.41877
0.95724
-0.15719
1.25258
-1.24369
-0.78971
-0.2462
0.67823
0.28215
1.09202
-0.58485
0.84873
-0.18394
1.20725
-1.09562
-0.31837
0.52941
0.5121
0.79168
0.27618
1.13072
-0.70709
0.63926
0.21576
1.1266
-0.7122
0.62787
0.23444
1.11141
-0.65901
0.72542
0.06558
1.2116
-1.0355
-0.13769
0.66281
0.34365
1.0335
-0.39229
1.09461
-0.79511
0.44329
0.48635
0.80183
0.2458
1.15597
-0.79702
0.45746
0.46792
0.83071
0.17427
1.20669
-0.98626
0.00021
0.70412
0.30596
1.08018
-0.54171
0.91322
-0.33007
1.12144
-0.85971
0.3017
0.61466
0.56158
0.74287
0.39587
1.00346
-0.29094
1.18254
-1.04503
-0.17416
0.64403
0.36707
1.00457
-0.30271
1.17309
-1.01739
-0.0972
0.68156
0.32052
1.06064
-0.4788
0.99725
-0.53594
0.89704
-0.28735
1.15352
-0.94905
0.08509
0.70515
0.3294
1.05964
-0.47316
1.00446
-0.55448
0.87092
-0.22824
1.18834
-1.0455
-0.1738
0.64406
0.36712
1.00453
-0.30258
1.17318
-1.01767
-0.09795
0.68127
0.32084
1.06027
-0.47758
0.99876
-0.5398
0.89168
-0.27508
1.16157
-0.97146
0.02724
0.70752
0.30735
1.08001
-0.54078
0.91458
-0.33327
1.11888
-0.85262
0.31791
0.60272
0.5868
0.69875
0.49249
0.87006
0.08794
1.25019
-1.16178
-0.51457
0.28077
0.73527
0.32737
1.07054
-0.50627
0.96232
-0.44838
1.00724
-0.55485
0.87117
-0.22897
1.18796
-1.04442
-0.17076
0.64585
0.3648
1.00745
-0.31149
1.1664
-0.99813
-0.04484
0.69775
0.30496
1.07913
-0.53883
0.91727
-0.33958
1.11374
-0.83846
0.34989
0.57706
0.63876
0.60189
0.68444
0.52472
0.81986
0.21637
1.18042
-0.88583
0.25555
0.64282
0.49816
0.84542
0.14882
1.22262
-1.04806
-0.17103
0.64463
0.36693
1.0049
-0.30368
1.17236
-1.01531
-0.09148
0.68369
0.31815
1.0634
-0.48771
0.98602
-0.50744
0.93531
-0.37697
1.08164
-0.75103
0.53483
0.37423
0.96439
-0.18979
1.23889
-1.20572
-0.66359
0.0218
0.80026
0.10996
1.22315
-1.06155
-0.21069
0.61939
0.39969
0.96216
-0.17616
1.2452
-1.2236
-0.7225
-0.0979
0.76983
0.14093
1.20314
-0.98429
0.00458
0.70468
0.30616
1.08017
-0.54164
0.91334
-0.33034
1.12122
-0.8591
0.3031
0.61366
0.56373
0.73919
0.40415
0.99309
-0.25948
1.20367
-1.10618
-0.35199
0.49469
0.5518
0.72214
0.43547
0.95116
-0.13594
1.25948
-1.26157
-0.85036
-0.39082
0.53106
0.48792
0.82602
0.19115
1.19665
-0.94743
0.10233
0.70111
0.34252
1.04609
-0.42926
1.05585
-0.68954
0.65111
0.19962
1.13954
-0.75809
0.53728
0.36843
0.97114
-0.20984
1.2297
-1.17997
-0.58035
0.17448
0.78328
0.19341
1.18261
-0.89997
0.22086
0.66172
0.45324
0.91092
-0.0257
1.27235
-1.27414
-0.89108
-0.49388
0.39118
0.6376
0.54821
0.77053
0.33326
1.07568
-0.51993
0.94424
-0.40421
1.05453
-0.67811
0.67259
0.16324
1.16447
-0.84941
0.33924
0.58406
0.6242
0.62975
0.63204
0.62965
0.63456
0.62516
0.64322
0.60833
0.67488
0.54485
0.78686
0.29664
1.11286
-0.64486
0.75168
0.01552
1.22517
-1.09679
-0.31657
0.53066
0.51078
0.79394
0.27076
1.13555
-0.72403
0.60675
0.26738
1.08194
-0.55861
0.88771
-0.27083
1.16363
-0.97688
0.01306
0.7067
0.30473
1.082
-0.5476
0.90479
-0.31038
1.13657
-0.90161
0.20291
0.67188
0.42889
0.94404
-0.11903
1.26338
-1.27028
-0.88003
-0.46531
0.43288
0.59807
0.6291
0.62536
0.64123
0.61196
0.66807
0.55874
0.76335
0.35183
1.0557
-0.45477
1.02717
-0.61355
0.78113
-0.0383
1.23229
-1.13743
-0.44156
0.3858
0.65915
0.50747
0.83721
0.17095
1.21025
-0.9993
-0.03497
0.6985
0.30645
1.07807
-0.5352
0.9224
-0.35172
1.10353
-0.81041
0.41158
0.51971
0.74533
0.37819
1.02337
-0.35273
1.13282
-0.90241
0.19976
0.67341
0.42505
0.94909
-0.13356
1.25975
-1.26183
-0.85119
-0.39288
0.52855
0.49103
0.82101
0.20363
1.18825
-0.91562
0.18276
0.67855
0.41022
0.96797
-0.18868
1.24055
-1.21115
-0.68149
-0.01354
0.7953
0.11044
1.22151
-1.0558
-0.19414
0.63049
0.38523
0.98139
-0.2328
1.21854
-1.14862
-0.4815
0.33083
0.70232
0.4087
0.97685
-0.21332
1.22935
-1.17981
-0.57993
0.17521
0.78304
0.19414
1.18214
-0.89821
0.22515
0.65957
0.4585
0.90355
-0.00542
1.27103
-1.26333
-0.85311
-0.39791
0.5224
0.49856
0.80873
0.23391
1.16602
-0.83326
0.37775
0.55025
0.68943
0.49963
0.85735
0.12082
1.23677
-1.1052
-0.33902
0.50754
0.53767
0.74754
0.37895
1.02322
-0.35207
1.13343
-0.90414
0.19556
0.67521
0.42039
0.95515
-0.15111
1.25458
-1.24888
-0.80721
-0.28688
0.64261
0.3358
1.03492
-0.39873
1.08789
-0.77654
0.48215
0.44158
0.87166
0.06877
1.25488
-1.18396
-0.58602
0.16403
0.78653
0.18313
1.189
-0.92429
0.16068
0.68657
0.38827
0.99491
-0.26931
1.19693
-1.0865
-0.2936
0.55337
0.48322
0.83911
0.15921
1.21624
-1.02319
-0.1008
0.67882
0.32465
1.05609
-0.46407
1.01532
-0.58246
0.82964
-0.13836
1.22209
-1.13242
-0.42869
0.40299
0.64403
0.54021
0.78466
0.3001
1.10931
-0.63276
0.77225
-0.02475
1.23082
-1.1283
-0.41305
0.42266
0.62599
0.57818
0.71978
0.44813
0.93478
-0.08891
1.26937
-1.28249
-0.92187
-0.57454
0.2613
0.73205
0.32814
1.06887
-0.50102
0.96923
-0.46546
0.98745
-0.50472
0.9396
-0.3874
1.07177
-0.72438
0.58691
0.30044
1.0497
-0.4525
1.02826
-0.61598
0.77727
-0.0306
1.23187
-1.13368
-0.42977
0.40131
0.6456
0.53687
0.79016
0.28697
1.12175
-0.67558
0.69756
0.11609
1.1904
-0.94904
0.09616
0.70234
0.33825
1.05052
-0.44356
1.03972
-0.64648
0.7268
0.06653
1.21184
-1.03603
-0.13915
0.66208
0.34456
1.03242
-0.38887
1.09802
-0.80456
0.42315
0.50795
0.76573
0.33151
1.07586
-0.52101
0.94272
-0.40052
1.05824
-0.68796
0.65486
0.19323
1.14418
-0.77484
0.50272
0.41373
0.91117
-0.03821
1.27131
-1.27418
-0.89154
-0.49504
0.38945
0.63915
0.54491
0.77605
0.32032
1.08916
-0.56469
0.88032
-0.25436
1.17352
-1.00431
-0.06003
0.69366
0.30836
1.07498
-0.52531
0.93616
-0.38455
1.07382
-0.72969
0.57672
0.31545
1.03371
-0.40134
1.08461
-0.76734
0.50105
0.41833
0.90531
-0.02193
1.27092
-1.26792
-0.86938
-0.43851
0.46997
0.55922
0.70318
0.47553
0.89438
0.02278
1.26759
-1.24265
-0.78158
-0.22802
0.69274
0.25976
1.11336
-0.65746
0.72886
0.05904
1.21378
-1.04484
-0.16424
0.64878
0.36144
1.01174
-0.32462
1.15599
-0.96822
0.03437
0.70788
0.30878
1.07888
-0.53695
0.92002
-0.3461
1.10831
-0.82351
0.38305
0.54752
0.69522
0.48759
0.87572
0.07264
1.25533
-1.18439
-0.5873
0.1618
0.78716
0.18107
1.19025
-0.92905
0.14869
0.69033
0.37742
1.00768
-0.30835
1.16919
-1.00631
-0.06697
0.69183
0.30983
1.07315
-0.51937
0.9443
-0.40421
1.05455
-0.67818
0.67246
0.16346
1.16433
-0.8489
0.34041
0.5831
0.62612
0.62609
0.63904
0.6161
0.6603
0.57443
0.73613
0.41368
0.98125
-0.2239
1.22419
-1.16528
-0.53378
0.25153
0.75129
0.28524
1.11148
-0.64398
0.75285
0.01331
1.22561
-1.09897
-0.32314
0.52412
0.51848
0.78089
0.30183
1.10673
-0.62423
0.78649
-0.05327
1.23198
-1.14085
-0.45256
0.37101
0.67152
0.47998
0.87892
0.06249
1.25821
-1.19758
-0.63041
0.08434
0.80092
0.12725
1.21761
-1.03742
-0.14146
0.66076
0.34632
1.03032
-0.38228
1.1045
-0.82258
0.38405
0.54673
0.69673
0.4844
0.88051
0.0599
1.25913
-1.20161
-0.64366
0.05949
0.80195
0.11749
1.22126
-1.05282
-0.18542
0.63602
0.37805
0.99072
-0.26072
1.20205
-1.10111
-0.33679
0.51087
0.53358
0.75466
0.36275
1.04217
-0.41175
1.0753
-0.74231
0.55116
0.35202
0.99186
-0.27169
1.19421
-1.07811
-0.26899
0.57527
0.456
0.88147
0.04901
1.26108
-1.21175
-0.67734
-0.00583
0.79675
0.10952
1.22223
-1.05854
-0.20205
0.62528
0.39201
0.97244
-0.20629
1.23215
-1.18737
-0.60414
0.13282
0.79406
0.15709
1.20367
-0.98122
0.0132
0.70539
0.30735
1.07937
-0.53884
0.91733
-0.33974
1.11361
-0.8381
0.35072
0.57637
0.64013
0.59923
0.68933
0.51452
0.83618
0.17548
1.20775
-0.98947
-0.00835
0.70306
0.30548
1.08027
-0.54214
0.91261
-0.32863
1.12259
-0.86287
0.29442
0.61978
0.55055
0.76159
0.35313
1.05389
-0.44903
1.03389
-0.63121
0.75237
0.01816
1.22525
-1.09628
-0.31499
0.5322
0.50896
0.797
0.26339
1.14197
-0.74673
0.56195
0.33388
1.01252
-0.33511
1.14653
-0.94089
0.10458
0.70242
0.34062
1.0483
-0.43632
1.04797
-0.66842
0.68889
0.13509
1.18112
-0.91253
0.18854
0.67648
0.41589
0.96079
-0.16759
1.24892
-1.23398
-0.75712
-0.17272
0.7311
0.19987
1.1634
-0.83494
0.37305
0.55469
0.68117
0.51682
0.8304
0.18965
1.19877
-0.95497
0.08287
0.70389
0.33121
1.05759
-0.46654
1.01255
-0.57533
0.84036
-0.16129
1.21569
-1.11745
-0.38345
0.45892
0.59012
0.65014
0.58529
0.71546
0.45896
0.91974
-0.04661
1.27288
-1.2823
-0.92014
-0.57002
0.26906
0.72764
0.33948
1.05695
-0.46216
1.01806
-0.58967
0.81863
-0.11512
1.22704
-1.1424
-0.459
0.36232
0.67851
0.46417
0.90191
0.00042
1.27057
-1.25997
-0.84138
-0.36907
0.55689
0.4551
0.8771
0.05949
1.25818
-1.19836
-0.63304
0.07945
0.80125
0.12503
1.21849
-1.04109
-0.15186
0.65539
0.3531
1.02207
-0.35654
1.12865
-0.89036
0.22875
0.65963
0.45946
0.90235
-0.00208
1.2707
-1.26116
-0.84554
-0.37927
0.54496
0.47045
0.85364
0.12096
1.23561
-1.10112
-0.32677
0.52017
0.52316
0.77288
0.32068
1.08789
-0.56072
0.8862
-0.26771
1.16552
-0.98214
-0.00078
0.70536
0.30323
1.08288
-0.55072
0.90025
-0.29985
1.1442
-0.92283
0.15101
0.69123
0.37639
1.00903
-0.3125
1.166
-0.99711
-0.04213
0.69838
0.30453
1.07968
-0.54063
0.9147
-0.33355
1.11866
-0.85201
0.31931
0.60166
0.589
0.6948
0.50085
0.85725
0.12142
1.23653
-1.10419
-0.33598
0.5107
0.53406
0.7539
0.3645
1.04017
-0.40539
1.08197
-0.76055
0.51478
0.40084
0.92949
-0.08928
1.26769
-1.27663
-0.90139
-0.52049
0.3503
0.67205
0.47277
0.8887
0.03613
1.26478
-1.2287
-0.73415
-0.12318
0.75851
0.15757
1.19279
-0.94459
0.1087
0.70008
0.34645
1.04199
-0.4161
1.0702
-0.72828
0.5785
0.31299
1.03641
-0.4099
1.0757
-0.74295
0.54995
0.35369
0.98985
-0.2656
1.19819
-1.08961
-0.30269
0.54485
0.49359
0.82238
0.20125
1.19001
-0.92221
0.16635
0.6846
0.39376
0.98831
-0.24934
1.20945
-1.12269
-0.40177
0.43721
0.61186
0.60705
0.66764
0.55807
0.76428
0.34965
1.05813
-0.46261
1.01783
-0.58916
0.81939
-0.11672
1.22675
-1.14188
-0.45743
0.36449
0.67678
0.46811
0.89625
0.01585
1.26852
-1.24806
-0.80016
-0.27077
0.65731
0.31389
1.05925
-0.47666
0.99969
-0.54213
0.88844
-0.2677
1.16621
-0.98436
-0.0067
0.70463
0.30289
1.08295
-0.55102
0.89981
-0.29882
1.14493
-0.92487
0.14595
0.69272
0.37198
1.0141
-0.32816
1.15347
-0.96112
0.05278
0.70776
0.31453
1.07383
-0.51998
0.94361
-0.40256
1.05621
-0.68257
0.66459
0.17687
1.15558
-0.81645
0.41345
0.51575
0.75164
0.36377
1.04023
-0.40578
1.08155
-0.75937
0.51716
0.39776
0.93365
-0.10106
1.2658
-1.27346
-0.89063
-0.49256
0.39315
0.63584
0.55194
0.76426
0.34786
1.05987
-0.4683
1.01093
-0.57127
0.84639
-0.17432
1.21138
-1.1067
-0.3513
0.49521
0.55128
0.72309
0.43338
0.95398
-0.1441
1.25712
-1.25573
-0.83047
-0.34226
0.58686
0.41516
0.93476
-0.09873
1.26678
-1.27624
-0.90028
-0.51759
0.35485
0.66843
0.48093
0.87671
0.0682
1.2565
-1.18986
-0.60511
0.13042
0.79465
0.15506
1.20473
-0.98542
0.00195
0.70437
0.30599
1.08022
-0.54184
0.91304
-0.32965
1.12178
-0.86063
0.29957
0.61617
0.55834
0.74842
0.38332
1.01881
-0.33818
1.14553
-0.9386
0.1103
0.70139
0.34437
1.04439
-0.42375
1.06193
-0.7059
0.62096
0.24839
1.09991
-0.61921
0.79319
-0.06658
1.23175
-1.14407
-0.46293
0.35675
0.68294
0.45405
0.91626
-0.03914
1.27273
-1.27953
-0.91027
-0.5439
0.31277
0.69988
0.40807
0.97684
-0.21347
1.22925
-1.17952
-0.57901
0.17678
0.78254
0.19571
1.18114
-0.89441
0.23438
0.65477
0.47011
0.88703
0.03948
1.26393
-1.22467
-0.72057
-0.09431
0.77138
0.13868
1.20449
-0.98951
-0.00943
0.70302
0.30523
1.08047
-0.54282
0.91163
-0.32633
1.1244
-0.86787
0.28283
0.62765
0.53333
0.79008
0.28609
1.12244
-0.67799
0.6932
0.12387
1.18648
-0.93367
0.13551
0.69419
0.36599
1.02072
-0.34883
1.13586
-0.9109
0.17912
0.68181
0.40292
0.97726
-0.21618
1.22775
-1.17518
-0.56513
0.20032
0.77428
0.22079
1.16404
-0.83074
0.38302
0.54539
0.69848
0.4806
0.88618
0.04474
1.26305
-1.21999
-0.70482
-0.06149
0.78326
0.12266
1.21391
-1.02622
-0.11022
0.67513
0.32882
1.05116
-0.44828
1.03402
-0.63135
0.75217
0.01854
1.22517
-1.09589
-0.31382
0.53336
0.5076
0.79929
0.25787
1.14669
-0.7635
0.5279
0.3808
0.95536
-0.16356
1.24916
-1.23361
-0.75578
-0.16977
0.73292
0.19704
1.16552
-0.8427
0.35544
0.57031
0.65128
0.57727
0.72885
0.42947
0.96044
-0.16257
1.25113
-1.24023
-0.77809
-0.21967
0.69902
0.25003
1.12219
-0.68801
0.67395
0.1577
1.16737
-0.86054
0.31346
0.60428
0.58283
0.70572
0.4776
0.89237
0.02843
1.26658
-1.23739
-0.7636
-0.18753
0.72169
0.21458
1.15205
-0.79372
0.46362
0.46097
0.8416
0.14669
1.22235
-1.04781
-0.17035
0.64503
0.3664
1.00556
-0.30569
1.17084
-1.01093
-0.07952
0.68787
0.31372
1.06858
-0.50448
0.96427
-0.4531
1.00186
-0.54115
0.89057
-0.27271
1.16305
-0.97558
0.01646
0.70695
0.30525
1.08163
-0.54632
0.90663
-0.31468
1.13336
-0.89271
0.22431
0.66175
0.45422
0.90968
-0.02226
1.27221
-1.2726
-0.88567
-0.47995
0.4118
0.6186
0.58781
0.70185
0.48672
0.8789
0.06456
1.25784
-1.19564
-0.62403
0.09612
0.79985
0.13316
1.21513
-1.02721
-0.11269
0.67406
