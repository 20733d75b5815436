0.406324
0.973012
-0.203557
1.233894
-1.192559
-0.620909
0.102493
0.799021
0.136941
1.213452
-1.020371
-0.093584
0.681628
0.321462
1.059815
-0.476053
1.000668
-0.544686
0.884844
-0.259535
1.171152
-0.998095
-0.043327
0.697943
0.305027
1.079125
-0.538806
0.917301
-0.339658
1.113675
-0.838279
0.350306
0.576716
0.63945
0.60056
0.686894
0.519615
0.828068
0.195909
1.194688
-0.939419
0.122895
0.69703
0.356677
1.031003
-0.38115
1.105916
-0.826614
0.375168
0.554964
0.681371
0.516516
0.830907
0.188386
1.199587
-0.958097
0.074747
0.704749
0.327085
1.061647
-0.479806
0.996195
-0.533309
0.900673
-0.295689
1.147797
-0.93312
0.125341
0.698069
0.355381
1.032607
-0.386173
1.101001
-0.812935
0.405091
0.526381
0.73362
0.404437
0.991088
-0.253828
1.207127
-1.116165
-0.382017
0.460839
0.588073
0.65409
0.577456
0.72939
0.428423
0.961852
-0.166696
1.249653
-1.236294
-0.764896
-0.189981
0.720001
0.217244
1.149928
-0.786094
0.479858
0.441803
0.870692
0.071196
1.254111
-1.180554
-0.574957
0.183028
0.780614
0.201807
1.177168
-0.879471
0.270292
0.633878
0.518567
0.813687
0.228648
1.170914
-0.850863
0.337721
0.585064
0.622096
0.633714
0.624398
0.644292
0.606162
0.678882
0.536616
0.800525
0.263808
1.142725
-0.749007
0.557401
0.340324
1.005071
-0.312139
1.165119
-0.994143
-0.034114
0.700128
0.303515
1.081068
-0.545137
0.908277
-0.318494
1.130469
-0.884693
0.243386
0.65166
0.47849
0.874964
0.07176
1.25528
-1.184491
-0.587644
0.161197
0.787329
0.180518
1.190577
-0.930308
0.145511
0.691265
0.374668
1.010853
-0.318154
1.161546
-0.984309
-0.007947
0.704619
0.302533
1.083249
-0.552039
0.898329
-0.295404
1.14733
-0.931534
0.129342
0.697119
0.358438
1.029266
-0.375613
1.11126
-0.841544
0.341904
0.583879
0.625291
0.627779
0.635838
0.622329
0.648541
0.597851
0.694167
0.50474
0.851582
0.136154
1.229522
-1.075567
-0.250725
0.589322
0.438562
0.907526
-0.021475
1.271612
-1.270238
-0.877424
-0.458895
0.441955
0.588878
0.647098
0.590434
0.706072
0.479177
0.890367
0.033899
1.265501
-1.231921
-0.74503
-0.146674
0.746372
0.176097
1.180497
-0.898174
0.224746
0.659833
0.457893
0.904418
-0.007792
1.27124
-1.264811
-0.858272
-0.410726
0.506344
0.517844
0.776477
0.311271
1.097297
-0.592305
0.838034
-0.160912
1.21516
-1.115534
-0.377634
0.46569
0.583096
0.663705
0.558222
0.762855
0.352739
1.054661
-0.451413
1.031115
-0.623902
-0.623902
-0.623902
-0.623902
-0.623902
-0.623902
-0.623902
-0.623902
-0.623902
-0.623902
-0.623902
-0.623902
-0.623902
-0.623902
-0.623902
-0.623902
-0.623902
-0.623902
-0.623902
-0.623902
0.595865
0.69742
0.497807
0.86229
0.108381
1.242242
-1.127917
-0.408402
0.428116
0.620883
0.588741
0.701002
0.488657
0.876001
0.072268
1.255489
-1.185072
-0.589506
0.157953
0.788219
0.177581
1.192317
-0.936992
0.128559
0.695764
0.360845
1.026437
-0.366747
1.119626
-0.865011
0.288345
0.624096
0.541209
0.777159
0.316796
1.092644
-0.576379
0.862695
-0.214853
1.194182
-1.060954
-0.217619
0.615412
0.404489
0.955568
-0.157008
1.252158
-1.242163
-0.78451
-0.234288
0.6878
0.267418
1.106223
-0.632994
0.770912
-0.021927
1.230601
-1.126707
-0.408076
0.428851
0.620099
0.590324
0.698154
0.49471
0.866813
0.096503
1.247006
-1.148082
-0.471228
0.344697
0.692289
0.432439
0.945881
-0.122836
1.26264
-1.268815
-0.875056
-0.452657
0.450625
0.579915
0.664366
0.556039
0.76646
0.344367
1.063914
-0.481367
0.994775
-0.529817
0.905444
-0.306705
1.139938
-0.911254
0.179443
0.681544
0.40353
0.976492
-0.213892
1.228898
-1.178433
-0.575518
0.182761
0.780582
0.201796
1.177164
-0.879464
0.27031
0.633866
0.518592
0.813648
0.228746
1.17084
-0.850588
0.338351
0.584549
0.623129
0.63176
0.62817
0.637092
0.620211
0.652602
0.589818
0.708741
0.473706
0.898466
0.011975
1.269339
-1.252117
-0.814115
-0.303532
0.626781
0.358944
1.007657
-0.313838
1.164405
-0.992327
-0.029276
0.701102
0.303056
1.081751
-0.547342
0.905108
-0.311112
1.136025
-0.900108
0.206534
0.670248
0.433034
0.938548
-0.103312
1.266622
-1.277057
-0.903236
-0.525287
0.342731
0.677963
0.459332
0.908009
-0.016472
1.272023
-1.2702
-0.877165
-0.458247
0.442864
0.587946
0.648907
0.586871
0.712488
0.465366
0.910555
-0.021144
1.272541
-1.273446
-0.888569
-0.487411
0.400831
0.628844
0.566626
0.739162
0.405082
0.99202
-0.256222
1.205697
-1.112053
-0.369618
0.47512
0.57308
0.682747
0.519323
0.827249
0.19772
1.193444
-0.934715
0.134863
0.694122
0.365931
1.020769
-0.348977
1.135732
-0.910534
0.180019
0.68147
0.403843
0.976117
-0.212772
1.229454
-1.180012
-0.580565
0.174119
0.783386
0.193064
1.182833
-0.900811
0.218806
0.662731
0.450745
0.914379
-0.035302
1.272569
-1.277796
-0.904095
-0.527683
0.338943
0.68086
0.452684
0.917366
-0.042379
1.272695
-1.280369
-0.913273
-0.551805
0.299733
0.299733
0.299733
0.299733
0.299733
0.299733
0.299733
0.299733
0.299733
0.299733
0.299733
0.299733
0.299733
0.299733
0.299733
0.299733
0.299733
0.299733
0.299733
1.120815
-0.868359
0.280579
0.629278
0.529786
0.795841
0.272227
1.135001
-0.721851
0.611003
0.26079
1.088085
-0.579265
0.856659
-0.20119
1.200329
-1.077463
-0.265199
0.578298
0.45224
0.88716
0.033798
1.264549
-1.228578
-0.7338
-0.122422
0.758878
0.157019
1.193146
-0.945932
0.105243
0.700714
0.344172
1.044378
-0.423763
1.061908
-0.705837
0.621084
0.248206
1.100076
-0.619774
0.792256
-0.064669
1.231822
-1.14374
-0.46185
0.35825
0.681764
0.456751
0.912459
-0.028588
1.272593
-1.275868
-0.897197
-0.509708
0.367117
0.658403
0.503244
0.842965
0.156147
1.218755
-1.032664
-0.127326
0.667504
0.338015
1.040295
-0.413695
1.072488
-0.73443
0.566603
0.330216
1.017322
-0.349856
1.133837
-0.904779
0.194076
0.675835
0.41877
0.957235
-0.157188
1.252579
-1.243693
-0.789707
-0.2462
0.678227
0.282151
1.092016
-0.584852
0.848732
-0.183941
1.207252
-1.095622
-0.318367
0.529412
0.512101
0.791677
0.276177
1.13072
-0.707086
0.639258
0.215763
1.126602
-0.712197
0.627867
0.234437
1.111415
-0.659009
0.725415
0.06558
1.211604
-1.035503
-0.137691
0.662807
0.343654
1.033504
-0.392287
1.094606
-0.795114
0.443293
0.486354
0.801831
0.245799
1.155965
-0.797018
0.457456
0.467922
0.830706
0.174275
1.206691
-0.986264
0.000205
0.704121
0.305961
1.080179
-0.541714
0.913218
-0.330068
1.121443
-0.859707
0.301698
0.614658
0.561583
0.742871
0.395875
1.003458
-0.290936
1.182536
-1.045028
-0.174156
0.644029
0.36707
1.004572
-0.30271
1.173085
-1.017393
-0.0972
0.681555
0.320516
1.060644
-0.478797
0.997248
-0.535943
0.897045
-0.287348
1.153517
-0.949046
0.085091
0.705149
0.329397
1.059641
-0.473156
1.004465
-0.554477
0.870917
-0.228239
1.188345
-1.045501
-0.173797
0.644062
0.367118
1.004532
-0.302584
1.17318
-1.017667
-0.097951
0.681268
0.320839
1.060268
-0.477584
0.99876
-0.539804
0.891684
-0.275081
1.161568
-0.97146
0.027241
0.707523
0.307348
1.080009
-0.540783
0.914578
-0.33327
1.118877
-0.852622
0.317913
0.602717
0.586799
0.698748
0.492491
0.870059
0.087944
1.25019
-1.161781
-0.514572
0.280768
0.735266
0.327368
1.070542
-0.506273
0.962325
-0.448379
1.007237
-0.55485
0.87117
-0.228966
1.187955
-1.044422
-0.170758
0.645852
0.364798
1.007446
-0.311488
1.166399
-0.998128
-0.044844
0.697746
0.304957
1.079125
-0.538829
0.917266
-0.339577
1.113742
-0.838463
0.349894
0.577065
0.638763
0.601894
0.684442
0.524723
0.819864
0.216369
1.180418
-0.88583
0.255553
0.642821
0.49816
0.845418
0.148823
1.222618
-1.048064
-0.171029
0.644629
0.366925
1.004901
-0.303678
1.172362
-1.015308
-0.091482
0.683691
0.318148
1.063402
-0.487707
0.986019
-0.507438
0.935315
-0.376971
1.081644
-0.751028
0.534833
0.374226
0.964386
-0.18979
-0.18979
-0.18979
-0.18979
-0.18979
-0.18979
-0.18979
-0.18979
-0.18979
-0.18979
-0.18979
-0.18979
-0.18979
-0.18979
-0.18979
-0.18979
-0.18979
-0.18979
-0.18979
-0.18979
-0.18979
-0.18979
-0.18979
-0.18979
-0.18979
-0.18979
-0.18979
-0.18979
-0.18979
-0.18979
-0.859098
0.303097
0.613656
0.563726
0.739195
0.404145
0.993092
-0.259479
1.203666
-1.10618
-0.35199
0.494691
0.551797
0.722136
0.435467
0.951156
-0.135936
1.259477
-1.261575
-0.850356
-0.39082
0.531057
0.487924
0.826019
0.191147
1.196653
-0.947427
0.102331
0.701112
0.342519
1.046087
-0.429261
1.055855
-0.68954
0.651105
0.199624
1.139542
-0.75809
0.537281
0.368433
0.971144
-0.20984
1.229698
-1.17997
-0.580352
0.174476
0.783275
0.193414
1.18261
-0.899968
0.220862
0.661717
0.453241
0.910916
-0.025704
1.27235
-1.274135
-0.891084
-0.493884
0.391185
0.637599
0.54821
0.770531
0.333257
1.075675
-0.519931
0.944243
-0.404212
1.054531
-0.678112
0.672588
0.163242
1.164469
-0.849412
0.33924
0.584059
0.624197
0.629748
0.632043
0.629654
0.634563
0.625158
0.643218
0.608326
0.674881
0.544847
0.786862
0.296641
1.112864
-0.644861
0.751675
0.01552
1.225165
-1.096786
-0.316566
0.530665
0.510783
0.79394
0.270758
1.135548
-0.724031
0.606755
0.267378
1.081939
-0.558614
0.887712
-0.270829
1.163626
-0.976884
0.013064
0.706696
0.304733
1.082002
-0.5476
0.904789
-0.31038
1.136566
-0.901611
0.202908
0.671877
0.428887
0.944042
-0.119035
1.263376
-1.270275
-0.880026
-0.465308
0.432876
0.598073
0.629095
0.625357
0.641229
0.611962
0.668071
0.558742
0.763352
0.351833
1.055705
-0.454767
1.027173
-0.613549
0.781133
-0.0383
1.232286
-1.137431
-0.441563
0.385802
0.659151
0.507469
0.837211
0.170951
1.210249
-0.9993
-0.034966
0.698498
0.30645
1.078073
-0.535203
0.922403
-0.351719
1.103532
-0.810412
0.411585
0.519713
0.745333
0.378185
1.023366
-0.352734
1.13282
-0.902413
0.199757
0.673412
0.42505
0.949089
-0.133564
1.259752
-1.261834
-0.851188
-0.392881
0.528546
0.49103
0.821009
0.203632
1.18825
-0.915624
0.18276
0.678551
0.410224
0.967968
-0.18868
1.24055
-1.211154
-0.681488
-0.013542
0.795297
0.110441
1.221513
-1.055799
-0.194142
0.630493
0.385228
0.981387
-0.2328
1.218542
-1.148621
-0.481501
0.330833
0.702319
0.408697
0.976849
-0.213318
1.229348
-1.179811
-0.579931
0.175209
0.783043
0.194143
1.182145
-0.89821
0.22515
0.659568
0.458504
0.903554
-0.005423
1.271025
-1.263333
-0.853108
-0.397912
0.5224
0.498564
0.808728
0.233911
1.166018
-0.833264
0.377746
0.550252
0.689435
0.499627
0.857352
0.120815
1.236771
-1.105198
-0.339017
0.507535
0.537666
0.747542
0.378953
1.023216
-0.352073
1.133428
-0.904143
0.195563
0.675214
0.42039
0.955146
-0.151108
1.254577
-1.24888
-0.807209
-0.286885
0.642613
0.335802
1.034916
-0.398731
1.087894
-0.776538
0.482152
0.441579
0.871657
0.068774
1.254875
