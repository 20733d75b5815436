3.5603
0.565
-0.9597
-1.7916
-2.3766
-2.8395
-3.1952
-3.4332
-3.5406
-3.5081
-3.3314
-3.0119
-2.5568
-1.9792
-1.2977
-0.5358
0.2786
1.1143
1.938
2.7155
3.4128
3.9978
4.4419
4.7207
4.8159
4.7168
4.4205
3.9332
3.2695
2.4511
1.5058
0.4662
-0.6307
-1.744
-2.83
-3.8442
-4.7425
-5.4841
-6.0325
-6.3575
-6.437
-6.2578
-5.8166
-5.1208
-4.1885
-3.0479
-1.7371
-0.3027
1.2016
2.7171
4.1817
5.532
6.7054
7.6408
8.2776
8.5526
8.3959
7.7387
6.5633
4.9875
3.2546
1.5628
-0.0427
-1.5919
-3.0945
-4.5199
-5.8166
-6.9286
-7.8038
-8.3968
-8.6724
-8.6062
-8.1872
-7.4181
-6.3159
-4.912
-3.2513
-1.3911
0.6008
2.648
4.6684
6.5761
8.2824
9.6922
10.6819
11.0223
10.1869
7.4081
3.368
0.4254
-1.0406
-1.8353
-2.3919
-2.8279
-3.1569
-3.3687
-3.4516
-3.3972
-3.2022
-2.8689
-2.4053
-1.8251
-1.147
-0.3949
0.4035
1.2176
2.0146
2.7611
3.4243
3.9735
4.3814
4.6251
4.6881
4.561
4.2426
3.7399
3.0681
2.2493
1.3112
0.2863
-0.7885
-1.8726
-2.9233
-3.8969
-4.751
-5.4461
-5.9477
-6.2276
-6.2653
-6.0496
-5.579
-4.8623
-3.9186
-2.7772
-1.4766
-0.0635
1.4089
2.8827
4.2971
5.5903
6.7017
7.5726
8.1456
8.3625
8.1624
7.4935
6.3556
4.8606
3.2095
1.561
-0.0419
-1.6118
-3.1434
-4.5993
-5.9249
-7.0628
-7.9593
-8.5683
-8.8534
-8.7899
-8.3662
-7.5849
-6.4632
-5.033
-3.3401
-1.4427
0.59
2.6801
4.7438
6.6932
8.4377
9.8783
10.883
11.1915
10.1811
7.0066
2.7449
-0.0349
-1.3064
-1.9641
-2.406
-2.7311
-2.9505
-3.0571
-3.0433
-2.9049
-2.6425
-2.2619
-1.7738
-1.1937
-0.5416
0.1588
0.881
1.5961
2.2748
2.8875
3.4066
3.8067
4.0667
4.1703
4.1074
3.8744
3.4753
2.9208
2.2282
1.4207
0.526
-0.4236
-1.3926
-2.343
-3.2358
-4.0326
-4.6973
-5.1976
-5.5066
-5.604
-5.4773
-5.1224
-4.5447
-3.7587
-2.7878
-1.6642
-0.4275
0.8763
2.1966
3.4797
4.6708
5.7161
6.5641
7.167
7.4817
7.4716
7.1106
6.3958
5.3629
4.0885
2.6623
1.1501
-0.4107
-1.988
-3.5373
-5.0024
-6.3225
-7.4387
-8.2974
-8.8533
-9.0717
-8.9298
-8.4188
-7.5446
-6.3278
-4.8042
-3.0234
-1.0475
1.0507
3.19
5.2837
7.2411
8.9679
10.3565
11.2445
11.2622
9.5371
5.4413
1.3007
-0.8146
-1.6943
-2.1469
-2.436
-2.6173
-2.6952
-2.6656
-2.526
-2.2779
-1.9269
-1.4832
-0.9612
-0.3789
0.2422
0.8785
1.5045
2.0942
2.6219
3.0636
3.3975
3.6059
3.6751
3.5972
3.37
2.9975
2.4897
1.8625
1.1368
0.3378
-0.5054
-1.3607
-2.1942
-2.9716
-3.6591
-4.2252
-4.6422
-4.887
-4.9428
-4.7997
-4.4554
-3.9158
-3.1949
-2.3148
-1.305
-0.2012
0.955
2.1186
3.242
4.277
5.1768
5.8974
6.3992
6.6493
6.6231
6.3079
5.7081
4.8483
3.7709
2.5254
1.1582
-0.2881
-1.7689
-3.2326
-4.6222
-5.8796
-6.9484
-7.7778
-8.3243
-8.5543
-8.4457
-7.9889
-7.1886
-6.0633
-4.6456
-2.9814
-1.1286
0.8448
2.8629
4.844
6.7034
8.3535
9.7
10.6193
10.882
9.9785
7.2312
3.3633
0.5229
-0.9567
-1.8057
-2.4266
-2.929
-3.3232
-3.5963
-3.7336
-3.7244
-3.5632
-3.2503
-2.7924
-2.2023
-1.4987
-0.7057
0.1481
1.0301
1.9053
2.7377
3.4912
4.1314
4.6271
4.9516
5.0842
5.0121
4.7309
4.2459
3.5718
2.7311
1.7526
0.6699
-0.479
-1.652
-2.8036
-3.8869
-4.8555
-5.6656
-6.2778
-6.6593
-6.7853
-6.6403
-6.2192
-5.5279
-4.5836
-3.4146
-2.0593
-0.5654
1.0116
2.6105
4.1661
5.6118
6.8809
7.9075
8.6243
8.9562
8.8089
8.0718
6.6952
4.8496
2.9146
1.1589
-0.4101
-1.8757
-3.2732
-4.5812
-5.7532
-6.7381
-7.4887
-7.965
-8.1365
-7.9839
-7.5003
-6.6919
-5.5784
-4.1927
-2.5803
-0.7976
1.0892
3.0072
4.8782
6.6216
8.1547
9.39
10.2178
10.4541
9.7322
7.5666
4.287
1.4388
-0.3227
-1.4448
-2.3163
-3.0671
-3.7101
-4.2255
-4.5893
-4.7809
-4.7857
-4.5958
-4.2112
-3.6395
-2.8966
-2.0057
-0.9972
0.0926
1.2223
2.3473
3.4212
4.3973
5.2307
5.8798
6.3083
6.4863
6.3936
6.0224
5.3813
4.4973
3.411
2.1676
0.8107
-0.6172
-2.0692
-3.4923
-4.8297
-6.0243
-7.0221
-7.7745
-8.2411
-8.3914
-8.2063
-7.6798
-6.8194
-5.6467
-4.1966
-2.517
-0.6671
1.2845
3.2617
5.1837
6.967
8.5254
9.7649
10.5584
10.6663
9.5874
6.79
3.1532
0.5278
-0.9156
-1.8151
-2.5115
-3.0945
-3.567
-3.9118
-4.111
-4.1509
-4.0233
-3.7268
-3.2666
-2.6547
-1.91
-1.0575
-0.1276
0.8449
1.8219
2.7635
3.6295
4.3807
4.9812
5.3993
5.6093
5.5937
5.3445
4.8651
4.1704
3.2855
2.2424
1.0771
-0.1707
-1.457
-2.7335
-3.9494
-5.0532
-5.9959
-6.7328
-7.2255
-7.4442
-7.3688
-6.9905
-6.3125
-5.35
-4.1308
-2.6942
-1.0898
0.6236
2.3803
4.1096
5.7382
7.1921
8.3959
9.2689
9.7079
9.551
8.555
6.5764
4.0443
1.7824
0.0844
-1.2567
-2.4393
-3.5258
-4.5031
-5.3348
-5.9828
-6.4135
-6.6007
-6.5268
-6.1844
-5.5764
-4.7168
-3.6304
-2.3523
-0.9268
0.5938
2.1512
3.6827
5.1237
6.4092
7.4754
8.2591
8.694
8.7037
8.2001
7.1214
5.5395
3.7198
1.9458
0.3123
-1.2239
-2.7015
-4.1084
-5.4006
-6.5246
-7.4285
-8.0668
-8.4028
-8.4105
-8.0763
-7.3999
-6.395
-5.0891
-3.5232
-1.7505
0.165
2.1507
4.1277
6.0132
7.7219
9.165
10.2372
10.772
10.416
8.5286
5.0216
1.6595
-0.325
-1.4177
-2.169
-2.7774
-3.2787
-3.663
-3.9131
-4.0139
-3.9552
-3.7331
-3.3501
-2.8152
-2.144
-1.3584
-0.4857
0.4418
1.3885
2.3163
3.1865
3.9607
4.6027
5.0802
5.3662
5.4405
5.2918
4.9187
4.3309
3.5482
2.5981
1.5138
0.3324
-0.9049
-2.1524
-3.3614
-4.4818
-5.4649
-6.2654
-6.8432
-7.166
-7.2103
-6.963
-6.4223
-5.5983
-4.5132
-3.2003
-1.7042
-0.0782
1.6162
3.3123
4.9399
6.4275
7.7032
8.694
9.3175
9.4632
8.9652
7.6413
5.554
3.2498
1.2838
-0.2856
-1.6375
-2.8843
-4.04
-5.0732
-5.941
-6.602
-7.0211
-7.1715
-7.0362
-6.609
-5.8956
-4.9134
-3.6914
-2.2697
-0.6981
0.965
2.6555
4.3045
5.8414
7.1952
8.2944
9.0633
9.4084
9.1947
8.2428
6.4775
4.2329
2.1178
0.3981
-1.0427
-2.3511
-3.5732
-4.6895
-5.6585
-6.4361
-6.9832
-7.2684
-7.2694
-6.9746
-6.384
-5.5097
-4.3758
-3.0178
-1.4821
0.1759
1.8932
3.6018
5.2302
6.7061
7.9566
8.9064
9.4673
9.5138
8.8552
7.3091
5.0404
2.7166
0.8343
-0.6533
-1.9455
-3.1381
-4.2337
-5.1979
-5.989
-6.5683
-6.9038
-6.972
-6.7592
-6.2628
-5.4913
-4.4652
-3.2157
-1.7848
-0.2235
1.4097
3.0506
4.6317
6.0841
7.339
8.3275
8.9764
9.1961
8.864
7.8416
6.1213
4.0335
2.0575
0.3779
-1.0963
-2.4682
-3.7611
-4.9456
-5.9754
-6.8035
-7.3884
-7.6963
-7.7035
-7.3976
-6.7783
-5.858
-4.662
-3.2278
-1.6043
0.1501
1.9688
3.7796
5.5069
7.0735
8.4009
9.4044
9.9745
9.9295
8.9593
6.8085
3.965
1.5248
-0.1584
-1.3945
-2.4436
-3.3878
-4.2221
-4.9163
-5.4382
-5.7598
-5.86
-5.7258
-5.3532
-4.7475
-3.9241
-2.9077
-1.7318
-0.4379
0.9258
2.3064
3.6476
4.8922
5.9835
6.8673
7.4923
7.8109
7.7796
7.3643
6.5573
5.4046
4.0112
2.4951
0.93
-0.6561
-2.2416
-3.7872
-5.2379
-6.5335
-7.6156
-8.4317
-8.9379
-9.101
-8.9004
-8.3296
-7.3966
-6.1249
-4.5523
-2.7307
-0.7243
1.3923
3.5368
5.6213
7.5545
9.2405
10.5666
11.3495
11.1497
8.9931
4.5946
0.7492
-1.0538
-1.8056
-2.2053
-2.4593
-2.6081
-2.6537
-2.5923
-2.4227
-2.1476
-1.7738
-1.3127
-0.7794
-0.1929
0.4251
1.0507
1.6585
2.2229
2.7191
3.124
3.4173
3.5826
3.6081
3.4877
3.2209
2.8134
2.277
1.6287
0.8903
0.088
-0.7486
-1.5874
-2.3947
-3.1367
-3.7806
-4.2966
-4.6584
-4.8452
-4.8424
-4.6423
-4.2451
-3.6591
-2.9004
-1.9929
-0.9677
0.1383
1.283
2.4211
3.5055
4.489
5.3262
5.9752
6.399
6.5676
6.4605
6.0701
5.4063
4.4978
3.3875
2.1226
0.7468
-0.697
-2.162
-3.5948
-4.9382
-6.1347
-7.1299
-7.8753
-8.3305
-8.4652
-8.261
-7.7123
-6.8276
-5.6291
-4.153
-2.4481
-0.5747
1.3975
3.3916
5.3258
7.1155
8.6734
9.903
10.669
10.7058
9.4568
6.4148
2.7237
0.2346
-1.0926
-1.9217
-2.5638
-3.0945
-3.5141
-3.8062
-3.955
-3.9487
-3.7814
-3.4533
-2.9713
-2.3489
-1.6057
-0.7671
0.1365
1.0709
1.9989
2.8823
3.6829
4.3639
4.8922
5.2391
5.3824
5.308
5.011
4.4975
3.7837
2.8946
1.8611
0.7186
-0.4932
-1.7303
-2.9453
-4.0888
-5.1117
-5.9679
-6.6159
-7.0209
-7.1566
-7.0066
-6.5654
-5.8391
-4.8458
-3.615
-2.1873
-0.6129
1.0499
2.7363
4.3778
5.9039
7.2435
8.3256
9.0741
9.3951
9.1528
8.1708
6.3875
4.1512
2.0581
0.3524
-1.0857
-2.3966
-3.6219
-4.7403
-5.7093
-6.485
-7.0282
-7.3074
-7.3006
-6.9965
-6.3953
-5.5094
-4.3635
-2.9936
-1.4464
0.2221
1.9484
3.6641
5.2973
6.7752
8.0245
8.969
9.5184
9.5417
8.8386
7.2241
4.8965
2.5631
0.704
-0.7579
-2.0282
-3.1992
-4.2712
-5.2096
-5.9735
-6.5252
-6.8336
-6.8765
-6.6413
-6.1263
-5.3412
-4.3068
-3.0552
-1.6287
-0.0783
1.5375
3.1551
4.7077
6.1271
7.3458
8.2961
8.9064
9.0906
8.7344
7.7168
6.0462
4.0311
2.1015
0.4268
-1.0677
-2.4701
-3.7965
-5.0149
-6.0773
-6.9353
-7.5457
-7.8739
-7.895
-7.5957
-6.9753
-6.0458
-4.8326
-3.3735
-1.7182
0.074
1.935
3.7913
5.5654
7.1782
8.5485
9.5878
10.177
10.1064
9.0026
6.5779
3.5137
1.0789
-0.4942
-1.6166
-2.5576
-3.3919
-4.1134
-4.6951
-5.109
-5.3316
-5.3463
-5.1439
-4.7239
-4.0947
-3.2733
-2.2855
-1.1647
0.0487
1.3088
2.5659
3.768
4.8629
5.7999
6.5314
7.0144
7.212
7.0957
6.6512
5.8882
4.848
3.597
2.2032
0.7177
-0.8213
-2.3725
-3.8841
-5.2971
-6.5515
-7.59
-8.3617
-8.8246
-8.9472
-8.7108
-8.1103
-7.1555
-5.8708
-4.295
-2.4807
-0.492
1.5966
3.7036
5.7422
7.6222
9.2493
10.512
11.2284
10.9725
8.8457
4.6431
0.9225
-0.9119
-1.7366
-2.2143
-2.5475
-2.7748
-2.895
-2.9016
-2.7902
-2.5605
-2.2173
-1.7699
-1.2322
-0.6227
0.0367
0.7212
1.4037
2.0563
2.651
3.1611
3.5621
3.8331
3.958
3.926
3.7327
3.3804
2.8782
2.2412
1.4903
0.6515
-0.2453
-1.1667
-2.0766
-2.9382
-3.7145
-4.3709
-4.8757
-5.2025
-5.3308
-5.2472
-4.9468
-4.4328
-3.7175
-2.822
-1.7754
-0.6143
0.6186
1.8756
3.1061
4.2583
5.2805
6.1239
6.743
7.098
7.1558
6.8942
6.3089
5.423
4.2896
2.9768
1.5446
0.0365
-1.5089
-3.0451
-4.5163
-5.8625
-7.0243
-7.9475
-8.5847
-8.8984
-8.8629
-8.4654
-7.7072
-6.6047
-5.1887
-3.5041
-1.6088
0.4285
2.5301
4.6119
6.5859
8.3608
9.838
10.8871
11.2547
10.3246
7.1956
2.8456
-0.0261
-1.3159
-1.9587
-2.3769
-2.6767
-2.8715
-2.9558
-2.9227
-2.7691
-2.4966
-2.1113
-1.6245
-1.0518
-0.4131
0.268
0.9657
1.6519
2.2982
2.8764
3.3599
3.7251
3.9523
4.0266
3.9393
3.6882
3.2779
2.7198
2.0316
1.2362
0.3612
-0.5615
-1.4972
-2.4087
-3.2584
-4.0096
-4.6277
-5.0824
-5.3487
-5.4079
-5.2495
-4.871
-4.2789
-3.4887
-2.5244
-1.4185
-0.2102
1.0552
2.3282
3.5567
4.6879
5.6701
6.4545
6.9965
7.257
7.2045
6.8204
6.1082
5.1039
3.8735
2.4901
1.0094
-0.5294
-2.0878
-3.6166
-5.0579
-6.3512
-7.4383
-8.2668
-8.7926
-8.982
-8.8137
-8.2799
-7.3875
-6.1583
-4.6287
-2.8487
-0.8809
1.2022
3.3195
5.3849
7.3085
8.9967
10.3425
11.1831
11.1507
9.404
5.3968
1.3686
-0.7357
-1.6507
-2.1483
-2.4845
-2.7128
-2.8358
-2.8473
-2.7433
-2.5232
-2.1914
-1.7569
-1.2334
-0.6384
0.0066
0.6772
1.3471
1.989
2.5752
3.0796
3.4781
3.7501
3.8794
3.8553
3.6731
3.3347
2.8487
2.2296
1.4978
0.6783
-0.1997
-1.1032
-1.9973
-2.8454
-3.6117
-4.2616
-4.7643
-5.0934
-5.2284
-5.1561
-4.871
-4.376
-3.6829
-2.8119
-1.7912
-0.6563
0.5509
1.7841
2.9936
4.1286
5.1384
5.9751
6.5942
6.9568
7.0311
6.796
6.247
5.4045
4.3156
3.042
1.6406
0.1556
-1.3728
-2.8974
-4.3626
-5.7087
-6.8768
-7.8124
-8.4681
-8.8058
-8.7989
-8.4338
-7.7107
-6.6445
-5.2646
-3.6146
-1.7507
0.2597
2.3402
4.408
6.376
8.1543
9.6468
10.7313
11.1837
10.4698
7.7106
3.4612
0.3498
-1.1233
-1.8598
-2.3414
-2.6988
-2.9506
-3.0904
-3.1097
-3.0029
-2.7695
-2.4139
-1.9456
-1.3791
-0.7336
-0.0322
0.6988
1.4306
2.1333
2.7769
3.3325
3.7738
4.0779
4.2268
4.2083
4.0173
3.6556
3.1324
2.4638
1.6716
0.7831
-0.1703
-1.1533
-2.1277
-3.0542
-3.8933
-4.6078
-5.1634
-5.5314
-5.6891
-5.6217
-5.3228
-4.795
-4.0508
-3.1115
-2.0077
-0.7775
0.5339
1.8761
3.1952
4.4356
5.5422
6.4616
7.144
7.5435
7.6195
7.3398
6.6918
5.7011
4.4422
3.015
1.4987
-0.0649
-1.6481
-3.2124
-4.7049
-6.0652
-7.2335
-8.1549
-8.7819
-9.077
-9.0148
-8.5832
-7.785
-6.6375
-5.1734
-3.4395
-1.4954
0.588
2.731
4.8476
6.8476
8.6375
10.114
11.1323
11.3858
10.11
6.3988
1.959
-0.5505
-1.5814
-2.0754
-2.3778
-2.5679
-2.6553
-2.637
-2.5102
-2.2761
-1.9397
-1.5107
-1.0028
-0.4336
0.1763
0.8035
1.4231
2.0095
2.5373
2.9825
3.3236
3.5423
3.6249
3.563
3.3538
3.0005
2.5126
1.905
1.1978
0.4156
-0.4133
-1.2574
-2.0836
-2.8577
-3.5464
-4.1184
-4.5458
-4.8054
-4.8799
-4.7587
-4.439
-3.9255
-3.2315
-2.3779
-1.393
-0.3117
0.8258
1.9752
3.0897
4.1219
5.0253
5.7561
6.2752
6.5494
6.5539
6.2752
5.7159
4.8974
3.8585
2.6463
1.3065
-0.1185
-1.5839
-3.039
-4.4274
-5.6913
-6.7746
-7.6261
-8.2018
-8.4671
-8.3988
-7.9859
-7.2314
-6.1519
-4.7784
-3.1547
-1.337
0.6085
2.6071
4.5787
6.4395
8.1032
9.4784
10.4508
10.8217
10.1573
7.7901
4.0612
0.9976
-0.686
-1.6418
-2.3307
-2.8938
-3.3494
-3.6846
-3.8829
-3.931
-3.821
-3.551
-3.1254
-2.5554
-1.8583
-1.0574
-0.1811
0.7378
1.6634
2.5581
3.3837
4.1034
4.6828
5.0919
5.3062
5.3089
5.0919
4.6573
4.0177
3.1947
2.217
1.1184
-0.0634
-1.2862
-2.5038
-3.6678
-4.7291
-5.6406
-6.3595
-6.8486
-7.0789
-7.0305
-6.6941
-6.0715
-5.1767
-4.0349
-2.6827
-1.1666
0.458
2.1292
3.7799
5.3408
6.7415
7.9121
8.7804
9.2637
9.2501
8.5832
7.1365
5.0673
2.905
1.0577
-0.4795
-1.8542
-3.1408
-4.3348
-5.3973
-6.2826
-6.9481
-7.3578
-7.4847
-7.3122
-6.8351
-6.0606
-5.0081
-3.709
-2.2065
-0.5534
1.1887
2.952
4.6644
6.2521
7.6401
8.7519
9.5011
9.7679
9.3565
8.0085
5.7218
3.1709
1.1
-0.4367
-1.6945
-2.8268
-3.8627
-4.7778
-5.5346
-6.0966
-6.4333
-6.5218
-6.3484
-5.9097
-5.2127
-4.2754
-3.126
-1.8029
-0.3531
1.1694
2.7052
4.1912
5.5635
6.7584
7.7135
8.3668
8.6523
8.4945
7.8159
6.5931
4.9556
3.175
1.4653
-0.1352
-1.6681
-3.1489
-4.5491
-5.8184
-6.9019
-7.7485
-8.314
-8.5643
-8.4762
-8.0397
-7.2584
-6.15
-4.7463
-3.0927
-1.2463
0.7253
2.7463
4.7354
6.6076
8.2756
9.6454
10.596
10.9057
10.0799
7.4176
3.5324
0.6076
-0.9169
-1.7769
-2.3974
-2.8973
-3.2894
-3.5615
-3.6993
-3.6919
-3.5338
-3.2254
-2.7733
-2.1899
-1.4938
-0.7087
0.1368
1.0107
1.8784
2.704
3.4518
4.0878
4.5809
4.9047
5.0387
4.97
4.6941
4.2163
3.5507
2.7195
1.7511
0.6788
-0.4599
-1.6229
-2.7655
-3.8409
-4.8032
-5.6088
-6.2186
-6.6001
-6.7285
-6.5882
-6.1742
-5.4921
-4.5589
-3.4023
-2.0605
-0.5806
0.9825
2.568
4.1117
5.5471
6.8085
7.8304
8.5471
8.8859
8.7577
8.0597
6.7434
4.9587
3.0555
1.2998
-0.284
-1.7695
-3.1901
-4.5247
-5.7265
-6.7435
-7.5273
-8.0365
-8.2394
-8.1153
-7.656
-6.8664
-5.7655
-4.3853
-2.7707
-0.9781
0.9265
2.8697
4.7727
6.5537
8.1293
9.4105
10.2867
10.5701
9.8754
7.6627
4.2526
1.326
-0.4238
-1.5002
-2.3179
-3.0125
-3.5994
-4.0609
-4.3753
-4.5242
-4.4949
-4.2815
-3.8851
-3.3145
-2.5859
-1.7226
-0.7543
0.2837
1.3518
2.4074
3.4066
4.3057
5.063
5.6404
6.0052
6.1317
6.004
5.6178
4.9834
4.1254
3.0788
1.8832
0.5792
-0.7903
-2.1775
-3.5299
-4.7925
-5.9109
-6.8339
-7.5163
-7.9204
-8.0187
-7.7947
-7.2445
-6.3772
-5.2151
-3.7938
-2.1605
-0.3733
1.501
3.3889
5.2128
6.8927
8.3469
9.4876
10.2016
10.2936
9.3921
7.0993
3.9217
1.2812
-0.3858
-1.5105
-2.4206
-3.2178
-3.9054
-4.4599
-4.8548
-5.0681
-5.0837
-4.8929
-4.4953
-3.8987
-3.1191
-2.1811
-1.1164
0.0367
1.2346
2.4299
3.5735
4.6158
5.5086
6.2073
6.6718
6.8689
6.7742
6.3768
5.6854
4.7329
3.5704
2.2533
0.8288
-0.6615
-2.1727
-3.6519
-5.0409
-6.2807
-7.3149
-8.0935
-8.5743
-8.7258
-8.5284
-7.976
-7.0767
-5.8529
-4.3413
-2.5918
-0.666
1.3643
3.4202
5.4174
7.2688
8.8835
10.1593
10.9447
10.9178
9.3772
5.8113
1.9393
-0.3308
-1.4284
-2.0811
-2.5644
-2.9383
-3.2027
-3.3464
-3.3594
-3.2361
-2.976
-2.5842
-2.0713
-1.4534
-0.7513
0.0097
0.8009
1.5911
2.348
3.0391
3.6333
4.102
4.4209
4.5705
4.5383
4.3191
3.9155
3.3387
2.6066
1.7438
0.7798
-0.2513
-1.3115
-2.3598
-3.3536
-4.2507
-5.0109
-5.5978
-5.9807
-6.1356
-6.0471
-5.709
-5.1248
-4.3083
-3.2835
-2.0835
-0.7503
0.6672
2.1142
3.5325
4.8621
6.043
7.0173
7.7292
8.1247
8.1501
7.755
6.9136
5.6691
4.1592
2.5514
0.9427
-0.6494
-2.2229
-3.7507
-5.183
-6.4616
-7.5288
-8.3329
-8.8307
-8.9893
-8.7887
-8.2223
-7.2984
-6.04
-4.4848
-2.684
-0.7013
1.3899
3.5079
5.5662
7.4745
9.1385
10.4487
11.2318
11.0861
9.1237
4.9645
1.0816
-0.8624
-1.7122
-2.185
-2.5062
-2.7208
-2.8298
-2.8272
-2.7092
-2.4761
-2.1326
-1.6884
-1.1574
-0.5579
0.0885
0.7573
1.4221
2.0555
2.6302
3.1204
3.5024
3.7563
3.8666
3.8232
3.6224
3.2669
2.7659
2.1346
1.394
0.5694
-0.3094
-1.2095
-2.0957
-2.9318
-3.6819
-4.3123
-4.7926
-5.0971
-5.2065
-5.1084
-4.7984
-4.2806
-3.5675
-2.6803
-1.6482
-0.5074
0.7
1.9273
3.1247
4.2417
5.2281
6.0364
6.6232
6.9505
6.9882
6.7169
6.1351
5.2663
4.1592
2.8744
1.4667
-0.021
-1.5475
-3.0645
-4.5155
-5.8407
-6.9817
-7.8848
-8.5038
-8.8018
-8.7539
-8.3478
-7.5857
-6.4839
-5.0735
-3.3996
-1.5195
0.4982
2.5766
4.6324
6.5784
8.3245
9.7736
10.7983
11.1562
10.2716
7.3006
3.0795
0.1674
-1.2011
-1.9095
-2.387
-2.745
-2.9971
-3.1356
-3.1517
-3.04
-2.7999
-2.4361
-1.9584
-1.3816
-0.7252
-0.0129
0.7287
1.4702
2.1814
2.8319
3.3925
3.8364
4.1405
4.2868
4.2632
4.0645
3.6928
3.1579
2.4762
1.67
0.7671
-0.2004
-1.1969
-2.1835
-3.1205
-3.9679
-4.6878
-5.246
-5.6132
-5.7668
-5.692
-5.3824
-4.8413
-4.0812
-3.1242
-2.0013
-0.7516
0.579
1.9393
3.2746
4.5287
5.6454
6.5708
7.2541
7.6484
7.7113
7.4085
6.7263
5.6931
4.3922
2.9323
1.396
-0.1778
-1.7646
-3.3276
-4.8139
-6.1634
-7.3166
-8.2188
-8.8232
-9.0931
-9.0041
-8.5451
-7.7198
-6.5469
-5.06
-3.3069
-1.3482
0.7442
2.8903
5.0033
6.9931
8.7654
10.2154
11.1918
11.3642
9.9187
6.0271
1.6711
-0.6781
-1.6375
-2.105
-2.3929
-2.5704
-2.6454
-2.6146
-2.4759
-2.2307
-1.8846
-1.4478
-0.9344
-0.3622
0.2479
0.8724
1.4864
2.0643
2.5811
3.013
3.339
3.5415
3.6073
3.5287
3.3035
2.9358
2.4355
1.8182
1.1045
0.3192
-0.5091
-1.3487
-2.1665
-2.9286
-3.602
-4.1558
-4.5627
-4.8003
-4.8521
-4.7084
-4.3673
-3.8346
-3.1243
-2.258
-1.2649
-0.1801
0.9555
2.0976
3.1996
4.2141
5.0952
5.7999
6.2898
6.5328
6.5055
6.1964
5.6099
4.7695
3.7146
2.4918
1.1459
-0.2806
-1.7424
-3.1878
-4.5605
-5.8026
-6.8588
-7.6786
-8.2193
-8.4474
-8.3412
-7.8912
-7.1019
-5.9915
-4.5924
-2.9496
-1.1204
0.8282
2.821
4.7777
6.6144
8.2451
9.5776
10.4938
10.7828
9.9873
7.4702
3.7514
0.833
-0.7638
-1.6975
-2.3876
-2.9569
-3.4179
-3.7563
-3.9551
-4.0008
-3.8854
-3.6072
-3.1708
-2.5877
-1.8757
-1.0585
-0.1653
0.7705
1.7125
2.6221
3.4606
4.1905
4.7768
5.189
5.4023
5.3996
5.1728
4.7245
4.0678
3.2255
2.2273
1.1076
-0.0953
-1.3384
-2.575
-3.7558
-4.831
-5.753
-6.4781
-6.9689
-7.1961
-7.1396
-6.7904
-6.1506
-5.2346
-4.0685
-2.6896
-1.1454
0.5076
2.2062
3.8823
5.4652
6.8835
8.0655
8.9365
9.4083
9.3554
8.5977
6.9976
4.7768
2.5591
0.7422
-0.7397
-2.057
-3.2832
-4.411
-5.4021
-6.2131
-6.804
-7.142
-7.2031
-6.9735
-6.4509
-5.6446
-4.5758
-3.2776
-1.7934
-0.1763
1.5129
3.2079
4.8386
6.3338
7.6219
8.63
9.2773
9.4567
9.0081
7.7484
5.7122
3.412
1.4193
-0.1741
-1.5408
-2.7991
-3.9678
-5.0169
-5.9033
-6.5852
-7.0267
-7.2003
-7.0878
-6.6824
-5.9886
-5.023
-3.8139
-2.4005
-0.8324
0.8328
2.5307
4.1927
5.7478
7.1247
8.2516
9.0527
9.435
9.2638
8.3544
6.6103
4.3464
2.1943
0.4535
-0.989
-2.2901
-3.5033
-4.6124
-5.5766
-6.3526
-6.9015
-7.1918
-7.2012
-6.918
-6.3418
-5.4841
-4.3685
-3.0299
-1.5139
0.1249
1.8244
3.5172
5.1329
6.5996
7.8457
8.7972
9.3697
9.4465
8.8539
7.419
5.2614
2.9737
1.0625
-0.4684
-1.8013
-3.0349
-4.175
-5.1873
-6.0289
-6.6591
-7.0438
-7.1575
-6.9846
-6.5204
-5.7721
-4.7585
-3.5102
-2.0686
-0.4845
1.183
2.869
4.5045
6.0189
7.3413
8.4003
9.119
9.4011
9.1063
8.058
6.217
3.9694
1.9044
0.2269
-1.1963
-2.499
-3.716
-4.823
-5.777
-6.5344
-7.0565
-7.3127
-7.2817
-6.9531
-6.3282
-5.4205
-4.2554
-2.87
-1.3117
0.3628
2.0897
3.8001
5.4221
6.8829
8.1092
9.0244
9.5362
9.5094
8.7398
7.0574
4.7062
2.4046
0.5843
-0.8579
-2.121
-3.2875
-4.353
-5.2819
-6.0329
-6.5688
-6.859
-6.8819
-6.6257
-6.0895
-5.2837
-4.2303
-2.962
-1.5219
0.0383
1.6595
3.2778
4.8258
6.2356
7.4392
8.3687
8.9517
9.0993
8.6935
7.6144
5.8896
3.856
1.9406
0.2855
-1.1954
-2.5871
-3.901
-5.103
-6.1449
-6.9788
-7.5625
-7.8621
-7.854
-7.526
-6.8784
-5.9247
-4.6912
-3.2169
-1.5519
0.2434
2.1008
3.9465
5.703
7.2914
8.6307
9.6316
10.1717
10.0342
8.8436
6.36
3.3352
0.9774
-0.5576
-1.674
-2.6205
-3.462
-4.1891
-4.7737
-5.1874
-5.4067
-5.4147
-5.2028
-4.7704
-4.1264
-3.2884
-2.2826
-1.1432
0.0886
1.3662
2.6392
3.8548
4.96
5.9036
6.6372
7.1172
7.3056
7.1729
6.7042
5.9101
4.836
3.5539
2.1358
0.633
-0.918
-2.4768
-3.992
-5.4045
-6.6539
-7.6831
-8.4413
-8.8869
-8.989
-8.7296
-8.1044
-7.1241
-5.8141
-4.2144
-2.3784
-0.3714
1.7315
3.8476
5.8896
7.7668
9.3834
10.6246
11.2951
10.9259
8.5649
4.208
0.6267
-1.0579
-1.8096
-2.2456
-2.5442
-2.7378
-2.825
-2.8002
-2.6602
-2.4061
-2.0437
-1.5834
-1.04
-0.4323
0.2174
0.8845
1.5422
2.1634
2.721
3.1895
3.5463
3.7721
3.8526
3.7789
3.5485
3.1655
2.6401
1.9887
1.2329
0.3991
-0.4825
-1.3787
-2.254
-3.0723
-3.7983
-4.3989
-4.8446
-5.1111
-5.1803
-5.0415
-4.6919
-4.1371
-3.3915
-2.4777
-1.426
-0.2739
0.9357
2.1555
3.3358
4.4261
5.3771
6.142
6.6787
6.9507
6.9301
6.6008
5.9657
5.053
3.914
2.6084
1.1876
-0.3063
-1.8311
-3.3365
-4.7649
-6.0567
-7.1542
-8.005
-8.5647
-8.7986
-8.684
-8.2114
-7.3856
-6.2257
-4.7654
-3.052
-1.1452
0.8852
2.9608
4.9978
6.9085
8.6026
9.9803
10.9036
11.093
9.8984
6.5807
2.459
-0.1276
-1.3364
-1.9983
-2.463
-2.8142
-3.0584
-3.1866
-3.1901
-3.0636
-2.8073
-2.4263
-1.931
-1.3371
-0.6647
0.0618
0.815
1.5651
2.2814
2.9331
3.4906
3.9273
4.2202
4.3514
4.3094
4.0897
3.6954
3.1369
2.4317
1.6033
0.68
-0.3053
-1.3159
-2.3125
-3.2546
-4.1019
-4.8163
-5.3635
-5.7146
-5.8472
-5.7473
-5.4094
-4.8377
-4.0459
-3.0574
-1.9044
-0.6274
0.7265
2.1051
3.4525
4.7118
5.8261
6.7409
7.4047
7.7697
7.7918
7.4354
6.6879
5.5857
4.2255
2.7259
1.168
-0.4152
-2.0027
-3.5578
-5.027
-6.3502
-7.4685
-8.3282
-8.8839
-9.1008
-8.9561
-8.4412
-7.562
-6.3394
-4.8092
-3.0213
-1.0381
1.0673
3.2134
5.3132
7.2757
9.006
10.3959
11.2796
11.2767
9.488
5.3118
1.1856
-0.8777
-1.725
-2.1565
-2.4272
-2.5907
-2.6513
-2.6056
-2.4517
-2.1916
-1.8318
-1.3828
-0.8593
-0.2797
0.3347
0.9602
1.5716
2.1433
2.6504
3.0694
3.3797
3.5641
3.6102
3.5111
3.2654
2.878
2.3597
1.7268
1.0005
0.2063
-0.6266
-1.4664
-2.2796
-3.0324
-3.6918
-4.2275
-4.6127
-4.8256
-4.8507
-4.6794
-4.3106
-3.7515
-3.017
-2.13
-1.1204
-0.0246
1.1163
2.2572
3.3514
4.3515
5.2118
5.8897
6.3476
6.5545
6.4881
6.139
5.5141
4.6395
3.5566
2.3122
0.9509
-0.4849
-1.9491
-3.3892
-4.7484
-5.9689
-6.9958
-7.7797
-8.2788
-8.4613
-8.307
-7.8084
-6.9718
-5.8177
-4.3799
-2.7057
-0.8537
1.1077
3.1024
5.0492
6.8641
8.4604
9.7438
10.5886
10.7587
9.7471
6.9609
3.2274
0.5198
-0.9347
-1.8119
-2.4765
-3.0257
-3.4654
-3.7802
-3.9535
-3.9727
-3.831
-3.5276
-3.0682
-2.4653
-1.7377
-0.91
-0.0119
0.9229
1.8574
2.7533
3.5722
4.277
4.8337
5.2125
5.3902
5.351
5.0887
4.6075
3.9221
3.0564
2.0406
0.9098
-0.2971
-1.5368
-2.7621
-3.9236
-4.9719
-5.8602
-6.546
-6.9931
-7.1738
-7.0699
-6.6741
-5.9907
-5.0358
-3.8372
-2.4339
-0.8749
0.7825
2.4744
4.1325
5.6861
7.0642
8.1953
9.0045
9.4011
9.2549
8.3875
6.6972
4.4688
2.3155
0.5563
-0.9039
-2.2202
-3.4493
-4.5761
-5.5603
-6.3576
-6.9284
-7.2405
-7.2706
-7.006
-6.4457
-5.6003
-4.4927
-3.1575
-1.6397
0.0061
1.7177
3.4275
5.0646
6.5566
7.8309
8.813
9.4173
9.5248
8.9535
7.512
5.3074
2.965
1.0315
-0.4918
-1.8034
-3.0112
-4.1246
-5.111
-5.9287
-6.5381
-6.9062
-7.0081
-6.829
-6.3647
-5.6226
-4.6216
-3.3919
-1.9745
-0.4195
1.2152
2.8657
4.4644
5.9423
7.2301
8.2587
8.9549
9.2305
8.9638
8.0082
6.328
4.2271
2.21
0.5026
-0.9783
-2.347
-3.6361
-4.8204
-5.8549
-6.6928
-7.2922
-7.6192
-7.6495
