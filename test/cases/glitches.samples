8054
-878
12308
-11473
-4735
3420
6942
4278
9520
-1406
12579
-12576
-8367
-3572
5703
4374
9032
-109
12708
-12642
-8561
-4053
5133
5096
7904
2783
11287
-7000
6527
1936
11433
-7719
5088
4060
9219
-681
12701
-12788
-9084
-5388
3211
6940
4220
9589
-1608
12515
-12409
-7805
-2251
6950
2563
11165
-6683
7097
943
12005
-9893
-101
7031
3050
10807
-5437
9104
-3235
11266
-8740
2686
6368
5129
8227
2063
11872
-9114
1931
6743
4213
9538
-1472
12558
-12520
-8177
-3117
6186
3707
9932
-2699
11960
-10835
-2847
5615
4732
8550
1186
12368
-11060
-3415
5049
5406
7423
3907
10090
-3080
11699
-10084
-727
6901
3115
10712
-5129
9530
-4255
10325
-6201
7715
-193
12309
-11270
-4090
4277
6212
5880
7023
4858
8802
610
12589
-12003
-6394
675
8018
1202
12203
-10487
-1736
6432
3687
10026
-2967
11775
-10302
-1327
6663
3387
10393
-4105
10759
-7437
5485
3557
9875
-2584
12027
-11027
-3416
5058
5393
7445
3858
10150
-3266
11551
-9661
399
7079
3103
10776
-5326
9262
-3608
10956
-7888
4575
4703
8276
1821
12019
-9677
497
7063
3166
10715
-5125
9537
-4272
10307
-6153
7791
-344
12321
-11355
-4356
3937
6523
5224
8137
2298
11702
-8481
3441
5798
6325
6138
6622
5702
7435
3972
10022
-2869
11854
-10534
-1978
6292
3864
9798
-2280
12212
-11561
-5048
2964
7256
3518
10444
-4214
10647
-7134
6070
2702
10798
-5514
8983
-2950
11476
-9323
1274
6976
3569
10309
-3809
11062
-8273
3736
5564
6787
5221
8220
2107
11844
-9009
2191
6625
4512
9137
-334
12725
-12771
-9017
-5215
3487
6733
4698
8929
247
12670
-12401
-7729
-2084
7073
2371
11335
-7276
5990
2795
10704
-5201
9424
-3994
10594
-6911
6492
2026
11373
-7500
5537
3458
9987
-2927
11797
-10361
-1489
6582
3489
10270
-3720
11144
-8502
3224
5994
5938
6863
5188
8291
8291
8291
8291
8291
8291
8291
8291
8291
8291
8291
8291
8291
8291
8291
8291
8291
8291
8291
8291
8291
8291
8291
8291
8291
8291
8291
8291
8291
8291
8291
8291
8291
8291
8291
8291
8291
8291
8291
8291
8291
8291
8291
8291
8291
8291
8291
8291
8291
4396
9296
-779
12704
-12828
-9226
-5766
2578
7340
3231
10740
-5180
9466
-4099
10488
-6629
6994
1162
11909
-9507
918
7030
3357
10531
-4520
10299
-6205
7699
-159
12306
-11249
-4024
4358
6134
6040
6733
5465
7839
3036
11062
-6220
7903
-610
12319
-11428
-4590
3623
6786
4640
9022
-3
12706
-12604
-8430
-3731
5522
4612
8679
839
12505
-11642
-5222
2689
7421
3097
10883
-5653
8791
-2515
11752
-10089
-726
6899
3118
10709
-5119
9544
-4287
10290
-6110
7860
-482
12325
-11413
-4538
3693
6729
4769
8834
504
12615
-12127
-6805
-121
7956
1101
12217
-10566
-1965
6289
3872
9787
-2250
12228
-11607
-5194
2741
7390
3176
10805
-5391
9173
-3398
11136
-8380
3510
5761
6406
5983
6911
5108
8421
1605
12165
-10238
-1025
6781
3254
10552
-4611
10189
-5916
8156
-1088
12281
-11442
-4644
3548
6844
4506
9211
-526
12725
-12826
-9212
-5729
2641
7305
3322
10647
-4873
9870
-5100
9320
-3691
10889
-7706
4953
4254
8952
56
12685
-12511
-8108
-2958
6343
3480
10207
-3541
11306
-8959
2156
6662
4434
9247
-640
12717
-12832
-9237
-5794
2529
7367
3161
10811
-5414
9140
-3320
11199
-8553
3117
6074
5770
7160
4553
9246
-602
12723
-12843
-9275
-5898
2348
7459
2916
11048
-6212
7912
-627
12318
-11432
-4602
3605
6800
4608
9068
-129
12718
-12683
-8706
-4415
4659
5636
6950
4928
8684
920
12487
-11553
-4941
3116
7158
3761
10167
-3343
11486
-9472
885
7049
3309
10581
-4682
10105
-5701
8481
-1780
12101
-11034
-3415
5057
5395
7442
3864
127851
-3243
11570
-9715
257
7076
3067
10806
-5428
9118
-3266
11242
-8672
2843
6266
5356
7864
2948
11143
-6499
7430
321
12215
-10791
-2638
5788
4518
8878
320
12649
-12304
-7401
-1359
7521
1672
11865
-9207
1693
6837
3964
9851
-2397
12151
-11390
-4516
3728
6699
4835
8737
765
12539
-11783
-5675
1957
7762
2153
11679
-8451
3505
5745
6430
5935
6998
4924
8705
867
12506
-11637
-5207
2714
7407
3133
10848
-5535
8966
-2914
11501
-9391
1103
7012
3447
10441
-4227
10631
-7091
6150
2578
10915
-5905
8393
-1634
12144
-11138
-3724
4717
5767
6758
5336
8042
2547
-126689
-7766
5008
4160
9080
-295
12712
-12711
-8807
-4671
4304
6006
6241
6348
6230
6471
6007
6889
5158
8342
1804
12047
-9777
232
7059
3093
10779
-5338
9245
-3567
10993
-7987
4366
4935
7901
2742
11318
-7110
6317
2280
11168
-6776
6922
1259
11855
-9298
1454
6915
3742
10114
-3198
11603
-9806
18
7058
3031
10831
-5515
8992
-2974
11460
-9277
1389
6947
3660
10208
-3492
11356
-9101
1811
6811
4049
9748
-2088
12314
-11855
-5981
1435
7917
1655
11992
-9636
597
7059
3203
10682
-5013
9686
-4638
9894
-5097
9332
-3720
10862
-7634
5100
4068
9214
-664
12702
-12788
-9084
-5389
3208
6942
4216
9595
-1623
12510
-12395
-7758
-2144
7029
2439
11276
-7068
6389
2165
11261
-7103
6315
2286
11163
-6761
6950
1209
11880
-9398
1200
6979
3541
10339
-3902
10970
-8018
4291
5017
7763
3069
11011
-6052
8175
-1172
12260
-11395
-4501
3745
6686
4864
8693
879
12500
-11611
-5124
2841
7333
3325
10652
-4887
9852
-5054
9379
-3832
10758
-7353
5659
3311
10162
-3465
11368
-9132
1736
6839
3973
9841
-2367
12168
-11439
-4667
3518
6867
4454
9282
-726
12711
-12837
-9257
-5849
2433
7417
3029
10940
-5848
8494
-1856
12066
-10939
-3134
5343
5063
8015
2525
11512
-7795
4947
4235
8973
-1
12692
-12552
-8249
-3293
6007
3960
9606
-1731
12462
-12263
-7315
-1170
7614
1533
11955
-9549
821
7041
3306
10582
-4687
10100
-5687
8503
-1827
12083
-10989
-3282
5196
5236
7720
3227
10858
-5537
8965
-2914
11501
-9391
1102
7012
3446
10441
-4228
10630
-7088
6156
2568
10923
-5934
8347
-1534
12175
-11211
-3944
4459
6033
6242
6355
6219
6492
5966
6965
4999
8591
1166
12387
-11131
-3629
4817
5663
6955
4927
8687
913
12490
-11565
-4977
3062
7194
3674
10269
-3661
11204
-8674
2828
6278
5331
7905
2852
11233
-6809
6878
