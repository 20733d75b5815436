1.000
-0.400
1.076
-0.741
0.554
0.348
0.997
-0.288
1.183
-1.046
-0.177
0.642
0.369
1.002
-0.294
1.180
-1.036
-0.150
0.658
0.350
1.026
-0.370
1.117
-0.856
0.309
0.610
0.572
0.725
0.435
0.952
-0.138
1.259
-1.260
-0.845
-0.377
0.548
0.467
0.859
0.106
1.242
-1.128
-0.409
0.427
0.622
0.587
0.705
0.481
0.888
0.040
1.264
-1.226
-0.724
-0.102
0.768
0.143
1.202
-0.979
0.019
0.706
0.308
1.079
-0.537
0.920
-0.346
1.108
-0.823
0.383
0.547
0.696
0.486
0.878
0.067
1.257
-1.192
-0.614
0.115
0.797
0.145
1.210
-1.006
-0.055
0.694
0.309
1.074
-0.522
0.940
-0.394
1.064
-0.705
0.624
0.243
1.105
-0.636
0.765
-0.010
1.229
-1.119
-0.384
0.458
0.591
0.648
0.589
0.708
0.474
0.898
0.014
1.269
-1.251
-0.809
-0.291
0.639
0.341
1.029
-0.380
1.106
-0.828
0.372
0.558
0.676
0.528
0.813
0.233
1.168
-0.840
0.362
0.564
0.663
0.554
0.769
0.339
1.070
-0.502
0.969
-0.465
0.988
-0.507
0.937
-0.381
1.078
-0.741
0.555
0.347
0.998
-0.290
1.182
-1.042
-0.164
0.650
0.360
1.014
-0.331
1.151
-0.953
0.074
0.706
0.324
1.065
-0.492
0.981
-0.496
0.950
-0.413
1.046
-0.656
0.711
0.095
1.201
-0.991
-0.014
0.703
0.305
1.081
-0.543
0.911
-0.325
1.126
-0.871
0.275
0.633
0.521
0.809
0.240
1.162
-0.819
0.409
0.520
0.744
0.381
1.020
-0.344
1.141
-0.925
0.144
0.693
0.370
1.016
-0.334
1.148
-0.947
0.090
0.705
0.332
1.057
-0.466
1.014
-0.578
0.836
-0.152
1.219
-1.124
-0.404
0.434
0.615
0.600
0.681
0.531
0.810
0.242
1.161
-0.815
0.419
0.510
0.762
0.340
1.067
-0.490
0.983
-0.501
0.944
-0.398
1.061
-0.697
0.639
0.219
1.125
-0.705
0.642
0.211
1.130
-0.725
0.603
0.274
1.076
-0.538
0.918
-0.341
1.112
-0.835
0.358
0.570
0.653
0.574
0.734
0.418
0.975
-0.206
1.233
-1.191
-0.615
0.114
0.797
0.144
1.210
-1.007
-0.057
0.693
0.310
1.074
-0.520
0.943
-0.401
1.058
-0.688
0.656
0.192
1.145
-0.778
0.496
0.422
0.899
-0.005
1.270
-1.259
-0.837
-0.358
0.569
0.439
0.901
-0.005
1.270
-1.260
-0.843
-0.373
0.552
0.461
0.868
0.085
1.250
-1.163
-0.519
0.274
0.739
0.317
1.081
-0.540
0.915
-0.335
1.117
-0.849
0.327
0.596
0.601
0.674
0.545
0.786
0.297
1.112
-0.642
0.756
0.007
1.227
-1.105
-0.342
0.505
0.540
0.743
0.390
1.009
-0.310
1.169
-1.005
-0.063
0.693
0.309
1.074
-0.523
0.939
-0.391
1.067
-0.712
0.611
0.264
1.085
-0.570
0.870
-0.231
1.186
-1.039
-0.155
0.655
0.354
1.021
-0.354
1.131
-0.896
0.215
0.666
0.443
0.926
-0.067
1.271
-1.283
-0.924
-0.580
0.251
0.737
0.314
1.083
-0.548
0.904
-0.308
1.138
-0.906
0.192
0.677
0.416
0.960
-0.166
1.249
-1.235
-0.762
-0.183
0.725
0.210
1.156
-0.807
0.435
0.493
0.791
0.272
1.134
-0.718
0.618
0.249
1.099
-0.615
0.800
-0.081
1.231
-1.145
-0.467
0.350
0.688
0.443
0.932
-0.083
1.270
-1.283
-0.922
-0.576
0.259
0.733
0.324
1.073
-0.513
0.953
-0.425
1.033
-0.621
0.769
-0.015
1.230
-1.124
-0.401
0.438
0.611
0.609
0.665
0.564
0.754
0.372
1.032
-0.380
1.107
-0.830
0.368
0.562
0.668
0.543
0.787
0.295
1.114
-0.650
0.744
0.031
1.222
-1.080
-0.268
0.576
0.456
0.882
0.048
1.261
-1.213
-0.680
-0.012
0.796
0.110
1.222
-1.057
-0.197
0.629
0.387
0.978
-0.224
1.223
-1.162
-0.524
0.267
0.743
0.307
1.091
-0.574
0.866
-0.222
1.191
-1.052
-0.192
0.633
0.382
0.985
-0.244
1.212
-1.130
-0.423
0.411
0.637
0.555
0.759
0.359
1.047
-0.427
1.059
-0.699
0.634
0.228
1.117
-0.679
0.690
0.130
1.183
-0.921
0.168
0.684
0.395
0.987
-0.244
1.212
-1.131
-0.428
0.404
0.643
0.542
0.782
0.306
1.104
-0.614
0.804
-0.089
1.230
-1.145
-0.467
0.351
0.687
0.444
0.930
-0.076
1.271
-1.283
-0.925
-0.583
0.247
0.740
0.308
1.089
-0.569
0.873
-0.239
1.182
-1.029
-0.126
0.669
0.335
1.043
-0.423
1.062
-0.707
0.619
0.252
1.097
-0.609
0.810
-0.101
1.229
-1.144
-0.463
0.357
0.683
0.454
0.916
-0.038
1.273
-1.279
-0.909
-0.540
0.319
0.696
0.418
0.964
-0.174
1.247
-1.228
-0.736
-0.127
0.756
0.161
1.191
-0.937
0.128
0.696
0.361
1.027
-0.368
1.119
-0.862
0.294
0.620
0.550
0.762
0.351
1.056
-0.455
1.027
-0.613
0.782
-0.040
1.232
-1.138
-0.444
0.382
0.662
0.501
0.847
0.146
1.224
-1.054
-0.187
0.635
0.380
0.989
-0.255
1.206
-1.112
-0.369
0.476
0.572
0.685
0.516
0.833
0.183
1.203
-0.972
0.038
0.706
0.313
1.075
-0.523
0.939
-0.392
1.066
-0.710
0.614
0.259
1.091
-0.588
0.843
-0.171
1.212
-1.107
-0.353
0.494
0.553
0.720
0.439
0.946
-0.121
1.263
-1.271
-0.882
-0.470
0.426
0.605
0.616
0.651
0.592
0.705
0.481
0.888
0.040
1.264
-1.225
-0.723
-0.099
0.770
0.141
1.203
-0.983
0.007
0.705
0.306
1.080
-0.541
0.914
-0.332
1.120
-0.855
0.313
0.607
0.579
0.713
0.461
0.916
-0.037
1.273
-1.280
-0.911
-0.546
0.309
0.702
0.403
0.984
-0.234
1.218
-1.148
-0.481
0.332
0.702
0.411
0.974
-0.206
1.233
-1.190
-0.611
0.120
0.796
0.148
1.208
-1.000
-0.037
0.698
0.307
1.078
-0.535
0.923
-0.354
1.102
-0.806
0.421
0.510
0.762
0.339
1.068
-0.494
0.979
-0.490
0.957
-0.430
1.028
-0.610
0.788
-0.053
1.233
-1.143
-0.459
0.363
0.678
0.465
0.901
0.004
1.270
-1.258
-0.833
-0.349
0.579
0.425
0.921
-0.059
1.271
-1.280
-0.914
-0.553
0.297
0.710
0.383
1.008
-0.307
1.171
-1.010
-0.078
0.689
0.313
1.069
-0.507
0.961
-0.445
1.011
-0.565
0.856
-0.196
1.203
-1.085
-0.288
0.558
0.478
0.848
0.136
1.228
-1.071
-0.239
0.599
0.426
0.925
-0.071
1.271
-1.281
-0.917
-0.563
0.281
0.720
0.358
1.037
-0.397
1.091
-0.784
0.466
0.460
0.843
0.142
1.225
-1.057
-0.198
0.628
0.389
0.977
-0.219
1.226
-1.169
-0.546
0.232
0.761
0.260
1.134
-0.722
0.610
0.262
1.087
-0.576
0.862
-0.212
1.195
-1.064
-0.227
0.609
0.413
0.943
-0.122
1.262
-1.267
-0.868
-0.436
0.473
0.556
0.710
0.461
0.915
-0.033
1.273
-1.278
-0.906
-0.534
0.330
0.688
0.436
0.940
-0.105
1.266
-1.277
-0.902
-0.523
0.346
0.676
0.465
0.900
0.005
1.270
-1.256
-0.829
-0.339
0.591
0.410
0.942
-0.120
1.263
-1.268
-0.871
-0.442
0.465
0.564
0.694
0.495
0.865
0.100
1.245
-1.142
-0.451
0.373
0.670
0.483
0.874
0.076
1.254
-1.179
-0.570
0.191
0.778
0.210
1.171
-0.858
0.321
0.598
0.595
0.684
0.524
0.820
0.215
1.182
-0.890
0.245
0.649
0.484
0.866
0.095
1.247
-1.149
-0.475
0.339
0.697
0.422
0.959
-0.161
1.251
-1.241
-0.779
-0.223
0.697
0.254
1.119
-0.677
0.694
0.122
1.188
-0.938
0.125
0.697
0.358
1.030
-0.378
1.109
-0.836
0.355
0.573
0.647
0.586
0.712
0.465
0.911
-0.021
1.273
-1.273
-0.889
-0.487
0.401
0.629
0.567
0.739
0.406
0.991
-0.253
1.208
-1.119
-0.389
0.452
0.597
0.637
0.610
0.670
0.555
0.770
0.337
1.072
-0.509
0.960
-0.442
1.015
-0.574
0.843
-0.166
1.214
-1.114
-0.372
0.472
0.576
0.677
0.531
0.809
0.243
1.160
-0.810
0.429
0.500
0.779
0.300
1.108
-0.627
0.781
-0.043
1.232
-1.137
-0.441
0.386
0.659
0.508
0.836
0.174
1.208
-0.992
-0.016
0.702
0.305
1.080
-0.541
0.914
-0.331
1.121
-0.858
0.306
0.612
0.568
0.731
0.422
0.970
-0.192
1.239
-1.208
-0.673
0.004
0.798
0.109
1.223
-1.060
-0.207
0.622
0.396
0.967
-0.189
1.240
-1.209
-0.676
-0.002
0.797
0.109
1.222
-1.059
-0.204
0.624
0.394
0.970
-0.200
1.235
-1.196
-0.631
0.083
0.801
0.127
1.218
-1.038
-0.142
0.660
0.347
1.030
-0.380
1.107
-0.829
0.369
0.560
0.672
0.537
0.798
0.269
1.139
-0.734
0.587
0.298
1.052
-0.460
1.019
-0.592
0.814
-0.106
1.228
-1.145
-0.466
0.352
0.686
0.446
0.927
-0.069
1.271
-1.284
-0.926
-0.586
0.242
0.742
0.301
1.095
-0.590
0.842
-0.169
1.212
-1.109
-0.358
0.488
0.559
0.708
0.465
0.910
-0.019
1.272
-1.272
-0.884
-0.476
0.418
0.613
0.600
0.680
0.533
0.807
0.248
1.156
-0.795
0.461
0.464
0.837
0.159
1.216
-1.021
-0.095
0.681
0.322
1.059
-0.474
1.003
-0.551
0.877
-0.241
1.182
-1.028
-0.124
0.670
0.334
1.045
-0.429
1.056
-0.690
0.650
0.201
1.138
-0.754
0.546
0.356
0.986
-0.255
1.205
-1.108
-0.358
0.488
0.559
0.709
0.464
0.911
-0.022
1.273
-1.274
-0.890
-0.492
0.394
0.635
0.554
0.761
0.356
1.051
-0.440
1.044
-0.658
0.707
0.103
1.197
-0.975
0.027
0.706
0.310
1.078
-0.533
0.925
-0.359
1.097
-0.794
0.447
0.482
0.809
0.227
1.171
-0.850
0.339
0.584
0.624
0.630
0.632
0.629
0.636
0.623
0.647
0.601
0.688
0.517
0.833
0.184
1.202
-0.968
0.049
0.706
0.316
1.072
-0.513
0.952
-0.424
1.034
-0.624
0.765
-0.007
1.229
-1.118
-0.382
0.460
0.589
0.652
0.582
0.722
0.444
0.940
-0.105
1.267
-1.278
-0.906
-0.533
0.330
0.688
0.437
0.940
-0.105
1.266
-1.277
-0.903
-0.524
0.345
0.676
0.463
0.903
-0.003
1.271
-1.262
-0.850
-0.389
0.533
0.485
0.830
0.181
1.203
-0.972
0.039
0.706
0.313
1.074
-0.522
0.940
-0.395
1.064
-0.703
0.628
0.238
1.109
-0.651
0.739
0.040
1.219
-1.070
-0.236
0.601
0.424
0.929
-0.081
1.269
-1.281
-0.915
-0.556
0.292
0.713
0.375
1.017
-0.335
1.148
-0.945
0.093
0.704
0.334
1.055
-0.459
1.022
-0.599
0.804
-0.084
1.231
-1.147
-0.474
0.341
0.695
0.427
0.954
-0.145
1.257
-1.254
-0.825
-0.330
0.600
0.397
0.959
-0.168
1.248
-1.231
-0.749
-0.154
0.742
0.183
1.176
-0.881
0.266
0.637
0.512
0.823
0.205
1.188
-0.915
0.184
0.678
0.412
0.966
-0.184
1.243
-1.217
-0.701
-0.052
0.786
0.119
1.216
-1.034
-0.131
0.666
0.340
1.038
-0.406
1.081
-0.757
0.521
0.392
0.941
-0.122
1.262
-1.264
-0.860
-0.415
0.501
0.524
0.765
0.337
1.070
-0.503
0.967
-0.459
0.995
-0.523
0.916
-0.331
1.121
-0.859
0.304
0.613
0.565
0.737
0.408
0.988
-0.243
1.214
-1.135
-0.439
0.389
0.656
0.515
0.826
0.199
1.192
-0.930
0.146
0.691
0.376
1.010
-0.315
1.164
-0.992
-0.029
0.701
0.303
1.082
-0.548
0.905
-0.310
1.137
-0.902
0.202
0.672
0.428
0.945
-0.122
1.263
-1.269
-0.875
-0.453
0.451
0.580
0.664
0.556
0.766
0.346
1.062
-0.476
1.001
-0.547
0.882
-0.253
1.175
-1.009
-0.072
0.690
0.312
1.071
-0.513
0.954
-0.427
1.031
-0.617
0.777
-0.030
1.232
-1.133
-0.429
0.403
0.644
0.540
0.785
0.299
1.110
-0.637
0.766
-0.012
1.229
-1.120
-0.387
0.455
0.595
0.642
0.602
0.685
0.524
0.821
0.214
1.182
-0.893
0.239
0.652
0.476
0.878
0.063
1.258
-1.197
-0.628
0.090
0.800
0.130
1.217
-1.033
-0.129
0.667
0.339
1.039
-0.410
1.076
-0.744
0.547
0.357
0.986
-0.253
1.206
-1.113
-0.372
0.473
0.575
0.678
0.528
0.813
0.234
1.167
-0.838
0.368
0.559
0.672
0.535
0.801
0.262
1.144
-0.754
0.54601
0.356
0.987
-0.257
1.204
-1.106
-0.350
0.497
0.550
0.726
0.427
0.963
-0.169
1.249
-1.234
-0.756
-0.169
0.733
0.197
1.166
-0.844
0.353
0.573
0.646
0.587
0.712
0.467
0.909
-0.016
1.272
-1.271
-0.880
-0.465
0.433
0.598
0.630
0.624
0.645
0.605
0.680
0.534
0.805
0.252
1.153
-0.785
0.482
0.439
0.875
0.059
1.258
-1.197
-0.627
0.090
0.800
0.130
1.216
-1.033
-0.128
0.667
0.338
1.040
-0.413
1.073
-0.737
0.562
0.336
1.010
-0.328
1.152
-0.957
0.064
0.707
0.319
1.070
-0.507
0.961
-0.446
1.010
-0.562
0.861
-0.205
1.199
-1.075
-0.257
0.585
0.443
0.901
-0.002
1.270
-1.259
-0.839
-0.364
0.563
0.447
0.889
0.027
1.266
-1.235
-0.754
-0.167
0.735
0.194
1.168
-0.851
0.337
0.585
0.621
0.635
0.622
0.649
0.597
0.695
0.503
0.854
0.131
1.232
-1.087
-0.284
0.561
0.474
0.854
0.121
1.236
-1.101
-0.326
0.521
0.522
0.774
0.317
1.092
-0.573
0.868
-0.226
1.189
-1.046
-0.174
0.644
0.368
1.004
-0.300
1.175
-1.022
-0.110
0.676
0.327
1.054
-0.456
1.025
-0.607
0.791
-0.058
1.233
-1.144
-0.464
0.356
0.684
0.452
0.919
-0.048
1.273
-1.282
-0.918
-0.564
0.279
0.722
0.354
1.041
-0.411
1.076
-0.744
0.548
0.356
0.987
-0.256
1.204
-1.107
-0.353
0.493
0.554
0.719
0.442
0.942
-0.109
1.266
-1.276
-0.900
-0.517
0.356
0.668
0.482
0.875
0.073
1.255
-1.183
-0.584
0.167
0.786
0.186
1.187
-0.918
0.176
0.681
0.404
0.976
-0.213
1.229
-1.179
-0.577
0.179
0.782
0.198
1.179
-0.888
0.250
0.646
0.491
0.856
0.121
1.236
-1.104
-0.336
0.511
0.534
0.755
0.363
1.042
-0.412
1.075
-0.741
0.555
0.347
0.998
-0.289
1.182
-1.044
-0.171
0.646
0.365
1.008
-0.312
1.166
-0.996
-0.039
0.699
0.304
1.080
-0.542
0.912
-0.328
1.123
-0.865
0.289
0.623
0.543
0.774
0.324
1.085
-0.552
0.899
-0.298
1.146
-0.927
0.141
0.694
0.368
1.018
-0.342
1.142
-0.928
0.136
0.696
0.363
1.024
-0.359
1.127
-0.885
0.243
0.652
0.477
0.877
0.066
1.257
-1.192
-0.612
0.118
0.797
0.146
1.209
-1.003
-0.046
0.696
0.308
1.076
-0.529
0.931
-0.373
1.085
-0.760
0.518
0.397
0.935
-0.105
1.265
-1.272
-0.886
-0.481
0.410
0.620
0.585
0.707
0.476
0.894
0.024
1.267
-1.242
-0.779
-0.223
0.697
0.254
1.119
-0.677
0.695
0.122
1.188
-0.938
0.123
0.697
0.357
1.031
-0.382
1.106
-0.826
0.377
0.553
0.685
0.509
0.843
0.157
1.219
-1.032
-0.127
0.668
0.338
1.041
-0.415
1.071
-0.731
0.573
0.321
1.027
-0.381
1.105
-0.824
0.381
0.550
0.691
0.496
0.863
0.106
1.243
-1.131
-0.418
0.416
0.632
0.565
0.743
0.396
1.003
-0.291
1.183
-1.046
-0.176
0.643
0.369
1.003
-0.296
1.178
-1.031
-0.134
0.666
0.339
1.038
-0.408
1.079
-0.752
0.533
0.377
0.960
-0.178
1.244
-1.219
-0.709
-0.069
0.781
0.126
1.212
-1.019
-0.090
0.683
0.320
1.062
-0.482
0.993
-0.525
0.912
-0.322
1.128
-0.878
0.258
0.643
0.499
0.845
0.151
1.222
-1.044
-0.159
0.651
0.358
1.016
-0.336
1.146
-0.940
0.106
0.702
0.342
1.047
-0.433
1.052
-0.679
0.670
0.168
1.161
-0.838
0.365
0.562
0.667
0.547
0.782
0.308
1.102
-0.606
0.816
-0.113
1.227
-1.141
-0.454
0.370
0.673
0.477
0.883
0.052
1.261
-1.211
-0.675
-0.000
0.798
0.109
1.223
-1.060
-0.206
0.623
0.395
0.968
-0.193
1.238
-1.204
-0.659
0.032
0.801
0.111
1.223
-1.061
-0.208
0.621
0.398
0.965
-0.185
1.242
-1.214
-0.692
-0.034
0.791
0.114
1.219
-1.046
-0.166
0.647
0.363
1.010
-0.318
1.161
-0.984
-0.006
0.705
0.303
1.083
-0.552
0.898
-0.295
1.147
-0.932
0.129
0.697
0.358
1.029
-0.376
1.111
-0.840
0.345
0.582
0.630
0.619
0.653
0.589
0.710
0.470
0.904
-0.003
1.271
-1.263
-0.851
-0.393
0.528
0.492
0.820
0.206
1.187
-0.910
0.196
0.673
0.424
0.950
-0.136
1.259
-1.260
-0.846
-0.381
0.543
0.473
0.849
0.133
1.230
-1.078
-0.257
0.584
0.445
0.898
0.004
1.269
-1.255
-0.825
-0.329
0.601
0.395
0.962
-0.177
1.245
-1.222
-0.717
-0.086
0.775
0.134
1.207
-1.000
-0.037
0.698
0.306
1.078
-0.535
0.923
-0.352
1.103
-0.809
0.415
0.516
0.752
0.363
1.041
-0.409
1.078
-0.750
0.535
0.374
0.965
-0.192
1.238
-1.203
-0.654
0.040
0.802
0.113
1.223
-1.059
-0.204
0.624
0.394
0.970
-0.200
1.235
-1.195
-0.630
0.085
0.801
0.128
1.217
-1.036
-0.138
0.663
0.344
1.033
-0.391
1.096
-0.798
0.437
0.494
0.790
0.274
1.132
-0.710
0.633
0.226
1.119
-0.685
0.680
0.148
1.173
-0.882
0.262
0.639
0.507
0.833
0.182
1.204
-0.974
0.034
0.706
0.312
1.076
-0.527
0.934
-0.380
1.079
-0.743
0.552
0.351
0.993
-0.275
1.192
-1.072
-0.251
0.590
0.437
0.910
-0.028
1.272
-1.273
-0.888
-0.487
0.402
0.628
0.569
0.735
0.415
0.980
-0.219
1.227
-1.172
-0.557
0.215
0.769
0.237
1.152
-0.786
0.481
0.440
0.873
0.066
1.256
-1.188
-0.599
0.141
0.792
0.163
1.200
-0.969
0.046
0.706
0.315
1.073
-0.516
0.949
-0.415
1.044
-0.649
0.723
0.074
1.209
-1.025
-0.107
0.676
0.327
1.053
-0.454
1.027
-0.613
0.782
-0.040
1.232
-1.138
-0.444
0.382
0.662
0.501
0.847
0.145
1.225
-1.056
-0.195
0.630
0.386
0.980
-0.230
1.220
-1.153
-0.496
0.309
0.717
0.372
1.022
-0.349
1.136
-0.910
0.181
0.681
0.404
0.975
-0.211
1.230
-1.183
-0.590
0.158
0.788
0.178
1.192
-0.935
0.132
0.695
0.364
1.023
-0.356
1.129
-0.893
0.223
0.662
0.453
0.912
-0.028
1.272
-1.275
-0.894
-0.502
0.379
0.649
0.525
0.809
0.241
1.161
-0.816
0.416
0.513
0.756
0.354
1.052
-0.442
1.042
-0.652
0.717
0.084
1.205
-1.008
-0.062
0.692
0.311
1.072
-0.517
0.948
-0.413
1.045
-0.654
0.715
0.088
1.204
-1.003
-0.047
0.696
0.308
1.076
-0.530
0.930
-0.370
1.088
-0.767
0.503
0.415
0.909
-0.033
1.271
-1.273
-0.886
-0.480
0.412
0.619
0.588
0.702
0.487
0.878
0.066
1.257
-1.193
-0.617
0.110
0.798
0.141
1.212
-1.013
-0.073
0.689
0.314
1.068
-0.504
0.965
-0.454
1.001
-0.538
0.895
-0.283
1.156
-0.957
0.065
0.707
0.320
1.069
-0.504
0.966
-0.456
0.998
-0.532
0.904
-0.303
1.142
-0.918
0.163
0.687
0.387
0.996
-0.273
1.195
-1.080
-0.275
0.570
0.462
0.872
0.074
1.254
-1.179
-0.570
0.191
0.778
0.211
1.171
-0.857
0.323
0.597
0.598
0.678
0.537
0.800
0.265
1.142
-0.746
0.564
0.332
1.015
-0.343
1.139
-0.921
0.155
0.690
0.380
1.005
-0.301
1.175
-1.023
-0.112
0.675
0.328
1.052
-0.452
1.029
-0.619
0.772
-0.020
1.231
-1.128
-0.411
0.425
0.624
0.583
0.712
0.466
0.909
-0.018
1.272
-1.272
-0.882
-0.472
0.424
0.607
0.611
0.660
0.574
0.737
0.412
0.984
-0.231
1.221
-1.155
-0.501
0.302
0.722
0.361
1.034
-0.388
1.099
-0.807
0.417
0.514
0.755
0.357
1.048
-0.431
1.054
-0.685
0.659
0.187
1.149
-0.792
0.466
0.458
0.846
0.136
1.228
-1.070
-0.235
0.602
0.423
0.930
-0.085
1.269
-1.280
-0.913
-0.550
0.302
0.707
0.390
0.999
-0.280
1.190
-1.067
-0.236
0.602
0.422
0.932
-0.088
1.269
-1.279
-0.911
-0.545
0.310
0.702
0.404
0.982
-0.229
1.221
-1.157
-0.508
0.291
0.729
0.343
1.054
-0.451
1.031
-0.625
0.763
-0.003
1.229
-1.115
-0.373
0.471
0.578
0.674
0.538
0.797
0.272
1.136
-0.724
0.607
0.266
1.083
-0.561
0.883
-0.261
1.170
-0.993
-0.031
0.701
0.303
1.081
-0.546
0.907
-0.317
1.132
-0.889
0.234
0.657
0.466
0.893
0.023
1.267
-1.242
-0.778
-0.220
0.699
0.251
1.122
-0.686
0.678
0.151
1.172
-0.876
0.277
0.630
0.527
0.800
0.263
1.143
-0.750
0.555
0.344
1.001
-0.300
1.174
-1.020
-0.105
0.679
0.324
1.057
-0.466
1.013
-0.577
0.838
-0.155
1.217
-1.122
-0.396
0.444
0.606
0.620
0.644
0.605
0.680
0.533
0.806
0.251
1.154
-0.788
0.476
0.446
0.865
0.087
1.249
-1.157
-0.498
0.306
0.720
0.367
1.028
-0.368
1.118
-0.861
0.297
0.618
0.554
0.755
0.368
1.037
-0.394
1.094
-0.792
0.449
0.480
0.812
0.220
1.176
-0.870
0.293
0.619
0.552
0.759
0.359
1.048
-0.430
1.056
-0.690
0.650
0.202
1.138
-0.753
0.548
0.354
0.989
-0.262
1.200
-1.096
-0.320
0.528
0.514
0.789
0.284
1.124
-0.684
0.683
0.142
1.177
-0.896
0.229
0.658
0.463
0.897
0.011
1.269
-1.251
-0.811
-0.296
0.634
0.349
1.020
-0.352
1.132
-0.900
0.205
0.671
0.431
0.941
-0.111
1.265
-1.274
-0.893
-0.500
0.383
0.645
0.532
0.797
0.269
1.138
-0.731
0.592
0.289
1.061
-0.488
0.985
-0.504
0.940
-0.388
1.071
-0.723
0.590
0.295
1.055
-0.470
1.007
-0.561
0.861
-0.206
1.199
-1.074
-0.254
0.588
0.440
0.905
-0.014
1.271
-1.266
-0.864
-0.425
0.488
0.539
0.740
0.394
1.005
-0.295
1.180
-1.037
-0.151
0.657
0.350
1.025
-0.367
1.119
-0.864
0.290
0.623
0.544
0.773
0.326
1.083
-0.544
0.911
-0.326
1.125
-0.870
0.279
0.630
0.527
0.800
0.263
1.143
-0.751
0.554
0.345
0.999
-0.295
1.178
-1.032
-0.136
0.665
0.341
1.037
-0.402
1.084
-0.767
0.503
0.416
0.908
-0.029
1.271
-1.271
-0.881
-0.467
0.430
0.601
0.624
0.636
0.622
0.650
0.596
0.698
0.497
0.863
0.106
1.243
-1.131
-0.419
0.415
0.634
0.562
0.748
0.386
1.015
-0.327
1.155
-0.965
0.043
0.708
0.311
1.077
-0.530
0.930
-0.369
1.088
-0.769
0.499
0.421
0.902
-0.012
1.270
-1.263
-0.852
-0.394
0.527
0.493
0.818
0.211
1.183
-0.897
0.228
0.658
0.462
0.898
0.010
1.269
-1.252
-0.815
-0.306
0.624
0.363
1.003
-0.300
1.175
-1.022
-0.111
0.676
0.327
1.053
-0.456
1.025
-0.609
0.789
-0.054
1.233
-1.143
-0.460
0.361
0.679
0.462
0.905
-0.008
1.271
-1.265
-0.860
-0.415
0.501
0.524
0.766
0.336
1.072
-0.509
0.959
-0.441
1.016
-0.577
0.838
-0.157
1.217
-1.121
-0.393
0.448
0.602
0.628
0.629
0.634
0.626
0.642
0.610
0.672
0.551
0.776
0.323
1.087
-0.557
0.892
-0.280
1.157
-0.960
0.058
0.707
0.317
1.072
-0.513
0.953
-0.425
1.033
-0.620
0.771
-0.019
1.231
-1.127
-0.408
0.429
0.620
0.591
0.697
0.497
0.864
0.104
1.244
-1.135
-0.430
0.400
0.647
0.535
0.793
0.279
1.129
-0.700
0.653
0.194
1.143
-0.771
0.510
0.404
0.924
-0.075
1.269
-1.279
-0.908
-0.537
0.324
0.692
0.426
0.953
-0.145
1.257
-1.255
-0.826
-0.332
0.597
0.401
0.954
-0.155
1.253
-1.243
-0.789
-0.245
0.680
0.280
1.094
-0.592
0.838
-0.160
1.215
-1.116
-0.379
0.464
0.585
0.659
0.567
0.748
0.387
1.015
-0.325
1.157
-0.970
0.029
0.708
0.307
1.080
-0.541
0.915
-0.333
1.119
-0.853
0.318
0.603
0.587
0.698
0.494
0.868
0.092
1.249
-1.155
-0.492
0.315
0.713
0.382
1.010
-0.313
1.166
-0.996
-0.040
0.699
0.304
1.080
-0.542
0.913
-0.329
1.123
-0.863
0.295
0.620
0.551
0.761
0.355
1.051
-0.441
1.043
-0.657
0.709
0.098
1.199
-0.984
0.004
0.705
0.306
1.080
-0.543
0.912
-0.327
1.124
-0.867
0.286
0.626
0.537
0.784
0.302
1.108
-0.627
0.782
-0.043
1.232
-1.137
-0.442
0.386
0.659
0.507
0.838
0.169
1.211
-1.004
-0.047
0.696
0.308
1.076
-0.528
0.932
-0.375
1.083
-0.754
0.529
0.381
0.955
-0.163
1.249
-1.234
-0.759
-0.176
0.729
0.203
1.161
-0.826
0.393
0.536
0.715
0.444
0.938
-0.100
1.268
-1.280
-0.912
-0.548
0.306
0.704
0.398
0.990
-0.253
1.207
-1.117
-0.384
0.459
0.590
0.650
0.585
0.715
0.459
0.919
-0.045
1.273
-1.282
-0.919
-0.567
0.274
0.725
0.347
1.048
-0.435
1.050
-0.674
0.679
0.152
1.171
-0.875
0.281
0.627
0.533
0.790
0.285
1.123
-0.681
0.688
0.133
1.182
-0.915
0.182
0.679
0.409
0.970
-0.194
1.238
-1.205
-0.660
0.029
0.801
0.111
1.223
-1.061
-0.209
0.620
0.398
0.964
-0.181
1.243
-1.218
-0.705
-0.061
0.783
0.123
1.214
-1.026
-0.111
0.675
0.329
1.051
-0.447
1.036
-0.635
0.746
0.031
1.222
-1.082
-0.273
0.571
0.462
0.872
0.073
1.254
-1.181
-0.575
0.183
0.781
0.202
1.177
-0.879
0.272
0.633
0.521
0.809
0.240
1.162
-0.820
0.408
0.521
0.742
0.386
1.013
-0.322
1.159
-0.976
0.013
0.707
0.304
1.082
-0.549
0.903
-0.306
1.140
-0.910
0.183
0.680
0.407
0.972
-0.200
1.235
-1.197
-0.635
0.077
0.801
0.124
1.219
-1.043
-0.156
0.653
0.356
1.019
-0.345
1.138
-0.918
0.161
0.688
0.386
0.998
-0.280
1.190
-1.067
-0.236
0.602
0.422
0.932
-0.089
1.268
-1.279
-0.911
-0.545
0.311
0.701
0.405
0.981
-0.225
1.223
-1.163
-0.526
0.264
0.745
0.302
1.096
-0.590
0.842
-0.169
1.212
-1.109
-0.358
0.488
0.559
0.709
0.464
0.911
-0.023
1.273
-1.274
-0.891
-0.493
0.393
0.636
0.552
0.765
0.347
1.061
-0.473
1.006
-0.558
0.866
-0.218
1.194
-1.060
-0.214
0.618
0.401
0.960
-0.170
1.247
-1.229
-0.742
-0.140
0.750
0.170
1.184
-0.913
0.189
0.676
0.417
0.960
-0.165
1.250
-1.236
-0.765
-0.189
0.720
0.217
1.150
-0.788
0.476
0.446
0.864
0.089
1.248
-1.154
-0.491
0.316
0.713
0.384
1.008
-0.306
1.171
-1.012
-0.082
0.687
0.315
1.068
-0.501
0.968
-0.463
0.990
-0.512
0.930
-0.366
1.092
-0.779
0.478
0.447
0.864
0.089
1.248
-1.154
-0.489
0.320
0.710
0.390
1.000
-0.284
1.187
-1.058
-0.210
0.621
0.397
0.965
-0.185
1.242
-1.214
-0.690
-0.031
0.792
0.113
1.219
-1.048
-0.172
0.644
0.367
1.004
-0.302
1.173
-1.018
-0.099
0.681
0.321
1.060
-0.476
1.001
-0.546
0.883
-0.255
1.174
-1.005
-0.062
0.693
0.309
1.074
-0.524
0.939
-0.390
1.068
-0.715
0.605
0.273
1.077
-0.543
0.911
-0.325
1.126
-0.872
0.274
0.633
0.521
0.810
0.237
1.164
-0.826
0.394
0.535
0.717
0.441
0.943
-0.114
1.265
-1.274
-0.893
-0.500
0.383
0.645
0.532
0.797
0.270
1.137
-0.729
0.598
0.281
1.069
-0.515
0.949
-0.415
1.043
-0.649
0.724
0.072
1.210
-1.027
-0.115
0.673
0.331
1.049
-0.441
1.043
-0.654
0.714
0.090
1.203
-0.998
-0.035
0.699
0.306
1.079
-0.537
0.920
-0.346
1.109
-0.824
0.381
0.549
0.692
0.494
0.865
0.100
1.246
-1.143
-0.454
0.368
0.674
0.475
0.886
0.043
1.263
-1.221
-0.709
-0.071
0.780
0.127
1.212
-1.017
-0.085
0.685
0.318
1.064
-0.489
0.984
-0.503
0.941
-0.390
1.070
-0.718
0.599
0.283
1.067
-0.510
0.956
-0.432
1.026
-0.602
0.800
-0.076
1.232
-1.147
-0.473
0.343
0.693
0.430
0.949
-0.133
1.260
-1.263
-0.855
-0.401
0.518
0.504
0.800
0.256
1.148
-0.769
0.516
0.397
0.934
-0.103
1.266
-1.273
-0.889
-0.487
0.401
0.629
0.566
0.740
0.404
0.993
-0.261
1.203
-1.104
-0.346
0.501
0.545
0.735
0.407
0.988
-0.245
1.213
-1.132
-0.430
0.401
0.645
0.537
0.790
0.289
1.120
-0.671
0.707
0.100
1.198
-0.979
0.017
0.706
0.308
1.079
-0.539
0.918
-0.340
1.113
-0.837
0.353
0.574
0.645
0.590
0.706
0.480
0.890
0.035
1.265
-1.230
-0.740
-0.135
0.753
0.167
1.187
-0.922
0.165
0.685
0.392
0.990
-0.255
1.206
-1.112
-0.369
0.476
0.573
0.684
0.518
0.830
0.191
1.198
-0.951
0.094
0.702
0.337
1.052
-0.447
1.036
-0.636
0.745
0.033
1.222
-1.080
-0.267
0.576
0.455
0.883
0.046
1.262
-1.216
-0.690
-0.031
0.792
0.113
1.220
-1.048
-0.172
0.644
0.368
1.004
-0.301
1.174
-1.021
-0.106
0.678
0.325
1.056
-0.464
1.016
-0.584
0.828
-0.134
1.223
-1.135
-0.435
0.394
0.652
0.523
0.812
0.234
1.167
-0.836
0.371
0.557
0.678
0.524
0.819
0.219
1.179
-0.880
0.270
0.634
0.518
0.814
0.227
1.172
-0.855
0.328
0.593
0.606
0.664
0.564
0.754
0.372
1.032
-0.380
1.107
-0.830
0.368
0.562
0.669
0.542
0.789
0.291
1.119
-0.664
0.718
0.079
1.206
-1.014
-0.078
0.687
0.315
1.067
-0.500
0.971
-0.469
0.983
-0.494
0.954
-0.421
1.038
-0.635
0.748
0.027
1.223
-1.087
-0.287
0.558
0.477
0.849
0.135
1.229
-1.075
-0.249
0.591
0.437
0.911
-0.030
1.272
-1.274
-0.890
-0.491
0.395
0.634
0.556
0.757
0.364
1.042
-0.412
1.075
-0.743
0.550
0.353
0.990
-0.267
1.197
-1.088
-0.297
0.551
0.487
0.834
0.173
1.208
-0.993
-0.017
0.702
0.305
1.080
-0.541
0.914
-0.331
1.120
-0.857
0.309
0.610
0.572
0.724
0.437
0.950
-0.132
1.260
-1.264
-0.859
-0.411
0.506
0.518
0.775
0.314
1.095
-0.584
0.850
-0.188
1.206
-1.092
-0.306
0.541
0.498
0.815
0.219
1.177
-0.874
0.283
0.626
0.537
0.784
0.300
1.109
-0.633
0.772
-0.023
1.231
-1.128
-0.411
0.426
0.623
0.584
0.710
0.470
0.904
-0.003
1.271
-1.263
-0.852
-0.396
0.525
0.496
0.813
0.223
1.174
-0.863
0.310
0.607
0.577
0.715
0.457
0.923
-0.054
1.273
-1.284
-0.925
-0.583
0.246
0.740
0.306
1.091
-0.574
0.867
-0.224
1.190
-1.050
-0.186
0.637
0.377
0.993
-0.266
1.199
-1.091
-0.307
0.541
0.498
0.815
0.220
1.177
-0.873
0.286
0.624
0.541
0.777
0.316
1.093
-0.579
0.859
-0.207
1.198
-1.071
-0.246
0.594
0.433
0.916
-0.046
1.272
-1.279
-0.908
-0.537
0.324
0.692
0.427
0.952
-0.141
1.258
-1.257
-0.834
-0.352
0.576
0.429
0.915
-0.043
1.272
-1.278
-0.904
-0.527
0.341
0.680
0.456
0.913
-0.031
1.273
-1.277
-0.901
-0.519
0.353
0.670
0.478
0.881
0.058
1.259
-1.203
-0.649
0.049
0.802
0.114
1.222
-1.057
-0.198
0.628
0.388
0.977
-0.221
1.225
-1.167
-0.540
0.242
0.756
0.272
1.124
-0.686
0.679
0.150
1.172
-0.879
0.270
0.634
0.518
0.814
0.228
1.172
-0.854
0.331
0.590
0.612
0.653
0.586
0.716
0.459
0.920
-0.047
1.273
-1.282
-0.921
-0.571
0.267
0.729
0.336
1.061
-0.474
1.004
-0.553
0.873
-0.232
1.186
-1.040
-0.158
0.653
0.355
1.019
-0.348
1.136
-0.912
0.176
0.683
0.400
0.981
-0.228
1.222
-1.157
-0.509
0.290
0.729
0.342
1.055
-0.456
1.025
-0.609
0.788
-0.053
1.233
-1.143
-0.459
0.362
0.679
0.464
0.903
-0.001
1.271
-1.261
-0.845
-0.378
0.546
0.469
0.855
0.116
1.238
-1.110
-0.353
0.493
0.554
0.717
0.446
0.937
-0.096
1.268
-1.281
-0.916
-0.559
0.288
0.716
0.368
1.026
-0.362
1.124
-0.877
0.261
0.642
0.502
0.840
0.164
1.214
-1.015
-0.079
0.687
0.316
1.066
-0.496
0.975
-0.479
0.971
-0.463
0.991
-0.513
0.929
-0.362
1.095
-0.788
0.459
0.469
0.830
0.177
1.205
-0.979
0.019
0.706
0.309
1.078
-0.536
0.922
-0.350
1.105
-0.814
0.403
0.528
0.730
0.412
0.981
-0.224
1.224
-1.165
-0.533
0.252
0.751
0.287
1.110
-0.640
0.760
-0.000
1.228
-1.111
-0.359
0.486
0.562
0.704
0.474
0.896
0.018
1.268
-1.247
-0.796
-0.262
0.665
0.303
1.071
-0.516
0.949
-0.416
1.043
-0.647
0.726
0.068
1.211
-1.034
-0.134
0.664
0.342
1.036
-0.400
1.087
-0.774
0.488
0.435
0.882
0.042
1.262
-1.218
-0.697
-0.046
0.788
0.117
1.217
-1.038
-0.145
0.659
0.348
1.028
-0.375
1.112
-0.843
0.338
0.587
0.618
0.641
0.611
0.670
0.555
0.770
0.336
1.073
-0.511
0.956
-0.434
1.023
-0.596
0.810
-0.097
1.230
-1.146
-0.471
0.345
0.692
0.433
0.945
-0.119
1.263
-1.271
-0.881
-0.469
0.428
0.603
0.619
0.645
0.603
0.685
0.524
0.821
0.214
1.182
-0.892
0.240
0.651
0.478
0.876
0.070
1.256
-1.187
-0.595
0.149
0.791
0.170
1.197
-0.954
0.084
0.704
0.332
1.057
-0.464
1.015
-0.583
0.830
-0.138
1.222
-1.133
-0.429
0.403
0.644
0.539
0.786
0.297
1.113
-0.644
0.753
0.014
1.226
-1.099
-0.322
0.525
0.517
0.783
0.297
1.111
-0.639
0.761
-0.003
1.228
-1.114
-0.368
0.477
0.572
0.685
0.514
0.836
0.176
1.207
-0.987
-0.002
0.704
0.306
1.080
-0.542
0.913
-0.329
1.122
-0.861
0.298
0.618
0.555
0.753
0.372
1.032
-0.380
1.107
-0.830
0.368
0.562
0.669
0.542
0.789
0.291
1.118
-0.662
0.721
0.073
1.209
-1.024
-0.104
0.678
0.326
1.055
-0.460
1.020
-0.595
0.811
-0.100
1.229
-1.146
-0.470
0.347
0.691
0.436
0.941
-0.109
1.266
-1.275
-0.898
-0.511
0.366
0.660
0.500
0.848
0.145
1.225
-1.058
-0.198
0.628
0.389
0.977
-0.218
1.226
-1.170
-0.550
0.226
0.764
0.251
1.141
-0.747
0.561
0.335
1.011
-0.330
1.151
-0.952
0.075
0.706
0.324
1.065
-0.491
0.983
-0.499
0.946
-0.404
1.056
-0.681
0.667
0.173
1.158
-0.825
0.394
0.535
0.717
0.441
0.942
-0.111
1.266
-1.275
-0.898
-0.511
0.364
0.661
0.498
0.851
0.136
1.229
-1.075
-0.248
0.591
0.436
0.911
-0.032
1.272
-1.275
-0.893
-0.498
0.385
0.643
0.537
0.790
0.288
1.120
-0.671
0.706
0.101
1.197
-0.977
0.023
0.706
0.309
1.078
-0.535
0.922
-0.351
1.104
-0.811
0.410
0.521
0.743
0.384
1.017
-0.332
1.150
-0.952
0.075
0.706
0.324
1.065
-0.490
0.983
-0.500
0.945
-0.400
1.060
-0.692
0.647
0.206
1.135
-0.741
0.572
0.320
1.029
-0.386
1.101
-0.811
0.409
0.523
0.740
0.390
1.009
-0.308
1.170
-1.008
-0.072
0.690
0.311
1.071
-0.514
0.952
-0.422
1.036
-0.630
0.756
0.011
1.227
-1.103
-0.335
0.512
0.533
0.756
0.359
1.047
-0.426
1.060
-0.701
0.629
0.235
1.111
-0.659
0.726
0.064
1.212
-1.037
-0.143
0.660
0.347
1.030
-0.381
1.106
-0.827
0.375
0.555
0.681
0.518
0.829
0.193
1.197
-0.947
0.102
0.701
0.343
1.046
-0.429
1.056
-0.690
0.650
0.202
1.138
-0.753
0.548
0.353
0.990
-0.265
1.199
-1.091
-0.307
0.541
0.499
0.814
0.222
1.175
-0.867
0.299
0.614
0.562
0.743
0.396
1.003
-0.289
1.184
-1.049
-0.185
0.638
0.375
0.994
-0.271
1.196
-1.083
-0.282
0.564
0.471
0.859
0.108
1.242
-1.126
-0.401
0.437
0.612
0.606
0.669
0.555
0.769
0.339
1.070
-0.500
0.971
-0.469
0.983
-0.494
0.953
-0.419
1.040
-0.639
0.740
0.041
1.220
-1.071
-0.239
0.599
0.426
0.926
-0.072
1.270
-1.281
-0.917
-0.562
0.282
0.720
0.359
1.036
-0.393
1.094
-0.793
0.447
0.482
0.808
0.230
1.169
-0.843
0.355
0.571
0.651
0.578
0.727
0.434
0.954
-0.144
1.257
-1.256
-0.831
-0.343
0.586
0.416
0.934
-0.096
1.267
-1.277
-0.903
-0.525
0.344
0.677
0.461
0.906
-0.010
1.27201
-1.267
-0.864
-0.425
0.487
0.540
0.738
0.399
0.998
-0.275
1.194
-1.077
-0.266
0.578
0.453
0.887
0.035
1.264
-1.227
-0.728
-0.111
0.764
0.149
1.198
-0.965
0.055
0.706
0.318
1.070
-0.507
0.961
-0.445
1.012
-0.566
0.855
-0.194
1.204
-1.088
-0.295
0.552
0.485
0.836
0.168
1.211
-1.004
-0.048
0.695
0.308
1.076
-0.527
0.934
-0.379
1.079
-0.744
0.550
0.354
0.989
-0.265
1.199
-1.092
-0.308
0.539
0.500
0.811
0.228
1.170
-0.849
0.341
0.582
0.628
0.622
0.647
0.601
0.689
0.516
0.834
0.180
1.205
-0.979
0.019
0.706
0.308
1.079
-0.536
0.921
-0.349
1.106
-0.816
0.399
0.532
0.723
0.427
0.961
-0.166
1.250
-1.237
-0.766
-0.193
0.718
0.221
1.147
-0.777
0.500
0.417
0.906
-0.024
1.271
-1.269
-0.872
-0.446
0.459
0.571
0.682
0.520
0.825
0.202
1.190
-0.923
0.165
0.685
0.392
0.990
-0.256
1.206
-1.112
-0.369
0.476
0.572
0.685
0.514
0.835
0.178
1.206
-0.983
0.008
0.705
0.307
1.080
-0.540
0.916
-0.335
1.117
-0.848
0.329
0.594
0.605
0.666
0.560
0.760
0.359
1.048
-0.429
1.057
-0.692
0.647
0.206
1.135
-0.741
0.572
0.319
1.029
-0.386
1.100
-0.810
0.412
0.520
0.745
0.378
1.024
-0.353
1.132
-0.901
0.203
0.672
0.429
0.944
-0.119
1.263
-1.270
-0.880
-0.464
0.434
0.597
0.632
0.620
0.651
0.593
0.703
0.486
0.880
0.060
1.259
-1.201
-0.642
0.062
0.802
0.118
1.221
-1.051
-0.181
0.639
0.375
0.995
-0.273
1.194
-1.077
-0.267
0.577
0.454
0.885
0.039
1.263
-1.223
-0.715
-0.084
0.776
0.133
1.208
-1.003
-0.047
0.696
0.308
1.076
-0.529
0.931
-0.372
1.085
-0.760
0.516
0.399
0.933
-0.098
1.266
-1.274
-0.894
-0.501
0.381
0.647
0.529
0.803
0.257
1.148
-0.769
0.516
0.397
0.935
-0.104
1.265
-1.272
-0.887
-0.483
0.408
0.622
0.580
0.716
0.456
0.924
-0.057
1.272
-1.284
-0.927
-0.587
0.239
0.744
0.298
1.099
-0.602
0.823
-0.128
1.224
-1.135
-0.438
0.391
0.654
0.518
0.821
0.212
1.184
-0.898
0.227
0.659
0.461
0.900
0.004
1.270
-1.257
-0.830
-0.341
0.588
0.413
0.937
-0.105
1.266
-1.274
-0.893
-0.498
0.385
0.643
0.537
0.788
0.291
1.118
-0.662
0.721
0.073
1.209
-1.023
-0.104
0.678
0.326
1.055
-0.460
1.020
-0.594
0.812
-0.102
1.229
-1.146
-0.469
0.348
0.689
0.439
0.937
-0.098
1.268
-1.279
-0.911
-0.547
0.308
0.703
0.401
0.986
-0.240
1.215
-1.139
-0.451
0.374
0.669
0.485
0.871
0.084
1.251
-1.167
-0.532
0.254
0.750
0.288
1.109
-0.636
0.767
-0.014
1.230
-1.122
-0.393
0.448
0.602
0.627
0.630
0.633
0.628
0.638
0.619
0.655
0.585
0.717
0.456
0.924
-0.057
1.272
-1.284
-0.927
-0.587
0.239
0.744
0.298
1.099
-0.602
0.823
-0.128
1.224
-1.135
-0.438
0.391
0.655
0.517
0.822
0.210
1.185
-0.901
0.218
0.663
0.450
0.916
-0.039
1.273
-1.279
-0.909
-0.539
0.320
0.695
0.420
0.961
-0.167
1.249
-1.235
-0.762
-0.182
0.725
0.210
1.156
-0.808
0.433
0.495
0.786
0.283
1.123
-0.682
0.686
0.137
1.179
-0.906
0.205
0.670
0.434
0.938
-0.100
1.267
-1.278
-0.907
-0.534
0.329
0.688
0.435
0.941
-0.110
1.265
-1.275
-0.896
-0.506
0.372
0.654
0.512
0.829
0.192
1.197
-0.947
0.103
0.701
0.343
1.046
-0.429
1.056
-0.691
0.649
0.204
1.137
-0.747
0.559
0.338
1.008
-0.320
1.159
-0.977
0.012
0.707
0.304
1.082
-0.549
0.903
-0.306
1.140
-0.911
0.179
0.682
0.403
0.977
-0.215
1.228
-1.177
-0.571
0.191
0.778
0.211
1.171
-0.857
0.322
0.597
0.597
0.680
0.531
0.809
0.242
1.160
-0.813
0.424
0.505
0.770
0.320
1.087
-0.559
0.889
-0.273
1.162
-0.972
0.025
0.707
0.307
1.080
-0.542
0.913
-0.328
1.123
-0.863
0.293
0.620
0.549
0.764
0.348
1.060
-0.469
1.010
-0.569
0.850
-0.181
1.209
-1.100
-0.332
0.515
0.529
0.764
0.342
1.065
-0.485
0.990
-0.519
0.921
-0.342
1.112
-0.835
0.359
0.570
0.653
0.574
0.735
0.415
0.980
-0.220
1.226
-1.172
-0.554
0.219
0.767
0.243
1.148
-0.771
0.512
0.402
0.928
-0.084
1.268
-1.278
-0.904
-0.528
0.338
0.682
0.451
0.920
-0.048
1.273
-1.282
-0.918
-0.565
0.277
0.723
0.352
1.044
-0.420
1.066
-0.718
0.598
0.284
1.067
-0.507
0.959
-0.441
1.016
-0.576
0.839
-0.160
1.216
-1.119
-0.387
0.455
0.595
0.641
0.603
0.684
0.526
0.818
0.220
1.178
-0.876
0.279
0.628
0.532
0.792
0.280
1.128
-0.697
0.659
0.183
1.151
-0.800
0.450
0.477
0.816
0.210
1.183
-0.897
0.228
0.658
0.462
0.898
0.009
1.269
-1.253
-0.818
-0.313
0.618
0.372
0.992
-0.265
1.199
-1.093
-0.313
0.535
0.505
0.803
0.249
1.154
-0.790
0.472
0.450
0.858
0.105
1.242
-1.127
-0.406
0.431
0.618
0.594
0.691
0.511
0.842
0.160
1.217
-1.025
-0.107
0.676
0.327
1.053
-0.453
1.028
-0.615
0.778
-0.033
1.232
-1.135
-0.433
0.397
0.649
0.529
0.804
0.254
1.151
-0.777
0.500
0.417
0.907
-0.027
1.271
-1.270
-0.877
-0.457
0.445
0.586
0.653
0.580
0.725
0.438
0.949
-0.131
1.261
-1.265
-0.863
-0.421
0.493
0.534
0.749
0.375
1.027
-0.365
1.122
-0.871
0.275
0.633
0.521
0.810
0.238
1.163
-0.823
0.401
0.528
0.730
0.413
0.980
-0.221
1.226
-1.170
-0.548
0.228
0.763
0.254
1.139
-0.739
0.578
0.311
1.038
-0.415
1.071
-0.729
0.577
0.315
1.034
-0.404
1.082
-0.761
0.514
0.402
0.928
-0.085
1.268
-1.277
-0.904
-0.527
0.340
0.680
0.454
0.915
-0.036
1.273
-1.279
-0.907
-0.535
0.326
0.690
0.431
0.947
-0.126
1.262
-1.267
-0.869
-0.437
0.471
0.558
0.706
0.469
0.903
-0.001
1.271
-1.262
-0.848
-0.385
0.538
0.479
0.840
0.156
1.218
-1.029
-0.116
0.672
0.332
1.047
-0.436
1.048
-0.669
0.688
0.137
1.180
-0.909
0.198
0.672
0.427
0.947
-0.127
1.261
-1.266
-0.865
-0.428
0.484
0.544
0.732
0.414
0.980
-0.220
1.226
-1.171
-0.551
0.224
0.765
0.249
1.143
-0.753
0.549
0.353
0.990
-0.267
1.197
-1.087
-0.294
0.553
0.484
0.838
0.162
1.215
-1.017
-0.083
0.685
0.318
1.064
-0.491
0.982
-0.497
0.948
-0.408
1.052
-0.670
0.686
0.140
1.178
-0.902
0.214
0.665
0.444
0.923
-0.059
1.272
-1.283
-0.923
-0.576
0.258
0.734
0.324
1.073
-0.516
0.950
-0.417
1.041
-0.642
0.735
0.051
1.217
-1.057
-0.200
0.627
0.390
0.975
-0.214
1.228
-1.177
-0.570
0.192
0.778
0.211
1.171
-0.856
0.325
0.595
0.602
0.672
0.549
0.779
0.314
1.096
-0.587
0.847
-0.180
1.209
-1.100
-0.330
0.518
0.526
0.768
0.331
1.077
-0.524
0.938
-0.390
1.069
-0.717
0.602
0.278
1.072
-0.525
0.935
-0.382
1.076
-0.736
0.564
0.334
1.013
-0.335
1.146
-0.940
0.107
0.702
0.342
1.047
-0.432
1.053
-0.682
0.665
0.177
1.155
-0.816
0.415
0.514
0.754
0.359
1.046
-0.424
1.062
-0.706
0.620
0.250
1.099
-0.615
0.800
-0.081
1.231
-1.145
-0.467
0.350
0.688
0.443
0.932
-0.083
1.270
-1.283
-0.923
-0.576
0.258
0.734
0.323
1.074
-0.517
0.948
-0.412
1.046
-0.656
0.711
0.096
1.200
-0.988
-0.006
0.704
0.305
1.081
-0.544
0.910
-0.323
1.127
-0.874
0.268
0.637
0.512
0.825
0.202
1.190
-0.924
0.163
0.686
0.390
0.993
-0.262
1.202
-1.100
-0.334
0.514
0.530
0.761
0.347
1.059
-0.467
1.012
-0.575
0.841
-0.163
1.215
-1.116
-0.380
0.462
0.586
0.657
0.571
0.741
0.404
0.994
-0.263
1.202
-1.101
-0.335
0.512
0.532
0.758
0.355
1.051
-0.438
1.046
-0.663
0.698
0.120
1.189
-0.944
0.109
0.700
0.347
1.042
-0.416
1.071
-0.730
0.576
0.317
1.032
-0.395
1.091
-0.784
0.466
0.461
0.842
0.146
1.223
-1.050
-0.177
0.641
0.371
0.999
-0.287
1.185
-1.051
-0.192
0.633
0.381
0.986
-0.247
1.210
-1.125
-0.409
0.429
0.620
0.590
0.698
0.494
0.868
0.094
1.248
-1.152
-0.485
0.325
0.706
0.399
0.989
-0.249
1.210
-1.124
-0.406
0.432
0.617
0.597
0.685
0.522
0.824
0.205
1.188
-0.915
0.184
0.678
0.411
0.967
-0.186
1.242
-1.215
-0.693
-0.036
0.790
0.115
1.219
-1.045
-0.163
0.649
0.361
1.013
-0.327
1.154
-0.963
0.049
0.708
0.313
1.075
-0.524
0.938
-0.389
1.069
-0.718
0.599
0.282
1.068
-0.513
0.952
-0.422
1.036
-0.630
0.755
0.013
1.226
-1.101
-0.329
0.518
0.525
0.769
0.330
1.079
-0.530
0.930
-0.370
1.087
-0.766
0.505
0.413
0.912
-0.041
1.271
-1.275
-0.895
-0.504
0.376
0.651
0.520
0.816
0.223
1.176
-0.868
0.298
0.615
0.560
0.745
0.390
1.010
-0.312
1.166
-0.999
-0.046
0.697
0.305
1.079
-0.538
0.919
-0.343
1.111
-0.830
0.368
0.561
0.670
0.540
0.792
0.283
1.125
-0.688
0.674
0.157
1.168
-0.861
0.312
0.606
0.580
0.710
0.468
0.907
-0.011
1.272
-1.268
-0.870
-0.441
0.467
0.563
0.697
0.488
0.875
0.074
1.255
-1.182
-0.579
0.175
0.783
0.194
1.182
-0.899
0.224
0.660
0.457
0.906
-0.012
1.272
-1.267
-0.867
-0.432
0.479
0.549
0.721
0.436
0.950
-0.132
1.261
-1.264
-0.860
-0.415
0.501
0.524
0.766
0.336
1.072
-0.508
0.961
-0.445
1.012
-0.566
0.855
-0.193
1.204
-1.088
-0.296
0.551
0.486
0.835
0.171
1.209
-0.997
-0.028
0.700
0.306
1.079
-0.538
0.918
-0.341
1.112
-0.834
0.360
0.569
0.655
0.570
0.741
0.402
0.997
-0.270
1.197
-1.087
-0.294
0.553
0.483
0.839
0.159
1.216
-1.023
-0.100
0.679
0.324
1.057
-0.466
1.013
-0.577
0.837
-0.155
1.218
-1.122
-0.398
0.441
0.608
0.615
0.653
0.587
0.713
0.464
0.912
-0.025
1.273
-1.275
-0.894
-0.503
0.378
0.649
0.524
0.811
0.236
1.165
-0.830
0.386
0.543
0.704
0.470
0.902
0.002
1.271
-1.260
-0.841
-0.368
0.559
0.453
0.881
0.050
1.261
-1.210
-0.671
0.007
0.799
0.109
1.223
-1.061
-0.210
0.620
0.399
0.964
-0.180
1.244
-1.219
-0.707
-0.066
0.782
0.125
1.213
-1.021
-0.097
0.680
0.323
1.058
-0.471
1.006
-0.560
0.864
-0.212
1.196
-1.067
-0.234
0.603
0.421
0.933
-0.093
1.268
-1.278
-0.907
-0.535
0.327
0.690
0.432
0.945
-0.122
1.263
-1.269
-0.877
-0.457
0.444
0.587
0.651
0.582
0.721
0.447
0.937
-0.095
1.268
-1.281
-0.917
-0.562
0.283
0.719
0.361
1.033
-0.386
1.102
-0.814
0.402
0.530
0.728
0.418
0.974
-0.203
1.234
-1.194
-0.627
0.092
0.800
0.131
1.216
-1.031
-0.122
0.670
0.335
1.044
-0.425
1.061
-0.703
0.627
0.239
1.108
-0.649
0.744
0.031
1.222
-1.080
-0.267
0.576
0.456
0.882
0.047
1.262
-1.214
-0.685
-0.022
0.794
0.111
1.221
-1.053
-0.186
0.636
0.378
0.990
-0.259
1.203
-1.103
-0.344
0.504
0.542
0.740
0.396
1.002
-0.287
1.185
-1.052
-0.195
0.631
0.384
0.983
-0.238
1.216
-1.141
-0.458
0.364
0.677
0.468
0.896
0.016
1.268
-1.248
-0.799
-0.268
0.660
0.310
1.063
-0.489
0.984
-0.503
0.942
-0.392
1.068
-0.713
0.609
0.267
1.082
-0.560
0.886
-0.266
1.167
-0.985
-0.008
0.704
0.303
1.083
-0.551
0.900
-0.299
1.145
-0.924
0.147
0.692
0.373
1.013
-0.325
1.156
-0.968
0.035
0.708
0.309
1.079
