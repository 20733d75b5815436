-1.042809
0.179837
0.542331
0.390327
0.752906
0.036462
1.222079
-1.325973
0.534621
-0.027718
1.209162
-1.283998
0.606
-0.13288
1.291815
-1.560023
0.01569
0.564585
0.351011
0.858652
-0.159558
1.387549
-1.853161
-0.792972
0.379846
0.427914
0.712293
0.218958
1.088326
-0.760798
1.290358
-1.659047
-0.283446
0.670618
0.115727
1.191416
-1.060294
0.951882
-0.737046
1.26832
-1.534332
0.012931
0.619614
0.333793
0.965375
-0.322865
1.469816
-2.050708
-1.5137
-0.950501
0.285269
0.571076
0.532355
0.686718
0.399948
0.927604
-0.161974
1.456193
-1.89221
-1.015953
0.06899
0.772607
0.115324
1.278969
-1.188927
0.722538
-0.144462
1.403012
-1.64897
-0.323751
0.704778
0.167984
1.233689
-0.988751
1.032573
-0.761648
1.256385
-1.31655
0.436228
0.343115
0.99164
-0.231588
1.512086
-1.969346
-1.349668
-0.618424
0.667857
0.204658
1.224101
-0.870575
1.178931
-1.052392
0.895048
-0.370042
1.474118
-1.81101
-0.872797
0.259903
0.732078
0.388673
1.076151
-0.347423
1.5392
-1.987021
-1.479862
-0.982046
0.19367
0.777924
0.310744
1.200905
-0.670684
1.383224
-1.507575
-0.063325
0.773025
0.268408
1.257516
-0.813767
1.239805
-1.076985
0.832638
-0.13441
1.498654
-1.670315
-0.518558
0.642501
0.406662
1.096338
-0.275648
1.578563
-1.952242
-1.447231
-0.955055
0.214547
0.823369
0.323249
1.263847
-0.719203
1.340541
-1.250493
0.483206
0.468929
1.010214
0.020295
1.54224
-1.652253
-0.518876
0.647667
0.466997
1.080388
-0.121893
1.602341
-1.865848
-1.218133
-0.435813
0.832993
0.184462
1.42538
-1.146879
0.691811
0.243221
1.348346
-0.871043
1.148612
-0.63644
1.380962
-1.21398
0.521656
0.501861
1.05087
0.044301
1.583903
-1.639391
-0.551626
0.621684
0.579292
0.995914
0.223071
1.486688
-1.2225
0.508178
0.551071
1.017297
0.189874
1.525264
-1.326879
0.260439
0.780186
0.602995
1.04656
0.166149
1.559407
-1.410009
0.040092
0.877859
0.377704
1.36114
-0.697366
1.357626
-0.999902
0.888889
0.065342
1.570798
-1.419015
-0.009717
0.898824
0.360611
1.40687
-0.784456
1.246002
-0.662475
1.356498
-0.923642
1.006022
-0.10647
1.639108
-1.631605
-0.652728
0.500243
0.82755
0.69639
1.015726
0.389099
1.45048
-0.828321
1.176119
-0.425602
1.560873
-1.400129
-0.028665
0.932514
0.377554
1.454568
-0.799348
1.212059
-0.468581
1.535314
-1.283678
0.246723
0.895971
0.562242
1.274486
-0.190938
1.721015
-1.786546
-1.249146
-0.68271
0.555355
0.826656
0.809461
0.923233
0.717484
1.103875
0.320486
1.592684
-1.137472
0.574058
0.69074
1.055168
0.443315
1.492423
-0.755069
1.26015
-0.456537
1.553242
-1.192563
0.411047
0.860777
0.768742
1.05766
0.503024
1.46036
-0.587479
1.469451
-0.931667
0.932738
0.263322
1.614597
-1.104787
0.60669
0.719684
1.088863
0.46694
1.530361
-0.748606
1.255637
-0.344488
1.641571
-1.322071
0.046228
1.012093
0.456855
1.535037
-0.720982
1.289693
-0.383083
1.619354
-1.214902
0.299482
0.987373
0.612496
1.392785
-0.222493
1.763488
-1.608631
-0.841513
0.129156
1.166856
0.218671
1.750714
-1.399176
-0.203502
0.938111
0.596021
1.42761
-0.263162
1.750635
-1.505082
-0.550894
0.592194
0.99907
0.750675
1.277738
0.206728
1.8073
-1.515274
-0.593359
0.52681
1.067811
0.626479
1.471568
-0.301914
1.734871
-1.376963
-0.211835
0.943717
0.65868
1.41536
-0.106574
1.836702
-1.628214
-1.017785
-0.300542
0.987635
0.581286
1.528443
-0.406082
1.652102
-1.062991
0.563466
0.940837
0.944054
1.055047
0.861023
1.227351
0.48697
1.703303
-0.9105
0.901179
0.590906
1.526368
-0.326241
1.724233
-1.190387
0.2268
1.112896
0.579437
1.615526
-0.555461
1.480168
-0.500497
1.512082
-0.562321
1.4356
-0.366018
1.65322
-0.913213
0.844405
0.729922
1.407174
0.121015
1.914842
-1.599034
-1.049709
-0.459684
0.794438
0.954855
1.102592
0.895262
1.292795
0.487475
1.787614
-0.999514
0.656597
0.968346
1.064171
0.997572
1.144865
0.861596
1.382003
0.307986
1.91081
-1.415978
-0.501338
0.613796
1.18109
0.703228
1.605055
-0.294269
1.762474
-1.058771
0.461767
1.133563
0.77515
1.528269
-0.027188
1.932235
-1.507517
-0.854504
-0.058801
1.202689
0.512233
1.799958
-0.86908
0.892112
0.807806
1.44732
0.244873
1.971105
-1.495264
-0.84463
-0.057098
1.208972
0.543408
1.803505
-0.808635
0.999568
0.703045
1.62097
-0.193296
1.851232
-1.152399
0.156707
1.199425
0.665485
1.730072
-0.488503
1.53394
-0.273954
1.7449
-0.795294
0.981978
0.778209
1.573871
0.027282
1.983451
-1.452032
-0.790684
0.019442
1.271623
0.537732
1.872579
-0.891773
0.781314
1.034222
1.210331
0.984755
1.419133
0.535716
1.931234
-1.043565
0.399865
1.250114
0.74198
1.738318
-0.347787
1.703864
-0.564705
1.367216
0.231399
1.993319
-1.285937
-0.323498
0.821924
1.208613
0.989643
1.46553
0.505517
1.989419
-1.146186
0.077287
1.201946
0.802163
1.707691
-0.150036
1.901722
-1.013895
0.401928
1.29039
0.755791
1.793785
-0.381193
1.653467
-0.313158
1.701093
-0.41448
1.573423
-0.095957
1.906147
-0.944077
0.553087
1.280587
0.866253
1.7108
-0.045856
1.986833
-1.155899
-0.034135
1.135483
0.969779
1.562723
0.405841
2.090175
-1.337069
-0.608243
0.305075
1.444835
0.507129
2.039643
-1.097744
0.115355
1.246663
0.866522
1.7472
-0.054358
1.988203
-1.055862
0.200927
1.296762
0.82357
1.819882
-0.242759
1.811306
-0.527889
1.370532
0.482182
2.047243
-1.032696
0.253219
1.324944
0.823865
1.851686
-0.283047
1.760028
-0.341874
1.647607
-0.050921
1.956481
-0.837084
0.719253
1.302174
1.044111
1.628225
0.443765
2.151012
-1.303609
-0.628017
0.202145
1.438815
0.649045
2.042338
-0.836815
0.714422
1.328515
1.038171
1.678239
0.371635
2.178253
-1.348317
-0.825584
-0.293886
0.915641
1.347212
1.09447
1.634245
0.536923
2.163381
-1.195313
-0.33774
0.730312
1.498225
0.764213
2.031115
-0.649277
1.105068
1.051057
1.649686
0.536464
2.182573
-1.195462
-0.374164
0.657068
1.544099
0.688243
2.10863
-0.863076
0.580385
1.430129
0.922105
1.918205
-0.167416
1.884302
-0.385854
1.545374
0.415083
2.173163
-1.104294
-0.138312
1.008831
1.382713
1.18261
1.625353
0.736746
2.139112
-0.848065
0.57964
1.458251
0.934117
1.956691
-0.185062
1.857057
-0.224962
1.769368
0.006982
2.022996
-0.634628
1.0491
1.232673
1.501124
1.087444
1.83656
0.258682
2.228271
-1.192313
-0.506929
0.343664
1.561824
0.724181
2.165364
-0.804758
0.637542
1.48907
0.97978
1.977883
-0.112031
1.939088
-0.317023
1.620244
0.44112
2.232222
-1.056769
-0.115122
1.019187
1.480866
1.152541
1.815031
0.446727
2.297239
-1.238174
-0.741222
-0.267922
0.879972
1.569812
0.96544
2.059524
-0.258028
1.730134
0.281746
2.217016
-0.948608
0.156643
1.329144
1.216751
1.734289
0.743061
2.263866
-0.9315
0.200793
1.367606
1.190095
1.799079
0.606558
2.322395
-1.137839
-0.47405
0.336244
1.5882
0.85279
2.189279
-0.578334
1.09153
1.355461
1.516431
1.321106
1.70228
0.933079
2.187237
-0.505527
1.240079
1.223156
1.771379
0.767588
2.304314
-0.914283
0.180998
1.353845
1.287642
1.738664
0.891799
2.247756
-0.647295
0.891974
1.536971
1.212249
1.910325
0.476349
2.369622
-1.151886
-0.637106
-0.121665
1.072287
1.578087
1.219308
1.937037
0.448037
2.373128
-1.121912
-0.563649
0.048021
1.314117
1.374177
1.670539
1.159909
2.056385
0.146795
2.204603
-0.594247
0.949628
1.563463
1.269068
1.915132
0.595124
2.411677
-1.118258
-0.603941
-0.091127
1.100293
1.61755
1.242681
1.986621
0.439495
2.394783
-1.054435
-0.417741
0.34876
1.624794
1.031327
2.208819
-0.229542
1.696775
0.728033
2.363951
-0.805723
0.344542
1.506109
1.274213
1.958497
0.598555
2.444553
-1.086586
-0.580543
-0.086148
1.085904
1.684991
1.19786
2.118681
0.17928
2.238478
-0.475811
1.151266
1.526625
1.532529
1.638415
1.45448
1.80278
1.100728
2.265804
-0.239008
1.650821
0.920267
2.336731
-0.500347
1.09163
1.595708
1.437635
1.847004
1.039497
2.343847
-0.450772
1.197675
1.534376
1.596347
1.59562
1.618756
1.580827
1.657597
1.512018
1.788532
1.237038
2.187723
0.153882
2.211948
-0.232823
1.605102
1.089319
2.27084
-0.110589
1.843659
0.66892
2.458104
-0.827057
0.121065
1.259085
1.697129
1.403043
2.008132
0.766368
2.521845
-0.976284
-0.389821
0.27685
1.562387
1.370594
2.029407
0.737223
2.534406
-0.9843
-0.444759
0.124084
1.36402
1.623508
1.623871
1.704303
1.564364
1.832336
1.299005
2.222493
0.249452
2.309684
-0.31589
1.389616
1.488743
1.8739
1.217442
2.329214
-0.055434
1.903048
0.705469
2.509488
-0.777569
0.164835
1.299694
1.758096
1.434515
2.089111
0.738248
2.576678
-0.958405
-0.458363
0.021924
1.178068
1.838184
1.271199
2.311321
0.110289
2.138769
0.259679
2.279686
-0.079659
1.811482
0.976725
2.492793
-0.513679
0.873697
1.817262
1.269155
2.334338
0.104687
2.124043
0.354122
2.370225
-0.259255
1.448403
1.54157
1.935175
1.26097
2.397211
-0.040443
1.889879
0.898344
2.553015
-0.637653
0.478902
1.649198
1.513072
2.064033
0.999512
2.596101
-0.717457
0.219792
1.349854
1.835143
1.4727
2.191417
0.69861
2.62577
-0.866969
-0.304824
0.315074
1.585112
1.606978
1.959473
1.331272
2.400299
0.10739
2.106436
0.558139
2.529351
-0.513888
0.755576
1.840347
1.35081
2.366182
0.260247
2.308449
0.109955
2.069762
0.692398
2.595846
-0.637212
0.372232
1.537236
1.747762
1.790914
1.782959
1.813147
1.760461
1.864988
1.664387
2.03995
1.279318
2.52214
-0.147204
1.61884
1.516295
2.180518
0.924067
2.694771
-0.80619
-0.228031
0.422074
1.703537
1.586097
2.140085
1.078654
2.67257
-0.636563
0.308302
1.442903
1.900465
1.577917
2.230762
0.883756
2.71947
-0.815332
-0.3142
0.168576
1.327602
1.977039
1.423742
2.443806
0.28643
2.32575
0.292864
2.297389
0.380764
2.400474
0.129758
2.06347
0.918668
2.686815
-0.594987
0.362284
1.505104
1.910467
1.664077
2.18764
1.12424
2.717209
-0.594319
0.346857
1.479272
1.950354
1.608304
2.293512
0.874952
2.758436
-0.769263
-0.264282
0.228431
1.398588
2.005196
1.50802
2.444149
0.470954
2.530772
-0.088726
1.621879
1.701111
2.113778
1.399225
2.590008
0.035518
1.891345
1.35492
2.562491
0.129052
2.055307
1.083262
2.721867
-0.451012
0.694175
1.857393
1.639312
2.304637
0.98699
2.802914
-0.723579
-0.202583
0.325388
1.531473
1.980118
1.702748
2.284651
1.095237
2.806489
-0.652772
0.013669
0.828429
2.077193
1.328994
2.679063
-0.115558
1.527079
1.880751
1.919598
1.963407
1.900969
2.026312
1.784589
2.232743
1.316041
2.750191
-0.297068
1.051667
2.051634
1.505197
2.578137
0.336985
2.352523
0.625836
2.637031
-0.087922
1.535449
1.92447
1.912388
2.052409
1.800759
2.268579
1.309812
2.79151
-0.341064
0.886957
2.008471
1.599894
2.516467
0.633777
2.688449
-0.165739
1.319481
2.072092
1.633986
2.51675
0.676249
2.725827
-0.236791
1.122919
2.100383
1.544457
2.62553
0.364318
2.373159
0.719842
2.718405
-0.152589
1.322181
2.098398
1.640071
2.555327
0.643878
2.701368
-0.084899
1.471959
2.051946
1.797031
2.375663
1.203139
2.899836
-0.543803
0.153534
1.018978
2.221312
1.351968
2.82368
-0.202865
1.166295
2.137601
1.587397
2.660118
0.41662
2.431476
0.712751
2.722836
-0.018937
1.588529
2.026651
1.949741
2.210819
1.713716
2.584052
0.730887
2.782636
-0.157534
1.229129
2.166069
1.614212
2.683038
0.444731
2.461372
0.722876
2.735598
0.036065
1.682872
1.995827
2.086326
2.029261
2.158637
1.911337
2.369531
1.431147
2.890013
-0.202143
1.084323
2.156283
1.656861
2.682594
0.552496
2.596468
0.478819
2.464148
0.816847
2.814394
-0.077133
1.374644
2.197534
1.702708
2.67626
0.638448
2.695356
0.272663
2.124308
1.530621
2.800118
0.239635
2.083439
1.605465
2.745241
0.45255
2.446602
0.932791
2.892671
-0.197972
1.009519
2.142903
1.761539
2.644284
0.838299
2.881716
-0.152684
1.116726
2.201043
1.709832
2.727276
0.616714
2.664156
0.481054
2.446265
1.016701
2.943759
-0.246886
0.822795
1.997388
1.998866
2.351965
1.714521
2.795969
0.475516
2.463503
1.019176
2.952788
-0.216837
0.882837
2.05605
1.960958
2.453804
1.5164
2.978136
-0.115386
1.168807
2.243
1.746256
2.768955
0.645781
2.691039
0.550022
2.528699
0.958287
2.93618
-0.083074
1.2166
2.27054
1.746127
2.800586
0.605384
2.634423
0.742901
2.762592
0.43629
2.344336
1.393356
3.012996
-0.139641
1.0377
2.188425
1.886949
2.665146
1.094671
3.061483
-0.357759
0.330558
1.185862
2.399268
1.551403
3.002535
0.013886
1.432643
2.326038
1.794473
2.829403
0.661676
2.69806
0.706153
2.717245
0.676185
2.680897
0.77488
2.795086
0.495696
2.416549
1.371705
3.067158
-0.166626
0.878361
2.050063
2.144087
2.360645
2.007224
2.653628
1.303527
3.141029
-0.39527
0.102634
0.577898
1.728147
2.409633
1.815658
2.894858
0.609296
2.610186
1.04107
3.018561
0.005885
1.314083
2.358477
1.826541
2.888876
0.675413
2.699358
0.873051
2.892707
0.397622
2.206689
1.847904
2.841456
0.860714
2.918626
0.345314
2.09313
2.01901
2.641725
1.474848
3.170086
-0.2657
0.445907
1.33359
2.509268
1.602099
3.108603
0.018865
1.301028
2.376894
1.881661
2.902724
0.783332
2.829268
0.675553
2.650369
1.122144
3.086806
0.007601
1.22995
2.353428
1.941842
2.862798
0.970512
3.026108
0.196286
1.707837
2.400991
2.02032
2.810025
1.173984
3.168244
-0.176253
0.636404
1.662363
2.565781
1.696218
3.1332
0.132575
1.538936
2.453389
1.913675
2.962924
0.765565
2.794394
0.907511
2.927339
0.588647
2.490496
1.583052
3.165125
0.061497
1.312953
2.416048
1.963126
2.934445
0.927999
2.986358
0.473537
2.266049
1.986668
2.880065
1.118291
3.151929
0.036776
1.197759
2.355045
2.080764
2.822993
1.333496
3.25959
-0.229248
0.340388
0.975905
2.252425
2.20227
2.659656
1.807909
3.170294
0.263102
1.788258
2.467093
2.106058
2.864485
1.29766
3.262441
-0.165794
0.506867
1.336361
2.573749
1.786739
3.177184
0.303508
1.860954
2.459223
2.187117
2.796111
1.557537
3.310755
-0.184892
0.406637
1.083417
2.370674
2.134315
2.854861
1.425649
3.316944
-0.201092
0.320685
0.851947
2.060982
2.49495
2.238736
2.784477
1.674145
3.313113
-0.062243
0.764937
1.802454
2.670885
1.831898
3.231748
0.296712
1.785556
2.545137
2.1057
2.991692
1.144537
3.195103
0.248195
1.626912
2.576233
2.022009
3.096021
0.847528
2.860798
1.159925
3.167289
0.388647
1.960147
2.502159
2.29339
2.791876
1.793248
3.319632
0.112503
1.226566
2.397131
2.273242
2.806755
1.780465
3.338194
0.083279
1.119897
2.289622
2.418035
2.583391
2.333838
2.804398
1.841273
3.327875
0.186832
1.402315
2.532259
2.148531
3.033726
1.22194
3.266447
0.244741
