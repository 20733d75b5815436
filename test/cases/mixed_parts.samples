1.403563
-2.131547
-1.615289
-1.098782
0.098287
0.606542
0.244917
0.967205
-0.532188
1.401611
-2.1002
-1.534012
-0.907075
0.368933
0.365792
0.755553
0.048262
1.226635
-1.303788
0.579453
-0.082637
1.264568
-1.446139
0.285784
0.33912
0.791769
-0.006855
1.29326
-1.489231
0.18439
0.454107
0.608457
0.426195
0.783777
0.064379
1.25326
-1.302937
0.56275
-4.4e-05
1.238757
-1.258813
0.63866
-0.115004
1.326145
-1.556102
-0.000418
0.614041
0.323827
0.963559
-0.342622
1.465808
-2.0701
-1.542804
-1.002602
0.216692
0.616727
0.410442
0.869242
-0.052971
1.389215
-1.673672
-0.329884
0.684238
0.139291
1.213038
-1.029009
0.994211
-0.759277
1.260387
-1.426264
0.244145
0.493174
0.672358
0.439593
0.886029
-0.023874
1.403334
-1.632624
-0.252512
0.711824
0.160559
1.233625
-1.011834
1.01044
-0.731687
1.286617
-1.424851
0.223268
0.548274
0.623481
0.596024
0.669296
0.532916
0.792548
0.275797
1.17402
-0.742768
1.321102
-1.483305
0.067994
0.675691
0.389184
1.021799
-0.269027
1.5277
-2.002926
-1.463264
-0.89587
0.345408
0.619254
0.598977
0.718291
0.501051
0.907348
0.080851
1.407783
-1.434451
0.177888
0.640795
0.536698
0.848389
0.246164
1.273289
-0.929993
1.106377
-0.801262
1.223817
-1.081299
0.845755
-0.207353
1.496773
-1.750141
-0.708003
0.466117
0.580012
0.767677
0.47277
1.02081
-0.112061
1.54895
-1.859779
-1.073213
-0.082234
0.918915
-0.017664
1.500181
-1.633512
-0.39565
0.724277
0.30141
1.236638
-0.688241
1.375302
-1.39333
0.194192
0.703662
0.53595
0.961612
0.118845
1.46736
-1.416609
0.149829
0.739192
0.478639
1.067804
-0.127757
1.590853
-1.880668
-1.216164
-0.40553
0.851264
0.118955
1.453384
-1.310945
0.375185
0.600032
0.815893
0.510114
1.081836
-0.101716
1.605473
-1.856114
-1.171478
-0.327138
0.902498
0.080836
1.507725
-1.436799
0.052344
0.821866
0.373905
1.273613
-0.603853
1.455845
-1.440466
0.011631
0.843072
0.341696
1.325667
-0.735017
1.326329
-1.051585
0.835491
0.055894
1.52085
-1.404341
0.101203
0.834377
0.419057
1.266082
-0.496002
1.542547
-1.609602
-0.484543
0.688334
0.521524
1.116648
-0.045184
1.645169
-1.793781
-1.065573
-0.153527
0.995128
0.058047
1.592044
-1.549408
-0.324866
0.804388
0.406638
1.310434
-0.543389
1.512967
-1.434428
-0.041596
0.894425
0.341599
1.411707
-0.830019
1.193529
-0.562863
1.457125
-1.223066
0.453032
0.681978
0.888842
0.600388
1.142681
0.02385
1.671669
-1.720228
-0.902314
0.12552
1.032907
0.158981
1.601914
-1.411072
-0.004971
0.918935
0.375179
1.431499
-0.781033
1.251283
-0.610988
1.415043
-1.010733
0.852534
0.223741
1.533198
-1.106704
0.686794
0.479877
1.283383
-0.279328
1.687862
-1.746646
-1.064212
-0.219269
1.009997
0.187908
1.615197
-1.33011
0.158085
0.929597
0.479921
1.382383
-0.501097
1.55928
-1.322109
0.146766
0.944785
0.468324
1.412504
-0.562239
1.503265
-1.133708
0.573907
0.683911
1.055136
0.427862
1.498886
-0.797228
1.208971
-0.357965
1.623146
-1.40911
-0.110338
0.951542
0.429903
1.482449
-0.708266
1.329543
-0.607382
1.415998
-0.8084
1.15246
-0.180013
1.704385
-1.567673
-0.596598
0.5558
0.916976
0.736332
1.144374
0.329678
1.642881
-1.171079
0.470964
0.843891
0.858206
0.94882
0.794644
1.088873
0.500377
1.505663
-0.65009
1.39764
-0.676595
1.326645
-0.485884
1.539518
-1.022234
0.749813
0.592687
1.327973
-0.085658
1.799484
-1.730886
-1.208615
-0.678162
0.532267
0.977358
0.705748
1.277666
0.109787
1.803564
-1.642644
-0.927948
-0.036135
1.14067
0.228169
1.741146
-1.361898
-0.081716
1.002553
0.512788
1.528516
-0.578726
1.4762
-0.746093
1.213054
-0.110262
1.769297
-1.507295
-0.542509
0.606803
0.991188
0.776294
1.244829
0.300312
1.767761
-1.340869
-0.060948
1.023877
0.535502
1.54954
-0.553907
1.5016
-0.733209
1.221121
-0.059231
1.796721
-1.495524
-0.551365
0.586559
1.047458
0.720868
1.380336
0.018407
1.866913
-1.67917
-1.179404
-0.701467
0.453716
1.13094
0.542668
1.613877
-0.65491
1.360375
-0.302103
1.703051
-1.168985
0.31838
1.078841
0.634478
1.527433
-0.335646
1.722258
-1.209202
0.20237
1.10754
0.564896
1.616463
-0.587384
1.44738
-0.446341
1.579272
-0.763732
1.145008
0.224775
1.820046
-1.304757
-0.067213
1.052599
0.628168
1.565437
-0.364004
1.6998
-1.056643
0.542829
1.017781
0.893916
1.240699
0.564875
1.695998
-0.735209
1.208535
0.158873
1.861643
-1.381144
-0.332466
0.842652
0.934027
1.155116
0.792136
1.453998
0.069165
1.932937
-1.613894
-1.118671
-0.651094
0.491599
1.212435
0.570561
1.717858
-0.713564
1.228676
0.187749
1.883777
-1.353087
-0.294229
0.882048
0.938945
1.211026
0.742994
1.573094
-0.188253
1.850204
-1.309552
-0.1955
0.979549
0.845536
1.394473
0.334353
1.927752
-1.384489
-0.42501
0.71942
1.134498
0.874307
1.421419
0.306334
1.951144
-1.436016
-0.609484
0.427799
1.307971
0.457715
1.872026
-1.090745
0.379261
1.188315
0.708363
1.65937
-0.32967
1.735741
-0.859878
0.881431
0.855883
1.413684
0.387974
1.948634
-1.310883
-0.263045
0.911355
1.011206
1.219606
0.882516
1.501521
0.211935
2.006931
-1.524816
-0.986927
-0.423462
0.814872
1.107036
1.059576
1.230041
0.910384
1.49355
0.2814
2.013333
-1.472722
-0.83727
-0.078067
1.205055
0.642101
1.784571
-0.57897
1.39559
0.105017
1.967466
-1.317085
-0.361832
0.782398
1.202392
0.935246
1.494325
0.353107
2.022489
-1.395576
-0.626765
0.341613
1.391734
0.437825
1.977881
-1.186256
0.005551
1.154211
0.827557
1.63966
-0.007238
1.995157
-1.345694
-0.508125
0.54507
1.377671
0.573759
1.930888
-0.926665
0.666136
1.184023
1.010026
1.447761
0.579432
1.958915
-0.985501
0.510488
1.266449
0.830758
1.710812
-0.123647
1.929966
-1.06856
0.261784
1.286369
0.738752
1.817724
-0.434744
1.585066
-0.130031
1.884523
-0.88417
0.709941
1.202239
1.056524
1.442841
0.683679
1.926592
-0.742665
1.03537
0.902286
1.608522
0.259931
2.10174
-1.435044
-0.916172
-0.394298
0.808065
1.291959
0.964805
1.630278
0.25662
2.113233
-1.432713
-0.934338
-0.459492
0.692014
1.382359
0.777695
1.872437
-0.447014
1.549013
0.076525
2.025169
-1.12932
0.007767
1.177604
0.979396
1.618202
0.359559
2.132292
-1.381205
-0.80455
-0.158983
1.124163
1.034709
1.549405
0.573495
2.079171
-1.092677
0.093866
1.245232
0.932217
1.726295
0.119974
2.106106
-1.288151
-0.538517
0.408486
1.500325
0.543704
2.090692
-1.079189
0.103333
1.256551
0.951957
1.734912
0.153641
2.128816
-1.294362
-0.593338
0.281661
1.479516
0.595017
2.082495
-0.974397
0.3701
1.382832
0.836925
1.911649
-0.332678
1.689817
-0.055371
1.963314
-0.741529
0.912608
1.217519
1.320085
1.239222
1.412433
1.076234
1.68597
0.414673
2.195295
-1.328446
-0.772564
-0.170376
1.093523
1.204621
1.426256
1.069377
1.721964
0.358013
2.207542
-1.33989
-0.842915
-0.371509
0.775871
1.48066
0.85821
1.978222
-0.395284
1.576715
0.311043
2.159359
-1.131964
-0.184945
0.95458
1.405305
1.093427
1.728312
0.420634
2.229877
-1.307224
-0.78236
-0.2476
0.966851
1.391883
1.149261
1.67139
0.612138
2.202176
-1.108254
-0.145278
1.000961
1.40338
1.161731
1.676854
0.631442
2.207339
-1.081836
-0.082677
1.079366
1.350714
1.303345
1.467662
1.159303
1.723239
0.553486
2.248262
-1.200226
-0.489774
0.395534
1.580647
0.67793
2.18215
-0.905057
0.397513
1.459303
0.943575
1.988549
-0.185496
1.856411
-0.139092
1.878143
-0.176711
1.832339
-0.056115
1.970669
-0.398672
1.496326
0.669249
2.179916
-0.820338
0.591161
1.505199
0.964109
2.015238
-0.186791
1.84844
-0.051569
1.973839
-0.352247
1.564863
0.585215
2.230918
-0.956826
0.18356
1.352414
1.155845
1.792095
0.539028
2.307278
-1.203179
-0.61996
0.038939
1.325947
1.176171
1.776724
0.613022
2.305415
-1.135188
-0.410294
0.496873
1.652644
0.720659
2.250454
-0.883202
0.35278
1.474032
1.054317
1.985645
0.069591
2.132561
-0.659397
0.904786
1.478645
1.231921
1.796335
0.654458
2.324861
-1.093782
-0.326171
0.640641
1.693941
0.739377
2.280398
-0.884893
0.305122
1.454694
1.132241
1.938816
0.304372
2.301972
-1.056127
-0.246673
0.775976
1.698943
0.81282
2.270426
-0.767506
0.605541
1.579775
1.027934
2.103466
-0.146437
1.874366
0.148731
2.164835
-0.581859
1.033446
1.462823
1.398416
1.636192
1.186498
1.982774
0.295483
2.312096
-0.979101
-0.062633
1.058871
1.614641
1.153577
2.029514
0.187297
2.242289
-0.741483
0.607117
1.608045
1.052815
2.137309
-0.12961
1.885369
0.223003
2.228138
-0.644232
0.842765
1.604017
1.158951
2.053034
0.187489
2.245718
-0.679792
0.738739
1.631939
1.094498
2.137191
-0.048193
1.991396
0.032014
2.053454
-0.106994
1.875654
0.327469
2.302764
-0.764687
0.48873
1.594034
1.131933
2.115761
0.081295
2.144357
-0.309771
1.532324
1.021058
2.198708
-0.17503
1.792238
0.556032
2.386836
-0.909495
0.032688
1.169234
1.638358
1.299881
1.979081
0.573527
2.451315
-1.091177
-0.590507
-0.109843
1.0485
1.714237
1.140487
2.190653
-0.032594
1.997325
0.168158
2.19352
-0.315795
1.49393
1.156844
2.124572
0.200052
2.262696
-0.492704
1.107943
1.579487
1.460006
1.798831
1.139704
2.24766
-0.133211
1.836484
0.591557
2.427671
-0.867337
0.076002
1.213279
1.677962
1.345892
2.01447
0.632408
2.494682
-1.050944
-0.55311
-0.079416
1.070702
1.765932
1.155222
2.258584
-0.079349
1.908868
0.506681
2.42566
-0.795618
0.24787
1.423155
1.523789
1.731329
1.396064
2.012037
0.729176
2.518951
-1.010005
-0.465789
0.111426
1.359723
1.58766
1.635637
1.624323
1.661392
1.594964
1.724865
1.473055
1.93833
0.984079
2.461568
-0.66572
0.587396
1.695706
1.247174
2.213866
0.21778
2.282621
-0.286746
1.474999
1.36138
2.038439
0.752647
2.548269
-0.974618
-0.420139
0.179342
1.441695
1.565515
1.76829
1.4498
2.038485
0.816248
2.556812
-0.936811
-0.316942
0.413377
1.703799
1.250461
2.258384
0.189027
2.248581
-0.092371
1.814274
0.90404
2.490486
-0.62245
0.632691
1.738755
1.284063
2.258376
0.245125
2.309386
-0.209105
1.589945
1.302732
2.207305
0.420998
2.464831
-0.620676
0.597085
1.728917
1.329642
2.235995
0.376704
2.433818
-0.500512
0.907783
1.818502
1.273678
2.329044
0.117343
2.149928
0.284394
2.310429
-0.106901
1.76135
1.102843
2.444191
-0.257245
1.483214
1.502819
2.00185
1.103965
2.524153
-0.492675
0.912119
1.838473
1.29419
2.351622
0.136874
2.168557
0.314288
2.340262
-0.106066
1.744743
1.188142
2.417726
-0.062833
1.845436
1.024961
2.531002
-0.459812
0.963759
1.857457
1.324661
2.361402
0.189236
2.232003
0.226326
2.242118
0.21775
2.232223
0.250058
2.270384
0.162769
2.160055
0.439231
2.455101
-0.311768
1.28396
1.771533
1.631821
2.007326
1.271024
2.483914
-0.12232
1.706554
1.336378
2.347818
0.329608
2.392295
-0.095208
1.725258
1.330149
2.369538
0.289343
2.346393
0.052826
1.982354
0.905404
2.627489
-0.63415
0.38216
1.550564
1.754588
1.807901
1.779878
1.847722
1.720932
1.962855
1.482791
2.324552
0.534413
2.579684
-0.522643
0.671756
1.817822
1.468835
2.310693
0.596969
2.622114
-0.613363
0.389509
1.555559
1.79548
1.795417
1.870281
1.739761
1.989898
1.493099
2.360783
0.512481
2.568598
-0.405484
0.954933
1.939576
1.382058
2.466624
0.197934
2.212344
0.556169
2.560017
-0.323822
1.150598
1.938437
1.470649
2.40109
0.456237
2.521139
-0.199545
1.433945
1.804618
1.81789
1.909572
1.753141
2.051437
1.45441
2.472119
0.288809
2.330298
0.35184
2.371196
0.266402
2.264446
0.534089
2.551342
-0.195576
1.419362
1.849814
1.78399
2.024394
1.569316
2.374082
0.667741
2.690569
-0.569371
0.395766
1.54632
1.923663
1.719268
2.169375
1.264559
2.686574
-0.339089
1.054575
1.998493
1.449916
2.515963
0.283944
2.310489
0.518946
2.542205
-0.057822
1.685008
1.655655
2.218828
1.181538
2.754131
-0.523869
0.493343
1.661188
1.867931
1.917057
1.897142
1.949599
1.852985
2.039219
1.673515
2.331967
0.95232
2.812546
-0.734835
-0.239944
0.226777
1.36842
2.092802
1.446687
2.599898
0.15599
2.091267
1.099051
2.756447
-0.441737
0.68144
1.854368
1.707316
2.274324
1.174372
2.806991
-0.560639
0.301068
1.373795
2.13771
1.408334
2.669613
-0.000413
1.774946
1.652496
2.344468
1.027164
2.846502
-0.685804
-0.153882
0.396863
1.625106
1.976502
1.841497
2.173169
1.52143
2.618463
0.261118
2.241877
0.906353
2.792961
-0.472301
0.509065
1.666102
1.989612
1.864807
2.172332
1.569981
2.596562
0.394142
2.430751
0.519967
2.544903
0.248371
2.179357
1.096263
2.822958
-0.442007
0.568325
1.734997
1.960187
1.98188
2.015005
1.965775
2.064696
1.87496
2.230714
1.511824
2.699783
0.145408
2.012382
1.442501
2.689249
0.17561
2.062624
1.371613
2.749001
-0.018497
1.659407
0.753908
0.367921
-1.538559
1.286265
0.28134
-1.606584
0.010447
-0.310401
-0.433807
0.521031
-1.433153
0.206264
0.163164
0.675703
-0.153859
-0.196148
0.749325
-2.214704
1.597978
-0.787126
-1.014989
-0.124794
-1.796275
-1.50562
0.124603
-0.814982
0.977891
-1.179768
-0.941241
-0.675691
1.918129
-0.549861
-0.446542
-0.856045
-0.841966
0.088174
0.400868
1.031052
0.837053
0.02077
-0.665374
-0.660798
-2.115217
-0.383941
0.535523
-0.499367
0.517471
-1.503322
1.348243
-0.109152
0.074624
0.378002
-2.350054
0.147488
-0.940824
2.094556
-0.811411
-0.261611
0.931443
-1.33332
1.822479
-1.24943
0.315601
-1.010344
1.110959
-2.504976
1.442316
-1.25233
0.425263
-1.278547
0.612234
0.003387
0.58901
0.137802
0.581823
0.818707
-0.634687
-0.988814
-0.980967
0.974752
-0.668644
1.252836
-0.330676
-0.912961
1.179247
1.588842
-0.657648
-0.74164
-0.62337
1.076797
-0.908112
-0.133154
0.724612
-0.205765
0.176919
-0.597575
-0.459224
0.301757
0.064315
0.572757
-0.671204
0.546515
0.311796
-0.01056
0.573713
0.838948
-0.053505
0.09411
-0.997671
0.627659
-0.281713
-0.225666
-0.757591
0.801101
2.31855
-0.26282
0.165222
0.386976
-0.708517
0.307966
-0.754818
-0.415102
0.356892
0.122236
-0.148812
-0.749609
0.488461
-1.234203
1.14179
-0.688454
0.206671
0.72412
0.339431
-1.395579
0.16992
0.316347
-1.182464
-2.049855
0.543347
-0.209887
0.49075
-0.06478
0.1505
0.194448
1.316288
0.089726
0.515328
-0.546999
1.287133
-0.572359
0.909495
-2.380589
0.959561
-0.384863
-0.345216
1.39016
-0.012347
-0.13759
-0.483641
2.020577
0.140825
0.613603
-0.945887
1.587153
0.081967
-0.293588
-0.016201
-1.619109
1.136522
-1.431082
1.271184
-0.820326
-0.374657
0.480972
0.066415
-1.145012
0.26912
0.524663
-0.407744
-1.21881
0.123463
-0.995932
-0.277436
0.129987
-0.091675
-0.181465
-1.594935
0.826236
-0.447132
-0.271513
0.236575
1.849266
-1.83983
-1.049576
1.074527
-1.108648
1.628194
-1.468953
-0.042011
0.84409
0.654716
0.245251
0.379304
-0.243235
-0.365549
-0.092979
1.292273
0.316643
-0.07649
0.338797
0.724125
0.960426
-0.41967
0.047484
0.314715
2.499697
-0.509633
1.415981
-1.950364
1.428529
-1.826033
-0.527114
-0.471801
-0.000181
0.178436
0.311228
0.129871
-0.473622
2.717792
-0.42405
0.790315
1.771752
0.428752
0.445589
0.18676
1.797356
-1.611569
-0.467002
0.285152
-2.106865
-0.139471
1.161179
-0.80526
0.404143
0.56536
-1.324308
0.666258
-0.823552
-0.836343
-0.021342
-0.048824
-0.382491
-0.539215
1.10925
0.809753
0.308158
-0.189033
-0.987313
-0.516889
-0.940854
0.489678
0.758758
0.67568
-0.226866
-0.31234
0.270288
0.039379
0.577095
1.287584
-1.063198
2.391525
-2.797295
-0.924207
-1.221996
-0.648968
-0.037122
2.057628
-1.310008
1.486465
-0.804236
0.391403
-1.128618
2.587505
-0.814381
-0.364805
2.361353
-0.529033
0.570272
-0.315362
-0.72777
-1.198999
0.185562
1.544531
-0.04647
-0.159038
1.097824
-1.252891
1.738713
-0.538204
-0.661414
0.870185
0.249027
-0.415431
0.337628
0.867825
1.13175
-1.178486
-2.25211
2.702786
-1.071444
-0.091614
0.453284
-0.559196
1.199737
-1.593195
0.27515
-1.327378
1.90847
-0.817135
1.333385
0.974451
-1.476566
0.224223
0.645394
-0.144052
-0.090055
0.860864
0.646407
-0.780718
0.09981
0.612055
0.02614
0.132477
-1.150637
2.085127
-0.853237
0.521113
-0.191124
0.122014
0.112956
-0.861772
0.63323
1.002139
0.097181
0.689185
0.273665
-0.050803
1.815041
-1.220857
0.748
0.79493
0.050783
-1.059038
-0.759196
1.778473
-1.483121
0.453847
0.403764
-0.028992
-1.754288
-1.356462
0.302373
-0.857964
-0.001845
0.091175
0.134435
-1.367155
-1.258712
1.310698
-1.017429
-0.858347
-1.723796
1.048943
-1.564902
-0.568819
0.78974
0.066555
0.538613
-1.419254
-2.420868
-0.253481
-0.222445
-0.591376
1.060834
0.040209
-1.049536
0.87693
-0.410174
-0.358838
1.223028
-2.026866
1.63425
0.594031
-2.22297
0.477289
-0.305047
-1.035849
-0.259289
-0.730053
0.282149
-0.640553
-1.939329
1.770697
0.360944
-0.938698
1.151535
1.66872
-2.048814
0.206137
-0.57872
0.728956
-0.520773
-1.238304
1.627615
-0.809448
0.969958
1.990712
-1.339951
-0.008291
0.912759
-0.379711
0.634296
-0.194229
2.858485
-0.222758
0.411979
0.002226
0.386521
-1.742072
0.251965
0.668249
-1.400998
0.46317
-0.233411
-0.442096
2.629601
-0.073438
0.355292
-0.891672
0.352464
-0.403533
0.032248
0.212058
2.440474
0.607601
1.527465
0.916732
2.550119
-1.423383
-0.857026
0.467054
0.120972
0.000717
-0.62164
0.87558
1.465013
-0.216083
-0.159105
1.247354
-0.676074
-0.148931
0.365214
-2.389363
2.606079
-0.883763
0.785853
0.082906
0.387295
-1.448344
2.210658
-0.085125
0.329121
3.05594
-2.181697
1.399928
-0.51451
-1.342442
2.348204
-2.256721
0.822999
-0.32732
0.289715
-1.023585
1.678461
-0.244983
-1.197661
-0.852119
0.533876
-1.316284
0.833514
0.083096
-0.604964
-1.746096
-0.773991
0.59657
-0.691621
2.071822
-1.057376
0.704973
0.472495
-0.044367
0.328849
0.917978
-0.414403
0.468031
-0.49428
2.159731
-0.471505
0.98509
-3.268384
0.499082
-1.271367
0.425737
-0.566152
-0.874454
-0.008463
0.823659
0.830061
-0.77624
1.297789
-1.002315
0.925262
-1.131418
1.392388
1.910433
-0.859819
1.488424
-1.893
-0.060438
2.687469
-0.869719
0.769714
-1.854206
0.548032
-0.943583
1.493748
-0.975915
2.850085
-1.945492
0.916099
-2.274144
0.282195
1.137161
-0.444796
-1.161041
0.846255
0.700769
0.233718
0.926441
-1.696282
2.337325
0.014146
-2.108499
2.510746
-1.218213
0.88222
-2.243282
0.047852
-1.839313
1.395278
-0.646289
-0.725613
-0.153241
1.172983
-1.129451
0.911167
-1.454436
-1.226793
-0.116952
-0.249339
0.255733
0.868934
-0.672619
-0.159922
0.814378
0.186789
-0.106376
0.271358
-2.269659
0.13668
-1.638382
0.141184
0.859617
-1.938071
1.503508
-1.011759
0.09459
-0.490618
0.857755
-0.924775
-1.799784
0.86422
-0.407827
0.754133
0.376681
-1.322683
0.60225
-0.059458
-0.055001
0.115088
0.5
0.5
0.5
0.5
0.5
0.5
0.5
0.5
0.5
0.5
0.5
0.5
0.5
0.5
0.5
0.5
0.5
0.5
0.5
0.5
0.5
0.5
0.5
0.5
0.5
0.5
0.5
0.5
0.5
0.5
0.5
0.5
0.5
0.5
0.5
0.5
0.5
0.5
0.5
0.5
0.5
0.5
0.5
0.5
0.5
0.5
0.5
0.5
0.5
0.5
0.5
0.5
0.5
0.5
0.5
0.5
0.5
0.5
0.5
0.5
0.5
0.5
0.5
0.5
0.5
0.5
0.5
0.5
0.5
0.5
0.5
0.5
0.5
0.5
0.5
0.5
0.5
0.5
0.5
0.5
0.5
0.5
0.5
0.5
0.5
0.5
0.5
0.5
0.5
0.5
0.5
0.5
0.5
0.5
0.5
0.5
0.5
0.5
0.5
0.5
0.5
0.5
0.5
0.5
0.5
0.5
0.5
0.5
0.5
0.5
0.5
0.5
0.5
0.5
0.5
0.5
0.5
0.5
0.5
0.5
0.5
0.5
0.5
0.5
0.5
0.5
0.5
0.5
0.5
0.5
0.5
0.5
0.5
0.5
0.5
0.5
0.5
0.5
0.5
0.5
0.5
0.5
0.5
0.5
0.5
0.5
0.5
0.5
0.5
0.5
0.5
0.5
0.5
0.5
0.5
0.5
0.5
0.5
0.5
0.5
0.5
0.5
0.5
0.5
0.5
0.5
0.5
0.5
0.5
0.5
0.5
0.5
0.5
0.5
0.5
0.5
0.5
0.5
0.5
0.5
0.5
0.5
0.5
0.5
0.5
0.5
0.5
0.5
0.5
0.5
0.5
0.5
0.5
0.5
0.5
0.5
0.5
0.5
0.5
0.5
0.5
0.5
0.5
0.5
0.5
0.5
0.5
0.5
0.5
0.5
0.5
0.5
0.5
0.5
0.5
0.5
0.5
0.5
0.5
0.5
0.5
0.5
0.5
0.5
0.5
0.5
0.5
0.5
0.5
0.5
0.5
0.5
0.5
0.5
0.5
0.5
0.5
0.5
0.5
0.5
0.5
0.5
0.5
0.5
0.5
0.5
0.5
0.5
0.5
0.5
0.5
0.5
0.5
0.5
0.5
0.5
0.5
0.5
0.5
0.5
0.5
0.5
0.5
0.5
0.5
0.5
0.5
0.5
0.5
0.5
0.5
0.5
0.5
0.5
0.5
0.5
0.5
0.5
0.5
0.5
0.5
0.5
0.5
0.5
0.5
0.5
0.5
0.5
0.5
0.5
0.5
0.5
0.5
0.5
0.5
0.5
0.5
0.5
0.5
0.5
0.5
0.5
0.5
0.5
0.5
0.5
0.5
0.5
0.5
0.5
0.5
0.5
0.5
0.5
0.5
0.5
0.5
0.5
0.5
0.5
0.5
0.5
0.5
0.5
0.5
0.5
0.5
0.5
0.5
0.5
0.5
0.5
0.5
0.5
0.5
0.5
0.5
0.5
0.5
0.5
0.5
0.5
0.5
0.5
0.5
0.5
0.5
0.5
0.5
0.5
0.5
0.5
0.5
0.5
0.5
0.5
0.5
0.5
0.5
0.5
0.5
0.5
0.5
0.5
0.5
0.5
0.5
0.5
0.5
0.5
0.5
0.5
0.5
0.5
0.5
0.5
0.5
0.5
0.5
0.5
0.5
0.5
0.5
0.5
0.5
0.5
0.5
0.5
0.5
0.5
0.5
0.5
0.5
0.5
0.5
0.5
0.5
0.5
0.5
0.5
0.5
0.5
0.5
0.5
0.5
0.5
0.5
0.5
0.5
0.5
0.5
0.5
0.5
0.5
0.5
0.5
0.5
0.5
0.5
0.5
0.5
0.5
0.5
0.5
0.5
0.5
0.5
0.5
0.5
0.5
0.5
0.5
0.5
0.5
0.5
0.5
0.5
0.5
0.5
0.5
0.5
0.5
0.5
0.5
0.5
0.5
0.5
0.5
0.5
0.5
0.5
0.5
0.5
0.5
0.5
0.5
0.5
0.5
0.5
0.5
0.5
0.5
0.5
0.5
0.5
0.5
0.5
0.5
0.5
0.5
0.5
0.5
0.5
0.5
0.5
0.5
0.5
0.5
0.5
0.5
0.5
0.5
0.5
0.5
0.5
0.5
0.5
0.5
0.5
0.5
0.5
0.5
0.5
0.5
0.5
0.5
0.5
0.5
0.5
0.5
0.5
0.5
0.5
0.5
0.5
0.5
0.5
0.5
0.5
0.5
0.5
0.5
0.5
0.5
0.5
0.5
0.5
0.5
0.5
0.5
0.5
0.5
0.5
0.5
0.5
0.5
0.5
0.5
0.5
0.5
0.5
0.5
0.5
0.5
0.5
0.5
0.5
0.5
0.5
0.5
0.5
0.5
0.5
0.5
0.5
0.5
0.5
0.5
0.5
0.5
0.5
0.5
0.5
0.5
0.5
0.5
0.5
0.5
0.5
0.5
0.5
0.5
0.5
0.5
0.5
0.5
0.5
0.5
0.5
0.5
0.5
0.5
0.5
0.5
0.5
0.5
0.5
0.5
0.5
0.5
0.5
0.5
0.5
0.5
0.5
0.5
0.5
0.5
0.5
0.5
0.5
0.5
0.5
0.5
0.5
0.5
0.5
0.5
0.5
0.5
-1.238571
-0.767801
-0.196896
0.715384
0.224446
1.144089
-0.765181
0.523525
0.386736
0.947667
-0.14128
1.256356
-1.252186
-0.818252
-0.313008
0.617361
0.37251
0.990939
-0.262992
1.200451
-1.096413
-0.322834
0.525165
0.517032
0.783299
0.296129
1.11222
-0.643009
0.754822
0.009438
1.226322
-1.10258
-0.334059
0.512992
0.531357
0.758621
0.353698
1.052443
-0.444582
1.039019
-0.644759
0.729705
0.061114
1.213683
-1.043902
-0.161518
0.650306
0.359487
1.014168
-0.332106
1.149838
-0.950611
0.079826
0.705896
0.326344
1.062668
-0.483066
0.992106
-0.522905
0.914831
-0.328553
1.123323
-0.865162
0.289089
0.62345
0.54256
0.774915
0.322078
1.087246
-0.558323
0.889759
-0.275836
1.160408
-0.967916
0.036517
0.707758
0.309664
1.078079
-0.534256
0.923822
-0.355104
1.100609
-0.802406
0.428785
0.501879
0.776
0.307518
1.100406
-0.602994
0.821079
-0.124737
1.224541
-1.136721
-0.441625
0.385938
0.658985
0.507815
0.836668
0.172325
1.209426
-0.996099
-0.02627
0.700204
0.305719
1.079212
-0.538862
0.917243
-0.339527
1.113783
-0.838576
0.349641
0.577279
0.638341
0.602713
0.682934
0.527855
0.814797
0.228904
1.171083
-0.851339
0.336635
0.585946
0.620325
0.637059
0.617915
0.656571
0.581854
0.722996
0.442744
0.942467
-0.110718
1.265578
-1.275579
-0.898268
-0.512313
0.363069
0.661759
0.495826
0.854347
0.126874
1.233768
-1.092996
-0.302365
0.544107
0.494817
0.82045
0.206051
1.186695
-0.909728
0.197363
0.672549
0.425958
0.947748
-0.129731
1.260762
-1.26425
-0.859431
-0.413345
0.502975
0.521819
0.76968
0.327176
1.081042
-0.53796
0.919152
-0.344164
1.109917
-0.827932
0.373316
0.55651
0.67841
0.522617
0.821142
0.2128
1.182945
-0.895263
0.232791
0.655553
0.468187
0.889787
0.032046
1.265498
-1.232467
-0.746914
-0.150774
0.7441
0.179609
1.178067
-0.889094
0.246736
0.648042
0.48608
0.86363
0.101625
1.24463
-1.138259
-0.440498
0.386869
0.658316
0.509329
0.834313
0.17829
1.205792
-0.982021
0.011627
0.705205
0.307249
1.079398
-0.538966
0.917141
-0.339296
1.113972
-0.839095
0.34848
0.578258
0.636408
0.606455
0.676019
0.542134
0.791332
0.285951
1.122925
-0.679559
0.690357
0.128902
1.183845
-0.923414
0.161382
0.686514
0.388593
0.994548
-0.268197
1.197663
-1.088613
-0.299812
0.547574
0.490284
0.827742
0.187865
1.198912
-0.955986
0.080201
0.704199
0.329805
1.05898
-0.471071
1.007023
-0.561054
0.861413
-0.20716
1.198342
-1.072582
-0.251101
0.589953
0.437407
0.909131
-0.025905
1.2718
-1.272236
-0.884479
-0.476894
0.416257
0.614353
0.596475
0.68621
0.519704
0.827734
0.19671
1.194148
-0.937371
0.128115
0.69581
0.360622
1.026675
-0.3675
1.118924
-0.863037
0.292912
0.620973
0.548024
0.765829
0.343315
1.064738
-0.484139
0.991274
-0.520916
0.917487
-0.334771
1.118346
-0.851408
0.320649
0.600635
0.591127
0.690987
0.508891
0.844738
0.153652
1.220369
-1.038925
-0.145002
0.658887
0.348715
1.027423
-0.373222
1.113214
-0.846911
0.329802
0.593649
0.605553
0.664722
0.563068
0.755552
0.369718
1.035298
-0.389663
1.098017
-0.804796
0.422629
0.5085
0.764788
0.333689
1.073549
-0.513403
0.953048
-0.425643
1.032274
-0.619518
0.772359
-0.021009
1.23109
-1.128117
-0.412381
0.423484
0.625212
0.579799
0.716929
0.454357
0.926062
-0.06432
1.272027
-1.284569
-0.928556
-0.592473
0.23
0.748198
0.285279
1.110521
-0.640977
0.757964
0.003393
1.227373
-1.108005
-0.350533
0.495576
0.551007
0.723621
0.432224
0.955541
-0.148615
1.255741
-1.252225
-0.818572
-0.313752
0.616612
0.37358
0.989596
-0.258947
1.203004
-1.10379
-0.344794
0.502427
0.543156
0.737703
0.401059
0.996124
-0.26885
1.197645
-1.08875
-0.300232
0.54718
0.490762
0.826967
0.189804
1.197655
-0.951186
0.092639
0.702629
0.336629
1.052143
-0.448817
1.033632
-0.630397
0.753729
0.01553
1.225781
-1.098896
-0.322867
0.524391
0.518159
-9999.0
0.300556
1.107962
-0.628446
0.779467
-0.03913
1.231696
-1.135646
-0.436058
0.393101
0.652843
0.521244
0.815479
0.225365
1.173539
-0.860462
0.31551
0.602497
0.58645
0.699256
0.491393
0.871723
0.083557
1.251742
-1.168536
-0.536144
0.247009
0.753738
0.278733
1.117353
-0.664248
0.71749
0.080017
1.206283
-1.013161
-0.075209
0.688133
0.3145
1.067965
-0.50242
0.966994
-0.459834
0.994072
-0.521401
0.917619
-0.335254
1.117932
-0.850258
0.323266
0.598622
0.595293
0.683464
0.524615
0.819729
0.216646
1.180209
-0.885058
0.257404
0.641723
0.50069
0.84155
0.158717
1.217197
-1.026582
-0.110261
0.675005
0.329037
1.05093
-0.447523
1.034891
-0.633657
0.748337
0.02589
1.223563
-1.088181
-0.290725
0.555216
0.481211
0.842375
0.15093
1.22082
-1.041284
-0.151736
0.655382
0.353144
1.022019
-0.356389
1.128787
-0.890742
0.227846
0.660098
0.458333
0.903933
-0.006432
1.271122
-1.263981
-0.85537
-0.403514
0.515436
0.507002
0.79476
0.2678
1.138024
-0.7328
0.589614
0.293458
1.05632
-0.474099
1.002218
-0.548447
0.879554
-0.247595
1.178042
-1.017173
-0.095086
0.68219
0.319938
1.061353
-0.481077
0.994397
-0.528678
0.907019
-0.310359
1.137254
-0.903792
0.1976
0.674198
0.42292
0.951854
-0.14156
1.257501
-1.256301
-0.832358
-0.346839
0.581877
0.421936
0.925321
-0.072126
1.270313
-1.280812
-0.915577
-0.557838
0.28967
0.715176
0.370833
1.022029
-0.35111
1.134019
-0.905733
0.191712
0.676825
0.416185
0.960554
-0.166873
1.249181
-1.234696
-0.759508
-0.178003
0.727789
0.205052
1.159472
-0.820608
0.405085
0.524087
0.736992
0.396806
1.000661
-0.282808
1.188225
-1.061474
-0.22095
0.613212
0.407275
0.951741
-0.145953
1.255699
-1.251278
-0.815267
-0.305907
0.624409
0.362387
1.003469
-0.301013
1.174188
-1.020509
-0.105756
0.678189
0.324356
1.056167
-0.464378
1.014945
-0.581472
0.83113
-0.14153
1.221296
-1.130649
-0.423324
0.409921
0.637753
0.553555
0.762334
0.352453
1.054788
-0.451872
1.030572
-0.622473
0.766711
-0.009725
1.229881
-1.120567
-0.388974
0.452008
0.597271
0.636176
0.612573
0.665509
0.563709
0.754777
0.371549
1.033165
-0.382936
1.104653
-0.823243
0.382576
0.548117
0.694168
0.489819
0.872359
0.081531
1.252401
-1.171454
-0.545505
0.231959
0.761022
0.258771
1.134559
-0.724482
0.605544
0.269299
1.080132
-0.552571
0.896571
-0.291147
1.150298
-0.939804
0.108565
0.701558
0.343512
1.045266
-0.42656
1.058844
