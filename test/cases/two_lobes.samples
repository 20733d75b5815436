-0.300000
-0.804000
-1.647362
0.068218
0.518120
1.282460
1.339525
1.050447
1.482729
0.637311
1.209953
1.452753
0.716112
1.325845
1.198712
1.332822
1.084530
1.461954
0.708059
1.313949
1.229543
1.284250
1.193352
1.349296
1.042353
1.484943
0.630441
1.198761
1.471827
0.648826
1.229743
1.416921
0.834219
1.446851
0.812126
1.424582
0.892571
1.476409
0.692887
1.291366
1.284991
1.179372
1.369453
0.989237
1.498239
0.589149
1.127803
1.571687
0.245630
0.351238
0.880472
1.686091
-0.299014
-1.138751
-1.617858
-0.019033
0.270857
0.734210
1.583804
0.267424
0.404879
1.001659
1.688634
-0.337932
-1.235208
-1.469334
-0.650805
-1.233216
-1.410346
-0.854730
-1.461098
-0.757132
-1.371010
-1.069226
-1.465167
-0.699371
-1.302148
-1.259168
-1.231050
-1.292538
-1.174735
-1.374371
-0.976016
-1.498930
-0.589050
-1.127494
-1.572030
-0.244099
-0.347204
-0.871079
-1.682492
0.276476
1.081203
1.675711
-0.279931
-1.088615
-1.669379
0.245812
0.999923
1.720855
-0.529258
-1.661962
0.092753
0.588521
1.407815
0.991735
1.490134
0.620484
1.181827
1.498888
0.548054
1.053717
1.639223
-0.074772
-0.534544
-1.312994
-1.266544
-1.214023
-1.320245
-1.113024
-1.440188
-0.779563
-1.397597
-0.985538
-1.493183
-0.609817
-1.163780
-1.525502
-0.442801
-0.834637
-1.641961
0.045479
0.454275
1.155500
1.567079
0.261376
0.392739
0.975034
1.695340
-0.371624
-1.317143
-1.289094
-1.165192
-1.387814
-0.938237
-1.495434
-0.610431
-1.164344
-1.524649
-0.446281
-0.842384
-1.646383
0.070641
0.524601
1.294643
1.311290
1.118607
1.436591
0.790807
1.408666
0.948571
1.492297
0.620678
1.181708
1.499018
0.547562
1.052770
1.639849
-0.077900
-0.543281
-1.328956
-1.225451
-1.288412
-1.185041
-1.360702
-1.012783
-1.494427
-0.599484
-1.146241
-1.549180
-0.344011
-0.602362
-1.381179
-1.070579
-1.462235
-0.709824
-1.316120
-1.223941
-1.293590
-1.173796
-1.375445
-0.973090
-1.498947
-0.589566
-1.128383
-1.570996
-0.248719
-0.359366
-0.899290
-1.691884
0.336310
1.231917
1.475567
0.628188
1.197072
1.474870
0.637777
1.212246
1.448922
0.729235
1.342401
1.153543
1.391859
0.928333
1.493071
0.621694
1.183191
1.496703
0.556436
1.069703
1.627767
-0.017999
-0.375405
-0.983367
-1.697919
0.388418
1.356902
1.182630
1.350462
1.041352
1.485196
0.629666
1.197487
1.473939
0.641185
1.217692
1.439207
0.762010
1.380458
1.040776
1.479474
0.651651
1.232456
1.411537
0.851067
1.458708
0.766527
1.381155
1.037817
1.480727
0.647480
1.225931
1.423872
0.812164
1.429208
0.877123
1.468979
0.723738
1.331867
1.181966
1.356414
1.025263
1.490976
0.610497
1.165346
1.523333
0.451604
0.854174
1.652524
-0.106116
-0.623252
-1.463087
-0.796183
-1.408103
-0.949287
-1.492458
-0.619903
-1.180423
-1.500992
-0.539964
-1.038069
-1.648848
0.123029
0.668698
1.528675
0.528411
1.010421
1.661594
-0.186955
-0.843650
-1.699056
0.367163
1.307357
1.313435
1.110922
1.443525
0.768412
1.386082
1.022791
1.485971
0.630393
1.198479
1.472271
0.647227
1.227240
1.421641
0.819272
1.435154
0.855582
1.456627
0.773123
1.388114
1.015748
1.488007
0.623936
1.187806
1.489580
0.583422
1.119577
1.581207
0.202668
0.236825
0.602190
1.402327
1.006301
1.487966
0.625986
1.191090
1.484329
0.603052
1.154275
1.538832
0.387749
0.708000
1.528716
0.520378
0.994789
1.667042
-0.214008
-0.916409
-1.726046
0.544431
1.691911
-0.265497
-1.055095
-1.694955
0.385385
1.349269
1.204019
1.319858
1.115976
1.437443
0.788418
1.406346
0.956411
1.493139
0.615813
1.173642
1.511210
0.500088
0.957935
1.674423
-0.248005
-1.006604
-1.718749
0.517739
1.639105
0.033044
-0.236324
-0.648029
-1.475641
-0.744687
-1.354682
-1.117470
-1.429027
-0.816669
-1.431692
-0.867854
-1.463975
-0.744015
-1.356271
-1.113245
-1.432774
-0.804879
-1.421535
-0.904093
-1.481039
-0.673035
-1.263230
-1.348741
-1.029868
-1.490679
-0.610733
-1.165794
-1.522701
-0.454161
-0.859809
-1.655207
0.121824
0.666685
1.526031
0.539991
1.033112
1.651061
-0.133977
-0.698924
-1.567803
-0.349360
-0.611526
-1.395366
-1.026016
-1.482895
-0.641563
-1.216481
-1.441160
-0.755511
-1.373290
-1.062988
-1.468702
-0.687590
-1.285805
-1.298347
-1.150629
-1.404201
-0.890736
-1.479779
-0.680500
-1.273903
-1.325285
-1.088554
-1.460356
-0.713062
-1.320549
-1.212469
-1.312002
-1.133339
-1.421223
-0.839427
-1.449476
-0.801841
-1.415662
-0.923889
-1.487435
-0.644520
-1.220097
-1.434484
-0.777699
-1.396965
-0.987860
-1.492959
-0.610229
-1.164506
-1.524479
-0.446961
-0.843895
-1.647210
0.075382
0.537822
1.319124
1.251018
1.243595
1.271300
1.218103
1.312495
1.131031
1.423607
0.832021
1.444003
0.822529
1.433120
0.861848
1.460530
0.757772
1.371795
1.066843
1.466564
0.694712
1.295754
1.274752
1.200449
1.340354
1.064681
1.474231
0.666652
1.255503
1.365379
0.985579
1.499620
0.584395
1.119269
1.581317
0.202211
0.235593
0.599073
1.397314
1.022509
1.483829
0.638687
1.211863
1.449366
0.727743
1.340555
1.158694
1.385842
0.945454
1.496614
0.604335
1.153969
1.538950
0.387298
0.706931
1.527449
0.525955
1.005911
1.663345
-0.195718
-0.867311
-1.710892
0.442332
1.480891
0.765950
1.376136
1.052649
1.474202
0.669168
1.259112
1.357758
1.006132
1.496925
0.590969
1.131207
1.567724
0.263265
0.397454
0.985508
1.693215
-0.361307
-1.292298
-1.349223
-1.022758
-1.493355
-0.601695
-1.150189
-1.544060
-0.365784
-0.655469
-1.460877
-0.797787
-1.409932
-0.943139
-1.491576
-0.624581
-1.188124
-1.488985
-0.585670
-1.123618
-1.576700
-0.223085
-0.291504
-0.738078
-1.584100
-0.265243
-0.399243
-0.989218
-1.692284
0.356621
1.280942
1.375100
0.952661
1.499251
0.592446
1.133282
1.565196
0.274458
0.426535
1.049010
1.666097
-0.219596
-0.930912
-1.727981
0.559287
1.719875
-0.435141
-1.466921
-0.819737
-1.426449
-0.884839
-1.472938
-0.707463
-1.310997
-1.236742
-1.271941
-1.218138
-1.312307
-1.131474
-1.423171
-0.833375
-1.445024
-0.818694
-1.430040
-0.873021
-1.466873
-0.732338
-1.342435
-1.152833
-1.392717
-0.925860
-1.492426
-0.624715
-1.188168
-1.488894
-0.586013
-1.124234
-1.576004
-0.226224
-0.299863
-0.758412
-1.604599
-0.161637
-0.122591
-0.305407
-0.792973
-1.636827
0.009978
0.355002
0.936622
1.701781
-0.401846
-1.388580
-1.088601
-1.447660
-0.758409
-1.375036
-1.057356
-1.471743
-0.677420
-1.271238
-1.331467
-1.073486
-1.470208
-0.679909
-1.275000
-1.323096
-1.093787
-1.456597
-0.725592
-1.336558
-1.169538
-1.372592
-0.982197
-1.498631
-0.589000
-1.127468
-1.572067
-0.243934
-0.346769
-0.870065
-1.682076
0.273892
1.074550
1.680987
-0.308572
-1.161561
-1.588604
-0.159021
-0.118747
-0.295451
-0.768860
-1.616144
-0.101706
0.042555
0.138141
0.371504
0.950164
1.699834
-0.393056
-1.368008
-1.150619
-1.390281
-0.933706
-1.494298
-0.615806
-1.173399
-1.511541
-0.498785
-0.955236
-1.674617
0.248557
1.008069
1.718237
-0.514914
-1.633437
-0.063439
0.151216
0.428098
1.077133
1.648333
-0.128065
-0.682307
-1.546734
-0.447606
-0.840843
-1.645124
0.063592
0.504916
1.257176
1.394437
0.899734
1.485022
0.658659
1.241734
1.393237
0.906495
1.487447
0.647956
1.225307
1.424861
0.809009
1.426490
0.886848
1.473766
0.703964
1.306367
1.248404
1.251153
1.257479
1.244594
1.268136
1.224441
1.302325
1.153744
1.399628
0.904406
1.485520
0.655809
1.237433
1.401720
0.881151
1.476295
0.695602
1.294983
1.276322
1.197290
1.344910
1.053293
1.480089
0.646812
1.225048
1.425539
0.806808
1.424567
0.893685
1.476832
0.691069
1.288856
1.290934
1.166761
1.385393
0.945181
1.496679
0.604132
1.153616
1.539424
0.385315
0.702231
1.521827
0.550529
1.053744
1.638713
-0.072080
-0.527029
-1.299068
-1.300735
-1.142493
-1.413274
-0.863478
-1.465375
-0.739757
-1.351227
-1.127858
-1.419214
-0.847115
-1.454772
-0.781470
-1.396478
-0.988609
-1.492937
-0.610166
-1.164406
-1.524621
-0.446383
-0.842612
-1.646508
0.071361
0.526608
1.298395
1.302359
1.138873
1.417052
0.851967
1.458140
0.768398
1.383145
1.031550
1.483097
0.639683
1.213548
1.446400
0.737843
1.352854
1.123824
1.423054
0.835294
1.446356
0.813651
1.425882
0.887946
1.474335
0.701612
1.303223
1.256224
1.236650
1.283063
1.194511
1.347788
1.046171
1.483329
0.635869
1.207591
1.456853
0.701910
1.307105
1.247079
1.253523
1.253158
1.252578
1.253775
1.251566
1.255607
1.248192
1.261708
1.236771
1.281746
1.197337
1.343753
1.056350
1.478584
0.651912
1.233024
1.410468
0.854378
1.460870
0.758032
1.371999
1.066204
1.466934
0.693478
1.294046
1.278860
1.192079
1.352280
1.034538
1.487981
0.620281
1.181931
1.498781
0.548457
1.054491
1.638706
-0.072193
-0.527341
-1.299648
-1.299341
-1.145584
-1.409978
-0.873434
-1.471085
-0.716656
-1.322849
-1.206068
-1.321892
-1.110554
-1.442176
-0.773176
-1.391057
-1.006842
-1.490074
-0.617694
-1.177320
-1.505776
-0.521399
-1.001374
-1.665399
0.206191
0.895463
1.721164
-0.510252
-1.624784
-0.109299
0.023504
0.086954
0.235503
0.621891
1.435022
0.895508
1.475414
0.696045
1.295743
1.274511
1.200959
1.339608
1.066530
1.473203
0.670133
1.260686
1.354428
1.014964
1.494998
0.596804
1.141581
1.555101
0.318550
0.539038
1.272802
1.355883
1.008554
1.496636
0.591628
1.132399
1.566314
0.269512
0.413710
1.021265
1.681001
-0.297993
-1.135179
-1.622020
0.001490
0.328532
0.874277
1.687778
-0.307506
-1.160270
-1.590461
-0.150347
-0.094971
-0.232143
-0.611533
-1.418821
-0.951666
-1.490457
-0.627239
-1.192586
-1.481846
-0.612257
-1.170073
-1.516737
-0.478106
-0.911717
-1.671990
0.225066
0.946431
1.728852
-0.567785
-1.735493
0.533433
1.672920
-0.154633
-0.759219
-1.634486
-0.009078
0.301752
0.810192
1.652063
-0.094818
-0.592206
-1.413756
-0.971980
-1.491360
-0.619656
-1.180243
-1.501294
-0.538793
-1.035788
-1.650122
0.129441
0.686408
1.552057
0.423195
0.786046
1.607036
0.144008
0.074509
0.177175
0.470311
1.163296
1.554028
0.319015
0.540400
1.275290
1.350386
1.023025
1.493024
0.602940
1.152347
1.541207
0.377816
0.684377
1.499618
0.644646
1.217851
1.438249
0.765274
1.383980
1.029692
1.483704
0.637730
1.210408
1.451931
0.718946
1.329484
1.188983
1.346744
1.050068
1.481490
0.642122
1.217620
1.439142
0.762250
1.380717
1.039965
1.479809
0.650540
1.230724
1.414843
0.840766
1.451626
0.793958
1.408451
0.948625
1.492343
0.620485
1.181387
1.499512
0.545663
1.049113
1.642217
-0.089737
-0.576292
-1.386987
-1.058502
-1.468679
-0.688572
-1.287135
-1.295231
-1.157454
-1.396461
-0.913463
-1.488793
-0.641346
-1.214969
-1.443719
-0.746930
-1.363536
-1.092480
-1.449573
-0.750887
-1.366669
-1.082854
-1.456447
-0.728317
-1.339816
-1.160513
-1.383690
-0.951508
-1.497475
-0.599720
-1.146032
-1.549379
-0.343174
-0.600301
-1.377874
-1.080708
-1.455796
-0.731085
-1.343192
-1.151085
-1.394683
-0.920200
-1.490821
-0.632112
-1.200216
-1.469242
-0.658144
-1.244133
-1.388867
-0.919278
-1.491770
-0.628594
-1.194475
-1.478735
-0.623713
-1.189302
-1.487429
-0.591465
-1.133959
-1.564657
-0.276790
-0.432572
-1.061925
-1.657501
0.174776
0.810291
1.677537
-0.236090
-0.976316
-1.726560
0.559583
1.720133
-0.436775
-1.470568
-0.805913
-1.414829
-0.925773
-1.487987
-0.642011
-1.216150
-1.441621
-0.753979
-1.371573
-1.068242
-1.465701
-0.697607
-1.299737
-1.265084
-1.219648
-1.311131
-1.133984
-1.420697
-0.841028
-1.450625
-0.797456
-1.411697
-0.937554
-1.490568
-0.629629
-1.196353
-1.475680
-0.634877
-1.207575
-1.457077
-0.701108
-1.306023
-1.249783
-1.248585
-1.262123
-1.235859
-1.283319
-1.194113
-1.348336
-1.044780
-1.483928
-0.633853
-1.204325
-1.462458
-0.682262
-1.279794
-1.312438
-1.118828
-1.436144
-0.792294
-1.410079
-0.943769
-1.491609
-0.624325
-1.187707
-1.489646
-0.583185
-1.119149
-1.581678
-0.200525
-0.231055
-0.587581
-1.378526
-1.081342
-1.455198
-0.733100
-1.345653
-1.144155
-1.402376
-0.897757
-1.482749
-0.667775
-1.255411
-1.365334
-0.985723
-1.499608
-0.584414
-1.119304
-1.581279
-0.202384
-0.236058
-0.600251
-1.399212
-1.016397
-1.485575
-0.633198
-1.202969
-1.464727
-0.674238
-1.268188
-1.338405
-1.056221
-1.479728
-0.647597
-1.226308
-1.423194
-0.814334
-1.431049
-0.870492
-1.465432
-0.738145
-1.349391
-1.133139
-1.413962
-0.863128
-1.465050
-0.741020
-1.352713
-1.123572
-1.423338
-0.834403
-1.445694
-0.816147
-1.427957
-0.880521
-1.470769
-0.716416
-1.322617
-1.206691
-1.320944
-1.112771
-1.440288
-0.779268
-1.397297
-0.986521
-1.493098
-0.609951
-1.164019
-1.525166
-0.444168
-0.837684
-1.643736
0.055545
0.482435
1.212952
1.478831
0.619655
1.182748
1.497743
0.552409
1.062054
1.633455
-0.046084
-0.454245
-1.155315
-1.567314
-0.260331
-0.390012
-0.968942
-1.696277
0.375894
1.327370
1.262929
1.218481
1.313533
1.128460
1.426122
0.824186
1.437916
0.845151
1.449811
0.799514
1.413624
0.930943
1.489181
0.636346
1.207162
1.457444
0.699868
1.304340
1.253971
1.240833
1.275844
1.209130
1.326378
1.098772
1.451775
0.741827
1.356272
1.113680
1.432360
0.806191
1.422698
0.899996
1.479459
0.679864
1.273088
1.327119
1.084121
1.463404
0.702851
1.307008
1.247119
1.253466
1.253260
1.252390
1.254119
1.250936
1.256754
1.246066
1.265510
1.229516
1.293986
1.171789
1.378087
0.965785
1.498780
0.591692
1.132079
1.566645
0.268055
0.409923
1.012995
1.684518
-0.316473
-1.181836
-1.559678
-0.289877
-0.466666
-1.133059
-1.590593
-0.155152
-0.107917
-0.266643
-0.698060
-1.540142
-0.473309
-0.897005
-1.668296
0.201442
0.883478
1.717362
-0.484672
-1.572161
-0.372055
-0.664659
-1.473068
-0.751015
-1.362108
-1.095666
-1.447244
-0.758458
-1.375171
-1.056954
-1.471951
-0.676727
-1.270230
-1.333695
-1.067990
-1.473441
-0.668950
-1.258952
-1.358118
-1.005170
-1.497107
-0.590442
-1.130262
-1.568836
-0.258330
-0.384567
-0.956710
-1.697502
0.380638
1.338718
1.232915
1.273301
1.216063
1.315509
1.124174
1.430165
0.811501
1.427424
0.883232
1.472060
0.711065
1.315714
1.224677
1.292400
1.176319
1.372219
0.981914
1.498741
0.588623
1.126793
1.572845
0.240451
0.337579
0.848533
1.671970
-0.212313
-0.912932
-1.725480
0.540248
1.683903
-0.218393
-0.931314
-1.728290
0.561277
1.723575
-0.458192
-1.517715
-0.616438
-1.169747
-1.516337
-0.479824
-0.915375
-1.672621
0.229340
0.957733
1.728569
-0.568292
-1.736350
0.538912
1.683541
-0.216053
-0.925089
-1.727604
0.555791
1.713376
-0.394992
-1.375177
-1.129628
-1.412562
-0.868343
-1.468050
-0.728931
-1.338219
-1.164558
-1.378814
-0.965102
-1.498653
-0.592334
-1.133208
-1.565298
-0.274006
-0.425365
-1.046496
-1.667647
0.227721
0.952507
1.728720
-0.568177
-1.736173
0.537777
1.681350
-0.203286
-0.890971
-1.720053
0.502569
1.609190
0.189960
0.197496
0.501368
1.223262
1.457710
0.695690
1.298816
1.267580
1.214737
1.318856
1.116290
1.437339
0.788710
1.406631
0.955451
1.493055
0.616336
1.174512
1.509918
0.505182
0.968443
1.673266
-0.243582
-0.994923
-1.722374
0.537556
1.678169
-0.185131
-0.842102
-1.698432
0.363180
1.297791
1.336425
1.055442
1.480571
0.644546
1.221509
1.432077
0.785586
1.404837
0.961741
1.493497
0.613344
1.169529
1.517247
0.476108
0.907447
1.671160
-0.219552
-0.931808
-1.728140
0.560451
1.722037
-0.448596
-1.496743
-0.703197
-1.300786
-1.261552
-1.226566
-1.299953
-1.158795
-1.393835
-0.921254
-1.491230
-0.630308
-1.197293
-1.474108
-0.640590
-1.216744
-1.440915
-0.756305
-1.374177
-1.060264
-1.470190
-0.682620
-1.278739
-1.314623
-1.113782
-1.440593
-0.778010
-1.396040
-0.990647
-1.492682
-0.610757
-1.165434
-1.523165
-0.452287
-0.855681
-1.653258
0.110399
0.635112
1.480998
0.726989
1.333337
1.177555
1.362319
1.009766
1.495003
0.597823
1.143312
1.552916
0.327984
0.562651
1.314824
1.256515
1.233758
1.288231
1.183778
1.362555
1.007863
1.495495
0.596267
1.140568
1.556360
0.313099
0.525318
1.247546
1.408995
0.856176
1.462199
0.752835
1.366236
1.083690
1.455906
0.730092
1.342010
1.154403
1.390884
0.931123
1.493760
0.618437
1.177789
1.504974
0.524532
1.007643
1.663160
-0.195044
-0.865485
-1.710080
0.437091
1.469252
0.810732
1.418994
0.911261
1.483686
0.661484
1.246134
1.384435
0.932166
1.495223
0.612479
1.167762
1.519765
0.466017
0.885708
1.665389
-0.183002
-0.833866
-1.693394
0.332020
1.221774
1.494128
0.558859
1.074670
1.623911
0.000905
-0.322277
-0.859415
-1.681365
0.267703
1.058625
1.692463
-0.371549
-1.316391
-1.290940
-1.161241
-1.392538
-0.924724
-1.492233
-0.625697
-1.189776
-1.486333
-0.595601
-1.141264
-1.555704
-0.315911
-0.532405
-1.260667
-1.382012
-0.936455
-1.496356
-0.607154
-1.158726
-1.532481
-0.414197
-0.769770
-1.593300
-0.214729
-0.266240
-0.675666
-1.509888
-0.605070
-1.152544
-1.540542
-0.380669
-0.691183
-1.508242
-0.608656
-1.158844
-1.532032
-0.416093
-0.774130
-1.597204
-0.194867
-0.212941
-0.541218
-1.298053
-1.300219
-1.143884
-1.411776
-0.868017
-1.468041
-0.729029
-1.338335
-1.164236
-1.379208
-0.964008
-1.498597
-0.592774
-1.133975
-1.564378
-0.278064
-0.435861
-1.068919
-1.652400
0.148390
0.738253
1.612922
0.124100
0.019262
0.028529
0.075151
0.202037
0.536366
1.291020
1.317066
1.105402
1.447844
0.754400
1.370776
1.070445
1.464405
0.701922
1.305610
1.250590
1.247121
1.264746
1.230857
1.291766
1.176503
1.372092
0.982243
1.498725
0.588617
1.126786
1.572853
0.240416
0.337486
0.848315
1.671855
-0.211627
-0.911100
-1.725115
0.537629
1.678856
-0.189047
-0.852674
-1.704159
0.399159
1.382905
1.106112
1.434039
0.802009
1.418890
0.913344
1.484276
0.658805
1.242098
1.392533
0.908569
1.488208
0.644595
1.220055
1.434539
0.777520
1.396783
0.988457
1.492900
0.610340
1.164701
1.524204
0.448077
0.846371
1.648540
-0.083027
-0.559121
-1.357369
-1.147202
-1.396475
-0.915471
-1.489315
-0.638918
-1.211123
-1.450528
-0.723780
-1.335607
-1.172359
-1.368993
-0.991951
-1.497859
-0.590111
-1.129541
-1.569667
-0.254640
-0.374907
-0.934870
-1.697549
0.376544
1.329148
1.258313
1.227345
1.299240
1.160276
1.392106
0.926235
1.492622
0.623872
1.186779
1.491091
0.577747
1.109294
1.592171
0.152286
0.099866
0.245175
0.644425
1.468403
0.772411
1.385063
1.025038
1.485332
0.632405
1.201774
1.466759
0.667010
1.257512
1.361357
0.996464
1.498504
0.586649
1.123418
1.576708
0.223088
0.291509
0.738092
1.584115
0.265171
0.399054
0.988799
1.692390
-0.357158
-1.282246
-1.372180
-0.960843
-1.500030
-0.587710
-1.124955
-1.574926
-0.231118
-0.312868
-0.789794
-1.632502
-0.013349
0.289526
0.780386
1.628508
0.036027
-0.225955
-0.621563
-1.436404
-0.890856
-1.473385
-0.704587
-1.307241
-1.246222
-1.255117
-1.250221
-1.257928
-1.243892
-1.269362
-1.222058
-1.306176
-1.145235
-1.409018
-0.876565
-1.472759
-0.709788
-1.313970
-1.229147
-1.284945
-1.191916
-1.351307
-1.037209
-1.486975
-0.623635
-1.187530
-1.490044
-0.581673
-1.116420
-1.584650
-0.186958
-0.194408
-0.493772
-1.208479
-1.483843
-0.601438
-1.151658
-1.542342
-0.373002
-0.672851
-1.484578
-0.705742
-1.306480
-1.247784
-1.252310
-1.255369
-1.248509
-1.261151
-1.237824
-1.279939
-1.201014
-1.338436
-1.069575
-1.471452
-0.676064
-1.269403
-1.335538
-1.063411
-1.475990
-0.660297
-1.245941
-1.385037
-0.930410
-1.494807
-0.614465
-1.171105
-1.514913
-0.485420
-0.927250
-1.674156
0.240359
0.986739
1.724453
-0.548685
-1.699563
0.311162
1.171705
1.574765
0.222523
0.290417
0.735457
1.581326
0.278933
0.434677
1.066140
1.654440
-0.158914
-0.767067
-1.641657
0.030352
0.412377
1.066088
1.658933
-0.183452
-0.833774
-1.693242
0.331113
1.219529
1.498128
0.543529
1.045379
1.644586
-0.101622
-0.609361
-1.441337
-0.876324
-1.466183
-0.734220
-1.344751
-1.146329
-1.400024
-0.904660
-1.485521
-0.655755
-1.237353
-1.401876
-0.880679
-1.476055
-0.696599
-1.296344
-1.273038
-1.203929
-1.335247
-1.077257
-1.466815
-0.691707
-1.291712
-1.284453
-1.180478
-1.368004
-0.993144
-1.497835
-0.589966
-1.129294
-1.569957
-0.253349
-0.371523
-0.927169
-1.696920
