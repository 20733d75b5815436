-0.445273
1.010756
-0.56386
0.858114
-0.200061
1.2014
-1.080725
-0.274733
0.570113
0.462539
0.871514
0.075409
1.253493
-1.17712
-0.563809
0.201832
0.773827
0.222218
1.163015
-0.82698
0.391451
0.537378
0.71315
0.449198
0.931454
-0.079891
1.270501
-1.283808
-0.926279
-0.586333
0.240816
0.742911
0.299562
1.097241
-0.595645
0.832461
-0.148883
1.218706
-1.124007
-0.403136
0.435272
0.613813
0.603108
0.674909
0.543229
0.789336
0.290698
1.118493
-0.664229
0.717868
0.079263
1.206565
-1.014339
-0.078467
0.687079
0.315552
1.066721
-0.498386
0.972273
-0.472955
0.97852
-0.482389
0.967777
-0.455946
0.999292
-0.534801
0.899371
-0.292855
1.149741
-0.938524
0.111764
0.700955
0.345656
1.043017
-0.419343
1.066717
-0.718843
0.596585
0.286068
1.064407
-0.500327
0.968865
-0.464276
0.988886
-0.508338
0.934896
-0.376144
1.082391
-0.753041
0.530818
0.379612
0.957498
-0.169639
1.246961
-1.227768
-0.736291
-0.127305
0.756423
0.160761
1.190745
-0.936795
0.128604
0.695807
0.360776
1.026519
-0.367006
1.119385
-0.864333
0.289915
0.623029
0.543544
0.773293
0.325888
1.083304
-0.5452
0.908851
-0.319974
1.129319
-0.881497
0.250944
0.647389
0.488526
0.860096
0.110887
1.240814
-1.122202
-0.390829
0.449493
0.59989
0.631033
0.622483
0.646831
0.600998
0.688371
0.516904
0.832446
0.184919
1.201861
-0.966782
0.052024
0.706176
0.317448
1.07077
-0.509934
0.957185
-0.435665
1.02143
-0.591346
0.816862
-0.111574
1.227631
-1.14338
-0.461954
0.358224
0.68176
0.456752
0.912456
-0.028582
1.272593
-1.275866
-0.897188
-0.509684
0.367154
0.658372
0.503312
0.842859
0.156417
1.218605
-1.032073
-0.125663
0.668271
0.337081
1.041408
-0.417218
1.068724
-0.724203
0.586358
0.301397
1.048732
-0.449354
1.031933
-0.625645
0.761575
0.000312
1.228472
-1.112708
-0.364826
0.47985
0.568194
0.691973
0.500101
0.857451
0.120719
1.236833
-1.105443
-0.339756
0.506759
0.538546
0.745983
0.382476
1.018991
-0.338938
1.144867
-0.93669
0.115117
0.70044
0.347672
1.040906
-0.412577
1.073964
-0.73853
0.558591
0.341607
1.004203
-0.309312
1.167317
-1.000476
-0.051137
0.696196
0.306094
1.077688
-0.534148
0.923867
-0.355187
1.10054
-0.802218
0.429186
0.501453
0.776718
0.305828
1.102072
-0.608641
0.812001
-0.105676
1.227966
-1.142763
-0.459881
0.361084
0.679501
0.461914
0.90514
-0.008415
1.271443
-1.265718
-0.861427
-0.418594
0.496262
0.529635
0.75616
0.358401
1.047016
-0.427219
1.058582
-0.697
0.637442
0.222036
1.122213
-0.696495
0.657516
0.185794
1.148928
-0.792311
0.465819
0.458525
0.845403
0.13697
1.227356
-1.067872
-0.228285
0.606678
0.416232
0.939455
-0.110735
1.264669
-1.272364
-0.887073
-0.483367
0.406777
0.623335
0.578068
0.719173
0.449326
0.9331
-0.084149
1.270017
-1.283364
-0.924827
-0.582436
0.247628
0.739422
0.308846
1.088286
-0.565459
0.878845
-0.250953
1.175485
-1.009757
-0.074808
0.689238
0.312489
1.070063
-0.509301
0.957877
-0.437329
1.019604
-0.586628
0.824097
-0.126777
1.224727
-1.137973
-0.445559
0.380676
0.663452
0.497967
0.851876
0.133419
1.230642
-1.080246
-0.264511
0.577974
0.452971
0.886136
0.03656
1.263969
-1.225698
-0.72408
-0.101718
0.768291
0.143105
1.201816
-0.979176
0.018244
0.705781
0.308096
1.078842
-0.537032
0.919887
-0.345779
1.108577
-0.824255
0.381418
0.549052
0.692384
0.493563
0.866669
0.096506
1.246962
-1.147928
-0.470745
0.34538
0.691774
0.433642
0.944269
-0.118209
1.263718
-1.271239
-0.883353
-0.47381
0.4207
0.610073
0.605144
0.670342
0.552441
0.773835
0.327383
1.082099
-0.541098
0.914728
-0.333748
1.118475
-0.851507
0.320453
0.600781
0.590822
0.691535
0.507737
0.846544
0.149029
1.22287
-1.048866
-0.173307
0.643291
0.368656
1.002717
-0.297022
1.177304
-1.029569
-0.130827
0.667167
0.337595
1.040591
-0.414684
1.07143
-0.731551
0.572195
0.322164
1.026353
-0.37811
1.107751
-0.831392
0.364629
0.564447
0.663348
0.553291
0.770421
0.335018
1.073994
-0.514343
0.95183
-0.422675
1.035433
-0.627772
0.758893
0.005383
1.227627
-1.108281
-0.351313
0.494726
0.55195
0.721909
0.435971
0.950474
-0.133971
1.260015
-1.262884
-0.854821
-0.401871
0.517453
0.504578
0.798798
0.258065
1.146403
-0.762516
0.529917
0.378108
0.958823
-0.173647
1.245432
-1.223637
-0.722572
-0.098045
0.76977
0.141021
1.203089
-0.984087
0.005128
0.704737
0.306222
1.08014
-0.541517
0.913505
-0.330744
1.120903
-0.858217
0.30512
0.612197
0.566837
0.733834
0.416134
0.977716
-0.21346
1.229523
-1.180457
-0.582013
0.171628
0.784157
0.190624
1.184375
-0.906653
0.204485
0.669464
0.43389
0.937274
-0.09971
1.267264
-1.278252
-0.907322
-0.536002
0.325586
0.69079
0.429608
0.948849
-0.131557
1.260424
-1.263605
-0.857248
-0.407905
0.509884
0.513654
0.783589
0.29448
1.113671
-0.648023
0.746194
0.026066
1.222907
-1.085882
-0.283922
0.561379
0.473619
0.854373
0.120151
1.236101
-1.103079
-0.332666
0.514143
0.53012
0.760804
0.348684
1.058029
-0.46259
1.017823
-0.589127
0.819447
-0.11683
1.226725
-1.141846
-0.457319
0.364649
0.676648
0.468402
0.895834
0.016994
1.268346
-1.247084
-0.796803
-0.262978
0.664139
0.303594
1.070205
-0.512395
0.953493
-0.426526
1.031353
-0.617123
0.776228
-0.02868
1.231717
-1.132581
-0.426321
0.405776
0.641588
0.545443
0.775965
0.320664
1.088834
-0.563585
0.881972
-0.258099
1.171331
-0.998251
-0.043708
0.69785
0.305095
1.079039
-0.538527
0.917696
-0.34059
1.112906
-0.836162
0.355038
0.572679
0.647366
0.585087
0.714953
0.459906
0.918367
-0.042786
1.272947
-1.281389
-0.916855
-0.561289
0.28388
0.71879
0.361841
1.032336
-0.383454
1.10385
-0.820913
0.387697
0.543294
0.703073
0.470951
0.900409
0.006253
1.270068
-1.256426
-0.829029
-0.339132
0.590277
0.410463
0.941211
-0.117092
1.263169
-1.268961
-0.875416
-0.453583
0.449343
0.581253
0.661806
0.561193
0.757629
0.364756
1.041023
-0.407795
1.079492
-0.753761
0.528429
0.38294
0.953229
-0.157221
1.251363
-1.239438
-0.775282
-0.213317
0.703709
0.242715
1.128638
-0.710539
0.63178
0.228035
1.116734
-0.677522
0.692369
0.125618
1.185619
-0.930283
0.144089
0.691849
0.37311
1.012659
-0.323738
1.157069
-0.971455
0.025907
0.707624
0.306748
1.080555
-0.542615
0.911962
-0.32713
1.123769
-0.866138
0.286858
0.624956
0.539259
0.780366
0.309219
1.100247
-0.601994
0.822718
-0.128209
1.223803
-1.135233
-0.437115
0.391932
0.65381
0.519125
0.818856
0.217003
1.17973
-0.883368
0.261443
0.639296
0.506254
0.832978
0.180484
1.204289
-0.976292
0.026881
0.706101
0.310055
1.077242
-0.531615
0.927512
-0.363875
1.092887
-0.781325
0.47321
0.452103
0.855807
0.110263
1.239721
-1.118592
-0.379831
0.462442
0.586657
0.656901
0.571871
0.739219
0.40654
0.990381
-0.251236
1.208747
-1.120869
-0.396262
0.443907
0.605247
0.620318
0.642861
0.607516
0.676152
0.542202
0.79127
0.286109
1.122779
-0.679054
0.691273
0.127282
1.184701
-0.926739
0.153027
0.689194
0.380924
1.003614
-0.29586
1.178537
-1.033289
-0.141199
0.662101
0.343911
1.033046
-0.390884
1.096008
-0.798991
0.435061
0.495314
0.787048
0.281371
1.125277
-0.688335
0.674256
0.157031
1.167755
-0.862002
0.31006
0.606807
0.577517
0.715106
0.457327
0.921725
-0.05221
1.272701
-1.283339
-0.923932
-0.580112
0.251678
0.737288
0.314473
1.082736
-0.546902
0.906079
-0.313441
1.134281
-0.895262
0.218193
0.66477
0.446771
0.919984
-0.050888
1.27237
-1.281762
-0.918367
-0.565285
0.277125
0.722897
0.351525
1.043872
-0.420078
1.06611
-0.717249
0.599608
0.281484
1.068956
-0.515289
0.948955
-0.415307
1.043214
-0.648206
0.724725
0.070221
1.210514
-1.030416
-0.123306
0.669589
0.335319
1.043462
-0.423743
1.061657
-0.705084
0.622496
0.245973
1.102045
-0.626512
0.781089
-0.042094
1.231846
-1.137051
-0.440485
0.387247
0.65791
0.51019
0.832962
0.181702
1.203667
-0.973828
0.033424
0.706288
0.311648
1.075912
-0.527128
0.933765
-0.378821
1.079221
-0.744253
0.548289
0.355855
0.987201
-0.257636
1.203234
-1.10417
-0.345899
0.501245
0.544485
0.735323
0.406365
0.989411
-0.248598
1.210302
-1.125342
-0.409861
0.427217
0.621521
0.587361
0.703467
0.483396
0.883899
0.051231
1.261495
-1.212549
-0.679938
-0.011007
0.795849
0.109972
1.221823
-1.057001
-0.197606
0.628232
0.388172
0.977521
-0.221315
1.224684
-1.166186
-0.53658
0.247058
0.753573
0.279097
1.117019
-0.663095
0.719532
0.076254
1.207719
-1.019143
-0.091799
0.682459
0.32041
1.06101
-0.479918
0.995854
-0.53239
0.901941
-0.298615
1.145744
-0.927404
0.139614
0.69449
0.366641
1.020151
-0.346998
1.137474
-0.915487
0.16788
0.685897
0.391728
0.990938
-0.257223
1.204652
-1.108828
-0.359904
0.486008
0.561343
0.704654
0.473252
0.897842
0.013407
1.269101
-1.250842
-0.809717
-0.29315
0.636773
0.344383
1.024992
-0.367538
1.11838
-0.861344
0.296836
0.618241
0.55394
0.755882
0.366281
1.038939
-0.401267
1.08626
-0.772326
0.490795
0.43107
0.887088
0.027626
1.265058
-1.232233
-0.746239
-0.149292
0.744925
0.178334
1.178953
-0.892403
0.23875
0.652477
0.475608
0.879058
0.060842
1.258535
-1.199222
-0.635828
0.074246
0.801534
0.122834
1.219337
-1.044646
-0.161997
0.649866
0.360145
1.013374
-0.329653
1.151872
-0.956429
0.064902
0.707174
0.319337
1.069385
-0.505218
0.963473
-0.451157
1.004082
-0.5468
0.882638
-0.25471
1.173963
-1.005879
-0.064321
0.692444
0.309433
1.073685
-0.521089
0.941958
-0.398526
1.060235
-0.693295
0.645149
0.209308
1.132211
-0.73187
0.589777
0.293468
1.056361
-0.474216
1.002074
-0.548079
0.880075
-0.248769
1.177382
-1.015351
-0.090099
0.68403
0.317915
1.063711
-0.488699
0.984756
-0.504253
0.939448
-0.386863
1.072306
-0.725835
0.58412
0.304574
1.045364
-0.438529
1.044379
-0.658577
0.7061
0.104419
1.196566
-0.973151
0.033137
0.706517
0.311108
1.076452
-0.528916
0.931283
-0.372877
1.084733
-0.759166
0.518553
0.395794
0.936251
-0.108455
1.264408
-1.270755
-0.881423
-0.468897
0.427763
0.603157
0.619012
0.644501
0.604169
0.682323
0.52946
0.812237
0.235217
1.166214
-0.833511
0.377227
0.550726
0.688549
0.501479
0.854492
0.128225
1.233329
-1.091073
-0.296619
0.549502
0.488281
0.831065
0.179546
1.204188
-0.976232
0.027016
0.706109
0.31008
1.077223
-0.531551
0.927602
-0.36409
1.092694
-0.780801
0.474299
0.450817
0.857759
0.105193
1.241836
-1.127461
-0.407085
0.429756
0.619308
0.591967
0.695198
0.500969
0.857202
0.121578
1.236467
-1.103917
-0.335147
0.511572
0.533068
0.755645
0.360521
1.044728
-0.419884
1.066595
-0.718639
0.596959
0.285504
1.064971
-0.502176
0.966438
-0.458256
0.995934
-0.526114
0.911266
-0.320402
1.129659
-0.882703
0.248068
0.649037
0.484672
0.865841
0.095849
1.24689
-1.147875
-0.470595
0.345593
0.691613
0.434019
0.943762
-0.116757
1.264044
-1.271956
-0.885809
-0.480107
0.411554
0.61884
0.587317
0.702734
0.484827
0.88174
0.056996
1.259974
-1.20545
-0.656361
0.035231
0.801354
0.111534
1.22299
-1.060528
-0.20771
0.621441
0.397022
0.965755
-0.186648
1.240954
-1.211947
-0.684056
-0.018691
0.794294
0.111129
1.220999
-1.053835
-0.188495
0.634107
0.380523
0.987516
-0.251105
1.207979
-1.118231
-0.388224
0.453526
0.595573
0.639468
0.606185
0.677397
0.539443
0.795821
0.27517
1.13274
-0.71379
0.626528
0.23631
1.109779
-0.653359
0.735304
0.047052
1.217492
-1.061085
-0.211015
0.619336
0.399688
0.962151
-0.176121
1.245219
-1.223635
-0.72263
-0.098163
0.769721
0.141094
1.203046
-0.983919
0.005579
0.704781
0.306271
1.080111
-0.541415
0.913651
-0.331086
1.12063
-0.857462
0.306852
0.61094
0.569508
0.729207
0.426413
0.964203
-0.173639
1.24705
-1.22928
-0.741465
-0.138463
0.75072
0.169449
1.185018
-0.91514
0.183033
0.678557
0.410295
0.967888
-0.188442
1.240652
-1.211436
-0.682414
-0.015396
0.794944
0.110671
1.221336
-1.055124
-0.192202
0.631745
0.383598
0.983517
-0.239149
1.214986
-1.138411
-0.449877
0.375132
0.668024
0.487782
0.867303
0.093234
1.248021
-1.152611
-0.485509
0.32421
0.70719
0.397097
0.991396
-0.256884
1.205034
-1.110014
-0.363473
0.482038
0.565653
0.696663
0.490221
0.872555
0.081172
1.252542
-1.172054
-0.547433
0.228827
0.762464
0.254757
1.137877
-0.736244
0.582487
0.30412
1.045262
-0.438365
1.044549
-0.659025
0.705325
0.105816
1.195921
-0.970574
0.039956
0.706593
0.313004
1.074817
-0.523424
0.938884
-0.391131
1.067488
-0.712682
0.609164
0.266682
1.083182
-0.562593
0.88184
-0.257476
1.171741
-0.99941
-0.046825
0.697108
0.30561
1.078376
-0.536369
0.920744
-0.347789
1.106883
-0.819603
0.391616
0.539411
0.710135
0.455815
0.922167
-0.053804
1.272597
-1.283446
-0.924349
-0.581224
0.249745
0.738311
0.311779
1.085405
-0.555812
0.893124
-0.283482
1.15543
-0.954071
0.072277
0.706465
0.322953
1.065921
-0.493778
0.978433
-0.488397
0.959586
-0.435646
1.022174
-0.593468
0.813566
-0.104686
1.228727
-1.145084
-0.467086
0.351038
0.687356
0.44387
0.930377
-0.078682
1.270446
-1.283251
-0.924293
-0.581019
0.250096
0.738127
0.312265
1.084925
-0.554208
0.895472
-0.288881
1.151809
-0.943993
0.097971
0.703365
0.336781
1.05222
-0.448998
1.033427
-0.629859
0.754617
0.013818
1.226118
-1.100565
-0.327906
0.5193
0.524088
0.771255
0.324458
1.083994
-0.547723
0.905197
-0.311451
1.135756
-0.899355
0.208352
0.669419
0.435135
0.935746
-0.095328
1.268001
-1.279557
-0.911772
-0.547726
0.306464
0.704194
0.397694
0.989834
-0.252372
1.207782
-1.117943
-0.387382
0.454526
0.594554
0.641466
0.602296
0.684575
0.524589
0.820102
0.215783
1.180844
-0.887413
0.25175
0.645047
0.493005
0.853238
0.12868
1.232789
-1.089074
-0.290677
0.554987
0.481582
0.841807
0.15238
1.220035
-1.038165
-0.142891
0.659966
0.347356
1.029071
-0.378375
1.108287
-0.833132
0.360734
0.56788
0.656738
0.566537
0.747672
0.387342
1.014255
-0.323995
1.157314
-0.972326
0.02361
0.707522
0.306261
1.080942
-0.543933
0.910074
-0.322709
1.127225
-0.875702
0.264572
0.639292
0.5072
0.831635
0.183897
1.202145
-0.968046
0.048686
0.706268
0.316266
1.071847
-0.513518
0.952373
-0.423876
1.034172
-0.624481
0.764285
-0.005129
1.229249
-1.117012
-0.378029
0.464829
0.5841
0.661807
0.562046
0.756289
0.367852
1.037445
-0.396454
1.091188
-0.785903
0.462654
0.46456
0.836654
0.159383
1.215432
-1.020369
-0.092985
0.681784
0.321342
1.05997
-0.476548
1.000054
-0.543114
0.887054
-0.264544
1.168139
-0.989732
-0.020955
0.702466
0.302872
1.082315
-0.549108
0.902568
-0.305212
1.140354
-0.912135
0.17732
0.68234
0.401373
0.979162
-0.221849
1.224845
-1.166897
-0.538856
0.243419
0.755389
0.274167
1.121382
-0.678247
0.692389
0.125363
1.185715
-0.930678
0.143088
0.692133
0.37226
1.013631
-0.32675
1.154618
-0.964424
0.044225
0.707934
0.311628
1.076424
-0.528675
0.931631
-0.373714
1.083962
-0.757078
0.522754
0.390296
0.943563
-0.129348
1.259646
-1.260195
-0.845433
-0.378719
0.54557
0.469678
0.854834
0.117866
1.237001
-1.10688
-0.344157
0.502114
0.543787
0.736648
0.403425
0.993142
-0.259837
1.203421
-1.105463
-0.34984
0.497018
0.54921
0.72682
0.425188
0.964947
-0.176016
1.24611
-1.22671
-0.732912
-0.120037
0.759954
0.155447
1.194157
-0.949781
0.095331
0.702343
0.338
1.050761
-0.44434
1.038816
-0.644095
0.730842
0.058989
1.214381
-1.046914
-0.170125
0.645406
0.365794
1.006295
-0.307943
1.169128
-1.005987
-0.066075
0.692092
0.30959
1.073443
-0.520315
0.943015
-0.401081
1.057692
-0.686521
0.657473
0.188865
1.147304
-0.786168
0.478907
0.443057
0.868852
0.076051
1.252559
-1.173649
-0.552665
0.220292
0.766261
0.24407
1.14648
-0.766963
0.520419
0.390741
0.942376
-0.12608
1.260458
-1.262081
-0.851851
-0.394534
0.526525
0.49352
0.81697
0.21364
1.181192
-0.88921
0.247386
0.647557
0.487153
0.862022
0.105831
1.242927
-1.131064
-0.418149
0.415893
0.632402
0.564863
0.743022
0.396544
1.002761
-0.288777
1.184079
-1.049494
-0.186789
0.636306
0.377124
0.99178
-0.263942
1.200003
-1.095192
-0.319223
0.528778
0.512784
0.790506
0.278975
1.128194
-0.698258
0.655869
0.188294
1.147124
-0.785764
0.479743
0.442056
0.870344
0.072119
1.253822
-1.17926
-0.57077
0.190133
0.778158
0.209297
1.17212
-0.860623
0.314695
0.603167
0.585073
0.701715
0.486157
0.879627
0.062607
1.2584
-1.198218
-0.632498
0.08046
0.801187
0.125476
1.218314
-1.040362
-0.149801
0.656475
0.351717
1.023756
-0.361791
1.123877
-0.876877
0.260684
0.641798
0.501538
0.840382
0.161722
1.215499
-1.019897
-0.091615
0.68228
0.320806
1.060601
-0.478582
0.997524
-0.536649
0.896067
-0.285106
1.15502
-0.953233
0.074393
0.706282
0.323949
1.064964
-0.490623
0.982493
-0.498598
0.946708
-0.404339
1.055127
-0.67991
0.669349
0.168788
1.160919
-0.83619
0.369376
0.558129
0.674702
0.530127
0.808963
0.242849
1.160123
-0.811385
0.426354
0.502096
0.774965
0.309829
1.098098
-0.595199
0.833463
-0.151085
1.218082
-1.122537
-0.398702
0.44069
0.608499
0.613828
0.65505
0.583421
0.719982
0.449302
0.933374
-0.08487
1.269928
-1.283265
-0.924498
-0.581554
0.249164
0.738618
0.310969
1.086203
-0.55848
0.889201
-0.274494
1.161275
-0.970331
0.030224
0.707622
0.308047
1.079436
-0.538842
0.917339
-0.339769
1.113582
-0.83802
0.350885
0.576225
0.640416
0.598683
0.690335
0.512417
0.839501
0.167058
1.212779
-1.009047
-0.061613
0.691971
0.311162
1.072041
-0.515631
0.949387
-0.41656
1.041885
-0.644702
0.730669
0.059162
1.2143
-1.046587
-0.169192
0.645947
0.365095
1.007172
-0.310625
1.167068
-1.000056
-0.050035
0.696478
0.305874
1.077961
-0.535037
0.922618
-0.352225
1.103098
-0.809223
0.414151
0.517104
0.74989
0.367863
1.035515
-0.390848
1.096787
-0.801373
0.429958
0.500779
0.777896
0.303062
1.104784
-0.617847
0.797006
-0.07466
1.231298
-1.144931
-0.465824
0.352733
0.686065
0.446861
0.92626
-0.067083
1.271578
-1.283799
-0.925924
-0.585409
0.242437
0.742091
0.301752
1.095151
-0.588572
0.843561
-0.172806
1.211262
-1.105859
-0.348716
0.497998
0.548182
0.728695
0.421061
0.9704
-0.192027
1.239496
-1.208497
-0.672803
0.003721
0.79814
0.109279
1.222723
-1.06029
-0.207083
0.621876
0.396453
0.966518
-0.188884
1.240007
-1.209331
-0.675472
-0.001567
0.797355
0.109445
1.222437
-1.059259
-0.204112
0.623896
0.393822
0.970035
-0.199208
1.235453
-1.196644
-0.634103
0.078085
0.801233
0.124662
1.218613
-1.041626
-0.153396
0.65457
0.354135
1.020795
-0.35259
1.132191
-0.900376
0.204709
0.671219
0.430663
0.941707
-0.112337
1.264845
-1.273466
-0.890947
-0.493341
0.391976
0.636894
0.549705
0.768023
0.339109
1.069414
-0.499373
0.971702
-0.471699
0.980011
-0.4861
0.963193
-0.444666
1.012138
-0.567594
0.852614
-0.188009
1.206298
-1.093619
-0.312515
0.535182
0.505257
0.803156
0.248494
1.154498
-0.791462
0.469372
0.454127
0.852087
0.119764
1.235545
-1.101272
-0.327256
0.519683
0.523725
0.771903
0.32295
1.085555
-0.552916
0.897664
-0.293995
1.148293
-0.934206
0.12265
0.698678
0.353384
1.034771
-0.393037
1.094162
-0.793979
0.445686
0.483716
0.806132
0.235327
1.164309
-0.827265
0.391179
0.537591
0.712748
0.450063
0.930245
-0.07648
1.270885
-1.284151
-0.927396
-0.589335
0.235539
0.745529
0.292522
1.103862
-0.61816
0.796188
-0.072929
1.23141
-1.144798
-0.465366
0.353369
0.685572
0.447997
0.924689
-0.062672
1.271908
-1.283651
-0.925293
-0.58373
0.245375
0.740588
0.305753
1.091298
-0.575577
0.863585
-0.216764
1.193294
-1.058561
-0.210785
0.620229
0.398206
0.964073
-0.18175
1.242976
-1.217509
