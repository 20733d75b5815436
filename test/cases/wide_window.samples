-0.804819
-0.281291
0.647780
0.328146
1.043582
-0.426246
1.058715
-0.697101
0.637284
0.222286
1.122010
-0.695782
0.658846
0.183556
1.150484
-0.797991
0.453639
0.472498
0.823535
0.192255
1.195314
-0.942608
0.114681
0.698805
0.350744
1.037412
-0.401489
1.085553
-0.770242
0.495084
0.425776
0.894726
0.006985
1.268349
-1.250099
-0.807342
-0.287552
0.642037
0.336638
1.033956
-0.395699
1.090978
-0.785036
0.464500
0.462426
0.839978
0.150940
1.220097
-1.038809
-0.144746
0.659025
0.348536
1.027639
-0.373899
1.112572
-0.845111
0.333873
0.590407
0.612150
0.652504
0.587579
0.712403
0.465749
0.910030
-0.019693
1.272466
-1.272746
-0.886095
-0.481055
0.410192
0.620123
0.584683
0.707440
0.474744
0.896697
0.016731
1.268617
-1.248127
-0.800363
-0.271251
0.656883
0.314531
1.058563
-0.474418
1.002467
-0.549241
0.878407
-0.245012
1.179479
-1.021143
-0.105982
0.677932
0.324777
1.055708
-0.462893
1.016735
-0.586117
0.824073
-0.126571
1.224794
-1.138139
-0.446066
0.379994
0.664027
0.496694
0.853822
0.128392
1.233068
-1.090123
-0.293796
0.552120
0.485089
0.836200
0.166605
1.212000
-1.006539
-0.054769
0.693839
0.309592
1.073966
-0.521885
0.940880
-0.395922
1.062808
-0.700162
0.632524
0.229830
1.115807
-0.674086
0.698594
0.114527
1.191215
-0.952233
0.087919
0.703509
0.333482
1.055359
-0.459250
1.021333
-0.598144
0.805513
-0.087836
1.230853
-1.147349
-0.473718
0.341623
0.694496
0.427233
0.952809
-0.142813
1.257289
-1.255930
-0.831117
-0.343836
0.585153
0.417484
0.931536
-0.089618
1.268217
-1.278609
-0.908312
-0.538627
0.321340
0.693849
0.422405
0.958358
-0.159110
1.252065
-1.242467
-0.785595
-0.236763
0.685842
0.270440
1.103360
-0.623232
0.787222
-0.054576
1.231997
-1.141315
-0.454041
0.368990
0.673172
0.476272
0.884382
0.047897
1.262103
-1.215696
-0.690453
-0.032124
0.791420
0.113480
1.219397
-1.047657
-0.170799
0.644862
0.366575
1.005330
-0.304992
1.171371
-1.012451
-0.083670
0.686464
0.315174
1.066871
-0.498947
0.971534
-0.471114
0.980732
-0.487904
0.960949
-0.439164
1.018274
-0.583383
0.829012
-0.137179
1.222358
-1.132977
-0.430383
0.400785
0.646005
0.535984
0.791610
0.283490
1.124970
-0.686735
0.677245
0.151854
1.170890
-0.873820
0.282281
0.626298
0.535535
0.786373
0.294925
1.114138
-0.649348
0.743927
0.030398
1.221884
-1.081083
-0.269670
0.573864
0.458051
0.878425
0.057133
1.258958
-1.201824
-0.644445
0.058019
0.801954
0.117024
1.221414
-1.053484
-0.187337
0.634821
0.379601
0.988710
-0.254687
1.205801
-1.111946
-0.369253
0.475529
0.572645
0.683568
0.517623
0.829963
0.190913
1.197962
-0.951885
0.090869
0.702874
0.335615
1.053170
-0.452148
1.029738
-0.620149
0.770502
-0.017188
1.230737
-1.125755
-0.405034
0.432599
0.616491
0.597695
0.684813
0.522753
0.822865
0.208876
1.185779
-0.905837
0.206977
0.668274
0.436867
0.933288
-0.088376
1.269052
-1.281202
-0.917356
-0.562520
0.281794
0.720073
0.358630
1.035960
-0.394910
1.092452
-0.789306
0.455529
0.472698
0.823838
0.191618
1.195747
-0.944250
0.110472
0.699639
0.347848
1.040494
-0.411324
1.075286
-0.742133
0.551521
0.351515
0.992468
-0.273535
1.192990
-1.074576
-0.258703
0.583929
0.445027
0.897911
0.004767
1.269341
-1.254288
-0.821732
-0.321627
0.608659
0.384860
0.975234
-0.216055
1.227218
-1.173308
-0.559146
0.210306
0.770336
0.232306
1.155548
-0.799717
0.451299
0.474946
0.819587
0.202072
1.188710
-0.917622
0.177771
0.680470
0.405076
0.974419
-0.207767
1.231892
-1.186910
-0.602690
0.135397
0.793527
0.159059
1.202639
-0.977158
0.024020
0.706045
0.309307
1.077875
-0.533747
0.924521
-0.356760
1.099167
-0.798465
0.437186
0.492877
0.791057
0.271782
1.133905
-0.718503
0.617426
0.250748
1.097204
-0.610173
0.807925
-0.096892
1.229234
-1.144491
-0.465034
0.353894
0.685153
0.448960
0.923354
-0.058929
1.272145
-1.283372
-0.924216
-0.580858
0.250381
0.737976
0.312663
1.084532
-0.552893
0.897392
-0.293305
1.148778
-0.935560
0.119252
0.699423
0.350907
1.037437
-0.401513
1.085534
-0.770190
0.495190
0.425645
0.894914
0.006475
1.268415
-1.250486
-0.808677
-0.290687
0.639098
0.340969
1.028966
-0.379988
1.106542
-0.828206
0.371667
0.558147
0.675361
0.528887
0.810999
0.237860
1.164091
-0.825794
0.394517
0.534361
0.718597
0.437373
0.947766
-0.126352
1.261979
-1.267533
-0.870702
-0.441631
0.465736
0.563837
0.694644
0.493609
0.867283
0.095031
1.247542
-1.150395
-0.478509
0.334322
0.699968
0.414360
0.969619
-0.191916
1.239321
-1.207858
-0.670692
0.007883
0.798705
0.109263
1.222898
-1.060892
-0.208820
0.620684
0.398005
0.964434
-0.182784
1.242556
-1.216360
-0.698577
-0.048121
0.787185
0.118039
1.216649
-1.036917
-0.140281
0.661374
0.345533
1.031262
-0.385242
1.101603
-0.814513
0.401678
0.529763
0.727595
0.417777
0.973925
-0.202610
1.234707
-1.195084
-0.629103
0.087395
0.800576
0.128928
