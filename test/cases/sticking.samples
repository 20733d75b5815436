0.887151
0.798771
1.997491
0.918999
1.062263
1.693235
1.465061
2.027511
1.045999
2.380086
1.952250
1.355839
1.475616
0.871946
2.293382
1.925468
1.746763
1.522220
1.720647
1.752578
0.969050
2.234015
2.121225
1.455403
1.522909
1.292434
1.527781
1.988291
2.070171
1.087229
0.368578
1.674593
1.385426
1.217496
1.234461
2.101664
1.533892
1.204671
0.645038
1.399600
1.113588
1.356546
1.488988
0.325436
1.171320
1.610769
1.546487
1.582248
2.173799
2.023436
2.378333
1.678012
1.094179
2.039050
2.248972
1.874341
1.870045
1.982071
1.133491
0.977288
1.788761
1.575794
1.247434
1.247434
1.247434
1.247434
1.247434
1.247434
1.247434
1.247434
1.247434
1.247434
1.247434
1.247434
1.247434
1.247434
1.247434
1.247434
1.247434
1.247434
1.247434
1.247434
1.247434
1.247434
1.247434
1.247434
1.247434
1.247434
1.247434
1.247434
1.247434
1.247434
1.247434
1.247434
1.247434
1.247434
1.247434
1.247434
1.247434
1.247434
1.247434
1.247434
1.247434
1.247434
1.247434
1.247434
1.247434
1.247434
1.247434
1.247434
1.247434
1.247434
1.247434
1.247434
1.247434
1.247434
1.247434
1.247434
1.247434
1.247434
1.247434
1.247434
1.247434
1.247434
1.247434
1.247434
1.247434
1.247434
1.247434
1.247434
1.247434
1.247434
1.247434
1.247434
1.247434
1.247434
1.247434
1.247434
1.247434
1.247434
1.247434
1.247434
1.247434
1.247434
1.247434
1.247434
1.247434
1.247434
1.247434
1.247434
1.247434
1.247434
1.247434
1.247434
1.247434
1.247434
1.247434
1.247434
1.247434
1.247434
1.247434
1.247434
1.247434
1.247434
1.247434
1.247434
1.247434
1.247434
1.247434
1.247434
1.247434
1.247434
1.247434
1.247434
1.247434
1.247434
1.247434
1.247434
1.247434
1.247434
1.247434
1.247434
1.464236
1.722244
1.004994
1.056971
2.288528
1.245419
1.488481
1.186376
1.354325
1.162966
0.592405
2.125495
2.055891
1.144002
1.406131
1.620645
1.507239
1.611840
1.427406
1.059917
1.310593
0.701927
1.918782
2.345613
1.638935
1.742536
1.408335
0.932139
2.154548
1.993751
0.889783
1.770770
1.729054
0.579862
2.432972
1.109607
1.149580
1.995235
1.468131
0.423314
1.051844
1.181060
1.454955
1.269936
1.590115
1.530934
0.896558
1.954558
1.284138
1.347670
2.149055
0.934878
1.903118
1.380975
0.870213
1.207242
1.898931
1.083335
1.953623
2.018321
1.474804
1.436891
0.829958
1.069789
1.736096
1.553015
1.272148
1.356475
1.773978
1.119995
2.159534
0.810270
1.315323
1.617550
2.294635
1.902928
1.097205
1.183725
1.545844
1.818958
0.923590
1.289924
1.276705
1.875939
1.017297
2.169833
1.763282
0.961801
1.668969
1.495145
1.351716
1.138202
1.456001
1.376401
1.098185
2.357815
1.327510
2.039513
1.929748
1.921998
0.550171
1.440765
2.110160
1.208847
1.283484
0.779668
1.553364
2.285647
2.352130
1.171573
1.379039
1.313218
1.734673
1.094805
0.605337
0.387382
1.760108
1.771860
1.591383
1.521296
1.513963
1.246373
2.422921
1.273475
1.592266
2.090125
1.241897
0.973779
1.399262
0.959547
1.291304
1.664148
0.366554
1.688446
1.019765
2.718367
0.774642
1.661035
1.787929
1.939772
1.408417
1.670950
1.328292
1.187918
2.460599
2.261408
1.447682
0.697765
1.604867
1.952290
1.296662
1.434265
1.379161
1.460976
1.994714
1.111106
1.386755
1.178393
2.096207
1.987159
1.765332
1.534071
1.172793
1.835920
1.528667
1.125120
1.592658
0.990735
1.472385
1.024826
1.793094
0.497253
1.820259
0.831765
1.421518
1.400720
2.208410
1.603265
1.659542
1.685474
2.147335
2.033362
1.522452
1.637005
1.369621
1.395066
1.836012
0.969730
1.195133
2.133569
1.654238
1.654238
1.654238
1.654238
1.654238
1.654238
1.654238
1.654238
1.654238
1.654238
1.654238
1.654238
1.654238
1.654238
1.654238
1.654238
1.654238
1.654238
1.654238
1.654238
1.654238
1.654238
1.654238
1.654238
1.654238
1.654238
1.654238
1.654238
1.654238
1.654238
1.654238
1.654238
1.654238
1.654238
1.654238
1.654238
1.654238
1.654238
1.654238
1.654238
1.654238
1.654238
1.654238
1.654238
1.654238
1.654238
1.654238
1.654238
1.654238
1.654238
1.654238
1.654238
1.654238
1.654238
1.654238
1.654238
1.654238
1.654238
1.654238
1.654238
1.654238
1.654238
1.654238
1.654238
1.654238
1.654238
1.654238
1.654238
1.654238
1.654238
1.654238
1.654238
1.654238
1.654238
1.654238
1.654238
1.654238
1.654238
1.654238
1.654238
1.654238
1.654238
1.654238
1.654238
1.654238
1.654238
1.654238
1.654238
1.654238
1.654238
1.654238
1.654238
1.654238
1.654238
1.654238
1.654238
1.654238
1.654238
1.654238
1.654238
1.654238
1.654238
1.654238
1.654238
1.654238
1.654238
1.654238
1.654238
1.654238
1.654238
1.654238
1.657646
1.577312
1.380858
0.710845
1.619582
1.952276
1.373473
2.144682
1.945680
0.839876
1.351868
1.982368
1.547908
1.055787
1.094752
1.072468
1.328605
1.598506
0.684897
1.870638
1.971162
1.395949
1.605451
0.711927
0.680573
0.854379
0.753905
1.900715
1.840035
1.603410
1.757462
0.943353
1.717623
2.439331
1.647686
1.428940
1.953347
0.983016
1.528273
1.718616
1.108028
0.590711
1.493107
0.962790
1.081863
0.935505
1.427871
1.695297
0.553467
2.372568
1.529187
0.859153
0.912462
1.735144
1.557383
1.837116
0.946731
1.612002
0.544997
2.582597
2.450948
2.151781
1.525840
1.123796
1.581322
1.428225
1.309769
1.911460
2.008594
2.008594
2.008594
2.008594
2.008594
2.008594
2.008594
2.008594
2.008594
2.008594
2.008594
2.008594
2.008594
2.008594
2.008594
2.008594
2.008594
2.008594
2.008594
2.008594
2.008594
2.008594
2.008594
2.008594
2.008594
2.008594
2.008594
2.008594
2.008594
2.008594
2.008594
2.008594
2.008594
2.008594
2.008594
2.008594
2.008594
2.008594
2.008594
2.008594
2.008594
2.008594
2.008594
2.008594
2.008594
2.008594
2.008594
2.008594
2.008594
2.008594
2.008594
2.008594
2.008594
2.008594
2.008594
2.008594
2.008594
2.008594
2.008594
2.008594
2.008594
2.008594
2.008594
2.008594
2.008594
2.008594
2.008594
2.008594
2.008594
2.008594
2.008594
2.008594
2.008594
2.008594
2.008594
2.008594
2.008594
2.008594
2.008594
2.008594
2.008594
2.008594
2.008594
2.008594
2.008594
2.008594
2.008594
2.008594
2.008594
2.008594
2.008594
2.008594
2.008594
2.008594
2.008594
2.008594
2.008594
2.008594
2.008594
2.008594
2.008594
2.008594
2.008594
2.008594
2.008594
2.008594
2.008594
1.310495
1.314476
1.289484
2.019947
2.090491
1.342559
1.291000
2.396105
0.777466
1.584702
2.052975
1.808749
1.664071
0.909973
0.539050
1.722656
0.828527
0.854235
1.967715
0.645718
1.375457
1.422431
2.404990
1.700929
1.590156
1.854253
1.937903
1.173306
1.342593
2.077689
1.777460
0.358276
1.860208
0.881435
1.244942
1.747191
0.290572
1.770467
1.802564
1.207025
2.068579
1.258108
2.175629
1.646409
1.823823
1.640653
1.277352
1.249453
1.126892
1.150807
0.607530
1.459260
0.839345
1.281369
1.113365
1.350653
1.075230
1.470191
1.119283
0.576414
1.074833
2.079728
2.515074
1.634613
2.503670
1.207934
2.297693
1.895707
1.075101
1.667426
1.538251
2.042930
2.256472
1.949862
1.935526
1.772708
1.675558
1.470237
1.184295
1.230351
1.726858
1.738317
2.298269
1.353255
1.344620
1.944155
1.898200
1.369547
1.633401
1.012936
1.358714
1.299809
1.698867
0.547369
1.265715
1.250674
0.971067
1.007663
1.681239
1.860024
1.149624
0.472587
0.803670
1.929949
1.084640
1.353644
1.348301
1.967037
1.257988
1.674018
1.601754
2.268968
0.936837
1.480574
0.642189
1.751772
1.525535
1.797389
2.763881
2.156378
1.401964
1.982154
1.356099
1.153194
1.153194
1.153194
1.153194
1.153194
1.153194
1.153194
1.153194
1.153194
1.153194
1.153194
1.153194
1.153194
1.153194
1.153194
1.153194
1.153194
1.153194
1.153194
1.153194
1.153194
1.153194
1.153194
1.153194
1.153194
1.153194
1.153194
1.153194
1.153194
1.153194
1.153194
1.153194
1.153194
1.153194
1.153194
1.153194
1.153194
1.153194
1.153194
1.153194
1.153194
1.153194
1.153194
1.153194
1.153194
1.153194
1.153194
1.153194
1.153194
1.153194
1.153194
1.153194
1.153194
1.153194
1.153194
1.153194
1.153194
1.153194
1.153194
1.153194
1.153194
1.153194
1.153194
1.153194
1.153194
1.153194
1.153194
1.153194
1.153194
1.153194
1.153194
1.153194
1.153194
1.153194
1.153194
1.153194
1.153194
1.153194
1.153194
1.153194
1.153194
1.153194
1.153194
1.153194
1.153194
1.153194
1.153194
1.153194
1.153194
1.153194
1.153194
1.153194
1.153194
1.153194
1.153194
1.153194
1.153194
1.153194
1.153194
1.153194
1.153194
1.153194
1.153194
1.153194
1.153194
1.153194
1.153194
1.153194
1.153194
1.153194
1.333189
2.379718
0.874764
1.922785
1.320611
2.724821
1.904422
1.612914
2.850243
1.430829
1.648867
2.218590
1.080626
1.494041
2.008706
1.422529
0.364204
1.822374
2.260378
0.724215
0.687893
2.682109
2.000928
1.863584
1.368761
1.902258
1.391033
1.993596
1.299349
2.459298
0.431134
1.399650
1.563189
1.200946
0.968528
1.103927
1.337511
1.610513
1.493404
2.008861
2.416521
1.149239
2.048250
1.180155
1.871274
2.221445
1.773806
1.115806
1.558480
0.809831
0.864969
1.152949
1.097526
1.031512
1.666698
1.777887
2.002639
0.780940
2.063646
1.827414
1.464247
1.399571
1.529702
1.380320
1.420712
1.941186
1.276898
1.297134
1.545450
1.939999
1.041611
0.685630
1.692495
2.208687
1.958838
1.479722
2.140208
0.707312
1.669452
1.141535
1.319988
2.600208
1.986441
1.623585
1.169762
0.918082
2.201540
1.570548
0.676715
1.068884
1.059307
1.835456
2.534413
1.587189
1.625265
1.017342
1.526816
0.613156
1.111728
1.136474
1.306431
0.839995
2.489584
1.221519
1.047811
0.956025
2.033240
0.674613
0.486027
1.251640
2.074703
2.203391
2.120183
1.001040
1.318685
1.849952
1.515271
1.103864
1.516479
1.824463
2.021225
1.493128
1.484960
1.909120
1.129954
2.395527
2.107397
2.124000
2.172303
1.022650
1.511267
0.364565
1.505943
2.108358
0.913590
1.305648
0.453431
1.769712
1.876488
2.291934
1.154381
1.191897
1.404849
1.200486
1.719830
1.159282
1.610367
1.349053
2.085084
2.033474
1.076985
1.881631
1.270872
0.335277
1.467623
0.900700
0.905502
2.709015
1.198968
1.008442
0.350422
1.995687
1.345008
1.034867
1.833054
1.579852
2.440397
1.221696
1.847972
1.465594
1.041614
1.125779
1.377267
1.710040
1.319002
1.542302
2.474909
1.527775
1.270810
1.202861
1.299064
2.257235
1.104111
1.530778
1.795776
1.450606
1.599938
1.509295
1.016918
2.388225
1.277931
0.130541
1.628654
0.749772
1.551656
1.969976
1.645862
1.863131
1.435388
1.218381
1.771230
1.454291
0.854287
1.957830
1.516338
1.809343
0.688717
0.522525
1.937337
1.448423
1.140355
2.011675
1.361417
1.244858
1.300473
0.981400
2.222155
1.551458
1.108410
1.481202
1.805141
1.368356
1.269818
1.388178
1.258070
0.944116
1.690209
1.917885
1.503726
1.486135
1.998021
1.511088
2.445458
1.763267
1.499844
0.840559
2.288874
0.532531
1.740151
0.721199
1.356590
1.270123
0.750732
1.383248
1.216418
2.361534
1.308190
1.816385
2.364412
1.366311
0.845726
0.373188
0.920745
1.318412
1.737780
1.346293
2.199423
1.683998
1.321433
1.640579
0.527620
1.988833
1.871219
1.530212
1.151133
0.776966
1.935250
1.272430
0.955795
1.865732
1.059444
2.386338
1.105503
1.559281
1.834726
1.296697
2.307739
1.335217
1.596397
0.751158
1.452108
1.332943
1.540170
0.968138
2.063288
1.097514
2.233469
1.035954
1.163406
1.365833
2.197789
1.483723
1.554218
1.333754
1.890900
0.970533
1.924195
1.388666
2.504153
1.076341
2.291466
1.266593
0.138046
1.470792
0.799405
1.798964
2.072681
1.292563
1.055774
0.783556
1.515201
1.833578
2.602783
2.499287
1.164400
1.426499
1.672294
2.054927
0.967830
1.257658
0.884886
1.817596
1.792918
2.006483
0.868535
1.517213
1.944714
1.832154
1.559251
0.959115
1.461805
1.037466
1.163636
2.401749
1.391117
1.249645
1.332047
1.127455
0.901205
2.138972
0.779000
1.176810
0.749314
1.489642
0.652474
0.843946
1.760113
0.538355
0.906899
1.830014
2.563807
1.036193
1.858416
1.812582
1.074338
1.838833
1.333001
0.958378
1.292439
1.495231
0.938442
2.071347
0.820874
2.098077
1.938838
1.768520
1.917519
2.387389
1.294401
1.986814
1.817434
1.053615
0.965434
1.698317
0.907089
1.988270
1.585549
1.434731
0.421716
1.820835
1.104377
2.551288
0.933779
0.699625
1.614733
2.003166
1.080613
1.347432
1.826601
1.833035
0.860222
0.953293
1.697902
1.775935
1.506091
1.903532
1.942827
0.973916
2.104544
1.830738
0.995142
1.380331
2.180271
1.819157
0.479037
1.919792
2.217515
2.119490
2.873309
1.980020
1.157908
1.337172
0.815936
1.680864
1.711104
1.781547
2.352345
0.705057
1.166519
1.983063
1.367872
1.655366
1.126577
1.055122
1.126065
0.893864
0.773988
1.787849
1.235459
1.338116
1.934199
1.149033
1.760361
2.434743
1.506220
1.462528
1.866749
1.513249
1.663031
1.735748
1.251409
1.061251
1.267950
2.817815
1.422293
1.811540
1.444635
0.612278
2.090304
1.101236
1.621080
1.592541
1.741187
1.618337
1.798964
1.940622
1.581715
2.639630
1.965123
1.903462
1.727165
1.976514
1.288451
2.313924
1.828062
2.125157
1.098130
1.823322
1.449974
0.844307
1.063869
1.369047
1.731053
1.746870
1.650530
1.667621
0.985284
1.135123
0.705353
1.495899
0.974255
2.300808
0.960812
0.891345
1.954367
1.694372
1.795024
1.518430
1.542216
1.014755
2.506026
1.481505
1.408902
1.753871
1.337913
1.640210
1.260990
0.814964
2.231145
1.463222
1.436866
1.698622
1.629797
1.606893
1.253784
1.308628
1.550171
2.154182
1.430575
1.913003
1.447537
1.269636
0.735549
1.767663
1.089214
1.097719
2.140387
1.234327
0.212013
1.095059
1.478058
1.427993
0.958972
1.360835
1.708272
1.803177
1.273440
1.197914
1.246157
1.611983
2.634821
1.487655
1.194954
1.809502
2.570977
1.975763
2.075771
2.333712
1.108585
1.629951
1.251606
1.861179
1.181206
1.131060
2.397429
1.510290
2.049387
0.468118
1.249097
2.432770
1.221859
1.800508
1.324105
0.194059
0.633766
1.777780
1.596408
0.693784
1.313798
1.949243
1.231057
0.395282
1.283868
1.712260
1.261593
1.614621
1.644446
1.291541
1.232486
0.618807
1.350909
1.529410
2.403469
1.244676
1.428754
1.868172
1.100591
1.638011
1.478767
1.872164
1.317086
1.092576
1.751223
1.865129
1.707093
1.047090
1.671588
1.979550
1.257029
2.191115
1.575310
1.676263
1.869746
0.749440
1.840325
0.986279
1.520733
0.943581
2.627336
1.727171
1.281899
1.811430
1.543385
1.586785
2.034114
1.501305
1.697897
0.972827
0.593831
1.511981
1.679337
1.833081
1.260831
1.735021
1.166324
1.208973
1.018656
1.020835
1.419148
1.671271
2.025886
0.609737
0.429180
1.884867
1.414494
1.867404
1.560128
1.033538
1.594580
2.198296
0.972183
1.217489
1.282807
1.694662
0.695031
0.857555
1.377916
1.905976
1.244330
0.949692
1.141643
0.586435
2.015127
0.706198
1.459725
1.823068
1.123868
1.972547
2.399694
1.712548
1.701447
1.124759
1.075079
1.384939
1.435674
2.249189
1.008353
2.116392
1.317405
1.567463
0.906799
2.055981
1.919382
1.405549
1.878774
1.105606
1.322071
2.157439
1.440846
1.891317
2.116059
1.696967
1.476432
1.439161
0.750754
1.835809
1.493610
1.901385
1.938766
1.282662
1.741325
1.668100
2.289086
2.026029
1.624735
1.093052
1.707517
1.451324
1.964169
2.188112
2.262887
1.005236
1.682250
1.516577
1.319417
0.995717
1.655403
1.423714
0.912056
1.731674
0.745279
0.663023
1.525241
1.270427
1.444207
2.746143
1.481343
1.481343
1.481343
1.481343
1.481343
1.481343
1.481343
1.481343
1.481343
1.481343
1.481343
1.481343
1.481343
1.481343
1.481343
1.481343
1.481343
1.481343
1.481343
1.481343
1.481343
1.481343
1.481343
1.481343
1.481343
1.481343
1.481343
1.481343
1.481343
1.481343
1.481343
1.481343
1.481343
1.481343
1.481343
1.481343
1.481343
1.481343
1.481343
1.481343
1.481343
1.481343
1.481343
1.481343
1.481343
1.481343
1.481343
1.481343
1.481343
1.481343
1.481343
1.481343
1.481343
1.481343
1.481343
1.481343
1.481343
1.481343
1.481343
1.481343
1.481343
1.481343
1.481343
1.481343
1.481343
1.481343
1.481343
1.481343
1.481343
1.481343
1.792366
0.881004
1.721907
1.275674
1.139258
1.246583
1.792552
1.697607
1.244298
1.296343
1.669523
1.520949
1.397638
1.795597
2.012491
1.125378
1.735799
1.161875
2.360916
2.530841
1.865843
1.741482
2.120374
1.747078
1.327461
2.541833
2.215157
2.086660
0.733430
0.835271
1.025677
2.086985
1.903333
1.600269
0.541139
2.211536
1.545718
2.057113
0.823469
2.219188
1.640868
1.905469
2.241659
1.113248
1.999335
1.012711
1.544203
1.788802
1.102060
1.748079
2.208535
0.621869
2.225879
1.418414
1.728820
1.350961
0.903669
1.561079
0.933135
1.957864
2.044397
0.568453
2.277815
2.051880
1.858599
1.286821
1.471098
1.103348
1.358517
1.880974
2.001287
1.698526
0.831062
1.542643
2.386216
1.797022
0.904772
1.719866
1.135337
1.684274
1.201402
1.708994
1.349394
2.303790
2.035900
0.927306
1.061702
2.505817
1.217728
1.125672
1.395410
2.150041
1.417626
1.230814
1.407634
1.785973
0.978395
1.811949
1.321289
2.175714
1.392923
1.573421
0.939331
1.478719
2.142526
0.839204
1.470477
2.438544
0.649151
1.362288
1.179296
1.194810
1.835103
2.153179
1.190872
1.875179
1.435968
1.596480
1.035995
1.837061
0.831469
1.082543
1.292110
2.332018
1.273718
1.366558
2.101923
1.845582
2.014768
1.884593
0.426901
0.785158
1.753791
1.817478
1.463007
0.955202
1.093393
1.974770
0.612949
1.252666
0.856558
1.827151
1.720479
0.486464
2.337164
1.155786
1.180793
1.287769
0.793222
2.223296
2.233015
1.836471
1.233167
1.436278
1.710322
1.891182
1.486096
1.127029
2.054240
1.379312
2.361291
1.538574
0.694660
1.584501
1.826579
2.260571
1.386373
1.139112
1.952161
0.838377
1.472164
0.227246
0.969453
1.504553
1.143241
1.613439
1.385859
1.127235
1.389741
1.705908
0.999767
1.885614
1.151003
1.523744
0.925750
1.915853
2.281458
1.527188
0.989604
1.690294
0.515609
2.421311
1.041597
1.094175
1.550009
1.784630
2.000388
1.082173
2.064086
1.579557
1.193940
2.824510
1.662675
0.529287
1.305315
1.390484
2.163337
0.986174
1.782868
1.992428
2.506582
2.104096
1.601633
0.417734
1.094171
0.637997
1.660152
2.525096
1.077996
0.650238
2.007298
1.370838
1.700130
1.533668
2.336225
1.458480
1.162559
1.852953
1.451988
1.075569
1.441633
1.489812
2.069471
1.415610
2.697540
1.813042
1.650907
0.949881
1.262596
1.770689
1.461984
1.177188
1.064791
1.672011
1.646277
1.152549
2.198363
1.439117
0.881654
1.920526
1.266410
0.892960
1.103278
1.827385
1.568632
1.420464
1.355715
1.771080
1.753528
1.078040
1.819602
0.652015
2.430783
2.108941
1.053631
1.664491
2.469098
1.806274
2.254776
1.384278
1.658446
2.870901
0.841257
1.883181
2.077651
2.842593
1.488087
1.275948
1.054683
1.381992
1.745933
0.897420
1.817807
1.580724
1.532042
2.150178
0.927686
1.604094
1.555496
1.730657
0.896577
2.452170
1.745742
1.962583
1.688587
1.338199
1.851623
1.368160
1.331385
1.001072
2.013914
0.766532
1.717694
0.397176
1.932222
2.270122
1.113468
0.659001
2.320145
0.836321
1.224292
1.300573
0.977450
0.892081
1.090982
1.620558
0.744360
1.746985
2.245516
2.104150
1.266905
1.807732
1.606342
1.482725
1.518721
1.568081
1.638997
1.539011
1.828732
1.824783
1.242157
1.916532
1.507874
1.876516
1.481390
1.485455
1.193297
1.623509
1.455831
1.344827
2.011898
1.774141
1.155231
0.660316
1.923882
1.763909
2.884378
1.320129
0.969872
2.344305
1.001591
1.518449
1.436718
1.235183
1.747657
1.948049
1.265321
1.492899
1.484132
1.776878
2.051778
1.970174
1.630726
1.916136
1.492304
1.062250
0.785130
2.092349
1.378062
1.339716
2.581735
2.122849
1.750600
1.603192
1.230546
1.587511
1.710498
0.700939
2.113083
1.078859
0.529506
1.798768
1.503998
2.516320
1.151007
0.832646
1.809052
2.017863
1.212647
1.394133
2.352385
0.672430
2.315486
1.547277
1.274886
2.657394
1.466778
1.771597
2.440784
2.111574
1.816827
1.131394
0.675603
1.758791
1.399390
2.186342
1.779122
1.111679
1.812265
1.458141
1.475362
0.716973
1.842887
1.320111
1.883765
2.269389
1.715050
1.370619
1.440972
1.628482
1.181891
2.040214
1.173352
2.036920
1.542749
1.925342
0.889941
1.597002
1.398975
0.962080
1.627875
2.508237
1.966202
2.199706
1.801145
1.229785
2.284349
1.614597
1.786701
1.722028
1.731076
1.469750
1.775150
1.258622
1.615153
0.759038
1.381406
0.830614
2.015022
0.566768
0.859674
0.859674
0.859674
0.859674
0.859674
0.859674
0.859674
0.859674
0.859674
0.859674
0.859674
0.859674
0.859674
0.859674
0.859674
0.859674
0.859674
0.859674
0.859674
0.859674
0.859674
0.859674
0.859674
0.859674
0.859674
0.859674
0.859674
0.859674
0.859674
0.859674
0.859674
0.859674
0.859674
0.859674
0.859674
0.859674
0.859674
0.859674
0.859674
0.859674
0.859674
0.859674
0.859674
0.859674
0.859674
0.859674
0.859674
0.859674
0.859674
0.859674
0.859674
0.859674
0.859674
0.859674
0.859674
0.859674
0.859674
0.859674
0.859674
0.859674
0.859674
0.859674
0.859674
0.859674
0.859674
0.859674
0.859674
0.859674
0.859674
0.859674
0.859674
0.859674
0.859674
0.859674
0.859674
0.859674
0.859674
1.347615
0.917286
1.900448
1.100496
1.676904
0.815757
1.362997
2.053574
1.216805
1.551799
0.675114
1.462882
1.909580
2.047730
1.102454
1.841919
2.112269
1.751429
1.079914
1.927652
1.394433
1.514006
1.548508
1.404765
0.127848
1.291223
1.839709
2.147859
0.890894
1.296801
1.657376
2.066949
0.869135
1.571071
2.427458
1.124317
1.621352
1.614187
2.023404
2.309147
0.549502
0.810969
1.467934
1.556705
1.991203
0.855435
1.354286
2.329400
1.641680
1.158983
2.257020
0.949851
1.802943
1.260823
1.557388
0.470027
1.015741
1.109490
0.915238
1.726693
1.174254
1.996450
2.344734
0.661382
0.976423
2.337386
1.671803
1.835294
1.742824
1.074882
1.357851
1.317837
1.120911
1.549328
2.071266
1.294484
0.832415
1.710095
0.706108
1.454847
1.174032
1.638819
1.639663
1.893000
1.824077
0.585198
1.644429
1.366849
1.792781
2.299676
1.461686
1.418290
1.367361
0.984451
0.822765
1.431673
1.808038
1.233949
0.607615
1.788068
0.776524
1.032814
1.560602
0.901989
1.359424
0.588053
1.221223
2.152279
0.940774
1.744279
1.449157
1.051457
0.937573
2.038758
1.361488
1.055315
0.620018
1.326498
1.627442
1.043344
1.771303
1.430025
1.789738
1.077310
1.292030
1.669928
2.268249
0.701169
0.537818
1.449252
1.373776
1.340678
1.256565
2.238617
0.813203
1.697854
1.061381
1.945080
1.065466
1.544964
1.602434
2.059076
2.196552
1.768545
1.595938
1.285241
1.040670
1.668647
1.758255
1.267744
0.740477
1.428934
2.082400
1.393620
1.173117
2.000803
0.783220
1.882384
1.276620
2.206859
2.062253
0.778217
1.040339
1.780918
1.505576
2.029692
1.565250
0.689982
0.384468
1.872852
1.344596
2.143964
1.647661
2.019437
1.035901
1.040764
1.495357
1.265380
0.948878
1.934928
1.242879
1.435142
2.101256
2.344795
2.012075
1.858425
2.230712
1.404693
1.449573
1.351162
1.058709
2.071799
1.374678
2.101937
1.489324
1.628511
2.405846
1.474732
1.632168
1.647137
1.861174
1.243111
2.105272
0.947516
1.216819
1.592776
0.668054
0.545277
0.823755
1.873923
2.172760
1.861367
1.604883
1.158421
1.236871
1.143088
1.152949
1.291935
1.620044
2.205872
1.159928
1.482072
1.136936
1.310525
1.832616
2.696340
1.240599
1.249461
1.775231
1.757060
1.823475
1.683649
2.354021
1.690451
2.008360
0.456743
2.232835
1.336718
0.507203
1.918036
1.763383
1.614061
0.960706
2.521949
2.415691
0.813827
1.559039
1.798409
0.970968
0.987745
1.886404
0.609813
2.088018
1.252821
1.012676
1.873676
1.292046
2.136561
1.986732
0.731215
1.858260
1.747479
1.589116
1.072709
0.808021
1.397222
1.657897
1.484209
1.290076
0.942135
1.253829
1.171872
1.660094
2.096947
2.015905
1.340415
1.202937
1.478658
0.844465
2.048832
1.608771
1.734367
2.010418
1.957612
1.928129
0.822468
1.871271
1.631570
1.679007
1.706482
1.192852
1.113064
1.661019
1.307493
1.502804
2.693518
1.275276
1.491690
1.555788
1.254124
2.241464
1.499291
2.086944
1.246410
1.255797
1.983457
1.689929
1.010331
1.010331
1.010331
1.010331
1.010331
1.010331
1.010331
1.010331
1.010331
1.010331
1.010331
1.010331
1.010331
1.010331
1.010331
1.010331
1.010331
1.010331
1.010331
1.010331
1.010331
1.010331
1.010331
1.010331
1.010331
1.010331
1.010331
1.010331
1.010331
1.010331
1.010331
1.010331
1.010331
1.010331
1.010331
1.010331
1.010331
1.010331
1.010331
1.010331
1.010331
1.010331
1.010331
1.010331
1.010331
1.010331
1.010331
1.010331
1.010331
1.010331
1.010331
1.010331
1.010331
1.010331
1.010331
1.010331
1.010331
1.010331
1.010331
1.010331
1.010331
1.010331
1.010331
1.010331
1.010331
1.010331
1.010331
1.010331
1.010331
1.010331
1.010331
1.010331
1.010331
1.010331
1.010331
1.010331
1.010331
1.010331
1.010331
1.010331
1.010331
1.010331
1.010331
1.010331
1.010331
1.010331
1.010331
1.010331
1.010331
1.010331
1.010331
1.010331
1.010331
1.010331
1.010331
1.010331
1.010331
1.010331
1.010331
1.010331
1.010331
1.827329
1.333244
1.742611
1.042027
1.976796
0.942863
1.610980
1.358972
2.142095
2.182930
1.372826
1.410424
1.384997
1.232638
1.344128
1.492809
1.247174
0.695916
1.632015
2.630558
2.149615
1.405728
0.475620
1.149968
0.716663
2.081129
1.376608
2.082293
1.013471
0.987272
1.225576
1.194343
1.691958
1.500135
0.841744
0.878827
1.838027
2.148461
1.764368
1.861233
0.881689
2.250780
1.745301
2.218288
1.588919
1.675159
1.453042
0.551272
1.500487
2.554835
2.090876
1.745490
0.903278
1.303933
1.852625
1.021952
0.538204
2.048807
2.350986
1.051614
1.453600
1.241456
2.033082
1.886397
1.279871
1.199386
1.443824
1.825830
0.955940
1.266844
1.449436
1.431588
1.123406
1.073027
1.349588
1.700183
1.861128
2.822031
1.890320
2.493003
1.895996
1.717657
1.299592
1.842900
1.109839
1.595477
1.039593
2.167340
2.731674
2.219136
0.927394
1.976644
1.225736
1.719476
1.337532
1.523372
1.653755
1.611167
0.948761
1.080276
1.322991
1.358535
1.864499
1.958352
1.268138
1.111426
1.563470
1.712300
1.570296
1.028104
1.161539
0.885305
1.008028
1.695930
1.511923
1.608658
2.199027
2.000629
1.943272
2.036120
1.247289
1.308913
0.388094
1.338431
0.948588
1.855250
0.611721
0.909877
1.803478
1.445469
1.100789
2.295694
1.606113
1.595477
1.488770
1.397422
2.455588
1.235528
1.829952
1.584389
1.300712
1.699564
1.167536
0.760410
0.541266
1.598710
0.807631
1.668780
1.709789
2.295253
1.507742
1.759460
1.500705
1.647903
1.470778
2.108641
1.561679
1.508338
1.617527
0.913430
0.663194
1.393508
1.179938
2.221528
2.266265
1.850132
2.050702
0.848558
0.952798
1.084796
0.869327
1.930627
1.704206
2.149737
1.807786
1.088204
1.268632
1.682308
1.405247
1.216402
1.154467
1.789966
1.942806
1.690373
0.755317
0.724288
1.335978
2.402893
1.704428
1.516965
1.630275
1.800042
1.445079
1.962711
1.116927
1.418294
1.221944
0.458590
2.294709
0.395087
1.982231
1.760393
1.831333
1.512125
0.865812
1.538590
1.076723
1.504685
1.565948
0.839910
1.258215
1.223109
2.107142
1.424871
2.666629
1.442445
1.477215
2.838470
1.942460
1.552986
1.913674
1.097437
1.339177
1.929923
0.415350
2.284203
1.463110
1.859179
1.955365
2.396142
1.588935
0.283446
1.999792
0.940918
1.663463
0.993017
2.096935
1.837236
1.783004
1.206433
1.751494
2.160611
1.197061
1.661598
2.593887
1.965523
1.401995
2.248677
1.475821
1.617795
1.476915
1.941090
2.156715
2.443949
0.480762
0.668509
1.731302
1.655882
2.053049
1.524328
2.441619
0.642654
0.707420
1.642058
1.204487
2.212333
1.826928
1.051585
1.067519
2.545449
1.228575
2.545861
1.458937
1.839739
0.642722
1.130483
1.037097
2.227805
1.796962
1.595713
0.945053
1.083042
0.605620
1.364400
1.375851
0.451115
2.696997
1.213194
2.179830
1.155691
1.865610
1.888409
0.959030
1.608846
1.189323
0.341057
1.221117
1.039053
1.910670
1.295606
1.197901
1.424614
0.862236
1.753512
1.833770
1.746991
1.465273
1.582179
1.892981
1.414307
0.944946
1.896835
1.719299
1.045970
0.718889
1.850105
2.528454
1.123736
1.629267
1.792442
1.224717
1.395292
1.043550
2.258867
1.611685
0.748072
1.680443
1.832646
0.218688
1.248521
1.211510
0.985332
1.199890
2.022019
1.852017
1.611258
1.356139
1.956224
2.423288
2.019939
1.504502
1.613991
2.198084
1.735324
2.130484
2.425204
1.778590
1.497026
1.888082
2.286037
1.323751
1.819148
2.331816
1.394508
1.888254
2.061541
1.184566
1.609469
1.437112
1.478748
1.061419
1.985579
1.124820
1.636323
2.018993
0.964915
0.689980
1.090527
2.237786
0.878665
1.616798
1.261280
1.594377
1.132869
1.155744
1.334258
0.913474
2.668093
1.331699
2.482303
1.649392
0.833633
1.396252
0.619439
1.285744
1.977862
1.658528
1.858279
0.230821
1.043227
0.920392
1.822195
2.372151
1.441558
1.025728
0.910421
1.291026
2.012641
