0.97226
0.107613
0.38317
0.94304
0.214327
0.671879
0.879626
0.422478
0.973522
0.102851
0.368168
0.928155
0.266065
0.779146
0.68659
0.858584
0.484455
0.996536
0.013774
0.054202
0.204543
0.649194
0.908687
0.331071
0.883637
0.410262
0.965369
0.133394
0.461243
0.991507
0.033601
0.129563
0.449977
0.987516
0.04919
0.186613
0.605637
0.952975
0.178807
0.585873
0.968077
0.123306
0.431327
0.978683
0.083242
0.304487
0.844981
0.522643
0.995454
0.018055
0.070739
0.262281
0.772024
0.702252
0.834286
0.55163
0.986864
0.051724
0.195703
0.628039
0.932088
0.252567
0.75322
0.741659
0.764488
0.718385
0.807209
0.620934
0.939146
0.228031
0.702372
0.834092
0.552147
0.98665
0.052555
0.198673
0.635217
0.924548
0.278337
0.801454
0.634912
0.924877
0.277223
0.799478
0.639649
0.919687
0.294712
0.829349
0.564703
0.980796
0.075152
0.277323
0.799656
0.639224
0.92016
0.293126
0.826741
0.571529
0.977086
0.089333
0.324598
0.874744
0.437171
0.981749
0.071491
0.264856
0.776883
0.69161
0.85101
0.505901
0.997361
0.010502
0.041462
0.158572
0.532375
0.993318
0.026483
0.102869
0.368224
0.928214
0.265863
0.778768
0.687431
0.857329
0.48804
0.996929
0.012215
0.048141
0.182837
0.596137
0.960623
0.150928
0.511312
0.996989
0.011976
0.047212
0.179484
0.587605
0.966878
0.127779
0.44469
0.985294
0.057814
0.217343
0.678718
0.870059
0.451095
0.987957
0.047472
0.180422
0.590002
0.96518
0.134095
0.463293
0.992124
0.031178
0.120521
0.422923
0.973796
0.101814
0.364878
0.92465
0.277991
0.800842
0.636382
0.923285
0.282609
0.808938
0.616684
0.943175
0.213846
0.670782
0.881125
0.417927
0.970624
0.113769
0.402293
0.959409
0.155384
0.523648
0.995269
0.018788
0.073557
0.271904
0.789909
0.662151
0.892591
0.38253
0.942441
0.21644
0.676679
0.872951
0.442522
0.984318
0.06159
0.230607
0.707936
0.824983
0.5761
0.974393
0.099555
0.357678
0.916681
0.304745
0.845383
0.521534
0.99565
0.017282
0.067764
0.252055
0.752208
0.7437
0.760535
0.726666
0.792504
0.65612
0.90025
0.358303
0.917388
0.30239
0.841692
0.531654
0.993502
0.025758
0.100127
0.359506
0.918743
0.29787
0.834482
0.551106
0.987079
0.050889
0.192713
0.620743
0.93933
0.227386
0.700969
0.83635
0.546107
0.989018
0.043338
0.165425
0.550857
0.98718
0.050496
0.191305
0.617283
0.942617
0.215821
0.675278
0.874918
0.436651
0.981488
0.072497
0.268291
0.78328
0.677312
0.872057
0.445179
0.985509
0.056983
0.214405
0.672058
0.879381
0.42322
0.973978
0.101125
0.362685
0.922267
0.286046
0.814852
0.601964
0.956018
0.167771
0.557099
0.984491
0.06092
0.228264
0.702878
0.833274
0.554323
0.985725
0.056143
0.211432
0.665248
0.888546
0.395139
0.953626
0.17645
0.579808
0.972086
0.108266
0.385213
0.944928
0.207636
0.656449
0.89984
0.359611
0.918861
0.297478
0.833849
0.552793
0.986379
0.053606
0.202424
0.644179
0.914558
0.311787
0.856157
0.491376
0.997203
0.011128
0.043906
0.167493
0.556363
0.984825
0.059631
0.22374
0.692985
0.848899
0.511795
0.996945
0.012153
0.0479
0.181967
0.593931
0.962296
0.144765
0.493995
0.997356
0.010521
0.041538
0.158853
0.533137
0.993119
0.027268
0.105832
0.377579
0.937702
0.233082
0.713232
0.816083
0.598866
0.9585
0.158715
0.532762
0.993217
0.02688
0.104367
0.372964
0.933109
0.249042
0.74621
0.755629
0.736769
0.773822
0.698335
0.840546
0.534773
0.992675
0.029011
0.112397
0.398058
0.956036
0.167706
0.556927
0.98457
0.060617
0.227201
0.700568
0.836992
0.54438
0.989641
0.040903
0.156527
0.526785
0.994637
0.021282
0.083109
0.304046
0.844293
0.524536
0.995098
0.019463
0.076146
0.280688
0.80559
0.624892
0.935264
0.241576
0.731037
0.784522
0.674498
0.876006
0.433392
0.979798
0.078977
0.290233
0.82193
0.583979
0.96936
0.118507
0.416807
0.969885
0.116542
0.410809
0.96576
0.131941
0.456986
0.990118
0.039041
0.149692
0.507866
0.997253
0.01093
0.043133
0.164679
0.548863
0.987974
0.047408
0.180191
0.589413
0.965601
0.132529
0.45871
0.990698
0.036771
0.141322
0.484186
0.996502
0.013908
0.05472
0.206385
0.653524
0.903458
0.348016
0.905334
0.34196
0.897843
0.365968
0.925821
0.274019
0.793741
0.653227
0.903821
0.346846
0.903909
0.34656
0.903561
0.347684
0.904932
0.343261
0.899477
0.360768
0.920151
0.293157
0.826792
0.571396
0.977162
0.089044
0.32365
0.873414
0.441142
0.983678
0.064063
0.239235
0.726187
0.793369
0.6541
0.90275
0.350292
0.908074
0.333067
0.886312
0.402043
0.959214
0.1561
0.525614
0.994882
0.020315
0.079411
0.29169
0.824361
0.577711
0.973405
0.103294
0.36957
0.929622
0.261044
0.769671
0.707338
0.825974
0.573526
0.97593
0.093729
0.338926
0.89398
0.378172
0.93828
0.231062
