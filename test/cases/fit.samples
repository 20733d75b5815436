-0.46395
0.98924
-0.50922
0.93374
-0.37338
1.08494
-0.75995
0.51695
0.39789
0.93345
-0.10048
1.2659
-1.27364
-0.89126
-0.49418
0.39073
0.63801
0.54734
0.77199
0.32984
1.07929
-0.53186
0.92776
-0.36459
1.09224
-0.77954
0.4769
0.44772
0.86243
0.09301
1.24662
-1.14777
-0.47036
0.34594
0.69135
0.43463
0.94294
-0.1144
1.26456
-1.27307
-0.88963
-0.48995
0.39703
0.63232
0.55934
0.75168
0.37676
1.02677
-0.36294
1.12362
-0.8764
0.26178
0.64114
0.50305
0.83806
0.16763
1.21208
-1.00649
-0.05461
0.69388
0.30956
1.074
-0.522
0.94072
-0.39553
1.06319
-0.70118
0.63064
0.23286
1.11328
-0.66528
0.71435
0.086
1.20395
-1.00349
-0.04861
0.69564
0.30793
1.07595
-0.52835
0.93197
-0.37451
1.08323
-0.7551
0.52672
0.38507
0.95043
-0.14912
1.254
-1.24625
-0.79818
-0.2658
0.66163
0.3074
1.0662
-0.49928
0.97086
-0.46939
0.9828
-0.49306
0.95448
-0.42337
1.0354
-0.6279
0.75866
0.00583
1.22755
-1.10789
-0.35011
0.49603
0.55051
0.72453
0.43024
0.95821
-0.15636
1.25324
-1.24575
-0.79667
-0.26228
0.66469
0.30278
1.07106
-0.51521
0.9497
-0.41726
1.04116
-0.64281
0.73387
0.05317
1.2162
-1.05486
-0.19296
0.63141
0.38395
0.98303
-0.23771
1.2158
-1.14075
-0.4571
0.36526
0.67609
0.46964
0.89404
0.02186
1.26754
-1.24277
-0.78202
-0.22901
0.69197
0.26094
1.11227
-0.65371
0.73541
0.04673
1.21757
-1.06144
-0.21204
0.61862
0.40062
0.96089
-0.17245
1.24663
-1.22746
-0.73533
-0.12524
0.75744
0.15922
1.19174
-0.94057
0.11897
0.69801
0.35358
1.03438
-0.39183
1.09537
-0.79731
0.43863
0.49146
0.79344
0.26606
1.13893
-0.7362
0.58288
0.30348
1.04592
-0.44048
1.04214
-0.65262
0.71636
0.08576
1.20461
-1.0058
-0.05489
0.69404
0.30916
1.0744
-0.52333
0.9389
-0.39115
1.06748
-0.71265
0.60922
0.26659
1.08326
-0.56287
0.88143
-0.25655
1.17229
-1.00092
-0.05089
0.6961
0.30636
1.07743
-0.53329
0.92507
-0.35804
1.09805
-0.79542
0.44365
0.48582
0.80267
0.24375
1.15762
-0.80299
0.44457
0.4824
0.80758
0.23167
1.16714
-0.83759
0.36797
0.55916
0.67266
0.53428
0.80216
0.25944
1.14641
-0.76213
0.53074
0.377
0.96024
-0.17778
1.24382
-1.21927
-0.70813
-0.0678
0.78113
0.12544
1.21231
-1.01994
-0.09269
0.68199
0.32104
1.06031
-0.47764
0.99869
-0.53964
0.89191
-0.27561
1.16123
-0.97052
0.02969
0.70761
0.30791
1.07955
-0.53923
0.9168
-0.33849
1.11464
-0.84092
0.34438
0.58169
0.62961
0.61953
0.65153
0.59157
0.70552
0.4806
0.88829
0.03951
1.2643
-1.22599
-0.72497
-0.10362
0.76748
0.14429
1.2011
-0.9764
0.02562
0.70616
0.30956
1.07769
-0.53312
0.92541
-0.35887
1.09732
-0.79341
0.4479
0.48112
0.8103
0.22511
1.17215
-0.85597
0.32588
0.59453
0.60291
0.66945
0.55344
0.77203
0.3316
1.07767
-0.52644
0.93531
-0.38266
1.07559
-0.73446
0.56747
0.32883
1.01886
-0.35465
1.12957
-0.89268
0.22323
0.66243
0.45263
0.9119
-0.0284
1.27244
-1.27527
-0.89511
-0.50429
0.37544
0.65138
0.51863
0.81885
0.21686
1.17981
-0.88368
0.26069
0.63975
0.50521
0.8346
0.17639
1.20682
-0.98606
0.00081
0.70418
0.30602
1.08014
-0.54159
0.91339
-0.33048
1.12111
-0.85879
0.3038
0.61315
0.5648
0.73734
0.4083
0.98781
-0.24359
1.21328
-1.13393
-0.43612
0.39354
0.65234
0.52229
0.8138
0.2295
1.1704
-0.84893
0.34217
0.58141
0.6294
0.61982
0.65098
0.59266
0.70355
0.48481
0.882
0.05634
1.26016
-1.20629
-0.65914
0.02987
0.80101
0.1107
1.22315
-1.06132
-0.21001
0.61986
0.39908
0.96298
-0.17855
1.24426
-1.22103
-0.71401
-0.08005
0.77683
0.13114
1.20897
-1.00691
-0.05672
0.69342
0.30981
1.07365
-0.52087
0.94227
-0.39928
1.05949
-0.6913
0.64879
0.20331
1.13677
-0.74814
0.55743
0.34054
1.00488
-0.31153
1.16559
-0.99551
-0.03777
0.69935
0.30394
1.08047
-0.54321
0.91104
-0.32495
1.12548
-0.87087
0.27585
0.6322
0.5232
0.80643
0.24651
1.15686
-0.79969
0.45175
0.47438
0.82047
0.19988
1.19021
-0.92326
0.16368
0.68551
0.3912
0.9914
-0.25866
1.20375
-1.10622
-0.35208
0.49459
0.55191
0.72193
0.43592
0.95055
-0.13418
1.25996
-1.26275
-0.85435
-0.4007
0.51891
0.50282
0.80171
0.251
1.15231
-0.78365
0.48594
0.43432
0.8817
0.04195
1.26205
-1.21728
-0.69586
-0.0431
0.78864
0.11633
1.21765
-1.04082
-0.15135
0.65569
0.3527
1.02255
-0.35803
1.12731
-0.88655
0.23783
0.65485
0.47099
0.88589
0.04258
1.26323
-1.22127
-0.70912
-0.07038
0.78033
0.12641
1.21173
-1.01768
-0.08642
0.68424
0.31861
1.06315
-0.48682
0.98715
-0.5103
0.93158
-0.36806
1.08982
-0.77321
0.48995
0.43197
0.88575
0.03121
1.26436
-1.2287
-0.73426
-0.12341
0.7584
0.15774
1.19269
-0.94418
0.10974
0.69989
0.34715
1.04125
-0.41374
1.07272
-0.73514
0.56522
0.33219
1.01507
-0.34286
1.13994
-0.92212
0.15155
0.69121
0.37659
1.00882
-0.31181
1.16652
-0.99864
-0.04623
0.69742
0.30518
1.07883
-0.53788
0.91861
-0.34276
1.11111
-0.83122
0.36605
0.56305
0.66598
0.54798
0.7794
0.31394
1.09584
-0.58703
0.8463
-0.17882
1.20912
-1.10041
-0.33252
0.51508
0.52882
0.76302
0.34358
1.06364
-0.4808
0.99546
-0.53156
0.90305
-0.30118
1.14392
-0.92234
0.15218
0.69087
0.37742
1.00783
-0.3088
1.16885
-1.00534
-0.06435
0.6926
0.30912
1.074
-0.52213
0.94053
-0.39508
1.06363
-0.70236
0.62845
0.23636
1.11032
-0.65502
0.73242
0.05248
1.21587
-1.05393
