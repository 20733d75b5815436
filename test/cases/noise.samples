-0.37060126
0.40879282
-1.22378603
0.21280406
0.77362187
-1.13537063
-1.03921374
-0.82687357
-0.94036395
-0.07929338
-1.31649093
-0.88192728
-0.21592012
0.61669240
0.35719779
-0.06370725
0.65862644
-1.66059312
0.10327064
-0.25609686
-1.37917554
-1.11887903
-2.39315281
-3.24107888
-1.94762274
-1.75141211
-0.14231000
-0.95755615
-1.77394972
-1.84503772
0.79290269
0.42202900
-0.40048538
-1.19024967
-1.69390441
-1.01136764
-0.07836334
1.11213043
1.70243390
1.12310324
-0.09759081
-0.90920509
-2.76805873
-2.40253534
-0.78092704
-0.72917402
0.00307425
-1.34654306
0.22397454
0.40730810
0.24553200
0.52315496
-1.97507618
-1.54506621
-1.66911019
0.97775407
0.30583286
-0.35211769
0.67690077
-0.71543715
1.06476399
-0.17030449
-0.14438041
-0.98785397
0.31392862
-2.01472419
-0.31653884
-0.97790491
-0.43938856
-1.37066214
-0.45666143
-0.04127359
0.56938916
0.59919979
0.92276349
1.45463611
0.33824301
-1.01009857
-1.78266059
-0.21086839
-0.48165240
0.81141665
0.45088362
-0.78672211
0.51199770
2.19861459
0.91831218
-0.47977845
-1.08575138
0.34690981
-0.41161770
-0.61139637
0.37896753
0.20110233
0.21574092
-0.43662925
-0.85681090
-0.26441508
0.02263420
0.60336845
-0.19769315
0.24630709
0.59890359
0.38242999
0.76175999
1.39194221
0.89415012
0.52513340
-0.70687148
-0.02507809
-0.10595402
-0.36315645
-1.00686934
0.07038914
2.59407530
1.72978233
0.95126729
0.91217588
-0.13633672
0.02724285
-0.64880687
-0.96595081
-0.25061350
0.10399655
-0.06014331
-0.82432388
-0.14858314
-1.16195594
0.19055156
-0.25064160
-0.12518632
0.72352780
0.91843056
-0.83453478
-0.66602099
0.03431292
-1.07040365
-2.93979599
-1.54150747
-0.81763648
0.01896573
0.09192776
0.17703013
0.32811317
1.53867889
1.25395200
1.16922198
0.19221014
1.21913810
0.42334996
0.94946201
-1.63300979
-0.57112039
-0.38255460
-0.65195220
0.96061881
0.88501035
0.30121060
-0.37431250
1.68832856
1.59116207
1.45143098
-0.03609122
1.28534138
1.20078331
0.33139399
0.06141978
-1.59325952
-0.14584013
-1.16304511
0.26033720
-0.30880230
-0.77515640
-0.01900377
0.20120420
-1.02448573
-0.58662674
0.31208515
-0.09430261
-1.38828415
-0.93632177
-1.42705389
-1.28974248
-0.59811539
-0.35173660
-0.38483550
-1.84179207
-0.57314050
-0.48583182
-0.64856837
-0.16916267
1.83565746
-0.36722168
-1.78513626
-0.13291453
-0.85274764
0.86922528
-0.54588275
-0.75563879
0.45366698
1.13477650
1.00905411
0.95740644
0.34925924
-0.26389028
-0.33458857
1.09708548
1.25286777
0.64493712
0.63831912
1.14492401
1.75012602
0.74352137
0.29334416
0.47563224
2.83192749
1.65623985
2.09121055
-0.47996492
0.60343699
-1.09575583
-1.62280194
-1.44133656
-0.86238973
-0.25281348
0.23835170
0.34241559
-0.26345292
2.44397915
1.61327730
1.46973904
2.74371565
2.33213505
1.74028203
1.19057754
2.44867228
0.15197414
-0.87448532
-0.29219110
-2.16741493
-1.85523785
0.19171842
-0.36104764
-0.01795921
0.67762365
-0.81588847
-0.13897878
-0.69316380
-1.42999077
-0.98724022
-0.54884677
-0.67156186
-0.98974309
0.45261442
1.36883485
1.23550102
0.52116460
-0.78344022
-1.20480245
-1.69832208
-0.64173902
0.58479211
1.19570348
0.57368986
-0.09355486
0.12980892
0.18536996
0.68159349
1.80150924
0.22383194
2.18448167
-0.98759676
-2.25719378
-2.62785507
-2.32949486
-1.39655968
1.34821175
-0.01861408
1.08415516
0.18378055
0.24202271
-0.89018544
1.80382698
0.86378429
-0.17722703
2.16329772
1.26102209
1.04207335
0.37675671
-0.63399993
-1.73432957
-1.04130237
1.07954834
0.95666345
0.30535303
1.20278871
-0.32214967
1.20177082
0.58429562
-0.53072697
0.40639697
0.71328086
0.01591715
0.22095718
1.07959209
1.93189348
0.12698550
-2.54216266
0.75607215
0.11742754
-0.35433375
0.24863252
-0.29889470
0.88253107
-0.79200802
-0.59881273
-1.54423961
0.73813714
0.12447510
1.15048249
1.94970815
-0.20937633
-0.32343461
0.55094399
0.32503839
0.02924815
0.84847144
1.32890160
0.07765433
-0.09557837
0.59420898
0.50686147
0.39375028
-0.91401849
1.28292681
0.41376415
0.47202413
0.20122245
0.16528797
0.23220447
-0.71178241
0.01880766
1.20151213
0.99857892
1.21762839
1.08923459
0.57591377
2.08775697
0.36753388
0.56551003
1.30208464
0.94030426
-0.57365113
-1.36373266
0.86884831
-0.51515486
-0.24866637
0.41558468
0.29992984
-1.61302053
-2.68925858
-1.44919470
-1.49184975
-1.00515958
-0.41195845
-0.04419194
-1.34892090
-2.34331933
-0.23857565
-0.74350726
-1.53532915
-2.74896425
-0.84267755
-1.67155803
-1.87406852
-0.31794031
0.14450637
0.63083214
-0.94225433
-3.31777114
-2.63862710
-1.61780282
-1.46701074
0.14991620
0.43341741
-0.82076480
0.15168715
-0.07125129
-0.51751607
0.85661818
-1.23164884
0.41036609
1.28948901
-1.40001619
-0.88961019
-0.60666560
-1.43069549
-1.28539097
-1.45053479
-0.66213447
-0.88697556
-2.57498305
-0.09859360
0.84285636
-0.40898702
0.66543171
2.34689661
-0.37474997
-0.59588212
-0.81482039
0.14792959
-0.22812180
-1.50859677
0.50182513
-0.07025145
0.69199762
2.62769851
0.57111181
-0.12472082
0.84791129
0.31807192
0.67941817
0.33576906
2.96810049
2.11883809
1.40457113
0.82810538
0.80124192
-1.22549447
-0.88340422
0.30213630
-1.04945474
-0.48185616
-0.33538811
-0.67981350
2.15706585
1.79397490
1.23024758
-0.16996026
-0.00001711
-0.29780205
-0.23771285
0.10287576
2.55552885
2.61750772
3.01849952
2.88422086
4.26724850
1.47527671
-0.54640277
-0.06325513
0.22946056
0.15173861
-0.54555563
0.41631029
1.93584264
1.19134217
0.37174082
1.38549272
0.39087897
-0.15631404
0.24237771
-2.15861032
0.80996509
0.30304349
0.67224627
0.65478508
0.73955960
-0.96237548
1.29496685
1.22555610
0.91636197
3.61285715
0.54151393
1.01617587
0.41355629
-1.29001695
1.30046249
-0.90202836
-0.30503185
-0.23293589
0.07505083
-0.89914505
0.92181291
0.71946193
-0.91142484
-1.66712945
-0.55532404
-1.43378307
-0.27826275
0.19401924
-0.48302515
-2.16909809
-2.38236885
-0.82681137
-0.92605594
1.40130783
0.26482423
0.52017261
0.94407370
