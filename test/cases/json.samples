0.40632396
0.97301236
-0.20355708
1.23389403
-1.19255939
-0.62090884
0.10249327
0.79902053
0.13694066
1.21345232
-1.02037094
-0.09358390
0.68162759
0.32146218
1.05981517
-0.47605282
1.00066775
-0.54468617
0.88484409
-0.25953454
1.17115178
-0.99809544
-0.04332678
0.69794327
0.30502723
1.07912473
-0.53880608
0.91730062
-0.33965844
1.11367519
-0.83827894
0.35030634
0.57671597
0.63945006
0.60055986
0.68689402
0.51961520
0.82806827
0.19590868
1.19468818
-0.93941919
0.12289467
0.69702990
0.35667744
1.03100265
-0.38114983
1.10591553
-0.82661377
0.37516820
0.55496422
0.68137107
0.51651613
0.83090685
0.18838617
1.19958697
-0.95809659
0.07474738
0.70474898
0.32708463
1.06164660
-0.47980550
0.99619533
-0.53330884
0.90067296
-0.29568914
1.14779699
-0.93311986
0.12534136
0.69806940
0.35538116
1.03260674
-0.38617301
1.10100059
-0.81293514
0.40509123
0.52638099
0.73361964
0.40443741
0.99108843
-0.25382756
1.20712673
-1.11616517
-0.38201656
0.46083914
0.58807324
0.65408956
0.57745556
0.72938997
0.42842306
0.96185215
-0.16669646
1.24965285
-1.23629409
-0.76489645
-0.18998143
0.72000094
0.21724367
1.14992755
-0.78609361
0.47985783
0.44180297
0.87069154
0.07119563
1.25411112
-1.18055389
-0.57495713
0.18302785
0.78061399
0.20180688
1.17716778
-0.87947150
0.27029217
0.63387755
0.51856660
0.81368742
0.22864787
1.17091444
-0.85086251
0.33772051
0.58506405
0.62209624
0.63371399
0.62439807
0.64429206
0.60616226
0.67888186
0.53661587
0.80052533
0.26380763
1.14272535
-0.74900743
0.55740062
0.34032414
1.00507146
-0.31213885
1.16511851
-0.99414326
-0.03411360
0.70012779
0.30351543
1.08106807
-0.54513682
0.90827660
-0.31849399
1.13046919
-0.88469302
0.24338633
0.65166043
0.47849006
0.87496429
0.07175951
1.25528009
-1.18449149
-0.58764411
0.16119672
0.78732863
0.18051809
1.19057710
-0.93030793
0.14551115
0.69126473
0.37466765
1.01085323
-0.31815366
1.16154552
-0.98430929
-0.00794704
0.70461879
0.30253318
1.08324878
-0.55203913
0.89832855
-0.29540359
1.14732997
-0.93153355
0.12934232
0.69711872
0.35843838
1.02926632
-0.37561331
1.11126040
-0.84154353
0.34190440
0.58387888
0.62529096
0.62777937
0.63583758
0.62232862
0.64854120
0.59785061
0.69416686
0.50474049
0.85158191
0.13615371
1.22952161
-1.07556662
-0.25072450
0.58932213
0.43856185
0.90752554
-0.02147509
1.27161201
-1.27023847
-0.87742448
-0.45889476
0.44195450
0.58887828
0.64709767
0.59043394
0.70607218
0.47917710
0.89036669
0.03389915
1.26550119
-1.23192083
-0.74503015
-0.14667415
0.74637233
0.17609745
1.18049726
-0.89817407
0.22474585
0.65983280
0.45789270
0.90441782
-0.00779242
1.27124034
-1.26481052
-0.85827180
-0.41072582
0.50634448
0.51784363
0.77647651
0.31127101
1.09729745
-0.59230507
0.83803382
-0.16091248
1.21516019
-1.11553374
-0.37763369
0.46568979
0.58309612
0.66370543
0.55822199
0.76285513
0.35273947
1.05466135
-0.45141294
1.03111530
-0.62390216
0.76437912
-0.00515627
1.22927652
-1.11711593
-0.37834426
0.46446309
0.58448037
0.66107470
0.56351645
0.75375131
0.37365749
1.03065750
-0.37505959
1.11225967
-0.84448809
0.33525371
0.58930051
0.61439099
0.64832334
0.59586488
0.69742007
0.49780681
0.86228976
0.10838096
1.24224192
-1.12791669
-0.40840192
0.42811601
0.62088278
0.58874121
0.70100214
0.48865676
0.87600104
0.07226808
1.25548857
-1.18507173
-0.58950645
0.15795348
0.78821904
0.17758108
1.19231666
-0.93699229
0.12855863
0.69576406
0.36084491
1.02643655
-0.36674733
1.11962592
-0.86501129
0.28834544
0.62409628
0.54120899
0.77715885
0.31679648
1.09264364
-0.57637924
0.86269485
-0.21485314
1.19418184
-1.06095430
-0.21761910
0.61541241
0.40448886
0.95556799
-0.15700759
1.25215846
-1.24216341
-0.78451037
-0.23428816
0.68779957
0.26741801
1.10622253
-0.63299418
0.77091247
-0.02192670
1.23060065
-1.12670714
-0.40807639
0.42885098
0.62009866
0.59032401
0.69815418
0.49471024
0.86681275
0.09650299
1.24700587
-1.14808219
-0.47122805
0.34469712
0.69228904
0.43243938
0.94588137
-0.12283638
1.26264012
-1.26881503
-0.87505618
-0.45265716
0.45062524
0.57991450
0.66436641
0.55603853
0.76645954
0.34436724
1.06391355
-0.48136669
0.99477462
-0.52981717
0.90544365
-0.30670465
1.13993826
-0.91125433
0.17944325
0.68154387
0.40353011
0.97649199
-0.21389220
1.22889777
-1.17843329
-0.57551768
0.18276117
0.78058239
0.20179594
1.17716448
-0.87946391
0.27030988
0.63386643
0.51859166
0.81364770
0.22874589
1.17083976
-0.85058826
0.33835139
0.58454920
0.62312855
0.63175990
0.62816977
0.63709181
0.62021056
0.65260194
0.58981815
0.70874095
0.47370623
0.89846566
0.01197511
1.26933893
-1.25211733
-0.81411524
-0.30353228
0.62678084
0.35894440
1.00765674
-0.31383763
1.16440534
-0.99232701
-0.02927645
0.70110194
0.30305556
1.08175084
-0.54734217
0.90510842
-0.31111240
1.13602523
-0.90010838
0.20653443
0.67024843
0.43303420
0.93854847
-0.10331226
1.26662175
-1.27705659
-0.90323644
-0.52528746
0.34273138
0.67796304
0.45933198
0.90800870
-0.01647212
1.27202275
-1.27020025
-0.87716531
-0.45824666
0.44286440
0.58794557
0.64890733
0.58687066
0.71248816
0.46536606
0.91055465
-0.02114386
1.27254051
-1.27344624
-0.88856929
-0.48741140
0.40083139
0.62884446
0.56662592
0.73916242
0.40508225
0.99202044
-0.25622170
1.20569675
-1.11205301
-0.36961765
0.47512001
0.57308007
0.68274692
0.51932332
0.82724868
0.19772046
1.19344387
-0.93471545
0.13486300
0.69412212
0.36593117
1.02076877
-0.34897709
1.13573162
-0.91053396
0.18001855
0.68147046
0.40384278
0.97611655
-0.21277211
1.22945421
-1.18001235
-0.58056453
0.17411906
0.78338622
0.19306417
1.18283258
-0.90081084
0.21880554
0.66273054
0.45074519
0.91437944
-0.03530210
1.27256910
-1.27779558
-0.90409544
-0.52768266
0.33894278
0.68086011
0.45268414
0.91736593
-0.04237910
1.27269539
-1.28036873
-0.91327309
-0.55180544
0.29973313
0.70868244
0.38679681
1.00314825
-0.29278992
1.18092816
-1.04026482
-0.16073280
0.65175151
0.35708812
1.01700875
-0.34090309
1.14240174
-0.92938536
0.13346051
0.69624800
0.36137236
1.02604842
-0.36547381
1.12081498
-0.86835886
0.28057854
0.62927830
0.52978592
0.79584113
0.27222744
1.13500145
-0.72185137
0.61100327
0.26078959
1.08808528
-0.57926454
0.85665922
-0.20119038
1.20032917
-1.07746327
-0.26519918
0.57829817
0.45223996
0.88716008
0.03379777
1.26454882
-1.22857787
-0.73380037
-0.12242153
0.75887804
0.15701930
1.19314633
-0.94593164
0.10524256
0.70071411
0.34417240
1.04437774
-0.42376309
1.06190810
-0.70583728
0.62108366
0.24820593
1.10007644
-0.61977366
0.79225578
-0.06466901
1.23182182
-1.14373970
-0.46185016
0.35825029
0.68176437
0.45675137
0.91245877
-0.02858801
1.27259345
-1.27586812
-0.89719721
-0.50970841
0.36711710
0.65840252
0.50324370
0.84296485
0.15614747
1.21875461
-1.03266368
-0.12732560
0.66750437
0.33801541
1.04029513
-0.41369490
1.07248768
-0.73443021
0.56660348
0.33021564
1.01732173
-0.34985621
1.13383741
-0.90477903
0.19407609
0.67583455
0.41876955
0.95723525
-0.15718820
1.25257919
