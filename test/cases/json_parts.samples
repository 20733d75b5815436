-0.75741564
-0.17336768
0.73069641
0.20050555
1.16292546
-0.83320221
0.37696134
0.55109955
0.68789340
0.50285360
0.85236159
0.13372769
1.23067214
-1.08025718
-0.26453617
0.57795170
0.45299971
0.88609328
0.03667409
1.26394500
-1.22557752
-0.72367288
-0.10085666
0.76865725
0.14257546
1.20213831
-0.98041848
0.01493294
0.70556227
0.30753453
1.07926020
-0.53846326
0.91785831
-0.34098840
1.11257517
-0.83524944
0.35707428
0.57092231
0.65078909
0.57833968
0.72696922
0.43362395
0.95484914
-0.14634446
1.25647136
-1.25411174
-0.82497334
-0.32904695
0.60092735
0.39572677
0.96103866
-0.17431538
1.24577140
-1.22501956
-0.72721066
-0.10787534
0.76554488
0.14715486
1.19934709
-0.96966037
0.04346641
0.70645683
0.31432617
1.07361573
-0.51941318
0.94437865
-0.40441539
1.05434106
-0.67761372
0.67347782
0.16171456
1.16543111
-0.85300717
0.33095960
0.59074989
0.61070828
0.65507453
0.58244079
0.72159018
0.44576289
0.93829068
-0.09881629
1.26781668
-1.27994768
-0.91322747
-0.55156249
0.30012211
0.70842866
0.38741699
1.00239990
-0.29050270
1.18257143
-1.04501606
-0.17411057
0.64405489
0.36703744
1.00461339
-0.30283607
1.17299046
-1.01712009
-0.09644944
0.68184048
0.32019615
1.06101634
-0.47999910
0.99574612
-0.53211419
0.90232013
-0.29948851
1.14512532
-0.92568336
0.14389204
0.69330811
0.37022103
1.01610338
-0.33438620
1.14829123
-0.94631771
0.09076327
0.70457153
0.33223953
1.05683511
-0.46398878
1.01565071
-0.58336155
0.82826023
-0.13542948
1.22280047
-1.13396622
-0.43339101
0.39685126
0.64949541
0.52847338
0.80385087
0.25389530
1.15090731
-0.77825409
0.49732099
0.42026434
0.90192534
-0.01277774
1.27034902
-1.26313461
-0.85260797
-0.39665687
0.52394627
0.49667537
0.81182288
0.22632366
1.17183551
-0.85458075
0.32911910
0.59197864
0.60812153
0.65985708
0.57286054
0.73852024
0.40828116
0.98818517
-0.24462956
1.21267448
-1.13220003
-0.43082533
0.40048534
0.64620849
0.53552602
0.79235918
0.28169152
1.12661760
-0.69246665
0.66667120
0.17002932
1.15952740
-0.83129652
0.38038276
0.54804359
0.69362235
0.49085633
0.87077079
0.08571842
1.25094453
-1.16509158
-0.52513039
0.26440583
0.74458626
0.30314956
1.09471636
-0.58682061
0.84631311
-0.17879042
1.20914151
-1.10046960
-0.33270423
0.51489017
0.52903208
0.76264213
0.34443740
1.06270066
-0.47773456
0.99928777
-0.54132683
0.88953770
-0.27018630
1.16466042
-0.98006334
0.00466432
0.70595054
0.30368666
1.08266934
-0.54993605
0.90139928
-0.30250974
1.14230278
-0.91755082
0.16403152
0.68706588
0.38832612
0.99500372
-0.26954751
1.19678291
-1.08606931
-0.29233030
0.55453940
0.48178138
0.84140320
0.15339132
1.21948051
-1.03596839
-0.13667855
0.66305605
0.34349578
1.03373172
-0.39299304
1.09389858
-0.79315765
0.44743089
0.48178054
0.80927178
0.22764502
1.17023037
-0.84892127
0.34213486
0.58144486
0.62933109
0.61995279
0.65072128
0.59317237
0.70262154
0.48680388
0.87901724
0.06430134
1.25791664
-1.19600559
-0.62522614
0.09392751
0.80008083
0.13199718
1.21563169
-1.02926542
-0.11845272
0.67157691
0.33304242
1.04618892
-0.43240302
1.05209535
-0.67938738
0.66943450
0.16878421
1.16094699
-0.83628183
0.36916988
0.55831449
0.67434987
0.53084750
0.80778626
0.24572815
1.15780062
-0.80298475
0.44464187
0.48231562
0.80771286
0.23133459
1.16739189
-0.83852496
0.36584380
0.56106415
0.66904297
0.54165334
0.78996921
0.28882411
1.12020365
-0.67015148
0.70731689
0.09853850
1.19860129
-0.98174154
0.01023736
0.70533081
0.30658303
1.08000883
-0.54101179
0.91423139
-0.33245019
1.11953704
-0.85444351
0.31375791
0.60584531
0.58025941
0.71037222
0.46759766
0.90700506
-0.01144215
1.27191823
-1.26831901
-0.87051087
-0.44140055
0.46607851
0.56345899
0.69534311
0.49213484
0.86952755
0.08913102
1.24973619
-1.15983747
-0.50839128
0.29020239
0.72957822
0.34186259
1.05525542
-0.45643082
1.02491589
-0.60756287
0.79068907
-0.05753375
1.23257254
-1.14418920
-0.46306474
0.35654270
0.68310880
0.45367012
0.91678943
-0.04060297
1.27272879
-1.27995488
-0.91177967
-0.54786550
0.30624685
0.70433837
0.39734450
0.99026579
-0.25367353
1.20698938
-1.11565476
-0.38046294
0.46265070
0.58619718
0.65771723
0.57023041
0.74208736
0.40009802
0.99851641
-0.27581962
1.19304787
-1.07545441
-0.26132869
0.58175392
0.44778872
0.89380555
0.01589291
1.26778805
-1.24543327
-0.79120922
-0.25004682
0.67510446
0.28691351
1.08728423
-0.56898774
0.87293941
-0.23752881
1.18289391
-1.03019185
-0.13094517
0.66693715
0.33798921
1.04014975
-0.41327935
1.07292518
-0.73561962
0.56428684
0.33352662
1.01355005
-0.33813919
1.14399166
-0.93364544
0.12282617
0.69878559
0.35322602
1.03495961
-0.39363014
1.09356532
-0.79232820
0.44917203
0.47984382
0.81240148
0.21995853
1.17598599
-0.87013270
0.29281251
0.61892536
0.55154771
0.75979078
0.35726947
1.04923917
-0.43408314
1.05097232
-0.67658487
0.67441777
0.16024948
1.16637348
-0.85652308
0.32282754
0.59713841
0.59764427
0.67909138
0.53366214
0.80501401
0.25283205
1.15201054
-0.78212997
0.48918495
0.43033833
0.88748798
0.02641262
1.26526972
-1.23334665
-0.75002064
-0.15754734
0.74024418
0.18558978
1.17385226
-0.87342385
0.28413876
0.62494407
0.53846450
0.78156160
0.30636540
1.10306482
-0.61154318
0.80734037
-0.09598081
1.22930487
-1.14446089
-0.46491554
0.35405668
0.68502675
0.44925071
0.92295135
-0.05779966
1.27220828
-1.28325938
-0.92379401
-0.57973135
0.25233798
0.73693635
0.31539613
1.08181630
-0.54383827
0.91048080
-0.32371687
1.12643458
-0.87351186
0.26969821
0.63611447
0.51441120
0.82036791
0.21211845
1.18311844
-0.89604140
0.23088926
0.65655379
0.46577875
0.89323636
0.02271396
1.26724861
-1.24147248
-0.77758089
-0.21892661
0.69962533
0.24905618
1.12304703
-0.69101163
0.66841822
0.16720044
1.16138708
-0.83818781
0.36483380
0.56219848
0.66695616
0.54589682
0.78288218
0.30570274
1.10402882
-0.61472068
0.80217452
-0.08529376
1.23046732
-1.14525789
-0.46712169
0.35093889
0.68744215
0.44367428
0.93064703
-0.07944318
1.27035840
-1.28316762
-0.92401927
-0.58028654
0.25136876
0.73745328
0.31403835
1.08316786
-0.54834216
0.90399959
-0.30860400
1.13786887
-0.90522500
0.19415544
0.67565763
0.41912811
0.95676157
-0.15581135
1.25304042
-1.24489783
-0.79376672
-0.25556120
0.67043385
0.29405748
1.08007243
-0.54496180
0.90824502
-0.31836115
1.13057815
-0.88499809
0.24266319
0.65206098
0.47754202
0.87635336
0.06806930
1.25641921
-1.18960413
-0.60429540
0.13187665
0.79436335
0.15614462
1.20417540
-0.98321038
0.00786891
0.70495020
0.30662398
1.07985949
-0.54054793
0.91488895
-0.33399489
1.11829306
-0.85100959
0.32158366
0.59991465
0.59261847
0.68829909
0.51452765
0.83585554
0.17624201
1.20727092
-0.98763169
-0.00340163
0.70369429
0.30571959
1.08025803
-0.54202451
0.91277062
-0.32901763
1.12227754
-0.86201492
0.29638565
0.61841329
0.55350670
0.75660645
0.36461737
1.04085778
-0.40735368
1.07994550
-0.75500131
0.52594588
0.38623291
0.94893756
-0.14480560
1.25532514
-1.24961937
-0.80957044
-0.29245184
0.63738956
0.34349282
1.02603462
-0.37079802
1.11532275
-0.85276216
0.31651219
0.60391939
0.58434757
0.70312891
0.48315791
0.88412048
0.05061074
1.26165012
-1.21328221
-0.68238016
-0.01588442
0.79493271
0.11054945
1.22137016
-1.05527826
-0.19264603
0.63145903
0.38396948
0.98303213
-0.23770219
1.21580637
-1.14076985
-0.45715629
0.36518043
0.67615367
0.46949682
0.89424793
0.02129794
1.26763934
-1.24328390
-0.78376498
-0.23298773
0.68887391
0.26573752
1.10779917
-0.63838536
0.76178954
-0.00396823
1.22851482
-1.11413858
-0.36927224
0.47485164
0.57354061
0.68192712
0.52102774
0.82452026
0.20454120
1.18878414
-0.91712845
0.17906081
0.67997358
0.40640854
0.97275701
-0.20283613
1.23422761
-1.19349575
-0.62393666
0.09693554
0.79966390
0.13383336
1.21482326
-1.02596375
-0.10919530
0.67551782
0.32838736
1.05168178
-0.44993218
1.03208997
-0.62627326
0.76052152
0.00236784
1.22814861
-1.11097825
-0.35953715
0.48573277
0.56182800
0.70380886
0.47506273
0.89518422
0.02062211
1.26795989
-1.24462455
-0.78833841
-0.24345578
0.68051947
0.27861381
1.09547993
-0.59652263
0.83046903
-0.14450712
1.21990548
-1.12678926
-0.41154401
0.42484736
0.62384340
0.58260138
0.71195891
0.46514073
0.91068942
-0.02155508
1.27255635
-1.27362607
-0.88920581
-0.48904959
0.39840096
0.63107247
0.56196683
0.74719233
0.38697512
1.01450805
-0.32482469
1.15663691
-0.97037991
0.02869903
0.70773294
0.30736943
1.08005353
-0.54091104
0.91439741
-0.33284497
1.11921913
-0.85356555
0.31576193
0.60434250
0.58340678
0.70479389
0.47959383
0.88942382
0.03637351
1.26497490
-1.22931405
-0.73620577
-0.12759273
0.75634640
0.16083835
1.19068736
-0.93657942
0.12915278
0.69567355
0.36119946
1.02605099
-0.36553306
1.12075511
-0.86818875
0.28097416
0.62901831
0.53036260
0.79490721
0.27448032
1.13299694
-0.71481078
0.62456284
0.23944652
1.10710036
-0.64410573
0.75130903
0.01651691
1.22501078
-1.09595689
-0.31406689
0.53311972
0.50787665
0.79882175
0.25900033
1.14573289
-0.76008529
0.53489837
0.37141164
0.96734426
-0.19863339
1.23496597
-1.19478733
-0.62803368
0.08936698
0.80040886
0.12989402
1.21650122
-1.03285709
-0.12856092
0.66700380
0.33858003
1.03961013
-0.41153089
1.07478230
-0.74067905
0.55438706
0.34751327
0.99724445
-0.28804112
1.18301858
-1.04575847
-0.17614951
0.64283235
0.36862834
1.00260811
-0.29672372
1.17751948
-1.03019009
-0.13255243
0.66634477
0.33861278
1.03938137
-0.41085525
1.07549156
-0.74261151
0.55058688
0.35281228
0.99090896
-0.26881711
1.19610500
-1.08357916
-0.28496980
0.56123535
0.47352990
0.85444782
0.11994547
1.23619266
-1.10345759
-0.33380831
0.51296354
0.53147327
0.75843969
0.35411891
1.05197162
-0.44306634
1.04076060
-0.64937557
0.72186410
0.07566445
1.20854408
-1.02211097
-0.10003194
0.67935777
0.32385265
1.05697457
-0.46691754
1.01187558
-0.57352433
0.84306045
-0.16710860
1.21382274
-1.11284448
-0.36964514
0.47485411
0.57342546
0.68211278
0.52063865
0.82514338
0.20298536
1.18985874
-0.92117374
0.16897214
0.68367566
0.39631427
0.98521169
-0.24000463
1.21492040
-1.13844559
-0.45000559
0.37495927
0.66816608
0.48746351
0.86778089
0.09197791
1.24849035
-1.15462606
-0.49187876
0.31488958
0.71361875
0.38151447
1.01031101
-0.31456534
1.16456141
-0.99305418
-0.03125083
0.70071649
0.30321972
1.08149587
-0.54652072
0.90628991
-0.31386218
1.13397372
-0.89441362
0.22022612
0.66377656
0.44922879
0.91660386
-0.04145905
1.27257476
-1.27966286
-0.91077940
-0.54522562
0.31058681
0.70138248
0.40446370
0.98138751
-0.22703091
1.22225600
-1.15958291
-0.51580873
0.27964303
0.73577707
0.32597786
1.07196693
-0.51096499
0.95607077
-0.43298933
1.02434956
-0.59890564
0.80514171
-0.08722615
1.23089075
-1.14729671
-0.47353841
0.34187691
0.69430673
0.42767651
0.95222195
-0.14111434
1.25778803
-1.25717730
-0.83535627
-0.35410134
0.57385026
0.43274384
0.90998096
-0.02946833
1.27177855
-1.27322946
-0.88802499
-0.48599257
0.40292821
0.62691063
0.57065475
0.73216761
0.42069924
0.97186729
-0.19612668
1.23770825
-1.20352839
-0.65656033
0.03544143
0.80127337
0.11177781
1.22289002
-1.06011065
-0.20650143
0.62226683
0.39594716
0.96719623
-0.19087182
1.23915400
-1.20696522
-0.66772487
0.01371134
0.79941934
0.10941361
1.22306593
-1.06142229
-0.21034441
0.61963064
0.39937770
0.96258562
-0.17738620
1.24472348
-1.22228700
-0.71816269
-0.08874680
0.77352480
0.13569909
1.20627750
-0.99643783
-0.02816045
0.69995843
0.30563333
1.07921110
-0.53888525
0.91720709
-0.33944197
1.11385294
-0.83876831
0.34921070
0.57764215
0.63762457
0.60410152
0.68037327
0.53315956
0.80614922
0.25012067
1.15426028
-0.79020732
0.47207944
0.45093521
0.85694425
0.10718574
1.24099898
-1.12395413
-0.39628234
0.44295819
0.60641856
0.61804660
0.64715133
0.59908720
0.69167773
0.50994085
0.84344779
0.15701642
1.21851852
-1.03159740
-0.12431492
0.66888490
0.33633571
1.04229507
-0.42002992
1.06569334
-0.71599218
0.60200528
0.27782785
1.07253794
-0.52712434
0.93275729
-0.37618793
1.08170289
-0.75096997
0.53497260
0.37403504
0.96462868
-0.19050138
1.23858152
-1.20486827
-0.66081611
0.02719042
0.80072012
0.11054333
1.22310828
-1.06122840
-0.20975553
0.62003514
0.39885233
0.96329408
-0.17945399
1.24390300
-1.22004873
-0.71075557
-0.07325749
0.77926001
0.12787813
1.21088406
-1.01437284
-0.07726794
0.68732968
0.31542869
1.06690554
-0.49897379
0.97150688
-0.47104801
0.98081135
-0.48810166
0.96070289
-0.43856054
1.01894137
-0.58510630
0.82639328
-0.13162809
1.22366165
-1.13577539
-0.43888153
0.38960358
0.65582821
0.51472618
0.82582821
0.19962874
1.19195618
-0.92917472
0.14887494
0.69021834
0.37770058
1.00734468
-0.30733045
1.16997059
-1.00856280
-0.07308732
0.68995270
0.31162518
1.07103145
-0.51246417
0.95364210
-0.42694582
1.03089681
-0.61593126
0.77814920
-0.03250202
1.23196583
-1.13458632
-0.43261081
0.39761115
0.64888428
0.52981221
0.80168392
0.25916771
1.14647011
-0.76240088
0.53018389
0.37774680
0.95928546
-0.17499600
1.24491260
-1.22222913
-0.71790789
-0.08821717
0.77373246
0.13540817
1.20645022
-0.99710852
-0.02998050
0.69960908
0.30577184
1.07898774
-0.53816881
0.91822039
-0.34183079
1.11187851
-0.83333259
0.36134306
0.56720389
0.65799456
0.56402158
0.75202988
0.37743795
1.02616579
-0.36099134
1.12540909
-0.88146128
0.24985915
0.64816019
0.48680147
0.86268212
0.10413183
1.24362382
-1.13400075
-0.42725363
0.40423584
0.64305465
0.54234377
0.78112493
0.30848451
1.10110971
-0.60487427
0.81811088
-0.11848987
1.22577748
-1.13908955
-0.44880177
0.37628089
0.66713724
0.48978333
0.86429837
0.10111866
1.24497453
-1.13961063
-0.44470498
0.38124928
0.66309709
0.49879794
0.85060999
0.13668708
1.22902630
-1.07370177
-0.24526181
0.59367477
0.43299183
0.91562773
-0.04382626
1.27199928
-1.27832292
-0.90615351
-0.53305673
0.33034467
0.68730434
0.43776125
0.93790242
-0.10019696
1.26731552
-1.27858318
-0.90849027
-0.53907134
0.32061584
0.69436627
0.42118242
0.95995739
-0.16377075
1.25043802
-1.23816455
-0.77114062
0.25000000
0.25000000
0.25000000
0.25000000
0.25000000
0.25000000
0.25000000
0.25000000
0.25000000
0.25000000
0.25000000
0.25000000
0.25000000
0.25000000
0.25000000
0.25000000
0.25000000
0.25000000
0.25000000
0.25000000
0.25000000
0.25000000
0.25000000
0.25000000
0.25000000
0.25000000
0.25000000
0.25000000
0.25000000
0.25000000
0.25000000
0.25000000
0.25000000
0.25000000
0.25000000
0.25000000
0.25000000
0.25000000
0.25000000
0.25000000
0.25000000
0.25000000
0.25000000
0.25000000
0.25000000
0.25000000
0.25000000
0.25000000
0.25000000
0.25000000
0.25000000
0.25000000
0.25000000
0.25000000
0.25000000
0.25000000
0.25000000
0.25000000
0.25000000
0.25000000
0.25000000
0.25000000
0.25000000
0.25000000
0.25000000
0.25000000
0.25000000
0.25000000
0.25000000
0.25000000
0.25000000
0.25000000
0.25000000
0.25000000
0.25000000
0.25000000
0.25000000
0.25000000
0.25000000
0.25000000
0.25000000
0.25000000
0.25000000
0.25000000
0.25000000
0.25000000
0.25000000
0.25000000
0.25000000
0.25000000
0.25000000
0.25000000
0.25000000
0.25000000
0.25000000
0.25000000
0.25000000
0.25000000
0.25000000
0.25000000
0.25000000
0.25000000
0.25000000
0.25000000
0.25000000
0.25000000
0.25000000
0.25000000
0.25000000
0.25000000
0.25000000
0.25000000
0.25000000
0.25000000
0.25000000
0.25000000
0.25000000
0.25000000
0.25000000
0.25000000
0.25000000
0.25000000
0.25000000
0.25000000
0.25000000
0.25000000
0.25000000
0.25000000
0.25000000
0.25000000
0.25000000
0.25000000
0.25000000
0.25000000
0.25000000
0.25000000
0.25000000
0.25000000
0.25000000
0.25000000
0.25000000
0.25000000
0.25000000
0.25000000
0.25000000
0.25000000
0.25000000
0.25000000
0.25000000
0.25000000
0.25000000
0.25000000
0.25000000
0.25000000
0.25000000
0.25000000
0.25000000
0.25000000
0.25000000
0.25000000
0.25000000
0.25000000
0.25000000
0.25000000
0.25000000
0.25000000
0.25000000
0.25000000
0.25000000
0.25000000
0.25000000
0.25000000
0.25000000
0.25000000
0.25000000
0.25000000
0.25000000
0.25000000
0.25000000
0.25000000
0.25000000
0.25000000
0.25000000
0.25000000
0.25000000
0.25000000
0.25000000
0.25000000
0.25000000
0.25000000
0.25000000
0.25000000
0.25000000
0.25000000
0.25000000
0.25000000
0.25000000
0.25000000
0.25000000
0.25000000
0.25000000
0.25000000
0.25000000
0.25000000
0.25000000
0.25000000
0.25000000
0.25000000
0.25000000
0.25000000
0.25000000
0.25000000
0.25000000
0.25000000
0.25000000
0.25000000
0.25000000
0.25000000
0.25000000
0.25000000
0.25000000
0.25000000
0.25000000
0.25000000
0.25000000
0.25000000
0.25000000
0.25000000
0.25000000
0.25000000
0.25000000
0.25000000
0.25000000
0.25000000
0.25000000
0.25000000
0.25000000
0.25000000
0.25000000
0.25000000
0.25000000
0.25000000
0.25000000
0.25000000
0.25000000
0.25000000
0.25000000
0.25000000
0.25000000
0.25000000
0.25000000
0.25000000
0.25000000
0.25000000
0.25000000
0.25000000
0.25000000
0.25000000
0.25000000
0.25000000
0.25000000
0.25000000
0.25000000
0.25000000
0.25000000
0.25000000
0.25000000
0.25000000
0.25000000
0.25000000
0.25000000
0.25000000
0.25000000
0.25000000
0.25000000
0.25000000
0.25000000
0.25000000
0.25000000
0.25000000
0.25000000
0.25000000
0.25000000
0.25000000
0.25000000
0.25000000
0.25000000
0.25000000
0.25000000
0.25000000
0.25000000
0.25000000
0.25000000
0.25000000
0.25000000
0.25000000
0.25000000
0.25000000
0.25000000
0.25000000
0.25000000
0.25000000
0.25000000
0.25000000
0.25000000
0.25000000
0.25000000
0.25000000
0.25000000
0.25000000
0.25000000
0.25000000
0.25000000
0.25000000
0.25000000
0.25000000
0.25000000
0.25000000
0.25000000
0.25000000
0.25000000
0.25000000
0.25000000
0.25000000
0.25000000
0.25000000
0.25000000
0.25000000
0.25000000
0.25000000
0.25000000
0.25000000
0.25000000
0.25000000
0.25000000
0.25000000
0.25000000
0.25000000
0.25000000
0.25000000
0.25000000
0.25000000
0.25000000
0.25000000
0.25000000
0.25000000
0.25000000
0.25000000
0.25000000
0.25000000
0.25000000
0.25000000
0.25000000
0.25000000
0.25000000
0.25000000
0.25000000
0.25000000
0.25000000
0.25000000
0.25000000
0.25000000
0.25000000
0.25000000
0.25000000
0.25000000
0.25000000
0.25000000
0.25000000
0.25000000
0.25000000
0.25000000
0.25000000
0.25000000
0.25000000
0.25000000
0.25000000
0.25000000
0.25000000
0.25000000
0.25000000
0.25000000
0.25000000
0.25000000
0.25000000
0.25000000
0.25000000
0.25000000
0.25000000
0.25000000
0.25000000
0.25000000
0.25000000
0.25000000
0.25000000
0.25000000
0.25000000
0.25000000
0.25000000
0.25000000
0.25000000
0.25000000
0.25000000
0.25000000
0.25000000
0.25000000
0.25000000
0.25000000
0.25000000
0.25000000
0.25000000
0.25000000
0.25000000
0.25000000
0.25000000
0.25000000
0.25000000
0.25000000
0.25000000
0.25000000
0.25000000
0.25000000
0.25000000
0.25000000
0.25000000
0.25000000
0.25000000
0.25000000
0.25000000
0.25000000
0.25000000
0.25000000
0.25000000
0.25000000
0.25000000
0.25000000
0.25000000
0.25000000
0.25000000
0.25000000
0.25000000
0.25000000
0.25000000
0.25000000
0.25000000
0.25000000
0.25000000
0.25000000
0.25000000
0.25000000
0.25000000
0.25000000
0.25000000
0.25000000
0.25000000
0.25000000
0.25000000
0.25000000
0.25000000
0.25000000
0.25000000
0.25000000
0.25000000
0.25000000
0.25000000
0.25000000
0.25000000
0.25000000
0.25000000
0.25000000
0.25000000
0.25000000
0.25000000
0.25000000
0.25000000
0.25000000
0.25000000
0.25000000
0.25000000
0.25000000
0.25000000
0.25000000
0.25000000
0.25000000
0.25000000
0.25000000
0.25000000
0.25000000
0.25000000
0.25000000
0.25000000
0.25000000
0.25000000
0.25000000
0.25000000
0.25000000
0.25000000
0.25000000
0.25000000
0.25000000
0.25000000
0.25000000
0.25000000
0.25000000
0.25000000
0.25000000
0.25000000
0.25000000
0.25000000
0.25000000
0.25000000
0.25000000
0.25000000
0.25000000
0.25000000
0.25000000
0.25000000
0.25000000
0.25000000
0.25000000
0.25000000
0.25000000
0.25000000
0.25000000
0.25000000
0.25000000
0.25000000
0.25000000
0.25000000
0.25000000
0.25000000
0.25000000
0.25000000
0.25000000
0.25000000
0.25000000
0.25000000
0.25000000
0.25000000
0.25000000
0.25000000
0.25000000
0.25000000
0.25000000
0.25000000
0.25000000
0.25000000
0.25000000
0.25000000
0.25000000
0.25000000
0.25000000
0.25000000
0.25000000
0.25000000
0.25000000
0.25000000
0.25000000
0.25000000
0.25000000
0.25000000
0.25000000
0.25000000
0.25000000
0.25000000
0.25000000
0.25000000
0.25000000
0.25000000
0.25000000
0.25000000
0.25000000
0.25000000
0.25000000
0.25000000
0.25000000
0.25000000
0.25000000
0.25000000
0.25000000
0.25000000
0.25000000
0.25000000
0.25000000
0.25000000
0.25000000
0.25000000
0.25000000
0.25000000
0.25000000
0.25000000
0.25000000
0.25000000
0.25000000
0.25000000
0.25000000
0.25000000
0.25000000
0.25000000
0.25000000
