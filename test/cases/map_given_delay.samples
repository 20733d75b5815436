1.36137043
1.09779225
1.44560850
0.76376766
1.38097770
1.03889294
1.48026227
0.64903217
1.22836655
1.41930581
0.82671304
1.44111325
0.83362643
1.44160803
0.83053056
1.43936383
0.83890342
1.44550392
0.81591135
1.42781223
0.88105140
1.47103240
0.71532902
1.32122419
1.21035217
1.31532238
1.12576887
1.42856587
0.81655582
1.43169691
0.86785990
1.46397712
0.74400641
1.35626090
1.11327593
1.43274656
0.80496409
1.42161090
0.90382565
1.48093897
0.67346975
1.26386347
1.34737445
1.03340682
1.48945621
0.61478381
1.17269676
1.51269993
0.49418707
0.94566740
1.67496338
-0.24859858
-1.00824705
-1.71817886
0.51459609
1.63279720
0.06684810
-0.14168893
-0.40300345
-1.02252926
-1.68268344
0.30786227
1.16013625
1.59055888
0.14990166
0.09374745
0.22887620
0.60324807
1.40569497
0.99550264
1.48983481
0.62089298
1.18254732
1.49778182
0.55229676
1.06183763
1.63360986
-0.04685208
-0.45639940
-1.15978774
-1.56129286
-0.28696095
-0.45899301
-1.11732029
-1.60831078
-0.07139791
0.12425391
0.35654456
0.91745228
1.69779717
-0.37451853
-1.32444424
-1.27052962
-1.20353147
-1.33637536
-1.07442190
-1.46857984
-0.68575635
-1.28334413
-1.30407992
-1.13788237
-1.41781507
-0.84968004
-1.45661895
-0.77433360
-1.38929565
-1.01194380
-1.48896413
-0.62098729
-1.18287360
-1.49729755
-0.55414818
-1.06536301
-1.63104065
0.03413702
0.42072789
1.08411498
1.64468685
-0.10990986
-0.63205994
-1.47631626
-0.74533844
-1.35526682
-1.11573757
-1.43059111
-0.81175508
-1.42754034
-0.88279208
-1.47184683
-0.71194681
-1.31686006
-1.22171909
-1.29725497
-1.16594038
-1.38520472
-0.94590910
-1.49678075
-0.60358421
-1.15267799
-1.54067650
-0.38005901
-0.68973059
-1.50641758
-0.61632633
-1.17182384
-1.51357212
-0.49078676
-0.93854830
-1.67487966
0.24670208
1.00332595
1.71986139
-0.52386706
-1.65131570
0.03350847
0.42304397
1.08941953
1.64012217
-0.08667535
-0.56746401
-1.37180808
-1.10486838
-1.43737325
-0.79087692
-1.40857174
-0.94885729
-1.49233551
-0.62046930
-1.18136325
-1.49954920
-0.54552063
-1.04883931
-1.64239050
0.09060678
0.57871503
1.39110120
1.04560036
1.47495868
0.66773829
1.25691590
1.36238641
0.99370622
1.49885170
0.58582305
1.12191169
1.57839641
0.21546112
0.27114557
0.68804641
1.52593286
0.53613420
1.02579882
1.65482552
-0.15294590
-0.75104746
-1.62616722
-0.05400485
0.17579751
0.49232710
1.20925338
1.48288279
0.60496233
1.15776533
1.53412504
0.40734919
0.75393944
1.57838462
0.28911103
0.46099524
1.12116546
1.60411086
0.09150142
-0.06812932
-0.20670229
-0.55010794
-1.31598556
-1.25621095
-1.23412350
-1.28763477
-1.18502092
-1.36088624
-1.01227392
-1.49454595
-0.59911862
-1.14559988
-1.55000371
-0.34048858
-0.59367893
-1.36714801
-1.11293648
-1.43089059
-0.81130572
-1.42712353
-0.88427484
-1.47256497
-0.70897004
-1.31297837
-1.23169665
-1.28062583
-1.20076464
-1.33868754
-1.06897060
-1.47180033
-0.67488448
-1.26768095
-1.33931705
-1.05394508
-1.48084202
-0.64381513
-1.22033948
-1.43421307
-0.77857316
-1.39785255
-0.98494459
-1.49321565
-0.60980598
-1.16375495
-1.52553692
-0.44266082
-0.83432433
-1.64177549
0.04443235
0.45134499
1.14939463
1.57507967
0.22551447
0.29819020
0.75436966
1.60067408
0.18181417
0.17748030
0.44966711
1.11915891
1.60837157
0.07072680
-0.12611488
-0.36147772
-0.92883740
-1.69923988
0.38528574
1.34989570
1.20234915
1.32235979
1.11014162
1.44246579
0.77225243
1.39009495
1.00994314
1.48939651
0.61970851
1.18072126
1.50060950
0.54142826
1.04091762
1.64721203
-0.11479893
-0.64592253
-1.49675647
-0.66367745
-1.24670673
-1.38291372
-0.93657581
-1.49619207
-0.60777521
-1.15979241
-1.53101178
-0.42025702
-0.78368548
-1.60544681
-0.15237652
-0.09745564
-0.23855123
-0.62772061
-1.44373310
-0.86432944
-1.45973532
-0.76015720
-1.37443993
-1.05873316
-1.47105203
-0.67971960
-1.27456970
-1.32404009
-1.09152606
-1.45824322
-0.72011326
-1.32964092
-1.18835070
-1.34764126
-1.04779503
-1.48251662
-0.63865470
-1.21207583
-1.44902479
-0.72890549
-1.34199342
-1.15468253
-1.39054324
-0.93209925
-1.49399005
-0.61733745
-1.17595601
-1.50773339
-0.51376031
-0.98596253
-1.66988817
0.22812969
0.95402428
1.72870436
-0.56838632
-1.73654639
0.54016153
1.68595138
-0.23014920
-0.96251288
-1.72842902
0.56837866
1.73647753
-0.53972780
-1.68511552
0.22525371
0.94954667
1.72904534
-0.56960387
-1.73880462
0.55460604
1.71342957
-0.39507787
-1.37538528
-1.12900642
-1.41317649
-0.86648834
-1.46697619
-0.73326555
-1.34348932
-1.14986305
-1.39609107
-0.91612006
-1.48955681
-0.63785026
-1.20942260
-1.45350445
-0.71354003
-1.32251366
-1.20752238
-1.31963344
-1.11582771
-1.43763081
-0.78780183
-1.40575010
-0.95841778
-1.49329855
-0.61478643
-1.17193258
-1.51373332
-0.49010358
-0.93711662
-1.67482816
0.24612502
1.00182229
1.72034590
-0.52652488
-1.65657542
0.06263512
0.50456863
1.25667020
1.39550402
0.89656366
1.48369900
0.66437383
1.25032602
1.37587468
0.95653404
1.49923648
0.59172936
1.13205276
1.56666547
0.26796531
0.40968947
1.01248225
1.68472183
-0.31754211
-1.18451728
-1.55563053
-0.30758845
-0.51179276
-1.22209345
-1.45762858
-0.69621661
-1.29952587
-1.26584630
-1.21813893
-1.31352496
-1.12854892
-1.42603003
-0.82447341
-1.43814426
-0.84431024
-1.44923570
-0.80171413
-1.41560282
-0.92410614
-1.48749253
-0.64425649
-1.21968274
-1.43523815
-0.77521378
-1.39442486
-0.99616556
-1.49195290
-0.61250348
-1.16845694
-1.51884056
-0.46971914
-0.89371692
-1.66781359
0.19809362
0.87450862
1.71397629
-0.46236076
-1.52469224
-0.58649399
-1.11791052
-1.58223381
-0.19814043
-0.22462331
-0.57124496
-1.35101476
-1.16213451
-1.37938119
-0.96392080
-1.49856382
-0.59292257
-1.13423657
-1.56406384
-0.27944690
-0.43943298
-1.07648488
-1.64652464
0.11822348
0.65513157
1.50988901
0.60917441
1.15937468
1.53125991
0.41928274
0.78145213
1.60355849
0.16217657
0.12425196
0.30982436
0.80362269
1.64508287
-0.05592888
-0.48376462
-1.21562765
-1.47414120
-0.63680075
-1.21087745
-1.45135257
-0.72090684
-1.33198134
-1.18223989
-1.35600199
-1.02634055
-1.49064153
-0.61158532
-1.16720774
-1.52067501
-0.46233952
-0.87771678
-1.66262620
0.16610942
0.78806498
1.66029318
-0.13532100
-0.70441985
-1.57464049
-0.31656061
-0.53022206
-1.25633878
-1.39102504
-0.91030678
-1.48901138
-0.64113130
-1.21459482
-1.44438183
-0.74469318
-1.36094079
-1.10018748
-1.44365049
-0.77012378
-1.38775957
-1.01741555
-1.48752732
-0.62546003
-1.19033870
-1.48554789
-0.59851479
-1.14637644
-1.54921600
-0.34382585
-0.60190861
-1.38045382
-1.07280975
-1.46087323
-0.71433341
-1.32202440
-1.20857471
-1.31803899
-1.11952043
-1.43433974
-0.79830611
-1.41568536
-0.92452011
-1.48756168
-0.64390619
-1.21913454
-1.43623516
-0.77191964
-1.39101439
-1.00722295
-1.48997896
-0.61798828
-1.17781614
-1.50502660
-0.52431707
-1.00721380
-1.66332092
0.19584816
0.86765153
1.71104040
-0.44329163
-1.48301578
-0.75764570
-1.36716634
-1.08009113
-1.45838825
-0.72187666
-1.33174650
-1.18264515
-1.35547166
-1.02771475
-1.49020567
-0.61300776
-1.16963522
-1.51717258
-0.47639397
-0.90805859
-1.67128526
0.22037622
0.93399646
1.72832371
-0.56202329
-1.72494287
0.46675604
1.53621478
0.53656467
1.02456333
1.65521261
-0.15480736
-0.75614890
-1.63123441
-0.02669599
0.25231802
0.68819645
1.52990084
0.51930536
0.99245042
1.66770477
-0.21723377
-0.92502711
-1.72735563
0.55424058
1.71046445
-0.37714802
-1.33314712
-1.24801054
-1.24654553
-1.26635213
-1.22770359
-1.29700478
-1.16531333
-1.38607373
-0.94343619
-1.49637751
-0.60567126
-1.15625086
-1.53587030
-0.40014982
-0.73716901
-1.56133717
-0.37128336
-0.66500556
-1.47372173
-0.74849709
-1.35924868
-1.10413005
-1.44054206
-0.78011818
-1.39805122
-0.98402114
-1.49330300
-0.60964830
-1.16347656
-1.52592813
-0.44106810
-0.83076716
-1.63963746
0.03237704
0.41757796
1.07740190
1.65024509
-0.13842855
-0.71084347
-1.58216261
-0.27989133
-0.43694001
-1.07092647
-1.65085041
0.14040399
0.71632131
1.58857314
0.24821635
0.35455170
0.88789535
1.68858024
-0.31486609
-1.17867909
-1.56444739
-0.26880530
-0.41227833
-1.01817355
-1.68236758
0.30518357
1.15340813
1.59946694
0.10793435
-0.02217266
-0.08299423
-0.22488783
-0.59496684
-1.39247093
-1.03818439
-1.47829359
-0.65664461
-1.24011342
-1.39663802
-0.89638565
-1.48340829
-0.66552365
-1.25204396
-1.37233530
-0.96643520
-1.49991087
-0.58706766
-1.12386328
-1.57617125
-0.22551455
-0.29797211
-0.75382367
-1.60013675
-0.18456374
-0.18492726
-0.46901160
-1.15900732
-1.55975578
-0.29408878
-0.47723955
-1.15444087
-1.56379102
-0.27665216
-0.43239432
-1.06155929
-1.65776058
0.17612316
0.81395004
1.68016314
-0.25175158
-1.01742879
-1.71472448
0.49546912
1.59376182
0.26734911
0.40269575
0.99669470
1.69018833
-0.34594012
-1.25489157
-1.43071754
-0.78349818
-1.40318090
-0.96736525
-1.49370949
-0.61138536
-1.16626456
-1.52195416
-0.45719000
-0.86646239
-1.65816005
0.13929150
0.71476692
1.58687755
0.25665354
0.37664877
0.93855338
1.69770791
-0.37821412
-1.33309271
-1.24793669
-1.24669689
-1.26608049
-1.22822744
-1.29614045
-1.16717345
-1.38380914
-0.94982212
-1.49735196
-0.60054322
-1.14744712
-1.54755096
-0.35097530
-0.61945696
-1.40799841
-0.98496435
-1.49118370
-0.61774690
-1.17718301
-1.50595461
-0.52070427
-0.99997983
-1.66586378
0.20849545
0.90164179
1.72285184
-0.52182937
-1.64794051
0.01489576
0.37084605
0.97326315
1.69985480
-0.39779606
-1.37891812
-1.11814813
-1.42351613
-0.83489955
-1.44599574
-0.81499048
-1.42700008
-0.88395016
-1.47245166
-0.70945817
-1.31361658
-1.23006460
-1.28339541
-1.19510693
-1.34681910
-1.04864315
-1.48223469
-0.63956268
-1.21353470
-1.44644672
-0.73768289
-1.35266291
-1.12437649
-1.42252825
-0.83691883
-1.44755384
-0.80911852
-1.42203966
-0.90158212
-1.48012323
-0.67702310
-1.26900885
-1.33615903
-1.06188604
-1.47680774
-0.65751999
-1.24170153
-1.39352564
-0.90561916
-1.48711996
-0.64939435
-1.22754030
-1.42068229
-0.82236458
-1.43766183
-0.84638805
-1.45063321
-0.79635566
-1.41074384
-0.94082949
-1.49116417
-0.62665009
-1.19150848
-1.48357288
-0.60586836
-1.15914076
-1.53221624
-0.41524729
-0.77219053
-1.59547792
-0.20366723
-0.23661447
-0.60144143
-1.40110938
-1.01025636
-1.48710250
-0.62853436
-1.19531375
-1.47747785
-0.62830420
-1.19687382
-1.47514958
-0.63676631
-1.21062227
-1.45177482
-0.71945841
-1.33013848
-1.18721996
-1.34919546
-1.04384863
-1.48422331
-0.63290536
-1.20278080
-1.46508083
-0.67297763
-1.26634105
-1.34243978
-1.04601942
-1.48447675
-0.63149800
-1.20051920
-1.46889467
-0.65937155
-1.24600473
-1.38510182
-0.93020349
-1.49475819
-0.61469820
-1.17149627
-1.51433944
-0.48770156
-0.93206424
-1.67455265
0.24355962
0.99512240
1.72233867
-0.53737875
-1.67782484
0.18313925
0.83671820
1.69529737
-0.34371083
-1.25053346
-1.43960886
-0.75405839
-1.37205931
-1.06682683
-1.46652206
-0.69487090
-1.29597264
-1.27422555
-1.20151297
-1.33880154
-1.06852375
-1.47207096
-0.67396448
-1.26633379
-1.34225723
-1.04650204
-1.48426521
-0.63221382
-1.20168698
-1.46693217
-0.66638806
-1.25658351
-1.36331068
-0.99118283
-1.49913327
-0.58520963
-1.12078710
-1.57964624
-0.20979944
-0.25598070
-0.65033324
-1.47517933
-0.74596261
-1.35618204
-1.11310140
-1.43292770
-0.80438507
-1.42109554
-0.90563738
-1.48161162
-0.67054291
-1.25958681
-1.35653818
-1.00939750
-1.49626517
-0.59292240
-1.13469601
-1.56356260
-0.28164394
-0.44510026
-1.08841823
-1.63649917
0.06733769
0.51351990
1.27356602
1.35938751
0.99873126
1.49840948
0.58657263
1.12330374
1.57683949
0.22249502
0.28992890
0.73423297
1.58001598
0.28536597
0.45122213
1.10094264
1.62494197
-0.00965522
-0.35173245
-0.92885302
-1.70119177
0.39680932
1.37691951
1.12419338
1.41786408
0.85225802
1.45814963
0.76830463
1.38304982
1.03185231
1.48298798
0.64003997
1.21412000
1.44538544
0.74128247
1.35694086
1.11195009
1.43386179
0.80144518
1.41845103
0.91489212
1.48477102
0.65659281
1.23874145
1.39917081
0.88882760
1.48003159
0.67992238
1.27305433
1.32717845
1.08397782
1.46350036
0.70252663
