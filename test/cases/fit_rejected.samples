-0.38532749
0.45631674
0.59288680
0.64477436
0.59583848
0.69639942
0.49979053
0.85921302
0.11639133
1.23879819
-1.11355193
-0.36435760
0.48007538
0.56803141
0.69229906
0.49942023
0.85850092
0.11799271
1.23805908
-1.11050860
-0.35510337
0.49030965
0.55690401
0.71289398
0.45556624
0.92331136
-0.05683553
1.27247102
-1.28390615
-0.92603969
-0.58574115
0.24185832
0.74238403
0.30096983
1.09589924
-0.59110225
0.83960716
-0.16424692
1.21411428
-1.11297694
-0.36997045
0.47447753
0.57382837
0.68135266
0.52221048
0.82262049
0.20927688
1.18547061
-0.90469374
0.20978212
0.66697993
0.44012752
0.92889685
-0.07595084
1.27059311
-1.28295485
-0.92318448
-0.57806387
0.25522368
0.73538606
0.31945739
1.07774159
-0.53030049
0.92961642
-0.36895152
1.08830961
-0.76887040
0.49886653
0.42092395
0.90161220
-0.01178920
1.27028908
-1.26262485
-0.85082339
-0.39224807
0.52935102
0.49002808
0.82262677
0.19960769
1.19100751
-0.92601614
0.15679401
0.68777705
0.38478602
0.99904873
-0.28190189
1.18845847
-1.06197751
-0.22237719
0.61217449
0.40862620
0.94988682
-0.14061111
1.25728597
-1.25525855
-0.82875783
-0.33815293
0.59128628
0.40908686
0.94309300
-0.12246810
1.26193009
-1.26619500
-0.86597066
-0.42972575
0.48167889
0.54626190
0.72674078
0.42446555
0.96578283
-0.17849139
1.24513200
-1.22404260
-0.72405279
-0.10116621
0.76845572
0.14291627
1.20194163
-0.97965428
0.01697097
0.70570050
0.30787283
1.07901020
-0.53760637
0.91907420
-0.34385826
1.11018836
-0.82868295
0.37165491
0.55801679
0.67556064
0.52846999
0.81167545
0.23619715
1.16539791
-0.83055405
0.38387134
0.54453370
0.70003767
0.47728628
0.89108823
0.03153237
1.26593446
-1.23416637
-0.75265295
-0.16333096
0.73685631
0.19086060
1.17005801
-0.85939188
0.31704124
0.60146123
0.58865452
0.69531857
0.49974127
0.85895770
0.11699071
1.23852575
-1.11242725
-0.36093441
0.48388871
0.56391207
0.69997106
0.48323035
0.88307512
0.05321877
1.26095740
-1.21005337
-0.67163359
0.00545564
0.79846825
0.10906452
1.22288738
-1.06091560
-0.20889247
0.62063483
0.39806963
0.96434725
-0.18253097
1.24265960
-1.21664331
-0.69951146
-0.05003579
0.78664155
0.11866236
1.21627941
-1.03547112
-0.13619680
0.66338927
0.34302151
1.03428752
-0.39474449
1.09213376
-0.78828197
0.45769629
0.47023516
0.82773934
0.18185717
1.20202096
-0.96823899
0.04812486
0.70628590
0.31606177
1.07203271
-0.51413725
0.95153786
-0.42183519
1.03633846
-0.63014692
0.75498235
0.01295824
1.22625962
-1.10131025
-0.33016009
0.51699897
0.52674887
0.76664957
0.33517248
1.07271804
-0.51046186
0.95701558
-0.43536890
1.02174016
-0.59214481
0.81563239
-0.10900211
1.22805567
-1.14406966
-0.46403684
0.35531683
0.68403887
0.45152220
0.91979045
-0.04896360
1.27258073
-1.28193547
-0.91892775
-0.56678013
0.27458608
0.72440944
0.34769917
1.04807023
-0.43352194
1.05130329
-0.67739062
0.67298971
0.16270160
1.16483638
-0.85077082
0.33611552
0.58660565
0.61908599
0.63940724
0.61334753
0.66514890
0.56461198
0.75324330
0.37505793
1.02903716
-0.36996709
1.11708524
-0.85802135
0.30444469
0.61283240
0.56554443
0.73607301
0.41113846
0.98417313
-0.23269392
1.21944689
-1.15167919
-0.49107688
0.31687714
0.71210137
0.38513944
1.00596506
-0.30121016
1.17477094
-1.02248450
-0.11123309
0.67593273
0.32699099
1.05308746
-0.45449319
1.02673655
-0.61221109
0.78329758
-0.04264047
1.23244378
-1.13927688
-0.44739941
0.37798421
0.66575929
0.49286567
0.85964459
0.11327534
1.23992955
-1.11841282
-0.37920725
0.46315876
0.58591537
0.65833208
0.56901303
0.74421346
0.39530877
1.00448741
-0.29400029
1.18033558
-1.03866900
-0.15626593
0.65421264
0.35392837
1.02089239
-0.35293127
1.13188304
-0.89950229
0.20681879
0.67026570
0.43308709
0.93848951
-0.10314145
1.26665343
-1.27711771
-0.90344548
-0.52583454
0.34186360
0.67863063
0.45780375
0.91017121
-0.02243516
1.27234669
-1.27314310
-0.88754667
-0.48477765
0.40472288
0.62524586
0.57411153
0.72612809
0.43406666
0.95405901
-0.14410005
1.25714695
-1.25581586
-0.83075876
-0.34296893
0.58609361
0.41620132
0.93331513
-0.09464759
1.26745311
-1.27740660
-0.90423875
-0.52792879
0.33853605
0.68117205
0.45196731
0.91836738
-0.04516791
1.27265402
-1.28105792
-0.91575695
-0.55837249
0.28878113
0.71573589
0.36944533
1.02363498
-0.35612639
1.12953409
-0.89302407
0.22237145
0.66286410
0.45156710
0.91338124
-0.03250129
1.27253551
-1.27683565
-0.90067232
-0.51874558
0.35306254
0.66986191
0.47771780
0.88145856
0.05555847
1.26011613
-1.20638217
-0.65946629
0.02923125
0.80096386
0.11060902
1.22316106
-1.06138946
-0.21021831
0.61971473
0.39926962
0.96273170
-0.17781236
1.24455538
-1.22182904
-0.71664606
-0.08556291
0.77475677
0.13398386
1.20729468
-1.00038948
-0.03890234
0.69776441
0.30670406
1.07763499
-0.53380482
0.92436388
-0.35636946
1.09951030
-0.79940288
0.43519013
0.49503250
0.78747699
0.28034174
1.12621501
-0.69160182
0.66822620
0.16738269
1.16124411
-0.83766822
0.36600997
0.56115092
0.66895649
0.54184137
0.78965805
0.28956863
1.11950743
-0.66774504
0.71161541
0.09072140
1.20196210
-0.99538163
-0.02650979
0.70040164
0.30525963
1.07966367
-0.54036521
0.91510672
-0.33449800
1.11788754
-0.84989097
0.32412573
0.59795222
0.59667211
0.68096101
0.52981057
0.81130937
0.23743112
1.16446986
-0.82715673
0.39147739
0.53729661
0.71328051
0.44891226
0.93185305
-0.08101648
1.27036678
-1.28366939
-0.92581992
-0.58510036
0.24297461
0.74181856
0.30247969
1.09445402
-0.58621754
0.84722480
-0.18077106
1.20841799
-1.09861498
-0.32721142
0.52052127
0.52251722
0.77392243
0.31821687
1.09040997
-0.56912639
0.87365620
-0.23932314
1.18191107
-1.02747622
-0.12341702
0.67043267
0.33370295
1.04522908
-0.42939448
1.05543726
-0.68834528
0.65328427
0.19600394
1.14220072
-0.76767028
0.51761548
0.39460281
0.93728871
-0.11153334
1.26377105
-1.26942419
-0.87688156
-0.45731703
0.44414112
0.58663903
0.65143885
0.58187011
0.72142970
0.44591590
0.93805153
-0.09814216
1.26793082
-1.28015064
-0.91392068
-0.55339659
0.29707689
0.71042447
0.38253897
1.00825685
-0.30845293
1.16927656
-1.00662661
-0.06783303
0.69157017
0.31007307
1.07286761
-0.51844096
0.94556684
-0.40726760
1.05145639
-0.66996505
0.68704249
0.13817216
1.17938458
-0.90587555
0.20496066
0.66942491
0.43410660
0.93699952
-0.09892336
1.26739969
-1.27849978
-0.90816646
-0.53822278
0.32199280
0.69338206
0.42350769
0.95691234
-0.15490142
1.25348147
-1.24617255
-0.79808000
-0.26555614
0.66184791
0.30707344
1.06654264
-0.50039645
0.96940754
-0.46577031
0.98710348
-0.50385370
0.94071508
-0.39007890
1.06918835
-0.71745289
0.60012239
0.28055849
1.06983842
-0.51820841
0.94499559
-0.40568586
1.05308525
-0.67428972
0.67939229
0.15150965
1.17168045
-0.87651620
0.27591123
0.63046733
0.52628869
0.80136850
0.25881853
1.14662870
-0.76301478
0.52892043
0.37943601
0.95711577
-0.16866803
1.24730626
-1.22868249
-0.73933305
-0.13386345
0.75311289
0.16579033
1.18745286
-0.92432492
0.16010868
0.68681382
0.38763409
0.99567988
-0.27163957
